// A bit for each word of the old space, which says whether the word is part of a live object.
// Compacting keeps the live words in order, so a word's new address is the count of those beneath.

import ./words { Word, block_words, clears_lowest_bit, mask_of, only_moves_old, prefetch_ahead }

const block_bits = 64

// Compacting updates the words that it has moved after about this many, while they're cached.
const batch_words = 1024

type Block { live: u64 = 0, live_beneath: Size = 0 }

pub type Marks { blocks: List<Block> }

pub fn Marks.new(words: Size) -> Marks {
  Marks { blocks: List.filled(words / block_bits + 1, Block {}) }
}

// Marks one word, and returns whether it was unmarked.
pub inline fn Marks.add(edit self, at: Size) -> Bool {
  edit block = @blocks[at >> 6]
  bit = u64(1) << (at & 63)
  if (block.live & bit) != 0 { return false }
  block.live |= bit
  true
}

pub inline fn Marks.add_run(edit self, start: Size, count: Size) {
  if (start & 63) + count < block_bits {
    @blocks[start >> 6].live |= low_bits(count) <<% u64(start & 63)
  } else {
    @add_long_run(start, start + count)
  }
}

fn Marks.add_long_run(edit self, start: Size, end: Size) {
  for index in start >> 6..=end >> 6 {
    from_start = if index == start >> 6 { ~low_bits(start & 63) } else { u64.max_value() }
    before_end = if index == end >> 6 { low_bits(end & 63) } else { u64.max_value() }
    @blocks[index].live |= from_start & before_end
  }
}

inline fn low_bits(count: Int) -> u64 { (u64(1) << count) - 1 }

// Where each marked word goes.
pub type Moves {
  blocks: List<Block>,
  // The words beneath this address stay where they are.
  settled: Size,
}

pub simd fn Marks.into_moves(take self) -> Moves {
  var blocks = take @blocks, live_beneath: Size = 0
  for edit block in blocks {
    block.live_beneath = live_beneath
    live_beneath += block.live.count_ones()
  }

  full_blocks = blocks.find_where(block => block.live != u64.max_value()) else blocks.size
  Moves { blocks, settled: full_blocks * block_bits }
}

pub inline fn Moves.keeps(self, at: Size) -> Bool {
  ((@blocks[at >> 6].live >> (at & 63)) & 1) != 0
}

// Returns what a word becomes, given that it isn't a reference to an unmarked object.
pub inline fn Moves.apply(self, word: Word) -> Word {
  if word.is_old() { @moved(word.address()) } else { word }
}

inline fn Moves.moved(self, at: Int) -> Word { Word.old_at(@kept_beneath(at)) }

// How many marked words lie beneath an address.
pub inline fn Moves.kept_beneath(self, at: Int) -> Int {
  block = @blocks[at >> 6]
  block.live_beneath + (block.live & low_bits(at & 63)).count_ones()
}

pub simd fn Moves.apply_to_all(self, edit words: [Word]) {
  claim only_moves_old(old words, words)

  lowest = Int(Word.old_at(max(@settled, 1)))
  for start in 0..words.size by block_words {
    invariant only_moves_old(old words, words)

    prefetch_ahead(words, start)
    var found = mask_of(words, start, words.size, word => word.is_old() & (Int(word) >= lowest))
    while found != 0 {
      invariant every lane in 0..64 {
        if has_bit(found, lane) {
          start + lane < words.size and (old words)[start + lane].is_old()
        }
      }

      edit word = words[start + found.trailing_zeros()]
      word = @moved(word.address())
      found &= found - 1
    }
  }
}

// Slides the marked words to the bottom of the space, updates the references among them, and
// returns how many there are. A header looks like a number, so it needn't know where objects start.
pub simd fn Moves.compact(self, edit space: [Word]) -> Size {
  var to = @settled, updated = 0
  for index in @settled / block_bits..@blocks.size {
    from = index * block_bits
    var live = @blocks[index].live
    if live != 0 {
      prefetch_ahead(space, from)
      prefetch_ahead(space, from + block_words)
    }

    if live == u64.max_value() {
      space.copy_items(from, to, block_bits)
      to += block_bits
    } else {
      while live != 0 {
        space[to] = space[from + live.trailing_zeros()]
        to += 1
        live &= live - 1
      }
    }

    if to - updated >= batch_words {
      @apply_to_all(edit space[updated..to])
      updated = to
    }
  }

  @apply_to_all(edit space[updated..to])
  to
}

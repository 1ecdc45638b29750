// A bit for each word of the old space, which says whether the word is part of a live object.
// Compacting keeps the live words in order, so a word's new address is the count of those beneath.

import ./words { Word }

const block_words = 64

type Block { live: u64 = 0, live_beneath: Size = 0 }

pub type Marks { blocks: List<Block> }

pub fn Marks.new(words: Size) -> Marks {
  Marks { blocks: List.filled(words / block_words + 1, Block {}) }
}

// Marks one word, and returns whether it was unmarked.
pub inline fn Marks.add(edit self, at: Size) -> Bool {
  edit block = @blocks[at >> 6]
  bit = u64(1) << (at & 63)
  if (block.live & bit) != 0 { return false }
  block.live |= bit
  true
}

pub inline fn Marks.add_run(edit self, start: Size, count: Size) {
  if (start & 63) + count < block_words {
    @blocks[start >> 6].live |= low_bits(count) <<% u64(start & 63)
  } else {
    @add_long_run(start, start + count)
  }
}

fn Marks.add_long_run(edit self, start: Size, end: Size) {
  for index in start >> 6..=end >> 6 {
    from_start = if index == start >> 6 { ~low_bits(start & 63) } else { u64.max_value() }
    before_end = if index == end >> 6 { low_bits(end & 63) } else { u64.max_value() }
    @blocks[index].live |= from_start & before_end
  }
}

inline fn low_bits(count: Int) -> u64 { (u64(1) << count) - 1 }

// Where each marked word goes.
pub type Moves {
  blocks: List<Block>,
  // The words beneath this address stay where they are.
  settled: Size,
}

pub simd fn Marks.into_moves(take self) -> Moves {
  var blocks = take @blocks, live_beneath: Size = 0
  for edit block in blocks {
    block.live_beneath = live_beneath
    live_beneath += block.live.count_ones()
  }

  full_blocks = blocks.find_where(block => block.live != u64.max_value()) else blocks.size
  Moves { blocks, settled: full_blocks * block_words }
}

pub inline fn Moves.keeps(self, at: Size) -> Bool {
  ((@blocks[at >> 6].live >> (at & 63)) & 1) != 0
}

// Returns what a word becomes, given that it isn't a reference to an unmarked object.
pub inline fn Moves.apply(self, word: Word) -> Word {
  if not word.is_old() or word.address() < @settled { return word }
  at = word.address()
  block = @blocks[at >> 6]
  Word.old_at(block.live_beneath + (block.live & low_bits(at & 63)).count_ones())
}

pub simd fn Moves.apply_to_all(self, edit words: [Word]) {
  for edit word in words { word = @apply(word) }
}

// Slides the marked words to the bottom of the space, updates the references among them, and
// returns how many there are. A header looks like a number, so it needn't know where objects start.
pub simd fn Moves.compact(self, edit space: [Word]) -> Size {
  var to: Size = 0
  for index, block in @blocks {
    var live = block.live
    while live != 0 {
      space[to] = @apply(space[index * block_words + live.trailing_zeros()])
      to += 1
      live &= live - 1
    }
  }

  to
}

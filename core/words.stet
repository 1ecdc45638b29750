// The tagged word that fills every slot and field. Its low two bits say what it holds:
//
//     x1  a number, in the other 63 bits
//     10  the address of a young object
//     00  the address of an old object, or nil if that's 0

import masks

pub type Word = distinct Int

// A number that fits in a word beside its tag.
pub type Number = Int where -(1 << 62) <= it < 1 << 62

pub const nil = Word(0)

pub fn Word.of_number(number: Number) -> Word { Word(number * 2 + 1) }

pub fn Word.young_at(address: Size) -> Word { Word(address * 4 + 2) }

pub fn Word.old_at(address: Size) -> Word { Word(address * 4) }

pub fn Word.is_number(self) -> Bool { (Int(self) & 1) == 1 }

pub fn Word.is_young(self) -> Bool { (Int(self) & 3) == 2 }

pub fn Word.is_old(self) -> Bool { ((Int(self) & 3) == 0) & (Int(self) != 0) }

pub fn Word.number(self) -> Number { Int(self) >> 1 }

pub fn Word.address(self) -> Int { Int(self) >> 2 }

// Whether only references to old objects have changed, and none of them to a young one.
pub spec fn only_moves_old(before: [Word], after: [Word]) -> Bool {
  before.size == after.size and every at in 0..after.size {
    after[at] == before[at] or (before[at].is_old() and not after[at].is_young())
  }
}

// In a `simd fn`, this many words are tested at once.
pub const block_words = 32

// Has a bit for each word that passes a test, in the block from `start` on, stopping at `end`.
pub inline fn mask_of(words: [Word], start: Int, end: Int, test: fn(Word) -> Bool) -> u64 {
  claim every lane in 0..64 {
    has_bit(result, lane)
      == (lane < block_words and start + lane < end and test(words[start + lane]))
  }

  if start + block_words <= end {
    block = words[start..start + block_words]
    return masks.bitmask_x32(lane => test(block[lane]))
  }

  var found: u64 = 0
  for index, word in reverse words[start..end] {
    invariant every lane in 0..64 {
      has_bit(found, lane) == (start + index + lane < end and test(words[start + index + lane]))
    }

    found = (found <<% 1) | u64(test(word))
  }

  found
}

// Why a loop that clears a mask's lowest bit on each pass visits all of its bits, in order.
pub proof fn clears_lowest_bit(mask: u64) {
  require mask != 0
  claim mask.trailing_zeros() < 64 and has_bit(mask, mask.trailing_zeros())
  claim every lane in 0..64 {
    if has_bit(mask, lane) { lane >= mask.trailing_zeros() }
  }

  claim every lane in 0..64 {
    has_bit(mask & (mask - 1), lane) == (has_bit(mask, lane) and lane != mask.trailing_zeros())
  }
}

// Asks memory for a block that a pass from `start` upward will soon reach.
pub inline fn prefetch_ahead(words: [Word], start: Int) {
  for line in 0..block_words by 8 { words.prefetch(start + 8 * block_words + line) }
}

// A collector that took a number for a reference would change it.
claim every number: Number {
  word = Word.of_number(number)
  word.is_number() and word.number() == number and not word.is_young() and not word.is_old()
}

claim every address: Size {
  word = Word.young_at(address)
  word.is_young() and word.address() == address and not word.is_number() and not word.is_old()
}

claim every address: Size {
  word = Word.old_at(address)
  word.is_old() == (address > 0)
    and word.address() == address
    and not word.is_number()
    and not word.is_young()
}

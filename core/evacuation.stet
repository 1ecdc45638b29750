// Moves single objects out of the from-space, leaving a forwarding reference in place of each one's
// header. `oldest` is the age from which an object is promoted.

import ./headers { Header, generator_flag }
import ./heaps { Heap }
import ./spaces { small_words }
import ./words { Word, block_words, clears_lowest_bit, mask_of }

// Whether the object at an address in the from-space has been copied, and so survives.
pub spec fn has_moved(from: [Word], address: Int) -> Bool {
  0 <= address < from.size and not from[address].is_number()
}

// Whether each object that had moved still leads to the same copy.
pub spec fn keeps_copies(before: [Word], after: [Word]) -> Bool {
  before.size == after.size and every address in 0..after.size {
    if has_moved(before, address) { after[address] == before[address] }
  }
}

pub spec fn refers_to(words: [Word], address: Int) -> Bool {
  any word in words { word.is_young() and word.address() == address }
}

// Whether a young reference has become one to its object's copy, or any other word is unchanged.
pub spec fn is_forwarded(from: [Word], before: Word, after: Word) -> Bool {
  if before.is_young() {
    has_moved(from, before.address()) and after == from[before.address()]
  } else {
    after == before
  }
}

pub spec fn are_forwarded(from: [Word], before: [Word], after: [Word]) -> Bool {
  before.size == after.size
    and every at in 0..after.size { is_forwarded(from, before[at], after[at]) }
}

// Whether the object at `at` leads to `copied`, and nothing else in the from-space has changed.
spec fn has_evacuated(before: [Word], after: [Word], at: Int, copied: Word) -> Bool {
  has_moved(after, at) and keeps_copies(before, after) and after == before.with_item_at(at, copied)
}

// Returns what a word becomes after the collection. No word may be forwarded twice, since a young
// object's new address can't be told from the one that it had.
pub fn forward(edit heap: Heap, word: Word, oldest: Int) -> Word {
  if word.is_young() { evacuate(edit heap, word.address(), oldest) } else { word }
}

// Copies an object out of the from-space, unless that's been done, and returns the copy. Most
// objects are small, and only those are copied here, to keep the loops that call this short.
pub inline fn evacuate(edit heap: Heap, at: Int, oldest: Int) -> Word {
  claim has_evacuated(old heap.from_space.words, heap.from_space.words, at, result)

  edit from = heap.from_space.words[..]
  first = from[at]
  if not first.is_number() { return first }

  header = Header.of(first)
  if header.is_small() and at + small_words <= from.size {
    edit object = from[at..at + small_words]
    if header.age() < oldest {
      if heap.young.try_to_add_small(object, header.small_size()) is some(to) {
        heap.young.words[to] = header.aged().word()
        object[0] = Word.young_at(to)
        return Word.young_at(to)
      }
    } else if heap.tenured.try_to_add_small(object, header.small_size()) is some(to) {
      object[0] = Word.old_at(to)
      return Word.old_at(to)
    }
  }

  evacuate_any(edit heap, at, oldest)
}

// Being `simd` keeps this out of line.
simd fn evacuate_any(edit heap: Heap, at: Int, oldest: Int) -> Word {
  spec from = old heap.from_space.words
  claim if not has_moved(from, at) { has_evacuated(from, heap.from_space.words, at, result) }

  header = Header.of(heap.from_space.words[at])
  edit object = heap.from_space.words[at..at + header.size_in_words()]
  copied = if header.age() < oldest {
    object[0] = header.aged().word()
    Word.young_at(heap.young.add_copy(object))
  } else {
    Word.old_at(heap.tenured.add_copy(object))
  }

  object[0] = copied
  if header.has(generator_flag) {
    heap.generator_copies(copied.is_young()).push(copied.address())
  }

  copied
}

// Forwards each word, and returns where the first one is that stays young, or else the size.
pub simd fn forward_all(edit heap: Heap, edit words: [Word], oldest: Int) -> Int {
  spec from = old heap.from_space.words
  claim keeps_copies(from, heap.from_space.words)
  claim are_forwarded(heap.from_space.words, old words, words)
  claim every address in 0..from.size {
    if has_moved(heap.from_space.words, address) {
      has_moved(from, address) or refers_to(old words, address)
    }
  }

  claim 0 <= result <= words.size
  claim every at in 0..result { not words[at].is_young() }
  claim result == words.size or words[result].is_young()

  var first_young = words.size
  for start in 0..words.size by block_words {
    invariant is_partly_forwarded(
      from,
      heap.from_space.words,
      old words,
      words,
      Pending.from(start),
    )
    invariant is_first_young(words, first_young, Pending.from(start))

    var found = mask_of(words, start, words.size, word => word.is_young())
    while found != 0 {
      invariant every lane in 0..64 {
        if has_bit(found, lane) {
          lane < block_words and start + lane < words.size and (old words)[start + lane].is_young()
        }
      }

      invariant is_partly_forwarded(from, heap.from_space.words, old words, words, Pending {
        start,
        found,
      })

      invariant is_first_young(words, first_young, Pending { start, found })

      proof clears_lowest_bit(found)
      index = start + found.trailing_zeros()
      found &= found - 1
      copied = evacuate(edit heap, words[index].address(), oldest)
      words[index] = copied
      if copied.is_young() { first_young = min(first_young, index) }
    }
  }

  first_young
}

// What a pass has yet to reach: the bits of `found` in the block from `start`, and all later
// blocks.
spec data Pending { start: Int, found: u64 }

spec fn Pending.from(start: Int) -> Pending { Pending { start: start - block_words, found: 0 } }

spec fn Pending.has(self, at: Int) -> Bool {
  at >= @start + block_words or (at >= @start and has_bit(@found, at - @start))
}

spec fn is_partly_forwarded(
  old_from: [Word],
  from: [Word],
  before: [Word],
  words: [Word],
  pending: Pending,
) -> Bool {
  keeps_copies(old_from, from)
    and before.size == words.size
    and (every address in 0..from.size {
      if has_moved(from, address) { has_moved(old_from, address) or refers_to(before, address) }
    })
    and every at in 0..words.size {
      if pending.has(at) {
        words[at] == before[at]
      } else {
        is_forwarded(from, before[at], words[at])
      }
    }
}

spec fn is_first_young(words: [Word], first: Int, pending: Pending) -> Bool {
  0 <= first <= words.size
    and (first == words.size or (words[first].is_young() and not pending.has(first)))
    and every at in 0..first { pending.has(at) or not words[at].is_young() }
}

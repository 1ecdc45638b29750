// Moves single objects out of the from-space, leaving a forwarding reference in place of each one's
// header. `oldest` is the age from which an object is promoted.

import ./headers { Header, generator_flag }
import ./heaps { Heap }
import ./spaces { small_words }
import ./words { Word, block_words, clears_lowest_bit, mask_of }

// Returns what a word becomes after the collection. No word may be forwarded twice, since a young
// object's new address can't be told from the one that it had.
pub fn forward(edit heap: Heap, word: Word, oldest: Int) -> Word {
  if word.is_young() { evacuate(edit heap, word.address(), oldest) } else { word }
}

// Copies an object out of the from-space, unless that's been done, and returns the copy. Most
// objects are small, and only those are copied here, to keep the loops that call this short.
pub inline fn evacuate(edit heap: Heap, at: Int, oldest: Int) -> Word {
  edit from = heap.from_space.words[..]
  first = from[at]
  if not first.is_number() { return first }

  header = Header.of(first)
  if header.is_small() and at + small_words <= from.size {
    edit object = from[at..at + small_words]
    if header.age() < oldest {
      if heap.young.try_to_add_small(object, header.small_size()) is some(to) {
        heap.young.words[to] = header.aged().word()
        object[0] = Word.young_at(to)
        return Word.young_at(to)
      }
    } else if heap.tenured.try_to_add_small(object, header.small_size()) is some(to) {
      object[0] = Word.old_at(to)
      return Word.old_at(to)
    }
  }

  evacuate_any(edit heap, at, oldest)
}

// Being `simd` keeps this out of line.
simd fn evacuate_any(edit heap: Heap, at: Int, oldest: Int) -> Word {
  header = Header.of(heap.from_space.words[at])
  edit object = heap.from_space.words[at..at + header.size_in_words()]
  copied = if header.age() < oldest {
    object[0] = header.aged().word()
    Word.young_at(heap.young.add_copy(object))
  } else {
    Word.old_at(heap.tenured.add_copy(object))
  }

  object[0] = copied
  if header.has(generator_flag) {
    heap.generator_copies(copied.is_young()).push(copied.address())
  }

  copied
}

// Forwards each word, and returns where the first one is that stays young, or else the size.
pub simd fn forward_all(edit heap: Heap, edit words: [Word], oldest: Int) -> Int {
  claim every at in 0..words.size { (old words)[at].is_young() or words[at] == (old words)[at] }
  claim 0 <= result <= words.size
  claim every at in 0..result { not words[at].is_young() }
  claim result == words.size or words[result].is_young()

  var first_young = words.size
  for start in 0..words.size by block_words {
    invariant every at in 0..words.size {
      if at >= start or not (old words)[at].is_young() { words[at] == (old words)[at] }
    }

    invariant first_young == words.size
      or (0 <= first_young < start and words[first_young].is_young())
    invariant every at in 0..min(start, first_young) { not words[at].is_young() }

    var found = mask_of(words, start, words.size, word => word.is_young())
    while found != 0 {
      invariant every lane in 0..64 {
        if has_bit(found, lane) {
          lane < block_words and start + lane < words.size and (old words)[start + lane].is_young()
        }
      }

      invariant every at in 0..words.size {
        if is_pending(at, start, found) or not (old words)[at].is_young() {
          words[at] == (old words)[at]
        }
      }

      invariant 0 <= first_young <= words.size
      invariant first_young == words.size
        or (not is_pending(first_young, start, found) and words[first_young].is_young())
      invariant every at in 0..first_young {
        is_pending(at, start, found) or not words[at].is_young()
      }

      proof clears_lowest_bit(found)
      index = start + found.trailing_zeros()
      found &= found - 1
      copied = evacuate(edit heap, words[index].address(), oldest)
      words[index] = copied
      if copied.is_young() { first_young = min(first_young, index) }
    }
  }

  first_young
}

// Whether a pass has yet to reach a word, with `found` left to do in the block from `start`.
spec fn is_pending(at: Int, start: Int, found: u64) -> Bool {
  at >= start + block_words or (at >= start and has_bit(found, at - start))
}

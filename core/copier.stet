// Copies the live young objects out of the from-space, breadth first. In every function here,
// `oldest` is the age from which an object is promoted.

import ./generators { StackTable }
import ./headers { Header, dirty_flag, generator_flag, packed_flag }
import ./heaps { Heap }
import ./spaces { small_words }
import ./words { Word, block_words, clears_lowest_bit, mask_of }

// How far ahead in a remembered set to ask memory for what's there.
const prefetch_distance = 8

// Copies what the roots and the old objects lead to, and returns the number of frames scanned.
pub fn copy_survivors(
  edit heap: Heap,
  edit stacks: StackTable,
  edit global: Word,
  oldest: Int,
) -> Int {
  var young = Progress { at: 0 }, tenured = Progress { at: heap.tenured.top }
  global = forward(edit heap, global, oldest)
  stacks.running_owner = forward(edit heap, stacks.running_owner, oldest)
  var scanned = stacks.scan(edit heap, generators.main_id, oldest).frames
  forward_remembered_fields(edit heap, oldest)
  scanned += scan_remembered_generators(edit heap, edit stacks, oldest)

  while young.at < heap.young.top or tenured.at < heap.tenured.top {
    scanned += trace_young(edit heap, edit stacks, edit young, oldest)
    scanned += trace_old(edit heap, edit stacks, edit tenured, oldest)
  }

  heap.young_generator_copies.clear()
  heap.old_generator_copies.clear()
  scanned
}

// Returns what a word becomes after the collection. No word may be forwarded twice, since a young
// object's new address can't be told from the one that it had.
fn forward(edit heap: Heap, word: Word, oldest: Int) -> Word {
  if word.is_young() { evacuate(edit heap, word.address(), oldest) } else { word }
}

// Copies an object out of the from-space, unless that's been done, and returns the copy. Most
// objects are small, and only those are copied here, to keep the loops that call this short.
inline fn evacuate(edit heap: Heap, at: Int, oldest: Int) -> Word {
  edit from = heap.from_space.words[..]
  first = from[at]
  if not first.is_number() { return first }

  header = Header.of(first)
  if header.is_small() and at + small_words <= from.size {
    edit object = from[at..at + small_words]
    if header.age() < oldest {
      if heap.young.try_to_add_small(object, header.small_size()) is some(to) {
        heap.young.words[to] = header.aged().word()
        object[0] = Word.young_at(to)
        return Word.young_at(to)
      }
    } else if heap.tenured.try_to_add_small(object, header.small_size()) is some(to) {
      object[0] = Word.old_at(to)
      return Word.old_at(to)
    }
  }

  evacuate_any(edit heap, at, oldest)
}

// Being `simd` keeps this out of line.
simd fn evacuate_any(edit heap: Heap, at: Int, oldest: Int) -> Word {
  header = Header.of(heap.from_space.words[at])
  edit object = heap.from_space.words[at..at + header.size_in_words()]
  copied = if header.age() < oldest {
    object[0] = header.aged().word()
    Word.young_at(heap.young.add_copy(object))
  } else {
    Word.old_at(heap.tenured.add_copy(object))
  }

  object[0] = copied
  if header.has(generator_flag) {
    heap.generator_copies(copied.is_young()).push(copied.address())
  }

  copied
}

// Forwards each word, and returns where the first one is that stays young, or else the size.
pub simd fn forward_all(edit heap: Heap, edit words: [Word], oldest: Int) -> Int {
  claim every at in 0..words.size { (old words)[at].is_young() or words[at] == (old words)[at] }
  claim 0 <= result <= words.size
  claim every at in 0..result { not words[at].is_young() }
  claim result == words.size or words[result].is_young()

  var first_young = words.size
  for start in 0..words.size by block_words {
    invariant every at in 0..words.size {
      if at >= start or not (old words)[at].is_young() { words[at] == (old words)[at] }
    }

    invariant first_young == words.size
      or (0 <= first_young < start and words[first_young].is_young())
    invariant every at in 0..min(start, first_young) { not words[at].is_young() }

    var found = mask_of(words, start, words.size, word => word.is_young())
    while found != 0 {
      invariant every lane in 0..64 {
        if has_bit(found, lane) {
          lane < block_words and start + lane < words.size and (old words)[start + lane].is_young()
        }
      }

      invariant every at in 0..words.size {
        if is_pending(at, start, found) or not (old words)[at].is_young() {
          words[at] == (old words)[at]
        }
      }

      invariant 0 <= first_young <= words.size
      invariant first_young == words.size
        or (not is_pending(first_young, start, found) and words[first_young].is_young())
      invariant every at in 0..first_young {
        is_pending(at, start, found) or not words[at].is_young()
      }

      proof clears_lowest_bit(found)
      index = start + found.trailing_zeros()
      found &= found - 1
      copied = evacuate(edit heap, words[index].address(), oldest)
      words[index] = copied
      if copied.is_young() { first_young = min(first_young, index) }
    }
  }

  first_young
}

// Whether a pass has yet to reach a word, with `found` left to do in the block from `start`.
spec fn is_pending(at: Int, start: Int, found: u64) -> Bool {
  at >= start + block_words or (at >= start and has_bit(found, at - start))
}

// A field stays remembered for as long as it holds a young reference.
fn forward_remembered_fields(edit heap: Heap, oldest: Int) {
  var fields = heap.remembered_fields.take()
  fields.retain(at => {
    word = forward(edit heap, heap.tenured.words[at], oldest)
    heap.tenured.words[at] = word
    if not word.is_young() { heap.remembered_set.remove(at) }
    word.is_young()
  })

  heap.remembered_fields = fields
}

// A generator stays remembered for as long as it's dirty.
fn scan_remembered_generators(edit heap: Heap, edit stacks: StackTable, oldest: Int) -> Int {
  var remembered = heap.remembered_generators.take(), kept = 0, scanned = 0
  for index in 0..remembered.size {
    if remembered.get(index + prefetch_distance) is some(later) {
      heap.tenured.words.prefetch(later.address())
      heap.tenured.words.prefetch(later.address() + small_words)
    }

    generator = remembered[index]
    remembered[kept] = generator
    kept += Int(
      scan_generator(edit heap, edit stacks, false, generator.address(), oldest, edit scanned)
    )
  }

  remembered.truncate(kept)
  heap.remembered_generators = remembered
  scanned
}

// Scans a generator's frames above its watermark, and returns whether it's still dirty.
inline fn scan_generator(
  edit heap: Heap,
  edit stacks: StackTable,
  is_young: Bool,
  at: Int,
  oldest: Int,
  edit scanned: Int,
) -> Bool {
  header = Header.of(heap.words(is_young)[at])
  if not header.has(packed_flag) {
    generator = if is_young { Word.young_at(at) } else { Word.old_at(at) }
    return scan_unpacked(edit heap, edit stacks, generator, oldest, edit scanned)
  }

  if not header.has(dirty_flag) { return false }
  scanned += 1
  var is_dirty = false
  start = at + header.hidden_offset()
  for slot in start..start + header.packed_slots() {
    word = heap.words(is_young)[slot]
    if word.is_young() {
      copied = evacuate(edit heap, word.address(), oldest)
      heap.words(is_young)[slot] = copied
      if copied.is_young() { is_dirty = true }
    }
  }

  if not is_dirty {
    heap.words(is_young)[at] = header.removing(dirty_flag).word()
  }

  is_dirty
}

fn scan_unpacked(
  edit heap: Heap,
  edit stacks: StackTable,
  generator: Word,
  oldest: Int,
  edit scanned: Int,
) -> Bool {
  var is_dirty = false
  if generators.stack_id(heap, generator) is some(id) {
    scan = stacks.scan(edit heap, id, oldest)
    scanned += scan.frames
    is_dirty = scan.is_dirty
    stacks.try_to_pack(edit heap, generator, id)
  }

  header = heap.header(generator)
  flagged = if is_dirty { header.adding(dirty_flag) } else { header.removing(dirty_flag) }
  heap.word(generator, 0) = flagged.word()
  is_dirty
}

// How much of what was copied into one generation has had its own references forwarded.
type Progress { at: Int, generators: Int = 0 }

simd fn trace_young(
  edit heap: Heap,
  edit stacks: StackTable,
  edit progress: Progress,
  oldest: Int,
) -> Int {
  trace_copies(edit heap, edit stacks, true, edit progress, oldest)
}

simd fn trace_old(
  edit heap: Heap,
  edit stacks: StackTable,
  edit progress: Progress,
  oldest: Int,
) -> Int {
  trace_copies(edit heap, edit stacks, false, edit progress, oldest)
}

// Forwards what the copies in one generation refer to, including the copies that this makes, and
// returns the number of frames scanned. A header passes for a number, so this goes through the
// words with no regard for where objects start, and only stops for a generator's frames.
inline fn trace_copies(
  edit heap: Heap,
  edit stacks: StackTable,
  is_young: Bool,
  edit progress: Progress,
  oldest: Int,
) -> Int {
  var at = progress.at, scanned = 0
  loop {
    top = heap.top(is_young)
    if at == top { break }

    if progress.generators < heap.generator_copies(is_young).size {
      address = heap.generator_copies(is_young)[progress.generators]
      header = Header.of(heap.words(is_young)[address])
      end = address + header.size_in_words()
      fields_end = if header.has(packed_flag) { address + header.hidden_offset() } else { end }
      forward_fields(edit heap, is_young, at, fields_end, oldest)
      is_dirty = scan_generator(edit heap, edit stacks, is_young, address, oldest, edit scanned)
      if is_dirty and not is_young { heap.remembered_generators.push(Word.old_at(address)) }
      progress.generators += 1
      at = end
    } else if top - at >= block_words {
      forward_fields(edit heap, is_young, at, top, oldest)
      at = top
    } else {
      at = follow_chain(edit heap, is_young, at, oldest)
    }
  }

  progress.at = at
  scanned
}

inline fn forward_fields(edit heap: Heap, is_young: Bool, from: Int, end: Int, oldest: Int) {
  for start in from..end by block_words {
    var found = mask_of(heap.words(is_young), start, end, word => word.is_young())
    while found != 0 {
      forward_field(edit heap, is_young, start + found.trailing_zeros(), oldest)
      found &= found - 1
    }
  }
}

// A linked list is copied an object at a time, so it never leaves a whole block to forward. This
// goes a word at a time until there is one, or a generator is copied, and returns where it stopped.
inline fn follow_chain(edit heap: Heap, is_young: Bool, start: Int, oldest: Int) -> Int {
  generators = heap.generator_copies(is_young).size
  var at = start, end = heap.top(is_young)
  while at < end {
    if heap.words(is_young)[at].is_young() {
      forward_field(edit heap, is_young, at, oldest)
      if heap.generator_copies(is_young).size == generators and end - at < block_words {
        end = heap.top(is_young)
      }
    }

    at += 1
  }

  at
}

inline fn forward_field(edit heap: Heap, is_young: Bool, at: Int, oldest: Int) {
  copied = evacuate(edit heap, heap.words(is_young)[at].address(), oldest)
  heap.words(is_young)[at] = copied
  if not is_young and copied.is_young() { heap.remember_field(at) }
}

// Copies the live young objects out of the from-space, breadth first. In every function here,
// `oldest` is the age from which an object is promoted.

import ./evacuation { evacuate, forward }
import ./generators
import ./headers { Header, dirty_flag, packed_flag }
import ./heaps { Heap }
import ./spaces { small_words }
import ./stack_table { StackTable }
import ./words { Word, block_words, mask_of }

// How far ahead in a remembered set to ask memory for what's there.
const prefetch_distance = 8

// Copies what the roots and the old objects lead to, and returns the number of frames scanned.
pub fn copy_survivors(
  edit heap: Heap,
  edit stacks: StackTable,
  edit global: Word,
  oldest: Int,
) -> Int {
  var young = Progress { at: 0 }, tenured = Progress { at: heap.tenured.top }
  global = forward(edit heap, global, oldest)
  stacks.running_owner = forward(edit heap, stacks.running_owner, oldest)
  var scanned = stacks.scan(edit heap, generators.main_id, oldest).frames
  forward_remembered_fields(edit heap, oldest)
  scanned += scan_remembered_generators(edit heap, edit stacks, oldest)

  while young.at < heap.young.top or tenured.at < heap.tenured.top {
    scanned += trace_young(edit heap, edit stacks, edit young, oldest)
    scanned += trace_old(edit heap, edit stacks, edit tenured, oldest)
  }

  heap.young_generator_copies.clear()
  heap.old_generator_copies.clear()
  scanned
}

// A field stays remembered for as long as it holds a young reference.
fn forward_remembered_fields(edit heap: Heap, oldest: Int) {
  var fields = heap.remembered_fields.take()
  fields.retain(at => {
    word = forward(edit heap, heap.tenured.words[at], oldest)
    heap.tenured.words[at] = word
    if not word.is_young() { heap.remembered_set.remove(at) }
    word.is_young()
  })

  heap.remembered_fields = fields
}

// A generator stays remembered for as long as it's dirty.
fn scan_remembered_generators(edit heap: Heap, edit stacks: StackTable, oldest: Int) -> Int {
  var remembered = heap.remembered_generators.take(), kept = 0, scanned = 0
  for index in 0..remembered.size {
    if remembered.get(index + prefetch_distance) is some(later) {
      heap.tenured.words.prefetch(later.address())
      heap.tenured.words.prefetch(later.address() + small_words)
    }

    generator = remembered[index]
    remembered[kept] = generator
    kept += Int(
      scan_generator(edit heap, edit stacks, false, generator.address(), oldest, edit scanned)
    )
  }

  remembered.truncate(kept)
  heap.remembered_generators = remembered
  scanned
}

// Scans a generator's frames above its watermark, and returns whether it's still dirty.
inline fn scan_generator(
  edit heap: Heap,
  edit stacks: StackTable,
  is_young: Bool,
  at: Int,
  oldest: Int,
  edit scanned: Int,
) -> Bool {
  header = Header.of(heap.words(is_young)[at])
  if not header.has(packed_flag) {
    generator = if is_young { Word.young_at(at) } else { Word.old_at(at) }
    return scan_unpacked(edit heap, edit stacks, generator, oldest, edit scanned)
  }

  if not header.has(dirty_flag) { return false }
  scanned += 1
  var is_dirty = false
  start = at + header.hidden_offset()
  for slot in start..start + header.packed_slots() {
    word = heap.words(is_young)[slot]
    if word.is_young() {
      copied = evacuate(edit heap, word.address(), oldest)
      heap.words(is_young)[slot] = copied
      if copied.is_young() { is_dirty = true }
    }
  }

  if not is_dirty {
    heap.words(is_young)[at] = header.removing(dirty_flag).word()
  }

  is_dirty
}

fn scan_unpacked(
  edit heap: Heap,
  edit stacks: StackTable,
  generator: Word,
  oldest: Int,
  edit scanned: Int,
) -> Bool {
  var is_dirty = false
  if generators.stack_id(heap, generator) is some(id) {
    scan = stacks.scan(edit heap, id, oldest)
    scanned += scan.frames
    is_dirty = scan.is_dirty
    stacks.try_to_pack(edit heap, generator, id)
  }

  header = heap.header(generator)
  flagged = if is_dirty { header.adding(dirty_flag) } else { header.removing(dirty_flag) }
  heap.word(generator, 0) = flagged.word()
  is_dirty
}

// How much of what was copied into one generation has had its own references forwarded.
type Progress { at: Int, generators: Int = 0 }

simd fn trace_young(
  edit heap: Heap,
  edit stacks: StackTable,
  edit progress: Progress,
  oldest: Int,
) -> Int {
  trace_copies(edit heap, edit stacks, true, edit progress, oldest)
}

simd fn trace_old(
  edit heap: Heap,
  edit stacks: StackTable,
  edit progress: Progress,
  oldest: Int,
) -> Int {
  trace_copies(edit heap, edit stacks, false, edit progress, oldest)
}

// Forwards what the copies in one generation refer to, including the copies that this makes, and
// returns the number of frames scanned. A header passes for a number, so this goes through the
// words with no regard for where objects start, and only stops for a generator's frames.
inline fn trace_copies(
  edit heap: Heap,
  edit stacks: StackTable,
  is_young: Bool,
  edit progress: Progress,
  oldest: Int,
) -> Int {
  var at = progress.at, scanned = 0
  loop {
    top = heap.top(is_young)
    if at == top { break }

    if progress.generators < heap.generator_copies(is_young).size {
      address = heap.generator_copies(is_young)[progress.generators]
      header = Header.of(heap.words(is_young)[address])
      end = address + header.size_in_words()
      fields_end = if header.has(packed_flag) { address + header.hidden_offset() } else { end }
      forward_fields(edit heap, is_young, at, fields_end, oldest)
      is_dirty = scan_generator(edit heap, edit stacks, is_young, address, oldest, edit scanned)
      if is_dirty and not is_young { heap.remembered_generators.push(Word.old_at(address)) }
      progress.generators += 1
      at = end
    } else if top - at >= block_words {
      forward_fields(edit heap, is_young, at, top, oldest)
      at = top
    } else {
      at = follow_chain(edit heap, is_young, at, oldest)
    }
  }

  progress.at = at
  scanned
}

inline fn forward_fields(edit heap: Heap, is_young: Bool, from: Int, end: Int, oldest: Int) {
  for start in from..end by block_words {
    var found = mask_of(heap.words(is_young), start, end, word => word.is_young())
    while found != 0 {
      forward_field(edit heap, is_young, start + found.trailing_zeros(), oldest)
      found &= found - 1
    }
  }
}

// A linked list is copied an object at a time, so it never leaves a whole block to forward. This
// goes a word at a time until there is one, or a generator is copied, and returns where it stopped.
inline fn follow_chain(edit heap: Heap, is_young: Bool, start: Int, oldest: Int) -> Int {
  generators = heap.generator_copies(is_young).size
  var at = start, end = heap.top(is_young)
  while at < end {
    if heap.words(is_young)[at].is_young() {
      forward_field(edit heap, is_young, at, oldest)
      if heap.generator_copies(is_young).size == generators and end - at < block_words {
        end = heap.top(is_young)
      }
    }

    at += 1
  }

  at
}

inline fn forward_field(edit heap: Heap, is_young: Bool, at: Int, oldest: Int) {
  copied = evacuate(edit heap, heap.words(is_young)[at].address(), oldest)
  heap.words(is_young)[at] = copied
  if not is_young and copied.is_young() { heap.remember_field(at) }
}

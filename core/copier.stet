// Copies the live young objects out of the from-space, breadth first. In every function here,
// `oldest` is the age from which an object is promoted.

import ./generators { StackTable }
import ./headers { Header, dirty_flag, generator_flag, packed_flag }
import ./heaps { Heap }
import ./spaces { small_words }
import ./stacks { Stack }
import ./words { Word }

// How far ahead in a remembered set to ask memory for what's there.
const prefetch_distance = 8

// Copies what the roots and the old objects lead to, and returns the number of frames scanned.
pub fn copy_survivors(
  edit heap: Heap,
  edit stacks: StackTable,
  edit global: Word,
  oldest: Int,
) -> Int {
  // The objects from these addresses on have been copied, but their fields aren't forwarded yet.
  var young_traced = 0, old_traced: Int = heap.tenured.top

  global = forward(edit heap, global, oldest)
  stacks.running_owner = forward(edit heap, stacks.running_owner, oldest)
  var scanned = scan_stack(edit heap, edit stacks.get(generators.main_id), oldest)
  forward_remembered_fields(edit heap, oldest)
  scanned += scan_remembered_generators(edit heap, edit stacks, oldest)

  while young_traced < heap.young.top or old_traced < heap.tenured.top {
    scanned += trace_copies(edit heap, edit stacks, true, young_traced, oldest)
    young_traced = heap.young.top
    scanned += trace_copies(edit heap, edit stacks, false, old_traced, oldest)
    old_traced = heap.tenured.top
  }

  scanned
}

// Returns what a word becomes after the collection. No word may be forwarded twice, since a young
// object's new address can't be told from the one that it had.
fn forward(edit heap: Heap, word: Word, oldest: Int) -> Word {
  if word.is_young() { evacuate(edit heap, word.address(), oldest) } else { word }
}

// Copies an object out of the from-space, unless that's been done, and returns the copy. Most
// objects are small, and only those are copied here, to keep the loops that call this short.
inline fn evacuate(edit heap: Heap, at: Int, oldest: Int) -> Word {
  edit from = heap.from_space.words[..]
  first = from[at]
  if not first.is_number() { return first }

  header = Header.of(first)
  if header.is_small() and at + small_words <= from.size {
    edit object = from[at..at + small_words]
    if header.age() < oldest {
      if heap.young.try_to_add_small(object, header.small_size()) is some(to) {
        heap.young.words[to] = header.aged().word()
        object[0] = Word.young_at(to)
        return Word.young_at(to)
      }
    } else if heap.tenured.try_to_add_small(object, header.small_size()) is some(to) {
      object[0] = Word.old_at(to)
      return Word.old_at(to)
    }
  }

  evacuate_any(edit heap, at, oldest)
}

fn evacuate_any(edit heap: Heap, at: Int, oldest: Int) -> Word {
  header = Header.of(heap.from_space.words[at])
  edit object = heap.from_space.words[at..at + header.size_in_words()]
  copied = if header.age() < oldest {
    object[0] = header.aged().word()
    Word.young_at(heap.young.add_copy(object))
  } else {
    Word.old_at(heap.tenured.add_copy(object))
  }

  object[0] = copied
  copied
}

fn scan_stack(edit heap: Heap, edit stack: Stack, oldest: Int) -> Int {
  stack.scan((edit words) => forward_all(edit heap, edit words, oldest))
}

// Forwards each word, and returns where the first one is that stays young, or else the size.
fn forward_all(edit heap: Heap, edit words: [Word], oldest: Int) -> Int {
  var first_young = words.size
  for index, edit word in reverse words {
    if word.is_young() {
      copied = evacuate(edit heap, word.address(), oldest)
      word = copied
      if copied.is_young() { first_young = index }
    }
  }

  first_young
}

// A field stays remembered for as long as it holds a young reference.
fn forward_remembered_fields(edit heap: Heap, oldest: Int) {
  var fields = heap.remembered_fields.take()
  fields.retain(at => {
    word = forward(edit heap, heap.tenured.words[at], oldest)
    heap.tenured.words[at] = word
    if not word.is_young() { heap.remembered_set.remove(at) }
    word.is_young()
  })

  heap.remembered_fields = fields
}

// A generator stays remembered for as long as it's dirty.
fn scan_remembered_generators(edit heap: Heap, edit stacks: StackTable, oldest: Int) -> Int {
  var remembered = heap.remembered_generators.take(), kept = 0, scanned = 0
  for index in 0..remembered.size {
    if remembered.get(index + prefetch_distance) is some(later) {
      heap.tenured.words.prefetch(later.address())
      heap.tenured.words.prefetch(later.address() + small_words)
    }

    generator = remembered[index]
    remembered[kept] = generator
    kept += Int(
      scan_generator(edit heap, edit stacks, false, generator.address(), oldest, edit scanned)
    )
  }

  remembered.truncate(kept)
  heap.remembered_generators = remembered
  scanned
}

// Scans a generator's frames above its watermark, and returns whether it's still dirty.
inline fn scan_generator(
  edit heap: Heap,
  edit stacks: StackTable,
  is_young: Bool,
  at: Int,
  oldest: Int,
  edit scanned: Int,
) -> Bool {
  header = Header.of(heap.words(is_young)[at])
  if not header.has(packed_flag) {
    generator = if is_young { Word.young_at(at) } else { Word.old_at(at) }
    return scan_unpacked(edit heap, edit stacks, generator, oldest, edit scanned)
  }

  if not header.has(dirty_flag) { return false }
  scanned += 1
  var is_dirty = false
  start = at + header.hidden_offset()
  for slot in start..start + header.packed_slots() {
    word = heap.words(is_young)[slot]
    if word.is_young() {
      copied = evacuate(edit heap, word.address(), oldest)
      heap.words(is_young)[slot] = copied
      if copied.is_young() { is_dirty = true }
    }
  }

  if not is_dirty {
    heap.words(is_young)[at] = header.removing(dirty_flag).word()
  }

  is_dirty
}

fn scan_unpacked(
  edit heap: Heap,
  edit stacks: StackTable,
  generator: Word,
  oldest: Int,
  edit scanned: Int,
) -> Bool {
  var is_dirty = false
  if generators.stack_id(heap, generator) is some(id) {
    edit stack = stacks.get(id)
    scanned += scan_stack(edit heap, edit stack, oldest)
    is_dirty = stack.watermark < stack.depth
    stacks.try_to_pack(edit heap, generator, id)
  }

  header = heap.header(generator)
  flagged = if is_dirty { header.adding(dirty_flag) } else { header.removing(dirty_flag) }
  heap.word(generator, 0) = flagged.word()
  is_dirty
}

// Forwards what the copies in one generation refer to, from an address on, including the copies
// that this makes. Returns the number of frames scanned.
inline fn trace_copies(
  edit heap: Heap,
  edit stacks: StackTable,
  is_young: Bool,
  start: Int,
  oldest: Int,
) -> Int {
  var at = start, scanned = 0
  loop {
    top = if is_young { heap.young.top } else { heap.tenured.top }
    at = skip_leaves(heap.words(is_young)[..top], at)
    if at == top { return scanned }

    header = Header.of(heap.words(is_young)[at])
    size = header.size_in_words()
    end = at + (if header.has(packed_flag) { header.hidden_offset() } else { size })
    for field in at + 1..end {
      word = heap.words(is_young)[field]
      if word.is_young() {
        copied = evacuate(edit heap, word.address(), oldest)
        heap.words(is_young)[field] = copied
        if not is_young and copied.is_young() { heap.remember_field(field) }
      }
    }

    if header.has(generator_flag) {
      is_dirty = scan_generator(edit heap, edit stacks, is_young, at, oldest, edit scanned)
      if is_dirty and not is_young { heap.remembered_generators.push(Word.old_at(at)) }
    }

    at += size
  }
}

// Passes over the small objects that refer to nothing young, and returns where the next one is.
inline fn skip_leaves(space: [Word], start: Int) -> Int {
  var at: Size = start
  while at < space.size {
    header = Header.of(space[at])
    if not header.is_small() { break }
    end = at + header.small_size()
    for word in space[at + 1..end] {
      if word.is_young() { return at }
    }

    at = end
  }

  at
}

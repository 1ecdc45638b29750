// A young collection copies what's alive out of the young space. A full one does that too, making
// all of it old, and then compacts the old space.

import ./compactor
import ./headers { Header, dirty_flag, generator_flag, max_age, packed_flag }
import ./heaps { Heap }
import ./stacks { Stack }
import ./generators { StackTable }
import ./words { Word }

pub type Kind = young | full

// The limit comes from the bits that a header has for an age.
pub type TenureAge = Int where 1 <= it <= max_age + 1

// What one collection did.
pub data Stats {
  kind: Kind,
  // Each frame of a stack that survives is counted in one of these two.
  frames_scanned: Int = 0,
  frames_skipped: Int = 0,
  // The paused generators that died, and the frames that they had.
  stacks_freed: Int = 0,
  frames_freed: Int = 0,
  // All that's left in the heap, young or old.
  objects_kept: Int = 0,
  objects_promoted: Int = 0,
  objects_freed: Int = 0,
}

// Counts a generator that died, unless it had finished.
pub fn count_death(edit stats: Stats, frames: Int) {
  stats.stacks_freed += Int(frames > 0)
  stats.frames_freed += frames
}

pub fn collect(
  edit heap: Heap,
  edit stacks: StackTable,
  edit global: Word,
  kind: Kind,
  tenure_age: TenureAge,
) -> Stats {
  stacks.evict_guests(edit heap)
  (objects_before, old_before) = (heap.object_count(), heap.tenured.objects)
  (young_words, promoted_from) = (heap.young.top, heap.tenured.top)
  var stats = Stats { kind }

  // A full collection promotes all that it keeps, so that every watermark can rise to the top.
  oldest = if kind is :full { 0 } else { tenure_age - 1 }
  swap(edit heap.young, edit heap.from_space)
  stats.frames_scanned = copy_survivors(edit heap, edit stacks, edit global, oldest)
  sweep_generators(heap, edit stacks, edit stats)

  // The survivors move back, so that new objects always go in the same memory, which stays cached.
  heap.from_space.refill_from(edit heap.young)
  swap(edit heap.young, edit heap.from_space)
  heap.young.trim(young_words)
  heap.from_space.trim(young_words)
  stats.objects_promoted = heap.tenured.objects - old_before

  if kind is :full {
    compactor.compact(edit heap, edit stacks, edit global, promoted_from, edit stats)
  }

  stacks.activate(edit heap)
  stats.frames_skipped = stacks.total_frames() - stats.frames_scanned
  stats.objects_kept = heap.object_count()
  stats.objects_freed = objects_before - stats.objects_kept
  stats
}

// Copies the young objects that the roots and the old objects lead to, and promotes those whose age
// is `oldest` or more. Returns the number of frames scanned.
fn copy_survivors(edit heap: Heap, edit stacks: StackTable, edit global: Word, oldest: Int) -> Int {
  // The objects from these addresses on have been copied, but their fields aren't forwarded yet.
  var young_traced = 0, old_traced: Int = heap.tenured.top

  global = forward(edit heap, global, oldest)
  stacks.running_owner = forward(edit heap, stacks.running_owner, oldest)
  var scanned = scan_stack(edit heap, edit stacks.get(generators.main_id), oldest)
  forward_remembered_fields(edit heap, oldest)
  scanned += scan_remembered_generators(edit heap, edit stacks, oldest)

  while young_traced < heap.young.top or old_traced < heap.tenured.top {
    scanned += trace_copies(edit heap, edit stacks, true, young_traced, oldest)
    young_traced = heap.young.top
    scanned += trace_copies(edit heap, edit stacks, false, old_traced, oldest)
    old_traced = heap.tenured.top
  }

  scanned
}

// Returns what a word becomes after the collection. No word may be forwarded twice, since a young
// object's new address can't be told from the one that it had.
inline fn forward(edit heap: Heap, word: Word, oldest: Int) -> Word {
  if word.is_young() { evacuate(edit heap, word.address(), oldest) } else { word }
}

// Copies an object out of the young space, unless that's been done, and returns the copy.
inline fn evacuate(edit heap: Heap, at: Int, oldest: Int) -> Word {
  edit from = heap.from_space.words[..]
  first = from[at]
  if not first.is_number() { return first }

  header = Header.of(first)
  copied = if header.age() < oldest {
    to = heap.young.add_copy(from, at, header.size_in_words())
    heap.young.words[to] = header.aged().word()
    Word.young_at(to)
  } else {
    Word.old_at(heap.tenured.add_copy(from, at, header.size_in_words()))
  }

  from[at] = copied
  copied
}

fn scan_stack(edit heap: Heap, edit stack: Stack, oldest: Int) -> Int {
  stack.scan(word => forward(edit heap, word, oldest))
}

// A field stays remembered for as long as it holds a young reference.
fn forward_remembered_fields(edit heap: Heap, oldest: Int) {
  var fields = heap.remembered_fields.take()
  fields.retain(at => {
    word = forward(edit heap, heap.tenured.words[at], oldest)
    heap.tenured.words[at] = word
    if not word.is_young() { heap.remembered_set.remove(at) }
    word.is_young()
  })

  heap.remembered_fields = fields
}

// A generator stays remembered for as long as it's dirty.
fn scan_remembered_generators(edit heap: Heap, edit stacks: StackTable, oldest: Int) -> Int {
  var remembered = heap.remembered_generators.take(), scanned = 0
  remembered.retain(generator => {
    scan_generator(edit heap, edit stacks, false, generator.address(), oldest, edit scanned)
  })

  heap.remembered_generators = remembered
  scanned
}

// Scans a generator's frames above its watermark, and returns whether it's still dirty.
inline fn scan_generator(
  edit heap: Heap,
  edit stacks: StackTable,
  is_young: Bool,
  at: Int,
  oldest: Int,
  edit scanned: Int,
) -> Bool {
  header = Header.of(heap.words(is_young)[at])
  if not header.has(packed_flag) {
    generator = if is_young { Word.young_at(at) } else { Word.old_at(at) }
    return scan_unpacked(edit heap, edit stacks, generator, oldest, edit scanned)
  }

  if not header.has(dirty_flag) { return false }
  scanned += 1
  var is_dirty = false
  start = at + header.hidden_offset()
  for slot in start..start + header.packed_slots() {
    word = heap.words(is_young)[slot]
    if word.is_young() {
      copied = evacuate(edit heap, word.address(), oldest)
      heap.words(is_young)[slot] = copied
      if copied.is_young() { is_dirty = true }
    }
  }

  if not is_dirty {
    heap.words(is_young)[at] = header.removing(dirty_flag).word()
  }

  is_dirty
}

fn scan_unpacked(
  edit heap: Heap,
  edit stacks: StackTable,
  generator: Word,
  oldest: Int,
  edit scanned: Int,
) -> Bool {
  var is_dirty = false
  if generators.stack_id(heap, generator) is some(id) {
    edit stack = stacks.get(id)
    scanned += scan_stack(edit heap, edit stack, oldest)
    is_dirty = stack.watermark < stack.depth
    stacks.try_to_pack(edit heap, generator, id)
  }

  header = heap.header(generator)
  flagged = if is_dirty { header.adding(dirty_flag) } else { header.removing(dirty_flag) }
  heap.word(generator, 0) = flagged.word()
  is_dirty
}

// Forwards what the copies in one generation refer to, from an address on, including the copies
// that this makes. Returns the number of frames scanned.
inline fn trace_copies(
  edit heap: Heap,
  edit stacks: StackTable,
  is_young: Bool,
  start: Int,
  oldest: Int,
) -> Int {
  var at = start, scanned = 0
  while at < (if is_young { heap.young.top } else { heap.tenured.top }) {
    header = Header.of(heap.words(is_young)[at])
    size = header.size_in_words()
    for field in at + 1
        ..at + (if header.has(packed_flag) { header.hidden_offset() } else { size }) {
      word = heap.words(is_young)[field]
      if word.is_young() {
        copied = evacuate(edit heap, word.address(), oldest)
        heap.words(is_young)[field] = copied
        if not is_young and copied.is_young() { heap.remember_field(field) }
      }
    }

    if header.has(generator_flag) {
      is_dirty = scan_generator(edit heap, edit stacks, is_young, at, oldest, edit scanned)
      if is_dirty and not is_young { heap.remembered_generators.push(Word.old_at(at)) }
    }

    at += size
  }

  scanned
}

// Frees the frames of the young generators that weren't copied, and lists the rest where they are
// now.
fn sweep_generators(heap: Heap, edit stacks: StackTable, edit stats: Stats) {
  var owners = stacks.young_owners.take(), kept = 0
  for index in 0..owners.size {
    at = owners[index].address()
    moved = heap.from_space.words[at]
    if moved.is_young() {
      owners[kept] = moved
      kept += 1
    } else if moved.is_old() {
      stacks.old_owners.add(moved.address())
      stacks.old_packing_words += heap.header(moved).packing_words()
    } else {
      count_death(edit stats, stacks.free_frames(heap.from_space.words, at))
    }
  }

  owners.truncate(kept)
  stacks.young_owners = owners
}

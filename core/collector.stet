// A young collection copies what's alive out of the young space. A full one does that too, making
// all of it old, and then compacts the old space.

import ./compactor
import ./heaps { Header, Heap, max_age }
import ./stacks { Stack }
import ./generators { StackTable }
import ./words { Word }

pub type Kind = young | full

// The limit comes from the bits that a header has for an age.
pub type TenureAge = Int where 1 <= it <= max_age + 1

// What one collection did.
pub data Stats {
  kind: Kind,
  // Each frame of a stack that survives is counted in one of these two.
  frames_scanned: Int = 0,
  frames_skipped: Int = 0,
  // The paused generators that died, and the frames that they had.
  stacks_freed: Int = 0,
  frames_freed: Int = 0,
  // All that's left in the heap, young or old.
  objects_kept: Int = 0,
  objects_promoted: Int = 0,
  objects_freed: Int = 0,
}

pub fn collect(
  edit heap: Heap,
  edit stacks: StackTable,
  edit global: Word,
  kind: Kind,
  tenure_age: TenureAge,
) -> Stats {
  (objects_before, old_before) = (heap.object_count(), heap.tenured.objects)
  (young_words, promoted_from) = (heap.young.top, heap.tenured.top)
  var stats = Stats { kind }

  // A full collection promotes all that it keeps, so that every watermark can rise to the top.
  oldest = if kind is :full { 0 } else { tenure_age - 1 }
  stats.frames_scanned = copy_survivors(edit heap, edit stacks, edit global, oldest)
  sweep_generators(heap, edit stacks, edit stats)
  heap.young.refill_from(edit heap.survivors)
  heap.young.trim(young_words)
  heap.survivors.trim(young_words)
  stats.objects_promoted = heap.tenured.objects - old_before

  if kind is :full {
    compactor.compact(edit heap, edit stacks, edit global, promoted_from, edit stats)
  }

  stacks.activate(edit heap)
  stats.frames_skipped = stacks.total_frames() - stats.frames_scanned
  stats.objects_kept = heap.object_count()
  stats.objects_freed = objects_before - stats.objects_kept
  stats
}

// Copies the young objects that the roots and the old objects lead to, and promotes those whose age
// is `oldest` or more. Returns the number of frames scanned.
fn copy_survivors(edit heap: Heap, edit stacks: StackTable, edit global: Word, oldest: Int) -> Int {
  // The objects from these addresses on have been copied, but their fields aren't forwarded yet.
  var young_traced = 0, old_traced: Int = heap.tenured.top

  global = forward(edit heap, global, oldest)
  stacks.running_owner = forward(edit heap, stacks.running_owner, oldest)
  var scanned = scan_stack(edit heap, edit stacks.get(generators.main_id), oldest)
  forward_remembered_fields(edit heap, oldest)
  scanned += scan_remembered_generators(edit heap, edit stacks, oldest)

  while young_traced < heap.survivors.top or old_traced < heap.tenured.top {
    scanned += trace_young(edit heap, edit stacks, young_traced, oldest)
    young_traced = heap.survivors.top
    scanned += trace_old(edit heap, edit stacks, old_traced, oldest)
    old_traced = heap.tenured.top
  }

  scanned
}

// Returns what a word becomes after the collection. No word may be forwarded twice, since a young
// object's new address can't be told from the one that it had.
inline fn forward(edit heap: Heap, word: Word, oldest: Int) -> Word {
  if word.is_young() { evacuate(edit heap, word.address(), oldest) } else { word }
}

// Copies an object out of the young space, unless that's been done, and returns the copy.
inline fn evacuate(edit heap: Heap, at: Int, oldest: Int) -> Word {
  edit from = heap.young.words[..]
  first = from[at]
  if not first.is_number() { return first }

  header = Header { bits: first.bits }
  copied = if header.age() < oldest {
    to = heap.survivors.add_copy(from, at, header.size_in_words())
    heap.survivors.words[to] = header.aged()
    Word.young_at(to)
  } else {
    Word.old_at(heap.tenured.add_copy(from, at, header.size_in_words()))
  }

  from[at] = copied
  copied
}

fn scan_stack(edit heap: Heap, edit stack: Stack, oldest: Int) -> Int {
  stack.scan(word => forward(edit heap, word, oldest))
}

// A field stays remembered for as long as it holds a young reference.
fn forward_remembered_fields(edit heap: Heap, oldest: Int) {
  var fields = heap.remembered_fields.take()
  fields.retain(at => {
    word = forward(edit heap, heap.tenured.words[at], oldest)
    heap.tenured.words[at] = word
    if not word.is_young() { heap.remembered_set.remove(at) }
    word.is_young()
  })

  heap.remembered_fields = fields
}

// A generator stays remembered for as long as it has frames above its watermark.
fn scan_remembered_generators(edit heap: Heap, edit stacks: StackTable, oldest: Int) -> Int {
  var remembered = heap.remembered_generators.take(), scanned = 0
  remembered.retain(generator => {
    if generators.stack_id(heap, generator) is some(id) {
      edit stack = stacks.get(id)
      scanned += scan_stack(edit heap, edit stack, oldest)
      if stack.watermark < stack.depth { return true }
    }

    heap.word(generator, 0) = heap.header(generator).forgotten()
    false
  })

  heap.remembered_generators = remembered
  scanned
}

// Forwards what the survivors from an address on refer to, including those that this copies.
// Returns the number of frames scanned.
fn trace_young(edit heap: Heap, edit stacks: StackTable, start: Int, oldest: Int) -> Int {
  var at = start, scanned = 0
  while at < heap.survivors.top {
    header = Header { bits: heap.survivors.words[at].bits }
    end = at + header.size_in_words()
    for field in at + 1..end {
      word = heap.survivors.words[field]
      if word.is_young() {
        copied = evacuate(edit heap, word.address(), oldest)
        heap.survivors.words[field] = copied
      }
    }

    if header.is_generator() and generators.stack_id_at(heap.survivors.words, at) is some(id) {
      scanned += scan_stack(edit heap, edit stacks.get(id), oldest)
    }

    at = end
  }

  scanned
}

// The same for the objects that were promoted, which have to be remembered where they lead to young
// ones.
fn trace_old(edit heap: Heap, edit stacks: StackTable, start: Int, oldest: Int) -> Int {
  var at = start, scanned = 0
  while at < heap.tenured.top {
    header = Header { bits: heap.tenured.words[at].bits }
    end = at + header.size_in_words()
    for field in at + 1..end {
      word = heap.tenured.words[field]
      if word.is_young() {
        copied = evacuate(edit heap, word.address(), oldest)
        heap.tenured.words[field] = copied
        if copied.is_young() { heap.remember_field(field) }
      }
    }

    if header.is_generator() and generators.stack_id_at(heap.tenured.words, at) is some(id) {
      edit stack = stacks.get(id)
      scanned += scan_stack(edit heap, edit stack, oldest)
      if stack.watermark < stack.depth { heap.remember_generator(Word.old_at(at)) }
    }

    at = end
  }

  scanned
}

// Frees the stacks of the young generators that weren't copied, and lists the rest where they are
// now.
fn sweep_generators(heap: Heap, edit stacks: StackTable, edit stats: Stats) {
  for owner in stacks.young_owners.take() {
    moved = heap.young.words[owner.address()]
    if moved.is_young() {
      stacks.young_owners.push(moved)
    } else if moved.is_old() {
      stacks.old_owners.push(moved)
    } else if generators.stack_id_at(heap.young.words, owner.address()) is some(id) {
      stats.stacks_freed += 1
      stats.frames_freed += stacks.get(id).depth
      stacks.free(id)
    }
  }
}

// A young collection copies what's alive out of the young space. A full one does that too, making
// all of it old, and then compacts the old space.

import ./compactor
import ./heaps { Header, Heap, max_age }
import ./stacks { Stack }
import ./generators { StackTable }
import ./words { Word }

pub type Kind = young | full

// The limit comes from the bits that a header has for an age.
pub type TenureAge = Int where 1 <= it <= max_age + 1

// What one collection did.
pub data Stats {
  kind: Kind,
  // Each frame of a stack that survives is counted in one of these two.
  frames_scanned: Int = 0,
  frames_skipped: Int = 0,
  // The paused generators that died, and the frames that they had.
  stacks_freed: Int = 0,
  frames_freed: Int = 0,
  // All that's left in the heap, young or old.
  objects_kept: Int = 0,
  objects_promoted: Int = 0,
  objects_freed: Int = 0,
}

// A collection in progress. It copies what's alive out of the from-space, and back into the heap.
type Collection {
  heap: Heap,
  from_young: List<Word>,
  tenure_age: TenureAge,
  // The objects from these addresses on have been copied, but their fields aren't forwarded yet.
  young_traced: Size,
  old_traced: Size,
  stats: Stats,
}

pub fn collect(
  edit heap: Heap,
  edit stacks: StackTable,
  edit global: Word,
  kind: Kind,
  tenure_age: TenureAge,
) -> Stats {
  objects_before = heap.young_objects + heap.old_objects
  promoted_from = heap.old_space.size
  var collection = Collection.start(replace(edit heap, Heap { old_space: [] }), kind, tenure_age)

  global = collection.forward(global)
  stacks.running_owner = collection.forward(stacks.running_owner)
  collection.scan(edit stacks.get(generators.main_id))
  for at in collection.heap.take_remembered_fields() { collection.forward_old_field(at) }
  for generator in collection.heap.take_remembered_generators() {
    collection.scan_generator(generator, edit stacks)
  }

  while collection.next_untraced() is some(object) { collection.trace(object, edit stacks) }

  collection.sweep(stacks.young_owners.take(), edit stacks)

  heap = take collection.heap
  var stats = collection.stats
  if kind is :full {
    compactor.compact(edit heap, edit stacks, edit global, promoted_from, edit stats)
  }

  stacks.activate(edit heap)
  stats.frames_skipped = stacks.total_frames() - stats.frames_scanned
  stats.objects_kept = heap.young_objects + heap.old_objects
  stats.objects_freed = objects_before - stats.objects_kept
  stats
}

fn Collection.start(take heap: Heap, kind: Kind, tenure_age: TenureAge) -> Collection {
  from_young = heap.young_space.take()
  heap.young_objects = 0
  Collection {
    young_traced: 0,
    old_traced: heap.old_space.size,
    heap,
    from_young,
    // A full collection promotes all that it keeps, so that every watermark can rise to the top.
    tenure_age: if kind is :full { 1 } else { tenure_age },
    stats: Stats { kind },
  }
}

// Returns what a word becomes in the new heap.
fn Collection.forward(edit self, word: Word) -> Word {
  if word.is_young() { @evacuate(word) } else { word }
}

// Copies an object out of its from-space, unless that's been done, and returns the copy.
fn Collection.evacuate(edit self, object: Word) -> Word {
  edit from = @from_young
  if forwarded(from, object) is some(moved) { return moved }

  at = object.address()
  header = Header { bits: from[at].bits }
  stays_young = header.age() + 1 < @tenure_age
  copied = @heap.add_copy(header, from[at + 1..at + header.size_in_words()], stays_young)
  if not stays_young { @stats.objects_promoted += 1 }
  from[at] = copied
  copied
}

fn Collection.next_untraced(edit self) -> Word? {
  if @young_traced < @heap.young_space.size {
    object = Word.young_at(@young_traced)
    @young_traced += @heap.header(object).size_in_words()
    object
  } else if @old_traced < @heap.old_space.size {
    object = Word.old_at(@old_traced)
    @old_traced += @heap.header(object).size_in_words()
    object
  } else {
    none
  }
}

fn Collection.forward_old_field(edit self, at: Size) {
  word = @forward(@heap.old_space[at])
  @heap.old_space[at] = word
  if word.is_young() { @heap.remember_field(at) }
}

// Forwards all that a surviving object refers to.
fn Collection.trace(edit self, object: Word, edit stacks: StackTable) {
  header = @heap.header(object)
  for field in 0..header.size_in_words() - 1 {
    if object.is_young() {
      word = @forward(@heap.load(object, field))
      @heap.store(object, field, word)
    } else {
      @forward_old_field(object.address() + 1 + field)
    }
  }

  if header.is_generator() { @scan_generator(object, edit stacks) }
}

fn Collection.scan_generator(edit self, generator: Word, edit stacks: StackTable) {
  id = generators.stack_id(@heap, generator) else return
  edit stack = stacks.get(id)
  @scan(edit stack)
  if stack.watermark < stack.depth { @heap.remember_generator(generator) }
}

fn Collection.scan(edit self, edit stack: Stack) {
  scanned = stack.scan(word => @forward(word))
  @stats.frames_scanned += scanned
}

// Frees the stacks of the generators that weren't copied, and lists the rest where they are now.
fn Collection.sweep(edit self, owners: [Word], edit stacks: StackTable) {
  for owner in owners {
    if forwarded(@from_young, owner) is some(moved) {
      if moved.is_young() { stacks.young_owners.push(moved) } else { stacks.old_owners.push(moved) }
    } else if generators.abandoned_stack_id(@from_young, owner) is some(id) {
      @stats.stacks_freed += 1
      @stats.frames_freed += stacks.get(id).depth
      stacks.free(id)
    }
  }
}

// Returns the copy of an object in a from-space, if one has been made.
fn forwarded(from: [Word], object: Word) -> Word? {
  first = from[object.address()]
  if first.is_number() { none } else { first }
}

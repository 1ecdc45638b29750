// What a generator keeps in the hidden words of its object.
//
// A packed generator keeps its first frame there (packing.stet). Any other has a stack of its own,
// and uses two of them. One is its stack's id, or nil once it has finished. The other is whoever
// resumed it, or nil if it isn't active. So the stacks that wait for the running one are reached
// through the heap, and a young collection needn't visit the old ones.

import ./headers { Header, guest_flag, packed_flag }
import ./heaps { Heap }
import ./words { Word, nil }

// An active generator is running, or is waiting for one that it resumed.
pub type State = paused | active | finished

// A stack's *owner* is its generator. The main stack has none, so it gets this in place of one.
pub const main_owner = Word.of_number(0)
pub const main_id = 0

const stack_word = 0
const resumer_word = 1

// This skips the write barrier. Its callers pass the header, so that it isn't read twice.
inline fn hidden_word(heap: Heap, generator: Word, header: Header, index: Int) -> edit Word {
  heap.word(generator, header.hidden_offset() + index)
}

pub fn state(heap: Heap, generator: Word) -> State {
  header = heap.header(generator)
  if header.has(packed_flag) {
    return if header.has(guest_flag) { :active } else { :paused }
  }

  if hidden_word(heap, generator, header, stack_word) == nil { return :finished }
  if hidden_word(heap, generator, header, resumer_word) == nil { :paused } else { :active }
}

pub fn packed_frame(heap: Heap, generator: Word) -> [Word] {
  heap.hidden(generator)[..heap.header(generator).packed_slots()]
}

// Returns none for a generator that's packed, or has finished.
pub inline fn stack_id(heap: Heap, owner: Word) -> Size? {
  if owner == main_owner { return main_id }
  header = heap.header(owner)
  if header.has(packed_flag) { return none }
  id_in(hidden_word(heap, owner, header, stack_word))
}

// The same, for an owner that's known to have a stack.
pub inline fn known_stack_id(heap: Heap, owner: Word) -> Size {
  stack_id(heap, owner) else panic("a generator that's neither packed nor finished has a stack")
}

// The same, for a dead generator that isn't packed. It goes by address, since no Word leads into
// the from-space.
pub inline fn dead_stack_id(space: [Word], at: Int) -> Size? {
  id_in(space[at + Header.of(space[at]).hidden_offset() + stack_word])
}

fn id_in(word: Word) -> Size? {
  if word == nil { none } else { word.number() }
}

pub inline fn set_stack_id(edit heap: Heap, generator: Word, id: Size) {
  header = heap.header(generator)
  hidden_word(edit heap, generator, header, stack_word) = Word.of_number(id)
}

pub inline fn mark_finished(edit heap: Heap, generator: Word) {
  header = heap.header(generator)
  hidden_word(edit heap, generator, header, stack_word) = nil
}

// The owner of the stack that waits for this active one. None does for the main stack.
pub inline fn resumer_of(heap: Heap, owner: Word) -> Word? {
  if owner == main_owner {
    none
  } else {
    hidden_word(heap, owner, heap.header(owner), resumer_word)
  }
}

// An old generator may have a young resumer, so this stores it as a field, with the barrier.
pub inline fn set_resumer(edit heap: Heap, generator: Word, resumer: Word) {
  heap.store(generator, heap.header(generator).field_count() + resumer_word, resumer)
}

// Leaves an active generator paused, and returns who had resumed it.
pub inline fn take_resumer(edit heap: Heap, generator: Word) -> Word {
  header = heap.header(generator)
  replace(edit hidden_word(edit heap, generator, header, resumer_word), nil)
}

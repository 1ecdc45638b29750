// Most generators pause in their first frame, and that's *packed* in the generator's hidden words,
// so that it takes no other memory. This moves a frame between there and a stack of its own.

part of stack_table

// Adds a packed frame to the totals, or with a sign of -1 takes it out.
inline fn StackTable.count_packed(edit self, header: Header, sign: Int) {
  @parked_frames += sign
  @pacer.add_idle(sign * (header.packed_slots() + 1))
}

// Moves a packed frame onto a stack of its own.
fn StackTable.unpack(edit self, edit heap: Heap, generator: Word) {
  frame = packed_frame(heap, generator)
  stack = Stack.of_frame(frame.size, slot => frame[slot])
  @drop_packed(edit heap, generator)
  @adopt(edit heap, generator, stack)
}

// Leaves a packed generator with no frames.
fn StackTable.drop_packed(edit self, edit heap: Heap, generator: Word) {
  header = heap.header(generator)
  @count_packed(header, -1)
  heap.hidden(generator).fill(nil)
  heap.word(generator, 0) = header.removing(packed_flag).word()
}

// Packs a generator again, if it's paused in its first frame and has room for that, which a
// handler rules out. Only a collection may do so, when it has scanned the frame and no hidden word
// is remembered as a field.
pub fn StackTable.try_to_pack(edit self, edit heap: Heap, generator: Word, id: Size) {
  header = heap.header(generator)
  if @get(id).depth != 1 or generators.state(heap, generator) is not :paused { return }
  if @get(id).top != header.packed_slots() + 1 or @get(id).has_handler() { return }

  edit hidden = heap.hidden(generator)
  hidden.fill(nil)
  for slot in 0..header.packed_slots() { hidden[slot] = @stacks[id].get(slot) }
  heap.word(generator, 0) = header.adding(packed_flag).word()
  @free(id)
  @count_packed(header, 1)
}

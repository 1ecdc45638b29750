// Forgets the watermarks of the main stack, and of all the generators that haven't finished.

part of stack_table

pub fn StackTable.forget_watermarks(edit self, edit heap: Heap, edit roster: Roster) {
  @running.forget_watermark()
  @stacks[main_id].forget_watermark()
  roster.each_unfinished(heap.tenured.top, owner => try_to_forget(edit @stacks, edit heap, owner))
}

// Has the next collection scan all of a generator's frames, unless it has finished, and says if so.
inline fn try_to_forget(edit stacks: [Stack], edit heap: Heap, generator: Word) -> Bool {
  if not heap.header(generator).has(packed_flag) {
    id = stack_id(heap, generator) else return false
    stacks[id].forget_watermark()
  }

  heap.mark_dirty(generator)
  true
}

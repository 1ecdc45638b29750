// Makes generators, gives them places in the table, and frees their frames when they die.

part of stack_table

// Makes a paused generator with one frame, whose slots are what `slot_at` gives. That has to give
// nil past the last of them. The caller has to add it to the roster.
pub inline fn StackTable.spawn(
  edit self,
  edit heap: Heap,
  fields: Size,
  slots: Size,
  slot_at: fn(Int) -> Word,
) -> Word {
  if slots > max_packed_slots {
    return @spawn_with_stack(edit heap, fields, Stack.of_frame(slots, slot_at))
  }

  header = Header.for_generator(fields, slots).adding(packed_flag)
  generator =
    heap.allocate(header, index => if index < fields { nil } else { slot_at(index - fields) })
  @count_packed(header, 1)
  @pacer.leave_out(header.packing_words())
  generator
}

fn StackTable.spawn_with_stack(
  edit self,
  edit heap: Heap,
  fields: Size,
  take stack: Stack,
) -> Word {
  proved require stack.stand_ins == 0

  generator = heap.allocate(Header.for_generator(fields, 0), _ => nil)
  @adopt(edit heap, generator, stack)
  generator
}

// Gives a stack to a generator that has no frames, and returns its id.
fn StackTable.adopt(
  edit self,
  edit heap: Heap,
  generator: Word,
  take stack: Stack,
) -> ignorable Size {
  proved require stack.stand_ins == 0

  id = @vacant_ids.pop() else @stacks.size
  if id == @stacks.size { @stacks.push(stack) } else { @stacks[id] = stack }
  @pacer.add_idle(@stacks[id].top)
  @parked_frames += @stacks[id].depth
  generators.set_stack_id(edit heap, generator, id)
  id
}

// Frees the frames of a dead generator at an address in `space`, and returns how many there were.
pub fn StackTable.free_frames(edit self, space: [Word], at: Int) -> Int {
  header = Header.of(space[at])
  if header.has(packed_flag) {
    @count_packed(header, -1)
    return 1
  }

  id = generators.dead_stack_id(space, at) else return 0
  frames = @stacks[id].depth
  @free(id)
  frames
}

// Frees a stack that isn't running.
fn StackTable.free(edit self, id: Size) {
  @pacer.add_idle(-@stacks[id].unfrozen_words() - @stacks[id].frozen_words())
  @parked_frames -= @stacks[id].depth
  @stacks[id] = Stack.new()
  @vacant_ids.push(id)
}

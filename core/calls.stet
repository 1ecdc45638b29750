// Calls and returns on the running stack, and the slots of its running frame.

part of stack_table

pub inline fn StackTable.push(edit self, edit heap: Heap, slots: Size, slot_at: fn(Int) -> Word) {
  if not @running.has_room(slots + 1) {
    @make_room(edit heap, slots)

    // `make_room` is proved to rule this out, but an importer's build doesn't read its claims.
    if not @running.has_room(slots + 1) { panic("room was just made") }
  }

  @running.push(slots, slot_at)
}

// Makes room on the running stack for a frame with this many slots.
fn StackTable.make_room(edit self, edit heap: Heap, slots: Size) {
  claim @running.has_room(slots + 1)
  claim @running_watermark() == old @running_watermark() and @active_depth() == old @active_depth()

  needed = slots + 1
  if @has_guest() {
    if @grow_for_guest(needed) { return }
    @evict_guests(edit heap)
  }

  @running.make_room(needed, edit @pool, edit @pacer)
}

pub inline fn StackTable.slot(self, heap: Heap, slot: Int) -> Word {
  if @running.has_slot(slot) {
    @running.get(slot)
  } else {
    guest_slot(heap, @running, @guest, slot)
  }
}

pub inline fn StackTable.set_slot(edit self, edit heap: Heap, slot: Int, word: Word) {
  if @running.has_slot(slot) {
    @running.set(slot, word)
  } else {
    guest_slot(edit heap, @running, @guest, slot) = word
  }
}

pub inline fn StackTable.pop(edit self, edit heap: Heap) {
  claim @active_depth() == old @active_depth() - 1

  // Whichever stack gets control, its watermark goes beneath its top frame and no further.
  claim @running.watermark == watermark_at(@running.depth, (old self).watermark_of(@running_id))

  // Unless the stack is left empty, just the handlers of the frame that returns are gone.
  claim if old @running.depth > 1 {
    @running.depth == old @running.depth - 1
      and @running.handlers.are_cut_from(old @running.handlers, @running.depth)
  }

  if not @running.try_to_pop() { @pop_slowly(edit heap) }
}

fn StackTable.pop_slowly(edit self, edit heap: Heap) {
  if @running.is_at_stand_in() {
    generator = @guest
    @dismiss_guest(edit heap)
    @drop_packed(edit heap, generator)
  } else {
    @running.pop(edit @pool, edit @pacer)
    if @running.depth == 0 and @is_off_main_stack() { @finish_stack(edit heap) }
  }
}

pub fn StackTable.unwind(edit self, edit heap: Heap, count: Size) {
  claim same as StackTable.pop_each
  claim @keeps_handlers(old self, count)

  @unwind_by_stacks(edit heap, count)
}

// Takes a stack's frames at once, but for the last, whose return may finish a generator.
fn StackTable.unwind_by_stacks(edit self, edit heap: Heap, count: Size) {
  claim same as StackTable.pop_by_stacks
  claim @keeps_handlers(old self, count)

  var done: Size = 0
  while done < count {
    invariant done <= count and @keeps_handlers(old self, done)

    frames = min(count - done, @running.depth) - 1
    if frames > 0 and not @has_guest() {
      @running.unwind(frames, edit @pool, edit @pacer)
      done += frames
    }

    @pop(edit heap)
    done += 1
  }
}

// The plain version of `unwind`, which is only for its proof.
fn StackTable.pop_each(edit self, edit heap: Heap, count: Size) {
  for _ in 0..count { @pop(edit heap) }
}

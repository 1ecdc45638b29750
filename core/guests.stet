// Runs a packed generator without unpacking it, as a *guest* on its resumer's stack.
//
// Its first frame stays in its object, and a stand-in for that goes on the running stack, with the
// frames of its calls above. The stand-in links to the guest beneath, if there is one. So if it
// pauses in its first frame again, nothing has been copied or allocated.
//
// A guest that pauses deeper moves out to a stack of its own. All of them do so before a
// collection, before another stack runs, and when the top segment can't grow. So neither the
// collector nor a frozen segment ever sees a stand-in, and a guest's watermark is always 0.

part of stack_table

pub inline fn StackTable.has_guest(self) -> Bool { @guests > 0 }

// The innermost guest on a stack, or nil. Only the running stack has any.
inline fn StackTable.guest_on(self, id: Size) -> Word {
  if id == @running_id { @guest } else { nil }
}

// Resumes a generator as a guest, if it's packed and paused and there's room, and says if it did.
pub inline fn StackTable.try_to_host(edit self, edit heap: Heap, generator: Word) -> Bool {
  // Its frame is about to run, so the next collection has to find it, even if it's old.
  claim if result { heap.has_marked(generator, old heap) }

  header = heap.header(generator)
  if not header.is_packed_and_paused() or not @running.has_room(stand_in_words) { return false }

  heap.word(generator, 0) = header.adding(guest_flag | dirty_flag).word()
  if not header.has(dirty_flag) and not generator.is_young() {
    heap.remembered_generators.push(generator)
  }

  @running.push_stand_in(@guest)
  @guest = generator
  @guests += 1
  true
}

// Pauses the innermost guest, which is in its first frame.
inline fn StackTable.dismiss_guest(edit self, edit heap: Heap) {
  require @running.is_at_stand_in()

  edit header = heap.word(@guest, 0)
  header = Header.of(header).removing(guest_flag).word()
  @guest = @running.pop_stand_in()
  @guests -= 1
}

// A slot of the running frame, given that it isn't one of those on the stack.
inline fn guest_slot(heap: Heap, running: Stack, guest: Word, slot: Int) -> edit Word {
  if not running.is_at_stand_in() { no_such_slot(:running_frame) }
  packed_slot(edit heap, guest, slot, :running_frame)
}

// A slot of a guest's first frame.
inline fn packed_slot(heap: Heap, guest: Word, slot: Int, route: Route) -> edit Word {
  header = heap.header(guest)
  if not (0 <= slot < header.packed_slots()) { no_such_slot(route) }

  // The dirty flag is a packed frame's watermark, and a write has no other barrier.
  if not header.has(dirty_flag) { panic("a frame that runs is one that will be scanned") }
  heap.word(guest, header.hidden_offset() + slot)
}

// A generator that has no frames, and the stack that it's about to be given.
type Evicted { generator: Word, stack: Stack }

// Pauses the innermost guest, and takes its frames from its object and from the running stack.
inline fn StackTable.evict_guest(edit self, edit heap: Heap) -> Evicted {
  claim result.stack.watermark == 0 and result.stack.stand_ins == 0
  claim @running.stand_ins == old @running.stand_ins - 1
  claim @running.depth + result.stack.depth == old @running.depth

  generator = @guest
  stack = @running.split_at_stand_in(packed_frame(heap, generator))
  @dismiss_guest(edit heap)
  @drop_packed(edit heap, generator)
  Evicted { generator, stack }
}

// Pauses the innermost guest, and gives it a stack of its own.
fn StackTable.move_guest_out(edit self, edit heap: Heap) {
  evicted = @evict_guest(edit heap)
  @adopt(edit heap, evicted.generator, take evicted.stack)
}

// Moves every guest to a stack of its own, where it stays active.
pub fn StackTable.evict_guests(edit self, edit heap: Heap) {
  claim not @has_guest()
  claim @running_watermark() == old @running_watermark() and @active_depth() == old @active_depth()

  var evicted = List<Evicted>()
  evicted.reserve_exact(@guests)
  while @has_guest() {
    decreases @guests
    invariant every guest in evicted { guest.stack.watermark == 0 and guest.stack.stand_ins == 0 }
    invariant @running.depth + evicted.sum(guest => guest.stack.depth) == old @running.depth

    evicted.push(@evict_guest(edit heap))
  }

  while evicted.pop() is some(outermost) {
    // A guest's watermark is 0, and so is that of the stack that takes its place.
    invariant every guest in evicted { guest.stack.watermark == 0 and guest.stack.stand_ins == 0 }
    invariant @active_depth() + evicted.sum(guest => guest.stack.depth) == old @active_depth()
    invariant if evicted.is_empty() {
      @running_watermark() == old @running_watermark()
    } else {
      (old self).has_guest()
    }

    id = @adopt(edit heap, outermost.generator, take outermost.stack)
    @switch_in(edit heap, outermost.generator, id)
  }
}

// A segment may grow to twice the usual size for guests, so that they still have room when their
// resumer happens to be at the end of one.
fn StackTable.grow_for_guest(edit self, needed: Size) -> Bool {
  @running.grow(needed, @pool.segment_words.saturating_mul(2), edit @pacer)
}

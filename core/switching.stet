// Passes control from one stack to another, as generators are resumed, pause and finish.

part of stack_table

// Resumes a paused generator that `try_to_host` didn't.
pub fn StackTable.resume(edit self, edit heap: Heap, generator: Word) {
  is_packed = heap.header(generator).has(packed_flag)
  if is_packed and @grow_for_guest(stand_in_words) and @try_to_host(edit heap, generator) { return }

  if @has_guest() { @evict_guests(edit heap) }
  if is_packed { @unpack(edit heap, generator) }
  id = known_stack_id(heap, generator)
  @switch_in(edit heap, generator, id)
}

pub inline fn StackTable.pause(edit self, edit heap: Heap) {
  if @running.is_at_stand_in() { @dismiss_guest(edit heap) } else { @pause_with_stack(edit heap) }
}

fn StackTable.pause_with_stack(edit self, edit heap: Heap) {
  if @has_guest() { @move_guest_out(edit heap) } else { @switch_out(edit heap) }
}

fn StackTable.finish_stack(edit self, edit heap: Heap) {
  proved require not @has_guest()

  (generator, id) = (@running_owner, @running_id)
  @switch_out(edit heap)
  generators.mark_finished(edit heap, generator)
  @free(id)
}

// Resumes a generator that has a stack.
inline fn StackTable.switch_in(edit self, edit heap: Heap, generator: Word, id: Int) {
  proved require not @has_guest()

  generators.set_resumer(edit heap, generator, @running_owner)
  @waiting_frames += @running.depth
  @waiting_handlers += @running.handlers.count()
  @switch_to(edit heap, generator, id)
}

// Pauses the generator that owns the running stack.
fn StackTable.switch_out(edit self, edit heap: Heap) {
  proved require not @has_guest()

  resumer = generators.take_resumer(edit heap, @running_owner)
  id = known_stack_id(heap, resumer)
  @switch_to(edit heap, resumer, id)
  @waiting_frames -= @running.depth
  @waiting_handlers -= @running.handlers.count()
}

inline fn StackTable.switch_to(edit self, edit heap: Heap, owner: Word, id: Int) {
  require id != @running_id
  proved require not @has_guest()

  // Its top frame is about to run, so the next collection has to find it, even if it's old.
  claim id == main_id or heap.has_marked(owner, old heap)

  // Collections are paced by the words in use, so empty room in dead stacks would pile up unseen.
  @running.trim(edit @pool)
  @pacer.add_idle(@running.unfrozen_words() - @stacks[id].unfrozen_words())
  @parked_frames += @running.depth - @stacks[id].depth
  swap(edit @running, edit @stacks[@running_id])
  swap(edit @running, edit @stacks[id])
  (@running_owner, @running_id) = (owner, id)
  @running.activate()
  @mark_running(edit heap)
}

// The running frame stores young references with no barrier, so the next collection has to find its
// stack even if the generator is old.
pub fn StackTable.mark_running(self, edit heap: Heap) {
  if @is_off_main_stack() { heap.mark_dirty(@running_owner) }
}

// The slots of any active frame, which is named by its *place*: the number of frames above it, in
// its own stack and in those that its stack waits for.

part of stack_table

pub fn StackTable.frame_slot(self, heap: Heap, place: Int, slot: Int) -> Word {
  (owner, frame) = @locate(heap, place)
  id = known_stack_id(heap, owner)
  stack = @get(id)
  site = stack.find(frame, @guest_on(id))
  if stack.is_stand_in(site) {
    packed_slot(heap, site.guest, slot, :place)
  } else {
    stack.get_at(site, slot)
  }
}

pub fn StackTable.set_frame_slot(edit self, edit heap: Heap, place: Int, slot: Int, word: Word) {
  (owner, frame) = @locate(heap, place)
  id = known_stack_id(heap, owner)
  innermost = @guest_on(id)
  edit stack = if id == @running_id { @running } else { @stacks[id] }
  site = stack.find(frame, innermost)
  if stack.is_stand_in(site) {
    packed_slot(edit heap, site.guest, slot, :place) = word
  } else {
    set_on_stack(edit stack, edit heap, owner, site, slot, word)
  }
}

fn set_on_stack(
  edit stack: Stack,
  edit heap: Heap,
  owner: Word,
  site: Site,
  slot: Int,
  word: Word,
) {
  proved require stack.has_site(site)

  // The next collection has to find a young reference, even in a generator that's old and waiting.
  claim if word.is_young() and owner != main_owner { heap.has_marked(owner, old heap) }

  stack.set_at(site, slot, word)
  if word.is_young() and owner != main_owner { heap.mark_dirty(owner) }
}

// The owner of the stack that has a place's frame, and how many frames are beneath it there. It
// only visits that stack and those above it.
inline fn StackTable.locate(self, heap: Heap, place: Int) -> (Word, Int) {
  var owner = @running_owner, frames = @running.depth
  while frames <= place {
    owner = resumer_of(heap, owner) else panic("an active frame has a stack")
    frames += @stack_of(heap, owner).depth
  }

  (owner, frames - 1 - place)
}

// Forgets the watermarks of all the generators that haven't finished.
//
// The table's owners include finished generators, until those die. So that they don't cost every
// call time, each call notes what it finds in a *roster*. A program that never forgets has an empty
// one.

part of generators

pub data Roster {
  // The first this many of the young owners have finished.
  young_finished: Size = 0,
  // The old owners beneath an address, but for those that were found to have finished.
  old_listed: List<Word> = [],
  listed_until: Size = 0,
}

pub fn StackTable.forget_watermarks(edit self, edit heap: Heap) {
  @running.forget_watermark()
  @stacks[main_id].forget_watermark()

  for index in @roster.young_finished..@young_owners.size {
    if not try_to_forget(edit @stacks, edit heap, @young_owners[index]) {
      @young_owners.swap(index, @roster.young_finished)
      @roster.young_finished += 1
    }
  }

  // Between full collections, the old space only grows at its top.
  for at in @old_owners.iter_from(@roster.listed_until) { @roster.old_listed.push(Word.old_at(at)) }
  @roster.listed_until = heap.tenured.top
  @roster.old_listed.retain(owner => try_to_forget(edit @stacks, edit heap, owner))
}

// Has the next collection scan all of a generator's frames, unless it has finished, and says if so.
inline fn try_to_forget(edit stacks: [Stack], edit heap: Heap, generator: Word) -> Bool {
  if not heap.header(generator).has(packed_flag) {
    id = stack_id(heap, generator) else return false
    stacks[id].forget_watermark()
  }

  heap.mark_dirty(generator)
  true
}

// Keeps up with a sweep of the young owners, which leaves those that stay young in their order.
pub fn Roster.follow_young(edit self, owners: [Word], from_space: [Word]) {
  @young_finished = owners[..@young_finished].count(owner => from_space[owner.address()].is_young())
}

// Keeps up with the compacting of the old space, which leaves what it keeps in order too.
pub fn Roster.follow_old(edit self, moves: Moves) {
  @old_listed.retain(owner => moves.keeps(owner.address()))
  @old_listed.shrink_to_fit()
  moves.apply_to_all(edit @old_listed)
  @listed_until = moves.kept_beneath(@listed_until)
}

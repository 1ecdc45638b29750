// What a collection does to the table of stacks.

part of stack_table

// A stack of more words than this fills a good part of the pages that it's in.
const small_stack_words = 1024

// A stack is dirty if it still holds a young reference.
pub data Scan { frames: Int, is_dirty: Bool }

// Does a `Stack.scan`, after which the running frame goes back above the watermark.
pub fn StackTable.scan(edit self, edit heap: Heap, id: Size, oldest: Int) -> Scan {
  require not @has_guest()

  // The next collection may pass over a stack that isn't dirty.
  claim result.is_dirty == @get(id).holds_any_young()

  is_running = id == @running_id
  edit stack = if is_running { @running } else { @stacks[id] }
  scan = Scan { frames: stack.scan(edit heap, oldest), is_dirty: stack.watermark < stack.depth }
  if is_running { stack.activate() }
  scan
}

pub fn StackTable.follow(edit self, moves: Moves) {
  @running.follow(moves)
  for edit stack in @stacks { stack.follow(moves) }
}

// Gives back room at the end of a full collection. That visits every place in the table, so this
// closes up the vacant ones if under a quarter are in use, which gives the stacks new ids.
pub fn StackTable.trim(edit self, edit heap: Heap, roster: Roster) {
  // The other stacks were trimmed when they lost control, but this one may never do so.
  @running.trim_to_segment(edit @pool)
  @pool.release(@total_words())
  if @stacks.size <= 4 * (@stacks.size - @vacant_ids.size) { return }
  var kept: List<Stack> = [replace(edit @stacks[main_id], Stack.new())]
  roster.each_old(owner => {
    invariant every stack in @stacks { stack.stand_ins == 0 }

    id = stack_id(heap, owner) else return
    generators.set_stack_id(edit heap, owner, kept.size)
    if owner == @running_owner { @running_id = kept.size }

    // A small stack would hold on to a whole page of the memory that it shared with those that have
    // gone. Copies that are made together share a few.
    edit stack = @stacks[id]
    is_small = stack.unfrozen_words() + stack.frozen_words() <= small_stack_words
    kept.push(if is_small { copy stack } else { replace(edit stack, Stack.new()) })
  })

  @stacks = kept
  @vacant_ids = []
}

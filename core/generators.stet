// All of a runtime's stacks: the main one, and one for each generator that hasn't finished.
//
// A generator is a heap object with two hidden words. One is its stack's id, or nil once it has
// finished. The other is whoever resumed it, or nil if it isn't active. So the stacks that wait for
// the running one are reached through the heap, and a young collection needn't visit the old ones.

import ./heaps { Header, Heap }
import ./segments { SegmentPool }
import ./stacks { Stack }
import ./words { Word, nil }

// An active generator is running, or is waiting for one that it resumed.
pub type State = paused | active | finished

const stack_word = 0
const resumer_word = 1

// The main stack has no object, so this stands in for one.
const main_owner = Word.of_number(0)
pub const main_id = 0

pub type StackTable {
  // The running stack is kept here, where calls and returns reach it directly. Its place in
  // `stacks` holds an empty one meanwhile.
  pub running: Stack,
  pub pool: SegmentPool,
  stacks: List<Stack>,
  vacant_ids: List<Size> = [],
  running_id: Size = main_id,
  // Totals for all the stacks but the running one, so that calls and returns needn't keep them.
  parked_words: Size = 0,
  parked_frames: Int = 0,
  // Of those frames, the ones in stacks that are waiting for the running one.
  waiting_frames: Int = 0,
  // The running generator, or `main_owner`. It's a root.
  pub running_owner: Word = main_owner,
  // The generators of each generation. These aren't roots: a collection looks through them
  // afterward, to free the stacks of those that died.
  pub young_owners: List<Word> = [],
  pub old_owners: List<Word> = [],
}

pub fn StackTable.new(segment_words: Int) -> StackTable {
  StackTable { running: Stack.new(), pool: SegmentPool.new(segment_words), stacks: [Stack.new()] }
}

pub fn StackTable.get(self, id: Size) -> edit Stack {
  if id == @running_id { @running } else { @stacks[id] }
}

pub fn StackTable.is_in_generator(self) -> Bool { @running_id != main_id }

pub fn StackTable.active_frames(self) -> Int { @waiting_frames + @running.depth }

pub fn StackTable.total_frames(self) -> Int { @parked_frames + @running.depth }

pub fn StackTable.total_words(self) -> Int { @parked_words + @running.size_in_words() }

// Makes a paused generator that owns a stack.
pub fn StackTable.spawn(edit self, edit heap: Heap, take stack: Stack, fields: Size) -> Word {
  id = @vacant_ids.pop() else @stacks.size
  if id == @stacks.size { @stacks.push(stack) } else { @stacks[id] = stack }
  @park(id)
  generator = heap.allocate(fields, true, _ => nil)
  heap.store_hidden(generator, stack_word, Word.of_number(id))
  @young_owners.push(generator)
  generator
}

pub fn StackTable.resume(edit self, edit heap: Heap, generator: Word) {
  heap.store_hidden(generator, resumer_word, @running_owner)
  @waiting_frames += @running.depth
  @switch_to(edit heap, generator)
}

pub fn StackTable.pause(edit self, edit heap: Heap) {
  resumer = heap.load_hidden(@running_owner, resumer_word)
  heap.store_hidden(@running_owner, resumer_word, nil)
  @switch_to(edit heap, resumer)
  @waiting_frames -= @running.depth
}

pub inline fn StackTable.pop(edit self, edit heap: Heap) {
  @running.pop(edit @pool)
  if @running.depth == 0 and @is_in_generator() { @finish(edit heap) }
}

pub fn StackTable.unwind(edit self, edit heap: Heap, count: Size) {
  var left = count
  while @is_in_generator() and left >= @running.depth {
    left -= @running.depth
    @finish(edit heap)
  }

  @running.unwind(left, edit @pool)
}

// Lets the running stack's top frame run. It may then store young references with no barrier, so
// the next collection has to find the stack even if its generator is old.
pub fn StackTable.activate(edit self, edit heap: Heap) {
  @running.activate()
  heap.remember_generator(@running_owner)
}

pub fn StackTable.forget_watermarks(edit self, edit heap: Heap) {
  @running.forget_watermark()
  for edit stack in @stacks { stack.forget_watermark() }
  for owner in @old_owners { heap.remember_generator(owner) }
}

pub fn StackTable.edit_every_segment(edit self, update: fn(edit [Word])) {
  @running.edit_segments(update)
  for edit stack in @stacks { stack.edit_segments(update) }
}

// Frees a stack that isn't running.
pub fn StackTable.free(edit self, id: Size) {
  @unpark(id)
  @stacks[id] = Stack.new()
  @vacant_ids.push(id)
}

fn StackTable.finish(edit self, edit heap: Heap) {
  (generator, id) = (@running_owner, @running_id)
  @pause(edit heap)
  heap.store_hidden(generator, stack_word, nil)
  @free(id)
}

fn StackTable.switch_to(edit self, edit heap: Heap, owner: Word) {
  // Collections are paced by the words in use, so empty room in dead stacks would pile up unseen.
  @running.trim(edit @pool)
  swap(edit @running, edit @stacks[@running_id])
  @park(@running_id)
  @running_owner = owner
  @running_id = stack_id(heap, owner) else panic("a finished generator never gets control")
  @unpark(@running_id)
  swap(edit @running, edit @stacks[@running_id])
  @activate(edit heap)
}

fn StackTable.park(edit self, id: Size) {
  @parked_words += @stacks[id].size_in_words()
  @parked_frames += @stacks[id].depth
}

fn StackTable.unpark(edit self, id: Size) {
  @parked_words -= @stacks[id].size_in_words()
  @parked_frames -= @stacks[id].depth
}

// Returns none for a generator that has finished.
pub fn stack_id(heap: Heap, owner: Word) -> Size? {
  if owner == main_owner { main_id } else { id_in(heap.load_hidden(owner, stack_word)) }
}

// The same for a generator at an address in any space, as a collection has to ask.
pub fn stack_id_at(space: [Word], at: Int) -> Size? {
  id_in(space[at + 1 + Header { bits: space[at].bits }.field_count() + stack_word])
}

fn id_in(word: Word) -> Size? {
  if word == nil { none } else { word.number() }
}

pub fn state(heap: Heap, generator: Word) -> State {
  if stack_id(heap, generator) is none { return :finished }
  if heap.load_hidden(generator, resumer_word) == nil { :paused } else { :active }
}

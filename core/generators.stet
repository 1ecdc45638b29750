// All of a runtime's frames: those of the main stack, and of each generator that hasn't finished.
//
// Most generators pause in their first frame, and that's *packed* in the generator's hidden words,
// so that it takes no other memory. guests.stet runs those.
//
// A generator that isn't packed has a stack of its own, and uses two of the hidden words. One is
// its stack's id, or nil once it has finished. The other is whoever resumed it, or nil if it isn't
// active. So the stacks that wait for the running one are reached through the heap, and a young
// collection needn't visit the old ones.

part exceptions, forgetting, guests, places, proofs/table_unwinding

import ./handlers { Handlers }
import ./headers { Header, dirty_flag, guest_flag, max_packed_slots, packed_flag }
import ./heaps { Heap }
import ./layouts { stand_in_words }
import ./marks { Moves }
import ./rosters { Roster }
import ./segments { SegmentPool }
import ./stacks { Site, Stack, no_slot_there, watermark_at }
import ./words { Word, nil }

// An active generator is running, or is waiting for one that it resumed.
pub type State = paused | active | finished

const stack_word = 0
const resumer_word = 1

// The main stack has no object, so this stands in for one.
const main_owner = Word.of_number(0)
pub const main_id = 0

// A stack of more words than this fills a good part of the pages that it's in.
const small_stack_words = 1024

pub type StackTable {
  // The running stack is kept here, where calls and returns reach it directly. Its place in
  // `stacks` holds an empty one meanwhile.
  running: Stack,
  pub pool: SegmentPool,
  stacks: List<Stack>,
  vacant_ids: List<Size> = [],
  running_id: Size = main_id,
  // All the frames but the running stack's, so that calls and returns needn't keep a total.
  parked_frames: Int = 0,
  // Of those frames, the ones in stacks that are waiting for the running one.
  waiting_frames: Int = 0,
  // Their handlers, so that a throw needn't visit them to learn that there are none.
  waiting_handlers: Int = 0,
  // The innermost guest on the running stack, or nil, and how many there are.
  guest: Word = nil,
  guests: Int = 0,
  // The generator that owns the running stack, or `main_owner`. It's a root.
  pub running_owner: Word = main_owner,
}
  // The frame that has control is never one that a collection would skip.
  claim @running.may_run()
  claim @guests == @running.stand_ins and every stack in @stacks { stack.stand_ins == 0 }

pub fn StackTable.new(segment_words: Int) -> StackTable {
  StackTable { running: Stack.new(), pool: SegmentPool.new(segment_words), stacks: [Stack.new()] }
}

pub fn StackTable.get(self, id: Size) -> read Stack {
  if id == @running_id { @running } else { @stacks[id] }
}

spec fn StackTable.watermark_of(self, id: Int) -> Int {
  if id == @running_id { @running.watermark } else { @stacks.get(id)?.watermark else 0 }
}

fn StackTable.is_off_main_stack(self) -> Bool { @running_id != main_id }

pub inline fn StackTable.running_generator(self) -> Word? {
  if @has_guest() { @guest } else if @is_off_main_stack() { @running_owner } else { none }
}

pub fn StackTable.running_watermark(self) -> Int {
  if @has_guest() { 0 } else { @running.watermark }
}

pub fn StackTable.active_frames(self) -> Int { @waiting_frames + @running.depth }

// The same for claims, where the sum can't overflow.
pub spec fn StackTable.active_depth(self) -> Int { @waiting_frames + @running.depth }

// This counts a guest's first frame twice, so it's only for a collection.
pub fn StackTable.total_frames(self) -> Int { @parked_frames + @running.depth }

// A guest's first frame is among the idle words, so its stand-in doesn't count.
pub fn StackTable.total_words(self) -> Int {
  @pool.idle_words + @running.unfrozen_words() - stand_in_words * @guests
}

// The most that the total can become before the pool hears of it.
pub fn StackTable.possible_words(self) -> Int {
  @pool.idle_words + @running.top_segment_size() + @running.handlers.count()
}

// Makes a paused generator with one frame, whose slots are what `slot_at` gives. That has to give
// nil past the last of them.
pub inline fn StackTable.spawn(
  edit self,
  edit heap: Heap,
  fields: Size,
  slots: Size,
  slot_at: fn(Int) -> Word,
) -> Word {
  if slots > max_packed_slots {
    return @spawn_with_stack(edit heap, fields, Stack.of_frame(slots, slot_at))
  }

  header = Header.for_generator(fields, slots).adding(packed_flag)
  generator =
    heap.allocate(header, index => if index < fields { nil } else { slot_at(index - fields) })
  @count_packed(header, 1)
  generator
}

fn StackTable.spawn_with_stack(
  edit self,
  edit heap: Heap,
  fields: Size,
  take stack: Stack,
) -> Word {
  proved require stack.stand_ins == 0

  generator = heap.allocate(Header.for_generator(fields, 0), _ => nil)
  @adopt(edit heap, generator, stack)
  generator
}

// Adds a packed frame to the totals, or with a sign of -1 takes it out.
inline fn StackTable.count_packed(edit self, header: Header, sign: Int) {
  @parked_frames += sign
  @pool.add_idle(sign * (header.packed_slots() + 1))
}

// Gives a stack to a generator that has no frames, and returns its id.
fn StackTable.adopt(
  edit self,
  edit heap: Heap,
  generator: Word,
  take stack: Stack,
) -> ignorable Size {
  proved require stack.stand_ins == 0

  id = @vacant_ids.pop() else @stacks.size
  if id == @stacks.size { @stacks.push(stack) } else { @stacks[id] = stack }
  @pool.add_idle(@stacks[id].top)
  @parked_frames += @stacks[id].depth
  heap.hidden(generator)[stack_word] = Word.of_number(id)
  id
}

// Moves a packed frame onto a stack of its own.
fn StackTable.unpack(edit self, edit heap: Heap, generator: Word) {
  frame = packed_frame(heap, generator)
  stack = Stack.of_frame(frame.size, slot => frame[slot])
  @drop_packed(edit heap, generator)
  @adopt(edit heap, generator, stack)
}

// Leaves a packed generator with no frames.
fn StackTable.drop_packed(edit self, edit heap: Heap, generator: Word) {
  header = heap.header(generator)
  @count_packed(header, -1)
  heap.hidden(generator).fill(nil)
  heap.word(generator, 0) = header.removing(packed_flag).word()
}

// Packs a generator again, if it's paused in its first frame and has room for that, which a
// handler rules out. Only a collection may do so, when it has scanned the frame and no hidden word
// is remembered as a field.
pub fn StackTable.try_to_pack(edit self, edit heap: Heap, generator: Word, id: Size) {
  header = heap.header(generator)
  if @get(id).depth != 1 or state(heap, generator) is not :paused { return }
  if @get(id).top != header.packed_slots() + 1 or @get(id).has_handler() { return }

  edit hidden = heap.hidden(generator)
  hidden.fill(nil)
  for slot in 0..header.packed_slots() { hidden[slot] = @stacks[id].get(slot) }
  heap.word(generator, 0) = header.adding(packed_flag).word()
  @free(id)
  @count_packed(header, 1)
}

// Resumes a paused generator that `try_to_host` didn't.
pub fn StackTable.resume(edit self, edit heap: Heap, generator: Word) {
  is_packed = heap.header(generator).has(packed_flag)
  if is_packed and @grow_for_guest(stand_in_words) and @try_to_host(edit heap, generator) { return }

  if @has_guest() { @evict_guests(edit heap) }
  if is_packed { @unpack(edit heap, generator) }
  id = heap.word(generator, heap.header(generator).hidden_offset() + stack_word).number()
  @switch_in(edit heap, generator, id)
}

pub inline fn StackTable.pause(edit self, edit heap: Heap) {
  if @running.is_at_stand_in() { @dismiss_guest(edit heap) } else { @pause_with_stack(edit heap) }
}

fn StackTable.pause_with_stack(edit self, edit heap: Heap) {
  if @has_guest() { @move_guest_out(edit heap) } else { @switch_out(edit heap) }
}

pub inline fn StackTable.push(edit self, edit heap: Heap, slots: Size, slot_at: fn(Int) -> Word) {
  if not @running.has_room(slots + 1) {
    @make_room(edit heap, slots)

    // `make_room` is proved to rule this out, but an importer's build doesn't read its claims.
    if not @running.has_room(slots + 1) { panic("room was just made") }
  }

  @running.push(slots, slot_at)
}

// Makes room on the running stack for a frame with this many slots.
fn StackTable.make_room(edit self, edit heap: Heap, slots: Size) {
  claim @running.has_room(slots + 1)
  claim @running_watermark() == old @running_watermark() and @active_depth() == old @active_depth()

  needed = slots + 1
  if @has_guest() and @grow_for_guest(needed) { return }
  @evict_guests(edit heap)
  @running.make_room(needed, edit @pool)
}

pub inline fn StackTable.slot(self, heap: Heap, slot: Int) -> Word {
  if @running.has_slot(slot) {
    @running.get(slot)
  } else {
    guest_slot(heap, @running, @guest, slot)
  }
}

pub inline fn StackTable.set_slot(edit self, edit heap: Heap, slot: Int, word: Word) {
  if @running.has_slot(slot) {
    @running.set(slot, word)
  } else {
    guest_slot(edit heap, @running, @guest, slot) = word
  }
}

pub inline fn StackTable.pop(edit self, edit heap: Heap) {
  claim @active_depth() == old @active_depth() - 1

  // Whichever stack gets control, its watermark goes beneath its top frame and no further.
  claim @running.watermark == watermark_at(@running.depth, (old self).watermark_of(@running_id))

  // Unless the stack is left empty, just the handlers of the frame that returns are gone.
  claim if old @running.depth > 1 {
    @running.depth == old @running.depth - 1
      and @running.handlers.are_cut_from(old @running.handlers, @running.depth)
  }

  if not @running.try_to_pop() { @pop_slowly(edit heap) }
}

fn StackTable.pop_slowly(edit self, edit heap: Heap) {
  if @running.is_at_stand_in() {
    generator = @guest
    @dismiss_guest(edit heap)
    @drop_packed(edit heap, generator)
  } else {
    @running.pop(edit @pool)
    if @running.depth == 0 and @is_off_main_stack() { @finish_stack(edit heap) }
  }
}

pub fn StackTable.unwind(edit self, edit heap: Heap, count: Size) {
  claim same as StackTable.pop_each
  claim @keeps_handlers(old self, count)

  @unwind_by_stacks(edit heap, count)
}

// Takes a stack's frames at once, but for the last, whose return may finish a generator.
fn StackTable.unwind_by_stacks(edit self, edit heap: Heap, count: Size) {
  claim same as StackTable.pop_by_stacks
  claim @keeps_handlers(old self, count)

  var done: Size = 0
  while done < count {
    invariant done <= count and @keeps_handlers(old self, done)

    frames = min(count - done, @running.depth) - 1
    if frames > 0 and not @has_guest() {
      @running.unwind(frames, edit @pool)
      done += frames
    }

    @pop(edit heap)
    done += 1
  }
}

// The plain version of `unwind`, which is only for its proof.
fn StackTable.pop_each(edit self, edit heap: Heap, count: Size) {
  for _ in 0..count { @pop(edit heap) }
}

// A stack is dirty if it still holds a young reference.
pub data Scan { frames: Int, is_dirty: Bool }

// Does a `Stack.scan`, after which the running frame goes back above the watermark.
pub fn StackTable.scan(edit self, edit heap: Heap, id: Size, oldest: Int) -> Scan {
  require not @has_guest()

  // The next collection may pass over a stack that isn't dirty.
  claim result.is_dirty == @get(id).holds_any_young()

  is_running = id == @running_id
  edit stack = if is_running { @running } else { @stacks[id] }
  scan = Scan { frames: stack.scan(edit heap, oldest), is_dirty: stack.watermark < stack.depth }
  if is_running { stack.activate() }
  scan
}

// The running frame stores young references with no barrier, so the next collection has to find its
// stack even if the generator is old.
pub fn StackTable.mark_running(self, edit heap: Heap) {
  if @is_off_main_stack() { heap.mark_dirty(@running_owner) }
}

pub fn StackTable.follow(edit self, moves: Moves) {
  @running.follow(moves)
  for edit stack in @stacks { stack.follow(moves) }
}

// Closes up the vacant places if under a quarter of the table is in use, since a full collection
// visits every place. That gives the stacks new ids.
pub fn StackTable.trim(edit self, edit heap: Heap, roster: Roster) {
  // The other stacks were trimmed when they lost control, but this one may never do so.
  @running.trim_to_segment(edit @pool)
  if @stacks.size <= 4 * (@stacks.size - @vacant_ids.size) { return }
  var kept: List<Stack> = [replace(edit @stacks[main_id], Stack.new())]
  roster.each_old(owner => {
    id = stack_id(heap, owner) else return
    heap.hidden(owner)[stack_word] = Word.of_number(kept.size)
    if owner == @running_owner { @running_id = kept.size }

    // A small stack would hold on to a whole page of the memory that it shared with those that have
    // gone. Copies that are made together share a few.
    edit stack = @stacks[id]
    is_small = stack.unfrozen_words() + stack.frozen_words() <= small_stack_words
    kept.push(if is_small { copy stack } else { replace(edit stack, Stack.new()) })
  })

  @stacks = kept
  @vacant_ids = []
}

// Frees the frames of a dead generator at an address in `space`, and returns how many there were.
pub fn StackTable.free_frames(edit self, space: [Word], at: Int) -> Int {
  header = Header.of(space[at])
  if header.has(packed_flag) {
    @count_packed(header, -1)
    return 1
  }

  id = id_in(space[at + header.hidden_offset() + stack_word]) else return 0
  frames = @stacks[id].depth
  @free(id)
  frames
}

// Frees a stack that isn't running.
fn StackTable.free(edit self, id: Size) {
  @pool.add_idle(-@stacks[id].unfrozen_words() - @stacks[id].frozen_words())
  @parked_frames -= @stacks[id].depth
  @stacks[id] = Stack.new()
  @vacant_ids.push(id)
}

fn StackTable.finish_stack(edit self, edit heap: Heap) {
  proved require not @has_guest()

  (generator, id) = (@running_owner, @running_id)
  @switch_out(edit heap)
  heap.hidden(generator)[stack_word] = nil
  @free(id)
}

// Resumes a generator that has a stack.
inline fn StackTable.switch_in(edit self, edit heap: Heap, generator: Word, id: Int) {
  proved require not @has_guest()

  hidden = heap.header(generator).field_count()
  heap.store(generator, hidden + resumer_word, @running_owner)
  @waiting_frames += @running.depth
  @waiting_handlers += @running.handlers.count()
  @switch_to(edit heap, generator, id)
}

// Pauses the generator that owns the running stack.
fn StackTable.switch_out(edit self, edit heap: Heap) {
  proved require not @has_guest()

  offset = heap.header(@running_owner).hidden_offset() + resumer_word
  resumer = replace(edit heap.word(@running_owner, offset), nil)
  id = stack_id(heap, resumer) else panic("a resumer has a stack")
  @switch_to(edit heap, resumer, id)
  @waiting_frames -= @running.depth
  @waiting_handlers -= @running.handlers.count()
}

inline fn StackTable.switch_to(edit self, edit heap: Heap, owner: Word, id: Int) {
  require id != @running_id
  proved require not @has_guest()

  // Its top frame is about to run, so the next collection has to find it, even if it's old.
  claim id == main_id or heap.has_marked(owner, old heap)

  // Collections are paced by the words in use, so empty room in dead stacks would pile up unseen.
  @running.trim(edit @pool)
  @pool.add_idle(@running.unfrozen_words() - @stacks[id].unfrozen_words())
  @parked_frames += @running.depth - @stacks[id].depth
  swap(edit @running, edit @stacks[@running_id])
  swap(edit @running, edit @stacks[id])
  (@running_owner, @running_id) = (owner, id)
  @running.activate()
  @mark_running(edit heap)
}

// Copies the slots of a generator's frames, outermost first.
pub fn StackTable.frames(self, heap: Heap, generator: Word) -> List<List<Word>> {
  header = heap.header(generator)
  if header.has(packed_flag) {
    first: List<List<Word>> = [copy packed_frame(heap, generator)]
    return if header.has(guest_flag) { first + @guest_calls(generator) } else { first }
  }

  id = stack_id(heap, generator) else return []
  @get(id).frames()
}

fn packed_frame(heap: Heap, generator: Word) -> [Word] {
  heap.hidden(generator)[..heap.header(generator).packed_slots()]
}

// Returns none for a generator that's packed, or has finished.
pub inline fn stack_id(heap: Heap, owner: Word) -> Size? {
  if owner == main_owner { return main_id }
  header = heap.header(owner)
  if header.has(packed_flag) { return none }
  id_in(heap.word(owner, header.hidden_offset() + stack_word))
}

fn id_in(word: Word) -> Size? {
  if word == nil { none } else { word.number() }
}

pub fn state(heap: Heap, generator: Word) -> State {
  header = heap.header(generator)
  if header.has(packed_flag) {
    return if header.has(guest_flag) { :active } else { :paused }
  }

  if stack_id(heap, generator) is none { return :finished }
  if heap.word(generator, header.hidden_offset() + resumer_word) == nil { :paused } else { :active }
}

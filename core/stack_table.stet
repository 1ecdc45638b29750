// All of a runtime's frames: those of the main stack, and of each generator that hasn't finished.
// This file has the table and its totals, and each part has one job that's done with it.

part calls, collecting, exceptions, forgetting, guests, packing, places, spawning, switching
part proofs/table_unwinding

import ./generators { known_stack_id, main_id, main_owner, packed_frame, resumer_of, stack_id }
import ./handlers { Handlers, count_through }
import ./headers { Header, dirty_flag, guest_flag, max_packed_slots, packed_flag }
import ./heaps { Heap }
import ./layouts { stand_in_words }
import ./marks { Moves }
import ./pacing { Pacer }
import ./rosters { Roster }
import ./segments { SegmentPool }
import ./stacks { Route, Site, Stack, no_such_slot, watermark_at }
import ./words { Word, nil }

pub type StackTable {
  // The running stack is kept here, where calls and returns reach it directly. Its place in
  // `stacks` holds an empty one meanwhile.
  running: Stack,
  pub readonly pool: SegmentPool,
  // The pacer is kept here because every change to the stacks' room has to reach it.
  pub pacer: Pacer,
  stacks: List<Stack>,
  vacant_ids: List<Size> = [],
  running_id: Size = main_id,
  // All the frames but the running stack's, so that calls and returns needn't keep a total.
  parked_frames: Int = 0,
  // Of those frames, the ones in stacks that are waiting for the running one.
  waiting_frames: Int = 0,
  // Their handlers, so that a throw needn't visit them to learn that there are none.
  waiting_handlers: Int = 0,
  // The innermost guest on the running stack, or nil, and how many there are.
  guest: Word = nil,
  guests: Int = 0,
  // The generator that owns the running stack, or `main_owner`. It's a root.
  pub running_owner: Word = main_owner,
}
  // The frame that has control is never one that a collection would skip.
  claim @running.may_run()
  claim @guests == @running.stand_ins and every stack in @stacks { stack.stand_ins == 0 }

pub fn StackTable.new(segment_words: Int, pacer: Pacer) -> StackTable {
  StackTable {
    running: Stack.new(),
    pool: SegmentPool.new(segment_words),
    pacer,
    stacks: [Stack.new()],
  }
}

pub fn StackTable.get(self, id: Size) -> read Stack {
  if id == @running_id { @running } else { @stacks[id] }
}

fn StackTable.stack_of(self, heap: Heap, owner: Word) -> read Stack {
  @get(known_stack_id(heap, owner))
}

spec fn StackTable.watermark_of(self, id: Int) -> Int {
  if id == @running_id { @running.watermark } else { @stacks.get(id)?.watermark else 0 }
}

fn StackTable.is_off_main_stack(self) -> Bool { @running_id != main_id }

pub inline fn StackTable.running_generator(self) -> Word? {
  if @has_guest() { @guest } else if @is_off_main_stack() { @running_owner } else { none }
}

pub fn StackTable.running_watermark(self) -> Int {
  if @has_guest() { 0 } else { @running.watermark }
}

pub fn StackTable.active_frames(self) -> Int { @waiting_frames + @running.depth }

// The same for claims, where the sum can't overflow.
pub spec fn StackTable.active_depth(self) -> Int { @waiting_frames + @running.depth }

// This counts a guest's first frame twice, so it's only for a collection.
pub fn StackTable.total_frames(self) -> Int { @parked_frames + @running.depth }

// A guest's first frame is among the idle words, so its stand-in doesn't count.
pub fn StackTable.total_words(self) -> Int {
  @pacer.idle_words + @running.unfrozen_words() - stand_in_words * @guests
}

// The most that the total can become before the pacer hears of it.
pub fn StackTable.possible_words(self) -> Int {
  @pacer.idle_words + @running.top_segment_size() + @running.handlers.count()
}

// Copies the slots of a generator's frames, or with `main_owner` of the main stack's, outermost
// first.
pub fn StackTable.frames(self, heap: Heap, owner: Word) -> List<List<Word>> {
  if stack_id(heap, owner) is some(id) { return @get(id).frames(@guest_on(id)) }
  header = heap.header(owner)
  if not header.has(packed_flag) { return [] }
  first = copy packed_frame(heap, owner)
  if not header.has(guest_flag) { return [first] }
  var frames = @running.frames(@guest, guest: owner)
  frames.insert(0, first)
  frames
}

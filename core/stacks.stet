// A call stack that's kept in segments, so that growing it never copies more than one of them.
//
// A frame is its slots, last one first, followed by a number that's its size in words. So a slot of
// the top frame is a fixed distance from the top. A frame lies within one segment, and the segments
// beneath the top one are frozen: no frame in them runs, and none comes or goes.
//
// The watermark counts the frames at the bottom that hold no young reference, and haven't run since
// a scan saw that. Only `scan` raises it. It's lowered when control reaches a frame beneath it, so
// writing to the top frame needs no barrier. Writing to another has one (sites.stet). A frame's
// handlers count as part of it in all of that.
//
// The top segment may also hold *stand-ins*, for frames that are kept elsewhere (guests.stet). One
// is a link followed by nil, which reads as a size too small for any slot.

part barriers, returns, scanning, sites, proofs/stack_unwinding

import ./evacuation { are_forwarded, forward_all, has_moved, keeps_copies, refers_to }
import ./handlers { Handlers }
import ./heaps { Heap }
import ./layouts { Extent, Layout, are_clean, are_ordinary, end_of, is_laid_out, stand_in_words }
import ./marks { Moves }
import ./pacing { Pacer }
import ./segments { SegmentPool }
import ./words { Word, nil }

// A stack isn't trimmed to save fewer words than this.
const min_trim_words = 64

// How far beneath a return that crosses the barrier to ask for memory.
const prefetch_words = 128

// The frames of a segment are in `words[..top]`. `total_frames` includes all that's beneath it.
type FrozenSegment { words: List<Word>, top: Size, total_frames: Size, layout: Layout }
  claim is_laid_out(@words, @top, @layout)
    and @layout.size > 0
    and are_ordinary(@layout, @layout.size)

pub type Stack {
  // The top segment. Its frames are in `words[..top]`, and there are none only if the stack has
  // none. The first segment starts small, and grows to the usual size.
  words: List<Word> = [],
  pub readonly top: Size = 0,
  pub readonly depth: Int = 0,
  pub readonly watermark: Size = 0,
  // How many of the frames are stand-ins. Only the running stack has any, so the code keeps that
  // count in the table of stacks.
  pub readonly stand_ins: ProofOnly<Int> = proof_only(0),
  // The return barrier: a return to this depth or less takes the slow path. See barriers.stet.
  barrier: Size = 0,
  pub readonly handlers: Handlers = Handlers.new(),
  frozen: List<FrozenSegment> = [],
  // The longest that `frozen` has been since it was trimmed, as a list doesn't tell its capacity.
  most_frozen: Size = 0,
  layout: Layout = proof_only([]),
} where top <= words.size
  claim is_laid_out(@words, @top, @layout) and are_counted(@frozen)
  claim @depth == frames_under(@frozen, @frozen.size) + @layout.size
  claim @stand_ins == @layout.count(frame => frame.is_stand_in)
  claim @watermark <= @depth
  claim @barrier == barrier_at(@watermark, @frozen, @handlers)
  // Popping a stand-in needs no barrier, since the frame beneath it is above the watermark.
  claim every index, frame in @layout {
    if frame.is_stand_in { @watermark <= max(@depth - @layout.size + index - 1, 0) }
  }
  // No handler outlives its frame, and neither a stand-in nor a frame above one has any.
  claim @handlers.reach() <= @depth
  claim every index, frame in @layout {
    if frame.is_stand_in { @handlers.reach() <= @depth - @layout.size + index }
  }
  // The frames beneath the watermark hold no young reference.
  claim @handlers.are_clean(@watermark)
  claim are_clean(@words, @layout, @watermark - (@depth - @layout.size))
  claim every segment in @frozen {
    are_clean(
      segment.words,
      segment.layout,
      @watermark - (segment.total_frames - segment.layout.size),
    )
  }
  // Only a scan raises the watermark, so a frame that has run stays above it until it's checked.
  claim every pub method except [scan] { @watermark <= old @watermark }

pub fn Stack.new() -> Stack { Stack {} }

pub fn Stack.of_frame(slots: Size, slot_at: fn(Int) -> Word) -> Stack {
  var words = List.filled(slots + 1, nil)
  write_frame(edit words, slots, slot_at)
  Stack {
    words,
    top: slots + 1,
    depth: 1,
    layout: proof_only([Extent { start: 0, end: slots + 1 }]),
  }
}

pub fn Stack.frozen_words(self) -> Int { @frozen.sum(segment => Int(segment.top)) }

// The words that are in use, but for the frozen ones. A handler counts as one.
pub inline fn Stack.unfrozen_words(self) -> Int { @top + @handlers.count() }

pub fn Stack.top_segment_size(self) -> Size { @words.size }

pub inline fn Stack.has_room(self, needed: Int) -> Bool { @top + needed <= @words.size }

// Pushes a frame, whose slots are what `slot_at` gives.
pub inline fn Stack.push(edit self, slots: Size, slot_at: fn(Int) -> Word) {
  require @has_room(slots + 1)
  claim @depth == old @depth + 1 and @watermark == old @watermark
  claim identical(@handlers, old @handlers) and not @has_handler()

  start = @top
  @top = start + slots + 1
  @depth += 1
  @layout = proof_only(@layout + [Extent { start, end: @top }])
  write_frame(edit @words[start..start + slots + 1], slots, slot_at)
}

inline fn write_frame(edit frame: [Word], slots: Size, slot_at: fn(Int) -> Word) {
  for slot in 0..slots { frame[slots - 1 - slot] = slot_at(slot) }
  frame[slots] = Word.of_number(slots + 1)
}

// Gives back the room that deeper calls left behind, if under a quarter of it is in use. A segment
// that has just grown is half empty, so trimming at a half would copy it again and again.
pub inline fn Stack.trim(edit self, edit pool: SegmentPool) {
  if @words.size > 4 * @top + min_trim_words { @trim_words(edit pool) }
  @trim_lists()
}

// Like `trim`, but keeps a segment of the usual size, which a running stack may soon fill again.
pub fn Stack.trim_to_segment(edit self, edit pool: SegmentPool) {
  if @words.size > pool.segment_words { @trim(edit pool) } else { @trim_lists() }
}

fn Stack.trim_words(edit self, edit pool: SegmentPool) {
  segment = replace(edit @words, copy @words[..@top])

  // One spare serves a loop that calls and pauses at the end of a segment. More would pile up.
  if pool.spare_segments() == 0 { pool.give_back(segment) }
}

inline fn Stack.trim_lists(edit self) {
  if @most_frozen > 4 * @frozen.size {
    @frozen.shrink_to_fit()
    @most_frozen = @frozen.size
  }

  @handlers.trim()
}

pub inline fn Stack.has_slot(self, slot: Int) -> Bool {
  0 <= slot < @top - 1 and Int(@words[@top - 1]) > Int(Word.of_number(slot + 1))
}

pub inline fn Stack.get(self, slot: Int) -> Word {
  require @has_slot(slot)

  @words[@top - 2 - slot]
}

internal inline fn Stack.set(edit self, slot: Int, word: Word) {
  require @has_slot(slot)
  proved require @watermark < @depth

  @words[@top - 2 - slot] = word
}

// Whether the top frame has a handler.
pub fn Stack.has_handler(self) -> Bool { 0 < @depth == @handlers.reach() }

pub fn Stack.add_handler(edit self, value: Word) {
  require @depth > 0
  proved require @stand_ins == 0 and @may_run()
  claim @handlers.depths() == old @handlers.depths() + [@depth]
  claim @handlers.values() == old @handlers.values() + [value]

  @handlers.add(@depth, value)

  // This is proved to equal `barrier_at`, which would make adding and removing one a tenth slower.
  @barrier = max(@barrier, @depth - 1)
}

// Removes the top frame's newest handler, and returns its value.
pub fn Stack.remove_handler(edit self) -> Word {
  require @has_handler()
  claim @handlers.are_first_of(old @handlers, old @handlers.count() - 1)
  claim result == (old @handlers).values()[@handlers.count()]

  value = @handlers.remove()
  @barrier = barrier_at(@watermark, @frozen, @handlers)
  value
}

// Whether the frame that ends at `end` is a stand-in.
inline fn ends_stand_in(segment: [Word], end: Int) -> Bool { segment[end - 1] == nil }

pub inline fn Stack.is_at_stand_in(self) -> Bool {
  @top >= stand_in_words and ends_stand_in(@words, @top)
}

internal inline fn Stack.push_stand_in(edit self, link: Word) {
  require @has_room(stand_in_words)
  proved require @may_run()
  claim @depth == old @depth + 1 and @stand_ins == old @stand_ins + 1

  start = @top
  @top = start + stand_in_words
  @depth += 1
  @stand_ins = proof_only(@stand_ins + 1)
  @layout = proof_only(@layout + [Extent { start, end: @top, is_stand_in: true }])
  edit stand_in = @words[start..start + stand_in_words]
  (stand_in[0], stand_in[1]) = (link, nil)
}

// Returns the link.
pub inline fn Stack.pop_stand_in(edit self) -> Word {
  require @is_at_stand_in()
  claim @depth == old @depth - 1 and @stand_ins == old @stand_ins - 1
  claim @watermark == old @watermark and @may_run()

  @top -= stand_in_words
  @depth -= 1
  @stand_ins = proof_only(@stand_ins - 1)
  @layout = proof_only(@layout[..@layout.size - 1])
  @words[@top]
}

// Takes off the frames above the top stand-in, and returns a stack that has them above `first`.
pub fn Stack.split_at_stand_in(edit self, first: [Word]) -> Stack {
  claim @is_at_stand_in() and @stand_ins == old @stand_ins and @watermark == old @watermark
  claim result.depth == old @depth - @depth + 1 and result.watermark == 0 and result.stand_ins == 0

  var site = @top_site(nil)
  while not ends_stand_in(@words, site.end) {
    spec above = @depth - 1 - site.frame

    invariant 0 <= above <= @layout.size and site.end == end_of(@layout, @layout.size - above)
    invariant are_ordinary(@layout, above)

    site.step_down_in(@words)
  }

  (start, frames) = (site.end, @depth - 1 - site.frame)
  var words = List<Word>()
  words.reserve_exact(first.size + 1 + @top - start)
  words.grow_by(first.size + 1, nil)
  write_frame(edit words, first.size, slot => first[slot])
  words.extend(@words[start..@top])
  @top = start
  @depth -= frames
  spec shift = first.size + 1 - start
  spec moved = @layout[@layout.size - frames..].map(frame => Extent {
    start: frame.start + shift,
    end: frame.end + shift,
  })

  @layout = proof_only(@layout[..@layout.size - frames])
  layout: Layout = proof_only([Extent { start: 0, end: first.size + 1 }] + moved)
  Stack { top: words.size, words, depth: frames + 1, layout }
}

fn Stack.frozen_frames(self) -> Size { frames_under(@frozen, @frozen.size) }

// The number of frames beneath a segment.
fn frames_under(frozen: [FrozenSegment], index: Int) -> Size {
  require 0 <= index <= frozen.size

  if index == 0 { 0 } else { frozen[index - 1].total_frames }
}

// Makes room in the top segment, unless that would take it past `limit` words, and says if it did.
pub fn Stack.grow(edit self, needed: Size, limit: Int, edit pacer: Pacer) -> Bool {
  claim if result { @has_room(needed) }

  if @has_room(needed) { return true }
  if @top + needed > limit { return false }
  size = max(@top + needed, min(2 * @words.size, limit))
  @words.reserve_exact(size - @words.size)
  @words.grow_to(size, nil)

  // The quiet spell only allowed for the smaller segment.
  pacer.end_quiet()
  true
}

// Grows the top segment, or else freezes it and starts an empty one above it. A frame that's larger
// than a segment gets one to itself.
pub fn Stack.make_room(edit self, needed: Size, edit pool: SegmentPool, edit pacer: Pacer) {
  proved require @stand_ins == 0
  claim @has_room(needed) and @depth == old @depth and @watermark == old @watermark

  limit = if @top == 0 { max(needed, pool.segment_words) } else { pool.segment_words }
  if @grow(needed, limit, edit pacer) { return }

  words = replace(edit @words, pool.get(needed))
  pacer.add_idle(@top)
  @frozen.push(FrozenSegment { words, top: @top, total_frames: @depth, layout: @layout })
  @most_frozen = max(@most_frozen, @frozen.size)
  @top = 0
  @layout = proof_only([])
  @barrier = barrier_at(@watermark, @frozen, @handlers)
}

// Returns the start of the frame that ends at `end`.
inline fn frame_start(segment: [Word], end: Int) -> Int { end - segment[end - 1].number() }

fn start_of_top_frames(segment: [Word], count: Int, layout: Layout) -> Int {
  proved require is_laid_out(segment, segment.size, layout) and 0 <= count <= layout.size
  proved require are_ordinary(layout, count)
  claim result == end_of(layout, layout.size - count)

  var end = segment.size
  for done in 0..count {
    invariant end == end_of(layout, layout.size - done)

    end = frame_start(segment, end)
  }

  end
}

spec fn are_counted(frozen: [FrozenSegment]) -> Bool {
  (every index, segment in frozen {
    segment.total_frames
      == (if index == 0 { 0 } else { frozen[index - 1].total_frames }) + segment.layout.size
  })
    and every upper in 0..frozen.size, lower in 0..upper {
      frozen[lower].total_frames < frozen[upper].total_frames
    }
}

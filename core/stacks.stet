// A call stack that's kept in segments, so that growing it never copies the frames beneath.
//
// A frame is its slots followed by one word that counts them, and lies within one segment. Only the
// top frame can be written, so all the segments beneath the top one are frozen.
//
// The watermark counts the frames at the bottom that hold no young reference, and haven't run since
// a scan saw that. Only `scan` raises it. It's lowered when control reaches a frame beneath it, so
// writing to a slot needs no barrier.

import ./words { Word, push_nils }

// A stack isn't trimmed to save fewer words than this.
const min_trim_words = 64

type FrozenSegment { words: List<Word>, frames_beneath: Size }

pub type Stack {
  // The top segment, which is empty only if the stack is.
  top: List<Word> = [],
  // Where the top frame starts in it.
  base: Size = 0,
  pub readonly depth: Size = 0,
  pub readonly watermark: Size = 0,
  // The return barrier: a return to this depth or less takes the slow path. It's the higher of the
  // watermark and the bottom of the top segment, so that one comparison watches both.
  barrier: Size = 0,
  frozen: List<FrozenSegment> = [],
  frozen_frames: Size = 0,
  frozen_words: Size = 0,
  // The segment that was emptied last. Without it, a loop that makes calls at the edge of a segment
  // would allocate on each of them.
  spare: List<Word> = [],
  // The most that `top` or `spare` has held since the last trim, and so about the room that they
  // have.
  peak_words: Size = 0,
}
  claim @watermark <= @barrier

pub fn Stack.new() -> Stack { Stack {} }

pub fn Stack.size_in_words(self) -> Int { @frozen_words + @top.size }

// Pushes a frame of nils. A frame that's larger than a segment gets one to itself.
pub inline fn Stack.push(edit self, slots: Size, segment_words: Int) {
  claim @depth == old @depth + 1 and @watermark == old @watermark

  if @top.size + slots >= segment_words and not @top.is_empty() { @freeze() }
  @base = @top.size
  push_nils(edit @top, slots)
  @top.push(Word.of_number(slots))
  @peak_words = max(@peak_words, @top.size)
  @depth += 1
}

pub fn Stack.pop(edit self) {
  require @depth > 0
  claim @depth == old @depth - 1 and @watermark == watermark_at(@depth, old @watermark)

  @top.truncate(@base)
  @depth -= 1
  if @depth <= @barrier { @cross_barrier() }
  @base = frame_start(@top, @top.size)
}

// Pops `count` frames. Whole segments are dropped without a look at the frames in them.
pub fn Stack.unwind(edit self, count: Size) {
  require count <= @depth
  claim @depth == old @depth - count
  claim @watermark == if count == 0 { old @watermark } else { watermark_at(@depth, old @watermark) }

  // The frame that gets control is never left where a scan would skip it.
  claim if count > 0 and @depth > 0 { @watermark < @depth }

  if count == 0 { return }
  target = @depth - count
  while @frozen_frames >= max(target, 1) {
    @depth = @frozen_frames
    @thaw()
  }

  var end = @top.size
  for _ in target..@depth { end = frame_start(@top, end) }
  @top.truncate(end)
  @base = frame_start(@top, end)
  @depth = target
  @activate()
}

// Moves the watermark beneath the top frame, so that the frame may run.
pub fn Stack.activate(edit self) {
  claim @depth == old @depth and @watermark == watermark_at(@depth, old @watermark)

  @watermark = min(@watermark, max(@depth - 1, 0))
  @barrier = max(@watermark, @frozen_frames)
}

// Makes the next scan look at every frame.
pub fn Stack.forget_watermark(edit self) {
  @watermark = 0
  @barrier = @frozen_frames
}

// Gives back the room that deeper calls left behind, if most of it is empty.
pub fn Stack.trim(edit self) {
  if @peak_words <= 2 * @top.size + min_trim_words { return }
  @top.shrink_to_fit()
  @spare.shrink_to_fit()
  @peak_words = @top.size
}

pub fn Stack.has_slot(self, slot: Int) -> Bool { 0 <= slot < @top.size - 1 - @base }

pub fn Stack.get(self, slot: Int) -> Word {
  require @has_slot(slot)

  @top[@base + slot]
}

pub fn Stack.set(edit self, slot: Int, word: Word) {
  require @has_slot(slot), @watermark < @depth

  @top[@base + slot] = word
}

// Replaces each slot above the watermark with what `forward` makes of it, and raises the watermark
// to the lowest frame that still holds a young reference. Returns the number of frames scanned.
pub fn Stack.scan(edit self, forward: fn(Word) -> Word) -> Int {
  claim result == @depth - old @watermark and @depth == old @depth

  scanned = @depth - @watermark
  var cursor = Cursor { depth: @depth, clean_frames: @depth }
  scan_segment(edit @top, edit cursor, @watermark, forward)
  for edit segment in reverse @frozen {
    if cursor.depth == @watermark { break }
    scan_segment(edit segment.words, edit cursor, @watermark, forward)
  }

  @watermark = cursor.clean_frames
  @barrier = max(@watermark, @frozen_frames)
  scanned
}

// How far down a scan has come, and where the watermark goes if no lower frame holds it back.
type Cursor { depth: Size, clean_frames: Size }

fn scan_segment(edit segment: [Word], edit cursor: Cursor, floor: Size, forward: fn(Word) -> Word) {
  var end = segment.size
  while end > 0 and cursor.depth > floor {
    cursor.depth -= 1
    start = frame_start(segment, end)
    for edit slot in segment[start..end - 1] {
      slot = forward(slot)
      if slot.is_young() { cursor.clean_frames = cursor.depth }
    }

    end = start
  }
}

// Copies the slots of every frame, outermost first.
pub fn Stack.frames(self) -> List<List<Word>> {
  @frozen.flat_map(segment => frames_in(segment.words)) + frames_in(@top)
}

fn Stack.cross_barrier(edit self) {
  if @depth == @frozen_frames and @depth > 0 { @thaw() }
  @activate()
}

// Freezes the top segment, and starts an empty one above it.
fn Stack.freeze(edit self) {
  words = replace(edit @top, @spare.take())
  @frozen_words += words.size
  @frozen.push(FrozenSegment { words, frames_beneath: @frozen_frames })
  @frozen_frames = @depth
  @barrier = max(@watermark, @frozen_frames)
}

// Discards the top segment, and puts the one beneath in its place.
fn Stack.thaw(edit self) {
  FrozenSegment { words, frames_beneath } = @frozen.pop() else panic("a frozen frame has a segment")
  @frozen_frames = frames_beneath
  @frozen_words -= words.size
  @peak_words = max(@peak_words, words.size)
  @spare = replace(edit @top, words)
  @spare.clear()
}

// Returns the start of the frame that ends at `end`, or 0 at the bottom of the segment.
fn frame_start(segment: [Word], end: Size) -> Size {
  if end == 0 { 0 } else { end - 1 - segment[end - 1].number() }
}

fn frames_in(segment: [Word]) -> List<List<Word>> {
  var frames = List<List<Word>>(), end = segment.size
  while end > 0 {
    start = frame_start(segment, end)
    frames.push(copy segment[start..end - 1])
    end = start
  }

  frames.reverse()
  frames
}

// Where a watermark belongs once control is in the top frame of a stack of this depth.
pub spec fn watermark_at(depth: Int, watermark: Int) -> Int {
  if watermark < depth { watermark } else if depth > 0 { depth - 1 } else { 0 }
}

// A call stack that's kept in segments, so that growing it never copies the frames beneath.
//
// A frame is its slots followed by one word that counts them, and lies within one segment. Only the
// top frame can be written, so all the segments beneath the top one are frozen.

import hint
import ./words { Word, nil }

type FrozenSegment { words: List<Word>, frames_beneath: Size }

pub type Stack {
  // The top segment, which is empty only if the stack is.
  top: List<Word> = [],
  // Where the top frame starts in it.
  base: Size = 0,
  pub readonly depth: Size = 0,
  frozen: List<FrozenSegment> = [],
  frozen_frames: Size = 0,
  frozen_words: Size = 0,
  // The segment that was emptied last. Without it, a loop that makes calls at the edge of a segment
  // would allocate on each of them.
  spare: List<Word> = [],
}

pub fn Stack.new() -> Stack { Stack {} }

pub fn Stack.size_in_words(self) -> Int { @frozen_words + @top.size }

// Pushes a frame of nils. A frame that's larger than a segment gets one to itself.
pub fn Stack.push(edit self, slots: Size, segment_words: Int) {
  if @top.size + slots >= segment_words and not @top.is_empty() { @freeze() }
  @base = @top.size
  @top.grow_by(slots, nil)
  @top.push(Word.of_number(slots))
  @depth += 1
}

pub fn Stack.pop(edit self) {
  require @depth > 0

  @top.truncate(@base)
  @depth -= 1
  if @depth == @frozen_frames and @depth > 0 { @thaw() }
  @base = frame_start(@top, @top.size)
}

pub fn Stack.has_slot(self, slot: Int) -> Bool { 0 <= slot < @top.size - 1 - @base }

pub fn Stack.get(self, slot: Int) -> Word {
  require @has_slot(slot)

  @top[@base + slot]
}

pub fn Stack.set(edit self, slot: Int, word: Word) {
  require @has_slot(slot)

  @top[@base + slot] = word
}

// Copies the slots of every frame, outermost first.
pub fn Stack.frames(self) -> List<List<Word>> {
  @frozen.flat_map(segment => frames_in(segment.words)) + frames_in(@top)
}

// Freezes the top segment, and starts an empty one above it.
fn Stack.freeze(edit self) {
  hint.no_inline()
  words = replace(edit @top, @spare.take())
  @frozen_words += words.size
  @frozen.push(FrozenSegment { words, frames_beneath: @frozen_frames })
  @frozen_frames = @depth
}

// Discards the top segment, and puts the one beneath in its place.
fn Stack.thaw(edit self) {
  FrozenSegment { words, frames_beneath } = @frozen.pop() else panic("a frozen frame has a segment")
  @frozen_frames = frames_beneath
  @frozen_words -= words.size
  @spare = replace(edit @top, words)
  @spare.clear()
}

// Returns the start of the frame that ends at `end`, or 0 at the bottom of the segment.
fn frame_start(segment: [Word], end: Size) -> Size {
  if end == 0 { 0 } else { end - 1 - segment[end - 1].number() }
}

fn frames_in(segment: [Word]) -> List<List<Word>> {
  var frames = List<List<Word>>(), end = segment.size
  while end > 0 {
    start = frame_start(segment, end)
    frames.push(copy segment[start..end - 1])
    end = start
  }

  frames.reverse()
  frames
}

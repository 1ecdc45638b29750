// The buffers that stacks keep their frames in. Those of the usual size are used again, since deep
// recursion would otherwise spend its time getting memory and giving it back.

import ./words { Word, nil }

// It can be a little below zero while there are guests (guests.stet).
type WordTotal = Int where -(1 << 56) <= it <= 1 << 56

pub type SegmentPool {
  pub readonly segment_words: Int,
  // The words of all the frames that aren't in the running stack's top segment. Calls and returns
  // needn't keep this up, and the check for a due collection only has to add that segment's.
  pub idle_words: WordTotal = 0,
  spare: List<List<Word>> = [],
}

pub fn SegmentPool.new(segment_words: Int) -> SegmentPool { SegmentPool { segment_words } }

// Returns a segment with room for at least `needed` words, which may hold anything.
pub fn SegmentPool.get(edit self, needed: Size) -> List<Word> {
  if needed <= @segment_words and @spare.pop() is some(segment) { return segment }
  List.filled(max(needed, @segment_words), nil)
}

pub fn SegmentPool.give_back(edit self, take segment: List<Word>) {
  if segment.size == @segment_words { @spare.push(segment) }
}

// Frees the spare segments that are beyond this many words.
pub fn SegmentPool.release(edit self, kept_words: Size) {
  @spare.truncate(kept_words / @segment_words)
}

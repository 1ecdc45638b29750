// The buffers that stacks keep their frames in, and an account of the words in them. Those of the
// usual size are used again, since deep recursion would otherwise spend its time getting memory and
// giving it back.

import ./words { Word, nil }

pub type SegmentPool {
  pub readonly segment_words: Int,
  // The words of all the frames and handlers, but for the running stack's top segment and its
  // handlers, so that calls and returns needn't keep a total.
  pub readonly idle_words: Int = 0,
  // No collection can be due until the young space reaches this size, however full the running
  // segment gets. It goes back to 0 whenever the stacks might outgrow what it allowed for.
  pub quiet_until: Int = 0,
  spare: List<List<Word>> = [],
}
  claim every segment in @spare { segment.size == @segment_words }

pub fn SegmentPool.new(segment_words: Int) -> SegmentPool { SegmentPool { segment_words } }

// Every change of the running segment, and every new handler, has to come through here, even if it
// adds no idle words.
pub inline fn SegmentPool.add_idle(edit self, words: Int) {
  @idle_words += words
  @quiet_until = 0
}

// Returns a segment with room for at least `needed` words, which may hold anything.
pub fn SegmentPool.get(edit self, needed: Size) -> List<Word> {
  claim result.size >= needed

  if needed <= @segment_words and @spare.pop() is some(segment) { return segment }
  List.filled(max(needed, @segment_words), nil)
}

pub fn SegmentPool.give_back(edit self, take segment: List<Word>) {
  if segment.size == @segment_words { @spare.push(segment) }
}

// Whether this is `before`, once it has a segment back and `resumed_words` are no longer idle.
pub spec fn SegmentPool.has_retired(
  self,
  before: SegmentPool,
  segment: [Word],
  resumed_words: Int,
) -> Bool {
  @segment_words == before.segment_words
    and @idle_words == before.idle_words - resumed_words
    and @quiet_until == 0
    and @spare
      == if segment.size == @segment_words { before.spare + [segment] } else { before.spare }
}

pub fn SegmentPool.spare_segments(self) -> Size { @spare.size }

// Frees the spare segments that are beyond this many words.
pub fn SegmentPool.release(edit self, kept_words: Size) {
  @spare.truncate(kept_words / @segment_words)
  @spare.shrink_to_fit()
}

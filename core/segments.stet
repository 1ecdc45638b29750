// The buffers that stacks keep their frames in. Those of the usual size are used again, since deep
// recursion would otherwise spend its time getting memory and giving it back.

import ./words { Word, nil }

pub type SegmentPool { pub readonly segment_words: Int, spare: List<List<Word>> = [] }
  claim every segment in @spare { segment.size == @segment_words }

pub fn SegmentPool.new(segment_words: Int) -> SegmentPool { SegmentPool { segment_words } }

// Returns a segment with room for at least `needed` words, which may hold anything.
pub fn SegmentPool.get(edit self, needed: Size) -> List<Word> {
  claim result.size >= needed

  if needed <= @segment_words and @spare.pop() is some(segment) { return segment }
  List.filled(max(needed, @segment_words), nil)
}

pub fn SegmentPool.give_back(edit self, take segment: List<Word>) {
  if segment.size == @segment_words { @spare.push(segment) }
}

// Whether this is `before`, once it has a segment back.
pub spec fn SegmentPool.has_retired(self, before: SegmentPool, segment: [Word]) -> Bool {
  @segment_words == before.segment_words
    and @spare
      == if segment.size == @segment_words { before.spare + [segment] } else { before.spare }
}

pub fn SegmentPool.spare_segments(self) -> Size { @spare.size }

// Frees the spare segments that are beyond this many words.
pub fn SegmentPool.release(edit self, kept_words: Size) {
  @spare.truncate(kept_words / @segment_words)
  @spare.shrink_to_fit()
}

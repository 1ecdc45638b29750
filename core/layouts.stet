// Where the frames of a segment lie. The code finds them by the sizes that they end with, and only
// proofs have this list of them.

import ./words { Word, nil }

pub const stand_in_words = 2

// The words of one frame.
pub spec data Extent { start: Int, end: Int, is_stand_in: Bool = false }

// Lowest frame first.
pub type Layout = ProofOnly<List<Extent>>

// Where the first `count` frames end, or all of them if there aren't that many.
pub spec fn end_of(layout: [Extent], count: Int) -> Int {
  if count <= 0 or layout.size == 0 { 0 } else { layout[min(count, layout.size) - 1].end }
}

// Whether none of the top `count` frames is a stand-in.
pub spec fn are_ordinary(layout: [Extent], count: Int) -> Bool {
  every index, frame in layout { index < layout.size - count or not frame.is_stand_in }
}

// Whether the frames fill `words[..top]` in order, and each ends as stacks.stet says.
pub spec fn is_laid_out(words: [Word], top: Int, layout: [Extent]) -> Bool {
  top <= words.size
    and top == end_of(layout, layout.size)
    and (every index, frame in layout { frame.start == end_of(layout, index) })
    and (every upper in 0..layout.size, lower in 0..upper {
      layout[lower].end <= layout[upper].start
    })
    and every frame in layout {
      0 <= frame.start < frame.end <= top and ends_rightly(frame, words[frame.end - 1])
    }
}

spec fn ends_rightly(frame: Extent, last: Word) -> Bool {
  size = frame.end - frame.start
  if frame.is_stand_in { last == nil and size == stand_in_words } else { Int(last) == 2 * size + 1 }
}

// Whether the first `count` frames are free of young references.
pub spec fn are_clean(words: [Word], layout: [Extent], count: Int) -> Bool {
  every at, word in words { at >= end_of(layout, count) or not word.is_young() }
}

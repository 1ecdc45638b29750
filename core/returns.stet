// Takes frames off a stack, singly or many at once, and lowers the watermark to match.

part of stacks

// Where a watermark belongs once control is in the top frame of a stack of this depth.
pub spec fn watermark_at(depth: Int, watermark: Int) -> Int {
  if watermark < depth { watermark } else if depth > 0 { depth - 1 } else { 0 }
}

// Pops the top frame if it's an ordinary one and that stays above the barrier, and says if it did.
pub inline fn Stack.try_to_pop(edit self) -> Bool {
  claim @depth == old @depth - Int(result)
  claim @watermark == if result { watermark_at(@depth, old @watermark) } else { old @watermark }

  if @depth > @barrier + 1 and @top > 0 {
    size = @words[@top - 1].number()
    if 0 < size <= @top {
      @top -= size
      @depth -= 1
      @layout = proof_only(@layout[..@layout.size - 1])
      return true
    }
  }

  false
}

pub fn Stack.pop(edit self, edit pool: SegmentPool) {
  require @depth > 0, not @is_at_stand_in()
  claim @depth == old @depth - 1 and @watermark == watermark_at(@depth, old @watermark)

  @pop_in_segment(1)
  if @top == 0 and @depth > 0 { @thaw(edit pool) }

  // Frames beneath the barrier have been idle for a while, and more returns are likely to follow.
  @words.prefetch(@top - prefetch_words)
}

// Pops `count` frames. Whole segments are dropped without a look at the frames in them.
pub fn Stack.unwind(edit self, count: Size, edit pool: SegmentPool) {
  require count <= @depth, @stand_ins == 0
  claim @depth == old @depth - count
  claim @watermark == if count == 0 { old @watermark } else { watermark_at(@depth, old @watermark) }

  // The frame that gets control is never left where a scan would skip it.
  claim if count > 0 and @depth > 0 { @watermark < @depth }

  if count == 0 { return }
  target = @depth - count
  while @frozen_frames() >= max(target, 1) {
    invariant @stand_ins == 0 and @depth >= target
    invariant watermark_at(target, @watermark) == watermark_at(target, old @watermark)

    @thaw(edit pool)
  }

  @pop_in_segment(@depth - target)
}

// Unwinding many frames at once moves the watermark just as single returns would.
pub fn unwind_beside_returns(
  edit unwound: Stack,
  edit returned: Stack,
  count: Size,
  edit pool: SegmentPool,
) {
  require unwound.depth == returned.depth, unwound.watermark == returned.watermark
  require count <= unwound.depth
  claim unwound.depth == (old unwound).depth - count
  claim unwound.depth == returned.depth and unwound.watermark == returned.watermark

  for done in 0..count {
    invariant if done == 0 { returned.watermark == unwound.watermark }
    invariant if done > 0 {
      returned.watermark == watermark_at(returned.depth, unwound.watermark)
    }

    // A return tries the quick path first, as StackTable.pop does.
    if not returned.try_to_pop() { returned.pop(edit pool) }
  }

  unwound.unwind(count, edit pool)
}

// Pops frames that are in the top segment, which may leave that empty.
inline fn Stack.pop_in_segment(edit self, count: Int) {
  proved require count >= 0
  proved require are_ordinary(@layout, count)

  claim @depth == old @depth - count and @watermark == watermark_at(@depth, old @watermark)

  beneath = @frozen_frames()
  if count > @depth - beneath { panic("the top segment has the top frame") }
  @top = if @depth - count == beneath {
    0
  } else {
    start_of_top_frames(@words[..@top], count, @layout)
  }

  @depth -= count
  @layout = proof_only(@layout[..@layout.size - count])
  @watermark = min(@watermark, max(@depth - 1, 0))
  @barrier = max(@watermark, beneath)
}

// Discards the top segment with any frames in it, and gives control to the one beneath.
fn Stack.thaw(edit self, edit pool: SegmentPool) {
  proved require @stand_ins == 0

  FrozenSegment { words, top, total_frames, layout } =
    @frozen.pop() else panic("a frozen frame has a segment")
  pool.add_idle(-top)
  (@top, @depth, @layout) = (top, total_frames, layout)
  @watermark = min(@watermark, @depth - 1)
  @barrier = max(@watermark, frames_under(@frozen, @frozen.size))
  pool.give_back(replace(edit @words, words))
}

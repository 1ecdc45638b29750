// Takes frames off a stack, singly or many at once, with their handlers, and lowers the watermark
// to match.

part of stacks

// Pops the top frame if it's an ordinary one and that stays above the barrier, and says if it did.
pub inline fn Stack.try_to_pop(edit self) -> Bool {
  claim @depth == old @depth - Int(result)
  claim @watermark == if result { watermark_at(@depth, old @watermark) } else { old @watermark }
  claim if result {
    @is_cut_from(old self, 1) and @layout.size > 0
  } else {
    identical(self, old self)
  }

  if @depth > @barrier + 1 and @top > 0 {
    size = @words[@top - 1].number()
    if 0 < size <= @top {
      @top -= size
      @depth -= 1
      @layout = proof_only(@layout[..@layout.size - 1])
      return true
    }
  }

  false
}

pub fn Stack.pop(edit self, edit pool: SegmentPool, edit pacer: Pacer) {
  require @depth > 0, not @is_at_stand_in()
  claim @depth == old @depth - 1 and @watermark == watermark_at(@depth, old @watermark)
  claim if old @layout.size == 1 and @depth > 0 {
    @is_thawed_from(old self)
      and pool.has_retired(old pool, old @words)
      and pacer.has_added_idle(old pacer, -@top)
  } else {
    @is_cut_from(old self, 1) and identical(pool, old pool) and pacer == old pacer
  }

  @pop_in_segment(1)
  if @top == 0 and @depth > 0 { @thaw(edit pool, edit pacer) }

  // Frames beneath the barrier have been idle for a while, and more returns are likely to follow.
  @words.prefetch(@top - prefetch_words)
}

// Pops `count` frames. Whole segments are dropped without a look at the frames in them.
pub fn Stack.unwind(edit self, count: Size, edit pool: SegmentPool, edit pacer: Pacer) {
  require count <= @depth
  proved require @stand_ins == 0
  claim same as Stack.pop_each
  claim @depth == old @depth - count and @handlers.are_cut_from(old @handlers, @depth)
  claim @watermark == if count == 0 { old @watermark } else { watermark_at(@depth, old @watermark) }

  // The frame that gets control is never left where a scan would skip it.
  claim if count > 0 and @depth > 0 { @watermark < @depth }

  if count == 0 { return }
  target = @depth - count
  prove every done in 0..count + 1 { Stack.pop_each.reaches(done) }
  while @frozen_frames() >= max(target, 1) {
    spec done = old @depth - @depth

    decreases @frozen.size
    invariant done == 0 or (@may_run() and @top > 0)
    invariant @stand_ins == 0 and old @depth >= @depth >= target
    invariant @handlers.are_cut_from(old @handlers, @depth)
    invariant identical(self, Stack.pop_each.after(done).self)
      and identical(pool, Stack.pop_each.after(done).pool)
      and pacer == Stack.pop_each.after(done).pacer
    invariant watermark_at(target, @watermark) == watermark_at(target, old @watermark)

    proof returns_through_segment(old self, count, old pool, old pacer, self)
    @thaw(edit pool, edit pacer)
  }

  proof returns_within_segment(old self, count, old pool, old pacer, self, @depth - target)
  @pop_in_segment(@depth - target)
}

// The plain version of `unwind`, which is only for its proof.
internal fn Stack.pop_each(edit self, count: Size, edit pool: SegmentPool, edit pacer: Pacer) {
  require count <= @depth
  proved require @stand_ins == 0

  for _ in 0..count {
    if not @try_to_pop() { @pop(edit pool, edit pacer) }
  }
}

// Whether this is `whole` without `count` frames of its top segment.
spec fn Stack.is_cut_from(self, whole: Stack, count: Int) -> Bool {
  kept = whole.layout.size - count
  0 <= kept <= whole.layout.size
    and @layout == whole.layout[..kept]
    and @top == end_of(whole.layout, kept)
    and @depth == whole.depth - count
    and identical(@words, whole.words)
    and identical(@frozen, whole.frozen)
    and @handlers.are_cut_from(whole.handlers, @depth)
    and @most_frozen == whole.most_frozen
    and @stand_ins == whole.stand_ins
    and @watermark
      == (if count == 0 { whole.watermark } else { watermark_at(@depth, whole.watermark) })
    and @barrier == barrier_at(@watermark, @frozen, @handlers)
}

// Whether this is `whole` without its top segment.
spec fn Stack.is_thawed_from(self, whole: Stack) -> Bool {
  whole.frozen.last() is some(segment)
    and @layout == segment.layout
    and @top == segment.top
    and @depth == segment.total_frames
    and identical(@words, segment.words)
    and identical(@frozen, whole.frozen[..whole.frozen.size - 1])
    and @handlers.are_cut_from(whole.handlers, @depth)
    and @most_frozen == whole.most_frozen
    and @stand_ins == 0
    and @watermark == watermark_at(@depth, whole.watermark)
    and @barrier == barrier_at(@watermark, @frozen, @handlers)
}

// Pops frames that are in the top segment, which may leave that empty.
inline fn Stack.pop_in_segment(edit self, count: Int) {
  proved require count >= 0
  proved require are_ordinary(@layout, count)

  claim @depth == old @depth - count and @watermark == watermark_at(@depth, old @watermark)
  claim if count > 0 or (old self).may_run() { @is_cut_from(old self, count) }

  beneath = @frozen_frames()
  if count > @depth - beneath { panic("the top segment has the top frame") }
  @top = if @depth - count == beneath {
    0
  } else {
    start_of_top_frames(@words[..@top], count, @layout)
  }

  @depth -= count
  @layout = proof_only(@layout[..@layout.size - count])
  @handlers.cut(@depth)
  @watermark = beneath_top_frame(@watermark, @depth)
  @barrier = barrier_at(@watermark, @frozen, @handlers)
}

// Discards the top segment with any frames in it, and gives control to the one beneath.
fn Stack.thaw(edit self, edit pool: SegmentPool, edit pacer: Pacer) {
  proved require @stand_ins == 0
  claim @is_thawed_from(old self)
    and pool.has_retired(old pool, old @words)
    and pacer.has_added_idle(old pacer, -@top)

  FrozenSegment { words, top, total_frames, layout } =
    @frozen.pop() else panic("a frozen frame has a segment")
  pacer.add_idle(-top)
  (@top, @depth, @layout) = (top, total_frames, layout)
  @handlers.cut(@depth)
  @watermark = beneath_top_frame(@watermark, @depth)
  @barrier = barrier_at(@watermark, @frozen, @handlers)
  pool.give_back(replace(edit @words, words))
}

// Where a stack's watermark and its return barrier belong.
//
// Each method that changes the watermark, the frozen segments or the handlers sets the barrier
// itself. No helper method can do that for them, since `Stack`'s claims have to hold whenever one
// is called, and they say where the barrier is. For the same reason, leaving it out fails the
// proof.

part of stacks

// Whether the top frame is above the watermark, if there is one.
pub spec fn Stack.may_run(self) -> Bool { @depth == 0 or @watermark < @depth }

// Where a watermark belongs once control is in the top frame of a stack of this depth.
pub spec fn watermark_at(depth: Int, watermark: Int) -> Int {
  if watermark < depth { watermark } else if depth > 0 { depth - 1 } else { 0 }
}

// The code that's proved to put it there.
inline fn beneath_top_frame(watermark: Size, depth: Int) -> Size {
  min(watermark, max(depth - 1, 0))
}

// The highest of the watermark, the bottom of the top segment and the bottom of the newest
// handler's frame, so that one comparison watches all three.
inline fn barrier_at(watermark: Size, frozen: [FrozenSegment], handlers: Handlers) -> Size {
  barrier = max(watermark, frames_under(frozen, frozen.size))
  if handlers.is_in_use() { max(barrier, handlers.reach() - 1) } else { barrier }
}

// Moves the watermark beneath the top frame, so that the frame may run.
pub fn Stack.activate(edit self) {
  claim @depth == old @depth and @watermark == watermark_at(@depth, old @watermark)

  @lower_watermark(beneath_top_frame(@watermark, @depth))
}

// Makes the next scan look at every frame.
pub fn Stack.forget_watermark(edit self) { @lower_watermark(0) }

inline fn Stack.lower_watermark(edit self, limit: Size) {
  @watermark = min(@watermark, limit)
  @barrier = barrier_at(@watermark, @frozen, @handlers)
}

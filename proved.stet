// Laws that take several calls to state. This file is only here for its proofs.

import ./core/segments { SegmentPool }
import ./core/stacks { Stack, watermark_at }

// Unwinding many frames at once moves the watermark just as single returns would.
pub fn unwind_beside_returns(
  edit unwound: Stack,
  edit returned: Stack,
  count: Size,
  edit pool: SegmentPool,
) {
  require unwound.depth == returned.depth, unwound.watermark == returned.watermark
  require count <= unwound.depth
  claim unwound.depth == (old unwound).depth - count
  claim unwound.depth == returned.depth and unwound.watermark == returned.watermark

  for done in 0..count {
    invariant if done == 0 { returned.watermark == unwound.watermark }
    invariant if done > 0 {
      returned.watermark == watermark_at(returned.depth, unwound.watermark)
    }

    // A return tries the quick path first, as StackTable.pop does.
    if not returned.try_to_pop() { returned.pop(edit pool) }
  }

  unwound.unwind(count, edit pool)
}

// Laws that take several calls to state. This file is only here for its proofs.

import ./watermarks { Catch, NoHandler, Runtime }

// Unwinding leaves the whole runtime, and so every watermark, just as `count` calls of `pop_frame`
// would. On `Runtime.unwind` itself, this claim would make callers' proofs meet its `require`.
pub fn unwinding_law(edit runtime: Runtime, count: Size) {
  require count <= runtime.depth()
  claim same as Runtime.pop_frames

  unwind(edit runtime, count)
}

fn unwind(edit runtime: Runtime, count: Size) {
  require count <= runtime.depth()
  claim same as Runtime.pop_from_stacks

  runtime.unwind(count)
}

// A throw leaves the whole runtime just as single returns would, as many as its answer says, when
// they're followed by the removal of one handler.
pub fn throwing_law(edit runtime: Runtime) -> Catch fails NoHandler {
  claim same as Runtime.throw_by_returns

  throw(edit runtime)
}

fn throw(edit runtime: Runtime) -> Catch fails NoHandler {
  claim same as Runtime.throw_from_stacks

  runtime.throw()
}

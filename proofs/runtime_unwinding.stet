// Carries the unwinding law from the table of stacks to the runtime and to throws, for proved.stet.

part of watermarks

// The plain version of `Runtime.unwind`.
internal fn Runtime.pop_frames(edit self, count: Size) {
  require count <= @depth()

  for _ in 0..count { @pop_frame() }
}

// The same, with the loop of `StackTable.pop_each`.
internal fn Runtime.pop_from_stacks(edit self, count: Size) {
  require count <= @depth()
  claim same as Runtime.pop_frames

  for done in 0..count {
    invariant identical(self, Runtime.pop_frames.after(done).self)

    @stacks.pop(edit @heap)
  }
}

// The plain version of `Runtime.throw`.
internal fn Runtime.throw_by_returns(edit self) -> Catch fails NoHandler {
  frames_removed = @stacks.frames_above_handler(@heap) else fail NoHandler {}
  if frames_removed > @depth() { panic("a handler's frame is active") }
  @pop_frames(frames_removed)
  word = @stacks.remove_handler()
  Catch { handler: @decode(word), frames_removed }
}

// The same, with the real `unwind`.
internal fn Runtime.throw_from_stacks(edit self) -> Catch fails NoHandler {
  claim same as Runtime.throw_by_returns

  frames_removed = @stacks.frames_above_handler(@heap) else fail NoHandler {}
  if frames_removed > @depth() { panic("a handler's frame is active") }
  @unwind_from_stacks(frames_removed)
  word = @stacks.remove_handler()
  Catch { handler: @decode(word), frames_removed }
}

fn Runtime.unwind_from_stacks(edit self, count: Size) {
  require count <= @depth()
  claim same as Runtime.pop_from_stacks

  @unwind(count)
}

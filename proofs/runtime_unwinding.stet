// Carries the unwinding law from the table of stacks to the runtime, for proved.stet.

part of watermarks

// The plain version of `Runtime.unwind`.
internal fn Runtime.pop_frames(edit self, count: Size) {
  require count <= @depth()

  for _ in 0..count { @pop_frame() }
}

// The same, with the loop of `StackTable.pop_each`.
internal fn Runtime.pop_from_stacks(edit self, count: Size) {
  require count <= @depth()
  claim same as Runtime.pop_frames

  for done in 0..count {
    invariant identical(self, Runtime.pop_frames.after(done).self)

    @stacks.pop(edit @heap)
  }
}

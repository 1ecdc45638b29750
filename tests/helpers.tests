// What several files of tests share. The scripts' helpers are in test/support.

import watermarks { Ref, Runtime, Stats }

pub fn scanned_and_skipped(stats: Stats) -> (Int, Int) {
  (stats.frames_scanned, stats.frames_skipped)
}

// Resumes a generator with the slot 20, which calls a frame with the slot 21, which resumes a
// generator with the slot 30. Returns the two generators, outermost first.
pub fn nest_generators(edit runtime: Runtime) -> (Ref, Ref) {
  outer = runtime.spawn(1, [:number(20)])
  runtime.resume(outer)
  runtime.push_frame(1, [:number(21)])
  inner = runtime.spawn(1, [:number(30)])
  runtime.resume(inner)
  (outer, inner)
}

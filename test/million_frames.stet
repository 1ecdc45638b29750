// Checks the statistics and the survivors at the size that SPEC.md speaks of.

import watermarks { Runtime, Stats }

const million = 1_000_000

fn main() {
  deep_recursion()
  deep_generator()
  nested_generators()
}

fn deep_recursion() {
  var runtime = Runtime.new()
  descend(edit runtime)
  verify_frames(settle(edit runtime), 1, million - 1)

  runtime.unwind(400_000)
  verify_frames(runtime.collect_young(), 1, 599_999)
  verify("objects freed", runtime.collect_full().objects_freed, 400_000)
  for level in reverse 0..600_000 {
    verify_frames(runtime.collect_young(), 1, level)
    :object(box) = runtime.slot(0) else panic("a frame has lost its box")
    if runtime.field(box, 0) != :number(level) { panic("a box has lost its number") }
    runtime.pop_frame()
  }
}

fn deep_generator() {
  var runtime = Runtime.new()
  generator = runtime.spawn(0)
  runtime.set_global(:object(generator))
  runtime.resume(generator)
  descend(edit runtime)
  runtime.pause()
  verify_frames(settle(edit runtime), 0, million + 1)

  runtime.set_global(:nil)
  stats = runtime.collect_full()
  verify_frames(stats, 0, 0)
  verify("frames freed", stats.frames_freed, million + 1)
  verify("objects kept", stats.objects_kept, 0)
}

fn nested_generators() {
  var runtime = Runtime.new()
  for _ in 0..million {
    generator = runtime.spawn(0)
    runtime.resume(generator)
    runtime.collect_if_due()
  }

  verify_frames(settle(edit runtime), 1, million - 1)
  runtime.unwind(million)
  verify("objects freed", runtime.collect_full().objects_freed, million)
}

fn descend(edit runtime: Runtime) {
  for level in 0..million {
    box = runtime.allocate(1, [:number(level)])
    runtime.push_frame(1, [:object(box)])
    runtime.collect_if_due()
  }
}

// Lets every object grow old, and then collects once more.
fn settle(edit runtime: Runtime) -> Stats {
  runtime.collect_young()
  runtime.collect_young()
  runtime.collect_young()
}

fn verify_frames(stats: Stats, scanned: Int, skipped: Int) {
  verify("frames scanned", stats.frames_scanned, scanned)
  verify("frames skipped", stats.frames_skipped, skipped)
}

data Mismatch { what: Text, found: Int, expected: Int }

fn verify(what: Str, found: Int, expected: Int) {
  if found != expected { fail Mismatch { what, found, expected } }
}

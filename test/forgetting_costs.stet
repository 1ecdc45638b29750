// Checks that finished generators don't cost `forget_watermarks` time again on every call.

import watermarks { Runtime }

const million = 1_000_000

data TooSlow { is_paced: Bool, time: Duration }

fn main() {
  for is_paced in [false, true] { after_nested_generators(is_paced) }
}

fn after_nested_generators(is_paced: Bool) {
  var runtime = Runtime.new()
  runtime.push_frame(1)
  for _ in 0..million {
    generator = runtime.spawn(40)
    runtime.resume(generator)
    if is_paced { runtime.collect_if_due() }
  }

  runtime.unwind(million)
  for _ in 0..2 { runtime.collect_young() }
  scan_one_frame(edit runtime)

  // The quickest batch is the one that was least disturbed.
  var time = forever
  for _ in 0..3 {
    start = Clock.monotonic()
    for _ in 0..100 { scan_one_frame(edit runtime) }
    time = min(time, Clock.monotonic() - start)
  }

  if time >= 10ms { fail TooSlow { is_paced, time } }
}

fn scan_one_frame(edit runtime: Runtime) {
  runtime.forget_watermarks()
  stats = runtime.collect_young()
  if (stats.frames_scanned, stats.frames_skipped) != (1, 0) { panic("there's one frame to scan") }
}

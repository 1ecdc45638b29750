// Checks the time that collections take, which their statistics don't show.

import watermarks { Runtime }

const burst_size = 300_000

// Visiting a burst takes thousands of times as long as a collection should, so this leaves room
// for a busy machine.
const allowed_ratio = 20

fn main() {
  var small = after_burst(1), large = after_burst(burst_size)
  verify("a full collection", time_full(edit small), time_full(edit large))
}

fn after_burst(size: Size) -> Runtime {
  var runtime = Runtime.new()
  for _ in 0..size {
    generator = runtime.spawn(0)
    runtime.resume(generator)
    runtime.push_frame(0)
    runtime.pause()
  }

  runtime.collect_full()
  runtime
}

fn time_full(edit runtime: Runtime) -> Duration {
  best_time(() => { runtime.collect_full() })
}

// Times batches of a hundred runs. The quickest is the one that was least disturbed.
fn best_time(run: fn()) -> Duration {
  var best = forever
  for _ in 0..20 {
    start = Clock.monotonic()
    for _ in 0..100 { run() }
    best = min(best, Clock.monotonic() - start)
  }

  best
}

data TooSlow { what: Text, small: Duration, large: Duration }

fn verify(what: Str, small: Duration, large: Duration) {
  if large > small * allowed_ratio { fail TooSlow { what, small, large } }
}

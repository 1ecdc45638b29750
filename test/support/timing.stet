// Times the same work beside a little of something and beside a lot, to show that it takes no time
// for that thing.

// Visiting all of it takes hundreds or thousands of times as long as the work should, so this
// leaves room for a busy machine.
const allowed_ratio = 20

pub data TooSlow { what: Text, time: Duration, allowed: Duration }

pub fn verify_no_slower(what: Str, small: Duration, large: Duration) {
  allowed = small * allowed_ratio
  if large > allowed { fail TooSlow { what, time: large, allowed } }
}

// Runs batches that each give their time. The quickest is the one that was least disturbed.
pub fn best_time<E>(batches: Int, run_batch: fn() -> Duration fails E) -> Duration {
  var best = forever
  for _ in 0..batches { best = min(best, run_batch()) }
  best
}

pub fn time_rounds<E>(rounds: Int, run_round: fn(Int) fails E) -> Duration {
  start = Clock.monotonic()
  for round in 0..rounds { run_round(round) }
  Clock.monotonic() - start
}

// Checks that reading and writing at a place take no time for the frames and generators beneath it.

import watermarks { Options, Runtime, Value }

const million = 1_000_000
const place = 3

// Visiting all that's beneath takes thousands of times as long as a round should, so this leaves
// room for a busy machine.
const allowed_ratio = 20

// Guests are generators that all share one huge segment. Wide frames are few, and have many slots.
type Base = frames | one_segment | a_segment_each | wide_frames | nested_generators | guests
type Work = number | young_object

data TooSlow { base: Base, work: Work, small: Duration, large: Duration }

fn main() {
  for base in Base.all {
    var shallow = built(base, 10), deep = built(base, million)
    for work in Work.all {
      small = best_time(edit shallow, work)
      large = best_time(edit deep, work)
      if large > small * allowed_ratio { fail TooSlow { base, work, small, large } }
    }
  }
}

fn built(base: Base, size: Size) -> Runtime {
  var runtime = Runtime.new(match base {
    :one_segment | :guests => Options { segment_words: 4 * million }
    :a_segment_each => Options { segment_words: 1 }
    else => Options {}
  })

  match base {
    :frames | :one_segment | :a_segment_each => for _ in 0..size { runtime.push_frame(1) }
    :wide_frames => for _ in 0..=place { runtime.push_frame(size) }
    :nested_generators | :guests => for _ in 0..size {
      generator = runtime.spawn(1)
      runtime.resume(generator)
    }
  }

  // A collection would give the guests stacks of their own.
  if base is not :guests { runtime.collect_full() }
  runtime
}

// Times 100,000 rounds in batches. The quickest is the one that was least disturbed.
fn best_time(edit runtime: Runtime, work: Work) -> Duration {
  var best = forever
  for _ in 0..20 {
    start = Clock.monotonic()
    for round in 0..5000 { run_round(edit runtime, work, round) }
    best = min(best, Clock.monotonic() - start)
  }

  best
}

fn run_round(edit runtime: Runtime, work: Work, round: Int) {
  value: Value = if work is :number { :number(round) } else { :object(runtime.allocate(0)) }
  runtime.set_frame_slot(place, 0, value)
  if runtime.frame_slot(place, 0) != value { panic("a write has been lost") }
}

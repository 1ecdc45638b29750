// Checks that listing a generator's frames takes no time for the frames beneath them.

import watermarks { Options, Runtime }

const million = 1_000_000

// Visiting all that's beneath takes thousands of times as long as a listing should, so this leaves
// room for a busy machine.
const allowed_ratio = 20

data TooSlow { small: Duration, large: Duration }

fn main() {
  small = time_above(10)
  large = time_above(million)
  if large > small * allowed_ratio { fail TooSlow { small, large } }
}

// Times a thousand listings of each of two generators, in batches. The quickest is the one that was
// least disturbed.
fn time_above(size: Size) -> Duration {
  var runtime = Runtime.new(Options { segment_words: 16_777_216 }), best = forever
  for _ in 0..size { runtime.push_frame(1) }
  outer = runtime.spawn(1, [:number(20)])
  inner = runtime.spawn(1, [:number(30)])
  runtime.resume(outer)
  runtime.push_frame(1, [:number(21)])
  runtime.resume(inner)

  for _ in 0..10 {
    start = Clock.monotonic()
    for _ in 0..100 {
      if runtime.generator_frames(outer) != [[:number(20)], [:number(21)]] { wrong_listing() }
      if runtime.generator_frames(inner) != [[:number(30)]] { wrong_listing() }
    }

    best = min(best, Clock.monotonic() - start)
  }

  best
}

fn wrong_listing() -> never { panic("a listing has the wrong frames") }

// Checks that listing a generator's frames takes no time for the frames beneath them.

import watermarks { Options, Ref, Runtime }

const million = 1_000_000

// Visiting all that's beneath takes thousands of times as long as a listing should, so this leaves
// room for a busy machine.
const allowed_ratio = 20

// What lies beneath the two generators that are listed. Guests share their resumer's stack.
type Base = frames | handlers | deep_guest | deep_generator | guests | nested_generators

// The outer generator calls a frame that resumes the inner one. This is what happens after that.
type Sequel = nothing | inner_pauses | both_pause | inner_resumes_another

data History { segment_words: Int, base: Base, has_stack: [Bool; 2], sequel: Sequel }

data TooSlow { history: History, small: Duration, large: Duration }

fn main() {
  for segment_words in [4096, 16_777_216] {
    for base in Base.all {
      shallow = built(segment_words, base, 10)
      deep = built(segment_words, base, million)
      for has_stack in [[false, false], [false, true], [true, false], [true, true]] {
        for sequel in Sequel.all {
          history = History { segment_words, base, has_stack, sequel }
          small = best_time(copy shallow, history)
          large = best_time(copy deep, history)
          if large > small * allowed_ratio { fail TooSlow { history, small, large } }
        }
      }
    }
  }
}

fn built(segment_words: Int, base: Base, size: Size) -> Runtime {
  var runtime = Runtime.new(Options { segment_words })
  if base is :deep_guest | :deep_generator { start(edit runtime, 0, base is :deep_generator) }
  for _ in 0..size {
    if base is :guests | :nested_generators {
      start(edit runtime, 0, false)
    } else {
      runtime.push_frame(1)
    }

    if base is :handlers { runtime.add_handler(:nil) }
  }

  // A collection gives the guests stacks of their own.
  if base is :nested_generators { runtime.collect_full() }
  runtime
}

// Resumes a new generator with one slot. Adding a handler gives it a stack of its own.
fn start(edit runtime: Runtime, number: u8, has_stack: Bool) -> ignorable Ref {
  generator = runtime.spawn(1, [:number(number)])
  runtime.resume(generator) catch _ { panic("a new generator is paused") }
  if has_stack { runtime.add_handler(:nil) }
  generator
}

// Times a thousand listings of each generator, in batches. The quickest is the one that was least
// disturbed.
fn best_time(take runtime: Runtime, history: History) -> Duration {
  outer = start(edit runtime, 20, history.has_stack[0])
  runtime.push_frame(1, [:number(21)])
  inner = start(edit runtime, 30, history.has_stack[1])
  match history.sequel {
    :nothing => {}
    :inner_pauses => runtime.pause()
    :both_pause => for _ in 0..2 { runtime.pause() }
    :inner_resumes_another => start(edit runtime, 40, false)
  }

  var best = forever
  for _ in 0..10 {
    began = Clock.monotonic()
    for _ in 0..100 {
      if runtime.generator_frames(outer) != [[:number(20)], [:number(21)]] { wrong_listing() }
      if runtime.generator_frames(inner) != [[:number(30)]] { wrong_listing() }
    }

    best = min(best, Clock.monotonic() - began)
  }

  best
}

fn wrong_listing() -> never { panic("a listing has the wrong frames") }

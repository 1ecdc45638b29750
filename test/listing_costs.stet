// Checks that listing a generator's frames takes no time for the frames beneath them.

import watermarks { Ref, Runtime }
import ./support/bases { Base, built, huge_segment }
import ./support/timing { best_time, time_rounds, verify_no_slower }

const million = 1_000_000

// What lies beneath the two generators that are listed. Each is tried with two sizes of segment.
const all_bases: List<Base> = [
  Base { shape: :frames },
  Base { shape: :frames, has_handlers: true },
  Base { shape: :frames_in_guest },
  Base { shape: :frames_in_generator },
  Base { shape: :guests },
  Base { shape: :nested_generators },
]

// The outer generator calls a frame that resumes the inner one. This is what happens after that.
type Sequel = nothing | inner_pauses | both_pause | inner_resumes_another

data History { base: Base, has_stack: [Bool; 2], sequel: Sequel }

fn main() {
  for segment_words in [4096, huge_segment] {
    for base in all_bases { compare(Base { ..base, segment_words }) }
  }
}

fn compare(base: Base) {
  shallow = built(base, 10)
  deep = built(base, million)
  for has_stack in [[false, false], [false, true], [true, false], [true, true]] {
    for sequel in Sequel.all {
      history = History { base, has_stack, sequel }
      small = time_listings(copy shallow, history)
      large = time_listings(copy deep, history)
      verify_no_slower("{history}", small, large)
    }
  }
}

// Resumes a new generator with one slot. Adding a handler gives it a stack of its own.
fn start(edit runtime: Runtime, number: u8, has_stack: Bool) -> ignorable Ref {
  generator = runtime.spawn(1, [:number(number)])
  runtime.resume(generator) catch _ { panic("a new generator is paused") }
  if has_stack { runtime.add_handler(:nil) }
  generator
}

fn time_listings(take runtime: Runtime, history: History) -> Duration {
  outer = start(edit runtime, 20, history.has_stack[0])
  runtime.push_frame(1, [:number(21)])
  inner = start(edit runtime, 30, history.has_stack[1])
  match history.sequel {
    :nothing => {}
    :inner_pauses => runtime.pause()
    :both_pause => for _ in 0..2 { runtime.pause() }
    :inner_resumes_another => start(edit runtime, 40, false)
  }

  best_time(10, () => time_rounds(100, _ => {
    if runtime.generator_frames(outer) != [[:number(20)], [:number(21)]] { wrong_listing() }
    if runtime.generator_frames(inner) != [[:number(30)]] { wrong_listing() }
  }))
}

fn wrong_listing() -> never { panic("a listing has the wrong frames") }

// Checks that exceptions take no time for the frames, handlers and generators beneath those that
// they remove or list.

import watermarks { Options, Runtime }

const million = 1_000_000

// Visiting all that's beneath takes thousands of times as long as a round should, so this leaves
// room for a busy machine.
const allowed_ratio = 20

// What the rounds run on top of. Guests are generators that all share one huge segment.
type Base = frames | nested_generators | guests | deep_generator | crowded_frame
type Work = catching | failed_throw | cancelling | backtrace

data TooSlow { base: Base, work: Work, small: Duration, large: Duration }

fn main() {
  for base in Base.all {
    compare(base, false, [:failed_throw])

    // The backtrace comes first, while there are still guests to list.
    compare(base, true, [:backtrace, :catching, :cancelling])
  }
}

fn compare(base: Base, has_handlers: Bool, works: [Work]) {
  var shallow = built(base, 10, has_handlers), deep = built(base, million, has_handlers)
  for work in works {
    small = best_time(edit shallow, work)
    large = best_time(edit deep, work)
    if large > small * allowed_ratio { fail TooSlow { base, work, small, large } }
  }
}

fn built(base: Base, size: Size, has_handlers: Bool) -> Runtime {
  var runtime =
    Runtime.new(if base is :guests { Options { segment_words: 4 * million } } else { Options {} })
  runtime.push_frame(if base is :crowded_frame { size } else { 0 })
  if base is :deep_generator { start_generator(edit runtime) }
  for _ in 0..size {
    if base is :frames | :deep_generator { runtime.push_frame(1) }
    if base is :nested_generators | :guests { start_generator(edit runtime) }

    // A handler or a collection would give the guests stacks of their own.
    if has_handlers and base is not :guests {
      box = runtime.allocate(1)
      runtime.add_handler(:object(box))
    }
  }

  // The running frame is always scanned and listed, so the crowded one is buried.
  if base is :crowded_frame {
    for _ in 0..5 { runtime.push_frame(0) }
  }

  if base is not :guests { runtime.collect_full() }
  runtime
}

fn start_generator(edit runtime: Runtime) {
  generator = runtime.spawn(0)
  runtime.resume(generator)
}

// Times 100,000 rounds in batches. The quickest is the one that was least disturbed.
fn best_time(edit runtime: Runtime, work: Work) -> Duration {
  var best = forever
  for _ in 0..20 {
    start = Clock.monotonic()
    for _ in 0..5000 { run_round(edit runtime, work) }
    best = min(best, Clock.monotonic() - start)
  }

  best
}

fn run_round(edit runtime: Runtime, work: Work) {
  match work {
    :catching => {
      runtime.add_handler(:number(1))
      for _ in 0..3 { runtime.push_frame(1) }
      if runtime.backtrace(5).size != 5 { panic("a backtrace is short") }
      if runtime.throw().frames_removed != 3 { panic("a throw has missed its handler") }
      runtime.collect_young()
    }
    :failed_throw => {
      _ = runtime.throw() catch _ { return }
      panic("a throw has found a handler")
    }
    :cancelling => {
      generator = runtime.spawn(0)
      runtime.resume(generator)
      runtime.add_handler(:nil)
      runtime.pause()
      if runtime.cancel(generator) is :finished { panic("a cancel has missed its handler") }
      runtime.pause()
      if runtime.cancel(generator) is not :finished { panic("a cancel has left its generator") }
    }
    :backtrace => if runtime.backtrace(5).size != 5 { panic("a backtrace is short") }
  }
}

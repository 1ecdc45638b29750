// Checks that exceptions take no time for the frames, handlers and generators beneath those that
// they remove or list.

import watermarks { Runtime }
import ./support/bases { Base, huge_segment, settled }
import ./support/timing { best_time, time_rounds, verify_no_slower }

const million = 1_000_000

const all_bases: List<Base> = [
  Base { shape: :frames },
  Base { shape: :nested_generators },
  Base { shape: :guests, segment_words: huge_segment },
  Base { shape: :frames_in_generator },
  Base { shape: :crowded_frame },
]

type Work = catching | failed_throw | cancelling | backtrace

fn main() {
  for base in all_bases {
    compare(base, [:failed_throw])

    // The backtrace comes first, while there are still guests to list.
    compare(Base { ..base, has_handlers: true }, [:backtrace, :catching, :cancelling])
  }
}

fn compare(base: Base, works: [Work]) {
  var shallow = settled(base, 10), deep = settled(base, million)
  for work in works {
    small = time_work(edit shallow, work)
    large = time_work(edit deep, work)
    verify_no_slower("{work} above {base}", small, large)
  }
}

fn time_work(edit runtime: Runtime, work: Work) -> Duration {
  best_time(20, () => time_rounds(5000, _ => run_round(edit runtime, work)))
}

fn run_round(edit runtime: Runtime, work: Work) {
  match work {
    :catching => {
      runtime.add_handler(:number(1))
      for _ in 0..3 { runtime.push_frame(1) }
      if runtime.backtrace(5).size != 5 { panic("a backtrace is short") }
      if runtime.throw().frames_removed != 3 { panic("a throw has missed its handler") }
      runtime.collect_young()
    }
    :failed_throw => {
      _ = runtime.throw() catch _ { return }
      panic("a throw has found a handler")
    }
    :cancelling => {
      generator = runtime.spawn(0)
      runtime.resume(generator)
      runtime.add_handler(:nil)
      runtime.pause()
      if runtime.cancel(generator) is :finished { panic("a cancel has missed its handler") }
      runtime.pause()
      if runtime.cancel(generator) is not :finished { panic("a cancel has left its generator") }
    }
    :backtrace => if runtime.backtrace(5).size != 5 { panic("a backtrace is short") }
  }
}

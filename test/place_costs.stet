// Checks that reading and writing at a place take no time for the frames and generators beneath it.

import watermarks { Runtime, Value }
import ./support/bases { Base, huge_segment, settled }
import ./support/timing { best_time, time_rounds, verify_no_slower }

const million = 1_000_000
const place = 3

const all_bases: List<Base> = [
  Base { shape: :frames },
  Base { shape: :frames, segment_words: huge_segment },
  Base { shape: :frames, segment_words: 1 },
  Base { shape: :wide_frames },
  Base { shape: :nested_generators },
  Base { shape: :guests, segment_words: huge_segment },
]

type Work = number | young_object

fn main() {
  for base in all_bases {
    var shallow = settled(base, 10), deep = settled(base, million)
    for work in Work.all {
      small = time_work(edit shallow, work)
      large = time_work(edit deep, work)
      verify_no_slower("{work} above {base}", small, large)
    }
  }
}

fn time_work(edit runtime: Runtime, work: Work) -> Duration {
  best_time(20, () => time_rounds(5000, round => run_round(edit runtime, work, round)))
}

fn run_round(edit runtime: Runtime, work: Work, round: Int) {
  value: Value = if work is :number { :number(round) } else { :object(runtime.allocate(0)) }
  runtime.set_frame_slot(place, 0, value)
  if runtime.frame_slot(place, 0) != value { panic("a write has been lost") }
}

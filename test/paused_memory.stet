// Checks that a generator gives back the memory of calls that have returned. Pacing only counts the
// frames that it still has, so any more would pile up unseen.

import tasks
import watermarks { Options, Runtime }

const generators = 500

// This allows for one generator's calls, and a few KB for each of the others.
const memory_limit = 5_000_000

fn main() {
  tasks.isolated(limits: tasks.Limits { memory: memory_limit }, () => {
    var runtime = Runtime.new(Options { segment_words: 16 })
    for _ in 0..generators {
      generator = runtime.spawn(0)
      runtime.resume(generator)
      for _ in 0..2500 { runtime.push_frame(3) }
      runtime.unwind(2500)
      runtime.pause()
    }
  })
}

// Checks that a generator gives back the memory of calls that have returned, and of their handlers.
// Pacing only counts the frames that it still has, so any more would pile up unseen.

import tasks
import watermarks { Options, Runtime }

const generators = 500
const words_of_calls = 10_000

// This allows for one generator's calls, and a few KB for each of the others.
const memory_limit = 5_000_000

// A generator that doesn't pause loses control by resuming the next one.
type Ending = unwind_and_pause | return_and_pause | unwind_and_wait

data History { segment_words: Int, slots: Size, ending: Ending, has_handlers: Bool }

fn main() {
  for segment_words in [1, 16, 4096, 1 << 20] {
    for slots in [0, 3, words_of_calls - 1] {
      for ending in Ending.all {
        for has_handlers in [false, true] {
          verify(History { segment_words, slots, ending, has_handlers })
        }
      }
    }
  }
}

fn verify(history: History) {
  tasks.isolated(limits: tasks.Limits { memory: memory_limit }, () => repeat(history)) catch e {
    Log.line("after {history}:")
    fail e
  }
}

fn repeat(history: History) {
  var runtime = Runtime.new(Options { segment_words: history.segment_words })
  calls = words_of_calls / (history.slots + 1)
  for _ in 0..generators {
    // This is too many slots to pack, so the generator has a stack of its own.
    generator = runtime.spawn(32)
    runtime.resume(generator)
    for _ in 0..calls {
      runtime.push_frame(history.slots)
      if history.has_handlers { runtime.add_handler(:nil) }
    }

    if history.ending is :return_and_pause {
      for _ in 0..calls { runtime.pop_frame() }
    } else {
      runtime.unwind(calls)
    }

    if history.ending is not :unwind_and_wait { runtime.pause() }
  }
}

// Checks that a single full collection really gives back the memory of both generations and of
// handlers, which the sizes of lists don't show.

import tasks
import watermarks { Runtime }

const burst_fields = 1_000_000
const burst_handlers = 500_000

// Each burst takes 8 MB in each generation and 8 MB in handlers, so forty would pass this if any of
// those kept its room.
const memory_limit = 100_000_000

fn main() {
  tasks.isolated(limits: tasks.Limits { memory: memory_limit }, () => {
    var runtimes = List<Runtime>()
    for _ in 0..40 { runtimes.push(after_burst()) }
    if runtimes.any(runtime => not runtime.objects().is_empty()) { panic("a burst has survived") }
  })
}

fn after_burst() -> Runtime {
  var runtime = Runtime.new()
  burst = runtime.allocate(burst_fields)
  runtime.set_global(:object(burst))
  runtime.push_frame(0)
  for _ in 0..burst_handlers { runtime.add_handler(:object(burst)) }
  runtime.collect_full()
  runtime.set_global(:nil)
  runtime.pop_frame()
  runtime.collect_full()
  runtime
}

// Checks the time that collections take, which their statistics don't show. A young one mustn't pay
// for what's old and idle, and none may pay for what has been freed.

import watermarks { Runtime }
import ./support/timing { best_time, time_rounds, verify_no_slower }

const burst_size = 300_000

type Burst = frames | objects | packed_generators | deep_generators | nested_generators
type Collection = young | young_without_watermarks | full

fn main() {
  for burst in Burst.all {
    var small = holding(burst, 1), large = holding(burst, burst_size)
    compare(burst, :young, edit small, edit large)

    free_burst(edit small)
    free_burst(edit large)
    for collection in Collection.all { compare(burst, collection, edit small, edit large) }
  }
}

fn holding(burst: Burst, size: Size) -> Runtime {
  var runtime = Runtime.new()
  holder = runtime.allocate(size)
  runtime.set_global(:object(holder))
  for index in 0..size {
    object = if burst is :frames | :objects { runtime.allocate(1) } else { runtime.spawn(1) }
    runtime.set_field(holder, index, :object(object))
    match burst {
      :objects | :packed_generators => {}
      :frames => runtime.push_frame(1, [:object(object)])
      :nested_generators => runtime.resume(object)
      :deep_generators => {
        runtime.resume(object)
        runtime.push_frame(1)
        runtime.pause()
      }
    }
  }

  runtime.collect_full()
  runtime
}

// Keeps only a generator with a stack, which is made last so that it lies beyond all that's freed.
fn free_burst(edit runtime: Runtime) {
  survivor = runtime.spawn(32)
  runtime.set_global(:object(survivor))
  runtime.unwind(runtime.depth())
  runtime.collect_full()
}

fn compare(burst: Burst, collection: Collection, edit small: Runtime, edit large: Runtime) {
  small_time = time_collections(edit small, collection)
  large_time = time_collections(edit large, collection)
  verify_no_slower("{collection} after {burst}", small_time, large_time)
}

fn time_collections(edit runtime: Runtime, collection: Collection) -> Duration {
  best_time(20, () => time_rounds(100, _ => {
    if collection is :young_without_watermarks { runtime.forget_watermarks() }
    if collection is :full { runtime.collect_full() } else { runtime.collect_young() }
  }))
}

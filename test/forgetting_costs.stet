// Checks that finished generators don't cost `forget_watermarks` time again on every call.

import watermarks { Options, Runtime }
import ./support/timing { TooSlow, best_time, time_rounds, verify_no_slower }

const million = 1_000_000
const burst_size = 100_000

// Generators of 3 slots are packed, and those of 40 have stacks. One that's abandoned is freed
// without having finished.
type Ending = returns | is_cancelled | is_abandoned
type Age = young | old_when_it_ends | old_afterward
type Interlude = nothing | young_collection | full_collection

data History { slots: Size, ending: Ending, age: Age, interlude: Interlude }

fn main() {
  for is_paced in [false, true] { after_nested_generators(is_paced) }

  for slots in [3, 40] {
    for ending in Ending.all {
      for age in Age.all {
        for interlude in Interlude.all { compare(History { slots, ending, age, interlude }) }
      }
    }
  }
}

fn after_nested_generators(is_paced: Bool) {
  var runtime = Runtime.new()
  runtime.push_frame(1)
  for _ in 0..million {
    generator = runtime.spawn(40)
    runtime.resume(generator)
    if is_paced { runtime.collect_if_due() }
  }

  runtime.unwind(million)
  for _ in 0..2 { runtime.collect_young() }
  scan_one_frame(edit runtime)

  time = best_time(3, () => time_rounds(100, _ => scan_one_frame(edit runtime)))
  allowed = 10ms
  if time >= allowed {
    fail TooSlow { what: "nested generators, paced: {is_paced}", time, allowed }
  }
}

fn scan_one_frame(edit runtime: Runtime) {
  runtime.forget_watermarks()
  stats = runtime.collect_young()
  if (stats.frames_scanned, stats.frames_skipped) != (1, 0) { panic("there's one frame to scan") }
}

fn compare(history: History) {
  small = time_forgetting(after(history, 10), history.interlude)
  large = time_forgetting(after(history, burst_size), history.interlude)

  // A batch may take less than one tick of the clock.
  verify_no_slower("{history}", max(small, 1us), large)
}

// A table keeps the generators that finish. The last one never does, and lies beyond the others.
fn after(history: History, size: Size) -> Runtime {
  var runtime = Runtime.new(Options { tenure_age: 32 })
  generators = runtime.allocate(size + 1)
  runtime.set_global(:object(generators))
  for index in 0..=size {
    generator = runtime.spawn(history.slots)
    runtime.set_field(generators, index, :object(generator))
  }

  if history.age is :old_when_it_ends { runtime.collect_full() }
  runtime.forget_watermarks()
  for index in 0..size { end_generator(edit runtime, index, history.ending) }
  if history.age is :old_afterward { runtime.collect_full() }

  if history.ending is :is_abandoned {
    if history.age is :young { runtime.collect_young() } else { runtime.collect_full() }
  }

  runtime
}

fn end_generator(edit runtime: Runtime, index: Int, ending: Ending) {
  :object(generators) = runtime.global() else panic("the global is the table")
  :object(generator) = runtime.field(generators, index) else panic("the table has generators")
  match ending {
    :returns => {
      runtime.resume(generator)
      runtime.pop_frame()
    }
    :is_cancelled => _ = runtime.cancel(generator)
    :is_abandoned => runtime.set_field(generators, index, :nil)
  }
}

// Times batches of a hundred calls, but not the collections between the batches.
fn time_forgetting(take runtime: Runtime, interlude: Interlude) -> Duration {
  best_time(10, () => {
    time = time_rounds(100, _ => runtime.forget_watermarks())
    match interlude {
      :nothing => {}
      :young_collection => runtime.collect_young()
      :full_collection => runtime.collect_full()
    }

    time
  })
}

// Times young collections over a million frames, with and without watermarks, and then the
// operations that a program does between collections.

import watermarks { Runtime }

const million = 1_000_000

fn main() {
  Console.print("A young collection over a million frames, after 100 allocations:")
  time_collections("one stack", deep_stack())
  time_collections("100,000 paused generators", paused_generators(100_000))
  time_collections("1,000,000 paused generators", paused_generators(million))

  Console.print("\nWhole workloads, including their collections:")
  time_each("call and return", 50 * million, call_and_return)
  time_each("resume and pause", 20 * million, resume_and_pause)
  time_each("allocate a short-lived pair", 50 * million, allocate_pairs)
  time_each("spawn and abandon a generator", 10 * million, abandon_generators)
  time_each("a level of deep recursion", million, depth => recurse(depth, true))
  time_each("the same without watermarks", million, depth => recurse(depth, false))
}

fn time_collections(name: Str, take runtime: Runtime) {
  runtime.collect_full()
  skipping = mean_collection_ns(edit runtime, 100_000, true)
  scanning = mean_collection_ns(edit runtime, 20, false)
  Console.print(
    "  {name.pad_end(30)} {skipping.with_commas()} ns, or {scanning.with_commas()} ns scanning every frame"
  )
}

fn mean_collection_ns(edit runtime: Runtime, rounds: Int, keeps_watermarks: Bool) -> Int {
  var total = 0s
  for _ in 0..rounds {
    for _ in 0..100 { _ = runtime.allocate(2) }
    if not keeps_watermarks { runtime.forget_watermarks() }
    start = Clock.monotonic()
    runtime.collect_young()
    total += Clock.monotonic() - start
  }

  total.micros() * 1000 / rounds
}

fn time_each(name: Str, count: Int, work: fn(Int) -> Runtime) {
  start = Clock.monotonic()
  runtime = work(count)
  ns = F64((Clock.monotonic() - start).micros()) * 1000.0 / F64(count)
  Console.print("  {name.pad_end(30)} {ns.to_fixed(1)} ns each, {runtime.collections} collections")
}

fn push_boxed(edit runtime: Runtime, number: Int) {
  box = runtime.allocate(1, [:number(number)])
  runtime.push_frame(3, [:object(box), :number(number)])
}

fn deep_stack() -> Runtime {
  var runtime = Runtime.new()
  for level in 0..million { push_boxed(edit runtime, level) }
  runtime
}

fn paused_generators(count: Size) -> Runtime {
  var runtime = Runtime.new()
  holder = runtime.allocate(count)
  runtime.set_global(:object(holder))
  for field in 0..count {
    generator = runtime.spawn(3)
    runtime.set_field(holder, field, :object(generator))
    runtime.resume(generator)
    for level in 1..million / count { push_boxed(edit runtime, level) }
    runtime.pause()
  }

  runtime
}

fn call_and_return(count: Int) -> Runtime {
  var runtime = Runtime.new()
  for _ in 0..count / 100 {
    for level in 0..100 { runtime.push_frame(3, [:number(level)]) }
    for _ in 0..100 { runtime.pop_frame() }
  }

  runtime
}

fn resume_and_pause(count: Int) -> Runtime {
  var runtime = Runtime.new()
  generator = runtime.spawn(3)
  for _ in 0..count {
    runtime.resume(generator) catch _ { panic("the generator is paused") }
    runtime.pause()
  }

  runtime
}

fn allocate_pairs(count: Int) -> Runtime {
  var runtime = Runtime.new()
  runtime.push_frame(1)
  for number in 0..count {
    pair = runtime.allocate(2, [:number(number)])
    runtime.set_slot(0, :object(pair))
    runtime.collect_if_due()
  }

  runtime
}

fn abandon_generators(count: Int) -> Runtime {
  var runtime = Runtime.new()
  for number in 0..count {
    _ = runtime.spawn(3, [:number(number)])
    runtime.collect_if_due()
  }

  runtime
}

// Each level keeps one object and drops ten.
fn recurse(depth: Int, keeps_watermarks: Bool) -> Runtime {
  var runtime = Runtime.new()
  for level in 0..depth {
    push_boxed(edit runtime, level)
    for _ in 0..10 { _ = runtime.allocate(2) }
    if runtime.collect_if_due() is not none and not keeps_watermarks { runtime.forget_watermarks() }
  }

  for _ in 0..depth { runtime.pop_frame() }
  runtime
}

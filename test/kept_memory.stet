// Checks that after two full collections, a runtime's memory follows what's alive and not what it
// once held.

import runtime as host
import tasks
import watermarks { Ref, Runtime, Value }

const million = 1_000_000
const allowed_bytes = 1_000_000

type Burst = first_frame | stored_objects | generators | unpaced_generators

data KeptTooMuch { burst: Burst, bytes: Int }

fn main() {
  // Only a unit of work that has a limit counts its memory to the byte.
  tasks.isolated(limits: tasks.Limits { memory: 8 << 30 }, () => {
    for burst in Burst.all {
      for has_survivor in [false, true] { verify_twice(burst, has_survivor) }
    }
  })
}

fn memory_left() -> Int { host.read(:memory_left) else panic("this work has a limit") }

// What has been given back has to be made again, so the burst runs a second time.
fn verify_twice(burst: Burst, has_survivor: Bool) {
  before = memory_left()
  var runtime = Runtime.new(), answers = List<Int>()
  for _ in 0..2 {
    answers.push(run(edit runtime, burst, million))
    runtime.unwind(runtime.depth())
    survivor: Value = if has_survivor { :object(runtime.allocate(1, [:number(42)])) } else { :nil }
    runtime.set_global(survivor)
    for _ in 0..2 { runtime.collect_full() }

    bytes = before - memory_left()
    if bytes >= allowed_bytes { fail KeptTooMuch { burst, bytes } }
    if runtime.depth() != 0 or runtime.objects().size != Int(has_survivor) {
      panic("a burst has survived")
    }

    if has_survivor and runtime.field(object_in(runtime.global()), 0) != :number(42) {
      panic("the survivor has lost its field")
    }
  }

  if answers.any(answer => answer != million * (million - 1) / 2) {
    panic("a burst has gone wrong")
  }
}

// Stores each number below `size`, and returns the sum of what it reads back.
fn run(edit runtime: Runtime, burst: Burst, size: Size) -> Int {
  match burst {
    :first_frame => fill_frame(edit runtime, size)
    :stored_objects => store_objects(edit runtime, size)
    :generators | :unpaced_generators => resume_generators(edit runtime, size, burst is :generators)
  }
}

fn fill_frame(edit runtime: Runtime, size: Size) -> Int {
  runtime.push_frame(size)
  for slot in 0..size { runtime.set_slot(slot, :number(slot)) }
  sum_below(size, slot => runtime.slot(slot))
}

fn store_objects(edit runtime: Runtime, size: Size) -> Int {
  make_table(edit runtime, size)
  runtime.collect_full()
  for index in 0..size {
    box = runtime.allocate(1, [:number(index)])
    runtime.set_field(object_in(runtime.global()), index, :object(box))
  }

  runtime.collect_young()
  sum_below(size, index => runtime.field(entry(runtime, index), 0))
}

fn resume_generators(edit runtime: Runtime, size: Size, is_paced: Bool) -> Int {
  make_table(edit runtime, size)
  for index in 0..size {
    generator = runtime.spawn(3, [:number(index)])
    runtime.set_field(object_in(runtime.global()), index, :object(generator))
    if is_paced { runtime.collect_if_due() }
  }

  runtime.collect_full()
  var sum = 0
  for index in 0..size {
    resume(edit runtime, entry(runtime, index))
    sum += number_in(runtime.slot(0))
    runtime.pause()
    if is_paced { runtime.collect_if_due() }
  }

  sum
}

fn make_table(edit runtime: Runtime, size: Size) {
  holder = runtime.allocate(size)
  runtime.set_global(:object(holder))
}

fn entry(runtime: Runtime, index: Int) -> Ref {
  object_in(runtime.field(object_in(runtime.global()), index))
}

fn resume(edit runtime: Runtime, generator: Ref) {
  runtime.resume(generator) catch _ { panic("the generator is paused") }
}

fn sum_below(size: Size, value_at: fn(Int) -> Value) -> Int {
  var sum = 0
  for index in 0..size { sum += number_in(value_at(index)) }
  sum
}

fn object_in(value: Value) -> Ref {
  :object(object) = value else panic("expected an object")
  object
}

fn number_in(value: Value) -> Int {
  :number(number) = value else panic("expected a number")
  number
}

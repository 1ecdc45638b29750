// Checks that after two full collections, a runtime's memory follows what's alive and not what it
// once held.

import random
import runtime as host
import tasks
import watermarks { Options, Ref, Runtime, Value }
import ./support/values { number_in, object_in }

const million = 1_000_000
const allowed_bytes = 1_000_000

// A live word takes 8 bytes, in a buffer that may be three quarters empty and have doubled.
const bytes_per_live_word = 64

// A list of this many words is over what's allowed.
const drawn_size = 150_000

type Burst = first_frame | stored_objects | generators | unpaced_generators

// What a drawn history is made of.
type Work =
  | burst(Burst)
  | small_frames
  | handlers
  | nested_generators(Size)
  | deep_generators
  | abandoned_generators
  | young_generators
  | wide_object

// The stack that does the work. A generator is still alive when the memory is counted.
type Host = main_stack | running_generator | paused_generator | waiting_generator

data History {
  options: Options,
  host: Host,
  works: List<Work>,
  // What stays alive: this many of the host's frames, and of the entries in the last table.
  frames_left: Size,
  entries_left: Size,
}

data KeptTooMuch { burst: Burst, bytes: Int }
data OutOfProportion { history: History, bytes: Int, live_words: Int }

fn main() {
  // Only a unit of work that has a limit counts its memory to the byte.
  tasks.isolated(limits: tasks.Limits { memory: 8 << 30 }, () => {
    for burst in Burst.all {
      for has_survivor in [false, true] { verify_twice(burst, has_survivor) }
    }

    for seed in 0..150 { verify(drawn_history(seed)) }
  })
}

fn memory_left() -> Int { host.read(:memory_left) else panic("this work has a limit") }

// What has been given back has to be made again, so the burst runs a second time.
fn verify_twice(burst: Burst, has_survivor: Bool) {
  before = memory_left()
  var runtime = Runtime.new(), answers = List<Int>()
  for _ in 0..2 {
    answers.push(run(edit runtime, burst, million))
    runtime.unwind(runtime.depth())
    survivor: Value = if has_survivor { :object(runtime.allocate(1, [:number(42)])) } else { :nil }
    runtime.set_global(survivor)
    for _ in 0..2 { runtime.collect_full() }

    bytes = before - memory_left()
    if bytes >= allowed_bytes { fail KeptTooMuch { burst, bytes } }
    if runtime.depth() != 0 or runtime.objects().size != Int(has_survivor) {
      panic("a burst has survived")
    }

    if has_survivor and runtime.field(object_in(runtime.global()), 0) != :number(42) {
      panic("the survivor has lost its field")
    }
  }

  if answers.any(answer => answer != million * (million - 1) / 2) {
    panic("a burst has gone wrong")
  }
}

fn drawn_history(seed: Int) -> History {
  works: List<Work> = Burst.all.map(burst => Work.burst(burst)) + [
    :small_frames,
    :handlers,
    :nested_generators(1),
    :nested_generators(40),
    :deep_generators,
    :abandoned_generators,
    :young_generators,
    :wide_object,
  ]

  var rng = random.new(seed)
  History {
    options: Options {
      segment_words: pick(edit rng, [1, 16, 4096, 1 << 18]),
      tenure_age: pick(edit rng, [1, 2, 32]),
    },
    host: pick(edit rng, Host.all),
    works: List.filled_by(1 + rng.below(2), _ => pick(edit rng, works)),
    frames_left: pick(edit rng, [0, 1, 100]),
    entries_left: pick(edit rng, [0, 1, 1000]),
  }
}

fn pick<T: Copy>(edit rng: random.Rng, choices: [T]) -> T { choices[rng.below(choices.size)] }

fn verify(history: History) {
  before = memory_left()
  runtime = after(history)
  bytes = before - memory_left()
  live_words = live_words_in(runtime)
  one_segment = 8 * history.options.segment_words
  if bytes >= allowed_bytes + one_segment + bytes_per_live_word * live_words {
    fail OutOfProportion { history, bytes, live_words }
  }
}

fn after(history: History) -> Runtime {
  var runtime = Runtime.new(history.options)
  if history.host is not :main_stack {
    generator = runtime.spawn(40)
    runtime.push_frame(1, [:object(generator)])
    resume(edit runtime, generator)
  }

  depth = runtime.depth()
  for work in history.works {
    perform(edit runtime, work, drawn_size)
    runtime.unwind(runtime.depth() - depth)
  }

  for _ in 0..history.frames_left { runtime.push_frame(1) }
  thin_table(edit runtime, history.entries_left)
  if history.host is :paused_generator { runtime.pause() }
  if history.host is :waiting_generator { start_generator(edit runtime, 0) }
  for _ in 0..2 { runtime.collect_full() }
  runtime
}

fn perform(edit runtime: Runtime, work: Work, size: Size) {
  match work {
    :burst(burst) => _ = run(edit runtime, burst, size)
    :small_frames => for _ in 0..size { runtime.push_frame(1) }
    :handlers => {
      runtime.push_frame(0)
      for _ in 0..size { runtime.add_handler(:nil) }
    }
    :nested_generators(slots) => {
      for _ in 0..size { start_generator(edit runtime, slots) }
      runtime.collect_young()
    }
    :deep_generators | :young_generators => {
      make_table(edit runtime, size)
      for index in 0..size {
        generator = start_generator(edit runtime, 1)
        runtime.set_field(object_in(runtime.global()), index, :object(generator))
        if work is :deep_generators { runtime.push_frame(1) }
        runtime.pause()
      }

      runtime.collect_young()
      runtime.forget_watermarks()
    }
    :abandoned_generators => for _ in 0..size { _ = runtime.spawn(0) }
    :wide_object => {
      // An old field is remembered by one bit, so this takes 64 times as many.
      make_table(edit runtime, 64 * size)
      runtime.collect_full()
      box = runtime.allocate(0)
      runtime.set_field(object_in(runtime.global()), 64 * size - 1, :object(box))
    }
  }
}

// Replaces the global's table with one that has a few of its entries, from all through it.
fn thin_table(edit runtime: Runtime, count: Size) {
  :object(holder) = runtime.global() else return
  size = runtime.field_count(holder)
  entries = List.filled_by(count, index => runtime.field(holder, size - 1 - index * size / count))
  runtime.set_global(:object(runtime.allocate(count, entries)))
}

// The sizes are those in NOTES.md. No handler is left alive.
fn live_words_in(runtime: Runtime) -> Int {
  var words = runtime.main_frames().sum(slots => slots.size + 1)
  for object in runtime.objects() {
    words += runtime.field_count(object) + 1
    if runtime.generator_state(object) is not none {
      words += 2 + runtime.generator_frames(object).sum(slots => slots.size + 1)
    }
  }

  words
}

// Stores each number below `size`, and returns the sum of what it reads back.
fn run(edit runtime: Runtime, burst: Burst, size: Size) -> Int {
  match burst {
    :first_frame => fill_frame(edit runtime, size)
    :stored_objects => store_objects(edit runtime, size)
    :generators | :unpaced_generators => resume_generators(edit runtime, size, burst is :generators)
  }
}

fn fill_frame(edit runtime: Runtime, size: Size) -> Int {
  runtime.push_frame(size)
  for slot in 0..size { runtime.set_slot(slot, :number(slot)) }
  sum_below(size, slot => runtime.slot(slot))
}

fn store_objects(edit runtime: Runtime, size: Size) -> Int {
  make_table(edit runtime, size)
  runtime.collect_full()
  for index in 0..size {
    box = runtime.allocate(1, [:number(index)])
    runtime.set_field(object_in(runtime.global()), index, :object(box))
  }

  runtime.collect_young()
  sum_below(size, index => runtime.field(entry(runtime, index), 0))
}

fn resume_generators(edit runtime: Runtime, size: Size, is_paced: Bool) -> Int {
  make_table(edit runtime, size)
  for index in 0..size {
    generator = runtime.spawn(3, [:number(index)])
    runtime.set_field(object_in(runtime.global()), index, :object(generator))
    if is_paced { runtime.collect_if_due() }
  }

  runtime.collect_full()
  var sum = 0
  for index in 0..size {
    resume(edit runtime, entry(runtime, index))
    sum += number_in(runtime.slot(0))
    runtime.pause()
    if is_paced { runtime.collect_if_due() }
  }

  sum
}

fn make_table(edit runtime: Runtime, size: Size) {
  holder = runtime.allocate(size)
  runtime.set_global(:object(holder))
}

fn entry(runtime: Runtime, index: Int) -> Ref {
  object_in(runtime.field(object_in(runtime.global()), index))
}

fn start_generator(edit runtime: Runtime, slots: Size) -> ignorable Ref {
  generator = runtime.spawn(slots)
  resume(edit runtime, generator)
  generator
}

fn resume(edit runtime: Runtime, generator: Ref) {
  runtime.resume(generator) catch _ { panic("the generator is paused") }
}

fn sum_below(size: Size, value_at: fn(Int) -> Value) -> Int {
  var sum = 0
  for index in 0..size { sum += number_in(value_at(index)) }
  sum
}

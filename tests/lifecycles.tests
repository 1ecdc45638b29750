// Worked examples that cross several features, with the exact statistics of their collections.

import watermarks { Catch, Kind, Options, Runtime, Stats }
import ./helpers { nest_generators }
import /test/support/values { number_in, object_in }

test "collecting an empty runtime counts nothing but the collections" {
  var runtime = Runtime.new()
  expect runtime.collect_young() == Stats { kind: :young }
  expect runtime.collect_full() == Stats { kind: :full }
  expect (runtime.depth(), runtime.watermark(), runtime.collections) == (0, 0, 2)
}

fn resume_failure(edit runtime: Runtime) -> Text {
  runtime.resume(object_in(runtime.global())) catch e { return "{e}" }
  panic("the resume succeeded")
}

fn throw_failure(edit runtime: Runtime) -> Text {
  _ = runtime.throw() catch e { return "{e}" }
  panic("the throw succeeded")
}

test "each failure says what went wrong" {
  var runtime = Runtime.new()
  runtime.set_global(:object(runtime.allocate(0)))
  expect resume_failure(edit runtime) == "the object isn't a generator"

  runtime.set_global(:object(runtime.spawn(0)))
  runtime.resume(object_in(runtime.global()))
  expect resume_failure(edit runtime) == "the generator is already active"

  runtime.pop_frame()
  expect resume_failure(edit runtime) == "the generator has finished"
  expect throw_failure(edit runtime) == "no active frame has a handler"
}

test "a growing list gets a full collection once it has doubled, and four nurseries more" {
  var runtime = Runtime.new(Options { nursery_words: 10, tenure_age: 1 })
  for count in 1..=20 {
    runtime.set_global(:object(runtime.allocate(9, [runtime.global()])))
    expected: Kind = if count is 5 | 16 { :full } else { :young }
    expect runtime.collect_if_due()?.kind == expected
  }

  expect runtime.objects().size == 20
}

test "a dead old generator keeps its young object until a full collection" {
  var runtime = Runtime.new()
  runtime.set_global(:object(runtime.spawn(each(3, 40))))
  runtime.collect_full()
  runtime.resume(object_in(runtime.global()))
  runtime.set_slot(0, :object(runtime.allocate(0)))
  runtime.pause()
  runtime.set_global(:nil)

  expect runtime.collect_young() == Stats { kind: :young, frames_scanned: 1, objects_kept: 2 }
  expect runtime.collect_full()
    == Stats { kind: :full, stacks_freed: 1, frames_freed: 1, objects_freed: 2 }
}

test "a finished generator keeps its fields, and nothing that its frame held" {
  var runtime = Runtime.new()
  generator = runtime.spawn(each(3, 40), fields: 2)
  runtime.set_field(generator, 1, :number(7))
  runtime.set_global(:object(generator))
  runtime.resume(generator)
  runtime.set_slot(0, :object(runtime.allocate(0)))
  runtime.pop_frame()
  expect runtime.collect_young() == Stats { kind: :young, objects_kept: 1, objects_freed: 1 }

  moved = object_in(runtime.global())
  expect runtime.generator_state(moved) == :finished and runtime.generator_frames(moved).is_empty()
  expect runtime.field_count(moved) == 2 and runtime.field(moved, 1) == :number(7)
  runtime.set_global(:nil)
  expect runtime.collect_full() == Stats { kind: :full, objects_freed: 1 }
}

test "a throw in a copy of a runtime leaves the original alone" {
  var original = Runtime.new()
  original.push_frame(1, [:number(10)])
  original.add_handler(:number(1))
  generator = original.spawn(1, [:number(20)])
  original.resume(generator)
  original.push_frame(1, [:number(21)])

  var copied = copy original
  landing = Catch { handler: :number(1), frames_removed: 2 }
  expect copied.throw() == landing and copied.generator_state(generator) == :finished
  expect copied.collect_full() == Stats { kind: :full, frames_scanned: 1, objects_freed: 1 }

  expect original.generator_state(generator) == :active
  expect original.backtrace(10).map(frame => number_in(frame.slots[0])) == [21, 20, 10]
  expect original.throw() == landing
}

test "forgetting the watermarks reaches the stacks that are waiting, for one collection" {
  var runtime = Runtime.new()
  for _ in 0..3 { runtime.push_frame(1) }
  _ = nest_generators(edit runtime)
  runtime.push_frame(1)
  runtime.collect_full()
  expect runtime.watermark() == 1
  runtime.forget_watermarks()
  expect runtime.watermark() == 0

  expect runtime.collect_young() == Stats { kind: :young, frames_scanned: 7, objects_kept: 2 }
  expect runtime.collect_young()
    == Stats { kind: :young, frames_scanned: 1, frames_skipped: 6, objects_kept: 2 }
}

// Examples of handlers and exceptions. agreement.tests tries them against the model.

import watermarks { Catch, NoHandler, Number, Options, Runtime, TracedFrame }
import ./helpers { nest_generators, scanned_and_skipped }
import /test/support/values { object_in }

fn caught(handler: Number, frames_removed: Int) -> Catch {
  Catch { handler: :number(handler), frames_removed }
}

test "throws use up a frame's handlers, newest first, and then fail" {
  var runtime = Runtime.new()
  runtime.push_frame(0)
  for handler in [1, 2] { runtime.add_handler(:number(handler)) }
  for _ in 0..2 { runtime.push_frame(0) }
  runtime.add_handler(:number(3))
  runtime.remove_handler()

  expect runtime.throw() == caught(2, 2) and runtime.depth() == 1
  expect runtime.throw() == caught(1, 0)
  expect runtime.throw() fails NoHandler {}
  expect runtime.depth() == 1
}

test "a frame doesn't inherit the handlers of one that was in its place" {
  var runtime = Runtime.new()
  for handler in [1, 2] {
    runtime.push_frame(0)
    runtime.add_handler(:number(handler))
  }

  runtime.pop_frame()
  runtime.push_frame(0)
  expect runtime.throw() == caught(1, 1)
}

test "a handler's object holds the watermark down until it's old, and dies once it's thrown to" {
  var runtime = Runtime.new()
  for _ in 0..2 { runtime.push_frame(0) }
  box = runtime.allocate(1, [:number(42)])
  runtime.add_handler(:object(box))
  for _ in 0..2 { runtime.push_frame(0) }
  for expected in [(4, 0), (3, 1), (1, 3)] {
    expect scanned_and_skipped(runtime.collect_young()) == expected
  }

  landing = runtime.throw()
  expect runtime.field(object_in(landing.handler), 0) == :number(42) and landing.frames_removed == 2
  expect runtime.collect_full().objects_freed == 1
}

// The main frame has the slot 10 and handler 1, and a paused generator in the global has handler 9.
fn with_two_handlers() -> Runtime {
  var runtime = Runtime.new()
  runtime.push_frame(1, [:number(10)])
  runtime.add_handler(:number(1))
  paused = runtime.spawn(0)
  runtime.set_global(:object(paused))
  runtime.resume(paused)
  runtime.add_handler(:number(9))
  runtime.pause()
  runtime
}

test "a backtrace lists callers and then resumers, up to its count" {
  var runtime = with_two_handlers()
  (outer, inner) = nest_generators(edit runtime)
  frames = [
    TracedFrame { slots: [:number(30)], handlers: [], generator: inner },
    TracedFrame { slots: [:number(21)], handlers: [], generator: outer },
    TracedFrame { slots: [:number(20)], handlers: [], generator: outer },
    TracedFrame { slots: [:number(10)], handlers: [:number(1)], generator: none },
  ]

  count = each(0, 1, 2, 3, 4, 10, 1 << 56)
  expect runtime.backtrace(count) == frames.first_items(count)
}

test "a throw finishes the generators that it passes through, and ignores a paused one" {
  var runtime = with_two_handlers()
  (outer, inner) = nest_generators(edit runtime)
  expect runtime.throw() == caught(1, 3)
  expect [outer, inner].all(generator => runtime.generator_state(generator) == :finished)
  expect runtime.generator_state(object_in(runtime.global())) == :paused

  stats = runtime.collect_full()
  expect stats.objects_freed == 2 and stats.stacks_freed == 0
}

test "a paused generator's handler catches nothing, and dies with it" {
  var runtime = Runtime.new()
  runtime.push_frame(0)
  generator = runtime.spawn(0)
  runtime.set_global(:object(generator))
  runtime.resume(generator)
  box = runtime.allocate(1)
  runtime.add_handler(:object(box))
  runtime.pause()
  expect runtime.throw() fails NoHandler {}
  expect runtime.collect_full().objects_kept == 2
  expect scanned_and_skipped(runtime.collect_young()) == (1, 1)

  runtime.set_global(:nil)
  stats = runtime.collect_full()
  expect stats.stacks_freed == 1 and stats.frames_freed == 1 and stats.objects_freed == 2
}

test "with no frames, a throw fails and a backtrace is empty" {
  var runtime = Runtime.new()
  expect runtime.backtrace(10).is_empty()
  expect runtime.throw() fails NoHandler {}
}

test "a cancelled generator runs its handler, and finishes when it has no more" {
  var runtime = Runtime.new()
  runtime.push_frame(0)
  runtime.add_handler(:number(1))
  generator = runtime.spawn(0)
  runtime.resume(generator)
  runtime.add_handler(:number(5))
  for _ in 0..2 { runtime.push_frame(0) }
  runtime.pause()

  expect runtime.cancel(generator) == :caught(caught(5, 2))
  expect runtime.running_generator() == generator and runtime.depth() == 2
  expect runtime.cancel(generator) fails :already_active
  runtime.pause()
  expect runtime.cancel(generator) == :finished and runtime.depth() == 1
  expect runtime.cancel(generator) fails :finished
  expect runtime.throw() == caught(1, 0)
}

test "cancelling a generator that has never run leaves its canceller's handler alone" {
  var runtime = Runtime.new()
  runtime.push_frame(0)
  runtime.add_handler(:number(1))
  generator = runtime.spawn(each(0, 31, 32))
  expect runtime.cancel(generator) == :finished and runtime.generator_state(generator) == :finished
  expect runtime.throw() == caught(1, 0)
}

test "a handler keeps its object until it's removed, or its frame goes" {
  var runtime = Runtime.new(Options { segment_words: each(1, 4096) })
  runtime.push_frame(0)
  runtime.push_frame(1)
  box = runtime.allocate(1, [:number(42)])
  runtime.add_handler(:object(box))
  runtime.push_frame(0)
  for _ in 0..3 { expect runtime.collect_young().objects_kept == 1 }
  expect runtime.collect_full().objects_kept == 1 and runtime.main_frames() == [[], [:nil], []]

  match each(0..3) {
    0 => runtime.unwind(2)
    1 => for _ in 0..2 { runtime.pop_frame() }
    else => {
      runtime.pop_frame()
      runtime.remove_handler()
    }
  }

  runtime.push_frame(1)
  expect runtime.collect_full().objects_freed == 1
}

test "handlers make a collection due, as slots do" {
  var runtime = Runtime.new(Options { nursery_words: 100 })
  runtime.push_frame(0)
  for words in 2..=300 {
    runtime.add_handler(:nil)
    expect (runtime.collect_if_due() is not none) == (words % 100 == 0)
  }
}

test "a generator is packed again once its first frame has no handler" {
  var runtime = Runtime.new()
  generator = runtime.spawn(2)
  runtime.set_global(:object(generator))
  for has_handler in [true, false] {
    runtime.resume(object_in(runtime.global()))
    if has_handler { runtime.add_handler(:nil) } else { runtime.remove_handler() }
    runtime.pause()
    runtime.collect_young()
    expect watermarks.is_packed_and_paused(runtime, object_in(runtime.global())) == not has_handler
  }
}

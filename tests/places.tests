// Examples of reaching a caller's slots, with the default options. agreement.tests tries the same
// calls against the model.

import watermarks { Catch, Number, Runtime, Value }
import ./helpers { nest_generators, scanned_and_skipped }

fn numbers(values: [Number]) -> List<Value> { values.map(value => Value.number(value)) }

fn first_slots(runtime: Runtime) -> List<Value> {
  List.filled_by(runtime.depth(), place => runtime.frame_slot(place, 0))
}

fn three_frames() -> Runtime {
  var runtime = Runtime.new()
  runtime.push_frame(2, numbers([10, 11]))
  runtime.push_frame(1, numbers([20]))
  runtime.push_frame(1, numbers([30]))
  runtime
}

fn one_frame() -> Runtime {
  var runtime = Runtime.new()
  runtime.push_frame(1, numbers([10]))
  runtime
}

test "places count from the running frame down, and slots as their frame does" {
  runtime = three_frames()
  expect first_slots(runtime) == numbers([30, 20, 10])
  expect runtime.frame_slot(2, 1) == :number(11)
}

test "places go on through resumers, and leave out a paused generator" {
  var runtime = one_frame()
  _ = nest_generators(edit runtime)

  // This gives each generator a stack of its own.
  if each(false, true) { runtime.collect_young() }
  expect first_slots(runtime) == numbers([30, 21, 20, 10])
  runtime.pause()
  expect first_slots(runtime) == numbers([21, 20, 10])
}

test "a caller reads what was written to it, when it next runs" {
  var runtime = three_frames()
  runtime.set_frame_slot(2, 1, :number(99))
  expect runtime.depth() == 3 and runtime.slot(0) == :number(30)
  for _ in 0..2 { runtime.pop_frame() }
  expect [runtime.slot(0), runtime.slot(1)] == numbers([10, 99])
}

test "writing to resumers leaves control where it is" {
  var runtime = one_frame()
  (outer, inner) = nest_generators(edit runtime)
  runtime.set_frame_slot(2, 0, :number(5))
  runtime.set_frame_slot(3, 0, :number(6))
  expect runtime.running_generator() == inner
  expect runtime.backtrace(4).flat_map(frame => frame.slots) == numbers([30, 21, 5, 6])

  for _ in 0..2 { runtime.pause() }
  expect runtime.generator_frames(outer) == [numbers([5]), numbers([21])]
  expect runtime.slot(0) == :number(6)
}

test "a write leaves its frame's handler alone" {
  var runtime = Runtime.new()
  runtime.push_frame(1)
  runtime.add_handler(:number(4))
  runtime.push_frame(1)
  runtime.set_frame_slot(1, 0, :number(8))
  expect runtime.throw() == Catch { handler: :number(4), frames_removed: 1 }
  expect runtime.slot(0) == :number(8)
}

fn write_box(edit runtime: Runtime, place: Int) {
  box = runtime.allocate(1, [:number(42)])
  runtime.set_frame_slot(place, 0, :object(box))
}

fn has_box(runtime: Runtime, place: Int) -> Bool {
  runtime.frame_slot(place, 0) is :object(box) and runtime.field(box, 0) == :number(42)
}

test "a caller's slot keeps an object alive, until it's overwritten" {
  var runtime = Runtime.new()
  for _ in 0..2 { runtime.push_frame(1) }
  write_box(edit runtime, 1)
  expect runtime.collect_full().objects_kept == 1 and has_box(runtime, 1)
  runtime.set_frame_slot(1, 0, :nil)
  expect runtime.collect_full().objects_freed == 1
}

test "a young object in a frame that was skipped has its stack scanned from there, until it's old" {
  var runtime = one_frame()
  _ = nest_generators(edit runtime)
  runtime.collect_full()

  // The running frame is always scanned, and the frames at places 1 and 2 share a stack.
  (place, scanned) = each((0, 1), (1, 2), (2, 3), (3, 2))
  write_box(edit runtime, place)
  for expected in [scanned, scanned, 1] {
    expect scanned_and_skipped(runtime.collect_young()) == (expected, 4 - expected)
    expect has_box(runtime, place)
  }
}

test "only a young object lowers the watermark, and only a collection raises it again" {
  var runtime = three_frames()
  write_box(edit runtime, 0)
  runtime.collect_full()
  for value in [runtime.slot(0), :number(7), :nil] { runtime.set_frame_slot(2, 0, value) }
  expect runtime.watermark() == 2

  write_box(edit runtime, 1)
  runtime.set_frame_slot(1, 0, :nil)
  expect runtime.watermark() == 1
  for expected in [(2, 1), (1, 2)] {
    expect scanned_and_skipped(runtime.collect_young()) == expected
  }
}

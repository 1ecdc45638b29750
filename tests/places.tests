// Examples of reaching a caller's slots, with the default options. agreement.tests tries the same
// calls against the model.

import watermarks { Number, Ref, Runtime, Value }

fn numbers(values: [Number]) -> List<Value> { values.map(value => Value.number(value)) }

fn first_slots(runtime: Runtime) -> List<Value> {
  List.filled_by(runtime.depth(), place => runtime.frame_slot(place, 0))
}

fn three_frames() -> Runtime {
  var runtime = Runtime.new()
  runtime.push_frame(2, numbers([10, 11]))
  runtime.push_frame(1, numbers([20]))
  runtime.push_frame(1, numbers([30]))
  runtime
}

// Returns the two active generators, outermost first.
fn nest_generators(edit runtime: Runtime) -> (Ref, Ref) {
  runtime.push_frame(1, numbers([10]))
  outer = runtime.spawn(1, numbers([20]))
  runtime.resume(outer)
  runtime.push_frame(1, numbers([21]))
  inner = runtime.spawn(1, numbers([30]))
  runtime.resume(inner)
  (outer, inner)
}

test "places count from the running frame down, and slots as their frame does" {
  runtime = three_frames()
  expect first_slots(runtime) == numbers([30, 20, 10])
  expect runtime.frame_slot(2, 1) == :number(11)
}

test "places go on through resumers, and leave out a paused generator" {
  var runtime = Runtime.new()
  _ = nest_generators(edit runtime)

  // This gives each generator a stack of its own.
  if each(false, true) { runtime.collect_young() }
  expect first_slots(runtime) == numbers([30, 21, 20, 10])
  runtime.pause()
  expect first_slots(runtime) == numbers([21, 20, 10])
}

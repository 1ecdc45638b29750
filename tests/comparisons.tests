// Objects move in a collection, so two Refs with one between them can't be compared.

import sim
import tasks
import watermarks { Ref, Runtime, Value }

// Returns none if the comparison panics.
fn answer_of(compare: fn() -> Bool) -> Bool? {
  sim.allow_panics(1)
  tasks.isolated(() => compare()) catch tasks.StopReport(_) { return none }
}

test "comparing an object with itself across a collection panics, whichever is on the left" {
  var runtime = Runtime.new()
  x = runtime.allocate(0)
  runtime.set_global(:object(x))
  if each(false, true) { runtime.collect_full() } else { runtime.collect_young() }
  expect answer_of(() => runtime.global() == :object(x)) is none
  expect answer_of(() => Value.object(x) == runtime.global()) is none

  later = runtime.allocate(0)
  expect answer_of(() => x == later) is none
  expect answer_of(() => later == x) is none
}

test "Refs with no collection between them compare, even once both are stale" {
  var runtime = Runtime.new()
  x: Value = :object(runtime.allocate(0))
  y: Value = :object(runtime.allocate(0))
  runtime.set_global(x)
  earlier = runtime.global()
  expect earlier == x and earlier != y

  runtime.collect_young()
  (first, second) = (runtime.global(), runtime.global())
  expect first == second
  expect x == earlier and x != y and x != :nil and x != :number(5)
}

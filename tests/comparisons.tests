// Objects move in a collection, so two Refs with one between them can't be compared.

import sim
import tasks
import watermarks { Catch, Options, Ref, Runtime, TracedFrame, Value }
import /test/support/values { object_in }

// Returns none if the comparison panics.
fn answer_of(compare: fn() -> Bool) -> Bool? {
  sim.allow_panics(1)
  tasks.isolated(() => compare()) catch tasks.StopReport(_) { return none }
}

test "comparing an object with itself across a collection panics, whichever is on the left" {
  var runtime = Runtime.new()
  x = runtime.allocate(0)
  runtime.set_global(:object(x))
  if each(false, true) { runtime.collect_full() } else { runtime.collect_young() }
  expect answer_of(() => runtime.global() == :object(x)) is none
  expect answer_of(() => Value.object(x) == runtime.global()) is none

  later = runtime.allocate(0)
  expect answer_of(() => x == later) is none
  expect answer_of(() => later == x) is none
}

test "Refs with no collection between them compare, even once both are stale" {
  var runtime = Runtime.new()
  x: Value = :object(runtime.allocate(0))
  y: Value = :object(runtime.allocate(0))
  runtime.set_global(x)
  earlier = runtime.global()
  expect earlier == x and earlier != y

  runtime.collect_young()
  (first, second) = (runtime.global(), runtime.global())
  expect first == second
  expect x == earlier and x != y and x != :nil and x != :number(5)
}

// Each u8 picks one of the objects.
type Step = spawn | fetch(u8, Route) | collect_young | collect_full | collect_if_due
type Steps = List<Step> where it.size <= 12
type Route = listing | global | slot | field | handler | running_generator
type Wrapper = bare | optional | value | list | caught | traced_frame

// A Ref, the id of its object, and how many collections came before it.
data Held { object: Ref, id: Int, collections: Int }

// Every object is a generator that a frame keeps alive, with its id in field 0.
fn refs_given(steps: [Step]) -> List<Held> {
  var runtime = Runtime.new(Options { nursery_words: 10 }), held = List<Held>(), collections = 0
  for step in steps {
    match step {
      :spawn => {
        id = runtime.depth()
        object = runtime.spawn(0, fields: 2)
        runtime.set_field(object, 0, :number(id))
        runtime.push_frame(1, [:object(object)])
        held.push(Held { object, id, collections })
      }
      :fetch(pick, route) => if runtime.depth() > 0 {
        id = Int(pick) % runtime.depth()
        held.push(Held { object: fetch(edit runtime, id, route), id, collections })
      }
      :collect_young | :collect_full => {
        if step is :collect_full { runtime.collect_full() } else { runtime.collect_young() }
        collections += 1
      }
      :collect_if_due => collections += Int(runtime.collect_if_due() is not none)
    }
  }

  held
}

fn fetch(edit runtime: Runtime, id: Int, route: Route) -> Ref {
  object = runtime.objects().first_where(object => runtime.field(object, 0) == :number(id))
    else panic("a frame keeps each object")
  match route {
    :listing => object
    :global => {
      runtime.set_global(:object(object))
      object_in(runtime.global())
    }
    :slot => object_in(runtime.frame_slot(runtime.depth() - 1 - id, 0))
    :field => {
      runtime.set_field(object, 1, :object(object))
      object_in(runtime.field(object, 1))
    }
    :handler => {
      runtime.add_handler(:object(object))
      object_in(runtime.throw().handler)
    }
    :running_generator => {
      runtime.resume(object)
      running = runtime.running_generator() else panic("it was just resumed")
      runtime.pause()
      running
    }
  }
}

fn are_equal(left: Ref, right: Ref, wrapper: Wrapper) -> Bool {
  match wrapper {
    :bare => left == right
    :optional => some(left) == some(right)
    :value => not (Value.object(left) != Value.object(right))
    :list => [Value.nil, Value.object(left)].list() == [Value.nil, Value.object(right)].list()
    :caught => catch_of(left) == catch_of(right)
    :traced_frame => frame_of(left) == frame_of(right)
  }
}

fn catch_of(object: Ref) -> Catch { Catch { handler: :object(object), frames_removed: 0 } }

fn frame_of(generator: Ref) -> TracedFrame { TracedFrame { slots: [], handlers: [], generator } }

test "any two Refs compare as their objects do, or panic if a collection came between them" (
  steps: Steps,
  wrapper: Wrapper,
) {
  held = refs_given([Step.spawn].list() + steps)
  for left in held {
    for right in held {
      expected: Bool? = if left.collections == right.collections {
        left.id == right.id
      } else {
        none
      }

      expect answer_of(() => are_equal(left.object, right.object, wrapper)) == expected
    }
  }
}

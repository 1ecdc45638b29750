// A caller's mistake has to stop the call, since going on would read or write another object.

import runtime as host
import sim
import tasks
import watermarks { Runtime, Value }

type Mistake =
  | read_stale_ref
  | store_stale_ref
  | store_stale_ref_in_caller
  | slot_past_frame
  | slot_of_caller
  | slot_without_frame
  | place_without_frame
  | slot_past_first_frame
  | slot_before_first_frame
  | slot_of_first_frame
  | hidden_field
  | header_as_field
  | read_past_object
  | frames_of_plain_object
  | too_many_arguments
  | too_many_spawn_arguments
  | too_many_values
  | too_many_fields
  | pop_too_many
  | unwind_too_many
  | pause_main_stack
  | stale_ref_in_handler
  | cancel_stale_ref
  | handler_without_frame
  | handler_as_slot
  | remove_without_frame
  | remove_twice
  | remove_callers_handler
  | remove_resumers_handler
  | remove_returned_frames_handler

fn commit(mistake: Mistake?) {
  var runtime = Runtime.new()
  stale = runtime.allocate(1)
  runtime.push_frame(1, [:object(stale)])
  runtime.push_frame(1)
  runtime.collect_young()
  generator = runtime.spawn(1, fields: 1)
  chosen = mistake else return
  match chosen {
    :read_stale_ref => _ = runtime.field(stale, 0)
    :store_stale_ref => runtime.set_slot(0, :object(stale))
    :store_stale_ref_in_caller => runtime.set_frame_slot(1, 0, :object(stale))
    :slot_past_frame => runtime.set_slot(1, :nil)
    :slot_of_caller => runtime.set_slot(-2, :nil)
    :slot_without_frame => {
      runtime.unwind(2)
      _ = runtime.slot(0)
    }
    :place_without_frame => {
      runtime.unwind(2)
      _ = runtime.frame_slot(0, 0)
    }
    :slot_past_first_frame | :slot_before_first_frame => {
      runtime.resume(generator) catch _ { return }
      runtime.set_slot(if chosen is :slot_past_first_frame { 1 } else { -1 }, :nil)
    }
    :slot_of_first_frame => {
      runtime.resume(generator) catch _ { return }
      runtime.push_frame(0)
      _ = runtime.slot(0)
    }
    :hidden_field => runtime.set_field(generator, 1, :nil)
    :header_as_field => runtime.set_field(generator, runtime.depth() - 3, :nil)
    :read_past_object => _ = runtime.field(generator, runtime.depth() - 1)
    :frames_of_plain_object => {
      plain = runtime.allocate(1)
      _ = runtime.generator_frames(plain)
    }
    :too_many_arguments => runtime.push_frame(runtime.depth(), [:nil, :nil, :nil])
    :too_many_spawn_arguments => _ = runtime.spawn(runtime.depth(), [:nil, :nil, :nil])
    :too_many_values => _ = runtime.allocate(runtime.depth(), [:nil, :nil, :nil])
    :too_many_fields => _ = runtime.allocate(runtime.depth() << 46)
    :pop_too_many => for _ in 0..3 { runtime.pop_frame() }
    :unwind_too_many => runtime.unwind(3)
    :pause_main_stack => runtime.pause()
    :stale_ref_in_handler => runtime.add_handler(:object(stale))
    :handler_without_frame | :remove_without_frame => {
      runtime.unwind(2)
      if chosen is :handler_without_frame {
        runtime.add_handler(:nil)
      } else {
        runtime.remove_handler()
      }
    }
    :cancel_stale_ref => _ = runtime.cancel(stale) catch _ { return }
    :handler_as_slot => {
      runtime.add_handler(:nil)
      _ = runtime.slot(1)
    }
    :remove_twice => {
      runtime.add_handler(:nil)
      for _ in 0..2 { runtime.remove_handler() }
    }
    :remove_callers_handler => {
      runtime.add_handler(:nil)
      runtime.push_frame(0)
      runtime.remove_handler()
    }
    :remove_resumers_handler => {
      runtime.add_handler(:nil)
      runtime.resume(generator) catch _ { return }
      runtime.remove_handler()
    }
    :remove_returned_frames_handler => {
      runtime.add_handler(:nil)
      runtime.pop_frame()
      runtime.push_frame(1)
      runtime.remove_handler()
    }
  }
}

test "each mistake panics" {
  commit(none)
  mistake = each(Mistake.all)
  sim.allow_panics(1)
  expect tasks.isolated(() => commit(mistake)) fails tasks.StopReport { .. }
}

// Where the lower of two frames of one slot is. It has a handler, unless it's packed.
type Caller = on_main_stack | in_stack_of_generator | in_packed_generator

fn with_caller(caller: Caller) -> Runtime {
  var runtime = Runtime.new()
  if caller is :on_main_stack {
    runtime.push_frame(1)
  } else {
    generator = runtime.spawn(1)
    runtime.resume(generator) catch _ { panic("a new generator is paused") }
  }

  if caller is not :in_packed_generator { runtime.add_handler(:number(4)) }
  runtime.push_frame(1)
  runtime
}

const missing_slots: List<(Int, Int)> = [
  (2, 0),
  (-1, 0),
  (Int.max_value(), 0),
  (Int.min_value(), 0),
  (0, 1),
  (0, -1),
  (1, 1),
  (1, -1),
  (1, -2),
  (1, Int.max_value()),
  (1, Int.min_value()),
]

test "reading a place or a slot that doesn't exist panics" {
  runtime = with_caller(each(Caller.all))
  expect runtime.frame_slot(1, 0) == :nil
  (place, slot) = each(missing_slots)
  sim.allow_panics(1)
  expect tasks.isolated(() => runtime.frame_slot(place, slot)) fails tasks.StopReport { .. }
}

fn write_to_new_runtime(caller: Caller, place: Int, slot: Int) {
  var runtime = with_caller(caller)
  runtime.set_frame_slot(place, slot, :number(8))
}

test "writing a place or a slot that doesn't exist panics" {
  caller = each(Caller.all)
  write_to_new_runtime(caller, 1, 0)
  (place, slot) = each(missing_slots)
  sim.allow_panics(1)
  expect tasks.isolated(() => write_to_new_runtime(caller, place, slot)) fails tasks.StopReport {
    ..,
  }
}

fn panic_message(read_slot: fn() -> Value) -> Text? {
  sim.allow_panics(1)
  _ = tasks.isolated(() => read_slot()) catch tasks.StopReport(_) {
    return host.last_stop()?.message
  }

  none
}

test "the panic for a missing slot says how its frame was named, packed or not" {
  var runtime = with_caller(each(Caller.all))
  runtime.pop_frame()
  expect panic_message(() => runtime.slot(1)) == "the running frame has no such slot"
  expect panic_message(() => runtime.frame_slot(0, 1)) == "the frame at that place has no such slot"
}

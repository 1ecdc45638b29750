// Checks the statistics and the survivors at the size that SPEC.md speaks of.

import watermarks { Catch, Runtime, Stats }
import ./support/values { object_in }

const million = 1_000_000

fn main() {
  deep_recursion()
  deep_throw()
  deep_write()
  write_to_resumers()
  crowded_frame()
  nested_handlers()
  deep_generator()
  nested_generators()
  table_of_generators()
  long_list()
}

fn deep_recursion() {
  var runtime = Runtime.new()
  descend(edit runtime)
  verify_frames(settle(edit runtime), 1, million - 1)

  runtime.unwind(400_000)
  verify_frames(runtime.collect_young(), 1, 599_999)
  verify("objects freed", runtime.collect_full().objects_freed, 400_000)
  for level in reverse 0..600_000 {
    verify_frames(runtime.collect_young(), 1, level)
    :object(box) = runtime.slot(0) else panic("a frame has lost its box")
    if runtime.field(box, 0) != :number(level) { panic("a box has lost its number") }
    runtime.pop_frame()
  }
}

fn deep_throw() {
  var runtime = Runtime.new()
  for depth in 1..=million {
    runtime.push_frame(0)
    if depth == 600_000 { runtime.add_handler(:number(7)) }
  }

  runtime.collect_full()
  verify_catch(runtime.throw(), 7, 400_000)
  verify("watermark", runtime.watermark(), 599_999)
  verify_frames(runtime.collect_young(), 1, 599_999)
}

fn deep_write() {
  var runtime = Runtime.new()
  for _ in 0..million { runtime.push_frame(1) }
  runtime.collect_full()
  runtime.set_frame_slot(400_000, 0, :number(7))
  if runtime.frame_slot(400_000, 0) != :number(7) { panic("a write has been lost") }
  verify("watermark", runtime.watermark(), 999_999)
  verify_frames(runtime.collect_young(), 1, 999_999)

  write_box(edit runtime, 700_000)
  verify_frames(runtime.collect_young(), 700_001, 299_999)
  verify_frames(settle(edit runtime), 1, 999_999)
  verify_box(runtime, 700_000)
  runtime.unwind(400_000)
  if runtime.slot(0) != :number(7) { panic("a frame doesn't read what was written to it") }
}

// Of a million nested generators, only those that are written to have to be scanned.
fn write_to_resumers() {
  var runtime = Runtime.new()
  for _ in 0..million {
    generator = runtime.spawn(1)
    runtime.resume(generator)
  }

  runtime.collect_full()
  places = [1, 400_000, million - 1]
  for place in places { write_box(edit runtime, place) }
  verify_frames(runtime.collect_young(), 4, million - 4)
  verify_frames(settle(edit runtime), 1, million - 1)
  for place in places { verify_box(runtime, place) }
}

// Gives the frame at a place a new box, which holds that place.
fn write_box(edit runtime: Runtime, place: Int) {
  box = runtime.allocate(1, [:number(place)])
  runtime.set_frame_slot(place, 0, :object(box))
}

fn verify_box(runtime: Runtime, place: Int) {
  box = object_in(runtime.frame_slot(place, 0))
  if runtime.field(box, 0) != :number(place) { panic("a box has lost its number") }
}

// One frame of a generator has all the handlers, and the generator pauses after adding each.
fn crowded_frame() {
  var runtime = Runtime.new()
  generator = runtime.spawn(million)
  runtime.set_global(:object(generator))
  for number in 0..million {
    runtime.resume(generator)
    box = runtime.allocate(1, [:number(number)])
    runtime.add_handler(:object(box))
    runtime.pause()
  }

  verify_frames(settle(edit runtime), 0, 1)
  verify("objects kept", runtime.collect_full().objects_kept, million + 1)
  for number in reverse 0..million {
    :caught(caught) = runtime.cancel(object_in(runtime.global())) else panic("a handler has gone")
    if runtime.field(object_in(caught.handler), 0) != :number(number) { panic("a box has changed") }
    runtime.pause()
  }

  verify("objects freed", runtime.collect_full().objects_freed, million)
}

// Every thousandth of a million nested generators has a handler.
fn nested_handlers() {
  var runtime = Runtime.new()
  for level in 0..million {
    generator = runtime.spawn(0)
    runtime.resume(generator)
    if level % 1000 == 0 { runtime.add_handler(:number(level)) }
    runtime.collect_if_due()
  }

  verify("frames listed", runtime.backtrace(2 * million).size, million)
  verify_catch(runtime.throw(), 999_000, 999)
  for thousands in reverse 0..999 { verify_catch(runtime.throw(), 1000 * thousands, 1000) }
  verify("objects kept", runtime.collect_full().objects_kept, 1)
}

fn deep_generator() {
  var runtime = Runtime.new()
  generator = runtime.spawn(0)
  runtime.set_global(:object(generator))
  runtime.resume(generator)
  descend(edit runtime)
  runtime.pause()
  verify_frames(settle(edit runtime), 0, million + 1)

  runtime.set_global(:nil)
  stats = runtime.collect_full()
  verify_frames(stats, 0, 0)
  verify("frames freed", stats.frames_freed, million + 1)
  verify("objects kept", stats.objects_kept, 0)
}

fn nested_generators() {
  var runtime = Runtime.new()
  for _ in 0..million {
    generator = runtime.spawn(0)
    runtime.resume(generator)
    runtime.collect_if_due()
  }

  verify_frames(settle(edit runtime), 1, million - 1)
  runtime.unwind(million)
  verify("objects freed", runtime.collect_full().objects_freed, million)
}

// Each generator keeps a box with its index. Every third one is abandoned, so the rest have to
// move.
fn table_of_generators() {
  var runtime = Runtime.new()
  tasks = runtime.allocate(million)
  runtime.set_global(:object(tasks))
  for index in 0..million {
    generator = runtime.spawn(4)
    runtime.set_field(object_in(runtime.global()), index, :object(generator))
    runtime.collect_if_due()
  }

  for step in 0..million {
    index = step * 7919 % million
    runtime.resume(object_in(runtime.field(object_in(runtime.global()), index)))
    box = runtime.allocate(1, [:number(index)])
    runtime.push_frame(1, [:object(box)])
    runtime.collect_if_due()
    kept = runtime.slot(0)
    runtime.pop_frame()
    runtime.set_slot(3, kept)
    runtime.pause()
  }

  verify_frames(settle(edit runtime), 0, million)
  for index in 0..million by 3 { runtime.set_field(object_in(runtime.global()), index, :nil) }
  stats = runtime.collect_full()
  verify("stacks freed", stats.stacks_freed, 333_334)
  verify("objects kept", stats.objects_kept, 1 + 2 * 666_666)
  for index in 0..million {
    :object(generator) = runtime.field(object_in(runtime.global()), index) else continue
    box = object_in(runtime.generator_frames(generator)[0][3])
    if runtime.field(box, 0) != :number(index) { panic("a generator has lost its box") }
  }
}

// The list grows at its tail, so old cells refer to young ones.
fn long_list() {
  var runtime = Runtime.new()
  head = runtime.allocate(2, [:number(0)])
  runtime.set_global(:object(head))
  runtime.push_frame(1, [:object(head)])
  for number in 1..million {
    cell = runtime.allocate(2, [:number(number)])
    runtime.set_field(object_in(runtime.slot(0)), 1, :object(cell))
    runtime.set_slot(0, :object(cell))
    runtime.collect_if_due()
  }

  runtime.set_global(runtime.field(object_in(runtime.global()), 1))
  verify("objects kept", runtime.collect_full().objects_kept, million - 1)
  var rest = runtime.global()
  for number in 1..million {
    if runtime.field(object_in(rest), 0) != :number(number) { panic("a cell has lost its number") }
    rest = runtime.field(object_in(rest), 1)
  }
}

fn descend(edit runtime: Runtime) {
  for level in 0..million {
    box = runtime.allocate(1, [:number(level)])
    runtime.push_frame(1, [:object(box)])
    runtime.collect_if_due()
  }
}

// Lets every object grow old, and then collects once more.
fn settle(edit runtime: Runtime) -> Stats {
  runtime.collect_young()
  runtime.collect_young()
  runtime.collect_young()
}

fn verify_frames(stats: Stats, scanned: Int, skipped: Int) {
  verify("frames scanned", stats.frames_scanned, scanned)
  verify("frames skipped", stats.frames_skipped, skipped)
}

fn verify_catch(caught: Catch, handler: Int, frames_removed: Int) {
  :number(number) = caught.handler else panic("a handler has lost its number")
  verify("handler", number, handler)
  verify("frames removed", caught.frames_removed, frames_removed)
}

data Mismatch { what: Text, found: Int, expected: Int }

fn verify(what: Str, found: Int, expected: Int) {
  if found != expected { fail Mismatch { what, found, expected } }
}

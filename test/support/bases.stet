// Builds the deep stacks that the timing scripts work on top of.

import watermarks { Options, Runtime }

// The size of a segment that holds any of these whole.
pub const huge_segment = 1 << 24

// What there is a lot of. A guest is a generator that shares its resumer's stack.
pub type Shape =
  | frames
  | frames_in_guest
  | frames_in_generator
  | guests
  | nested_generators
  // Four frames at the top, with many slots each.
  | wide_frames
  // One frame with many slots, and any handlers. It's beneath five others, since the running frame
  // is always scanned and listed.
  | crowded_frame

// With `has_handlers`, there are as many handlers too, which each hold an object. Guests get none,
// since that would give them stacks of their own.
pub data Base { shape: Shape, segment_words: Int = 4096, has_handlers: Bool = false }

pub fn built(base: Base, size: Size) -> Runtime {
  var runtime = Runtime.new(Options { segment_words: base.segment_words })
  runtime.push_frame(if base.shape is :crowded_frame { size } else { 0 })
  if base.shape is :frames_in_guest { start_generator(edit runtime, 1) }

  // This is too many slots for a guest.
  if base.shape is :frames_in_generator { start_generator(edit runtime, 32) }

  for _ in 0..size {
    match base.shape {
      :frames | :frames_in_guest | :frames_in_generator => runtime.push_frame(1)
      :guests | :nested_generators => start_generator(edit runtime, 1)
      :wide_frames | :crowded_frame => {}
    }

    if base.has_handlers and base.shape is not :guests {
      box = runtime.allocate(1)
      runtime.add_handler(:object(box))
    }
  }

  match base.shape {
    :wide_frames => for _ in 0..4 { runtime.push_frame(size) }
    :crowded_frame => for _ in 0..5 { runtime.push_frame(0) }
    // A collection gives guests stacks of their own.
    :nested_generators => runtime.collect_full()
    :frames | :frames_in_guest | :frames_in_generator | :guests => {}
  }

  runtime
}

// The same with every watermark raised, unless there are guests, which a collection would move out.
pub fn settled(base: Base, size: Size) -> Runtime {
  var runtime = built(base, size)
  if base.shape is not :guests | :frames_in_guest { runtime.collect_full() }
  runtime
}

fn start_generator(edit runtime: Runtime, slots: Size) {
  generator = runtime.spawn(slots)
  runtime.resume(generator) catch _ { panic("a new generator is paused") }
}

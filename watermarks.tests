import ./test/support/values { object_in }
import ./tests/helpers { scanned_and_skipped }

test "a frame starts with its arguments, and a return uncovers its caller" {
  var runtime = Runtime.new()
  runtime.push_frame(2, [:number(7)])
  runtime.push_frame(0)
  runtime.push_frame(1)
  expect runtime.main_frames() == [[:number(7), :nil], [], [:nil]]
  runtime.unwind(2)
  expect runtime.depth() == 1 and runtime.slot(0) == :number(7)
  runtime.pop_frame()
  expect runtime.depth() == 0
}

test "slots, fields and the global hold numbers of 63 bits" {
  value: Value = :number(each(-(1 << 62), -1, 0, 1, (1 << 62) - 1))
  var runtime = Runtime.new()
  runtime.push_frame(1, [value])
  runtime.set_global(value)
  object = runtime.allocate(1, [value])
  expect runtime.slot(0) == value and runtime.global() == value
  expect runtime.field(object, 0) == value
}

test "objects refer to each other" {
  var runtime = Runtime.new()
  empty = runtime.allocate(0)
  pair = runtime.allocate(2, [:object(empty)])
  expect runtime.field(pair, 0) == :object(empty) and runtime.field(pair, 1) == :nil
  runtime.set_field(pair, 1, :object(pair))
  expect runtime.field(pair, 1) == :object(pair)
  expect runtime.objects() == [empty, pair] and runtime.field_count(pair) == 2
}

test "a Ref from before a runtime was copied leads to each one's own object" {
  var original = Runtime.new()
  z = original.allocate(1, [:number(1)])
  saved = copy original
  original.set_field(z, 0, :number(2))
  expect original.field(z, 0) == :number(2) and saved.field(z, 0) == :number(1)
}

fn Runtime.boxed(edit self, number: Number) -> Value { :object(@allocate(1, [:number(number)])) }

fn Runtime.unboxed(self, value: Value) -> Value { @field(object_in(value), 0) }

// Pushes frames whose one slot holds a new box, with 0 in the first, 1 in the next, and so on.
fn Runtime.descend(edit self, frames: Size) {
  for number in 0..frames {
    box = @boxed(number)
    @push_frame(1, [box])
  }
}

test "frames are scanned until their objects are old, and then only the running one is" {
  tenure_age = each(1, 2, 32)
  var runtime = Runtime.new(Options { segment_words: 16, tenure_age })
  runtime.descend(100)
  for _ in 0..tenure_age {
    expect scanned_and_skipped(runtime.collect_young()) == (100, 0)
  }

  expect scanned_and_skipped(runtime.collect_young()) == (1, 99)
  for number in reverse 0..100 {
    expect runtime.watermark() == number and runtime.unboxed(runtime.slot(0)) == :number(number)
    runtime.pop_frame()
  }
}

test "a frame that was returned to is scanned, though it's buried again by then" {
  var runtime = Runtime.new(Options { segment_words: 16, tenure_age: 1 })
  runtime.descend(100)
  runtime.collect_young()
  if each(true, false) {
    runtime.unwind(30)
  } else {
    for _ in 0..30 { runtime.pop_frame() }
  }

  box = runtime.boxed(-1)
  runtime.set_slot(0, box)
  runtime.descend(30)

  expect scanned_and_skipped(runtime.collect_young()) == (31, 69)
  runtime.unwind(30)
  expect runtime.unboxed(runtime.slot(0)) == :number(-1)
}

test "a young object survives in an old one that only a skipped frame holds" {
  var runtime = Runtime.new(Options { tenure_age: 3 })
  runtime.descend(2)
  runtime.collect_full()
  box = runtime.boxed(42)
  runtime.set_field(object_in(runtime.main_frames()[0][0]), 0, box)
  for _ in 0..4 {
    expect scanned_and_skipped(runtime.collect_young()) == (1, 1)
  }

  runtime.pop_frame()
  expect runtime.unboxed(runtime.unboxed(runtime.slot(0))) == :number(42)
  expect runtime.heap.remembered_fields.is_empty()
}

test "a field of an old object is remembered by itself, and once however often it's written" {
  var runtime = Runtime.new(Options { tenure_age: 3 })
  large = runtime.allocate(1000)
  runtime.set_global(:object(large))
  runtime.collect_full()
  box = runtime.boxed(42)
  for value in [box, :nil, box, box] { runtime.set_field(object_in(runtime.global()), 700, value) }
  for _ in 0..3 {
    expect runtime.heap.remembered_fields.size == 1 and runtime.collect_young().objects_kept == 2
  }

  expect runtime.heap.remembered_fields.is_empty()
  expect runtime.unboxed(runtime.field(object_in(runtime.global()), 700)) == :number(42)
}

test "objects with no fields stay distinct through collections" {
  var runtime = Runtime.new()
  empties: List<Value> = List.filled_by(3, _ => Value.object(runtime.allocate(0)))
  runtime.push_frame(3, [empties[2], empties[0], empties[2]])
  for is_full in [false, false, true] {
    stats = if is_full { runtime.collect_full() } else { runtime.collect_young() }
    expect stats.objects_kept == 2 and runtime.objects().size == 2
    expect runtime.slot(0) == runtime.slot(2) and runtime.slot(0) != runtime.slot(1)
  }
}

test "young garbage goes at once, and old garbage waits for a full collection" {
  var runtime = Runtime.new(Options { tenure_age: 1 })
  runtime.descend(10)
  runtime.unwind(3)
  expect runtime.collect_young() == Stats {
    kind: :young,
    frames_scanned: 7,
    objects_kept: 7,
    objects_promoted: 7,
    objects_freed: 3,
  }

  runtime.unwind(4)
  expect runtime.collect_young().objects_freed == 0
  expect runtime.collect_full()
    == Stats { kind: :full, frames_scanned: 3, objects_kept: 3, objects_freed: 4 }
  expect runtime.unboxed(runtime.slot(0)) == :number(2)
}

// Makes a generator that's paused with a box in each frame above its first.
fn Runtime.deep_generator(edit self, depth: Size) -> Value {
  generator = @spawn(0)
  @resume(generator)
  @descend(depth - 1)
  @pause()
  :object(generator)
}

test "a generator keeps its frames while it's paused, and finishes with its last return" {
  var runtime = Runtime.new()
  runtime.push_frame(1, [:number(1)])
  generator = runtime.spawn(1, [:number(2)])
  runtime.resume(generator)
  runtime.push_frame(1, [:number(3)])
  expect runtime.depth() == 3 and runtime.running_generator() == generator
  expect runtime.resume(generator) fails :already_active

  runtime.pause()
  expect runtime.depth() == 1 and runtime.slot(0) == :number(1)
  expect runtime.generator_frames(generator) == [[:number(2)], [:number(3)]]

  runtime.resume(generator)
  runtime.pop_frame()
  runtime.pop_frame()
  expect runtime.running_generator() is none and runtime.slot(0) == :number(1)
  expect runtime.resume(generator) fails :finished
  plain = runtime.allocate(2)
  expect runtime.resume(plain) fails :not_a_generator
}

test "an idle generator is skipped, and one that was resumed costs its top frame" {
  var runtime = Runtime.new(Options { segment_words: 16, tenure_age: 1 })
  generator = runtime.deep_generator(50)
  runtime.set_global(generator)
  expect scanned_and_skipped(runtime.collect_young()) == (50, 0)
  expect scanned_and_skipped(runtime.collect_young()) == (0, 50)

  runtime.resume(object_in(runtime.global()))
  box = runtime.boxed(-1)
  runtime.set_slot(0, box)
  runtime.pause()
  expect scanned_and_skipped(runtime.collect_young()) == (1, 49)
  expect runtime.heap.remembered_generators.is_empty()
  runtime.resume(object_in(runtime.global()))
  expect runtime.unboxed(runtime.slot(0)) == :number(-1)
}

test "forgetting the watermarks reaches every generator that hasn't finished, each time" {
  var runtime = Runtime.new()
  runtime.push_frame(1)
  generators = List.filled_by(1000, _ => Value.object(runtime.spawn(40)))
  runtime.set_global(:object(runtime.allocate(1000, generators)))
  runtime.collect_full()
  for index in 0..1000 {
    if index % 5 >= 2 { continue }
    runtime.resume(object_in(runtime.field(object_in(runtime.global()), index)))
    runtime.pop_frame()
  }

  for _ in 0..2 {
    runtime.forget_watermarks()
    expect scanned_and_skipped(runtime.collect_young()) == (601, 0)
    expect scanned_and_skipped(runtime.collect_young()) == (1, 600)
  }

  expect runtime.collect_full().objects_kept == 1001
}

test "a paused stack that only refers to itself dies unscanned, with all that it holds" {
  var runtime = Runtime.new()
  generator = runtime.deep_generator(10)
  runtime.resume(object_in(generator))
  runtime.push_frame(1, [generator])
  is_old = each(false, true)
  if is_old { expect runtime.collect_full().objects_freed == 0 }
  runtime.pause()

  stats = if is_old { runtime.collect_full() } else { runtime.collect_young() }
  expect stats == Stats { kind: stats.kind, stacks_freed: 1, frames_freed: 11, objects_freed: 10 }
}

test "a generator that's paused in its first frame is packed by the next collection, if it fits" {
  slots = each(0, 1, 2, 31, 32)
  var runtime = Runtime.new()
  box = runtime.boxed(7)
  generator = runtime.spawn(slots, List.filled(slots, box), fields: 1)
  runtime.set_global(:object(generator))
  runtime.resume(generator)
  runtime.push_frame(1)
  runtime.pause()
  if each(false, true) { runtime.collect_full() }
  runtime.resume(object_in(runtime.global()))
  runtime.pop_frame()
  runtime.pause()

  expect scanned_and_skipped(runtime.collect_young()) == (1, 0)
  moved = object_in(runtime.global())
  expect runtime.heap.header(moved.word).has(headers.packed_flag) == (slots < 32)
  expect runtime.field(moved, 0) == :nil and runtime.field_count(moved) == 1
  runtime.resume(moved)
  for slot in 0..slots { expect runtime.unboxed(runtime.slot(slot)) == :number(7) }
}

test "generators that resume each other keep their frames apart, wherever a segment ends" {
  var runtime = Runtime.new(Options { segment_words: each(1..17) })
  runtime.push_frame(1, [:number(0)])
  outer = runtime.spawn(1, [:number(1)])
  inner = runtime.spawn(1, [:number(3)])
  runtime.resume(outer)
  runtime.push_frame(1, [:number(2)])
  runtime.resume(inner)
  runtime.set_slot(0, :number(4))
  runtime.push_frame(0)
  expect runtime.depth() == 5 and runtime.main_frames() == [[:number(0)]]
  expect runtime.generator_frames(outer) == [[:number(1)], [:number(2)]]
  expect runtime.generator_frames(inner) == [[:number(4)], []]

  runtime.pause()
  expect runtime.running_generator() == outer and runtime.slot(0) == :number(2)
  runtime.resume(inner)
  runtime.unwind(3)
  expect runtime.generator_state(inner) == :finished and runtime.slot(0) == :number(1)
  runtime.pause()
  expect runtime.depth() == 1 and runtime.generator_frames(outer) == [[:number(1)]]
}

// No call shows this, so the tests in tests/ ask here.
pub fn is_packed_and_paused(runtime: Runtime, generator: Ref) -> Bool {
  runtime.heap.header(generator.word).is_packed_and_paused()
}

test "a generator that pauses where it started stays packed, however deep its resumer is" {
  var runtime = Runtime.new(Options { segment_words: 16 })
  runtime.descend(each(0..20))
  generator = runtime.spawn(4)
  runtime.resume(generator)
  runtime.descend(5)
  runtime.unwind(5)
  runtime.pause()
  expect is_packed_and_paused(runtime, generator)
}

test "unwinding goes on through generators into their resumers" {
  var runtime = Runtime.new()
  runtime.descend(5)
  for _ in 0..3 {
    generator = runtime.deep_generator(4)
    runtime.resume(object_in(generator))
  }

  runtime.collect_full()
  expect scanned_and_skipped(runtime.collect_young()) == (1, 16)
  innermost = try runtime.running_generator()
  runtime.unwind(14)
  expect runtime.generator_state(innermost) == :finished and runtime.running_generator() is none
  expect runtime.depth() == 3 and runtime.watermark() == 2
}

test "a collection is due after each nursery's worth of allocation" {
  var runtime = Runtime.new(Options { nursery_words: 100 })
  for count in 1..=200 {
    _ = runtime.allocate(9)
    expect (runtime.collect_if_due() is not none) == (count % 10 == 0)
  }
}

test "once no collection is due, the check stays on its quick path until one could be" {
  var runtime = Runtime.new(Options { nursery_words: 100 })
  runtime.push_frame(9)
  expect runtime.collect_if_due() is none and runtime.stacks.pacer.quiet_until == 90
}

test "abandoned stacks don't pile up, though they allocate almost no objects" {
  depth = each(10, 300)
  var runtime = Runtime.new(Options { nursery_words: 200 })
  for _ in 0..300 {
    generator = runtime.spawn(0)
    runtime.resume(generator)
    for _ in 0..depth {
      runtime.push_frame(1)
      runtime.collect_if_due()
    }

    runtime.pause()
    expect runtime.usage().stacks < 2500 and runtime.stacks.total_frames() < 1250
  }
}

test "spare segments don't pile up when a generator keeps going deep and pausing shallow" {
  depth = each(120, 300)
  var runtime = Runtime.new(Options { segment_words: 256 })
  generator = object_in(runtime.deep_generator(2))
  for _ in 0..20 {
    runtime.resume(generator)
    for _ in 0..depth { runtime.push_frame(1) }
    runtime.unwind(depth)
    runtime.pause()
    expect runtime.stacks.pool.spare_segments() <= 2
  }

  runtime.collect_full()
  expect runtime.stacks.pool.spare_segments() == 0
}

test "a long descent scans each frame a few times, however many collections it sees" {
  var runtime = Runtime.new(Options { nursery_words: 64 }), scanned = 0
  for _ in 0..20_000 {
    runtime.descend(1)
    if runtime.collect_if_due() is some(stats) { scanned += stats.frames_scanned }
  }

  expect runtime.collections == 1250 and scanned < 5 * 20_000
}

test "a young resumer survives when only an old, waiting generator leads to it" {
  var runtime = Runtime.new(Options { tenure_age: 3 })
  middle = runtime.deep_generator(1)
  runtime.set_global(middle)
  runtime.collect_full()

  outer = runtime.spawn(1, [:number(7)])
  inner = runtime.spawn(0)
  for generator in [outer, object_in(runtime.global()), inner] { runtime.resume(generator) }
  for _ in 0..4 { expect runtime.collect_young().objects_kept == 3 }
  runtime.pause()
  runtime.pause()
  expect runtime.slot(0) == :number(7)
}

test "a full collection gives back old space that's over four times all that's live" {
  var runtime = Runtime.new()
  for fields in [10, 100_000, 200_000] {
    object = runtime.allocate(fields, [:number(fields)])
    runtime.push_frame(1, [:object(object)])
  }

  runtime.collect_full()
  room = runtime.heap.tenured.words.size
  runtime.pop_frame()
  expect runtime.collect_full().objects_freed == 1 and runtime.heap.tenured.words.size == room

  runtime.pop_frame()
  runtime.collect_full()
  expect runtime.heap.tenured.words.size < 2000 and runtime.unboxed(runtime.slot(0)) == :number(10)
}

test "the young spaces give back the room of a burst, once a quiet nursery follows it" {
  var runtime = Runtime.new()
  burst = runtime.allocate(100_000)
  runtime.set_global(:object(burst))
  runtime.collect_young()
  expect runtime.heap.young.words.size > 100_000 and runtime.heap.from_space.words.size > 100_000

  runtime.set_global(:nil)
  for _ in 0..2 { runtime.collect_young() }
  expect runtime.heap.young.words.size < 2000 and runtime.heap.from_space.words.size < 2000
}

test "emptied segments are used again, and a full collection keeps as many as the stacks fill" {
  var runtime = Runtime.new(Options { segment_words: 16 })
  runtime.descend(80)
  runtime.unwind(72)
  expect runtime.stacks.pool.spare_segments() == 9
  runtime.descend(16)
  runtime.collect_young()
  expect runtime.stacks.pool.spare_segments() == 7
  runtime.collect_full()
  expect runtime.stacks.pool.spare_segments() == 3
}

test "generators keep their stacks when a full collection closes up the table" {
  var runtime = Runtime.new(), kept = List<Value>()
  for number in 0..3 {
    for _ in 0..10 { _ = runtime.deep_generator(2) }
    kept.push(:object(runtime.spawn(32, [:number(number)])))
  }

  runtime.push_frame(1, [kept[0]])
  runtime.resume(object_in(kept[2]))
  runtime.resume(object_in(kept[1]))
  expect runtime.collect_full().stacks_freed == 30

  _ = runtime.deep_generator(2)
  expect runtime.slot(0) == :number(1)
  runtime.pause()
  expect runtime.slot(0) == :number(2)
  runtime.pause()
  runtime.resume(object_in(runtime.slot(0)))
  expect runtime.slot(0) == :number(0)
}

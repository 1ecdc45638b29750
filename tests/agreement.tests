// Runs the same steps on the package and on the plain model, and compares all that can be seen.

import random
import watermarks { Catch, GeneratorState, NoHandler, Number, Options, Ref, Runtime, Stats, Value }
import ./model { Cell, Counts, Frame, Model, Object }

// Each u8 is a pick among whatever there is to choose from at that point.
type Step =
  | push(u8, u8)
  | pop
  | unwind(u8)
  | put(Source, Target)
  | remove_handler
  | throw
  | cancel(u8)
  | backtrace(u8)
  | read_frame(u8)
  | resume(u8)
  | pause
  | forget_watermarks
  | collect_young
  | collect_full
  | collect_if_due

type Source = nil | number(Number) | existing(u8) | new_object(u8) | new_generator(u8, u8)
type Target = slot(u8) | frame_slot(u8, u8) | field(u8, u8) | global | new_handler | nowhere

// Field 0 of each object holds its id in the model, and is never overwritten.
type Pair { runtime: Runtime, model: Model, nursery_words: Int }

fn Pair.new(options: Options) -> Pair {
  Pair {
    runtime: Runtime.new(options),
    model: Model { tenure_age: options.tenure_age },
    nursery_words: options.nursery_words,
  }
}

// Most frames and objects are below `usual` in size, and one in sixteen is anything up to 76.
fn size_from(pick: u8, usual: Int) -> Size {
  if pick >= 240 { 1 + 5 * (Int(pick) - 240) } else { Int(pick) % usual }
}

fn Pair.step(edit self, step: Step) {
  match step {
    :push(size, pick) => {
      slots = @mixed_cells(size_from(size, 4), pick)
      @runtime.push_frame(slots.size, @arguments(slots))
      @model.running().push(Frame { slots })
    }
    :pop => if @model.depth() > 0 {
      @runtime.pop_frame()
      @model.pop_frame()
    }
    :unwind(pick) => {
      count = Int(pick) % (@model.depth() + 1)
      @runtime.unwind(count)
      for _ in 0..count { @model.pop_frame() }
    }
    :put(source, target) => {
      cell = @make(source)
      @put(cell, target)
    }
    :remove_handler => if @model.depth() > 0 and not @model.running_frame().handlers.is_empty() {
      @runtime.remove_handler()
      @model.running_frame().handlers.pop()
    }
    :throw => if @model.throw() is some(expected) {
      caught = @runtime.throw()
      expect @landing(caught) == expected
    } else {
      expect @runtime.throw() fails NoHandler {}
    }
    :cancel(pick) => @cancel(pick)
    :backtrace(pick) => @compare_backtrace(Int(pick) % (@model.depth() + 2))
    :read_frame(pick) => if @model.depth() > 0 { @compare_frame(Int(pick) % @model.depth()) }
    :resume(pick) => @resume(pick)
    :pause => if not @model.active.is_empty() {
      @runtime.pause()
      @model.pause()
    }
    :forget_watermarks => {
      @runtime.forget_watermarks()
      @model.forget_checks()
    }
    :collect_young | :collect_full => {
      is_full = step is :collect_full
      stats = if is_full { @runtime.collect_full() } else { @runtime.collect_young() }
      expect counts(stats) == @model.collect(is_full)
      @compare_contents()
    }
    :collect_if_due => {
      stats = @runtime.collect_if_due()
      expect stats.map(done => done.kind is :full) == @model.due(@nursery_words)
      if stats is some(done) {
        expect counts(done) == @model.collect(done.kind is :full)
        @compare_contents()
      }
    }
  }

  if @model.running().last() is some(frame) {
    expect List.filled_by(frame.slots.size, slot => @cell(@runtime.slot(slot))) == frame.slots
  }

  expect @runtime.depth() == @model.depth()
  expect @runtime.watermark() == @model.skippable(@model.running())
  expect @runtime.running_generator().map(generator => @id(generator)) == @model.active.last()
}

fn Pair.make(edit self, source: Source) -> Cell {
  id: Cell = :number(@model.next_id)
  match source {
    :nil => :nil
    :number(number) => :number(number)
    :existing(pick) => @existing(pick)
    :new_object(pick) => {
      fields = [id] + @mixed_cells(size_from(pick, 3), pick)
      _ = @runtime.allocate(fields.size, @arguments(fields))
      :object(@model.add(Object { fields }))
    }
    :new_generator(pick, size) => {
      slots = @mixed_cells(size_from(pick, 3), pick)
      fields = [id] + List.filled(size_from(size, 3), Cell.nil)
      generator = @runtime.spawn(slots.size, @arguments(slots), fields.size)
      @runtime.set_field(generator, 0, @value(id))
      :object(@model.add(Object { fields, is_generator: true, frames: [Frame { slots }] }))
    }
  }
}

fn Pair.put(edit self, cell: Cell, target: Target) {
  value = @value(cell)
  match target {
    :slot(pick) => {
      edit frames = @model.running()
      if frames.is_empty() { return }
      edit slots = frames[frames.size - 1].slots
      if slots.is_empty() { return }
      @runtime.set_slot(Int(pick) % slots.size, value)
      slots[Int(pick) % slots.size] = cell
    }
    :frame_slot(pick, slot_pick) => if @model.depth() > 0 {
      place = Int(pick) % @model.depth()
      slots = @model.frame_at(place).slots.size
      if slots == 0 { return }
      @runtime.set_frame_slot(place, Int(slot_pick) % slots, value)
      @model.set_frame_slot(place, Int(slot_pick) % slots, cell)
      @compare_frame(place)
      @compare_backtrace(@model.depth())
    }
    :field(pick, field_pick) => {
      id = picked(@model.objects.keys(), pick) else return
      object = @ref(id)
      edit fields = @model.object(id).fields
      if fields.size == 1 { return }
      field = 1 + Int(field_pick) % (fields.size - 1)
      @runtime.set_field(object, field, value)
      fields[field] = cell
    }
    :global => {
      @runtime.set_global(value)
      @model.global = cell
    }
    :new_handler => if @model.depth() > 0 {
      @runtime.add_handler(value)
      @model.running_frame().handlers.push(cell)
    }
    :nowhere => {}
  }
}

fn Pair.resume(edit self, pick: u8) {
  ids = @model.objects.keys().filter(id => @model.object(id).is_generator)
  id = picked(ids, pick) else return
  generator = @ref(id)
  match @state(id) else panic("it's a generator") {
    :paused => {
      @runtime.resume(generator)
      @model.resume(id)
    }
    :active => expect @runtime.resume(generator) fails :already_active
    :finished => expect @runtime.resume(generator) fails :finished
  }
}

fn Pair.cancel(edit self, pick: u8) {
  // Most objects can't be cancelled, so an even pick chooses among those that can.
  ids = @model.objects.keys().filter(id => pick % 2 == 1 or @state(id) == :paused)
  id = picked(ids, pick / 2) else return
  generator = @ref(id)
  match @state(id) {
    :paused => match @runtime.cancel(generator) {
      :caught(caught) => expect @model.cancel(id) == @landing(caught)
      :finished => expect @model.cancel(id) is none
    }
    :active => expect @runtime.cancel(generator) fails :already_active
    :finished => expect @runtime.cancel(generator) fails :finished
    none => expect @runtime.cancel(generator) fails :not_a_generator
  }

  expect @runtime.generator_state(generator) == @state(id)
}

fn Pair.compare_contents(self) {
  expect @runtime.objects().map(object => @id(object)).sorted() == @model.objects.keys()
  expect @cell(@runtime.global()) == @model.global
  expect @cells(@runtime.main_frames()) == @model.main.map(frame => frame.slots)
  @compare_backtrace(@model.depth())
  for object in @runtime.objects() {
    expected = @model.object(@id(object))
    fields = List.filled_by(@runtime.field_count(object), at => @cell(@runtime.field(object, at)))
    expect fields == expected.fields and @runtime.generator_state(object) == @state(@id(object))
    if expected.is_generator {
      expect @cells(@runtime.generator_frames(object)) == expected.frames.map(frame => frame.slots)
    }
  }
}

fn Pair.compare_backtrace(self, count: Size) {
  traced = @runtime.backtrace(count).map(
    frame => (
      frame.slots.map(value => @cell(value)),
      frame.handlers.map(value => @cell(value)),
      frame.generator.map(generator => @id(generator)),
    )
  )

  expect traced == @model.backtrace(count)
}

fn Pair.compare_frame(self, place: Int) {
  slots = @model.frame_at(place).slots
  expect List.filled_by(slots.size, slot => @cell(@runtime.frame_slot(place, slot))) == slots
}

fn Pair.state(self, id: Int) -> GeneratorState? {
  if not @model.object(id).is_generator { return none }
  if @model.active.has(id) { return :active }
  if @model.object(id).frames.is_empty() { :finished } else { :paused }
}

fn picked(ids: [Int], pick: u8) -> Int? {
  if ids.is_empty() { none } else { ids[Int(pick) % ids.size] }
}

fn Pair.existing(self, pick: u8) -> Cell {
  if picked(@model.objects.keys(), pick) is some(id) { :object(id) } else { :nil }
}

// Neighbors differ, so that a value in the wrong place shows.
fn Pair.mixed_cells(self, count: Size, pick: u8) -> List<Cell> {
  List.filled_by(count, at => match (Int(pick) + at) % 7 {
    5 => Cell.number(at)
    6 => Cell.nil
    else => @existing(pick +% u8.wrap(at))
  })
}

fn Pair.id(self, object: Ref) -> Int {
  :number(id) = @runtime.field(object, 0) else panic("an object has lost its id")
  id
}

fn Pair.ref(self, id: Int) -> Ref {
  @runtime.objects().first_where(object => @id(object) == id) else panic("an object is missing")
}

fn Pair.value(self, cell: Cell) -> Value {
  match cell {
    :nil => :nil
    :number(number) => :number(number)
    :object(id) => :object(@ref(id))
  }
}

// Leaves out the nils at the end, for the runtime to fill in.
fn Pair.arguments(self, cells: [Cell]) -> List<Value> {
  last = cells.find_last_where(cell => cell != :nil) else return []
  cells[..last + 1].map(cell => @value(cell))
}

fn Pair.cell(self, value: Value) -> Cell {
  match value {
    :nil => :nil
    :number(number) => :number(number)
    :object(object) => :object(@id(object))
  }
}

fn Pair.cells(self, frames: [List<Value>]) -> List<List<Cell>> {
  frames.map(frame => frame.map(value => @cell(value)))
}

fn Pair.landing(self, caught: Catch) -> (Cell, Int) {
  (@cell(caught.handler), caught.frames_removed)
}

fn counts(stats: Stats) -> Counts {
  Counts {
    frames_scanned: stats.frames_scanned,
    frames_skipped: stats.frames_skipped,
    stacks_freed: stats.stacks_freed,
    frames_freed: stats.frames_freed,
    objects_kept: stats.objects_kept,
    objects_promoted: stats.objects_promoted,
    objects_freed: stats.objects_freed,
  }
}

type SegmentWords = Int where 1 <= it <= 12
type Age = Int where 1 <= it <= 3
type NurseryWords = Int where 1 <= it <= 20

test "any steps agree with scanning every frame" (
  steps: List<Step>,
  segment_words: SegmentWords,
  tenure_age: Age,
  nursery_words: NurseryWords,
) {
  var pair = Pair.new(Options { segment_words, tenure_age, nursery_words })
  for step in steps { pair.step(step) }
  pair.compare_contents()
  pair.step(:collect_young)
  pair.step(:collect_full)
}

// Generated lists are short and even-handed. These steps lean toward deep stacks and old
// generators.
fn likely_step(edit rng: random.Rng) -> Step {
  a = u8(rng.below(256))
  b = u8(rng.below(256))
  target: Target = match rng.below(10) {
    0..=5 => :slot(b)
    6..=8 => :field(b, a)
    else => :global
  }

  match rng.below(100) {
    0..=23 => :push(a, b)
    24..=33 => :pop
    34..=36 => :unwind(if a < 16 { b } else { b % 6 })
    37..=52 => :put(:new_object(a), target)
    53..=58 => :put(:new_generator(a, b), target)
    59..=63 => :put(:existing(a), target)
    64..=66 => :put(:number((Int(a) - 128) * (1 << rng.below(56))), target)
    67..=76 => :resume(a)
    77..=84 => :pause
    85..=97 => :collect_young
    98 => :forget_watermarks
    else => :collect_full
  }
}

test "long runs agree with scanning every frame" {
  set_time_limit(120s)
  seed = each(0..120)
  var rng = random.new(seed)
  var pair =
    Pair.new(Options { segment_words: [1, 5, 16, 4096][seed % 4], tenure_age: 1 + seed % 3 })
  for _ in 0..2000 { pair.step(likely_step(edit rng)) }
}

// Here collections are rarer, so generators are resumed, nested and finished between two of them.
test "long runs agree on when a collection is due" {
  set_time_limit(120s)
  seed = each(0..60)
  var rng = random.new(1000 + seed)
  var pair = Pair.new(Options {
    segment_words: [1, 5, 16, 4096][seed % 4],
    tenure_age: 1 + seed % 3,
    nursery_words: [1, 10, 40, 150, 600][seed % 5],
  })

  for _ in 0..2000 {
    step = likely_step(edit rng)
    if step is :collect_young { pair.compare_contents() } else { pair.step(step) }
    pair.step(:collect_if_due)
  }
}

// Forgetting keeps notes from one call to the next, which every collection has to keep true.
test "long runs that often forget the watermarks agree" {
  set_time_limit(120s)
  seed = each(0..60)
  var rng = random.new(4000 + seed)
  var pair =
    Pair.new(Options { segment_words: [1, 5, 16, 4096][seed % 4], tenure_age: [1, 2, 8][seed % 3] })
  for _ in 0..1000 {
    a = u8(rng.below(256))
    pair.step(match rng.below(20) {
      0..=1 => :forget_watermarks
      2..=3 => :put(:new_generator(a, a), :field(u8(rng.below(256)), a))
      4 => :cancel(a)
      5 => if a < 64 { :collect_full } else { :collect_young }
      else => likely_step(edit rng)
    })
  }
}

// One step in four is about exceptions. Handlers are rare in some runs, and crowded in others.
fn likely_step_with_exceptions(edit rng: random.Rng, handler_odds: Int) -> Step {
  if rng.below(4) > 0 { return likely_step(edit rng) }
  a = u8(rng.below(256))
  if rng.below(10) < handler_odds {
    source: Source = match rng.below(6) {
      0..=2 => :new_object(a)
      3 => :new_generator(a, a)
      4 => :existing(a)
      else => :number(Int(a))
    }

    return :put(source, :new_handler)
  }

  match rng.below(10) {
    0..=1 => :remove_handler
    2..=4 => :throw
    5 => :cancel(a)
    6 => :resume(a)
    7 => :pause
    else => :backtrace(a)
  }
}

test "long runs with exceptions agree" {
  set_time_limit(120s)
  seed = each(0..120)
  var rng = random.new(2000 + seed)
  var pair = Pair.new(Options {
    segment_words: [1, 5, 16, 4096][seed % 4],
    tenure_age: 1 + seed % 3,
    nursery_words: [1, 10, 40, 150, 600][seed % 5],
  })

  is_paced = seed >= 60
  for _ in 0..1500 {
    step = likely_step_with_exceptions(edit rng, 2 + seed % 7)
    if is_paced and step is :collect_young { pair.compare_contents() } else { pair.step(step) }
    if is_paced { pair.step(:collect_if_due) }
  }
}

// One step in four is about places. Half the runs have no handlers, which would evict their guests.
fn likely_step_with_places(edit rng: random.Rng, has_exceptions: Bool) -> Step {
  if rng.below(4) > 0 {
    return if has_exceptions {
      likely_step_with_exceptions(edit rng, 4)
    } else {
      likely_step(edit rng)
    }
  }

  a = u8(rng.below(256))
  target: Target = :frame_slot(u8(rng.below(256)), u8(rng.below(256)))
  match rng.below(12) {
    0..=2 => :resume(a)
    3..=4 => :read_frame(a)
    5..=6 => :put(:new_object(a), target)
    7 => :put(:new_generator(a, a), target)
    8..=9 => :put(:existing(a), target)
    10 => :put(:number(Int(a)), target)
    else => :put(:nil, target)
  }
}

test "long runs with callers' slots agree" {
  set_time_limit(120s)
  seed = each(0..120)
  var rng = random.new(3000 + seed)
  var pair = Pair.new(Options {
    segment_words: [1, 5, 16, 4096][seed % 4],
    tenure_age: 1 + seed % 3,
    nursery_words: [1, 10, 40, 150, 600][seed % 5],
  })

  is_paced = seed >= 60
  for _ in 0..1500 {
    step = likely_step_with_places(edit rng, seed % 8 >= 4)
    if is_paced and step is :collect_young { pair.compare_contents() } else { pair.step(step) }
    if is_paced { pair.step(:collect_if_due) }
  }
}

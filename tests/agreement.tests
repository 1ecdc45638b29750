// Runs the same steps on the package and on the plain model, and compares all that can be seen.
// long_runs.tests does that with thousands of steps.

import watermarks { Catch, GeneratorState, NoHandler, Number, Options, Ref, Runtime, Stats, Value }
import ./model { Cell, Counts, Frame, Model, Object }

// Each u8 is a pick among whatever there is to choose from at that point.
pub type Step =
  | push(u8, u8)
  | pop
  | unwind(u8)
  | put(Source, Target)
  | remove_handler
  | throw
  | cancel(u8)
  | backtrace(u8)
  | read_frame(u8)
  | resume(u8)
  | pause
  | forget_watermarks
  | collect_young
  | collect_full
  | collect_if_due

pub type Source = nil | number(Number) | existing(u8) | new_object(u8) | new_generator(u8, u8)
pub type Target = slot(u8) | frame_slot(u8, u8) | field(u8, u8) | global | new_handler | nowhere

// Field 0 of each object holds its id in the model, and is never overwritten.
pub type Pair { runtime: Runtime, model: Model, nursery_words: Int }

pub fn Pair.new(options: Options) -> Pair {
  Pair {
    runtime: Runtime.new(options),
    model: Model { tenure_age: options.tenure_age },
    nursery_words: options.nursery_words,
  }
}

// Most frames and objects are below `usual` in size, and one in sixteen is anything up to 76.
fn size_from(pick: u8, usual: Int) -> Size {
  if pick >= 240 { 1 + 5 * (Int(pick) - 240) } else { Int(pick) % usual }
}

pub fn Pair.step(edit self, step: Step) {
  match step {
    :push(size, pick) => {
      slots = @mixed_cells(size_from(size, 4), pick)
      @runtime.push_frame(slots.size, @arguments(slots))
      @model.running().push(Frame { slots })
    }
    :pop => if @model.depth() > 0 {
      @runtime.pop_frame()
      @model.pop_frame()
    }
    :unwind(pick) => {
      count = Int(pick) % (@model.depth() + 1)
      @runtime.unwind(count)
      for _ in 0..count { @model.pop_frame() }
    }
    :put(source, target) => {
      cell = @make(source)
      @put(cell, target)
    }
    :remove_handler => if @model.depth() > 0 and not @model.running_frame().handlers.is_empty() {
      @runtime.remove_handler()
      @model.running_frame().handlers.pop()
    }
    :throw => if @model.throw() is some(expected) {
      caught = @runtime.throw()
      expect @landing(caught) == expected
    } else {
      expect @runtime.throw() fails NoHandler {}
    }
    :cancel(pick) => @cancel(pick)
    :backtrace(pick) => @compare_backtrace(Int(pick) % (@model.depth() + 2))
    :read_frame(pick) => if @model.depth() > 0 { @compare_frame(Int(pick) % @model.depth()) }
    :resume(pick) => @resume(pick)
    :pause => if not @model.active.is_empty() {
      @runtime.pause()
      @model.pause()
    }
    :forget_watermarks => {
      @runtime.forget_watermarks()
      @model.forget_checks()
    }
    :collect_young | :collect_full => {
      is_full = step is :collect_full
      stats = if is_full { @runtime.collect_full() } else { @runtime.collect_young() }
      expect counts(stats) == @model.collect(is_full)
      @compare_contents()
    }
    :collect_if_due => {
      stats = @runtime.collect_if_due()
      expect stats.map(done => done.kind is :full) == @model.due(@nursery_words)
      if stats is some(done) {
        expect counts(done) == @model.collect(done.kind is :full)
        @compare_contents()
      }
    }
  }

  if @model.running().last() is some(frame) {
    expect List.filled_by(frame.slots.size, slot => @cell(@runtime.slot(slot))) == frame.slots
  }

  expect @runtime.depth() == @model.depth()
  expect @runtime.watermark() == @model.skippable(@model.running())
  expect @runtime.running_generator().map(generator => @id(generator)) == @model.active.last()
}

fn Pair.make(edit self, source: Source) -> Cell {
  id: Cell = :number(@model.next_id)
  match source {
    :nil => :nil
    :number(number) => :number(number)
    :existing(pick) => @existing(pick)
    :new_object(pick) => {
      fields = [id] + @mixed_cells(size_from(pick, 3), pick)
      _ = @runtime.allocate(fields.size, @arguments(fields))
      :object(@model.add(Object { fields }))
    }
    :new_generator(pick, size) => {
      slots = @mixed_cells(size_from(pick, 3), pick)
      fields = [id] + List.filled(size_from(size, 3), Cell.nil)
      generator = @runtime.spawn(slots.size, @arguments(slots), fields.size)
      @runtime.set_field(generator, 0, @value(id))
      :object(@model.add(Object { fields, is_generator: true, frames: [Frame { slots }] }))
    }
  }
}

fn Pair.put(edit self, cell: Cell, target: Target) {
  value = @value(cell)
  match target {
    :slot(pick) => {
      edit frames = @model.running()
      if frames.is_empty() { return }
      edit slots = frames[frames.size - 1].slots
      if slots.is_empty() { return }
      @runtime.set_slot(Int(pick) % slots.size, value)
      slots[Int(pick) % slots.size] = cell
    }
    :frame_slot(pick, slot_pick) => if @model.depth() > 0 {
      place = Int(pick) % @model.depth()
      slots = @model.frame_at(place).slots.size
      if slots == 0 { return }
      @runtime.set_frame_slot(place, Int(slot_pick) % slots, value)
      @model.set_frame_slot(place, Int(slot_pick) % slots, cell)
      @compare_frame(place)
      @compare_backtrace(@model.depth())
    }
    :field(pick, field_pick) => {
      id = picked(@model.objects.keys(), pick) else return
      object = @ref(id)
      edit fields = @model.object(id).fields
      if fields.size == 1 { return }
      field = 1 + Int(field_pick) % (fields.size - 1)
      @runtime.set_field(object, field, value)
      fields[field] = cell
    }
    :global => {
      @runtime.set_global(value)
      @model.global = cell
    }
    :new_handler => if @model.depth() > 0 {
      @runtime.add_handler(value)
      @model.running_frame().handlers.push(cell)
    }
    :nowhere => {}
  }
}

fn Pair.resume(edit self, pick: u8) {
  ids = @model.objects.keys().filter(id => @model.object(id).is_generator)
  id = picked(ids, pick) else return
  generator = @ref(id)
  match @state(id) else panic("it's a generator") {
    :paused => {
      @runtime.resume(generator)
      @model.resume(id)
    }
    :active => expect @runtime.resume(generator) fails :already_active
    :finished => expect @runtime.resume(generator) fails :finished
  }
}

fn Pair.cancel(edit self, pick: u8) {
  // Most objects can't be cancelled, so an even pick chooses among those that can.
  ids = @model.objects.keys().filter(id => pick % 2 == 1 or @state(id) == :paused)
  id = picked(ids, pick / 2) else return
  generator = @ref(id)
  match @state(id) {
    :paused => match @runtime.cancel(generator) {
      :caught(caught) => expect @model.cancel(id) == @landing(caught)
      :finished => expect @model.cancel(id) is none
    }
    :active => expect @runtime.cancel(generator) fails :already_active
    :finished => expect @runtime.cancel(generator) fails :finished
    none => expect @runtime.cancel(generator) fails :not_a_generator
  }

  expect @runtime.generator_state(generator) == @state(id)
}

pub fn Pair.compare_contents(self) {
  expect @runtime.objects().map(object => @id(object)).sorted() == @model.objects.keys()
  expect @cell(@runtime.global()) == @model.global
  expect @cells(@runtime.main_frames()) == @model.main.map(frame => frame.slots)
  @compare_backtrace(@model.depth())
  for object in @runtime.objects() {
    expected = @model.object(@id(object))
    fields = List.filled_by(@runtime.field_count(object), at => @cell(@runtime.field(object, at)))
    expect fields == expected.fields and @runtime.generator_state(object) == @state(@id(object))
    if expected.is_generator {
      expect @cells(@runtime.generator_frames(object)) == expected.frames.map(frame => frame.slots)
    }
  }
}

fn Pair.compare_backtrace(self, count: Size) {
  traced = @runtime.backtrace(count).map(
    frame => (
      frame.slots.map(value => @cell(value)),
      frame.handlers.map(value => @cell(value)),
      frame.generator.map(generator => @id(generator)),
    )
  )

  expect traced == @model.backtrace(count)
}

fn Pair.compare_frame(self, place: Int) {
  slots = @model.frame_at(place).slots
  expect List.filled_by(slots.size, slot => @cell(@runtime.frame_slot(place, slot))) == slots
}

fn Pair.state(self, id: Int) -> GeneratorState? {
  if not @model.object(id).is_generator { return none }
  if @model.active.has(id) { return :active }
  if @model.object(id).frames.is_empty() { :finished } else { :paused }
}

fn picked(ids: [Int], pick: u8) -> Int? {
  if ids.is_empty() { none } else { ids[Int(pick) % ids.size] }
}

fn Pair.existing(self, pick: u8) -> Cell {
  if picked(@model.objects.keys(), pick) is some(id) { :object(id) } else { :nil }
}

// Neighbors differ, so that a value in the wrong place shows.
fn Pair.mixed_cells(self, count: Size, pick: u8) -> List<Cell> {
  List.filled_by(count, at => match (Int(pick) + at) % 7 {
    5 => Cell.number(at)
    6 => Cell.nil
    else => @existing(pick +% u8.wrap(at))
  })
}

fn Pair.id(self, object: Ref) -> Int {
  :number(id) = @runtime.field(object, 0) else panic("an object has lost its id")
  id
}

fn Pair.ref(self, id: Int) -> Ref {
  @runtime.objects().first_where(object => @id(object) == id) else panic("an object is missing")
}

fn Pair.value(self, cell: Cell) -> Value {
  match cell {
    :nil => :nil
    :number(number) => :number(number)
    :object(id) => :object(@ref(id))
  }
}

// Leaves out the nils at the end, for the runtime to fill in.
fn Pair.arguments(self, cells: [Cell]) -> List<Value> {
  last = cells.find_last_where(cell => cell != :nil) else return []
  cells[..last + 1].map(cell => @value(cell))
}

fn Pair.cell(self, value: Value) -> Cell {
  match value {
    :nil => :nil
    :number(number) => :number(number)
    :object(object) => :object(@id(object))
  }
}

fn Pair.cells(self, frames: [List<Value>]) -> List<List<Cell>> {
  frames.map(frame => frame.map(value => @cell(value)))
}

fn Pair.landing(self, caught: Catch) -> (Cell, Int) {
  (@cell(caught.handler), caught.frames_removed)
}

fn counts(stats: Stats) -> Counts {
  Counts {
    frames_scanned: stats.frames_scanned,
    frames_skipped: stats.frames_skipped,
    stacks_freed: stats.stacks_freed,
    frames_freed: stats.frames_freed,
    objects_kept: stats.objects_kept,
    objects_promoted: stats.objects_promoted,
    objects_freed: stats.objects_freed,
  }
}

type SegmentWords = Int where 1 <= it <= 12
type Age = Int where 1 <= it <= 3
type NurseryWords = Int where 1 <= it <= 20

test "any steps agree with scanning every frame" (
  steps: List<Step>,
  segment_words: SegmentWords,
  tenure_age: Age,
  nursery_words: NurseryWords,
) {
  var pair = Pair.new(Options { segment_words, tenure_age, nursery_words })
  for step in steps { pair.step(step) }
  pair.compare_contents()
  pair.step(:collect_young)
  pair.step(:collect_full)
}

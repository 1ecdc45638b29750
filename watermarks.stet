// Simulated call stacks and a generational heap, whose young collections scan only the frames that
// have changed since the last one.
//
// Collections move objects, and only happen in the methods whose names begin with `collect`. A Ref
// is good until the next of them, so keep what you'll need in a slot, a field or the global, and
// read it again afterward.

pub module

part proofs/runtime_unwinding

import ./core/collector
import ./core/generators
import ./core/headers { Header, generator_flag }
import ./core/heaps { Heap }
import ./core/pacing { Pacer, Usage }
import ./core/rosters { Roster }
import ./core/stack_table { StackTable }
import ./core/words { Word }

// A signed number of 63 bits.
pub type Number = words.Number

// What a slot or a field holds.
pub type Value = nil | number(Number) | object(Ref)

// Refers to an object until the next collection. After that, passing it to the runtime panics, and
// so does comparing it with a newer Ref. Nothing ties it to one runtime, and it can corrupt any
// other. That includes a copy of its runtime that was made before the Ref was given.
pub type Ref { word: Word, collections: Int }

pub Ref is Equal {
  fn equals(self, other: Ref) -> Bool {
    if @collections != other.collections { panic("a collection came between these two Refs") }
    @word == other.word
  }
}

// What one collection did, and whether it was `:young` or `:full`.
pub type Stats = collector.Stats
pub type Kind = pacing.Kind

// A generator is `:paused`, `:finished`, or `:active`, which means that it's running or is waiting
// for one that it resumed.
pub type GeneratorState = generators.State

pub type ResumeError = not_a_generator | already_active | finished

ResumeError is Shown {
  fn text(self) -> Text {
    match self {
      :not_a_generator => "the object isn't a generator"
      :already_active => "the generator is already active"
      :finished => "the generator has finished"
    }
  }
}

// Where a throw landed: the value of the handler that it used up, and how many frames it took off.
pub data Catch { handler: Value, frames_removed: Int }

// A cancelled generator either is running at one of its handlers, or had none and has finished.
pub type Cancellation = caught(Catch) | finished

// A frame in a backtrace. Its handlers are oldest first, and it has no generator on the main stack.
pub data TracedFrame { slots: List<Value>, handlers: List<Value>, generator: Ref? }

pub data NoHandler {}

NoHandler is Shown {
  fn text(self) -> Text { "no active frame has a handler" }
}

// From 1 to 32.
pub type TenureAge = collector.TenureAge

pub type WordCount = Int where it > 0

pub data Options {
  // The size of a stack segment. A frame takes a word for each slot, and one more. A segment may
  // grow to twice this for the generators that are resumed from it.
  segment_words: WordCount = 4096,
  // An object becomes old when it has survived this many young collections. Until then, the
  // watermark can't rise past a frame that refers to it.
  tenure_age: TenureAge = 2,
  // `collect_if_due` collects when objects and stacks have grown by this many words.
  nursery_words: WordCount = 1 << 16,
}

pub type Runtime {
  options: Options,
  heap: Heap,
  stacks: StackTable,
  roster: Roster,
  global_word: Word = words.nil,
  // How many collections there have been.
  pub readonly collections: Int = 0,
}

// Starts with no frames and no objects.
pub fn Runtime.new(options: Options = Options {}) -> Runtime {
  Runtime {
    options,
    heap: Heap {},
    stacks: StackTable.new(options.segment_words, Pacer.new(options.nursery_words)),
    roster: Roster.new(),
  }
}

// Frames

// Pushes a frame, which becomes the running one. Its slots start with the arguments, and then nils.
pub inline fn Runtime.push_frame(edit self, slots: Size, arguments: [Value] = []) {
  require arguments.size <= slots
  claim @depth() == old @depth() + 1 and @watermark() == old @watermark()

  @stacks.push(edit @heap, slots, slot => word_at(arguments, slot, @collections))
}

// Returns from the running frame. A generator finishes when its last frame returns, and control
// goes back to whoever resumed it.
pub inline fn Runtime.pop_frame(edit self) { @stacks.pop(edit @heap) }

// Does the same as `count` calls of `pop_frame`, but drops whole segments at a time.
// proved.stet has that claim.
pub fn Runtime.unwind(edit self, count: Size) {
  require count <= @depth()

  @stacks.unwind(edit @heap, count)
}

// The number of frames that could be popped: the running stack's, and those of its resumers.
pub fn Runtime.depth(self) -> Int { @stacks.active_frames() }

// How many frames at the bottom of the running stack a young collection would skip.
pub fn Runtime.watermark(self) -> Int { @stacks.running_watermark() }

// Reads a slot of the running frame. It panics if there's no such slot.
pub inline fn Runtime.slot(self, slot: Int) -> Value { @decode(@stacks.slot(@heap, slot)) }

pub inline fn Runtime.set_slot(edit self, slot: Int, value: Value) {
  word = @encode(value)
  @stacks.set_slot(edit @heap, slot, word)
}

// Reads a slot of the frame at a place in a backtrace: 0 for the running frame, 1 for its caller,
// and so on through resumers. It panics if there's no such place or slot. It takes no time for the
// frames beneath, and looking doesn't count as running.
pub fn Runtime.frame_slot(self, place: Int, slot: Int) -> Value {
  require 0 <= place < @depth()

  @decode(@stacks.frame_slot(@heap, place, slot))
}

// Writes the slot that `frame_slot` reads. That doesn't count as running either, but a young object
// lowers the watermark to its frame, so young collections scan from there until the object is old.
pub fn Runtime.set_frame_slot(edit self, place: Int, slot: Int, value: Value) {
  require 0 <= place < @depth()

  word = @encode(value)
  @stacks.set_frame_slot(edit @heap, place, slot, word)
}

// Copies the slots of the main stack's frames, outermost first. Looking doesn't count as running.
pub fn Runtime.main_frames(self) -> List<List<Value>> {
  @decode_frames(@stacks.frames(@heap, generators.main_owner))
}

// Exceptions

// Gives the running frame one more handler. Its value is kept alive as a slot's is, until the
// handler is removed or used up, or the frame goes.
pub fn Runtime.add_handler(edit self, value: Value) {
  require @depth() > 0

  word = @encode(value)
  @stacks.add_handler(edit @heap, word)
}

// Removes the running frame's newest handler. It panics if that frame has none.
pub fn Runtime.remove_handler(edit self) {
  if not @stacks.has_handler() { panic("the running frame has no handler") }
  @stacks.remove_handler()
}

// Unwinds to the nearest frame that has a handler, through callers and then resumers, and uses up
// its newest one. If it fails, nothing has changed. It never collects, so keep the exception
// yourself.
pub fn Runtime.throw(edit self) -> Catch fails NoHandler {
  spec handlers = (old @stacks).running_handlers()
  claim if fails { identical(self, old self) }

  // If the running stack has a handler, its newest one answers, and only that one is used up.
  claim if (old @stacks).frames_above_newest() is some(above) {
    succeeds
      and result.frames_removed == above
      and result.handler == @decode(handlers.values()[handlers.count() - 1])
      and @stacks.running_handlers().are_first_of(handlers, handlers.count() - 1)
  }

  frames = @stacks.frames_above_handler(@heap) else fail NoHandler {}
  @land(frames)
}

// Resumes a paused generator and throws, but never past that generator. It fails just where
// `resume` does, and then nothing has changed.
pub fn Runtime.cancel(edit self, generator: Ref) -> Cancellation fails ResumeError {
  claim if fails { identical(self, old self) }

  own_depth = @depth()
  @resume(generator)
  if @stacks.frames_above_own_handler() is some(frames) { return :caught(@land(frames)) }
  @unwind(@depth() - own_depth)
  :finished
}

// Copies up to `count` frames, in the order that a throw looks at them. It takes no time for those
// beneath, and looking doesn't count as running.
pub fn Runtime.backtrace(self, count: Size) -> List<TracedFrame> {
  @stacks.backtrace(@heap, count).map(frame => TracedFrame {
    slots: frame.slots.map(word => @decode(word)),
    handlers: frame.handlers.map(word => @decode(word)),
    generator: frame.generator.map(word => @ref_to(word)),
  })
}

// Gives control to the handler that's beneath this many frames.
fn Runtime.land(edit self, frames_removed: Size) -> Catch {
  @unwind(frames_removed)
  word = @stacks.remove_handler()
  Catch { handler: @decode(word), frames_removed }
}

// Objects

// Makes an object whose fields start with `values`, and then nils. It never collects.
pub inline fn Runtime.allocate(edit self, fields: Size, values: [Value] = []) -> Ref {
  require values.size <= fields

  @ref_to(@heap.allocate(Header.for_object(fields), field => word_at(values, field, @collections)))
}

pub fn Runtime.field_count(self, object: Ref) -> Int {
  @heap.header(@resolve(object)).field_count()
}

pub fn Runtime.field(self, object: Ref, field: Int) -> Value {
  require 0 <= field < @field_count(object)

  @decode(@heap.load(@resolve(object), field))
}

pub fn Runtime.set_field(edit self, object: Ref, field: Int, value: Value) {
  require 0 <= field < @field_count(object)

  @heap.store(@resolve(object), field, @encode(value))
}

// The one root outside the stacks. For many globals, put an object here and use its fields.
pub fn Runtime.global(self) -> Value { @decode(@global_word) }

pub fn Runtime.set_global(edit self, value: Value) { @global_word = @encode(value) }

// Lists every object that hasn't been collected, in no particular order.
pub fn Runtime.objects(self) -> List<Ref> { @heap.objects().map(object => @ref_to(object)) }

// Generators

// Makes a paused generator, whose stack has one frame. It's an object like any other, with `fields`
// fields for your own use, and its stack is freed when it dies or finishes.
pub fn Runtime.spawn(edit self, slots: Size, arguments: [Value] = [], fields: Size = 0) -> Ref {
  require arguments.size <= slots

  generator =
    @stacks.spawn(edit @heap, fields, slots, slot => word_at(arguments, slot, @collections))
  @roster.add(generator)
  @ref_to(generator)
}

// Makes a paused generator's top frame the running one. If it fails, nothing has changed.
pub inline fn Runtime.resume(edit self, generator: Ref) fails ResumeError {
  if not @stacks.try_to_host(edit @heap, @resolve(generator)) { @resume_slowly(generator) }
}

fn Runtime.resume_slowly(edit self, generator: Ref) fails ResumeError {
  state = @generator_state(generator) else fail :not_a_generator
  match state {
    :paused => @stacks.resume(edit @heap, @resolve(generator))
    :active => fail :already_active
    :finished => fail :finished
  }
}

// Pauses the running generator, however deep it is, and goes back to whoever resumed it.
pub inline fn Runtime.pause(edit self) {
  require @running_generator() is not none

  @stacks.pause(edit @heap)
}

// Returns none while the main stack is running.
pub fn Runtime.running_generator(self) -> Ref? { @ref_to(try @stacks.running_generator()) }

// Returns none for an object that isn't a generator.
pub fn Runtime.generator_state(self, object: Ref) -> GeneratorState? {
  word = @resolve(object)
  if @heap.header(word).has(generator_flag) { generators.state(@heap, word) } else { none }
}

// Like `main_frames`, for a generator. One that has finished has no frames. It takes no time for
// the frames of whoever resumed it.
pub fn Runtime.generator_frames(self, generator: Ref) -> List<List<Value>> {
  require @generator_state(generator) is not none

  @decode_frames(@stacks.frames(@heap, @resolve(generator)))
}

// Collections

// Frees the young objects that neither a root nor an old object leads to. It only scans the frames
// above the watermarks.
pub fn Runtime.collect_young(edit self) -> ignorable Stats { @collect(:young) }

// Frees every object that no root leads to, and makes the rest old. It scans every live frame.
pub fn Runtime.collect_full(edit self) -> ignorable Stats { @collect(:full) }

// Collects if enough has been allocated, and chooses which kind. It's cheap when nothing is due, so
// call it wherever you hold no Ref, such as before each call or on each pass of a loop.
pub inline fn Runtime.collect_if_due(edit self) -> ignorable Stats? {
  if @stacks.pacer.is_quiet(@heap.young.top) { none } else { @check_and_collect() }
}

// Makes the next collection scan every frame, as a collector without watermarks would. The same
// objects survive, so this is only for measuring what the watermarks save. A finished generator
// doesn't cost it time again on every call.
pub fn Runtime.forget_watermarks(edit self) { @stacks.forget_watermarks(edit @heap, edit @roster) }

fn Runtime.check_and_collect(edit self) -> Stats? {
  if @stacks.pacer.is_due(@heap.young.top, @stacks.total_words()) {
    return @collect(@stacks.pacer.next_kind(@usage()))
  }

  @stacks.pacer.start_quiet(@stacks.possible_words())
  none
}

fn Runtime.collect(edit self, kind: Kind) -> Stats {
  @collections += 1
  stats = collector.collect(
    edit @heap,
    edit @stacks,
    edit @roster,
    edit @global_word,
    kind,
    @options.tenure_age,
  )
  @stacks.pacer.record(kind, @usage())
  stats
}

fn Runtime.usage(self) -> Usage {
  Usage {
    young_space: @heap.young.top,
    old_space: @heap.tenured.top - @roster.old_packing_words,
    stacks: @stacks.total_words(),
  }
}

// Between the caller's values and the words inside

fn Runtime.ref_to(self, word: Word) -> Ref { Ref { word, collections: @collections } }

inline fn Runtime.resolve(self, object: Ref) -> Word { word_of(:object(object), @collections) }

inline fn Runtime.encode(self, value: Value) -> Word { word_of(value, @collections) }

inline fn word_of(value: Value, collections: Int) -> Word {
  match value {
    :nil => words.nil
    :number(number) => Word.of_number(number)
    :object(object) if object.collections == collections => object.word
    :object(_) => panic("this Ref is from before the last collection")
  }
}

// A new frame or object starts with the caller's values, and then nils.
inline fn word_at(values: [Value], index: Int, collections: Int) -> Word {
  if index < values.size { word_of(values[index], collections) } else { words.nil }
}

fn Runtime.decode(self, word: Word) -> Value {
  if word.is_number() { return :number(word.number()) }
  if word == words.nil { :nil } else { :object(@ref_to(word)) }
}

fn Runtime.decode_frames(self, frames: [List<Word>]) -> List<List<Value>> {
  frames.map(frame => frame.map(word => @decode(word)))
}

// Simulated call stacks and a generational heap, whose young collections scan only the frames that
// have changed since the last one.
//
// Collections move objects, and only happen in the methods whose names begin with `collect`. A Ref
// is good until the next of them, so keep what you'll need in a slot, a field or the global, and
// read it again afterward.

pub module

import ./core/collector
import ./core/heaps { Heap }
import ./core/stacks { Stack }
import ./core/words { Word }

// A signed number of 63 bits.
pub type Number = words.Number

// What a slot or a field holds.
pub type Value = nil | number(Number) | object(Ref)

// Refers to an object until the next collection, and using it after that panics. Nothing ties it to
// one runtime, so use it only with the one that it came from.
pub type Ref { word: Word, collections: Int }

pub Ref is Equal

// What one collection did, and whether it was `:young` or `:full`.
pub type Stats = collector.Stats
pub type Kind = collector.Kind

// From 1 to 32.
pub type TenureAge = collector.TenureAge

pub type WordCount = Int where it > 0

pub data Options {
  // The size of a stack segment. A frame takes a word for each slot, and one more.
  segment_words: WordCount = 4096,
  // An object becomes old when it has survived this many young collections. Until then, the
  // watermark can't rise past a frame that refers to it.
  tenure_age: TenureAge = 2,
}

pub type Runtime {
  options: Options,
  heap: Heap,
  stack: Stack,
  global_word: Word = words.nil,
  // How many collections there have been.
  pub readonly collections: Int = 0,
}

// Starts with no frames and no objects.
pub fn Runtime.new(options: Options = Options {}) -> Runtime {
  Runtime { options, heap: Heap {}, stack: Stack.new() }
}

// Frames

// Pushes a frame, which becomes the running one. Its slots start with the arguments, and then nils.
pub fn Runtime.push_frame(edit self, slots: Size, arguments: [Value] = []) {
  require arguments.size <= slots

  @stack.push(slots, @options.segment_words)
  for slot, argument in arguments { @set_slot(slot, argument) }
}

// Returns from the running frame.
pub fn Runtime.pop_frame(edit self) { @stack.pop() }

// Does the same as `count` calls of `pop_frame`, but drops whole segments at a time.
pub fn Runtime.unwind(edit self, count: Size) {
  require count <= @depth()

  @stack.unwind(count)
}

// The number of frames that could be popped.
pub fn Runtime.depth(self) -> Int { @stack.depth }

// How many frames at the bottom of the running stack a young collection would skip.
pub fn Runtime.watermark(self) -> Int { @stack.watermark }

// Reads a slot of the running frame. It panics if there's no such slot.
pub fn Runtime.slot(self, slot: Int) -> Value { @decode(@stack.get(slot)) }

pub fn Runtime.set_slot(edit self, slot: Int, value: Value) {
  word = @encode(value)
  @stack.set(slot, word)
}

// Copies the slots of the main stack's frames, outermost first. Looking doesn't count as running.
pub fn Runtime.main_frames(self) -> List<List<Value>> { @decode_frames(@stack) }

// Objects

// Makes an object whose fields start with `values`, and then nils. It never collects.
pub fn Runtime.allocate(edit self, fields: Size, values: [Value] = []) -> Ref {
  require values.size <= fields

  object = @heap.allocate(fields)
  for field, value in values { @heap.store(object, field, @encode(value)) }
  @ref_to(object)
}

pub fn Runtime.field_count(self, object: Ref) -> Int {
  @heap.header(@resolve(object)).field_count()
}

pub fn Runtime.field(self, object: Ref, field: Int) -> Value {
  require 0 <= field < @field_count(object)

  @decode(@heap.load(@resolve(object), field))
}

pub fn Runtime.set_field(edit self, object: Ref, field: Int, value: Value) {
  require 0 <= field < @field_count(object)

  @heap.store(@resolve(object), field, @encode(value))
}

// The one root outside the stacks. For many globals, put an object here and use its fields.
pub fn Runtime.global(self) -> Value { @decode(@global_word) }

pub fn Runtime.set_global(edit self, value: Value) { @global_word = @encode(value) }

// Lists every object that hasn't been collected, in no particular order.
pub fn Runtime.objects(self) -> List<Ref> { @heap.objects().map(object => @ref_to(object)) }

// Collections

// Frees the young objects that neither a root nor an old object leads to. It only scans the frames
// above the watermarks.
pub fn Runtime.collect_young(edit self) -> ignorable Stats { @collect(:young) }

// Frees every object that no root leads to, and makes the rest old. It scans every live frame.
pub fn Runtime.collect_full(edit self) -> ignorable Stats { @collect(:full) }

fn Runtime.collect(edit self, kind: Kind) -> Stats {
  stats = collector.collect(edit @heap, edit @stack, edit @global_word, kind, @options.tenure_age)
  @stack.activate()
  @collections += 1
  stats
}

// Between the caller's values and the words inside

fn Runtime.ref_to(self, word: Word) -> Ref { Ref { word, collections: @collections } }

fn Runtime.resolve(self, object: Ref) -> Word {
  if object.collections != @collections { panic("this Ref is from before the last collection") }
  object.word
}

fn Runtime.encode(self, value: Value) -> Word {
  match value {
    :nil => words.nil
    :number(number) => Word.of_number(number)
    :object(object) => @resolve(object)
  }
}

fn Runtime.decode(self, word: Word) -> Value {
  if word.is_number() { return :number(word.number()) }
  if word == words.nil { :nil } else { :object(@ref_to(word)) }
}

fn Runtime.decode_frames(self, stack: Stack) -> List<List<Value>> {
  stack.frames().map(frame => frame.map(word => @decode(word)))
}

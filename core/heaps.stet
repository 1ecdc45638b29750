// A heap of two generations. Each is a run of objects, and an object is a header and its fields.
// A generator has two hidden words after those, which are traced as fields are.

import bitset { BitSet }
import ./words { Word, nil, push_nils }

// From the top, a header has the number of fields, five bits of age, two flags and a 1. The 1 tells
// it from the forwarding reference that a collection leaves in its place.
pub data Header { bits: Int }

const remembered_flag = 2
const generator_flag = 4
const age_shift = 3
const fields_shift = 8
pub const max_age = 31

const hidden_words = 2

pub fn Header.field_count(self) -> Int { @bits >> fields_shift }

pub fn Header.is_generator(self) -> Bool { (@bits & generator_flag) != 0 }

pub fn Header.size_in_words(self) -> Int {
  1 + @field_count() + hidden_words * Int(@is_generator())
}

// How many collections a young object has survived.
pub fn Header.age(self) -> Int { (@bits >> age_shift) & max_age }

// The header for a copy of the object, which isn't in the remembered set.
fn Header.for_copy(self, age: Int) -> Word {
  require 0 <= age <= max_age

  Word { bits: (@bits & ~((max_age << age_shift) | remembered_flag)) | (age << age_shift) }
}

pub data Heap {
  young_space: List<Word> = [],
  // Address 0 is taken, so that no reference looks like nil.
  old_space: List<Word> = [nil],
  young_objects: Int = 0,
  old_objects: Int = 0,
  // The addresses of the old fields that may hold a young reference. The set keeps each from being
  // listed twice.
  remembered_fields: List<Size> = [],
  remembered_set: BitSet = BitSet(),
  // The old generators that have frames to scan. A flag in the header does the same for these.
  remembered_generators: List<Word> = [],
}

// Returns a young object whose fields are nil.
pub inline fn Heap.allocate(edit self, fields: Size, is_generator: Bool = false) -> Word {
  object = Word.young_at(@young_space.size)
  header = Header { bits: (fields << fields_shift) | (generator_flag * Int(is_generator)) | 1 }
  @young_space.push(Word { bits: header.bits })
  push_nils(edit @young_space, header.size_in_words() - 1)
  @young_objects += 1
  object
}

// Adds the copy of an object that has survived a collection, and returns it.
pub fn Heap.add_copy(edit self, header: Header, body: [Word], stays_young: Bool) -> Word {
  edit space = if stays_young { @young_space } else { @old_space }
  at = space.size
  space.push(header.for_copy(if stays_young { header.age() + 1 } else { 0 }))
  space.extend(body)
  if stays_young {
    @young_objects += 1
    Word.young_at(at)
  } else {
    @old_objects += 1
    Word.old_at(at)
  }
}

// The word at an offset from an object's header. Writing through this skips the write barrier.
pub fn Heap.word(self, object: Word, offset: Int) -> edit Word {
  at = object.address() + offset
  if object.is_young() { @young_space[at] } else { @old_space[at] }
}

pub fn Heap.header(self, object: Word) -> Header { Header { bits: @word(object, 0).bits } }

pub fn Heap.load(self, object: Word, field: Int) -> Word { @word(object, 1 + field) }

pub fn Heap.store(edit self, object: Word, field: Int, word: Word) {
  at = object.address() + 1 + field
  if object.is_young() {
    @young_space[at] = word
  } else {
    // A field that already holds a young reference is already remembered.
    if word.is_young() and not @old_space[at].is_young() { @remember_field(at) }
    @old_space[at] = word
  }
}

pub fn Heap.remember_field(edit self, at: Size) {
  if @remembered_set.add(at) { @remembered_fields.push(at) }
}

// Forgets the remembered fields, and returns them.
pub fn Heap.take_remembered_fields(edit self) -> List<Size> {
  for at in @remembered_fields { @remembered_set.remove(at) }
  @remembered_fields.take()
}

pub fn Heap.load_hidden(self, generator: Word, hidden: Int) -> Word {
  @load(generator, @header(generator).field_count() + hidden)
}

pub fn Heap.store_hidden(edit self, generator: Word, hidden: Int, word: Word) {
  @store(generator, @header(generator).field_count() + hidden, word)
}

// Has the next young collection scan a generator's stack, even if the generator is old.
pub fn Heap.remember_generator(edit self, object: Word) {
  if not object.is_old() or (@header(object).bits & remembered_flag) != 0 { return }
  @word(object, 0).bits |= remembered_flag
  @remembered_generators.push(object)
}

// Forgets the remembered generators, and returns them.
pub fn Heap.take_remembered_generators(edit self) -> List<Word> {
  objects = @remembered_generators.take()
  for object in objects { @word(object, 0).bits &= ~remembered_flag }
  objects
}

// Lists every object, whether or not anything refers to it.
pub fn Heap.objects(self) -> List<Word> {
  addresses(@old_space, 1).map(at => Word.old_at(at))
    + addresses(@young_space, 0).map(at => Word.young_at(at))
}

fn addresses(space: [Word], first: Size) -> List<Size> {
  var found = List<Size>(), at = first
  while at < space.size {
    found.push(at)
    at += Header { bits: space[at].bits }.size_in_words()
  }

  found
}

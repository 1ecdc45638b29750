// A heap of two generations. Each is a run of objects, and an object is a header and its fields.
// A generator has two hidden words after those, which are traced as fields are.

import bitset { BitSet }
import ./spaces { Space }
import ./words { Word, nil }

// From the top, a header has the number of fields, five bits of age, two flags and a 1. The 1 tells
// it from the forwarding reference that a collection leaves in its place.
pub data Header { bits: Int }

const remembered_flag = 2
const generator_flag = 4
const age_shift = 3
const fields_shift = 8
pub const max_age = 31

const hidden_words = 2

pub fn Header.field_count(self) -> Int { @bits >> fields_shift }

pub fn Header.is_generator(self) -> Bool { (@bits & generator_flag) != 0 }

pub inline fn Header.size_in_words(self) -> Size {
  1 + @field_count() + hidden_words * Int(@is_generator())
}

// How many collections a young object has survived.
pub fn Header.age(self) -> Int { (@bits >> age_shift) & max_age }

pub fn Header.aged(self) -> Word {
  require @age() < max_age

  Word { bits: @bits + (1 << age_shift) }
}

pub data Heap {
  young: Space = Space {},
  // Address 0 is taken, so that no reference looks like nil.
  tenured: Space = Space { words: [nil], top: 1 },
  // Where a collection puts the objects that stay young. It moves them back when it's done, so that
  // new objects always go in the same memory, which stays in the cache.
  survivors: Space = Space {},
  // The addresses of the old fields that may hold a young reference. The set keeps each from being
  // listed twice.
  remembered_fields: List<Size> = [],
  remembered_set: BitSet = BitSet(),
  // The old generators that have frames to scan. A flag in the header does the same for these.
  remembered_generators: List<Word> = [],
}

pub fn Heap.object_count(self) -> Int { @young.objects + @tenured.objects }

// Returns a young object, whose fields and hidden words are what `word_at` gives.
pub inline fn Heap.allocate(
  edit self,
  fields: Size,
  is_generator: Bool,
  word_at: fn(Int) -> Word,
) -> Word {
  header = Header { bits: (fields << fields_shift) | (generator_flag * Int(is_generator)) | 1 }
  size = 1 + fields + hidden_words * Int(is_generator)
  at = @young.add(size)
  edit object = @young.words[at..at + size]
  object[0] = Word { bits: header.bits }
  for index in 1..size { object[index] = word_at(index - 1) }
  Word.young_at(at)
}

// The word at an offset from an object's header. Writing through this skips the write barrier.
pub inline fn Heap.word(self, object: Word, offset: Int) -> edit Word {
  at = object.address() + offset
  if object.is_young() { @young.words[at] } else { @tenured.words[at] }
}

pub fn Heap.header(self, object: Word) -> Header { Header { bits: @word(object, 0).bits } }

pub fn Heap.load(self, object: Word, field: Int) -> Word { @word(object, 1 + field) }

pub fn Heap.store(edit self, object: Word, field: Int, word: Word) {
  at = object.address() + 1 + field
  if object.is_young() {
    @young.words[at] = word
  } else {
    // A field that already holds a young reference is already remembered.
    if word.is_young() and not @tenured.words[at].is_young() { @remember_field(at) }
    @tenured.words[at] = word
  }
}

pub fn Heap.remember_field(edit self, at: Size) {
  if @remembered_set.add(at) { @remembered_fields.push(at) }
}

pub fn Heap.load_hidden(self, generator: Word, hidden: Int) -> Word {
  @load(generator, @header(generator).field_count() + hidden)
}

pub fn Heap.store_hidden(edit self, generator: Word, hidden: Int, word: Word) {
  @store(generator, @header(generator).field_count() + hidden, word)
}

// Has the next young collection scan a generator's stack, even if the generator is old.
pub fn Heap.remember_generator(edit self, object: Word) {
  if not object.is_old() or (@header(object).bits & remembered_flag) != 0 { return }
  @word(object, 0).bits |= remembered_flag
  @remembered_generators.push(object)
}

pub fn Header.forgotten(self) -> Word { Word { bits: @bits & ~remembered_flag } }

// Lists every object, whether or not anything refers to it.
pub fn Heap.objects(self) -> List<Word> {
  addresses(@tenured.words[..@tenured.top], 1).map(at => Word.old_at(at))
    + addresses(@young.words[..@young.top], 0).map(at => Word.young_at(at))
}

fn addresses(space: [Word], first: Size) -> List<Size> {
  var found = List<Size>(), at = first
  while at < space.size {
    found.push(at)
    at += Header { bits: space[at].bits }.size_in_words()
  }

  found
}

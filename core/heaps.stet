// A heap of two generations. Each is a run of objects, and an object is a header and its fields.
// A generator has hidden words after those.

import bitset { BitSet }
import ./headers { Header, dirty_flag }
import ./spaces { Space }
import ./words { Word, nil }

pub data Heap {
  young: Space = Space {},
  // Address 0 is taken, so that no reference looks like nil.
  tenured: Space = Space { words: [nil], top: 1 },
  // What a collection copies the young objects out of. It's empty between collections.
  from_space: Space = Space {},
  // Where that collection has copied generators to, in each generation. These are empty too.
  young_generator_copies: List<Size> = [],
  old_generator_copies: List<Size> = [],
  // The addresses of the old fields that may hold a young reference. The set keeps each from being
  // listed twice.
  remembered_fields: List<Size> = [],
  remembered_set: BitSet = BitSet(),
  // The old generators that are dirty, each of them once.
  remembered_generators: List<Word> = [],
}

pub fn Heap.object_count(self) -> Int { @young.objects + @tenured.objects }

// Returns a young object, whose fields and hidden words are what `word_at` gives.
pub inline fn Heap.allocate(edit self, header: Header, word_at: fn(Int) -> Word) -> Word {
  size = header.size_in_words()
  at = @young.add(size)
  edit object = @young.words[at..at + size]
  object[0] = header.word()
  for index in 1..size { object[index] = word_at(index - 1) }
  Word.young_at(at)
}

// The words of the young space, or of the old one. Writing through this skips the write barrier.
pub inline fn Heap.words(self, is_young: Bool) -> edit [Word] {
  if is_young { @young.words[..] } else { @tenured.words[..] }
}

pub inline fn Heap.top(self, is_young: Bool) -> Size {
  if is_young { @young.top } else { @tenured.top }
}

pub inline fn Heap.generator_copies(self, is_young: Bool) -> edit List<Size> {
  if is_young { @young_generator_copies } else { @old_generator_copies }
}

// The word at an offset from an object's header. This skips the barrier too.
pub inline fn Heap.word(self, object: Word, offset: Int) -> edit Word {
  // Testing the address in each branch is faster than choosing a space and then testing it.
  at = object.address() + offset
  if object.is_young() {
    @young.words.get(at) else foreign_ref()
  } else {
    @tenured.words.get(at) else foreign_ref()
  }
}

fn foreign_ref() -> never { panic("this Ref is from another runtime") }

pub inline fn Heap.header(self, object: Word) -> Header { Header.of(@word(object, 0)) }

pub inline fn Heap.load(self, object: Word, field: Int) -> Word { @word(object, 1 + field) }

pub inline fn Heap.store(edit self, object: Word, field: Int, word: Word) {
  at = object.address() + 1 + field
  if object.is_young() {
    @young.words[at] = word
  } else {
    // A field that already holds a young reference is already remembered.
    if word.is_young() and not @tenured.words[at].is_young() { @remember_field(at) }
    @tenured.words[at] = word
  }
}

pub fn Heap.remember_field(edit self, at: Size) {
  if @remembered_set.add(at) { @remembered_fields.push(at) }
}

// Has the next young collection scan a generator's frames, even if the generator is old.
pub inline fn Heap.mark_dirty(edit self, generator: Word) {
  claim @has_marked(generator, old self)

  header = @header(generator)
  if header.has(dirty_flag) { return }
  @word(generator, 0) = header.adding(dirty_flag).word()
  if not generator.is_young() { @remembered_generators.push(generator) }
}

// Whether a generator is dirty, and has been remembered if it's old and wasn't dirty `before`.
pub spec fn Heap.has_marked(self, generator: Word, before: Heap) -> Bool {
  @header(generator).has(dirty_flag)
    and (before.header(generator).has(dirty_flag)
      or generator.is_young()
      or @remembered_generators.has(generator))
}

// A generator's hidden words. They're a packed frame, which needs no barrier, or else are stored
// as fields are.
pub inline fn Heap.hidden(self, generator: Word) -> edit [Word] {
  header = @header(generator)
  at = generator.address()
  @words(generator.is_young())[at + header.hidden_offset()..at + header.size_in_words()]
}

// Trims the young spaces, and says if it did. A list doesn't tell how much room it has, but one of
// a space's addresses never outgrows that space. So each gives back its room when its space does.
pub fn Heap.trim_young(edit self, expected_words: Int) -> Bool {
  @from_space.trim(expected_words)
  if not @young.trim(expected_words) { return false }
  @young_generator_copies = []
  @old_generator_copies = []
  true
}

// The same for the old space, in a full collection, which leaves nothing remembered.
pub fn Heap.trim_old(edit self, expected_words: Int) {
  require @remembered_fields.is_empty(), @remembered_generators.is_empty()

  if not @tenured.trim(expected_words) { return }
  @remembered_fields = []
  @remembered_set = BitSet()
  @remembered_generators = []
}

// Lists every object, whether or not anything refers to it.
pub fn Heap.objects(self) -> List<Word> {
  addresses(@tenured, 1).map(at => Word.old_at(at))
    + addresses(@young, 0).map(at => Word.young_at(at))
}

fn addresses(space: Space, first: Size) -> List<Size> {
  var found = List<Size>(), at = first
  while at < space.top {
    found.push(at)
    at += Header.of(space.words[at]).size_in_words()
  }

  found
}

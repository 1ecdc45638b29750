// The first word of every object. From the top, it has:
//
//     48 bits  the number of fields
//      5 bits  the slots of a generator's first frame, if that can be packed in the object
//      5 bits  the age
//      5 bits  flags
//      1 bit   a 1, which tells it from the forwarding reference that a collection leaves in its
//              place, and lets it pass for a number

import ./words { Word }

pub data Header { bits: Int }

pub const generator_flag = 2

// The generator has no stack of its own, and its first frame's slots are its hidden words.
pub const packed_flag = 4

// The generator has frames to scan. If it's old, this also says that it's remembered.
pub const dirty_flag = 8

// The generator is packed, and is active on its resumer's stack.
pub const guest_flag = 16

const age_shift = 6
const slots_shift = 11
const fields_shift = 16

const max_fields = Int.max_value() >> fields_shift
pub const max_age = 31
pub const max_packed_slots = 31

// A generator that isn't packed needs this many hidden words.
const min_hidden_words = 2

pub type PackedSlots = Int where 0 <= it <= max_packed_slots

pub inline fn Header.of(word: Word) -> Header { Header { bits: Int(word) } }

pub inline fn Header.word(self) -> Word { Word(@bits) }

pub inline fn Header.for_object(fields: Size) -> Header {
  if fields > max_fields { panic("an object can't have this many fields") }
  Header { bits: (fields << fields_shift) | 1 }
}

pub inline fn Header.for_generator(fields: Size, slots: PackedSlots) -> Header {
  Header.for_object(fields).adding(generator_flag | dirty_flag | (slots << slots_shift))
}

pub inline fn Header.has(self, flag: Int) -> Bool { (@bits & flag) != 0 }

pub inline fn Header.is_packed_and_paused(self) -> Bool {
  (@bits & (packed_flag | guest_flag)) == packed_flag
}

pub inline fn Header.adding(self, flags: Int) -> Header { Header { bits: @bits | flags } }

pub inline fn Header.removing(self, flags: Int) -> Header { Header { bits: @bits & ~flags } }

pub inline fn Header.field_count(self) -> Int { @bits >> fields_shift }

pub inline fn Header.packed_slots(self) -> PackedSlots { (@bits >> slots_shift) & max_packed_slots }

// The hidden words that a generator only has so that its frame can be packed.
pub inline fn Header.packing_words(self) -> Int { max(@packed_slots() - min_hidden_words, 0) }

// Where a generator's hidden words start, counting from the header.
pub inline fn Header.hidden_offset(self) -> Int { 1 + @field_count() }

pub inline fn Header.size_in_words(self) -> Int {
  if not @has(generator_flag) { return 1 + @field_count() }
  @hidden_offset() + max(@packed_slots(), min_hidden_words)
}

// Whether this is a plain object of at most four words.
pub inline fn Header.is_small(self) -> Bool {
  (@bits & ((-4 << fields_shift) | generator_flag)) == 0
}

// Like `size_in_words`, for an object that's known to be small.
pub inline fn Header.small_size(self) -> Int { 1 + (@field_count() & 3) }

// How many collections a young object has survived.
pub inline fn Header.age(self) -> Int { (@bits >> age_shift) & max_age }

pub inline fn Header.aged(self) -> Header {
  require @age() < max_age

  Header { bits: @bits + (1 << age_shift) }
}

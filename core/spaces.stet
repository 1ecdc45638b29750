// A run of objects, with room after it. The room is made ahead of time, so that adding an object is
// one comparison and its own stores.

import ./words { Word, nil }

// An object of up to this many words is copied as if it had exactly this many, which takes no loop.
pub const small_words = 4

// Room is only made a little ahead, since filling it is what takes memory from the system.
// A small space only doubles, so that a runtime that does little is cheap to make.
const growth_words = 1024

// How far past a new object to ask for memory, which may have left the cache since its last use.
const prefetch_words = 128

pub data Space { words: List<Word> = [], top: Size = 0, objects: Int = 0 }

// Adds an object whose words may hold anything, and returns its address.
pub inline fn Space.add(edit self, size: Size) -> Size {
  at = @top
  if at + size > @words.size { grow(edit @words, at + size) }
  @top = at + size
  @objects += 1
  @words.prefetch(at + prefetch_words)
  at
}

// Being `simd` also keeps this out of line, where it doesn't crowd the code that allocates.
simd fn grow(edit words: List<Word>, needed: Int) {
  claim words.size >= needed

  words.grow_to(needed + min(needed + 2 * small_words, growth_words), nil)
}

pub inline fn Space.add_copy(edit self, object: [Word]) -> Size {
  at = @add(object.size)
  @words[at..at + object.size].copy_from(object)
  at
}

// Adds a copy of the object of `size` words at the start of `from`, if there's room already.
pub inline fn Space.try_to_add_small(edit self, from: [Word], size: Size) -> Size? {
  require from.size == small_words, size <= small_words

  at = @top
  if at + small_words > @words.size { return none }
  @top = at + size
  @objects += 1
  @words.prefetch(at + prefetch_words)
  @words[at..at + small_words].copy_from(from)
  at
}

// Replaces the objects with those of `other`, which is left empty. Their addresses don't change.
pub fn Space.refill_from(edit self, edit other: Space) {
  @words[..other.top].copy_from(other.words[..other.top])
  (@top, @objects) = (other.top, other.objects)
  (other.top, other.objects) = (0, 0)
}

// Gives memory back, if there's far more room than these words need, and says if it did.
pub fn Space.trim(edit self, expected_words: Int) -> ignorable Bool {
  kept = max(@top, expected_words) + growth_words
  if @words.size / 4 <= kept { return false }
  @words.truncate(kept)
  @words.shrink_to_fit()
  true
}

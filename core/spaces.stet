// A run of objects, with room after it. The room is made ahead of time, so that adding an object is
// one comparison and its own stores.

import ./words { Word, nil }

// An object of up to this many words is copied as if it had exactly this many, which takes no loop.
// So there's always that much room past the start of an object.
pub const small_words = 4

// Room is only made a little ahead, since filling it is what takes memory from the system.
const growth_words = 1024

pub data Space { words: List<Word> = [], top: Size = 0, objects: Int = 0 }

// Adds an object whose words may hold anything, and returns its address.
pub inline fn Space.add(edit self, size: Size) -> Size {
  at = @top
  while at + size + small_words > @words.size { grow(edit @words, at + size + small_words) }
  @top = at + size
  @objects += 1
  at
}

// Being `simd` also keeps this out of line, where it doesn't crowd the code that allocates.
simd fn grow(edit words: List<Word>, needed: Int) { words.grow_to(needed + growth_words, nil) }

// Adds a copy of the object of `size` words that starts at `start`, and returns its address.
pub inline fn Space.add_copy(edit self, from: [Word], start: Int, size: Size) -> Size {
  at = @add(size)
  if size <= small_words {
    @words[at..at + small_words].copy_from(from[start..start + small_words])
  } else {
    @words[at..at + size].copy_from(from[start..start + size])
  }

  at
}

// Replaces the objects with those of `other`, which is left empty. Their addresses don't change.
pub fn Space.refill_from(edit self, edit other: Space) {
  @words[..other.top].copy_from(other.words[..other.top])
  (@top, @objects) = (other.top, other.objects)
  (other.top, other.objects) = (0, 0)
}

// Gives memory back, if there's far more room than these words need.
pub fn Space.trim(edit self, expected_words: Int) {
  kept = max(@top, expected_words) + growth_words
  if @words.size / 4 <= kept { return }
  @words.truncate(kept)
  @words.shrink_to_fit()
}

// Reaches the slots of any frame of a stack, without running it.

part of stacks

// A frame, counted from 0 at the bottom of its stack, and where its words end in which segment.
pub type Site { frame: Int, index: Int, end: Int }

// A frame's slots are on the stack, or else in the guest that it stands in for.
pub type Home = on_stack(Site) | in_guest(Word)

// Finds a frame from the top down, passing over whole segments without a look at the frames in
// them. `innermost` is the guest that the top stand-in is for.
pub fn Stack.find(self, frame: Int, innermost: Word) -> Home {
  require 0 <= frame < @depth

  var index = @frozen.size, depth = @depth
  while frames_under(@frozen, index) > frame {
    depth = frames_under(@frozen, index)
    index -= 1
  }

  words = @segment(index)
  var end = words.size, guest = innermost
  for _ in 0..depth - 1 - frame {
    if words[end - 1] == nil {
      end -= stand_in_words
      guest = words[end]
    } else {
      end = frame_start(words, end)
    }
  }

  if words[end - 1] == nil { :in_guest(guest) } else { :on_stack(Site { frame, index, end }) }
}

pub fn Stack.get_at(self, site: Site, slot: Int) -> Word {
  @segment(site.index)[@slot_position(site, slot)]
}

// The frame doesn't run, so only a young reference brings it above the watermark.
pub fn Stack.set_at(edit self, site: Site, slot: Int, word: Word) {
  at = @slot_position(site, slot)
  if word.is_young() { @lower_watermark(site.frame) }
  @segment(site.index)[at] = word
}

// Where a slot is in its frame's segment.
fn Stack.slot_position(self, site: Site, slot: Int) -> Int {
  slots = @segment(site.index)[site.end - 1].number() - 1
  if not (0 <= slot < slots) { no_slot_there() }
  site.end - 2 - slot
}

pub fn no_slot_there() -> never { panic("the frame at that place has no such slot") }

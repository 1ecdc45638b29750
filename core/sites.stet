// Reaches the slots of any frame of a stack, without running it.

part of stacks

// A frame, counted from 0 at the bottom of its stack, and where its words end in which segment.
pub type Site { frame: Int, index: Int, end: Int }

// A frame's slots are on the stack, or else in the guest that it stands in for.
pub type Home = on_stack(Site) | in_guest(Word)

// Finds a frame from the top down, passing over whole segments without a look at the frames in
// them. `innermost` is the guest that the top stand-in is for.
pub fn Stack.find(self, frame: Int, innermost: Word) -> Home {
  require 0 <= frame < @depth
  claim if result is :on_stack(site) { site.frame == frame and @has_site(site) }
  claim if @stand_ins == 0 { result is :on_stack(_) }

  var index = @frozen.size, depth = @depth
  while frames_under(@frozen, index) > frame {
    decreases index
    invariant 0 <= index <= @frozen.size and frame < depth == @frames_through(index)

    depth = frames_under(@frozen, index)
    index -= 1
  }

  words = @segment(index)
  spec layout = @layout_of(index)
  var end = words.size, guest = innermost
  for above in 0..depth - 1 - frame {
    invariant end == end_of(layout, layout.size - above)

    if words[end - 1] == nil {
      end -= stand_in_words
      guest = words[end]
    } else {
      end = frame_start(words, end)
    }
  }

  if words[end - 1] == nil { :in_guest(guest) } else { :on_stack(Site { frame, index, end }) }
}

pub fn Stack.get_at(self, site: Site, slot: Int) -> Word {
  proved require @has_site(site)
  claim every word: Word { @holds(site.frame, slot, word) == (word == result) }

  @segment(site.index)[@slot_position(site, slot)]
}

// The frame doesn't run, so only a young reference brings it above the watermark.
pub fn Stack.set_at(edit self, site: Site, slot: Int, word: Word) {
  proved require @has_site(site)
  claim @has_shape_of(old self) and @stand_ins == old @stand_ins
  claim @watermark == if word.is_young() { min(old @watermark, site.frame) } else { old @watermark }

  // That slot has the word, and no other slot or handler has changed.
  claim identical(@handlers, old @handlers)
  claim every frame: Int, other: Int, held: Word {
    @holds(frame, other, held)
      == if frame == site.frame and other == slot {
        held == word
      } else {
        (old self).holds(frame, other, held)
      }
  }

  at = @slot_position(site, slot)
  if word.is_young() { @lower_watermark(site.frame) }
  @segment(site.index)[at] = word
}

// Where a slot is in its frame's segment.
fn Stack.slot_position(self, site: Site, slot: Int) -> Int {
  slots = @segment(site.index)[site.end - 1].number() - 1
  if not (0 <= slot < slots) { no_slot_there() }
  site.end - 2 - slot
}

pub fn no_slot_there() -> never { panic("the frame at that place has no such slot") }

// Whether a frame has a slot, with this word in it.
pub spec fn Stack.holds(self, frame: Int, slot: Int, word: Word) -> Bool {
  any index in 0..@frozen.size + 1 {
    @layout_of(index).get(frame - @frames_through(index - 1)) is some(extent)
      and not extent.is_stand_in
      and 0 <= slot < extent.end - extent.start - 1
      and @words_of(index).get(extent.end - 2 - slot) == word
  }
}

// Whether a site is just where its frame is, and that isn't a stand-in.
pub spec fn Stack.has_site(self, site: Site) -> Bool {
  0 <= site.index <= @frozen.size
    and @layout_of(site.index).get(site.frame - @frames_through(site.index - 1)) is some(extent)
    and extent.end == site.end
    and not extent.is_stand_in
}

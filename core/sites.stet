// Walks down the frames of a stack, and reaches the slots of any of them without running it.

part of stacks

// Where a walk down a stack has got to.
pub type Site {
  // The frame, counted from 0 at the bottom. It's -1 once the walk has passed them all.
  pub readonly frame: Int,
  // The frame's segment, and where its words end there.
  index: Int,
  end: Int,
  // The guest whose frame it is, or nil if it's the stack's own.
  pub readonly guest: Word,
}

// Starts a walk. `innermost` is the guest that the top stand-in is for, or nil if there's none.
pub inline fn Stack.top_site(self, innermost: Word) -> Site {
  Site { frame: @depth - 1, index: @frozen.size, end: @top, guest: innermost }
}

// Goes to the frame beneath, without leaving the site's segment. Every walk that may meet a
// stand-in takes its steps here.
inline fn Site.step_down_in(edit self, segment: [Word]) {
  if ends_stand_in(segment, @end) {
    @end -= stand_in_words
    @guest = segment[@end]
  } else {
    @end = frame_start(segment, @end)
  }

  @frame -= 1
}

// The same, but it goes on from the bottom of a segment to the top of the next.
pub inline fn Stack.step_down(self, edit site: Site) {
  site.step_down_in(@segment(site.index))
  if site.end == 0 and site.index > 0 {
    site.index -= 1
    site.end = @frozen[site.index].top
  }
}

// If so, the frame's slots are packed in the site's guest. Only the top segment has any.
pub inline fn Stack.is_stand_in(self, site: Site) -> Bool {
  site.index == @frozen.size and ends_stand_in(@words, site.end)
}

// Walks to a frame, passing over whole segments without a look at the frames in them.
pub fn Stack.find(self, frame: Int, innermost: Word) -> Site {
  require 0 <= frame < @depth
  claim result.frame == frame and (@is_stand_in(result) or @has_site(result))
  claim if @stand_ins == 0 { not @is_stand_in(result) }

  var index = @frozen.size, depth = @depth
  while frames_under(@frozen, index) > frame {
    decreases index
    invariant 0 <= index <= @frozen.size and frame < depth == @frames_through(index)

    depth = frames_under(@frozen, index)
    index -= 1
  }

  words = @segment(index)
  spec layout = @layout_of(index)
  var site = Site { frame: depth - 1, index, end: words.size, guest: innermost }
  while site.frame > frame {
    decreases site.frame
    invariant frame <= site.frame < depth and site.index == index
    invariant site.end == end_of(layout, layout.size - (depth - 1 - site.frame))

    site.step_down_in(words)
  }

  site
}

// Copies the slots of a frame that isn't a stand-in.
pub inline fn Stack.slots_at(self, site: Site) -> List<Word> {
  words = @segment(site.index)
  words[frame_start(words, site.end)..site.end - 1].reversed()
}

// Copies the slots of the stack's own frames, outermost first, or else of those above one guest's
// stand-in. It takes no look at what's beneath them.
pub fn Stack.frames(self, innermost: Word = nil, guest: Word = nil) -> List<List<Word>> {
  var site = @top_site(innermost), frames = List<List<Word>>()
  while site.guest != guest { site.step_down_in(@words) }
  while site.frame >= 0 and not @is_stand_in(site) {
    slots = @slots_at(site)
    @step_down(edit site)
    frames.push(slots)
  }

  frames.reverse()
  frames
}

pub fn Stack.get_at(self, site: Site, slot: Int) -> Word {
  proved require @has_site(site)
  claim every word: Word { @holds(site.frame, slot, word) == (word == result) }

  @segment(site.index)[@slot_position(site, slot)]
}

// The frame doesn't run, so only a young reference brings it above the watermark.
pub fn Stack.set_at(edit self, site: Site, slot: Int, word: Word) {
  proved require @has_site(site)
  claim @has_shape_of(old self) and @stand_ins == old @stand_ins
  claim @watermark == if word.is_young() { min(old @watermark, site.frame) } else { old @watermark }

  // That slot has the word, and no other slot or handler has changed.
  claim identical(@handlers, old @handlers)
  claim every frame: Int, other: Int, held: Word {
    @holds(frame, other, held)
      == if frame == site.frame and other == slot {
        held == word
      } else {
        (old self).holds(frame, other, held)
      }
  }

  at = @slot_position(site, slot)
  if word.is_young() { @lower_watermark(site.frame) }
  @segment(site.index)[at] = word
}

// Where a slot is in its frame's segment.
fn Stack.slot_position(self, site: Site, slot: Int) -> Int {
  slots = @segment(site.index)[site.end - 1].number() - 1
  if not (0 <= slot < slots) { no_such_slot(:place) }
  site.end - 2 - slot
}

// How a call named the frame that it wanted.
pub type Route = running_frame | place

pub fn no_such_slot(route: Route) -> never {
  match route {
    :running_frame => panic("the running frame has no such slot")
    :place => panic("the frame at that place has no such slot")
  }
}

// Whether a frame has a slot, with this word in it.
pub spec fn Stack.holds(self, frame: Int, slot: Int, word: Word) -> Bool {
  any index in 0..@frozen.size + 1 {
    @layout_of(index).get(frame - @frames_through(index - 1)) is some(extent)
      and not extent.is_stand_in
      and 0 <= slot < extent.end - extent.start - 1
      and @words_of(index).get(extent.end - 2 - slot) == word
  }
}

// Whether a site is just where its frame is, and that isn't a stand-in.
pub spec fn Stack.has_site(self, site: Site) -> Bool {
  0 <= site.index <= @frozen.size
    and @layout_of(site.index).get(site.frame - @frames_through(site.index - 1)) is some(extent)
    and extent.end == site.end
    and not extent.is_stand_in
}

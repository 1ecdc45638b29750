// What a collection does to a stack's frames.

part of stacks

// Forwards the frames above the watermark, a segment at a time, and raises the watermark to the
// lowest frame that still holds a young reference. Returns the number of frames scanned.
pub fn Stack.scan(edit self, edit heap: Heap, oldest: Int) -> Int {
  spec from = old heap.from_space.words
  proved require @stand_ins == 0
  claim result == @depth - old @watermark and @depth == old @depth

  // It does just what scanning every frame would. Neither of these mentions the watermark.
  claim every address in 0..from.size {
    has_moved(heap.from_space.words, address)
      == (has_moved(from, address) or (old self).refers_to(address))
  }

  claim every index in 0..@frozen.size + 1 {
    are_forwarded(heap.from_space.words, (old self).words_of(index), @words_of(index))
  }

  claim are_forwarded(heap.from_space.words, old @handlers.values(), @handlers.values())
  claim keeps_copies(from, heap.from_space.words) and @has_shape_of(old self)

  // The watermark goes as high as it safely can.
  claim @watermark >= old @watermark
  claim @watermark == @depth or @holds_young(@watermark)

  scanned = @depth - @watermark
  var index = @frozen.size, depth = @depth, lowest_young: Position? = none
  while depth > @watermark {
    invariant -1 <= index <= @frozen.size and depth == @frames_through(index)
    invariant @has_shape_of(old self) and keeps_copies(from, heap.from_space.words)
    invariant identical(@handlers, old @handlers)
    invariant every later in 0..index + 1 { @words_of(later) == (old self).words_of(later) }
    invariant every done in index + 1..@frozen.size + 1 {
      are_forwarded(heap.from_space.words, (old self).words_of(done), @words_of(done))
    }

    invariant every address in 0..from.size {
      if has_moved(heap.from_space.words, address) {
        has_moved(from, address) or (old self).refers_to(address)
      }
    }

    invariant if lowest_young is some(position) {
      position.index > index
        and @has_word(position)
        and @words_of(position.index)[position.at].is_young()
    }

    invariant every done in index + 1..@frozen.size + 1 {
      every at, word in @words_of(done) {
        if word.is_young() {
          lowest_young is some(lowest)
            and (lowest.index < done or (lowest.index == done and lowest.at <= at))
        }
      }
    }

    beneath = frames_under(@frozen, index)
    floor = @watermark
    layout: Layout = proof_only(@layout_of(index))
    edit words = @segment(index)
    start = if beneath >= floor { 0 } else { start_of_top_frames(words, depth - floor, layout) }
    at = start + forward_all(edit heap, edit words[start..], oldest)
    if at < words.size { lowest_young = Position { index, at, total_frames: depth } }
    depth = beneath
    index -= 1
  }

  by_slots = if lowest_young is some(position) { @frames_beneath(position) } else { @depth }
  by_handlers = @handlers.scan(edit heap, @watermark, oldest) else @depth
  @watermark = min(by_slots, by_handlers)
  @barrier = barrier_at(@watermark, @frozen, @handlers)
  scanned
}

// A word of a segment, and the frames that are in that segment or beneath it.
type Position { index: Int, at: Int, total_frames: Int }

fn Stack.frames_beneath(self, position: Position) -> Int {
  spec layout = @layout_of(position.index)
  spec beneath = @frames_through(position.index - 1)
  proved require @stand_ins == 0 and @has_word(position)
  claim beneath <= result < position.total_frames
  claim layout[result - beneath].start <= position.at < layout[result - beneath].end

  words = @segment(position.index)
  var end = words.size, frames = position.total_frames
  while end > position.at {
    invariant beneath <= frames <= position.total_frames and end == end_of(layout, frames - beneath)
    invariant frames == position.total_frames or position.at < layout[frames - beneath].end

    end = frame_start(words, end)
    frames -= 1
  }

  frames
}

// The frames of a segment. The top one comes after the frozen ones.
fn Stack.segment(self, index: Int) -> edit [Word] {
  if index == @frozen.size { @words[..@top] } else { @frozen[index].words[..@frozen[index].top] }
}

// Shows all the frames a segment at a time, and then their handlers. The sizes of frames look like
// numbers.
pub fn Stack.each_segment(self, visit: fn([Word])) {
  for segment in @frozen { visit(segment.words[..segment.top]) }
  visit(@words[..@top])
  if @handlers.count() > 0 { visit(@handlers.values()) }
}

// Points the references to old objects at where compacting is moving those.
pub fn Stack.follow(edit self, moves: Moves) {
  claim @depth == old @depth and @watermark == old @watermark

  for edit segment in @frozen { moves.apply_to_all(edit segment.words[..segment.top]) }
  moves.apply_to_all(edit @words[..@top])
  @handlers.follow(moves)
}

// Whether a frame holds a young reference. Frames count from 0 at the bottom of the stack.
pub spec fn Stack.holds_young(self, frame: Int) -> Bool {
  @handlers.holds_young(frame + 1) or any index in 0..@frozen.size + 1 {
    @layout_of(index).get(frame - @frames_through(index - 1)) is some(extent)
      and any at, word in @words_of(index) { extent.start <= at < extent.end and word.is_young() }
  }
}

pub spec fn Stack.holds_any_young(self) -> Bool {
  (any value in @handlers.values() { value.is_young() }) or any index in 0..@frozen.size + 1 {
    any word in @words_of(index) { word.is_young() }
  }
}

// Whether any frame refers to the young object at an address.
pub spec fn Stack.refers_to(self, address: Int) -> Bool {
  refers_to(@handlers.values(), address)
    or any index in 0..@frozen.size + 1 { refers_to(@words_of(index), address) }
}

spec fn Stack.words_of(self, index: Int) -> [Word] {
  if 0 <= index < @frozen.size {
    @frozen[index].words[..@frozen[index].top]
  } else {
    @words[..@top]
  }
}

spec fn Stack.layout_of(self, index: Int) -> [Extent] {
  if 0 <= index < @frozen.size { @frozen[index].layout } else { @layout }
}

// The number of frames in a segment or beneath it.
spec fn Stack.frames_through(self, index: Int) -> Int {
  if index < 0 { 0 } else if index < @frozen.size { @frozen[index].total_frames } else { @depth }
}

spec fn Stack.has_word(self, position: Position) -> Bool {
  layout = @layout_of(position.index)
  0 <= position.index <= @frozen.size
    and position.total_frames == @frames_through(position.index)
    and 0 <= position.at < end_of(layout, layout.size)
}

// Whether the frames lie in the same places, whatever they hold.
spec fn Stack.has_shape_of(self, other: Stack) -> Bool {
  @frozen.size == other.frozen.size
    and @layout == other.layout
    and @depth == other.depth
    and @handlers.depths() == other.handlers.depths()
    and every index, segment in @frozen {
      segment.layout == other.frozen[index].layout
        and segment.total_frames == other.frozen[index].total_frames
    }
}

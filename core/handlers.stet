// The exception handlers of one stack's frames, oldest first. Each has a value, and the depth of
// its frame, which is 1 for the frame at the bottom.
//
// They're kept beside the frames and not in them, so that adding one moves no slots. A stack that
// has none pays one word for that.

import hint
import ./evacuation { forward_all }
import ./heaps { Heap }
import ./marks { Moves }
import ./words { Word }

// The lists aren't trimmed to save fewer handlers than this.
const min_trim_handlers = 16

type Lists {
  depths: List<Size> = [],
  values: List<Word> = [],
  // The longest that they have been since they were trimmed.
  most: Size = 0,
}

pub type Handlers { lists: Box<Lists>? = none }

pub fn Handlers.new() -> Handlers { Handlers {} }

// Whether a handler has ever been added. Calls, returns and switches test this before all else.
pub inline fn Handlers.is_in_use(self) -> Bool { @lists is not none }

pub inline fn Handlers.depths(self) -> [Size] {
  if @lists is some(lists) { lists.depths[..] } else { [] }
}

pub inline fn Handlers.values(self) -> [Word] {
  if @lists is some(lists) { lists.values[..] } else { [] }
}

pub inline fn Handlers.count(self) -> Size { @depths().size }

// The depth of the highest frame that has a handler, or 0 if none has.
pub inline fn Handlers.reach(self) -> Size { @depths().last() else 0 }

pub fn Handlers.add(edit self, depth: Size, value: Word) {
  if @lists is none { @lists = Box.of(Lists {}) }
  edit lists = @lists else panic("they were just made")
  lists.depths.push(depth)
  lists.values.push(value)
  lists.most = max(lists.most, lists.depths.size)
}

// Removes the newest handler, and returns its value.
pub fn Handlers.remove(edit self) -> Word {
  require @count() > 0

  value = @values()[@count() - 1]
  @truncate(@count() - 1)
  value
}

// Removes the handlers of the frames above a depth.
pub inline fn Handlers.cut(edit self, depth: Int) {
  if @is_in_use() { @cut_slowly(depth) }
}

fn Handlers.cut_slowly(edit self, depth: Int) {
  hint.no_inline()
  @truncate(count_through(@depths(), depth))
}

fn Handlers.truncate(edit self, count: Size) {
  edit lists = @lists else return
  lists.depths.truncate(count)
  lists.values.truncate(count)
}

// How many of these handlers belong to frames up to a depth. It only takes time for the others.
pub fn count_through(depths: [Size], depth: Int) -> Size {
  var count = depths.size
  while count > 0 and depths[count - 1] > depth { count -= 1 }
  count
}

// Forwards the handlers of the frames above a watermark. If any of them stays young, it returns how
// many frames are beneath the lowest such one.
pub inline fn Handlers.scan(edit self, edit heap: Heap, watermark: Int, oldest: Int) -> Size? {
  if @reach() <= watermark { return none }
  start = count_through(@depths(), watermark)
  edit lists = try @lists
  at = start + forward_all(edit heap, edit lists.values[start..], oldest)
  if at < lists.depths.size { lists.depths[at] - 1 } else { none }
}

pub inline fn Handlers.follow(edit self, moves: Moves) {
  if edit @lists is some(lists) { moves.apply_to_all(edit lists.values[..]) }
}

// Gives back the room of handlers that have gone, if under a quarter of it is in use.
pub inline fn Handlers.trim(edit self) {
  if edit @lists is some(lists) and lists.most > 4 * lists.depths.size + min_trim_handlers {
    lists.depths.shrink_to_fit()
    lists.values.shrink_to_fit()
    lists.most = lists.depths.size
  }
}

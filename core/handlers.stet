// The exception handlers of one stack's frames, oldest first. Each has a value, and the depth of
// its frame, which is 1 for the frame at the bottom.
//
// They're kept beside the frames and not in them, so that adding one moves no slots. A stack that
// has none pays one word for that.

import ./evacuation { are_forwarded, forward_all, has_moved, keeps_copies, refers_to }
import ./heaps { Heap }
import ./marks { Moves }
import ./words { Word, only_moves_old }

// The lists aren't trimmed to save fewer handlers than this.
const min_trim_handlers = 16

type Lists {
  depths: List<Size> = [],
  values: List<Word> = [],
  // The longest that they have been since they were trimmed.
  most: Size = 0,
}
  claim @depths.size == @values.size and are_rising(@depths)

// A handler is only added to the top frame, so a newer one never belongs to a lower frame.
spec fn are_rising(depths: [Int]) -> Bool {
  (every depth in depths { depth > 0 })
    and every upper in 0..depths.size, lower in 0..upper { depths[lower] <= depths[upper] }
}

pub type Handlers { lists: Box<Lists>? = none }

pub fn Handlers.new() -> Handlers { Handlers {} }

// Whether a handler has ever been added. Testing this first keeps other stacks' returns short.
pub inline fn Handlers.is_in_use(self) -> Bool { @lists is not none }

pub inline fn Handlers.depths(self) -> [Size] {
  if @lists is some(lists) { lists.depths[..] } else { [] }
}

pub inline fn Handlers.values(self) -> [Word] {
  if @lists is some(lists) { lists.values[..] } else { [] }
}

pub inline fn Handlers.count(self) -> Size { @depths().size }

// The depth of the highest frame that has a handler, or 0 if none has.
pub inline fn Handlers.reach(self) -> Size { @depths().last() else 0 }

// Whether none of the handlers of the frames up to a depth holds a young reference.
pub spec fn Handlers.are_clean(self, depth: Int) -> Bool {
  every at, value in @values() { @depths()[at] > depth or not value.is_young() }
}

// Whether a handler of the frame at a depth holds a young reference.
pub spec fn Handlers.holds_young(self, depth: Int) -> Bool {
  any at, value in @values() { @depths()[at] == depth and value.is_young() }
}

// Whether these are the oldest `count` of `whole`, unchanged.
pub spec fn Handlers.are_first_of(self, whole: Handlers, count: Int) -> Bool {
  0 <= count <= whole.count()
    and @depths() == whole.depths()[..count]
    and @values() == whole.values()[..count]
    and @lists?.most == whole.lists?.most
}

// Whether these are just the handlers that `whole` has in the frames up to a depth.
pub spec fn Handlers.are_cut_from(self, whole: Handlers, depth: Int) -> Bool {
  @are_first_of(whole, @count())
    and every at, owner in whole.depths() { (at < @count()) == (owner <= depth) }
}

pub fn Handlers.add(edit self, depth: Size, value: Word) {
  proved require depth > 0 and depth >= @reach()
  claim @depths() == old @depths() + [depth] and @values() == old @values() + [value]

  if @lists is none { @lists = Box.of(Lists {}) }
  edit lists = @lists else panic("they were just made")
  lists.depths.push(depth)
  lists.values.push(value)
  lists.most = max(lists.most, lists.depths.size)
}

// Removes the newest handler, and returns its value.
pub fn Handlers.remove(edit self) -> Word {
  require @count() > 0
  claim @are_first_of(old self, old @count() - 1) and result == (old self).values()[@count()]

  value = @values()[@count() - 1]
  @truncate(@count() - 1)
  value
}

// Removes the handlers of the frames above a depth.
pub inline fn Handlers.cut(edit self, depth: Int) {
  claim @are_cut_from(old self, depth)

  if @is_in_use() { @cut_slowly(depth) }
}

// Being `simd` keeps this out of line, where it doesn't crowd the code that returns.
simd fn Handlers.cut_slowly(edit self, depth: Int) { @truncate(count_through(@depths(), depth)) }

fn Handlers.truncate(edit self, count: Size) {
  edit lists = @lists else return
  lists.depths.truncate(count)
  lists.values.truncate(count)
}

// How many of these handlers belong to frames up to a depth. It only takes time for the others.
pub fn count_through(depths: [Size], depth: Int) -> Size {
  claim result <= depths.size and (result == 0 or depths[result - 1] <= depth)
  claim every at in result..depths.size { depths[at] > depth }

  var count = depths.size
  while count > 0 and depths[count - 1] > depth { count -= 1 }
  count
}

// Forwards the handlers of the frames above a watermark. If any of them stays young, it returns how
// many frames are beneath the lowest such one.
pub inline fn Handlers.scan(edit self, edit heap: Heap, watermark: Int, oldest: Int) -> Size? {
  spec from = old heap.from_space.words
  proved require @are_clean(watermark)
  claim @depths() == old @depths() and keeps_copies(from, heap.from_space.words)
  claim are_forwarded(heap.from_space.words, old @values(), @values())
  claim every address in 0..from.size {
    has_moved(heap.from_space.words, address)
      == (has_moved(from, address) or refers_to(old @values(), address))
  }

  claim @are_clean(result else @reach())
  claim if result is some(beneath) {
    watermark <= beneath < @reach() and @holds_young(beneath + 1)
  }

  if @reach() <= watermark { return none }
  start = count_through(@depths(), watermark)
  edit lists = try @lists
  at = start + forward_all(edit heap, edit lists.values[start..], oldest)
  if at < lists.depths.size { lists.depths[at] - 1 } else { none }
}

pub inline fn Handlers.follow(edit self, moves: Moves) {
  claim @depths() == old @depths() and only_moves_old(old @values(), @values())

  if edit @lists is some(lists) { moves.apply_to_all(edit lists.values[..]) }
}

// Gives back the room of handlers that have gone, if under a quarter of it is in use.
pub inline fn Handlers.trim(edit self) {
  claim @depths() == old @depths() and @values() == old @values()

  if edit @lists is some(lists) and lists.most > 4 * lists.depths.size + min_trim_handlers {
    lists.depths.shrink_to_fit()
    lists.values.shrink_to_fit()
    lists.most = lists.depths.size
  }
}

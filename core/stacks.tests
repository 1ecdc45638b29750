import ./headers { Header }
import ./spaces { Space }

type Small = Int where 0 <= it <= 12
type Sizes = List<Small> where it.size <= 64

fn Stack.call(edit self, slots: Size, word: Word, edit pool: SegmentPool, edit pacer: Pacer) {
  @make_room(slots + 1, edit pool, edit pacer)
  @push(slots, _ => word)
}

// Compares every field but those for proofs, which a run doesn't have.
fn Stack.is_same_as(self, other: Stack) -> Bool {
  (@top, @depth, @watermark, @barrier) == (other.top, other.depth, other.watermark, other.barrier)
    and @words == other.words
    and @most_frozen == other.most_frozen
    and @handlers == other.handlers
    and @frozen.map(parts_of) == other.frozen.map(parts_of)
}

fn parts_of(segment: FrozenSegment) -> (List<Word>, Int, Int) {
  (segment.words, segment.top, segment.total_frames)
}

// Frame n has one slot, which holds n.
fn numbered_stack(depth: Size, segment_words: Int) -> Stack {
  var stack = Stack.new(), pool = SegmentPool.new(segment_words), pacer = Pacer.new(1)
  for number in 0..depth { stack.call(1, Word.of_number(number), edit pool, edit pacer) }
  stack
}

test "frames of any size come back as they were left" (sizes: List<Small>, segment_words: Small) {
  var stack = Stack.new(), pool = SegmentPool.new(segment_words), pacer = Pacer.new(1)
  var expected = List<List<Word>>()
  for number, size in sizes {
    stack.call(size, nil, edit pool, edit pacer)
    for slot in 0..size {
      expect stack.get(slot) == nil
      stack.set(slot, Word.of_number(number))
    }

    expected.push(List.filled(size, Word.of_number(number)))
  }

  expect stack.frames() == expected
    and stack.frozen_words() + stack.top == sizes.sum(size => size + 1)
  for frame in reverse expected {
    expect List.filled_by(frame.size, slot => stack.get(slot)) == frame
    expect not stack.has_slot(frame.size) and not stack.has_slot(-1)
    stack.pop(edit pool, edit pacer)
  }

  expect stack.depth == 0 and stack.frozen_words() + stack.top == 0 and not stack.has_slot(0)
}

test "a full segment is frozen, and thaws when a return reaches it" {
  var stack = numbered_stack(7, 6), pool = SegmentPool.new(6), pacer = Pacer.new(1)
  expect stack.frozen.map(segment => segment.top) == [6, 6]
  stack.pop(edit pool, edit pacer)
  expect stack.frozen.size == 1 and stack.get(0).number() == 5
}

// The slot of a frame, in a stack whose frames have one each. This goes behind the watermark's
// back.
fn Stack.slot_of(self, frame: Int) -> edit Word {
  index = @frozen.count(segment => segment.total_frames <= frame)
  at = 2 * (frame - frames_under(@frozen, index))
  @segment(index)[at]
}

fn new_object(edit heap: Heap) -> Word { heap.allocate(Header.for_object(0), _ => nil) }

// Scans as a collection does, promoting objects from the age of `oldest`.
fn Stack.collect(edit self, edit heap: Heap, oldest: Int) -> Int {
  heap.from_space = replace(edit heap.young, Space {})
  @scan(edit heap, oldest)
}

// Scans with a young object planted in each frame, and returns the numbers of the frames where the
// scan found it, from the top down.
fn numbers_scanned(edit stack: Stack) -> List<Int> {
  var heap = Heap {}, seen = List<Int>()
  frames = stack.frames()
  for frame in 0..frames.size { stack.slot_of(frame) = new_object(edit heap) }
  _ = stack.collect(edit heap, 0)
  for frame, slots in reverse frames {
    if stack.slot_of(frame).is_old() { seen.push(slots[0].number()) }
    stack.slot_of(frame) = slots[0]
  }

  seen
}

test "a scan sees only the frames that have run since the last one" {
  segment_words = each(1, 4, 6, 100)
  var stack = numbered_stack(6, segment_words)
  var pool = SegmentPool.new(segment_words)
  var pacer = Pacer.new(1)
  expect numbers_scanned(edit stack) == [5, 4, 3, 2, 1, 0]
  expect numbers_scanned(edit stack) == []
  stack.activate()
  expect numbers_scanned(edit stack) == [5]

  stack.pop(edit pool, edit pacer)
  stack.pop(edit pool, edit pacer)
  stack.call(1, Word.of_number(9), edit pool, edit pacer)
  expect stack.watermark == 3 and numbers_scanned(edit stack) == [9, 3]
}

test "the watermark stops at the lowest young reference, until that is promoted" {
  var stack = numbered_stack(8, each(1, 4, 6, 100)), heap = Heap {}
  object = new_object(edit heap)
  for frame in [2, 5] { stack.slot_of(frame) = object }
  expect stack.collect(edit heap, 1) == 8
  expect stack.watermark == 2
  expect stack.collect(edit heap, 1) == 6
  expect stack.watermark == 8 and stack.frames()[2] == [Word.old_at(1)]
}

test "unwinding leaves the stack as single returns do" (
  scanned: Sizes,
  fresh: Sizes,
  segment_words: Small,
) {
  var stack = Stack.new(), pool = SegmentPool.new(segment_words), pacer = Pacer.new(1)
  for size in scanned {
    stack.call(size, Word.of_number(1), edit pool, edit pacer)
    for _ in 0..size % 3 { stack.add_handler(Word.of_number(size)) }
  }

  var heap = Heap {}
  _ = stack.collect(edit heap, 0)
  for size in fresh {
    stack.call(size, nil, edit pool, edit pacer)
    if size % 4 == 1 { stack.add_handler(nil) }
  }

  var returned = copy stack
  for count in 0..=stack.depth {
    if count > 0 { returned.pop(edit pool, edit pacer) }
    var unwound = copy stack
    unwound.unwind(count, edit pool, edit pacer)
    expect unwound.is_same_as(returned)
  }
}

test "trimming gives back the room of calls that have returned, and keeps the frames" {
  var stack = numbered_stack(300, 200), pool = SegmentPool.new(200), pacer = Pacer.new(1)
  stack.trim(edit pool)
  expect stack.words.size == 200
  stack.unwind(298, edit pool, edit pacer)
  stack.trim(edit pool)
  expect stack.is_same_as(numbered_stack(2, 200))
}

// What can change the room that a stack has. The numbers count frames.
type Action = call(Small) | back(Small) | lose_control | host_guest
type Cycle = List<Action> where it.size <= 8

// Adds up the words of the frames that are pushed, and of the room that's made for them.
type Meter { stack: Stack, pool: SegmentPool, pacer: Pacer, pushed: Int = 0, made: Int = 0 }

fn Meter.room(self) -> Int {
  @stack.words.size
    + @stack.frozen.sum(segment => segment.words.size)
    + @pool.spare_segments() * @pool.segment_words
}

fn Meter.act(edit self, action: Action) {
  before = @room()
  match action {
    :call(frames) => {
      for _ in 0..frames { @stack.call(15, nil, edit @pool, edit @pacer) }
      @pushed += 16 * frames
    }
    :back(frames) => for _ in 0..min(frames, @stack.depth) { @stack.pop(edit @pool, edit @pacer) }
    :lose_control => @stack.trim(edit @pool)
    :host_guest => {
      _ = @stack.grow(stand_in_words, 2 * @pool.segment_words, edit @pacer)
      @pushed += stand_in_words
    }
  }

  @made += max(@room() - before, 0)
}

// Room is filled as it's made and copied as it's trimmed, so this limits the time for both.
test "a loop makes room in proportion to what it pushes, at any depth" (cycle: Cycle) {
  // A segment holds 256 of these frames.
  var meter = Meter { stack: Stack.new(), pool: SegmentPool.new(4096), pacer: Pacer.new(1) }
  depth = each(0, 100, 256, 400)
  for _ in 0..depth { meter.act(:call(1)) }
  for _ in 0..50 {
    for action in cycle { meter.act(action) }
    while meter.stack.depth > depth { meter.act(:back(1)) }
  }

  expect meter.made <= 8 * meter.pushed
}

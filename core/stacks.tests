type Small = Int where 0 <= it <= 12

fn Stack.call(edit self, slots: Size, word: Word, edit pool: SegmentPool) {
  @make_room(slots + 1, edit pool)
  @push(slots, _ => word)
}

// Compares every field but the layouts, which a run doesn't have.
fn Stack.is_same_as(self, other: Stack) -> Bool {
  (@top, @depth, @watermark, @stand_ins, @barrier)
      == (other.top, other.depth, other.watermark, other.stand_ins, other.barrier)
    and @words == other.words
    and @frozen.map(parts_of) == other.frozen.map(parts_of)
}

fn parts_of(segment: FrozenSegment) -> (List<Word>, Int, Int) {
  (segment.words, segment.top, segment.total_frames)
}

// Frame n has one slot, which holds n.
fn numbered_stack(depth: Size, segment_words: Int) -> Stack {
  var stack = Stack.new(), pool = SegmentPool.new(segment_words)
  for number in 0..depth { stack.call(1, Word.of_number(number), edit pool) }
  stack
}

test "frames of any size come back as they were left" (sizes: List<Small>, segment_words: Small) {
  var stack = Stack.new(), pool = SegmentPool.new(segment_words), expected = List<List<Word>>()
  for number, size in sizes {
    stack.call(size, nil, edit pool)
    for slot in 0..size {
      expect stack.get(slot) == nil
      stack.set(slot, Word.of_number(number))
    }

    expected.push(List.filled(size, Word.of_number(number)))
  }

  expect stack.frames() == expected
    and stack.frozen_words() + stack.top == sizes.sum(size => size + 1)
  for frame in reverse expected {
    expect List.filled_by(frame.size, slot => stack.get(slot)) == frame
    expect not stack.has_slot(frame.size) and not stack.has_slot(-1)
    stack.pop(edit pool)
  }

  expect stack.depth == 0 and stack.frozen_words() + stack.top == 0 and not stack.has_slot(0)
}

test "a full segment is frozen, and thaws when a return reaches it" {
  var stack = numbered_stack(7, 6), pool = SegmentPool.new(6)
  expect stack.frozen.map(segment => segment.top) == [6, 6]
  stack.pop(edit pool)
  expect stack.frozen.size == 1 and stack.get(0).number() == 5
}

// Scans a stack whose frames have one slot each, and shows those to `forward` from the top down.
fn Stack.scan_slots(edit self, forward: fn(Word) -> Word) -> Int {
  @scan((edit words) => {
    for index, edit word in reverse words {
      if index % 2 == 0 { word = forward(word) }
    }

    words.find_where(word => word.is_young()) else words.size
  })
}

// Scans the stack, and returns the numbers that the scan was shown.
fn numbers_scanned(edit stack: Stack) -> List<Int> {
  var seen = List<Int>()
  _ = stack.scan_slots(word => {
    if word.is_number() { seen.push(word.number()) }
    word
  })

  seen
}

test "a scan sees only the frames that have run since the last one" {
  segment_words = each(1, 4, 6, 100)
  var stack = numbered_stack(6, segment_words), pool = SegmentPool.new(segment_words)
  expect numbers_scanned(edit stack) == [5, 4, 3, 2, 1, 0]
  expect numbers_scanned(edit stack) == []
  stack.activate()
  expect numbers_scanned(edit stack) == [5]

  stack.pop(edit pool)
  stack.pop(edit pool)
  stack.call(1, Word.of_number(9), edit pool)
  expect stack.watermark == 3 and numbers_scanned(edit stack) == [9, 3]
}

test "the watermark stops at the lowest young reference, until that is promoted" {
  var stack = numbered_stack(8, each(1, 4, 6, 100))
  expect stack.scan_slots(word => if word.number() is 2 | 5 { Word.young_at(0) } else { word }) == 8
  expect stack.watermark == 2
  expect stack.scan_slots(word => if word.is_young() { Word.old_at(1) } else { word }) == 6
  expect stack.watermark == 8 and stack.frames()[2] == [Word.old_at(1)]
}

test "unwinding leaves the stack as single returns do" (
  scanned: List<Small>,
  fresh: List<Small>,
  segment_words: Small,
) {
  var stack = Stack.new(), pool = SegmentPool.new(segment_words)
  for size in scanned { stack.call(size, Word.of_number(1), edit pool) }
  _ = stack.scan((edit words) => words.size)
  for size in fresh { stack.call(size, nil, edit pool) }

  var returned = copy stack
  for count in 0..=stack.depth {
    if count > 0 { returned.pop(edit pool) }
    var unwound = copy stack
    unwound.unwind(count, edit pool)
    expect unwound.is_same_as(returned)
  }
}

test "trimming gives back the room of calls that have returned, and keeps the frames" {
  var stack = numbered_stack(300, 200), pool = SegmentPool.new(200)
  stack.trim()
  expect stack.words.size == 200
  stack.unwind(298, edit pool)
  stack.trim()
  expect stack.is_same_as(numbered_stack(2, 200))
}

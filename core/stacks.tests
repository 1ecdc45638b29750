type Small = Int where 0 <= it <= 12

// Frame n has one slot, which holds n.
fn numbered_stack(depth: Size, segment_words: Int) -> Stack {
  var stack = Stack.new()
  for number in 0..depth {
    stack.push(1, segment_words)
    stack.set(0, Word.of_number(number))
  }

  stack
}

test "frames of any size come back as they were left" (sizes: List<Small>, segment_words: Small) {
  var stack = Stack.new(), expected = List<List<Word>>()
  for number, size in sizes {
    stack.push(size, segment_words)
    for slot in 0..size {
      expect stack.get(slot) == nil
      stack.set(slot, Word.of_number(number))
    }

    expected.push(List.filled(size, Word.of_number(number)))
  }

  expect stack.frames() == expected and stack.size_in_words() == sizes.sum(size => size + 1)
  for frame in reverse expected {
    expect List.filled_by(frame.size, slot => stack.get(slot)) == frame
    expect not stack.has_slot(frame.size) and not stack.has_slot(-1)
    stack.pop()
  }

  expect stack.depth == 0 and stack.size_in_words() == 0 and not stack.has_slot(0)
}

test "a full segment is frozen, and thaws when a return reaches it" {
  var stack = numbered_stack(7, 6)
  expect stack.frozen.map(segment => segment.words.size) == [6, 6]
  stack.pop()
  expect stack.frozen.size == 1 and stack.get(0).number() == 5
}

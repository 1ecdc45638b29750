test "objects of any size are copied whole, and don't disturb those before them" (sizes: List<u8>) {
  var from = Space {}, to = Space {}
  for number, fields in sizes {
    size = 1 + Int(fields) % 8
    at = from.add(size)
    from.words[at..at + size].fill(Word.of_number(number))
    is_small = size <= small_words and at + small_words <= from.words.size
    quickly = if is_small {
      to.try_to_add_small(from.words[at..at + small_words], size)
    } else {
      none
    }

    expect (quickly else to.add_copy(from.words[at..at + size])) == at
  }

  expect to.objects == sizes.size and to.words[..to.top] == from.words[..from.top]
}

test "trimming gives back room that's far more than is needed, and keeps the objects" {
  var space = Space {}, survivors = Space {}
  _ = space.add(100_000)
  at = survivors.add(1)
  survivors.words[at] = Word.of_number(7)
  space.refill_from(edit survivors)
  space.trim(50_000)
  expect space.words.size > 100_000 and survivors.top == 0
  space.trim(10)
  expect space.words.size < 2000 and space.words[..space.top] == [Word.of_number(7)]
}

test "a frame starts with its arguments, and a return uncovers its caller" {
  var runtime = Runtime.new()
  runtime.push_frame(2, [:number(7)])
  runtime.push_frame(0)
  runtime.push_frame(1)
  expect runtime.main_frames() == [[:number(7), :nil], [], [:nil]]
  runtime.unwind(2)
  expect runtime.depth() == 1 and runtime.slot(0) == :number(7)
  runtime.pop_frame()
  expect runtime.depth() == 0
}

test "slots, fields and the global hold numbers of 63 bits" {
  value: Value = :number(each(-(1 << 62), -1, 0, 1, (1 << 62) - 1))
  var runtime = Runtime.new()
  runtime.push_frame(1, [value])
  runtime.set_global(value)
  object = runtime.allocate(1, [value])
  expect runtime.slot(0) == value and runtime.global() == value
  expect runtime.field(object, 0) == value
}

test "objects refer to each other" {
  var runtime = Runtime.new()
  empty = runtime.allocate(0)
  pair = runtime.allocate(2, [:object(empty)])
  expect runtime.field(pair, 0) == :object(empty) and runtime.field(pair, 1) == :nil
  runtime.set_field(pair, 1, :object(pair))
  expect runtime.field(pair, 1) == :object(pair)
  expect runtime.objects() == [empty, pair] and runtime.field_count(pair) == 2
}

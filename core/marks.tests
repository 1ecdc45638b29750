type Run { gap: u8, count: u8 }

test "marked runs slide down in order, and references follow them" (runs: List<Run>) {
  // Address 0 is nil's. Every other word refers to itself.
  size = 1 + runs.sum(run => Int(run.gap) + run.count)
  var space = List.filled_by(size, at => Word.old_at(at))
  var marks = Marks.new(size), live: List<Int> = [0], start = 1
  expect marks.add(0) and not marks.add(0)
  for run in runs {
    start += run.gap
    marks.add_run(start, run.count)
    for at in start..start + run.count { live.push(at) }
    start += run.count
  }

  moves = marks.into_moves()
  expect List.filled_by(size, at => at).filter(at => moves.keeps(at)) == live
  expect moves.compact(edit space) == live.size
  for to, from in live {
    expect space[to] == Word.old_at(to) and moves.apply(Word.old_at(from)) == Word.old_at(to)
  }

  expect moves.apply(Word.of_number(size)) == Word.of_number(size)
}

test "a run that starts or ends at the edge of a block marks just its own words" {
  start = each(0, 1, 63, 64)
  count = each(1, 63, 64, 65, 128)
  var marks = Marks.new(200)
  marks.add_run(start, count)
  moves = marks.into_moves()
  for at in 0..200 { expect moves.keeps(at) == (start <= at < start + count) }
}

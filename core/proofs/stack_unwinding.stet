// Why `Stack.unwind` does just what `Stack.pop_each` does.

part of stacks

// From `now`, which is `stack` after some of the returns, `more` of them stay within a segment.
proof fn returns_within_segment(
  stack: Stack,
  count: Size,
  pool: SegmentPool,
  pacer: Pacer,
  now: Stack,
  more: Int,
) {
  spec done = stack.depth - now.depth

  require count <= stack.depth, stack.stand_ins == 0, 0 <= done <= done + more <= count
  require every passes in 0..count + 1 {
    Stack.pop_each.given(stack, count, pool, pacer).reaches(passes)
  }

  require identical(now, Stack.pop_each.given(stack, count, pool, pacer).after(done).self)
  require more < now.layout.size or now.frozen.is_empty()
  decreases more

  claim Stack.pop_each.given(stack, count, pool, pacer)
    .after(done + more).self
    .is_cut_from(now, more)
  claim identical(
    Stack.pop_each.given(stack, count, pool, pacer).after(done + more).pool,
    Stack.pop_each.given(stack, count, pool, pacer).after(done).pool,
  )

  claim Stack.pop_each.given(stack, count, pool, pacer).after(done + more).pacer
    == Stack.pop_each.given(stack, count, pool, pacer).after(done).pacer

  if more > 0 {
    returns_within_segment(stack, count, pool, pacer, now, more - 1)
    prove Stack.pop_each.given(stack, count, pool, pacer).reaches(done + more)
  }
}

// The returns that empty a segment add up to thawing the one beneath.
proof fn returns_through_segment(
  stack: Stack,
  count: Size,
  pool: SegmentPool,
  pacer: Pacer,
  now: Stack,
) {
  spec done = stack.depth - now.depth
  spec next = done + now.layout.size

  require count <= stack.depth, stack.stand_ins == 0, 0 <= done < count, next <= count
  require every passes in 0..count + 1 {
    Stack.pop_each.given(stack, count, pool, pacer).reaches(passes)
  }

  require identical(now, Stack.pop_each.given(stack, count, pool, pacer).after(done).self)
  require not now.frozen.is_empty()

  claim Stack.pop_each.given(stack, count, pool, pacer).after(next).self.is_thawed_from(now)
  claim Stack.pop_each.given(stack, count, pool, pacer)
    .after(next).pool
    .has_retired(Stack.pop_each.given(stack, count, pool, pacer).after(done).pool, now.words)
  claim Stack.pop_each.given(stack, count, pool, pacer)
    .after(next).pacer
    .has_added_idle(
      Stack.pop_each.given(stack, count, pool, pacer).after(done).pacer,
      -now.frozen[now.frozen.size - 1].top,
    )

  prove Stack.pop_each.given(stack, count, pool, pacer).reaches(done + 1)
  prove now.layout.size > 0
  returns_within_segment(stack, count, pool, pacer, now, now.layout.size - 1)
  prove Stack.pop_each.given(stack, count, pool, pacer).reaches(next)
}

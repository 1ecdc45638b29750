// Why `StackTable.unwind` does just what `StackTable.pop_each` does.

part of stack_table

// This is `unwind`, with the loop of `Stack.pop_each` in place of `Stack.unwind`.
fn StackTable.pop_by_stacks(edit self, edit heap: Heap, count: Size) {
  claim same as StackTable.pop_in_runs

  var done: Size = 0
  while done < count {
    frames = min(count - done, @running.depth) - 1
    if frames > 0 and not @has_guest() {
      for _ in 0..frames {
        if not @running.try_to_pop() { @running.pop(edit @pool, edit @pacer) }
      }

      done += frames
    }

    @pop(edit heap)
    done += 1
  }
}

// The same again, where each step is one that stands in for a `pop`.
fn StackTable.pop_in_runs(edit self, edit heap: Heap, count: Size) {
  claim same as StackTable.pop_each

  var done: Size = 0
  while done < count {
    decreases count - done
    invariant done <= count
    invariant identical(self, StackTable.pop_each.after(done).self)
    invariant identical(heap, StackTable.pop_each.after(done).heap)

    frames = min(count - done, @running.depth) - 1
    if frames > 0 and not @has_guest() {
      for more in 0..frames {
        invariant @running.depth > frames - more and not @has_guest()
        invariant identical(self, StackTable.pop_each.after(done + more).self)
        invariant identical(heap, StackTable.pop_each.after(done + more).heap)

        prove StackTable.pop_each.reaches(done + more + 1)
        @pop_within_stack(edit heap)
      }

      done += frames
    }

    prove StackTable.pop_each.reaches(done + 1)
    @pop(edit heap)
    done += 1
  }
}

// A return that finishes no generator is just the running stack's.
inline fn StackTable.pop_within_stack(edit self, edit _heap: Heap) {
  proved require @running.depth > 1 and not @has_guest()
  claim same as StackTable.pop

  prove not @running.is_at_stand_in()
  if not @running.try_to_pop() { @running.pop(edit @pool, edit @pacer) }
}

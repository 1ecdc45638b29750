// Times an interpreter's work, with the default options and a check for a due collection at each
// call, return and step. Name parts on the command line to run only those.
//
// The answers and the statistics go to standard output, so that two builds can be compared, and
// the times go to standard error.

import watermarks { Ref, Runtime, Value }

const million = 1_000_000
const steps = 5 * million

table Part | size: Int {
  deep     | million
  shallow  | 1000
  few      | 1000
  many     | 100_000
  most     | million
}

fn main() {
  for part in Part.all {
    if not Env.args().is_empty() and not Env.args().any(name => name == part.name) { continue }
    start = Clock.monotonic()
    var machine = Machine { runtime: Runtime.new() }
    match part {
      :deep | :shallow => machine.recurse(10 * million / part.size, part.size)
      :few | :many | :most => machine.schedule(part.size)
    }

    Log.line("{part.name}: {(Clock.monotonic() - start).ms()} ms")
    Console.print("{part.name}: {machine.summary()}")
  }
}

type Machine {
  runtime: Runtime,
  answer: Int = 0,
  full_collections: Int = 0,
  frames_scanned: Int = 0,
  frames_skipped: Int = 0,
  stacks_freed: Int = 0,
  objects_promoted: Int = 0,
  objects_freed: Int = 0,
}

fn Machine.summary(self) -> Text {
  "answer {@answer}, {@runtime.collections} collections ({@full_collections} full), "
    + "frames {@frames_scanned} scanned and {@frames_skipped} skipped, "
    + "{@stacks_freed} stacks freed, objects {@objects_promoted} promoted and {@objects_freed} freed"
}

fn Machine.safepoint(edit self) {
  stats = @runtime.collect_if_due() else return
  @full_collections += Int(stats.kind is :full)
  @frames_scanned += stats.frames_scanned
  @frames_skipped += stats.frames_skipped
  @stacks_freed += stats.stacks_freed
  @objects_promoted += stats.objects_promoted
  @objects_freed += stats.objects_freed
}

// A frame's slots are its level, the object that it keeps, a temporary, and its callee's result.
fn Machine.recurse(edit self, rounds: Int, depth: Size) {
  @runtime.push_frame(4)
  for round in 0..rounds {
    for level in 0..depth {
      @runtime.push_frame(4, [:number(level)])
      kept = @runtime.allocate(2, [:number(level), :number(round)])
      @runtime.set_slot(1, :object(kept))
      for count in 0..5 {
        pair = @runtime.allocate(2, [:number(count), :object(kept)])
        @runtime.set_slot(2, :object(pair))
      }

      @runtime.set_slot(2, :nil)
      @safepoint()
    }

    if round % 2 == 0 { @return_a_list(depth) } else { @runtime.unwind(depth) }
  }
}

fn Machine.return_a_list(edit self, depth: Size) {
  for _ in 0..depth {
    kept = @runtime.slot(1)
    @answer += number_in(@runtime.field(object_in(kept), 0))
    list = @runtime.allocate(2, [kept, @runtime.slot(3)])
    @runtime.pop_frame()
    @runtime.set_slot(3, :object(list))
    @safepoint()
  }

  @runtime.set_slot(3, :nil)
}

// A generator's slots are how many steps it has taken, the object that it keeps, and two more.
fn Machine.schedule(edit self, generators: Size) {
  @runtime.push_frame(1)
  tasks = @runtime.allocate(generators)
  @runtime.set_global(:object(tasks))
  for index in 0..generators {
    @start_task(index)
    @safepoint()
  }

  var seed: u64 = 1
  for step in 0..steps {
    seed = seed *% 6364136223846793005 +% 1442695040888963407
    index = Int(seed.mul_high(u64(generators)))
    if step % 50 == 0 {
      if step % 100 == 0 {
        @resume_task(index)
        @runtime.pop_frame()
      }

      @start_task(index)
    }

    @resume_task(index)
    @run_step(if step % 10 == 0 { 30 } else { 5 })
    @runtime.pause()
    @safepoint()
  }
}

fn Machine.start_task(edit self, index: Int) {
  task = @runtime.spawn(4, [:number(0)])
  @runtime.set_field(object_in(@runtime.global()), index, :object(task))
}

fn Machine.resume_task(edit self, index: Int) {
  task = object_in(@runtime.field(object_in(@runtime.global()), index))
  @runtime.resume(task) catch _ { panic("the table holds paused generators") }
}

fn Machine.run_step(edit self, calls: Int) {
  for level in 0..calls {
    @runtime.push_frame(4, [:number(level)])
    pair = @runtime.allocate(2, [:number(level), :nil])
    @runtime.set_slot(1, :object(pair))
    @safepoint()
  }

  for _ in 0..calls {
    @runtime.pop_frame()
    @safepoint()
  }

  taken = number_in(@runtime.slot(0)) + 1
  @answer += taken
  kept = @runtime.allocate(2, [:number(taken), :number(calls)])
  @runtime.set_slot(0, :number(taken))
  @runtime.set_slot(1, :object(kept))
}

fn object_in(value: Value) -> Ref {
  :object(object) = value else panic("expected an object")
  object
}

fn number_in(value: Value) -> Int {
  :number(number) = value else panic("expected a number")
  number
}

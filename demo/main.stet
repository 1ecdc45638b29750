// Runs a deep recursion and a crowd of generators, and draws what each collection had to scan.

import watermarks { Options, Ref, Runtime, Stats, Value }

const full_depth = 1_000_000
const frames_per_mark = 25_000

fn main() {
  Console.print("kind     scanned    skipped  (# is scanned, ~ is under the watermark)")
  recursion()
  generators()
}

fn recursion() {
  var runtime = Runtime.new(Options { nursery_words: 500_000, tenure_age: 1 })

  Console.print("\nRecursing a million calls deep, with a new object in each frame:")
  for level in 0..full_depth {
    box = runtime.allocate(1, [:number(level)])
    runtime.push_frame(1, [:object(box)])
    if runtime.collect_if_due() is some(stats) { show(stats) }
  }

  Console.print("\nMaking garbage in the deepest call:")
  for _ in 0..100_000 {
    _ = runtime.allocate(9)
    if runtime.collect_if_due() is some(stats) { show(stats) }
  }

  Console.print("\nAn exception unwinds 600,000 frames, and its handler goes 100,000 calls deep:")
  runtime.unwind(600_000)
  for _ in 0..100_000 { runtime.push_frame(1) }
  show(runtime.collect_young())
}

fn generators() {
  var runtime = Runtime.new(Options { tenure_age: 1 })

  Console.print("\nPausing 1,000 generators, each 1,000 calls deep, and collecting twice:")
  crowd = runtime.allocate(1000)
  runtime.set_global(:object(crowd))
  for index in 0..1000 {
    generator = runtime.spawn(1)
    runtime.set_field(crowd, index, :object(generator))
    runtime.resume(generator)
    for _ in 1..1000 { runtime.push_frame(1) }
    runtime.pause()
  }

  show(runtime.collect_young())
  show(runtime.collect_young())

  // The collections have moved `crowd`, so from here on it's read from the global.
  Console.print("\nResuming three of them for one step each:")
  for index in 0..3 {
    runtime.resume(object_in(runtime.field(object_in(runtime.global()), index)))
    item = runtime.allocate(1, [:number(index)])
    runtime.set_slot(0, :object(item))
    runtime.pause()
  }

  show(runtime.collect_young())

  Console.print("\nForgetting all but 250 of them:")
  for index in 250..1000 { runtime.set_field(object_in(runtime.global()), index, :nil) }
  show(runtime.collect_full())
  show(runtime.collect_young())
}

fn object_in(value: Value) -> Ref {
  :object(object) = value else panic("the demo stored an object there")
  object
}

fn show(stats: Stats) {
  counts = column(stats.frames_scanned) + column(stats.frames_skipped)
  marks = marks_for(stats.frames_scanned + stats.frames_skipped)
  bar = "#".repeat(marks_for(stats.frames_scanned)).pad_start(marks, '~')
  deaths = if stats.stacks_freed > 0 { "  {stats.stacks_freed} paused stacks died" } else { "" }
  Console.print("{stats.kind.name.pad_end(5)}{counts}  {bar}{deaths}")
}

fn column(count: Int) -> Text { count.with_commas().pad_start(11) }

// Even a single frame gets a mark.
fn marks_for(frames: Int) -> Int {
  if frames == 0 { 0 } else { max(frames / frames_per_mark, 1) }
}

# watermarks
This Stet package gives an interpreter, or an experiment with runtimes, simulated call stacks and a
garbage collector that stays quick when those stacks are deep. You push and pop frames, allocate
objects and say when it may collect, and it frees the objects that your program can no longer reach.

A new object is *young*. It becomes *old* when it has survived two collections (the option
`tenure_age`), or one full collection. Most objects die young, so most collections are *young
collections*, which free only young objects. A *full collection* frees old ones too.

A young collection would normally scan every frame for young objects. Here each stack has a
*watermark*, and the frames beneath it are skipped. So a young collection costs no more under a
million unchanged frames, or beside a million idle generators, than it does with one.

    top     | running frame  |  scanned
            | frame          |  scanned
            ~~~~~~~~~~~~~~~~~~  watermark: returning or unwinding past it moves it down
            | frame          |  skipped: these refer to no young object,
    bottom  | frame          |           and haven't run since that was checked

## Getting started
In your own Stet project, run `stet add PATH/TO/THIS/FOLDER gc/watermarks`. Put this program in
src/main.stet, and run it with `stet run src/main.stet`.

```stet
import gc/watermarks { Runtime }

fn main() {
  var runtime = Runtime.new()
  for level in 0..1_000_000 {
    box = runtime.allocate(1, [:number(level)])
    runtime.push_frame(1, [:object(box)])
    runtime.collect_if_due()
  }

  runtime.collect_full()
  runtime.unwind(400_000)
  stats = runtime.collect_young()
  Console.print("scanned {stats.frames_scanned}, skipped {stats.frames_skipped}")
}
```
It goes a million calls deep with an object in each frame, leaves 400,000 of those calls, and
collects. It prints `scanned 1, skipped 599999`.

| For | Call |
|-|-|
| Frames | `push_frame`, `pop_frame`, `unwind`, and `slot` and `set_slot` on the running frame |
| Objects | `allocate`, `field`, `set_field`, `field_count`, `global`, `set_global` |
| Generators | `spawn`, `resume`, `pause`, `running_generator`, `generator_state` |
| Exceptions | `add_handler`, `remove_handler`, `throw`, `cancel`, `backtrace` |
| A caller's slots | `frame_slot`, `set_frame_slot` |
| Collecting | `collect_if_due`, `collect_young`, `collect_full`, which return that collection's `Stats` |
| Looking inside | `depth`, `watermark`, `main_frames`, `generator_frames`, `objects` |
| Measuring | `forget_watermarks`, which makes the next collection scan every frame |

watermarks.stet describes each call, and the `Options`. To see a picture of each collection, run
`stet build demo/main.stet -o tmp/demo` in this folder, and then `tmp/demo`.

## Values and Refs
A frame has slots, and an object has fields. Each holds `:nil`, a `:number` of 63 bits, or an
`:object` with a `Ref`.

**Collections move objects, so a Ref is only good until the next one.** Keep what you need in a
slot, a field or the global, and read it again afterward. Nothing collects unless its name begins
with `collect`. Passing a stale Ref to a call panics, and so does comparing two Refs with a
collection between them, even inside other values.

**A Ref or a `Value` can't be the key of a Map or a Set.** To key by identity, give each object a
number of its own in one of its fields, and use that number as the key.

**Use a Ref only with the runtime that gave it to you.** That isn't checked. In another runtime it
may read or overwrite some other object, or make a later collection panic or corrupt the heap.

**A copy of a runtime is another runtime.** A Ref from before the copying is good in each, until
that one collects. A Ref that's given after the copying is good only in the one that gave it. So
when you restore a saved copy, drop every Ref that you got since saving it.

## Generators
A generator is an object that has frames of its own. `spawn` makes one that's paused, and `resume`
runs it. Whoever called `resume` is its *resumer*, which waits until the generator pauses or its
last frame returns. A paused generator that nothing refers to is freed, along with its frames.

```stet
import gc/watermarks { Runtime }

fn main() {
  var runtime = Runtime.new()
  generator = runtime.spawn(1)
  runtime.resume(generator)
  runtime.set_slot(0, :number(5))
  runtime.pause()

  runtime.resume(generator)
  if runtime.slot(0) is :number(number) { Console.print("still {number}") }
}
```
This prints `still 5`.

## Exceptions
A handler belongs to the frame that added it, and goes when that frame does. It holds any value,
such as a place to jump to. Your program carries the exception itself.

```stet
import gc/watermarks { Runtime }

fn main() {
  var runtime = Runtime.new()
  runtime.push_frame(0)
  runtime.add_handler(:number(7))
  for level in 0..1000 { runtime.push_frame(1, [:number(level)]) }

  caught = runtime.throw() catch _ { return Console.print("nothing caught it") }
  if caught.handler is :number(place) {
    Console.print("jump to {place}, {caught.frames_removed} frames down")
  }
}
```
This prints `jump to 7, 1000 frames down`.

- `throw` looks at the running frame, its callers and then its resumers' frames, and uses up the
  handler that it lands at. With no handler it fails with `NoHandler`, and changes nothing.
- `cancel` resumes a paused generator and throws, but never past it. It answers `:caught` if the
  generator is now running at one of its handlers, and `:finished` if it had none.
- `backtrace(count)` lists up to that many frames in the order that a throw looks at them, with
  their slots, handlers and generators.

## A caller's slots
`frame_slot(place, slot)` and `set_frame_slot(place, slot, value)` reach a frame by its *place* in a
backtrace. The running frame is 0, its caller is 1, and so on through resumers.

```stet
import gc/watermarks { Runtime }

fn main() {
  var runtime = Runtime.new()
  runtime.push_frame(2, [:number(10), :number(11)])
  runtime.push_frame(0)
  runtime.set_frame_slot(1, 1, :number(99))
  runtime.pop_frame()
  if runtime.slot(1) is :number(number) { Console.print("{number}") }
}
```
This prints `99`.

Writing a young object lowers that stack's watermark to the frame, if it was higher, so young
collections scan from there up until the object is old. No other value moves a watermark.

## Speed
To get these figures, run `stet build bench/main.stet -o tmp/bench` and then `tmp/bench`. They're
the middle of five runs on a shared Xeon. Your times will differ, so compare the two columns.

| Its line | Watermarks | Scanning every frame |
|-|-:|-:|
| A young collection over a million frames in one stack | 90 ns | 1.6 ms |
| The same in a million paused generators | 75 ns | 6 ms |
| A level of a recursion that goes a million deep | 70 ns | 470 ns |

So watermarks make that recursion 6 to 7 times faster. The same program times a call with its return
at 4 ns, a short-lived object at 4 ns, and a resume with its pause at 6 ns. That last figure is for
a *packed* generator, which pauses in a first frame of at most 31 slots and has no handler. It's
kept as a single object. Any other needs a stack of its own, and is several times slower to resume.

bench/load.stet is built in the same way, and times an interpreter's whole work. It takes about 0.7
s for ten rounds of recursing a million deep, and 2 s for five million steps of a million
generators.

## What's proved, and what's only tested
**That a whole collection keeps the right objects is only tested.** The proofs are mostly about one
stack at a time, and about calls that don't panic. They show these things:

- The frames beneath a watermark hold no young object, and haven't run since that was checked.
- Scanning a stack keeps exactly the young objects that its slots and handlers refer to, as if no
  frame were skipped. It points those at where the objects have moved, and changes nothing else in
  them. It then raises the watermark as high as is safe, and says if a young object is left.
- A generator is marked to be scanned when control switches to its stack, when it's resumed and
  stays packed, and when a young object is written at a place on its stack.
- A call adds one frame and leaves the watermark alone. A return takes one, and lowers the watermark
  just as far as it has to.
- Unwinding many frames leaves the whole runtime just as single returns would, even through
  generators. So does a throw, apart from the handler that it uses up.
- No handler outlives its frame, and adding or removing one leaves the others alone. If the running
  stack has a handler, a throw lands at the newest. A throw or a cancel that fails changes nothing.
- A write at a place changes no other slot or handler of that stack, and its slot then reads as what
  was written. Only a young object moves the watermark there, and only down to that frame.
- Numbers and references are stored so that none is taken for another.

The proofs leave out how your values and arguments get to a stack and back, the frame in a packed
generator, and what slots hold after a call, a return, a pause or a resume. They also leave out the
rest of a collection, which finds the marked generators, and copies and compacts objects.

Those parts are tested against a plain model that scans every frame (tests/), and with a million
frames or objects (test/). The tests compare survivors, values, statistics and when a collection is
due. They also cover which resumer gets control, where a throw or a cancel lands among generators,
what a backtrace lists, which frame a place leads to, and how Refs compare. The rules about time and
memory in NOTES.md are only tested too.

Some mistakes are checked on every call, and panic: a stale Ref, a slot, a field or a place that
doesn't exist, more values than there's room for, popping more frames than there are, pausing the
main stack, adding a handler with no frame, and removing one from a frame that has none. So are two
things that only a bug here could break: that a throw or a cancel lands in a frame with a handler,
and that a packed frame is marked to be scanned while it's in use.

## Warnings in your program
`stet add` counts about 200 guards (checks at run time) and 13 loops in this package that aren't
proved. Some of its code is compiled into yours, so `stet check -v` can warn you about it too. A
program that allocates in a loop may get a warning about core/spaces.stet, line 22: "This value may
not satisfy its `where` clause." That guard checks that the heap is within 2^56 words, and you
needn't do anything about it.

## Working on the package
NOTES.md has the rules, and .ci/run proves and tests everything. In core/, start with stacks.stet
for one stack, stack_table.stet for all of them, and collector.stet for a collection.

# watermarks
Simulated call stacks and a generational garbage collector, for an interpreter or a runtime
experiment. A young collection scans only the frames that have changed since the last one, so it
costs no more under a million frames, or beside a million idle generators, than it does with one.

    top     | running frame  |  scanned
            | frame          |  scanned
            ~~~~~~~~~~~~~~~~~~  watermark: returning or unwinding past it moves it down
            | frame          |  skipped: these refer only to old objects,
            [ frozen segment ]           and haven't run since that was checked
    bottom  [ frozen segment ]

## Using it
Add the package with `stet add PATH/TO/THIS/FOLDER gc/watermarks`.

```stet
import gc/watermarks { Runtime }

fn main() {
  var runtime = Runtime.new()
  for level in 0..1_000_000 {
    box = runtime.allocate(1, [:number(level)])
    runtime.push_frame(1, [:object(box)])
    runtime.collect_if_due()
  }

  runtime.collect_full()
  runtime.unwind(400_000)
  stats = runtime.collect_young()
  Console.print("scanned {stats.frames_scanned}, skipped {stats.frames_skipped}")
}
```
This prints `scanned 1, skipped 599999`.

A slot or a field holds `:nil`, a `:number` of 63 bits, or an `:object` with a `Ref`. **Collections
move objects, so a Ref is only good until the next one.** Keep what you need in a slot, a field or
the global, and read it again afterward. Nothing collects unless its name begins with `collect`.
Comparing two Refs with a collection between them panics, even inside other values. A Ref or a
`Value` can't be the key of a Map or a Set. To key by identity, give each object a number of its own
in one of its fields, and use that number as the key.

An object becomes old when it has survived `tenure_age` young collections, or any full one.

**Use a Ref only with the runtime that gave it to you.** That isn't checked. In another runtime it
may read or overwrite some other object, or make a later collection panic or corrupt the heap.

**A copy of a runtime is another runtime.** A Ref from before the copying is good in each, until that
one collects. A Ref that's given after the copying is good only in the one that gave it. So when you
restore a saved copy, drop every Ref that you got since saving it, or it may read and equal some
other object.

| For | Call |
|-|-|
| Frames | `push_frame`, `pop_frame`, `unwind`, and `slot` and `set_slot` on the running frame |
| Any active frame | `frame_slot`, `set_frame_slot` |
| Objects | `allocate`, `field`, `set_field`, `field_count`, `global`, `set_global` |
| Generators | `spawn`, `resume`, `pause`, `running_generator`, `generator_state` |
| Exceptions | `add_handler`, `remove_handler`, `throw`, `cancel`, `backtrace` |
| Collecting | `collect_if_due`, `collect_young`, `collect_full`, which return that collection's `Stats` |
| Looking inside | `depth`, `watermark`, `main_frames`, `generator_frames`, `objects` |
| Comparing | `forget_watermarks`, which makes the next collection scan every frame |

watermarks.stet describes each call, and the `Options`. To see generators in use, and a picture of
each collection, build the demo with `stet build demo/main.stet -o tmp/demo` and run `tmp/demo`.

## Exceptions
A handler belongs to the frame that added it, and holds any value, such as a place to jump to. Your
program carries the exception itself. None of these calls collects, so its Refs stay good.

```stet
import gc/watermarks { Runtime }

fn main() {
  var runtime = Runtime.new()
  runtime.push_frame(0)
  runtime.add_handler(:number(7))
  for level in 0..1000 { runtime.push_frame(1, [:number(level)]) }

  caught = runtime.throw() catch _ { return Console.print("nothing caught it") }
  if caught.handler is :number(place) {
    Console.print("jump to {place}, {caught.frames_removed} frames down")
  }
}
```
This prints `jump to 7, 1000 frames down`.

- `throw` looks through callers and then resumers, and uses up the handler that it lands at. With no
  handler it fails with `NoHandler`, and changes nothing.
- `cancel` resumes a paused generator and throws, but never past it. It answers `:caught` if the
  generator is now running at one of its handlers, and `:finished` if it had none.
- `backtrace(count)` lists frames from the running one down, with their slots, handlers and
  generators.

Over a run, none of them takes time for the frames beneath those that it removes or lists.

## A caller's slots
`frame_slot(place, slot)` and `set_frame_slot(place, slot, value)` reach any active frame by its
*place* in a backtrace. The running frame is 0, its caller is 1, and so on through resumers.

```stet
import gc/watermarks { Runtime }

fn main() {
  var runtime = Runtime.new()
  runtime.push_frame(2, [:number(10), :number(11)])
  runtime.push_frame(0)
  runtime.set_frame_slot(1, 1, :number(99))
  runtime.pop_frame()
  if runtime.slot(1) is :number(number) { Console.print("{number}") }
}
```
This prints `99`.

Neither call collects, counts as running that frame, or takes time for the frames beneath it.
Writing a young object lowers that stack's watermark to the frame, so young collections scan from
there up until the object is old. No other value moves a watermark.

## Speed
These are from bench/main.stet and bench/load.stet, which are built as the demo is. They were taken
on a busy shared machine, where those that wait for memory vary by up to 4x between runs.

| With a million frames | Watermarks | Scanning every frame |
|-|-:|-:|
| A young collection, with the frames in one stack | 0.1 µs | 13 ms |
| A young collection, with each in a paused generator | 0.1 µs | 25 ms |
| Recursing that deep and back, with 11 allocations a call | 0.14 s | 2.5 s |

| An interpreter's work | Time | Peak memory |
|-|-:|-:|
| Ten rounds of recursing a million frames deep | 1.3 s | 135 MB |
| Ten thousand rounds, a thousand frames deep | 0.4 s | 1 MB |
| Five million steps of a scheduler, with a thousand generators | 0.5 s | 7 MB |
| The same with 100,000 | 3.8 s | 25 MB |
| The same with a million | 6.9 s | 167 MB |

A call with its return takes about 6 ns, and a short-lived object 5 ns. A generator is cheapest if it
pauses in its first frame, and that has at most 31 slots. It's then a single object, and a resume
with its pause takes 6 ns. Any other has a stack of its own, and takes about ten times as long.
Adding a handler gives a generator a stack too, until a collection finds that it needs none.

Adding a handler, pushing three frames, listing five, throwing and doing a young collection take
0.4 µs in all, on ten frames or on a million. A failed throw takes 2 ns. A write and a read at
place 3 take 15 ns together, or 40 ns through generators with stacks of their own, at any depth.

## What's proved, and what isn't
The proofs are mostly about one stack at a time. **That a whole collection keeps the right objects is
only tested.**

Two words are used below. A generator is *dirty* if a young collection has to scan it. It's *packed*
if it has no stack of its own, and keeps its first frame in its object, as a new one with at most 31
slots does. For watermarks and scans, a frame's handlers count among its slots.

**Proved,** of calls that don't panic:

| Rule | Where |
|-|-|
| The frames beneath a stack's watermark never hold a young reference. | `Stack` |
| The running frame is always above its stack's watermark, and only a scan raises that. So a frame beneath the mark hasn't run since it was checked, and `set_slot` never writes there. | `StackTable`, `Stack`, `Stack.set` |
| Scanning a stack keeps exactly the young objects that its frames refer to, as if none were skipped. Their slots then refer to where they've moved, and the other slots are unchanged. | `Stack.scan` |
| A scan raises the watermark all the way to the lowest frame that still holds a young reference. | `Stack.scan` |
| A scan reports a stack as dirty exactly if it still holds a young reference. | `StackTable.scan` |
| Switching to a generator's stack, or resuming one that stays packed, marks it dirty. An old one that wasn't dirty is put on the next collection's list. | `StackTable.switch_to`, `StackTable.try_to_host` |
| A call adds one frame and leaves `watermark()` alone. | `Runtime.push_frame` |
| A return takes one frame. The watermark goes down just far enough to be beneath the frame that gets control, which may be a finished generator's resumer. | `StackTable.pop` |
| `unwind(n)` leaves the whole runtime just as n calls of `pop_frame` would, in and through generators. | proved.stet |
| No handler outlives its frame, and a new frame has none. A return or an unwinding takes just the handlers of the frames that go. | `Stack`, `Stack.push`, `Stack.pop`, `Stack.unwind` |
| A stack adds a handler as its newest, and removes its newest. The others are unchanged. | `Stack.add_handler`, `Stack.remove_handler` |
| If the running stack has a handler, a throw lands at the newest and uses up only that one. It answers with that handler's value and the number of frames above it. | `Runtime.throw` |
| A throw that removes n frames leaves the whole runtime just as n calls of `pop_frame` and the removal of one handler would, in and through generators. | proved.stet |
| A throw or a cancel that fails changes nothing. | `Runtime.throw`, `Runtime.cancel` |
| When a stack writes a slot of one of its frames, no other slot and no handler of that stack changes. Reading that slot gives what was written. | `Stack.find`, `Stack.set_at`, `Stack.get_at` |
| If such a write stores a young reference, the watermark goes down just far enough to be beneath that frame, and the stack's generator is marked dirty. Any other value leaves the watermark alone. | `Stack.set_at`, `set_on_stack` |
| Numbers, young references and old references are stored so that none is taken for another, and nothing of them is lost. | core/words.stet |

**Those proofs leave out:**
- **The way from your call to the stack.** That's turning your `Value` into what a slot stores and
  back, even in a throw's answer, and passing on just what you asked of `add_handler`,
  `remove_handler`, `frame_slot` or `set_frame_slot`.
- **A packed generator's first frame.** The rules about scans, reads and writes don't cover it.
- **The rest of a collection:** scanning every dirty generator, keeping it on the list while it's
  dirty, and copying, tracing and compacting objects.
- **What the slots hold** after a call, a return, a pause or a resume.

**Only tested,** against a plain model that scans every frame (tests/), and on ten programs of a million
frames or objects (test/):
- A whole collection's survivors are exactly the model's, and every slot, field and handler keeps its
  value.
- A generator is skipped only if it holds no young reference and hasn't run since it was checked.
- Pausing or finishing a generator gives control to the right resumer.
- A throw finds the nearest handler among its resumers' stacks, and fails just when there's none.
- A cancel lands in its own generator or finishes it, and fails just where a resume does.
- A backtrace lists the right frames, handlers and generators.
- A place leads to the right frame, packed or not, and a write there changes no other slot and no
  handler. What's written is what you read back, what a backtrace lists, and what that frame reads
  when it next runs.
- Two Refs with no collection between them are equal just if they're for the same object.
- Paused stacks die when nothing refers to them, and the statistics are exact.
- `collect_if_due` collects at just the points that NOTES.md gives.

After two full collections, what a runtime keeps beyond 1 MB and one segment is in proportion to
what's alive. That's only tested, by counting its bytes after bursts of twelve kinds.

Other tests check that stacks and both generations give their memory back, that a loop of calls and
pauses doesn't keep making room, and that a young collection takes no time for what's old and idle,
nor any collection for what has been freed. They also check that exceptions, reads and writes at a
place, and listings of a generator take no time for what's beneath them, that handlers give their
memory back, and that finished generators don't slow `forget_watermarks` on every call.

**Checked on every call,** with a panic:
- A Ref from before the last collection, a place, a slot or a field that's out of range, more values
  than there's room for, popping more frames than there are, and pausing the main stack.
- Comparing two Refs that have a collection between them.
- Adding a handler with no frame, and removing one from a frame that has none.
- That a packed generator is dirty when a slot of its first frame is read or written. Only a bug in
  the package could break that.
- That the frame where a throw or a cancel lands has a handler. That too would be a bug here.

`stet check -v` may give a program that imports the package a warning about core/spaces.stet, line
22: "This value may not satisfy its `where` clause." (test/importer.sh)
`stet add` still counts about 210 guards and fifteen loops that aren't proved, in code that isn't
inlined. Most of those guards check a heap address or a running total.

# watermarks
Simulated call stacks and a generational garbage collector, for an interpreter or a runtime
experiment. A young collection scans only the frames that have changed since the last one, so it
costs no more under a million frames, or beside a million idle generators, than it does with one.

    top     | running frame  |  scanned
            | frame          |  scanned
            ~~~~~~~~~~~~~~~~~~  watermark: returning or unwinding past it moves it down
            | frame          |  skipped: these refer only to old objects,
            [ frozen segment ]           and haven't run since that was checked
    bottom  [ frozen segment ]

## Using it
Add the package with `stet add PATH/TO/THIS/FOLDER gc/watermarks`.

```stet
import gc/watermarks { Runtime }

fn main() {
  var runtime = Runtime.new()
  for level in 0..1_000_000 {
    box = runtime.allocate(1, [:number(level)])
    runtime.push_frame(1, [:object(box)])
    runtime.collect_if_due()
  }

  runtime.collect_full()
  runtime.unwind(400_000)
  stats = runtime.collect_young()
  Console.print("scanned {stats.frames_scanned}, skipped {stats.frames_skipped}")
}
```
This prints `scanned 1, skipped 599999`.

A slot or a field holds `:nil`, a `:number` of 63 bits, or an `:object` with a `Ref`. **Collections
move objects, so a Ref is only good until the next one.** Keep what you need in a slot, a field or
the global, and read it again afterward. Nothing collects unless its name begins with `collect`.

**Use a Ref only with the runtime that gave it to you.** That isn't checked. In another runtime it
may read or overwrite some other object, or make a later collection panic or corrupt the heap.

| For | Call |
|-|-|
| Frames | `push_frame`, `pop_frame`, `unwind`, and `slot` and `set_slot` on the running frame |
| Objects | `allocate`, `field`, `set_field`, `field_count`, `global`, `set_global` |
| Generators | `spawn`, `resume`, `pause`, `running_generator`, `generator_state` |
| Collecting | `collect_if_due`, `collect_young`, `collect_full`, which return that collection's `Stats` |
| Looking inside | `depth`, `watermark`, `main_frames`, `generator_frames`, `objects` |
| Comparing | `forget_watermarks`, which makes the next collection scan every frame |

watermarks.stet describes each call, and the `Options`. To see generators in use, and a picture of
each collection, build the demo with `stet build demo/main.stet -o tmp/demo` and run `tmp/demo`.

## Speed
These are from bench/main.stet and bench/load.stet, which are built as the demo is. They were taken
on a busy shared machine, where those that wait for memory vary by up to 4x between runs.

| With a million frames | Watermarks | Scanning every frame |
|-|-:|-:|
| A young collection, with the frames in one stack | 0.1 µs | 13 ms |
| A young collection, with each in a paused generator | 0.1 µs | 25 ms |
| Recursing that deep and back, with 11 allocations a call | 0.14 s | 2.5 s |

| An interpreter's work | Time | Peak memory |
|-|-:|-:|
| Ten rounds of recursing a million frames deep | 1.3 s | 135 MB |
| Ten thousand rounds, a thousand frames deep | 0.4 s | 1 MB |
| Five million steps of a scheduler, with a thousand generators | 0.5 s | 7 MB |
| The same with 100,000 | 3.8 s | 25 MB |
| The same with a million | 6.9 s | 167 MB |

A call with its return takes about 6 ns, and a short-lived object 5 ns. A generator is cheapest if it
pauses in its first frame, and that has at most 31 slots. It's then a single object, and a resume
with its pause takes 6 ns. Any other has a stack of its own, and takes about ten times as long.

## What's proved, and what isn't
**Proved,** of calls that don't panic:

| Rule | Where |
|-|-|
| The frames beneath a stack's watermark never hold a young reference. | `Stack` |
| The running frame is always above its stack's watermark, and only a scan raises that. So a frame that's skipped hasn't run since it was checked, and no slot is written beneath the mark. | `StackTable`, `Stack`, `Stack.set` |
| Scanning a stack copies exactly the young objects that any of its frames refers to, skipped or not, apart from those copied already. Each such slot then refers to the copy, and the others are unchanged. | `Stack.scan` |
| A scan raises the watermark all the way to the lowest frame that still holds a young reference. | `Stack.scan` |
| A scan reports a stack as dirty exactly if it still holds a young reference. | `StackTable.scan` |
| Switching to a generator's stack, or running a generator on its resumer's, marks it dirty. If it was old and clean, it's listed for the next collection. | `StackTable.switch_to`, `StackTable.try_to_host` |
| A call adds one frame and leaves `watermark()` alone, even if it starts a segment or moves its generator to a stack of its own. | `Runtime.push_frame` |
| A return takes one frame, and lowers the watermark beneath the frame that gets control, and no further. That may be a finished generator's resumer. | `StackTable.pop` |
| `unwind(n)` leaves the whole runtime just as n calls of `pop_frame` would, in and through generators. | proved.stet |
| Numbers and young and old references can be told apart in a slot, and come back unchanged from their encoding. | core/words.stet |

The proofs about collections stop at a stack's edge. They don't say that a collection scans every
dirty generator and keeps it listed while it's dirty, that it copies, traces and compacts objects
rightly, or that it skips the right generators among those that are a single object. Nor do the
proofs about calls and returns say what the slots hold.

**Only tested,** against a plain model that scans every frame (tests/), and on five programs of a
million frames or objects (test/):
- A whole collection's survivors are exactly the model's, and every slot and field keeps its value.
- A generator is skipped only if it holds no young reference and hasn't run since it was checked.
- Pausing or finishing a generator gives control to the right resumer.
- Paused stacks die when nothing refers to them, and the statistics are exact.
- `collect_if_due` collects at just the points that NOTES.md gives.

Other tests check that stacks and both generations give their memory back, that a loop of calls and
pauses doesn't keep making room, and that a young collection takes no time for what's old and idle,
nor any collection for what has been freed.

**Checked on every call,** with a panic:
- A Ref from before the last collection, a slot or a field that's out of range, more values than
  there's room for, popping more frames than there are, and pausing the main stack. `==` makes no
  check, and finds a Ref from before a collection unequal to any from after it.
- That a generator which is a single object is marked to be scanned, whenever one of its slots is
  read or written. Only a bug in the package could break that.

`stet check` gives a program that imports the package no warnings about it (test/importer.sh).
`stet add` still counts about 160 guards and ten loops that aren't proved, in code that isn't
inlined. Most of those guards check a heap address or a running total.

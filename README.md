# watermarks
Simulated call stacks and a generational garbage collector, for an interpreter or a runtime
experiment. A young collection scans only the frames that have changed since the last one, so it
costs no more under a million frames, or beside a million idle generators, than it does with one.

    top     | running frame  |  scanned
            | frame          |  scanned
            ~~~~~~~~~~~~~~~~~~  watermark: returning or unwinding past it moves it down
            | frame          |  skipped: these refer only to old objects,
            [ frozen segment ]           and haven't run since that was checked
    bottom  [ frozen segment ]

## Using it
Add the package with `stet add PATH/TO/THIS/FOLDER gc/watermarks`.

```stet
import gc/watermarks { Runtime }

fn main() {
  var runtime = Runtime.new()
  for level in 0..1_000_000 {
    box = runtime.allocate(1, [:number(level)])
    runtime.push_frame(1, [:object(box)])
    runtime.collect_if_due()
  }

  runtime.collect_full()
  runtime.unwind(400_000)
  stats = runtime.collect_young()
  Console.print("scanned {stats.frames_scanned}, skipped {stats.frames_skipped}")
}
```
This prints `scanned 1, skipped 599999`.

A slot or a field holds `:nil`, a `:number` of 63 bits, or an `:object` with a `Ref`. **Collections
move objects, so a Ref is only good until the next one.** Keep what you need in a slot, a field or
the global, and read it again afterward. Nothing collects unless its name begins with `collect`.

| For | Call |
|-|-|
| Frames | `push_frame`, `pop_frame`, `unwind`, and `slot` and `set_slot` on the running frame |
| Objects | `allocate`, `field`, `set_field`, `field_count`, `global`, `set_global` |
| Generators | `spawn`, `resume`, `pause`, `running_generator`, `generator_state` |
| Collecting | `collect_if_due`, `collect_young`, `collect_full`, which return that collection's `Stats` |
| Looking inside | `depth`, `watermark`, `main_frames`, `generator_frames`, `objects` |
| Comparing | `forget_watermarks`, which makes the next collection scan every frame |

watermarks.stet describes each call, and the `Options`. To see generators in use, and a picture of
each collection, build the demo with `stet build demo/main.stet -o tmp/demo` and run `tmp/demo`.

## Speed
These are from bench/main.stet and bench/load.stet, which are built as the demo is. They were taken
on a busy shared machine, where those that wait for memory vary by up to 4x between runs.

| With a million frames | Watermarks | Scanning every frame |
|-|-:|-:|
| A young collection, with the frames in one stack | 0.1 µs | 13 ms |
| A young collection, with each in a paused generator | 0.1 µs | 25 ms |
| Recursing that deep and back, with 11 allocations a call | 0.14 s | 2.5 s |

| An interpreter's work | Time | Peak memory |
|-|-:|-:|
| Ten rounds of recursing a million frames deep | 1.3 s | 135 MB |
| Ten thousand rounds, a thousand frames deep | 0.4 s | 1 MB |
| Five million steps of a scheduler, with a thousand generators | 0.5 s | 7 MB |
| The same with 100,000 | 3.8 s | 25 MB |
| The same with a million | 6.9 s | 167 MB |

A call with its return takes about 6 ns, and a short-lived object 5 ns. A generator is cheapest if it
pauses in its first frame, and that has at most 31 slots. It's then a single object, and a resume
with its pause takes 6 ns. Any other has a stack of its own, and takes about ten times as long.

## What's proved, and what isn't
Proved, of the frames that are on a single stack, and of calls that don't panic:
- Unwinding leaves the depth and the watermark where the same number of returns would.
- A return or an unwind lowers the watermark beneath the frame that gets control, and no further.
  A call leaves it alone.

It's also proved that numbers and young and old references can be told apart in a slot, and come
back unchanged from their encoding.

Only tested, against a plain model that scans every frame (tests/), and on five programs of a
million frames or objects (test/):
- The survivors are exactly the model's, and every slot and field keeps its value.
- A frame is skipped only if it holds no young reference and hasn't run since it was checked.
- Paused stacks die when nothing refers to them, and the statistics are exact.
- Returns and unwinding move the watermark rightly in and through generators, including those that
  run on their resumer's stack.
- `collect_if_due` collects at just the points that NOTES.md gives.

Checked on every call, with a panic: a Ref from before the last collection, a slot or a field that's
out of range, popping more frames than there are, and pausing the main stack. Using a Ref with
another runtime isn't detected.

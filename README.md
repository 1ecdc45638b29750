# watermarks
Simulated call stacks and a generational garbage collector, for an interpreter or a runtime
experiment. A young collection scans only the frames that have changed since the last one, so it
costs no more under a million frames, or beside a million idle generators, than it does with one.

    top     | running frame  |  scanned
            | frame          |  scanned
            ~~~~~~~~~~~~~~~~~~  watermark: returning or unwinding past it moves it down
            | frame          |  skipped: these refer only to old objects,
            [ frozen segment ]           and haven't run since that was checked
    bottom  [ frozen segment ]

## Using it
Add the package with `stet add PATH/TO/THIS/FOLDER gc/watermarks`.

```stet
import gc/watermarks { Runtime }

fn main() {
  var runtime = Runtime.new()
  for level in 0..1_000_000 {
    box = runtime.allocate(1, [:number(level)])
    runtime.push_frame(1, [:object(box)])
    runtime.collect_if_due()
  }

  runtime.collect_full()
  runtime.unwind(400_000)
  stats = runtime.collect_young()
  Console.print("scanned {stats.frames_scanned}, skipped {stats.frames_skipped}")
}
```
This prints `scanned 1, skipped 599999`.

A slot or a field holds `:nil`, a `:number` of 63 bits, or an `:object` with a `Ref`. **Collections
move objects, so a Ref is only good until the next one.** Keep what you need in a slot, a field or
the global, and read it again afterward. Nothing collects unless its name begins with `collect`.

| For | Call |
|-|-|
| Frames | `push_frame`, `pop_frame`, `unwind`, and `slot` and `set_slot` on the running frame |
| Objects | `allocate`, `field`, `set_field`, `field_count`, `global`, `set_global` |
| Generators | `spawn`, `resume`, `pause`, `running_generator`, `generator_state` |
| Collecting | `collect_if_due`, `collect_young`, `collect_full`, which return that collection's `Stats` |
| Looking inside | `depth`, `watermark`, `main_frames`, `generator_frames`, `objects` |
| Comparing | `forget_watermarks`, which makes the next collection scan every frame |

watermarks.stet describes each call, and the `Options`. To see generators in use, and a picture of
each collection, build the demo with `stet build demo/main.stet -o tmp/demo` and run `tmp/demo`.

## Speed
These are from bench/main.stet, which is built as the demo is. They vary by up to 2x between runs.

| With a million frames | Watermarks | Scanning every frame |
|-|-:|-:|
| A young collection, with the frames in one stack | 0.1 µs | 12 ms |
| A young collection, with each in a paused generator | 0.1 µs | 60 ms |
| Recursing that deep and back, with 11 allocations a call | 0.15 s | 3.5 s |

A call with its return takes about 10 ns, a short-lived object 5 ns, and a resume with its pause
20 ns. Old objects are remembered whole, so storing a young reference in a huge one makes the next
young collection read all of its fields.

## What's proved, and what isn't
Proved, of a single stack and of calls that don't panic:
- Unwinding leaves the depth and the watermark where the same number of returns would.
- A return or an unwind lowers the watermark beneath the frame that gets control, and no further.
  A call leaves it alone.

It's also proved that numbers and young and old references can be told apart in a slot, and come
back unchanged from their encoding.

Only tested, against a plain model that scans every frame (tests/), and on three programs of a
million frames (test/):
- The survivors are exactly the model's, and every slot and field keeps its value.
- A frame is skipped only if it holds no young reference and hasn't run since it was checked.
- Paused stacks die when nothing refers to them, unwinding passes through generators as returns
  would, and the statistics are exact.

Checked on every call, with a panic: a Ref from before the last collection, a slot or a field that's
out of range, popping more frames than there are, and pausing the main stack. Using a Ref with
another runtime isn't detected.

# Reviews
The owner has since answered the questions in both reviews of 2027-01-08. NOTES.md has the rules.

## 2027-01-08, at be2b9e7
**No bug found.** Everything below was tried from a built program that imports the package.

- 12,000 random runs of about 7,000 steps agreed with the plain model. They came in bursts of one
  kind of step, with segments from 1 word to the largest Int, tenure ages from 1 to 32, frames and
  objects of up to 700 words, and the smallest and largest numbers.
- Twelve runs went over a million frames deep through nested generators, with throws and writes at
  random places. Every frame read the known answer on the way back, and nothing was left alive.
- Sixteen kinds of work were timed on ten and on a million frames, objects, handlers or generators,
  with three sizes of segment. Only `generator_frames` slowed by over 3x (see 4 below).
- 32 misuses all panicked: stale Refs, missing frames, places, slots and fields, and too many values.
- README's three examples print what it says, and the demo runs.
- In a scratch copy, four slips left every claim proved: halving each number that's read, sending a
  write at a place to slot 0 of a generator that's a single object, also writing slot 0 of any other
  frame, and adding each handler twice. README.md is corrected to call those parts only tested.

### For the owner to decide
None of these breaks a stated rule, but each could hurt a user. The worst is first.

1. **Should a Ref from another runtime panic?** README.md warns that it isn't checked. Allocate x
   with the field 1 in runtime A, and y with the field 2 in B. Then `B.field(x, 0)` gives 2, `x == y`
   is true, and `B.set_field(x, 0, :number(9))` overwrites y. With a foreign Ref in a slot, a full
   collection reported `objects_freed: -1`. One runtime is enough, if it's rolled back: save a copy,
   allocate x, restore the copy and allocate y. Then x reads y's field, with no panic.
2. **Should `==` on a stale Ref panic, as every call does?** Put x in the global and collect. Then
   `global() == :object(x)` is false, though it's the same object. README.md says so.
3. **May one young write at a deep place bring back the scan of every frame above it?** A nested
   function that keeps giving new objects to an outer variable does that. Under a million frames,
   with one such write before each young collection, each scanned 1,000,000 frames. With a number
   written, each scanned 1. Recursing with such a write at each level is quadratic in frames scanned:
   31 million for a depth of a million, and 123 million for two. The writes themselves took about
   6 µs each there, which was most of the time. Overwriting the object with nil before a collection
   still costs that scan once, as the first open question in NOTES.md says.
4. **Should `generator_frames` take time only for what it lists?** No rule says so. For a running
   generator of one frame, it can take time for its resumer's frames: about 2 µs under a million with
   the default options, and 3 ms if `segment_words` is large enough to hold them all.

## 2027-01-08, at cdf4a9e
**No bug found.** This review looked where the one above didn't: at other builds, a second model,
memory and larger sizes. It also used built programs that import the package.

- 6,700 random runs of about 2,400 steps agreed with a new model, written in Python for this review.
  It compared values, watermarks, statistics and when a collection is due. The runs were divided
  among plain, development, release, `--min`, `--no-avx512`, JavaScript and Wasm builds. They also
  copied the runtime as it ran, and used unreachable objects that `objects()` still listed.
- 204 calls with a bad argument or in a wrong state all stopped the program, in release, JavaScript
  and Wasm builds. They included the extreme Ints as slots and places, in packed generators too.
- A run of 70 million frames and objects, in 6 GB, with handlers and 70,000 nested generators, read
  the known answers back and left nothing alive. So did 16 smaller runs in tasks.
- Eight loops that keep replacing generators had the same peak memory, to within 1 MB, after 600,000
  rounds as after 30,000, with three sizes of segment.
- Thirteen more kinds of work were timed at sizes of ten and a million, such as beside one huge frame,
  above a million handlers, and after a million generators had finished. Only `forget_watermarks`
  took over 2 µs a round (see 2 below).
- bench/load.stet has the same answers, time and memory as before the ticket, at b304f3a.
- In bench/main.stet, watermarks made deep recursion 6 to 7 times faster here (0.09 s against 0.5 to
  0.7 s). README's table shows 18 times, and warns that its times vary.

### For the owner to decide
Neither of these breaks a stated rule. The four questions above are still open.

1. **Should a full collection give back all the memory of a burst?** NOTES.md lists what it frees,
   and says that the rest is kept for reuse. That could hurt a program with many runtimes. After each
   burst below, every frame was unwound, the global was cleared and there were three full
   collections. The runtime then had no frames and no objects, but each of forty kept this much:

   | Burst | Kept |
   |-|-:|
   | A million frames of 3 slots, with the default options | 0.1 MB |
   | The same, with `segment_words: 1 << 24` | 32 MB |
   | A first frame of a million slots | 8 MB |
   | A million new objects stored in an old one, with no collection between them | 9 MB |
   | A million generators spawned, made old, and each resumed once, with `collect_if_due` throughout | 9 MB |
   | The same without `collect_if_due` | 33 MB |

2. **Should `forget_watermarks` take time for generators that have finished?** Spawn and resume a
   million nested generators of 40 slots, unwind them all, and do two young collections. With one
   frame left, `forget_watermarks` and a young collection take 12 ms each time. After ten such
   generators they take under 0.2 µs. Rule 8 only covers collections, and those stay fast. But this
   call is for measuring what watermarks save, so until a full collection it can overstate that.

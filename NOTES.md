# Notes

## Open questions
- Does "scanning every frame" include the frames of an old paused stack that nothing refers to any
  more? We say yes. A young collection can't know that an old object is dead, so what such a stack
  holds survives until the next full collection, as it would for any other old object.
- Has a frame "run" if control came back to it, but it wrote nothing? We say yes, so it's scanned.
  For the same reason, the running frame is scanned by every collection.
- Should a Ref from another runtime be refused? It isn't, and can silently corrupt the heap. Each
  runtime would need an id, either from its caller or from the Random port, which every importer
  would have to grant. Neither would tell a runtime from its copy.

## Rules that must always hold
1. The survivors of a collection are exactly those that scanning every frame would find.
2. A frame is skipped only if it holds no young reference and hasn't run since it was checked.
3. A young collection skips all the frames beneath a stack's lowest one that has to be scanned, so
   depth and idle generators cost it nothing.
4. Unwinding many frames at once moves the watermark just as single returns would.
5. A collection never changes what my program reads from a slot or a field.
6. A paused stack that nothing refers to dies, along with whatever only it held.
7. Frames scanned and frames skipped add up to the frames of the stacks that survive.
8. What has been freed doesn't slow later collections.
9. Over a run, calls, returns and pauses take time in proportion to their number and to the words
   that are pushed, whatever the size of a segment.

## Other rules
- A generator finishes when its last frame is popped. Its stack is freed then, and isn't counted in
  any collection's `stacks_freed`. Its object keeps room for up to 31 slots until it dies.
- Unwinding past a generator's last frame finishes it, and goes on in whoever resumed it.
- Resuming a generator that's active or finished, or a plain object, fails and changes nothing.
- An object becomes old after `tenure_age` young collections, or in any full one.
- A full collection skips no frames, since old objects move in it.
- `collect_if_due` counts the growth of stacks as well as new objects. It chooses a full collection
  once old objects and stacks take twice what the last full one kept, plus four nurseries.
- For that, a frame or an object counts a word for each slot or field and one more, and a generator
  two more again. The old generation starts at one word.
- Memory that returns or a collection have emptied is kept for reuse. A full collection frees spare
  segments beyond the size of the live stacks, old space that's over four times all that's live, and
  the places of freed stacks if they're over three quarters of the table. Any collection frees young
  space that's over four times what was just in use.
- When control passes to another stack, a stack gives back room that's over four times what it uses.

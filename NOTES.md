# Notes

## Rules that must always hold
1. The survivors of a collection are exactly those that scanning every frame would find.
2. A frame is skipped only if it holds no young reference and hasn't run since it was checked.
3. A young collection skips all the frames beneath a stack's lowest one that has to be scanned, and
   their handlers. Frames scanned and frames skipped add up to the frames of the stacks that
   survive.
4. Unwinding or throwing past many frames at once leaves frames, generators and watermarks just as
   that many single returns would.
5. A collection never changes what a program reads from a slot, a field or a handler.
6. A paused stack that nothing refers to dies, along with whatever only it held. A handler keeps its
   value alive for as long as its frame has that handler, and no longer.
7. A throw lands at the newest handler of the nearest active frame that has one, and never at one
   that was removed, used up, or left by a frame that has gone.
8. What's written at a place is what's read back there, what a backtrace lists, and what that frame
   reads when it next runs. The write changes no other slot and no handler.
9. In one runtime, a comparison never says that an object differs from itself.
10. Over a run, no call takes time for the frames or generators beneath those that it reaches.
    - Calls, returns and pauses take time in proportion to their number and to the words that are
      pushed, whatever the size of a segment.
    - Adding a handler, removing one and failing to throw take constant time.
    - A throw or a cancel takes time at most for what it removes.
    - A backtrace, a listing of a generator's frames, and a read or a write at a place take time at
      most for the frames that they ask for, and for those above.
11. What's idle or gone costs no time. A young collection takes none for skipped frames or idle
    generators, and no collection takes any for what has been freed. `forget_watermarks` looks at a
    finished generator at most once while it's young, and once when it's old.
12. After two full collections, a runtime's memory follows what's alive, and not what it once held.
    Beyond 1 MB and one segment of the chosen size, it's in proportion to what's alive.

## Other rules
### Scanning
- "Every frame" includes those of a dead old generator, so what it holds survives until a full
  collection.
- A frame that got control has run, even if it wrote nothing. So every collection scans the running
  frame. Listing a frame, or reading or writing at its place, doesn't count as running it.
- A full collection skips no frames, since old objects move in it.
- For collections, watermarks and pacing, a handler is one more slot of its frame. It can't be read
  or written as a slot, and only a backtrace lists it.
- A frame whose last young reference is overwritten at a place is scanned once more.

### Refs
- Two Refs with no collection between them can be compared even once both are stale. Any Ref is just
  unequal to nil or a number. Lists and records may be found unequal before their Refs are reached,
  and then nothing panics.

### Generators and handlers
- A generator finishes when its last frame is popped or unwound, and an unwinding goes on in its
  resumer. Its stack is freed then, and isn't counted in any collection's `stacks_freed`. Its object
  keeps room for up to 31 slots until it dies.
- Resuming or cancelling a generator that's active or finished, or a plain object, fails and changes
  nothing.
- The running frame may add any number of handlers, and may remove its own newest. A backtrace lists
  a frame's handlers oldest first.
- A paused generator's frames have no places. They keep their handlers, which catch nothing until
  it's resumed.

### Pacing and memory
- `collect_if_due` counts the growth of stacks as well as new objects. It chooses a full collection
  once old objects and stacks take twice what the last full one kept, plus four nurseries. For that,
  a frame or an object counts a word for each slot or field and one more, and a generator two more
  again. The old generation starts at one word.
- When control passes to another stack, a stack gives back room that's over four times what it uses,
  for frames or for handlers.
- Other memory that returns or a collection have emptied is kept for reuse, within these limits:
  - Any collection frees young space that's over four times what was just in use.
  - A full one frees spare segments beyond the size of the live stacks, old space that's over four
    times all that's live, and the places of freed stacks if they're over three quarters of the
    table.
  - A full one also trims the running stack as if it had lost control, but leaves it one segment of
    up to `segment_words`.
  - The lists that a collection keeps about a space give back their room along with it.

# Notes

## Open questions
- Does anyone need a Ref or a Value as the key of a Map or a Set? Stet doesn't allow that for a type
  with its own `==`, which rule 18 needs. We say no, since a lookup with a stale Ref would miss its
  own object. To key by identity, keep a number in one of the object's fields.

## Rules that must always hold
1. The survivors of a collection are exactly those that scanning every frame would find.
2. A frame is skipped only if it holds no young reference and hasn't run since it was checked.
3. A young collection skips all the frames beneath a stack's lowest one that has to be scanned, so
   depth and idle generators cost it nothing.
4. Unwinding many frames at once moves the watermark just as single returns would.
5. A collection never changes what my program reads from a slot or a field.
6. A paused stack that nothing refers to dies, along with whatever only it held.
7. Frames scanned and frames skipped add up to the frames of the stacks that survive.
8. What has been freed doesn't slow later collections.
9. Over a run, calls, returns and pauses take time in proportion to their number and to the words
   that are pushed, whatever the size of a segment.
10. A throw lands at the newest handler of the nearest active frame that has one, and never at one
    that was removed, used up, or left by a frame that has gone.
11. A throw leaves frames, generators and watermarks just as that many single returns would.
12. What a handler holds survives, unchanged, for as long as its frame has that handler, and is kept
    by it no longer.
13. Over a run, adding or removing a handler takes constant time. A throw or a cancel takes time at
    most for what it removes, and a backtrace for what it lists. A failed throw takes no longer under
    a million frames or nested generators than under one.
14. Handlers in skipped frames cost a young collection nothing, and a program that uses no
    exceptions pays for them in neither time nor memory.
15. What I write at a place is what I read back there, what a backtrace lists, and what that frame
    reads when it next runs.
16. A write changes no other slot and no handler.
17. Over a run, reading or writing at a place takes time at most for the frames above it, and none
    for those beneath. A program that does neither pays for them in neither time nor memory.
18. In one runtime, a comparison never tells me that an object differs from itself.
19. After two full collections, a runtime's memory follows what's alive, and not what it once held.
    Beyond 1 MB and one segment of the size that I chose, it's in proportion to what's alive.
20. Finished generators may cost `forget_watermarks` time once, but not again on every call.
21. Listing a generator's frames takes time at most for what it lists and for the frames above
    those, and none for those beneath.

## Other rules
- "Every frame" includes those of a dead old generator, so what it holds survives until a full
  collection.
- A frame that got control has run, even if it wrote nothing. So every collection scans the running
  frame.
- A Ref from another runtime isn't checked, and can corrupt the heap. README.md has to warn of that,
  and that a copy is another runtime.
- Two Refs with no collection between them can be compared even once both are stale. Any Ref is just
  unequal to nil or a number. Lists and records may be found unequal before their Refs are reached,
  and then nothing panics.
- The running frame may add any number of handlers, each with one value, and may remove its own
  newest. Adding one with no frame panics, and so does removing one from a frame that has none.
- A frame's handlers go when it returns or is unwound. They stay with a paused generator, and catch
  nothing until it's resumed.
- For collections, watermarks and pacing, a handler is one more slot of its frame. It can't be read
  or written as a slot, and only a backtrace lists it.
- A throw looks at the running frame, its callers and then its resumers' frames. It uses up the
  handler that it lands at, and answers with its value and the number of frames removed. With no
  handler, it fails and changes nothing.
- Cancelling resumes a paused generator and throws, but never past that generator. One with no
  handler finishes, and the answer says so. It fails just where resuming does, and changes nothing.
- A backtrace lists up to a given number of frames, in the order that a throw looks at them, each
  with its slots, its handlers (oldest first) and its generator. Looking doesn't count as running.
- None of the calls for exceptions collects, so Refs stay good.
- A frame's place is its position in a backtrace, from 0 for the running one. A paused generator's
  frames have none. A place or a slot that doesn't exist panics, and so does a stale Ref.
- Reading or writing at a place doesn't count as running that frame, and never collects.
- Writing a young reference at a place lowers its stack's watermark to that frame, if it was higher.
  No other write moves a watermark. So every frame above it is scanned until that object is old.
- A frame whose last young reference is overwritten at a place is scanned once more.
- A generator finishes when its last frame is popped. Its stack is freed then, and isn't counted in
  any collection's `stacks_freed`. Its object keeps room for up to 31 slots until it dies.
- `forget_watermarks` looks at a finished generator at most once while it's young, and once when
  it's old.
- Unwinding past a generator's last frame finishes it, and goes on in whoever resumed it.
- Resuming a generator that's active or finished, or a plain object, fails and changes nothing.
- An object becomes old after `tenure_age` young collections, or in any full one.
- A full collection skips no frames, since old objects move in it.
- `collect_if_due` counts the growth of stacks as well as new objects. It chooses a full collection
  once old objects and stacks take twice what the last full one kept, plus four nurseries.
- For that, a frame or an object counts a word for each slot or field and one more, and a generator
  two more again. The old generation starts at one word.
- Memory that returns or a collection have emptied is kept for reuse. A full collection frees spare
  segments beyond the size of the live stacks, old space that's over four times all that's live, and
  the places of freed stacks if they're over three quarters of the table. It also trims the running
  stack as below, but leaves it one segment of up to `segment_words`. Any collection frees young
  space that's over four times what was just in use. The lists that a collection keeps about a space
  give back their room along with it.
- When control passes to another stack, a stack gives back room that's over four times what it uses,
  for frames or for handlers.

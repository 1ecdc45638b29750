// A young collection copies what's alive out of the young space. A full one does that too, making
// all of it old, and then compacts the old space.

import ./compactor
import ./copier
import ./headers { max_age }
import ./heaps { Heap }
import ./pacing { Kind }
import ./rosters { Roster }
import ./stack_table { StackTable }
import ./words { Word }

// The limit comes from the bits that a header has for an age.
pub type TenureAge = Int where 1 <= it <= max_age + 1

// What one collection did.
pub data Stats {
  kind: Kind,
  // Each frame of a stack that survives is counted in one of these two.
  frames_scanned: Int = 0,
  frames_skipped: Int = 0,
  // The paused generators that died, and the frames that they had.
  stacks_freed: Int = 0,
  frames_freed: Int = 0,
  // All that's left in the heap, young or old.
  objects_kept: Int = 0,
  objects_promoted: Int = 0,
  objects_freed: Int = 0,
}

// Counts a generator that died, unless it had finished.
pub fn count_death(edit stats: Stats, frames: Int) {
  stats.stacks_freed += Int(frames > 0)
  stats.frames_freed += frames
}

pub fn collect(
  edit heap: Heap,
  edit stacks: StackTable,
  edit roster: Roster,
  edit global: Word,
  kind: Kind,
  tenure_age: TenureAge,
) -> Stats {
  if stacks.has_guest() { stacks.evict_guests(edit heap) }
  (objects_before, old_before) = (heap.object_count(), heap.tenured.objects)
  (young_words, promoted_from) = (heap.young.top, heap.tenured.top)
  var stats = Stats { kind }

  // A full collection promotes all that it keeps, so that every watermark can rise to the top.
  oldest = if kind is :full { 0 } else { tenure_age - 1 }
  swap(edit heap.young, edit heap.from_space)
  stats.frames_scanned = copier.copy_survivors(edit heap, edit stacks, edit global, oldest)
  roster.sweep_young(
    heap,
    at => count_death(edit stats, stacks.free_frames(heap.from_space.words, at)),
  )

  // The survivors move back, so that new objects always go in the same memory, which stays cached.
  heap.from_space.refill_from(edit heap.young)
  swap(edit heap.young, edit heap.from_space)
  if heap.trim_young(young_words) { roster.trim_young() }
  stats.objects_promoted = heap.tenured.objects - old_before

  if kind is :full {
    compactor.compact(edit heap, edit stacks, edit roster, edit global, promoted_from, edit stats)
  }

  stacks.mark_running(edit heap)
  stats.frames_skipped = stacks.total_frames() - stats.frames_scanned
  stats.objects_kept = heap.object_count()
  stats.objects_freed = objects_before - stats.objects_kept
  stats
}

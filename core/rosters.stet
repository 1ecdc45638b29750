// The lists of all the generators in a heap. They aren't roots: a collection sweeps them afterward,
// to find the generators that died.
//
// A finished generator stays listed until it dies. So that it doesn't cost `each_unfinished` time
// on every call, that notes what it finds. The notes rely on the order of the lists, which is why
// only this module edits them. A program that never forgets its watermarks has no notes.

import bitset { BitSet }
import ./heaps { Heap }
import ./marks { Moves }
import ./words { Word }

pub type Roster {
  young: List<Word> = [],
  old_addresses: BitSet = BitSet(),
  // The sum of the old generators' `packing_words`, which pacing leaves out.
  pub readonly old_packing_words: Int = 0,
  // The first this many of the young generators were found to have finished.
  young_finished: Size = 0,
  // The old generators beneath `noted_until`, but for those that were found to have finished.
  old_unfinished: List<Word> = [],
  noted_until: Size = 0,
}

pub fn Roster.new() -> Roster { Roster {} }

pub inline fn Roster.add(edit self, generator: Word) { @young.push(generator) }

// Once the young survivors have been copied, this lists them where they are now, in the same order.
// `on_death` gets the address of each other one in the from-space.
pub fn Roster.sweep_young(edit self, heap: Heap, on_death: fn(Int)) {
  from = heap.from_space.words[..]
  @young_finished = @young[..@young_finished].count(listed => from[listed.address()].is_young())

  var kept = 0
  for index in 0..@young.size {
    at = @young[index].address()
    moved = from[at]
    if moved.is_young() {
      @young[kept] = moved
      kept += 1
    } else if moved.is_old() {
      @old_addresses.add(moved.address())
      @old_packing_words += heap.header(moved).packing_words()
    } else {
      on_death(at)
    }
  }

  @young.truncate(kept)
}

// Once the old survivors have been marked, this lists them where they're going, which keeps their
// order too. `on_death` gets the address of each other one in the old space.
pub simd fn Roster.sweep_old(edit self, heap: Heap, moves: Moves, on_death: fn(Int)) {
  addresses = replace(edit @old_addresses, BitSet())
  for at in addresses.iter() {
    if moves.keeps(at) {
      @old_addresses.add(moves.apply(Word.old_at(at)).address())
    } else {
      @old_packing_words -= heap.header(Word.old_at(at)).packing_words()
      on_death(at)
    }
  }

  @old_unfinished.retain(generator => moves.keeps(generator.address()))
  @old_unfinished.shrink_to_fit()
  moves.apply_to_all(edit @old_unfinished)
  @noted_until = moves.kept_beneath(@noted_until)
}

pub fn Roster.trim_young(edit self) { @young.shrink_to_fit() }

// Shows every generator, in a full collection, which leaves none young.
pub fn Roster.each_old(self, visit: fn(Word)) {
  require @young.is_empty()

  for at in @old_addresses.iter() { visit(Word.old_at(at)) }
}

// Shows every generator that isn't known to have finished. If one has, `visit` answers false, and
// won't see it again unless it's promoted. `old_top` is where the old space ends.
pub inline fn Roster.each_unfinished(edit self, old_top: Size, visit: fn(Word) -> Bool) {
  for index in @young_finished..@young.size {
    if not visit(@young[index]) {
      @young.swap(index, @young_finished)
      @young_finished += 1
    }
  }

  // Between full collections, the old space only grows at its top.
  for at in @old_addresses.iter_from(@noted_until) { @old_unfinished.push(Word.old_at(at)) }
  @noted_until = old_top
  @old_unfinished.retain(generator => visit(generator))
}

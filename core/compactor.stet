// The second half of a full collection, which starts once every object is old. It marks what the
// roots lead to and slides that down in place, so it needs no second copy of the heap.

import ./collector { Stats, count_death }
import ./generators
import ./headers { Header, generator_flag }
import ./heaps { Heap }
import ./marks { Marks, Moves }
import ./rosters { Roster }
import ./stack_table { StackTable }
import ./words { Word, block_words, mask_of, prefetch_ahead }

// A large object or a deep stack is marked from in batches of about this many objects, which keeps
// the queue short.
const batch_objects = 512

// How many objects ahead of the one being marked to ask memory for.
const prefetch_distance = 16

// The objects from `promoted_from` on are the ones that were young.
pub fn compact(
  edit heap: Heap,
  edit stacks: StackTable,
  edit roster: Roster,
  edit global: Word,
  promoted_from: Size,
  edit stats: Stats,
) {
  var marker = Marker { marks: Marks.new(heap.tenured.top), promoted_from }
  marker.mark_all(heap, stacks, global)
  heap.tenured.objects = marker.objects
  stats.objects_promoted = marker.promoted

  moves = (take marker.marks).into_moves()
  roster.sweep_old(
    heap,
    moves,
    at => count_death(edit stats, stacks.free_frames(heap.tenured.words, at)),
  )
  global = moves.apply(global)
  stacks.running_owner = moves.apply(stacks.running_owner)
  stacks.follow(moves)
  heap.tenured.top = moves.compact(edit heap.tenured.words)
  heap.trim_old(heap.tenured.top + stacks.total_words())
  stacks.trim(edit heap, roster)
  stats.frames_scanned = stacks.total_frames()
}

data Span { start: Size, end: Size }

type Marker {
  marks: Marks,
  promoted_from: Size,
  // The objects that have been reached. Only their headers are marked so far.
  reached: List<Size> = [],
  // The ones that were reached before those, which are being marked now.
  wave: List<Size> = [],
  // The fields of large objects, and the stacks of generators, that are still to be looked at.
  spans: List<Span> = [],
  stack_ids: List<Size> = [],
  objects: Int = 0,
  promoted: Int = 0,
}

fn Marker.mark_all(edit self, heap: Heap, stacks: StackTable, global: Word) {
  _ = @marks.add(0)
  @stack_ids.push(generators.main_id)
  @mark_from([global, stacks.running_owner], heap)
  loop {
    if @spans.pop() is some(span) {
      @mark_from(heap.tenured.words[span.start..span.end], heap)
    } else if @stack_ids.pop() is some(id) {
      stacks.get(id).each_segment(words => @mark_from(words, heap))
    } else {
      return
    }
  }
}

simd fn Marker.mark_from(edit self, roots: [Word], heap: Heap) {
  for start in 0..roots.size by block_words {
    prefetch_ahead(roots, start)
    var found = mask_of(roots, start, roots.size, word => word.is_old())
    while found != 0 {
      at = roots[start + found.trailing_zeros()].address()
      if @marks.add(at) { @reached.push(at) }
      found &= found - 1
    }

    if @reached.size >= batch_objects { @mark_reached(heap) }
  }

  @mark_reached(heap)
}

// Marks breadth first, so that the addresses are known early enough to prefetch them.
simd fn Marker.mark_reached(edit self, heap: Heap) {
  while not @reached.is_empty() {
    swap(edit @wave, edit @reached)
    @objects += @wave.size
    @mark_wave(heap)
    @wave.clear()
  }
}

inline fn Marker.mark_wave(edit self, heap: Heap) {
  space = heap.tenured.words[..]
  for index, at in @wave {
    if @wave.get(index + prefetch_distance) is some(later) { space.prefetch(later) }

    header = Header.of(space[at])
    size = if header.is_small() { header.small_size() } else { header.size_in_words() }
    @marks.add_run(at, size)
    @promoted += Int(at >= @promoted_from)
    if size <= 2 * block_words {
      for word in space[at + 1..at + size] {
        if word.is_old() and @marks.add(word.address()) { @reached.push(word.address()) }
      }
    } else {
      @spans.push(Span { start: at + 1, end: at + size })
    }

    if header.has(generator_flag) and generators.stack_id(heap, Word.old_at(at)) is some(id) {
      @stack_ids.push(id)
    }
  }
}

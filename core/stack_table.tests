import sim
import tasks

fn new_table(segment_words: Int) -> StackTable { StackTable.new(segment_words, Pacer.new(1)) }

fn StackTable.start_generator(edit self, edit heap: Heap, calls: Size) -> Word {
  generator = @spawn(edit heap, 0, 1, _ => nil)
  @resume(edit heap, generator)
  for _ in 0..calls { @push(edit heap, 1, _ => nil) }
  generator
}

test "a stack gives back its empty room when its generator pauses" {
  var table = new_table(4096), heap = Heap {}
  generator = table.start_generator(edit heap, 1000)
  table.pause(edit heap)
  id = try stack_id(heap, generator)
  expect table.get(id).top_segment_size() >= 2002

  table.resume(edit heap, generator)
  table.unwind(edit heap, 999)
  table.pause(edit heap)
  expect table.get(id).top_segment_size() == 4
}

test "a stack gives back its empty room when it resumes another" {
  var table = new_table(4096), heap = Heap {}
  for _ in 0..1000 { table.push(edit heap, 1, _ => nil) }
  table.unwind(edit heap, 999)
  generator = table.spawn(edit heap, 0, max_packed_slots + 1, _ => nil)
  expect table.get(main_id).top_segment_size() >= 2000
  table.resume(edit heap, generator)
  expect table.get(main_id).top_segment_size() == 2
}

test "a stack that's mostly full keeps its room, so that a switch needn't copy it" {
  var table = new_table(4096), heap = Heap {}
  for _ in 0..1000 { table.push(edit heap, 1, _ => nil) }
  generator = table.spawn(edit heap, 0, max_packed_slots + 1, _ => nil)
  table.resume(edit heap, generator)
  expect table.get(main_id).top_segment_size() == 2048
}

test "a generator that yields on its way back up is only copied a few times" {
  var table = new_table(1 << 20), heap = Heap {}, copied = 0
  generator = table.start_generator(edit heap, 2000)
  for _ in 0..2000 {
    table.push(edit heap, 1, _ => nil)
    for _ in 0..2 { table.pop(edit heap) }
    room = table.running.top_segment_size()
    table.pause(edit heap)
    table.resume(edit heap, generator)
    if table.running.top_segment_size() != room { copied += table.running.top }
  }

  expect copied < 3 * 4000
}

test "a call at the end of a segment needs no new one, just because the last call paused" {
  var table = new_table(4096), heap = Heap {}
  generator = table.spawn(edit heap, 0, 4095, _ => nil)
  table.resume(edit heap, generator)
  table.push(edit heap, 1, _ => nil)
  table.pause(edit heap)
  table.resume(edit heap, generator)
  table.pop(edit heap)
  expect table.pool.spare_segments() == 1
}

type Ending = returns | is_unwound | dies

test "a freed stack's memory is given back, and its place in the table is used again" {
  ending = each(Ending.all)
  var table = new_table(16), heap = Heap {}
  for _ in 0..5 {
    generator = table.start_generator(edit heap, 39)
    match ending {
      :returns => for _ in 0..40 { table.pop(edit heap) }
      :is_unwound => table.unwind(edit heap, 40)
      :dies => {
        table.pause(edit heap)
        expect table.free_frames(heap.young.words, generator.address()) == 40
      }
    }

    expect table.stacks.size == 2 and table.vacant_ids == [1]
    expect table.get(1).top_segment_size() == 0 and table.get(1).frozen_words() == 0
    expect table.total_frames() == 0 and table.total_words() == 0
    expect table.pool.spare_segments() <= 4
  }
}

fn write_to_packed_frame(cleared_flags: Int) {
  var table = new_table(16), heap = Heap {}
  generator = table.start_generator(edit heap, 0)
  heap.word(generator, 0) = heap.header(generator).removing(cleared_flags).word()
  table.set_slot(edit heap, 0, generator)
}

test "a write to a packed frame that a collection would skip panics" {
  write_to_packed_frame(0)
  sim.allow_panics(1)
  expect tasks.isolated(() => write_to_packed_frame(dirty_flag)) fails tasks.StopReport { .. }
}

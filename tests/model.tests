// A plain runtime, written from SPEC.md. It has no segments, watermarks or barriers, its objects
// never move, and each collection scans every frame. It uses nothing of the package's.

pub type Cell = nil | number(Int) | object(Int)

pub data Frame {
  slots: List<Cell>,
  handlers: List<Cell> = [],
  // Since the frame was last checked, it has had control, or had a young reference overwritten.
  has_run: Bool = true,
  has_lost_young: Bool = false,
}

// For collections, watermarks and pacing, a handler counts as one more slot.
fn Frame.cells(self) -> List<Cell> { @slots + @handlers }

fn Frame.check(edit self) { (@has_run, @has_lost_young) = (false, false) }

pub data Object {
  fields: List<Cell>,
  is_generator: Bool = false,
  frames: List<Frame> = [],
  age: Int = 0,
  is_old: Bool = false,
}

pub data Counts {
  frames_scanned: Int = 0,
  frames_skipped: Int = 0,
  stacks_freed: Int = 0,
  frames_freed: Int = 0,
  objects_kept: Int = 0,
  objects_promoted: Int = 0,
  objects_freed: Int = 0,
}

pub data Model {
  tenure_age: Int,
  objects: Map<Int, Object> = Map(),
  next_id: Int = 0,
  global: Cell = :nil,
  main: List<Frame> = [],
  // The active generators, ending with the one that's running.
  active: List<Int> = [],
  // The words that were in use after the last collection, and after the last full one.
  after_any: Usage = Usage {},
  after_full: Usage = Usage {},
}

pub data Usage { young: Int = 0, tenured: Int = 0, stacks: Int = 0 }

pub fn Model.object(self, id: Int) -> edit Object { @objects.get(id) else panic("a dangling id") }

pub fn Model.running(self) -> edit List<Frame> {
  if @active.last() is some(id) { @object(id).frames } else { @main }
}

pub fn Model.running_frame(self) -> edit Frame {
  edit frames = @running()
  frames[frames.size - 1]
}

pub fn Model.depth(self) -> Int { @main.size + @active.sum(id => @object(id).frames.size) }

// The frame at a place in a backtrace.
pub fn Model.frame_at(self, place: Int) -> edit Frame {
  var rest = place
  for id in reverse @active {
    size = @object(id).frames.size
    if rest < size { return @object(id).frames[size - 1 - rest] }
    rest -= size
  }

  @main[@main.size - 1 - rest]
}

pub fn Model.set_frame_slot(edit self, place: Int, slot: Int, cell: Cell) {
  was_young = @is_young(@frame_at(place).slots[slot])
  edit frame = @frame_at(place)
  frame.slots[slot] = cell
  if was_young { frame.has_lost_young = true }
}

pub fn Model.add(edit self, take object: Object) -> Int {
  @objects[@next_id] = object
  @next_id += 1
  @next_id - 1
}

pub fn Model.pop_frame(edit self) {
  @running().pop()
  if @running().is_empty() { @active.pop() }
  @run()
}

pub fn Model.resume(edit self, id: Int) {
  @active.push(id)
  @run()
}

pub fn Model.pause(edit self) {
  @active.pop()
  @run()
}

// Returns the handler's value and the number of frames removed, or none if there's no handler.
pub fn Model.throw(edit self) -> (Cell, Int)? {
  if not has_handler(@main) and not @active.any(id => has_handler(@object(id).frames)) {
    return none
  }

  var removed = 0
  loop {
    if @running_frame().handlers.pop() is some(value) { return (value, removed) }
    @pop_frame()
    removed += 1
  }
}

// Returns none if the generator had no handler, and so has finished.
pub fn Model.cancel(edit self, id: Int) -> (Cell, Int)? {
  @resume(id)
  if has_handler(@object(id).frames) { return @throw() }
  while @active.has(id) { @pop_frame() }
  none
}

// Each frame's slots, handlers and generator, in the order that a throw looks at them.
pub fn Model.backtrace(self, count: Size) -> List<(List<Cell>, List<Cell>, Int?)> {
  var all = List<(List<Cell>, List<Cell>, Int?)>()
  for frame in @main { all.push((frame.slots, frame.handlers, none)) }
  for id in @active {
    for frame in @object(id).frames { all.push((frame.slots, frame.handlers, id)) }
  }

  all.last_items(count).reversed()
}

fn has_handler(frames: [Frame]) -> Bool { frames.any(frame => not frame.handlers.is_empty()) }

fn Model.run(edit self) {
  edit frames = @running()
  if not frames.is_empty() { frames[frames.size - 1].has_run = true }
}

pub fn Model.forget_checks(edit self) {
  for edit frame in @main { frame.has_run = true }
  for id in @objects.keys() {
    for edit frame in @object(id).frames { frame.has_run = true }
  }
}

// The frames at the bottom that have neither run nor held a young reference since they were
// checked.
pub fn Model.skippable(self, frames: [Frame]) -> Int {
  frames.find_where(
    frame => frame.has_run or frame.has_lost_young or frame.cells().any(cell => @is_young(cell))
  ) else frames.size
}

fn Model.is_young(self, cell: Cell) -> Bool { cell is :object(id) and not @object(id).is_old }

pub fn Model.collect(edit self, is_full: Bool) -> Counts {
  survivors = @survivors(is_full)
  var counts = Counts { objects_kept: survivors.size }
  @count_frames(@main, is_full, edit counts)
  for id, object in @objects {
    if survivors.has(id) {
      @count_frames(object.frames, is_full, edit counts)
    } else {
      counts.objects_freed += 1
      counts.frames_freed += object.frames.size
      if not object.frames.is_empty() { counts.stacks_freed += 1 }
    }
  }

  @objects.retain((id, _) => survivors.has(id))
  tenure_age = @tenure_age
  for id in survivors {
    edit object = @object(id)
    for edit frame in object.frames { frame.check() }
    object.age += 1
    if not object.is_old and (is_full or object.age == tenure_age) {
      object.is_old = true
      counts.objects_promoted += 1
    }
  }

  for edit frame in @main { frame.check() }
  @run()
  @after_any = @usage()
  if is_full { @after_full = @usage() }
  counts
}

// Returns whether the collection that's due is a full one, or none if none is.
pub fn Model.due(self, nursery_words: Int) -> Bool? {
  now = @usage()
  growth = now.young - @after_any.young + max(now.stacks - @after_any.stacks, 0)
  if growth < nursery_words { return none }
  now.tenured + now.stacks >= 2 * (@after_full.tenured + @after_full.stacks) + 4 * nursery_words
}

// The sizes are those in NOTES.md.
fn Model.usage(self) -> Usage {
  var usage = Usage { tenured: 1, stacks: @main.sum(frame => frame.cells().size + 1) }
  for _, object in @objects {
    words = object.fields.size + (if object.is_generator { 3 } else { 1 })
    if object.is_old { usage.tenured += words } else { usage.young += words }
    usage.stacks += object.frames.sum(frame => frame.cells().size + 1)
  }

  usage
}

fn Model.count_frames(self, frames: [Frame], is_full: Bool, edit counts: Counts) {
  skipped = if is_full { 0 } else { @skippable(frames) }
  counts.frames_skipped += skipped
  counts.frames_scanned += frames.size - skipped
}

fn Model.survivors(self, is_full: Bool) -> Set<Int> {
  var pending: List<Cell> = [@global], found = Set<Int>()
  for frame in @main { pending.extend(frame.cells()) }
  for id in @active { pending.push(:object(id)) }
  for id, object in @objects {
    if object.is_old and not is_full { pending.push(:object(id)) }
  }

  while pending.pop() is some(cell) {
    if cell is :object(id) and not found.has(id) {
      found.add(id)
      pending.extend(@object(id).fields)
      for frame in @object(id).frames { pending.extend(frame.cells()) }
    }
  }

  found
}

// Handlers and backtraces, across all the active stacks: the running one, and those that wait for
// it.

part of stack_table

// A packed frame has no room for a handler, so guests move to stacks of their own first.
pub fn StackTable.add_handler(edit self, edit heap: Heap, value: Word) {
  if @has_guest() { @evict_guests(edit heap) }
  @running.add_handler(value)

  // A handler is kept outside the running segment, so the quiet spell didn't allow for it.
  @pacer.end_quiet()
}

// Whether the running frame has a handler.
pub fn StackTable.has_handler(self) -> Bool { @running.has_handler() }

// Removes the running frame's newest handler, and returns its value.
pub fn StackTable.remove_handler(edit self) -> ignorable Word {
  require @has_handler()

  @running.remove_handler()
}

// The running stack's handlers, for claims.
pub spec fn StackTable.running_handlers(self) -> Handlers { @running.handlers }

// How many of the running stack's frames lie above its newest handler, if it has one.
pub spec fn StackTable.frames_above_newest(self) -> Int? {
  if @running.handlers.count() == 0 { none } else { @running.depth - @running.handlers.reach() }
}

// Whether `count` returns from `before` have left the handlers alone, if none of those frames had
// any.
spec fn StackTable.keeps_handlers(self, before: StackTable, count: Int) -> Bool {
  if before.frames_above_newest() is some(frames) and count <= frames {
    @running.depth == before.running.depth - count
      and @running.handlers.are_first_of(before.running.handlers, before.running.handlers.count())
  }
}

// How many frames lie above the nearest active one that has a handler. It only visits the stacks
// that those are in, and none at all if there's no handler.
pub fn StackTable.frames_above_handler(self, heap: Heap) -> Size? {
  claim if @frames_above_newest() is some(frames) { result == frames }

  if @running.handlers.count() > 0 { return @running.depth - @running.handlers.reach() }
  if @waiting_handlers == 0 { return none }
  var owner = @running_owner, frames = @running.depth
  loop {
    owner = resumer_of(heap, owner) else panic("a waiting stack has a handler")
    stack = @stack_of(heap, owner)
    frames += stack.depth - stack.handlers.reach()
    if stack.handlers.count() > 0 { return frames }
  }
}

// Like `frames_above_handler`, among just the running generator's frames. A guest has no handlers,
// and those on the running stack are its resumer's.
pub fn StackTable.frames_above_own_handler(self) -> Size? {
  if @has_guest() or @running.handlers.count() == 0 { return none }
  @running.depth - @running.handlers.reach()
}

// A frame in a backtrace. One on the main stack has no generator.
pub data Trace { slots: List<Word>, handlers: List<Word>, generator: Word? }

// Copies up to `count` of the active frames, from the running one down.
pub fn StackTable.backtrace(self, heap: Heap, count: Size) -> List<Trace> {
  var traces = List<Trace>(), owner = @running_owner
  while traces.size < count {
    id = known_stack_id(heap, owner)
    stack = @get(id)
    var site = stack.top_site(@guest_on(id)), handlers_end = stack.handlers.count()
    while site.frame >= 0 and traces.size < count {
      handlers_start = count_through(stack.handlers.depths()[..handlers_end], site.frame)
      traces.push(Trace {
        slots: if stack.is_stand_in(site) {
          copy packed_frame(heap, site.guest)
        } else {
          stack.slots_at(site)
        },
        handlers: copy stack.handlers.values()[handlers_start..handlers_end],
        generator: generator_at(site, owner),
      })

      handlers_end = handlers_start
      stack.step_down(edit site)
    }

    owner = resumer_of(heap, owner) else break
  }

  traces
}

// The generator whose frame is at a site of this owner's stack.
fn generator_at(site: Site, owner: Word) -> Word? {
  if site.guest != nil { site.guest } else if owner != main_owner { owner } else { none }
}

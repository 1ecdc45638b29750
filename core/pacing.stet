// Decides when a collection is due. Stacks count as well as objects, since a small generator can
// take a deep stack with it when it dies.
//
// Asking has to be cheap, and calls and returns keep no total. So when no collection is due, the
// pacer starts a *quiet spell*: it assumes that the running segment fills up, and works out how far
// the young space can grow even so. Whatever lets the stacks grow beyond that has to end the spell,
// by `add_idle` or `end_quiet`, or a collection would come late.

pub type Kind = young | full

// The words that are in use.
pub data Usage { young_space: Int = 0, old_space: Int = 0, stacks: Int = 0 }

// So that a small program isn't always in a full collection, it gets this many nurseries of slack.
const slack_nurseries = 4

pub type Pacer {
  nursery_words: Int,
  // A collection is due when the young space reaches one of these, by itself or with the stacks.
  young_limit: Int,
  total_limit: Int,
  after_full: Usage = Usage {},
  // The words of all the frames and handlers, but for the running stack's top segment and its
  // handlers.
  pub readonly idle_words: Int = 0,
  // The size of the young space at which the quiet spell ends, or 0 if there's none.
  pub readonly quiet_until: Int = 0,
}

pub fn Pacer.new(nursery_words: Int) -> Pacer {
  Pacer { nursery_words, young_limit: nursery_words, total_limit: nursery_words }
}

// Stacks that shrink don't make up for new objects, which is why there are two limits.
pub fn Pacer.is_due(self, young_words: Size, stack_words: Int) -> Bool {
  young_words >= @young_limit or young_words + stack_words >= @total_limit
}

// If so, no collection is due, and there's no need to add up the stacks' words.
pub inline fn Pacer.is_quiet(self, young_words: Size) -> Bool { young_words < @quiet_until }

// Starts a quiet spell, which holds for as long as the stacks stay within these words.
pub fn Pacer.start_quiet(edit self, possible_words: Int) {
  @quiet_until = min(@young_limit, @total_limit - possible_words)
}

pub inline fn Pacer.end_quiet(edit self) { @quiet_until = 0 }

// Counts words that have become idle, or with a negative number, that no longer are.
pub inline fn Pacer.add_idle(edit self, words: Int) {
  @idle_words += words
  @end_quiet()
}

// Whether this is `before`, once `add_idle` has counted these words.
pub spec fn Pacer.has_added_idle(self, before: Pacer, words: Int) -> Bool {
  self == Pacer { ..before, idle_words: before.idle_words + words, quiet_until: 0 }
}

// A full collection scans every frame, so it waits until there's twice as much as it last kept.
pub fn Pacer.next_kind(self, now: Usage) -> Kind {
  excess = now.old_space + now.stacks - 2 * (@after_full.old_space + @after_full.stacks)
  if excess / slack_nurseries >= @nursery_words { :full } else { :young }
}

// Leaves out words that were just added to the young space, because they count as a stack's.
pub inline fn Pacer.leave_out(edit self, words: Int) {
  @young_limit = @young_limit.saturating_add(words)
  @total_limit = @total_limit.saturating_add(words)
}

pub fn Pacer.record(edit self, kind: Kind, after: Usage) {
  // A nursery may be as large as an Int can be, and then its limit is never reached.
  @young_limit = @nursery_words.saturating_add(after.young_space)
  @total_limit = @young_limit.saturating_add(after.stacks)
  if kind is :full { @after_full = after }
  @end_quiet()
}

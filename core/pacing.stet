// Decides when a collection is due. Stacks count as well as objects, since a small generator can
// take a deep stack with it when it dies.

import ./collector { Kind }

// The words that are in use.
pub data Usage { young_space: Int = 0, old_space: Int = 0, stacks: Int = 0 }

// So that a small program isn't always in a full collection, it gets this many nurseries of slack.
const slack_nurseries = 4

pub type Pacer {
  nursery_words: Int,
  // A collection is due when the young space reaches one of these, by itself or with the stacks.
  young_limit: Int,
  total_limit: Int,
  after_full: Usage = Usage {},
}

pub fn Pacer.new(nursery_words: Int) -> Pacer {
  Pacer { nursery_words, young_limit: nursery_words, total_limit: nursery_words }
}

// Stacks that shrink don't make up for new objects, which is why there are two limits.
pub fn Pacer.is_due(self, young_words: Size, stack_words: Int) -> Bool {
  young_words >= @young_limit or young_words + stack_words >= @total_limit
}

// The size that the young space has to reach for that, if the stacks stay within these words.
pub fn Pacer.quiet_until(self, stack_words: Int) -> Int {
  min(@young_limit, @total_limit - stack_words)
}

// A full collection scans every frame, so it waits until there's twice as much as it last kept.
pub fn Pacer.next_kind(self, now: Usage) -> Kind {
  excess = now.old_space + now.stacks - 2 * (@after_full.old_space + @after_full.stacks)
  if excess / slack_nurseries >= @nursery_words { :full } else { :young }
}

// Leaves out words that were just added to the young space, because they count as a stack's.
pub inline fn Pacer.leave_out(edit self, words: Int) {
  @young_limit = @young_limit.saturating_add(words)
  @total_limit = @total_limit.saturating_add(words)
}

pub fn Pacer.record(edit self, kind: Kind, after: Usage) {
  // A nursery may be as large as an Int can be, and then its limit is never reached.
  @young_limit = @nursery_words.saturating_add(after.young_space)
  @total_limit = @young_limit.saturating_add(after.stacks)
  if kind is :full { @after_full = after }
}

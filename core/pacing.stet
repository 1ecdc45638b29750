// Decides when a collection is due. Stacks count as well as objects, since a small generator can
// take a deep stack with it when it dies.

import ./collector { Kind }

// The words that are in use.
pub data Usage { young_space: Int = 0, old_space: Int = 0, stacks: Int = 0 }

// So that a small program isn't always in a full collection, it gets this many nurseries of slack.
const slack_nurseries = 4

pub type Pacer { nursery_words: Int, after_any: Usage = Usage {}, after_full: Usage = Usage {} }

pub fn Pacer.new(nursery_words: Int) -> Pacer { Pacer { nursery_words } }

pub fn Pacer.due(self, now: Usage) -> Kind? {
  growth = now.young_space - @after_any.young_space + max(now.stacks - @after_any.stacks, 0)
  if growth < @nursery_words { return none }

  // A full collection scans every frame, so it waits until there's twice as much as it last kept.
  excess = now.old_space + now.stacks - 2 * (@after_full.old_space + @after_full.stacks)
  if excess / slack_nurseries >= @nursery_words { :full } else { :young }
}

pub fn Pacer.record(edit self, kind: Kind, after: Usage) {
  @after_any = after
  if kind is :full { @after_full = after }
}

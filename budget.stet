// How much more work a change will put into making a run of edits one at a time. It only decides
// when to make the rest at once, which gives the same outcome.

import ./links { Links }

// A run may spend this many passes' worth of steps. Fewer edits than this aren't worth a pass.
internal const passes = 16

// A pass spends far less on a link than on a node.
const steps_per_link = 4

// A step is a visit to a node, or a link that's made.
type Steps = Int where it >= 0

internal type Budget {
  steps: Steps,
  counts_links: Bool = false,
  // The most links to try at once. It only falls after a cycle has been found.
  pub most_at_once: Size = Size.max_items(),
}

internal fn Budget.new(steps: Size) -> Budget { Budget { steps } }

internal fn Budget.refill(edit self, steps: Size) {
  @steps = steps
  @counts_links = false
}

internal fn Budget.spend(edit self, steps: Size) { @steps -= min(steps, @steps) }

internal fn Budget.is_spent(self) -> Bool { @steps == 0 }

// Allows for passes over the links too, if it hasn't yet. This goes through all the nodes, so it
// should wait until the steps for those are spent.
internal fn Budget.count_links(edit self, links: Links) {
  if @counts_links { return }
  @counts_links = true
  for parents in links.parents {
    @steps = @steps.saturating_add(steps_per_link * parents.size)
  }
}

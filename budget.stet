// Decides when the rest of a run of edits is made at once, which gives the same outcome.
//
// A run is a stretch of one change's edits that are all removals, or all links and added nodes. One
// at a time, each has to bring depths up to date, so a run may move the same nodes over and over.
// At once, it may cost a pass over the whole hierarchy. So each run gets a budget of steps, which
// its edits spend, and it's only made at once when it has already cost far more than that pass.

import ./ancestors { Edit }
import ./links { Links }

// A run may spend this many passes' worth of steps.
const passes_per_budget = 16

// A pass spends far less on a link than on a node.
const steps_per_link = 4

// Fewer edits than this aren't worth a pass over all the links.
const fewest_to_link_at_once = 16

// A step is a visit to a node, or a link that's made.
type Steps = Int where it >= 0

internal type Budget {
  steps: Steps,
  counts_links: Bool = false,
  // It only falls after a cycle has been found.
  most_to_link_at_once: Size = Size.max_items(),
}

// How to make the next edits: one alone, the whole run of removals, or so many of a run of links.
internal type Plan = singly | remove_at_once | link_at_once(Size)

// The budget for a change's first run.
internal fn Budget.new(node_count: Size, edit_count: Size) -> Budget {
  Budget { steps: steps_for(node_count, edit_count) }
}

internal fn Budget.spend(edit self, steps: Steps) { @steps -= min(steps, @steps) }

// Takes the edits that are still to be made.
internal fn Budget.plan<Node: Owned>(edit self, edits: [Edit<Node>], links: Links) -> Plan {
  require edits.size > 0
  claim if result is :link_at_once(count) {
    count <= edits.size and every step in edits[..count] { step.only_adds() }
  }

  if @steps > 0 { return :singly }

  // Linking at once goes through all the links, but removing doesn't.
  if edits[0].only_adds() and @allow_for_links(links) { return :singly }

  // A spent budget only pays for one pass, even if that finds a cycle.
  @refill(links.parents.size, edits.size)
  if edits[0] is :remove(_) { return :remove_at_once }

  run_size = edits.find_where(step => not step.only_adds()) else edits.size
  count = min(run_size, @most_to_link_at_once)
  if count < fewest_to_link_at_once { return :singly }

  // Only an earlier cycle cuts a run short, so keep closing in on it even if these edits pass.
  if count < run_size { @close_in_on_cycle(count) }
  :link_at_once(count)
}

// Once a run is known to have a cycle, each pass tries half as many edits as the last.
internal fn Budget.close_in_on_cycle(edit self, tried: Size) { @most_to_link_at_once = tried / 2 }

// Call this once the first of the edits has been made singly. If that ends a run, the next starts
// afresh.
internal fn Budget.finish_edit<Node: Owned>(edit self, edits: [Edit<Node>], links: Links) {
  if edits.size > 1 and not are_one_run(edits[0], edits[1]) {
    @refill(links.parents.size, edits.size)
  }
}

fn are_one_run<Node: Owned>(first: Edit<Node>, second: Edit<Node>) -> Bool {
  first.only_adds() and second.only_adds() or first is :remove(_) and second is :remove(_)
}

fn Budget.refill(edit self, node_count: Size, edit_count: Size) {
  @steps = steps_for(node_count, edit_count)
  @counts_links = false
}

fn steps_for(node_count: Size, edit_count: Size) -> Steps {
  passes_per_budget * (node_count + edit_count)
}

// Adds steps for passes over the links, if it hasn't yet, and returns whether there are any to
// spend. This goes through all the nodes, so it waits until the steps for those are spent.
fn Budget.allow_for_links(edit self, links: Links) -> Bool {
  if @counts_links { return false }
  @counts_links = true
  for parents in links.parents {
    @steps = @steps.saturating_add(steps_per_link * parents.size)
  }

  @steps > 0
}

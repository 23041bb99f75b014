// Proofs about lists of edits. None of this is compiled.

part of ancestors

// The rules for a list of edits agree with those for one.
pub proof fn one_edit_leads_to<Node: Key + Copy + Owned>(
  before: Hierarchy<Node>,
  edits: [Edit<Node>],
  after: Hierarchy<Node>,
) {
  require edits.size == 1
  claim before.leads_to(edits, after) == before.becomes(edits[0], after)

  if before.becomes(edits[0], after) { rising_links_have_no_cycle(before, edits, after) }
}

// Making the edits up to `from`, and then those up to `to`, is making all of those.
proof fn edits_follow_on<Node: Key + Copy + Owned>(
  start: Hierarchy<Node>,
  edits: [Edit<Node>],
  from: Int,
  middle: Hierarchy<Node>,
  to: Int,
  after: Hierarchy<Node>,
) {
  require 0 <= from <= to <= edits.size
  require start.leads_to(edits[..from], middle), middle.allows(edits[from..to])
  decreases to - from
  claim start.allows(edits[..to]) and start.ends_like(edits[..to], middle, edits[from..to])
  claim if middle.leads_to(edits[from..to], after) { start.leads_to(edits[..to], after) }

  if from < to {
    (all, later) = (edits[..to], edits[from..to])
    edits_follow_on(start, edits, from, middle, to - 1, after)
    last_edits_agree(start, all, middle, later)
  }
}

proof fn last_edits_agree<Node: Key + Copy + Owned>(
  start: Hierarchy<Node>,
  all: [Edit<Node>],
  middle: Hierarchy<Node>,
  later: [Edit<Node>],
) {
  require all.size > 0, later.size > 0, identical(all[all.size - 1], later[later.size - 1])
  require start.ends_like(all[..all.size - 1], middle, later[..later.size - 1])
  require start.allows(all[..all.size - 1]), middle.allows(later)
  claim start.ends_like(all, middle, later)
  claim start.allows(all)

  // The two have the same links.
  prove every first: Node {
    every second: Node {
      start.has_link_after_all(all, first, second)
        == middle.has_link_after_all(later, first, second)
    }
  }

  // So a cycle of one would be a cycle of the other. Optional nodes need this spelled out.
  prove every ring: List<Node> { not start.is_cycle_after_all(all, ring) } by {
    // The later edits are allowed, so they leave none.
    prove not middle.is_cycle_after_all(later, ring)
  }
}

// The two call for the same nodes, order and links, each after its own edits.
spec fn Hierarchy.ends_like(
  self,
  edits: [Edit<Node>],
  other: Hierarchy<Node>,
  others: [Edit<Node>],
) -> Bool {
  (every node: Node {
    @has_after_all(edits, node) == other.has_after_all(others, node)
  })
    and every first: Node {
      every second: Node {
        @has_link_after_all(edits, first, second) == other.has_link_after_all(others, first, second)
          and @met_before_after_all(edits, first, second)
            == other.met_before_after_all(others, first, second)
      }
    }
}

// Links that all lead upward in some hierarchy have no cycle.
proof fn rising_links_have_no_cycle<Node: Key + Copy + Owned>(
  start: Hierarchy<Node>,
  edits: [Edit<Node>],
  other: Hierarchy<Node>,
) {
  require start.links_rise_in(edits, other)
  claim every ring: List<Node> { not start.is_cycle_after_all(edits, ring) } by {
    if start.is_cycle_after_all(edits, ring) {
      // Each node of the ring is shallower than the one before.
      prove every at in 1..ring.size { other.depth_of(ring[at]) < other.depth_of(ring[at - 1]) }

      // So the last can't be a child of the first.
      climb_ends_no_deeper(other, ring, ring.size - 1)
    }
  }
}

proof fn climb_ends_no_deeper<Node: Key + Copy + Owned>(
  hierarchy: Hierarchy<Node>,
  way: [Node],
  end: Int,
) {
  require 0 <= end < way.size
  require every at in 1..way.size {
    hierarchy.depth_of(way[at]) < hierarchy.depth_of(way[at - 1])
  }

  decreases end
  claim hierarchy.depth_of(way[end]) <= hierarchy.depth_of(way[0])

  if end > 0 { climb_ends_no_deeper(hierarchy, way, end - 1) }
}

spec fn Hierarchy.links_rise_in(self, edits: [Edit<Node>], other: Hierarchy<Node>) -> Bool {
  every child: Node {
    every parent: Node {
      if @has_link_after_all(edits, child, parent) {
        other.depth_of(parent) < other.depth_of(child)
      }
    }
  }
}

// A new node takes an id that's in none of the pairs.
proof fn adding_keeps_links<Node: Key + Copy + Owned>(
  start: Hierarchy<Node>,
  edits: [Edit<Node>],
  pairs: [(Id, Id)],
  before: Hierarchy<Node>,
  added: Node,
  after: Hierarchy<Node>,
) {
  require start.gives_links_with(edits, before, pairs), before.becomes(:add(added), after)
  require every node: Node {
    not before.has(node) or after.names.id(node) == before.names.id(node)
  }

  claim start.gives_links_with(edits, after, pairs)

  prove every id: Id {
    if before.names.is_used(id) {
      after.names.id(before.names.node(id)) == id and after.names.is_used(id)
    }
  }

  prove every node: Node {
    if after.names.id(node) is some(id) and before.names.is_used(id) { before.names.id(node) == id }
  }
}

proof fn next_adds_no_pair<Node: Key + Copy + Owned>(
  start: Hierarchy<Node>,
  run: [Edit<Node>],
  at: Int,
  pairs: [(Id, Id)],
  after: Hierarchy<Node>,
) {
  require 0 <= at < run.size, run[at] is :add(_), start.gives_links_with(run[..at], after, pairs)
  claim start.gives_links_with(run[..at + 1], after, pairs)
}

proof fn next_adds_a_pair<Node: Key + Copy + Owned>(
  start: Hierarchy<Node>,
  run: [Edit<Node>],
  at: Int,
  pairs: [(Id, Id)],
  after: Hierarchy<Node>,
  lower: Id,
  upper: Id,
) {
  require 0 <= at < run.size, start.gives_links_with(run[..at], after, pairs)
  require run[at] is :link(child, parent)
    and after.names.id(child) == lower
    and after.names.id(parent) == upper

  claim start.gives_links_with(run[..at + 1], after, pairs + [(lower, upper)])

  prove after.names.is_used(lower) and after.names.is_used(upper)
  prove every first: Node {
    every second: Node {
      start.has_link_after_all(run[..at + 1], first, second)
        == (start.has_link_after_all(run[..at], first, second)
          or after.names.id(first) == lower and after.names.id(second) == upper)
    }
  }
}

// If links are only added, and end up with no cycle, they never had one.
proof fn additions_are_allowed<Node: Key + Copy + Owned>(
  start: Hierarchy<Node>,
  run: [Edit<Node>],
  linked: Hierarchy<Node>,
) {
  require start.links_rise_in(run, linked), every step in run { step.only_adds() }
  decreases run.size
  claim start.allows(run)

  if run.size > 0 {
    rising_links_have_no_cycle(start, run, linked)
    additions_are_allowed(start, run[..run.size - 1], linked)
  }
}

// Removing nodes one at a time calls for the links that go around them all.
proof fn removals_go_around<Node: Key + Copy + Owned>(
  start: Hierarchy<Node>,
  run: [Edit<Node>],
  ids: [Id],
) {
  require start.are_removals(run, ids)
  decreases run.size
  claim start.allows(run) and start.loses_nodes(run, ids) and start.loses_links(run, ids)

  if run.size > 0 {
    last = run.size - 1
    removals_go_around(start, run[..last], ids[..last])
    last_removal_goes_around(start, run, ids)
    rising_links_have_no_cycle(start, run, start)
  }
}

proof fn last_removal_goes_around<Node: Key + Copy + Owned>(
  start: Hierarchy<Node>,
  run: [Edit<Node>],
  ids: [Id],
) {
  spec last = run.size - 1

  require run.size > 0, start.are_removals(run, ids)
  require start.loses_nodes(run[..last], ids[..last]), start.loses_links(run[..last], ids[..last])

  claim start.loses_nodes(run, ids)
  claim start.loses_links(run, ids)

  prove ids == ids[..last] + [ids[last]]
  one_more_is_bypassed(start.dag, ids[..last], ids[last])
}

proof fn ways_around_join_nodes<Node: Key + Copy + Owned>(start: Hierarchy<Node>, gone: [Id]) {
  claim every child: Id {
    every parent: Id {
      if start.dag.climbs_through(gone, child, parent) {
        start.names.is_used(child) and start.names.is_used(parent)
      }
    }
  }
}

spec fn Hierarchy.loses_nodes(self, run: [Edit<Node>], ids: [Id]) -> Bool {
  (every node: Node {
    @has_after_all(run, node) == (@names.id(node) is some(id) and not ids.has(id))
  })
    and every first: Node {
      every second: Node {
        @met_before_after_all(run, first, second)
          == (@has_after_all(run, first)
            and @has_after_all(run, second)
            and @met_before(first, second))
      }
    }
}

spec fn Hierarchy.loses_links(self, run: [Edit<Node>], ids: [Id]) -> Bool {
  every child: Node {
    every parent: Node {
      @has_link_after_all(run, child, parent)
        == (@names.id(child) is some(lower)
          and @names.id(parent) is some(upper)
          and @dag.joins_around(ids, lower, upper))
    }
  }
}

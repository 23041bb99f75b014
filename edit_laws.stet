// Proofs that compare two hierarchies. None of this is compiled.

part of ancestors

// Removing a node never changes whether one remaining node is an ancestor of another.
pub proof fn removal_keeps_ancestry<Node: Key + Copy + Owned>(
  before: Hierarchy<Node>,
  removed: Node,
  after: Hierarchy<Node>,
  ancestor: Node,
  node: Node,
) {
  require before.becomes(:remove(removed), after), ancestor != removed, node != removed
  decreases before.depth_of(node)
  claim after.is_ancestor(ancestor, node) == before.is_ancestor(ancestor, node)

  if before.has(node) {
    ancestors_follow_links(before, ancestor, node)
    ancestors_follow_links(before, ancestor, removed)
    ancestors_follow_links(before, removed, removed)
    ancestors_follow_links(after, ancestor, node)
    prove every parent: Node {
      if after.has_link(node, parent) {
        after.is_ancestor(ancestor, parent) == before.is_ancestor(ancestor, parent)
      }
    } by {
      prove before.has_link_after(:remove(removed), node, parent)
      removal_keeps_ancestry(before, removed, after, ancestor, parent)
    }

    prove every parent: Node {
      if parent != removed
          and (before.has_link(node, parent)
            or before.has_link(node, removed) and before.has_link(removed, parent)) {
        after.has_link(node, parent)
      }
    }
  }
}

// A merge keeps all ancestry, with the kept node standing in for the duplicate.
pub proof fn merge_keeps_ancestry<Node: Key + Copy + Owned>(
  before: Hierarchy<Node>,
  duplicate: Node,
  kept: Node,
  after: Hierarchy<Node>,
  ancestor: Node,
  node: Node,
) {
  require before.becomes(:merge(duplicate, kept), after), before.is_ancestor(ancestor, node)

  spec upper = if ancestor == duplicate { kept } else { ancestor }
  spec lower = if node == duplicate { kept } else { node }

  decreases before.depth_of(node)

  claim after.is_ancestor(upper, lower)

  ancestors_follow_links(before, ancestor, node)
  ancestors_follow_links(after, upper, lower)
  prove every parent: Node {
    if before.has_link(node, parent) and before.is_ancestor(ancestor, parent) {
      after.is_ancestor(upper, lower)
    }
  } by {
    merge_keeps_ancestry(before, duplicate, kept, after, ancestor, parent)
    middle = if parent == duplicate { kept } else { parent }
    prove middle == lower or before.has_link_after(:merge(duplicate, kept), lower, middle)
  }
}

// Some edits call for just one set of nodes, one order and one set of links.
pub proof fn edits_have_one_outcome<Node: Key + Copy + Owned>(
  start: Hierarchy<Node>,
  edits: [Edit<Node>],
  first: Hierarchy<Node>,
  second: Hierarchy<Node>,
) {
  require start.leads_to(edits, first), start.leads_to(edits, second)
  claim first.is_like(second)
}

// Nodes, their order and links settle all that a query's claims speak of.
pub proof fn likes_agree<Node: Key + Copy + Owned>(
  first: Hierarchy<Node>,
  second: Hierarchy<Node>,
) {
  require first.is_like(second)
  claim first.agrees_with(second)

  prove every node: Node { first.depth_of(node) == second.depth_of(node) } by {
    likes_have_one_depth(first, second, node)
  }

  prove every ancestor: Node {
    every node: Node {
      first.is_ancestor(ancestor, node) == second.is_ancestor(ancestor, node)
    }
  } by {
    likes_have_one_ancestry(first, second, ancestor, node)
  }
}

pub spec fn Hierarchy.agrees_with(self, other: Hierarchy<Node>) -> Bool {
  (every node: Node {
    @has(node) == other.has(node) and @depth_of(node) == other.depth_of(node)
  })
    and every first: Node {
      every second: Node {
        @is_ancestor(first, second) == other.is_ancestor(first, second)
          and @comes_before(first, second) == other.comes_before(first, second)
      }
    }
}

// Nodes, their order and links settle what a preview reports.
pub proof fn likes_shift_alike<Node: Key + Copy + Owned>(
  before: Hierarchy<Node>,
  first: Hierarchy<Node>,
  second: Hierarchy<Node>,
  shifts: [Shift<Node>],
  pairs: [(Node, Node)],
) {
  require first.is_like(second), before.are_shifts(first, shifts, pairs)
  claim before.are_shifts(second, shifts, pairs)

  likes_agree(first, second)
  prove every pair: (Node, Node) {
    every node: Node {
      first.is_nearest(node, [pair.0, pair.1]) == second.is_nearest(node, [pair.0, pair.1])
    }
  }

  prove every pair in pairs {
    before.is_shifted(first, pair) == before.is_shifted(second, pair)
  }
}

// There's only one way to put some nodes in order.
pub proof fn one_order<Node: Key + Copy + Owned>(
  hierarchy: Hierarchy<Node>,
  other: Hierarchy<Node>,
  first: [Node],
  second: [Node],
) {
  require hierarchy.agrees_with(other), hierarchy.is_in_order(first), other.is_in_order(second)
  require every node: Node { first.has(node) == second.has(node) }
  claim first == second

  same_members_sorted(first, second, (a, b) => hierarchy.comes_before(a, b))
}

proof fn likes_have_one_ancestry<Node: Key + Copy + Owned>(
  first: Hierarchy<Node>,
  second: Hierarchy<Node>,
  ancestor: Node,
  node: Node,
) {
  require first.is_like(second)
  decreases first.depth_of(node)
  claim first.is_ancestor(ancestor, node) == second.is_ancestor(ancestor, node)

  if first.has(node) {
    ancestors_follow_links(first, ancestor, node)
    ancestors_follow_links(second, ancestor, node)
    prove every parent: Node {
      if first.has_link(node, parent) {
        first.is_ancestor(ancestor, parent) == second.is_ancestor(ancestor, parent)
      }
    } by {
      likes_have_one_ancestry(first, second, ancestor, parent)
    }
  }
}

proof fn likes_have_one_depth<Node: Key + Copy + Owned>(
  first: Hierarchy<Node>,
  second: Hierarchy<Node>,
  node: Node,
) {
  require first.is_like(second)
  claim first.depth_of(node) == second.depth_of(node)

  deeper = max(first.depth_of(node), second.depth_of(node))
  depth_limits_climbs(first, node, deeper)
  depth_limits_climbs(second, node, deeper)
  likes_climb_alike(first, second, node, deeper)
}

proof fn likes_climb_alike<Node: Key + Copy + Owned>(
  first: Hierarchy<Node>,
  second: Hierarchy<Node>,
  node: Node,
  links: Int,
) {
  require first.is_like(second)
  decreases max(links, 0)
  claim first.can_climb(node, links) == second.can_climb(node, links)

  if links > 0 {
    prove every parent: Node {
      first.can_climb(parent, links - 1) == second.can_climb(parent, links - 1)
    } by {
      likes_climb_alike(first, second, parent, links - 1)
    }
  }
}

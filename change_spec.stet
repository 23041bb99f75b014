// What `change` promises its users. None of this is compiled.
//
// The promise is the first three words: an accepted change `leads_to` the hierarchy that it leaves,
// and otherwise the old hierarchy `refuses` the edits, and `is_like` the one that's left. The rest
// of this file spells those out.

part of ancestors

// The edits can be made in order, and `after` has just what they call for.
pub spec fn Hierarchy.leads_to(self, edits: [Edit<Node>], after: Hierarchy<Node>) -> Bool {
  opaque

  @allows(edits) and @gives_nodes(edits, after) and every child: Node {
    every parent: Node {
      after.has_link(child, parent) == @has_link_after_all(edits, child, parent)
    }
  }
}

// The edits before this position can be made, and then the reason is true of the next.
pub spec fn Hierarchy.refuses(self, edits: [Edit<Node>], refused: RefusedEdit<Node>) -> Bool {
  refused.position < edits.size and any reached: Hierarchy<Node> {
    @leads_to(edits[..refused.position], reached)
      and reached.is_reason(edits[refused.position], refused.reason)
  }
}

// The two have the same nodes, met in the same order, and the same links.
pub spec fn Hierarchy.is_like(self, other: Hierarchy<Node>) -> Bool {
  (every node: Node { @has(node) == other.has(node) }) and every first: Node {
    every second: Node {
      @met_before(first, second) == other.met_before(first, second)
        and @has_link(first, second) == other.has_link(first, second)
    }
  }
}

// `after` has the nodes that the edits call for, in the right order.
pub spec fn Hierarchy.gives_nodes(self, edits: [Edit<Node>], after: Hierarchy<Node>) -> Bool {
  (every node: Node { after.has(node) == @has_after_all(edits, node) }) and every first: Node {
    every second: Node {
      after.met_before(first, second) == @met_before_after_all(edits, first, second)
    }
  }
}

// Each edit has something to act on, and there's no cycle at any point.
pub spec fn Hierarchy.allows(self, edits: [Edit<Node>]) -> Bool {
  decreases edits.size

  last = edits.last() else return true
  earlier = edits[..edits.size - 1]
  can_act = match last {
    :add(_) | :link(_, _) => true
    :unlink(child, parent) => @has_link_after_all(earlier, child, parent)
    :remove(node) => @has_after_all(earlier, node)
    :merge(duplicate, kept) => @has_after_all(earlier, duplicate) and @has_after_all(earlier, kept)
  }

  @allows(earlier) and can_act and every ring: List<Node> { not @is_cycle_after_all(edits, ring) }
}

pub spec fn Hierarchy.is_cycle_after_all(self, edits: [Edit<Node>], ring: [Node]) -> Bool {
  ring.size > 0
    and (every at in 1..ring.size { @has_link_after_all(edits, ring[at - 1], ring[at]) })
    and @has_link_after_all(edits, ring[ring.size - 1], ring[0])
}

// These three say which nodes, links and order a list of edits calls for. They name no hierarchy
// along the way, since a run that's made at once never builds those.
pub spec fn Hierarchy.has_after_all(self, edits: [Edit<Node>], node: Node) -> Bool {
  decreases edits.size

  last = edits.last() else return @has(node)
  had = @has_after_all(edits[..edits.size - 1], node)
  match last {
    :add(added) => had or node == added
    :link(child, parent) => had or node == child or node == parent
    :unlink(_, _) => had
    :remove(removed) => had and node != removed
    :merge(duplicate, kept) => had and (node != duplicate or node == kept)
  }
}

pub spec fn Hierarchy.has_link_after_all(
  self,
  edits: [Edit<Node>],
  child: Node,
  parent: Node,
) -> Bool {
  decreases edits.size

  last = edits.last() else return @has_link(child, parent)
  earlier = edits[..edits.size - 1]
  had = @has_link_after_all(earlier, child, parent)
  match last {
    :add(_) => had
    :link(lower, upper) => had or child == lower and parent == upper
    :unlink(lower, upper) => had and not (child == lower and parent == upper)
    :remove(node) => child != node
      and parent != node
      and (had
        or @has_link_after_all(earlier, child, node) and @has_link_after_all(earlier, node, parent))
    :merge(duplicate, kept) => if duplicate == kept {
      had
    } else {
      child != duplicate
        and parent != duplicate
        and (had
          or child == kept and parent != kept and @has_link_after_all(earlier, duplicate, parent)
          or parent == kept and child != kept and @has_link_after_all(earlier, child, duplicate))
    }
  }
}

pub spec fn Hierarchy.met_before_after_all(
  self,
  edits: [Edit<Node>],
  first: Node,
  second: Node,
) -> Bool {
  decreases edits.size

  last = edits.last() else return @met_before(first, second)
  earlier = edits[..edits.size - 1]
  if not @has_after_all(edits, first) or not @has_after_all(edits, second) { return false }
  if @has_after_all(earlier, second) { return @met_before_after_all(earlier, first, second) }
  @has_after_all(earlier, first)
    or last is :link(child, parent) and first == child and second == parent and child != parent
}

// The reason is true of this edit.
pub spec fn Hierarchy.is_reason(self, step: Edit<Node>, reason: Refusal<Node>) -> Bool {
  match step {
    :add(_) => false
    :link(child, parent) => reason is :cycle(cycle) and @closes_cycle(cycle.nodes, child, parent)
    :unlink(child, parent) => match reason {
      :cycle(_) => false
      :unknown_node(unknown) => not @has(unknown.node)
        and unknown.node == if @has(child) { parent } else { child }
      :no_such_link(link) => link.child == child
        and link.parent == parent
        and @has(child)
        and @has(parent)
        and not @has_link(child, parent)
    }
    :remove(node) => reason is :unknown_node(unknown) and unknown.node == node and not @has(node)
    :merge(duplicate, kept) => match reason {
      :cycle(cycle) =>
        @has(duplicate) and @has(kept) and @merges_into_cycle(cycle.nodes, duplicate, kept)
      :unknown_node(unknown) => not @has(unknown.node)
        and unknown.node == if @has(duplicate) { kept } else { duplicate }
      :no_such_link(_) => false
    }
  }
}

// A link from the child to the parent would make these nodes a cycle, which starts with that link.
pub spec fn Hierarchy.closes_cycle(self, nodes: [Node], child: Node, parent: Node) -> Bool {
  nodes.size > 0
    and nodes[0] == child
    and (if nodes.size == 1 {
      parent == child
    } else {
      nodes[1] == parent and @has_link(nodes[nodes.size - 1], child)
    })
    and (every at in 2..nodes.size { @has_link(nodes[at - 1], nodes[at]) })
    and nodes.all_distinct(node => node)
}

// Merging the two would make these nodes a cycle, which starts with the kept one. `has_link_after`
// is in single_edit_spec.stet.
pub spec fn Hierarchy.merges_into_cycle(self, nodes: [Node], duplicate: Node, kept: Node) -> Bool {
  nodes.size > 1
    and nodes[0] == kept
    and (every at in 1..nodes.size {
      @has_link_after(:merge(duplicate, kept), nodes[at - 1], nodes[at])
    })
    and @has_link_after(:merge(duplicate, kept), nodes[nodes.size - 1], kept)
    and nodes.all_distinct(node => node)
}

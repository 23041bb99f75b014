// Bypassing many nodes at once, for a run of removals. The links that are left don't depend on the
// order, so this can pick one that makes fewer links along the way, and bring depths up to date
// just once. A single removal is `Dag.bypass`, in relink.stet.

part of dag

internal fn Dag.bypass_all(edit self, nodes: [Id], edit backup: DagBackup, edit budget: Budget) {
  proved require @has_all(nodes) and backup.covers(self)
  claim @depths.size == old @depths.size and backup.covers(self)
  claim (old self).leaves_links(nodes, @links)

  proof depths_are_small(self)
  relinked = @with_children(nodes)
  backup.keep_all_parents(self, relinked)
  bypass_ends_first(edit @links, nodes, @depths, proof_only(old self))
  settle_upward(@links, relinked, edit @depths, edit backup, edit budget)
}

// Bypassing a leaf or a root makes no links, and may leave another. The rest go in the order given,
// which leaves each node's parents in the order that they'd have had anyway.
fn bypass_ends_first(edit links: Links, nodes: [Id], depths: [Size], start: ProofOnly<Dag>) {
  proved require identical(links, start.links) and depths.size == start.depths.size
  proved require start.has_all(nodes)
  claim start.is_bypassed(nodes, links)

  spec var gone = List<Id>()
  top_down = nodes.sorted_by(node => depths[node])
  for node in reverse top_down {
    if links.children[node].size() > 0 { continue }
    bypass_another(edit links, node, proof_only(start), proof_only(gone))
    spec gone = gone + [node]
  }

  for node in top_down {
    if not links.parents[node].is_empty() { continue }
    bypass_another(edit links, node, proof_only(start), proof_only(gone))
    spec gone = gone + [node]
  }

  for at, node in nodes {
    invariant start.is_bypassed(gone, links) and every id in gone { nodes.has(id) }
    invariant every id in nodes[..at] { gone.has(id) }

    bypass_another(edit links, node, proof_only(start), proof_only(gone))
    spec gone = gone + [node]
  }

  prove every child: Id {
    every parent: Id {
      start.climbs_through(gone, child, parent) == start.climbs_through(nodes, child, parent)
    }
  } by {
    order_is_ignored(start, gone, nodes, child, parent)
  }
}

fn bypass_another(edit links: Links, node: Id, start: ProofOnly<Dag>, gone: ProofOnly<List<Id>>) {
  proved require start.has(node) and start.is_bypassed(gone, links)
  claim start.is_bypassed(gone + [node], links)

  proof one_more_is_bypassed(start, gone, node)
  links.bypass(node)
}

// Some way leads up from the child to the parent, and all the nodes between them are gone.
internal spec fn Dag.climbs_through(self, gone: [Id], child: Id, parent: Id) -> Bool {
  decreases @depth_or_zero(child)
  claim if result {
    @has(child) and @has(parent) and @depths[parent] < @depths[child]
  }

  claim if result {
    (any lower: Id { @links.joins(lower, parent) }) and any upper: Id { @links.joins(child, upper) }
  }

  @has(child) and any next in @links.parents[child] {
    next == parent or gone.has(next) and @climbs_through(gone, next, parent)
  }
}

// The links that there are once all these nodes have been bypassed.
internal spec fn Dag.joins_around(self, gone: [Id], child: Id, parent: Id) -> Bool {
  not gone.has(child) and not gone.has(parent) and @climbs_through(gone, child, parent)
}

internal spec fn Dag.leaves_links(self, gone: [Id], links: Links) -> Bool {
  every child: Id {
    every parent: Id {
      links.joins(child, parent) == @joins_around(gone, child, parent)
    }
  }
}

spec fn Dag.is_bypassed(self, gone: [Id], links: Links) -> Bool {
  links.parents.size == @depths.size and @leaves_links(gone, links) and every node: Id {
    not @has(node) or @is_relinked(gone, node) or links.parents[node] == @links.parents[node]
  }
}

// `joins_around` follows the rule for bypassing one node.
internal proof fn one_more_is_bypassed(dag: Dag, gone: [Id], node: Id) {
  claim every child: Id {
    every parent: Id {
      dag.joins_around(gone + [node], child, parent)
        == (child != node
          and parent != node
          and (dag.joins_around(gone, child, parent)
            or dag.joins_around(gone, child, node) and dag.joins_around(gone, node, parent)))
    }
  } by {
    way_splits_at(dag, gone, node, child, parent)
  }
}

proof fn way_splits_at(dag: Dag, gone: [Id], node: Id, child: Id, parent: Id) {
  decreases dag.depth_or_zero(child)
  claim dag.splits_at(gone, node, child, parent)

  if dag.has(child) {
    prove every next in dag.links.parents[child] { dag.splits_at(gone, node, next, parent) } by {
      way_splits_at(dag, gone, node, next, parent)
    }
  }
}

// A way that may pass through one more node either misses it, or is a way to it and a way on.
spec fn Dag.splits_at(self, gone: [Id], node: Id, child: Id, parent: Id) -> Bool {
  @climbs_through(gone + [node], child, parent)
    == (@climbs_through(gone, child, parent)
      or not gone.has(node)
        and @climbs_through(gone, child, node)
        and @climbs_through(gone, node, parent))
}

proof fn order_is_ignored(dag: Dag, gone: [Id], same: [Id], child: Id, parent: Id) {
  require every id: Id { gone.has(id) == same.has(id) }
  decreases dag.depth_or_zero(child)
  claim dag.climbs_through(gone, child, parent) == dag.climbs_through(same, child, parent)

  if dag.has(child) {
    prove every next in dag.links.parents[child] {
      dag.climbs_through(gone, next, parent) == dag.climbs_through(same, next, parent)
    } by {
      order_is_ignored(dag, gone, same, next, parent)
    }
  }
}

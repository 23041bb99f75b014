// Edits to the graph, and the backup that undoes them.

part of dag

// The parents and the depths that nodes had, from before a change first overwrote them. So it's as
// large as the change, and not as the graph.
internal type DagBackup {
  parents: Map<Id, List<Id>>,
  depths: Map<Id, Size>,
  pub readonly original: ProofOnly<Dag>,
}

internal fn DagBackup.new(take original: ProofOnly<Dag>) -> DagBackup {
  claim result.covers(original) and identical(result.original, original)

  DagBackup { parents: Map(), depths: Map(), original }
}

// Adds a node that has no links. Its id is the next one.
internal fn Dag.add_node(edit self) {
  proved require @depths.size < max_nodes
  claim @depths.size == old @depths.size + 1 and @has_same_links(old self)
  claim every backup: DagBackup {
    if backup.covers(old self) { backup.covers(self) }
  }

  @links.add_node()
  @depths.push(0)
}

// Does nothing if the link is there already, or if it fails.
internal fn Dag.link(edit self, child: Id, parent: Id, edit backup: DagBackup, edit budget: Budget)
    fails Cycle {
  proved require @has(child) and @has(parent) and backup.covers(self)
  claim @depths.size == old @depths.size and backup.covers(self)
  claim if fails Cycle(cycle) { @closes_cycle(cycle.nodes, child, parent) }
  claim if fails { identical(self, old self) }
  claim if succeeds {
    every lower: Id {
      every upper: Id {
        @links.joins(lower, upper)
          == ((old @links).joins(lower, upper) or lower == child and upper == parent)
      }
    }
  }

  if @links.has(child, parent) { return }
  if way_up(self, parent, child, edit budget) is some(way) {
    fail Cycle { nodes: [child] + way[..way.size - 1] }
  }

  // The new link may not lead upward by the old depths. But only the child and what lies below it
  // can move, and the links among those do.
  spec before = self
  spec movable = range_list(0, @depths.size).map(node => before.reaches(node, child))
  proof depths_are_small(self)

  backup.keep_parents(self, child)
  @links.add(child, parent)
  if @depths[parent] >= @depths[child] {
    settle(@links, [child], proof_only(movable), edit @depths, edit backup.depths, edit budget)
  }
}

// Adds (child, parent) pairs, and works out all depths afresh. It returns false, and does nothing,
// if they would close a cycle.
internal fn Dag.link_all(edit self, pairs: [(Id, Id)], edit backup: DagBackup) -> Bool {
  proved require backup.covers(self) and every pair in pairs { @has(pair.0) and @has(pair.1) }
  claim @depths.size == old @depths.size and backup.covers(self)
  claim if result { @links.are_extended(old @links, pairs) } else { identical(self, old self) }

  linked = @links.with_all(pairs)
  depths = find_depths(linked.parents) catch Cycle(_) { return false }
  backup.keep_all_parents(self, pairs.map(pair => pair.0))
  backup.keep_all_depths(self)
  self = Dag { links: linked, depths }
  true
}

internal fn Dag.unlink(
  edit self,
  child: Id,
  parent: Id,
  edit backup: DagBackup,
  edit budget: Budget,
) {
  proved require @has(child) and @has(parent) and backup.covers(self)
  claim @depths.size == old @depths.size and backup.covers(self)
  claim every lower: Id {
    every upper: Id {
      @links.joins(lower, upper)
        == ((old @links).joins(lower, upper) and not (lower == child and upper == parent))
    }
  }

  proof depths_are_small(self)
  backup.keep_parents(self, child)
  @links.drop(child, parent)
  settle_upward(@links, [child], edit @depths, edit backup, edit budget)
}

// Links each of the node's children to each of its parents, and leaves it with no links.
internal fn Dag.bypass(edit self, node: Id, edit backup: DagBackup, edit budget: Budget) {
  proved require @has(node) and backup.covers(self)
  claim @depths.size == old @depths.size and backup.covers(self)
  claim every lower: Id {
    every upper: Id {
      @links.joins(lower, upper) == (old @links).joins_without(node, lower, upper)
    }
  }

  proof depths_are_small(self)
  relinked = @with_children([node])
  backup.keep_all_parents(self, relinked)

  // Each child gains a link to each of the parents, and the node loses one.
  budget.spend(relinked.size.saturating_mul(@links.parents[node].size))
  @links.bypass(node)
  settle_upward(@links, relinked, edit @depths, edit backup, edit budget)
}

// The nodes whose parents change if these are bypassed. One may be listed twice.
fn Dag.with_children(self, nodes: [Id]) -> List<Id> {
  proved require @has_all(nodes)
  claim @has_all(result) and every id: Id { result.has(id) == @is_relinked(nodes, id) }

  var found = List<Id>()
  for node in nodes {
    found.append(@links.children[node].list())
    found.push(node)
  }

  found
}

// Brings depths up to date after links have only been dropped or bypassed. Each link that's left
// still leads upward by the old depths, so every node can count as movable. It's inline so that
// each caller's proof sees `settle` itself.
inline fn settle_upward(
  links: Links,
  stale: [Id],
  edit depths: List<Size>,
  edit backup: DagBackup,
  edit budget: Budget,
) {
  spec movable = depths.map(_ => true)
  settle(links, stale, proof_only(movable), edit depths, edit backup.depths, edit budget)
}

// Gives one of the two ids the links of both, and returns it. The other is left with none. It
// fails, and does nothing, if a third node lies between the two, since that would be both above and
// below.
internal fn Dag.merge(
  edit self,
  duplicate: Id,
  kept: Id,
  edit backup: DagBackup,
  edit budget: Budget,
) -> Id fails Cycle {
  proved require @has(duplicate) and @has(kept) and duplicate != kept and backup.covers(self)
  claim @depths.size == old @depths.size and backup.covers(self)
  claim if fails Cycle(cycle) { @merges_into_cycle(cycle.nodes, duplicate, kept) }
  claim if fails { identical(self, old self) }
  claim if succeeds {
    result == kept and @links.are_merged(old @links, duplicate, kept)
      or result == duplicate and @links.are_merged(old @links, kept, duplicate)
  }

  (deeper, shallower) = if @depths[duplicate] > @depths[kept] {
    (duplicate, kept)
  } else {
    (kept, duplicate)
  }

  if detour(self, deeper, shallower, edit budget) is some(way) {
    fail Cycle { nodes: [kept] + way[1..way.size - 1] }
  }

  orders = plan_reversed_merge(@links, duplicate, kept) else {
    @move_links(duplicate, kept, edit backup, edit budget)
    return kept
  }

  @move_links(kept, duplicate, edit backup, edit budget)
  for (child, order) in orders { @sort_parents(child, order, edit backup) }

  duplicate
}

fn Dag.sort_parents(edit self, child: Id, order: [Id], edit backup: DagBackup) {
  proved require @has(child) and backup.covers(self)
  claim @depths.size == old @depths.size and backup.covers(self) and @has_same_links(old self)

  backup.keep_parents(self, child)
  @links.sort_parents(child, order)
}

// Gives all of one id's links to another. In a reversed merge, `from` is the kept node's id.
fn Dag.move_links(edit self, from: Id, to: Id, edit backup: DagBackup, edit budget: Budget) {
  proved require @has(from) and @has(to) and from != to and backup.covers(self)
  proved require not has_detour(self, from, to) and not has_detour(self, to, from)
  claim @depths.size == old @depths.size and backup.covers(self)
  claim @links.are_merged(old @links, from, to)

  // Once `to` is in place, only `from` and what lies below either can move.
  spec before = self
  spec movable = range_list(0, @depths.size)
    .map(node => node != to and (before.reaches(node, from) or before.reaches(node, to)))
  proof depths_are_small(self)

  var stale = @links.children[from].list().filter(child => child != to) + [from]
  backup.keep_all_parents(self, stale + [to])
  @links.move_all(from, to)

  // `settle` goes by the old depths, and by those `to` may come after its new children. So it's
  // moved first. Its own children may be a great many, and are left alone if it stays.
  depth = depth_below(@links.parents[to], @depths)
  if depth != @depths[to] {
    _ = backup.depths.get_or_insert(to, @depths[to])
    @depths[to] = depth
    stale = @links.children[to].list() + [from]
  }

  // Each stale node is `from` or was a child of one of the two, so it's movable.
  prove every node in stale { node == from or @links.joins(node, to) }
  prove every node in stale {
    node != to and (node == from or before.links.joins(node, from) or before.links.joins(node, to))
  }

  prove before.reaches(from, from) and before.reaches(to, to)
  prove every node in stale { before.reaches(node, from) or before.reaches(node, to) }

  proof merged_links_are_ranked(before, from, to, @links, movable, @depths)
  settle(@links, stale, proof_only(movable), edit @depths, edit backup.depths, edit budget)
}

// Undoes all the edits that were given this backup. Nodes that were added stay, with no links.
internal fn Dag.restore(edit self, backup: DagBackup) {
  proved require backup.covers(self)
  claim @depths.size == old @depths.size and @has_same_links(backup.original)

  restore_parents(edit @links, backup)
  for node, depth in backup.depths {
    invariant @depths.size == old @depths.size and every id: Id {
      id >= @depths.size or _rest.has(id) or @depths[id] == backup.original.depth_or_zero(id)
    }

    @depths[node] = depth
  }
}

fn restore_parents(edit links: Links, backup: DagBackup) {
  proved require backup.covers_parents(links)
  claim links.parents.size == old links.parents.size
  claim every id: Id {
    id >= links.parents.size or links.parents[id] == backup.original.parents_or_none(id)
  }

  for node, parents in backup.parents {
    invariant links.parents.size == old links.parents.size and every id: Id {
      id >= links.parents.size
        or _rest.has(id)
        or links.parents[id] == backup.original.parents_or_none(id)
    }

    links.set_parents(node, parents)
  }
}

fn DagBackup.keep_parents(edit self, dag: Dag, node: Id) {
  proved require @covers(dag) and dag.has(node)
  claim @covers(dag)
  claim every id: Id { @parents.has(id) == (id == node or (old @parents).has(id)) }

  if not @parents.has(node) { @parents[node] = dag.links.parents[node] }
}

fn DagBackup.keep_all_parents(edit self, dag: Dag, nodes: [Id]) {
  proved require @covers(dag) and dag.has_all(nodes)
  claim @covers(dag) and every node in nodes { @parents.has(node) }

  for node in nodes { @keep_parents(dag, node) }
}

fn DagBackup.keep_all_depths(edit self, dag: Dag) {
  proved require @covers(dag)
  claim @covers(dag) and every node: Id { node >= dag.depths.size or @depths.has(node) }

  for node, depth in dag.depths { _ = @depths.get_or_insert(Id(node), depth) }
}

// Putting back what's been saved would give the original graph, and any new nodes without links.
internal spec fn DagBackup.covers(self, dag: Dag) -> Bool {
  @covers_parents(dag.links) and every node: Id {
    if node < dag.depths.size {
      (@depths.get(node) else dag.depths[node]) == @original.depth_or_zero(node)
    } else {
      not @depths.has(node)
    }
  }
}

spec fn DagBackup.covers_parents(self, links: Links) -> Bool {
  @original.depths.size <= links.parents.size and every node: Id {
    if @parents.get(node) is some(saved) {
      node < links.parents.size and saved == @original.parents_or_none(node)
    } else {
      node >= links.parents.size or links.parents[node] == @original.parents_or_none(node)
    }
  }
}

spec fn Dag.is_relinked(self, gone: [Id], node: Id) -> Bool {
  any id in gone { node == id or @links.joins(node, id) }
}

spec fn Dag.parents_or_none(self, node: Id) -> [Id] {
  if @has(node) { @links.parents[node] } else { [] }
}

spec fn Dag.depth_or_zero(self, node: Id) -> Int {
  if @has(node) { @depths[node] } else { 0 }
}

internal spec fn Dag.has_same_links(self, other: Dag) -> Bool {
  every child: Id {
    every parent: Id {
      @links.joins(child, parent) == other.links.joins(child, parent)
    }
  }
}

// A link from the child to the parent would make these nodes a cycle, which starts with that link.
internal spec fn Dag.closes_cycle(self, nodes: [Id], child: Id, parent: Id) -> Bool {
  nodes.size > 0
    and nodes[0] == child
    and (if nodes.size == 1 {
      parent == child
    } else {
      nodes[1] == parent and @links.joins(nodes[nodes.size - 1], child)
    })
    and (every at in 2..nodes.size { @links.joins(nodes[at - 1], nodes[at]) })
    and nodes.all_distinct(node => node)
}

// Merging the two would make these nodes a cycle, which starts with the kept one.
internal spec fn Dag.merges_into_cycle(self, nodes: [Id], duplicate: Id, kept: Id) -> Bool {
  nodes.size > 1
    and nodes[0] == kept
    and (every at in 1..nodes.size {
      @links.joins_merged(duplicate, kept, nodes[at - 1], nodes[at])
    })
    and @links.joins_merged(duplicate, kept, nodes[nodes.size - 1], kept)
    and nodes.all_distinct(node => node)
}

// With no node between the two, none of the new parents of `to` lies below either.
proof fn merged_links_are_ranked(
  before: Dag,
  from: Id,
  to: Id,
  links: Links,
  movable: [Bool],
  depths: [Size],
) {
  require before.has(from), before.has(to), from != to
  require not has_detour(before, from, to), not has_detour(before, to, from)
  require movable.size == depths.size == links.parents.size == before.depths.size
  require every lower: Id {
    every upper: Id {
      links.joins(lower, upper) == before.links.joins_merged(from, to, lower, upper)
    }
  }

  require every node in 0..depths.size {
    movable[node] == (node != to and (before.reaches(node, from) or before.reaches(node, to)))
  }

  require every node in 0..depths.size {
    depths[node] < max_nodes and (node == to or depths[node] == before.depths[node])
  }

  claim are_ranked(links, movable, depths)

  prove every child in 0..depths.size {
    every parent in links.parents[child] {
      parent < depths.size
        and (not movable[parent] or movable[child] and depths[parent] < depths[child])
    }
  } by {
    prove before.links.joins_merged(from, to, Id(child), parent)
  }
}

// So no depth can overflow as it's moved down.
proof fn depths_are_small(dag: Dag) {
  claim every node in 0..dag.depths.size { dag.depths[node] < max_nodes }

  prove every node in 0..dag.depths.size { dag.depths[node] < dag.depths.size } by {
    each_level_has_a_node(dag, node)
  }
}

proof fn each_level_has_a_node(dag: Dag, node: Int) {
  require dag.has(node)
  decreases dag.depths[node]
  claim dag.depths[node] < dag.depths.count(depth => depth <= dag.depths[node])

  if dag.links.parents[node].first_where(id => dag.depths[id] + 1 == dag.depths[node])
      is some(parent) {
    each_level_has_a_node(dag, parent)
  }
}

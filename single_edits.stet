// Making each kind of edit by itself. The words of these claims are in single_edit_spec.stet.

part of ancestors

// A refused edit may leave new nodes behind, which the backup covers.
fn Hierarchy.apply(edit self, step: Edit<Node>, edit backup: Backup<Node>, edit budget: Budget)
    fails Refusal<Node> {
  proved require backup.covers(self)
  claim backup.covers(self)
  claim if succeeds { (old self).becomes(step, self) }
  claim if fails reason { (old self).is_reason(step, reason) }

  match step {
    :add(node) => _ = @add(node, edit backup)
    :link(child, parent) => @link(child, parent, edit backup, edit budget)
    :unlink(child, parent) => @unlink(child, parent, edit backup, edit budget)
    :remove(node) => @remove(node, edit backup, edit budget)
    :merge(duplicate, kept) => @merge(duplicate, kept, edit backup, edit budget)
  }
}

fn Hierarchy.add(edit self, node: Node, edit backup: Backup<Node>) -> Id {
  proved require backup.covers(self)
  claim backup.covers(self) and (old self).becomes(:add(node), self)
  claim @names.id(node) == result and (not (old self).has(node) or (old @names).id(node) == result)
  claim every other: Node { other == node or @names.id(other) == (old @names).id(other) }

  id = @names.add(node, edit backup.names)
  if id == @dag.depths.size { @dag.add_node() }
  id
}

fn Hierarchy.link(
  edit self,
  child: Node,
  parent: Node,
  edit backup: Backup<Node>,
  edit budget: Budget,
) fails Refusal<Node> {
  proved require backup.covers(self)
  claim backup.covers(self)
  claim if succeeds { (old self).becomes(:link(child, parent), self) }
  claim if fails reason { (old self).is_reason(:link(child, parent), reason) }

  lower = @add(child, edit backup)
  upper = @add(parent, edit backup)

  // New nodes have no links, so a cycle that's found now is made of the old ones.
  prove every first: Node {
    every second: Node {
      @has_link(first, second) == (old self).has_link(first, second)
    }
  }

  prove @names.node(lower) == child and @names.node(upper) == parent
  @link_ids(lower, upper, edit backup, edit budget)
}

fn Hierarchy.link_ids(
  edit self,
  lower: Id,
  upper: Id,
  edit backup: Backup<Node>,
  edit budget: Budget,
) fails Refusal<Node> {
  proved require backup.covers(self) and @names.is_used(lower) and @names.is_used(upper)
  spec child = (old @names).node(lower)
  spec parent = (old @names).node(upper)
  claim backup.covers(self)
  claim if succeeds { (old self).becomes(:link(child, parent), self) }
  claim if fails reason { (old self).is_reason(:link(child, parent), reason) }

  @dag.link(lower, upper, edit backup.dag, edit budget) catch depths.Cycle(cycle) {
    nodes = @names.nodes(cycle.nodes)
    proof closed_cycle_is_named(old self, cycle.nodes, nodes, child, parent)
    fail :cycle(Cycle { nodes })
  }
}

fn Hierarchy.unlink(
  edit self,
  child: Node,
  parent: Node,
  edit backup: Backup<Node>,
  edit budget: Budget,
) fails Refusal<Node> {
  proved require backup.covers(self)
  claim backup.covers(self)
  claim if succeeds { (old self).becomes(:unlink(child, parent), self) }
  claim if fails reason { (old self).is_reason(:unlink(child, parent), reason) }

  lower = @id_to_edit(child)
  upper = @id_to_edit(parent)
  if not @dag.links.has(lower, upper) { fail :no_such_link(NoSuchLink { child, parent }) }
  @dag.unlink(lower, upper, edit backup.dag, edit budget)
}

fn Hierarchy.remove(edit self, node: Node, edit backup: Backup<Node>, edit budget: Budget)
    fails Refusal<Node> {
  proved require backup.covers(self)
  claim backup.covers(self)
  claim if succeeds { (old self).becomes(:remove(node), self) }
  claim if fails reason { (old self).is_reason(:remove(node), reason) }

  id = @id_to_edit(node)
  @dag.bypass(id, edit backup.dag, edit budget)
  @names.remove(id, edit backup.names)
}

fn Hierarchy.merge(
  edit self,
  duplicate: Node,
  kept: Node,
  edit backup: Backup<Node>,
  edit budget: Budget,
) fails Refusal<Node> {
  proved require backup.covers(self)
  claim backup.covers(self)
  claim if succeeds { (old self).becomes(:merge(duplicate, kept), self) }
  claim if fails reason { (old self).is_reason(:merge(duplicate, kept), reason) }

  duplicate_id = @id_to_edit(duplicate)
  kept_id = @id_to_edit(kept)
  if duplicate_id == kept_id { return }
  merged_id = @dag.merge(
    duplicate_id,
    kept_id,
    edit backup.dag,
    edit budget,
  ) catch depths.Cycle(cycle) {
    // Each id on the cycle is in use, so it has a node to name.
    proof merged_cycle_has_nodes(old self, cycle.nodes, duplicate_id, kept_id)
    nodes = @names.nodes(cycle.nodes)
    proof merged_cycle_is_named(old self, cycle.nodes, nodes, duplicate, kept)
    fail :cycle(Cycle { nodes })
  }

  @names.merge(duplicate_id, kept_id, merged_id, edit backup.names)

  // The id that's now vacant has no links left.
  proof only_merged_nodes_are_linked(old self, duplicate_id, kept_id, merged_id, @names, @dag)
  proof merged_ids_merge_nodes(old self, duplicate, kept, self)
}

fn Hierarchy.id_to_edit(self, node: Node) -> Id fails Refusal<Node> {
  @id_of(node) catch unknown { fail :unknown_node(unknown) }
}

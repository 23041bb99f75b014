// Changing a hierarchy: the edits, their refusals, and the loop that makes all of them or none.

part of ancestors

// A link is given as (child, parent), and linking adds either if it's new. Removing a node links
// each of its children to each of its parents. A merge is given as (duplicate, kept).
pub type Edit<Node: Owned> =
  | add(Node)
  | link(Node, Node)
  | unlink(Node, Node)
  | remove(Node)
  | merge(Node, Node)

internal fn Edit.only_adds(self) -> Bool { self is :add(_) | :link(_, _) }

// A change was refused because of the edit at this position, counting from 0.
pub data RefusedEdit<Node: Owned> { position: Size, reason: Refusal<Node> }

pub type Refusal<Node: Owned> =
  | cycle(Cycle<Node>)
  | unknown_node(UnknownNode<Node>)
  | no_such_link(NoSuchLink<Node>)

// Both nodes are known, but this isn't one of the child's direct parents.
pub data NoSuchLink<Node: Owned> { child: Node, parent: Node }

NoSuchLink<Node: Owned + Shown> is Shown {
  fn text(self) -> Text { "{@child} isn't a direct child of {@parent}" }
}

RefusedEdit<Node: Owned + Shown + Copy> is Shown {
  fn text(self) -> Text {
    reason = match @reason {
      :cycle(cycle) => "{cycle}"
      :unknown_node(unknown) => "{unknown}"
      :no_such_link(link) => "{link}"
    }

    "edit {@position} was refused: {reason}"
  }
}

// All that a change has overwritten so far.
data Backup<Node: Key + Copy + Owned> { names: NamesBackup<Node>, dag: DagBackup }

// Makes the edits in order. If one is refused, none of them takes effect.
pub fn Hierarchy.change(edit self, edits: [Edit<Node>]) fails RefusedEdit<Node> {
  claim terminates
  claim never panics except [names.out_of_ranks]
  claim if succeeds { (old self).leads_to(edits, self) }
  claim if fails RefusedEdit(refused) { (old self).refuses(edits, refused) }
  claim if fails { @is_like(old self) }
  claim if edits.is_empty() { identical(self, old self) }

  var backup = Backup {
    names: NamesBackup<Node>.new(proof_only(@names)),
    dag: DagBackup.new(proof_only(@dag)),
  }

  var budget = Budget.new(@names.id_count(), edits.size)
  var position: Size = 0
  while position < edits.size {
    decreases edits.size - position

    // The edits so far have had just their effect, whether they were made singly or at once.
    invariant position <= edits.size and (old self).leads_to(edits[..position], self)

    // All of that can still be undone.
    invariant backup.covers(self) and (position > 0 or identical(self, old self))

    // The backup always leads back to the start of the change, and not just of the latest edit.
    invariant identical(backup.names.original, old @names)
      and identical(backup.dag.original, old @dag)

    spec before = self
    made = @apply_next(edits[position..], edit backup, edit budget) catch reason {
      @restore(backup, proof_only(old self))
      fail RefusedEdit { position, reason }
    }

    proof edits_follow_on(old self, edits, position, before, position + made, self)
    position += made
  }
}

// Makes the first of the edits, or a whole run of them if the budget is spent. It returns how many.
fn Hierarchy.apply_next(
  edit self,
  edits: [Edit<Node>],
  edit backup: Backup<Node>,
  edit budget: Budget,
) -> Size fails Refusal<Node> {
  require edits.size > 0
  proved require backup.covers(self)
  claim backup.covers(self) and backup.starts_as(old backup)
  claim if succeeds {
    0 < result <= edits.size and (old self).leads_to(edits[..result], self)
  }

  claim if fails reason { (old self).is_reason(edits[0], reason) }

  made = @apply_at_once(edits, edit backup, edit budget)
  if made > 0 { return made }

  @apply(edits[0], edit backup, edit budget)
  proof one_edit_leads_to(old self, edits[..1], self)
  budget.finish_edit(edits, @dag.links)
  1
}

fn Hierarchy.restore(edit self, backup: Backup<Node>, original: ProofOnly<Hierarchy<Node>>) {
  proved require backup.covers(self)
  proved require identical(backup.names.original, original.names)
  proved require identical(backup.dag.original, original.dag)
  claim @is_like(original)

  @names.restore(backup.names)
  @dag.restore(backup.dag)
}

// The claims are written in these words, which are never compiled.

// The two have the same nodes, met in the same order, and the same links.
pub spec fn Hierarchy.is_like(self, other: Hierarchy<Node>) -> Bool {
  (every node: Node { @has(node) == other.has(node) }) and every first: Node {
    every second: Node {
      @met_before(first, second) == other.met_before(first, second)
        and @has_link(first, second) == other.has_link(first, second)
    }
  }
}

// The edits can be made in order, and `after` has just what they call for.
pub spec fn Hierarchy.leads_to(self, edits: [Edit<Node>], after: Hierarchy<Node>) -> Bool {
  opaque

  @allows(edits) and @gives_nodes(edits, after) and every child: Node {
    every parent: Node {
      after.has_link(child, parent) == @has_link_after_all(edits, child, parent)
    }
  }
}

pub spec fn Hierarchy.gives_nodes(self, edits: [Edit<Node>], after: Hierarchy<Node>) -> Bool {
  (every node: Node { after.has(node) == @has_after_all(edits, node) }) and every first: Node {
    every second: Node {
      after.met_before(first, second) == @met_before_after_all(edits, first, second)
    }
  }
}

// Each edit has something to act on, and there's no cycle at any point.
pub spec fn Hierarchy.allows(self, edits: [Edit<Node>]) -> Bool {
  decreases edits.size

  last = edits.last() else return true
  earlier = edits[..edits.size - 1]
  can_act = match last {
    :add(_) | :link(_, _) => true
    :unlink(child, parent) => @has_link_after_all(earlier, child, parent)
    :remove(node) => @has_after_all(earlier, node)
    :merge(duplicate, kept) => @has_after_all(earlier, duplicate) and @has_after_all(earlier, kept)
  }

  @allows(earlier) and can_act and every ring: List<Node> { not @is_cycle_after_all(edits, ring) }
}

pub spec fn Hierarchy.is_cycle_after_all(self, edits: [Edit<Node>], ring: [Node]) -> Bool {
  ring.size > 0
    and (every at in 1..ring.size { @has_link_after_all(edits, ring[at - 1], ring[at]) })
    and @has_link_after_all(edits, ring[ring.size - 1], ring[0])
}

// These three take the rules of `becomes` through a list of edits. They name no hierarchy along the
// way, since a run that's made at once never builds those.
pub spec fn Hierarchy.has_after_all(self, edits: [Edit<Node>], node: Node) -> Bool {
  decreases edits.size

  last = edits.last() else return @has(node)
  had = @has_after_all(edits[..edits.size - 1], node)
  match last {
    :add(added) => had or node == added
    :link(child, parent) => had or node == child or node == parent
    :unlink(_, _) => had
    :remove(removed) => had and node != removed
    :merge(duplicate, kept) => had and (node != duplicate or node == kept)
  }
}

pub spec fn Hierarchy.has_link_after_all(
  self,
  edits: [Edit<Node>],
  child: Node,
  parent: Node,
) -> Bool {
  decreases edits.size

  last = edits.last() else return @has_link(child, parent)
  earlier = edits[..edits.size - 1]
  had = @has_link_after_all(earlier, child, parent)
  match last {
    :add(_) => had
    :link(lower, upper) => had or child == lower and parent == upper
    :unlink(lower, upper) => had and not (child == lower and parent == upper)
    :remove(node) => child != node
      and parent != node
      and (had
        or @has_link_after_all(earlier, child, node) and @has_link_after_all(earlier, node, parent))
    :merge(duplicate, kept) => if duplicate == kept {
      had
    } else {
      child != duplicate
        and parent != duplicate
        and (had
          or child == kept and parent != kept and @has_link_after_all(earlier, duplicate, parent)
          or parent == kept and child != kept and @has_link_after_all(earlier, child, duplicate))
    }
  }
}

pub spec fn Hierarchy.met_before_after_all(
  self,
  edits: [Edit<Node>],
  first: Node,
  second: Node,
) -> Bool {
  decreases edits.size

  last = edits.last() else return @met_before(first, second)
  earlier = edits[..edits.size - 1]
  if not @has_after_all(edits, first) or not @has_after_all(edits, second) { return false }
  if @has_after_all(earlier, second) { return @met_before_after_all(earlier, first, second) }
  @has_after_all(earlier, first)
    or last is :link(child, parent) and first == child and second == parent and child != parent
}

// The edits before this position can be made, and then the reason is true of the next.
pub spec fn Hierarchy.refuses(self, edits: [Edit<Node>], refused: RefusedEdit<Node>) -> Bool {
  refused.position < edits.size and any reached: Hierarchy<Node> {
    @leads_to(edits[..refused.position], reached)
      and reached.is_reason(edits[refused.position], refused.reason)
  }
}

// The edit has something to act on, and `after` has just what it calls for.
pub spec fn Hierarchy.becomes(self, step: Edit<Node>, after: Hierarchy<Node>) -> Bool {
  (if step is :unlink(child, parent) { @has_link(child, parent) } else { true })
    and (if step is :remove(node) { @has(node) } else { true })
    and (if step is :merge(duplicate, kept) { @has(duplicate) and @has(kept) } else { true })
    and (every node: Node { after.has(node) == @has_after(step, node) })
    and (every child: Node {
      every parent: Node {
        after.has_link(child, parent) == @has_link_after(step, child, parent)
      }
    })
    and every first: Node {
      every second: Node {
        after.met_before(first, second) == @met_before_after(step, first, second)
      }
    }
}

pub spec fn Hierarchy.has_after(self, step: Edit<Node>, node: Node) -> Bool {
  match step {
    :add(added) => @has(node) or node == added
    :link(child, parent) => @has(node) or node == child or node == parent
    :unlink(_, _) => @has(node)
    :remove(removed) => @has(node) and node != removed
    :merge(duplicate, kept) => @has(node) and (node != duplicate or node == kept)
  }
}

pub spec fn Hierarchy.has_link_after(self, step: Edit<Node>, child: Node, parent: Node) -> Bool {
  match step {
    :add(_) => @has_link(child, parent)
    :link(lower, upper) => @has_link(child, parent) or child == lower and parent == upper
    :unlink(lower, upper) => @has_link(child, parent) and not (child == lower and parent == upper)
    :remove(node) => child != node
      and parent != node
      and (@has_link(child, parent) or @has_link(child, node) and @has_link(node, parent))
    :merge(duplicate, kept) => if duplicate == kept {
      @has_link(child, parent)
    } else {
      child != duplicate
        and parent != duplicate
        and (@has_link(child, parent)
          or child == kept and parent != kept and @has_link(duplicate, parent)
          or parent == kept and child != kept and @has_link(child, duplicate))
    }
  }
}

// A new node comes after all the older ones, and a new child before its new parent.
pub spec fn Hierarchy.met_before_after(self, step: Edit<Node>, first: Node, second: Node) -> Bool {
  if not @has_after(step, first) or not @has_after(step, second) { return false }
  if @has(second) { return @met_before(first, second) }
  @has(first)
    or step is :link(child, parent) and first == child and second == parent and child != parent
}

pub spec fn Hierarchy.is_reason(self, step: Edit<Node>, reason: Refusal<Node>) -> Bool {
  match step {
    :add(_) => false
    :link(child, parent) => reason is :cycle(cycle) and @closes_cycle(cycle.nodes, child, parent)
    :unlink(child, parent) => match reason {
      :cycle(_) => false
      :unknown_node(unknown) => not @has(unknown.node)
        and unknown.node == if @has(child) { parent } else { child }
      :no_such_link(link) => link.child == child
        and link.parent == parent
        and @has(child)
        and @has(parent)
        and not @has_link(child, parent)
    }
    :remove(node) => reason is :unknown_node(unknown) and unknown.node == node and not @has(node)
    :merge(duplicate, kept) => match reason {
      :cycle(cycle) =>
        @has(duplicate) and @has(kept) and @merges_into_cycle(cycle.nodes, duplicate, kept)
      :unknown_node(unknown) => not @has(unknown.node)
        and unknown.node == if @has(duplicate) { kept } else { duplicate }
      :no_such_link(_) => false
    }
  }
}

// A link from the child to the parent would make these nodes a cycle, which starts with that link.
pub spec fn Hierarchy.closes_cycle(self, nodes: [Node], child: Node, parent: Node) -> Bool {
  nodes.size > 0
    and nodes[0] == child
    and (if nodes.size == 1 {
      parent == child
    } else {
      nodes[1] == parent and @has_link(nodes[nodes.size - 1], child)
    })
    and (every at in 2..nodes.size { @has_link(nodes[at - 1], nodes[at]) })
    and nodes.all_distinct(node => node)
}

// Merging the two would make these nodes a cycle, which starts with the kept one.
pub spec fn Hierarchy.merges_into_cycle(self, nodes: [Node], duplicate: Node, kept: Node) -> Bool {
  nodes.size > 1
    and nodes[0] == kept
    and (every at in 1..nodes.size {
      @has_link_after(:merge(duplicate, kept), nodes[at - 1], nodes[at])
    })
    and @has_link_after(:merge(duplicate, kept), nodes[nodes.size - 1], kept)
    and nodes.all_distinct(node => node)
}

spec fn Backup.covers(self, hierarchy: Hierarchy<Node>) -> Bool {
  @names.covers(hierarchy.names) and @dag.covers(hierarchy.dag)
}

// The two lead back to the same hierarchy.
spec fn Backup.starts_as(self, other: Backup<Node>) -> Bool {
  identical(@names.original, other.names.original) and identical(@dag.original, other.dag.original)
}

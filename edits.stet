// Changing a hierarchy: the edits, their refusals, and the loop that makes all of them or none.

part of ancestors

// A link is given as (child, parent), and linking adds either if it's new. Removing a node links
// each of its children to each of its parents. A merge is given as (duplicate, kept).
pub type Edit<Node: Owned> =
  | add(Node)
  | link(Node, Node)
  | unlink(Node, Node)
  | remove(Node)
  | merge(Node, Node)

internal fn Edit.only_adds(self) -> Bool { self is :add(_) | :link(_, _) }

// A change was refused because of the edit at this position, counting from 0.
pub data RefusedEdit<Node: Owned> { position: Size, reason: Refusal<Node> }

pub type Refusal<Node: Owned> =
  | cycle(Cycle<Node>)
  | unknown_node(UnknownNode<Node>)
  | no_such_link(NoSuchLink<Node>)

// Both nodes are known, but this isn't one of the child's direct parents.
pub data NoSuchLink<Node: Owned> { child: Node, parent: Node }

NoSuchLink<Node: Owned + Shown> is Shown {
  fn text(self) -> Text { "{@child} isn't a direct child of {@parent}" }
}

RefusedEdit<Node: Owned + Shown + Copy> is Shown {
  fn text(self) -> Text {
    reason = match @reason {
      :cycle(cycle) => "{cycle}"
      :unknown_node(unknown) => "{unknown}"
      :no_such_link(link) => "{link}"
    }

    "edit {@position} was refused: {reason}"
  }
}

// All that a change has overwritten so far.
data Backup<Node: Key + Copy + Owned> { names: NamesBackup<Node>, dag: DagBackup }

// Makes the edits in order. If one is refused, none of them takes effect. The words of its claims
// are in change_spec.stet.
pub fn Hierarchy.change(edit self, edits: [Edit<Node>]) fails RefusedEdit<Node> {
  claim terminates
  claim never panics except [names.out_of_ranks]
  claim if succeeds { (old self).leads_to(edits, self) }
  claim if fails RefusedEdit(refused) { (old self).refuses(edits, refused) }
  claim if fails { @is_like(old self) }
  claim if edits.is_empty() { identical(self, old self) }

  var backup = Backup {
    names: NamesBackup<Node>.new(proof_only(@names)),
    dag: DagBackup.new(proof_only(@dag)),
  }

  var budget = Budget.new(@names.id_count(), edits.size)
  var position: Size = 0
  while position < edits.size {
    decreases edits.size - position

    // The edits so far have had just their effect, whether they were made singly or at once.
    invariant position <= edits.size and (old self).leads_to(edits[..position], self)

    // All of that can still be undone.
    invariant backup.covers(self) and (position > 0 or identical(self, old self))

    // The backup always leads back to the start of the change, and not just of the latest edit.
    invariant identical(backup.names.original, old @names)
      and identical(backup.dag.original, old @dag)

    spec before = self
    made = @apply_next(edits[position..], edit backup, edit budget) catch reason {
      @restore(backup, proof_only(old self))
      fail RefusedEdit { position, reason }
    }

    proof edits_follow_on(old self, edits, position, before, position + made, self)
    position += made
  }
}

// Makes the first of the edits, or a whole run of them if the budget is spent. It returns how many.
fn Hierarchy.apply_next(
  edit self,
  edits: [Edit<Node>],
  edit backup: Backup<Node>,
  edit budget: Budget,
) -> Size fails Refusal<Node> {
  require edits.size > 0
  proved require backup.covers(self)
  claim backup.covers(self) and backup.starts_as(old backup)
  claim if succeeds {
    0 < result <= edits.size and (old self).leads_to(edits[..result], self)
  }

  claim if fails reason { (old self).is_reason(edits[0], reason) }

  made = @apply_at_once(edits, edit backup, edit budget)
  if made > 0 { return made }

  @apply(edits[0], edit backup, edit budget)
  proof one_edit_leads_to(old self, edits[..1], self)
  budget.finish_edit(edits, @dag.links)
  1
}

fn Hierarchy.restore(edit self, backup: Backup<Node>, original: ProofOnly<Hierarchy<Node>>) {
  proved require backup.covers(self)
  proved require identical(backup.names.original, original.names)
  proved require identical(backup.dag.original, original.dag)
  claim @is_like(original)

  @names.restore(backup.names)
  @dag.restore(backup.dag)
}

// Putting back what's been saved would undo the change so far.
spec fn Backup.covers(self, hierarchy: Hierarchy<Node>) -> Bool {
  @names.covers(hierarchy.names) and @dag.covers(hierarchy.dag)
}

// The two lead back to the same hierarchy.
spec fn Backup.starts_as(self, other: Backup<Node>) -> Bool {
  identical(@names.original, other.names.original) and identical(@dag.original, other.dag.original)
}

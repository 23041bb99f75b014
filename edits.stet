// Changing a hierarchy, and previewing a change.

part of ancestors

// A link is given as (child, parent), and linking adds either if it's new. Removing a node links
// each of its children to each of its parents.
pub type Edit<Node: Owned> = add(Node) | link(Node, Node) | unlink(Node, Node) | remove(Node)

// A pair whose nearest common ancestors would change. It has none while one of its nodes is absent.
pub data Shift<Node: Owned> { pair: (Node, Node), before: List<Node>, after: List<Node> }

// A change was refused because of the edit at this position, counting from 0.
pub data RefusedEdit<Node: Owned> { position: Size, reason: Refusal<Node> }

pub type Refusal<Node: Owned> =
  | cycle(Cycle<Node>)
  | unknown_node(UnknownNode<Node>)
  | no_such_link(NoSuchLink<Node>)

// Both nodes are known, but this isn't one of the child's direct parents.
pub data NoSuchLink<Node: Owned> { child: Node, parent: Node }

NoSuchLink<Node: Owned + Shown> is Shown {
  fn text(self) -> Text { "{@child} isn't a direct child of {@parent}" }
}

RefusedEdit<Node: Owned + Shown + Copy> is Shown {
  fn text(self) -> Text {
    reason = match @reason {
      :cycle(cycle) => "{cycle}"
      :unknown_node(unknown) => "{unknown}"
      :no_such_link(link) => "{link}"
    }

    "edit {@position} was refused: {reason}"
  }
}

// All that a change has overwritten so far.
data Backup<Node: Key + Copy + Owned> { names: names.Backup<Node>, dag: dag.Backup }

// Makes the edits in order. If one is refused, none of them takes effect.
pub fn Hierarchy.change(edit self, edits: [Edit<Node>]) fails RefusedEdit<Node> {
  var backup = Backup {
    names: names.Backup<Node>.new(proof_only(@names)),
    dag: dag.Backup.new(proof_only(@dag)),
  }

  for position, step in edits {
    @apply(step, edit backup) catch reason {
      @names.restore(backup.names)
      @dag.restore(backup.dag)
      fail RefusedEdit { position, reason }
    }
  }
}

// Finds the pairs whose nearest common ancestors the edits would change, in the order given. The
// same answers in another order are no change. It works on a copy of the whole hierarchy.
pub fn Hierarchy.preview(self, edits: [Edit<Node>], pairs: [(Node, Node)]) -> List<Shift<Node>>
    fails RefusedEdit<Node> | UnknownNode<Node> {
  var edited = copy self
  edited.change(edits)
  @shifts_to(edited, pairs)
}

fn Hierarchy.shifts_to(self, edited: Hierarchy<Node>, pairs: [(Node, Node)]) -> List<Shift<Node>>
    fails UnknownNode<Node> {
  var shifts = List<Shift<Node>>()
  for pair in pairs {
    for node in [pair.0, pair.1] {
      if not @has(node) and not edited.has(node) { fail UnknownNode<Node> { node } }
    }

    (before, after) = (@answer_if_known(pair), edited.answer_if_known(pair))
    if Set.of(before) != Set.of(after) { shifts.push(Shift { pair, before, after }) }
  }

  shifts
}

fn Hierarchy.answer_if_known(self, pair: (Node, Node)) -> List<Node> {
  @answer([pair.0, pair.1]) catch UnknownNode(_) { [] }
}

fn Hierarchy.apply(edit self, step: Edit<Node>, edit backup: Backup<Node>) fails Refusal<Node> {
  match step {
    :add(node) => _ = @add(node, edit backup)
    :link(child, parent) => @link(child, parent, edit backup)
    :unlink(child, parent) => @unlink(child, parent, edit backup)
    :remove(node) => @remove(node, edit backup)
  }
}

fn Hierarchy.add(edit self, node: Node, edit backup: Backup<Node>) -> Id {
  id = @names.add(node, edit backup.names)
  if id == @dag.depths.size { @dag.grow() }
  id
}

fn Hierarchy.link(edit self, child: Node, parent: Node, edit backup: Backup<Node>)
    fails Refusal<Node> {
  lower = @add(child, edit backup)
  upper = @add(parent, edit backup)
  @dag.link(lower, upper, edit backup.dag) catch depths.Cycle(cycle) {
    fail :cycle(Cycle { nodes: cycle.nodes.map(id => @names.node(id)) })
  }
}

fn Hierarchy.unlink(edit self, child: Node, parent: Node, edit backup: Backup<Node>)
    fails Refusal<Node> {
  lower = @id_to_edit(child)
  upper = @id_to_edit(parent)
  if not @dag.links.has(lower, upper) { fail :no_such_link(NoSuchLink { child, parent }) }
  @dag.unlink(lower, upper, edit backup.dag)
}

fn Hierarchy.remove(edit self, node: Node, edit backup: Backup<Node>) fails Refusal<Node> {
  id = @id_to_edit(node)
  @dag.bypass(id, edit backup.dag)
  @names.remove(id, edit backup.names)
}

fn Hierarchy.id_to_edit(self, node: Node) -> Id fails Refusal<Node> {
  @id_of(node) catch unknown { fail :unknown_node(unknown) }
}

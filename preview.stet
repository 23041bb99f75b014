// Previewing a change.

part of ancestors

// A pair whose nearest common ancestors would change. It has none while one of its nodes is absent.
pub data Shift<Node: Owned> { pair: (Node, Node), before: List<Node>, after: List<Node> }

// Finds the pairs whose nearest common ancestors the edits would change, in the order given. The
// same answers in another order are no change. It works on a copy of the whole hierarchy.
pub fn Hierarchy.preview(self, edits: [Edit<Node>], pairs: [(Node, Node)]) -> List<Shift<Node>>
    fails RefusedEdit<Node> | UnknownNode<Node> {
  claim terminates
  claim never panics except [names.out_of_ranks]
  claim if fails RefusedEdit(refused) { @refuses(edits, refused) }
  claim if fails UnknownNode(unknown) {
    any after: Hierarchy<Node> {
      @leads_to(edits, after) and @is_first_absent(after, unknown.node, pairs)
    }
  }

  claim if succeeds {
    any after: Hierarchy<Node> {
      @leads_to(edits, after) and @are_shifts(after, result, pairs)
    }
  }

  var edited = copy self
  edited.change(edits)
  @shifts_to(edited, pairs)
}

fn Hierarchy.shifts_to(self, edited: Hierarchy<Node>, pairs: [(Node, Node)]) -> List<Shift<Node>>
    fails UnknownNode<Node> {
  claim if fails UnknownNode(unknown) { @is_first_absent(edited, unknown.node, pairs) }
  claim if succeeds { @are_shifts(edited, result, pairs) }

  var shifts = List<Shift<Node>>()
  for at, pair in pairs {
    invariant @are_shifts(edited, shifts, pairs[..at])

    if not @has(pair.0) and not edited.has(pair.0) { fail UnknownNode<Node> { node: pair.0 } }
    if not @has(pair.1) and not edited.has(pair.1) { fail UnknownNode<Node> { node: pair.1 } }
    (before, after) = (@answer_if_known(pair), edited.answer_if_known(pair))
    is_shifted = not have_same_members(before, after)
    prove is_shifted == @is_shifted(edited, pair)
    if is_shifted { shifts.push(Shift { pair, before, after }) }
  }

  shifts
}

fn Hierarchy.answer_if_known(self, pair: (Node, Node)) -> List<Node> {
  claim @lists_nearest(result, pair)

  answers = @answer([pair.0, pair.1]) catch UnknownNode(_) { return [] }
  proof answers_are_the_nearest(self, answers, [pair.0, pair.1])
  answers
}

fn have_same_members<Node: Key + Copy + Owned>(first: [Node], second: [Node]) -> Bool {
  claim result == every node: Node { first.has(node) == second.has(node) }

  Set.of(first) == Set.of(second)
}

// The claims are written in these words, which are never compiled.

// Each node of the pairs is in one of the two, and the shifts are just the pairs that differ.
pub spec fn Hierarchy.are_shifts(
  self,
  after: Hierarchy<Node>,
  shifts: [Shift<Node>],
  pairs: [(Node, Node)],
) -> Bool {
  @are_in_either(after, pairs)
    and shifts.map(shift => shift.pair) == pairs.filter(pair => @is_shifted(after, pair))
    and every shift in shifts {
      @lists_nearest(shift.before, shift.pair) and after.lists_nearest(shift.after, shift.pair)
    }
}

pub spec fn Hierarchy.is_shifted(self, after: Hierarchy<Node>, pair: (Node, Node)) -> Bool {
  any node: Node {
    @is_nearest(node, [pair.0, pair.1]) != after.is_nearest(node, [pair.0, pair.1])
  }
}

pub spec fn Hierarchy.lists_nearest(self, answers: [Node], pair: (Node, Node)) -> Bool {
  @is_in_order(answers)
    and every node: Node { answers.has(node) == @is_nearest(node, [pair.0, pair.1]) }
}

// The node is a shared ancestor, and lies above no other. An absent node has no ancestors.
pub spec fn Hierarchy.is_nearest(self, node: Node, query: [Node]) -> Bool {
  @is_shared(node, query) and every other: Node {
    if @is_shared(other, query) and @is_ancestor(node, other) { other == node }
  }
}

pub spec fn Hierarchy.are_in_either(self, after: Hierarchy<Node>, pairs: [(Node, Node)]) -> Bool {
  every pair in pairs {
    (@has(pair.0) or after.has(pair.0)) and (@has(pair.1) or after.has(pair.1))
  }
}

// The node is the first of the pairs' that's in neither.
pub spec fn Hierarchy.is_first_absent(
  self,
  after: Hierarchy<Node>,
  node: Node,
  pairs: [(Node, Node)],
) -> Bool {
  not @has(node) and not after.has(node) and any at, pair in pairs {
    @are_in_either(after, pairs[..at])
      and node == if @has(pair.0) or after.has(pair.0) { pair.1 } else { pair.0 }
  }
}

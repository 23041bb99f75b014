// Proofs about one hierarchy and its answers. None of this is compiled.

part of ancestors

// A node's ancestors are itself and its parents' ancestors. No cycle could make that circular.
pub proof fn ancestors_follow_links<Node: Key + Copy + Owned>(
  hierarchy: Hierarchy<Node>,
  ancestor: Node,
  node: Node,
) {
  require hierarchy.has(node)
  claim hierarchy.is_ancestor(ancestor, node)
    == (ancestor == node or any parent: Node {
      hierarchy.has_link(node, parent) and hierarchy.is_ancestor(ancestor, parent)
    })

  claim not (hierarchy.has_link(node, ancestor) and hierarchy.is_ancestor(node, ancestor))

  if hierarchy.names.id(node) is some(lower) {
    prove every id in hierarchy.dag.links.parents[lower] {
      hierarchy.names.id(hierarchy.names.node(id)) == id
        and hierarchy.has_link(node, hierarchy.names.node(id))
    }
  }
}

// The order that the claims speak of is deepest first, by the numbers that `depth` returns.
pub proof fn deeper_comes_first<Node: Key + Copy + Owned>(
  hierarchy: Hierarchy<Node>,
  first: Node,
  second: Node,
) {
  require hierarchy.comes_before(first, second)
  claim first != second and hierarchy.depth(first) >= hierarchy.depth(second)
}

// The rules allow only one list of answers for a set of nodes, however that set is written.
pub proof fn order_never_matters<Node: Key + Copy + Owned>(
  hierarchy: Hierarchy<Node>,
  first: [Node],
  second: [Node],
  answers: [Node],
  others: [Node],
) {
  require first.all(node => second.has(node)), second.all(node => first.has(node))
  require hierarchy.are_nearest(answers, first), hierarchy.is_in_order(answers)
  require hierarchy.are_nearest(others, second), hierarchy.is_in_order(others)
  claim answers == others

  // Each list has all of the other's nodes, and both are in order.
  prove every answer in answers { others.has(answer) } by {
    answers_are_unique(hierarchy, first, answers, others, answer)
  }

  // The same holds the other way round.
  prove every other in others { answers.has(other) } by {
    // The two lists swap places here.
    answers_are_unique(hierarchy, first, others, answers, other)
  }

  same_members_sorted(answers, others, (a, b) => hierarchy.comes_before(a, b))
}

// What's read back has no cycle, so `new` accepts it.
pub proof fn own_links_have_no_cycle<Node: Key + Copy + Owned>(
  hierarchy: Hierarchy<Node>,
  links: [(Node, Node)],
) {
  require every link in links { hierarchy.has_link(link.0, link.1) }
  claim every ring: List<Node> { not is_cycle(ring, links) } by {
    no_cycle_is_kept(hierarchy, links, ring)
  }
}

// Each link leads to a shallower node, so the last of a cycle couldn't lead back to the first.
proof fn no_cycle_is_kept<Node: Key + Copy + Owned>(
  hierarchy: Hierarchy<Node>,
  links: [(Node, Node)],
  nodes: [Node],
) {
  require every link in links { hierarchy.has_link(link.0, link.1) }
  claim not is_cycle(nodes, links)

  if is_cycle(nodes, links) {
    prove every at in 1..nodes.size {
      hierarchy.depth_of(nodes[at]) < hierarchy.depth_of(nodes[at - 1])
    }
  }
}

// A node's stored depth is the length of its longest way up.
proof fn depth_limits_climbs<Node: Key + Copy + Owned>(
  hierarchy: Hierarchy<Node>,
  node: Node,
  links: Int,
) {
  decreases max(links, 0)
  claim hierarchy.can_climb(node, links) == (links <= hierarchy.depth_of(node))

  if links > 0 and hierarchy.names.id(node) is some(lower) {
    prove every parent: Node {
      hierarchy.can_climb(parent, links - 1) == (links - 1 <= hierarchy.depth_of(parent))
    } by {
      depth_limits_climbs(hierarchy, parent, links - 1)
    }

    prove every id in hierarchy.dag.links.parents[lower] {
      hierarchy.names.id(hierarchy.names.node(id)) == id
        and hierarchy.has_link(node, hierarchy.names.node(id))
    }
  }
}

// The three rules leave no choice of answers.
proof fn answers_are_unique<Node: Key + Copy + Owned>(
  hierarchy: Hierarchy<Node>,
  query: [Node],
  answers: [Node],
  others: [Node],
  answer: Node,
) {
  require hierarchy.are_nearest(answers, query),
    hierarchy.are_nearest(others, query),
    answers.has(answer)
  claim others.has(answer)

  // The answer lies above one of the others, which lies above an answer. So all three are one node.
  if others.first_where(other => hierarchy.is_ancestor(answer, other)) is some(other) {
    if answers.first_where(below => hierarchy.is_ancestor(other, below)) is some(below) {
      ancestry_is_transitive(hierarchy, answer, other, below)
    }
  }
}

// The three rules pick out the shared ancestors that lie above no other.
proof fn answers_are_the_nearest<Node: Key + Copy + Owned>(
  hierarchy: Hierarchy<Node>,
  answers: [Node],
  query: [Node],
) {
  require hierarchy.are_nearest(answers, query)
  claim every node: Node { answers.has(node) == hierarchy.is_nearest(node, query) }

  prove every answer in answers {
    every other: Node {
      if hierarchy.is_shared(other, query) and hierarchy.is_ancestor(answer, other) {
        other == answer
      }
    }
  } by {
    if answers.first_where(below => hierarchy.is_ancestor(other, below)) is some(below) {
      ancestry_is_transitive(hierarchy, answer, other, below)
    }
  }
}

// Counting a pair's answers tells whether it has a single best ancestor.
proof fn answers_tell_ambiguity<Node: Key + Copy + Owned>(
  hierarchy: Hierarchy<Node>,
  pair: (Node, Node),
  answers: [Node],
) {
  require hierarchy.are_nearest(answers, [pair.0, pair.1])
  claim hierarchy.are_related(pair) == (answers.size > 0)
  claim hierarchy.is_ambiguous(pair) == (answers.size > 1)

  query = [pair.0, pair.1]
  if answers.size > 0 { prove hierarchy.is_shared(answers[0], query) }

  // A best ancestor would lie above some answer, and so every other answer would too.
  if answers.size > 1 {
    prove every best: Node { not hierarchy.is_best(best, query) } by {
      if answers.first_where(below => hierarchy.is_ancestor(best, below)) is some(below) {
        ancestry_is_transitive(hierarchy, answers[1], best, below)
      }
    }
  }
}

proof fn ancestry_is_transitive<Node: Key + Copy + Owned>(
  hierarchy: Hierarchy<Node>,
  upper: Node,
  middle: Node,
  lower: Node,
) {
  require hierarchy.is_ancestor(upper, middle), hierarchy.is_ancestor(middle, lower)
  claim hierarchy.is_ancestor(upper, lower)

  names = hierarchy.names
  if names.id(lower) is some(a) and names.id(middle) is some(b) and names.id(upper) is some(c) {
    reaching_is_transitive(hierarchy.dag, a, b, c)
  }
}

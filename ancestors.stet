// Finds the most specific shared ancestors in a hierarchy where a node can have several parents.

pub module

part edits, laws

import ./src/dag { Dag, Id, reaching_is_transitive }
import ./src/depths
import ./src/difference
import ./src/names { Names }
import ./src/nearest

// A hierarchy that's ready for queries. A node is any value that can be a Map's key, such as a Text
// or an Int.
pub type Hierarchy<Node: Key + Copy + Owned> { names: Names<Node>, dag: Dag }
  claim @names.id_count() == @dag.depths.size

// The ancestors that only the left side has, and those that only the right has, deepest first.
pub data OneSided<Node: Owned> { left: List<Node>, right: List<Node> }

// The audited pairs that have no single best ancestor, in the order that they were given.
pub data Audit<Node: Owned> { ambiguous: List<Ambiguity<Node>>, unrelated: List<(Node, Node)> }

// A pair that has two or more nearest common ancestors.
pub data Ambiguity<Node: Owned> { pair: (Node, Node), nearest: List<Node> }

// The links go round in a circle. Each node is a child of the next, and the last of the first.
pub data Cycle<Node: Owned> { nodes: List<Node> }

// A query named a node that isn't in the hierarchy.
pub data UnknownNode<Node: Owned> { node: Node }

// A query for shared ancestors named no nodes.
pub data EmptyQuery {}

Cycle<Node: Owned + Shown + Copy> is Shown {
  fn text(self) -> Text { "the links form a cycle through {@nodes}" }
}

UnknownNode<Node: Owned + Shown> is Shown {
  fn text(self) -> Text { "{@node} isn't in the hierarchy" }
}

EmptyQuery is Shown {
  fn text(self) -> Text { "a query needs at least one node" }
}

// Builds a hierarchy from (child, parent) links, which may come in any order. `nodes` adds nodes
// that may have no links.
pub fn Hierarchy.new(links: [(Node, Node)], nodes: [Node] = []) -> Hierarchy<Node>
    fails Cycle<Node> {
  claim terminates
  claim never panics

  // It fails exactly when the links have a cycle, and then names one.
  claim if fails Cycle(cycle) { is_cycle(cycle.nodes, links) }
  claim if succeeds {
    every ring: List<Node> { not is_cycle(ring, links) }
  }

  // It has the nodes and the links that it was given, and no others.
  claim if succeeds {
    every node: Node {
      result.has(node)
        == (nodes.has(node) or any link in links { link.0 == node or link.1 == node })
    }
  }

  claim if succeeds {
    every child: Node {
      every parent: Node { result.has_link(child, parent) == links.has((child, parent)) }
    }
  }

  // Nodes of equal depth will be listed in the order that they were first named.
  claim if succeeds {
    every first: Node {
      every second: Node {
        if result.comes_before(first, second)
            and result.depth_of(first) == result.depth_of(second) {
          first_mention(first, links, nodes) < first_mention(second, links, nodes)
        }
      }
    }
  }

  var known = Names<Node>.new(), numbered = List<(Int, Int)>()
  for node in nodes { _ = known.meet(node) }

  for at, (child, parent) in links {
    invariant every node: Node {
      (known.id(node) is not none)
        == (nodes.has(node) or any link in links[..at] { link.0 == node or link.1 == node })
    }

    invariant numbered.size == at and every done in 0..at {
      known.id(links[done].0) == numbered[done].0 and known.id(links[done].1) == numbered[done].1
    }

    invariant is_as_named(known, links, nodes, nodes.size + 2 * at)

    child_id = known.meet(child)
    prove is_as_named(known, links, nodes, nodes.size + 2 * at + 1)
    parent_id = known.meet(parent)
    numbered.push((child_id, parent_id))
  }

  dag = Dag.new(known.id_count(), numbered) catch depths.Cycle(cycle) {
    fail Cycle<Node> { nodes: cycle.nodes.map(id => known.node(id)) }
  }

  hierarchy = Hierarchy { names: known, dag }
  prove every ring: List<Node> { not is_cycle(ring, links) } by {
    no_cycle_is_kept(hierarchy, links, ring)
  }

  hierarchy
}

// Whether the node is in the hierarchy, and so can be asked about.
pub fn Hierarchy.has(self, node: Node) -> Bool {
  claim terminates
  claim never panics

  @names.id(node) is not none
}

// The number of links on the longest way from the node up to a root, which has depth 0.
pub fn Hierarchy.depth(self, node: Node) -> Size fails UnknownNode<Node> {
  claim terminates
  claim never panics
  claim succeeds == @has(node)
  claim if fails UnknownNode(unknown) { unknown.node == node }
  claim if succeeds {
    @can_climb(node, result) and not @can_climb(node, result + 1)
  }

  // Some way up is as long as the stored depth.
  proof depth_limits_climbs(self, node, @depth_of(node))

  // And none is longer.
  proof depth_limits_climbs(self, node, @depth_of(node) + 1)
  @dag.depths[@id_of(node)]
}

// The node's direct parents, deepest first.
pub fn Hierarchy.parents(self, node: Node) -> List<Node> fails UnknownNode<Node> {
  @nodes_of(@dag.links.parents[@id_of(node)])
}

// The node's direct children, deepest first.
pub fn Hierarchy.children(self, node: Node) -> List<Node> fails UnknownNode<Node> {
  @nodes_of(@dag.links.children[@id_of(node)].list())
}

// All the nodes, in the order first met.
pub fn Hierarchy.nodes(self) -> List<Node> { @names.used().map(id => @names.node(id)) }

// All the (child, parent) links, by child and then by parent, both in the order first met.
// `Hierarchy.new(links, nodes)` builds an equal hierarchy from these and the nodes.
pub fn Hierarchy.links(self) -> List<(Node, Node)> {
  var links = List<(Node, Node)>()
  for child in @names.used() {
    for parent in @names.in_order(@dag.links.parents[child]) {
      links.push((@names.node(child), @names.node(parent)))
    }
  }

  links
}

// The nearest common ancestors of the nodes, deepest first. A node counts as its own ancestor. The
// list is empty if the nodes share no ancestor, and has several if no single one is best.
pub fn Hierarchy.nearest(self, query: [Node]) -> List<Node> fails UnknownNode<Node> | EmptyQuery {
  claim terminates
  claim never panics
  claim succeeds == (query.size > 0 and @has_all(query))
  claim if fails EmptyQuery(_) { query.size == 0 }
  claim if fails UnknownNode(unknown) { @is_first_unknown(unknown.node, query) }
  claim if succeeds { @are_nearest(result, query) and @is_in_order(result) }

  if query.is_empty() { fail EmptyQuery {} }
  @answer(query)
}

// Trims a set to the members that aren't an ancestor of another member, deepest first.
pub fn Hierarchy.most_specific(self, members: [Node]) -> List<Node> fails UnknownNode<Node> {
  claim terminates
  claim never panics
  claim succeeds == @has_all(members)
  claim if fails UnknownNode(unknown) { @is_first_unknown(unknown.node, members) }
  claim if succeeds { @is_in_order(result) }
  claim if succeeds {
    every node: Node {
      result.has(node)
        == (members.has(node)
          and every other in members { other == node or not @is_ancestor(node, other) })
    }
  }

  @nodes_of(nearest.most_specific(@dag, @ids_of(members)))
}

// The ancestors that belong to only one side. A side has the ancestors of any of its nodes, which
// include those nodes themselves.
pub fn Hierarchy.one_sided(self, left: [Node], right: [Node]) -> OneSided<Node>
    fails UnknownNode<Node> {
  claim terminates
  claim never panics
  claim succeeds == (@has_all(left) and @has_all(right))
  claim if fails UnknownNode(unknown) { @is_first_unknown(unknown.node, left + right) }
  claim if succeeds { @is_in_order(result.left) and @is_in_order(result.right) }
  claim if succeeds {
    every node: Node {
      result.left.has(node)
        == (@is_ancestor_of_any(node, left) and not @is_ancestor_of_any(node, right))
    }
  }

  claim if succeeds {
    every node: Node {
      result.right.has(node)
        == (@is_ancestor_of_any(node, right) and not @is_ancestor_of_any(node, left))
    }
  }

  (left_only, right_only) = difference.between(@dag, @ids_of(left), @ids_of(right))
  OneSided { left: @nodes_of(left_only), right: @nodes_of(right_only) }
}

// Finds the pairs that have several nearest common ancestors, and those that have none.
pub fn Hierarchy.audit(self, pairs: [(Node, Node)]) -> Audit<Node> fails UnknownNode<Node> {
  claim terminates
  claim never panics
  claim succeeds == every pair in pairs { @has_all([pair.0, pair.1]) }
  claim if fails UnknownNode(unknown) {
    any at, pair in pairs {
      @is_first_unknown(unknown.node, [pair.0, pair.1])
        and every earlier in pairs[..at] { @has_all([earlier.0, earlier.1]) }
    }
  }

  claim if succeeds {
    result.unrelated == pairs.filter(pair => not @are_related(pair))
  }

  claim if succeeds {
    result.ambiguous.map(found => found.pair) == pairs.filter(pair => @is_ambiguous(pair))
  }

  claim if succeeds {
    every found in result.ambiguous {
      @are_nearest(found.nearest, [found.pair.0, found.pair.1]) and @is_in_order(found.nearest)
    }
  }

  var audit = Audit<Node> { ambiguous: [], unrelated: [] }
  for at, pair in pairs {
    invariant audit.unrelated == pairs[..at].filter(done => not @are_related(done))
    invariant audit.ambiguous.map(found => found.pair)
      == pairs[..at].filter(done => @is_ambiguous(done))

    answers = @answer([pair.0, pair.1])
    proof answers_tell_ambiguity(self, pair, answers)
    if answers.is_empty() { audit.unrelated.push(pair) }
    if answers.size > 1 { audit.ambiguous.push(Ambiguity { pair, nearest: answers }) }
  }

  audit
}

fn Hierarchy.answer(self, query: [Node]) -> List<Node> fails UnknownNode<Node> {
  require query.size > 0
  claim succeeds == @has_all(query)
  claim if fails UnknownNode(unknown) { @is_first_unknown(unknown.node, query) }
  claim if succeeds { @are_nearest(result, query) and @is_in_order(result) }

  @nodes_of(nearest.of_nodes(@dag, @ids_of(query)))
}

fn Hierarchy.id_of(self, node: Node) -> Id fails UnknownNode<Node> {
  @names.id(node) else fail UnknownNode<Node> { node }
}

fn Hierarchy.ids_of(self, nodes: [Node]) -> List<Id> fails UnknownNode<Node> {
  claim succeeds == @has_all(nodes)
  claim if fails UnknownNode(unknown) { @is_first_unknown(unknown.node, nodes) }
  claim if succeeds { @are_ids(result, nodes) and @dag.has_all(result) }

  nodes.map(node => @id_of(node))
}

// Every answer passes through here, which puts it in order. A search breaks ties in depth by id.
fn Hierarchy.nodes_of(self, take ids: List<Id>) -> List<Node> {
  proved require @dag.has_all(ids)

  ids.sort_by(id => (-@dag.depths[id], @names.rank(id)))
  ids.map(id => @names.node(id))
}

// The claims are written in these words, which are never compiled.

// Each node is a child of the next, and the last of the first. None is there twice.
pub spec fn is_cycle<Node: Key + Copy + Owned>(nodes: [Node], links: [(Node, Node)]) -> Bool {
  nodes.size > 0
    and (every at in 1..nodes.size { links.has((nodes[at - 1], nodes[at])) })
    and links.has((nodes[nodes.size - 1], nodes[0]))
    and every j in 0..nodes.size {
      every i in 0..j { nodes[i] != nodes[j] }
    }
}

// How many names come before the node's first: those in `nodes`, and then each child and its
// parent.
pub spec fn first_mention<Node: Key + Copy + Owned>(
  node: Node,
  links: [(Node, Node)],
  nodes: [Node],
) -> Int {
  if nodes.find(node) is some(listed) { return listed }
  at = links.find_where(link => link.0 == node or link.1 == node)
    else return nodes.size + 2 * links.size
  nodes.size + 2 * at + Int(links[at].0 != node)
}

// The set has only nodes from the first `count` names, in the order of their first mentions.
spec fn is_as_named<Node: Key + Copy + Owned>(
  known: Names<Node>,
  links: [(Node, Node)],
  nodes: [Node],
  count: Int,
) -> Bool {
  every later: Node {
    if known.id(later) is some(b) {
      first_mention(later, links, nodes) < count and every earlier: Node {
        if known.id(earlier) is some(a) and a < b {
          first_mention(earlier, links, nodes) < first_mention(later, links, nodes)
        }
      }
    }
  }
}

pub spec fn Hierarchy.has_link(self, child: Node, parent: Node) -> Bool {
  @names.id(child) is some(lower)
    and @names.id(parent) is some(upper)
    and any id in @dag.links.parents[lower] { id == upper }
}

// `ancestors_follow_links`, in laws.stet, shows that this means what it says.
pub spec fn Hierarchy.is_ancestor(self, ancestor: Node, node: Node) -> Bool {
  @names.id(node) is some(lower)
    and @names.id(ancestor) is some(upper)
    and @dag.reaches(lower, upper)
}

// Some way up from the node has this many links.
pub spec fn Hierarchy.can_climb(self, node: Node, links: Int) -> Bool {
  decreases max(links, 0)

  links <= 0 or any parent: Node { @has_link(node, parent) and @can_climb(parent, links - 1) }
}

pub spec fn Hierarchy.has_all(self, nodes: [Node]) -> Bool {
  every node in nodes { @has(node) }
}

// The node is the first of those given that the hierarchy lacks.
pub spec fn Hierarchy.is_first_unknown(self, node: Node, given: [Node]) -> Bool {
  not @has(node) and any at in 0..given.size { given[at] == node and @has_all(given[..at]) }
}

pub spec fn Hierarchy.is_shared(self, ancestor: Node, nodes: [Node]) -> Bool {
  every node in nodes { @is_ancestor(ancestor, node) }
}

pub spec fn Hierarchy.is_ancestor_of_any(self, ancestor: Node, nodes: [Node]) -> Bool {
  any node in nodes { @is_ancestor(ancestor, node) }
}

// The three rules for the answers to a query.
pub spec fn Hierarchy.are_nearest(self, answers: [Node], query: [Node]) -> Bool {
  (every answer in answers { @is_shared(answer, query) })
    and (every i in 0..answers.size {
      every j in 0..answers.size { i == j or not @is_ancestor(answers[i], answers[j]) }
    })
    and every ancestor: Node {
      if @is_shared(ancestor, query) { @is_ancestor_of_any(ancestor, answers) }
    }
}

pub spec fn Hierarchy.are_related(self, pair: (Node, Node)) -> Bool {
  any ancestor: Node { @is_shared(ancestor, [pair.0, pair.1]) }
}

// The pair shares ancestors, but none of those has all the others above it.
pub spec fn Hierarchy.is_ambiguous(self, pair: (Node, Node)) -> Bool {
  @are_related(pair) and not any best: Node { @is_best(best, [pair.0, pair.1]) }
}

pub spec fn Hierarchy.is_best(self, best: Node, query: [Node]) -> Bool {
  @is_shared(best, query) and every other: Node {
    if @is_shared(other, query) { @is_ancestor(other, best) }
  }
}

// Deepest first, and at one depth in the order first met. No node is there twice.
pub spec fn Hierarchy.is_in_order(self, nodes: [Node]) -> Bool {
  every j in 0..nodes.size {
    every i in 0..j { @comes_before(nodes[i], nodes[j]) }
  }
}

pub spec fn Hierarchy.comes_before(self, first: Node, second: Node) -> Bool {
  @names.id(first) is some(a)
    and @names.id(second) is some(b)
    and (@dag.depths[a] > @dag.depths[b]
      or @dag.depths[a] == @dag.depths[b] and @names.rank(a) < @names.rank(b))
}

spec fn Hierarchy.depth_of(self, node: Node) -> Int {
  if @names.id(node) is some(id) { @dag.depths[id] } else { 0 }
}

spec fn Hierarchy.are_ids(self, ids: [Id], nodes: [Node]) -> Bool {
  ids.size == nodes.size and every i in 0..ids.size { @names.id(nodes[i]) == ids[i] }
}

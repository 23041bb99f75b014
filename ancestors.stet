// Finds the most specific shared ancestors in a hierarchy where a node can have several parents.

pub module

import graph
import ./src/dag { Dag, Id }
import ./src/difference
import ./src/nearest

// A hierarchy that's ready for queries. A node is any value that can be a Map's key, such as a Text
// or an Int.
pub type Hierarchy<Node: Key + Copy + Owned> { nodes: Set<Node>, dag: Dag }
  claim @nodes.size == @dag.depths.size

// The ancestors that only the left side has, and those that only the right has, deepest first.
pub data OneSided<Node: Owned> { left: List<Node>, right: List<Node> }

// The audited pairs that have no single best ancestor, in the order that they were given.
pub data Audit<Node: Owned> { ambiguous: List<Ambiguity<Node>>, unrelated: List<(Node, Node)> }

// A pair that has two or more nearest common ancestors.
pub data Ambiguity<Node: Owned> { pair: (Node, Node), nearest: List<Node> }

// The links go round in a circle. Each node is a child of the next, and the last of the first.
pub data Cycle<Node: Owned> { nodes: List<Node> }

// A query named a node that isn't in the hierarchy.
pub data UnknownNode<Node: Owned> { node: Node }

// A query for shared ancestors named no nodes.
pub data EmptyQuery {}

Cycle<Node: Owned + Shown + Copy> is Shown {
  fn text(self) -> Text { "the links form a cycle through {@nodes}" }
}

UnknownNode<Node: Owned + Shown> is Shown {
  fn text(self) -> Text { "{@node} isn't in the hierarchy" }
}

EmptyQuery is Shown {
  fn text(self) -> Text { "a query needs at least one node" }
}

// Builds a hierarchy from (child, parent) links, which may come in any order. `nodes` adds nodes
// that may have no links.
pub fn Hierarchy.new(links: [(Node, Node)], nodes: [Node] = []) -> Hierarchy<Node>
    fails Cycle<Node> {
  var known = Set.of(nodes), numbered = List<(Int, Int)>()
  for (child, parent) in links {
    child_id = intern(edit known, child)
    parent_id = intern(edit known, parent)
    numbered.push((child_id, parent_id))
  }

  dag = Dag.new(known.size, numbered) catch graph.Cycle(cycle) {
    fail Cycle<Node> { nodes: cycle.nodes.map(id => known.key_at(id)) }
  }

  Hierarchy { nodes: known, dag }
}

// Whether the node is in the hierarchy, and so can be asked about.
pub fn Hierarchy.has(self, node: Node) -> Bool { @nodes.has(node) }

// The number of links on the longest way from the node up to a root, which has depth 0.
pub fn Hierarchy.depth(self, node: Node) -> Size fails UnknownNode<Node> {
  @dag.depths[@id_of(node)]
}

// The nearest common ancestors of the nodes, deepest first. A node counts as its own ancestor. The
// list is empty if the nodes share no ancestor, and has several if no single one is best.
pub fn Hierarchy.nearest(self, query: [Node]) -> List<Node> fails UnknownNode<Node> | EmptyQuery {
  if query.is_empty() { fail EmptyQuery {} }
  @nodes_of(nearest.of_nodes(@dag, @ids_of(query)))
}

// Trims a set to the members that aren't an ancestor of another member, deepest first.
pub fn Hierarchy.most_specific(self, members: [Node]) -> List<Node> fails UnknownNode<Node> {
  @nodes_of(nearest.most_specific(@dag, @ids_of(members)))
}

// The ancestors that belong to only one side. A side has the ancestors of any of its nodes, which
// include those nodes themselves.
pub fn Hierarchy.one_sided(self, left: [Node], right: [Node]) -> OneSided<Node>
    fails UnknownNode<Node> {
  (left_only, right_only) = difference.between(@dag, @ids_of(left), @ids_of(right))
  OneSided { left: @nodes_of(left_only), right: @nodes_of(right_only) }
}

// Finds the pairs that have several nearest common ancestors, and those that have none.
pub fn Hierarchy.audit(self, pairs: [(Node, Node)]) -> Audit<Node> fails UnknownNode<Node> {
  var audit = Audit<Node> { ambiguous: [], unrelated: [] }
  for pair in pairs {
    answers = nearest.of_nodes(@dag, [@id_of(pair.0), @id_of(pair.1)])
    if answers.is_empty() { audit.unrelated.push(pair) }
    if answers.size > 1 {
      audit.ambiguous.push(Ambiguity { pair, nearest: @nodes_of(answers) })
    }
  }

  audit
}

// A node's id is its position in the set. This adds the node if it's new.
fn intern<Node: Key + Copy + Owned>(edit known: Set<Node>, node: Node) -> Id {
  if known.position(node) is some(id) { return id }
  known.add(node)
  known.size - 1
}

fn Hierarchy.id_of(self, node: Node) -> Id fails UnknownNode<Node> {
  @nodes.position(node) else fail UnknownNode<Node> { node }
}

fn Hierarchy.ids_of(self, nodes: [Node]) -> List<Id> fails UnknownNode<Node> {
  nodes.map(node => @id_of(node))
}

fn Hierarchy.nodes_of(self, ids: [Id]) -> List<Node> { ids.map(id => @nodes.key_at(id)) }

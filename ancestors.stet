// Finds the most specific shared ancestors in a hierarchy where a node can have several parents.

pub module

part change_spec, edit_laws, edits, id_laws, laws, preview, run_laws, runs
part single_edit_spec, single_edits

import ./budget { Budget }
import ./dag { Dag, DagBackup, Id, one_more_is_bypassed, reaching_is_transitive }
import ./depths
import ./difference
import ./names { Names, NamesBackup }
import ./nearest
import ./route { only_parents_are_reached }

// A hierarchy that's ready for queries. A node is any value that can be a Map's key, such as a Text
// or an Int.
pub type Hierarchy<Node: Key + Copy + Owned> { names: Names<Node>, dag: Dag }
  claim @names.id_count() == @dag.depths.size
  // An id that no node has is left without links, so no search comes to it.
  claim every child: Id {
    every parent: Id {
      if @dag.links.joins(child, parent) { @names.is_used(child) and @names.is_used(parent) }
    }
  }

// The ancestors that only the left side has, and those that only the right has, deepest first.
pub data OneSided<Node: Owned> { left: List<Node>, right: List<Node> }

// The audited pairs that have no single best ancestor, in the order that they were given.
pub data Audit<Node: Owned> { ambiguous: List<Ambiguity<Node>>, unrelated: List<(Node, Node)> }

// A pair that has two or more nearest common ancestors.
pub data Ambiguity<Node: Owned> { pair: (Node, Node), nearest: List<Node> }

// The links go round in a circle. Each node is a child of the next, and the last of the first.
pub data Cycle<Node: Owned> { nodes: List<Node> }

// A query named a node that isn't in the hierarchy.
pub data UnknownNode<Node: Owned> { node: Node }

// A query for shared ancestors named no nodes.
pub data EmptyQuery {}

Cycle<Node: Owned + Shown + Copy> is Shown {
  fn text(self) -> Text { "the links form a cycle through {@nodes}" }
}

UnknownNode<Node: Owned + Shown> is Shown {
  fn text(self) -> Text { "{@node} isn't in the hierarchy" }
}

EmptyQuery is Shown {
  fn text(self) -> Text { "a query needs at least one node" }
}

// Builds a hierarchy from (child, parent) links, which may come in any order. `nodes` adds nodes
// that may have no links.
pub fn Hierarchy.new(links: [(Node, Node)], nodes: [Node] = []) -> Hierarchy<Node>
    fails Cycle<Node> {
  claim terminates
  claim never panics

  // It fails exactly when the links have a cycle, and then names one.
  claim if fails Cycle(cycle) { is_cycle(cycle.nodes, links) }
  claim if succeeds {
    every ring: List<Node> { not is_cycle(ring, links) }
  }

  // It has the nodes and the links that it was given, and no others.
  claim if succeeds {
    every node: Node {
      result.has(node)
        == (nodes.has(node) or any link in links { link.0 == node or link.1 == node })
    }
  }

  claim if succeeds {
    every child: Node {
      every parent: Node { result.has_link(child, parent) == links.has((child, parent)) }
    }
  }

  // It meets the nodes in the order that they were first named, which settles ties in depth.
  claim if succeeds {
    every first: Node {
      every second: Node {
        if result.met_before(first, second) {
          first_mention(first, links, nodes) < first_mention(second, links, nodes)
        }
      }
    }
  }

  (known, numbered) = number(links, nodes)
  dag = Dag.new(known.id_count(), numbered) catch depths.Cycle(cycle) {
    proof cycle_has_nodes(known, links, numbered, cycle.nodes)
    named = known.nodes(cycle.nodes)
    proof cycle_keeps_its_links(known, links, numbered, cycle.nodes, named)
    fail Cycle<Node> { nodes: named }
  }

  proof only_nodes_are_linked(known, links, numbered, dag)
  hierarchy = Hierarchy { names: known, dag }
  proof given_links_are_kept(hierarchy, links, numbered)
  prove every ring: List<Node> { not is_cycle(ring, links) } by {
    no_cycle_is_kept(hierarchy, links, ring)
  }

  hierarchy
}

// Whether the node is in the hierarchy, and so can be asked about.
pub fn Hierarchy.has(self, node: Node) -> Bool {
  claim terminates
  claim never panics

  @names.id(node) is not none
}

// The number of links on the longest way from the node up to a root, which has depth 0.
pub fn Hierarchy.depth(self, node: Node) -> Size fails UnknownNode<Node> {
  claim terminates
  claim never panics
  claim succeeds == @has(node)
  claim if fails UnknownNode(unknown) { unknown.node == node }
  claim if succeeds {
    @can_climb(node, result) and not @can_climb(node, result + 1)
  }

  // Some way up is as long as the stored depth.
  proof depth_limits_climbs(self, node, @depth_of(node))

  // And none is longer.
  proof depth_limits_climbs(self, node, @depth_of(node) + 1)
  @dag.depths[@id_of(node)]
}

// The node's direct parents, deepest first.
pub fn Hierarchy.parents(self, node: Node) -> List<Node> fails UnknownNode<Node> {
  claim terminates
  claim never panics
  claim succeeds == @has(node)
  claim if fails UnknownNode(unknown) { unknown.node == node }
  claim if succeeds {
    @is_in_order(result) and every parent: Node { result.has(parent) == @has_link(node, parent) }
  }

  @nodes_of(@dag.links.parents[@id_of(node)])
}

// The node's direct children, deepest first.
pub fn Hierarchy.children(self, node: Node) -> List<Node> fails UnknownNode<Node> {
  claim terminates
  claim never panics
  claim succeeds == @has(node)
  claim if fails UnknownNode(unknown) { unknown.node == node }
  claim if succeeds {
    @is_in_order(result) and every child: Node { result.has(child) == @has_link(child, node) }
  }

  @nodes_of(@dag.links.children[@id_of(node)].list())
}

// All the nodes, in the order first met.
pub fn Hierarchy.nodes(self) -> List<Node> {
  claim terminates
  claim never panics
  claim every node: Node { result.has(node) == @has(node) }
  claim every j in 0..result.size {
    every i in 0..j { @met_before(result[i], result[j]) }
  }

  @names.used().map(id => @names.node(id))
}

// All the (child, parent) links, by child and then by parent, both in the order first met.
// `Hierarchy.new(links, nodes)` builds an equal hierarchy from these and the nodes.
pub fn Hierarchy.links(self) -> List<(Node, Node)> {
  claim terminates
  claim never panics
  claim every link: (Node, Node) { result.has(link) == @has_link(link.0, link.1) }
  claim @are_links_in_order(result)

  var links = List<(Node, Node)>()
  children = @names.used()
  for at, child in children {
    invariant @are_links_in_order(links) and every link: (Node, Node) {
      links.has(link)
        == (@has_link(link.0, link.1) and @names.id(link.0) is some(id) and children[..at].has(id))
    }

    added = @links_from(child)
    prove every link in links { @met_before(link.0, @names.node(child)) }
    links.append(added)
  }

  links
}

// The nearest common ancestors of the nodes, deepest first. A node counts as its own ancestor. The
// list is empty if the nodes share no ancestor, and has several if no single one is best.
pub fn Hierarchy.nearest(self, query: [Node]) -> List<Node> fails UnknownNode<Node> | EmptyQuery {
  claim terminates
  claim never panics
  claim succeeds == (query.size > 0 and @has_all(query))
  claim if fails EmptyQuery(_) { query.size == 0 }
  claim if fails UnknownNode(unknown) { @is_first_unknown(unknown.node, query) }
  claim if succeeds { @are_nearest(result, query) and @is_in_order(result) }

  if query.is_empty() { fail EmptyQuery {} }
  @answer(query)
}

// Trims a set to the members that aren't an ancestor of another member, deepest first.
pub fn Hierarchy.most_specific(self, members: [Node]) -> List<Node> fails UnknownNode<Node> {
  claim terminates
  claim never panics
  claim succeeds == @has_all(members)
  claim if fails UnknownNode(unknown) { @is_first_unknown(unknown.node, members) }
  claim if succeeds { @is_in_order(result) }
  claim if succeeds {
    every node: Node {
      result.has(node)
        == (members.has(node)
          and every other in members { other == node or not @is_ancestor(node, other) })
    }
  }

  @nodes_of(nearest.most_specific(@dag, @ids_of(members)))
}

// The ancestors that belong to only one side. A side has the ancestors of any of its nodes, which
// include those nodes themselves.
pub fn Hierarchy.one_sided(self, left: [Node], right: [Node]) -> OneSided<Node>
    fails UnknownNode<Node> {
  claim terminates
  claim never panics
  claim succeeds == (@has_all(left) and @has_all(right))
  claim if fails UnknownNode(unknown) { @is_first_unknown(unknown.node, left + right) }
  claim if succeeds { @is_in_order(result.left) and @is_in_order(result.right) }
  claim if succeeds {
    every node: Node {
      result.left.has(node)
        == (@is_ancestor_of_any(node, left) and not @is_ancestor_of_any(node, right))
    }
  }

  claim if succeeds {
    every node: Node {
      result.right.has(node)
        == (@is_ancestor_of_any(node, right) and not @is_ancestor_of_any(node, left))
    }
  }

  (left_ids, right_ids) = (@ids_of(left), @ids_of(right))
  (left_only, right_only) = difference.between(@dag, left_ids, right_ids)
  proof {
    ids_stand_for_side(self, left_ids, left)
    ids_stand_for_side(self, right_ids, right)
  }

  OneSided { left: @nodes_of(left_only), right: @nodes_of(right_only) }
}

// Finds the pairs that have several nearest common ancestors, and those that have none.
pub fn Hierarchy.audit(self, pairs: [(Node, Node)]) -> Audit<Node> fails UnknownNode<Node> {
  claim terminates
  claim never panics
  claim succeeds == every pair in pairs { @has_all([pair.0, pair.1]) }
  claim if fails UnknownNode(unknown) {
    any at, pair in pairs {
      @is_first_unknown(unknown.node, [pair.0, pair.1])
        and every earlier in pairs[..at] { @has_all([earlier.0, earlier.1]) }
    }
  }

  claim if succeeds {
    result.unrelated == pairs.filter(pair => not @are_related(pair))
  }

  claim if succeeds {
    result.ambiguous.map(found => found.pair) == pairs.filter(pair => @is_ambiguous(pair))
  }

  claim if succeeds {
    every found in result.ambiguous {
      @are_nearest(found.nearest, [found.pair.0, found.pair.1]) and @is_in_order(found.nearest)
    }
  }

  var audit = Audit<Node> { ambiguous: [], unrelated: [] }
  for at, pair in pairs {
    invariant audit.unrelated == pairs[..at].filter(done => not @are_related(done))
    invariant audit.ambiguous.map(found => found.pair)
      == pairs[..at].filter(done => @is_ambiguous(done))

    answers = @answer([pair.0, pair.1])
    proof answers_tell_ambiguity(self, pair, answers)
    if answers.is_empty() { audit.unrelated.push(pair) }
    if answers.size > 1 { audit.ambiguous.push(Ambiguity { pair, nearest: answers }) }
  }

  audit
}

fn Hierarchy.answer(self, query: [Node]) -> List<Node> fails UnknownNode<Node> {
  require query.size > 0
  claim succeeds == @has_all(query)
  claim if fails UnknownNode(unknown) { @is_first_unknown(unknown.node, query) }
  claim if succeeds { @are_nearest(result, query) and @is_in_order(result) }

  ids = @ids_of(query)
  found = nearest.of_nodes(@dag, ids)
  proof ancestors_are_nodes(self)
  prove every id in found { @dag.any_reaches(found, id) and @dag.reaches(ids[0], id) }
  spec found_ids = found
  answers = @nodes_of(found)
  prove every id in found_ids { answers.has(@names.node(id)) }
  proof answers_cover_as_ids_do(self, ids, query, found_ids, answers)
  answers
}

fn Hierarchy.links_from(self, child: Id) -> List<(Node, Node)> {
  proved require @names.is_used(child)
  claim @are_links_in_order(result)
  claim every link: (Node, Node) {
    result.has(link) == (@names.id(link.0) == child and @has_link(link.0, link.1))
  }

  @names.in_order(@dag.links.parents[child]).map(id => (@names.node(child), @names.node(id)))
}

// Gives each node an id, and returns the links by those.
fn number<Node: Key + Copy + Owned>(
  links: [(Node, Node)],
  nodes: [Node],
) -> (Names<Node>, List<(Int, Int)>) {
  claim has_just(result.0, links, nodes) and are_numbered(result.0, links, result.1)
  claim is_as_named(result.0, links, nodes, nodes.size + 2 * links.size)

  var known = Names<Node>.new(), numbered = List<(Int, Int)>()
  for at, node in nodes {
    invariant has_just(known, [], nodes[..at]) and known.next_rank <= at
    invariant is_as_named(known, links, nodes, at)

    _ = known.meet(node)
  }

  for at, (child, parent) in links {
    invariant has_just(known, links[..at], nodes) and known.next_rank <= nodes.size + 2 * at
    invariant are_numbered(known, links[..at], numbered)
    invariant is_as_named(known, links, nodes, nodes.size + 2 * at)

    child_id = known.meet(child)
    prove is_as_named(known, links, nodes, nodes.size + 2 * at + 1)
    parent_id = known.meet(parent)
    numbered.push((child_id, parent_id))
  }

  (known, numbered)
}

fn Hierarchy.id_of(self, node: Node) -> Id fails UnknownNode<Node> {
  @names.id(node) else fail UnknownNode<Node> { node }
}

fn Hierarchy.ids_of(self, nodes: [Node]) -> List<Id> fails UnknownNode<Node> {
  claim succeeds == @has_all(nodes)
  claim if fails UnknownNode(unknown) { @is_first_unknown(unknown.node, nodes) }
  claim if succeeds { @are_ids(result, nodes) and @dag.has_all(result) }

  nodes.map(node => @id_of(node))
}

// Every answer passes through here, which puts it in order. A search breaks ties in depth by id.
fn Hierarchy.nodes_of(self, take ids: List<Id>) -> List<Node> {
  proved require ids.all_distinct(id => id) and every id in ids { @names.is_used(id) }
  claim @is_in_order(result)
  claim every node: Node {
    result.has(node) == (@names.id(node) is some(id) and (old ids).has(id))
  }

  ids.sort_by(id => (-@dag.depths[id], @names.rank(id)))
  ids.map(id => @names.node(id))
}

// The claims are written in these words, which are never compiled.

// Each node is a child of the next, and the last of the first. None is there twice.
pub spec fn is_cycle<Node: Key + Copy + Owned>(nodes: [Node], links: [(Node, Node)]) -> Bool {
  nodes.size > 0
    and (every at in 1..nodes.size { links.has((nodes[at - 1], nodes[at])) })
    and links.has((nodes[nodes.size - 1], nodes[0]))
    and nodes.all_distinct(node => node)
}

// How many names come before the node's first: those in `nodes`, and then each child and its
// parent.
pub spec fn first_mention<Node: Key + Copy + Owned>(
  node: Node,
  links: [(Node, Node)],
  nodes: [Node],
) -> Int {
  if nodes.find(node) is some(listed) { return listed }
  at = links.find_where(link => link.0 == node or link.1 == node)
    else return nodes.size + 2 * links.size
  nodes.size + 2 * at + Int(links[at].0 != node)
}

spec fn has_just<Node: Key + Copy + Owned>(
  known: Names<Node>,
  links: [(Node, Node)],
  nodes: [Node],
) -> Bool {
  every node: Node {
    (known.id(node) is not none)
      == (nodes.has(node) or any link in links { link.0 == node or link.1 == node })
  }
}

spec fn are_numbered<Node: Key + Copy + Owned>(
  known: Names<Node>,
  links: [(Node, Node)],
  numbered: [(Int, Int)],
) -> Bool {
  numbered.size == links.size and every at in 0..links.size {
    known.id(links[at].0) == numbered[at].0 and known.id(links[at].1) == numbered[at].1
  }
}

// Only nodes from the first `count` names are known, in the order of their first mentions.
spec fn is_as_named<Node: Key + Copy + Owned>(
  known: Names<Node>,
  links: [(Node, Node)],
  nodes: [Node],
  count: Int,
) -> Bool {
  (every node: Node {
    known.id(node) is none or first_mention(node, links, nodes) < count
  })
    and every earlier: Node {
      every later: Node {
        if known.met_before(earlier, later) {
          first_mention(earlier, links, nodes) < first_mention(later, links, nodes)
        }
      }
    }
}

pub spec fn Hierarchy.met_before(self, first: Node, second: Node) -> Bool {
  @names.met_before(first, second)
}

pub spec fn Hierarchy.has_link(self, child: Node, parent: Node) -> Bool {
  @names.id(child) is some(lower)
    and @names.id(parent) is some(upper)
    and @dag.links.joins(lower, upper)
}

// `ancestors_follow_links`, in laws.stet, shows that this means what it says.
pub spec fn Hierarchy.is_ancestor(self, ancestor: Node, node: Node) -> Bool {
  @names.id(node) is some(lower)
    and @names.id(ancestor) is some(upper)
    and @dag.reaches(lower, upper)
}

// Some way up from the node has this many links.
pub spec fn Hierarchy.can_climb(self, node: Node, links: Int) -> Bool {
  decreases max(links, 0)

  links <= 0 or any parent: Node { @has_link(node, parent) and @can_climb(parent, links - 1) }
}

pub spec fn Hierarchy.has_all(self, nodes: [Node]) -> Bool {
  every node in nodes { @has(node) }
}

// The node is the first of those given that the hierarchy lacks.
pub spec fn Hierarchy.is_first_unknown(self, node: Node, given: [Node]) -> Bool {
  not @has(node) and any at in 0..given.size { given[at] == node and @has_all(given[..at]) }
}

pub spec fn Hierarchy.is_shared(self, ancestor: Node, nodes: [Node]) -> Bool {
  every node in nodes { @is_ancestor(ancestor, node) }
}

pub spec fn Hierarchy.is_ancestor_of_any(self, ancestor: Node, nodes: [Node]) -> Bool {
  any node in nodes { @is_ancestor(ancestor, node) }
}

// The three rules for the answers to a query.
pub spec fn Hierarchy.are_nearest(self, answers: [Node], query: [Node]) -> Bool {
  (every answer in answers { @is_shared(answer, query) })
    and (every i in 0..answers.size {
      every j in 0..answers.size { i == j or not @is_ancestor(answers[i], answers[j]) }
    })
    and every ancestor: Node {
      if @is_shared(ancestor, query) { @is_ancestor_of_any(ancestor, answers) }
    }
}

pub spec fn Hierarchy.are_related(self, pair: (Node, Node)) -> Bool {
  any ancestor: Node { @is_shared(ancestor, [pair.0, pair.1]) }
}

// The pair shares ancestors, but none of those has all the others above it.
pub spec fn Hierarchy.is_ambiguous(self, pair: (Node, Node)) -> Bool {
  @are_related(pair) and not any best: Node { @is_best(best, [pair.0, pair.1]) }
}

pub spec fn Hierarchy.is_best(self, best: Node, query: [Node]) -> Bool {
  @is_shared(best, query) and every other: Node {
    if @is_shared(other, query) { @is_ancestor(other, best) }
  }
}

// Deepest first, and at one depth in the order first met. No node is there twice.
pub spec fn Hierarchy.is_in_order(self, nodes: [Node]) -> Bool {
  every j in 0..nodes.size {
    every i in 0..j { @comes_before(nodes[i], nodes[j]) }
  }
}

// By child, and then by parent. No link is there twice.
pub spec fn Hierarchy.are_links_in_order(self, links: [(Node, Node)]) -> Bool {
  every j in 0..links.size {
    every i in 0..j {
      @met_before(links[i].0, links[j].0)
        or links[i].0 == links[j].0 and @met_before(links[i].1, links[j].1)
    }
  }
}

pub spec fn Hierarchy.comes_before(self, first: Node, second: Node) -> Bool {
  @names.id(first) is some(a)
    and @names.id(second) is some(b)
    and (@dag.depths[a] > @dag.depths[b]
      or @dag.depths[a] == @dag.depths[b] and @met_before(first, second))
}

spec fn Hierarchy.depth_of(self, node: Node) -> Int {
  if @names.id(node) is some(id) { @dag.depths[id] } else { 0 }
}

spec fn Hierarchy.are_ids(self, ids: [Id], nodes: [Node]) -> Bool {
  ids.size == nodes.size and every i in 0..ids.size { @names.id(nodes[i]) == ids[i] }
}

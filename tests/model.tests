// Compares the package with a slow model that's written from the words of SPEC.md, and that knows
// nothing of depths.

import ancestors { Cycle, Hierarchy }
import random

// Each node's ancestors, itself included. The nodes are numbered from 0.
type Model { ancestors: List<Set<Int>> }

fn Model.new(size: Size, links: [(Int, Int)]) -> Model {
  Model { ancestors: List.filled_by(size, node => ancestors_of(node, links)) }
}

fn ancestors_of(node: Int, links: [(Int, Int)]) -> Set<Int> {
  var found = Set.of([node])
  loop {
    size = found.size
    for (child, parent) in links {
      if found.has(child) { found.add(parent) }
    }

    if found.size == size { return found }
  }
}

fn Model.nodes(self) -> List<Int> { List.filled_by(@ancestors.size, node => node) }

fn Model.most_specific(self, nodes: [Int]) -> List<Int> {
  @nodes().filter(node => {
    nodes.has(node) and not nodes.any(other => other != node and @ancestors[other].has(node))
  })
}

fn Model.nearest(self, query: [Int]) -> List<Int> {
  @most_specific(@nodes().filter(above => query.all(node => @ancestors[node].has(above))))
}

fn Model.only_of(self, side: [Int], other: [Int]) -> List<Int> {
  @nodes().filter(above => {
    side.any(node => @ancestors[node].has(above))
      and not other.any(node => @ancestors[node].has(above))
  })
}

fn check_query(hierarchy: Hierarchy<Int>, model: Model, query: [Int]) {
  answers = hierarchy.nearest(query)
  expect answers.sorted() == model.nearest(query)
  expect answers.map(node => -hierarchy.depth(node)).is_sorted()
  expect hierarchy.nearest(query.reversed() + query) == answers
  expect hierarchy.most_specific(query).sorted() == model.most_specific(query)

  (left, right) = (query[..query.size / 2], query[query.size / 2..])
  sides = hierarchy.one_sided(left, right)
  expect sides.left.sorted() == model.only_of(left, right)
  expect sides.right.sorted() == model.only_of(right, left)
}

fn check_audit(hierarchy: Hierarchy<Int>, model: Model, pairs: [(Int, Int)]) {
  audit = hierarchy.audit(pairs)
  expected = pairs.map(pair => (pair, model.nearest([pair.0, pair.1])))
  expect audit.ambiguous.map(found => (found.pair, found.nearest.sorted()))
    == expected.filter(((_, answers)) => answers.size > 1)
  expect audit.unrelated
    == expected.filter(((_, answers)) => answers.is_empty()).map(((pair, _)) => pair)
}

// The items whose bits are set.
fn chosen<T: Copy + Owned>(items: [T], bits: Int) -> List<T> {
  List.filled_by(items.size, at => at).filter(at => (bits >> at) & 1 == 1).map(at => items[at])
}

test "every query of every hierarchy of five nodes agrees with the model" {
  nodes = [0, 1, 2, 3, 4]
  possible = nodes.flat_map(child => nodes[..child].map(parent => (child, parent)))
  for link_bits in 0..1 << possible.size {
    links = chosen(possible, link_bits)
    hierarchy = Hierarchy<Int>.new(links, nodes)
    model = Model.new(nodes.size, links)
    for bits in 1..1 << nodes.size { check_query(hierarchy, model, chosen(nodes, bits)) }
    check_audit(hierarchy, model, nodes.flat_map(first => nodes.map(second => (first, second))))
  }
}

// Links in a random order. A short reach makes the hierarchy deep, and a long one makes it wide.
fn random_links(edit rng: random.Rng, size: Size) -> List<(Int, Int)> {
  reach = 1 + rng.below(size)
  fewest_parents = rng.below(3)
  var links = List<(Int, Int)>()
  for child in 1..size {
    for _ in 0..fewest_parents + rng.below(3) {
      links.push((child, child - 1 - rng.below(min(reach, child))))
    }
  }

  rng.shuffle(edit links)
  links
}

test "queries of random hierarchies agree with the model" (seed: u32) {
  var rng = random.new(seed)
  size = 1 + rng.below(60)
  links = random_links(edit rng, size)
  model = Model.new(size, links)
  var nodes = model.nodes()
  rng.shuffle(edit nodes)
  hierarchy = Hierarchy<Int>.new(links, nodes)
  for node in nodes {
    parents = links.filter(link => link.0 == node).map(link => link.1)
    expect hierarchy.depth(node)
      == (parents.map(parent => hierarchy.depth(parent) + 1).max() else 0)
  }

  for count in [1, 2, 2, 2, 3, 3, 5, 70, 150, 600] {
    // The later nodes tend to be the deeper ones, and share more.
    among = 1 + rng.below(size)
    check_query(hierarchy, model, List.filled_by(count, _ => size - 1 - rng.below(among)))
  }

  check_audit(hierarchy, model, List.filled_by(10, _ => (rng.below(size), rng.below(size))))
}

test "every list comes deepest first, and then in the order that `new` met its nodes" (seed: u32) {
  var rng = random.new(seed)
  size = 2 + rng.below(30)
  links = random_links(edit rng, size)
  listed = List.filled_by(1 + rng.below(5), _ => rng.below(size))
  met = listed + links.flat_map(((child, parent)) => [child, parent])
  hierarchy = Hierarchy<Int>.new(links, nodes: listed)

  picked = List.filled_by(8, _ => met[rng.below(met.size)])
  pairs = picked.flat_map(first => picked.map(second => (first, second)))
  sides = hierarchy.one_sided(picked[..4], picked[4..])
  var lists: List<List<Int>> = [hierarchy.most_specific(picked), sides.left, sides.right]
  lists.append(pairs.map(pair => hierarchy.nearest([pair.0, pair.1])))
  lists.append(hierarchy.audit(pairs).ambiguous.map(found => found.nearest))
  for list in lists {
    expect list.map(node => (-hierarchy.depth(node), met.find(node) else -1)).is_sorted()
  }
}

// The nodes are numbered below `size`.
fn check_cycles(size: Size, links: [(Int, Int)]) {
  model = Model.new(size, links)
  _ = Hierarchy<Int>.new(links) catch cycle {
    expect not cycle.nodes.is_empty() and Set.of(cycle.nodes).size == cycle.nodes.size
    for at, node in cycle.nodes {
      expect links.has((node, cycle.nodes[(at + 1) % cycle.nodes.size]))
    }

    return
  }

  expect links.all(((child, parent)) => not model.ancestors[parent].has(child))
}

type Small = Int where 0 <= it < 6

test "links are refused exactly when they have a cycle" (pairs: List<(Small, Small)>) {
  check_cycles(6, pairs.map(((child, parent)) => (Int(child), Int(parent))))
}

test "every way to link four different nodes is refused just if it has a cycle" {
  nodes = [0, 1, 2, 3]
  possible = nodes.flat_map(child => nodes.filter(n => n != child).map(parent => (child, parent)))
  for link_bits in 0..1 << possible.size { check_cycles(nodes.size, chosen(possible, link_bits)) }
}

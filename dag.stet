// The hierarchy with numbers in place of its nodes' names: a graph with no cycles, in which each
// node knows its links and its depth.

part bulk_removal, relink

import ./budget { Budget }
import ./depths { Cycle, depth_below, find_depths, is_depth }
import ./links { Links }
import ./reversed_merge { plan_reversed_merge }
import ./route { detour, has_detour, way_up }
import ./settle { are_ranked, settle }

// Nodes are numbered from 0.
internal type Id = Size

// The most that a Map or a Set holds.
internal const max_nodes = (1 << 32) - 1

// A node may keep room for about this many links that it no longer has. It gives back any more.
internal const few_links = 8

internal type Dag { pub readonly links: Links, pub readonly depths: List<Size> }
  claim @links.parents.size == @depths.size
  // A node is one deeper than its deepest parent, so there's no cycle.
  claim every node in 0..@links.parents.size {
    is_depth(@depths[node], @links.parents[node], @depths)
  }

// Builds the graph from (child, parent) pairs.
internal fn Dag.new(node_count: Size, links: [(Int, Int)]) -> Dag fails Cycle {
  proved require node_count <= max_nodes
  proved require every link in links { 0 <= link.0 < node_count and 0 <= link.1 < node_count }
  claim if fails Cycle(cycle) { is_cycle_of(cycle.nodes, links) }
  claim if fails Cycle(cycle) {
    every node in cycle.nodes { node < node_count }
  }

  claim if succeeds {
    result.links.parents.size == node_count and lists_links(result.links.parents, links)
  }

  kept = Links.new(node_count, links)
  Dag { depths: find_depths(kept.parents), links: kept }
}

// Searches visit nodes in ascending order of this key, and return them in that order too. It puts
// the deepest first, so a node comes after all that lie below it.
internal type Turn = (Int, Int)

internal fn Dag.turn(self, node: Id) -> Turn { (-@depths[node], node) }

// Each node's list has the parents that the links give it, and no others.
internal spec fn lists_links(parents: [List<Id>], links: [(Int, Int)]) -> Bool {
  (every link in links {
    0 <= link.0 < parents.size and any parent in parents[link.0] { parent == link.1 }
  })
    and every child in 0..parents.size {
      every parent in parents[child] {
        any link in links { link.0 == child and link.1 == parent }
      }
    }
}

// Each node is linked to the next, and the last to the first. None is there twice.
internal spec fn is_cycle_of(nodes: [Id], links: [(Int, Int)]) -> Bool {
  nodes.size > 0
    and (every at in 1..nodes.size { links.has((nodes[at - 1], nodes[at])) })
    and links.has((nodes[nodes.size - 1], nodes[0]))
    and nodes.all_distinct(node => node)
}

// The upper node is the lower one, or an ancestor of one of its parents.
internal spec fn Dag.reaches(self, lower: Int, upper: Int) -> Bool {
  decreases if 0 <= lower < @depths.size { @depths[lower] } else { 0 }
  claim if result {
    @has(lower) and @has(upper) and (lower == upper or @depths[upper] < @depths[lower])
  }

  @has(lower)
    and (lower == upper or any parent in @links.parents[lower] { @reaches(parent, upper) })
}

internal spec fn Dag.any_reaches(self, nodes: [Id], upper: Int) -> Bool {
  any node in nodes { @reaches(node, upper) }
}

internal spec fn Dag.reaches_all(self, lower: Int, uppers: [Id]) -> Bool {
  every upper in uppers { @reaches(lower, upper) }
}

internal spec fn Dag.is_shared(self, sides: [List<Id>], upper: Int) -> Bool {
  every side in 0..sides.size { @any_reaches(sides[side], upper) }
}

internal spec fn Dag.has(self, node: Int) -> Bool { 0 <= node < @depths.size }

internal spec fn Dag.has_all(self, nodes: [Id]) -> Bool {
  every node in nodes { @has(node) }
}

internal spec fn Dag.comes_before(self, first: Int, second: Int) -> Bool {
  @has(first)
    and @has(second)
    and (@depths[first] > @depths[second] or @depths[first] == @depths[second] and first < second)
}

// The nodes are in the order of their turns, so none is there twice.
internal spec fn Dag.is_in_order(self, nodes: [Id]) -> Bool {
  every j in 0..nodes.size {
    every i in 0..j { @comes_before(nodes[i], nodes[j]) }
  }
}

internal proof fn reaching_is_transitive(dag: Dag, lower: Int, middle: Int, upper: Int) {
  require dag.reaches(lower, middle), dag.reaches(middle, upper)
  decreases dag.depths[lower]
  claim dag.reaches(lower, upper)

  if lower != middle {
    prove every parent in dag.links.parents[lower] {
      if dag.reaches(parent, middle) { dag.reaches(parent, upper) }
    } by {
      reaching_is_transitive(dag, parent, middle, upper)
    }
  }
}

// The hierarchy with numbers in place of its nodes' names: a graph with no cycles, in which each
// node knows its parents and its depth.

import graph

// Nodes are numbered from 0.
pub type Id = Size

pub type Dag { pub readonly parents: List<List<Id>>, pub readonly depths: List<Size> }
  claim @parents.size == @depths.size
  // A parent is shallower than its child, so there's no cycle.
  claim every node in 0..@parents.size {
    every parent in @parents[node] { parent < @depths.size and @depths[parent] < @depths[node] }
  }

// Builds the graph from (child, parent) pairs.
pub fn Dag.new(node_count: Size, links: [(Int, Int)]) -> Dag fails graph.Cycle {
  proved require every link in links { 0 <= link.0 < node_count and 0 <= link.1 < node_count }
  claim if succeeds {
    result.parents.size == node_count and lists_links(result.parents, links)
  }

  edges = graph.Graph.from_edges(node_count, links)
    else panic("a hierarchy holds at most 2^30 nodes and 2^30 links")

  parents_first = edges.reverse_toposort()

  var parents = List.filled(node_count, List<Id>())
  for at, (child, parent) in links {
    invariant parents.size == node_count and lists_links(parents, links[..at])

    parents[child].push(Id(parent))
  }

  prove every at in 0..parents_first.size {
    every parent in parents[parents_first[at]] {
      any earlier in 0..at { parents_first[earlier] == parent }
    }
  }

  Dag { depths: find_depths(parents, parents_first), parents }
}

// A depth is the longest way up to a root. By the shortest, a parent could be deeper than its
// child, and a search that goes by depth would come to it too soon.
fn find_depths(parents: [List<Id>], order: [u32]) -> List<Size> {
  proved require every node in order { node < parents.size }
  proved require every node in 0..parents.size {
    any at in 0..order.size { order[at] == node }
  }

  proved require every at in 0..order.size {
    every parent in parents[order[at]] {
      any earlier in 0..at { order[earlier] == parent }
    }
  }

  claim result.size == parents.size
  claim every node in 0..parents.size { is_depth(result[node], parents[node], result) }

  var depths = List.filled(parents.size, Size(0))
  for at, node in order {
    invariant depths.size == parents.size
    invariant every done in 0..at { is_depth(depths[order[done]], parents[order[done]], depths) }

    depth = depth_below(parents[node], depths)
    prove every done in 0..at {
      if order[done] == node { depths[node] == depth }
    }

    prove every done in 0..at + 1 {
      if parents[order[done]].has(Id(node)) { depths[node] == depth }
    }

    depths[node] = depth
  }

  depths
}

fn depth_below(parents: [Id], depths: [Size]) -> Size {
  claim is_depth(result, parents, depths)

  var depth: Size = 0
  for at, parent in parents {
    invariant is_depth(depth, parents[..at], depths)

    depth = max(depth, depths[parent] + 1)
  }

  depth
}

// Searches visit nodes in ascending order of this key, and return them in that order too. It puts
// the deepest first, so a node comes after all that lie below it.
pub type Turn = (Int, Int)

pub fn Dag.turn(self, node: Id) -> Turn { (-@depths[node], node) }

// Each node's list has the parents that the links give it, and no others.
pub spec fn lists_links(parents: [List<Id>], links: [(Int, Int)]) -> Bool {
  (every link in links {
    0 <= link.0 < parents.size and any parent in parents[link.0] { parent == link.1 }
  })
    and every child in 0..parents.size {
      every parent in parents[child] {
        any link in links { link.0 == child and link.1 == parent }
      }
    }
}

// The depth is one more than the deepest parent's, or 0 if there are none.
pub spec fn is_depth(depth: Int, parents: [Id], depths: [Size]) -> Bool {
  (every parent in parents { parent < depths.size and depths[parent] < depth })
    and (depth == 0 or any parent in parents { depths[parent] + 1 == depth })
}

// The hierarchy with numbers in place of its nodes' names: a graph with no cycles, in which each
// node knows its parents and its depth.

import graph

// Nodes are numbered from 0.
pub type Id = Size

pub type Dag { pub readonly parents: List<List<Id>>, pub readonly depths: List<Size> }

// Builds the graph from (child, parent) pairs.
pub fn Dag.new(node_count: Size, links: [(Int, Int)]) -> Dag fails graph.Cycle {
  edges = graph.Graph.from_edges(node_count, links)
    else panic("a hierarchy holds at most 2^30 nodes and 2^30 links")

  parents_first = edges.reverse_toposort()

  var parents = List.filled(node_count, List<Id>())
  for (child, parent) in links { parents[child].push(Id(parent)) }

  // A depth is the longest way up to a root. By the shortest, a parent could be deeper than its
  // child, and a search that goes by depth would come to it too soon.
  var depths = List.filled(node_count, Size(0))
  for node in parents_first {
    for parent in parents[node] { depths[node] = max(depths[node], depths[parent] + 1) }
  }

  Dag { parents, depths }
}

// Searches visit nodes in ascending order of this key, and return them in that order too. It puts
// the deepest first, so a node comes after all that lie below it.
pub type Turn = (Int, Int)

pub fn Dag.turn(self, node: Id) -> Turn { (-@depths[node], node) }

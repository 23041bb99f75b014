// Finds a way up from one node to another, which a link back down would close into a cycle.

import ./dag { Dag, Id }

// The nodes on a shortest way up, starting with `lower` and ending just below `upper`. It's none if
// `upper` isn't an ancestor.
pub fn way_up(dag: Dag, lower: Id, upper: Id) -> List<Id>? {
  // A new node has depth 0, so without this, each link from one would climb to the top.
  if lower != upper and dag.links.children[upper].size() == 0 { return none }

  // Each node that's been reached, and the child that it was reached from.
  var came_from = Map.of_pairs([(lower, lower)]), done = 0
  while done < came_from.size {
    node = came_from.key_at(done)
    if node == upper { return retrace(came_from, lower, upper) }
    if dag.depths[node] > dag.depths[upper] {
      for parent in dag.links.parents[node] { _ = came_from.get_or_insert(parent, node) }
    }

    done += 1
  }

  none
}

fn retrace(came_from: Map<Id, Id>, lower: Id, upper: Id) -> List<Id> {
  var way = List<Id>(), node = upper
  while node != lower {
    node = came_from[node]
    way.push(node)
  }

  way.reversed()
}

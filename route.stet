// Finds a way up from one node to another, which a link back down would close into a cycle.

import ./budget { Budget }
import ./dag { Dag, Id, max_nodes }

// The nodes on a way up, from `lower` to `upper`. It's none if `upper` isn't an ancestor.
internal fn way_up(dag: Dag, lower: Id, upper: Id, edit budget: Budget) -> List<Id>? {
  proved require dag.has(lower) and dag.has(upper)
  claim if result is some(way) {
    is_way(dag, way, lower, upper)
  } else {
    not dag.reaches(lower, upper)
  }

  if lower == upper { return [lower] }
  if dag.depths[lower] <= dag.depths[upper] { return none }
  if dag.links.has(lower, upper) { return [lower, upper] }
  detour(dag, lower, upper, edit budget)
}

// A way up that passes through some third node. It makes no use of a direct link between the two.
internal fn detour(dag: Dag, lower: Id, upper: Id, edit budget: Budget) -> List<Id>? {
  proved require dag.has(lower) and dag.has(upper) and lower != upper
  claim if result is some(way) {
    is_way(dag, way, lower, upper) and way.size > 2
  } else {
    not has_detour(dag, lower, upper)
  }

  // A new node has depth 0, so without this, each link from one would climb to the top.
  if dag.links.children[upper].size() == 0 {
    prove every parent in dag.links.parents[lower] { not dag.reaches(parent, upper) } by {
      only_parents_are_reached(dag, parent, upper)
    }

    return none
  }

  // Each node that's been reached, and the child that it was reached from.
  var came_from = Map<Id, Id>(), done = 1
  came_from[lower] = lower
  reach_parents(dag, lower, lower, edit came_from, except: upper)
  while done < came_from.size {
    decreases max_nodes - done
    invariant 1 <= done <= came_from.size and leads_back(dag, came_from, lower)
    invariant came_from.position(lower) == 0 and came_from.get(upper) != lower
    invariant every parent in dag.links.parents[lower] { parent == upper or came_from.has(parent) }
    invariant every id: Id {
      if came_from.position(id) is some(at) and 0 < at < done {
        is_passed(dag, came_from, id, upper)
      }
    }

    node = came_from.key_at(done)
    if node == upper { return retrace(dag, came_from, lower, upper) }
    if dag.depths[node] > dag.depths[upper] { reach_parents(dag, node, lower, edit came_from) }
    done += 1
  }

  budget.spend(came_from.size)
  prove every parent in dag.links.parents[lower] {
    if parent != upper { not dag.reaches(parent, upper) }
  } by {
    passed_nodes_miss(dag, came_from, lower, parent, upper)
  }

  none
}

fn reach_parents(dag: Dag, node: Id, _lower: Id, edit came_from: Map<Id, Id>, except: Id? = none) {
  proved require leads_back(dag, came_from, _lower) and came_from.has(node)
  claim leads_back(dag, came_from, _lower) and extends(came_from, old came_from)
  claim every parent in dag.links.parents[node] { parent == except or came_from.has(parent) }
  claim every id: Id {
    came_from.get(id) == (old came_from).get(id) or id != except and came_from.get(id) == node
  }

  for parent in dag.links.parents[node] {
    invariant leads_back(dag, came_from, _lower) and extends(came_from, old came_from)

    if parent != except and not came_from.has(parent) { came_from[parent] = node }
  }
}

// `_dag` is only for the claims.
fn retrace(_dag: Dag, came_from: Map<Id, Id>, lower: Id, upper: Id) -> List<Id> {
  proved require leads_back(_dag, came_from, lower) and came_from.has(upper)
  claim is_way(_dag, result, lower, upper)
  claim if upper != lower and came_from[upper] != lower { result.size > 2 }

  var way: List<Id> = [upper], node = upper
  while node != lower {
    decreases (1 << 56) - _dag.depths[node]
    invariant came_from.has(node) and way.size > 0 and way[0] == upper and way[way.size - 1] == node
    invariant way.size == 1 or way[1] == came_from[upper]
    invariant _dag.has_all(way)
      and every at in 1..way.size { _dag.links.joins(way[at], way[at - 1]) }
    invariant every j in 0..way.size {
      every i in 0..j { _dag.depths[way[i]] < _dag.depths[way[j]] }
    }

    node = came_from[node]
    way.push(node)
  }

  way.reversed()
}

// Each node is a child of the next, and none is there twice.
internal spec fn is_way(dag: Dag, way: [Id], lower: Id, upper: Id) -> Bool {
  way.size > 0
    and way[0] == lower
    and way[way.size - 1] == upper
    and (every at in 1..way.size { dag.links.joins(way[at - 1], way[at]) })
    and way.all_distinct(node => node)
}

// Some third node lies above `lower` and below `upper`.
internal spec fn has_detour(dag: Dag, lower: Id, upper: Id) -> Bool {
  dag.has(lower)
    and any parent in dag.links.parents[lower] { parent != upper and dag.reaches(parent, upper) }
}

spec fn leads_back(dag: Dag, came_from: Map<Id, Id>, lower: Id) -> Bool {
  came_from.has(lower) and every node: Id {
    if came_from.get(node) is some(child) {
      dag.has(node) and (node == lower or came_from.has(child) and dag.links.joins(child, node))
    }
  }
}

spec fn extends(later: Map<Id, Id>, earlier: Map<Id, Id>) -> Bool {
  later.size >= earlier.size and every node: Id {
    if earlier.has(node) {
      later.position(node) == earlier.position(node)
    } else {
      (later.position(node) else earlier.size) >= earlier.size
    }
  }
}

// The node isn't `upper`, and any way from it to `upper` goes through another that's been reached.
spec fn is_passed(dag: Dag, came_from: Map<Id, Id>, node: Id, upper: Id) -> Bool {
  dag.has(node)
    and dag.has(upper)
    and node != upper
    and (dag.depths[node] <= dag.depths[upper]
      or every parent in dag.links.parents[node] { came_from.has(parent) })
}

proof fn passed_nodes_miss(dag: Dag, came_from: Map<Id, Id>, lower: Id, node: Id, upper: Id) {
  require came_from.has(node), dag.has(node), dag.has(lower), dag.depths[node] < dag.depths[lower]
  require every id: Id {
    if came_from.has(id) and id != lower { is_passed(dag, came_from, id, upper) }
  }

  decreases dag.depths[node]
  claim not dag.reaches(node, upper)

  prove every parent in dag.links.parents[node] {
    if came_from.has(parent) { not dag.reaches(parent, upper) }
  } by {
    passed_nodes_miss(dag, came_from, lower, parent, upper)
  }
}

internal proof fn only_parents_are_reached(dag: Dag, lower: Id, upper: Id) {
  require dag.has(lower), lower != upper, every child: Id { not dag.links.joins(child, upper) }
  decreases dag.depths[lower]
  claim not dag.reaches(lower, upper)

  prove every parent in dag.links.parents[lower] { not dag.reaches(parent, upper) } by {
    only_parents_are_reached(dag, parent, upper)
  }
}

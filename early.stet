// What it means for a climb to stop early, and why it does. None of this is compiled.
//
// A node is undecided for a side if it's one of that side's nodes, or a parent of one of that
// side's ancestors that not all the sides share. Only those keep a climb going. So take a depth
// that none of them lies above, which is called a floor. A climb makes no more visits than there
// are nodes near that floor or below it, however much of the hierarchy lies higher.

import ./dag { Dag, Id, reaching_is_transitive }
import ./frontier { Frontier, visits_and_waits_fit }
import ./marks { Marks }

// These visits are few enough for any floor of this side.
internal spec fn is_early_for(dag: Dag, sides: [List<Id>], side: Int, visits: Int) -> Bool {
  every floor: Int {
    if is_floor(dag, sides, side, floor) { visits <= nodes_near(dag, sides, floor).size }
  }
}

internal spec fn is_floor(dag: Dag, sides: [List<Id>], side: Int, floor: Int) -> Bool {
  every node in 0..dag.depths.size {
    if is_undecided(dag, sides, side, node) { dag.depths[node] >= floor }
  }
}

internal spec fn is_undecided(dag: Dag, sides: [List<Id>], side: Int, node: Int) -> Bool {
  is_on_side(sides, side, node)
    or dag.has(node) and any child in 0..dag.depths.size {
      dag.links.joins(Id(child), Id(node)) and is_unshared(dag, sides, side, child)
    }
}

internal spec fn is_on_side(sides: [List<Id>], side: Int, node: Int) -> Bool {
  0 <= side < sides.size and any member in sides[side] { member == node }
}

internal spec fn is_unshared(dag: Dag, sides: [List<Id>], side: Int, node: Int) -> Bool {
  0 <= side < sides.size and dag.any_reaches(sides[side], node) and not dag.is_shared(sides, node)
}

// The sides' own nodes, and the parents of those of their ancestors that aren't above the floor.
internal spec fn nodes_near(dag: Dag, sides: [List<Id>], floor: Int) -> [Int] {
  range_list(0, dag.depths.size).filter(node => is_near(dag, sides, floor, node))
}

spec fn is_near(dag: Dag, sides: [List<Id>], floor: Int, node: Int) -> Bool {
  is_given(sides, node)
    or dag.has(node) and any child in 0..dag.depths.size {
      dag.links.joins(Id(child), Id(node))
        and is_reached(dag, sides, child)
        and dag.depths[child] >= floor
    }
}

spec fn is_given(sides: [List<Id>], node: Int) -> Bool {
  any side in 0..sides.size { is_on_side(sides, side, node) }
}

spec fn is_reached(dag: Dag, sides: [List<Id>], node: Int) -> Bool {
  any side in 0..sides.size { dag.any_reaches(sides[side], node) }
}

// Each node that's waiting or visited is one of the sides' own, or a parent of a visited one.
internal spec fn grew_from(dag: Dag, sides: [List<Id>], frontier: Frontier) -> Bool {
  dag.is_in_order(frontier.visited)
    and (every node in frontier.visited {
      dag.has(node)
        and not frontier.is_ahead(dag, node)
        and is_reached(dag, sides, node)
        and has_source(dag, sides, frontier.visited, node)
    })
    and every node in 0..dag.depths.size {
      if frontier.is_waiting(node) { has_source(dag, sides, frontier.visited, node) }
    }
}

spec fn has_source(dag: Dag, sides: [List<Id>], visited: [Id], node: Int) -> Bool {
  is_given(sides, node)
    or dag.has(node) and any child in visited { dag.links.joins(child, Id(node)) }
}

// A node only waits with the side's mark, and without the other mark, if it's undecided.
internal spec fn marks_undecided(
  dag: Dag,
  sides: [List<Id>],
  frontier: Frontier,
  side: Int,
  other: Int,
) -> Bool {
  every node in 0..dag.depths.size {
    if frontier.holds(node, side) and not frontier.holds(node, other) {
      is_undecided(dag, sides, side, node)
    }
  }
}

// While an undecided node is waiting, a climb can afford to visit as many nodes as are waiting.
internal proof fn round_is_early(
  dag: Dag,
  sides: [List<Id>],
  frontier: Frontier,
  side: Int,
  other: Int,
) {
  require frontier.fits(dag), grew_from(dag, sides, frontier)
  require marks_undecided(dag, sides, frontier, side, other),
    frontier.holds_without(dag, side, other)
  claim is_early_for(dag, sides, side, frontier.visited.size + frontier.size())

  prove every floor: Int {
    if is_floor(dag, sides, side, floor) {
      frontier.visited.size + frontier.size() <= nodes_near(dag, sides, floor).size
    }
  } by {
    // The undecided node's turn is still to come, so no visit has been above the floor.
    prove every node in frontier.visited { dag.depths[node] >= floor }
    prove every node in 0..dag.depths.size {
      if has_source(dag, sides, frontier.visited, node) { nodes_near(dag, sides, floor).has(node) }
    }

    visits_and_waits_fit(dag, frontier, nodes_near(dag, sides, floor))
  }
}

internal proof fn visit_keeps_sources(
  dag: Dag,
  sides: [List<Id>],
  before: Frontier,
  popped: Frontier,
  after: Frontier,
  node: Id,
  passed: Marks,
) {
  require grew_from(dag, sides, before), before.dequeued(dag, node, popped)
  require popped.queued(dag, dag.links.parents[node], passed, after)
  claim grew_from(dag, sides, after)

  prove every child in before.visited {
    every side in 0..sides.size {
      every member in sides[side] {
        if dag.reaches(member, child) and dag.reaches(child, node) { dag.reaches(member, node) }
      }
    }
  } by {
    reaching_is_transitive(dag, member, child, node)
  }

  prove is_reached(dag, sides, node)
}

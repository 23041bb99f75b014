// The search for the ancestors that only one of two sides has.

import ./dag { Dag, Id }
import ./early { grew_from, is_early_for, marks_undecided, round_is_early, visit_keeps_sources }
import ./frontier { Frontier, marks_are_final, visit_keeps_track }
import ./marks

const left_side = 0
const right_side = 1

// The ancestors of a left node and of no right one, and then the other way round.
internal fn between(dag: Dag, left: [Id], right: [Id]) -> (List<Id>, List<Id>) {
  proved require dag.has_all(left) and dag.has_all(right)
  claim lists_only(dag, result.0, left, right) and lists_only(dag, result.1, right, left)
  claim is_early(dag, [left, right], Frontier.pop.calls.size)

  spec sides: List<List<Id>> = [left, right]
  var frontier = Frontier.new()
  frontier.add(dag, left, marks.only(left_side))
  frontier.add(dag, right, marks.only(right_side))

  // Once both sides have reached every waiting node, they share all that's above.
  var left_only = List<Id>(), right_only = List<Id>()
  while not frontier.agrees_on(dag, left_side, right_side) {
    decreases frontier.turns_left(dag)
    invariant frontier.tracks(dag, left_side, left) and frontier.tracks(dag, right_side, right)
    invariant lists_so_far(dag, frontier, left_only, left, right)

    // The right side's list is kept in the same way.
    invariant lists_so_far(dag, frontier, right_only, right, left)
    invariant is_on_schedule(dag, sides, frontier) and is_early(dag, sides, frontier.visited.size)
    invariant Frontier.pop.calls.size == frontier.visited.size

    waiting = frontier.size()
    spec visits_by_end = frontier.visited.size + waiting
    prove is_early(dag, sides, visits_by_end) by {
      if frontier.holds_without(dag, left_side, right_side) {
        round_is_early(dag, sides, frontier, left_side, right_side)
      } else {
        round_is_early(dag, sides, frontier, right_side, left_side)
      }
    }

    spec turns_left = frontier.turns_left(dag)
    for visits in 0..waiting {
      invariant frontier.fits(dag) and frontier.size() >= waiting - visits
      invariant frontier.turns_left(dag) <= turns_left - visits
      invariant frontier.tracks(dag, left_side, left) and frontier.tracks(dag, right_side, right)
      invariant lists_so_far(dag, frontier, left_only, left, right)
      invariant lists_so_far(dag, frontier, right_only, right, left)
      invariant is_on_schedule(dag, sides, frontier)
      invariant Frontier.pop.calls.size == frontier.visited.size == visits_by_end - waiting + visits

      spec before = frontier
      (node, held) = frontier.pop(dag)
      spec popped = frontier
      (is_left, is_right) = (marks.has(held, left_side), marks.has(held, right_side))
      if is_left and not is_right { left_only.push(node) }
      if is_right and not is_left { right_only.push(node) }
      frontier.add(dag, dag.links.parents[node], held)

      proof {
        marks_are_final(dag, before, popped, node, held, left_side, left)
        marks_are_final(dag, before, popped, node, held, right_side, right)
        visit_keeps_track(dag, before, popped, frontier, node, held, held, left_side, left, false)
        visit_keeps_track(dag, before, popped, frontier, node, held, held, right_side, right, false)
        visit_keeps_sources(dag, sides, before, popped, frontier, node, held)
      }
    }
  }

  (left_only, right_only)
}

// The list has, in order, just the ancestors of one side that the other lacks.
internal spec fn lists_only(dag: Dag, listed: [Id], side: [Id], other: [Id]) -> Bool {
  dag.has_all(listed) and dag.is_in_order(listed) and every node in 0..dag.depths.size {
    (any found in listed { found == node })
      == (dag.any_reaches(side, node) and not dag.any_reaches(other, node))
  }
}

// The same, among the nodes whose turns have passed.
spec fn lists_so_far(dag: Dag, frontier: Frontier, listed: [Id], side: [Id], other: [Id]) -> Bool {
  dag.has_all(listed) and dag.is_in_order(listed) and every node in 0..dag.depths.size {
    (any found in listed { found == node })
      == (not frontier.is_ahead(dag, node)
        and dag.any_reaches(side, node)
        and not dag.any_reaches(other, node))
  }
}

// This search can only stop once both sides allow it.
internal spec fn is_early(dag: Dag, sides: [List<Id>], visits: Int) -> Bool {
  is_early_for(dag, sides, left_side, visits) or is_early_for(dag, sides, right_side, visits)
}

// A node only keeps the search going if it's undecided.
spec fn is_on_schedule(dag: Dag, sides: [List<Id>], frontier: Frontier) -> Bool {
  grew_from(dag, sides, frontier)
    and marks_undecided(dag, sides, frontier, left_side, right_side)
    and marks_undecided(dag, sides, frontier, right_side, left_side)
}

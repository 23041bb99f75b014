// The search for the nearest shared ancestors.

import random
import ./dag { Dag, Id, reaching_is_transitive }
import ./early { grew_from, is_early_for, marks_undecided, round_is_early, visit_keeps_sources }
import ./frontier { Frontier, marks_are_final, visit_keeps_track }
import ./lacking
import ./marks { Marks }

// The last mark is for the nodes that lie above an answer, and the others are for sides.
const superseded = 63
const max_sides = superseded

// One side of each climb is for the answers so far.
const batch_size = max_sides - 1

// Thinning a query out costs about as much as eight climbs, so it doesn't pay for one this short.
const short_query = 8 * batch_size

// The most specific nodes that are ancestors of all these nodes.
internal fn of_nodes(dag: Dag, query: [Id]) -> List<Id> {
  require query.size > 0
  proved require dag.has_all(query)
  claim are_unrelated(dag, result) and stand_for(dag, result, query)

  if query.size <= short_query { return in_batches(dag, query) }
  in_batches(dag, thin_out(dag, query))
}

// A query with the same answers, which is usually far shorter. A node that lies below all of a
// sample's answers can't change them, and most nodes do.
fn thin_out(dag: Dag, query: [Id]) -> List<Id> {
  require query.size > 0
  proved require dag.has_all(query)
  claim result.size > 0 and dag.has_all(result) and share_alike(dag, result, query)

  // Evenly spaced nodes could all be on one branch. The seed only affects the time that this takes.
  var rng = random.new(0), sample = List<Id>(), rest = copy query
  while rest.size > short_query {
    decreases rest.size
    invariant (every node in sample { query.has(node) }) and every node in rest { query.has(node) }
    invariant every node in query { rest.has(node) or adds_nothing(dag, node, sample) }

    for _ in 0..batch_size { sample.push(rest[rng.below(rest.size)]) }

    answers = in_batches(dag, sample)

    // With so many answers, it would take more passes to check the nodes than to climb from them.
    if answers.size > rest.size { break }
    checked = rest.size
    rest = lacking.any_of(dag, answers, rest)
    prove every node in query {
      if dag.reaches_all(node, answers) { adds_nothing(dag, node, sample) }
    } by {
      below_answers_adds_nothing(dag, node, sample, answers)
    }

    // Where most nodes matter, another sample wouldn't help.
    if rest.size > checked / 2 { break }
  }

  sample + rest
}

fn in_batches(dag: Dag, query: [Id]) -> List<Id> {
  require query.size > 0
  proved require dag.has_all(query)
  claim are_unrelated(dag, result) and stand_for(dag, result, query)

  // Answers only move up as nodes are added, so starting from the deepest keeps the climbs short.
  nodes = query.sorted_by(node => dag.turn(node))

  // One climb has too few marks for a large query. The answers so far stand in for the nodes that
  // are done, since their ancestors are exactly the ones that those nodes share.
  var answers: List<Id> = [nodes[0]], done = 1
  while done < nodes.size {
    invariant 1 <= done <= nodes.size
      and are_unrelated(dag, answers)
      and stand_for(dag, answers, nodes[..done])

    batch = nodes[done..].first_items(batch_size)
    answers = with_batch(dag, answers, batch)
    done += batch.size
  }

  answers
}

// Narrows the answers so far to the nearest ancestors that a batch of nodes shares with them.
fn with_batch(dag: Dag, answers: [Id], batch: [Id]) -> List<Id> {
  require batch.size < max_sides
  proved require dag.has_all(answers) and dag.has_all(batch)
  claim are_unrelated(dag, result)
  claim every upper in 0..dag.depths.size {
    dag.any_reaches(result, upper)
      == (dag.any_reaches(answers, upper) and every node in batch { dag.reaches(node, upper) })
  }

  var sides: List<List<Id>> = [answers]
  for at, node in batch {
    invariant every upper in 0..dag.depths.size {
      dag.is_shared(sides, upper)
        == (dag.any_reaches(answers, upper)
          and every done in batch[..at] { dag.reaches(done, upper) })
    }

    sides.push([node])
  }

  of_sides(dag, sides)
}

// The nodes that don't lie above another of them. With one side, those are its nearest ancestors.
internal fn most_specific(dag: Dag, nodes: [Id]) -> List<Id> {
  proved require dag.has_all(nodes)
  claim are_unrelated(dag, result)
  claim every node: Id {
    result.has(node)
      == (nodes.has(node)
        and every other in nodes { other == node or not dag.reaches(other, node) })
  }

  kept = of_sides(dag, [nodes])

  // A kept node lies above a member, which lies above a kept node. So all three are one node.
  proof {
    prove every node in kept { dag.any_reaches(nodes, node) }
    prove every node in nodes { dag.any_reaches(kept, node) }
    prove every node in kept {
      every other in nodes {
        every below in kept {
          if dag.reaches(below, other) and dag.reaches(other, node) { other == node }
        }
      }
    } by {
      reaching_is_transitive(dag, below, other, node)
    }
  }

  kept
}

// The most specific nodes that are, for every side, an ancestor of one of its nodes.
fn of_sides(dag: Dag, sides: [List<Id>]) -> List<Id> {
  require 1 <= sides.size <= max_sides
  proved require every nodes in sides { dag.has_all(nodes) }
  claim are_unrelated(dag, result)
  claim every upper in 0..dag.depths.size {
    dag.any_reaches(result, upper) == dag.is_shared(sides, upper)
  }

  // It stops early, as soon as any one side allows.
  claim every side in 0..sides.size { is_early_for(dag, sides, side, Frontier.pop.calls.size) }

  var frontier = Frontier.new()
  for side, nodes in sides {
    invariant frontier.fits(dag) and frontier.latest == -1
    invariant every mark in 0..side { frontier.tracks(dag, mark, sides[mark]) }
    invariant every mark in side..64 { frontier.tracks(dag, mark, []) }
    invariant frontier.visited.size == 0 and is_on_schedule(dag, sides, frontier)
    invariant every node in 0..dag.depths.size { not frontier.holds(node, superseded) }

    frontier.add(dag, nodes, marks.only(side))
  }

  // Another answer needs every side's mark, from nodes that don't lie above an earlier answer.
  every_side = marks.all_before(sides.size)
  var answers = List<Id>()
  while marks.has_all(frontier.marks_apart_from(dag, superseded), every_side) {
    decreases frontier.turns_left(dag)
    invariant is_on_course(dag, sides, frontier, answers) and is_on_schedule(dag, sides, frontier)
    invariant Frontier.pop.calls.size == frontier.visited.size
    invariant every side in 0..sides.size { is_early_for(dag, sides, side, frontier.visited.size) }

    waiting = frontier.size()
    spec visits_by_end = frontier.visited.size + waiting
    prove every side in 0..sides.size { is_early_for(dag, sides, side, visits_by_end) } by {
      round_is_early(dag, sides, frontier, side, superseded)
    }

    spec turns_left = frontier.turns_left(dag)
    for visits in 0..waiting {
      invariant is_on_course(dag, sides, frontier, answers) and frontier.size() >= waiting - visits
      invariant frontier.turns_left(dag) <= turns_left - visits
      invariant is_on_schedule(dag, sides, frontier)
      invariant Frontier.pop.calls.size == frontier.visited.size == visits_by_end - waiting + visits

      visit(dag, proof_only(sides), every_side, edit frontier, edit answers)
    }
  }

  answers
}

// Visits the next node, which is an answer if every side has reached it and no answer lies below
// it.
fn visit(
  dag: Dag,
  sides: ProofOnly<List<List<Id>>>,
  every_side: Marks,
  edit frontier: Frontier,
  edit answers: List<Id>,
) {
  proved require 1 <= sides.size <= max_sides and frontier.size() > 0
  proved require every mark in 0..64 { has_bit(every_side, mark) == (mark < sides.size) }
  proved require is_on_course(dag, sides, frontier, answers)
  proved require is_on_schedule(dag, sides, frontier)
  claim is_on_course(dag, sides, frontier, answers)
  claim is_on_schedule(dag, sides, frontier)
  claim Frontier.pop.calls.size == 1 and frontier.visited.size == (old frontier).visited.size + 1
  claim frontier.size() >= (old frontier).size() - 1
  claim frontier.turns_left(dag) < (old frontier).turns_left(dag)

  (node, held) = frontier.pop(dag)
  spec popped = frontier
  is_answer = marks.has_all(held, every_side) and not marks.has(held, superseded)
  if is_answer { answers.push(node) }
  passed = if is_answer { held | marks.only(superseded) } else { held }
  frontier.add(dag, dag.links.parents[node], passed)

  proof {
    before = old frontier
    found = old answers

    // The node's marks tell the truth, so it's an answer exactly when it should be.
    prove every side in 0..sides.size {
      has_bit(held, side) == dag.any_reaches(sides[side], node)
    } by {
      marks_are_final(dag, before, popped, node, held, side, sides[side])
    }

    marks_are_final(dag, before, popped, node, held, 0, sides[0])
    marks_are_final(dag, before, popped, node, held, superseded, found)
    prove is_answer == (dag.is_shared(sides, node) and not dag.any_reaches(found, node))

    // Its parents take over its marks, and if it's an answer, all that's above it is superseded.
    prove every side in 0..sides.size { frontier.tracks(dag, side, sides[side]) } by {
      visit_keeps_track(dag, before, popped, frontier, node, held, passed, side, sides[side], false)
    }

    visit_keeps_track(
      dag, before, popped, frontier, node, held, passed, superseded, found, is_answer,
    )
    sharing_goes_up(dag, sides, node)
    prove dag.reaches(node, node)
    visit_keeps_sources(dag, sides, before, popped, frontier, node, passed)
  }
}

// The nodes are in order, and none is an ancestor of another.
internal spec fn are_unrelated(dag: Dag, nodes: [Id]) -> Bool {
  dag.has_all(nodes) and dag.is_in_order(nodes) and every lower in nodes {
    every upper in nodes { lower == upper or not dag.reaches(lower, upper) }
  }
}

// The answers' ancestors are just those that all the query's nodes share.
internal spec fn stand_for(dag: Dag, answers: [Id], query: [Id]) -> Bool {
  every upper in 0..dag.depths.size {
    dag.any_reaches(answers, upper) == every node in query { dag.reaches(node, upper) }
  }
}

// The two queries have the same shared ancestors.
spec fn share_alike(dag: Dag, first: [Id], second: [Id]) -> Bool {
  every upper in 0..dag.depths.size {
    (every node in first { dag.reaches(node, upper) })
      == every node in second { dag.reaches(node, upper) }
  }
}

// The node has every ancestor that the others share.
spec fn adds_nothing(dag: Dag, node: Id, others: [Id]) -> Bool {
  every upper in 0..dag.depths.size {
    if (every other in others { dag.reaches(other, upper) }) { dag.reaches(node, upper) }
  }
}

// What holds between visits. The answers so far account for every shared node that's been passed.
spec fn is_on_course(dag: Dag, sides: [List<Id>], frontier: Frontier, answers: [Id]) -> Bool {
  frontier.fits(dag)
    and (every side in 0..sides.size { frontier.tracks(dag, side, sides[side]) })
    and frontier.tracks(dag, superseded, answers)
    and are_unrelated(dag, answers)
    and (every answer in answers { not frontier.is_ahead(dag, answer) })
    and (every upper in 0..dag.depths.size {
      if dag.any_reaches(answers, upper) { dag.is_shared(sides, upper) }
    })
    and every upper in 0..dag.depths.size {
      if dag.is_shared(sides, upper) and not frontier.is_ahead(dag, upper) {
        dag.any_reaches(answers, upper)
      }
    }
}

// What else holds between visits. A node only keeps the search going if it's undecided.
spec fn is_on_schedule(dag: Dag, sides: [List<Id>], frontier: Frontier) -> Bool {
  grew_from(dag, sides, frontier)
    and every side in 0..sides.size { marks_undecided(dag, sides, frontier, side, superseded) }
}

proof fn sharing_goes_up(dag: Dag, sides: [List<Id>], node: Id) {
  claim every upper in 0..dag.depths.size {
    if dag.is_shared(sides, node) and dag.reaches(node, upper) { dag.is_shared(sides, upper) }
  }

  prove every upper in 0..dag.depths.size {
    every lower in 0..dag.depths.size {
      if dag.reaches(lower, node) and dag.reaches(node, upper) { dag.reaches(lower, upper) }
    }
  } by {
    reaching_is_transitive(dag, lower, node, upper)
  }
}

proof fn below_answers_adds_nothing(dag: Dag, node: Id, others: [Id], answers: [Id]) {
  require stand_for(dag, answers, others), dag.reaches_all(node, answers)
  claim adds_nothing(dag, node, others)

  prove every answer in answers {
    every upper in 0..dag.depths.size {
      if dag.reaches(answer, upper) { dag.reaches(node, upper) }
    }
  } by {
    reaching_is_transitive(dag, node, answer, upper)
  }
}

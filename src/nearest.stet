// The search for the nearest shared ancestors.

import ./dag { Dag, Id }
import ./frontier { Frontier }
import ./marks

// The last mark is for the nodes that lie above an answer, and the others are for sides.
const superseded = 63
const max_sides = superseded

// The most specific nodes that are ancestors of all these nodes.
pub fn of_nodes(dag: Dag, take nodes: List<Id>) -> List<Id> {
  require nodes.size > 0
  proved require dag.has_all(nodes)

  // Answers only move up as nodes are added, so starting from the deepest keeps the climbs short.
  nodes.sort_by(node => dag.turn(node))

  // One climb has too few marks for a large query. The answers so far stand in for the nodes that
  // are done, since their ancestors are exactly the ones that those nodes share.
  var answers: List<Id> = [nodes[0]]
  for start in 1..nodes.size by max_sides - 1 {
    invariant dag.has_all(answers)

    var sides: List<List<Id>> = [answers]
    for node in nodes[start..min(start + max_sides - 1, nodes.size)] { sides.push([node]) }
    answers = of_sides(dag, sides)
  }

  answers
}

// The nodes that don't lie above another of them. With one side, those are its nearest ancestors.
pub fn most_specific(dag: Dag, take nodes: List<Id>) -> List<Id> {
  proved require dag.has_all(nodes)

  of_sides(dag, [nodes])
}

// The most specific nodes that are, for every side, an ancestor of one of its nodes.
fn of_sides(dag: Dag, sides: [List<Id>]) -> List<Id> {
  require 1 <= sides.size <= max_sides
  proved require every nodes in sides { dag.has_all(nodes) }
  claim dag.has_all(result)

  var frontier = Frontier.new()
  for side, nodes in sides {
    invariant frontier.fits(dag) and frontier.latest == -1

    frontier.add(dag, nodes, marks.only(side))
  }

  // Another answer needs every side's mark, from nodes that don't lie above an earlier answer.
  every_side = marks.all_before(sides.size)
  var answers = List<Id>()
  while marks.has_all(frontier.marks_apart_from(dag, superseded), every_side) {
    invariant frontier.fits(dag) and dag.has_all(answers)

    waiting = frontier.size()
    for visits in 0..waiting {
      invariant frontier.fits(dag) and frontier.size() >= waiting - visits and dag.has_all(answers)

      (node, held) = frontier.pop(dag)
      is_answer = marks.has_all(held, every_side) and not marks.has(held, superseded)
      if is_answer { answers.push(node) }
      passed_up = if is_answer { held | marks.only(superseded) } else { held }
      frontier.add(dag, dag.parents[node], passed_up)
    }
  }

  answers
}

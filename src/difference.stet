// The search for the ancestors that only one of two sides has.

import ./dag { Dag, Id }
import ./frontier { Frontier }
import ./marks

const left_side = 0
const right_side = 1

// The ancestors of a left node and of no right one, and then the other way round.
pub fn between(dag: Dag, left: [Id], right: [Id]) -> (List<Id>, List<Id>) {
  proved require dag.has_all(left) and dag.has_all(right)

  var frontier = Frontier.new()
  frontier.add(dag, left, marks.only(left_side))
  frontier.add(dag, right, marks.only(right_side))

  // Once both sides have reached every waiting node, they share all that's above.
  var left_only = List<Id>(), right_only = List<Id>()
  while not frontier.agrees_on(dag, left_side, right_side) {
    invariant frontier.fits(dag)

    waiting = frontier.size()
    for visits in 0..waiting {
      invariant frontier.fits(dag) and frontier.size() >= waiting - visits

      (node, held) = frontier.pop(dag)
      (is_left, is_right) = (marks.has(held, left_side), marks.has(held, right_side))
      if is_left and not is_right { left_only.push(node) }
      if is_right and not is_left { right_only.push(node) }
      frontier.add(dag, dag.parents[node], held)
    }
  }

  (left_only, right_only)
}

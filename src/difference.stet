// The search for the ancestors that only one of two sides has.

import ./dag { Dag, Id }
import ./frontier { Frontier }
import ./marks

const left_side = 0
const right_side = 1

// The ancestors of a left node and of no right one, and then the other way round.
pub fn between(dag: Dag, left: [Id], right: [Id]) -> (List<Id>, List<Id>) {
  var frontier = Frontier.new()
  frontier.add(dag, left, marks.only(left_side))
  frontier.add(dag, right, marks.only(right_side))

  // Once both sides have reached every waiting node, they share all that's above.
  both_sides = marks.all_before(2)
  var left_only = List<Id>(), right_only = List<Id>()
  while frontier.marks_where(held => held != both_sides) != 0 {
    for _ in 0..frontier.size() {
      (node, held) = frontier.pop() else panic("a visit removes only one node")
      if held == marks.only(left_side) { left_only.push(node) }
      if held == marks.only(right_side) { right_only.push(node) }
      frontier.add(dag, dag.parents[node], held)
    }
  }

  (left_only, right_only)
}

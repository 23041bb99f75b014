// This file is only here for its proofs, and the package's users can't import it.

import ./ancestors { Hierarchy, ancestors_follow_links, order_never_matters }

// Two real queries of the same nodes get the same list, whatever their order and their repeats.
pub fn same_answers<Node: Key + Copy + Owned>(
  hierarchy: Hierarchy<Node>,
  first: [Node],
  second: [Node],
) -> Bool {
  proved require first.all(node => second.has(node)), second.all(node => first.has(node))
  claim succeeds == (first.size > 0 and hierarchy.has_all(first))
  claim if succeeds { result }

  answers = hierarchy.nearest(first)
  others = hierarchy.nearest(second)
  proof order_never_matters(hierarchy, first, second, answers, others)
  answers == others
}

// Generic code is proved for the types that it's used with, so these use the laws with two.
pub fn laws_for_text(hierarchy: Hierarchy<Text>, ancestor: Text, node: Text) -> Bool {
  proved require hierarchy.has(node)
  claim if succeeds { result }

  // This step is what has the law proved for Text.
  proof ancestors_follow_links(hierarchy, ancestor, node)
  same_answers(hierarchy, [ancestor, node], [node, ancestor])
}

pub fn laws_for_int(hierarchy: Hierarchy<Int>, ancestor: Int, node: Int) -> Bool {
  proved require hierarchy.has(node)
  claim if succeeds { result }

  // This step is what has the law proved for Int.
  proof ancestors_follow_links(hierarchy, ancestor, node)
  same_answers(hierarchy, [ancestor, node], [node, ancestor])
}

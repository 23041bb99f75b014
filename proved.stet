// This file is only here for its proofs, and the package's users can't import it.

import ./ancestors { Hierarchy, ancestors_follow_links, deeper_comes_first, order_never_matters }

// Two real queries of the same nodes get the same list, whatever their order and their repeats.
pub fn same_answers<Node: Key + Copy + Owned>(
  hierarchy: Hierarchy<Node>,
  first: [Node],
  second: [Node],
) -> Bool {
  proved require first.all(node => second.has(node)), second.all(node => first.has(node))
  claim succeeds == (first.size > 0 and hierarchy.has_all(first))
  claim if succeeds { result }

  answers = hierarchy.nearest(first)
  others = hierarchy.nearest(second)
  proof order_never_matters(hierarchy, first, second, answers, others)
  answers == others
}

// Generic code is only proved for the types that it's used with. README.md promises Text and Int,
// so these use every public call and law with both. A new one has to be added to `use_all`.
pub fn use_all_with_text(links: [(Text, Text)], first: Text, second: Text) {
  use_all(links, first, second)
}

pub fn use_all_with_int(links: [(Int, Int)], first: Int, second: Int) {
  use_all(links, first, second)
}

fn use_all<Node: Key + Copy + Owned>(links: [(Node, Node)], first: Node, second: Node) {
  hierarchy = Hierarchy<Node>.new(links, nodes: [first])
  _ = hierarchy.has(second)
  _ = hierarchy.depth(second)
  _ = hierarchy.most_specific([first, second])
  _ = hierarchy.one_sided([first], [second])
  _ = hierarchy.audit([(first, second)])
  _ = hierarchy.parents(first) + hierarchy.children(first) + hierarchy.nodes()
  _ = hierarchy.links()
  _ = hierarchy.preview([:link(first, second)], links)
  _ = same_answers(hierarchy, [first, second], [second, first])

  // These steps are what have the laws proved for the type.
  proof {
    ancestors_follow_links(hierarchy, second, first)
    if hierarchy.comes_before(first, second) { deeper_comes_first(hierarchy, first, second) }
  }
}

// Proofs that take a fact about ids to the same fact about nodes. Each is small, so that it's
// proved for each kind of node. None of this is compiled.

part of ancestors

// A search that starts from nodes never comes to a vacant id.
proof fn ancestors_are_nodes<Node: Key + Copy + Owned>(hierarchy: Hierarchy<Node>) {
  claim every lower in 0..hierarchy.dag.depths.size {
    every upper in 0..hierarchy.dag.depths.size {
      if hierarchy.names.is_used(lower) and hierarchy.dag.reaches(lower, upper) {
        hierarchy.names.is_used(upper)
          and hierarchy.names.id(hierarchy.names.node(Id(upper))) == upper
      }
    }
  } by {
    if lower != upper and not hierarchy.names.is_used(upper) {
      only_parents_are_reached(hierarchy.dag, Id(lower), Id(upper))
    }
  }
}

proof fn answers_cover_as_ids_do<Node: Key + Copy + Owned>(
  hierarchy: Hierarchy<Node>,
  ids: [Id],
  query: [Node],
  found: [Id],
  answers: [Node],
) {
  require hierarchy.are_ids(ids, query), query.size > 0
  require every id in found {
    hierarchy.names.is_used(id) and answers.has(hierarchy.names.node(id))
  }

  require every upper: Id {
    if (every id in ids { hierarchy.dag.reaches(id, upper) }) {
      hierarchy.dag.any_reaches(found, upper)
    }
  }

  claim every ancestor: Node {
    if hierarchy.is_shared(ancestor, query) { hierarchy.is_ancestor_of_any(ancestor, answers) }
  } by {
    if hierarchy.is_shared(ancestor, query) and hierarchy.names.id(ancestor) is some(upper) {
      prove every at in 0..ids.size { hierarchy.dag.reaches(ids[at], upper) } by {
        prove hierarchy.is_ancestor(ancestor, query[at])
      }

      if found.first_where(id => hierarchy.dag.reaches(id, upper)) is some(lower) {
        prove hierarchy.is_ancestor(ancestor, hierarchy.names.node(lower))
      }
    }
  }
}

proof fn ids_stand_for_side<Node: Key + Copy + Owned>(
  hierarchy: Hierarchy<Node>,
  ids: [Id],
  side: [Node],
) {
  require hierarchy.are_ids(ids, side)
  claim every id: Id {
    if hierarchy.dag.any_reaches(ids, id) { hierarchy.names.is_used(id) }
  }

  claim every node: Node {
    hierarchy.is_ancestor_of_any(node, side)
      == (hierarchy.names.id(node) is some(id) and hierarchy.dag.any_reaches(ids, id))
  }

  ancestors_are_nodes(hierarchy)
}

proof fn only_nodes_are_linked<Node: Key + Copy + Owned>(
  known: Names<Node>,
  links: [(Node, Node)],
  numbered: [(Int, Int)],
  built: Dag,
) {
  require are_numbered(known, links, numbered), dag.lists_links(built.links.parents, numbered)
  claim every child: Id {
    every parent: Id {
      if built.links.joins(child, parent) { known.is_used(child) and known.is_used(parent) }
    }
  } by {
    // Each link was given, so its ids are those of two nodes. Bytes as nodes need this said.
    if numbered.find((child, parent)) is some(at) {
      prove known.id(links[at].0) == child and known.id(links[at].1) == parent
    }
  }
}

proof fn given_links_are_kept<Node: Key + Copy + Owned>(
  hierarchy: Hierarchy<Node>,
  links: [(Node, Node)],
  numbered: [(Int, Int)],
) {
  require are_numbered(hierarchy.names, links, numbered)
  require dag.lists_links(hierarchy.dag.links.parents, numbered)
  claim every link in links { hierarchy.has_link(link.0, link.1) }
  claim every child: Node {
    every parent: Node {
      hierarchy.has_link(child, parent) == links.has((child, parent))
    }
  }
}

proof fn cycle_has_nodes<Node: Key + Copy + Owned>(
  known: Names<Node>,
  links: [(Node, Node)],
  numbered: [(Int, Int)],
  ids: [Id],
) {
  require are_numbered(known, links, numbered), dag.is_cycle_of(ids, numbered)
  claim every at in 0..ids.size { known.is_used(ids[at]) } by {
    next = if at + 1 < ids.size { ids[at + 1] } else { ids[0] }
    prove numbered.has((ids[at], next))
  }
}

proof fn cycle_keeps_its_links<Node: Key + Copy + Owned>(
  known: Names<Node>,
  links: [(Node, Node)],
  numbered: [(Int, Int)],
  ids: [Id],
  nodes: [Node],
) {
  require are_numbered(known, links, numbered), dag.is_cycle_of(ids, numbered)
  require nodes.size == ids.size, every at in 0..ids.size { known.id(nodes[at]) == ids[at] }
  claim is_cycle(nodes, links)

  prove every i in 0..ids.size {
    every j in 0..ids.size {
      if numbered.has((ids[i], ids[j])) { links.has((nodes[i], nodes[j])) }
    }
  } by {
    if numbered.find((ids[i], ids[j])) is some(at) {
      one_node_has_an_id(known, links[at].0, nodes[i])
      one_node_has_an_id(known, links[at].1, nodes[j])
      prove links[at] == (nodes[i], nodes[j])
    }
  }
}

proof fn one_node_has_an_id<Node: Key + Copy + Owned>(
  known: Names<Node>,
  first: Node,
  second: Node,
) {
  require known.id(first) is some(id) and known.id(second) == id
  claim first == second
}

// The rest are for edits.

proof fn closed_cycle_is_named<Node: Key + Copy + Owned>(
  hierarchy: Hierarchy<Node>,
  ids: [Id],
  nodes: [Node],
  child: Node,
  parent: Node,
) {
  require hierarchy.are_ids(ids, nodes)
  require hierarchy.names.id(child) is some(lower)
    and hierarchy.names.id(parent) is some(upper)
    and hierarchy.dag.closes_cycle(ids, lower, upper)

  claim hierarchy.closes_cycle(nodes, child, parent)

  prove nodes[0] == child
  prove every j in 0..nodes.size {
    every i in 0..j { nodes[i] != nodes[j] }
  } by {
    prove hierarchy.names.id(nodes[i]) != hierarchy.names.id(nodes[j])
  }

  prove every at in 2..nodes.size { hierarchy.has_link(nodes[at - 1], nodes[at]) }
}

proof fn merged_cycle_has_nodes<Node: Key + Copy + Owned>(
  hierarchy: Hierarchy<Node>,
  ids: [Id],
  duplicate: Id,
  kept: Id,
) {
  require hierarchy.names.is_used(kept), hierarchy.dag.merges_into_cycle(ids, duplicate, kept)
  claim every at in 0..ids.size { hierarchy.names.is_used(ids[at]) }
}

proof fn merged_cycle_is_named<Node: Key + Copy + Owned>(
  hierarchy: Hierarchy<Node>,
  ids: [Id],
  nodes: [Node],
  duplicate: Node,
  kept: Node,
) {
  require hierarchy.are_ids(ids, nodes)
  require hierarchy.names.id(duplicate) is some(duplicate_id)
    and hierarchy.names.id(kept) is some(kept_id)
    and duplicate_id != kept_id
    and hierarchy.dag.merges_into_cycle(ids, duplicate_id, kept_id)

  claim hierarchy.merges_into_cycle(nodes, duplicate, kept)

  prove nodes[0] == kept

  prove every at in 1..nodes.size {
    hierarchy.has_link_after(:merge(duplicate, kept), nodes[at - 1], nodes[at])
  }
}

proof fn merged_link_is_named<Node: Key + Copy + Owned>(
  hierarchy: Hierarchy<Node>,
  duplicate: Node,
  kept: Node,
  child: Node,
  parent: Node,
) {
  require hierarchy.has(duplicate), hierarchy.has(kept), duplicate != kept
  claim hierarchy.has_link_after(:merge(duplicate, kept), child, parent)
    == (hierarchy.names.id(duplicate) is some(duplicate_id)
      and hierarchy.names.id(kept) is some(kept_id)
      and hierarchy.names.id(child) is some(lower)
      and hierarchy.names.id(parent) is some(upper)
      and hierarchy.dag.links.joins_merged(duplicate_id, kept_id, lower, upper))
}

proof fn only_merged_nodes_are_linked<Node: Key + Copy + Owned>(
  before: Hierarchy<Node>,
  duplicate: Id,
  kept: Id,
  merged: Id,
  known: Names<Node>,
  built: Dag,
) {
  require before.has_merged_ids(duplicate, kept, merged, known, built)
  claim every child: Id {
    every parent: Id {
      if built.links.joins(child, parent) { known.is_used(child) and known.is_used(parent) }
    }
  }
}

proof fn merged_ids_merge_nodes<Node: Key + Copy + Owned>(
  before: Hierarchy<Node>,
  duplicate: Node,
  kept: Node,
  after: Hierarchy<Node>,
) {
  require before.names.id(duplicate) is some(duplicate_id)
    and before.names.id(kept) is some(kept_id)
    and after.names.id(kept) is some(merged)
    and before.has_merged_ids(duplicate_id, kept_id, merged, after.names, after.dag)

  claim before.becomes(:merge(duplicate, kept), after)

  prove every node: Node {
    node == kept
      or after.names.id(node) == if node == duplicate { none } else { before.names.id(node) }
  }

  prove every node: Node {
    after.has(node) == before.has_after(:merge(duplicate, kept), node)
  }

  prove every child: Node {
    every parent: Node {
      after.has_link(child, parent) == before.has_link_after(:merge(duplicate, kept), child, parent)
    }
  } by {
    merged_link_is_named(before, duplicate, kept, child, parent)
    prove after.has_link(child, parent)
        == before.has_link_after(:merge(duplicate, kept), child, parent) by {
      cases after.names.id(kept) == before.names.id(kept)
    }
  }

  prove every first: Node {
    every second: Node {
      after.met_before(first, second)
        == before.met_before_after(:merge(duplicate, kept), first, second)
    }
  }
}

// One of the two ids is left with the kept node, and with the links of both.
spec fn Hierarchy.has_merged_ids(
  self,
  duplicate: Id,
  kept: Id,
  merged: Id,
  known: Names<Node>,
  built: Dag,
) -> Bool {
  duplicate != kept
    and @names.merges(duplicate, kept, merged, known)
    and (merged == kept and built.links.are_merged(@dag.links, duplicate, kept)
      or merged == duplicate and built.links.are_merged(@dag.links, kept, duplicate))
}

// Laws about several real calls, such as a preview and then its change. A new one has to be added
// to `use_all`, in node_kinds.stet. This is only here for its proofs, and users can't import it.

part node_kinds

import uuid { Uuid }
import ./ancestors {
  Edit, Hierarchy, Shift, ancestors_follow_links, deeper_comes_first, edits_have_one_outcome,
  first_mention, likes_agree, likes_shift_alike, merge_keeps_ancestry, one_order,
  order_never_matters, own_links_have_no_cycle, removal_keeps_ancestry,
}

// Two real queries of the same nodes get the same list, whatever their order and their repeats.
pub fn same_answers<Node: Key + Copy + Owned>(
  hierarchy: Hierarchy<Node>,
  first: [Node],
  second: [Node],
) -> Bool {
  proved require first.all(node => second.has(node)), second.all(node => first.has(node))
  claim succeeds == (first.size > 0 and hierarchy.has_all(first))
  claim if succeeds { result }

  answers = hierarchy.nearest(first)
  others = hierarchy.nearest(second)
  proof order_never_matters(hierarchy, first, second, answers, others)
  answers == others
}

// A real removal never changes whether one remaining node is an ancestor of another.
pub fn remove_one<Node: Key + Copy + Owned>(edit hierarchy: Hierarchy<Node>, removed: Node) {
  claim succeeds == (old hierarchy).has(removed)
  claim every ancestor: Node {
    every node: Node {
      if succeeds and ancestor != removed and node != removed {
        hierarchy.is_ancestor(ancestor, node) == (old hierarchy).is_ancestor(ancestor, node)
      }
    }
  }

  hierarchy.change([:remove(removed)])
  prove (old hierarchy).becomes(:remove(removed), hierarchy)
  prove every ancestor: Node {
    every node: Node {
      if ancestor != removed and node != removed {
        hierarchy.is_ancestor(ancestor, node) == (old hierarchy).is_ancestor(ancestor, node)
      }
    }
  } by {
    removal_keeps_ancestry(old hierarchy, removed, hierarchy, ancestor, node)
  }
}

// A real merge loses nothing: what lay above or below either node then lies so to the kept one.
pub fn merge_two<Node: Key + Copy + Owned>(
  edit hierarchy: Hierarchy<Node>,
  duplicate: Node,
  kept: Node,
) {
  claim every other: Node {
    if succeeds and other != duplicate {
      (if (old hierarchy).is_ancestor(other, duplicate)
          or (old hierarchy).is_ancestor(other, kept) {
        hierarchy.is_ancestor(other, kept)
      })
        and if (old hierarchy).is_ancestor(duplicate, other)
            or (old hierarchy).is_ancestor(kept, other) {
              hierarchy.is_ancestor(kept, other)
            }
    }
  }

  hierarchy.change([:merge(duplicate, kept)])
  prove every ancestor: Node {
    every node: Node {
      if (old hierarchy).is_ancestor(ancestor, node) {
        hierarchy.is_ancestor(
          if ancestor == duplicate { kept } else { ancestor },
          if node == duplicate { kept } else { node },
        )
      }
    }
  } by {
    merge_keeps_ancestry(old hierarchy, duplicate, kept, hierarchy, ancestor, node)
  }
}

// A real preview shows just the answers that the real change then gives.
pub fn preview_and_change<Node: Key + Copy + Owned>(
  edit hierarchy: Hierarchy<Node>,
  edits: [Edit<Node>],
  pairs: [(Node, Node)],
) -> List<Shift<Node>> {
  claim if succeeds { (old hierarchy).are_shifts(hierarchy, result, pairs) }

  spec before = hierarchy
  shifts = hierarchy.preview(edits, pairs)
  hierarchy.change(edits)
  prove every previewed: Hierarchy<Node> {
    if before.leads_to(edits, previewed) and before.are_shifts(previewed, shifts, pairs) {
      before.are_shifts(hierarchy, shifts, pairs)
    }
  } by {
    // The hierarchy that was previewed is like the one that's made.
    edits_have_one_outcome(before, edits, previewed, hierarchy)
    likes_shift_alike(before, previewed, hierarchy, shifts, pairs)
  }

  shifts
}

// Building from what's read back always works, and gives the same nodes, order and links.
pub fn rebuilt<Node: Key + Copy + Owned>(hierarchy: Hierarchy<Node>) -> Hierarchy<Node> {
  claim succeeds and result.is_like(hierarchy)

  (links, nodes) = (hierarchy.links(), hierarchy.nodes())
  proof own_links_have_no_cycle(hierarchy, links)
  fresh = Hierarchy<Node>.new(links, nodes)
  prove every node: Node { fresh.has(node) == hierarchy.has(node) }
  prove every node: Node {
    if hierarchy.has(node) {
      nodes.find(node) is some(at) and first_mention(node, links, nodes) == at
    }
  }

  prove every first: Node {
    every second: Node {
      if fresh.met_before(first, second) { hierarchy.met_before(first, second) }
    }
  }

  fresh
}

// Two such hierarchies give the same answers to real queries about a node. So does one hierarchy
// before and after a refused change.
pub fn node_alike<Node: Key + Copy + Owned>(
  first: Hierarchy<Node>,
  second: Hierarchy<Node>,
  node: Node,
) -> Bool {
  proved require first.is_like(second) and first.has(node)
  claim succeeds and result

  proof likes_agree(first, second)
  (parents, other_parents) = (first.parents(node), second.parents(node))
  (children, other_children) = (first.children(node), second.children(node))
  proof one_order(first, second, parents, other_parents)
  proof one_order(first, second, children, other_children)
  first.depth(node) == second.depth(node)
    and parents == other_parents
    and children == other_children
}

// The same goes for `most_specific` and `one_sided`.
pub fn sets_alike<Node: Key + Copy + Owned>(
  first: Hierarchy<Node>,
  second: Hierarchy<Node>,
  left: [Node],
  right: [Node],
) -> Bool {
  proved require first.is_like(second) and first.has_all(left) and first.has_all(right)
  claim succeeds and result

  proof likes_agree(first, second)
  (kept, other_kept) = (first.most_specific(left), second.most_specific(left))
  (sides, other_sides) = (first.one_sided(left, right), second.one_sided(left, right))
  proof one_order(first, second, kept, other_kept)
  proof one_order(first, second, sides.left, other_sides.left)
  proof one_order(first, second, sides.right, other_sides.right)
  kept == other_kept and sides == other_sides
}

// And for `nearest`.
pub fn nearest_alike<Node: Key + Copy + Owned>(
  first: Hierarchy<Node>,
  second: Hierarchy<Node>,
  query: [Node],
) -> Bool {
  proved require first.is_like(second) and query.size > 0 and first.has_all(query)
  claim succeeds and result

  proof likes_agree(first, second)
  (answers, others) = (first.nearest(query), second.nearest(query))
  proof order_never_matters(first, query, query, answers, others)
  answers == others
}

// And for `audit`.
pub fn audit_alike<Node: Key + Copy + Owned>(
  first: Hierarchy<Node>,
  second: Hierarchy<Node>,
  pairs: [(Node, Node)],
) -> Bool {
  proved require first.is_like(second) and every pair in pairs { first.has_all([pair.0, pair.1]) }
  claim succeeds and result

  proof likes_agree(first, second)
  (audit, other) = (first.audit(pairs), second.audit(pairs))
  prove every pair in pairs {
    first.are_related(pair) == second.are_related(pair)
      and first.is_ambiguous(pair) == second.is_ambiguous(pair)
  }

  prove audit.ambiguous.map(found => found.pair) == other.ambiguous.map(found => found.pair)
  prove every at, found in audit.ambiguous { found.nearest == other.ambiguous[at].nearest } by {
    query = [found.pair.0, found.pair.1]
    prove other.ambiguous[at].pair == found.pair
    order_never_matters(first, query, query, found.nearest, other.ambiguous[at].nearest)
  }

  audit == other
}

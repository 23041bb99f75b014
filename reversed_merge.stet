// If a duplicate has far more links than the kept node, it's quicker to move the kept node's links
// to it, and give the kept node its id. But a refusal names the first cycle that it finds by the
// order of each node's parents, so those must then be put as a plain merge would have left them.

import ./dag { Id }
import ./links { Links }

// The nodes whose parents need sorting afterward, each with its order. It's none if a plain merge
// would be about as quick.
internal fn plan_reversed_merge(links: Links, duplicate: Id, kept: Id) -> List<(Id, List<Id>)>? {
  proved require duplicate < links.parents.size and kept < links.parents.size
  claim if result is some(orders) {
    every order in orders { order.0 < links.parents.size }
  }

  // Sorting a link costs a few times what moving one does.
  var most_to_sort = links.children[duplicate].size() / 4 - links.parents[duplicate].size
  if links.children[kept].size() >= most_to_sort { return none }

  // A plain merge puts the kept node last, so a child that has the duplicate there is in order.
  misplaced =
    links.children[duplicate].list().filter(child => links.parents[child].last() != duplicate)
  unsorted = (misplaced + links.children[kept].list() + [kept]).filter(node => node != duplicate)
  for node in unsorted {
    most_to_sort -= links.parents[node].size
    if most_to_sort < 0 { return none }
  }

  unsorted.map(node => order_after(links, duplicate, kept, node))
}

// The node and the parents that a plain merge would give it, with the duplicate's id for the kept
// node's.
fn order_after(links: Links, duplicate: Id, kept: Id, node: Id) -> (Id, List<Id>) {
  proved require duplicate < links.parents.size and node < links.parents.size
  claim result.0 < links.parents.size

  if node == kept {
    return (duplicate, links.parents[kept] + links.parents[duplicate])
  }

  parents = links.parents[node].filter(parent => parent != duplicate) + [kept]
  (node, parents.map(parent => if parent == kept { duplicate } else { parent }))
}

// Brings depths up to date after some nodes' parents have changed. It only goes down as far as
// depths change.

import sorted { SortedMap }
import ./dag { Id }
import ./depths { depth_below }
import ./links { Links }

// The stale nodes are those whose depths may no longer fit their parents'. `saved` gets each depth
// that's overwritten, unless it already has one for that node.
pub fn settle(links: Links, stale: [Id], edit depths: List<Size>, edit saved: Map<Id, Size>) {
  // Going by the old depths puts each node after its parents, so none is visited twice.
  var waiting = SortedMap<(Size, Id), ()>.new()
  for node in stale { _ = waiting.put((depths[node], node), ()) }

  while waiting.pop_first() is some(entry) {
    node = entry.key.1
    depth = depth_below(links.parents[node], depths)
    if depth == depths[node] { continue }

    _ = saved.get_or_insert(node, depths[node])
    depths[node] = depth
    for child in links.children[node].list() { _ = waiting.put((depths[child], child), ()) }
  }
}

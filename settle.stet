// Brings depths up to date after some nodes' parents have changed. It only goes down as far as
// depths change.

import sorted { SortedMap }
import ./budget { Budget }
import ./dag { Id, max_nodes }
import ./depths { depth_below, is_depth }
import ./links { Links }

// The nodes to visit, by their old depths. That puts each after its parents, so none comes twice.
type Queue = SortedMap<(Size, Id), ()>

// The stale nodes are those whose depths may no longer fit their parents'. `saved` gets each depth
// that's overwritten, unless it already has one for that node.
//
// `movable` is only for the proof. It marks the nodes that may be visited, among which the old
// depths still have to put each node after its parents.
internal fn settle(
  links: Links,
  stale: [Id],
  movable: ProofOnly<List<Bool>>,
  edit depths: List<Size>,
  edit saved: Map<Id, Size>,
  edit budget: Budget,
) {
  proved require are_ranked(links, movable, depths)
  proved require every node in stale { node < depths.size and movable[node] }
  proved require every node: Id {
    node >= depths.size or stale.has(node) or is_depth(depths[node], links.parents[node], depths)
  }

  claim depths.size == old depths.size
  claim every node in 0..depths.size { is_depth(depths[node], links.parents[node], depths) }
  claim keeps_first(old saved, old depths, saved, depths)
  claim terminates
  claim never panics

  spec start = depths
  spec var latest: (Int, Int) = (-1, -1)
  var waiting = Queue.new()
  enqueue(edit waiting, stale, depths, proof_only(start))
  while waiting.pop_first() is some(entry) {
    decreases (max_nodes - latest.0, max_nodes - latest.1)
    invariant depths.size == start.size and holds_nodes(waiting, start)
    invariant every queued in waiting.entries() {
      movable[queued.key.1]
        and (queued.key.0 > latest.0 or queued.key.0 == latest.0 and queued.key.1 > latest.1)
    }

    invariant every id in 0..start.size {
      depths[id] == start[id]
        or movable[id] and start[id] <= latest.0 and depths[id] <= start[id] + max_nodes
    }

    // Only a waiting node can have the wrong depth, so all are right once none is left.
    invariant every id in 0..start.size {
      is_waiting(waiting, id) or is_depth(depths[id], links.parents[id], depths)
    }

    budget.spend(1)
    node = entry.key.1
    spec latest = (Int(entry.key.0), Int(node))
    depth = depth_below(links.parents[node], depths)
    if depth == depths[node] { continue }

    _ = saved.get_or_insert(node, depths[node])
    depths[node] = depth
    prove every child: Id {
      if links.children[node].has(child) { movable[child] and start[child] > start[node] }
    }

    prove every queued in waiting.entries() {
      queued.key.0 > latest.0 or queued.key.0 == latest.0 and queued.key.1 > latest.1
    }

    spec popped = waiting
    enqueue(edit waiting, links.children[node].list(), depths, proof_only(start))
    prove every queued in waiting.entries() {
      is_waiting(waiting, queued.key.1)
        and (is_waiting(popped, queued.key.1) or links.children[node].has(queued.key.1))
    }
  }
}

fn enqueue(edit waiting: Queue, nodes: [Id], depths: [Size], start: ProofOnly<List<Size>>) {
  proved require holds_nodes(waiting, start) and depths.size == start.size <= max_nodes
  proved require every node in nodes { node < depths.size and depths[node] == start[node] }
  claim is_queued(old waiting, waiting, nodes, start)
  claim never panics

  for node in nodes {
    proof no_node_waits_twice(waiting, start)
    enqueue_one(edit waiting, depths[node], node)
  }
}

fn enqueue_one(edit waiting: Queue, depth: Size, node: Id) {
  require waiting.size <= max_nodes  // So the map has room.

  _ = waiting.put((depth, node), ())
}

// Whatever lies below a movable node is movable too, and is deeper by the old depths.
internal spec fn are_ranked(links: Links, movable: [Bool], depths: [Size]) -> Bool {
  movable.size == depths.size == links.parents.size and every child in 0..depths.size {
    depths[child] < max_nodes and every parent in links.parents[child] {
      parent < depths.size
        and (not movable[parent] or movable[child] and depths[parent] < depths[child])
    }
  }
}

// Putting the saved depths back would give the same depths now as it would have before.
internal spec fn keeps_first(
  saved_before: Map<Id, Size>,
  before: [Size],
  saved: Map<Id, Size>,
  depths: [Size],
) -> Bool {
  before.size == depths.size and every node: Id {
    if node < depths.size {
      (saved.get(node) else depths[node]) == (saved_before.get(node) else before[node])
    } else {
      saved.has(node) == saved_before.has(node)
    }
  }
}

spec fn holds_nodes(waiting: Queue, start: [Size]) -> Bool {
  waiting.is_valid() and every entry in waiting.entries() {
    entry.key.1 < start.size and entry.key.0 == start[entry.key.1]
  }
}

spec fn is_waiting(waiting: Queue, node: Int) -> Bool {
  any entry in waiting.entries() { entry.key.1 == node }
}

spec fn is_queued(before: Queue, after: Queue, nodes: [Id], start: [Size]) -> Bool {
  holds_nodes(after, start) and every node: Id {
    is_waiting(after, node) == (is_waiting(before, node) or nodes.has(node))
  }
}

proof fn no_node_waits_twice(waiting: Queue, start: [Size]) {
  require holds_nodes(waiting, start)
  claim waiting.size <= start.size

  pigeonhole_in_range(waiting.entries(), entry => Int(entry.key.1), 0, start.size)
}

// Works out each node's depth, or finds a cycle. Stet's graph library has a search like this one,
// but it claims nothing about when it fails, so it couldn't show that good links are accepted.

import ./dag { Id }

// Each node is a child of the next, and the last of the first.
internal data Cycle { nodes: List<Id> }

// An open node is waiting for its parents' depths, and holds its position on the path.
type Progress = unseen | open(Size) | done

// A node on the path, and how many of its parents are known to be done.
data Step { node: Id, checked: Size = 0 }

// A depth is the longest way up to a root. By the shortest, a parent could be deeper than its
// child, and a search that goes by depth would come to it too soon.
internal fn find_depths(parents: [List<Id>]) -> List<Size> fails Cycle {
  proved require are_nodes(parents)
  claim if fails Cycle(cycle) { is_cycle(cycle.nodes, parents) }
  claim if succeeds {
    result.size == parents.size
      and every node in 0..parents.size { is_depth(result[node], parents[node], result) }
  }

  var progress = List.filled(parents.size, Progress.unseen)
  var depths = List.filled(parents.size, Size(0))
  for start in 0..parents.size {
    // Between climbs, no node is open.
    invariant are_depths_so_far(parents, progress, depths) and is_path([], parents, progress)
    invariant every node in 0..start { progress[node] is :done }

    if progress[start] is :unseen { climb_from(start, parents, edit progress, edit depths) }
  }

  depths
}

// Climbs depth first, and gives a node its depth once all of its parents have theirs.
fn climb_from(
  start: Id,
  parents: [List<Id>],
  edit progress: List<Progress>,
  edit depths: List<Size>,
) fails Cycle {
  proved require are_nodes(parents) and are_depths_so_far(parents, progress, depths)
  proved require is_path([], parents, progress) and start < parents.size
  proved require progress[start] is :unseen
  claim if fails Cycle(cycle) { is_cycle(cycle.nodes, parents) }
  claim if succeeds {
    are_depths_so_far(parents, progress, depths) and is_path([], parents, progress)
  }

  claim if succeeds {
    every node in 0..parents.size {
      if node == start or (old progress)[node] is :done { progress[node] is :done }
    }
  }

  var path: List<Step> = [Step { node: start }]
  progress[start] = :open(0)
  while not path.is_empty() {
    // Each pass opens a node, finishes one, or checks one more parent of the node on top.
    decreases (
      progress.count(state => state is :unseen),
      path.size,
      if path.last() is some(step) { parents[step.node].size - step.checked } else { 0 },
    )

    invariant are_depths_so_far(parents, progress, depths) and is_path(path, parents, progress)
    invariant progress[start] is not :unseen

    top = path.size - 1
    Step { node, checked } = path[top]
    if checked == parents[node].size {
      depths[node] = depth_below(parents[node], depths)
      progress[node] = :done
      path.truncate(top)
      continue
    }

    parent = parents[node][checked]
    match progress[parent] {
      :done => path[top].checked += 1
      :open(at) => fail Cycle { nodes: path[at..].map(step => step.node) }
      :unseen => {
        progress[parent] = :open(path.size)
        path.push(Step { node: parent })
      }
    }
  }
}

internal fn depth_below(parents: [Id], depths: [Size]) -> Size {
  proved require every parent in parents { parent < depths.size and depths[parent] < 1 << 56 }
  claim is_depth(result, parents, depths)

  var depth: Size = 0
  for parent in parents { depth = max(depth, depths[parent] + 1) }

  depth
}

// The depth is one more than the deepest parent's, or 0 if there are none.
internal spec fn is_depth(depth: Int, parents: [Id], depths: [Size]) -> Bool {
  (every parent in parents { parent < depths.size and depths[parent] < depth })
    and (depth == 0 or any parent in parents { depths[parent] + 1 == depth })
}

// Each node is a child of the next, and the last of the first. None is there twice.
internal spec fn is_cycle(nodes: [Id], parents: [List<Id>]) -> Bool {
  nodes.size > 0
    and (every node in nodes { node < parents.size })
    and (every at in 1..nodes.size { parents[nodes[at - 1]].has(nodes[at]) })
    and parents[nodes[nodes.size - 1]].has(nodes[0])
    and nodes.all_distinct(node => node)
}

internal spec fn are_nodes(parents: [List<Id>]) -> Bool {
  every node in 0..parents.size {
    every parent in parents[node] { parent < parents.size }
  }
}

// A node that's done has the right depth, and its parents are done too. So no depth can overflow.
spec fn are_depths_so_far(parents: [List<Id>], progress: [Progress], depths: [Size]) -> Bool {
  progress.size == parents.size and depths.size == parents.size and every node in 0..parents.size {
    if progress[node] is :done {
      is_depth(depths[node], parents[node], depths)
        and depths[node] < progress.count(state => state is :done)
        and every parent in parents[node] { progress[parent] is :done }
    }
  }
}

// The path holds just the open nodes, and each is a child of the next.
spec fn is_path(path: [Step], parents: [List<Id>], progress: [Progress]) -> Bool {
  progress.size == parents.size
    and (every at, step in path {
      step.node < parents.size
        and progress[step.node] is :open(position)
        and position == at
        and step.checked <= parents[step.node].size
        and every i in 0..step.checked {
          parents[step.node][i] < parents.size and progress[parents[step.node][i]] is :done
        }
    })
    and (every at in 1..path.size { parents[path[at - 1].node].has(path[at].node) })
    and every node in 0..parents.size {
      if progress[node] is :open(at) { at < path.size and path[at].node == node }
    }
}

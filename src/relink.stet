// Edits to the graph, and the backup that undoes them.

part of dag

// The parents and the depths that nodes had, from before a change first overwrote them. So it's as
// large as the change, and not as the graph.
pub type Backup { parents: Map<Id, List<Id>>, depths: Map<Id, Size> }

pub fn Backup.new() -> Backup { Backup { parents: Map(), depths: Map() } }

// Adds a node that has no links. Its id is the next one.
pub fn Dag.grow(edit self) {
  @links.grow()
  @depths.push(0)
}

// Does nothing if the link is there already, or if it fails.
pub fn Dag.link(edit self, child: Id, parent: Id, edit backup: Backup) fails Cycle {
  if @links.has(child, parent) { return }
  if way_up(self, parent, child) is some(way) { fail Cycle { nodes: [child] + way } }

  backup.keep_parents(@links, child)
  @links.add(child, parent)
  if @depths[parent] >= @depths[child] { settle(@links, [child], edit @depths, edit backup.depths) }
}

pub fn Dag.unlink(edit self, child: Id, parent: Id, edit backup: Backup) {
  backup.keep_parents(@links, child)
  @links.drop(child, parent)
  settle(@links, [child], edit @depths, edit backup.depths)
}

// Links each of the node's children to each of its parents, and leaves it with no links.
pub fn Dag.bypass(edit self, node: Id, edit backup: Backup) {
  relinked = @links.children[node].list() + [node]
  for child in relinked { backup.keep_parents(@links, child) }

  @links.bypass(node)
  settle(@links, relinked, edit @depths, edit backup.depths)
}

// Undoes all the edits that were given this backup. Nodes that were added stay, with no links.
pub fn Dag.restore(edit self, backup: Backup) {
  for node, parents in backup.parents { @links.set_parents(node, parents) }

  for node, depth in backup.depths { @depths[node] = depth }
}

fn Backup.keep_parents(edit self, links: Links, node: Id) {
  if not @parents.has(node) { @parents[node] = links.parents[node] }
}

// Which id each node has, and the order in which the nodes were first met. The two differ, since a
// removed node's id is given to a later one. That keeps a much edited hierarchy from growing.

import ./dag { Id, max_nodes }

pub type Names<Node: Key + Copy + Owned> {
  ids: Map<Node, Id>,
  holders: List<Holder<Node>?>,
  vacant: Set<Id>,
  next_rank: Int,
}
  claim @holders.size <= max_nodes and @ids.size + @vacant.size == @holders.size
  claim every id: Id {
    @vacant.has(id) == (id < @holders.size and @holders[id] is none)
  }
  // Each node holds one id, and each id leads back to its node.
  claim every node: Node {
    if @ids.get(node) is some(id) {
      @is_used(id) and @holders[id] is some(held) and held.node == node
    }
  }
  claim every id, holder in @holders {
    if holder is some(held) { @ids.get(held.node) == id and held.rank < @next_rank }
  }

// The node that has an id. One that was met later has a higher rank.
data Holder<Node: Owned> { node: Node, rank: Int }

// Who held each id before a change first gave it out or took it back.
pub type Backup<Node: Key + Copy + Owned> { holders: Map<Id, Holder<Node>?> }

pub fn Backup.new() -> Backup<Node> { Backup { holders: Map() } }

pub fn Names.new() -> Names<Node> {
  Names { ids: Map(), holders: [], vacant: Set(), next_rank: 0 }
}

// Every id is less than this.
pub fn Names.id_count(self) -> Size { @holders.size }

pub fn Names.id(self, node: Node) -> Id? { @ids.get(node) }

pub fn Names.node(self, id: Id) -> read Node {
  proved require @is_used(id)

  @holder(id).node
}

pub fn Names.rank(self, id: Id) -> Int {
  proved require @is_used(id)

  @holder(id).rank
}

// The ids that are in use, in the order that their nodes were first met.
pub fn Names.in_order(self) -> List<Id> { @ids.values().sorted_by(id => @rank(id)) }

// Returns the node's id. If the node is new, it's added after all the others.
pub fn Names.meet(edit self, node: Node) -> Id {
  if @id(node) is some(id) { return id }
  id = if @vacant.is_empty() { @holders.size } else { @vacant.key_at(@vacant.size - 1) }
  @occupy(id, Holder { node, rank: @next_rank })
  @next_rank += 1
  id
}

// The same as `meet`, but it can be undone.
pub fn Names.add(edit self, node: Node, edit backup: Backup<Node>) -> Id {
  if @id(node) is some(id) { return id }
  id = @meet(node)
  _ = backup.holders.get_or_insert(id, none)
  id
}

pub fn Names.remove(edit self, id: Id, edit backup: Backup<Node>) {
  _ = backup.holders.get_or_insert(id, @holders[id])
  @vacate(id)
}

// Undoes all the edits that were given this backup. Ids that they made stay, but are vacant.
pub fn Names.restore(edit self, backup: Backup<Node>) {
  // A node may have moved to another id, so all of them leave before any comes back.
  for id, _ in backup.holders { @vacate(id) }

  for id, holder in backup.holders {
    if holder is some(held) { @occupy(id, held) }
  }
}

// The id is a vacant one, or the next.
fn Names.occupy(edit self, id: Id, take holder: Holder<Node>) {
  @ids[holder.node] = id
  if @vacant.swap_remove(id) { @holders[id] = holder } else { @holders.push(holder) }
}

fn Names.vacate(edit self, id: Id) {
  held = @holders[id].take() else return
  @ids.swap_remove(held.node)
  @vacant.add(id)
}

fn Names.holder(self, id: Id) -> read Holder<Node> {
  proved require @is_used(id)

  @holders[id] else panic("only the ids of nodes are looked up")
}

pub spec fn Names.is_used(self, id: Int) -> Bool {
  0 <= id < @holders.size and @holders[id] is not none
}

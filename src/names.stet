// Which id each node has, and the order in which the nodes were first met. The two differ, since a
// removed node's id is given to a later one. That keeps a much edited hierarchy from growing.

import ./dag { Id, max_nodes }

pub type Names<Node: Key + Copy + Owned> {
  ids: Map<Node, Id>,
  holders: List<Holder<Node>?>,
  next_rank: Int,
}
  claim @holders.size <= max_nodes and @ids.size == @holders.size
  // Each node holds one id, and each id leads back to its node.
  claim every node: Node {
    if @ids.get(node) is some(id) {
      @is_used(id) and @holders[id] is some(held) and held.node == node
    }
  }
  claim every id, holder in @holders {
    if holder is some(held) { @ids.get(held.node) == id and held.rank < @next_rank }
  }

// The node that has an id. One that was met later has a higher rank.
data Holder<Node: Owned> { node: Node, rank: Int }

pub fn Names.new() -> Names<Node> { Names { ids: Map(), holders: [], next_rank: 0 } }

// Every id is less than this.
pub fn Names.id_count(self) -> Size { @holders.size }

pub fn Names.id(self, node: Node) -> Id? { @ids.get(node) }

pub fn Names.node(self, id: Id) -> read Node {
  proved require @is_used(id)

  @holder(id).node
}

pub fn Names.rank(self, id: Id) -> Int {
  proved require @is_used(id)

  @holder(id).rank
}

// The ids that are in use, in the order that their nodes were first met.
pub fn Names.in_order(self) -> List<Id> { @ids.values().sorted_by(id => @rank(id)) }

// Returns the node's id. If the node is new, it's added after all the others.
pub fn Names.meet(edit self, node: Node) -> Id {
  id = @ids.get_or_insert(node, @holders.size)
  if id == @holders.size {
    @holders.push(Holder { node, rank: @next_rank })
    @next_rank += 1
  }

  id
}

fn Names.holder(self, id: Id) -> read Holder<Node> {
  proved require @is_used(id)

  @holders[id] else panic("only the ids of nodes are looked up")
}

pub spec fn Names.is_used(self, id: Int) -> Bool {
  0 <= id < @holders.size and @holders[id] is not none
}

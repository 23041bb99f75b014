// Which id each node has, and the order in which the nodes were first met. The two differ, since a
// removed node's id is given to a later one. That keeps a much edited hierarchy from growing.

import ./dag { Id, max_nodes }

internal type Names<Node: Key + Copy + Owned> {
  ids: Map<Node, Id>,
  holders: List<Holder<Node>?>,
  vacant: Set<Id>,
  pub readonly next_rank: Int,
}
  claim @holders.size <= max_nodes and @ids.size + @vacant.size == @holders.size
  claim every id: Id {
    @vacant.has(id) == (id < @holders.size and @holders[id] is none)
  }
  // Each node holds one id, and each id leads back to its node.
  claim every node: Node {
    if @ids.get(node) is some(id) { @holder_of(id) is some(held) and held.node == node }
  }
  claim every id: Id {
    if @holder_of(id) is some(held) { @ids.get(held.node) == id and held.rank < @next_rank }
  }
  // No two nodes were met at once.
  claim every first: Id {
    every second: Id {
      if @holder_of(first) is some(a) and @holder_of(second) is some(b) {
        first == second or a.rank != b.rank
      }
    }
  }

// The node that has an id. One that was met later has a higher rank.
data Holder<Node: Owned> { node: Node, rank: Int }

// Who held each id before a change first gave it out or took it back.
internal type NamesBackup<Node: Key + Copy + Owned> {
  holders: Map<Id, Holder<Node>?>,
  pub readonly original: ProofOnly<Names<Node>>,
}

internal fn NamesBackup.new(take original: ProofOnly<Names<Node>>) -> NamesBackup<Node> {
  claim result.covers(original) and identical(result.original, original)

  NamesBackup { holders: Map(), original }
}

internal fn Names.new() -> Names<Node> {
  Names { ids: Map(), holders: [], vacant: Set(), next_rank: 0 }
}

// Every id is less than this.
internal fn Names.id_count(self) -> Size { @holders.size }

internal fn Names.id(self, node: Node) -> Id? { @ids.get(node) }

internal fn Names.node(self, id: Id) -> read Node {
  proved require @is_used(id)
  claim @id(result) == id

  @holder(id).node
}

internal fn Names.nodes(self, ids: [Id]) -> List<Node> {
  proved require every id in ids { @is_used(id) }
  claim result.size == ids.size and every at in 0..ids.size { @id(result[at]) == ids[at] }

  ids.map(id => @node(id))
}

internal fn Names.rank(self, id: Id) -> Int {
  proved require @is_used(id)
  claim result == @rank_of(id)

  @holder(id).rank
}

// The ids that are in use, in the order that their nodes were first met.
internal fn Names.used(self) -> List<Id> {
  claim @is_in_order(result) and every id: Id { result.has(id) == @is_used(id) }

  @in_order(@ids.values())
}

// Puts the ids in the order that their nodes were first met.
internal fn Names.in_order(self, take ids: List<Id>) -> List<Id> {
  proved require ids.all_distinct(id => id) and every id in ids { @is_used(id) }
  claim @is_in_order(result) and every id: Id { result.has(id) == (old ids).has(id) }

  ids.sort_by(id => @rank(id))
  ids
}

// Returns the node's id. If the node is new, it's added after all the others.
internal fn Names.meet(edit self, node: Node) -> Id {
  proved require @next_rank < Int.max_value()
  claim (old self).gains(node, result, self)
  claim old @next_rank <= @next_rank <= old @next_rank + 1
  claim every other: Id {
    other == result or identical(@holder_of(other), (old self).holder_of(other))
  }

  // A known node's id is in use. Bytes as nodes need this said.
  prove if @ids.get(node) is some(known) { @holder_of(known) is some(held) and held.node == node }
  if @id(node) is some(id) { return id }
  id = if @vacant.is_empty() { @holders.size } else { @vacant.key_at(@vacant.size - 1) }
  @next_rank += 1
  @occupy(id, Holder { node, rank: @next_rank - 1 })
  id
}

// The same as `meet`, but it can be undone.
internal fn Names.add(edit self, node: Node, edit backup: NamesBackup<Node>) -> Id {
  proved require backup.covers(self)
  claim (old self).gains(node, result, self) and backup.covers(self)

  if @id(node) is some(id) { return id }
  if @next_rank == Int.max_value() { out_of_ranks() }
  id = @meet(node)
  _ = backup.holders.get_or_insert(id, none)
  id
}

// Adding a node every nanosecond would get here in 292 years.
internal fn out_of_ranks() -> never { panic("2^63 nodes have been added to this hierarchy") }

internal fn Names.remove(edit self, id: Id, edit backup: NamesBackup<Node>) {
  proved require @is_used(id) and backup.covers(self)
  claim (old self).loses(id, self) and backup.covers(self)

  _ = backup.holders.get_or_insert(id, @holders[id])
  @vacate(id)
}

// Drops the duplicate, and leaves the kept node with `merged`, which is one of their two ids.
internal fn Names.merge(
  edit self,
  duplicate: Id,
  kept: Id,
  merged: Id,
  edit backup: NamesBackup<Node>,
) {
  proved require @is_used(duplicate) and @is_used(kept) and duplicate != kept
  proved require (merged == duplicate or merged == kept) and backup.covers(self)
  claim (old self).merges(duplicate, kept, merged, self) and backup.covers(self)

  @remove(duplicate, edit backup)
  if merged != kept { @move(kept, merged, edit backup) }
}

// Gives a node a vacant id in place of its own. It keeps its place in the order first met.
fn Names.move(edit self, from: Id, to: Id, edit backup: NamesBackup<Node>) {
  proved require @is_used(from) and not @is_used(to) and to < @id_count() and backup.covers(self)
  claim (old self).moves(from, to, self) and backup.covers(self)

  held = copy @holder(from)
  _ = backup.holders.get_or_insert(from, held)
  _ = backup.holders.get_or_insert(to, none)
  @vacate(from)
  @occupy(to, held)
}

// Undoes all the edits that were given this backup. Ids that they made stay, but are vacant.
internal fn Names.restore(edit self, backup: NamesBackup<Node>) {
  proved require backup.covers(self)
  claim @id_count() == old @id_count() and @is_same(backup.original)

  // A node may have moved to another id, so all of them leave before any comes back.
  for id, _ in backup.holders {
    invariant @holders.size == old @holders.size and backup.covers(self)
    invariant every other: Id {
      if backup.holders.has(other) and not _rest.has(other) { @holder_of(other) is none }
    }

    @vacate(id)
  }

  for id, holder in backup.holders {
    invariant @holders.size == old @holders.size and backup.covers(self)
    invariant every other: Id {
      identical(
        @holder_of(other),
        if _rest.has(other) { none } else { backup.original.holder_of(other) },
      )
    }

    if holder is some(held) { @occupy(id, held) }
  }

  prove every id: Id { identical(@holder_of(id), backup.original.holder_of(id)) }
}

fn Names.occupy(edit self, id: Id, take holder: Holder<Node>) {
  proved require @vacant.has(id) or @vacant.size == 0 and id == @holders.size
  proved require not @ids.has(holder.node) and holder.rank < @next_rank
  proved require every other: Id { not @is_used(other) or @rank_of(other) != holder.rank }
  claim @holders.size == max(old @holders.size, id + 1)
  claim @holder_of(id) is some(held) and identical(held, old holder)
  claim every other: Id {
    other == id or identical(@holder_of(other), (old self).holder_of(other))
  }

  @ids[holder.node] = id
  if @vacant.swap_remove(id) { @holders[id] = holder } else { @holders.push(holder) }
}

fn Names.vacate(edit self, id: Id) {
  proved require id < @holders.size
  claim @holders.size == old @holders.size and @holder_of(id) is none
  claim every other: Id {
    other == id or identical(@holder_of(other), (old self).holder_of(other))
  }

  held = @holders[id].take() else return
  @ids.swap_remove(held.node)
  @vacant.add(id)
}

fn Names.holder(self, id: Id) -> read Holder<Node> {
  proved require @is_used(id)

  @holders[id] else panic("only the ids of nodes are looked up")
}

spec fn Names.holder_of(self, id: Int) -> Holder<Node>? {
  if 0 <= id < @holders.size { @holders[id] } else { none }
}

internal spec fn Names.is_used(self, id: Int) -> Bool { @holder_of(id) is not none }

internal spec fn Names.rank_of(self, id: Int) -> Int {
  if @holder_of(id) is some(held) { held.rank } else { 0 }
}

internal spec fn Names.met_before(self, first: Node, second: Node) -> Bool {
  @id(first) is some(a) and @id(second) is some(b) and @rank_of(a) < @rank_of(b)
}

internal spec fn Names.is_in_order(self, ids: [Id]) -> Bool {
  every j in 0..ids.size {
    every i in 0..j { @rank_of(ids[i]) < @rank_of(ids[j]) }
  }
}

// What `meet` does: the node gets this id, and if it's new, it comes last.
internal spec fn Names.gains(self, node: Node, id: Id, after: Names<Node>) -> Bool {
  after.id(node) == id
    and (@id(node) == id or @id(node) is none and not @is_used(id))
    and id <= @id_count()
    and after.id_count() == max(@id_count(), id + 1)
    and (every other: Node { other == node or after.id(other) == @id(other) })
    and (every other: Id { after.is_used(other) == (other == id or @is_used(other)) })
    and every other: Id {
      if @is_used(other) {
        after.rank_of(other) == @rank_of(other)
          and (@is_used(id) or @rank_of(other) < after.rank_of(id))
      }
    }
}

// What `remove` does: just the node with this id goes.
internal spec fn Names.loses(self, id: Id, after: Names<Node>) -> Bool {
  after.id_count() == @id_count()
    and (every node: Node {
      after.id(node) == if @id(node) == id { none } else { @id(node) }
    })
    and (every other: Id { after.is_used(other) == (other != id and @is_used(other)) })
    and every other: Id { other == id or after.rank_of(other) == @rank_of(other) }
}

// The same, for all of these ids.
internal spec fn Names.loses_all(self, ids: [Id], after: Names<Node>) -> Bool {
  after.id_count() == @id_count()
    and (every node: Node {
      after.id(node) == if @id(node) is some(id) and ids.has(id) { none } else { @id(node) }
    })
    and (every id: Id { after.is_used(id) == (not ids.has(id) and @is_used(id)) })
    and every id: Id { ids.has(id) or after.rank_of(id) == @rank_of(id) }
}

// What `merge` does: the duplicate goes, and the kept node keeps its place under the merged id.
internal spec fn Names.merges(
  self,
  duplicate: Id,
  kept: Id,
  merged: Id,
  after: Names<Node>,
) -> Bool {
  after.id_count() == @id_count()
    and (every node: Node {
      after.id(node)
        == if @id(node) == duplicate {
          none
        } else if @id(node) == kept {
          merged
        } else {
          @id(node)
        }
    })
    and (every id: Id {
      after.is_used(id) == (id == merged or id != duplicate and id != kept and @is_used(id))
    })
    and after.rank_of(merged) == @rank_of(kept)
    and every id: Id {
      id == duplicate or id == kept or after.rank_of(id) == @rank_of(id)
    }
}

// What `move` does: just the node with this id gets another.
spec fn Names.moves(self, from: Id, to: Id, after: Names<Node>) -> Bool {
  after.id_count() == @id_count()
    and (every node: Node {
      after.id(node) == if @id(node) == from { to } else { @id(node) }
    })
    and (every id: Id {
      after.is_used(id) == (id == to or id != from and @is_used(id))
    })
    and after.rank_of(to) == @rank_of(from)
    and every id: Id { id == from or id == to or after.rank_of(id) == @rank_of(id) }
}

internal spec fn Names.is_same(self, other: Names<Node>) -> Bool {
  (every node: Node { @id(node) == other.id(node) }) and every id: Id {
    @is_used(id) == other.is_used(id) and @rank_of(id) == other.rank_of(id)
  }
}

// Putting back what's been saved would give each id its original holder.
internal spec fn NamesBackup.covers(self, names: Names<Node>) -> Bool {
  @original.next_rank <= names.next_rank and every id: Id {
    if @holders.get(id) is some(saved) {
      id < names.holders.size and identical(saved, @original.holder_of(id))
    } else {
      identical(names.holder_of(id), @original.holder_of(id))
    }
  }
}

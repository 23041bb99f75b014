// The links between numbered nodes, which can be followed up or down.

import ./children { Children }
import ./dag { Id, few_links, lists_links, max_nodes }
import ./depths { are_nodes }

internal type Links { pub readonly parents: List<List<Id>>, pub readonly children: List<Children> }
  claim @parents.size == @children.size and @parents.size <= max_nodes
  claim are_mirrored(@parents, @children)
  // No parent is listed twice, so a visit costs the same however often its links were given.
  claim every listed in @parents { listed.all_distinct(parent => parent) }

// Takes (child, parent) pairs.
internal fn Links.new(node_count: Size, pairs: [(Int, Int)]) -> Links {
  proved require node_count <= max_nodes
  proved require every pair in pairs { 0 <= pair.0 < node_count and 0 <= pair.1 < node_count }
  claim result.parents.size == node_count and lists_links(result.parents, pairs)

  var parents = List.filled(node_count, List<Id>())
  for (child, parent) in pairs { parents[child].push(Id(parent)) }

  for edit listed in parents {
    listed.sort()
    listed.dedup()
  }

  Links { children: children_of(parents), parents }
}

fn children_of(parents: [List<Id>]) -> List<Children> {
  proved require are_nodes(parents)
  proved require every listed in parents { listed.all_distinct(parent => parent) }
  claim result.size == parents.size and are_mirrored(parents, result)

  var children = List.filled(parents.size, Children.new())
  for child, listed in parents {
    for at, parent in listed {
      invariant children.size == parents.size and every upper in 0..parents.size {
        every lower: Id {
          children[upper].has(lower)
            == (lower < child and parents[lower].has(Id(upper))
              or lower == child and listed[..at].has(Id(upper)))
        }
      }

      children[parent].push(Id(child))
    }
  }

  children
}

// Either side could be a huge list, so this looks in the smaller.
internal fn Links.has(self, child: Id, parent: Id) -> Bool {
  proved require child < @parents.size and parent < @parents.size
  claim result == @joins(child, parent)

  if @parents[child].size < @children[parent].size() { return @parents[child].has(parent) }
  @children[parent].has(child)
}

// Does nothing if the link is there already.
internal fn Links.add(edit self, child: Id, parent: Id) {
  proved require child < @parents.size and parent < @parents.size
  claim @differs_only_at(child, old self)
  claim every upper: Id {
    @joins(child, upper) == ((old self).joins(child, upper) or upper == parent)
  }

  if @children[parent].add(child) { @parents[child].push(parent) }
}

// Takes (child, parent) pairs, and adds them in order.
internal fn Links.with_all(take self, pairs: [(Id, Id)]) -> Links {
  proved require every pair in pairs { pair.0 < @parents.size and pair.1 < @parents.size }
  claim result.are_extended(old self, pairs)

  for (child, parent) in pairs { @add(child, parent) }

  self
}

internal fn Links.drop(edit self, child: Id, parent: Id) {
  proved require child < @parents.size and parent < @parents.size
  claim @differs_only_at(child, old self)
  claim every upper: Id {
    @joins(child, upper) == ((old self).joins(child, upper) and upper != parent)
  }

  @children[parent].remove(child)
  drop_parent(edit @parents[child], parent)
}

// Drops all the links up to the node at once, so its children needn't be indexed or shrunk.
fn Links.drop_children(edit self, node: Id) {
  proved require node < @parents.size
  claim @parents.size == old @parents.size
  claim every child in 0..@parents.size {
    @parents[child] == (old @parents)[child].filter(parent => parent != node)
  }

  for child in @children[node].list() { drop_parent(edit @parents[child], node) }

  @children[node] = Children.new()
}

fn drop_parent(edit parents: List<Id>, dropped: Id) {
  claim parents == (old parents).filter(parent => parent != dropped)

  parents.retain(parent => parent != dropped)

  // A list that dwindles passes each power of two, so it gives back its room as it halves.
  if parents.size >= few_links and parents.size.is_power_of_two() { parents.shrink_to_fit() }
}

// Links each of the node's children to each of its parents, and drops its own links.
internal fn Links.bypass(edit self, node: Id) {
  proved require node < @parents.size and not @joins(node, node)
  claim @parents.size == old @parents.size
  claim every child: Id {
    every parent: Id {
      @joins(child, parent) == (old self).joins_without(node, child, parent)
    }
  }

  claim every other: Id {
    if other < @parents.size and other != node and not (old self).joins(other, node) {
      @parents[other] == (old @parents)[other]
    }
  }

  parents = @parents[node]
  @set_parents(node, [])
  @hand_over(node, parents)
}

// Gives the parents and children of `from` to `to`, and leaves `from` with no links. A link between
// the two just goes.
internal fn Links.move_all(edit self, from: Id, to: Id) {
  proved require from < @parents.size and to < @parents.size and from != to
  proved require not @joins(from, from)
  claim @parents.size == old @parents.size
  claim every child: Id {
    every parent: Id {
      @joins(child, parent) == (old self).joins_merged(from, to, child, parent)
    }
  }

  claim every other: Id {
    if other < @parents.size
        and other != from
        and other != to
        and not (old self).joins(other, from) {
      @parents[other] == (old @parents)[other]
    }
  }

  parents = @parents[from].filter(parent => parent != to)
  @set_parents(from, [])
  if @parents[to].has(from) { @drop(to, from) }
  @add_parents(to, parents)
  @hand_over(from, [to])
}

// Moves each of the node's children to these parents.
fn Links.hand_over(edit self, node: Id, parents: [Id]) {
  proved require node < @parents.size and every parent in parents { parent < @parents.size }
  claim @parents.size == old @parents.size
  claim every child: Id {
    if (old self).joins(child, node) {
      every parent: Id {
        @joins(child, parent)
          == ((old self).joins(child, parent) and parent != node or parents.has(parent))
      }
    } else {
      child >= @parents.size or @parents[child] == (old @parents)[child]
    }
  }

  children = @children[node].list()
  @drop_children(node)
  spec dropped = self
  for at, child in children {
    invariant every lower in children[..at] {
      every upper: Id {
        @joins(lower, upper) == (dropped.joins(lower, upper) or parents.has(upper))
      }
    }

    invariant every other: Id {
      if other < @parents.size and not children[..at].has(other) {
        @parents[other] == dropped.parents[other]
      }
    }

    @add_parents(child, parents)
  }
}

fn Links.add_parents(edit self, child: Id, added: [Id]) {
  proved require child < @parents.size and every parent in added { parent < @parents.size }
  claim @differs_only_at(child, old self)
  claim every upper: Id {
    @joins(child, upper) == ((old self).joins(child, upper) or added.has(upper))
  }

  for parent in added { @add(child, parent) }
}

// Replaces all of the child's links upward.
internal fn Links.set_parents(edit self, child: Id, parents: [Id]) {
  proved require child < @parents.size and every parent in parents { parent < @parents.size }
  proved require parents.all_distinct(parent => parent)
  claim @differs_only_at(child, old self) and @parents[child] == parents

  set_child(edit @children, @parents[child], child, false)
  set_child(edit @children, parents, child, true)
  @parents[child] = parents
}

// Puts the child's parents in the order in which they first come in `order`, and any others last.
internal fn Links.sort_parents(edit self, child: Id, order: [Id]) {
  proved require child < @parents.size
  claim @differs_only_at(child, old self)
  claim every upper: Id { @joins(child, upper) == (old self).joins(child, upper) }

  places = Set.of(order)
  @parents[child].sort_by(parent => places.position(parent) else places.size)
}

// Puts the child among each of these parents' children, or takes it out.
fn set_child(edit children: List<Children>, parents: [Id], child: Id, is_linked: Bool) {
  proved require every parent in parents { parent < children.size }
  claim is_child_set(old children, children, parents, child, is_linked)

  for parent in parents {
    if is_linked { _ = children[parent].add(child) } else { children[parent].remove(child) }
  }
}

// Adds a node that has no links.
internal fn Links.add_node(edit self) {
  proved require @parents.size < max_nodes
  claim @parents == old @parents + [List<Id>()]

  @parents.push([])
  @children.push(Children.new())
}

internal spec fn Links.joins(self, child: Id, parent: Id) -> Bool {
  child < @parents.size and @parents[child].has(parent)
}

// The links that there are once the node has been bypassed.
internal spec fn Links.joins_without(self, node: Id, child: Id, parent: Id) -> Bool {
  child != node
    and parent != node
    and (@joins(child, parent) or @joins(child, node) and @joins(node, parent))
}

// The links that there are once those of `from` have been moved to `to`.
internal spec fn Links.joins_merged(self, from: Id, to: Id, child: Id, parent: Id) -> Bool {
  child != from
    and parent != from
    and (@joins(child, parent)
      or child == to and parent != to and @joins(from, parent)
      or parent == to and child != to and @joins(child, from))
}

// The pairs have been added, and only their children's parents differ.
internal spec fn Links.are_extended(self, before: Links, pairs: [(Id, Id)]) -> Bool {
  @parents.size == before.parents.size
    and (every child: Id {
      every parent: Id {
        @joins(child, parent) == (before.joins(child, parent) or pairs.has((child, parent)))
      }
    })
    and every node in 0..@parents.size {
      @parents[node] == before.parents[node] or any pair in pairs { pair.0 == node }
    }
}

internal spec fn Links.are_merged(self, before: Links, from: Id, to: Id) -> Bool {
  every child: Id {
    every parent: Id {
      @joins(child, parent) == before.joins_merged(from, to, child, parent)
    }
  }
}

// All the other nodes have the same parents in both.
internal spec fn Links.differs_only_at(self, child: Id, other: Links) -> Bool {
  @parents.size == other.parents.size
    and every node in 0..@parents.size { node == child or @parents[node] == other.parents[node] }
}

// Both directions have the same links.
spec fn are_mirrored(parents: [List<Id>], children: [Children]) -> Bool {
  every child: Id {
    every parent: Id {
      (child < parents.size and parents[child].has(parent))
        == (parent < children.size and children[parent].has(child))
    }
  }
}

spec fn is_child_set(
  before: [Children],
  after: [Children],
  parents: [Id],
  child: Id,
  is_linked: Bool,
) -> Bool {
  after.size == before.size and every upper: Id {
    every lower: Id {
      upper >= after.size
        or after[upper].has(lower)
          == if lower == child and parents.has(upper) {
            is_linked
          } else {
            before[upper].has(lower)
          }
    }
  }
}

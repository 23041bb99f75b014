// The links between numbered nodes, which can be followed up or down.

import ./children { Children }
import ./dag { Id, lists_links, max_nodes }

pub type Links { pub readonly parents: List<List<Id>>, pub readonly children: List<Children> }
  claim @parents.size == @children.size and @parents.size <= max_nodes
  // Both directions have the same links.
  claim every child in 0..@parents.size {
    every parent in @parents[child] { parent < @children.size and @children[parent].has(Id(child)) }
  }
  claim every parent in 0..@children.size {
    every child in @children[parent].list() {
      child < @parents.size and @parents[child].has(Id(parent))
    }
  }
  // No parent is listed twice, so a visit costs the same however often its links were given.
  claim every listed in @parents { listed.all_distinct(parent => parent) }

// Takes (child, parent) pairs.
pub fn Links.new(node_count: Size, pairs: [(Int, Int)]) -> Links {
  proved require node_count <= max_nodes
  proved require every pair in pairs { 0 <= pair.0 < node_count and 0 <= pair.1 < node_count }
  claim result.parents.size == node_count and lists_links(result.parents, pairs)

  var parents = List.filled(node_count, List<Id>())
  for (child, parent) in pairs { parents[child].push(Id(parent)) }

  for edit listed in parents {
    listed.sort()
    listed.dedup()
  }

  Links { children: children_of(parents), parents }
}

fn children_of(parents: [List<Id>]) -> List<Children> {
  var children = List.filled(parents.size, Children.new())
  for child, listed in parents {
    for parent in listed { children[parent].push(Id(child)) }
  }

  children
}

// Either side could be a huge list, so this looks in the smaller.
pub fn Links.has(self, child: Id, parent: Id) -> Bool {
  if @parents[child].size < @children[parent].size() { return @parents[child].has(parent) }
  @children[parent].has(child)
}

// Does nothing if the link is there already.
pub fn Links.add(edit self, child: Id, parent: Id) {
  proved require child < @parents.size and parent < @parents.size

  if @children[parent].add(child) { @parents[child].push(parent) }
}

pub fn Links.drop(edit self, child: Id, parent: Id) {
  @children[parent].remove(child)
  @parents[child].retain(other => other != parent)
}

// Links each of the node's children to each of its parents, and drops its own links.
pub fn Links.bypass(edit self, node: Id) {
  parents = @parents[node]
  @set_parents(node, [])
  for child in @children[node].list() {
    @drop(child, node)
    for parent in parents { @add(child, parent) }
  }
}

// Replaces all of the child's links upward.
pub fn Links.set_parents(edit self, child: Id, parents: [Id]) {
  for parent in @parents[child] { @children[parent].remove(child) }

  for parent in parents { _ = @children[parent].add(child) }

  @parents[child] = parents
}

// Adds a node that has no links.
pub fn Links.grow(edit self) {
  @parents.push([])
  @children.push(Children.new())
}

// The nodes that a search has reached but not yet visited, with their marks.
//
// The deepest is visited first. By then every node below it has passed its marks up, so its own are
// final. That's what lets a search stop before it has seen the rest of the hierarchy.

import sorted { SortedMap }
import ./dag { Dag, Id, Turn }
import ./marks { Marks }

pub type Frontier { waiting: SortedMap<Turn, Marks> }

pub fn Frontier.new() -> Frontier { Frontier { waiting: SortedMap.new() } }

pub fn Frontier.size(self) -> Size { @waiting.size }

// Adds marks to each of the nodes, which may be waiting already.
pub fn Frontier.add(edit self, dag: Dag, nodes: [Id], added: Marks) {
  for node in nodes { @waiting.get_or_insert(dag.turn(node), 0) |= added }
}

// Removes the node whose turn is next.
pub fn Frontier.pop(edit self) -> (Id, Marks)? {
  entry = try @waiting.pop_first()
  (Id(entry.key.1), entry.value)
}

// All the marks of the waiting nodes that pass a test. This looks at every node, so a search asks
// once, and then visits as many nodes as it looked at before it asks again.
pub fn Frontier.marks_where(self, passes: fn(Marks) -> Bool) -> Marks {
  var union: Marks = 0
  for entry in @waiting.iter() {
    if passes(entry.value) { union |= entry.value }
  }

  union
}

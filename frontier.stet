// The nodes that a search has reached but not yet visited, with their marks.
//
// The deepest is visited first. By then every node below it has passed its marks up, so its own are
// final. That's what lets a search stop before it has seen the rest of the hierarchy.

import sorted { SortedMap }
import ./dag { Dag, Id, Turn, max_nodes }
import ./marks { Mark, Marks }

// `latest` is the node that was visited last, or -1.
internal type Frontier {
  waiting: SortedMap<Turn, Marks>,
  pub readonly latest: ProofOnly<Int>,
  pub readonly visited: ProofOnly<List<Id>>,
}
  claim @waiting.is_valid()

internal fn Frontier.new() -> Frontier {
  claim result.latest == -1 and result.visited.size == 0 and result.is_empty()

  Frontier { waiting: SortedMap.new(), latest: proof_only(-1), visited: proof_only([]) }
}

internal fn Frontier.size(self) -> Size { @waiting.size }

// Adds marks to each of the nodes, which may be waiting already.
internal fn Frontier.add(edit self, dag: Dag, nodes: [Id], added: Marks) {
  proved require @fits(dag) and every node in nodes { @is_ahead(dag, node) }
  claim (old self).gained(dag, nodes, added, self)
  claim (old self).queued(dag, nodes, added, self)
  claim never panics

  for node in nodes {
    proof no_node_waits_twice(dag, self)
    @add_one(dag, node, added)
  }
}

fn Frontier.add_one(edit self, dag: Dag, node: Id, added: Marks) {
  require @waiting.size <= max_nodes  // So the map has room.
  proved require @fits(dag) and @is_ahead(dag, node)
  claim (old self).gained(dag, [node], added, self)
  claim (old self).queued(dag, [node], added, self)

  turn = dag.turn(node)
  held = @waiting.get(turn) else 0
  _ = @waiting.put(turn, held | added)
}

// Removes the node whose turn is next. Here and below, `_dag` is only for the claims.
internal fn Frontier.pop(edit self, _dag: Dag) -> (Id, Marks) {
  proved require @fits(_dag) and @size() > 0
  claim (old self).gave(_dag, result.0, result.1, self)
  claim (old self).dequeued(_dag, result.0, self)
  claim @turns_left(_dag) < (old self).turns_left(_dag)

  entry = @waiting.pop_first() else panic("a search only visits a node that's waiting")
  @latest = proof_only(entry.key.1)
  @visited = proof_only(@visited + [Id(entry.key.1)])
  proof a_visit_uses_a_turn(_dag, old self, self, _dag.depths.size)
  (Id(entry.key.1), entry.value)
}

// The next two look at every waiting node. So a search asks once, and then visits as many nodes as
// were waiting before it asks again, which keeps the cost for each visit constant.

// All the marks of the waiting nodes that lack one mark.
internal fn Frontier.marks_apart_from(self, _dag: Dag, excluded: Mark) -> Marks {
  claim if @size() == 0 { result == 0 }
  claim if @fits(_dag) {
    every mark in 0..64 {
      if has_bit(result, mark) { @holds_without(_dag, mark, excluded) }
    }
  }

  claim every mark in 0..64 {
    every upper in 0.._dag.depths.size {
      if @carries(_dag, mark, upper) and not @carries(_dag, excluded, upper) {
        has_bit(result, mark)
      }
    }
  }

  var union: Marks = 0
  for entry in @waiting.iter() {
    spec done = @waiting.size - _rest.entries().size

    invariant 0 <= done <= @waiting.size and _rest.entries() == @waiting.entries()[done..]
    invariant every seen in @waiting.entries()[..done] {
      every mark in 0..64 {
        if has_bit(seen.value, mark) and not has_bit(seen.value, excluded) { has_bit(union, mark) }
      }
    }

    invariant every mark in 0..64 {
      if has_bit(union, mark) {
        any seen in @waiting.entries() {
          has_bit(seen.value, mark) and not has_bit(seen.value, excluded)
        }
      }
    }

    if not marks.has(entry.value, excluded) { union |= entry.value }
  }

  proof entries_tell_marks(_dag, self)
  union
}

// Whether every waiting node has both marks or neither.
internal fn Frontier.agrees_on(self, _dag: Dag, first: Mark, second: Mark) -> Bool {
  claim if @size() == 0 { result }
  claim if @fits(_dag) and not result {
    @holds_without(_dag, first, second) or @holds_without(_dag, second, first)
  }

  claim if result {
    every upper in 0.._dag.depths.size {
      @carries(_dag, first, upper) == @carries(_dag, second, upper)
    }
  }

  proof entries_tell_marks(_dag, self)
  for entry in @waiting.iter() {
    spec done = @waiting.size - _rest.entries().size

    invariant 0 <= done <= @waiting.size and _rest.entries() == @waiting.entries()[done..]
    invariant every seen in @waiting.entries()[..done] {
      has_bit(seen.value, first) == has_bit(seen.value, second)
    }

    if marks.has(entry.value, first) != marks.has(entry.value, second) { return false }
  }

  true
}

internal spec fn Frontier.is_empty(self) -> Bool { @waiting.entries().size == 0 }

internal spec fn Frontier.is_waiting(self, node: Int) -> Bool {
  any entry in @waiting.entries() { entry.key.1 == node }
}

// The node is waiting, and the mark has already come to it.
internal spec fn Frontier.holds(self, node: Int, mark: Int) -> Bool {
  any entry in @waiting.entries() { entry.key.1 == node and has_bit(entry.value, mark) }
}

internal spec fn Frontier.holds_without(self, dag: Dag, mark: Int, other: Int) -> Bool {
  any node in 0..dag.depths.size { @holds(node, mark) and not @holds(node, other) }
}

// The search hasn't yet passed the node's turn.
internal spec fn Frontier.is_ahead(self, dag: Dag, node: Int) -> Bool {
  dag.has(node) and (@latest == -1 or dag.comes_before(@latest, node))
}

// How many nodes' turns are still to come. Each visit lowers it, which is why a search ends.
internal spec fn Frontier.turns_left(self, dag: Dag) -> Int {
  range_list(0, dag.depths.size).count(node => @is_ahead(dag, node))
}

// Each waiting node is one of this graph's, whose turn is still to come.
internal spec fn Frontier.fits(self, dag: Dag) -> Bool {
  every entry in @waiting.entries() {
    @is_ahead(dag, entry.key.1) and entry.key.0 == -dag.depths[entry.key.1]
  }
}

// The mark is on its way to the upper node, from one that's waiting.
internal spec fn Frontier.carries(self, dag: Dag, mark: Int, upper: Int) -> Bool {
  any entry in @waiting.entries() {
    has_bit(entry.value, mark) and dag.reaches(entry.key.1, upper)
  }
}

// What `add` does: the marks set out from the nodes, and all others stay on their way.
internal spec fn Frontier.gained(
  self,
  dag: Dag,
  nodes: [Id],
  added: Marks,
  after: Frontier,
) -> Bool {
  after.fits(dag)
    and after.latest == @latest
    and after.waiting.size >= @waiting.size
    and every mark in 0..64 {
      every upper in 0..dag.depths.size {
        after.carries(dag, mark, upper)
          == (@carries(dag, mark, upper) or has_bit(added, mark) and dag.any_reaches(nodes, upper))
      }
    }
}

// What `pop` does: the search moves on to the node, and only that node's marks are taken away.
internal spec fn Frontier.gave(self, dag: Dag, node: Id, held: Marks, after: Frontier) -> Bool {
  @is_ahead(dag, node)
    and after.fits(dag)
    and after.latest == node
    and after.waiting.size == @waiting.size - 1
    and every mark in 0..64 {
      every upper in 0..dag.depths.size {
        @carries(dag, mark, upper)
          == (after.carries(dag, mark, upper) or has_bit(held, mark) and dag.reaches(node, upper))
      }
    }
}

// What `add` does to the queue: just those nodes join it, and just they get the marks.
internal spec fn Frontier.queued(
  self,
  dag: Dag,
  nodes: [Id],
  added: Marks,
  after: Frontier,
) -> Bool {
  after.latest == @latest and after.visited == @visited and every node in 0..dag.depths.size {
    is_added = any member in nodes { member == node }
    after.is_waiting(node) == (@is_waiting(node) or is_added) and every mark in 0..64 {
      after.holds(node, mark) == (@holds(node, mark) or is_added and has_bit(added, mark))
    }
  }
}

// What `pop` does to the queue: just that node leaves it.
internal spec fn Frontier.dequeued(self, dag: Dag, node: Id, after: Frontier) -> Bool {
  @is_waiting(node)
    and @is_ahead(dag, node)
    and after.latest == node
    and after.visited == @visited + [node]
    and every other in 0..dag.depths.size {
      after.is_waiting(other) == (@is_waiting(other) and other != node) and every mark in 0..64 {
        after.holds(other, mark) == (@holds(other, mark) and other != node)
      }
    }
}

// The mark is on its way to just those ancestors of the nodes whose turns are still to come.
internal spec fn Frontier.tracks(self, dag: Dag, mark: Int, nodes: [Id]) -> Bool {
  every upper in 0..dag.depths.size {
    @carries(dag, mark, upper) == (@is_ahead(dag, upper) and dag.any_reaches(nodes, upper))
  }
}

// A node's marks are final when it's visited, and the nodes that were passed over have none.
internal proof fn marks_are_final(
  dag: Dag,
  before: Frontier,
  popped: Frontier,
  node: Id,
  held: Marks,
  mark: Int,
  nodes: [Id],
) {
  require 0 <= mark < 64, before.tracks(dag, mark, nodes), before.gave(dag, node, held, popped)
  claim has_bit(held, mark) == dag.any_reaches(nodes, node)
  claim every upper in 0..dag.depths.size {
    if before.is_ahead(dag, upper) and dag.comes_before(upper, node) {
      not dag.any_reaches(nodes, upper)
    }
  }

  prove every upper in 0..dag.depths.size {
    if popped.carries(dag, mark, upper) { dag.comes_before(node, upper) }
  }
}

// A visit keeps track of a mark by passing it to the node's parents. It may also start the mark at
// that node, which is then one of those that it tracks.
internal proof fn visit_keeps_track(
  dag: Dag,
  before: Frontier,
  popped: Frontier,
  after: Frontier,
  node: Id,
  held: Marks,
  passed: Marks,
  mark: Int,
  nodes: [Id],
  is_started: Bool,
) {
  require 0 <= mark < 64, before.tracks(dag, mark, nodes), before.gave(dag, node, held, popped)
  require popped.gained(dag, dag.links.parents[node], passed, after)
  require has_bit(passed, mark) == (has_bit(held, mark) or is_started)
  claim after.tracks(dag, mark, if is_started { nodes + [node] } else { nodes })

  prove every upper in 0..dag.depths.size {
    dag.any_reaches(dag.links.parents[node], upper)
      == (dag.reaches(node, upper) and dag.comes_before(node, upper))
  }
}

// The visited node's turn has passed, and no other turn comes back.
proof fn a_visit_uses_a_turn(dag: Dag, before: Frontier, after: Frontier, size: Int) {
  require size >= 0, before.is_ahead(dag, after.latest)
  decreases size
  claim range_list(0, size).count(node => after.is_ahead(dag, node)) + Int(after.latest < size)
    <= range_list(0, size).count(node => before.is_ahead(dag, node))

  if size > 0 { a_visit_uses_a_turn(dag, before, after, size - 1) }
}

// A node has only one entry, which has all of its marks.
proof fn entries_tell_marks(dag: Dag, frontier: Frontier) {
  claim if frontier.fits(dag) {
    every entry in frontier.waiting.entries() {
      every mark in 0..64 {
        frontier.holds(entry.key.1, mark) == has_bit(entry.value, mark)
      }
    }
  }
}

proof fn no_node_waits_twice(dag: Dag, frontier: Frontier) {
  require frontier.fits(dag)
  claim frontier.waiting.size <= dag.depths.size

  pigeonhole_in_range(frontier.waiting.entries(), entry => entry.key.1, 0, dag.depths.size)
}

// No node is both visited and waiting, or either of them twice.
internal proof fn visits_and_waits_fit(dag: Dag, frontier: Frontier, region: [Int]) {
  require frontier.fits(dag), dag.is_in_order(frontier.visited)
  require every node in frontier.visited { not frontier.is_ahead(dag, node) and region.has(node) }
  require every node in 0..dag.depths.size {
    if frontier.is_waiting(node) { region.has(node) }
  }

  claim frontier.visited.size + frontier.size() <= region.size

  visited = frontier.visited.map(node => Int(node))
  waiting = frontier.waiting.entries().map(entry => entry.key.1)
  pigeonhole(visited + waiting, node => node, region)
}

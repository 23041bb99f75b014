// The nodes that a search has reached but not yet visited, with their marks.
//
// The deepest is visited first. By then every node below it has passed its marks up, so its own are
// final. That's what lets a search stop before it has seen the rest of the hierarchy.

import sorted { SortedMap }
import ./dag { Dag, Id, Turn }
import ./marks { Mark, Marks }

// `latest` is the node that was visited last, or -1.
pub type Frontier { waiting: SortedMap<Turn, Marks>, pub readonly latest: ProofOnly<Int> }
  claim @waiting.is_valid()

pub fn Frontier.new() -> Frontier {
  claim result.latest == -1 and result.is_empty()

  Frontier { waiting: SortedMap.new(), latest: proof_only(-1) }
}

pub fn Frontier.size(self) -> Size { @waiting.size }

// Adds marks to each of the nodes, which may be waiting already.
pub fn Frontier.add(edit self, dag: Dag, nodes: [Id], added: Marks) {
  proved require @fits(dag) and every node in nodes { @is_ahead(dag, node) }
  claim @fits(dag) and @latest == old @latest and @size() >= (old self).size()
  claim every mark in 0..64 {
    every upper in 0..dag.depths.size {
      @carries(dag, mark, upper)
        == ((old self).carries(dag, mark, upper)
          or has_bit(added, mark) and dag.any_reaches(nodes, upper))
    }
  }

  for at, node in nodes {
    invariant @fits(dag) and @latest == old @latest and @size() >= (old self).size()
    invariant every mark in 0..64 {
      every upper in 0..dag.depths.size {
        @carries(dag, mark, upper)
          == ((old self).carries(dag, mark, upper)
            or has_bit(added, mark) and dag.any_reaches(nodes[..at], upper))
      }
    }

    @add_one(dag, node, added)
  }
}

fn Frontier.add_one(edit self, dag: Dag, node: Id, added: Marks) {
  proved require @fits(dag) and @is_ahead(dag, node)
  claim @fits(dag) and @latest == old @latest and @size() >= (old self).size()
  claim every mark in 0..64 {
    every upper in 0..dag.depths.size {
      @carries(dag, mark, upper)
        == ((old self).carries(dag, mark, upper)
          or has_bit(added, mark) and dag.reaches(node, upper))
    }
  }

  turn = dag.turn(node)
  held = @waiting.get(turn) else 0
  proof marks.union_has_both(held, added)
  _ = @waiting.put(turn, held | added)
}

// Removes the node whose turn is next.
pub fn Frontier.pop(edit self, _dag: Dag) -> (Id, Marks) {
  proved require @fits(_dag) and @size() > 0
  claim @fits(_dag) and @latest == result.0 and @size() == (old self).size() - 1
  claim (old self).is_ahead(_dag, result.0)
  claim every mark in 0..64 {
    every upper in 0.._dag.depths.size {
      (old self).carries(_dag, mark, upper)
        == (@carries(_dag, mark, upper)
          or has_bit(result.1, mark) and _dag.reaches(result.0, upper))
    }
  }

  entry = @waiting.pop_first() else panic("a search only visits a node that's waiting")
  @latest = proof_only(entry.key.1)
  (Id(entry.key.1), entry.value)
}

// The next two look at every waiting node. So a search asks once, and then visits as many nodes as
// were waiting before it asks again, which keeps the cost for each visit constant.

// All the marks of the waiting nodes that lack one mark.
pub fn Frontier.marks_apart_from(self, _dag: Dag, excluded: Mark) -> Marks {
  claim if @size() == 0 { result == 0 }
  claim every mark in 0..64 {
    every upper in 0.._dag.depths.size {
      if @carries(_dag, mark, upper) and not @carries(_dag, excluded, upper) {
        has_bit(result, mark)
      }
    }
  }

  var union: Marks = 0
  for entry in @waiting.iter() {
    spec done = @waiting.size - _rest.entries().size

    invariant 0 <= done <= @waiting.size and _rest.entries() == @waiting.entries()[done..]
    invariant if done == 0 { union == 0 }
    invariant every seen in @waiting.entries()[..done] {
      every mark in 0..64 {
        if has_bit(seen.value, mark) and not has_bit(seen.value, excluded) { has_bit(union, mark) }
      }
    }

    proof marks.union_has_both(union, entry.value)
    if not marks.has(entry.value, excluded) { union |= entry.value }
  }

  union
}

// Whether every waiting node has both marks or neither.
pub fn Frontier.agrees_on(self, _dag: Dag, first: Mark, second: Mark) -> Bool {
  claim if result {
    every upper in 0.._dag.depths.size {
      @carries(_dag, first, upper) == @carries(_dag, second, upper)
    }
  }

  for entry in @waiting.iter() {
    spec done = @waiting.size - _rest.entries().size

    invariant 0 <= done <= @waiting.size and _rest.entries() == @waiting.entries()[done..]
    invariant every seen in @waiting.entries()[..done] {
      has_bit(seen.value, first) == has_bit(seen.value, second)
    }

    if marks.has(entry.value, first) != marks.has(entry.value, second) { return false }
  }

  true
}

pub spec fn Frontier.is_empty(self) -> Bool { @waiting.entries().size == 0 }

// The search hasn't yet passed the node's turn.
pub spec fn Frontier.is_ahead(self, dag: Dag, node: Int) -> Bool {
  dag.has(node) and (@latest == -1 or dag.comes_before(@latest, node))
}

// Each waiting node is one of this graph's, whose turn is still to come.
pub spec fn Frontier.fits(self, dag: Dag) -> Bool {
  every entry in @waiting.entries() {
    @is_ahead(dag, entry.key.1) and entry.key.0 == -dag.depths[entry.key.1]
  }
}

// The mark is on its way to the upper node, from one that's waiting.
pub spec fn Frontier.carries(self, dag: Dag, mark: Int, upper: Int) -> Bool {
  any entry in @waiting.entries() {
    has_bit(entry.value, mark) and dag.reaches(entry.key.1, upper)
  }
}

// Compares changes and previews with a slow model that's written from README.md's words.
// It's just a list of nodes and a list of links, and knows nothing of ids, depths or undoing.

import ancestors { Edit, Hierarchy, NoSuchLink, Refusal, RefusedEdit, Shift, UnknownNode }
import random
import ./helpers { refusal_of }

// The nodes are in the order first met.
type Model { nodes: List<Int> = [], links: List<(Int, Int)> = [] }

fn Model.parents(self, node: Int) -> List<Int> {
  @nodes.filter(parent => @links.has((node, parent)))
}

fn Model.children(self, node: Int) -> List<Int> {
  @nodes.filter(child => @links.has((child, node)))
}

fn Model.ancestors(self, node: Int) -> Set<Int> {
  var found = Set.of([node])
  loop {
    size = found.size
    for (child, parent) in @links {
      if found.has(child) { found.add(parent) }
    }

    if found.size == size { return found }
  }
}

// The links that a merge calls for, which may have a cycle.
fn Model.merged(self, duplicate: Int, kept: Int) -> Model {
  var merged = copy self
  if duplicate == kept { return merged }
  for parent in @parents(duplicate) {
    if parent != kept { _ = merged.links.push_unique((kept, parent)) }
  }

  for child in @children(duplicate) {
    if child != kept { _ = merged.links.push_unique((child, kept)) }
  }

  merged.forget(duplicate)
  merged
}

fn Model.forget(edit self, node: Int) {
  @links.retain(link => link.0 != node and link.1 != node)
  @nodes.retain(other => other != node)
}

fn Model.has_cycle(self) -> Bool { @links.any(link => @ancestors(link.1).has(link.0)) }

fn Model.refuses(self, step: Edit<Int>) -> Bool {
  match step {
    :add(_) => false
    :link(child, parent) => @ancestors(parent).has(child)
    :unlink(child, parent) => not @links.has((child, parent))
    :remove(node) => not @nodes.has(node)
    :merge(duplicate, kept) =>
      not @nodes.has(duplicate) or not @nodes.has(kept) or @merged(duplicate, kept).has_cycle()
  }
}

fn Model.apply(edit self, step: Edit<Int>) {
  match step {
    :add(node) => _ = @nodes.push_unique(node)
    :link(child, parent) => {
      for node in [child, parent] { _ = @nodes.push_unique(node) }
      _ = @links.push_unique((child, parent))
    }
    :unlink(child, parent) => @links.retain(link => link != (child, parent))
    :remove(node) => {
      for child in @children(node) {
        for parent in @parents(node) { _ = @links.push_unique((child, parent)) }
      }

      @forget(node)
    }
    :merge(duplicate, kept) => self = @merged(duplicate, kept)
  }
}

// Makes the edits up to the first that's refused, and returns its position.
fn Model.apply_all(edit self, edits: [Edit<Int>]) -> Int? {
  for position, step in edits {
    if @refuses(step) { return position }
    @apply(step)
  }

  none
}

fn Model.build(self) -> Hierarchy<Int> { Hierarchy<Int>.new(@links, @nodes) }

fn Model.check_reason(self, step: Edit<Int>, reason: Refusal<Int>) {
  match step {
    :add(_) => panic("adding is never refused")
    :link(child, parent) => {
      :cycle(cycle) = reason else panic("a link is only refused as a cycle")
      ring = cycle.nodes
      expect Set.of(ring).size == ring.size and ring[0] == child and ring[1 % ring.size] == parent
      for at in 1..ring.size { expect @links.has((ring[at], ring[(at + 1) % ring.size])) }
    }
    :unlink(child, parent) => {
      if [child, parent].first_where(node => not @nodes.has(node)) is some(node) {
        expect reason == :unknown_node(UnknownNode<Int> { node })
      } else {
        expect reason == :no_such_link(NoSuchLink { child, parent })
      }
    }
    :remove(node) => expect reason == :unknown_node(UnknownNode { node })
    :merge(duplicate, kept) => {
      if [duplicate, kept].first_where(node => not @nodes.has(node)) is some(node) {
        expect reason == :unknown_node(UnknownNode<Int> { node })
      } else {
        :cycle(cycle) = reason else panic("a merge of known nodes is only refused as a cycle")
        (ring, links) = (cycle.nodes, @merged(duplicate, kept).links)
        expect Set.of(ring).size == ring.size and ring[0] == kept
        for at, node in ring { expect links.has((node, ring[(at + 1) % ring.size])) }
      }
    }
  }
}

fn all_pairs(nodes: [Int]) -> List<(Int, Int)> {
  nodes.flat_map(first => nodes.map(second => (first, second)))
}

// The hierarchy reads back as the model does, and answers as one that's freshly built.
fn check_state(hierarchy: Hierarchy<Int>, model: Model) {
  nodes = model.nodes
  expect hierarchy.nodes() == nodes
  expect hierarchy.links() == all_pairs(nodes).filter(pair => model.links.has(pair))

  fresh = model.build()
  for node in nodes {
    expect hierarchy.depth(node) == fresh.depth(node)
    expect hierarchy.parents(node) == model.parents(node).sorted_by(other => -fresh.depth(other))
    expect hierarchy.children(node) == model.children(node).sorted_by(other => -fresh.depth(other))
  }

  expect hierarchy.most_specific(nodes) == fresh.most_specific(nodes)
  expect hierarchy.audit(all_pairs(nodes)) == fresh.audit(all_pairs(nodes))
  for (first, second) in all_pairs(nodes) {
    expect hierarchy.nearest([first, second]) == fresh.nearest([first, second])
    expect hierarchy.one_sided([first], [second]) == fresh.one_sided([first], [second])
  }
}

fn answers(hierarchy: Hierarchy<Int>, pair: (Int, Int)) -> List<Int> {
  if hierarchy.has(pair.0) and hierarchy.has(pair.1) {
    hierarchy.nearest([pair.0, pair.1])
  } else {
    []
  }
}

fn check_preview(hierarchy: Hierarchy<Int>, edits: [Edit<Int>], before: Model, after: Model) {
  (was, now) = (before.build(), after.build())
  pairs = all_pairs(Set.of(before.nodes + after.nodes).keys())
  expect hierarchy.preview(edits, pairs)
    == pairs
      .map(pair => Shift { pair, before: answers(was, pair), after: answers(now, pair) })
      .filter(shift => shift.before.sorted() != shift.after.sorted())
}

// Gives one change to both.
fn check_change(edit hierarchy: Hierarchy<Int>, edit model: Model, edits: [Edit<Int>]) {
  var edited = copy model
  if edited.apply_all(edits) is some(position) {
    refused = refusal_of(edit hierarchy, edits) else panic("the change should be refused")
    expect refused.position == position
    edited.check_reason(edits[position], refused.reason)
    expect hierarchy.preview(edits, []) fails RefusedEdit { position, .. }
  } else {
    check_preview(hierarchy, edits, model, edited)
    hierarchy.change(edits)
    model = edited
  }

  check_state(hierarchy, model)
}

fn all_edits(nodes: [Int]) -> List<Edit<Int>> {
  var edits = List<Edit<Int>>()
  for node in nodes { edits.extend([:add(node), :remove(node)]) }
  for (first, second) in all_pairs(nodes) {
    edits.extend([:link(first, second), :unlink(first, second), :merge(first, second)])
  }

  edits
}

test "every change of two edits to every hierarchy of three nodes agrees with the model" {
  var start = Model { nodes: [1, 0, 2] }
  for link in [(1, 0), (2, 0), (2, 1)] {
    if each(false, true) { start.links.push(link) }
  }

  edits = all_edits([0, 1, 2, 3])
  for first in edits {
    for second in edits {
      var hierarchy = start.build(), model = copy start

      // The change is undone once before it's made.
      check_change(edit hierarchy, edit model, [first, second, :remove(-1)])
      check_change(edit hierarchy, edit model, [first, second])
    }
  }
}

test "every merge in every hierarchy of five nodes agrees with the model" {
  set_time_limit(120s)
  var start = Model { nodes: [3, 1, 4, 0, 2] }
  for link in all_pairs(start.nodes) {
    if link.0 > link.1 and each(false, true) { start.links.push(link) }
  }

  for (duplicate, kept) in all_pairs(start.nodes) {
    var hierarchy = start.build(), model = copy start
    check_change(edit hierarchy, edit model, [:merge(duplicate, kept)])
  }
}

fn random_edit(edit rng: random.Rng, model: Model, names: Int) -> Edit<Int> {
  (first, second) = (rng.below(names), rng.below(names))
  match rng.below(11) {
    0 => :add(first)
    1 => :remove(first)
    2 => :unlink(first, second)
    3 => if rng.choice(model.links) is some(link) { :unlink(link.0, link.1) } else { :add(first) }
    4 => :merge(first, second)
    else => :link(first, second)
  }
}

test "a long run of random changes agrees with the model" (seed: u32) {
  var rng = random.new(seed), model = Model {}, hierarchy = Hierarchy<Int>.new([])
  names = 2 + rng.below(11)
  for _ in 0..30 {
    // Most edits that would be refused are left out, or few changes would get far.
    var edits = List<Edit<Int>>(), edited = copy model
    for _ in 0..rng.below(12) {
      step = random_edit(edit rng, edited, names)
      if edited.apply_all([step]) is none or rng.below(4) == 0 { edits.push(step) }
    }

    check_change(edit hierarchy, edit model, edits)
  }
}

test "removing a node never changes whether one remaining node is above another" (seed: u32) {
  var rng = random.new(seed), model = Model {}
  for _ in 0..60 { _ = model.apply_all([random_edit(edit rng, model, 12)]) }

  var hierarchy = model.build(), remaining = copy model.nodes
  rng.shuffle(edit remaining)
  while remaining.pop() is some(node) {
    hierarchy.change([:remove(node)])
    for (lower, upper) in all_pairs(remaining) {
      expect (hierarchy.nearest([lower, upper]) == [upper]) == model.ancestors(lower).has(upper)
    }
  }
}

fn lies_above(hierarchy: Hierarchy<Int>, upper: Int, lower: Int) -> Bool {
  hierarchy.nearest([lower, upper]) == [upper]
}

test "a merge loses nothing that lay above or below either node" (seed: u32) {
  var rng = random.new(seed), model = Model {}
  for _ in 0..60 { _ = model.apply_all([random_edit(edit rng, model, 12)]) }

  before = model.build()
  for (duplicate, kept) in all_pairs(model.nodes) {
    var after = copy before
    if refusal_of(edit after, [:merge(duplicate, kept)]) is not none { continue }
    for other in after.nodes() {
      for merged in [duplicate, kept] {
        if lies_above(before, other, merged) { expect lies_above(after, other, kept) }
        if lies_above(before, merged, other) { expect lies_above(after, kept, other) }
      }
    }
  }
}

// Of several cycles, the one that's named mustn't depend on how the edits were carried out.
fn expect_same_refusals(take first: Hierarchy<Int>, take second: Hierarchy<Int>, nodes: [Int]) {
  for (one, other) in all_pairs(nodes) {
    for step in [Edit<Int>.link(one, other), Edit<Int>.merge(one, other)] {
      undone: List<Edit<Int>> = [step, :link(one, one)]
      expect refusal_of(edit first, undone) == refusal_of(edit second, undone)
    }
  }
}

// Four levels of three nodes, so that there are many ways up of equal length.
fn random_levels(edit rng: random.Rng) -> Model {
  var model = Model { nodes: List.filled_by(12, node => node) }
  rng.shuffle(edit model.nodes)
  for link in all_pairs(model.nodes) {
    if link.0 / 3 == link.1 / 3 + 1 and rng.below(3) > 0 { model.links.push(link) }
  }

  model
}

test "a duplicate with a crowd of children is merged as any other is" (seed: u32) {
  var rng = random.new(seed), model = random_levels(edit rng), duplicate = rng.below(12)
  var plain = model.build(), crowded = model.build()
  crowd = List.filled_by(400, at => 100 + at)
  crowded.change(crowd.map(leaf => Edit<Int>.link(leaf, duplicate)))
  for _ in 0..4 {
    kept = rng.below(12)
    step = Edit<Int>.merge(duplicate, kept)
    expect refusal_of(edit crowded, [step, :remove(-1)]) is not none
    expect refusal_of(edit crowded, [step]) == refusal_of(edit plain, [step])
    if model.apply_all([step]) is none { duplicate = kept }
  }

  expect crowded.nodes() == model.nodes + crowd
  expect crowded.links() == plain.links() + crowd.map(leaf => (leaf, duplicate))
  expect crowd.all(leaf => crowded.depth(leaf) == plain.depth(duplicate) + 1)
  for leaf in crowd { crowded.change([:remove(leaf)]) }

  check_state(crowded, model)
  expect_same_refusals(crowded, plain, model.nodes)
}

// A chain that's grown upward, which spends the budget, so that the rest of its run of links
// is made at once.
fn costly_links() -> List<Edit<Int>> {
  List.filled_by(300, at => Edit<Int>.link(100 + at, 101 + at))
}

// Gives one change to a hierarchy, and checks it against a change for each edit.
fn check_run(start: Hierarchy<Int>, edits: [Edit<Int>]) {
  var at_once = copy start, in_turn = copy start, expected: RefusedEdit<Int>? = none
  for position, step in edits {
    if refusal_of(edit in_turn, [step]) is some(refused) {
      expected = RefusedEdit { position, reason: refused.reason }
      in_turn = start
      break
    }
  }

  // The change is undone once before it's made.
  expect refusal_of(edit at_once, edits + [Edit<Int>.remove(-1)]) is not none
  expect refusal_of(edit at_once, edits) == expected
  expect at_once.nodes() == in_turn.nodes() and at_once.links() == in_turn.links()
  expect at_once.nodes().all(node => at_once.depth(node) == in_turn.depth(node))
  expect_same_refusals(at_once, in_turn, in_turn.nodes().filter(node => node < 100))
}

test "a run of links that's made at once ends as it would one at a time" (seed: u32) {
  set_time_limit(120s)
  var rng = random.new(seed), edits = costly_links()
  start = random_levels(edit rng).build()
  for _ in 0..rng.below(100) {
    // Nearly all lead one level up, or few runs would get far.
    child = 3 + rng.below(15)
    edits.push(match rng.below(20) {
      0 => :add(rng.below(20))
      1 => :link(child, rng.below(20))
      else => :link(child, child / 3 * 3 - 1 - rng.below(3))
    })
  }

  check_run(start, edits)
}

test "a run of removals that's made at once ends as it would one at a time" (seed: u32) {
  set_time_limit(120s)
  var rng = random.new(seed), model = random_levels(edit rng), start = model.build()
  start.change(costly_links())

  // Removing that chain from its top spends the budget. A node that's drawn twice is refused.
  var edits = List.filled_by(300, at => Edit<Int>.remove(400 - at))
  for _ in 0..rng.below(6) { edits.push(:remove(rng.below(12))) }

  edits.push(random_edit(edit rng, model, 14))
  check_run(start, edits)
}

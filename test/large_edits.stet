// Runs each kind of edit on hierarchies of up to a million nodes, and prints how long it takes. It
// fails if one takes far more CPU time or memory than it should.

import ancestors { Edit, Hierarchy }
import random
import ./checks { build, check, for_quick_checks, is_as_rebuilt, is_refused, numbers }

const size = 1_000_000

// 10,000 changes should take a few seconds at most.
const for_small_changes = 5s

// Where each of 12 levels starts, and the last ends. Each is about three times the one above.
const level_starts = [0, 1, 5, 17, 53, 160, 480, 1440, 4320, 12_960, 38_880, 116_640, 350_000]

fn drawn_from(edit rng: random.Rng, level: Int) -> Int {
  level_starts[level] + rng.below(level_starts[level + 1] - level_starts[level])
}

// Five changes near the leaves: one of each kind, and one that's refused after it has moved depths.
fn edit_subjects(edit rng: random.Rng, edit subjects: Hierarchy<Int>, added: Int) -> Bool {
  (upper, lower) = (drawn_from(edit rng, 10), drawn_from(edit rng, 11))
  subjects.change([:add(added)])
  subjects.change([:link(added, upper), :link(lower, added)])
  if subjects.nearest([lower, added]) != [added] { return false }
  if not is_refused(edit subjects, [:remove(added), :link(upper, lower)]) { return false }
  subjects.change([:unlink(lower, added)])
  subjects.change([:remove(upper), :link(upper, drawn_from(edit rng, 9))])
  subjects.nearest([upper, added]) != [upper]
}

// Two merges near the leaves: one that's undone after it has moved depths, and one that stays. The
// duplicate is then filed afresh, so that it can be drawn again.
fn merge_subjects(edit rng: random.Rng, edit subjects: Hierarchy<Int>) -> Bool {
  (duplicate, kept, leaf) =
    (drawn_from(edit rng, 10), drawn_from(edit rng, 10), drawn_from(edit rng, 11))
  if not is_refused(edit subjects, [:merge(duplicate, leaf), :remove(duplicate)]) { return false }
  below = subjects.children(duplicate)
  subjects.change([:merge(duplicate, kept), :link(duplicate, drawn_from(edit rng, 9))])
  below.all(child => subjects.nearest([child, kept]) == [kept])
}

// A subject classification of 350,000 nodes, with 1.5 parents for each node.
fn check_classification(edit rng: random.Rng) {
  var links = List<(Int, Int)>()
  for level in 1..12 {
    for node in level_starts[level]..level_starts[level + 1] {
      for _ in 0..=node % 2 { links.push((node, drawn_from(edit rng, level - 1))) }
    }
  }

  subjects = build("350,000 subjects", links)
  pairs = List.filled_by(1000, _ => (drawn_from(edit rng, 11), drawn_from(edit rng, 11)))
  check(
    "  a preview",
    () => subjects.preview([:remove(pairs[0].0)], pairs)[0].pair == pairs[0],
    for_quick_checks,
  )
  check("  12,500 changes with queries, and a rebuild to compare", () => {
    var edited = copy subjects, draws = random.new(2)
    for added in size..size + 2500 {
      if not edit_subjects(edit draws, edit edited, added) { return false }
    }

    is_as_rebuilt(edited, pairs)
  }, for_small_changes)

  check("  10,000 changes that merge, with queries, and a rebuild to compare", () => {
    var edited = copy subjects, draws = random.new(3)
    for _ in 0..5000 {
      if not merge_subjects(edit draws, edit edited) { return false }
    }

    is_as_rebuilt(edited, pairs)
  }, for_small_changes)
}

// One node has all the others as children.
fn check_hub_edits() {
  star = build("a star", numbers(1, size).map(leaf => (leaf, 0)) + [(0, -1)])
  check("  100,000 leaves each linked again, removed and replaced", () => {
    var edited = copy star
    for leaf in 1..=100_000 { edited.change([:link(size - leaf, 0)]) }

    for leaf in 1..=100_000 { edited.change([:remove(leaf), :link(size + leaf, 0)]) }

    edited.depth(size + 1) == 2
  }, for_small_changes)

  check("  its hub removed, put back and removed again", () => {
    var edited = copy star
    if not is_refused(edit edited, [:remove(0), :remove(0)]) or edited.depth(1) != 2 {
      return false
    }

    edited.change([:remove(0)])
    edited.children(-1).size == size - 1 and edited.depth(1) == 1
  })

  // The hub stays where it is, so none of these should go through its children.
  check("  100,000 leaves merged into other leaves, and those into the hub", () => {
    var edited = copy star
    for leaf in 1..=100_000 { edited.change([:merge(size - leaf, leaf), :merge(leaf, 0)]) }

    edited.children(0).size == size - 200_001
  }, for_small_changes)

  check("  its hub merged into a leaf, put back and merged into the root", () => {
    var edited = copy star
    if not is_refused(edit edited, [:merge(0, 1), :remove(0)]) or edited.depth(1) != 2 {
      return false
    }

    edited.change([:merge(0, -1)])
    edited.children(-1).size == size - 1 and edited.depth(1) == 1
  })
}

// Here all the nodes lie above or below the one that's edited.
fn check_far_edits() {
  Console.print("hierarchies that are made by edits")
  check("  a chain grown downward, moved down and refused as a ring", () => {
    var chain = Hierarchy<Int>.new([])
    chain.change(numbers(1, size).map(node => Edit<Int>.link(node, node - 1)))
    is_refused(edit chain, [:link(0, -1), :link(-1, size - 1)])
      and chain.depth(size - 1) == size - 1
  })

  check("  a diamond, and then its top and its foot removed", () => {
    var diamond = Hierarchy<Int>.new([])
    for node in 2..size { diamond.change([:link(node, 0)]) }

    diamond.change(numbers(2, size).map(node => Edit<Int>.link(1, node)) + [Edit<Int>.remove(0)])
    if diamond.depth(1) != 1 { return false }
    diamond.change([:remove(1)])
    diamond.links().is_empty()
  })

  // Nodes that have come and gone mustn't slow down a call that goes through the whole hierarchy.
  check("  a million nodes replaced, and then 100,000 previews", () => {
    var pair = Hierarchy<Int>.new([(1, 0)])
    for node in 2..size { pair.change([:link(node, node - 1), :remove(node - 1)]) }

    pair.links() == [(size - 1, 0)]
      and numbers(0, 100_000).all(_ => pair.preview([:remove(0)], [(0, 0)]).size == 1)
  }, memory: 2_000_000)
}

// Here a merge has a great many links to move, or a long way to look for a cycle.
fn check_far_merges() {
  foot = size - 1
  chain = build(
    "a chain that has a parent of all its nodes",
    numbers(1, size).flat_map(node => [(node, node - 1), (node, -1)]) + [(-2, -3), (-3, -4)],
  )
  check("  that parent merged into a deeper node", () => {
    var edited = copy chain
    edited.change([:merge(-1, -2)])
    edited.depth(foot) == foot + 2
  })

  check("  merges of its foot with its top, and with that parent, refused as rings", () => {
    var edited = copy chain
    is_refused(edit edited, [:merge(foot, 0)]) and is_refused(edit edited, [:merge(-1, foot)])
  })

  check("  the foot merged with its parent 100,000 times", () => {
    var edited = copy chain
    for node in reverse foot - 100_000..foot { edited.change([:merge(node, foot)]) }

    edited.depth(foot) == foot - 100_000
  }, for_small_changes)

  fans = build("two fans", numbers(2, size).map(parent => (parent % 2, parent)))
  check("  one merged into the other", () => {
    var edited = copy fans
    edited.change([:merge(0, 1)])
    edited.parents(1).size == size - 2
  })
}

fn main() {
  var rng = random.new(1)
  check_classification(edit rng)
  check_hub_edits()
  check_far_edits()
  check_far_merges()
}

// Runs each kind of query on hierarchies of up to a million nodes, and prints how long it takes. It
// fails if one takes far more CPU time than it should.

import ancestors { Hierarchy }
import random
import ./checks { build, check, for_quick_checks, numbers }

const size = 1_000_000

// Each level has two nodes, and both are children of both above. So the ways up double each level.
fn check_ladder() {
  ladder = build("a ladder", numbers(2, size).flat_map(node => {
    first_above = node / 2 * 2 - 2
    [(node, first_above), (node, first_above + 1)]
  }))

  // These would take hours if each climbed to the top.
  levels = numbers(size / 2 - 100_000, size / 2)
  siblings = levels.map(level => (2 * level, 2 * level + 1))
  check(
    "  100,000 pairs audited",
    () => ladder.audit(siblings).ambiguous.size == levels.size,
    for_quick_checks,
  )
  check(
    "  100,000 pairs trimmed",
    () => levels.all(level => ladder.most_specific([2 * level, 2 * level - 2]) == [2 * level]),
    for_quick_checks,
  )
  check(
    "  100,000 pairs compared",
    () => levels.all(level => ladder.one_sided([2 * level], [2 * level + 1]).left == [2 * level]),
    for_quick_checks,
  )
  check(
    "  100 large queries of nearby nodes",
    () => levels[..100].all(
      level => ladder.nearest(numbers(2 * level - 1000, 2 * level)).size == 2
    ),
    for_quick_checks,
  )

  check("  100,000 pairs previewed", () => {
    ladder.preview([:remove(size - 1)], siblings).map(shift => shift.pair) == [(size - 2, size - 1)]
  })

  check("  all depths", () => numbers(0, size).all(node => ladder.depth(node) == node / 2))
  check("  bottom and top", () => ladder.nearest([size - 1, 0]) == [0])
  check("  all nodes queried", () => ladder.nearest(numbers(2, size)).sorted() == [0, 1])
  check("  all nodes trimmed", () => ladder.most_specific(numbers(0, size)) == [size - 2, size - 1])
  check("  all nodes on one side", () => ladder.one_sided([size - 1], []).left.size == size - 1)
}

// Two nodes that share all the others as parents.
fn check_fan() {
  fan = build("a fan", numbers(2, size).flat_map(parent => [(0, parent), (1, parent)]))
  check("  a million answers", () => fan.nearest([0, 1]).size == size - 2)
}

fn check_tree() {
  tree = build("a tree", numbers(1, size).map(node => (node, (node - 1) / 4)))
  check("  all nodes queried", () => tree.nearest(numbers(0, size)) == [0])
  check("  all nodes trimmed", () => tree.most_specific(numbers(0, size)).size == size * 3 / 4)
}

// A catalog that gives each entry's whole path, so the few upper links are each given many times.
fn check_paths() {
  catalog = build("a catalog of paths", numbers(11, size).flat_map(entry => {
    section = 1 + entry % 10
    [(entry, section), (section, 0)]
  }))

  check(
    "  100,000 pairs queried",
    () => numbers(11, 100_011).all(entry => catalog.nearest([entry, entry + 1]) == [0]),
    for_quick_checks,
  )
}

// Two long branches that part at the root, and a node that's a child of both tips.
fn check_fork() {
  branches = numbers(1, size).map(node => (node, max(node - 2, 0)))
  fork = build("a fork", branches + [(size, size - 1), (size, size - 2)])

  // The other branch doesn't lie above the answer, but only one side reaches it.
  check(
    "  100,000 short climbs",
    () => numbers(0, 100_000).all(_ => fork.nearest([size, size - 1]) == [size - 1]),
    for_quick_checks,
  )

  // Here every climb goes all the way.
  check("  both tips", () => fork.nearest([size - 1, size - 2]) == [0])
  check("  1,000 nodes queried", () => fork.nearest(numbers(size - 1000, size)) == [0])
  check("  all nodes queried", () => fork.nearest(numbers(0, size)) == [0])
}

// Branches that only meet at the roots. Each has `width` nodes on every level, whose parents are
// drawn from the level above.
fn random_branches(edit rng: random.Rng, count: Int, width: Int, roots: [Int]) -> List<(Int, Int)> {
  most_parents = 1 + rng.below(3)
  level_size = count * width
  var links = numbers(0, level_size).flat_map(top => roots.map(root => (top, root)))
  for node in level_size..size {
    first_above = node / width * width - level_size
    for _ in 0..=rng.below(most_parents) { links.push((node, first_above + rng.below(width))) }
  }

  links
}

// A large query mustn't cost a long climb for every few of its nodes.
fn check_large_queries(edit rng: random.Rng, root_count: Int) {
  (count, width) = (2 + rng.below(5), 1 + rng.below(8))
  roots = numbers(-root_count, 0)

  // This one node settles the tie between the roots.
  odd_one = size
  hierarchy = build(
    "{count} branches of width {width} under {root_count.with_noun("root", "roots")}",
    random_branches(edit rng, count, width, roots) + [(odd_one, -1)],
  )

  drawn = List.filled_by(size / 2, _ => rng.below(size))
  tips = List.filled_by(size / 2, at => size - 1 - at % count * width)
  check("  random nodes queried", () => hierarchy.nearest(drawn) == roots)
  check("  the tips, over and over", () => hierarchy.nearest(tips + [odd_one]) == [-1])
}

// Each node is a child of the next, so the search for depths has all of them open at once.
fn check_ring() {
  links = numbers(1, size).map(node => (node - 1, node))
  chain = build("a chain", links)
  check("  its foot's depth", () => chain.depth(0) == size - 1)
  check("  closed into a ring", () => {
    _ = Hierarchy<Int>.new(links + [(size - 1, 1)]) catch cycle {
      return cycle.nodes == numbers(1, size)
    }

    false
  })
}

fn main() {
  check_ladder()
  check_fan()
  check_tree()
  check_paths()
  check_fork()
  check_ring()

  var rng = random.new(1)
  for root_count in [1, 2, 8, 64, 200] { check_large_queries(edit rng, root_count) }
}

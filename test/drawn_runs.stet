// Runs of edits like those in runs.stet, on drawn hierarchies and in drawn orders.

import ancestors { Edit, Hierarchy }
import random
import ./checks {
  check, check_advised_orders, for_worst_runs, is_as_rebuilt, max_run_bytes, numbers, removing,
}

// The categories share a root and come in any order, and each entry has other parents too.
fn check_drawn_merges(edit rng: random.Rng) {
  var links = List<(Int, Int)>(), order = numbers(0, 30_000)
  for category in order {
    entry = 30_000 + category
    links.extend([(category, -1), (entry, category)])
    for _ in 0..rng.below(3) { links.push((entry, -2 - rng.below(100))) }
  }

  rng.shuffle(edit links)
  rng.shuffle(edit order)
  check("30,000 categories, each merged into another in a drawn order", () => {
    var merged = Hierarchy<Int>.new(links)
    for at in 1..order.size { merged.change([:merge(order[at - 1], order[at])]) }

    merged.children(order[order.size - 1]).size == 30_000 and is_as_rebuilt(merged, [])
  }, for_worst_runs, max_run_bytes)
}

// Each node has one to three parents, drawn from the `reach` nodes before it.
fn drawn_history(edit rng: random.Rng, reach: Int) -> List<(Int, Int)> {
  var links = List<(Int, Int)>()
  for node in 1..100_000 {
    for _ in 0..=rng.below(3) { links.push((node, node - 1 - rng.below(min(node, reach)))) }
  }

  links
}

// One change of links mustn't be slow, whatever their order, even with nodes added among them.
fn check_linked(what: Str, links: [(Int, Int)]) {
  edits = links.flat_map(link => [Edit<Int>.add(link.0), Edit<Int>.link(link.0, link.1)])
  check(what, () => {
    var history = Hierarchy<Int>.new([])
    history.change(edits)
    history.links() == Hierarchy<Int>.new(links).links() and is_as_rebuilt(history, [])
  }, for_worst_runs)
}

// One change that removes the oldest or the newest part mustn't be slow, whatever its order.
fn check_removed(what: Str, links: [(Int, Int)], nodes: [Int]) {
  gone = Set.of(nodes)
  check(what, () => {
    var history = Hierarchy<Int>.new(links)
    left = history.links().filter(link => not gone.has(link.0) and not gone.has(link.1))
    history.change(removing(nodes))
    history.links() == left and is_as_rebuilt(history, [])
  }, for_worst_runs, max_run_bytes)
}

fn check_drawn_history(edit rng: random.Rng, reach: Int) {
  Console.print("a drawn history whose links go back up to {reach} nodes")
  var links = drawn_history(edit rng, reach)
  check_advised_orders(Hierarchy<Int>.new(links))
  check_linked("  linked newest first", links.reversed())

  // These links move few nodes, but each has a long search for a cycle.
  branches = numbers(1_000_000, 1_020_000)
  check_linked(
    "  linked oldest first, and then branches hung under it",
    links + branches.flat_map(top => [(-top, top), (top, 99_999)]),
  )

  rng.shuffle(edit links)
  check_linked("  linked in a drawn order", links)
  check("  a preview of removing the oldest half, oldest first", () => {
    shifts = Hierarchy<Int>.new(links).preview(removing(numbers(0, 50_000)), [(0, 99_999)])
    shifts.size == 1 and shifts[0].before == [0] and shifts[0].after.is_empty()
  }, for_worst_runs)

  for (from, to) in [(0, 50_000), (50_000, 100_000), (0, 100_000)] {
    var nodes = numbers(from, to)
    check_removed("  {from} up to {to} removed, oldest first", links, nodes)
    rng.shuffle(edit nodes)
    check_removed("  the same, in a drawn order", links, nodes)
  }
}

fn main() {
  var rng = random.new(5)
  check_drawn_merges(edit rng)
  for reach in [3, 300] { check_drawn_history(edit rng, reach) }
}

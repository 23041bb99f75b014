// Makes long runs of edits, whose costs mustn't add up, and prints how long they take. It fails if
// one takes far more CPU time or memory than it should.

import ancestors { Edit, Hierarchy }
import random
import ./checks {
  build, check, check_advised_orders, for_long_runs, for_quick_checks, for_worst_runs, is_refused,
  linking, max_run_bytes, numbers, removing,
}

fn entry_of(category: Int) -> Int { 30_000 + category }

fn categories() -> Hierarchy<Int> {
  Hierarchy<Int>.new(numbers(0, 30_000).map(k => (entry_of(k), k)))
}

fn are_merged(merged: Hierarchy<Int>) -> Bool {
  merged.nodes().size == 30_001
    and merged.links().size == 30_000
    and merged.nearest([entry_of(0), entry_of(29_999)]) == [29_999]
    and not merged.has(0)
}

fn check_merge_runs() {
  Console.print("30,000 categories with one entry each")
  onward = numbers(1, 30_000).map(k => Edit<Int>.merge(k - 1, k))
  check("  each merged into the next, in one change", () => {
    var merged = categories()
    merged.change(onward)
    are_merged(merged)
  }, for_long_runs, max_run_bytes)

  check("  the same, in a change for each", () => {
    var merged = categories()
    for step in onward { merged.change([step]) }

    are_merged(merged)
  }, for_long_runs, max_run_bytes)

  check("  the same, in one change that's refused", () => {
    var kept = categories()
    kept.change(onward + [Edit<Int>.remove(0)]) catch refused {
      return refused.position == 29_999
        and refused.reason is :unknown_node(unknown)
        and unknown.node == 0
        and kept.nodes() == categories().nodes()
        and kept.links() == categories().links()
        and kept.nearest([entry_of(0), entry_of(1)]).is_empty()
    }

    false
  }, for_long_runs, max_run_bytes)

  check("  each merged straight into the last", () => {
    var merged = categories()
    for category in 0..29_999 { merged.change([:merge(category, 29_999)]) }

    are_merged(merged)
  }, for_quick_checks, max_run_bytes)

  check("  the same, in one change", () => {
    var merged = categories()
    merged.change(numbers(0, 29_999).map(category => Edit<Int>.merge(category, 29_999)))
    are_merged(merged)
  }, for_quick_checks, max_run_bytes)

  check_advised_orders(categories())
}

// A history in which each second node is a merge, as a walk down from its root meets the links.
fn walked_history() -> List<(Int, Int)> {
  numbers(1, 50_000).map(k => (2 * k, 2 * k - 2))
    + numbers(1, 50_000).reversed().flat_map(k => [(2 * k - 1, 2 * k - 2), (2 * k, 2 * k - 1)])
}

fn is_whole_history(history: Hierarchy<Int>) -> Bool {
  history.nodes().size == 99_999
    and history.links().size == 149_997
    and history.depth(99_998) == 99_998
    and history.nearest([99_998, 99_997]) == [99_997]
}

fn check_link_runs() {
  Console.print("a history of 99,999 nodes")
  links = walked_history()
  check("  linked depth first, in one change", () => {
    var history = Hierarchy<Int>.new([])
    history.change(linking(links))
    is_whole_history(history)
  }, for_long_runs)

  check("  the same, previewed", () => {
    shifts = Hierarchy<Int>.new([]).preview(linking(links), [(99_998, 99_997)])
    shifts.map(shift => shift.after) == [[99_997]]
  }, for_long_runs)

  check("  the same, with a link near its end that closes a cycle", () => {
    var history = Hierarchy<Int>.new([])
    history.change(linking(links[..149_000] + [(0, 4)] + links[149_000..])) catch refused {
      return refused.position == 149_000
        and refused.reason is :cycle(cycle)
        and cycle.nodes == [0, 4, 2]
        and history.nodes().is_empty()
    }

    false
  }, for_worst_runs)

  check("  a change for each link, with a node's parents before its children", () => {
    var history = Hierarchy<Int>.new([])
    for step in linking(links.sorted()) { history.change([step]) }

    is_whole_history(history)
  }, for_quick_checks)

  check("  given to `new`", () => is_whole_history(Hierarchy<Int>.new(links)), for_quick_checks)
  check_advised_orders(Hierarchy<Int>.new(links))
}

// A run that's costly for so few nodes still mustn't pay for a great many links elsewhere.
fn check_run_beside_links() {
  dense = build(
    "2,000 nodes",
    numbers(1000, 2000).flat_map(child => numbers(0, 1000).map(parent => (child, parent))),
  )

  // A copy takes 16 MB, so there's only room for this one.
  check("  a chain grown upward beside them, in one change", () => {
    var edited = copy dense
    edited.change(linking(numbers(5000, 5500).map(node => (node, node + 1))))
    edited.depth(5000) == 500
  }, for_quick_checks, 24_000_000)
}

fn is_cut_short(chain: Hierarchy<Int>) -> Bool {
  not chain.has(0) and chain.depth(20_000) == 0 and chain.depth(199_999) == 179_999
}

fn check_dropping_oldest() {
  chain = build("a chain of 200,000", numbers(1, 200_000).map(node => (node, node - 1)))
  check("  its first 20,000 removed, oldest first, in one change", () => {
    var edited = copy chain
    edited.change(removing(numbers(0, 20_000)))
    is_cut_short(edited)
  }, for_long_runs)

  check("  those unlinked from the rest, and removed newest first, in a change for each", () => {
    var edited = copy chain
    edited.change([:unlink(20_000, 19_999)])
    for node in reverse 0..20_000 { edited.change([:remove(node)]) }

    is_cut_short(edited)
  }, for_quick_checks)

  check_advised_orders(chain)
}

// It has 20 levels of 5,000 nodes.
fn pedigree_links() -> List<(Int, Int)> {
  numbers(5000, 100_000).flat_map(node => {
    parent = node / 5000 * 5000 - 5000 + 2 * node % 5000
    [(node, parent), (node, parent + 1)]
  })
}

fn check_emptying() {
  pedigree = build("a pedigree of 100,000", pedigree_links())

  // The links that these removals would make along the way take 1 GB.
  check("  emptied in no particular order, in one change", () => {
    var edited = copy pedigree
    edited.change(removing(numbers(0, 100_000).map(k => 61_803 * k % 100_000)))
    edited.nodes().is_empty() and edited.links().is_empty()
  }, for_long_runs, max_run_bytes)

  check_advised_orders(pedigree)
}

// If nodes stay both above and below, README.md advises starting from the side that has fewer.
fn check_hollowing() {
  (top, foot) = (-1, -2)
  (highest, lowest) = (numbers(0, 5000), numbers(95_000, 100_000))
  check("  all but its lowest level removed from under one node, from the top down", () => {
    var edited = Hierarchy<Int>.new(pedigree_links() + highest.map(node => (node, top)))
    edited.change(removing(numbers(0, 95_000)))
    edited.links() == lowest.map(node => (node, top))
  }, for_long_runs, max_run_bytes)

  check("  all but its highest level removed from above one node, from the bottom up", () => {
    var edited = Hierarchy<Int>.new(pedigree_links() + lowest.map(node => (foot, node)))
    edited.change(removing(numbers(5000, 100_000).reversed()))
    edited.links().sorted() == highest.map(node => (foot, node))
  }, for_worst_runs, max_run_bytes)
}

// A crowd of nodes are all children of one hub, or all its parents. Hubs are numbered from 0, and
// the crowd has the numbers below.
const crowd_size = 1000

type Side = children | parents
type Move = merged | removed | relinked | replaced | refused

fn crowd_links(side: Side, hub: Int) -> List<(Int, Int)> {
  numbers(-crowd_size, 0).map(member => link_on(side, member, hub))
}

fn link_on(side: Side, member: Int, hub: Int) -> (Int, Int) {
  if side is :children { (member, hub) } else { (hub, member) }
}

// Moves the crowd to another hub. The one that it leaves is still a node afterward.
fn Move.edits(self, side: Side, from: Int, to: Int) -> List<Edit<Int>> {
  match self {
    :merged => [:merge(from, to), :add(from)]
    :removed => linking([link_on(side, from, to)]) + [:remove(from), :add(from)]
    :relinked => crowd_links(side, from).map(link => Edit<Int>.unlink(link.0, link.1))
      + linking(crowd_links(side, to))
    :replaced => removing(numbers(-crowd_size, 0)) + linking(crowd_links(side, to))
    :refused => linking(crowd_links(side, to) + [(to, to)])
  }
}

// However links come and go, a node mustn't keep the room for those that it once had.
fn check_moving_crowd(side: Side, moves: [Move]) {
  hub_count = 1000
  most_held = hub_count + 2 * crowd_size
  check("  {side}, {moves}", () => {
    var hierarchy = Hierarchy<Int>.new(crowd_links(side, 0), numbers(0, hub_count))
    var draws = random.new(4), hub = 0
    for next in 1..hub_count {
      move = moves[draws.below(moves.size)]
      if not is_refused(edit hierarchy, move.edits(side, hub, next)) { hub = next }
    }

    hierarchy.links().sorted() == crowd_links(side, hub)
  }, memory: 700 * most_held)
}

fn check_moving_crowds() {
  Console.print("a crowd that's moved from hub to hub")
  for side in Side.all {
    for move in Move.all { check_moving_crowd(side, [move]) }

    check_moving_crowd(side, Move.all)
  }
}

fn main() {
  check_moving_crowds()
  check_merge_runs()
  check_link_runs()
  check_run_beside_links()
  check_dropping_oldest()
  check_emptying()
  check_hollowing()
}

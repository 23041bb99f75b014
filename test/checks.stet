// What the scripts that time large hierarchies share.

import ancestors { Edit, Hierarchy }
import tasks

// Limits on CPU time. These two are each 30 to 50 times what the slowest query that has it takes.
pub const for_slow_checks = 20s
pub const for_quick_checks = 2s

// A long run of edits should take a few seconds. This leaves room for a slow machine, but not for
// minutes.
pub const for_long_runs = 10s

// For the hardest runs. Unoptimized, as in `stet test --scripts`, these take up to 7 s.
pub const for_worst_runs = 25s

// The most memory that a long run of merges or removals may take.
pub const max_run_bytes = 200_000_000

pub data Wrong { what: Text }
pub data Stopped { what: Text, report: tasks.StopReport }

pub fn check<E: Copy>(
  what: Str,
  is_right: fn() -> Bool fails E,
  limit: Duration = for_slow_checks,
  memory: Int = Size.max_items(),
) {
  start = Clock.monotonic()
  was_right = tasks.isolated(
    limits: tasks.Limits { cpu: :total(limit), memory },
    () => is_right(),
  ) catch tasks.StopReport(report) {
    fail Stopped { what, report }
  }

  if not was_right { fail Wrong { what } }
  Console.print("{what}: {(Clock.monotonic() - start).ms()} ms")
}

pub fn build(shape: Str, links: [(Int, Int)]) -> Hierarchy<Int> {
  start = Clock.monotonic()
  hierarchy = Hierarchy<Int>.new(links)
  Console.print("{shape}, built from {links.size} links: {(Clock.monotonic() - start).ms()} ms")
  hierarchy
}

pub fn numbers(from: Int, to: Int) -> List<Int> { List.filled_by(to - from, at => from + at) }

pub fn linking(links: [(Int, Int)]) -> List<Edit<Int>> {
  links.map(link => Edit<Int>.link(link.0, link.1))
}

pub fn removing(nodes: [Int]) -> List<Edit<Int>> { nodes.map(node => Edit<Int>.remove(node)) }

pub fn is_refused<Node: Key + Copy + Owned>(
  edit hierarchy: Hierarchy<Node>,
  edits: [Edit<Node>],
) -> Bool {
  hierarchy.change(edits) catch _ { return true }
  false
}

pub fn is_as_rebuilt(edited: Hierarchy<Int>, pairs: [(Int, Int)]) -> Bool {
  fresh = Hierarchy<Int>.new(edited.links(), edited.nodes())
  fresh.audit(pairs) == edited.audit(pairs)
    and edited.nodes().all(node => edited.depth(node) == fresh.depth(node))
}

// The orders that README.md advises for edits that each have a change of their own.
pub fn check_advised_orders(whole: Hierarchy<Int>) {
  top_down = whole.links().sorted_by(link => depth_in(whole, link.0))
  check("  linked with a node's parents before its children, in a change for each", () => {
    var grown = Hierarchy<Int>.new([], whole.nodes())
    for step in linking(top_down) { grown.change([step]) }

    grown.links() == whole.links()
  }, for_long_runs)

  leaves_up = whole.nodes().sorted_by(node => -depth_in(whole, node))
  check("  emptied from the leaves up, in a change for each", () => {
    var edited = copy whole
    for step in removing(leaves_up) { edited.change([step]) }

    edited.nodes().is_empty()
  }, for_quick_checks)
}

fn depth_in(hierarchy: Hierarchy<Int>, node: Int) -> Int {
  hierarchy.depth(node) catch _ { panic("only its own nodes are looked up") }
}

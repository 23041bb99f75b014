// Long runs of edits, whose costs mustn't add up.

part of large

// The owner's limit for merging 30,000 categories, in bytes.
const for_merged_categories = 200_000_000

fn entry_of(category: Int) -> Int { 30_000 + category }

fn categories() -> Hierarchy<Int> {
  Hierarchy<Int>.new(numbers(0, 30_000).map(k => (entry_of(k), k)))
}

fn are_merged(merged: Hierarchy<Int>) -> Bool {
  merged.nodes().size == 30_001
    and merged.links().size == 30_000
    and merged.nearest([entry_of(0), entry_of(29_999)]) == [29_999]
    and not merged.has(0)
}

fn check_merge_runs() {
  Console.print("30,000 categories with one entry each")
  onward = numbers(1, 30_000).map(k => Edit<Int>.merge(k - 1, k))
  check("  each merged into the next, in one change", () => {
    var merged = categories()
    merged.change(onward)
    are_merged(merged)
  }, 3m, for_merged_categories)

  check("  the same, in a change for each", () => {
    var merged = categories()
    for step in onward { merged.change([step]) }

    are_merged(merged)
  }, 3m, for_merged_categories)

  check("  the same, in one change that's refused", () => {
    var kept = categories()
    kept.change(onward + [Edit<Int>.remove(0)]) catch refused {
      return refused.position == 29_999
        and refused.reason is :unknown_node(unknown)
        and unknown.node == 0
        and kept.nodes() == categories().nodes()
        and kept.links() == categories().links()
        and kept.nearest([entry_of(0), entry_of(1)]).is_empty()
    }

    false
  }, 3m, for_merged_categories)
}

fn check_runs() { check_merge_runs() }

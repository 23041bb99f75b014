// 3 is a child of 0 and of 2, which lies below 0 by way of 1. 4 is a child of 0 and of the root 5.
fn example() -> Dag { Dag.new(6, [(1, 0), (2, 1), (3, 2), (3, 0), (4, 0), (4, 5)]) }

test "a way up takes a direct link, and a detour goes round it" {
  var budget = Budget.new(0, 0)
  expect way_up(example(), 3, 0, edit budget) == [3, 0]
  expect detour(example(), 3, 0, edit budget) == [3, 2, 1, 0]
}

test "a direct link alone is no detour" {
  var budget = Budget.new(0, 0)
  expect way_up(example(), 4, 0, edit budget) == [4, 0]
  expect detour(example(), 4, 0, edit budget) is none
}

test "no detour leads down, or to an unrelated node" {
  var budget = Budget.new(0, 0)
  expect detour(example(), 0, 3, edit budget) is none
  expect detour(example(), 3, 5, edit budget) is none
}

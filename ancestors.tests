fn foods() -> Hierarchy<Text> {
  Hierarchy<Text>.new(
    [
      ("tomato", "fruit"),
      ("tomato", "salad"),
      ("cucumber", "fruit"),
      ("cucumber", "salad"),
      ("lettuce", "salad"),
      ("apple", "fruit"),
      ("cherry tomato", "tomato"),
      ("fruit", "food"),
      ("salad", "food"),
    ],
    nodes: ["granite"],
  )
}

test "a hierarchy has the nodes of its links, and those that were listed" {
  expect foods().has("tomato") and foods().has("food") and foods().has("granite")
  expect not foods().has("Tomato")
  expect not Hierarchy<Text>.new([]).has("")
}

test "a depth is the longest way up to a root" {
  steps = Hierarchy<Int>.new([(3, 0), (3, 2), (2, 1), (1, 0)], nodes: [9])
  expect [0, 1, 2, 3, 9].map(node => steps.depth(node)) == [0, 1, 2, 3, 0]
  expect steps.depth(4) fails UnknownNode { node: 4 }
}

test "a link may be given twice" {
  expect Hierarchy<Int>.new([(1, 0), (1, 0)], nodes: [1, 1]).depth(1) == 1
}

test "a cycle is refused, and named without the nodes that lead to it" {
  expect Hierarchy<Int>.new([(7, 1), (1, 2), (2, 3), (3, 1), (3, 8)]) fails Cycle {
    nodes: [1, 2, 3],
  }

  expect Hierarchy<Int>.new([(1, 1)]) fails Cycle { nodes: [1] }
}

test "a failure says what's wrong" {
  expect "{Cycle<Int> { nodes: [1, 2] }}" == "the links form a cycle through [1, 2]"
  expect "{UnknownNode<Text> { node: "kale" }}" == "kale isn't in the hierarchy"
}

fn subjects() -> Hierarchy<Text> {
  Hierarchy<Text>.new(
    [
      ("tomato", "fruit"),
      ("tomato", "salad"),
      ("cucumber", "fruit"),
      ("cucumber", "salad"),
      ("lettuce", "salad"),
      ("apple", "fruit"),
      ("cherry tomato", "tomato"),
      ("fruit", "food"),
      ("salad", "food"),
    ],
    nodes: ["granite"],
  )
}

test "a hierarchy has the nodes of its links, and those that were listed" {
  expect subjects().has("tomato") and subjects().has("food") and subjects().has("granite")
  expect not subjects().has("Tomato")
  expect not Hierarchy<Text>.new([]).has("")
}

test "a depth is the longest way up to a root" {
  steps = Hierarchy<Int>.new([(3, 0), (3, 2), (2, 1), (1, 0)], nodes: [9])
  expect [0, 1, 2, 3, 9].map(node => steps.depth(node)) == [0, 1, 2, 3, 0]
  expect steps.depth(4) fails UnknownNode { node: 4 }
}

test "a depth has no small limit" {
  chain = Hierarchy<Int>.new(List.filled_by(70_000, node => (node + 1, node)))
  for node in [255, 256, 65_535, 65_536, 70_000] { expect chain.depth(node) == node }
}

test "a link may be given twice" {
  expect Hierarchy<Int>.new([(1, 0), (1, 0)], nodes: [1, 1]).depth(1) == 1
}

test "a cycle is refused, and named without the nodes that lead to it" {
  expect Hierarchy<Int>.new([(7, 1), (1, 2), (2, 3), (3, 1), (3, 8)]) fails Cycle {
    nodes: [1, 2, 3],
  }

  expect Hierarchy<Int>.new([(1, 1)]) fails Cycle { nodes: [1] }
}

test "a failure says what's wrong" {
  expect "{Cycle<Int> { nodes: [1, 2] }}" == "the links form a cycle through [1, 2]"
  expect "{UnknownNode<Text> { node: "kale" }}" == "kale isn't in the hierarchy"
  expect "{EmptyQuery {}}" == "a query needs at least one node"
}

test "two nodes can have one nearest ancestor, several or none" {
  expect subjects().nearest(["tomato", "lettuce"]) == ["salad"]
  expect subjects().nearest(["apple", "lettuce"]) == ["food"]
  expect subjects().nearest(["tomato", "cucumber"]) == ["fruit", "salad"]
  expect subjects().nearest(["tomato", "granite"]) == []
}

test "a node is its own ancestor" {
  expect subjects().nearest(["tomato"]) == ["tomato"]
  expect subjects().nearest(["tomato", "tomato"]) == ["tomato"]
  expect subjects().nearest(["cherry tomato", "tomato"]) == ["tomato"]
}

test "a third node can settle a tie, or move the answer up" {
  expect subjects().nearest(["tomato", "cucumber", "apple"]) == ["fruit"]
  expect subjects().nearest(["tomato", "apple", "lettuce"]) == ["food"]
}

test "a shortcut to the root doesn't make the root an answer" {
  links = [(4, 0), (5, 0), (4, 3), (5, 3), (3, 2), (2, 1), (1, 0)]
  expect Hierarchy<Int>.new(links).nearest([4, 5]) == [3]
}

test "answers at different depths are all found, deepest first" {
  links = [(4, 9), (5, 9), (4, 3), (5, 3), (3, 2), (2, 1), (1, 0)]
  expect Hierarchy<Int>.new(links).nearest([4, 5]) == [3, 9]
}

test "every node of a large query counts, wherever it falls among the climbs" {
  size = each(62, 63, 64, 65, 125, 126, 127)
  leaves = List.filled_by(size, leaf => leaf)
  for odd_one in leaves {
    var links = leaves.map(leaf => (leaf, -1))
    links.append(leaves.filter(leaf => leaf != odd_one).map(leaf => (leaf, -2)))
    links.append(leaves.map(leaf => (leaf, -3)))
    expect Hierarchy<Int>.new(links, nodes: leaves).nearest(leaves) == [-1, -3]
  }
}

test "a node that a sample would miss still counts, whichever of many tied answers it lacks" {
  roots = List.filled_by(each(2, 63, 64, 127), at => -1 - at)
  (first, second, odd_one) = (0, 1, 2)
  query = List.filled_by(1000, at => if at % 2 == 0 { first } else { second }) + [odd_one]
  for lacked in roots {
    others = roots.filter(root => root != lacked)
    links =
      roots.flat_map(root => [(first, root), (second, root)]) + others.map(root => (odd_one, root))
    expect Hierarchy<Int>.new(links).nearest(query) == others
  }
}

test "a large query in which every node rules out an answer of its own" {
  leaves = List.filled_by(600, leaf => leaf)
  roots = List.filled_by(leaves.size + 1, at => -1 - at)
  links = leaves.flat_map(leaf => roots.filter(root => root != -1 - leaf).map(root => (leaf, root)))
  expect Hierarchy<Int>.new(links).nearest(leaves) == [-601]
}

test "a query that's empty or names an unknown node is refused" {
  expect subjects().nearest([]) fails EmptyQuery {}
  expect subjects().nearest(["tomato", "granite", "kale"]) fails UnknownNode { node: "kale" }
}

test "trimming drops the members that lie above another, and repeats" {
  expect subjects().most_specific(["food", "apple", "salad", "cherry tomato", "apple", "granite"])
    == ["cherry tomato", "apple", "granite"]
  expect subjects().most_specific(["salad", "fruit"]) == ["fruit", "salad"]
  expect subjects().most_specific([]) == []
  expect subjects().most_specific(["kale"]) fails UnknownNode { node: "kale" }
}

test "each side gets the ancestors that the other lacks" {
  expect subjects().one_sided(["cherry tomato"], ["lettuce"])
    == OneSided<Text> { left: ["cherry tomato", "tomato", "fruit"], right: ["lettuce"] }
  expect subjects().one_sided(["food"], ["apple"])
    == OneSided<Text> { left: [], right: ["apple", "fruit"] }
  expect subjects().one_sided(["apple"], ["apple"]) == OneSided<Text> { left: [], right: [] }
  expect subjects().one_sided(["apple"], ["kale"]) fails UnknownNode { node: "kale" }
}

test "a side can have several nodes, or none" {
  expect subjects().one_sided(["apple", "lettuce"], ["tomato"])
    == OneSided<Text> { left: ["lettuce", "apple"], right: ["tomato"] }
  expect subjects().one_sided(["apple"], []).left == ["apple", "fruit", "food"]
}

test "an audit reports the pairs with several answers, and apart from them those with none" {
  audit = subjects()
    .audit([("tomato", "apple"), ("cucumber", "tomato"), ("granite", "food"), ("apple", "apple")])
  expect audit.ambiguous
    == [Ambiguity<Text> { pair: ("cucumber", "tomato"), nearest: ["fruit", "salad"] }]
  expect audit.unrelated == [("granite", "food")]
}

test "an audit of an unknown node is refused" {
  expect subjects().audit([("tomato", "apple"), ("apple", "kale")]) fails UnknownNode {
    node: "kale",
  }
}

test "a failure names the first unknown node that was given" {
  (first, second) = each(("kale", "okra"), ("okra", "kale"))
  expect subjects().nearest(["apple", first, second]) fails UnknownNode { node: first }
  expect subjects().most_specific(["apple", first, second]) fails UnknownNode { node: first }
  expect subjects().one_sided(["apple", first], [second]) fails UnknownNode { node: first }
  expect subjects().one_sided([first, second], []) fails UnknownNode { node: first }
  expect subjects().one_sided(["apple"], [first, second]) fails UnknownNode { node: first }
  expect subjects().audit([(first, second)]) fails UnknownNode { node: first }
  expect subjects().audit([("apple", first), (second, "apple")]) fails UnknownNode { node: first }
}

data Subject { scheme: Text, code: Int }

test "a node can be a record" {
  root = Subject { scheme: "dewey", code: 500 }
  (first, second) = (Subject { ..root, code: 510 }, Subject { ..root, code: 520 })
  expect Hierarchy<Subject>.new([(first, root), (second, root)]).nearest([first, second]) == [root]
}

test "answers of equal depth come in the order that they were first named" {
  links = [(1, 8), (1, 7), (2, 7), (2, 8)]
  expect Hierarchy<Int>.new(links).nearest([2, 1]) == [8, 7]
  expect Hierarchy<Int>.new(links, nodes: [7]).nearest([2, 1]) == [7, 8]
}

test "parents and children come deepest first, and then in the order first met" {
  links = [(5, 0), (5, 2), (5, 1), (5, 2), (1, 0), (2, 0), (4, 0)]
  hierarchy = Hierarchy<Int>.new(links, nodes: [4, 1])
  expect hierarchy.parents(5) == [1, 2, 0] and hierarchy.parents(0) == []
  expect hierarchy.children(0) == [5, 4, 1, 2] and hierarchy.children(5) == []
  expect hierarchy.parents(3) fails UnknownNode { node: 3 }
  expect hierarchy.children(3) fails UnknownNode { node: 3 }
}

test "nodes and links are read back once each, in the order first met" {
  hierarchy = Hierarchy<Int>.new([(5, 0), (2, 0), (5, 2), (5, 1), (5, 0)], nodes: [9, 1, 9])
  expect hierarchy.nodes() == [9, 1, 5, 0, 2]
  expect hierarchy.links() == [(5, 1), (5, 0), (5, 2), (2, 0)]
  expect Hierarchy<Int>.new([]).nodes() == [] and Hierarchy<Int>.new([]).links() == []
}

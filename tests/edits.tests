// The cases from the ticket that asked for edits, and others that a caller would try.

import ancestors { Cycle, Edit, Hierarchy, RefusedEdit, UnknownNode }

fn foods() -> Hierarchy<Text> {
  Hierarchy<Text>.new([
    ("tomato", "fruit"),
    ("tomato", "salad"),
    ("cucumber", "fruit"),
    ("cucumber", "salad"),
    ("lettuce", "salad"),
    ("fruit", "food"),
    ("salad", "food"),
  ])
}

fn changed(edits: [Edit<Text>]) -> Hierarchy<Text> {
  var hierarchy = foods()
  hierarchy.change(edits)
  hierarchy
}

fn expect_unchanged(hierarchy: Hierarchy<Text>) {
  expect hierarchy.nodes() == foods().nodes() and hierarchy.links() == foods().links()
  for node in hierarchy.nodes() {
    expect hierarchy.depth(node) == foods().depth(node)
    expect hierarchy.children(node) == foods().children(node)
  }
}

// Why the edits are refused. It checks that they leave no trace.
fn refusal_of(edits: [Edit<Text>]) -> RefusedEdit<Text>? {
  var hierarchy = foods()
  hierarchy.change(edits) catch refused {
    expect_unchanged(hierarchy)
    return refused
  }

  none
}

fn cycle_at(position: Size, nodes: [Text]) -> RefusedEdit<Text> {
  RefusedEdit { position, reason: :cycle(Cycle<Text> { nodes }) }
}

test "a new category mends a tie" {
  mended = changed([
    :link("crudites", "fruit"),
    :link("crudites", "salad"),
    :link("tomato", "crudites"),
    :link("cucumber", "crudites"),
  ])

  expect mended.nearest(["tomato", "cucumber"]) == ["crudites"]
  audit = mended.audit([("tomato", "cucumber")])
  expect audit.ambiguous == [] and audit.unrelated == []
  expect mended.depth("tomato") == 3
  expect mended.parents("tomato") == ["crudites", "fruit", "salad"]
  expect mended.children("salad") == ["tomato", "cucumber", "lettuce", "crudites"]
}

test "no edits, a known node and a known link change nothing" {
  expect_unchanged(changed([]))
  expect_unchanged(changed([:add("fruit"), :link("tomato", "fruit")]))
}

test "new nodes come after all older ones, and a child before its parent" {
  expect changed([:add("salt"), :link("granite", "rock"), :add("granite")]).nodes()
    == foods().nodes() + ["salt", "granite", "rock"]
}

test "a link that would close a cycle refuses the whole change" {
  var hierarchy = foods()
  expect hierarchy.change([:link("kale", "salad"), :link("food", "lettuce")]) fails RefusedEdit {
    position: 1,
    reason: :cycle(Cycle { nodes: ["food", "lettuce", "salad"] }),
  }

  expect hierarchy.depth("kale") fails UnknownNode { node: "kale" }
  expect hierarchy.depth("food") == 0
  expect_unchanged(hierarchy)
}

test "a link from a node to itself is a cycle, even if the node is new" {
  node = each("food", "tomato", "kale")
  expect refusal_of([:link(node, node)]) == cycle_at(0, [node])
}

test "a refused change gives depths back, and its nodes count as never met" {
  var hierarchy = foods()
  expect hierarchy.change([:link("food", "goods"), :add("salt"), :link("goods", "goods")]) fails _
  expect_unchanged(hierarchy)
  hierarchy.change([:add("salt"), :add("goods")])
  expect hierarchy.nodes() == foods().nodes() + ["salt", "goods"]
  expect hierarchy.children("goods") == []
}

test "a refusal says which edit was wrong, and why" {
  expect "{cycle_at(1, ["a"])}" == `edit 1 was refused: the links form a cycle through ["a"]`
}

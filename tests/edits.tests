// Worked cases of changes and previews, most of them on README.md's hierarchy of foods.

import ancestors { Cycle, Edit, Hierarchy, NoSuchLink, RefusedEdit, Shift, UnknownNode }
import ./helpers { refusal_of }

fn foods() -> Hierarchy<Text> {
  Hierarchy<Text>.new([
    ("tomato", "fruit"),
    ("tomato", "salad"),
    ("cucumber", "fruit"),
    ("cucumber", "salad"),
    ("lettuce", "salad"),
    ("fruit", "food"),
    ("salad", "food"),
  ])
}

fn changed(edits: [Edit<Text>]) -> Hierarchy<Text> {
  var hierarchy = foods()
  hierarchy.change(edits)
  hierarchy
}

fn expect_unchanged(hierarchy: Hierarchy<Text>) {
  expect hierarchy.nodes() == foods().nodes() and hierarchy.links() == foods().links()
  for node in hierarchy.nodes() {
    expect hierarchy.depth(node) == foods().depth(node)
    expect hierarchy.children(node) == foods().children(node)
  }
}

// Why the edits are refused. It checks that they leave no trace.
fn refusal_in_foods(edits: [Edit<Text>]) -> RefusedEdit<Text>? {
  var hierarchy = foods()
  refused = try refusal_of(edit hierarchy, edits)
  expect_unchanged(hierarchy)
  refused
}

fn cycle_at(position: Size, nodes: [Text]) -> RefusedEdit<Text> {
  RefusedEdit { position, reason: :cycle(Cycle<Text> { nodes }) }
}

fn unknown_at(position: Size, node: Text) -> RefusedEdit<Text> {
  RefusedEdit { position, reason: :unknown_node(UnknownNode { node }) }
}

fn no_link_at(position: Size, child: Text, parent: Text) -> RefusedEdit<Text> {
  RefusedEdit { position, reason: :no_such_link(NoSuchLink { child, parent }) }
}

test "a new category mends a tie" {
  mended = changed([
    :link("crudites", "fruit"),
    :link("crudites", "salad"),
    :link("tomato", "crudites"),
    :link("cucumber", "crudites"),
  ])

  expect mended.nearest(["tomato", "cucumber"]) == ["crudites"]
  audit = mended.audit([("tomato", "cucumber")])
  expect audit.ambiguous == [] and audit.unrelated == []
  expect mended.depth("tomato") == 3
  expect mended.parents("tomato") == ["crudites", "fruit", "salad"]
  expect mended.children("salad") == ["tomato", "cucumber", "lettuce", "crudites"]
}

test "no edits, a known node and a known link change nothing" {
  expect_unchanged(changed([]))
  expect_unchanged(changed([:add("fruit"), :link("tomato", "fruit")]))
}

test "new nodes come after all older ones, and a child before its parent" {
  expect changed([:add("salt"), :link("granite", "rock"), :add("granite")]).nodes()
    == foods().nodes() + ["salt", "granite", "rock"]
}

test "a link that would close a cycle refuses the whole change" {
  var hierarchy = foods()
  expect hierarchy.change([:link("kale", "salad"), :link("food", "lettuce")]) fails RefusedEdit {
    position: 1,
    reason: :cycle(Cycle { nodes: ["food", "lettuce", "salad"] }),
  }

  expect hierarchy.depth("kale") fails UnknownNode { node: "kale" }
  expect hierarchy.depth("food") == 0
  expect_unchanged(hierarchy)
}

test "a link from a node to itself is a cycle, even if the node is new" {
  node = each("food", "tomato", "kale")
  expect refusal_in_foods([:link(node, node)]) == cycle_at(0, [node])
}

test "a refused change gives depths back, and its nodes count as never met" {
  var hierarchy = foods()
  expect hierarchy.change([:link("food", "goods"), :add("salt"), :link("goods", "goods")]) fails _
  expect_unchanged(hierarchy)
  hierarchy.change([:add("salt"), :add("goods")])
  expect hierarchy.nodes() == foods().nodes() + ["salt", "goods"]
  expect hierarchy.children("goods") == []
}

test "a link can be turned round, but only once it's gone" {
  turned = changed([:unlink("salad", "food"), :link("food", "salad")])
  expect turned.depth("tomato") == 3 and turned.depth("lettuce") == 1
  expect turned.nearest(["tomato", "cucumber"]) == ["fruit"]
  expect refusal_in_foods([:link("food", "salad"), :unlink("salad", "food")])
    == cycle_at(0, ["food", "salad"])
}

test "only a direct link can be unlinked, and an unknown child is named first" {
  expect refusal_in_foods([:unlink("tomato", "food")]) == no_link_at(0, "tomato", "food")
  expect refusal_in_foods([:unlink("food", "fruit")]) == no_link_at(0, "food", "fruit")
  expect refusal_in_foods([:unlink("kale", "okra")]) == unknown_at(0, "kale")
  expect refusal_in_foods([:unlink("fruit", "food"), :unlink("fruit", "okra")])
    == unknown_at(1, "okra")
}

test "one unlink undoes a link that was given twice, and both nodes stay" {
  parted = changed([:link("lettuce", "salad"), :unlink("lettuce", "salad")])
  expect parted.has("lettuce") and parted.has("salad") and parted.depth("lettuce") == 0
  expect parted.nearest(["lettuce", "tomato"]) == []

  var twice = Hierarchy<Int>.new([(1, 0), (1, 0)])
  twice.change([:unlink(1, 0)])
  expect twice.nodes() == [1, 0] and twice.links() == []
}

test "a removed node's children move up to its parents" {
  flatter = changed([:remove("salad")])
  expect flatter.nodes() == ["tomato", "fruit", "cucumber", "lettuce", "food"]
  expect flatter.links() == [
    ("tomato", "fruit"),
    ("tomato", "food"),
    ("fruit", "food"),
    ("cucumber", "fruit"),
    ("cucumber", "food"),
    ("lettuce", "food"),
  ]

  expect flatter.depth("lettuce") == 1 and flatter.depth("tomato") == 2
  expect flatter.nearest(["tomato", "lettuce"]) == ["food"]
  expect flatter.nearest(["tomato", "cucumber"]) == ["fruit"]
  expect flatter.nearest(["tomato", "salad"]) fails UnknownNode { node: "salad" }
}

test "a removed node is unknown to later edits, and comes back if one is refused" {
  expect refusal_in_foods([:remove("kale")]) == unknown_at(0, "kale")
  expect refusal_in_foods([:remove("lettuce"), :unlink("lettuce", "salad")])
    == unknown_at(1, "lettuce")

  // Here the two come back in each other's places before the refusal.
  expect refusal_in_foods([
    :remove("fruit"),
    :remove("salad"),
    :link("fruit", "salad"),
    :remove("kale"),
  ]) == unknown_at(3, "kale")
}

fn renew_fruit() -> List<Edit<Text>> {
  [:remove("fruit"), :link("fruit", "food"), :link("tomato", "fruit"), :link("cucumber", "fruit")]
}

test "a node that's removed and added again is new" {
  expect changed(renew_fruit()).nearest(["tomato", "cucumber"]) == ["salad", "fruit"]
  expect changed([:remove("fruit"), :add("fruit")]).children("fruit") == []
}

test "a refusal says which edit was wrong, and why" {
  expect "{cycle_at(1, ["a"])}" == `edit 1 was refused: the links form a cycle through ["a"]`
  expect "{unknown_at(0, "kale")}" == "edit 0 was refused: kale isn't in the hierarchy"
  expect "{no_link_at(2, "a", "b")}" == "edit 2 was refused: a isn't a direct child of b"
}

test "a preview reports the pairs whose answers would change, and changes nothing" {
  hierarchy = foods()
  pairs: List<(Text, Text)> = [("tomato", "lettuce"), ("tomato", "cucumber"), ("fruit", "lettuce")]
  shifts = hierarchy.preview([:link("fruit", "salad")], pairs)
  expect shifts == [
    Shift<Text> { pair: ("tomato", "cucumber"), before: ["fruit", "salad"], after: ["fruit"] },
    Shift<Text> { pair: ("fruit", "lettuce"), before: ["food"], after: ["salad"] },
  ]

  expect hierarchy.preview([:link("fruit", "salad")], pairs + pairs) == shifts + shifts
  expect hierarchy.preview([], pairs) == []
  expect hierarchy.nearest(["tomato", "cucumber"]) == ["fruit", "salad"]
  expect_unchanged(hierarchy)
}

test "the same answers in another order are no change" {
  expect foods().preview(renew_fruit(), [("tomato", "cucumber")]) == []
}

test "a pair has no answers while one of its nodes is absent" {
  edits: List<Edit<Text>> = [:remove("lettuce"), :link("kale", "salad")]
  pairs: List<(Text, Text)> = [("tomato", "lettuce"), ("kale", "tomato")]
  expect foods().preview(edits, pairs) == [
    Shift<Text> { pair: ("tomato", "lettuce"), before: ["salad"], after: [] },
    Shift<Text> { pair: ("kale", "tomato"), before: [], after: ["salad"] },
  ]

  expect foods().preview(edits, [("kale", "lettuce")]) == []
  expect foods().preview(edits, pairs + [("tomato", "okra")]) fails UnknownNode { node: "okra" }
}

test "a preview names the first node that's absent both before and after" {
  edits: List<Edit<Text>> = [:add("kale"), :add("okra"), :remove("okra")]
  expect foods().preview(edits, [("kale", "okra"), ("yam", "yam")]) fails UnknownNode {
    node: "okra",
  }

  expect foods().preview(edits, [("yam", "okra")]) fails UnknownNode { node: "yam" }
}

test "a preview refuses its edits before it looks at the pairs" {
  expect foods().preview([:add("kale"), :remove("yam")], [("okra", "okra")]) fails RefusedEdit {
    position: 1,
    reason: :unknown_node(UnknownNode { node: "yam" }),
  }
}

test "merging a duplicate mends a tie" {
  merged = changed([:merge("salad", "fruit")])
  expect merged.nodes() == ["tomato", "fruit", "cucumber", "lettuce", "food"]
  expect merged.links()
    == [("tomato", "fruit"), ("fruit", "food"), ("cucumber", "fruit"), ("lettuce", "fruit")]
  expect merged.nearest(["tomato", "cucumber"]) == ["fruit"]
  audit = merged.audit([("tomato", "cucumber")])
  expect audit.ambiguous == [] and audit.unrelated == []
  expect merged.nearest(["tomato", "salad"]) fails UnknownNode { node: "salad" }
}

test "the kept node gains the duplicate's parents and children, and depths follow" {
  merged = changed([
    :link("tomatoes", "nightshade"),
    :link("nightshade", "vegetable"),
    :link("vegetable", "food"),
    :link("roma", "tomatoes"),
    :merge("tomatoes", "tomato"),
  ])

  expect merged.parents("tomato") == ["nightshade", "fruit", "salad"]
  expect merged.children("tomato") == ["roma"]
  expect merged.depth("tomato") == 3 and merged.depth("roma") == 4
  expect merged.nearest(["roma", "cucumber"]) == ["fruit", "salad"]
}

test "the kept node keeps its own place, even if the duplicate is older" {
  produce: List<Edit<Text>> = [
    :link("tomato", "produce"),
    :link("cucumber", "produce"),
    :link("produce", "food"),
  ]
  expect changed(produce + [:merge("fruit", "produce")]).nearest(["tomato", "cucumber"])
    == ["salad", "produce"]
  expect changed(produce + [:merge("produce", "fruit")]).nearest(["tomato", "cucumber"])
    == ["fruit", "salad"]
}

test "a merge needs two known nodes, and an unknown duplicate is named first" {
  expect refusal_in_foods([:merge("okra", "kale")]) == unknown_at(0, "okra")
  expect refusal_in_foods([:merge("tomato", "kale")]) == unknown_at(0, "kale")
  expect refusal_in_foods([:merge("okra", "okra")]) == unknown_at(0, "okra")
}

test "merging a known node into itself does nothing" {
  node = each("tomato", "salad", "food")
  expect_unchanged(changed([:merge(node, node)]))
}

test "a merged duplicate is unknown to later edits, and comes back if one is refused" {
  var hierarchy = foods()
  expect hierarchy.change([
    :merge("salad", "fruit"),
    :unlink("lettuce", "salad"),
  ]) fails RefusedEdit { position: 1, reason: :unknown_node(UnknownNode { node: "salad" }) }

  expect_unchanged(hierarchy)
  expect hierarchy.nearest(["tomato", "cucumber"]) == ["fruit", "salad"]
}

test "a merged duplicate that's added again is new" {
  renewed = changed([:merge("tomato", "cucumber"), :add("tomato")])
  expect renewed.nodes() == ["fruit", "salad", "cucumber", "lettuce", "food", "tomato"]
  expect renewed.depth("tomato") == 0
  expect renewed.nearest(["tomato", "cucumber"]) == []
}

test "a preview of a merge reports its answers, and none for the duplicate" {
  hierarchy = foods()
  pairs: List<(Text, Text)> = [
    ("tomato", "cucumber"),
    ("tomato", "food"),
    ("tomato", "lettuce"),
    ("salad", "lettuce"),
  ]
  expect hierarchy.preview([:merge("salad", "fruit")], pairs) == [
    Shift<Text> { pair: ("tomato", "cucumber"), before: ["fruit", "salad"], after: ["fruit"] },
    Shift<Text> { pair: ("tomato", "lettuce"), before: ["salad"], after: ["fruit"] },
    Shift<Text> { pair: ("salad", "lettuce"), before: ["salad"], after: [] },
  ]

  expect hierarchy.has("salad")
}

test "a child and its direct parent can be merged either way, and their link goes" {
  upward = changed([:merge("salad", "food")])
  expect upward.parents("food") == []
  expect upward.children("food") == ["tomato", "cucumber", "fruit", "lettuce"]

  downward = changed([:merge("food", "salad")])
  expect downward.parents("salad") == [] and downward.depth("lettuce") == 1
  expect downward.children("salad") == ["tomato", "cucumber", "fruit", "lettuce"]
}

test "a merge of a chain's two ends is refused as a cycle" {
  links: List<(Text, Text)> = [("lettuce", "salad"), ("salad", "food")]
  var chain = Hierarchy<Text>.new(links)
  expect refusal_of(edit chain, [:merge("lettuce", "food")]) == cycle_at(0, ["food", "salad"])
  expect chain.nodes() == ["lettuce", "salad", "food"] and chain.links() == links
}

test "two nodes with a third between them can't be merged, even if they're linked directly too" {
  expect refusal_in_foods([:merge("lettuce", "food")]) == cycle_at(0, ["food", "salad"])
  expect refusal_in_foods([:merge("food", "lettuce")]) == cycle_at(0, ["lettuce", "salad"])
  expect refusal_in_foods([:link("cos", "lettuce"), :link("cos", "food"), :merge("cos", "food")])
    == cycle_at(2, ["food", "lettuce", "salad"])
}

test "a preview of an unlink reports an answer that moves up, and a tie that's settled" {
  pairs: List<(Text, Text)> = [
    ("tomato", "lettuce"),
    ("cucumber", "lettuce"),
    ("tomato", "cucumber"),
  ]
  expect foods().preview([:unlink("tomato", "salad")], pairs) == [
    Shift<Text> { pair: ("tomato", "lettuce"), before: ["salad"], after: ["food"] },
    Shift<Text> { pair: ("tomato", "cucumber"), before: ["fruit", "salad"], after: ["fruit"] },
  ]
}

test "an audit after a change reports a pair each time that it's given" {
  tied: (Text, Text) = ("tomato", "cucumber")
  turned: (Text, Text) = ("cucumber", "tomato")
  apart: (Text, Text) = ("granite", "food")
  audit =
    changed([:add("granite")]).audit([tied, apart, turned, ("granite", "granite"), tied, apart])
  expect audit.ambiguous.map(found => found.pair) == [tied, turned, tied]
  expect audit.ambiguous.all(found => found.nearest == ["fruit", "salad"])
  expect audit.unrelated == [apart, apart]
}

test "removing the only root makes roots of its children" {
  rootless = changed([:remove("food")])
  expect rootless.depth("fruit") == 0 and rootless.depth("salad") == 0
  expect rootless.depth("tomato") == 1
  expect rootless.nearest(["fruit", "lettuce"]) == []
  expect rootless.nearest(["tomato", "cucumber"]) == ["fruit", "salad"]
  sides = rootless.one_sided(["tomato"], ["lettuce"])
  expect sides.left == ["tomato", "fruit"] and sides.right == ["lettuce"]
}

test "a node that's removed and linked again is read back last, even after a rebuild" {
  edited = changed([
    :remove("fruit"),
    :add("salt"),
    :link("fruit", "food"),
    :link("tomato", "fruit"),
    :link("cucumber", "fruit"),
  ])

  for hierarchy in [edited, Hierarchy<Text>.new(edited.links(), edited.nodes())] {
    expect hierarchy.nodes() == ["tomato", "salad", "cucumber", "lettuce", "food", "salt", "fruit"]
    expect hierarchy.links() == [
      ("tomato", "salad"),
      ("tomato", "food"),
      ("tomato", "fruit"),
      ("salad", "food"),
      ("cucumber", "salad"),
      ("cucumber", "food"),
      ("cucumber", "fruit"),
      ("lettuce", "salad"),
      ("fruit", "food"),
    ]

    expect hierarchy.nearest(["tomato", "cucumber"]) == ["salad", "fruit"]
  }
}

test "making a link again can change which of two cycles is named" {
  expect refusal_in_foods([:link("food", "tomato")]) == cycle_at(0, ["food", "tomato", "fruit"])

  var relinked = changed([:unlink("tomato", "fruit"), :link("tomato", "fruit")])
  expect refusal_of(edit relinked, [:link("food", "tomato")])
    == cycle_at(0, ["food", "tomato", "salad"])
}

// Each link moves all the nodes below it, so the end of this run is made at once.
fn chain_upward() -> List<Edit<Int>> { List.filled_by(1000, k => Edit<Int>.link(k, k + 1)) }

test "a preview of a costly run of links changes nothing" {
  apart = Hierarchy<Int>.new([], nodes: [0, 500])
  expect apart.preview(chain_upward(), [(0, 500)])
    == [Shift<Int> { pair: (0, 500), before: [], after: [500] }]
  expect apart.nodes() == [0, 500] and apart.links() == []
}

test "one change can have a costly run of links, an unlink and a costly run of removals" {
  var chain = Hierarchy<Int>.new([])
  removals = List.filled_by(500, at => Edit<Int>.remove(1000 - at))
  chain.change(chain_upward() + [Edit<Int>.unlink(499, 500)] + removals)
  expect chain.nodes().size == 501 and chain.links().size == 499
  expect chain.depth(0) == 499 and chain.depth(500) == 0
  expect chain.nearest([0, 500]) == []
}

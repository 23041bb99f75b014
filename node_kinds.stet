// The kinds of node that the package is proved for. Generic code is only proved for the types that
// it's used with, so this makes every call with twelve of the kinds that README.md lists. A new
// call has to be added to `use_calls`.

part of proved

// With Text and Int, the laws are proved as well as the calls.
pub fn use_all_with_text(links: [(Text, Text)], first: Text, second: Text) {
  use_all(links, first, second)
}

pub fn use_all_with_int(links: [(Int, Int)], first: Int, second: Int) {
  use_all(links, first, second)
}

pub data Code { scheme: Text, number: Int }
pub data Number { number: Int }
pub type Place = leaf(Int) | top
pub type ShortText = Text where 1 <= it.size <= 320
pub type SmallInt = Int where 1 <= it <= 999

// A program that has claims of its own proves the calls again, for its kind of node. A proof that's
// found for one kind may not be for the next, so these try them on ten more.
pub fn use_with_codes(first: Code, second: Code) { use_calls(first, second) }
pub fn use_with_numbers(first: Number, second: Number) { use_calls(first, second) }
pub fn use_with_tuples(first: (Text, Int), second: (Text, Int)) { use_calls(first, second) }
pub fn use_with_places(first: Place, second: Place) { use_calls(first, second) }
pub fn use_with_lists(first: List<Text>, second: List<Text>) { use_calls(first, second) }
pub fn use_with_u32(first: u32, second: u32) { use_calls(first, second) }
pub fn use_with_u64(first: u64, second: u64) { use_calls(first, second) }
pub fn use_with_uuids(first: Uuid, second: Uuid) { use_calls(first, second) }
pub fn use_with_short_texts(first: ShortText, second: ShortText) { use_calls(first, second) }
pub fn use_with_small_ints(first: SmallInt, second: SmallInt) { use_calls(first, second) }

fn use_calls<Node: Key + Copy + Owned>(first: Node, second: Node) {
  var hierarchy = Hierarchy<Node>.new([(first, second)])
  _ = hierarchy.has(second)
  _ = hierarchy.depth(second)
  _ = hierarchy.nearest([first, second])
  _ = hierarchy.most_specific([first, second])
  _ = hierarchy.one_sided([first], [second])
  _ = hierarchy.audit([(first, second)])
  _ = hierarchy.parents(first) + hierarchy.children(first) + hierarchy.nodes()
  _ = hierarchy.preview([:link(first, second)], hierarchy.links())
  hierarchy.change([:link(first, second)])
}

fn use_all<Node: Key + Copy + Owned>(links: [(Node, Node)], first: Node, second: Node) {
  use_calls(first, second)
  hierarchy = Hierarchy<Node>.new(links, nodes: [first])
  _ = same_answers(hierarchy, [first, second], [second, first])

  var fresh = rebuilt(hierarchy)
  if hierarchy.has(second) {
    _ = node_alike(fresh, hierarchy, first)
    _ = sets_alike(fresh, hierarchy, [first], [second])
    _ = nearest_alike(fresh, hierarchy, [first, second])
    _ = audit_alike(fresh, hierarchy, [(first, second)])
  }

  _ = preview_and_change(edit fresh, [:merge(second, first)], links)
  merge_two(edit fresh, second, first)
  remove_one(edit fresh, first)

  // These steps are what have the laws proved for the type.
  proof {
    ancestors_follow_links(hierarchy, second, first)
    if hierarchy.comes_before(first, second) { deeper_comes_first(hierarchy, first, second) }
  }
}

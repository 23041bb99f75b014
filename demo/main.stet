// Asks a small subject classification each kind of question, and then mends a tie.

import ancestors { Edit, Hierarchy }

fn describe(subjects: Hierarchy<Text>, query: [Text]) -> Text {
  asked = query.join(", ")
  answers = subjects.nearest(query)
  match answers {
    [] => "{asked}: nothing in common"
    [best] => "{asked}: {best}"
    else => "{asked}: no single best among {answers.join(", ")}"
  }
}

fn main() {
  // Each link is (child, parent).
  var subjects = Hierarchy<Text>.new([
    ("tomato", "fruit"),
    ("tomato", "salad"),
    ("cucumber", "fruit"),
    ("cucumber", "salad"),
    ("lettuce", "salad"),
    ("apple", "fruit"),
    ("fruit", "food"),
    ("salad", "food"),
    ("granite", "rock"),
  ])

  Console.print(describe(subjects, ["tomato", "lettuce"]))
  Console.print(describe(subjects, ["tomato", "cucumber"]))
  Console.print(describe(subjects, ["tomato", "cucumber", "apple"]))
  Console.print(describe(subjects, ["tomato", "granite"]))

  tags = subjects.most_specific(["food", "fruit", "salad", "apple"])
  Console.print("the tags food, fruit, salad, apple come down to {tags.join(", ")}")

  sides = subjects.one_sided(["tomato"], ["lettuce"])
  Console.print("above tomato but not lettuce: {sides.left.join(", ")}")

  audit = subjects.audit([("tomato", "apple"), ("tomato", "cucumber"), ("apple", "granite")])
  for found in audit.ambiguous {
    Console.print("audit: {found.pair.0} and {found.pair.1} tie on {found.nearest.join(", ")}")
  }

  for (first, second) in audit.unrelated {
    Console.print("audit: {first} and {second} are unrelated")
  }

  mend: List<Edit<Text>> = [
    :link("crudites", "fruit"),
    :link("crudites", "salad"),
    :link("tomato", "crudites"),
    :link("cucumber", "crudites"),
  ]

  for shift in subjects.preview(mend, [("tomato", "apple"), ("tomato", "cucumber")]) {
    (was, now) = (shift.before.join(", "), shift.after.join(", "))
    Console.print("preview: {shift.pair.0} and {shift.pair.1} would go from {was} to {now}")
  }

  subjects.change(mend)
  Console.print(describe(subjects, ["tomato", "cucumber"]))
  Console.print("to save: {subjects.nodes().size} nodes and {subjects.links().size} links")
}

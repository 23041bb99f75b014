import system { FakeLog, FakeStdout }

test "the demo answers each kind of question, and mends a tie" {
  var stdout = FakeStdout.new()
  code = with Console = edit stdout, Log = FakeLog.new() { main() }
  expect code == 0
  expect stdout.out.utf8_lossy().lines() == [
    "tomato, lettuce: salad",
    "tomato, cucumber: no single best among fruit, salad",
    "tomato, cucumber, apple: fruit",
    "tomato, granite: nothing in common",
    "the tags food, fruit, salad, apple come down to apple, salad",
    "above tomato but not lettuce: tomato, fruit",
    "audit: tomato and cucumber tie on fruit, salad",
    "audit: apple and granite are unrelated",
    "preview: tomato and cucumber would go from fruit, salad to crudites",
    "tomato, cucumber: crudites",
    "to save: 10 nodes and 13 links",
  ]
}

// A chain of three nodes, which has two links.
fn chain() -> Links { Links.new(3, [(1, 0), (2, 1)]) }

fn linking(count: Size) -> List<Edit<Int>> {
  List.filled_by(count, at => Edit<Int>.link(at, at + 1))
}

fn removing(count: Size) -> List<Edit<Int>> { List.filled_by(count, at => Edit<Int>.remove(at)) }

// Spends all the steps for the nodes and then all those for the links, and plans the next edits.
fn plan_when_spent(edit budget: Budget, edits: [Edit<Int>]) -> Plan {
  budget.spend(1_000_000)
  expect budget.plan(edits, chain()) == :singly
  budget.spend(1_000_000)
  budget.plan(edits, chain())
}

test "a run of removals is made at once when its last step is spent, and then pays again" {
  var budget = Budget.new(3, 2)
  budget.spend(passes_per_budget * 5 - 1)
  expect budget.plan(removing(2), chain()) == :singly
  budget.spend(1)
  expect budget.plan(removing(2), chain()) == :remove_at_once
  expect budget.plan(removing(2), chain()) == :singly
}

test "a run of links is made at once up to its end, unless it's too short" {
  var budget = Budget.new(3, 100)
  expect plan_when_spent(edit budget, linking(15) + removing(5)) == :singly
  expect plan_when_spent(edit budget, linking(16) + removing(5)) == :link_at_once(16)
}

test "after a cycle, each pass tries half as many links" {
  var budget = Budget.new(3, 100)
  budget.close_in_on_cycle(100)
  expect plan_when_spent(edit budget, linking(100)) == :link_at_once(50)
  expect plan_when_spent(edit budget, linking(60)) == :link_at_once(25)
}

test "what one run spends isn't charged to the next" {
  var budget = Budget.new(3, 3)
  budget.spend(1_000_000)
  budget.finish_edit(linking(1) + removing(2), chain())
  expect budget.plan(removing(2), chain()) == :singly
}

// How much more work a change will put into making a run of edits one at a time. It only decides
// when to make the rest at once, which gives the same outcome.

// A step is a visit to a node, or a link that's made.
internal type Budget { steps: Size }

internal fn Budget.new(steps: Size) -> Budget { Budget { steps } }

internal fn Budget.spend(edit self, steps: Size) { @steps -= min(steps, @steps) }

internal fn Budget.is_spent(self) -> Bool { @steps == 0 }

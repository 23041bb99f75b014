// One node's children. They're built as a list, since making a set for every node would double the
// time that building takes. Their first edit turns them into a set, in which one of a great many
// can be added or dropped at once.

import ./dag { Id, few_links }

internal type Children { kept: Kept }
  claim if @kept is :listed(list) { list.all_distinct(child => child) }

// A set comes with the most that it has held since it last gave back its spare room.
type Kept = listed(List<Id>) | hashed(Set<Id>, Size)

internal fn Children.new() -> Children {
  claim every child: Id { not result.has(child) }

  Children { kept: :listed([]) }
}

internal fn Children.size(self) -> Size {
  claim if result == 0 {
    every child: Id { not @has(child) }
  }

  match @kept {
    :listed(list) => list.size
    :hashed(set, _) => set.size
  }
}

internal fn Children.has(self, child: Id) -> Bool {
  match @kept {
    :listed(list) => list.has(child)
    :hashed(set, _) => set.has(child)
  }
}

// They come in no particular order.
internal fn Children.list(self) -> List<Id> {
  claim result.all_distinct(child => child)
  claim every child: Id { result.has(child) == @has(child) }

  match @kept {
    :listed(list) => list
    :hashed(set, _) => set.keys()
  }
}

// Adds a child that's known to be new, which a list can do at once too.
internal fn Children.push(edit self, child: Id) {
  proved require not @has(child)
  claim every other: Id { @has(other) == (other == child or (old self).has(other)) }

  if edit @kept is :listed(list) { list.push(child) } else { _ = @add(child) }
}

// Returns whether the child is new.
internal fn Children.add(edit self, child: Id) -> Bool {
  claim result == not (old self).has(child)
  claim every other: Id { @has(other) == (other == child or (old self).has(other)) }

  most = @most_held()
  var set = @take_set()
  is_new = set.add(child)
  @kept = :hashed(set, most)
  is_new
}

internal fn Children.remove(edit self, child: Id) {
  claim every other: Id { @has(other) == (other != child and (old self).has(other)) }

  var most = @most_held(), set = @take_set()
  set.swap_remove(child)

  // Waiting until most have gone spreads the cost of shrinking over their removals.
  if most > few_links and set.size < most / 4 {
    set.shrink_to_fit()
    most = set.size
  }

  @kept = :hashed(set, most)
}

fn Children.most_held(self) -> Size {
  match @kept {
    :listed(list) => list.size
    :hashed(set, most) => max(set.size, most)
  }
}

fn Children.take_set(edit self) -> Set<Id> {
  claim every child: Id { result.has(child) == (old self).has(child) }

  match take replace(edit @kept, :listed([])) {
    :listed(list) => Set.of(list)
    :hashed(set, _) => set
  }
}

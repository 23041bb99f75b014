// One node's children. They're built as a list, since making a set for every node would double the
// time that building takes. Their first edit turns them into a set, in which one of a great many
// can be added or dropped at once.

import ./dag { Id }

internal type Children { kept: Kept }
  claim if @kept is :listed(list) { list.all_distinct(child => child) }

type Kept = listed(List<Id>) | hashed(Set<Id>)

internal fn Children.new() -> Children {
  claim every child: Id { not result.has(child) }

  Children { kept: :listed([]) }
}

internal fn Children.size(self) -> Size {
  claim if result == 0 {
    every child: Id { not @has(child) }
  }

  match @kept {
    :listed(list) => list.size
    :hashed(set) => set.size
  }
}

internal fn Children.has(self, child: Id) -> Bool {
  match @kept {
    :listed(list) => list.has(child)
    :hashed(set) => set.has(child)
  }
}

// They come in no particular order.
internal fn Children.list(self) -> List<Id> {
  claim result.all_distinct(child => child)
  claim every child: Id { result.has(child) == @has(child) }

  match @kept {
    :listed(list) => list
    :hashed(set) => set.keys()
  }
}

// Adds a child that's known to be new, which a list can do at once too.
internal fn Children.push(edit self, child: Id) {
  proved require not @has(child)
  claim every other: Id { @has(other) == (other == child or (old self).has(other)) }

  match edit @kept {
    :listed(list) => list.push(child)
    :hashed(set) => _ = set.add(child)
  }
}

// Returns whether the child is new.
internal fn Children.add(edit self, child: Id) -> Bool {
  claim result == not (old self).has(child)
  claim every other: Id { @has(other) == (other == child or (old self).has(other)) }

  var set = @take_set()
  is_new = set.add(child)
  @kept = :hashed(set)
  is_new
}

internal fn Children.remove(edit self, child: Id) {
  claim every other: Id { @has(other) == (other != child and (old self).has(other)) }

  var set = @take_set()
  set.swap_remove(child)
  @kept = :hashed(set)
}

fn Children.take_set(edit self) -> Set<Id> {
  claim every child: Id { result.has(child) == (old self).has(child) }

  match take replace(edit @kept, :listed([])) {
    :listed(list) => Set.of(list)
    :hashed(set) => set
  }
}

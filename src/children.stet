// One node's children. They're built as a list, since making a set for every node would double the
// time that building takes. Their first edit turns them into a set, in which one of a great many
// can be added or dropped at once.

import ./dag { Id }

pub type Children = listed(List<Id>) | hashed(Set<Id>)

pub fn Children.new() -> Children { :listed([]) }

pub fn Children.size(self) -> Size {
  match self {
    :listed(list) => list.size
    :hashed(set) => set.size
  }
}

pub fn Children.has(self, child: Id) -> Bool {
  match self {
    :listed(list) => list.has(child)
    :hashed(set) => set.has(child)
  }
}

// They come in no particular order.
pub fn Children.list(self) -> List<Id> {
  match self {
    :listed(list) => list
    :hashed(set) => set.keys()
  }
}

// Adds a child that's known to be new, which a list can do at once too.
pub fn Children.push(edit self, child: Id) {
  match edit self {
    :listed(list) => list.push(child)
    :hashed(set) => _ = set.add(child)
  }
}

// Returns whether the child is new.
pub fn Children.add(edit self, child: Id) -> Bool {
  var set = @take_set()
  is_new = set.add(child)
  self = :hashed(set)
  is_new
}

pub fn Children.remove(edit self, child: Id) {
  var set = @take_set()
  set.swap_remove(child)
  self = :hashed(set)
}

fn Children.take_set(edit self) -> Set<Id> {
  match take replace(edit self, Children.new()) {
    :listed(list) => Set.of(list)
    :hashed(set) => set
  }
}

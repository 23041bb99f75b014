// Making a run of edits at once. budget.stet decides when.

part of ancestors

// Makes as many of the edits as the budget calls for, which is usually none, and returns how many.
// It stops short of one that would be refused, which is left to give its own reason.
fn Hierarchy.apply_at_once(
  edit self,
  edits: [Edit<Node>],
  edit backup: Backup<Node>,
  edit budget: Budget,
) -> Size {
  require edits.size > 0
  proved require backup.covers(self)
  claim backup.covers(self) and backup.starts_as(old backup)
  claim result <= edits.size and (old self).leads_to(edits[..result], self)
  claim result > 0 or identical(self, old self)

  // A spent budget only pays for one pass, even if that finds a cycle.
  claim Hierarchy.try_to_link.calls.size <= 1

  match budget.plan(edits, @dag.links) {
    :singly => 0
    :remove_at_once => @remove_up_to_unknown(edits, edit backup, edit budget)
    :link_at_once(count) => {
      if @try_to_link(edits[..count], edit backup) { return count }
      budget.close_in_on_cycle(count)
      0
    }
  }
}

fn Hierarchy.remove_up_to_unknown(
  edit self,
  edits: [Edit<Node>],
  edit backup: Backup<Node>,
  edit budget: Budget,
) -> Size {
  proved require backup.covers(self)
  claim backup.covers(self) and backup.starts_as(old backup)
  claim result <= edits.size and (old self).leads_to(edits[..result], self)
  claim result > 0 or identical(self, old self)

  var ids = List<Id>()
  while edits.get(ids.size) is some(:remove(node)) and @names.id(node) is some(id) {
    decreases edits.size - ids.size
    invariant ids.size <= edits.size and (old self).are_removals(edits[..ids.size], ids)
    invariant (old @names).loses_all(ids, @names)
      and (ids.size > 0 or identical(@names, old @names))
    invariant backup.names.covers(@names) and backup.starts_as(old backup)

    @names.remove(id, edit backup.names)
    ids.push(id)
  }

  proof removals_go_around(old self, edits[..ids.size], ids)
  if ids.is_empty() { return 0 }
  @dag.bypass_all(ids, edit backup.dag, edit budget)
  proof ways_around_join_nodes(old self, ids)
  ids.size
}

// Returns false, and changes nothing, if the run would close a cycle.
fn Hierarchy.try_to_link(edit self, run: [Edit<Node>], edit backup: Backup<Node>) -> Bool {
  proved require backup.covers(self) and every step in run { step.only_adds() }
  claim backup.covers(self) and backup.starts_as(old backup)
  claim if result { (old self).leads_to(run, self) } else { identical(self, old self) }

  var linked = copy self, linked_backup = copy backup
  pairs = linked.add_all(run, edit linked_backup)
  if not linked.dag.link_all(pairs, edit linked_backup.dag) { return false }
  prove every child: Node {
    every parent: Node {
      linked.has_link(child, parent) == @has_link_after_all(run, child, parent)
    }
  }

  proof additions_are_allowed(self, run, linked)
  self = linked
  backup = linked_backup
  true
}

// Adds just the run's nodes, and returns its links by their ids.
fn Hierarchy.add_all(edit self, run: [Edit<Node>], edit backup: Backup<Node>) -> List<(Id, Id)> {
  proved require backup.covers(self) and every step in run { step.only_adds() }
  claim backup.covers(self) and backup.starts_as(old backup)
  claim (old self).gives_nodes(run, self) and (old self).gives_links_with(run, self, result)

  var pairs = List<(Id, Id)>()
  for at, step in run {
    invariant backup.covers(self) and backup.starts_as(old backup)
    invariant (old self).gives_nodes(run[..at], self)
    invariant (old self).gives_links_with(run[..at], self, pairs)

    spec before = self
    if step is :add(node) {
      _ = @add(node, edit backup)
      proof adding_keeps_links(old self, run[..at], pairs, before, node, self)
      proof next_adds_no_pair(old self, run, at, pairs, self)
    }

    if step is :link(child, parent) {
      lower = @add(child, edit backup)
      proof adding_keeps_links(old self, run[..at], pairs, before, child, self)
      spec with_child = self
      upper = @add(parent, edit backup)
      proof adding_keeps_links(old self, run[..at], pairs, with_child, parent, self)
      proof next_adds_a_pair(old self, run, at, pairs, self, lower, upper)
      pairs.push((lower, upper))
    }
  }

  pairs
}

// The links that the edits call for are those of `after`, along with these pairs of its ids.
spec fn Hierarchy.gives_links_with(
  self,
  edits: [Edit<Node>],
  after: Hierarchy<Node>,
  pairs: [(Id, Id)],
) -> Bool {
  opaque

  (every pair in pairs { after.names.is_used(pair.0) and after.names.is_used(pair.1) })
    and every child: Node {
      every parent: Node {
        @has_link_after_all(edits, child, parent)
          == (after.has_link(child, parent)
            or after.names.id(child) is some(lower)
              and after.names.id(parent) is some(upper)
              and pairs.has((lower, upper)))
      }
    }
}

// The edits remove the nodes that have these ids, and none of them twice.
spec fn Hierarchy.are_removals(self, run: [Edit<Node>], ids: [Id]) -> Bool {
  run.size == ids.size and every at in 0..run.size {
    run[at] is :remove(node) and @names.id(node) == ids[at] and not ids[..at].has(ids[at])
  }
}

// What one edit does. None of this is compiled.
//
// `becomes` is a step on the way to `leads_to`, which is the promise to users (change_spec.stet).
// The code for each edit claims `becomes`, which is easier to prove since it isn't recursive, and
// `one_edit_leads_to` shows that the two agree.

part of ancestors

// The edit has something to act on, and `after` has just what it calls for.
pub spec fn Hierarchy.becomes(self, step: Edit<Node>, after: Hierarchy<Node>) -> Bool {
  (if step is :unlink(child, parent) { @has_link(child, parent) } else { true })
    and (if step is :remove(node) { @has(node) } else { true })
    and (if step is :merge(duplicate, kept) { @has(duplicate) and @has(kept) } else { true })
    and (every node: Node { after.has(node) == @has_after(step, node) })
    and (every child: Node {
      every parent: Node {
        after.has_link(child, parent) == @has_link_after(step, child, parent)
      }
    })
    and every first: Node {
      every second: Node {
        after.met_before(first, second) == @met_before_after(step, first, second)
      }
    }
}

pub spec fn Hierarchy.has_after(self, step: Edit<Node>, node: Node) -> Bool {
  match step {
    :add(added) => @has(node) or node == added
    :link(child, parent) => @has(node) or node == child or node == parent
    :unlink(_, _) => @has(node)
    :remove(removed) => @has(node) and node != removed
    :merge(duplicate, kept) => @has(node) and (node != duplicate or node == kept)
  }
}

pub spec fn Hierarchy.has_link_after(self, step: Edit<Node>, child: Node, parent: Node) -> Bool {
  match step {
    :add(_) => @has_link(child, parent)
    :link(lower, upper) => @has_link(child, parent) or child == lower and parent == upper
    :unlink(lower, upper) => @has_link(child, parent) and not (child == lower and parent == upper)
    :remove(node) => child != node
      and parent != node
      and (@has_link(child, parent) or @has_link(child, node) and @has_link(node, parent))
    :merge(duplicate, kept) => if duplicate == kept {
      @has_link(child, parent)
    } else {
      child != duplicate
        and parent != duplicate
        and (@has_link(child, parent)
          or child == kept and parent != kept and @has_link(duplicate, parent)
          or parent == kept and child != kept and @has_link(child, duplicate))
    }
  }
}

// A new node comes after all the older ones, and a new child before its new parent.
pub spec fn Hierarchy.met_before_after(self, step: Edit<Node>, first: Node, second: Node) -> Bool {
  if not @has_after(step, first) or not @has_after(step, second) { return false }
  if @has(second) { return @met_before(first, second) }
  @has(first)
    or step is :link(child, parent) and first == child and second == parent and child != parent
}

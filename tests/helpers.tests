// What the tests of edits share.

import ancestors { Edit, Hierarchy, RefusedEdit }

// Makes the change, and returns why it was refused, if it was.
pub fn refusal_of<Node: Key + Copy + Owned>(
  edit hierarchy: Hierarchy<Node>,
  edits: [Edit<Node>],
) -> RefusedEdit<Node>? {
  hierarchy.change(edits) catch refused { return refused }
  none
}

# Notes

## Open questions
- **What should a query of no nodes return?** SPEC.md says "any set of nodes". Read to the letter,
  every node is a shared ancestor of the empty set, so the answer would be all the leaves. A caller
  with an empty selection is unlikely to want that, and an empty answer would read as "unrelated".
  So it's refused.
- **Is a pair with no shared ancestor ambiguous?** It has no single best answer either, so an audit
  reports it, but in a list of its own.
- **Do the slow cases under "Speed" in README.md matter?** SPEC.md asks for depths to stop a search
  early, and a depth can't show whether a far shallower node is an ancestor. An index of ancestry
  could, at a cost in memory and building time. The others need a node with a huge number of
  parents, or a huge query with a great many ties. So all are left as they are.

## Rules that must always hold
A node counts as its own ancestor.

1. Each answer is an ancestor of every node that I asked about.
2. No answer is an ancestor of another, and none is given twice.
3. Nothing is missed: every shared ancestor is an answer or lies above one.
4. The order of my query never matters.
5. Trimming a set drops exactly the members that lie above another member.
6. An ancestor is listed for one side exactly when that side has it and the other doesn't.
7. An audit reports exactly those of my pairs that have no single best answer.
8. My links are refused exactly when they have a cycle, and the failure names a real one.
9. A node's depth is the number of links on its longest way up.
10. Every call ends without a panic. A search stops early, however much lies above the shallowest
    node that's still in question.

## Other rules that a user would notice
- A link from a node to itself is a cycle, and is refused. A link or a node may be given twice,
  and repeating a link doesn't slow a query.
- If there are several cycles, the failure names one, which may not be the shortest.
- Answers of equal depth come in the order that `new` first met them: `nodes`, and then the links,
  child before parent.
- One unknown node refuses a whole call, even an audit. The failure names the first that was given,
  and a left side comes before a right one.
- Trimming an empty set gives an empty list, and an empty side has no ancestors.
- An audit reports a pair each time that it's given.
- A hierarchy can't be changed once it's built.
- A hierarchy holds at most 2^32 - 1 nodes, which is the limit of Stet's Set. Giving `new` more is
  like running out of memory.

# Notes

## Open questions
None.

## Rules that must always hold
A node counts as its own ancestor.

1. Each answer is an ancestor of every node that I asked about.
2. No answer is an ancestor of another, and none is given twice.
3. Nothing is missed: every shared ancestor is an answer or lies above one.
4. The order of my query never matters.
5. Trimming a set drops exactly the members that lie above another member.
6. An ancestor is listed for one side exactly when that side has it and the other doesn't.
7. An audit reports exactly those of my pairs that have no single best answer.
8. My links are refused exactly when they have a cycle, and the failure names a real one.
9. A node's depth is the number of links on its longest way up.
10. Every call ends without a panic. A search stops early, however much lies above the shallowest
    node that's still in question.
11. After any changes, the nodes and links that I read back are just what my edits call for.
12. Every query then answers exactly as it would on a hierarchy freshly built from them.
13. An edit is refused exactly when it would close a cycle, unlinks or removes an unknown node, or
    unlinks a link that isn't there. The first that's refused refuses the whole change.
14. A refused change, or any preview, leaves the hierarchy exactly as it was.
15. Removing a node never changes whether one remaining node is an ancestor of another.
16. A preview reports exactly those of my pairs whose set of answers would change.
17. A change's time, refused or not, depends on the nodes above and below those that it touches,
    and not on the whole hierarchy. Queries are as fast after many changes as before.

## Other rules that a user would notice
- A link from a node to itself is a cycle, and is refused. A link or a node may be given twice,
  and repeating a link doesn't slow a query.
- If there are several cycles, the failure names one, which may not be the shortest.
- Answers of equal depth come in the order first met: `nodes`, then the links, and then the edits,
  child before parent. A node that's removed and added again is new. A refused change meets none.
- One unknown node refuses a whole call, even an audit. The failure names the first that was given,
  and a left side comes before a right one.
- Trimming an empty set gives an empty list, and an empty side has no ancestors.
- An audit reports a pair each time that it's given.
- The cycle that refuses an edit starts with that edit's child and parent.
- Unlinking names an unknown child before an unknown parent. One unlink undoes a link, however often
  it was given.
- A preview reports a pair each time that it's given. It checks the edits before the pairs, and
  refuses a node that's absent both before and after, even if the edits add it for a while.
- A hierarchy holds at most 2^32 - 1 nodes at once, which is the limit of Stet's Map. Giving it more
  is like running out of memory. So is adding 2^63 nodes over its life.

# Notes

## Rules that must always hold
A node counts as its own ancestor.

1. Each answer is an ancestor of every node that I asked about.
2. No answer is an ancestor of another, and none is given twice.
3. Nothing is missed: every shared ancestor is an answer or lies above one.
4. The order of my query never matters.
5. Trimming a set drops exactly the members that lie above another member.
6. An ancestor is listed for one side exactly when that side has it and the other doesn't.
7. An audit reports exactly those of my pairs that have no single best answer.
8. My links are refused exactly when they have a cycle, and the failure names a real one.
9. A node's depth is the number of links on its longest way up.
10. Every call ends without a panic. A search stops early, however much lies above the shallowest
    node that's still in question.
11. After any changes, the nodes and links that I read back are just what my edits call for.
12. Every query then answers exactly as it would on a hierarchy freshly built from them.
13. An edit is refused exactly when it would close a cycle, unlinks, removes or merges an unknown
    node, or unlinks a link that isn't there. The first that's refused refuses the whole change.
14. A refused change, or any preview, leaves the hierarchy exactly as it was.
15. Removing a node never changes whether one remaining node is an ancestor of another.
16. A preview of any edits, merges included, reports exactly those of my pairs whose set of answers
    would change, and shows just the answers that making the edits would give.
17. A change's time, refused or not, depends on the nodes above and below those that it touches,
    and not on the whole hierarchy. It only goes through the whole once it has already cost several
    times as much. Queries are as fast after many changes as before.
18. A merge loses nothing that I filed: every other node that lay above either of the two then lies
    above the kept one, and the same goes for those below.
19. My program can be released with no proof of mine, with any kind of node that README.md lists.
20. A hierarchy's memory goes by the most nodes and links that it has held at once, however many
    edits it has been through, accepted or refused.
21. Each order of edits that README.md advises is quick.

## Other rules that a user would notice
- A link from a node to itself is a cycle.
- A link or a node may be given twice. Repeating a link doesn't slow a query, and one unlink undoes
  it, however often it was given.
- The order first met is that of `nodes`, then the links, and then the edits, child before parent.
  A node that's removed or merged away, and then added again, is new.
- One unknown node refuses a whole call, even an audit. A left side's is named before a right
  side's.
- Trimming an empty set gives an empty list, and an empty side has no ancestors.
- An audit or a preview reports a pair each time that it's given.
- A preview refuses a node that's absent both before and after, even if the edits add it for a
  while.
- The cycle that refuses a link starts with its child and parent. One that refuses a merge starts
  with the kept node, and then has the nodes on one way between the two, lowest first.
- If there are several cycles, the one that's named may not be the shortest. It doesn't depend on
  how the earlier edits were grouped into changes.

# Reviews

## 2027-01-06, after merging was added (a2a518b)
One bug, and three gaps for the owner to decide. I saw no wrong answer, lost link or panic.

### Bug: a program whose nodes are records, tuples, variants or lists can't be released
**Input.** Make a project with `stet new user tool`, add this package with
`stet add PATH my/ancestors`, delete the starter's src/rules.stet, src/main.tests and test/run.sh,
and make this its src/main.stet. Then run `stet release`.

```stet
import my/ancestors { Hierarchy }

data Code { number: Int }

fn main() {
  a: Code = Code { number: 1 }
  b: Code = Code { number: 2 }
  h = Hierarchy<Code>.new([(a, b)])
  Console.print("{h.nearest([a, b])}")
}
```

**The right answer.** It's released. SPEC.md asks for a package that other programs import, and
README.md says that a node is any value that can be a Map's key. At a2a518b it lists records as
tested, with no warning. A (scheme, code) pair is a natural node for someone who combines two
classifications.

**What it did.** `stet run` and `stet build` work, so a user only finds out when they prove or ship.
`stet prove` fails, and `stet release` exits with 1 after about 30 s and builds nothing:

```
release: FAILED: the claim at deps/my.ancestors/ancestors.stet:372 isn't proved.
  This is for `Hierarchy.new<Code>`.
```

The same happened for `data Code { scheme: Text, number: Int }` (on a second try too), `(Text, Int)`,
`type Kind = leaf(Int) | top` and `List<Text>`. It's released with Text, Int or u32 nodes. For the
two-field record, the report says that the search reached its limit at line 101, and that three more
claims weren't tried, so others may fail once this one passes.

### Gaps for the owner to decide
README.md or NOTES.md names each of these, so I don't count them as bugs.

1. **`nearest` can take minutes with only 100 tied roots.** Take 100 chains of 10,000 Int nodes, and
   101 roots. The top of chain i is a child of every root but root i, so there's one answer. A query
   of the 100 tips takes 60 ms. The deepest 10,000 nodes take 5 s, the deepest 100,000 take 48 s,
   and all million take 216 s, for that same answer. README.md warns of quadratic time, but speaks
   of thousands of tied answers, or nodes that each rule out their own, and its worst time is 95 s.
   The shape is contrived. Is that time acceptable?
2. **Merging duplicates one into the next is quadratic.** Take n categories with one child each, and
   merge the first into the second, the second into the third, and so on, in one change. That takes
   6 s for 10,000, and 69 s for 30,000. README.md says that a merge moves each of the duplicate's
   links, but not that a run of them adds up like this. Should it be quicker, or should README.md
   say to merge each straight into the last?
3. **A merge is refused if a third node lies between the two,** as with lettuce into food. The ticket
   gives no refusal but an unknown node. It's the open question in NOTES.md. Nothing is lost, but one
   such pair refuses a whole list of merges.

### What I tried
- README.md's examples and the failures' wording, from a separate project that imports the package.
  I released that project, and one that makes each kind of query, a merge and a preview with both
  Text and Int nodes.
- 300,000 random changes of one to five edits against a model of my own, on up to 42 nodes. Nearly
  half were refused. I compared previews, positions of refusals, a merge's cycle, nodes, links,
  depths, children, `most_specific`, `one_sided`, and `nearest` with 2 to 700 nodes, on both sides
  of 62 and 496. The nodes were extreme Ints, odd Text (empty, NUL, a newline, two spellings of é),
  records, optionals, variants, lists and tuples. All agreed.
- Combining two classifications of 350,000 nodes by merging every node, from the top, from the
  bottom and shuffled: 1 to 1.5 s. Refusing that at its last edit took 2 s, and restored the links.
- Growing, unlinking and removing all of one classification, an edit at a time in three orders: at
  most 2.6 s. 20,000 changes that merge leaves took 60 to 90 ms, on a thousand nodes or a million.
- Large queries of a grid, a lattice of subsets, a pedigree and a history with merges: at most 1.3 s.
  A million Int nodes that are all multiples of a large power of two build as fast as any others.

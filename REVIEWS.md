# Reviews

## 2027-01-06, after merging was added (a2a518b)
One bug, and three gaps for the owner to decide. I saw no wrong answer, lost link or panic.

### Bug: a program whose nodes are records, tuples, variants or lists can't be released
**Input.** Make a project with `stet new user tool`, add this package with
`stet add PATH my/ancestors`, delete the starter's src/rules.stet, src/main.tests and test/run.sh,
and make this its src/main.stet. Then run `stet release`.

```stet
import my/ancestors { Hierarchy }

data Code { number: Int }

fn main() {
  a: Code = Code { number: 1 }
  b: Code = Code { number: 2 }
  h = Hierarchy<Code>.new([(a, b)])
  Console.print("{h.nearest([a, b])}")
}
```

**The right answer.** It's released. SPEC.md asks for a package that other programs import, and
README.md says that a node is any value that can be a Map's key. At a2a518b it lists records as
tested, with no warning. A (scheme, code) pair is a natural node for someone who combines two
classifications.

**What it did.** `stet run` and `stet build` work, so a user only finds out when they prove or ship.
`stet prove` fails, and `stet release` exits with 1 after about 30 s and builds nothing:

```
release: FAILED: the claim at deps/my.ancestors/ancestors.stet:372 isn't proved.
  This is for `Hierarchy.new<Code>`.
```

The same happened for `data Code { scheme: Text, number: Int }` (on a second try too), `(Text, Int)`,
`type Kind = leaf(Int) | top` and `List<Text>`. It's released with Text, Int or u32 nodes. For the
two-field record, the report says that the search reached its limit at line 101, and that three more
claims weren't tried, so others may fail once this one passes.

### Gaps for the owner to decide
README.md or NOTES.md names each of these, so I don't count them as bugs.

1. **`nearest` can take minutes with only 100 tied roots.** Take 100 chains of 10,000 Int nodes, and
   101 roots. The top of chain i is a child of every root but root i, so there's one answer. A query
   of the 100 tips takes 60 ms. The deepest 10,000 nodes take 5 s, the deepest 100,000 take 48 s,
   and all million take 216 s, for that same answer. README.md warns of quadratic time, but speaks
   of thousands of tied answers, or nodes that each rule out their own, and its worst time is 95 s.
   The shape is contrived. Is that time acceptable?
2. **Merging duplicates one into the next is quadratic.** Take n categories with one child each, and
   merge the first into the second, the second into the third, and so on, in one change. That takes
   6 s for 10,000, and 69 s for 30,000. README.md says that a merge moves each of the duplicate's
   links, but not that a run of them adds up like this. Should it be quicker, or should README.md
   say to merge each straight into the last?
3. **A merge is refused if a third node lies between the two,** as with lettuce into food. The ticket
   gives no refusal but an unknown node. It's the open question in NOTES.md. Nothing is lost, but one
   such pair refuses a whole list of merges.

### What I tried
- README.md's examples and the failures' wording, from a separate project that imports the package.
  I released that project, and one that makes each kind of query, a merge and a preview with both
  Text and Int nodes.
- 300,000 random changes of one to five edits against a model of my own, on up to 42 nodes. Nearly
  half were refused. I compared previews, positions of refusals, a merge's cycle, nodes, links,
  depths, children, `most_specific`, `one_sided`, and `nearest` with 2 to 700 nodes, on both sides
  of 62 and 496. The nodes were extreme Ints, odd Text (empty, NUL, a newline, two spellings of é),
  records, optionals, variants, lists and tuples. All agreed.
- Combining two classifications of 350,000 nodes by merging every node, from the top, from the
  bottom and shuffled: 1 to 1.5 s. Refusing that at its last edit took 2 s, and restored the links.
- Growing, unlinking and removing all of one classification, an edit at a time in three orders: at
  most 2.6 s. 20,000 changes that merge leaves took 60 to 90 ms, on a thousand nodes or a million.
- Large queries of a grid, a lattice of subsets, a pedigree and a history with merges: at most 1.3 s.
  A million Int nodes that are all multiples of a large power of two build as fast as any others.

## 2027-01-06, a second look (8a79794)
The release bug above is wider than it was reported, and there are four more gaps for the owner to
decide. I saw no wrong answer, lost link or panic.

### Bug: u32, u64, UUID and bounded Text or Int nodes can't be released either
**Input.** Make a project as for the bug above, with this as its src/main.stet, and run
`stet release`.

```stet
import my/ancestors { Hierarchy }

fn main() {
  var h = Hierarchy<u32>.new([(1, 2)])
  h.change([:link(3, 2)])
  Console.print("{h.nearest([1, 3])}")
}
```

**The right answer.** It's released, since README.md says that a node is any value that can be a
Map's key. Its warning names only records, tuples, variants and lists, and the review above says
that u32 works.

**What it did.** `stet run` prints `[2]`, but `stet release` exits with 1 after about two minutes,
and builds nothing. It does the same with `--fresh` on an idle machine.

```
release: FAILED: the claim at deps/my.ancestors/edits.stet:163 isn't proved.
  This is for `Hierarchy.link<u32>`.
```

A program that makes every call ran correctly with each of these types, and then gave these results.
None fails on the claim that the review above names, so try a fix on all of them.

| Node | `stet release` |
|-|-|
| `u32` | fails at edits.stet:163 |
| `u64` | fails at edits.stet:163 and src/dag.stet:26 |
| `uuid.Uuid` | fails at src/names.stet:57 |
| `Text where 1 <= it.size <= 320` | fails at src/names.stet:57, even with just `new` and `nearest` |
| `Int where 1 <= it <= 999` | fails at ancestors.stet:76 |
| `Text`, `Int`, or a variant whose cases hold nothing | passes, in about two minutes |

### Gaps for the owner to decide
README.md names the cost of a single edit behind each of the first three, so I don't count them as
bugs. But each is one change that takes from half a minute to several minutes, where the same result
can be had in under a second. Should they be quicker, or should README.md say which order to use?

1. **Linking "from the top down", as README.md advises, can still be quadratic.** Start empty. Link
   2k→2k-2 for k from 1 to 49,999, and then 2k-1→2k-2 and 2k→2k-1 for k from 49,999 back to 1.
   That's the order of a depth-first walk down from the root of a history with merges. It takes
   146 s, and `new` takes 27 ms for the same links.
2. **Dropping the oldest part of a history takes minutes.** In a chain of 200,000 nodes, each a child
   of the one before, remove the first 20,000, oldest first. That takes 173 s. It takes 32 ms if the
   change first unlinks 20,000→19,999, and then removes them newest first.
3. **Removing many nodes in no particular order takes far more time and memory than from the leaves
   up.** Take 20 levels of equal width, where each node has two random parents in the level above,
   as in a pedigree. Remove all the nodes, shuffled. With 100,000 that takes 49 s and 720 MB, against
   77 ms and 51 MB from the leaves up. With 350,000 I stopped it at 5 minutes and 3.5 GB. The 350,000
   subjects of test/large.stet take 8 s if each has two parents, and 36 s and 1 GB if each has three.
4. **A program that says `must not panic` can't be released,** even with Int nodes. The release says
   that `new`, `nearest` and others may panic, though README.md says that they're proved not to.
   With Text nodes, `must only panic explicitly` passes, and so does `claim never panics` on a caller
   of `nearest`. Nothing promises the stricter line. Should it work?

### What I tried
- Every call, from a separate project, with 17 node types. Besides those above, they were u8, i128,
  Size, Char, Decimal, Moment, an array of bytes, `Frozen<Text>` and a record with private fields.
  All gave the right answers on README.md's hierarchy. I didn't try to release those nine.
- The package's 67 tests, built as JavaScript and as Wasm. All passed.
- A caller's own claim that uses `are_nearest`, which was proved and released.
- Editing a hierarchy and its copy while a Frozen one is kept, an empty hierarchy, and 200 tasks that
  mix accepted and refused merges on a shared one. All were right.
- A grid of a million tuple nodes builds in 0.2 s. A million 600-byte names that differ only in the
  middle take 1.2 s.
- An audit of 100,000 pairs on 350,000 nodes took about 1 s, both before and after three million
  changes.
- Two more slow cases that README.md describes. Moving a two-node branch at the foot of a chain of
  100,000 takes 2.7 ms if the unlink comes first, and under a microsecond if the link does. After a
  refused change that added 350,000 nodes, a preview of a two-node hierarchy takes 11 ms.

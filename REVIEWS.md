# Reviews

## 2027-01-06, at 8fb8b39 (a second look at the same code)
**One bug found.** It stops an importer's release. No wrong summary, report or read was seen.

### Bug: with some equalities of its own, a program that has any claim can't be released
**Input.** Make a program with `stet new app tool empty`, add the package as README.md says, put this in src/main.stet, and run `stet release`. Two summaries are equal if they're the same fraction done. The one claim has nothing to do with the tree.
```stet
import local/subtotals { Tree }

type Progress { done: Int, all: Int }

Progress is Equal {
  fn equals(self, other: Self) -> Bool { @done * other.all == other.done * @all }
}

fn add(a: Progress, b: Progress) -> Progress {
  Progress { done: a.done + b.done, all: a.all + b.all }
}

fn half(n: Size) -> Size {
  claim result <= n

  n / 2
}

fn main() {
  var tree = Tree<Int, Progress>.new(0, Progress { done: 1, all: 2 }, add)
  changes = tree.apply([:insert(1, Progress { done: 2, all: 4 }, :last_in(0))])
  Console.print("{changes.size} {half(4)}")
}
```
**The right answer** is a release. The claim is true, and the program prints `1 2` under `stet run` and `stet build`, as it should. README.md says that a summary type can define its own equality, and sets no condition. Of a program with claims, it only warns that the release may be slow.

**What happened.** The release failed, and so did `stet prove`, at a claim inside the package:
```text
deps/local.subtotals/src/rehearsal.stet:25: not proved: its proof doesn't get past `is_unchanged`, and Stet can't say why.
  This may be a gap in Stet, so please report it, with the program. If it's a claim, `tested claim` can stand in.
...
release: FAILED: the claim at deps/local.subtotals/src/rehearsal.stet:25 isn't proved.
```
- It fails in the same way if `equals` compares the tasks left, `@all - @done`, or the tenths done, `@done * 10 / @all`.
- It releases without the claim, or without the package, or if `equals` multiplies in `i128`, where it can't overflow. The two equalities that README.md suggests release too, with a claim about `apply`.

### What was tried
All of it ran from separate programs that added the package.
- 2.5 million random edits agreed with a new model, in refusals, reports and their order, summaries, sizes, positions, pages, totals and searches. Batches had up to 80 edits, and the tree was sometimes put back to a Frozen copy. The eleven kinds of tree had ids such as optionals, paths, variants, odd Texts and the extremes of Int and u64. Their summaries included Maps, Frozens, matrices and large records. Shorter runs agreed in JavaScript and WebAssembly builds.
- Trees of a million nodes: kept in a Map or a Frozen, edited by 50 tasks through a shared port, returned from `tasks.isolated`, with a large table bound into `combine`, and searched past 999,999 opted-out children. None was slow.
- A summary of 10 MB of text, and one that's a Set of 100,000, took about 7 ms an edit. Replacing the oldest of 1,000 children 20 million times needed no more memory than doing it 100,000 times.
- A `Branch` a million deep was copied and compared. Branches, edits and changes went to JSON and back.
- The package's own `stet release` passes. So do those of importers that have claims and summaries holding Maps, Deques or `json.Tree`s, or a `combine` and a search's test that can panic.

### For the owner to decide
**A node keeps the memory for the most children that it ever had.** Give a root 365 folders, put 100,000 items worth 1 in the first, and then move them all to each next folder in turn, a batch at a time. The tree always has 100,366 nodes, but the peak grows from 36 MB to 2.6 GB. As many moves back and forth between two folders take 40 MB. Removals do it too: filling each of 1,000 folders with 10,000 children and emptying it again takes 604 MB, and leaves 1,001 nodes. Removing and reinserting each emptied folder brings the first case down to 39 MB. No rule covers memory, so this isn't counted as a bug. But a long-running program could run out, and README.md doesn't warn of it.

## 2027-01-06, at 2b80dc4 (after swaps were added)
**No bug found.**

### What was tried
All of it ran from a separate program that added the package with `stet add`.
- README.md's examples give what it says. The program releases, with and without a claim of its own about `apply`, and `stet prove deps` passes there.
- Random batches with over 700,000 swaps agreed with a new model, a flat list of rows and depths. That compared refusals, reports and their order, summaries, positions, pages, totals and searches, and each batch again with its swaps named the other way round. The summaries were Texts, Bools, Lists, Decimals, `Int?`, `Bool?` and a capped sum, mostly with many ties.
- Trees of a million nodes: reversing a row by swaps, swapping two huge branches, zigzag moves, refused swaps, removing all and starting over, reinserting one id a million times in a batch, ids that share their low bits, long Text ids, a copied tree, and a chain. None was slower than README.md suggests.
- An empty batch, the root swapped with itself and with its child, and pages at the largest Int. A negative page position or limit panics, as README.md says.

### For the owner to decide
These come from gaps that README.md names, so they aren't counted as bugs. Each could still hurt a user.

1. **With floats, a search can miss a total that the branch does reach.** A root worth 0.5 has children worth 0.2, 0.1, 0.6, 0.1 and 0.7, inserted last in that order, and combining adds. `summary`, `total` and a node-by-node walk all come to 2.2. But a forward search from before the root for `total >= 2.2` finds nothing, where the walk finds the last child. With 20 children in tenths, a search for the branch's own summary found nothing in 30 to 40% of trees. Adding floats isn't associative, and README.md advises against it, but row heights are often floats, and rule 10 in NOTES.md makes no exception. Is that acceptable? If so, the rule should say so.
2. **With floats, moving a node to where it already is can be reported as a change.** A root worth 0 has the children 1 to 4, worth 0.3, 0.1, 0.1 and 0.1. `:move(2, :after(1))` reports the root, from 0.6000000000000001 to 0.6, though no value or position changed. Swapping twice never did that.
3. **Under `stet run`, building a tree takes quadratic time.** With ten children under each node, 80,000 nodes took 4.8 s, 160,000 took 20 s and 320,000 took 99 s. With `stet build`, a million take under a second. README.md puts that down to std's IdMap, but `stet run` is what a new user tries first.

Two gaps that the owner has already settled are as they were. A node worth -10, with children worth the largest Int and 5, panics. A batch that chains nodes by moves is quadratic, at 4 s for 20,000 and 19 s for 40,000.

Still open in NOTES.md: swapping a node with its ancestor is refused. That looks right, since SPEC.md says that a batch which would put a node beneath itself changes nothing.

# subtotals
This Stet package keeps a summary of every branch of a changing hierarchy, such as folder sizes, project progress or unread badges. You supply a tree and a way to combine neighboring summaries, and send batches of edits. It recomputes only along the affected paths, and returns the old and new summary of each node that really changed. A view of a large tree can also read one page of children, total a selection, and find the row at an offset or the next unread.

## Start
Add it to your project with `stet add PATH/TO/THIS/FOLDER local/subtotals`. Each example on this page is a whole program, which you can save as src/main.stet and run with `stet run`.

**Try large trees with `stet build`, since under `stet run` they can look hung.** In a development build, std's IdMap makes each insert and removal take time in proportion to the tree's size. Building 160,000 nodes took 18 s there, and 0.1 s when optimized.

The main job is to make a tree, send it batches of edits with `apply`, and act on the changes that come back.
```stet
import local/subtotals { Tree }

fn add(left: Int, right: Int) -> Int { left + right }

fn main() {
  // The ids are Texts, and the summaries are counts of unread mail.
  var unread = Tree<Text, Int>.new("all", 0, add)
  _ = unread.apply([
    :insert("inbox", 2, :last_in("all")),
    :insert("bills", 3, :last_in("inbox")),
    :insert("spam", 40, :after("inbox")),
    :opt_out("spam"),
  ])

  for change in unread.apply([:set("spam", 41), :move("bills", :first_in("all"))]) {
    Console.print("{change.id}: {change.before else 0} -> {change.after else 0}")
  }
}
```
That prints these two lines. "all" isn't reported, since it still has 5.
```text
inbox: 5 -> 2
spam: 40 -> 41
```
demo/main.stet is a longer example, which starts from a nested tree, handles a refusal and reads stretches.

## Summaries
A node's summary is its own value, combined with its children's summaries from first to last, apart from children that have opted out. Values and summaries have one type, so use a record to keep several things, such as tasks done and tasks in all.

- `combine(left, right)` is a named function, and **has to be associative**, since any run of neighbors may be combined first. It needs no identity and no inverse, and its order may matter. So a maximum or joining text will do. For an average, keep a sum and a count.
- `==` decides whether a summary is reported. So a Set or a Map that only changes its order isn't, though `summary(id)` and the summaries above it follow the new order.
- Adding Ints gives the exact sum, or panics if a partial total overflows. With sizes that are never negative, that takes a branch whose own total doesn't fit. With mixed signs, any run of siblings has to fit too.
- Adding floats isn't quite associative, so such a total can differ from a fresh fold, and change when siblings are regrouped. That's in its last digits, unless large values cancel out: 1e17, -1e17 and 1 can come to 0. Add integers or Decimals instead. A NaN equals nothing, so a summary that holds one is reported after any edit that counts toward it.

A summary type can define its own equality, which then decides what's reported. If it panics, so does the batch that compares with it. To have a Set's new order reported, compare the Sets' `keys()`. To stop a NaN from being reported again, make it equal to another NaN, as this program does.
```stet
import local/subtotals { Tree }

type Weight { grams: F64 }

Weight is Equal {
  fn equals(self, other: Self) -> Bool {
    @grams == other.grams or (@grams.is_nan() and other.grams.is_nan())
  }
}

fn together(left: Weight, right: Weight) -> Weight { Weight { grams: left.grams + right.grams } }

fn main() {
  var load = Tree<Text, Weight>.new("crate", Weight { grams: 0.0 / 0.0 }, together)
  for change in load.apply([:insert("bolt", Weight { grams: 5.0 }, :last_in("crate"))]) {
    Console.print(change.id)
  }
}
```
The crate's weight is a NaN both before and after the batch, so only the bolt is reported.
```text
bolt
```

## Calls
| Call | What it does |
|-|-|
| `Tree<Id, Summary>.new(root, value, combine)` | Makes a tree with one node. |
| `Tree.of(branch, combine)` | Makes one from a nested `Branch { id, value, children, is_opted_out }`. |
| `tree.apply(edits)` | Makes a batch of edits in order, and returns the changes. |
| `branch.inserts(place)` | Returns the edits that insert a whole nested branch. |
| `tree.summary(id)`, `value(id)`, `parent(id)`, `children(id)`, `is_opted_out(id)` | Read a node, or return none if it isn't in the tree. |
| `tree.child_count(id)`, `position(id)`, `page(id, start, limit)` | Read children by position. |
| `tree.total(top, from, to)` | Combines the values between two places. |
| `tree.search(top, from, direction, passes)` | Finds where a running total first passes a test. |
| `tree.root`, `size()`, `has(id)` | Give the root's id, the number of nodes, and whether an id is in the tree. |

Only `apply` can change a tree. It takes these edits.

| Edit | What it does |
|-|-|
| `:insert(id, value, place)` | Adds a node. A place is `:first_in(parent)`, `:last_in(parent)`, `:before(sibling)` or `:after(sibling)`. |
| `:remove(id)` | Removes a node and everything beneath it. |
| `:move(id, place)` | Moves a node and everything beneath it. A branch that has opted out stays opted out. |
| `:swap(id, other)` | Puts each of two nodes under the other's parent, at the other's position. |
| `:set(id, value)` | Gives a node a new value. |
| `:opt_out(id)`, `:opt_in(id)` | Leaves a branch out of its parent's total, or counts it again. It keeps its own summaries either way. |

A move that would leave its node with the same parent and position, at that point in its batch, is accepted and changes nothing, not even a float's last digit. Moves that do change the order may regroup floats, even if a later one undoes them.

In a swap, each node takes along its value, everything beneath it and whether it has opted out, and no other node's parent or position changes. Which is named first makes no difference, except that a refusal names the first unknown id. Swapping a node with itself changes nothing. Swapping one with its ancestor is refused as `:beneath_itself`, with the ancestor's id, so the root only swaps with itself.

Each `Change { id, before, after }` compares the tree before the batch with the tree after it. An inserted node has no `before`, a removed one has no `after`, and one that comes and goes within the batch isn't reported. Removed nodes come first, and each of the rest comes before its ancestors.

If an edit can't be made, the batch changes nothing, and fails with `Refusal { index, id, reason }`. The reason is `:unknown_id`, `:id_in_use`, `:beneath_itself`, `:removes_root` or `:beside_root`.

## Pages, totals and searches
A view of a large tree can read just the part that it shows.
```stet
import local/subtotals { Tree }

fn add(left: Int, right: Int) -> Int { left + right }

fn main() {
  var unread = Tree<Text, Int>.new("all", 0, add)
  _ = unread.apply([
    :insert("bills", 3, :last_in("all")),
    :insert("inbox", 2, :last_in("all")),
    :insert("spam", 41, :last_in("all")),
    :opt_out("spam"),
  ])

  Console.print("all has {unread.child_count("all") else 0} folders")
  if unread.position("spam") is some(position) { Console.print("spam is at position {position}") }
  Console.print("the page from position 1 is {unread.page("all", 1, 20) else []}")

  selected = unread.total("all", :before("bills"), :after("spam"))
  Console.print("the folders from bills to spam have {selected else 0} unread")

  if unread.search("all", :after("bills"), :forward, count => count > 0) is some(found) {
    Console.print("the next unread after bills is in {found.id}")
  }

  if unread.search("all", :before("all"), :forward, count => count > 3) is some(found) {
    Console.print("the fourth unread is in {found.id}, after {found.passed_over else 0} others")
  }
}
```
That prints these lines. "spam" has opted out, so it has a position but adds nothing to the total.
```text
all has 3 folders
spam is at position 2
the page from position 1 is ["inbox", "spam"]
the folders from bills to spam have 5 unread
the next unread after bills is in inbox
the fourth unread is in inbox, after 3 others
```

**Positions** start at 0, and include children that have opted out. A page past the end is short or empty. A negative position or limit is the caller's mistake, and panics. The root has no position, and an unknown id gives none.

**Totals and searches** work within the branch of the `top` that you name, in outline order: a node, and then its children's branches. A node counts unless it's in an opted-out branch beneath the top. A place marks a point in that order, and may name any node of the branch, even the top or one that doesn't count.

| Place | Its point |
|-|-|
| `:before(id)` | Just ahead of the node |
| `:first_in(id)` | Just past its own value |
| `:last_in(id)`, `:after(id)` | Just past its whole branch |

`total` combines the own values of the counted nodes between two places, which can be given in either order. It returns none if there aren't any.

`search` goes `:forward` or `:backward` through the counted nodes, and stops at the first whose value makes the running total pass your test. It returns `Found { id, passed_over }`, or none if the branch ends first. `passed_over` is the total of the nodes that it passed over, if there were any. Totals are combined in outline order in both directions.

- **Once your test passes, it has to pass for every longer run,** since a search skips whole runs. So `count > 3` will do if no count is negative, but `count == 3` won't. If you break that promise, the search still ends without a panic, and any node that it gives did pass. But that may not be the first, and it may find nothing although some node passes.
- **To search by heights or offsets, count in whole units,** such as pixels or tenths of one, and not in floats. A search only gives what a node-by-node walk would if `combine` is associative, and adding floats isn't. So a search for `total >= 2.2` can find nothing in a branch whose summary is 2.2. In whole tenths, `total >= 22` finds the node.
- If a run passes and none of its nodes does, the search carries on from there. That takes floats that round differently, or a test that changes its mind, and only then can it be as slow as a walk.
- Both group values in their own way. So with mixed signs, any run of counted nodes has to fit in an Int.

Both fail with `ReadRefusal { id, reason }`. The reason is `:unknown_id` if any id is unknown, and otherwise `:outside_branch` if a place's node isn't in the top's branch. The id is the first at fault, looking at the top and then the places.

## Cost
A node keeps its children in a balanced tree of partial totals. So an edit calls `combine` O(log width) times at each ancestor, up to the root or a branch that has opted out, even if no summary changes. A batch recomputes each total at most once. Reading a summary is a lookup. A batch also walks once through the ancestors of what it touched, each move to a new parent walks up to the root to rule out a cycle, and a removal visits its branch. A swap costs about as much as two moves, or less. Among a million children, one called `combine` 73 times.

A position takes O(log width) steps, and so does a page, plus the children that it returns. A total or a search takes O(log width) at each level between its places and the top, and a search also at each level down to the node that it finds. A place that's outside the branch is followed up to the root. Among a million children, a total of nearly all of them called `combine` 66 times, and a search for the middle one called it and the test 73 times in all.

Memory is in proportion to the most nodes that the tree has held at once, plus the largest batch, however many parents they've passed through. A node frees its spare room once over half of its children have left. That one edit copies the partial totals that remain, and recomputes none of them.

These times are for a million nodes that add up Ints. In the chain they're for the deepest node, and elsewhere for random ones.

| | All under one parent | Ten under each | One chain |
|-|-|-|-|
| Building | 0.6 s | 0.5 s | 0.6 s |
| A one-edit batch | 2.5 to 4 µs | 2.5 to 4 µs | 100 ms for a new value, and 16 ms more for each move |
| `position` | 2.3 µs | 0.8 µs | 2 µs |
| `page` of up to 50 | 4 µs | 1.4 µs | 1 µs |
| `total` | 6 µs | 6 µs | 50 ms |
| `search` | 4 µs | 3 µs | 50 to 90 ms |

To measure that yourself, run `stet build test/scale.stet -o tmp/scale && tmp/scale 1000000`. That run's memory peaked at 550 MB.

## What's proved and what's tested
These four promises matter most. Each is proved, for calls that return.
- **Every summary is right.** If `combine` is associative, a summary is a fresh fold of its branch in sibling order, without the branches that have opted out. If it adds Ints, the summary is their exact sum.
- **A batch reports exactly the nodes whose summaries changed,** as `==` judges them. Each is reported once, with its summaries from before and after.
- **A batch is made whole or not at all.** It's refused just when one of its edits can't be made, and then the tree is left exactly as it was. Otherwise each edit does what it says, and nothing else.
- **It stays one tree.** Every node leads up to the root, none is beneath itself, and each is listed once, by its parent alone.

### Also proved
Of edits, it's proved that a refusal names the first edit at fault, its node and the reason. A swap trades just its two nodes' places, and making it again undoes it. A batch of moves that all leave their nodes where they are reports nothing and changes no summary, whatever `combine` does. A node keeps no entry for a child that has left.

Of reads, it's proved that counts, positions and pages agree with `children`, and that a total or a search fails just when it should. A total combines each of its counted values once and in order, so it's a fresh fold if `combine` is associative, and an exact sum if it adds Ints. A search gives what a node-by-node walk would, if `combine` is associative and the test keeps its promise. Even without those conditions, it stops where its running total goes from failing the test to passing it, and finds nothing only if its whole total fails. So with `add`, a search from the start of a branch finds the node at an offset.

The claims are on the calls in subtotals.stet and in src/promises.stet. To judge them, read src/outline.stet and src/order.stet, which say what each edit and each read should do.

### Limits of the proofs
- **Nothing checks that your `combine` is associative, or that your test keeps its promise.** What a search finds is only proved for a test that gives the same answer for the same total.
- **"Associative" means on all values.** Adding Ints can overflow, so it's covered by the exact sums instead. Those also cover a field of a record that's added up, but not the record's other fields.
- **Nothing is proved of how floats round.** A summary, a total and a search each group values in their own way, and can disagree.
- **The proofs are checked for particular types, functions and tests,** most of which are in proved.stet. If your program has claims of its own, its release may prove some of the package's again for your types. That took over a minute for three kinds of tree.
- **If your `combine`, your equality or your test panics, so does the call that uses it.** The proofs also rely on a few checks that run on every call, which only a bug in the package could fail.

### Only tested
It's only tested that calls end without a panic, that they recompute and visit little, and that memory is freed. The order of the reports is only tested too, as is that they don't depend on moves that leave nodes where they are, or on which node a swap names first. The same goes for `size()`, for turning a `Branch` into edits, for a search whose test changes its mind, and for releasing a program whose summaries have their own equality.

`stet test` runs the tests in tests/, many of which compare the package with a model that folds every branch afresh. `stet test --scripts` also runs the scripts in test/, which build real programs to try large trees, memory, releases and this page's examples.

// How `==` decides what's reported. It can't tell apart some summaries that `combine` can, such as
// two Sets in different orders.

import random
import sim
import subtotals { Change, Edit, Tree }
import tasks
import ./helpers { random_step }

fn latest(_left: F64, right: F64) -> F64 { right }

test "== decides whether a summary has changed" {
  var tree = Tree<Int, F64>.new(0, 0.0, latest)
  expect tree.apply([:set(0, -0.0)]).is_empty()
  _ = tree.apply([:set(0, 0.0 / 0.0)])
  expect tree.apply([:set(0, 0.0 / 0.0)]).size == 1
}

type Senders = Set<Text>

// The first two people who wrote, as a folder's preview would name them. This is associative.
fn first_two(left: Senders, right: Senders) -> Senders {
  Set.of(left.union(right).keys().first_items(2))
}

test "a new order inside a Set reaches the summaries above it" {
  var tree = Tree<Text, Senders>.new("all", Set.of(["cy"]), first_two)
  _ = tree.apply([
    :insert("inbox", Set(), :last_in("all")),
    :insert("bill", Set.of(["al"]), :last_in("inbox")),
    :insert("memo", Set.of(["bo"]), :last_in("inbox")),
  ])

  expect tree.apply([:move("memo", :before("bill"))])
    == [Change { id: "all", before: Set.of(["cy", "al"]), after: Set.of(["cy", "bo"]) }]
  expect tree.summary("inbox")?.keys() == ["bo", "al"]
}

type Step = Edit<Int, Senders>

const id_count = 6

// This reads only values and the tree's shape, and never a summary.
fn fresh_fold(tree: Tree<Int, Senders>, id: Int) -> Senders? {
  var summary = copy try tree.value(id)
  for child in try tree.children(id) {
    if tree.is_opted_out(child) == false {
      summary = first_two(summary, try fresh_fold(tree, child))
    }
  }

  summary
}

// There are few senders, so that the same ones often come in another order.
fn random_senders(edit rng: random.Rng) -> Senders {
  Set.of(List<Text>.filled_by(rng.below(3), _ => "{rng.below(3)}"))
}

test "Sets are fresh folds even in their order, and == decides which are reported" (seed: u64) {
  var tree = Tree<Int, Senders>.new(0, Set(), first_two), rng = random.new(seed)
  for _ in 0..300 {
    steps =
      List<Step>.filled_by(1 + rng.below(3), _ => random_step(edit rng, id_count, random_senders))
    before = List<Senders?>.filled_by(id_count, id => fresh_fold(tree, id))
    changes = tree.apply(steps) catch _ { continue }
    var expected = List<Change<Int, Senders>>()
    for id in 0..id_count {
      after = fresh_fold(tree, id)
      expect tree.summary(id)?.keys() == after?.keys()
      if after != before[id] { expected.push(Change { id, before: before[id], after }) }
    }

    expect changes.sorted_by(change => change.id) == expected
  }
}

type Preview { senders: Senders }

Preview is Equal {
  fn equals(self, other: Self) -> Bool { @senders.keys() == other.senders.keys() }
}

fn in_order(left: Preview, right: Preview) -> Preview {
  Preview { senders: left.senders.union(right.senders) }
}

test "a summary with its own equality can report a new order" {
  var tree = Tree<Int, Preview>.new(0, Preview { senders: Set() }, in_order)
  _ = tree.apply([
    :insert(1, Preview { senders: Set.of(["al"]) }, :last_in(0)),
    :insert(2, Preview { senders: Set.of(["bo"]) }, :last_in(0)),
  ])

  expect tree.apply([:move(2, :before(1))]).map(change => change.id) == [0]
}

// README.md shows this type.
type Weight { grams: F64 }

Weight is Equal {
  fn equals(self, other: Self) -> Bool {
    @grams == other.grams or (@grams.is_nan() and other.grams.is_nan())
  }
}

fn together(left: Weight, right: Weight) -> Weight { Weight { grams: left.grams + right.grams } }

test "a summary with its own equality can quiet a NaN" {
  var tree = Tree<Int, Weight>.new(0, Weight { grams: 0.0 / 0.0 }, together)
  expect tree.apply([:insert(1, Weight { grams: 5.0 }, :last_in(0))]).map(change => change.id)
    == [1]
}

// Two of these are equal if they're the same fraction done. Multiplying across can overflow.
type Progress { done: Int, all: Int }

Progress is Equal {
  fn equals(self, other: Self) -> Bool { @done * other.all == other.done * @all }
}

fn add_tasks(left: Progress, right: Progress) -> Progress {
  Progress { done: left.done + right.done, all: left.all + right.all }
}

test "a summary that's still the same fraction is kept, and isn't reported" {
  var tree = Tree<Int, Progress>.new(0, Progress { done: 1, all: 2 }, add_tasks)
  changes = tree.apply([:insert(1, Progress { done: 2, all: 4 }, :last_in(0))])
  expect changes.map(change => change.id) == [1]
  expect tree.summary(0) is some(Progress { done: 3, all: 6 })
}

test "an equality that panics makes the batch panic" {
  sim.allow_panics(1)
  expect tasks.isolated(() => {
    var tree = Tree<Int, Progress>.new(0, Progress { done: 2, all: 2 }, add_tasks)
    tree.apply([:set(0, Progress { done: 1, all: Int.max_value() })]).size
  }) fails tasks.StopReport(tasks.StopReport { reason: :panic, .. })
}

// How much work a batch does. A stored function can't count its own calls, so these tests build a
// tree of zeros, and then swap in a combining function that leaves a trace.

type Step = Edit<Int, Int>

fn larger(left: Int, right: Int) -> Int { max(left, right) }

// If no value is above zero, this makes each summary the number of calls that went into it.
fn count_calls(left: Int, right: Int) -> Int { max(left, 0) + max(right, 0) + 1 }

const sentinel = -99

fn larger_unless_sentinel(left: Int, right: Int) -> Int {
  if left == sentinel { panic("an unaffected node was recomputed") }
  max(left, right)
}

fn Hierarchy.apply(edit self, steps: [Edit<Id, Summary>]) -> List<Change<Id, Summary>> {
  for step in steps { @perform(step) }
  @settle()
}

// The root has the children 1 and 2. Each of those has 1,023 more, from 10,000 and from 20,000,
// which fill ten levels of a row.
fn two_wide_branches() -> Hierarchy<Int, Int> {
  var tree = Hierarchy<Int, Int>.new(0, 0, larger), steps = List<Step>()
  for branch in [1, 2] {
    steps.push(:insert(branch, 0, :last_in(0)))
    for leaf in 0..1023 {
      steps.push(:insert(branch * 10_000 + leaf, 0, :last_in(branch)))
    }
  }

  _ = tree.apply(steps)
  tree
}

test "an edit in a wide node makes a few calls for each level, and none in another branch" {
  var tree = two_wide_branches()
  tree.combiner.combine = count_calls
  leaf = each(10_000, 10_511, 10_700, 11_022)
  step: Step = each(
    :set(leaf, -1),
    :remove(leaf),
    :opt_out(leaf),
    :insert(3, 0, :after(leaf)),
    :move(leaf, :last_in(0)),
  )
  changes = tree.apply([step])
  expect changes.all(change => [0, 1, 3, leaf].has(change.id))

  // There are two for each of the row's levels, and up to four more on the way to the root's
  // summary.
  expect changes.last() is some(Change { id: 0, after: some(calls), .. }) and calls <= 24
}

test "a batch that touches every child recomputes each partial total once" {
  var tree = two_wide_branches()
  tree.combiner.combine = count_calls
  changes = tree.apply(List<Step>.filled_by(1023, leaf => :set(10_000 + leaf, -1)))
  expect changes[1023] == Change { id: 1, before: 0, after: 1023 }
}

test "an edit that's hidden from its ancestors is reported alone, and spares other branches" {
  var tree = two_wide_branches()
  _ = tree.apply([:set(2, sentinel)])
  tree.combiner.combine = larger_unless_sentinel
  expect tree.apply([:set(10_000, -1)]).map(change => change.id) == [10_000]
}

test "recomputing stops at a branch that has opted out" {
  var tree = two_wide_branches()
  _ = tree.apply([:set(0, sentinel), :opt_out(1)])
  tree.combiner.combine = larger_unless_sentinel
  expect tree.apply([:set(10_000, 5)]).map(change => change.id) == [10_000, 1]
}

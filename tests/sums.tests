// Sums near the limit of an Int. They're proved to be exact, but only for calls that don't panic.

import sim
import subtotals { Edit, Tree }
import tasks
import ./helpers { add }

// `under` picks a file's parent from the nodes before it.
data File { under: u8, weight: u8 }

test "sizes that are never negative don't overflow while their total fits" (files: List<File>) {
  unit = Int.max_value() / (1 + files.sum(file => Int(file.weight)))
  sizes = files.map(file => unit * file.weight)
  var tree = Tree<Int, Int>.new(0, Int.max_value(), add), edits = List<Edit<Int, Int>>()
  for at, file in files {
    edits.push(:insert(at + 1, sizes[at], :last_in(Int(file.under) % (at + 1))))
  }

  edits.push(:set(0, Int.max_value() - sizes.sum()))
  expect tree.apply(edits).size == files.size
  expect tree.summary(0) == Int.max_value()

  // A file that was counted in both places for a moment would overflow.
  for id in 1..=files.size {
    expect tree.apply([:move(id, :first_in(0))]).all(change => change.id != 0)
  }

  for at, size in sizes { expect tree.summary(at + 1) == size }
}

test "a sum that doesn't fit makes the batch panic" {
  sim.allow_panics(1)
  expect tasks.isolated(() => {
    var tree = Tree<Int, Int>.new(0, Int.max_value(), add)
    tree.apply([:insert(1, 1, :last_in(0))]).size
  }) fails tasks.StopReport(tasks.StopReport { reason: :panic, .. })
}

test "a sum is exact even if adding from first to last would overflow" {
  var tree = Tree<Int, Int>.new(0, Int.max_value(), add)
  _ = tree.apply([:insert(1, 5, :last_in(0)), :insert(2, -10, :last_in(0))])
  expect tree.summary(0) == Int.max_value() - 5
}

test "totals and searches leave out what doesn't count, so it can't overflow them" {
  most = Int.max_value()
  var tree = Tree<Int, Int>.new(0, 1, add)
  _ = tree.apply([
    :insert(1, 0, :last_in(0)),
    :insert(2, most, :last_in(1)),
    :opt_out(1),
    :insert(3, most - 1, :last_in(0)),
  ])

  expect tree.total(0, :before(0), :after(3)) == most
  expect tree.search(0, :before(2), :forward, size => size > 0)?.id == 3
  expect tree.search(0, :after(0), :backward, size => size == most)?.id == 0
}

test "values that are only neighbors partway through a batch are never combined" {
  var tree = Tree<Int, Int>.new(0, 0, add)
  _ = tree.apply([:insert(1, Int.max_value(), :last_in(0))])
  changes = tree.apply([:insert(2, Int.max_value(), :last_in(0)), :remove(1)])
  expect changes.map(change => change.id) == [1, 2]
}

// Passes many children through many parents, and checks the peak memory of the whole program. A
// peak never falls, so the cases with the lower limit come first.

import random
import subtotals { Edit, Tree }
import unix { Process }

type Step = Edit<Int, Int>

data WrongTree { label: Text }
data TooMuchMemory { label: Text, megabytes: Int }
data NoMeasurement {}

// The root is 0, the folders are numbered from 1, and the items from here.
const first_item = 1000

fn add(left: Int, right: Int) -> Int { left + right }

fn empty_folders(count: Int) -> Tree<Int, Int> {
  var tree = Tree<Int, Int>.new(0, 0, add)
  _ = tree.apply(List<Step>.filled_by(count, n => :insert(n + 1, 0, :last_in(0))))
  tree
}

fn check_peak(label: Str, limit_in_megabytes: Int) {
  :ok(_, _, bytes) = Process.resource_usage() else fail NoMeasurement {}
  megabytes = bytes / 1_000_000
  Console.print("{label}: {megabytes} MB")
  if megabytes >= limit_in_megabytes { fail TooMuchMemory { label, megabytes } }
}

// Gives each folder 10,000 items, and removes all but the one at the position `kept`.
fn fill_and_empty(label: Str, kept: Int?) {
  var tree = empty_folders(500)
  for folder in 1..=500 {
    var items = List.filled_by(10_000, n => first_item + folder * 10_000 + n)
    _ = tree.apply(items.map(item => Step.insert(item, 1, :last_in(folder))))
    left: List<Int> = if kept is some(position) { [items.remove(position)] } else { [] }
    _ = tree.apply(items.map(item => Step.remove(item)))
    if tree.children(folder) != left { fail WrongTree { label } }
  }

  total = if kept is none { 0 } else { 500 }
  if tree.size() != 501 + total or tree.summary(0) != total { fail WrongTree { label } }
  check_peak(label, limit_in_megabytes: 60)
}

// Fills each folder to a drawn width, and takes out all but a few of its items, in a drawn order
// and in batches of a drawn size. Some are removed, and the rest move on to the next folder.
fn churn(label: Str) {
  var tree = empty_folders(300), rng = random.new(1), next_item = first_item, kept = 0
  for folder in 1..300 {
    arrivals = 2000 + rng.below(6000)
    _ = tree.apply(List<Step>.filled_by(arrivals, n => :insert(next_item + n, 1, :last_in(folder))))
    next_item += arrivals

    var items = tree.children(folder) else fail WrongTree { label }
    rng.shuffle(edit items)
    staying = rng.below(20)
    kept += staying
    departures = items[staying..].map(item => {
      if rng.below(2) == 0 { Step.remove(item) } else { Step.move(item, :first_in(folder + 1)) }
    })

    for batch in departures.chunks(1 << rng.below(15)) { _ = tree.apply(batch) }
    if tree.summary(folder) != staying { fail WrongTree { label } }
  }

  _ = tree.apply([:remove(300)])
  if tree.summary(0) != kept { fail WrongTree { label } }
  check_peak(label, limit_in_megabytes: 60)
}

fn move_through_folders(label: Str) {
  var tree = empty_folders(100)
  items = List.filled_by(50_000, n => first_item + n)
  _ = tree.apply(items.map(item => Step.insert(item, 1, :last_in(1))))
  for folder in 2..=100 {
    _ = tree.apply(items.map(item => Step.move(item, :last_in(folder))))
  }

  if tree.size() != 50_101 or tree.children(100) != items { fail WrongTree { label } }
  if tree.summary(0) != 50_000 or tree.summary(100) != 50_000 { fail WrongTree { label } }
  check_peak(label, limit_in_megabytes: 80)
}

fn main() {
  fill_and_empty("the last item stays", kept: 9_999)
  fill_and_empty("the first item stays", kept: 0)
  fill_and_empty("the 5,000th item stays", kept: 4_999)
  fill_and_empty("no item stays", kept: none)
  churn("a few drawn items stay")
  move_through_folders("items move through every folder")
}

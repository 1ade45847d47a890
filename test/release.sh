#!/bin/sh
# Releases programs that add this package, and whose summaries have their own equality. A program
# with any claim proves some of the package's again for its own types.
set -eu

package=$PWD
work=$(mktemp -d)
trap 'rm -rf "$work"' EXIT

# Takes a name, the body of the equality, and the ids that the program should report.
check_release() (
  cd "$work"
  stet new "$1" tool empty > /dev/null
  cd "$1"
  stet add "$package" local/subtotals > /dev/null
  cat > src/main.stet <<END
import local/subtotals { Tree }

type Progress { done: Int, all: Int }

Progress is Equal {
  fn equals(self, other: Self) -> Bool { $2 }
}

fn add(a: Progress, b: Progress) -> Progress {
  Progress { done: a.done + b.done, all: a.all + b.all }
}

fn half(n: Size) -> Size {
  claim result <= n

  n / 2
}

fn main() {
  var tree = Tree<Int, Progress>.new(0, Progress { done: 1, all: 2 }, add)
  changes = tree.apply([:insert(1, Progress { done: 2, all: 4 }, :last_in(0))])
  root = tree.summary(0) else panic("the root is in the tree")
  Console.print("{changes.map(change => change.id)}, {root.done} of {root.all}, {half(4)}")
}
END

  stet release -o out/app
  test "$(out/app)" = "$3, 3 of 6, 2"
)

check_release fraction '@done * other.all == other.done * @all' '[1]'
check_release left '@all - @done == other.all - other.done' '[1, 0]'

#!/bin/sh
# Counts the calls of `combine`, and of a search's test, in each read and swap among a million
# children, and in each removal as a wide node is thinned out. It also checks their answers. It
# needs an optimized build to make so large a tree.
#
# A stored function can't count its own calls, so each one leaves a trace, which is counted here. A
# release rejects `trace`, so the program isn't kept as a file of the package.
set -eu

# The most calls that one read or edit may make.
limit=200

mkdir -p tmp
trap 'rm -f tmp/million tmp/million.stet tmp/million.trace' EXIT
cat > tmp/million.stet <<'END'
import subtotals { Found, Tree }

data WrongAnswer { step: Text }

fn add(left: Int, right: Int) -> Int {
  trace("call")
  left + right
}

fn is_over_half(total: Int) -> Bool {
  trace("call")
  total > 500_000
}

// Takes one step, and checks its answer. Only the calls that are made inside a step are counted.
fn measure<E>(step: Str, is_right: fn() -> Bool fails E) {
  trace("start")
  if not is_right() { fail WrongAnswer { step } }
  trace("end of {step}")
}

// The root is 0, and its children are numbered from 1.
fn wide_tree(width: Int, value_of: fn(Int) -> Int) -> Tree<Int, Int> {
  var tree = Tree<Int, Int>.new(0, 0, add)
  _ = tree.apply(List.filled_by(width, n => :insert(n + 1, value_of(n + 1), :last_in(0))))
  tree
}

fn finds_middle(tree: Tree<Int, Int>, id: Int) -> Bool {
  tree.search(0, :before(0), :forward, is_over_half) == Found<Int, Int> { id, passed_over: 500_000 }
}

fn measure_reads() {
  var tree = wide_tree(1_000_000, _ => 1)
  measure("total", () => tree.total(0, :before(10), :after(999_990)) == 999_981)
  measure("search", () => finds_middle(tree, 500_001))
  measure("position", () => tree.position(500_001) == 500_000)

  _ = tree.apply([:remove(1)])
  measure("search after a removal", () => finds_middle(tree, 500_002))
  measure("position after a removal", () => tree.position(500_002) == 500_000)
}

fn measure_swap() {
  var tree = wide_tree(1_000_000, id => id)
  measure("swap", () => tree.apply([:swap(10, 999_990)]).is_empty())
  measure("positions after a swap", () => {
    tree.position(999_990) == 9 and tree.position(10) == 999_989
  })

  measure("total after a swap", () => tree.total(0, :first_in(0), :after(11)) == 1_000_046)
}

// The node frees its spare memory several times on the way, which mustn't recompute its totals.
fn measure_thinning() {
  var tree = wide_tree(100_000, id => id)
  for id in 1..=100_000 {
    if id % 1000 == 0 { continue }
    measure("each removal", () => tree.apply([:remove(id)]).map(change => change.id) == [id, 0])
  }

  measure("summary after thinning", () => {
    tree.summary(0) == 5_050_000 and tree.child_count(0) == 100
  })

  measure("page after thinning", () => {
    tree.position(37_000) == 36 and tree.page(0, 98, 3) == [99_000, 100_000]
  })

  measure("total after thinning", () => tree.total(0, :before(2000), :after(4000)) == 9000)
}

fn main() {
  measure_reads()
  measure_swap()
  measure_thinning()
}
END

stet build tmp/million.stet -o tmp/million

# If an answer is wrong, the program's last line names the step.
tmp/million 2> tmp/million.trace || { tail -n 1 tmp/million.trace; exit 1; }

# Prints the most calls that each step made. So that lost traces can't pass for cheap steps, every
# step that the program names has to be in the trace, and some call has to have been counted.
steps=$(sed -n 's/^ *measure("\([^"]*\)".*/\1/p' tmp/million.stet | paste -s -d , -)
awk -F '"' -v limit="$limit" -v names="$steps" '
  function complain(message) { print "FAILED: " message; has_failed = 1 }

  # What was traced is the last quoted text on its line.
  { traced = $(NF - 1) }
  traced == "start" { calls = 0 }
  traced == "call" { calls++ }
  sub(/^end of /, "", traced) {
    if (!(traced in most) || calls > most[traced]) most[traced] = calls
    all_calls += calls
  }

  END {
    count = split(names, steps, ",")
    for (i = 1; i <= count; i++) {
      step = steps[i]
      if (!(step in most)) complain(step " was never measured")
      else if (most[step] > limit) complain(step ": " most[step] " calls, over " limit)
      else print step ": " most[step] " calls, of at most " limit
    }

    if (count == 0 || all_calls == 0) complain("no call was counted")
    exit has_failed
  }
' tmp/million.trace

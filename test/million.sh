#!/bin/sh
# Checks that no read or swap among a million children combines or tests more than 200 times. It
# needs an optimized build to make so large a tree. The same limit holds for each removal as a wide
# node is thinned out, and gives back its memory.
#
# A stored function can't count its own calls, so each one leaves a trace, which is counted here. A
# release rejects `trace`, so the program isn't kept as a file of the package.
set -eu

mkdir -p tmp
trap 'rm -f tmp/million tmp/million.stet tmp/million.trace' EXIT
cat > tmp/million.stet <<'END'
import subtotals { Found, Tree }

data WrongAnswer { read: Text }

fn add(left: Int, right: Int) -> Int {
  trace("combine")
  left + right
}

fn is_over_half(total: Int) -> Bool {
  trace("test")
  total > 500_000
}

fn check(read: Str, is_right: Bool) {
  if not is_right { fail WrongAnswer { read } }
  trace("end of read")
}

fn check_middle(tree: Tree<Int, Int>, id: Int) {
  found = tree.search(0, :before(0), :forward, is_over_half)
  check("search", found == Found<Int, Int> { id, passed_over: 500_000 })
  check("position", tree.position(id) == 500_000)
}

fn check_swap() {
  var tree = Tree<Int, Int>.new(0, 0, add)
  _ = tree.apply(List.filled_by(1_000_000, n => :insert(n + 1, n + 1, :last_in(0))))
  trace("end of edit")
  check("swap", tree.apply([:swap(10, 999_990)]).is_empty())
  check("positions", tree.position(999_990) == 9 and tree.position(10) == 999_989)
  check("total", tree.total(0, :first_in(0), :after(11)) == 1_000_046)
}

fn check_thinning() {
  var tree = Tree<Int, Int>.new(0, 0, add)
  _ = tree.apply(List.filled_by(100_000, n => :insert(n + 1, n + 1, :last_in(0))))
  trace("end of edit")
  for id in 1..=100_000 {
    if id % 1000 != 0 { _ = tree.apply([:remove(id)]) }
    trace("end of removal")
  }

  check("summary", tree.summary(0) == 5_050_000 and tree.child_count(0) == 100)
  check("page", tree.position(37_000) == 36 and tree.page(0, 98, 3) == [99_000, 100_000])
  check("total", tree.total(0, :before(2000), :after(4000)) == 9000)
}

fn main() {
  var tree = Tree<Int, Int>.new(0, 0, add)
  _ = tree.apply(List.filled_by(1_000_000, n => :insert(n + 1, 1, :last_in(0))))
  trace("end of edit")
  check("total", tree.total(0, :before(10), :after(999_990)) == 999_981)
  check_middle(tree, 500_001)

  _ = tree.apply([:remove(1)])
  trace("end of edit")
  check_middle(tree, 500_002)
  check_swap()
  check_thinning()
}
END

stet build tmp/million.stet -o tmp/million
tmp/million 2> tmp/million.trace || { tail -n 1 tmp/million.trace; exit 1; }
awk '
  /"combine"|"test"/ { calls++ }
  /"end of read"/ { print calls " calls"; reads++; all += calls }
  /"end of (read|removal)"/ && calls > 200 { too_many = 1 }
  /"end of/ { calls = 0 }
  END { exit too_many || reads != 11 || all == 0 }
' tmp/million.trace

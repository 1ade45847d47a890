// Runs very wide, very deep and bushy trees through every kind of edit and read, and builds them
// from nested branches. It checks their totals and prints the times. An argument sets the number of
// nodes, from 1,000 up.

import random
import subtotals { Branch, Edit, ReadRefusal, Tree }

type Step = Edit<Int, Int>
type Nested = Branch<Int, Int>

data WrongTotal { expected: Int, found: Int? }
data WrongNode { id: Int }
data NotANodeCount {}

fn add(left: Int, right: Int) -> Int { left + right }

fn check_total(tree: Tree<Int, Int>, expected: Int) {
  if tree.summary(0) != expected { fail WrongTotal { expected, found: tree.summary(0) } }
}

fn time_batch(label: Str, edit tree: Tree<Int, Int>, steps: [Step], total: Int) {
  start = Clock.monotonic()
  changes = tree.apply(steps)
  Console.print("  {label}: {changes.size} changes in {(Clock.monotonic() - start).ms()} ms")
  check_total(tree, total)
}

fn time_each(label: Str, edit tree: Tree<Int, Int>, edits: Int, step: fn(Int) -> Step) {
  start = Clock.monotonic()
  for n in 0..edits { _ = tree.apply([step(n)]) }
  micros = F64((Clock.monotonic() - start).micros()) / F64(edits)
  Console.print("  {label}: {micros.to_fixed(1)} us each")
}

// `is_right` makes one read, about the node that it's given, and checks the answer.
fn time_reads(label: Str, ids: [Int], is_right: fn(Int) -> Bool fails ReadRefusal<Int>) {
  start = Clock.monotonic()
  for id in ids {
    if not is_right(id) { fail WrongNode { id } }
  }

  micros = F64((Clock.monotonic() - start).micros()) / F64(ids.size)
  Console.print("  {label}: {micros.to_fixed(1)} us each")
}

// Reads a tree from `build`, in which each parent's children are the next `width` numbers.
fn try_reads(tree: Tree<Int, Int>, ids: [Int], width: Int) {
  count = tree.size() - 1
  order = outline_order(tree)
  var ranks = List.filled(order.size, 0)
  for rank, id in order { ranks[id] = rank }

  time_reads("position", ids, id => tree.position(id) == (id - 1) % width)
  time_reads("page of up to 50", ids, id => {
    page = tree.page((id - 1) / width, (id - 1) % width, 50)
    page is some([first, ..]) and first == id
  })

  time_reads("total", ids, id => {
    other = count + 1 - id
    (tree.total(0, :first_in(id), :first_in(other)) else 0) == (ranks[id] - ranks[other]).abs()
  })

  time_reads("search forward", ids, id => {
    tree.search(0, :before(0), :forward, total => total >= ranks[id])?.id == id
  })

  time_reads("search backward", ids, id => {
    tree.search(0, :first_in(id), :backward, total => total >= ranks[id])?.id == 1
  })
}

fn outline_order(tree: Tree<Int, Int>) -> List<Int> {
  var order = List<Int>(), pending: List<Int> = [0]
  while pending.pop() is some(id) {
    order.push(id)
    pending.append((tree.children(id) else panic("a child is in the tree")).reversed())
  }

  order
}

// The root is 0 and is worth nothing. The nodes from 1 to `count` are each worth 1.
fn build(shape: Str, count: Int, parent_of: fn(Int) -> Int) -> Tree<Int, Int> {
  Console.print("{shape}, {count} nodes")
  var tree = Tree<Int, Int>.new(0, 0, add)
  steps = List<Step>.filled_by(count, n => :insert(n + 1, 1, :last_in(parent_of(n + 1))))
  time_batch("build", edit tree, steps, total: count)
  tree
}

fn try_shallow(shape: Str, count: Int, width: Int) {
  var tree = build(shape, count, id => (id - 1) / width), rng = random.new(1)
  edits = count / 50
  leaves = List.filled_by(edits + 1, _ => count - rng.below(count / 2))
  try_reads(tree, List.filled_by(edits, _ => 1 + rng.below(count)), width)
  time_each("swap", edit tree, edits, n => :swap(leaves[n], leaves[n + 1]))
  time_each("swap back", edit tree, edits, n => :swap(leaves[edits - n], leaves[edits - n - 1]))
  for id in leaves {
    if tree.parent(id) != (id - 1) / width or tree.position(id) != (id - 1) % width {
      fail WrongNode { id }
    }
  }

  time_each("move", edit tree, edits, n => :move(leaves[n], :after(leaves[n + 1])))
  time_each("insert", edit tree, edits, n => :insert(count + 1 + n, 1, :before(leaves[n])))
  check_total(tree, count + edits)
  time_each("remove", edit tree, edits, n => :remove(count + 1 + n))
  time_each("set", edit tree, edits, n => :set(leaves[n], 2))
  edited = Set.of(leaves[..edits]).size
  check_total(tree, count + edited)
  time_each("opt out", edit tree, edits, n => :opt_out(leaves[n]))
  check_total(tree, count - edited)
  time_batch(
    "remove each",
    edit tree,
    List<Step>.filled_by(count, n => :remove(count - n)),
    total: 0,
  )
}

fn try_deep(count: Int) {
  var tree = build("one chain", count, id => id - 1)
  try_reads(tree, [count], width: 1)
  time_batch("set the deepest", edit tree, [:set(count, 2)], total: count + 1)
  time_batch(
    "set all",
    edit tree,
    List<Step>.filled_by(count, n => :set(n + 1, 3)),
    total: 3 * count,
  )
  raises = List<Step>.filled_by(100, n => :move(count - n, :last_in(count - n - 2)))
  time_batch("move the deepest 100", edit tree, raises, total: 3 * count)

  // Those moves forked the chain, and left these two at the ends of the forks.
  swaps = List<Step>.filled(100, :swap(count, count - 1))
  time_batch("swap the deepest two 100 times", edit tree, swaps, total: 3 * count)
  time_batch("remove the top", edit tree, [:remove(1)], total: 0)
}

fn wide_branch(count: Int) -> Nested {
  children = List<Nested>.filled_by(count - 1, n => Nested { id: n + 2, value: 1 })
  Nested { id: 1, value: 1, children }
}

fn deep_branch(count: Int) -> Nested {
  var top = Nested { id: count, value: 1 }
  for id in reverse 1..count { top = Nested { id, value: 1, children: [top] } }
  top
}

// The branch's nodes are numbered from 1 to `count` in sibling order, and are each worth 1.
fn try_nested(shape: Str, top: Nested, count: Int, parent_of: fn(Int) -> Int) {
  Console.print("{shape}, {count} nodes")
  made = Tree.of(top, add)
  if made.summary(1) != count { fail WrongTotal { expected: count, found: made.summary(1) } }

  var host = Tree<Int, Int>.new(0, 0, add)
  time_batch("insert", edit host, top.inserts(:last_in(0)), total: count)
  var children = List<Int>()
  for id in 2..=count {
    parent = parent_of(id)
    if made.parent(id) != parent or host.parent(id) != parent { fail WrongNode { id } }
    if parent == 1 { children.push(id) }
  }

  if made.children(1) != children or host.children(1) != children { fail WrongNode { id: 1 } }
}

fn try_deeper_than_stack() {
  depth = 2_000_000
  steps = deep_branch(depth).inserts(:last_in(0))
  for id in 1..=depth {
    if steps.get(id - 1) != :insert(id, 1, :last_in(id - 1)) { fail WrongNode { id } }
  }
}

fn main() {
  count = if Env.args() is [arg] { arg.to_int() else fail NotANodeCount {} } else { 50_000 }
  if count < 1000 { fail NotANodeCount {} }
  try_shallow("one wide node", count, width: count)
  try_shallow("ten children each", count, width: 10)
  try_deep(count)
  try_nested("a wide nested branch", wide_branch(count), count, _ => 1)
  try_nested("a deep nested branch", deep_branch(count), count, id => id - 1)
  try_deeper_than_stack()
}

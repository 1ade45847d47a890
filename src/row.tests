import random

// A step's number picks one of the children, by its position.
type Step = insert_at_end(Side) | insert_beside(u16, Side) | remove(u16) | set_share(u16, Text?)

data Sibling { child: Int, slot: Slot, share: Text? }

fn joined(left: Text, right: Text) -> Text { left + right }

// A row, and a plain list that takes the same steps.
type Pair { row: Row<Int, Text> = Row.new(), list: List<Sibling> = [], inserted: Int = 0 }

fn Pair.step(edit self, step: Step) {
  match step {
    :insert_at_end(side) => @insert(:end(side), if side == :left { 0 } else { @list.size })
    _ if @list.is_empty() => {}
    :insert_beside(pick, side) => {
      at = Int(pick) % @list.size
      @insert(:beside(@list[at].slot, side), if side == :left { at } else { at + 1 })
    }
    :remove(pick) => @remove(Int(pick) % @list.size)
    :set_share(pick, share) => {
      edit sibling = @list[Int(pick) % @list.size]
      sibling.share = share
      @row.set_share(sibling.slot, sibling.child, share)
    }
  }
}

fn Pair.insert(edit self, gap: Gap, at: Int) {
  @inserted += 1
  share = "{@inserted},"
  slot = @row.insert(gap, @inserted, share)
  @list.insert(at, Sibling { child: @inserted, slot, share })
}

fn Pair.remove(edit self, at: Int) {
  slot = @list.remove(at).slot
  moved = @row.remove(slot)
  for edit sibling in @list {
    if sibling.child == moved { sibling.slot = slot }
  }
}

fn Pair.check(edit self) {
  @row.refresh(Combiner { combine: joined })
  shares = @list.filter_map(sibling => sibling.share)
  if shares.is_empty() {
    expect @row.total() is none
  } else {
    expect @row.total() == shares.join("")
  }

  expect @row.children() == @list.map(sibling => sibling.child)
  expect @row.size() == @list.size and @row.entries.size == @list.size
  for at, sibling in @list { expect @row.count_before(sibling.slot) == at }
  _ = balanced_height(@row, @row.top)
}

// Measures a height afresh, and checks the balance of every entry on the way.
fn balanced_height(row: Row<Int, Text>, from: Slot?) -> Int {
  slot = from else return 0
  left = balanced_height(row, row.entries[slot].left)
  right = balanced_height(row, row.entries[slot].right)
  expect (left - right).abs() <= 1
  max(left, right) + 1
}

test "a row agrees with a plain list" (batches: List<List<Step>>) {
  var pair = Pair {}
  for steps in batches {
    for step in steps { pair.step(step) }
    pair.check()
  }
}

test "a row agrees with a plain list as it grows wide and empties again" {
  var pair = Pair {}, rng = random.new(each(1, 2, 3))
  pair.step(:insert_at_end(:left))
  for _ in 0..300 {
    pair.step(:insert_beside(u16(rng.below(1000)), Side.all[rng.below(2)]))
    pair.check()
  }

  while not pair.list.is_empty() {
    pair.step(:remove(u16(rng.below(1000))))
    pair.check()
  }
}

test "any range of positions has its own children" (steps: List<Step>) {
  var pair = Pair {}
  for step in steps.first_items(40) { pair.step(step) }
  pair.check()
  children = pair.row.children()
  for end in 0..=children.size {
    for start in 0..=end {
      expect pair.row.children_in(start, end) == children[start..end]
    }
  }
}

test "a range of a wide row is at most four runs for each level" {
  var pair = Pair {}
  for _ in 0..1023 { pair.step(:insert_at_end(:right)) }
  pair.check()
  for start in 0..1023 {
    for end in [start + 1, 512, 1022, 1023] { expect pair.row.runs_in(start, end).size <= 40 }
  }
}

test "a steady turnover of children needs no more memory" {
  var pair = Pair {}
  for _ in 0..1000 {
    pair.step(:insert_at_end(:right))
    if pair.list.size == 10 { pair.step(:remove(0)) }
  }

  expect pair.row.entries.size == 9 and pair.row.peak == 10
}

fn joined_with_mark(left: Text, right: Text) -> Text { "{left}+{right}" }

test "a new share recomputes only the totals above it" {
  var pair = Pair {}
  for _ in 0..1023 { pair.step(:insert_at_end(:right)) }
  pair.check()
  pair.step(:set_share(each(0, 500, 1022), "new"))
  pair.row.refresh(Combiner { combine: joined_with_mark })
  total = try pair.row.total()
  expect total.count("+") <= 18  // Two for each of the nine levels above the lowest.
  expect total.replace("+", "") == pair.list.filter_map(sibling => sibling.share).join("")
}

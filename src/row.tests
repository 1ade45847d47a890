import random

// A step's number picks one of the children, by its position.
type Step = insert_at_end(Side) | insert_beside(u16, Side) | remove(u16)

data Sibling { child: Int, slot: Slot }

// A row, and a plain list that takes the same steps.
type Pair { row: Row<Int> = Row.new(), list: List<Sibling> = [], inserted: Int = 0 }

fn Pair.step(edit self, step: Step) {
  match step {
    :insert_at_end(side) => @insert(:end(side), if side == :left { 0 } else { @list.size })
    _ if @list.is_empty() => {}
    :insert_beside(pick, side) => {
      at = Int(pick) % @list.size
      @insert(:beside(@list[at].slot, side), if side == :left { at } else { at + 1 })
    }
    :remove(pick) => @row.remove(@list.remove(Int(pick) % @list.size).slot)
  }
}

fn Pair.insert(edit self, gap: Gap, at: Int) {
  @inserted += 1
  slot = @row.insert(gap, @inserted)
  @list.insert(at, Sibling { child: @inserted, slot })
}

fn Pair.check(self) {
  expect @row.children() == @list.map(sibling => sibling.child)
  _ = balanced_height(@row, @row.top)
}

// Measures a height afresh, and checks the balance of every entry on the way.
fn balanced_height(row: Row<Int>, from: Slot?) -> Int {
  slot = from else return 0
  left = balanced_height(row, row.entries[slot].left)
  right = balanced_height(row, row.entries[slot].right)
  expect (left - right).abs() <= 1
  max(left, right) + 1
}

test "a row agrees with a plain list" (steps: List<Step>) {
  var pair = Pair {}
  for step in steps {
    pair.step(step)
    pair.check()
  }
}

test "a row agrees with a plain list as it grows wide and empties again" {
  var pair = Pair {}, rng = random.new(each(1, 2, 3))
  pair.step(:insert_at_end(:left))
  for _ in 0..300 {
    pair.step(:insert_beside(u16(rng.below(1000)), Side.all[rng.below(2)]))
    pair.check()
  }

  while not pair.list.is_empty() {
    pair.step(:remove(u16(rng.below(1000))))
    pair.check()
  }
}

test "a steady turnover of children needs no more memory" {
  var pair = Pair {}
  for _ in 0..1000 {
    pair.step(:insert_at_end(:right))
    if pair.list.size == 10 { pair.step(:remove(0)) }
  }

  expect pair.row.entries.size == 10
}

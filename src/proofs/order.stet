// How the counted nodes of a branch divide into its parts.

part of outline

// A node's parent, with the reason why a recursion up a branch ends.
spec fn Outline.step_up(self, id: Id) -> Id? {
  claim if result is some(parent) and @is_rooted() {
    @branch_size(id) < @branch_size(parent) <= @items.keys().size
  } by {
    if result is some(parent) { @child_is_smaller(parent, id, @items.keys()) }
    @parents_exist()
  }

  @parent(id)
}

pub proof fn Outline.parts_join(self, id: Id, start: Int, middle: Int, end: Int) {
  require @is_rooted(), 0 <= start <= middle <= end <= @part_count(id)
  decreases end
  claim identical(@parts(id, start, end), @parts(id, start, middle) + @parts(id, middle, end))

  if middle < end { @parts_join(id, start, middle, end - 1) }
}

pub proof fn Outline.no_parts(self, id: Id, at: Int) {
  require @is_rooted()
  claim @parts(id, at, at).is_empty()
}

pub proof fn Outline.own_part(self, id: Id) {
  require @is_rooted()
  claim if @get(id) is some(item) {
    identical(@parts(id, 0, 1), [Counted<Id, Summary> { id, value: item.value }])
  }
}

pub proof fn Outline.child_part(self, id: Id, position: Int) {
  require @is_rooted(), 0 <= position < @children(id).size

  spec child = @children(id)[position]
  claim identical(
    @parts(id, position + 1, position + 2),
    if @counts_toward(child, id) { @counted(child) } else { [] },
  )
}

pub proof fn Outline.ahead_by_parent(self, top: Id, id: Id, inside: [Counted<Id, Summary>]) {
  require @is_rooted()
  claim if id == top { identical(@ahead_within(top, id, inside), inside) }
  claim if id != top and @parent(id) is some(parent) and @position(id) is some(position) {
    identical(
      @ahead_within(top, id, inside),
      @ahead_within(
        top,
        parent,
        @parts(parent, 0, 1 + position) + if @counts_toward(id, parent) { inside } else { [] },
      ),
    )
  }
}

// What's ahead of a point in a branch is the start of that branch's counted nodes.
pub proof fn Outline.ahead_is_prefix(self, top: Id, id: Id, inside: [Counted<Id, Summary>]) {
  require @is_rooted(), @is_within(id, top), every other: Id { @lists_its_children(other) }
  require inside.size <= @counted(id).size, identical(inside, @counted(id)[..inside.size])
  decreases @items.keys().size - @branch_size(id)

  spec ahead = @ahead_within(top, id, inside)
  claim ahead.size <= @counted(top).size and identical(ahead, @counted(top)[..ahead.size])

  if id != top and @step_up(id) is some(parent) {
    if @position(id) is some(at) {
      @parts_join(parent, 0, 2 + at, @part_count(parent))
      @ahead_is_prefix(
        top,
        parent,
        @parts(parent, 0, 1 + at) + if @counts_toward(id, parent) { inside } else { [] },
      )
    }
  }
}

pub proof fn totals_join<Id: Key + Copy + Owned, Summary: Copy + Owned>(
  left: Summary?,
  earlier: [Counted<Id, Summary>],
  right: Summary?,
  later: [Counted<Id, Summary>],
  combiner: Combiner<Summary>,
) {
  require is_total(left, earlier, combiner),
    is_total(right, later, combiner),
    combiner.can_join(left, right)
  claim is_total(combiner.joined(left, right), earlier + later, combiner)

  prove identical((earlier + later)[earlier.size..], later)
}

pub proof fn total_is_fold<Id: Key + Copy + Owned, Summary: Copy + Owned>(
  total: Summary?,
  nodes: [Counted<Id, Summary>],
  combiner: Combiner<Summary>,
) {
  require is_total(total, nodes, combiner), combiner.is_associative()
  decreases nodes.size
  claim identical(total, fold_of(nodes, combiner))

  prove every at in 1..nodes.size {
    every left: Summary? {
      every right: Summary? {
        if is_total(left, nodes[..at], combiner) and is_total(right, nodes[at..], combiner) {
          identical(combiner.joined(left, right), fold_of(nodes, combiner))
        }
      }
    }
  } by {
    total_is_fold(left, nodes[..at], combiner)
    total_is_fold(right, nodes[at..], combiner)
    folds_join(nodes, at, combiner)
  }
}

proof fn folds_join<Id: Key + Copy + Owned, Summary: Copy + Owned>(
  nodes: [Counted<Id, Summary>],
  at: Int,
  combiner: Combiner<Summary>,
) {
  require combiner.is_associative(), 0 <= at <= nodes.size
  claim identical(
    fold_of(nodes, combiner),
    combiner.joined(fold_of(nodes[..at], combiner), fold_of(nodes[at..], combiner)),
  )

  (earlier, later) =
    (nodes[..at].map(node => some(node.value)), nodes[at..].map(node => some(node.value)))
  combiner.fold_in_two(earlier, later)
}

pub proof fn total_is_sum<Id: Key + Copy + Owned, Summary: Copy + Owned>(
  total: Summary?,
  nodes: [Counted<Id, Summary>],
  combiner: Combiner<Summary>,
  amount: fn(Summary) -> Int,
) {
  require is_total(total, nodes, combiner), combiner.adds(amount)
  decreases nodes.size
  claim amount_in(total, amount) == nodes.sum(node => amount(node.value))

  prove every at in 1..nodes.size {
    every left: Summary? {
      every right: Summary? {
        if is_total(left, nodes[..at], combiner)
            and is_total(right, nodes[at..], combiner)
            and combiner.can_join(left, right) {
          amount_in(combiner.joined(left, right), amount) == nodes.sum(node => amount(node.value))
        }
      }
    }
  } by {
    total_is_sum(left, nodes[..at], combiner, amount)
    total_is_sum(right, nodes[at..], combiner, amount)
  }
}

pub proof fn crossing_is_walk<Id: Key + Copy + Owned, Summary: Copy + Owned>(
  outcome: Found<Id, Summary>?,
  nodes: [Counted<Id, Summary>],
  direction: Direction,
  passes: fn(Summary) -> Bool,
  combiner: Combiner<Summary>,
) {
  require is_crossing(outcome, nodes, direction, passes, combiner)
  require combiner.is_associative(), keeps_promise(nodes, direction, passes, combiner)
  claim identical(outcome, walk(nodes, 0, direction, passes, combiner))

  prove every count in 0..=nodes.size {
    every total: Summary? {
      if is_total(total, nearest(nodes, count, direction), combiner) {
        identical(total, fold_of(nearest(nodes, count, direction), combiner))
      }
    }
  } by {
    total_is_fold(total, nearest(nodes, count, direction), combiner)
  }

  prove every count in 0..=nodes.size {
    if not is_passing(fold_of(nearest(nodes, count, direction), combiner), passes) {
      identical(
        walk(nodes, 0, direction, passes, combiner),
        walk(nodes, count, direction, passes, combiner),
      )
    }
  } by {
    walk_passes_over(nodes, count, direction, passes, combiner)
  }

  prove identical(nearest(nodes, nodes.size, direction), nodes)
}

proof fn walk_passes_over<Id: Key + Copy + Owned, Summary: Copy + Owned>(
  nodes: [Counted<Id, Summary>],
  count: Int,
  direction: Direction,
  passes: fn(Summary) -> Bool,
  combiner: Combiner<Summary>,
) {
  require keeps_promise(nodes, direction, passes, combiner), 0 <= count <= nodes.size
  require not is_passing(fold_of(nearest(nodes, count, direction), combiner), passes)
  decreases count
  claim identical(
    walk(nodes, 0, direction, passes, combiner),
    walk(nodes, count, direction, passes, combiner),
  )

  if count > 0 {
    walk_passes_over(nodes, count - 1, direction, passes, combiner)
  }
}

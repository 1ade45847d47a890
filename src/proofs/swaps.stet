// Why a swap trades just two nodes' places in an outline, and why making it again undoes it.

part of outline

// The node whose place `id` has after `a` and `b` are swapped.
pub spec fn counterpart<Id: Key + Copy + Owned>(id: Id, a: Id, b: Id) -> Id {
  if id == a { b } else if id == b { a } else { id }
}

pub proof fn Outline.swap_trades_parents(self, a: Id, b: Id) {
  spec next = @swapped(a, b)

  require @parent(a) is not none, @parent(b) is not none

  claim next.root == @root
  claim every id: Id {
    next.has(id) == @has(id) and next.parent(id) == @parent(counterpart(id, a, b))
  }
}

pub proof fn Outline.swap_trades_children(self, a: Id, b: Id, id: Id) {
  spec next = @swapped(a, b)

  require a != b, @position(a) is not none, @position(b) is not none

  claim if @get(id) is some(item) {
    next.get(id) is some(now)
      and identical(now.value, item.value)
      and now.is_opted_out == item.is_opted_out
  }

  claim next.children(id).size == @children(id).size
  claim every at, child in next.children(id) {
    child
      == if @parent(a) == id and @position(a) == at {
        b
      } else if @parent(b) == id and @position(b) == at {
        a
      } else {
        @children(id)[at]
      }
  }

  unfold @swapped(a, b)
}

// A swap changes a node's children just by putting each of the two in the place of the other.
proof fn Outline.swap_renames_children(self, a: Id, b: Id, id: Id) {
  spec next = @swapped(a, b)

  require @lists_all_children(), a != b, @parent(a) is not none, @parent(b) is not none

  claim @position(a) is not none and @position(b) is not none
  claim next.children(id).size == @children(id).size
  claim every at, child in next.children(id) { child == counterpart(@children(id)[at], a, b) }

  prove @lists_its_children(id)
  @swap_trades_children(a, b, id)
}

pub proof fn Outline.swap_trades_places(self, a: Id, b: Id, id: Id) {
  spec next = @after(:swap(a, b))
  spec other = counterpart(id, a, b)

  require @is_rooted(), @lists_all_children(), @objection(:swap(a, b)) is none

  claim next.parent(id) == @parent(other) and next.position(id) == @position(other)
  claim next.has(id) == @has(id)
    and if @get(id) is some(item) {
      next.get(id) is some(now)
        and identical(now.value, item.value)
        and now.is_opted_out == item.is_opted_out
    }

  if a != b {
    @swap_trades_parents(a, b)
    @swap_renames_children(a, b, id)
    @swap_trades_children(a, b, id)
    if @parent(other) is some(above) {
      @swap_renames_children(a, b, above)
      prove every at, child in next.children(above) {
        (child == id) == (@children(above)[at] == other)
      }
    }
  }
}

pub proof fn Outline.swap_undoes_itself(self, a: Id, b: Id, id: Id) {
  spec once = @after(:swap(a, b))

  require @is_rooted(), @lists_all_children(), @objection(:swap(a, b)) is none

  claim once.objection(:swap(a, b)) is none
  claim identical(once.after(:swap(a, b)).get(id), @get(id))

  if a != b {
    @swap_keeps_apart(a, b)
    @swap_trades_places(a, b, a)
    @swap_trades_places(a, b, b)
    @swap_renames_children(a, b, id)
    @swap_trades_parents(a, b)
    once.swap_trades_parents(a, b)
    @swap_trades_children(a, b, id)
    once.swap_trades_children(a, b, id)
    prove once.swapped(a, b).children(id) == @children(id)
  }
}

// Two nodes that can be swapped have parents, and afterward neither is beneath the other.
proof fn Outline.swap_keeps_apart(self, a: Id, b: Id) {
  spec next = @swapped(a, b)

  require @is_rooted(), @has(a), @has(b), not @is_within(a, b), not @is_within(b, a)

  claim @parent(a) is not none and @parent(b) is not none
  claim not next.is_within(a, b) and not next.is_within(b, a)

  @swap_trades_parents(a, b)
  @swap_stays_rooted(a, b)
  if @parent(a) is some(above) { @has_no_cycle(a, above) }
  @within_by_parents()
  next.branch_is_unique(a, id => @is_within(id, a))
  next.branch_is_unique(b, id => @is_within(id, b))
}

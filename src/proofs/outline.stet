// Why the edits that an outline accepts leave every node leading up to the root.

part of outline

// Every node leads up to the root after each edit of a batch that's accepted.
pub proof fn Outline.is_rooted_throughout(self, edits: [Edit<Id, Summary>], done: Int) {
  require @is_rooted(), @accepts(edits), 0 <= done <= edits.size
  decreases edits.size
  claim @after_all(edits[..done]).is_rooted() and @after_all(edits[..done]).root == @root

  if edits.last() is some(last) {
    earlier = edits[..edits.size - 1]
    @is_rooted_throughout(earlier, min(done, earlier.size))
    if done == edits.size { @after_all(earlier).stays_rooted(last) }
  }
}

pub proof fn Outline.takes_one_more(self, edits: [Edit<Id, Summary>], at: Int) {
  spec so_far = @after_all(edits[..at])

  require 0 <= at < edits.size

  claim identical(@after_all(edits[..at + 1]), so_far.after(edits[at]))
  claim @accepts(edits[..at + 1]) == (@accepts(edits[..at]) and so_far.objection(edits[at]) is none)
}

// An edit that isn't refused makes no cycle, and cuts off no node.
pub proof fn Outline.stays_rooted(self, step: Edit<Id, Summary>) {
  require @is_rooted(), @objection(step) is none
  claim @after(step).is_rooted() and @after(step).root == @root

  match step {
    :insert(id, value, place) => @insert_stays_rooted(id, value, place)
    :remove(id) => @removal_stays_rooted(id)
    :move(id, place) => if place != :before(id) and place != :after(id) {
      @move_stays_rooted(id, place)
    }
    :swap(id, other) => if id != other { @swap_stays_rooted(id, other) }
    else => @rooted_if_kept(@after(step))
  }
}

proof fn Outline.insert_stays_rooted(self, id: Id, value: Summary, place: Place<Id>) {
  spec next = @with_item(id, Item { value }).attached(id, place)

  require @is_rooted(), not @has(id), @objection_to_place(place) is none

  claim next.is_rooted() and next.root == @root

  @parents_exist()
  if @parent_at(place) is some(parent) {
    @still_leads_up(next, parent)
    next.within_by_parent(id, @root)
  }
}

proof fn Outline.move_stays_rooted(self, id: Id, place: Place<Id>) {
  spec next = @detached(id).attached(id, place)

  require @is_rooted(),
    @objection(:move(id, place)) is none,
    place != :before(id),
    place != :after(id)

  claim next.is_rooted() and next.root == @root

  @parents_exist()
  if @parent_at(place) is some(parent) {
    @detached_is_reparented(id)
    @detached(id).attached_is_reparented(id, place, parent)
    @reparented_stays_rooted(next, id, parent)
  }
}

// Whether a place is just before or just after a node, among the same siblings.
pub spec fn Outline.is_at(self, id: Id, place: Place<Id>) -> Bool {
  parent = @parent(id) else return false
  at = @position(id) else return false
  @parent_at(place) == parent and at <= position_among(@children(parent), place) <= at + 1
}

// Only a move to where its node is can be idle, and such a move leaves every item as it was.
pub proof fn Outline.move_is_idle(self, id: Id, place: Place<Id>, parent: Id) {
  spec next = @after(:move(id, place))

  require @parent(id) == parent, @lists_its_children(parent)

  claim if @is_idle_move(:move(id, place)) or place == :before(id) or place == :after(id) {
    @is_at(id, place)
  }

  claim if @is_at(id, place) {
    every other: Id { identical(next.get(other), @get(other)) }
  }

  siblings = @children(parent)
  prove siblings.has(id)
  if @position(id) is some(at) and place != :before(id) and place != :after(id) {
    loose = @detached(id)
    others = siblings.without(at)
    prove loose.children(parent) == others
    prove loose.parent_at(place) == @parent_at(place)
    if @parent_at(place) == parent {
      gap = position_among(siblings, place)
      landing = position_among(others, place)
      if place is :before(sibling) | :after(sibling) {
        prove siblings.has(sibling)
        if siblings.find(sibling) is some(was) {
          now = if was > at { was - 1 } else { was }
          prove others[now] == sibling
          prove every i in 0..now { others[i] != sibling }
          prove others.find(sibling) == now
        }
      }

      prove landing == if gap > at { gap - 1 } else { gap }
      prove next.children(parent) == others[..landing] + [id] + others[landing..]
      prove next.parent(id) == parent
      prove every other in others { other != id }
      prove next.children(parent).find(id) == landing
      prove if landing == at { next.children(parent) == siblings }
    } else if @is_idle_move(:move(id, place)) {
      prove next.parent(id) != parent by { unfold @is_idle_move(:move(id, place)) }
    }
  }
}

proof fn Outline.swap_stays_rooted(self, a: Id, b: Id) {
  spec next = @swapped(a, b)

  require @is_rooted(), @has(a), @has(b), not @is_within(a, b), not @is_within(b, a)

  claim next.is_rooted() and next.root == @root

  @parents_exist()
  @within_by_parent(a, b)
  if @parent(a) is some(above_a) and @parent(b) is some(above_b) {
    @swap_trades_parents(a, b)

    // Moving `a` alone leaves b's branch as it was, so a's old parent is still outside that.
    halfway = @with_parent(a, above_b)
    @reparented_stays_rooted(halfway, a, above_b)
    @has_no_cycle(b, above_b)
    @within_by_parents()
    halfway.branch_is_unique(b, id => @is_within(id, b))
    halfway.reparented_stays_rooted(next, b, above_a)
  }
}

proof fn Outline.reparented_stays_rooted(self, next: Outline<Id, Summary>, id: Id, parent: Id) {
  require @is_rooted(),
    next.is_reparented(self, id, parent),
    @has(parent),
    not @is_within(parent, id)
  claim next.is_rooted()

  @within_by_parent(id, id)

  // The new parent is outside the branch, so it still leads to the root, and then so does `id`.
  @outside_still_leads_up(next, id, parent)
  @rooted_if_kept(next)
}

// The node whose place `id` has after `a` and `b` are swapped.
pub spec fn counterpart<Id: Key + Copy + Owned>(id: Id, a: Id, b: Id) -> Id {
  if id == a { b } else if id == b { a } else { id }
}

pub proof fn Outline.swap_trades_parents(self, a: Id, b: Id) {
  spec next = @swapped(a, b)

  require @parent(a) is not none, @parent(b) is not none

  claim next.root == @root
  claim every id: Id {
    next.has(id) == @has(id) and next.parent(id) == @parent(counterpart(id, a, b))
  }
}

pub proof fn Outline.swap_trades_children(self, a: Id, b: Id, id: Id) {
  spec next = @swapped(a, b)

  require a != b, @position(a) is not none, @position(b) is not none

  claim if @get(id) is some(item) {
    next.get(id) is some(now)
      and identical(now.value, item.value)
      and now.is_opted_out == item.is_opted_out
  }

  claim next.children(id).size == @children(id).size
  claim every at, child in next.children(id) {
    child
      == if @parent(a) == id and @position(a) == at {
        b
      } else if @parent(b) == id and @position(b) == at {
        a
      } else {
        @children(id)[at]
      }
  }

  unfold @swapped(a, b)
}

// Whether every node's children are just those that have it as their parent, each once.
pub spec fn Outline.lists_all_children(self) -> Bool {
  opaque
  every id: Id { @lists_its_children(id) }
}

// A swap changes a node's children just by putting each of the two in the place of the other.
proof fn Outline.swap_renames_children(self, a: Id, b: Id, id: Id) {
  spec next = @swapped(a, b)

  require @lists_all_children(), a != b, @parent(a) is not none, @parent(b) is not none

  claim @position(a) is not none and @position(b) is not none
  claim next.children(id).size == @children(id).size
  claim every at, child in next.children(id) { child == counterpart(@children(id)[at], a, b) }

  prove @lists_its_children(id)
  @swap_trades_children(a, b, id)
}

pub proof fn Outline.swap_trades_places(self, a: Id, b: Id, id: Id) {
  spec next = @after(:swap(a, b))
  spec other = counterpart(id, a, b)

  require @is_rooted(), @lists_all_children(), @objection(:swap(a, b)) is none

  claim next.parent(id) == @parent(other) and next.position(id) == @position(other)
  claim next.has(id) == @has(id)
    and if @get(id) is some(item) {
      next.get(id) is some(now)
        and identical(now.value, item.value)
        and now.is_opted_out == item.is_opted_out
    }

  if a != b {
    @swap_trades_parents(a, b)
    @swap_renames_children(a, b, id)
    @swap_trades_children(a, b, id)
    if @parent(other) is some(above) {
      @swap_renames_children(a, b, above)
      prove every at, child in next.children(above) {
        (child == id) == (@children(above)[at] == other)
      }
    }
  }
}

pub proof fn Outline.swap_undoes_itself(self, a: Id, b: Id, id: Id) {
  spec once = @after(:swap(a, b))

  require @is_rooted(), @lists_all_children(), @objection(:swap(a, b)) is none

  claim once.objection(:swap(a, b)) is none
  claim identical(once.after(:swap(a, b)).get(id), @get(id))

  if a != b {
    @swap_keeps_apart(a, b)
    @swap_trades_places(a, b, a)
    @swap_trades_places(a, b, b)
    @swap_renames_children(a, b, id)
    @swap_trades_parents(a, b)
    once.swap_trades_parents(a, b)
    @swap_trades_children(a, b, id)
    once.swap_trades_children(a, b, id)
    prove once.swapped(a, b).children(id) == @children(id)
  }
}

// Two nodes that can be swapped have parents, and afterward neither is beneath the other.
proof fn Outline.swap_keeps_apart(self, a: Id, b: Id) {
  spec next = @swapped(a, b)

  require @is_rooted(), @has(a), @has(b), not @is_within(a, b), not @is_within(b, a)

  claim @parent(a) is not none and @parent(b) is not none
  claim not next.is_within(a, b) and not next.is_within(b, a)

  @swap_trades_parents(a, b)
  @swap_stays_rooted(a, b)
  if @parent(a) is some(above) { @has_no_cycle(a, above) }
  @within_by_parents()
  next.branch_is_unique(a, id => @is_within(id, a))
  next.branch_is_unique(b, id => @is_within(id, b))
}

proof fn Outline.removal_stays_rooted(self, top: Id) {
  spec next = @detached(top).without_branch(top, self)

  require @is_rooted(), @has(top), top != @root

  claim next.is_rooted() and next.root == @root

  @within_by_parent(top, top)
  prove every id: Id {
    if next.has(id) { next.is_within(id, @root) }
  } by {
    @outside_still_leads_up(next, top, id)
  }
}

// Whether this outline has an earlier one's nodes under the same parents, except for one node.
pub spec fn Outline.is_reparented(
  self,
  earlier: Outline<Id, Summary>,
  id: Id,
  parent: Id?,
) -> Bool {
  @root == earlier.root and every other: Id {
    @has(other) == earlier.has(other)
      and @parent(other) == if other == id { parent } else { earlier.parent(other) }
  }
}

pub proof fn Outline.attached_is_reparented(self, id: Id, place: Place<Id>, parent: Id) {
  require @has(id), @parent_at(place) == parent
  claim @attached(id, place).is_reparented(self, id, parent)
}

pub proof fn Outline.detached_is_reparented(self, id: Id) {
  claim @detached(id).is_reparented(self, id, none)
}

pub proof fn Outline.within_by_parent(self, id: Id, top: Id) {
  claim @is_within(id, top)
    == (id == top or (@parent(id) is some(parent) and @is_within(parent, top)))

  if @parent(id) is some(parent) {
    prove every steps: Steps {
      if @ancestor(parent, steps.count) == top { @is_within(id, top) }
    } by {
      @ancestor_is_above(id, max(steps.count, 0) + 1)
    }
  }
}

pub proof fn Outline.within_by_parents(self) {
  claim every id: Id {
    every top: Id {
      @is_within(id, top)
        == (id == top or (@parent(id) is some(parent) and @is_within(parent, top)))
    }
  } by {
    @within_by_parent(id, top)
  }
}

proof fn Outline.ancestor_is_above(self, id: Id, count: Int) {
  claim if @ancestor(id, count) is some(top) { @is_within(id, top) }
}

// Every node but the root has a parent, which is in the outline.
pub proof fn Outline.parents_exist(self) {
  require @is_rooted()
  claim @has(@root) and @parent(@root) is none
  claim every id: Id {
    if @has(id) and id != @root { @parent(id) is some(parent) and @has(parent) }
  }
}

// Whether each node has the same parent in the next outline, or is known to lead to its root.
spec fn Outline.is_kept_in(self, next: Outline<Id, Summary>) -> Bool {
  every id: Id {
    if @has(id) { next.parent(id) == @parent(id) or next.is_within(id, @root) }
  }
}

proof fn Outline.rooted_if_kept(self, next: Outline<Id, Summary>) {
  require @is_rooted(),
    @is_kept_in(next),
    next.root == @root,
    next.has(@root),
    next.parent(@root) is none
  require every id: Id {
    if next.has(id) { @has(id) or next.is_within(id, @root) }
  }

  claim next.is_rooted()

  prove every id: Id {
    if @has(id) { next.is_within(id, @root) }
  } by {
    @still_leads_up(next, id)
  }
}

proof fn Outline.still_leads_up(self, next: Outline<Id, Summary>, id: Id) {
  require @is_rooted(), @is_kept_in(next), @has(id)
  claim next.is_within(id, @root)

  prove every steps: Steps {
    if @ancestor(id, steps.count) == @root { next.is_within(id, @root) }
  } by {
    @still_leads_up_from(next, id, steps.count)
  }
}

proof fn Outline.still_leads_up_from(self, next: Outline<Id, Summary>, id: Id, depth: Int) {
  require @is_kept_in(next), @ancestor(id, depth) == @root
  claim next.is_within(id, @root)

  next.within_by_parent(id, @root)
  if depth > 0 and @parent(id) is some(parent) { @still_leads_up_from(next, parent, depth - 1) }
}

// Whether each node outside a branch has the same parent in the next outline.
spec fn Outline.is_kept_outside(self, next: Outline<Id, Summary>, top: Id) -> Bool {
  every id: Id { @is_within(id, top) or next.parent(id) == @parent(id) }
}

proof fn Outline.outside_still_leads_up(self, next: Outline<Id, Summary>, top: Id, id: Id) {
  require @is_rooted(), @is_kept_outside(next, top), @has(id), not @is_within(id, top)
  claim next.is_within(id, @root)

  prove every steps: Steps {
    if @ancestor(id, steps.count) == @root { next.is_within(id, @root) }
  } by {
    @outside_still_leads_up_from(next, top, id, steps.count)
  }
}

proof fn Outline.outside_still_leads_up_from(
  self,
  next: Outline<Id, Summary>,
  top: Id,
  id: Id,
  depth: Int,
) {
  require @is_kept_outside(next, top), @ancestor(id, depth) == @root, not @is_within(id, top)
  claim next.is_within(id, @root)

  next.within_by_parent(id, @root)
  if depth > 0 and @parent(id) is some(parent) {
    @outside_still_leads_up_from(next, top, parent, depth - 1)
  }
}

// A node that leads up to the root isn't beneath itself.
pub proof fn Outline.has_no_cycle(self, id: Id, parent: Id) {
  require @is_rooted(), @parent(id) == parent
  claim not @is_within(parent, id)

  prove every depth: Steps {
    every lap: Steps {
      if @ancestor(id, depth.count) == @root { @ancestor(parent, lap.count) != id }
    }
  } by {
    @ancestor_is_nearer(parent, depth.count - 1, lap.count, depth.count)
  }
}

// An ancestor is no further from the root than the node is.
proof fn Outline.ancestor_is_nearer(self, id: Id, depth: Int, steps: Int, further: Int) {
  require @parent(@root) is none
  decreases max(depth, 0)
  claim if 0 <= depth < further
      and @ancestor(id, depth) == @root
      and @ancestor(id, steps) is some(above) {
    @ancestor(above, further) is none
  }

  if depth > 0 and @parent(id) is some(parent) {
    @ancestor_is_nearer(parent, depth - 1, steps - 1, if steps > 0 { further } else { further - 1 })
  }
}

// A set of nodes is a branch if it has the top, and any other node just when it has its parent.
pub proof fn Outline.branch_is_unique(self, top: Id, is_member: fn(Id) -> Bool) {
  require @is_rooted()
  require every id: Id {
    if @has(id) {
      is_member(id) == (id == top or (@parent(id) is some(parent) and is_member(parent)))
    }
  }

  claim every id: Id {
    if @has(id) { is_member(id) == @is_within(id, top) }
  } by {
    prove every steps: Steps {
      if @ancestor(id, steps.count) == @root { is_member(id) == @is_within(id, top) }
    } by {
      @branch_is_unique_from(top, id, steps.count, is_member)
    }
  }
}

proof fn Outline.branch_is_unique_from(
  self,
  top: Id,
  start: Id,
  depth: Int,
  is_member: fn(Id) -> Bool,
) {
  require @is_rooted(), @ancestor(start, depth) == @root
  require every id: Id {
    if @has(id) {
      is_member(id) == (id == top or (@parent(id) is some(parent) and is_member(parent)))
    }
  }

  claim is_member(start) == @is_within(start, top)

  @within_by_parent(start, top)
  if depth > 0 and @parent(start) is some(parent) {
    @branch_is_unique_from(top, parent, depth - 1, is_member)
  }
}

proof fn Outline.child_is_smaller(self, parent: Id, child: Id, ids: [Id]) {
  require @is_rooted(), @parent(child) == parent
  claim ids.count(id => @is_within(id, child)) + Int(ids.has(parent))
    <= ids.count(id => @is_within(id, parent))

  if ids.last() is some(last) {
    @child_is_smaller(parent, child, ids[..ids.size - 1])
    @has_no_cycle(child, parent)
    prove every steps: Steps {
      if @ancestor(last, steps.count) == child { @is_within(last, parent) }
    } by {
      @is_within_parent(last, steps.count, child, parent)
    }
  }
}

proof fn Outline.is_within_parent(self, id: Id, steps: Int, child: Id, parent: Id) {
  require @ancestor(id, steps) == child, @parent(child) == parent
  claim @is_within(id, parent)

  @within_by_parent(id, parent)
  if steps > 0 and @parent(id) is some(above) { @is_within_parent(above, steps - 1, child, parent) }
}

pub proof fn Outline.folds_its_shares(
  self,
  id: Id,
  combiner: Combiner<Summary>,
  shares: [Summary?],
) {
  require @is_rooted(), shares.size <= @children(id).size
  require every at, share in shares {
    child = @children(id)[at]
    identical(share, if @counts_toward(child, id) { @fresh_fold(child, combiner) } else { none })
  }

  claim if @get(id) is some(item) {
    identical(@fold_first(shares.size, id, combiner), combiner.fold(item.value, shares))
  }

  if not shares.is_empty() { @folds_its_shares(id, combiner, shares[..shares.size - 1]) }
}

pub proof fn Outline.sums_its_shares(self, id: Id, shares: [Summary?], amount: fn(Summary) -> Int) {
  require @is_rooted(), shares.size <= @children(id).size
  require every at, share in shares {
    child = @children(id)[at]
    amount_in(share, amount)
      == if @counts_toward(child, id) { @fresh_sum(child, amount) } else { 0 }
  }

  claim if @get(id) is some(item) {
    @sum_first(shares.size, id, amount)
      == amount(item.value) + shares.sum(share => amount_in(share, amount))
  }

  if not shares.is_empty() { @sums_its_shares(id, shares[..shares.size - 1], amount) }
}

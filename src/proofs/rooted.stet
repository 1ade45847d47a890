// Why the edits that an outline accepts leave every node leading up to the root.

part of outline

// Every node leads up to the root after each edit of a batch that's accepted.
pub proof fn Outline.is_rooted_throughout(self, edits: [Edit<Id, Summary>], done: Int) {
  require @is_rooted(), @accepts(edits), 0 <= done <= edits.size
  decreases edits.size
  claim @after_all(edits[..done]).is_rooted() and @after_all(edits[..done]).root == @root

  if edits.last() is some(last) {
    earlier = edits[..edits.size - 1]
    @is_rooted_throughout(earlier, min(done, earlier.size))
    if done == edits.size { @after_all(earlier).stays_rooted(last) }
  }
}

// The step from one edit of a batch to the next, for a loop that relies on the lemma above.
pub proof fn Outline.takes_one_more(self, edits: [Edit<Id, Summary>], at: Int) {
  spec so_far = @after_all(edits[..at])

  require 0 <= at < edits.size

  claim identical(@after_all(edits[..at + 1]), so_far.after(edits[at]))
  claim @accepts(edits[..at + 1]) == (@accepts(edits[..at]) and so_far.objection(edits[at]) is none)
}

// An edit that isn't refused makes no cycle, and cuts off no node.
pub proof fn Outline.stays_rooted(self, step: Edit<Id, Summary>) {
  require @is_rooted(), @objection(step) is none
  claim @after(step).is_rooted() and @after(step).root == @root

  match step {
    :insert(id, value, place) => @insert_stays_rooted(id, value, place)
    :remove(id) => @removal_stays_rooted(id)
    :move(id, place) => if place != :before(id) and place != :after(id) {
      @move_stays_rooted(id, place)
    }
    :swap(id, other) => if id != other { @swap_stays_rooted(id, other) }
    else => @rooted_if_kept(@after(step))
  }
}

proof fn Outline.insert_stays_rooted(self, id: Id, value: Summary, place: Place<Id>) {
  spec next = @with_item(id, Item { value }).attached(id, place)

  require @is_rooted(), not @has(id), @objection_to_place(place) is none

  claim next.is_rooted() and next.root == @root

  @parents_exist()
  if @parent_at(place) is some(parent) {
    @still_leads_up(next, parent)
    next.within_by_parent(id, @root)
  }
}

proof fn Outline.move_stays_rooted(self, id: Id, place: Place<Id>) {
  spec next = @detached(id).attached(id, place)

  require @is_rooted(),
    @objection(:move(id, place)) is none,
    place != :before(id),
    place != :after(id)

  claim next.is_rooted() and next.root == @root

  @parents_exist()
  if @parent_at(place) is some(parent) {
    @detached_is_reparented(id)
    @detached(id).attached_is_reparented(id, place, parent)
    @reparented_stays_rooted(next, id, parent)
  }
}

proof fn Outline.swap_stays_rooted(self, a: Id, b: Id) {
  spec next = @swapped(a, b)

  require @is_rooted(), @has(a), @has(b), not @is_within(a, b), not @is_within(b, a)

  claim next.is_rooted() and next.root == @root

  @parents_exist()
  @within_by_parent(a, b)
  if @parent(a) is some(above_a) and @parent(b) is some(above_b) {
    @swap_trades_parents(a, b)

    // Moving `a` alone leaves b's branch as it was, so a's old parent is still outside that.
    halfway = @with_parent(a, above_b)
    @reparented_stays_rooted(halfway, a, above_b)
    @has_no_cycle(b, above_b)
    @within_by_parents()
    halfway.branch_is_unique(b, id => @is_within(id, b))
    halfway.reparented_stays_rooted(next, b, above_a)
  }
}

proof fn Outline.reparented_stays_rooted(self, next: Outline<Id, Summary>, id: Id, parent: Id) {
  require @is_rooted(),
    next.is_reparented(self, id, parent),
    @has(parent),
    not @is_within(parent, id)
  claim next.is_rooted()

  @within_by_parent(id, id)

  // The new parent is outside the branch, so it still leads to the root, and then so does `id`.
  @outside_still_leads_up(next, id, parent)
  @rooted_if_kept(next)
}

proof fn Outline.removal_stays_rooted(self, top: Id) {
  spec next = @detached(top).without_branch(top, self)

  require @is_rooted(), @has(top), top != @root

  claim next.is_rooted() and next.root == @root

  @within_by_parent(top, top)
  prove every id: Id {
    if next.has(id) { next.is_within(id, @root) }
  } by {
    @outside_still_leads_up(next, top, id)
  }
}

// Whether this outline has an earlier one's nodes under the same parents, except for one node.
pub spec fn Outline.is_reparented(
  self,
  earlier: Outline<Id, Summary>,
  id: Id,
  parent: Id?,
) -> Bool {
  @root == earlier.root and every other: Id {
    @has(other) == earlier.has(other)
      and @parent(other) == if other == id { parent } else { earlier.parent(other) }
  }
}

pub proof fn Outline.attached_is_reparented(self, id: Id, place: Place<Id>, parent: Id) {
  require @has(id), @parent_at(place) == parent
  claim @attached(id, place).is_reparented(self, id, parent)
}

pub proof fn Outline.detached_is_reparented(self, id: Id) {
  claim @detached(id).is_reparented(self, id, none)
}

// Whether each node has the same parent in the next outline, or is known to lead to its root.
spec fn Outline.is_kept_in(self, next: Outline<Id, Summary>) -> Bool {
  every id: Id {
    if @has(id) { next.parent(id) == @parent(id) or next.is_within(id, @root) }
  }
}

proof fn Outline.rooted_if_kept(self, next: Outline<Id, Summary>) {
  require @is_rooted(),
    @is_kept_in(next),
    next.root == @root,
    next.has(@root),
    next.parent(@root) is none
  require every id: Id {
    if next.has(id) { @has(id) or next.is_within(id, @root) }
  }

  claim next.is_rooted()

  prove every id: Id {
    if @has(id) { next.is_within(id, @root) }
  } by {
    @still_leads_up(next, id)
  }
}

proof fn Outline.still_leads_up(self, next: Outline<Id, Summary>, id: Id) {
  require @is_rooted(), @is_kept_in(next), @has(id)
  claim next.is_within(id, @root)

  prove every steps: Steps {
    if @ancestor(id, steps.count) == @root { next.is_within(id, @root) }
  } by {
    @still_leads_up_from(next, id, steps.count)
  }
}

proof fn Outline.still_leads_up_from(self, next: Outline<Id, Summary>, id: Id, depth: Int) {
  require @is_kept_in(next), @ancestor(id, depth) == @root
  claim next.is_within(id, @root)

  next.within_by_parent(id, @root)
  if depth > 0 and @parent(id) is some(parent) { @still_leads_up_from(next, parent, depth - 1) }
}

// Whether each node outside a branch has the same parent in the next outline.
spec fn Outline.is_kept_outside(self, next: Outline<Id, Summary>, top: Id) -> Bool {
  every id: Id { @is_within(id, top) or next.parent(id) == @parent(id) }
}

proof fn Outline.outside_still_leads_up(self, next: Outline<Id, Summary>, top: Id, id: Id) {
  require @is_rooted(), @is_kept_outside(next, top), @has(id), not @is_within(id, top)
  claim next.is_within(id, @root)

  prove every steps: Steps {
    if @ancestor(id, steps.count) == @root { next.is_within(id, @root) }
  } by {
    @outside_still_leads_up_from(next, top, id, steps.count)
  }
}

proof fn Outline.outside_still_leads_up_from(
  self,
  next: Outline<Id, Summary>,
  top: Id,
  id: Id,
  depth: Int,
) {
  require @is_kept_outside(next, top), @ancestor(id, depth) == @root, not @is_within(id, top)
  claim next.is_within(id, @root)

  next.within_by_parent(id, @root)
  if depth > 0 and @parent(id) is some(parent) {
    @outside_still_leads_up_from(next, top, parent, depth - 1)
  }
}

// What it means for a rehearsal to mirror an outline, and why it still does after each edit.

part of rehearsal

// Whether the two have the same ids, under the same parents.
spec fn Rehearsal.mirrors(self, outline: Outline<Id, Summary>) -> Bool {
  (every id: Id { @mirrors_at(outline, id) }) and every a: Id {
    every b: Id {
      if @ref_of(a) is some(node) and @ref_of(b) == node { a == b }
    }
  }
}

spec fn Rehearsal.mirrors_at(self, outline: Outline<Id, Summary>, id: Id) -> Bool {
  node = @ref_of(id) else return not outline.has(id)
  outline.has(id)
    and if outline.parent(id) is some(parent) {
      @ref_of(parent) is not none and @parent_of(node) == @ref_of(parent)
    } else {
      @parent_of(node) is none
    }
}

// Whether the next edit can be tried: the rehearsal mirrors its outline, and its index is unused.
spec fn Rehearsal.is_ready(self) -> Bool {
  @outline.is_rooted() and @mirrors(@outline) and @has_only_indexes_below(@index)
}

spec fn Rehearsal.has_only_indexes_below(self, limit: Int) -> Bool {
  (every id: Id {
    if @inserted.get(id) is some(node) { node.is_below(limit) }
  })
    and every node: Ref<Summary> {
      if @new_parents.has(node) or @removed.has(node) { node.is_below(limit) }
    }
}

spec fn Ref.is_below(self, limit: Int) -> Bool {
  if self is :inserted(index) { index < limit }
}

spec fn Rehearsal.ref_of(self, id: Id) -> Ref<Summary>? {
  if @inserted.get(id) is some(node) {
    return if @removed.has(node) { none } else { some(node) }
  }

  handle = try @tree.nodes.find(id)
  if @removed.has(:existing(handle)) { none } else { some(:existing(handle)) }
}

spec fn Rehearsal.parent_of(self, node: Ref<Summary>) -> Ref<Summary>? {
  if @new_parents.get(node) is some(parent) { return parent }
  :existing(handle) = node else return none
  above = try @tree.parent_of(handle)
  some(:existing(above))
}

// Whether a refusal is of the edit that's being tried, and gives this objection.
spec fn Rehearsal.gives(self, refusal: Refusal<Id>, objection: Objection<Id>?) -> Bool {
  refusal.index == @index and objection == Objection { id: refusal.id, reason: refusal.reason }
}

// Whether this is an earlier rehearsal, after an edit that its outline has no objection to.
spec fn Rehearsal.follows(self, was: Rehearsal<Id, Summary>, step: Edit<Id, Summary>) -> Bool {
  was.outline.objection(step) is none
    and @mirrors(was.outline.after(step))
    and @has_only_indexes_below(was.index + 1)
}

// Whether a node is the top of the branch that's being removed, or its parent has been removed.
spec fn Rehearsal.is_cut_off(self, branch: Ref<Summary>, node: Ref<Summary>) -> Bool {
  node == branch or (@parent_of(node) is some(parent) and @removed.has(parent))
}

// Whether the only change is that the nodes of a branch have been marked as removed.
spec fn Rehearsal.has_marked(self, was: Rehearsal<Id, Summary>, branch: Ref<Summary>) -> Bool {
  identical(@inserted, was.inserted)
    and identical(@new_parents, was.new_parents)
    and identical(@tree, was.tree)
    and @removed.has(branch)
    and every node: Ref<Summary> {
      (if was.removed.has(node) {
        @removed.has(node)
      } else if @removed.has(node) {
        @is_cut_off(branch, node)
      } else {
        true
      })
        and if @parent_of(node) is some(parent)
            and @removed.has(parent)
            and not was.removed.has(parent) {
              @removed.has(node)
            }
    }
}

proof fn Rehearsal.removal_mirrors(
  self,
  was: Rehearsal<Id, Summary>,
  top: Id,
  branch: Ref<Summary>,
) {
  spec next = was.outline.detached(top).without_branch(top, was.outline)

  require was.is_ready(), was.ref_of(top) == branch, @has_marked(was, branch)

  claim @mirrors(next) and @has_only_indexes_below(was.index)

  prove every node: Ref<Summary> { @parent_of(node) == was.parent_of(node) }
  prove every id: Id {
    @ref_of(id)
      == if was.ref_of(id) is some(node) and not @removed.has(node) { some(node) } else { none }
  }

  prove every id: Id {
    if was.outline.has(id) {
      (@ref_of(id) is none)
        == (id == top or (was.outline.parent(id) is some(parent) and @ref_of(parent) is none))
    }
  } by {
    prove was.mirrors_at(was.outline, id)
  }

  was.outline.branch_is_unique(top, id => @ref_of(id) is none)
}

// Whether the only change is that `id` names this node, which is under this parent.
spec fn Rehearsal.has_put(
  self,
  was: Rehearsal<Id, Summary>,
  id: Id,
  node: Ref<Summary>,
  parent: Ref<Summary>,
) -> Bool {
  (every other: Id {
    @ref_of(other) == if other == id { some(node) } else { was.ref_of(other) }
  })
    and every other: Ref<Summary> {
      @parent_of(other) == if other == node { some(parent) } else { was.parent_of(other) }
    }
}

spec fn Rehearsal.is_parent_at(self, place: Place<Id>, parent: Ref<Summary>) -> Bool {
  @outline.objection_to_place(place) is none
    and @outline.parent_at(place) is some(id)
    and @ref_of(id) == parent
}

proof fn Rehearsal.insert_mirrors(
  self,
  was: Rehearsal<Id, Summary>,
  id: Id,
  value: Summary,
  place: Place<Id>,
  parent: Ref<Summary>,
) {
  spec added = was.outline.with_item(id, Item { value })

  require was.is_ready(), was.ref_of(id) is none, was.is_parent_at(place, parent)
  require @has_put(was, id, :inserted(was.index), parent)

  claim @mirrors(added.attached(id, place))

  prove was.mirrors_at(was.outline, id)
  prove every other: Id { was.ref_of(other) != :inserted(was.index) }
  if was.outline.parent_at(place) is some(above) { added.attached_is_reparented(id, place, above) }
  prove every other: Id { @mirrors_at(added.attached(id, place), other) } by {
    prove was.mirrors_at(was.outline, other)
  }
}

proof fn Rehearsal.move_mirrors(
  self,
  was: Rehearsal<Id, Summary>,
  id: Id,
  place: Place<Id>,
  node: Ref<Summary>,
  parent: Ref<Summary>,
) {
  spec next = was.outline.after(:move(id, place))

  require was.is_ready(), was.ref_of(id) == node, was.is_parent_at(place, parent)
  require @has_put(was, id, node, parent)

  claim @mirrors(next)

  if was.outline.parent_at(place) is some(above) {
    was.outline.detached_is_reparented(id)
    if place != :before(id) and place != :after(id) {
      was.outline.detached(id).attached_is_reparented(id, place, above)
    }
  }
}

proof fn Rehearsal.siblings_are_apart(
  self,
  a: Id,
  b: Id,
  node_a: Ref<Summary>,
  node_b: Ref<Summary>,
) {
  require @is_ready(), @ref_of(a) == node_a, @ref_of(b) == node_b
  claim @outline.has(a) and @outline.has(b)
  claim if a != b and @parent_of(node_a) == @parent_of(node_b) {
    not @outline.is_within(a, b) and not @outline.is_within(b, a)
  }

  @outline.within_by_parent(b, a)
  if @outline.parent(a) is some(above) { @outline.has_no_cycle(a, above) }
}

proof fn Rehearsal.swap_mirrors(
  self,
  was: Rehearsal<Id, Summary>,
  a: Id,
  b: Id,
  node_a: Ref<Summary>,
  node_b: Ref<Summary>,
) {
  spec next = was.outline.after(:swap(a, b))

  require was.is_ready(), was.ref_of(a) == node_a, was.ref_of(b) == node_b
  require was.outline.objection(:swap(a, b)) is none
  require every id: Id { @ref_of(id) == was.ref_of(id) }
  require every node: Ref<Summary> {
    @parent_of(node)
      == was.parent_of(if node == node_a { node_b } else if node == node_b { node_a } else { node })
  }

  claim @mirrors(next)

  prove was.mirrors_at(was.outline, a) and was.mirrors_at(was.outline, b)
  if a != b {
    was.outline.parents_exist()
    was.outline.swap_trades_parents(a, b)
  }

  prove every id: Id { @mirrors_at(next, id) } by { prove was.mirrors_at(was.outline, id) }
}

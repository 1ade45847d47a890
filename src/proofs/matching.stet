// What it means for a hierarchy to match an outline, and why the two still match after each edit.

part of hierarchy

// Whether the two have the same ids, each with the same value, opt-out, parent and children.
pub spec fn Hierarchy.matches(self, outline: Outline<Id, Summary>) -> Bool {
  opaque
  every id: Id { @matches_at(outline, id) }
}

spec fn Hierarchy.matches_at(self, outline: Outline<Id, Summary>, id: Id) -> Bool {
  handle = @nodes.find(id) else return not outline.has(id)
  item = outline.get(id) else return false
  identical(@value_of(handle), some(item.value))
    and @is_opted_out(handle) == item.is_opted_out
    and identical(@lineup_of(handle), @handles_of(item.children))
    and if item.parent is some(parent) {
      @nodes.find(parent) is not none and @parent_of(handle) == @nodes.find(parent)
    } else {
      @parent_of(handle) is none
    }
}

spec fn Hierarchy.handles_of(self, ids: [Id]) -> [Handle<Summary>?] {
  ids.map(id => @nodes.find(id))
}

spec fn Hierarchy.value_of(self, handle: Handle<Summary>) -> Summary? {
  (try @nodes.get(handle)).value
}

spec fn Hierarchy.is_opted_out(self, handle: Handle<Summary>) -> Bool {
  @nodes.get(handle) is some(node) and node.is_opted_out
}

spec fn Hierarchy.lineup_of(self, handle: Handle<Summary>) -> [Handle<Summary>?] {
  if @nodes.get(handle) is some(node) { node.row.lineup() } else { [] }
}

// A node's position among its siblings.
pub spec fn Hierarchy.position_of(self, handle: Handle<Summary>) -> Int {
  node = @nodes.get(handle) else return 0
  seat = node.seat else return 0
  parent = @nodes.get(seat.parent) else return 0
  parent.row.position(seat.slot)
}

spec fn Hierarchy.sits_at(self, handle: Handle<Summary>, parent: Handle<Summary>, at: Int) -> Bool {
  @parent_of(handle) == parent and @position_of(handle) == at
}

// The parent that a place is under, and its position among that parent's children.
spec fn Hierarchy.parent_at(self, place: Place<Id>) -> Handle<Summary>? {
  match place {
    :first_in(id) | :last_in(id) => @nodes.find(id)
    :before(id) | :after(id) => @parent_of(try @nodes.find(id))
  }
}

spec fn Hierarchy.position_at(self, place: Place<Id>) -> Int {
  named = @nodes.find(plain.named_by(place)) else return 0
  match place {
    :first_in(_) => 0
    :last_in(_) => @lineup_of(named).size
    :before(_) => @position_of(named)
    :after(_) => @position_of(named) + 1
  }
}

spec fn Hierarchy.has_same_ids(self, was: Hierarchy<Id, Summary>) -> Bool {
  every id: Id { @nodes.find(id) == was.nodes.find(id) }
}

spec fn Hierarchy.has_same_contents_at(
  self,
  was: Hierarchy<Id, Summary>,
  handle: Handle<Summary>,
) -> Bool {
  identical(@value_of(handle), was.value_of(handle))
    and @is_opted_out(handle) == was.is_opted_out(handle)
}

spec fn Hierarchy.has_same_links_at(
  self,
  was: Hierarchy<Id, Summary>,
  handle: Handle<Summary>,
) -> Bool {
  @parent_of(handle) == was.parent_of(handle)
    and identical(@lineup_of(handle), was.lineup_of(handle))
}

// Whether nothing has changed that an outline shows.
pub spec fn Hierarchy.has_same_shape(self, was: Hierarchy<Id, Summary>) -> Bool {
  @has_same_ids(was) and every handle: Handle<Summary> {
    @has_same_contents_at(was, handle) and @has_same_links_at(was, handle)
  }
}

// Each of the next six says what one change does to the shape, and that it does nothing else.
spec fn Hierarchy.is_rewritten(self, was: Hierarchy<Id, Summary>, handle: Handle<Summary>) -> Bool {
  @has_same_ids(was) and every other: Handle<Summary> {
    @has_same_links_at(was, other) and (other == handle or @has_same_contents_at(was, other))
  }
}

spec fn Hierarchy.is_added(
  self,
  was: Hierarchy<Id, Summary>,
  id: Id,
  handle: Handle<Summary>,
) -> Bool {
  was.nodes.find(id) is none
    and not was.nodes.has(handle)
    and @nodes.find(id) == handle
    and @parent_of(handle) is none
    and @lineup_of(handle).is_empty()
    and not @is_opted_out(handle)
    and (every other: Id { other == id or @nodes.find(other) == was.nodes.find(other) })
    and every other: Handle<Summary> {
      other == handle or (@has_same_contents_at(was, other) and @has_same_links_at(was, other))
    }
}

spec fn Hierarchy.is_attached(
  self,
  was: Hierarchy<Id, Summary>,
  handle: Handle<Summary>,
  place: Place<Id>,
) -> Bool {
  parent = was.parent_at(place) else return false
  (siblings, at) = (was.lineup_of(parent), was.position_at(place))
  0 <= at <= siblings.size
    and identical(@lineup_of(parent), siblings[..at] + [some(handle)] + siblings[at..])
    and @parent_of(handle) == parent
    and @differs_only_between(was, handle, parent)
}

spec fn Hierarchy.is_detached(self, was: Hierarchy<Id, Summary>, handle: Handle<Summary>) -> Bool {
  parent = was.parent_of(handle) else return false
  siblings = was.lineup_of(parent)
  0 <= was.position_of(handle) < siblings.size
    and identical(@lineup_of(parent), siblings.without(was.position_of(handle)))
    and @parent_of(handle) is none
    and @differs_only_between(was, handle, parent)
}

spec fn Hierarchy.is_traded(
  self,
  was: Hierarchy<Id, Summary>,
  a: Handle<Summary>,
  b: Handle<Summary>,
) -> Bool {
  was.parent_of(a) is not none
    and was.parent_of(b) is not none
    and @has_same_ids(was)
    and every other: Handle<Summary> {
      @has_same_contents_at(was, other)
        and @parent_of(other)
          == was.parent_of(if other == a { b } else if other == b { a } else { other })
        and @lineup_of(other).size == was.lineup_of(other).size
        and every at, child in @lineup_of(other) {
          child
            == if was.sits_at(a, other, at) {
              some(b)
            } else if was.sits_at(b, other, at) {
              some(a)
            } else {
              was.lineup_of(other)[at]
            }
        }
    }
}

spec fn Hierarchy.is_discarded(self, was: Hierarchy<Id, Summary>, branch: Handle<Summary>) -> Bool {
  @is_part_of(was) and every handle: Handle<Summary> {
    if was.nodes.has(handle) { @nodes.has(handle) != @is_cut_off(was, branch, handle) }
  }
}

spec fn Hierarchy.differs_only_between(
  self,
  was: Hierarchy<Id, Summary>,
  child: Handle<Summary>,
  parent: Handle<Summary>,
) -> Bool {
  @has_same_ids(was) and every other: Handle<Summary> {
    @has_same_contents_at(was, other)
      and (other == child or @parent_of(other) == was.parent_of(other))
      and (other == parent or identical(@lineup_of(other), was.lineup_of(other)))
  }
}

// Whether the nodes that are left are just as they were.
spec fn Hierarchy.is_part_of(self, was: Hierarchy<Id, Summary>) -> Bool {
  (every handle: Handle<Summary> {
    if @nodes.has(handle) { identical(@nodes.get(handle), was.nodes.get(handle)) }
  })
    and every id: Id {
      @nodes.find(id)
        == if was.nodes.find(id) is some(handle) and @nodes.has(handle) {
          some(handle)
        } else {
          none
        }
    }
}

// Whether a node is the top of the branch that's being removed, or its parent has gone.
spec fn Hierarchy.is_cut_off(
  self,
  was: Hierarchy<Id, Summary>,
  branch: Handle<Summary>,
  handle: Handle<Summary>,
) -> Bool {
  handle == branch or (was.parent_of(handle) is some(parent) and not @nodes.has(parent))
}

pub proof fn Hierarchy.same_shape_matches(
  self,
  was: Hierarchy<Id, Summary>,
  outline: Outline<Id, Summary>,
) {
  require @has_same_shape(was), was.matches(outline)
  claim @matches(outline)
}

pub proof fn Hierarchy.node_matches(self, outline: Outline<Id, Summary>, id: Id) {
  require @matches(outline)
  claim @matches_at(outline, id)
}

pub proof fn Hierarchy.has_one_id_each(self) {
  claim every a: Id {
    every b: Id {
      if @nodes.find(a) is some(handle) and @nodes.find(b) == handle { a == b }
    }
  }
}

pub proof fn Hierarchy.position_matches(
  self,
  outline: Outline<Id, Summary>,
  id: Id,
  handle: Handle<Summary>,
) {
  require @matches(outline), @nodes.find(id) == handle, @parent_of(handle) is not none
  claim outline.parent(id) is some(parent)
    and @nodes.find(parent) == @parent_of(handle)
    and outline.children(parent).find(id) == @position_of(handle)

  @node_matches(outline, id)
  @has_one_id_each()
  if outline.parent(id) is some(parent)
      and @parent_of(handle) is some(above)
      and @nodes.get(above) is some(node) {
    node.row.lineup_is_exact()
    siblings = outline.children(parent)
    prove identical(node.row.lineup(), @handles_of(siblings))
    prove siblings[@position_of(handle)] == id
    prove every at, sibling in siblings {
      if sibling == id { at == @position_of(handle) }
    } by {
      prove node.row.lineup()[at] == handle
    }
  }
}

proof fn Hierarchy.rewritten_matches(
  self,
  was: Hierarchy<Id, Summary>,
  outline: Outline<Id, Summary>,
  id: Id,
  handle: Handle<Summary>,
) {
  require was.matches(outline), was.nodes.find(id) == handle, @is_rewritten(was, handle)
  claim if @value_of(handle) is some(value) and @is_opted_out(handle) == was.is_opted_out(handle) {
    @matches(outline.with_value(id, value))
  }

  claim if identical(@value_of(handle), was.value_of(handle)) {
    @matches(outline.with_opted_out(id, @is_opted_out(handle)))
  }

  was.has_one_id_each()
  if outline.get(id) is some(item) and @value_of(handle) is some(value) {
    next = outline.with_item(id, Item { ..item, value, is_opted_out: @is_opted_out(handle) })
    prove every other: Id { @matches_at(next, other) }
  }
}

proof fn Hierarchy.added_matches(
  self,
  was: Hierarchy<Id, Summary>,
  outline: Outline<Id, Summary>,
  id: Id,
  value: Summary,
  handle: Handle<Summary>,
) {
  spec next = outline.with_item(id, Item { value })

  require was.matches(outline),
    @is_added(was, id, handle),
    identical(@value_of(handle), some(value))

  claim @matches(next)

  prove every other: Id { @matches_at(next, other) } by {
    was.children_match(outline, other)
    prove identical(@handles_of(outline.children(other)), was.handles_of(outline.children(other)))
  }
}

proof fn Hierarchy.children_match(self, outline: Outline<Id, Summary>, id: Id) {
  require @matches(outline)
  claim every child in outline.children(id) { outline.parent(child) == id }

  @has_one_id_each()
}

proof fn Hierarchy.attached_matches(
  self,
  was: Hierarchy<Id, Summary>,
  outline: Outline<Id, Summary>,
  id: Id,
  place: Place<Id>,
) {
  require was.matches(outline)
  require was.nodes.find(id) is some(handle) and @is_attached(was, handle, place)
  claim @matches(outline.attached(id, place))

  was.place_matches(outline, place)
  if outline.parent_at(place) is some(above) {
    was.node_matches(outline, above)
    (siblings, at) = (outline.children(above), was.position_at(place))
    @relinked_matches(was, outline, id, above, above, siblings[..at] + [id] + siblings[at..])
  }
}

proof fn Hierarchy.place_matches(self, outline: Outline<Id, Summary>, place: Place<Id>) {
  require @matches(outline), @parent_at(place) is not none
  claim outline.parent_at(place) is some(id)
    and @nodes.find(id) == @parent_at(place)
    and position_among(outline.children(id), place) == @position_at(place)

  match place {
    :first_in(id) | :last_in(id) => @node_matches(outline, id)
    :before(id) | :after(id) => if @nodes.find(id) is some(sibling) {
      @position_matches(outline, id, sibling)
    }
  }
}

// The two agree on whether a node is already at a place.
proof fn Hierarchy.is_at_matches(self, outline: Outline<Id, Summary>, id: Id, place: Place<Id>) {
  require @matches(outline), @parent_at(place) is not none
  require @nodes.find(id) is some(handle) and @parent_of(handle) is not none
  claim outline.parent(id) is not none
  claim if @nodes.find(id) is some(handle) {
    outline.is_at(id, place)
      == (@parent_at(place) == @parent_of(handle)
        and @position_of(handle) <= @position_at(place) <= @position_of(handle) + 1)
  }

  @place_matches(outline, place)
  if @nodes.find(id) is some(handle) { @position_matches(outline, id, handle) }
}

// A move is idle just when its node is already at its place, and then the two still match.
proof fn Hierarchy.idle_move_matches(
  self,
  outline: Outline<Id, Summary>,
  id: Id,
  place: Place<Id>,
) {
  spec next = outline.after(:move(id, place))

  require @matches(outline), outline.parent(id) is not none

  claim if outline.is_at(id, place) { @matches(next) }
  claim if outline.is_idle_move(:move(id, place)) or place == :before(id) or place == :after(id) {
    outline.is_at(id, place)
  }

  if outline.parent(id) is some(parent) {
    @children_are_listed(outline, parent)
    outline.move_is_idle(id, place, parent)
  }
}

proof fn Hierarchy.detached_matches(
  self,
  was: Hierarchy<Id, Summary>,
  outline: Outline<Id, Summary>,
  id: Id,
) {
  require was.matches(outline)
  require was.nodes.find(id) is some(handle) and @is_detached(was, handle)
  claim @matches(outline.detached(id))

  if was.nodes.find(id) is some(handle) {
    was.position_matches(outline, id, handle)
    if outline.parent(id) is some(above) {
      was.node_matches(outline, above)
      @relinked_matches(
        was,
        outline,
        id,
        none,
        above,
        outline.children(above).without(was.position_of(handle)),
      )
    }
  }
}

// The two still match if `id` gets the same new parent in both, and `above` the same new children.
proof fn Hierarchy.relinked_matches(
  self,
  was: Hierarchy<Id, Summary>,
  outline: Outline<Id, Summary>,
  id: Id,
  new_parent: Id?,
  above: Id,
  children: [Id],
) {
  spec next = outline.with_children(above, children).with_parent(id, new_parent)

  require was.matches(outline), new_parent is none or new_parent == above
  require was.nodes.find(id) is some(handle)
    and was.nodes.find(above) is some(parent)
    and @differs_only_between(was, handle, parent)
    and identical(@lineup_of(parent), was.handles_of(children))
    and @parent_of(handle) == if new_parent is none { none } else { some(parent) }

  claim @matches(next)

  was.has_one_id_each()
  prove every other: Id { @matches_at(next, other) } by {
    prove identical(@handles_of(next.children(other)), was.handles_of(next.children(other)))
  }
}

proof fn Hierarchy.traded_matches(
  self,
  was: Hierarchy<Id, Summary>,
  outline: Outline<Id, Summary>,
  a: Id,
  b: Id,
) {
  spec next = outline.swapped(a, b)

  require was.matches(outline), a != b
  require was.nodes.find(a) is some(handle_a)
    and was.nodes.find(b) is some(handle_b)
    and @is_traded(was, handle_a, handle_b)

  claim @matches(next)

  was.has_one_id_each()
  if was.nodes.find(a) is some(handle) { was.position_matches(outline, a, handle) }
  if was.nodes.find(b) is some(handle) { was.position_matches(outline, b, handle) }
  outline.swap_trades_parents(a, b)
  prove every other: Id { @matches_at(next, other) } by {
    was.node_matches(outline, other)
    was.node_matches(outline, a)
    outline.swap_trades_children(a, b, other)
    if was.nodes.find(other) is some(handle) {
      prove every at, child in next.children(other) {
        @lineup_of(handle)[at] == @nodes.find(child)
      } by {
        prove was.lineup_of(handle)[at] == was.nodes.find(outline.children(other)[at])
      }

      prove identical(@lineup_of(handle), @handles_of(next.children(other)))
    }
  }
}

proof fn Hierarchy.discarded_matches(
  self,
  was: Hierarchy<Id, Summary>,
  outline: Outline<Id, Summary>,
  top: Id,
  branch: Handle<Summary>,
) {
  spec loose = outline.detached(top)
  spec next = loose.without_branch(top, outline)

  require outline.is_rooted(),
    was.matches(loose),
    was.nodes.find(top) == branch,
    @is_discarded(was, branch)

  claim @matches(next)

  prove every id: Id {
    if outline.has(id) {
      (@nodes.find(id) is none)
        == (id == top or (outline.parent(id) is some(parent) and @nodes.find(parent) is none))
    }
  } by {
    was.node_matches(loose, id)
  }

  outline.branch_is_unique(top, id => @nodes.find(id) is none)
  prove every id: Id { @matches_at(next, id) } by {
    was.children_match(loose, id)
    if @nodes.find(id) is not none {
      prove every child in loose.children(id) { @nodes.find(child) is not none }
      prove identical(@handles_of(loose.children(id)), was.handles_of(loose.children(id)))
    }
  }
}

pub proof fn Hierarchy.children_are_listed(self, outline: Outline<Id, Summary>, id: Id) {
  require @matches(outline)
  claim outline.lists_its_children(id)

  @children_match(outline, id)
  prove every child: Id {
    if outline.parent(child) == id { outline.children(id).has(child) }
  } by {
    if @nodes.find(child) is some(handle) { @position_matches(outline, child, handle) }
  }

  @node_matches(outline, id)
  if @nodes.find(id) is some(handle) and @nodes.get(handle) is some(node) {
    node.row.lineup_is_exact()
  }
}

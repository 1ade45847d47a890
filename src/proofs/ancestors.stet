// What follows from walking up through parents: which nodes are within a branch, that none is
// beneath itself, and that a child's branch is smaller than its parent's.

part of outline

pub proof fn Outline.within_by_parent(self, id: Id, top: Id) {
  claim @is_within(id, top)
    == (id == top or (@parent(id) is some(parent) and @is_within(parent, top)))

  if @parent(id) is some(parent) {
    prove every steps: Steps {
      if @ancestor(parent, steps.count) == top { @is_within(id, top) }
    } by {
      @ancestor_is_above(id, max(steps.count, 0) + 1)
    }
  }
}

pub proof fn Outline.within_by_parents(self) {
  claim every id: Id {
    every top: Id {
      @is_within(id, top)
        == (id == top or (@parent(id) is some(parent) and @is_within(parent, top)))
    }
  } by {
    @within_by_parent(id, top)
  }
}

proof fn Outline.ancestor_is_above(self, id: Id, count: Int) {
  claim if @ancestor(id, count) is some(top) { @is_within(id, top) }
}

// Every node but the root has a parent, which is in the outline.
pub proof fn Outline.parents_exist(self) {
  require @is_rooted()
  claim @has(@root) and @parent(@root) is none
  claim every id: Id {
    if @has(id) and id != @root { @parent(id) is some(parent) and @has(parent) }
  }
}

// A node that leads up to the root isn't beneath itself.
pub proof fn Outline.has_no_cycle(self, id: Id, parent: Id) {
  require @is_rooted(), @parent(id) == parent
  claim not @is_within(parent, id)

  prove every depth: Steps {
    every lap: Steps {
      if @ancestor(id, depth.count) == @root { @ancestor(parent, lap.count) != id }
    }
  } by {
    @ancestor_is_nearer(parent, depth.count - 1, lap.count, depth.count)
  }
}

// An ancestor is no further from the root than the node is.
proof fn Outline.ancestor_is_nearer(self, id: Id, depth: Int, steps: Int, further: Int) {
  require @parent(@root) is none
  decreases max(depth, 0)
  claim if 0 <= depth < further
      and @ancestor(id, depth) == @root
      and @ancestor(id, steps) is some(above) {
    @ancestor(above, further) is none
  }

  if depth > 0 and @parent(id) is some(parent) {
    @ancestor_is_nearer(parent, depth - 1, steps - 1, if steps > 0 { further } else { further - 1 })
  }
}

// A set of nodes is a branch if it has the top, and any other node just when it has its parent.
pub proof fn Outline.branch_is_unique(self, top: Id, is_member: fn(Id) -> Bool) {
  require @is_rooted()
  require every id: Id {
    if @has(id) {
      is_member(id) == (id == top or (@parent(id) is some(parent) and is_member(parent)))
    }
  }

  claim every id: Id {
    if @has(id) { is_member(id) == @is_within(id, top) }
  } by {
    prove every steps: Steps {
      if @ancestor(id, steps.count) == @root { is_member(id) == @is_within(id, top) }
    } by {
      @branch_is_unique_from(top, id, steps.count, is_member)
    }
  }
}

proof fn Outline.branch_is_unique_from(
  self,
  top: Id,
  start: Id,
  depth: Int,
  is_member: fn(Id) -> Bool,
) {
  require @is_rooted(), @ancestor(start, depth) == @root
  require every id: Id {
    if @has(id) {
      is_member(id) == (id == top or (@parent(id) is some(parent) and is_member(parent)))
    }
  }

  claim is_member(start) == @is_within(start, top)

  @within_by_parent(start, top)
  if depth > 0 and @parent(start) is some(parent) {
    @branch_is_unique_from(top, parent, depth - 1, is_member)
  }
}

proof fn Outline.child_is_smaller(self, parent: Id, child: Id, ids: [Id]) {
  require @is_rooted(), @parent(child) == parent
  claim ids.count(id => @is_within(id, child)) + Int(ids.has(parent))
    <= ids.count(id => @is_within(id, parent))

  if ids.last() is some(last) {
    @child_is_smaller(parent, child, ids[..ids.size - 1])
    @has_no_cycle(child, parent)
    prove every steps: Steps {
      if @ancestor(last, steps.count) == child { @is_within(last, parent) }
    } by {
      @is_within_parent(last, steps.count, child, parent)
    }
  }
}

proof fn Outline.is_within_parent(self, id: Id, steps: Int, child: Id, parent: Id) {
  require @ancestor(id, steps) == child, @parent(child) == parent
  claim @is_within(id, parent)

  @within_by_parent(id, parent)
  if steps > 0 and @parent(id) is some(above) { @is_within_parent(above, steps - 1, child, parent) }
}

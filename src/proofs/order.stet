// How the counted nodes of a branch divide into its parts.

part of outline

// A node's parent, with the reason why a recursion up a branch ends.
spec fn Outline.step_up(self, id: Id) -> Id? {
  claim if result is some(parent) and @is_rooted() {
    @branch_size(id) < @branch_size(parent) <= @items.keys().size
  } by {
    if result is some(parent) { @child_is_smaller(parent, id, @items.keys()) }
    @parents_exist()
  }

  @parent(id)
}

pub proof fn Outline.parts_join(self, id: Id, start: Int, middle: Int, end: Int) {
  require @is_rooted(), 0 <= start <= middle <= end <= @part_count(id)
  decreases end
  claim identical(@parts(id, start, end), @parts(id, start, middle) + @parts(id, middle, end))

  if middle < end { @parts_join(id, start, middle, end - 1) }
}

pub proof fn Outline.no_parts(self, id: Id, at: Int) {
  require @is_rooted()
  claim @parts(id, at, at).is_empty()
}

pub proof fn Outline.own_part(self, id: Id) {
  require @is_rooted()
  claim if @get(id) is some(item) {
    identical(@parts(id, 0, 1), [Counted<Id, Summary> { id, value: item.value }])
  }
}

pub proof fn Outline.child_part(self, id: Id, position: Int) {
  require @is_rooted(), 0 <= position < @children(id).size

  spec child = @children(id)[position]
  claim identical(
    @parts(id, position + 1, position + 2),
    if @counts_toward(child, id) { @counted(child) } else { [] },
  )

  @no_parts(id, position + 1)
}

pub proof fn Outline.ahead_by_parent(self, top: Id, id: Id, inside: [Counted<Id, Summary>]) {
  require @is_rooted()
  claim if id == top { identical(@ahead_within(top, id, inside), inside) }
  claim if id != top and @parent(id) is some(parent) and @position(id) is some(position) {
    identical(
      @ahead_within(top, id, inside),
      @ahead_within(
        top,
        parent,
        @parts(parent, 0, 1 + position) + if @counts_toward(id, parent) { inside } else { [] },
      ),
    )
  }
}

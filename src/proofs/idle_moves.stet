// Which moves leave their nodes where they are in an outline, and why those change nothing.

part of outline

// Whether a place is just before or just after a node, among the same siblings.
pub spec fn Outline.is_at(self, id: Id, place: Place<Id>) -> Bool {
  parent = @parent(id) else return false
  at = @position(id) else return false
  @parent_at(place) == parent and at <= position_among(@children(parent), place) <= at + 1
}

// Only a move to where its node is can be idle, and such a move leaves every item as it was.
pub proof fn Outline.move_is_idle(self, id: Id, place: Place<Id>, parent: Id) {
  spec next = @after(:move(id, place))

  require @parent(id) == parent, @lists_its_children(parent)

  claim if @is_idle_move(:move(id, place)) or place == :before(id) or place == :after(id) {
    @is_at(id, place)
  }

  claim if @is_at(id, place) {
    every other: Id { identical(next.get(other), @get(other)) }
  }

  siblings = @children(parent)
  prove siblings.has(id)
  if @position(id) is some(at) and place != :before(id) and place != :after(id) {
    loose = @detached(id)
    others = siblings.without(at)
    prove loose.children(parent) == others
    prove loose.parent_at(place) == @parent_at(place)
    if @parent_at(place) == parent {
      gap = position_among(siblings, place)
      landing = position_among(others, place)
      if place is :before(sibling) | :after(sibling) {
        prove siblings.has(sibling)
        if siblings.find(sibling) is some(was) {
          now = if was > at { was - 1 } else { was }
          prove others[now] == sibling
          prove every i in 0..now { others[i] != sibling }
          prove others.find(sibling) == now
        }
      }

      prove landing == if gap > at { gap - 1 } else { gap }
      prove next.children(parent) == others[..landing] + [id] + others[landing..]
      prove next.parent(id) == parent
      prove every other in others { other != id }
      prove next.children(parent).find(id) == landing
      prove if landing == at { next.children(parent) == siblings }
    } else if @is_idle_move(:move(id, place)) {
      prove next.parent(id) != parent by { unfold @is_idle_move(:move(id, place)) }
    }
  }
}

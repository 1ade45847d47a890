// Each way in which a row changes its links, and why the links then agree with the new layout.

part of row

spec fn Row.can_splice_out(self, slot: Slot) -> Bool {
  @is_laid_out() and @is_placed(slot) and (@left_of(slot) is none or @right_of(slot) is none)
}

spec fn Row.can_hang_leaf(self, hook: Hook, slot: Slot) -> Bool {
  @is_in_row(hook) and not @is_placed(slot) and @left_of(slot) is none and @right_of(slot) is none
}

// Whether the only changes are that `hook` now holds `link`, and `moved` now points up to `up`.
spec fn Row.is_relinked(
  self,
  was: Row<Child, Summary>,
  hook: Hook,
  link: Slot?,
  moved: Slot?,
  up: Slot?,
) -> Bool {
  identical(@layout, was.layout)
    and @top == (if hook == :top { link } else { was.top })
    and every slot: Slot {
      @left_of(slot) == (if hook == :under(slot, :left) { link } else { was.left_of(slot) })
        and @right_of(slot)
          == (if hook == :under(slot, :right) { link } else { was.right_of(slot) })
        and @up_of(slot) == (if moved == slot { up } else { was.up_of(slot) })
    }
}

// What a hook holds once `rehang(from, to)` is done.
spec fn Row.rehung(self, hook: Hook, from: Hook, to: Hook) -> Slot? {
  if hook == to { @link_at(from) } else if hook == from { none } else { @link_at(hook) }
}

spec fn Row.is_handed_down(self, was: Row<Child, Summary>, slot: Slot, heir: Slot) -> Bool {
  identical(@layout, was.layout)
    and @top == was.top
    and @left_of(heir) == was.left_of(slot)
    and @right_of(heir) == was.right_of(slot)
    and every other: Slot {
      is_below = was.left_of(slot) == other or was.right_of(slot) == other
      @up_of(other) == (if is_below { some(heir) } else { was.up_of(other) })
        and if other != slot and other != heir {
          @left_of(other) == was.left_of(other) and @right_of(other) == was.right_of(other)
        }
    }
}

spec fn redirected(link: Slot?, from: Slot, to: Slot?) -> Slot? {
  if link == from { to } else { link }
}

// Whether an entry links down as it did, except that a link to `from` now leads to `to`.
spec fn Row.is_redirected(
  self,
  was: Row<Child, Summary>,
  slot: Slot,
  from: Slot,
  to: Slot?,
) -> Bool {
  @left_of(slot) == redirected(was.left_of(slot), from, to)
    and @right_of(slot) == redirected(was.right_of(slot), from, to)
}

// One hook holds an entry, and its neighbors above and below are all different entries of the row.
proof fn Row.links_agree(self, slot: Slot) {
  require @is_laid_out(), @is_placed(slot)
  claim (@top == slot) == (@up_of(slot) is none)
  claim every other: Slot {
    (@up_of(slot) == other) == (@left_of(other) == slot or @right_of(other) == slot)
  }

  claim if @up_of(slot) is some(up) {
    @is_placed(up) and up != slot and @left_of(up) != @right_of(up) and @up_of(up) != slot
  }

  claim if @left_of(slot) is some(left) {
    @is_placed(left) and @up_of(left) == slot and @right_of(slot) != left
  }

  claim if @right_of(slot) is some(right) { @is_placed(right) and @up_of(right) == slot }
}

// The entry just before a span is above it. So only one empty hook lies between two neighbors.
proof fn Row.neighbor_is_above(self, slot: Slot, span: Span) {
  require @is_laid_out(), @layout.span(slot) == span, span.start > 0
  decreases @layout.order.size - span.end
  claim @layout.span(@layout.order[span.start - 1]) is some(neighbor) and neighbor.end >= span.end

  if @up_of(slot) is some(up) and @layout.span(up) is some(above) {
    if @left_of(up) == slot { @neighbor_is_above(up, above) }
  }
}

proof fn Row.empty_hook_is_alone(self, a: Hook, b: Hook) {
  require @is_laid_out(), @is_in_row(a), @link_at(a) is none
  claim if @is_in_row(b) and @link_at(b) is none and @position_of_hook(a) == @position_of_hook(b) {
    a == b
  }

  if a is :under(slot, _) and @layout.span(slot) is some(span) {
    if span.start > 0 { @neighbor_is_above(slot, span) }
  }

  if b is :under(slot, _) and @layout.span(slot) is some(span) {
    if span.start > 0 { @neighbor_is_above(slot, span) }
  }
}

proof fn Row.leaf_is_laid_out(self, was: Row<Child, Summary>, hook: Hook, slot: Slot) {
  spec at = was.position_of_hook(hook)

  require was.is_laid_out(), was.can_hang_leaf(hook, slot), was.link_at(hook) is none
  require slot < was.entries.size, @entries.size == was.entries.size
  require identical(@layout, was.layout.with_leaf(slot, at))
  require @top == if hook == :top { some(slot) } else { was.top }
  require every other: Slot {
    @left_of(other) == (if hook == :under(other, :left) { some(slot) } else { was.left_of(other) })
      and @right_of(other)
        == (if hook == :under(other, :right) { some(slot) } else { was.right_of(other) })
      and @up_of(other) == (if other == slot { hook.owner() } else { was.up_of(other) })
  }

  claim 0 <= at <= was.layout.order.size and @is_laid_out()

  if hook is :under(above, _) { prove was.fits(above) }
  prove 0 <= at <= was.layout.order.size
  prove every other: Slot { @fits(other) } by {
    prove was.fits(other)
    was.empty_hook_is_alone(hook, :under(other, :left))
    was.empty_hook_is_alone(hook, :under(other, :right))
  }
}

proof fn Row.splice_is_laid_out(self, was: Row<Child, Summary>, slot: Slot, below: Slot?) {
  require was.can_splice_out(slot), @entries.size == was.entries.size
  require below == (was.left_of(slot) else was.right_of(slot))
  require identical(@layout, was.layout.without(slot))
  require @top == redirected(was.top, slot, below)
  require every other: Slot { other == slot or @is_redirected(was, other, slot, below) }
  require every other: Slot {
    other == slot
      or @up_of(other) == if below == other { was.up_of(slot) } else { was.up_of(other) }
  }

  claim @is_laid_out() and @layout.order == was.layout.order.without(was.position(slot))
  claim every other: Slot {
    @is_placed(other) == (other != slot and was.is_placed(other))
  }

  prove was.fits(slot)

  was.links_agree(slot)
  prove every other: Slot { @fits(other) } by {
    prove was.fits(other)
    if was.is_placed(other) { was.links_agree(other) }
  }
}

proof fn Row.heir_is_laid_out(self, was: Row<Child, Summary>, slot: Slot, heir: Slot) {
  require was.is_laid_out(), was.is_placed(slot), not was.is_placed(heir)
  require heir < was.entries.size, @layout.spans.size == @entries.size
  require @layout.order == was.layout.with_heir(slot, heir).order
  require every other: Slot {
    @layout.span(other) == was.layout.with_heir(slot, heir).span(other)
  }

  require @top == redirected(was.top, slot, heir)
  require @left_of(heir) == was.left_of(slot),
    @right_of(heir) == was.right_of(slot),
    @up_of(heir) == was.up_of(slot)
  require every other: Slot {
    other == slot or other == heir or @is_redirected(was, other, slot, heir)
  }

  require every other: Slot {
    other == slot
      or other == heir
      or @up_of(other)
        == if was.left_of(slot) == other or was.right_of(slot) == other {
          some(heir)
        } else {
          was.up_of(other)
        }
  }

  claim @is_laid_out()

  prove was.fits(slot)

  was.links_agree(slot)
  prove every other: Slot { @fits(other) } by {
    prove was.fits(other)
    if was.is_placed(other) { was.links_agree(other) }
  }
}

proof fn Row.rotation_is_laid_out(
  self,
  was: Row<Child, Summary>,
  slot: Slot,
  side: Side,
  raised: Slot,
) {
  spec inner = was.link_at(:under(raised, side.opposite()))

  require was.is_laid_out(), was.is_placed(slot), was.link_at(:under(slot, side)) == raised
  require @entries.size == was.entries.size, identical(@layout, was.layout.rotated(slot, raised))
  require @top == redirected(was.top, slot, raised)
  require @link_at(:under(slot, side)) == inner
  require @link_at(:under(slot, side.opposite())) == was.link_at(:under(slot, side.opposite()))
  require @link_at(:under(raised, side)) == was.link_at(:under(raised, side))
  require @link_at(:under(raised, side.opposite())) == slot
  require @up_of(slot) == raised, @up_of(raised) == was.up_of(slot)
  require every other: Slot {
    other == slot or other == raised or @is_redirected(was, other, slot, raised)
  }

  require every other: Slot {
    other == slot
      or other == raised
      or @up_of(other) == if inner == other { some(slot) } else { was.up_of(other) }
  }

  claim @keeps_order(was) and @is_placed(raised)

  prove was.fits(slot) and was.fits(raised)
  was.links_agree(slot)
  was.links_agree(raised)
  prove @fits(slot)
  prove @fits(raised)
  prove every other: Slot { @fits(other) } by { prove was.fits(other) }
}

proof fn Row.insert_is_ordered(self, was: Row<Child, Summary>, slot: Slot, child: Child, at: Int) {
  require was.is_ordered(), @is_laid_out(), 0 <= at <= was.layout.order.size
  require @layout.order == was.layout.order[..at] + [slot] + was.layout.order[at..]
  require @child_in(slot) == child, not was.is_placed(slot), @differs_only_in(slot, was)
  require every other: Slot { @is_placed(other) == (other == slot or was.is_placed(other)) }
  claim @is_ordered()
    and identical(@lineup(), was.lineup()[..at] + [some(child)] + was.lineup()[at..])
}

// Whether the row is laid out, and its order has every child but one.
spec fn Row.is_ordered_without(self, slot: Slot) -> Bool {
  @is_laid_out() and every other: Slot {
    @is_placed(other) == (other != slot and other < @entries.size)
  }
}

proof fn Row.removal_is_ordered(self, was: Row<Child, Summary>, slot: Slot) {
  spec at = was.position(slot)

  require was.is_ordered(), was.is_placed(slot), @is_laid_out(), 0 <= at < was.layout.order.size
  require @layout.order == was.layout.order.without(at), @has_same_members(was)
  require every other: Slot {
    @is_placed(other) == (other != slot and was.is_placed(other))
  }

  claim @is_ordered_without(slot) and identical(@lineup(), was.lineup().without(at))
}

// Whether every link has a matching one, and none leads to or from this slot.
spec fn is_spare<Child: Plain + Equal, Summary: Copy + Owned>(
  entries: [Entry<Child, Summary>],
  slot: Slot,
) -> Bool {
  entry = entries.get(slot) else return false
  entry.up is none
    and entry.left is none
    and entry.right is none
    and every at in 0..entries.size { is_linked(entries, at) }
}

// Whether the last entry has moved to this slot, and every link to it has followed.
spec fn is_renumbered<Child: Plain + Equal, Summary: Copy + Owned>(
  entries: [Entry<Child, Summary>],
  was: [Entry<Child, Summary>],
  slot: Slot,
) -> Bool {
  last = Slot.of(entries.size) else return false
  was.size == entries.size + 1 and every at, entry in entries {
    source = if at == slot { was[last] } else { was[at] }
    identical(entry, Entry {
      ..source,
      up: redirected(source.up, last, slot),
      left: redirected(source.left, last, slot),
      right: redirected(source.right, last, slot),
    })
  }
}

proof fn Row.release_is_ordered(self, was: Row<Child, Summary>, slot: Slot, last: Slot) {
  require was.is_ordered_without(slot), slot <= last, last == @entries.size
  require is_renumbered(@entries, was.entries, slot), @top == redirected(was.top, last, slot)
  require identical(@layout, was.layout.with_heir(last, slot).with_only_slots_below(last))
  claim @is_ordered() and identical(@lineup(), was.lineup())

  prove every other: Slot {
    @layout.span(other) == was.layout.with_heir(last, slot).span(other)
  }

  if slot != last {
    was.links_agree(last)
    @heir_is_laid_out(was, last, slot)
  }
}

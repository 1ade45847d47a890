// The terms that a row's claims are written in, and the lemmas that follow from them.

part of row

spec fn Row.has_same_members(self, other: Row<Child, Summary>) -> Bool {
  @entries.size == other.entries.size and every slot, entry in @entries {
    identical(entry.child, other.entries[slot].child)
      and identical(entry.share, other.entries[slot].share)
  }
}

spec fn hangs_from<Child: Plain + Equal, Summary: Copy + Owned>(
  entries: [Entry<Child, Summary>],
  slot: Slot,
  above: Slot?,
) -> Bool {
  slot < entries.size and entries[slot].up == above
}

spec fn is_linked<Child: Plain + Equal, Summary: Copy + Owned>(
  entries: [Entry<Child, Summary>],
  index: Int,
) -> Bool {
  entry = entries.get(index) else return false
  slot = Slot.of(index) else return false
  (if entry.left is some(left) { hangs_from(entries, left, slot) and entry.right != left })
    and (if entry.right is some(right) { hangs_from(entries, right, slot) })
    and if entry.up is some(up) {
      up < entries.size and (entries[up].left == slot or entries[up].right == slot)
    }
}

spec fn is_fresh<Child: Plain + Equal, Summary: Copy + Owned>(
  entries: [Entry<Child, Summary>],
  link: Slot?,
) -> Bool {
  if link is some(slot) { slot < entries.size and not entries[slot].is_stale }
}

spec fn size_at<Child: Plain + Equal, Summary: Copy + Owned>(
  entries: [Entry<Child, Summary>],
  link: Slot?,
) -> Int {
  if link is some(slot) and slot < entries.size { entries[slot].size } else { 0 }
}

spec fn total_at<Child: Plain + Equal, Summary: Copy + Owned>(
  entries: [Entry<Child, Summary>],
  link: Slot?,
) -> Summary? {
  if link is some(slot) and slot < entries.size { entries[slot].total } else { none }
}

// Whether each total that isn't stale is made from its entry's share and the two totals below it.
pub spec fn Row.is_summed_by(self, combiner: Combiner<Summary>) -> Bool {
  every entry in @entries {
    left = total_at(@entries, entry.left)
    right = total_at(@entries, entry.right)
    start = combiner.joined(left, entry.share)
    entry.is_stale
      or (identical(entry.total, combiner.joined(start, right))
        and combiner.can_join(left, entry.share)
        and combiner.can_join(start, right))
  }
}

spec fn Row.stays_summed(self, earlier: Row<Child, Summary>) -> Bool {
  every combiner: Combiner<Summary> {
    if earlier.is_summed_by(combiner) { @is_summed_by(combiner) }
  }
}

// Whether no total is stale.
pub spec fn Row.is_refreshed(self) -> Bool { is_fresh(@entries, @top) }

// The slots in sibling order.
pub spec fn Row.order(self) -> [Slot] { @layout.order }

pub spec fn Row.slot_count(self) -> Int { @entries.size }
pub spec fn Row.child_in(self, slot: Slot) -> Child? { (try @entries.get(slot)).child }
pub spec fn Row.share_in(self, slot: Slot) -> Summary? { (try @entries.get(slot)).share }
pub spec fn Row.kept_total(self) -> Summary? { total_at(@entries, @top) }

// Whether every slot but one has the same child and share in both rows.
pub spec fn Row.differs_only_in(self, slot: Slot, from: Row<Child, Summary>) -> Bool {
  every other: Slot {
    other == slot
      or (identical(@child_in(other), from.child_in(other))
        and identical(@share_in(other), from.share_in(other)))
  }
}

// Whether a slot's child has gone, the last slot's has taken its place, and no other has moved.
pub spec fn Row.has_released(self, was: Row<Child, Summary>, slot: Slot) -> Bool {
  last = Slot.of(@slot_count()) else return false
  slot <= last and was.slot_count() == @slot_count() + 1 and every other: Slot {
    source = if other == slot { last } else { other }
    other == last
      or (identical(@child_in(other), was.child_in(source))
        and identical(@share_in(other), was.share_in(source)))
  }
}

// Whether a slot has a new child, and every other child is where it was, with the same share.
pub spec fn Row.has_new_child(self, was: Row<Child, Summary>, slot: Slot, child: Child) -> Bool {
  at = was.position(slot)
  @child_in(slot) == child
    and @differs_only_in(slot, was)
    and @stays_summed(was)
    and (every other: Slot { @position(other) == was.position(other) })
    and if was.is_ordered() {
      @is_ordered()
        and 0 <= at < was.lineup().size
        and identical(@lineup(), was.lineup().with_item_at(at, some(child)))
    }
}

// Whether these are the children, in sibling order.
pub spec fn Row.lists(self, children: [Child]) -> Bool {
  identical(children.map(child => some(child)), @lineup())
}

pub spec fn Row.has(self, child: Child) -> Bool {
  any slot: Slot { identical(@child_in(slot), some(child)) }
}

// The total of a refreshed row is the fold of its shares, however the row is balanced.
pub proof fn Row.total_is_fold(self, combiner: Combiner<Summary>, shares: [Summary?]) {
  require @is_readable(), @is_summed_by(combiner), combiner.is_associative()
  require identical(shares, @order().map(slot => @share_in(slot)))
  claim identical(@kept_total(), combiner.fold(none, shares))

  @total_at_is_fold(combiner, @top)
}

// The same holds of the total at each link, for the shares that hang from that link.
proof fn Row.total_at_is_fold(self, combiner: Combiner<Summary>, link: Slot?) {
  require is_fresh(@entries, link), @is_summed_by(combiner), combiner.is_associative()
  require @is_laid_out(), if link is some(slot) { @is_placed(slot) }
  decreases @slots_at(link).size
  claim identical(total_at(@entries, link), combiner.fold(none, @shares_at(link)))

  if link is some(slot) {
    entry = @entries[slot]
    @total_at_is_fold(combiner, entry.left)
    @total_at_is_fold(combiner, entry.right)
    prove identical(
      @shares_at(link),
      @shares_at(entry.left) + [entry.share] + @shares_at(entry.right),
    )
    combiner.fold_around(@shares_at(entry.left), entry.share, @shares_at(entry.right))
  }
}

// If shares are added up, the total is their exact sum, even if another grouping would overflow.
pub proof fn Row.total_is_sum(
  self,
  combiner: Combiner<Summary>,
  shares: [Summary?],
  amount: fn(Summary) -> Int,
) {
  require @is_readable(), @is_summed_by(combiner), combiner.adds(amount)
  require identical(shares, @order().map(slot => @share_in(slot)))
  claim amount_in(@kept_total(), amount) == shares.sum(share => amount_in(share, amount))

  @total_at_is_sum(combiner, @top, amount)
}

proof fn Row.total_at_is_sum(
  self,
  combiner: Combiner<Summary>,
  link: Slot?,
  amount: fn(Summary) -> Int,
) {
  require is_fresh(@entries, link), @is_summed_by(combiner), combiner.adds(amount)
  require @is_laid_out(), if link is some(slot) { @is_placed(slot) }
  decreases @slots_at(link).size
  claim amount_in(total_at(@entries, link), amount)
    == @shares_at(link).sum(share => amount_in(share, amount))

  if link is some(slot) {
    entry = @entries[slot]
    left = total_at(@entries, entry.left)
    @total_at_is_sum(combiner, entry.left, amount)
    @total_at_is_sum(combiner, entry.right, amount)

    // An entry's total is two joins, and each adds up its two sides.
    combiner.join_adds(left, entry.share, amount)
    combiner.join_adds(combiner.joined(left, entry.share), total_at(@entries, entry.right), amount)
  }
}

spec fn Row.shares_at(self, link: Slot?) -> [Summary?] {
  @slots_at(link).map(slot => @share_in(slot))
}

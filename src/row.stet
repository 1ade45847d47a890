// One node's children in sibling order, and the total of the shares that they contribute.
//
// A row is an AVL tree whose entries link up as well as down. A child's owner keeps its slot, so an
// edit starts there with no search, and takes O(log width) steps. A removal gives the slot that it
// frees to the last entry, so a row's memory shrinks along with it.
//
// Each entry keeps the total and the size of the run of siblings that hangs from it. An edit only
// marks the entries above it as stale, and `refresh` recomputes those. So a batch pays once for
// each total, and never combines shares that were neighbors only partway through it.

part proofs/row, proofs/layout, proofs/relinking, proofs/positions

import ./combiner { Combiner, amount_in }

// Where a child is stored. It says nothing about the child's position among its siblings.
pub type Slot = u32

pub type Side = left | right

// Where a new child goes.
pub type Gap = end(Side) | beside(Slot, Side)

// Neighbors whose total is kept: one entry's child, or that and all that hang from the entry.
pub type Run = one(Slot) | all(Slot)

// A link that an entry can hang from.
type Hook = top | under(Slot, Side)

type Entry<Child: Plain + Equal, Summary: Copy + Owned> {
  child: Child,
  share: Summary?,
  total: Summary? = none,
  size: u32 = 1,
  is_stale: Bool = true,
  up: Slot? = none,
  left: Slot? = none,
  right: Slot? = none,
  height: u8 = 1,
}

pub type Row<Child: Plain + Equal, Summary: Copy + Owned> {
  entries: List<Entry<Child, Summary>> = [],
  // The most entries that there have been since their spare memory was last freed.
  peak: Size = 0,
  top: Slot? = none,
  // The sibling order that the links have to agree with.
  layout: ProofOnly<Layout> = proof_only(Layout {}),
}
  // Each link has a matching one that goes the other way.
  claim if @top is some(top) { hangs_from(@entries, top, none) }
  claim every slot in 0..@entries.size { is_linked(@entries, slot) }
  // An entry that isn't stale covers all that hangs from it, and none of that is stale.
  claim every entry in @entries {
    entry.is_stale
      or entry.size == size_at(@entries, entry.left) + 1 + size_at(@entries, entry.right)
  }
  claim every entry in @entries {
    entry.is_stale or (is_fresh(@entries, entry.left) and is_fresh(@entries, entry.right))
  }
  // An edit marks each total that it would make wrong.
  claim every method except [refresh, refresh_from] { @stays_summed(old self) }
  // Rearranging the links leaves each child in its slot, with its share.
  claim every method except [insert, store, remove, release, set_share, set_child] {
    @has_same_members(old self)
  }

pub fn Row.new() -> Row<Child, Summary> {
  claim result.is_ordered() and result.lineup().is_empty()

  Row {}
}

pub fn Row.children(self) -> List<Child> {
  claim every child in result { @has(child) }
  claim if @is_ordered() { @lists(result) }
  claim if @is_ordered() {
    every slot: Slot {
      if @child_in(slot) is some(child) { result.has(child) }
    }
  }

  var children = List<Child>()
  @collect(@top, edit children)

  children
}

// allow(may-not-terminate): each call is a level lower, and a balanced row has under 50 levels.
fn Row.collect(self, from: Slot?, edit children: List<Child>) {
  claim if every child in old children { @has(child) } {
    every child in children { @has(child) }
  }

  claim if @is_laid_out() and from is some(top) and @layout.span(top) is some(span) {
    identical(
      children.map(child => some(child)),
      (old children).map(child => some(child)) + @lineup()[span.start..span.end],
    )
  }

  slot = from else return
  @collect(@entries[slot].left, edit children)
  children.push(@child(slot))
  @collect(@entries[slot].right, edit children)
}

// The number of children. Like all that goes by position, it needs a row that's been refreshed.
pub fn Row.size(self) -> Size {
  claim if @is_readable() { result == @lineup().size } by { @sizes_are_spans() }

  @size_from(@top)
}

fn Row.size_from(self, from: Slot?) -> Size {
  if from is some(slot) { @entries[slot].size } else { 0 }
}

// How many children come before the one in this slot.
pub fn Row.count_before(self, slot: Slot) -> Size {
  spec is_sound = @is_readable() and @child_in(slot) is not none
  claim if is_sound { result == @position(slot) }

  proof if is_sound { @sizes_are_spans() }
  var count = @size_from(@entries[slot].left), below = slot
  while @entries[below].up is some(above) {
    invariant if is_sound {
      @layout.span(below) is some(span) and span.start + count == @position(slot)
    }

    if @entries[above].right == below { count += @size_from(@entries[above].left) + 1 }
    below = above
  }

  count
}

// Whether a gap is just before or just after the child in this slot. It goes by links and not by
// sizes, so the row may be stale.
pub fn Row.borders(self, slot: Slot, gap: Gap) -> Bool {
  spec is_sound = @is_ordered()
    and @child_in(slot) is not none
    and if gap is :beside(sibling, _) { @child_in(sibling) is not none }
  claim if is_sound {
    result == (@position(slot) <= @position_of_gap(gap) <= @position(slot) + 1)
  }

  match gap {
    :end(side) => @neighbor(slot, side) is none
    :beside(sibling, side) => sibling == slot or @neighbor(slot, side.opposite()) == sibling
  }
}

// The slot of the next sibling on one side.
fn Row.neighbor(self, slot: Slot, side: Side) -> Slot? {
  spec is_sound = @is_laid_out() and @is_placed(slot)
  spec next = if side == :left { @position(slot) - 1 } else { @position(slot) + 1 }
  claim if is_sound { result == @layout.order.get(next) }

  if @at(:under(slot, side)) is some(below) { return @outermost(below, side.opposite()) }

  var below = slot
  while @entries[below].up is some(above) {
    invariant if is_sound { @shares_edge(below, slot, side) }

    if @at(:under(above, side)) != below { return above }
    below = above
  }

  none
}

// The children at the positions `start..end`.
pub fn Row.children_in(self, start: Int, end: Int) -> List<Child> {
  spec is_sound = @is_readable() and 0 <= start <= end <= @lineup().size
  claim if is_sound {
    identical(result.map(child => some(child)), @lineup()[start..end])
  }

  var children = List<Child>()
  runs = @runs_in(start, end)
  for at, run in runs {
    invariant if is_sound {
      start <= @reach(runs[..at], start) <= end
        and identical(
          children.map(child => some(child)),
          @lineup()[start..@reach(runs[..at], start)],
        )
    }

    match run {
      :one(slot) => children.push(@child(slot))
      :all(slot) => @collect(slot, edit children)
    }
  }

  children
}

pub fn Row.child(self, slot: Slot) -> Child { @entries[slot].child }

// The O(log width) runs that make up the positions `start..end`, in order.
pub fn Row.runs_in(self, start: Int, end: Int) -> List<Run> {
  claim if @is_readable() and 0 <= start <= end <= @lineup().size { @tiles(result, start, end) }

  var runs = List<Run>()
  @collect_runs(@top, 0, start, end, edit runs)
  runs
}

// What hangs from `from` begins at the position `first`.
// allow(may-not-terminate): each call is a level lower, and a balanced row has under 50 levels.
fn Row.collect_runs(self, from: Slot?, first: Int, start: Int, end: Int, edit runs: List<Run>) {
  spec is_sound = @is_readable()
    and start < end
    and from is some(top)
    and @layout.span(top) is some(span)
    and span.start == first <= start
    and end <= span.end
  claim if start >= end { runs == old runs }
  claim every origin: Int {
    if is_sound and origin <= start and @tiles(old runs, origin, start) {
      @tiles(runs, origin, end)
    }
  }

  proof if is_sound { @sizes_are_spans() }
  slot = from else return
  if start >= end { return }
  if start == first and end == first + @entries[slot].size { return runs.push(:all(slot)) }

  at = first + @size_from(@entries[slot].left)
  @collect_runs(@entries[slot].left, first, start, min(end, at), edit runs)
  if start <= at < end { runs.push(:one(slot)) }
  @collect_runs(@entries[slot].right, at + 1, max(start, at + 1), end, edit runs)
}

// The smaller runs that make up `:all(slot)`, in order.
pub fn Row.split(self, slot: Slot) -> List<Run> {
  claim if @is_readable() and @has_run(:all(slot)) {
    @tiles(result, @start_of(:all(slot)), @end_of(:all(slot)))
  }

  proof if @is_readable() { prove @fits(slot) }

  var runs = List<Run>()
  if @entries[slot].left is some(left) { runs.push(:all(left)) }
  runs.push(:one(slot))
  if @entries[slot].right is some(right) { runs.push(:all(right)) }
  runs
}

// The fold of the shares as of the last refresh, or none if no child had one.
pub fn Row.total(self) -> read Summary? { @total_from(@top) }

pub fn Row.total_of(self, run: Run) -> read Summary? {
  match run {
    :one(slot) => try @entries[slot].share
    :all(slot) => @total_from(slot)
  }
}

fn Row.total_from(self, from: Slot?) -> read Summary? { try @entries[try from].total }

pub fn Row.refresh(edit self, combiner: Combiner<Summary>) {
  claim if (old self).is_summed_by(combiner) { @is_summed_by(combiner) }
  claim if (old self).is_ordered() { @is_ordered() }
  claim identical(@lineup(), (old self).lineup())

  @refresh_from(@top, combiner)
}

// allow(may-not-terminate): each call is a level lower, and a balanced row has under 50 levels.
fn Row.refresh_from(edit self, from: Slot?, combiner: Combiner<Summary>) {
  claim if (old self).is_summed_by(combiner) { @is_summed_by(combiner) }
  claim is_fresh(@entries, from) and @has_same_links(old self)
  claim every slot, was in old @entries {
    @entries.get(slot) is some(now)
      and now.left == was.left
      and now.right == was.right
      and (was.is_stale or not now.is_stale)
  }

  slot = from else return
  if not @entries[slot].is_stale { return }

  (left, right) = (@entries[slot].left, @entries[slot].right)
  @refresh_from(left, combiner)
  @refresh_from(right, combiner)
  start = combiner.join(@total_from(left), @entries[slot].share)
  @entries[slot].total = combiner.join(start, @total_from(right))
  @entries[slot].size = u32(@size_from(left) + 1 + @size_from(right))
  @entries[slot].is_stale = false
}

// A child with no share keeps its position, and adds nothing to the total.
pub fn Row.set_share(edit self, slot: Slot, child: Child, take share: Summary?) {
  require @entries[slot].child == child
  claim @child_in(slot) == child and identical(@share_in(slot), old share)
  claim @differs_only_in(slot, old self)
  claim if (old self).is_ordered() { @is_ordered() }
  claim identical(@lineup(), (old self).lineup())

  @mark_stale(slot)
  @entries[slot].share = share
}

// Gives one child's slot, and so its position, to another.
pub fn Row.set_child(edit self, slot: Slot, child: Child, take share: Summary?) {
  claim @has_new_child(old self, slot, child) and identical(@share_in(slot), old share)

  @mark_stale(slot)
  @entries[slot].child = child
  @entries[slot].share = share
}

// It can stop at an entry that's already stale, since all those above one are stale too.
fn Row.mark_stale(edit self, from: Slot) {
  claim @entries[from].is_stale and @has_same_links(old self)
  claim every slot, was in old @entries {
    @entries.get(slot) is some(now) and identical(now, Entry { ..was, is_stale: now.is_stale })
  }

  var next: Slot? = from
  while next is some(slot) and not @entries[slot].is_stale {
    invariant next == from or (from < @entries.size and @entries[from].is_stale)
    invariant every at, entry in @entries {
      entry.is_stale
        or next == Slot.of(at)
        or (is_fresh(@entries, entry.left) and is_fresh(@entries, entry.right))
    }

    @entries[slot].is_stale = true
    next = @entries[slot].up
  }
}

pub fn Row.insert(edit self, gap: Gap, child: Child, take share: Summary?) -> Slot {
  claim @child_in(result) == child and identical(@share_in(result), old share)
  claim @differs_only_in(result, old self) and (old self).child_in(result) is none
  claim @slot_count() == (old self).slot_count() + 1

  spec was = (old self).lineup()
  spec at = (old self).position_of_gap(gap)
  spec is_sound = (old self).is_ordered()
    and if gap is :beside(sibling, _) { (old self).child_in(sibling) is not none }
  claim if is_sound {
    @is_ordered()
      and 0 <= at <= was.size
      and identical(@lineup(), was[..at] + [some(child)] + was[at..])
  }

  hook = match gap {
    :end(side) => @empty_hook(:top, side)
    :beside(sibling, side) => @empty_hook(:under(sibling, side), side.opposite())
  }

  prove if is_sound {
    @is_laid_out() and @is_in_row(hook) and @position_of_hook(hook) == at
  }

  slot = @store(child, share)
  prove if is_sound {
    @is_laid_out() and @can_hang_leaf(hook, slot) and @position_of_hook(hook) == at
  }

  @hang_leaf(hook, slot)
  prove if is_sound { @is_placed(slot) and @fits(slot) }
  @rebalance(@entries[slot].up)
  proof if is_sound { @insert_is_ordered(old self, slot, child, at) }
  slot
}

fn Row.hang_leaf(edit self, hook: Hook, slot: Slot) {
  spec was = old self
  spec at = was.position_of_hook(hook)
  spec is_sound = was.is_laid_out() and was.can_hang_leaf(hook, slot)
  claim if is_sound {
    @is_laid_out()
      and 0 <= at <= was.layout.order.size
      and @layout.order == was.layout.order[..at] + [slot] + was.layout.order[at..]
      and every other: Slot { @is_placed(other) == (other == slot or was.is_placed(other)) }
  }

  @hang(hook, slot)
  @layout = proof_only(@layout.with_leaf(slot, @position_of_hook(hook)))
  proof if is_sound { @leaf_is_laid_out(was, hook, slot) }
}

fn Row.store(edit self, child: Child, take share: Summary?) -> Slot {
  claim if (old self).is_ordered() { @keeps_order(old self) and not @is_placed(result) }
  claim @left_of(result) is none and @right_of(result) is none
  claim every slot: Slot { @position(slot) == (old self).position(slot) }

  @entries.push(Entry { child, share })
  @peak = max(@peak, @entries.size)
  @layout = proof_only(Layout { ..@layout, spans: @layout.spans + [none] })
  Slot(@entries.size - 1)
}

// Returns the child that now has this slot in place of the last one, if any does.
pub fn Row.remove(edit self, slot: Slot) -> Child? {
  claim identical(result, @child_in(slot)) and @has_released(old self, slot)

  spec was = (old self).lineup()
  spec at = (old self).position(slot)
  spec is_sound = (old self).is_ordered() and (old self).child_in(slot) is not none
  claim if is_sound {
    @is_ordered() and 0 <= at < was.size and identical(@lineup(), was.without(at))
  }

  if @entries[slot].left is not none and @entries[slot].right is some(right) {
    next = @outermost(right, :left)
    prove if is_sound {
      @fits(next) and @can_splice_out(next) and @position(next) == at + 1
    }

    @splice_out(next)
    @substitute(slot, next)
  } else {
    @splice_out(slot)
  }

  proof if is_sound { @removal_is_ordered(old self, slot) }
  @release(slot)
  @entries.get(slot)?.child
}

// Drops an unlinked entry, and gives its slot to the last one. The tree keeps its shape, so no
// total is recomputed or regrouped.
fn Row.release(edit self, slot: Slot) {
  require @is_loose(slot), @entries[slot].left is none, @entries[slot].right is none
  claim @has_released(old self, slot)
  claim if (old self).is_ordered_without(slot) {
    @is_ordered() and identical(@lineup(), (old self).lineup())
  }

  last = Slot(@entries.size - 1)
  move_last_entry(edit @entries, slot)
  if @top == last { @top = slot }
  @layout = proof_only(@layout.with_heir(last, slot).with_only_slots_below(last))

  // Shrinking copies the entries, so it waits until more have gone than are left.
  if @entries.size * 2 < @peak {
    @entries.shrink_to_fit()
    @peak = @entries.size
  }

  proof if (old self).is_ordered_without(slot) { @release_is_ordered(old self, slot, last) }
}

// Puts the last entry in the place of an unlinked one, and has its neighbors link to it there.
fn move_last_entry<Child: Plain + Equal, Summary: Copy + Owned>(
  edit entries: List<Entry<Child, Summary>>,
  slot: Slot,
) {
  claim if is_spare(old entries, slot) { is_renumbered(entries, old entries, slot) }

  last = Slot(entries.size - 1)
  (up, left, right) = (entries[last].up, entries[last].left, entries[last].right)
  if up is some(above) {
    entries[above].link(if entries[above].left == last { :left } else { :right }, slot)
  }

  if left is some(below) { entries[below].up = slot }
  if right is some(below) { entries[below].up = slot }
  entries.swap_remove(slot)
}

// Unlinks an entry that has at most one entry directly below it.
fn Row.splice_out(edit self, slot: Slot) {
  spec was = old self
  claim if was.can_splice_out(slot) {
    @is_laid_out()
      and @layout.order == was.layout.order.without(was.position(slot))
      and every other: Slot {
        @is_placed(other) == (other != slot and was.is_placed(other))
      }
  }

  above = @entries[slot].up
  hook = @hook_of(slot)
  _ = @unhook(hook)
  below = @unhook(:under(slot, :left)) else @unhook(:under(slot, :right))
  @hang(hook, below)
  @layout = proof_only(@layout.without(slot))
  proof if was.can_splice_out(slot) {
    was.links_agree(slot)
    prove below == (was.left_of(slot) else was.right_of(slot))
    @splice_is_laid_out(was, slot, below)
  }

  @rebalance(above)
}

// Puts an unlinked entry in the place of a linked one.
fn Row.substitute(edit self, slot: Slot, heir: Slot) {
  spec was = old self
  claim if was.is_laid_out() and was.is_placed(slot) and not was.is_placed(heir) {
    @is_laid_out()
      and @layout.order == was.layout.order.with_item_at(was.position(slot), heir)
      and every other: Slot {
        @is_placed(other) == (other == heir or (other != slot and was.is_placed(other)))
      }
  }

  hook = @hook_of(slot)
  _ = @unhook(hook)
  @hand_down(slot, heir)
  @hang(hook, heir)
  @layout = proof_only(@layout.with_heir(slot, heir))
  proof if was.is_laid_out() and was.is_placed(slot) and not was.is_placed(heir) {
    was.links_agree(slot)
    @heir_is_laid_out(was, slot, heir)
  }

  @measure(heir)
}

// Gives the heir what hangs from an entry.
fn Row.hand_down(edit self, slot: Slot, heir: Slot) {
  claim if slot != heir { @is_handed_down(old self, slot, heir) }

  @rehang(:under(slot, :left), :under(heir, :left))
  @rehang(:under(slot, :right), :under(heir, :right))
}

// Restores the balance from an entry upward, after something was added or removed just below it.
fn Row.rebalance(edit self, from: Slot?) {
  spec is_sound = (old self).is_laid_out()
    and if from is some(first) { (old self).is_placed(first) }
  claim if is_sound { @keeps_order(old self) }

  var next = from
  while next is some(slot) {
    invariant if is_sound {
      @keeps_order(old self) and if next is some(entry) { @is_placed(entry) }
    }

    height = @entries[slot].height
    raised = @balance(slot)
    if @entries[raised].height == height { return }
    next = @entries[raised].up
  }
}

// Evens out an entry's two sides, and returns the entry that then stands in its place.
fn Row.balance(edit self, slot: Slot) -> Slot {
  claim if (old self).is_laid_out() and (old self).is_placed(slot) {
    @keeps_order(old self) and @is_placed(result)
  }

  side: Side = if @lean(slot, :left) > 0 { :left } else { :right }
  if @lean(slot, side) < 2 {
    @measure(slot)
    return slot
  }

  taller = @at(:under(slot, side)) else panic("the taller side has an entry")
  if @lean(taller, side) < 0 { _ = @rotate(taller, side.opposite()) }
  @rotate(slot, side)
}

// Raises the entry on one side of this one into its place, and returns it.
fn Row.rotate(edit self, slot: Slot, side: Side) -> Slot {
  claim if (old self).is_laid_out() and (old self).is_placed(slot) {
    @keeps_order(old self) and @is_placed(result)
  }

  hook = @hook_of(slot)
  _ = @unhook(hook)
  raised = @unhook(:under(slot, side)) else panic("a rotation raises the taller side")
  @rehang(:under(raised, side.opposite()), :under(slot, side))
  @hang(:under(raised, side.opposite()), slot)
  @hang(hook, raised)
  @layout = proof_only(@layout.rotated(slot, raised))
  proof if (old self).is_laid_out() and (old self).is_placed(slot) {
    (old self).links_agree(slot)
    prove (old self).link_at(:under(slot, side)) == raised
    (old self).links_agree(raised)
    @rotation_is_laid_out(old self, slot, side, raised)
  }

  @measure(slot)
  @measure(raised)
  raised
}

// How much taller an entry is on this side than on the other.
fn Row.lean(self, slot: Slot, side: Side) -> Int {
  @height(@at(:under(slot, side))) - @height(@at(:under(slot, side.opposite())))
}

fn Row.height(self, of: Slot?) -> Int {
  if of is some(slot) { @entries[slot].height } else { 0 }
}

fn Row.measure(edit self, slot: Slot) {
  claim @has_same_links(old self)
  claim if (old self).is_laid_out() { @is_laid_out() }

  below = max(@height(@entries[slot].left), @height(@entries[slot].right))
  @entries[slot].height = u8(below + 1)
}

// Only hang and unhook change links, and each changes both ends of one.
fn Row.hang(edit self, hook: Hook, loose: Slot?) {
  require @at(hook) is none
  require if loose is some(slot) { @is_loose(slot) }
  claim @is_relinked(old self, hook, loose, moved: loose, up: hook.owner())

  slot = loose else return
  match hook {
    :top => @top = slot
    :under(above, side) => {
      @mark_stale(above)
      @entries[above].link(side, slot)
      @entries[slot].up = above
    }
  }
}

fn Row.unhook(edit self, hook: Hook) -> Slot? {
  claim result == (old self).link_at(hook)
  claim @is_relinked(old self, hook, none, moved: result, up: none)

  slot = try @at(hook)
  match hook {
    :top => @top = none
    :under(above, side) => {
      @mark_stale(above)
      @entries[above].link(side, none)
      @entries[slot].up = none
    }
  }

  slot
}

fn Row.rehang(edit self, from: Hook, to: Hook) {
  spec loose = (old self).link_at(from)
  claim identical(@layout, old @layout)
  claim @top == (old self).rehung(:top, from, to)
  claim every slot: Slot {
    @left_of(slot) == (old self).rehung(:under(slot, :left), from, to)
      and @right_of(slot) == (old self).rehung(:under(slot, :right), from, to)
      and @up_of(slot) == if loose == slot { to.owner() } else { (old self).up_of(slot) }
  }

  loose = @unhook(from)
  @hang(to, loose)
}

fn Row.at(self, hook: Hook) -> Slot? {
  match hook {
    :top => @top
    :under(slot, :left) => @entries[slot].left
    :under(slot, :right) => @entries[slot].right
  }
}

// Whether an entry hangs from nothing.
fn Row.is_loose(self, slot: Slot) -> Bool {
  @entries.get(slot) is some(entry) and entry.up is none and @top != slot
}

fn Row.hook_of(self, slot: Slot) -> Hook {
  claim result.owner() == @up_of(slot) and if result != :top { @link_at(result) == slot }

  above = @entries[slot].up else return :top
  :under(above, if @entries[above].left == slot { :left } else { :right })
}

// The empty hook at one end of all that hangs from this hook.
fn Row.empty_hook(self, from: Hook, side: Side) -> Hook {
  claim @link_at(result) is none
  claim if @is_laid_out() and @is_in_row(from) {
    @is_in_row(result) and @position_of_hook(result) == @edge_of(from, side)
  }

  slot = @at(from) else return from
  :under(@outermost(slot, side), side)
}

fn Row.outermost(self, from: Slot, side: Side) -> Slot {
  claim @link_at(:under(result, side)) is none
  claim if @is_laid_out() and @is_placed(from) { @shares_edge(result, from, side) }

  var slot = from
  while @at(:under(slot, side)) is some(below) { slot = below }

  slot
}

fn Side.opposite(self) -> Side {
  if self == :left { :right } else { :left }
}

fn Entry.link(edit self, side: Side, below: Slot?) {
  match side {
    :left => @left = below
    :right => @right = below
  }
}

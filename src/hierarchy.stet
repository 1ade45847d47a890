// The nodes of a tree, and the upkeep of their summaries.
//
// An edit leaves every summary as it was, and marks the nodes that it touches as stale. `settle`
// then brings them up to date together. Edits are taken to be valid, which rehearsal.stet checks.
//
// Each edit claims that if the hierarchy matched an outline, it matches that outline after the same
// edit. Where that takes a lemma, the claim's `by` names one from proofs/matching.stet.

part proofs/hierarchy, proofs/matching, proofs/sums

import idmap { NamedIdMap }
import ./batch { Change, Edit, Place, are_equal, is_changed, is_unchanged }
import ./combiner { Combiner, amount_in }
import ./outline as plain { Item, Outline, position_among }
import ./row { Gap, Row, Slot }

pub type Handle<Summary> = idmap.Id<Node<Summary>>

// Where a node is stored: its parent, and its slot in that parent's row. Like the slot, it says
// nothing about the node's position among its siblings.
type Seat<Summary: Copy + Owned> { parent: Handle<Summary>, slot: Slot }

pub type Node<Summary: Copy + Owned> {
  pub readonly value: Summary,
  // The summary as of the last batch, so a new node has none until it's settled.
  pub readonly summary: Summary? = none,
  pub readonly row: Row<Handle<Summary>, Summary> = Row.new(),
  pub readonly is_opted_out: Bool = false,
  seat: Seat<Summary>? = none,
  is_stale: Bool = false,
}

pub fn Node.parent(self) -> Handle<Summary>? { @seat?.parent }

// What a node adds to its parent's summary.
fn Node.share(self) -> Summary? {
  if @is_opted_out { none } else { @summary }
}

pub type Hierarchy<Id: Key + Copy + Owned, Summary: Equal + Copy + Owned> {
  pub readonly nodes: NamedIdMap<Id, Node<Summary>>,
  pub readonly combiner: Combiner<Summary>,
  // The nodes that edits have made stale. Some may have been removed since.
  touched: List<Handle<Summary>> = [],
  // The summaries that the nodes which edits have removed had before the batch.
  removed: Map<Id, Summary> = Map(),
}
  // A partial total that isn't marked as stale is right.
  claim every handle: Handle<Summary> {
    if @nodes.get(handle) is some(node) { node.row.is_summed_by(@combiner) }
  }
  // A row has each child's current share, and the child knows where it sits.
  claim every parent: Handle<Summary> {
    every slot: Slot {
      if @nodes.get(parent) is some(node) and node.row.child_in(slot) is some(handle) {
        @nodes.get(handle) is some(child)
          and child.seat == Seat { parent, slot }
          and identical(node.row.share_in(slot), child.share())
      }
    }
  }
  // A node sits where it says that it does, in a row whose links agree with its sibling order.
  claim every handle: Handle<Summary> {
    if @nodes.get(handle) is some(node) and node.seat is some(seat) {
      @nodes.get(seat.parent) is some(parent) and parent.row.child_in(seat.slot) == handle
    }
  }
  claim every handle: Handle<Summary> {
    if @nodes.get(handle) is some(node) { node.row.is_ordered() }
  }
  // A row stores nothing for the children that have left it.
  claim every handle: Handle<Summary> {
    if @nodes.get(handle) is some(node) { node.row.is_packed() }
  }
  // A summary that isn't marked as stale agrees with the node's value and its row.
  claim every handle: Handle<Summary> {
    if @nodes.get(handle) is some(node) and not node.is_stale {
      node.row.is_refreshed()
        and @combiner.can_join(node.value, node.row.kept_total())
        and identical(node.summary, @combiner.joined(node.value, node.row.kept_total()))
    }
  }
  // An edit leaves nothing stale that `settle` wouldn't find.
  claim every method except [refresh] {
    if (old self).is_tracked() { @is_tracked() }
  }
  // Nor does it lose track of what the caller was last told.
  claim every id: Id {
    if @removed.has(id) { @nodes.find(id) is none }
  }
  claim every method except [settle, refresh] { @has_same_reports(old self) }

pub fn Hierarchy.new(
  root: read Id,
  take value: Summary,
  take combine: fn(Summary, Summary) -> Summary,
) -> Hierarchy<Id, Summary> {
  claim result.is_settled() and result.matches(Outline<Id, Summary>.new(root, old value))

  var nodes = NamedIdMap.new<Id, Node<Summary>>()
  combiner = Combiner { combine }
  _ = nodes.add(root, Node { value, summary: value })
  Hierarchy { nodes, combiner }
}

// A node's position among its siblings, or none for the root.
pub fn Hierarchy.position(self, handle: Handle<Summary>) -> Size? {
  claim (result is none) == (@parent_of(handle) is none)
  claim if @is_settled() and result is some(position) { position == @position_of(handle) }

  seat = try @nodes.at(handle).seat
  @nodes.at(seat.parent).row.count_before(seat.slot)
}

pub fn Hierarchy.perform(edit self, step: Edit<Id, Summary>) {
  claim every outline: Outline<Id, Summary> {
    if (old self).matches(outline) and outline.is_rooted() { @matches(outline.after(step)) }
  }

  // A move that leaves its node where it is changes nothing, not even how totals are grouped.
  claim every outline: Outline<Id, Summary> {
    if (old self).matches(outline) and outline.is_idle_move(step) { identical(self, old self) }
  }

  match step {
    :insert(id, value, place) => @insert(id, value, place)
    :remove(id) => @remove(id)
    :move(id, place) => @move(id, place)
    :swap(id, other) => @swap(id, other)
    :set(id, value) => @set(id, value)
    :opt_out(id) => @set_opted_out(id, true)
    :opt_in(id) => @set_opted_out(id, false)
  }
}

fn Hierarchy.handle(self, id: read Id) -> Handle<Summary> {
  @nodes.find(id) else panic("a rehearsed edit names a node that exists")
}

fn Hierarchy.insert(edit self, id: read Id, take value: Summary, place: Place<Id>) {
  claim every outline: Outline<Id, Summary> {
    if (old self).matches(outline) {
      @matches(outline.with_item(id, Item { value: old value }).attached(id, place))
    }
  }

  handle = @add(id, value)
  @attach(handle, place)
}

// Adds a node that has no parent yet.
fn Hierarchy.add(edit self, id: read Id, take value: Summary) -> Handle<Summary> {
  claim @is_added(old self, id, result)
  claim every outline: Outline<Id, Summary> {
    if (old self).matches(outline) { @matches(outline.with_item(id, Item { value: old value })) }
  } by {
    @added_matches(old self, outline, id, old value, result)
  }

  // An id that's removed and inserted in one batch is one node to the caller, and gets one report.
  summary = @removed.swap_remove(id)
  node = Node<Summary> { value, summary, is_stale: true }
  handle = @nodes.add(id, node) else panic("a rehearsed insert has a free id")
  @touched.push(handle)
  handle
}

fn Hierarchy.remove(edit self, id: read Id) {
  claim every outline: Outline<Id, Summary> {
    if (old self).matches(outline) and outline.is_rooted() { @matches(outline.after(:remove(id))) }
  }

  branch = @handle(id)
  @detach(branch)
  @discard(branch)
}

// Drops a branch that has been detached.
fn Hierarchy.discard(edit self, branch: Handle<Summary>) {
  require @nodes.get(branch) is some(top) and top.seat is none
  claim @is_discarded(old self, branch)
  claim every id: Id {
    every outline: Outline<Id, Summary> {
      if (old @nodes).find(id) == branch
          and outline.is_rooted()
          and (old self).matches(outline.detached(id)) {
        @matches(outline.detached(id).without_branch(id, outline))
      }
    }
  } by {
    @discarded_matches(old self, outline, id, branch)
  }

  var pending: List<Handle<Summary>> = [branch]
  while pending.pop() is some(handle) {
    invariant every doomed in pending {
      if @nodes.get(doomed)?.parent() is some(parent) { not @nodes.has(parent) }
    }

    invariant @is_part_of(old self) and (pending.has(branch) or not @nodes.has(branch))
    invariant every doomed in pending { @is_cut_off(old self, branch, doomed) }
    invariant every other: Handle<Summary> {
      if (old @nodes).has(other) and not @nodes.has(other) { @is_cut_off(old self, branch, other) }
    }

    invariant every other: Handle<Summary> {
      if @parent_of(other) is some(parent) { @nodes.has(parent) or pending.has(other) }
    }

    id = copy @nodes.name_of(handle)
    node = @nodes.remove(handle) else panic("a row lists only nodes that exist")
    pending.append(node.row.children())
    if take node.summary is some(summary) { @removed.put(id, summary) }
  }
}

fn Hierarchy.move(edit self, id: read Id, place: Place<Id>) {
  claim every outline: Outline<Id, Summary> {
    if (old self).matches(outline) {
      @matches(outline.after(:move(id, place)))
        and if outline.is_idle_move(:move(id, place)) { identical(self, old self) }
    }
  } by {
    (old self).idle_move_matches(outline, id, place)
  }

  // Taking a node out and putting it back could regroup its siblings, and so change a float.
  if @is_at(id, place) { return }

  handle = @handle(id)
  @detach(handle)
  @attach(handle, place)
}

// Whether a place is just before or just after a node, among the same siblings.
fn Hierarchy.is_at(self, id: read Id, place: Place<Id>) -> Bool {
  claim every outline: Outline<Id, Summary> {
    if @matches(outline) {
      outline.parent(id) is not none and result == outline.is_at(id, place)
    }
  } by {
    @is_at_matches(outline, id, place)
  }

  seat = @seat(@handle(id))
  (parent, gap) = @locate(place)
  parent == seat.parent and @nodes.at(parent).row.borders(seat.slot, gap)
}

fn Hierarchy.swap(edit self, id: read Id, other: read Id) {
  claim every outline: Outline<Id, Summary> {
    if (old self).matches(outline) { @matches(outline.after(:swap(id, other))) }
  } by {
    if id != other { @traded_matches(old self, outline, id, other) }
  }

  if id == other { return }

  // The reports come in an order that follows the touches, and mustn't depend on which is named
  // first.
  (a, b) = (@handle(id), @handle(other))
  if a.number() < b.number() { @trade_seats(b, a) } else { @trade_seats(a, b) }
  prove @is_traded(old self, a, b)
}

// No row changes its shape, so neighbors are no different from any other pair.
fn Hierarchy.trade_seats(edit self, a: Handle<Summary>, b: Handle<Summary>) {
  require a != b
  claim @is_traded(old self, a, b)

  (seat_a, seat_b) = (@seat(a), @seat(b))
  @touch(seat_a.parent)
  @touch(seat_b.parent)
  take_seat(edit @nodes, a, seat_b)
  take_seat(edit @nodes, b, seat_a)
}

fn Hierarchy.set(edit self, id: read Id, take value: Summary) {
  claim every outline: Outline<Id, Summary> {
    if (old self).matches(outline) { @matches(outline.with_value(id, old value)) }
  } by {
    if (old @nodes).find(id) is some(handle) { @rewritten_matches(old self, outline, id, handle) }
  }

  handle = @handle(id)
  @touch(handle)
  @nodes.at(handle).value = value
  prove @is_rewritten(old self, handle)
}

fn Hierarchy.set_opted_out(edit self, id: read Id, is_opted_out: Bool) {
  claim every outline: Outline<Id, Summary> {
    if (old self).matches(outline) { @matches(outline.with_opted_out(id, is_opted_out)) }
  } by {
    if (old @nodes).find(id) is some(handle) { @rewritten_matches(old self, outline, id, handle) }
  }

  handle = @handle(id)
  if @nodes.at(handle).is_opted_out == is_opted_out { return }
  if @nodes.at(handle).parent() is some(parent) { @touch(parent) }
  @nodes.at(handle).is_opted_out = is_opted_out
  pass_share_up(edit @nodes, handle)
  prove @is_rewritten(old self, handle)
}

fn Hierarchy.attach(edit self, handle: Handle<Summary>, place: Place<Id>) {
  require @nodes.get(handle) is some(node) and node.seat is none
  claim every id: Id {
    every outline: Outline<Id, Summary> {
      if (old @nodes).find(id) == handle and (old self).matches(outline) {
        @matches(outline.attached(id, place))
      }
    }
  } by {
    @attached_matches(old self, outline, id, place)
  }

  (parent, gap) = @locate(place)
  @touch(parent)
  share = @nodes.at(handle).share()
  slot = @nodes.at(parent).row.insert(gap, handle, share)
  @nodes.at(handle).seat = Seat { parent, slot }
  prove @is_attached(old self, handle, place)
}

fn Hierarchy.detach(edit self, handle: Handle<Summary>) {
  claim @has_same_ids(old self)
  claim every id: Id {
    every outline: Outline<Id, Summary> {
      if (old @nodes).find(id) == handle and (old self).matches(outline) {
        @matches(outline.detached(id))
      }
    }
  } by {
    @detached_matches(old self, outline, id)
  }

  seat = @seat(handle)
  @touch(seat.parent)

  // A row keeps its entries packed, so it stores another child in the slot that this one frees.
  // That child has to know its new slot, but its position among its siblings doesn't change.
  if @nodes.at(seat.parent).row.remove(seat.slot) is some(sibling) {
    @nodes.at(sibling).seat = seat
  }

  @nodes.at(handle).seat = none
  prove @keeps_fresh_nodes(old self)
  prove @is_detached(old self, handle)
}

fn Hierarchy.locate(self, place: Place<Id>) -> (Handle<Summary>, Gap) {
  claim @parent_at(place) == result.0
  claim @position_at(place) == @nodes.at(result.0).row.position_of_gap(result.1)

  match place {
    :first_in(parent) => (@handle(parent), :end(:left))
    :last_in(parent) => (@handle(parent), :end(:right))
    :before(sibling) | :after(sibling) => {
      seat = @seat(@handle(sibling))
      (seat.parent, :beside(seat.slot, if place is :before(_) { :left } else { :right }))
    }
  }
}

fn Hierarchy.seat(self, handle: Handle<Summary>) -> Seat<Summary> {
  @nodes.at(handle).seat else panic("a rehearsed edit doesn't treat the root as a child")
}

fn Hierarchy.touch(edit self, handle: Handle<Summary>) {
  claim @has_same_ids(old self) and identical(@combiner, old @combiner)
  claim (old @nodes).get(handle) is some(node)
    and identical(@nodes.get(handle), some(Node { ..node, is_stale: true }))
  claim every other: Handle<Summary> {
    other == handle or identical(@nodes.get(other), (old @nodes).get(other))
  }

  if @nodes.at(handle).is_stale { return }
  @nodes.at(handle).is_stale = true
  @touched.push(handle)
}

// Recomputes each stale summary once, children first. Returns the removed nodes, and then the
// others whose summaries changed.
pub fn Hierarchy.settle(edit self) -> List<Change<Id, Summary>> {
  claim @has_same_shape(old self)
  claim if (old self).is_tracked() { @is_settled() }
  claim if (old self).is_settled() { result.is_empty() and identical(@nodes, old @nodes) }
  claim every change in result {
    is_changed(change.before, change.after)
      and identical(change.before, (old self).last_reported(change.id))
      and identical(change.after, @summary_of(change.id))
  }

  claim every id: Id {
    is_unchanged((old self).last_reported(id), @summary_of(id))
      or any change in result { change.id == id }
  }

  claim every j in 0..result.size {
    every i in 0..j { result[i].id != result[j].id }
  }

  var changes = @removed.map((id, before) => Change<Id, Summary> { id, before, after: none })
  @removed = Map()
  affected = @affected()
  for at, handle in reverse affected {
    invariant every change in changes {
      if @nodes.find(change.id) is some(done) { not affected[..at].has(done) }
    }

    // Each summary that has changed so far has its report.
    invariant every id: Id {
      is_unchanged((old self).last_reported(id), @summary_of(id))
        or any change in changes { change.id == id }
    }

    invariant every id: Id {
      if @nodes.find(id) is some(waiting) and affected[..at].has(waiting) {
        identical(@summary_of(id), (old self).last_reported(id))
      }
    }

    invariant if (old self).is_tracked() {
      every other: Handle<Summary> {
        if @is_stale(other) { affected[..at].has(other) }
      }
    }

    if @refresh(handle) is some(change) { changes.push(change) }
  }

  @touched = []
  changes
}

// The touched nodes and all their ancestors, each once, and each after its parent.
fn Hierarchy.affected(self) -> List<Handle<Summary>> {
  claim @has_parents_first(result)
  claim every j in 0..result.size {
    every i in 0..j { result[i] != result[j] }
  }

  claim every handle in @touched {
    if @nodes.has(handle) { result.has(handle) }
  }

  var affected = Set<Handle<Summary>>(), path = List<Handle<Summary>>()
  for at, start in @touched {
    if not @nodes.has(start) { continue }
    var next: Handle<Summary>? = start
    while next is some(handle) and not affected.has(handle) {
      invariant if path.is_empty() {
        next == start
      } else {
        path[0] == start and next == @parent_of(path[path.size - 1])
      }

      invariant every i in 1..path.size { @parent_of(path[i - 1]) == path[i] }

      path.push(handle)
      next = @nodes.at(handle).parent()
    }

    while path.pop() is some(handle) {
      invariant @has_parents_first(affected.keys())
      invariant every earlier in @touched[..at] {
        if @nodes.has(earlier) { affected.has(earlier) }
      }

      invariant if path.is_empty() { affected.has(start) } else { path[0] == start }
      invariant if path.last() is some(top) and @parent_of(top) is some(parent) {
        affected.has(parent)
      }

      affected.add(handle)
    }
  }

  affected.keys()
}

// Recomputes a node if it's stale, and returns a Change unless the summary is equal to the last. An
// equal one is still kept and passed up, since `combine` may tell apart what `==` can't, such as
// two Sets in different orders.
fn Hierarchy.refresh(edit self, handle: Handle<Summary>) -> Change<Id, Summary>? {
  claim identical(@removed, old @removed)
  claim @has_same_shape(old self)
  claim (old self).is_stale(handle) or (result is none and identical(@nodes, old @nodes))
  claim every id: Id {
    @nodes.find(id) == handle or identical(@summary_of(id), (old self).summary_of(id))
  }

  claim every id: Id {
    result?.id == id or is_unchanged((old self).summary_of(id), @summary_of(id))
  }

  claim if result is some(change) {
    @nodes.find(change.id) == handle
      and is_changed(change.before, change.after)
      and identical(change.before, (old self).summary_of(change.id))
      and identical(change.after, @summary_of(change.id))
  }

  claim every other: Handle<Summary> {
    if @is_stale(other) {
      @parent_of(handle) == other or (other != handle and (old self).is_stale(other))
    }
  }

  if not @nodes.at(handle).is_stale { return none }

  edit node = @nodes.at(handle)
  node.row.refresh(@combiner)
  node.is_stale = false
  after = @combiner.join(node.value, node.row.total())
  before = replace(edit node.summary, after)
  if not node.is_opted_out { pass_share_up(edit @nodes, handle) }
  if are_equal(before, after) { return none }

  Change { id: @nodes.name_of(handle), before, after }
}

fn pass_share_up<Id: Key + Copy + Owned, Summary: Copy + Owned>(
  edit nodes: NamedIdMap<Id, Node<Summary>>,
  handle: Handle<Summary>,
) {
  seat = nodes.at(handle).seat else return
  share = nodes.at(handle).share()
  edit parent = nodes.at(seat.parent)
  parent.row.set_share(seat.slot, handle, share)
  parent.is_stale = true
}

fn take_seat<Id: Key + Copy + Owned, Summary: Copy + Owned>(
  edit nodes: NamedIdMap<Id, Node<Summary>>,
  handle: Handle<Summary>,
  seat: Seat<Summary>,
) {
  claim every id: Id { nodes.find(id) == (old nodes).find(id) }
  claim nodes.has(handle) and nodes.has(seat.parent)
  claim every other: Handle<Summary> {
    if (old nodes).get(other) is some(was) {
      nodes.get(other) is some(node)
        and identical(node, Node {
          ..was,
          row: node.row,
          seat: if other == handle { some(seat) } else { was.seat },
        })
        and if other == seat.parent {
          node.row.has_new_child(was.row, seat.slot, handle)
        } else {
          identical(node.row, was.row)
        }
    } else {
      nodes.get(other) is none
    }
  }

  claim nodes.get(seat.parent) is some(parent)
    and nodes.get(handle) is some(child)
    and identical(parent.row.share_in(seat.slot), child.share())

  share = nodes.at(handle).share()
  nodes.at(seat.parent).row.set_child(seat.slot, handle, share)
  nodes.at(handle).seat = seat
}

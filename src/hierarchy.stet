// The nodes of a tree, and the upkeep of their summaries.
//
// An edit leaves every summary as it was, and marks the nodes that it touches as stale. `settle`
// then brings them up to date together. Edits are taken to be valid, which rehearsal.stet checks.

import idmap { NamedIdMap }
import ./batch { Change, Edit, Place }
import ./combiner { Combiner }
import ./row { Gap, Row, Slot }

pub type Handle<Summary> = idmap.Id<Node<Summary>>

// A node's position in its parent's row.
type Seat<Summary: Copy + Owned> { parent: Handle<Summary>, slot: Slot }

pub type Node<Summary: Copy + Owned> {
  pub readonly value: Summary,
  // The summary that was last reported, so a new node has none until it's settled.
  pub readonly summary: Summary? = none,
  pub readonly row: Row<Handle<Summary>, Summary>,
  pub readonly is_opted_out: Bool = false,
  seat: Seat<Summary>? = none,
  is_stale: Bool = false,
}

pub fn Node.parent(self) -> Handle<Summary>? { @seat?.parent }

// What a node adds to its parent's summary.
fn Node.share(self) -> Summary? {
  if @is_opted_out { none } else { @summary }
}

pub type Hierarchy<Id: Key + Copy + Owned, Summary: Equal + Copy + Owned> {
  pub readonly nodes: NamedIdMap<Id, Node<Summary>>,
  pub readonly combiner: Combiner<Summary>,
  // The nodes that edits have made stale. Some may have been removed since.
  touched: List<Handle<Summary>> = [],
  // The last reported summaries of the nodes that edits have removed.
  removed: Map<Id, Summary> = Map(),
}
  claim every handle: Handle<Summary> {
    if @nodes.get(handle) is some(node) { identical(node.row.combiner, @combiner) }
  }

pub fn Hierarchy.new(
  root: read Id,
  take value: Summary,
  take combine: fn(Summary, Summary) -> Summary,
) -> Hierarchy<Id, Summary> {
  var nodes = NamedIdMap.new<Id, Node<Summary>>()
  combiner = Combiner { combine }
  _ = nodes.add(root, Node { value, summary: value, row: Row.new(combiner) })
  Hierarchy { nodes, combiner }
}

pub fn Hierarchy.perform(edit self, step: Edit<Id, Summary>) {
  match step {
    :insert(id, value, place) => @insert(id, value, place)
    :remove(id) => @remove(@handle(id))
    :move(id, place) => @move(id, place)
    :set(id, value) => @set(@handle(id), value)
    :opt_out(id) => @set_opted_out(@handle(id), true)
    :opt_in(id) => @set_opted_out(@handle(id), false)
  }
}

fn Hierarchy.handle(self, id: read Id) -> Handle<Summary> {
  @nodes.find(id) else panic("a rehearsed edit names a node that exists")
}

fn Hierarchy.insert(edit self, id: read Id, take value: Summary, place: Place<Id>) {
  // An id that's removed and inserted in one batch is one node to the caller, and gets one report.
  summary = @removed.swap_remove(id)
  node = Node<Summary> { value, summary, row: Row.new(@combiner) }
  handle = @nodes.add(id, node) else panic("a rehearsed insert has a free id")
  @touch(handle)
  @attach(handle, place)
}

fn Hierarchy.remove(edit self, branch: Handle<Summary>) {
  @detach(branch)
  var pending: List<Handle<Summary>> = [branch]
  while pending.pop() is some(handle) {
    id = copy @nodes.name_of(handle)
    node = @nodes.remove(handle) else panic("a row lists only nodes that exist")
    pending.append(node.row.children())
    if take node.summary is some(summary) { @removed.put(id, summary) }
  }
}

fn Hierarchy.move(edit self, id: read Id, place: Place<Id>) {
  // A node that's put next to itself is already there.
  if place is :before(sibling) | :after(sibling) and sibling == id { return }
  handle = @handle(id)
  @detach(handle)
  @attach(handle, place)
}

fn Hierarchy.set(edit self, handle: Handle<Summary>, take value: Summary) {
  @touch(handle)
  @nodes.at(handle).value = value
}

fn Hierarchy.set_opted_out(edit self, handle: Handle<Summary>, is_opted_out: Bool) {
  if @nodes.at(handle).is_opted_out == is_opted_out { return }
  if @nodes.at(handle).parent() is some(parent) { @touch(parent) }
  @nodes.at(handle).is_opted_out = is_opted_out
  @pass_share_up(handle)
}

fn Hierarchy.attach(edit self, handle: Handle<Summary>, place: Place<Id>) {
  (parent, gap) = @locate(place)
  @touch(parent)
  share = @nodes.at(handle).share()
  slot = @nodes.at(parent).row.insert(gap, handle, share)
  @nodes.at(handle).seat = Seat { parent, slot }
}

fn Hierarchy.detach(edit self, handle: Handle<Summary>) {
  seat = @seat(handle)
  @touch(seat.parent)
  @nodes.at(seat.parent).row.remove(seat.slot)
  @nodes.at(handle).seat = none
}

fn Hierarchy.locate(self, place: Place<Id>) -> (Handle<Summary>, Gap) {
  match place {
    :first_in(parent) => (@handle(parent), :end(:left))
    :last_in(parent) => (@handle(parent), :end(:right))
    :before(sibling) | :after(sibling) => {
      seat = @seat(@handle(sibling))
      (seat.parent, :beside(seat.slot, if place is :before(_) { :left } else { :right }))
    }
  }
}

fn Hierarchy.seat(self, handle: Handle<Summary>) -> Seat<Summary> {
  @nodes.at(handle).seat else panic("a rehearsed edit doesn't treat the root as a child")
}

fn Hierarchy.touch(edit self, handle: Handle<Summary>) {
  if @nodes.at(handle).is_stale { return }
  @nodes.at(handle).is_stale = true
  @touched.push(handle)
}

// Recomputes each stale summary once, children first. Returns the removed nodes, and then the
// others whose summaries changed.
pub fn Hierarchy.settle(edit self) -> List<Change<Id, Summary>> {
  var changes = List<Change<Id, Summary>>()
  for (id, before) in replace(edit @removed, Map()).into_list() {
    changes.push(Change { id, before, after: none })
  }

  affected = @affected()
  for handle in reverse affected {
    if @refresh(handle) is some(change) { changes.push(change) }
  }

  @touched = []
  changes
}

// The touched nodes and all their ancestors, each once, and each after its parent.
fn Hierarchy.affected(self) -> List<Handle<Summary>> {
  var affected = Set<Handle<Summary>>(), path = List<Handle<Summary>>()
  for start in @touched {
    if not @nodes.has(start) { continue }
    var next: Handle<Summary>? = start
    while next is some(handle) and not affected.has(handle) {
      path.push(handle)
      next = @nodes.at(handle).parent()
    }

    while path.pop() is some(handle) { affected.add(handle) }
  }

  affected.keys()
}

// Recomputes a node if it's stale. Its parent only becomes stale if the summary really changed.
fn Hierarchy.refresh(edit self, handle: Handle<Summary>) -> Change<Id, Summary>? {
  edit node = @nodes.at(handle)
  if not node.is_stale { return none }

  node.row.refresh(@combiner)
  node.is_stale = false
  after = @combiner.join(node.value, node.row.total())
  if after == node.summary { return none }

  before = replace(edit node.summary, after)
  if not node.is_opted_out { @pass_share_up(handle) }
  Change { id: @nodes.name_of(handle), before, after }
}

fn Hierarchy.pass_share_up(edit self, handle: Handle<Summary>) {
  seat = @nodes.at(handle).seat else return
  share = @nodes.at(handle).share()
  edit parent = @nodes.at(seat.parent)
  parent.row.set_share(seat.slot, share)
  parent.is_stale = true
}

// Keeps a summary of every branch of a changing hierarchy, such as the sizes of folders, and
// reports which summaries a batch of edits really changed.

pub module

part src/stretch, src/proofs/stretch

import ./src/batch
import ./src/branch
import ./src/hierarchy { Handle, Hierarchy, Node }
import ./src/outline as plain { Outline, is_passing, named_by, totals_join }
import ./src/rehearsal { rehearse }
import ./src/row { Run, Slot }

pub type Counted<Id, Summary> = plain.Counted<Id, Summary>

pub type Branch<Id, Summary> = branch.Branch<Id, Summary>
pub type Place<Id> = batch.Place<Id>
pub type Edit<Id, Summary> = batch.Edit<Id, Summary>
pub type Change<Id, Summary> = batch.Change<Id, Summary>
pub type Refusal<Id> = batch.Refusal<Id>
pub type Reason = batch.Reason
pub type Direction = batch.Direction
pub type Found<Id, Summary> = batch.Found<Id, Summary>
pub type ReadRefusal<Id> = batch.ReadRefusal<Id>
pub type ReadReason = batch.ReadReason

// A tree whose nodes each have an id that the caller chose, a value and a summary. The summary is
// the node's value, combined with the summaries of its children from first to last, apart from
// those that have opted out.
pub type Tree<Id: Key + Copy + Owned, Summary: Equal + Copy + Owned> {
  pub readonly root: Id,
  hierarchy: Hierarchy<Id, Summary>,
  // What the tree should be, after the batches that it has accepted.
  outline: ProofOnly<Outline<Id, Summary>>,
}
  // The tree has just its outline's nodes, with the same values, opt-outs, parents and children.
  claim @hierarchy.matches(@outline)
  // Every node leads up to the root.
  claim @outline.is_rooted() and @outline.root == @root
  // No summary is left waiting to be recomputed.
  claim @hierarchy.is_settled()
  claim every method { identical(@hierarchy.combiner, old @hierarchy.combiner) }

// Makes a tree that has only a root. `combine(left, right)` joins two neighboring summaries. It has
// to be associative, but needs no identity or inverse, and its order may matter.
pub fn Tree.new(
  take root: Id,
  take value: Summary,
  take combine: fn(Summary, Summary) -> Summary,
) -> Tree<Id, Summary> {
  claim identical(result.hierarchy.combiner.combine, old combine)
  claim identical(result.outline, Outline<Id, Summary>.new(old root, old value))

  outline: ProofOnly<Outline<Id, Summary>> = proof_only(Outline<Id, Summary>.new(root, value))
  prove outline.is_rooted()
  Tree { root, hierarchy: Hierarchy.new(root, value, combine), outline }
}

// Makes a tree from nested branches, as `new` and a batch of inserts would. It's refused if two
// nodes have the same id.
pub fn Tree.of(
  top: Branch<Id, Summary>,
  take combine: fn(Summary, Summary) -> Summary,
) -> Tree<Id, Summary> fails Refusal<Id> {
  claim if succeeds { identical(result.hierarchy.combiner.combine, old combine) }

  var tree = Tree<Id, Summary>.new(top.id, top.value, combine)
  _ = tree.apply(branch.edits_to_fill(top))
  tree
}

// Makes the edits in order, and returns a Change for each node whose summary then differs from what
// it was before the batch. Removed nodes come first, and each of the rest comes before its
// ancestors. If any edit is refused, none is made.
pub fn Tree.apply(edit self, edits: [Edit<Id, Summary>]) -> List<Change<Id, Summary>>
    fails Refusal<Id> {
  // A batch is only refused for the first edit that can't be made, and with the right reason.
  claim if fails refusal { (old @outline).refuses(edits, refusal) }

  // It's only accepted if each edit can be made, and then each does just what it says.
  claim if succeeds {
    (old @outline).accepts(edits) and identical(@outline, (old @outline).after_all(edits))
  }

  // A batch that's refused changes nothing.
  claim if fails { identical(self, old self) }

  // No report has the same summary on both sides.
  claim if succeeds {
    every change in result { batch.is_changed(change.before, change.after) }
  }

  // Each report has the node's summaries from before and after the batch.
  claim if succeeds {
    every change in result {
      identical(change.before, (old self).summary(change.id))
        and identical(change.after, @summary(change.id))
    }
  }

  // No change goes unreported, and no node is reported twice.
  claim if succeeds {
    every id: Id {
      batch.is_unchanged((old self).summary(id), @summary(id))
        or any change in result { change.id == id }
    }
  }

  claim if succeeds {
    every j in 0..result.size {
      every i in 0..j { result[i].id != result[j].id }
    }
  }

  // Moves that leave their nodes where they are report nothing, and change no summary at all.
  claim if succeeds and (old @outline).are_idle_moves(edits) {
    result.is_empty() and identical(@hierarchy.nodes, old @hierarchy.nodes)
  }

  rehearse(@hierarchy, @outline, edits)
  for at, step in edits {
    invariant @hierarchy.matches(@outline.after_all(edits[..at]))
    invariant @hierarchy.is_tracked() and identical(@hierarchy.combiner, old @hierarchy.combiner)
    invariant every id: Id {
      identical(@hierarchy.last_reported(id), (old @hierarchy).summary_of(id))
    }

    invariant if @outline.are_idle_moves(edits) { identical(@hierarchy, old @hierarchy) }

    proof {
      @outline.is_rooted_throughout(edits, at)
      @outline.takes_one_more(edits, at)
    }

    @hierarchy.perform(step)
  }

  @outline = proof_only(@outline.after_all(edits))
  spec edited = @hierarchy
  changes = @hierarchy.settle()
  proof @hierarchy.same_shape_matches(edited, @outline)
  changes
}

// The number of nodes, including the root.
pub fn Tree.size(self) -> Size { @hierarchy.nodes.by_id.size() }

pub fn Tree.has(self, id: read Id) -> Bool { @node(id) is not none }

// The summary of a node's branch. Like the methods below, it returns none for an unknown id.
pub fn Tree.summary(self, id: read Id) -> read Summary? { try (try @node(id)).summary }

// The node's own value, without its children.
pub fn Tree.value(self, id: read Id) -> read Summary? { (try @node(id)).value }

pub fn Tree.is_opted_out(self, id: read Id) -> Bool? { @node(id)?.is_opted_out }

// The root has none.
pub fn Tree.parent(self, id: read Id) -> read Id? {
  @hierarchy.nodes.name_of(try (try @node(id)).parent())
}

// The ids of a node's children, in sibling order.
pub fn Tree.children(self, id: read Id) -> List<Id>? {
  (try @node(id)).row.children().map(child => copy @hierarchy.nodes.name_of(child))
}

// The number of a node's children, including those that have opted out.
pub fn Tree.child_count(self, id: read Id) -> Size? {
  claim if result is some(count) {
    @outline.has(id) and count == @outline.children(id).size
  } else {
    not @outline.has(id)
  }

  (try @node(id)).row.size()
}

// A node's position in its parent's `children`, from 0. The root has none.
pub fn Tree.position(self, id: read Id) -> Size? {
  claim result == @outline.position(id) by {
    @hierarchy.node_matches(@outline, id)
    if @hierarchy.nodes.find(id) is some(handle) and @hierarchy.parent_of(handle) is not none {
      @hierarchy.position_matches(@outline, id, handle)
    }
  }

  @hierarchy.position(try @hierarchy.nodes.find(id))
}

// At most `limit` of a node's children, from the position `start` on. A page that reaches past the
// last child is short or empty.
pub fn Tree.page(self, id: read Id, start: Int, limit: Int) -> List<Id>? {
  require start >= 0, limit >= 0

  spec all = @outline.children(id)
  claim if result is some(ids) {
    @outline.has(id) and ids == all[min(start, all.size)..min(start + limit, all.size)]
  } else {
    not @outline.has(id)
  }

  proof {
    @hierarchy.node_matches(@outline, id)
    @hierarchy.has_one_id_each()
  }

  row = (try @node(id)).row
  first = min(start, row.size())
  end = first + min(limit, row.size() - first)
  row.children_in(first, end).map(child => copy @hierarchy.nodes.name_of(child))
}

// Combines the own values of the counted nodes between two places in `top`'s branch, or returns
// none if there aren't any. They're combined in outline order, whichever place is given first. A
// node counts unless it's in an opted-out branch beneath the top.
pub fn Tree.total(self, top: read Id, from: Place<Id>, to: Place<Id>) -> Summary?
    fails ReadRefusal<Id> {
  // It's refused just when an id is unknown or outside the branch, and names the first such id.
  claim if fails refusal { @outline.read_refusal(top, from, to) == refusal }
  claim if succeeds { @outline.read_refusal(top, from, to) is none }

  // Each counted value in the stretch is combined once, in order, and no other is.
  claim if succeeds { @is_total(result, @stretch(top, from, to)) }

  @total_of_all(@pieces(top, from, to))
}

// Goes from a place through the counted nodes of `top`'s branch, and finds the first at which the
// running total, with that node's own value, passes the test. It returns none if the branch ends
// first. Totals are combined in outline order in both directions.
//
// Once the test passes, it has to pass for every longer run. Otherwise the search may miss a node,
// as it may if `combine` isn't associative. So count heights in whole units, and not in floats.
pub fn Tree.search(
  self,
  top: read Id,
  from: Place<Id>,
  direction: Direction,
  passes: fn(Summary) -> Bool,
) -> Found<Id, Summary>? fails ReadRefusal<Id> {
  claim if fails refusal { @outline.read_refusal(top, from, from) == refusal }
  claim if succeeds { @outline.read_refusal(top, from, from) is none }

  // The test passes with the node that's found, and not with just those that were passed over.
  claim if succeeds {
    @is_crossing(result, @beyond(top, from, direction), direction, passes)
  }

  end: Place<Id> = if direction == :forward { :after(top) } else { :before(top) }
  @first_to_pass(@pieces(top, from, end), direction, passes)
}

fn Tree.node(self, id: read Id) -> read Node<Summary>? {
  from self

  @hierarchy.nodes.at(try @hierarchy.nodes.find(id))
}

// The methods that read a tree show just what's in its outline.
pub proof fn Tree.reads_as_outline(self, id: Id) {
  claim @has(id) == @outline.has(id)
  claim if @outline.get(id) is some(item) {
    identical(@value(id), some(item.value)) and @is_opted_out(id) == item.is_opted_out
  } else {
    @value(id) is none and @is_opted_out(id) is none and @summary(id) is none
  }

  claim if @parent(id) returns parent { parent == @outline.parent(id) }
  claim if @children(id) returns children {
    if children is some(ids) {
      @outline.has(id) and ids == @outline.children(id)
    } else {
      not @outline.has(id)
    }
  }

  @hierarchy.node_matches(@outline, id)
  @hierarchy.has_one_id_each()
  if @hierarchy.nodes.find(id) is some(handle)
      and @hierarchy.nodes.at(handle).row.children() returns handles
      and @children(id) returns some(ids) {
    prove every at, child in ids { @hierarchy.nodes.find(child) == handles[at] }
    prove ids.size == @outline.children(id).size
    prove every at, child in @outline.children(id) { @hierarchy.nodes.find(child) == handles[at] }
  }
}

// Every node leads up to the root, none is beneath itself, and each is listed by its parent alone.
pub proof fn Tree.is_one_tree(self, id: Id) {
  require @has(id)
  claim @outline.is_within(id, @root) and @outline.lists_its_children(id)
  claim if @parent(id) returns some(parent) { not @outline.is_within(parent, id) }

  @reads_as_outline(id)
  @hierarchy.children_are_listed(@outline, id)
  if @outline.parent(id) is some(parent) { @outline.has_no_cycle(id, parent) }
}

// After a swap, each of the two nodes is just where the other was, and no other node has moved.
pub proof fn Tree.swap_trades_places(self, was: Tree<Id, Summary>, a: Id, b: Id, id: Id) {
  spec other = if id == a { b } else if id == b { a } else { id }

  require was.outline.objection(:swap(a, b)) is none
  require identical(@outline, was.outline.after(:swap(a, b)))

  claim @outline.parent(id) == was.outline.parent(other)
  claim @outline.position(id) == was.outline.position(other)
  claim identical(@value(id), was.value(id)) and @is_opted_out(id) == was.is_opted_out(id)

  was.lists_all_children()
  was.outline.swap_trades_places(a, b, id)
  @reads_as_outline(id)
  was.reads_as_outline(id)
}

// A swap that can be made can be made again, and that leaves every node as it was.
pub proof fn Tree.swap_undoes_itself(self, a: Id, b: Id, id: Id) {
  spec once = @outline.after(:swap(a, b))

  require @outline.objection(:swap(a, b)) is none

  claim once.objection(:swap(a, b)) is none
  claim identical(once.after(:swap(a, b)).get(id), @outline.get(id))

  @lists_all_children()
  @outline.swap_undoes_itself(a, b, id)
}

proof fn Tree.lists_all_children(self) {
  claim @outline.lists_all_children()

  prove every id: Id { @outline.lists_its_children(id) } by {
    @hierarchy.children_are_listed(@outline, id)
  }
}

// If `combine` is associative, every summary is a fresh fold of its branch's values.
pub proof fn Tree.summary_is_fresh_fold(self, id: Id) {
  require @is_associative()
  claim identical(@summary(id), @fresh_fold(id))

  @hierarchy.summary_is_fresh_fold(@outline, id)
}

// If `combine` adds up an amount, every summary has its exact sum over the whole branch.
pub proof fn Tree.summary_is_fresh_sum(self, id: Id, amount: fn(Summary) -> Int) {
  require @adds_up(amount), @has(id)
  claim @summary(id) is some(summary) and amount(summary) == @fresh_sum(id, amount)

  @hierarchy.summary_is_fresh_sum(@outline, id, amount)
}

// Wherever its places are, a stretch is one unbroken run of the branch's counted nodes.
pub proof fn Tree.stretch_is_in_branch(self, top: Id, from: Place<Id>, to: Place<Id>) {
  require @outline.read_refusal(top, from, to) is none

  spec all = @outline.counted(top)
  spec a = @outline.ahead_of(top, from).size
  spec b = @outline.ahead_of(top, to).size
  claim max(a, b) <= all.size and identical(@stretch(top, from, to), all[min(a, b)..max(a, b)])

  // What's ahead of each place is a start of the branch, so the stretch is what one adds to the
  // other.
  @place_is_in_branch(top, from)
  @place_is_in_branch(top, to)
}

// The stretch that's a whole branch comes to that branch's summary.
pub proof fn Tree.whole_total_is_summary(self, top: Id) {
  require @is_associative()
  claim if @total(top, :before(top), :after(top)) returns total { identical(total, @summary(top)) }

  @total_is_fresh_fold(top, :before(top), :after(top))
  if @hierarchy.nodes.find(top) is some(node) {
    @node_is_readable(node)
    row = @hierarchy.nodes.at(node).row
    @run_is_total(node, row.whole_run(), 0, row.lineup().size)
    @summary_is_joined(node)
    plain.total_is_fold(@summary(top), @outline.counted(top), @hierarchy.combiner)
  }
}

// If `combine` is associative, a total is a fresh fold of its counted values, in outline order.
pub proof fn Tree.total_is_fresh_fold(self, top: Id, from: Place<Id>, to: Place<Id>) {
  require @is_associative()
  claim if @total(top, from, to) returns total {
    identical(total, @fold_of(@stretch(top, from, to)))
  }

  if @total(top, from, to) returns total {
    plain.total_is_fold(total, @stretch(top, from, to), @hierarchy.combiner)
  }
}

// If `combine` adds up an amount, a total has its exact sum.
pub proof fn Tree.total_is_fresh_sum(
  self,
  total: Summary?,
  nodes: [Counted<Id, Summary>],
  amount: fn(Summary) -> Int,
) {
  require @adds_up(amount), @is_total(total, nodes)
  claim (if total is some(summary) { amount(summary) } else { 0 })
    == nodes.sum(node => amount(node.value))

  plain.total_is_sum(total, nodes, @hierarchy.combiner, amount)
}

// A search gives what a node-by-node walk would, if `combine` is associative and the test keeps its
// promise.
pub proof fn Tree.search_is_walk(
  self,
  top: Id,
  from: Place<Id>,
  direction: Direction,
  passes: fn(Summary) -> Bool,
) {
  spec nodes = @beyond(top, from, direction)

  require @is_associative(), @keeps_promise(nodes, direction, passes)

  claim if @search(top, from, direction, passes) returns found {
    identical(found, @walk(nodes, direction, passes))
  }

  if @search(top, from, direction, passes) returns found {
    plain.crossing_is_walk(found, nodes, direction, passes, @hierarchy.combiner)
  }
}

// Whether the combining function is associative.
pub spec fn Tree.is_associative(self) -> Bool { @hierarchy.combiner.is_associative() }

// Whether the combining function adds up this amount unless it panics.
pub spec fn Tree.adds_up(self, amount: fn(Summary) -> Int) -> Bool {
  @hierarchy.combiner.adds(amount)
}

pub spec fn Tree.fresh_fold(self, id: Id) -> Summary? {
  @outline.fresh_fold(id, @hierarchy.combiner)
}

pub spec fn Tree.fresh_sum(self, id: Id, amount: fn(Summary) -> Int) -> Int {
  @outline.fresh_sum(id, amount)
}

// The counted nodes between two places, in outline order.
pub spec fn Tree.stretch(self, top: Id, from: Place<Id>, to: Place<Id>) -> [Counted<Id, Summary>] {
  @outline.stretch(top, from, to)
}

// The counted nodes from a place to one end of the branch, in outline order.
pub spec fn Tree.beyond(
  self,
  top: Id,
  from: Place<Id>,
  direction: Direction,
) -> [Counted<Id, Summary>] {
  if direction == :forward {
    @stretch(top, from, :after(top))
  } else {
    @stretch(top, from, :before(top))
  }
}

pub spec fn Tree.is_total(self, total: Summary?, nodes: [Counted<Id, Summary>]) -> Bool {
  plain.is_total(total, nodes, @hierarchy.combiner)
}

pub spec fn Tree.fold_of(self, nodes: [Counted<Id, Summary>]) -> Summary? {
  plain.fold_of(nodes, @hierarchy.combiner)
}

pub spec fn Tree.is_crossing(
  self,
  found: Found<Id, Summary>?,
  nodes: [Counted<Id, Summary>],
  direction: Direction,
  passes: fn(Summary) -> Bool,
) -> Bool {
  plain.is_crossing(found, nodes, direction, passes, @hierarchy.combiner)
}

pub spec fn Tree.keeps_promise(
  self,
  nodes: [Counted<Id, Summary>],
  direction: Direction,
  passes: fn(Summary) -> Bool,
) -> Bool {
  plain.keeps_promise(nodes, direction, passes, @hierarchy.combiner)
}

pub spec fn Tree.walk(
  self,
  nodes: [Counted<Id, Summary>],
  direction: Direction,
  passes: fn(Summary) -> Bool,
) -> Found<Id, Summary>? {
  plain.walk(nodes, 0, direction, passes, @hierarchy.combiner)
}

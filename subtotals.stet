// Keeps a summary of every branch of a changing hierarchy, such as the sizes of folders, and
// reports which summaries a batch of edits really changed.
//
// This file has the calls, each with the claims that are proved of it. The other proved promises,
// such as that every summary is a fresh fold, are together in src/promises.stet.

pub module

part src/promises, src/terms, src/stretch, src/proofs/stretch

import ./src/batch
import ./src/branch
import ./src/hierarchy { Handle, Hierarchy, Node }
import ./src/outline as plain { Outline, is_passing, named_by, totals_join }
import ./src/rehearsal { rehearse }
import ./src/row { Run, Slot }

pub type Branch<Id, Summary> = branch.Branch<Id, Summary>
pub type Place<Id> = batch.Place<Id>
pub type Edit<Id, Summary> = batch.Edit<Id, Summary>
pub type Change<Id, Summary> = batch.Change<Id, Summary>
pub type Refusal<Id> = batch.Refusal<Id>
pub type Reason = batch.Reason
pub type Direction = batch.Direction
pub type Found<Id, Summary> = batch.Found<Id, Summary>
pub type ReadRefusal<Id> = batch.ReadRefusal<Id>
pub type ReadReason = batch.ReadReason

// A tree whose nodes each have an id that the caller chose, a value and a summary. The summary is
// the node's value, combined with the summaries of its children from first to last, apart from
// those that have opted out.
pub type Tree<Id: Key + Copy + Owned, Summary: Equal + Copy + Owned> {
  pub readonly root: Id,
  hierarchy: Hierarchy<Id, Summary>,
  // What the tree should be, after the batches that it has accepted.
  outline: ProofOnly<Outline<Id, Summary>>,
}
  // The tree has just its outline's nodes, with the same values, opt-outs, parents and children.
  claim @hierarchy.matches(@outline)
  // Every node leads up to the root.
  claim @outline.is_rooted() and @outline.root == @root
  // No summary is left waiting to be recomputed.
  claim @hierarchy.is_settled()
  claim every method { identical(@hierarchy.combiner, old @hierarchy.combiner) }

// Makes a tree that has only a root. `combine(left, right)` joins two neighboring summaries. It has
// to be associative, but needs no identity or inverse, and its order may matter.
pub fn Tree.new(
  take root: Id,
  take value: Summary,
  take combine: fn(Summary, Summary) -> Summary,
) -> Tree<Id, Summary> {
  claim identical(result.hierarchy.combiner.combine, old combine)
  claim identical(result.outline, Outline<Id, Summary>.new(old root, old value))

  outline: ProofOnly<Outline<Id, Summary>> = proof_only(Outline<Id, Summary>.new(root, value))
  prove outline.is_rooted()
  Tree { root, hierarchy: Hierarchy.new(root, value, combine), outline }
}

// Makes a tree from nested branches, as `new` and a batch of inserts would. It's refused if two
// nodes have the same id.
pub fn Tree.of(
  top: Branch<Id, Summary>,
  take combine: fn(Summary, Summary) -> Summary,
) -> Tree<Id, Summary> fails Refusal<Id> {
  claim if succeeds { identical(result.hierarchy.combiner.combine, old combine) }

  var tree = Tree<Id, Summary>.new(top.id, top.value, combine)
  _ = tree.apply(branch.edits_to_fill(top))
  tree
}

// Makes the edits in order, and returns a Change for each node whose summary then differs from what
// it was before the batch. Removed nodes come first, and each of the rest comes before its
// ancestors. If any edit is refused, none is made.
pub fn Tree.apply(edit self, edits: [Edit<Id, Summary>]) -> List<Change<Id, Summary>>
    fails Refusal<Id> {
  // A batch is only refused for the first edit that can't be made, and with the right reason.
  claim if fails refusal { (old @outline).refuses(edits, refusal) }

  // It's only accepted if each edit can be made, and then each does just what it says.
  claim if succeeds {
    (old @outline).accepts(edits) and identical(@outline, (old @outline).after_all(edits))
  }

  // A batch that's refused changes nothing.
  claim if fails { identical(self, old self) }

  // No report has the same summary on both sides.
  claim if succeeds {
    every change in result { batch.is_changed(change.before, change.after) }
  }

  // Each report has the node's summaries from before and after the batch.
  claim if succeeds {
    every change in result {
      identical(change.before, (old self).summary(change.id))
        and identical(change.after, @summary(change.id))
    }
  }

  // No change goes unreported, and no node is reported twice.
  claim if succeeds {
    every id: Id {
      batch.is_unchanged((old self).summary(id), @summary(id))
        or any change in result { change.id == id }
    }
  }

  claim if succeeds {
    every j in 0..result.size {
      every i in 0..j { result[i].id != result[j].id }
    }
  }

  // Moves that leave their nodes where they are report nothing, and change no summary at all.
  claim if succeeds and (old @outline).are_idle_moves(edits) {
    result.is_empty() and identical(@hierarchy.nodes, old @hierarchy.nodes)
  }

  rehearse(@hierarchy, @outline, edits)
  for at, step in edits {
    invariant @hierarchy.matches(@outline.after_all(edits[..at]))
    invariant @hierarchy.is_tracked() and identical(@hierarchy.combiner, old @hierarchy.combiner)
    invariant every id: Id {
      identical(@hierarchy.last_reported(id), (old @hierarchy).summary_of(id))
    }

    invariant if @outline.are_idle_moves(edits) { identical(@hierarchy, old @hierarchy) }

    proof {
      @outline.is_rooted_throughout(edits, at)
      @outline.takes_one_more(edits, at)
    }

    @hierarchy.perform(step)
  }

  @outline = proof_only(@outline.after_all(edits))
  spec edited = @hierarchy
  changes = @hierarchy.settle()
  proof @hierarchy.same_shape_matches(edited, @outline)
  changes
}

// The number of nodes, including the root.
pub fn Tree.size(self) -> Size { @hierarchy.nodes.by_id.size() }

pub fn Tree.has(self, id: read Id) -> Bool { @node(id) is not none }

// The summary of a node's branch. Like the methods below, it returns none for an unknown id.
pub fn Tree.summary(self, id: read Id) -> read Summary? { try (try @node(id)).summary }

// The node's own value, without its children.
pub fn Tree.value(self, id: read Id) -> read Summary? { (try @node(id)).value }

pub fn Tree.is_opted_out(self, id: read Id) -> Bool? { @node(id)?.is_opted_out }

// The root has none.
pub fn Tree.parent(self, id: read Id) -> read Id? {
  @hierarchy.nodes.name_of(try (try @node(id)).parent())
}

// The ids of a node's children, in sibling order.
pub fn Tree.children(self, id: read Id) -> List<Id>? {
  (try @node(id)).row.children().map(child => copy @hierarchy.nodes.name_of(child))
}

// The number of a node's children, including those that have opted out.
pub fn Tree.child_count(self, id: read Id) -> Size? {
  claim if result is some(count) {
    @outline.has(id) and count == @outline.children(id).size
  } else {
    not @outline.has(id)
  }

  (try @node(id)).row.size()
}

// A node's position in its parent's `children`, from 0. The root has none.
pub fn Tree.position(self, id: read Id) -> Size? {
  claim result == @outline.position(id) by {
    @hierarchy.node_matches(@outline, id)
    if @hierarchy.nodes.find(id) is some(handle) and @hierarchy.parent_of(handle) is not none {
      @hierarchy.position_matches(@outline, id, handle)
    }
  }

  @hierarchy.position(try @hierarchy.nodes.find(id))
}

// At most `limit` of a node's children, from the position `start` on. A page that reaches past the
// last child is short or empty.
pub fn Tree.page(self, id: read Id, start: Int, limit: Int) -> List<Id>? {
  require start >= 0, limit >= 0

  spec all = @outline.children(id)
  claim if result is some(ids) {
    @outline.has(id) and ids == all[min(start, all.size)..min(start + limit, all.size)]
  } else {
    not @outline.has(id)
  }

  proof {
    @hierarchy.node_matches(@outline, id)
    @hierarchy.has_one_id_each()
  }

  row = (try @node(id)).row
  first = min(start, row.size())
  end = first + min(limit, row.size() - first)
  row.children_in(first, end).map(child => copy @hierarchy.nodes.name_of(child))
}

// Combines the own values of the counted nodes between two places in `top`'s branch, or returns
// none if there aren't any. They're combined in outline order, whichever place is given first. A
// node counts unless it's in an opted-out branch beneath the top.
pub fn Tree.total(self, top: read Id, from: Place<Id>, to: Place<Id>) -> Summary?
    fails ReadRefusal<Id> {
  // It's refused just when an id is unknown or outside the branch, and names the first such id.
  claim if fails refusal { @outline.read_refusal(top, from, to) == refusal }
  claim if succeeds { @outline.read_refusal(top, from, to) is none }

  // Each counted value in the stretch is combined once, in order, and no other is.
  claim if succeeds { @is_total(result, @stretch(top, from, to)) }

  @total_of_all(@pieces(top, from, to))
}

// Goes from a place through the counted nodes of `top`'s branch, and finds the first at which the
// running total, with that node's own value, passes the test. It returns none if the branch ends
// first. Totals are combined in outline order in both directions.
//
// Once the test passes, it has to pass for every longer run. Otherwise the search may miss a node,
// as it may if `combine` isn't associative. So count heights in whole units, and not in floats.
pub fn Tree.search(
  self,
  top: read Id,
  from: Place<Id>,
  direction: Direction,
  passes: fn(Summary) -> Bool,
) -> Found<Id, Summary>? fails ReadRefusal<Id> {
  claim if fails refusal { @outline.read_refusal(top, from, from) == refusal }
  claim if succeeds { @outline.read_refusal(top, from, from) is none }

  // The test passes with the node that's found, and not with just those that were passed over.
  claim if succeeds {
    @is_crossing(result, @beyond(top, from, direction), direction, passes)
  }

  end: Place<Id> = if direction == :forward { :after(top) } else { :before(top) }
  @first_to_pass(@pieces(top, from, end), direction, passes)
}

fn Tree.node(self, id: read Id) -> read Node<Summary>? {
  from self

  @hierarchy.nodes.at(try @hierarchy.nodes.find(id))
}

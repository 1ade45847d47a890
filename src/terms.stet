// The terms that a tree's claims and promises are written in. Only proofs use them. Each hands the
// tree's private outline or combining function to a definition in outline.stet, order.stet or
// combiner.stet, so that a program that imports the package can use it in its own claims.

part of subtotals

// A node that counts toward a total, with its own value.
pub type Counted<Id, Summary> = plain.Counted<Id, Summary>

// Whether the combining function is associative.
pub spec fn Tree.is_associative(self) -> Bool { @hierarchy.combiner.is_associative() }

// Whether the combining function adds up this amount unless it panics.
pub spec fn Tree.adds_up(self, amount: fn(Summary) -> Int) -> Bool {
  @hierarchy.combiner.adds(amount)
}

// A branch's counted values, folded afresh in sibling order.
pub spec fn Tree.fresh_fold(self, id: Id) -> Summary? {
  @outline.fresh_fold(id, @hierarchy.combiner)
}

// The exact sum of an amount over a branch's counted values.
pub spec fn Tree.fresh_sum(self, id: Id, amount: fn(Summary) -> Int) -> Int {
  @outline.fresh_sum(id, amount)
}

// The counted nodes between two places, in outline order.
pub spec fn Tree.stretch(self, top: Id, from: Place<Id>, to: Place<Id>) -> [Counted<Id, Summary>] {
  @outline.stretch(top, from, to)
}

// The counted nodes from a place to one end of the branch, in outline order.
pub spec fn Tree.beyond(
  self,
  top: Id,
  from: Place<Id>,
  direction: Direction,
) -> [Counted<Id, Summary>] {
  if direction == :forward {
    @stretch(top, from, :after(top))
  } else {
    @stretch(top, from, :before(top))
  }
}

// Whether combining these nodes' values in order, in some grouping, returns this total.
pub spec fn Tree.is_total(self, total: Summary?, nodes: [Counted<Id, Summary>]) -> Bool {
  plain.is_total(total, nodes, @hierarchy.combiner)
}

// The nodes' values, combined one by one from first to last.
pub spec fn Tree.fold_of(self, nodes: [Counted<Id, Summary>]) -> Summary? {
  plain.fold_of(nodes, @hierarchy.combiner)
}

// Whether a search stopped where its running total goes from failing the test to passing it.
pub spec fn Tree.is_crossing(
  self,
  found: Found<Id, Summary>?,
  nodes: [Counted<Id, Summary>],
  direction: Direction,
  passes: fn(Summary) -> Bool,
) -> Bool {
  plain.is_crossing(found, nodes, direction, passes, @hierarchy.combiner)
}

// Whether the test, once it passes, passes for every longer run.
pub spec fn Tree.keeps_promise(
  self,
  nodes: [Counted<Id, Summary>],
  direction: Direction,
  passes: fn(Summary) -> Bool,
) -> Bool {
  plain.keeps_promise(nodes, direction, passes, @hierarchy.combiner)
}

// What a node-by-node walk finds.
pub spec fn Tree.walk(
  self,
  nodes: [Counted<Id, Summary>],
  direction: Direction,
  passes: fn(Summary) -> Bool,
) -> Found<Id, Summary>? {
  plain.walk(nodes, 0, direction, passes, @hierarchy.combiner)
}

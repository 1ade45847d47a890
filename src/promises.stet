// What's proved of every tree, beyond what each call in subtotals.stet claims of itself. A program
// can cite these in its own proofs, as proved.stet does. They're written in the terms that
// terms.stet defines.

part of subtotals

// The methods that read a tree show just what's in its outline.
pub proof fn Tree.reads_as_outline(self, id: Id) {
  claim @has(id) == @outline.has(id)
  claim if @outline.get(id) is some(item) {
    identical(@value(id), some(item.value)) and @is_opted_out(id) == item.is_opted_out
  } else {
    @value(id) is none and @is_opted_out(id) is none and @summary(id) is none
  }

  claim if @parent(id) returns parent { parent == @outline.parent(id) }
  claim if @children(id) returns children {
    if children is some(ids) {
      @outline.has(id) and ids == @outline.children(id)
    } else {
      not @outline.has(id)
    }
  }

  @hierarchy.node_matches(@outline, id)
  @hierarchy.has_one_id_each()
  if @hierarchy.nodes.find(id) is some(handle)
      and @hierarchy.nodes.at(handle).row.children() returns handles
      and @children(id) returns some(ids) {
    prove every at, child in ids { @hierarchy.nodes.find(child) == handles[at] }
    prove ids.size == @outline.children(id).size
    prove every at, child in @outline.children(id) { @hierarchy.nodes.find(child) == handles[at] }
  }
}

// Every node leads up to the root, none is beneath itself, and each is listed by its parent alone.
pub proof fn Tree.is_one_tree(self, id: Id) {
  require @has(id)
  claim @outline.is_within(id, @root) and @outline.lists_its_children(id)
  claim if @parent(id) returns some(parent) { not @outline.is_within(parent, id) }

  @reads_as_outline(id)
  @hierarchy.children_are_listed(@outline, id)
  if @outline.parent(id) is some(parent) { @outline.has_no_cycle(id, parent) }
}

// If `combine` is associative, every summary is a fresh fold of its branch's values.
pub proof fn Tree.summary_is_fresh_fold(self, id: Id) {
  require @is_associative()
  claim identical(@summary(id), @fresh_fold(id))

  @hierarchy.summary_is_fresh_fold(@outline, id)
}

// If `combine` adds up an amount, every summary has its exact sum over the whole branch.
pub proof fn Tree.summary_is_fresh_sum(self, id: Id, amount: fn(Summary) -> Int) {
  require @adds_up(amount), @has(id)
  claim @summary(id) is some(summary) and amount(summary) == @fresh_sum(id, amount)

  @hierarchy.summary_is_fresh_sum(@outline, id, amount)
}

// After a swap, each of the two nodes is just where the other was, and no other node has moved.
pub proof fn Tree.swap_trades_places(self, was: Tree<Id, Summary>, a: Id, b: Id, id: Id) {
  spec other = if id == a { b } else if id == b { a } else { id }

  require was.outline.objection(:swap(a, b)) is none
  require identical(@outline, was.outline.after(:swap(a, b)))

  claim @outline.parent(id) == was.outline.parent(other)
  claim @outline.position(id) == was.outline.position(other)
  claim identical(@value(id), was.value(id)) and @is_opted_out(id) == was.is_opted_out(id)

  was.lists_all_children()
  was.outline.swap_trades_places(a, b, id)
  @reads_as_outline(id)
  was.reads_as_outline(id)
}

// A swap that can be made can be made again, and that leaves every node as it was.
pub proof fn Tree.swap_undoes_itself(self, a: Id, b: Id, id: Id) {
  spec once = @outline.after(:swap(a, b))

  require @outline.objection(:swap(a, b)) is none

  claim once.objection(:swap(a, b)) is none
  claim identical(once.after(:swap(a, b)).get(id), @outline.get(id))

  @lists_all_children()
  @outline.swap_undoes_itself(a, b, id)
}

// Wherever its places are, a stretch is one unbroken run of the branch's counted nodes.
pub proof fn Tree.stretch_is_in_branch(self, top: Id, from: Place<Id>, to: Place<Id>) {
  require @outline.read_refusal(top, from, to) is none

  spec all = @outline.counted(top)
  spec a = @outline.ahead_of(top, from).size
  spec b = @outline.ahead_of(top, to).size
  claim max(a, b) <= all.size and identical(@stretch(top, from, to), all[min(a, b)..max(a, b)])

  // What's ahead of each place is a start of the branch, so the stretch is what one adds to the
  // other.
  @place_is_in_branch(top, from)
  @place_is_in_branch(top, to)
}

// The stretch that's a whole branch comes to that branch's summary.
pub proof fn Tree.whole_total_is_summary(self, top: Id) {
  require @is_associative()
  claim if @total(top, :before(top), :after(top)) returns total { identical(total, @summary(top)) }

  @total_is_fresh_fold(top, :before(top), :after(top))
  if @hierarchy.nodes.find(top) is some(node) {
    @node_is_readable(node)
    row = @hierarchy.nodes.at(node).row
    @run_is_total(node, row.whole_run(), 0, row.lineup().size)
    @summary_is_joined(node)
    plain.total_is_fold(@summary(top), @outline.counted(top), @hierarchy.combiner)
  }
}

// If `combine` is associative, a total is a fresh fold of its counted values, in outline order.
pub proof fn Tree.total_is_fresh_fold(self, top: Id, from: Place<Id>, to: Place<Id>) {
  require @is_associative()
  claim if @total(top, from, to) returns total {
    identical(total, @fold_of(@stretch(top, from, to)))
  }

  if @total(top, from, to) returns total {
    plain.total_is_fold(total, @stretch(top, from, to), @hierarchy.combiner)
  }
}

// If `combine` adds up an amount, a total has its exact sum.
pub proof fn Tree.total_is_fresh_sum(
  self,
  total: Summary?,
  nodes: [Counted<Id, Summary>],
  amount: fn(Summary) -> Int,
) {
  require @adds_up(amount), @is_total(total, nodes)
  claim (if total is some(summary) { amount(summary) } else { 0 })
    == nodes.sum(node => amount(node.value))

  plain.total_is_sum(total, nodes, @hierarchy.combiner, amount)
}

// A search gives what a node-by-node walk would, if `combine` is associative and the test keeps its
// promise.
pub proof fn Tree.search_is_walk(
  self,
  top: Id,
  from: Place<Id>,
  direction: Direction,
  passes: fn(Summary) -> Bool,
) {
  spec nodes = @beyond(top, from, direction)

  require @is_associative(), @keeps_promise(nodes, direction, passes)

  claim if @search(top, from, direction, passes) returns found {
    identical(found, @walk(nodes, direction, passes))
  }

  if @search(top, from, direction, passes) returns found {
    plain.crossing_is_walk(found, nodes, direction, passes, @hierarchy.combiner)
  }
}

// A lemma that the proofs about swaps and stretches share.
proof fn Tree.lists_all_children(self) {
  claim @outline.lists_all_children()

  prove every id: Id { @outline.lists_its_children(id) } by {
    @hierarchy.children_are_listed(@outline, id)
  }
}

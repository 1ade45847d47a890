// The terms that a hierarchy's claims are written in, and the lemmas that follow from them.

part of hierarchy

spec fn Hierarchy.has_same_reports(self, other: Hierarchy<Id, Summary>) -> Bool {
  every id: Id { identical(@last_reported(id), other.last_reported(id)) }
}

pub spec fn Hierarchy.summary_of(self, id: Id) -> Summary? {
  (try @nodes.get(try @nodes.find(id))).summary
}

// An id's summary from before the batch that's under way.
pub spec fn Hierarchy.last_reported(self, id: Id) -> Summary? {
  if @removed.get(id) is some(summary) { summary } else { @summary_of(id) }
}

spec fn Hierarchy.is_stale(self, handle: Handle<Summary>) -> Bool {
  @nodes.get(handle) is some(node) and node.is_stale
}

// Whether each node that isn't stale is just as it was, apart from its seat.
spec fn Hierarchy.keeps_fresh_nodes(self, was: Hierarchy<Id, Summary>) -> Bool {
  every handle: Handle<Summary> {
    if @nodes.get(handle) is some(node) and not node.is_stale {
      was.nodes.get(handle) is some(earlier)
        and identical(node, Node { ..earlier, seat: node.seat })
    }
  }
}

pub spec fn Hierarchy.is_tracked(self) -> Bool {
  every handle: Handle<Summary> {
    if @is_stale(handle) { @touched.has(handle) }
  }
}

pub spec fn Hierarchy.is_settled(self) -> Bool {
  @removed.is_empty() and every handle: Handle<Summary> { not @is_stale(handle) }
}

pub proof fn Hierarchy.summary_is_fresh_fold(self, outline: Outline<Id, Summary>, id: Id) {
  require @is_settled(), @combiner.is_associative()
  require @matches(outline), outline.is_rooted()
  decreases outline.branch_size(id)
  claim identical(@summary_of(id), outline.fresh_fold(id, @combiner))

  prove every child in outline.children(id) {
    if outline.counts_toward(child, id) {
      identical(@summary_of(child), outline.fresh_fold(child, @combiner))
    }
  } by {
    @summary_is_fresh_fold(outline, child)
  }

  if @nodes.find(id) is some(handle) and @nodes.get(handle) is some(node) {
    shares = @shares_under(outline, id)
    @row_has_shares(outline, id, node)
    node.row.total_is_fold(@combiner, shares)
    @combiner.fold_apart(node.value, shares)
    outline.folds_its_shares(id, @combiner, shares)
  }
}

// What each of a node's children adds to its summary.
spec fn Hierarchy.shares_under(self, outline: Outline<Id, Summary>, id: Id) -> [Summary?] {
  outline.children(id)
    .map(child => if outline.counts_toward(child, id) { @summary_of(child) } else { none })
}

proof fn Hierarchy.row_has_shares(
  self,
  outline: Outline<Id, Summary>,
  id: Id,
  node: Node<Summary>,
) {
  require @is_settled(), @matches(outline), outline.is_rooted()
  require @nodes.find(id) is some(handle) and identical(@nodes.get(handle), some(node))
  claim node.row.is_refreshed()
  claim identical(@shares_under(outline, id), node.row.order().map(slot => node.row.share_in(slot)))

  @node_matches(outline, id)
  @children_match(outline, id)
  children = outline.children(id)
  prove every at, slot in node.row.order() {
    identical(@shares_under(outline, id)[at], node.row.share_in(slot))
  } by {
    @node_matches(outline, children[at])
  }
}

pub spec fn Hierarchy.parent_of(self, handle: Handle<Summary>) -> Handle<Summary>? {
  (try (try @nodes.get(handle)).seat).parent
}

spec fn Hierarchy.has_parents_first(self, handles: [Handle<Summary>]) -> Bool {
  every at, handle in handles {
    if @parent_of(handle) is some(parent) { handles[..at].has(parent) }
  }
}

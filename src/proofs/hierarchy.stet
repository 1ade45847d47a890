// The terms that a hierarchy's claims are written in, and the lemmas that follow from them.

part of hierarchy

spec fn Hierarchy.has_same_reports(self, other: Hierarchy<Id, Summary>) -> Bool {
  every id: Id { identical(@last_reported(id), other.last_reported(id)) }
}

pub spec fn Hierarchy.summary_of(self, id: Id) -> Summary? {
  (try @nodes.get(try @nodes.find(id))).summary
}

// An id's summary from before the batch that's under way.
pub spec fn Hierarchy.last_reported(self, id: Id) -> Summary? {
  if @removed.get(id) is some(summary) { summary } else { @summary_of(id) }
}

spec fn Hierarchy.is_stale(self, handle: Handle<Summary>) -> Bool {
  @nodes.get(handle) is some(node) and node.is_stale
}

pub spec fn Hierarchy.is_tracked(self) -> Bool {
  every handle: Handle<Summary> {
    if @is_stale(handle) { @touched.has(handle) }
  }
}

pub spec fn Hierarchy.is_settled(self) -> Bool {
  @removed.is_empty() and every handle: Handle<Summary> { not @is_stale(handle) }
}

pub spec fn Hierarchy.share_of(self, handle: Handle<Summary>) -> Summary? {
  node = try @nodes.get(handle)
  if node.is_opted_out { none } else { node.summary }
}

pub proof fn Hierarchy.summary_is_fold(self, handle: Handle<Summary>, children: [Handle<Summary>]) {
  require @is_settled(), @combiner.is_associative(), @combiner.has_exact_equality()
  require @nodes.has(handle), @nodes.at(handle).row.lists(children)

  spec node = @nodes.at(handle)
  spec shares = children.map(child => @share_of(child))
  claim identical(node.summary, @combiner.fold(node.value, shares))
  claim every child in children { @nodes.has(child) }

  node.row.total_is_fold(@combiner, shares)
  @combiner.fold_apart(node.value, shares)
}

pub spec fn Hierarchy.parent_of(self, handle: Handle<Summary>) -> Handle<Summary>? {
  (try (try @nodes.get(handle)).seat).parent
}

spec fn Hierarchy.has_parents_first(self, handles: [Handle<Summary>]) -> Bool {
  every at, handle in handles {
    if @parent_of(handle) is some(parent) { handles[..at].has(parent) }
  }
}

// Why summaries that are added up are exact sums. Adding Ints isn't associative, since one grouping
// may overflow where another doesn't. But every total that's kept came from a call that returned.

part of hierarchy

pub proof fn Hierarchy.summary_is_fresh_sum(
  self,
  outline: Outline<Id, Summary>,
  id: Id,
  amount: fn(Summary) -> Int,
) {
  require @is_settled(), @combiner.adds(amount)
  require @matches(outline), outline.is_rooted(), outline.has(id)
  decreases outline.branch_size(id)
  claim @summary_of(id) is some(summary) and amount(summary) == outline.fresh_sum(id, amount)

  prove every child in outline.children(id) {
    if outline.counts_toward(child, id) {
      amount_in(@summary_of(child), amount) == outline.fresh_sum(child, amount)
    }
  } by {
    @summary_is_fresh_sum(outline, child, amount)
  }

  if @nodes.find(id) is some(handle) and @nodes.get(handle) is some(node) {
    shares = @shares_under(outline, id)
    @row_has_shares(outline, id, node)
    node.row.total_is_sum(@combiner, shares, amount)
    outline.sums_its_shares(id, shares, amount)
  }
}

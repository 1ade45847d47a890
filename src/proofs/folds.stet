// Why a branch's fresh fold or sum can be made from what each of its children contributes.

part of outline

pub proof fn Outline.folds_its_shares(
  self,
  id: Id,
  combiner: Combiner<Summary>,
  shares: [Summary?],
) {
  require @is_rooted(), shares.size <= @children(id).size
  require every at, share in shares {
    child = @children(id)[at]
    identical(share, if @counts_toward(child, id) { @fresh_fold(child, combiner) } else { none })
  }

  claim if @get(id) is some(item) {
    identical(@fold_first(shares.size, id, combiner), combiner.fold(item.value, shares))
  }

  if not shares.is_empty() { @folds_its_shares(id, combiner, shares[..shares.size - 1]) }
}

pub proof fn Outline.sums_its_shares(self, id: Id, shares: [Summary?], amount: fn(Summary) -> Int) {
  require @is_rooted(), shares.size <= @children(id).size
  require every at, share in shares {
    child = @children(id)[at]
    amount_in(share, amount)
      == if @counts_toward(child, id) { @fresh_sum(child, amount) } else { 0 }
  }

  claim if @get(id) is some(item) {
    @sum_first(shares.size, id, amount)
      == amount(item.value) + shares.sum(share => amount_in(share, amount))
  }

  if not shares.is_empty() { @sums_its_shares(id, shares[..shares.size - 1], amount) }
}

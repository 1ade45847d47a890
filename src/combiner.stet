// The caller's way of combining summaries, and what it means to fold a list with it.

pub data Combiner<Summary: Copy + Owned> { combine: fn(Summary, Summary) -> Summary }

// Combines two neighbors, either of which may be missing, so that `combine` needs no identity.
pub fn Combiner.join(self, left: read Summary?, right: read Summary?) -> Summary? {
  claim identical(result, @joined(left, right)) and @can_join(left, right)

  first = left else return right
  second = right else return first
  @call(first, second)
}

// A proof can ask whether a named function returns, but can't ask that of a stored one.
fn Combiner.call(self, left: Summary, right: Summary) -> Summary? { @combine(left, right) }

// What `join` returns, or none if `combine` would panic, as it may on an overflow.
pub spec fn Combiner.joined(self, left: Summary?, right: Summary?) -> Summary? {
  first = left else return right
  second = right else return first
  if @call(first, second) returns _ { @call(first, second) } else { none }
}

// Whether `join` returns.
pub spec fn Combiner.can_join(self, left: Summary?, right: Summary?) -> Bool {
  left is none or right is none or @joined(left, right) is not none
}

// Combines `start` with each of the parts in turn, from first to last.
pub spec fn Combiner.fold(self, start: Summary?, parts: [Summary?]) -> Summary? {
  if parts.is_empty() { return start }
  @joined(@fold(start, parts[..parts.size - 1]), parts[parts.size - 1])
}

pub spec fn Combiner.is_associative(self) -> Bool {
  opaque
  every a: Summary? {
    every b: Summary? {
      every c: Summary? {
        identical(@joined(@joined(a, b), c), @joined(a, @joined(b, c)))
      }
    }
  }
}

// Whether `combine` adds up some amount, such as a size, whenever it doesn't panic.
pub spec fn Combiner.adds(self, amount: fn(Summary) -> Int) -> Bool {
  every left: Summary {
    every right: Summary {
      if @joined(left, right) is some(both) { amount(both) == amount(left) + amount(right) }
    }
  }
}

pub spec fn amount_in<Summary: Copy + Owned>(share: Summary?, amount: fn(Summary) -> Int) -> Int {
  if share is some(summary) { amount(summary) } else { 0 }
}

proof fn Combiner.regroup(self, a: Summary?, b: Summary?, c: Summary?) {
  require @is_associative()
  claim identical(@joined(@joined(a, b), c), @joined(a, @joined(b, c)))
}

// A run of parts can be folded by itself, which is why a partial total can be kept and reused.
pub proof fn Combiner.fold_apart(self, start: Summary?, parts: [Summary?]) {
  require @is_associative()
  claim identical(@fold(start, parts), @joined(start, @fold(none, parts)))

  if not parts.is_empty() {
    @fold_apart(start, parts[..parts.size - 1])
    @regroup(start, @fold(none, parts[..parts.size - 1]), parts[parts.size - 1])
  }
}

pub proof fn Combiner.fold_around(self, left: [Summary?], middle: Summary?, right: [Summary?]) {
  require @is_associative()
  claim identical(
    @fold(none, left + [middle] + right),
    @joined(@joined(@fold(none, left), middle), @fold(none, right)),
  )

  @fold_apart(@fold(none, left + [middle]), right)
}

pub proof fn Combiner.fold_in_two(self, left: [Summary?], right: [Summary?]) {
  require @is_associative()
  claim identical(@fold(none, left + right), @joined(@fold(none, left), @fold(none, right)))

  @fold_apart(@fold(none, left), right)
}

pub proof fn Combiner.join_adds(self, left: Summary?, right: Summary?, amount: fn(Summary) -> Int) {
  require @adds(amount), @can_join(left, right)
  claim amount_in(@joined(left, right), amount)
    == amount_in(left, amount) + amount_in(right, amount)
}

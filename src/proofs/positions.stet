// Why the sizes that a refreshed row keeps give each child's position, and which positions a run
// has.

part of row

pub spec fn Row.is_readable(self) -> Bool { @is_ordered() and @is_refreshed() }

spec fn Row.span_of(self, run: Run) -> Span? {
  match run {
    :all(slot) => @layout.span(slot)
    :one(slot) => {
      at = (try @layout.span(slot)).at
      Span { start: at, at, end: at + 1 }
    }
  }
}

pub spec fn Row.has_run(self, run: Run) -> Bool { @span_of(run) is not none }
pub spec fn Row.start_of(self, run: Run) -> Int { @span_of(run)?.start else 0 }
pub spec fn Row.end_of(self, run: Run) -> Int { @span_of(run)?.end else 0 }

// Where some runs end, if they begin at `start`.
pub spec fn Row.reach(self, runs: [Run], start: Int) -> Int {
  if runs.last() is some(last) { @end_of(last) } else { start }
}

// Whether the runs make up the positions `start..end`, in order.
pub spec fn Row.tiles(self, runs: [Run], start: Int, end: Int) -> Bool {
  @reach(runs, start) == end and every at, run in runs {
    @has_run(run)
      and @start_of(run) == @reach(runs[..at], start)
      and start <= @start_of(run) < @end_of(run) <= end
  }
}

// Whether an entry in the row isn't stale, and has the size of its span.
spec fn Row.is_sized(self, slot: Slot) -> Bool {
  if @layout.span(slot) is some(span) {
    is_fresh(@entries, slot) and @entries[slot].size == span.end - span.start
  }
}

proof fn Row.sizes_are_spans(self) {
  require @is_readable()
  claim @is_laid_out()
  claim every slot: Slot { @is_sized(slot) } by { @size_is_span(slot) }
}

proof fn Row.size_is_span(self, slot: Slot) {
  require @is_laid_out(), @is_refreshed()
  decreases if @layout.span(slot) is some(span) {
    @layout.order.size - (span.end - span.start)
  } else {
    0
  }

  claim @is_sized(slot)

  if @layout.span(slot) is some(span) {
    if @up_of(slot) is some(up) { @size_is_span(up) }

    @fresh_size_is_span(slot, span.start, span.end)
  }
}

proof fn Row.fresh_size_is_span(self, link: Slot?, start: Int, end: Int) {
  require @is_laid_out(), is_fresh(@entries, link), @layout.covers(link, start, end), start <= end
  decreases end - start
  claim size_at(@entries, link) == end - start

  if link is some(slot) {
    @fresh_size_is_span(@left_of(slot), start, @position(slot))
    @fresh_size_is_span(@right_of(slot), @position(slot) + 1, end)
  }
}

pub spec fn Row.total_in(self, run: Run) -> Summary? {
  match run {
    :one(slot) => @share_in(slot)
    :all(slot) => total_at(@entries, slot)
  }
}

// What hangs from one side of an entry.
pub spec fn Row.run_under(self, slot: Slot, side: Side) -> Run? {
  :all(try @link_at(:under(slot, side)))
}

pub spec fn Row.whole_run(self) -> Run? { :all(try @top) }

// Whether a run has just the positions `start..end`, or is missing because there are none.
pub spec fn Row.fills(self, run: Run?, start: Int, end: Int) -> Bool {
  if run is some(there) {
    @has_run(there) and @start_of(there) == start and @end_of(there) == end
  } else {
    start == end
  }
}

pub spec fn Row.total_in_any(self, run: Run?) -> Summary? { @total_in(try run) }

pub proof fn Row.run_is_inside(self, run: Run) {
  require @is_readable(), @has_run(run)
  claim 0 <= @start_of(run) < @end_of(run) <= @lineup().size
  claim if run is :one(slot) {
    @end_of(run) == @start_of(run) + 1
      and @child_in(slot) is not none
      and @position(slot) == @start_of(run)
  }

  match run {
    :one(slot) | :all(slot) => prove @fits(slot)
  }
}

// All that hangs from an entry is its left side, its own child and its right side, and so is its
// total.
pub proof fn Row.run_is_joined(self, slot: Slot, combiner: Combiner<Summary>) {
  require @is_readable(), @is_summed_by(combiner), @has_run(:all(slot))

  spec (left, right, at) = (@run_under(slot, :left), @run_under(slot, :right), @position(slot))
  spec start = combiner.joined(@total_in_any(left), @share_in(slot))
  claim @start_of(:all(slot)) <= at < @end_of(:all(slot))
  claim @fills(left, @start_of(:all(slot)), at)
    and @fills(:one(slot), at, at + 1)
    and @fills(right, at + 1, @end_of(:all(slot)))
  claim combiner.can_join(@total_in_any(left), @share_in(slot))
    and combiner.can_join(start, @total_in_any(right))
  claim identical(@total_in(:all(slot)), combiner.joined(start, @total_in_any(right)))

  @sizes_are_spans()
}

// Why the sizes that a refreshed row keeps give each child's position, and which positions a run
// has.

part of row

pub spec fn Row.is_readable(self) -> Bool { @is_ordered() and @is_refreshed() }

spec fn Row.span_of(self, run: Run) -> Span? {
  match run {
    :all(slot) => @layout.span(slot)
    :one(slot) => {
      at = (try @layout.span(slot)).at
      Span { start: at, at, end: at + 1 }
    }
  }
}

pub spec fn Row.has_run(self, run: Run) -> Bool { @span_of(run) is not none }
pub spec fn Row.start_of(self, run: Run) -> Int { @span_of(run)?.start else 0 }
pub spec fn Row.end_of(self, run: Run) -> Int { @span_of(run)?.end else 0 }

// Where some runs end, if they begin at `start`.
pub spec fn Row.reach(self, runs: [Run], start: Int) -> Int {
  if runs.last() is some(last) { @end_of(last) } else { start }
}

// Whether the runs make up the positions `start..end`, in order.
pub spec fn Row.tiles(self, runs: [Run], start: Int, end: Int) -> Bool {
  @reach(runs, start) == end and every at, run in runs {
    @has_run(run)
      and @start_of(run) == @reach(runs[..at], start)
      and start <= @start_of(run) < @end_of(run) <= end
  }
}

// Whether an entry in the row isn't stale, and has the size of its span.
spec fn Row.is_sized(self, slot: Slot) -> Bool {
  if @layout.span(slot) is some(span) {
    is_fresh(@entries, slot) and @entries[slot].size == span.end - span.start
  }
}

proof fn Row.sizes_are_spans(self) {
  require @is_readable()
  claim @is_laid_out()
  claim every slot: Slot { @is_sized(slot) } by { @size_is_span(slot) }
}

proof fn Row.size_is_span(self, slot: Slot) {
  require @is_laid_out(), @is_refreshed()
  decreases if @layout.span(slot) is some(span) {
    @layout.order.size - (span.end - span.start)
  } else {
    0
  }

  claim @is_sized(slot)

  if @layout.span(slot) is some(span) {
    prove @fits(slot)
    if @up_of(slot) is some(up) {
      prove @fits(up)
      @size_is_span(up)
    }

    @run_is_span(slot, span.start, span.end)
  }
}

// A row's sibling order, as a plain list that only proofs keep, and where each entry falls in it.

part of row

// An entry is at position `at`, and all that hangs from it fills `start..end`.
spec data Span { start: Int, at: Int, end: Int }

spec data Layout {
  order: List<Slot> = [],
  // By slot. An entry that isn't linked into the row has none.
  spans: List<Span?> = [],
}

spec fn Layout.span(self, slot: Slot) -> Span? { try @spans.get(slot) }

// Whether what hangs from a link fills exactly `start..end`.
spec fn Layout.covers(self, link: Slot?, start: Int, end: Int) -> Bool {
  if link is some(slot) {
    @span(slot) is some(span) and span.start == start and span.end == end
  } else {
    start == end
  }
}

spec fn Layout.with_span(self, slot: Slot, span: Span?) -> Layout {
  opaque

  claim result.order == @order and result.spans.size == @spans.size
  claim every other: Slot {
    result.span(other) == if other == slot and slot < @spans.size { span } else { @span(other) }
  }

  if slot >= @spans.size { return self }
  Layout { ..self, spans: @spans.with_item_at(slot, span) }
}

spec fn Span.after_insert(self, position: Int) -> Span {
  Span {
    start: if @start > position { @start + 1 } else { @start },
    at: if @at >= position { @at + 1 } else { @at },
    end: if @end >= position { @end + 1 } else { @end },
  }
}

spec fn Span.after_removal(self, position: Int) -> Span {
  Span {
    start: if @start > position { @start - 1 } else { @start },
    at: if @at > position { @at - 1 } else { @at },
    end: if @end > position { @end - 1 } else { @end },
  }
}

spec fn Layout.with_leaf(self, slot: Slot, position: Int) -> Layout {
  opaque

  claim if 0 <= position <= @order.size and slot < @spans.size {
    result.order == @order[..position] + [slot] + @order[position..]
      and result.spans.size == @spans.size
      and result.span(slot) == Span { start: position, at: position, end: position + 1 }
      and every other: Slot {
        other == slot
          or if @span(other) is some(span) {
            result.span(other) == span.after_insert(position)
          } else {
            result.span(other) is none
          }
      }
  }

  if not 0 <= position <= @order.size { return self }
  order = @order[..position] + [slot] + @order[position..]
  spans =
    @spans.map(span => if span is some(was) { some(was.after_insert(position)) } else { none })
  Layout { order, spans }.with_span(slot, Span { start: position, at: position, end: position + 1 })
}

spec fn Layout.without(self, slot: Slot) -> Layout {
  opaque

  claim if @span(slot)?.at is some(position) and 0 <= position < @order.size {
    result.order == @order.without(position)
      and result.spans.size == @spans.size
      and every other: Slot {
        if other != slot and @span(other) is some(span) {
          result.span(other) == span.after_removal(position)
        } else {
          result.span(other) is none
        }
      }
  }

  gone = @span(slot) else return self
  if not 0 <= gone.at < @order.size { return self }
  spans =
    @spans.map(span => if span is some(was) { some(was.after_removal(gone.at)) } else { none })
  Layout { order: @order.without(gone.at), spans }.with_span(slot, none)
}

// The heir takes over a slot's position and its span.
spec fn Layout.with_heir(self, slot: Slot, heir: Slot) -> Layout {
  span = @span(slot) else return self
  if not 0 <= span.at < @order.size { return self }
  Layout {
    ..@with_span(heir, span).with_span(slot, none),
    order: @order.with_item_at(span.at, heir),
  }
}

spec fn Layout.with_only_slots_below(self, end: Slot) -> Layout {
  Layout { ..self, spans: @spans[..min(Int(end), @spans.size)] }
}

// A rotation changes two spans, and no position.
spec fn Layout.rotated(self, lowered: Slot, raised: Slot) -> Layout {
  whole = @span(lowered) else return self
  pivot = @span(raised)?.at else return self
  rest = if pivot < whole.at {
    Span { ..whole, start: pivot + 1 }
  } else {
    Span { ..whole, end: pivot }
  }

  @with_span(raised, Span { ..whole, at: pivot }).with_span(lowered, rest)
}

spec fn Row.left_of(self, slot: Slot) -> Slot? { (try @entries.get(slot)).left }
spec fn Row.right_of(self, slot: Slot) -> Slot? { (try @entries.get(slot)).right }
spec fn Row.up_of(self, slot: Slot) -> Slot? { (try @entries.get(slot)).up }
spec fn Row.is_placed(self, slot: Slot) -> Bool { @layout.span(slot) is not none }

// Whether an entry's left side comes just before it, and its right side just after.
spec fn Row.fits(self, slot: Slot) -> Bool {
  if @layout.span(slot) is some(span) {
    0 <= span.start <= span.at < span.end <= @layout.order.size
      and @layout.order[span.at] == slot
      and @layout.covers(@left_of(slot), span.start, span.at)
      and @layout.covers(@right_of(slot), span.at + 1, span.end)
      and if @up_of(slot) is some(up) { @is_placed(up) } else { @top == slot }
  }
}

// Whether the links put the entries in the layout's order.
spec fn Row.is_laid_out(self) -> Bool {
  @layout.spans.size == @entries.size
    and @layout.covers(@top, 0, @layout.order.size)
    and (every at, slot in @layout.order { @layout.span(slot) is some(span) and span.at == at })
    and every slot: Slot { @fits(slot) }
}

// Whether the row is laid out, and its order has every child.
pub spec fn Row.is_ordered(self) -> Bool {
  opaque
  @is_laid_out() and every slot: Slot { @is_placed(slot) == (@child_in(slot) is not none) }
}

// Whether the row stores just as many entries as it has children.
pub spec fn Row.is_packed(self) -> Bool { @slot_count() == @lineup().size }

// The children in sibling order.
pub spec fn Row.lineup(self) -> [Child?] {
  opaque

  claim result.size == @layout.order.size

  @layout.order.map(slot => @child_in(slot))
}

pub spec fn Row.position(self, slot: Slot) -> Int { @layout.span(slot)?.at else 0 }

pub spec fn Row.slot_at(self, position: Int) -> Slot { @layout.order.get(position) else 0 }

pub spec fn Row.position_of_gap(self, gap: Gap) -> Int {
  match gap {
    :end(:left) => 0
    :end(:right) => @layout.order.size
    :beside(slot, :left) => @position(slot)
    :beside(slot, :right) => @position(slot) + 1
  }
}

// Where a new entry would be, if it were hung from this empty hook.
spec fn Row.position_of_hook(self, hook: Hook) -> Int {
  if hook is :under(slot, side) { @position_of_gap(:beside(slot, side)) } else { 0 }
}

// Whether this row is the earlier one, with the same children in the same order.
spec fn Row.keeps_order(self, earlier: Row<Child, Summary>) -> Bool {
  @is_laid_out()
    and @layout.order == earlier.layout.order
    and every slot: Slot { @is_placed(slot) == earlier.is_placed(slot) }
}

spec fn Row.has_same_links(self, other: Row<Child, Summary>) -> Bool {
  @top == other.top and identical(@layout, other.layout) and every slot: Slot {
    @left_of(slot) == other.left_of(slot)
      and @right_of(slot) == other.right_of(slot)
      and @up_of(slot) == other.up_of(slot)
  }
}

// Whether two entries' spans reach equally far on one side.
spec fn Row.shares_edge(self, slot: Slot, other: Slot, side: Side) -> Bool {
  @layout.span(slot) is some(a)
    and @layout.span(other) is some(b)
    and if side == :left { a.start == b.start } else { a.end == b.end }
}

spec fn Hook.owner(self) -> Slot? {
  if self is :under(slot, _) { slot } else { none }
}

spec fn Row.link_at(self, hook: Hook) -> Slot? {
  match hook {
    :top => @top
    :under(slot, :left) => @left_of(slot)
    :under(slot, :right) => @right_of(slot)
  }
}

spec fn Row.is_in_row(self, hook: Hook) -> Bool {
  if hook is :under(slot, _) { @is_placed(slot) }
}

// Where all that hangs from a hook starts or ends.
spec fn Row.edge_of(self, hook: Hook, side: Side) -> Int {
  :under(slot, below) = hook else return @position_of_gap(:end(side))
  if below != side { return @position_of_hook(hook) }
  span = @layout.span(slot) else return 0
  if side == :left { span.start } else { span.end }
}

// The lineup has each child once, at its slot's position, and nothing else.
pub proof fn Row.lineup_is_exact(self) {
  require @is_ordered()
  claim every slot: Slot {
    if @child_in(slot) is some(child) {
      0 <= @position(slot) < @lineup().size and identical(@lineup()[@position(slot)], some(child))
    }
  }

  claim every at, child in @lineup() {
    child is not none
      and identical(@child_in(@slot_at(at)), child)
      and @position(@slot_at(at)) == at
  }
}

// The slots of all that hangs from a link, in sibling order.
spec fn Row.slots_at(self, link: Slot?) -> [Slot] {
  if link is some(slot)
      and @layout.span(slot) is some(span)
      and 0 <= span.start <= span.end <= @layout.order.size {
    @layout.order[span.start..span.end]
  } else {
    []
  }
}

// The terms that the claims about cuts and pieces are written in, and the lemmas that join them up.

part of subtotals

spec fn Tree.id_of(self, node: Handle<Summary>) -> Id {
  opaque

  claim if @hierarchy.nodes.has(node) { @hierarchy.nodes.find(result) == node }

  if @hierarchy.nodes.has(node) { @hierarchy.nodes.name_of(node) } else { @root }
}

spec fn Tree.parts(self, node: Handle<Summary>, start: Int, end: Int) -> [Counted<Id, Summary>] {
  @outline.parts(@id_of(node), start, end)
}

spec fn Tree.parts_in(self, node: Handle<Summary>) -> Int { @outline.part_count(@id_of(node)) }

// A node is just as the outline has it, and its row can be read by position.
proof fn Tree.node_is_readable(self, node: Handle<Summary>) {
  require @hierarchy.nodes.has(node)

  spec kept = @hierarchy.nodes.at(node)
  spec id = @id_of(node)
  claim kept.row.is_readable() and kept.row.lineup().size == @outline.children(id).size
  claim @outline.get(id) is some(item)
    and identical(item.value, kept.value)
    and item.is_opted_out == kept.is_opted_out
  claim (kept.parent() is none) == (@outline.parent(id) is none)
  claim every other: Id {
    if @hierarchy.nodes.find(other) == node { other == id }
  }
}

proof fn Tree.parent_matches(self, node: Handle<Summary>, parent: Handle<Summary>) {
  require @hierarchy.parent_of(node) == parent

  spec (id, above, at) = (@id_of(node), @id_of(parent), @hierarchy.position_of(node))
  claim @hierarchy.nodes.has(parent)
    and @outline.parent(id) == above
    and @outline.position(id) == at
  claim 0 <= at < @outline.children(above).size and @outline.children(above)[at] == id

  @hierarchy.position_matches(@outline, id, node)
}

proof fn Tree.place_is_in_branch(self, top: Id, place: Place<Id>) {
  require @outline.is_within(named_by(place), top)

  spec ahead = @outline.ahead_of(top, place)
  claim ahead.size <= @outline.counted(top).size
    and identical(ahead, @outline.counted(top)[..ahead.size])

  @lists_all_children()
  match place {
    :before(id) => @outline.ahead_is_prefix(top, id, [])
    :first_in(id) => {
      // A node is the first of its own branch's counted nodes.
      @outline.parts_join(id, 0, 1, @outline.part_count(id))
    }
    :last_in(id) | :after(id) => @outline.ahead_is_prefix(top, id, @outline.counted(id))
  }
}

// Whether the cuts start at a point between two parts, and each of the rest is around the last.
spec fn Tree.is_trail(self, cuts: [Cut<Summary>]) -> Bool {
  every at, cut in cuts {
    @hierarchy.nodes.has(cut.node)
      and 0 <= cut.start <= cut.end <= @parts_in(cut.node)
      and if at == 0 { cut.end == cut.start } else { @is_around(cut, cuts[at - 1].node) }
  }
}

spec fn Tree.is_around(self, cut: Cut<Summary>, child: Handle<Summary>) -> Bool {
  cut.end == cut.start + 1
    and @outline.children(@id_of(cut.node)).get(cut.start - 1) == @id_of(child)
    and @outline.counts_toward(@id_of(child), @id_of(cut.node))
}

// The counted nodes on each side of a trail's point, within the branch of its last cut.
spec fn Tree.ahead(self, cuts: [Cut<Summary>]) -> [Counted<Id, Summary>] {
  cut = cuts.last() else return []
  @parts(cut.node, 0, cut.start) + @ahead(cuts[..cuts.size - 1])
}

spec fn Tree.past(self, cuts: [Cut<Summary>]) -> [Counted<Id, Summary>] {
  cut = cuts.last() else return []
  @past(cuts[..cuts.size - 1]) + @parts(cut.node, cut.end, @parts_in(cut.node))
}

// The two sides of the cuts below the last make up the part that it's around.
proof fn Tree.sides_meet(self, cuts: [Cut<Summary>]) {
  require @is_trail(cuts), cuts.size > 0
  decreases cuts.size

  spec (below, cut) = (cuts[..cuts.size - 1], cuts[cuts.size - 1])
  claim identical(@ahead(below) + @past(below), @parts(cut.node, cut.start, cut.end))

  @outline.no_parts(@id_of(cut.node), cut.start)
  if below.last() is some(next) {
    @sides_meet(below)
    @outline.child_part(@id_of(cut.node), cut.start - 1)
    @outline.parts_join(@id_of(next.node), 0, next.start, next.end)
    @outline.parts_join(@id_of(next.node), 0, next.end, @parts_in(next.node))
  }
}

spec fn Tree.has_piece(self, piece: Piece<Summary>) -> Bool {
  match piece {
    :value(node) => @hierarchy.nodes.has(node)
    :children(node, run) => @hierarchy.nodes.get(node) is some(kept) and kept.row.has_run(run)
  }
}

spec fn Tree.nodes_in(self, piece: Piece<Summary>) -> [Counted<Id, Summary>] {
  match piece {
    :value(node) => @parts(node, 0, 1)
    :children(node, run) => {
      kept = @hierarchy.nodes.get(node) else return []
      @parts(node, 1 + kept.row.start_of(run), 1 + kept.row.end_of(run))
    }
  }
}

spec fn Tree.nodes_in_all(self, pieces: [Piece<Summary>]) -> [Counted<Id, Summary>] {
  last = pieces.last() else return []
  @nodes_in_all(pieces[..pieces.size - 1]) + @nodes_in(last)
}

spec fn Tree.has_pieces(self, pieces: [Piece<Summary>]) -> Bool {
  every piece in pieces { @has_piece(piece) }
}

spec fn Tree.kept_total(self, piece: Piece<Summary>) -> Summary? {
  match piece {
    :value(node) => (try @hierarchy.nodes.get(node)).value
    :children(node, run) => (try @hierarchy.nodes.get(node)).row.total_in(run)
  }
}

// The child in a run of one is the outline's child at that position, and the run has its share.
proof fn Tree.child_matches(self, node: Handle<Summary>, slot: Slot) {
  require @has_piece(:children(node, :one(slot)))

  spec row = @hierarchy.nodes.at(node).row
  claim row.child_in(slot) is some(child)
    and @hierarchy.nodes.get(child) is some(kept)
    and if @outline.counts_toward(@id_of(child), @id_of(node)) {
      identical(row.share_in(slot), kept.summary)
        and identical(@nodes_in(:children(node, :one(slot))), @outline.counted(@id_of(child)))
    } else {
      row.share_in(slot) is none and @nodes_in(:children(node, :one(slot))).is_empty()
    }

  row.run_is_inside(:one(slot))
  if row.child_in(slot) is some(child) { @parent_matches(child, node) }
}

// What a run keeps is a total of its counted nodes, and so of those in its children's branches.
proof fn Tree.run_is_total(self, node: Handle<Summary>, run: Run?, start: Int, end: Int) {
  require @hierarchy.nodes.has(node)

  spec (row, id) = (@hierarchy.nodes.at(node).row, @id_of(node))

  require row.fills(run, start, end)
  decreases (@outline.branch_size(id), max(end - start, 0), Int(run is some(:all(_))))

  claim @is_total(row.total_in_any(run), @parts(node, 1 + start, 1 + end))

  combiner = @hierarchy.combiner
  @node_is_readable(node)
  match run {
    none => @outline.no_parts(id, 1 + start)
    some(:one(slot)) => {
      @child_matches(node, slot)
      if row.child_in(slot) is some(child) and @outline.counts_toward(@id_of(child), id) {
        @node_is_readable(child)
        below = @hierarchy.nodes.at(child).row
        @run_is_total(child, below.whole_run(), 0, below.lineup().size)
        @summary_is_joined(child)
      }
    }
    some(:all(slot)) => {
      row.run_is_inside(:all(slot))
      row.run_is_joined(slot, combiner)
      (left, right, at) =
        (row.run_under(slot, :left), row.run_under(slot, :right), row.position(slot))
      @run_is_total(node, left, start, at)
      @run_is_total(node, :one(slot), at, at + 1)
      @run_is_total(node, right, at + 1, end)

      // An entry's total is two joins: its left side with its own child, and that with its right.
      @parts_total_join(node, 1 + start, row.total_in_any(left), 1 + at, row.share_in(slot), 2 + at)
      @parts_total_join(
        node,
        1 + start,
        combiner.joined(row.total_in_any(left), row.share_in(slot)),
        2 + at,
        row.total_in_any(right),
        1 + end,
      )
    }
  }
}

proof fn Tree.parts_total_join(
  self,
  node: Handle<Summary>,
  start: Int,
  left: Summary?,
  middle: Int,
  right: Summary?,
  end: Int,
) {
  require 0 <= start <= middle <= end <= @parts_in(node), @hierarchy.combiner.can_join(left, right)
  require @is_total(left, @parts(node, start, middle)), @is_total(right, @parts(node, middle, end))
  claim @is_total(@hierarchy.combiner.joined(left, right), @parts(node, start, end))

  @outline.parts_join(@id_of(node), start, middle, end)
  totals_join(
    left,
    @parts(node, start, middle),
    right,
    @parts(node, middle, end),
    @hierarchy.combiner,
  )
}

proof fn Tree.summary_is_joined(self, node: Handle<Summary>) {
  require @hierarchy.nodes.has(node)

  spec kept = @hierarchy.nodes.at(node)

  require @is_total(kept.row.kept_total(), @parts(node, 1, @parts_in(node)))

  claim @is_total(kept.summary, @outline.counted(@id_of(node)))

  @parts_total_join(node, 0, kept.value, 1, kept.row.kept_total(), @parts_in(node))
}

proof fn Tree.piece_is_total(self, piece: Piece<Summary>) {
  require @has_piece(piece)
  claim @is_total(@kept_total(piece), @nodes_in(piece))

  match piece {
    :value(node) => {}
    :children(node, run) => {
      row = @hierarchy.nodes.at(node).row
      @run_is_total(node, run, row.start_of(run), row.end_of(run))
    }
  }
}

// Two runs in outline order, of which a search meets `near` first.
spec fn in_order<Id: Key + Copy + Owned, Summary: Copy + Owned>(
  near: [Counted<Id, Summary>],
  far: [Counted<Id, Summary>],
  direction: Direction,
) -> [Counted<Id, Summary>] {
  if direction == :forward { near + far } else { far + near }
}

// The nodes in a search's pending pieces, of which the last is the nearest.
spec fn Tree.nodes_pending(
  self,
  pending: [Piece<Summary>],
  direction: Direction,
) -> [Counted<Id, Summary>] {
  last = pending.last() else return []
  in_order(@nodes_in(last), @nodes_pending(pending[..pending.size - 1], direction), direction)
}

proof fn Tree.pending_grows(
  self,
  pending: [Piece<Summary>],
  pieces: [Piece<Summary>],
  direction: Direction,
) {
  decreases pieces.size

  spec stacked = if direction == :forward { pieces.reversed() } else { pieces }
  claim identical(
    @nodes_pending(pending + stacked, direction),
    in_order(@nodes_in_all(pieces), @nodes_pending(pending, direction), direction),
  )

  if pieces.last() is some(last) {
    earlier = pieces[..pieces.size - 1]
    if direction == :forward {
      @pending_grows(pending + [last], earlier, direction)
    } else {
      @pending_grows(pending, earlier, direction)
    }
  }
}

// The terms that the claims about cuts and pieces are written in, and the lemmas that join them up.

part of subtotals

spec fn Tree.id_of(self, node: Handle<Summary>) -> Id {
  opaque

  claim if @hierarchy.nodes.has(node) { @hierarchy.nodes.find(result) == node }

  if @hierarchy.nodes.has(node) { @hierarchy.nodes.name_of(node) } else { @root }
}

spec fn Tree.parts(self, node: Handle<Summary>, start: Int, end: Int) -> [Counted<Id, Summary>] {
  @outline.parts(@id_of(node), start, end)
}

spec fn Tree.parts_in(self, node: Handle<Summary>) -> Int { @outline.part_count(@id_of(node)) }

// A node is just as the outline has it, and its row can be read by position.
proof fn Tree.node_is_readable(self, node: Handle<Summary>) {
  require @hierarchy.nodes.has(node)

  spec kept = @hierarchy.nodes.at(node)
  spec id = @id_of(node)
  claim kept.row.is_readable() and kept.row.lineup().size == @outline.children(id).size
  claim @outline.get(id) is some(item)
    and identical(item.value, kept.value)
    and item.is_opted_out == kept.is_opted_out
  claim (kept.parent() is none) == (@outline.parent(id) is none)
  claim every other: Id {
    if @hierarchy.nodes.find(other) == node { other == id }
  }

  @hierarchy.node_matches(@outline, id)
  @hierarchy.has_one_id_each()
}

proof fn Tree.parent_matches(self, node: Handle<Summary>, parent: Handle<Summary>) {
  require @hierarchy.parent_of(node) == parent

  spec (id, above, at) = (@id_of(node), @id_of(parent), @hierarchy.position_of(node))
  claim @hierarchy.nodes.has(parent)
    and @outline.parent(id) == above
    and @outline.position(id) == at
  claim 0 <= at < @outline.children(above).size and @outline.children(above)[at] == id

  @hierarchy.position_matches(@outline, id, node)
  @node_is_readable(parent)
}

// Whether the cuts start at a point between two parts, and each of the rest is around the last.
spec fn Tree.is_trail(self, cuts: [Cut<Summary>]) -> Bool {
  every at, cut in cuts {
    @hierarchy.nodes.has(cut.node)
      and 0 <= cut.start <= cut.end <= @parts_in(cut.node)
      and if at == 0 { cut.end == cut.start } else { @is_around(cut, cuts[at - 1].node) }
  }
}

spec fn Tree.is_around(self, cut: Cut<Summary>, child: Handle<Summary>) -> Bool {
  cut.end == cut.start + 1
    and @outline.children(@id_of(cut.node)).get(cut.start - 1) == @id_of(child)
    and @outline.counts_toward(@id_of(child), @id_of(cut.node))
}

// The counted nodes on each side of a trail's point, within the branch of its last cut.
spec fn Tree.ahead(self, cuts: [Cut<Summary>]) -> [Counted<Id, Summary>] {
  cut = cuts.last() else return []
  @parts(cut.node, 0, cut.start) + @ahead(cuts[..cuts.size - 1])
}

spec fn Tree.past(self, cuts: [Cut<Summary>]) -> [Counted<Id, Summary>] {
  cut = cuts.last() else return []
  @past(cuts[..cuts.size - 1]) + @parts(cut.node, cut.end, @parts_in(cut.node))
}

// The two sides of the cuts below the last make up the part that it's around.
proof fn Tree.sides_meet(self, cuts: [Cut<Summary>]) {
  require @is_trail(cuts), cuts.size > 0
  decreases cuts.size

  spec (below, cut) = (cuts[..cuts.size - 1], cuts[cuts.size - 1])
  claim identical(@ahead(below) + @past(below), @parts(cut.node, cut.start, cut.end))

  @outline.no_parts(@id_of(cut.node), cut.start)
  if below.last() is some(next) {
    @sides_meet(below)
    @outline.child_part(@id_of(cut.node), cut.start - 1)
    @outline.parts_join(@id_of(next.node), 0, next.start, next.end)
    @outline.parts_join(@id_of(next.node), 0, next.end, @parts_in(next.node))
  }
}

spec fn Tree.has_piece(self, piece: Piece<Summary>) -> Bool {
  match piece {
    :value(node) => @hierarchy.nodes.has(node)
    :children(node, run) => @hierarchy.nodes.get(node) is some(kept) and kept.row.has_run(run)
  }
}

spec fn Tree.nodes_in(self, piece: Piece<Summary>) -> [Counted<Id, Summary>] {
  match piece {
    :value(node) => @parts(node, 0, 1)
    :children(node, run) => {
      kept = @hierarchy.nodes.get(node) else return []
      @parts(node, 1 + kept.row.start_of(run), 1 + kept.row.end_of(run))
    }
  }
}

spec fn Tree.nodes_in_all(self, pieces: [Piece<Summary>]) -> [Counted<Id, Summary>] {
  last = pieces.last() else return []
  @nodes_in_all(pieces[..pieces.size - 1]) + @nodes_in(last)
}

spec fn Tree.has_pieces(self, pieces: [Piece<Summary>]) -> Bool {
  every piece in pieces { @has_piece(piece) }
}

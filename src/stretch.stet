// Totals and searches any stretch of a branch, from the totals that its rows already keep.
//
// A node's *parts* are its own value, and then each of its children's branches. A place cuts
// through the parts of each node from there up to the top. So what lies between two places is a
// range of parts at each level, and a row makes up any range from a few runs.
//
// A branch may be deeper than the stack, so nothing here recurses.

part of subtotals

// A node's parts before `start` are ahead of some point, and those from `end` on are past it. If
// there's a part in between, it's the child's branch that the point is inside.
type Cut<Summary: Copy + Owned> { node: Handle<Summary>, start: Int, end: Int }

// Neighbors in outline order whose total is kept.
type Piece<Summary: Copy + Owned> = value(Handle<Summary>) | children(Handle<Summary>, Run)

fn Tree.total_of_all(self, pieces: [Piece<Summary>]) -> Summary? {
  claim if @has_pieces(pieces) { @is_total(result, @nodes_in_all(pieces)) }

  var total: Summary? = none
  for at, piece in pieces {
    // The total so far is of the pieces so far.
    invariant if @has_pieces(pieces) { @is_total(total, @nodes_in_all(pieces[..at])) }

    spec earlier = total
    total = @hierarchy.combiner.join(total, @total_of(piece))
    proof if @has_pieces(pieces) {
      totals_join(
        earlier,
        @nodes_in_all(pieces[..at]),
        @kept_total(piece),
        @nodes_in(piece),
        @hierarchy.combiner,
      )
    }
  }

  total
}

// Passes over a whole piece unless the test passes by its end, and otherwise splits it. If
// rounding or a fickle test means that no smaller piece passes, it goes on to the next piece.
fn Tree.first_to_pass(
  self,
  take pieces: List<Piece<Summary>>,
  direction: Direction,
  passes: fn(Summary) -> Bool,
) -> Found<Id, Summary>? {
  spec is_sound = @has_pieces(old pieces)
  spec nodes = @nodes_in_all(old pieces)
  claim if is_sound { @is_crossing(result, nodes, direction, passes) }

  proof @pending_grows([], pieces, direction)
  var pending = nearest_last(pieces, direction)
  var passed_over: Summary? = none
  spec var passed: [Counted<Id, Summary>] = []
  while pending.pop() is some(piece) {
    invariant if is_sound { @has_pieces(pending) and @is_total(passed_over, passed) }
    invariant if is_sound {
      identical(nodes, in_order(passed, @nodes_pending(pending, direction), direction))
    }

    invariant not is_passing(passed_over, passes)

    next = @total_of(piece) else continue
    running = @extended(passed_over, next, direction)
    spec reached = in_order(passed, @nodes_in(piece), direction)
    prove if is_sound { @is_total(running, reached) } by {
      if direction == :forward {
        totals_join(passed_over, passed, next, @nodes_in(piece), @hierarchy.combiner)
      } else {
        totals_join(next, @nodes_in(piece), passed_over, passed, @hierarchy.combiner)
      }
    }

    if not passes(running) {
      passed_over = running
      spec passed = reached
      continue
    }

    match piece {
      :value(node) => {
        proof @outline.own_part(@id_of(node))
        prove if is_sound {
          plain.met_after(nodes, passed.size, direction) == @id_of(node)
            and identical(plain.nearest(nodes, passed.size, direction), passed)
            and identical(plain.nearest(nodes, passed.size + 1, direction), reached)
        }

        return Found { id: @hierarchy.nodes.name_of(node), passed_over }
      }
      :children(node, run) => {
        smaller = @split(node, run)
        proof @pending_grows(pending, smaller, direction)
        pending.append(nearest_last(smaller, direction))
      }
    }
  }

  none
}

fn nearest_last<T: Owned>(take pieces: List<T>, direction: Direction) -> List<T> {
  if direction == :forward { pieces.reverse() }
  pieces
}

// A running total with the next one added, on the side that keeps them in outline order.
fn Tree.extended(self, running: Summary?, next: Summary, direction: Direction) -> Summary {
  both = match direction {
    :forward => @hierarchy.combiner.join(running, next)
    :backward => @hierarchy.combiner.join(next, running)
  }

  both else panic("a join with a summary gives one")
}

// The smaller pieces that make up a run of a node's children, in outline order.
fn Tree.split(self, node: Handle<Summary>, run: Run) -> List<Piece<Summary>> {
  spec whole = Piece<Summary>.children(node, run)
  spec is_sound = @has_piece(whole) and @kept_total(whole) is not none
  claim if is_sound {
    @has_pieces(result) and identical(@nodes_in_all(result), @nodes_in(whole))
  }

  row = @hierarchy.nodes.at(node).row
  proof @node_is_readable(node)
  var pieces = List<Piece<Summary>>()
  match run {
    :all(slot) => @add_runs(node, row.split(slot), edit pieces)
    :one(slot) => {
      proof if is_sound { @child_matches(node, slot) }
      child = row.child(slot)
      @add_parts(child, 0, @part_count(child), edit pieces)
    }
  }

  pieces
}

fn Tree.total_of(self, piece: Piece<Summary>) -> read Summary? {
  from self
  claim identical(result, @kept_total(piece))
  claim if @has_piece(piece) { @is_total(result, @nodes_in(piece)) } by { @piece_is_total(piece) }

  match piece {
    :value(node) => @hierarchy.nodes.at(node).value
    :children(node, run) => @hierarchy.nodes.at(node).row.total_of(run)
  }
}

// All that counts between two places, in outline order whichever place comes first.
fn Tree.pieces(self, top: Id, from: Place<Id>, to: Place<Id>) -> List<Piece<Summary>>
    fails ReadRefusal<Id> {
  claim if fails refusal { @outline.read_refusal(top, from, to) == refusal }
  claim if succeeds {
    @outline.read_refusal(top, from, to) is none
      and @has_pieces(result)
      and identical(@nodes_in_all(result), @outline.stretch(top, from, to))
  }

  (top_node, from_node, to_node) = (@known(top), @known(from.id()), @known(to.id()))
  a = @cuts(top_node, from_node, from)
  b = @cuts(top_node, to_node, to)

  // There's nothing between them at a level where both are inside the same child.
  var i = a.size - 1, j = b.size - 1
  spec var above: [Counted<Id, Summary>] = []
  while a[i].start < b[j].end and b[j].start < a[i].end {
    invariant 0 <= i < a.size and 0 <= j < b.size and a[i].node == b[j].node
    invariant identical(@ahead(a), above + @ahead(a[..i + 1]))
    invariant identical(@ahead(b), above + @ahead(b[..j + 1]))

    spec above = above + @parts(a[i].node, 0, a[i].start)
    i -= 1
    j -= 1
  }

  if a[i].end <= b[j].start {
    @between(a[..i + 1], b[..j + 1])
  } else {
    @between(b[..j + 1], a[..i + 1])
  }
}

fn Tree.known(self, id: Id) -> Handle<Summary> fails ReadRefusal<Id> {
  claim if succeeds {
    @outline.has(id) and @hierarchy.nodes.has(result) and @id_of(result) == id
  }

  claim if fails refusal {
    not @outline.has(id) and refusal == ReadRefusal { id, reason: :unknown_id }
  }

  @hierarchy.nodes.find(id) else fail ReadRefusal { id, reason: :unknown_id }
}

// How a place cuts each node from `named`, which it names, up to the top.
fn Tree.cuts(
  self,
  top: Handle<Summary>,
  named: Handle<Summary>,
  place: Place<Id>,
) -> List<Cut<Summary>> fails ReadRefusal<Id> {
  spec top_id = @id_of(top)
  spec is_sound =
    @hierarchy.nodes.has(top) and @hierarchy.nodes.has(named) and @id_of(named) == named_by(place)
  claim if is_sound { succeeds == @outline.is_within(named_by(place), top_id) }
  claim if fails refusal {
    refusal == ReadRefusal { id: named_by(place), reason: :outside_branch }
  }

  claim if is_sound and succeeds {
    @is_trail(result)
      and result.last()?.node == top
      and identical(@ahead(result), @outline.ahead_of(top_id, place))
  }

  at = match place {
    :before(_) => 0
    :first_in(_) => 1
    :last_in(_) | :after(_) => @part_count(named)
  }

  var cuts: List<Cut<Summary>> = [Cut { node: named, start: at, end: at }], node = named
  proof @outline.no_parts(@id_of(named), 0)
  while node != top {
    invariant if is_sound { @is_trail(cuts) and cuts.last()?.node == node }
    invariant if is_sound {
      @outline.is_within(@id_of(node), top_id) == @outline.is_within(named_by(place), top_id)
    }

    invariant if is_sound {
      identical(
        @outline.ahead_within(top_id, @id_of(node), @ahead(cuts)),
        @outline.ahead_of(top_id, place),
      )
    }

    proof if is_sound {
      @node_is_readable(node)
      @outline.within_by_parent(@id_of(node), top_id)
      @outline.ahead_by_parent(top_id, @id_of(node), @ahead(cuts))
    }

    parent = @hierarchy.nodes.at(node).parent()
      else fail ReadRefusal { id: place.id(), reason: :outside_branch }
    proof @parent_matches(node, parent)
    start = 1 + (@hierarchy.position(node) else panic("a child has a position"))
    if @hierarchy.nodes.at(node).is_opted_out {
      // Nothing in this branch counts, so any point in it is as good as the one just before it.
      cuts.clear()
      cuts.push(Cut { node: parent, start, end: start })
    } else {
      cuts.push(Cut { node: parent, start, end: start + 1 })
    }

    node = parent
  }

  proof {
    @outline.within_by_parent(top_id, top_id)
    @outline.ahead_by_parent(top_id, top_id, @ahead(cuts))
  }

  cuts
}

// The pieces from one point to a later one, whose cuts go up to the node where they part ways.
fn Tree.between(self, earlier: [Cut<Summary>], later: [Cut<Summary>]) -> List<Piece<Summary>> {
  spec is_sound = @is_trail(earlier)
    and @is_trail(later)
    and earlier.last() is some(a)
    and later.last() is some(b)
    and a.node == b.node
    and a.end <= b.start
  claim if is_sound {
    @has_pieces(result) and identical(@ahead(earlier) + @nodes_in_all(result), @ahead(later))
  }

  var pieces = List<Piece<Summary>>()
  for at, cut in earlier[..earlier.size - 1] {
    invariant if is_sound {
      @has_pieces(pieces) and identical(@nodes_in_all(pieces), @past(earlier[..at]))
    }

    @add_parts(cut.node, cut.end, @part_count(cut.node), edit pieces)
  }

  fork = earlier[earlier.size - 1]
  @add_parts(fork.node, fork.end, later[later.size - 1].start, edit pieces)
  proof if is_sound {
    @sides_meet(earlier)
    @outline.parts_join(@id_of(fork.node), 0, fork.start, fork.end)
    @outline.parts_join(@id_of(fork.node), 0, fork.end, later[later.size - 1].start)
  }

  for at, cut in reverse later[..later.size - 1] {
    invariant if is_sound {
      @has_pieces(pieces)
        and identical(@ahead(earlier) + @nodes_in_all(pieces) + @ahead(later[..at]), @ahead(later))
    }

    @add_parts(cut.node, 0, cut.start, edit pieces)
  }

  pieces
}

fn Tree.part_count(self, node: Handle<Summary>) -> Int {
  claim result == @parts_in(node)

  1 + @hierarchy.nodes.at(node).row.size()
}

// Adds the pieces that make up a node's parts `start..end`.
fn Tree.add_parts(
  self,
  node: Handle<Summary>,
  start: Int,
  end: Int,
  edit pieces: List<Piece<Summary>>,
) {
  spec is_sound = @hierarchy.nodes.has(node) and 0 <= start <= end <= @parts_in(node)
  claim if is_sound and @has_pieces(old pieces) { @has_pieces(pieces) }
  claim if is_sound {
    identical(@nodes_in_all(pieces), @nodes_in_all(old pieces) + @parts(node, start, end))
  }

  if start == end { return }
  if start == 0 { pieces.push(:value(node)) }
  proof if is_sound {
    @node_is_readable(node)
    @outline.parts_join(@id_of(node), start, max(start, 1), end)
  }

  @add_runs(node, @hierarchy.nodes.at(node).row.runs_in(max(start, 1) - 1, end - 1), edit pieces)
}

fn Tree.add_runs(self, node: Handle<Summary>, runs: [Run], edit pieces: List<Piece<Summary>>) {
  require @hierarchy.nodes.has(node)

  spec row = @hierarchy.nodes.at(node).row
  spec first = if runs.first() is some(run) { row.start_of(run) } else { 0 }
  spec end = row.reach(runs, first)
  spec is_sound = row.tiles(runs, first, end) and 0 <= first and end < @parts_in(node)
  claim if is_sound and @has_pieces(old pieces) { @has_pieces(pieces) }
  claim if is_sound {
    identical(@nodes_in_all(pieces), @nodes_in_all(old pieces) + @parts(node, 1 + first, 1 + end))
  }

  proof @outline.no_parts(@id_of(node), 1 + first)
  for at, run in runs {
    invariant if is_sound {
      identical(
        @nodes_in_all(pieces),
        @nodes_in_all(old pieces) + @parts(node, 1 + first, 1 + row.reach(runs[..at], first)),
      )
    }

    proof if is_sound {
      @outline.parts_join(@id_of(node), 1 + first, 1 + row.start_of(run), 1 + row.end_of(run))
    }

    pieces.push(:children(node, run))
  }
}

// What a total or a search means, said of a plain list of a branch's counted nodes. Like the rest
// of the outline, it's only for proofs, and mustn't call the real code.

part of outline

pub spec data Counted<Id: Key + Copy + Owned, Summary: Copy + Owned> { id: Id, value: Summary }

// The nodes that count in a branch, in outline order.
pub spec fn Outline.counted(self, top: Id) -> [Counted<Id, Summary>] {
  require @is_rooted()

  @parts(top, 0, @part_count(top))
}

// A node's parts are the node itself, and then each of its children's branches.
pub spec fn Outline.part_count(self, id: Id) -> Int { 1 + @children(id).size }

// The nodes that count in the parts `start..end`.
pub spec fn Outline.parts(self, id: Id, start: Int, end: Int) -> [Counted<Id, Summary>] {
  opaque

  require @is_rooted()
  decreases (@branch_size(id), max(end, 0))

  item = @get(id) else return []
  if end <= max(start, 0) { return [] }
  child = item.children.get(end - 2) else return [Counted { id, value: item.value }]
  earlier = @parts(id, start, end - 1)
  if not @counts_toward(child, id) { return earlier }
  earlier + @parts(child, 0, @part_count(child))
}

// The counted nodes between two places, whichever comes first.
pub spec fn Outline.stretch(
  self,
  top: Id,
  from: Place<Id>,
  to: Place<Id>,
) -> [Counted<Id, Summary>] {
  require @is_rooted()

  (a, b) = (@ahead_of(top, from), @ahead_of(top, to))
  if a.size <= b.size { b[a.size..] } else { a[b.size..] }
}

// The counted nodes of `top`'s branch that come before a place.
pub spec fn Outline.ahead_of(self, top: Id, place: Place<Id>) -> [Counted<Id, Summary>] {
  require @is_rooted()

  match place {
    :before(id) => @ahead_within(top, id, [])
    :first_in(id) => @ahead_within(top, id, @parts(id, 0, 1))
    :last_in(id) | :after(id) => @ahead_within(top, id, @counted(id))
  }
}

// The same, for the point in `id`'s branch that has `inside` of that branch before it.
pub spec fn Outline.ahead_within(
  self,
  top: Id,
  id: Id,
  inside: [Counted<Id, Summary>],
) -> [Counted<Id, Summary>] {
  opaque

  require @is_rooted()
  decreases @items.keys().size - @branch_size(id)

  if id == top { return inside }
  parent = @step_up(id) else return inside
  earlier = @parts(parent, 0, 1 + (@position(id) else 0))
  @ahead_within(top, parent, if @counts_toward(id, parent) { earlier + inside } else { earlier })
}

// Why a total can't be made. A search is the same, with one place.
pub spec fn Outline.read_refusal(
  self,
  top: Id,
  from: Place<Id>,
  to: Place<Id>,
) -> ReadRefusal<Id>? {
  (a, b) = (named_by(from), named_by(to))
  if not @has(top) { return ReadRefusal { id: top, reason: :unknown_id } }
  if not @has(a) { return ReadRefusal { id: a, reason: :unknown_id } }
  if not @has(b) { return ReadRefusal { id: b, reason: :unknown_id } }
  if not @is_within(a, top) { return ReadRefusal { id: a, reason: :outside_branch } }
  if not @is_within(b, top) { return ReadRefusal { id: b, reason: :outside_branch } }
  none
}

pub spec fn named_by<Id: Key + Copy + Owned>(place: Place<Id>) -> Id {
  match place {
    :first_in(id) | :last_in(id) | :before(id) | :after(id) => id
  }
}

// Whether combining these nodes' values in order, in some grouping, returns this total. That holds
// whatever `combine` is. If it's associative or adds, there's only one such total.
pub spec fn is_total<Id: Key + Copy + Owned, Summary: Copy + Owned>(
  total: Summary?,
  nodes: [Counted<Id, Summary>],
  combiner: Combiner<Summary>,
) -> Bool {
  opaque

  decreases nodes.size
  claim if result { (total is none) == nodes.is_empty() }

  if nodes.size < 2 { return identical(total, nodes.first()?.value) }
  any at in 1..nodes.size {
    any left: Summary? {
      any right: Summary? {
        is_total(left, nodes[..at], combiner)
          and is_total(right, nodes[at..], combiner)
          and combiner.can_join(left, right)
          and identical(combiner.joined(left, right), total)
      }
    }
  }
}

// The nodes' values, combined one by one from first to last.
pub spec fn fold_of<Id: Key + Copy + Owned, Summary: Copy + Owned>(
  nodes: [Counted<Id, Summary>],
  combiner: Combiner<Summary>,
) -> Summary? {
  combiner.fold(none, nodes.map(node => some(node.value)))
}

// The first `count` nodes that a search meets, still in outline order.
pub spec fn nearest<Id: Key + Copy + Owned, Summary: Copy + Owned>(
  nodes: [Counted<Id, Summary>],
  count: Int,
  direction: Direction,
) -> [Counted<Id, Summary>] {
  if not 0 <= count <= nodes.size { return [] }
  if direction == :forward { nodes[..count] } else { nodes[nodes.size - count..] }
}

// The node that a search meets once it has passed over `count` others.
pub spec fn met_after<Id: Key + Copy + Owned, Summary: Copy + Owned>(
  nodes: [Counted<Id, Summary>],
  count: Int,
  direction: Direction,
) -> Id? {
  nodes.get(if direction == :forward { count } else { nodes.size - 1 - count })?.id
}

pub spec fn is_passing<Summary: Copy + Owned>(
  total: Summary?,
  passes: fn(Summary) -> Bool,
) -> Bool {
  total is some(summary) and passes(summary)
}

// Whether the test passes with the node that was found, and doesn't without it. If none was found,
// it doesn't pass with all of them. That holds whatever `combine` and the test are.
pub spec fn is_crossing<Id: Key + Copy + Owned, Summary: Copy + Owned>(
  outcome: Found<Id, Summary>?,
  nodes: [Counted<Id, Summary>],
  direction: Direction,
  passes: fn(Summary) -> Bool,
  combiner: Combiner<Summary>,
) -> Bool {
  found = outcome else return any total: Summary? {
    is_total(total, nodes, combiner) and not is_passing(total, passes)
  }

  not is_passing(found.passed_over, passes) and any count in 0..nodes.size {
    met_after(nodes, count, direction) == found.id
      and is_total(found.passed_over, nearest(nodes, count, direction), combiner)
      and any running: Summary? {
        is_total(running, nearest(nodes, count + 1, direction), combiner)
          and is_passing(running, passes)
      }
  }
}

// What a node-by-node walk finds, once it has passed over `count` nodes.
pub spec fn walk<Id: Key + Copy + Owned, Summary: Copy + Owned>(
  nodes: [Counted<Id, Summary>],
  count: Int,
  direction: Direction,
  passes: fn(Summary) -> Bool,
  combiner: Combiner<Summary>,
) -> Found<Id, Summary>? {
  decreases nodes.size - count

  id = try met_after(nodes, count, direction)
  if is_passing(fold_of(nearest(nodes, count + 1, direction), combiner), passes) {
    return Found { id, passed_over: fold_of(nearest(nodes, count, direction), combiner) }
  }

  walk(nodes, count + 1, direction, passes, combiner)
}

// Whether the test, once it passes, passes for every longer run.
pub spec fn keeps_promise<Id: Key + Copy + Owned, Summary: Copy + Owned>(
  nodes: [Counted<Id, Summary>],
  direction: Direction,
  passes: fn(Summary) -> Bool,
  combiner: Combiner<Summary>,
) -> Bool {
  every longer in 0..=nodes.size {
    every count in 0..longer {
      if is_passing(fold_of(nearest(nodes, count, direction), combiner), passes) {
        is_passing(fold_of(nearest(nodes, longer, direction), combiner), passes)
      }
    }
  }
}

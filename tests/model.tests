// Compares the package with a slow model that keeps no summaries, and folds each branch afresh.

import random
import subtotals { Direction, Edit, Found, Place, ReadRefusal, Reason, Refusal, Tree }
import ./helpers { joined, random_place, random_step }

type Step = Edit<Int, Text>

data Node { value: Text, children: List<Int> = [], is_opted_out: Bool = false }
data Refused { id: Int, reason: Reason }

type Model { nodes: Map<Int, Node>, combine: fn(Text, Text) -> Text }

fn Model.fold(self, id: Int) -> Text {
  var summary = copy @nodes[id].value
  for child in @nodes[id].children {
    if not @nodes[child].is_opted_out { summary = @combine(summary, @fold(child)) }
  }

  summary
}

fn Model.summary(self, id: Int) -> Text? {
  if @nodes.has(id) { @fold(id) } else { none }
}

fn Model.parent(self, id: Int) -> Int? {
  for parent, node in @nodes {
    if node.children.has(id) { return parent }
  }

  none
}

fn Model.branch(self, id: Int) -> List<Int> {
  @nodes[id].children.flat_map(child => @branch(child)) + [id]
}

fn Model.perform(edit self, step: Step) {
  match step {
    :insert(id, value, place) => {
      if @nodes.has(id) { fail Refused { id, reason: :id_in_use } }
      @attach(id, place)
      @nodes[id] = Node { value }
    }
    :remove(id) => {
      @check_known(id)
      parent = @parent(id) else fail Refused { id, reason: :removes_root }
      @nodes[parent].children.retain(child => child != id)
      for gone in @branch(id) { @nodes.swap_remove(gone) }
    }
    :move(id, place) => @move(id, place)
    :swap(a, b) => @swap(a, b)
    :set(id, value) => {
      @check_known(id)
      @nodes[id].value = value
    }
    :opt_out(id) | :opt_in(id) => {
      @check_known(id)
      @nodes[id].is_opted_out = step is :opt_out(_)
    }
  }
}

fn Model.move(edit self, id: Int, place: Place<Int>) {
  @check_known(id)
  (parent, position) = @locate(place)
  if @branch(id).has(parent) { fail Refused { id, reason: :beneath_itself } }
  others_before = @nodes[parent].children[..position].count(child => child != id)
  for _, edit node in @nodes { node.children.retain(child => child != id) }
  @nodes[parent].children.insert(others_before, id)
}

fn Model.swap(edit self, a: Int, b: Int) {
  @check_known(a)
  @check_known(b)
  if a == b { return }
  if @branch(a).has(b) { fail Refused { id: a, reason: :beneath_itself } }
  if @branch(b).has(a) { fail Refused { id: b, reason: :beneath_itself } }
  for _, edit node in @nodes {
    node.children =
      node.children.map(child => if child == a { b } else if child == b { a } else { child })
  }
}

fn Model.check_known(self, id: Int) {
  if not @nodes.has(id) { fail Refused { id, reason: :unknown_id } }
}

fn Model.attach(edit self, id: Int, place: Place<Int>) {
  (parent, position) = @locate(place)
  @nodes[parent].children.insert(position, id)
}

fn Model.locate(self, place: Place<Int>) -> (Int, Int) {
  match place {
    :first_in(id) | :last_in(id) => {
      @check_known(id)
      (id, if place is :first_in(_) { 0 } else { @nodes[id].children.size })
    }
    :before(id) | :after(id) => {
      @check_known(id)
      parent = @parent(id) else fail Refused { id, reason: :beside_root }
      position = @nodes[parent].children.find(id) else panic("a parent lists its child")
      (parent, if place is :before(_) { position } else { position + 1 })
    }
  }
}

// What a walk through a branch meets, in outline order.
type Mark = point(Place<Int>) | counted(Int)

fn Model.walk(self, id: Int, counts: Bool) -> List<Mark> {
  var marks: List<Mark> = [:point(:before(id))]
  if counts { marks.push(:counted(id)) }
  marks.push(:point(:first_in(id)))
  for child in @nodes[id].children {
    marks.append(@walk(child, counts and not @nodes[child].is_opted_out))
  }

  marks + [:point(:last_in(id)), :point(:after(id))]
}

fn named_by(place: Place<Int>) -> Int {
  match place {
    :first_in(id) | :last_in(id) | :before(id) | :after(id) => id
  }
}

// The counted nodes between two places.
fn Model.stretch(self, top: Int, from: Place<Int>, to: Place<Int>) -> List<Int> {
  for id in [top, named_by(from), named_by(to)] {
    if not @nodes.has(id) { fail ReadRefusal<Int> { id, reason: :unknown_id } }
  }

  marks = @walk(top, counts: true)
  a = marks.find(:point(from))
    else fail ReadRefusal<Int> { id: named_by(from), reason: :outside_branch }
  b = marks.find(:point(to))
    else fail ReadRefusal<Int> { id: named_by(to), reason: :outside_branch }
  marks[min(a, b)..max(a, b)].filter_map(mark => if mark is :counted(id) { some(id) } else { none })
}

fn Model.total(self, ids: [Int]) -> Text? {
  var total = copy @nodes[try ids.first()].value
  for id in ids[1..] { total = @combine(total, @nodes[id].value) }
  total
}

// What a search would give if it stopped at each node in turn, and the running total there.
data Stop { found: Found<Int, Text>, running: Text }

fn Model.stops(self, top: Int, from: Place<Int>, direction: Direction) -> List<Stop> {
  ids = match direction {
    :forward => @stretch(top, from, :after(top))
    :backward => @stretch(top, from, :before(top)).reversed()
  }

  var stops = List<Stop>(), passed_over: Text? = none
  for id in ids {
    value = @nodes[id].value
    running = match passed_over {
      none => value
      some(earlier) if direction == :forward => @combine(earlier, value)
      some(later) => @combine(value, later)
    }

    stops.push(Stop { found: Found { id, passed_over }, running })
    passed_over = running
  }

  stops
}

// Unlike joining, this often hides a change from the ancestors, and its ties still depend on the
// order.
fn first_longest(left: Text, right: Text) -> Text {
  if right.size > left.size { right } else { left }
}

type Pair { tree: Tree<Int, Text>, model: Model }

fn Pair.new(is_joined: Bool) -> Pair {
  combine: fn(Text, Text) -> Text = if is_joined { joined } else { first_longest }
  model = Model { nodes: Map.of_pairs([(0, Node { value: "r" })]), combine }
  Pair { tree: Tree<Int, Text>.new(0, "r", combine), model }
}

// Sends a batch to both, and checks the answer and all that can be read afterward.
fn Pair.apply(edit self, steps: [Step]) {
  var next = copy @model
  for index, step in steps {
    next.perform(step) catch refused {
      expected = Refusal { index, id: refused.id, reason: refused.reason }
      expect refusal_of(edit @tree, steps) == expected
      return @check_nodes()
    }
  }

  changes = @tree.apply(steps)
  ids = Set.of(@model.nodes.keys() + next.nodes.keys()).keys()
  changed = ids.filter(id => @model.summary(id) != next.summary(id))
  expect changes.map(change => change.id).sorted() == changed.sorted()
  for change in changes {
    expect change.before == @model.summary(change.id) and change.after == next.summary(change.id)
  }

  @model = next
  @check_order(changes.map(change => change.id))
  @check_nodes()
}

fn refusal_of(edit tree: Tree<Int, Text>, steps: [Step]) -> Refusal<Int>? {
  _ = tree.apply(steps) catch refusal { return refusal }
  none
}

fn Pair.check_order(self, reported: [Int]) {
  for position, id in reported {
    if position > 0 and @model.nodes.has(reported[position - 1]) { expect @model.nodes.has(id) }
    var above = @model.parent(id)
    while above is some(ancestor) {
      expect not reported[..position].has(ancestor)
      above = @model.parent(ancestor)
    }
  }
}

fn Pair.check_nodes(self) {
  expect @tree.size() == @model.nodes.size
  for id, node in @model.nodes {
    expect @tree.summary(id) == @model.fold(id)
    expect @tree.value(id) == node.value
    expect @tree.is_opted_out(id) == node.is_opted_out
    expect @tree.children(id) == node.children
    expect @tree.parent(id) == @model.parent(id)
    expect @tree.child_count(id) == node.children.size
    for position, child in node.children {
      expect @tree.position(child) == position
      expect @tree.page(id, position, 3) == node.children[position..].first_items(3)
    }
  }
}

fn Pair.check_total(self, top: Int, from: Place<Int>, to: Place<Int>) {
  ids = @model.stretch(top, from, to) catch expected {
    expect @tree.total(top, from, to) fails refusal and refusal == expected
    return
  }

  expect @tree.total(top, from, to) == @model.total(ids)
}

fn Pair.check_search(self, edit rng: random.Rng, top: Int, from: Place<Int>, direction: Direction) {
  stops = @model.stops(top, from, direction) catch expected {
    expect @tree.search(top, from, direction, _ => true) fails refusal and refusal == expected
    return
  }

  // With either function, a longer run's total is never a shorter text.
  size = rng.below(2 + (stops.last()?.running.size else 0))
  expect @tree.search(top, from, direction, total => total.size >= size)
    == stops.first_where(stop => stop.running.size >= size)?.found

  // This test keeps no promise, and doesn't even give the same answer twice.
  var passed = Set<Text>()
  found = @tree.search(top, from, direction, total => {
    expect stops.any(stop => stop.running == total)
    passes = rng.below(3) > 0
    if passes { passed.add(total) }
    passes
  })

  expect found is none or stops.any(stop => stop.found == found and passed.has(stop.running))
}

// Most of these reads stay within a branch, and the rest may name any id.
fn Pair.check_reads(self, edit rng: random.Rng, id_count: Int) {
  known = @model.nodes.keys()
  for _ in 0..4 {
    top = [0, known[rng.below(known.size)], rng.below(id_count)][rng.below(3)]
    ids = if @model.nodes.has(top) and rng.below(4) > 0 {
      @model.branch(top)
    } else {
      List.filled_by(id_count, id => id)
    }

    from = random_place(edit rng, ids[rng.below(ids.size)])
    to = random_place(edit rng, ids[rng.below(ids.size)])
    @check_total(top, from, to)
    @check_search(edit rng, top, from, Direction.all[rng.below(2)])
  }
}

fn random_text(edit rng: random.Rng) -> Text { "{rng.below(10)}".repeat(rng.below(4)) }

// Most random steps would be refused, and so would nearly every batch if they were all kept.
fn random_batch(edit rng: random.Rng, model: Model, id_count: Int) -> List<Step> {
  var steps = List<Step>(), draft = copy model
  for _ in 0..rng.below(30) {
    step = random_step(edit rng, id_count, random_text)
    draft.perform(step) catch _ {
      if rng.below(20) > 0 { continue }
    }

    steps.push(step)
  }

  steps
}

fn compare_with_model(seed: u64, id_count: Int, batch_count: Int) {
  var pair = Pair.new(is_joined: seed % 2 == 0), rng = random.new(seed)
  for _ in 0..batch_count {
    pair.apply(random_batch(edit rng, pair.model, id_count))
    pair.check_reads(edit rng, id_count)
  }
}

test "a small, busy tree agrees with the model" (seed: u64) {
  compare_with_model(seed, id_count: 7, batch_count: 12)
}

test "a larger tree agrees with the model over a long run" {
  compare_with_model(each(0, 1, 2, 3), id_count: 60, batch_count: 150)
}

// This isn't associative, so it shows any regrouping.
fn bracketed(left: Text, right: Text) -> Text { "({left} {right})" }

// Every move of this node that would leave it with the same parent and position.
fn Model.idle_moves(self, id: Int) -> List<Step> {
  parent = @parent(id) else return []
  siblings = @nodes[parent].children
  var places: List<Place<Int>> = [:first_in(parent), :last_in(parent)]
  for sibling in siblings { places.extend([:before(sibling), :after(sibling)]) }
  places.retain(place => {
    var moved = copy self
    moved.move(id, place) catch _ { panic("a node can move among its siblings") }
    moved.nodes[parent].children == siblings
  })

  places.map(place => Step.move(id, place))
}

test "a batch gives just the same reports with moves that leave nodes where they are" (seed: u64) {
  var plain = Tree<Int, Text>.new(0, "r", bracketed)
  var padded = Tree<Int, Text>.new(0, "r", bracketed)
  var model = Pair.new(is_joined: true).model, rng = random.new(seed)
  for _ in 0..20 {
    var steps = List<Step>(), padded_steps = List<Step>()
    for _ in 0..rng.below(10) {
      idle = model.idle_moves(rng.below(12))
      if rng.choice(idle) is some(step) { padded_steps.push(step) }
      step = random_step(edit rng, id_count: 12, random_value: random_text)
      model.perform(step) catch _ { continue }
      steps.push(step)
      padded_steps.push(step)
    }

    expect padded.apply(padded_steps) == plain.apply(steps)
  }
}

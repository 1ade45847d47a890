// What a batch means, said of a plain outline that has no summaries, handles or balanced rows. Only
// proofs use it: a Tree refuses just what its outline does, and ends up just as its outline does.
//
// It's the measure of the real code, so it mustn't call any of that.

part order
part proofs/ancestors, proofs/rooted, proofs/idle_moves, proofs/swaps, proofs/folds, proofs/order

import ./batch { Direction, Edit, Found, Place, ReadRefusal, Reason, Refusal }
import ./combiner { Combiner, amount_in }

pub spec data Item<Id: Key + Copy + Owned, Summary: Copy + Owned> {
  value: Summary,
  parent: Id? = none,
  children: List<Id> = [],
  is_opted_out: Bool = false,
}

pub spec data Outline<Id: Key + Copy + Owned, Summary: Copy + Owned> {
  root: Id,
  items: SpecMap<Id, Item<Id, Summary>>,
}

// Why an edit can't be made, and the node that's at fault.
pub data Objection<Id> { id: Id, reason: Reason }

spec data Steps { count: Int }

pub spec fn Outline.new(root: Id, value: Summary) -> Outline<Id, Summary> {
  Outline { root, items: SpecMap<Id, Item<Id, Summary>>().with_entry(root, Item { value }) }
}

pub spec fn Outline.get(self, id: Id) -> Item<Id, Summary>? { @items.get(id) }
pub spec fn Outline.has(self, id: Id) -> Bool { @get(id) is not none }
pub spec fn Outline.parent(self, id: Id) -> Id? { (try @get(id)).parent }

pub spec fn Outline.position(self, id: Id) -> Int? { @children(try @parent(id)).find(id) }

spec fn Outline.ancestor(self, id: Id, steps: Int) -> Id? {
  if steps <= 0 { return id }
  parent = try @parent(id)
  @ancestor(parent, steps - 1)
}

// Whether a node is `top` or is beneath it.
pub spec fn Outline.is_within(self, id: Id, top: Id) -> Bool {
  opaque
  any steps: Steps { @ancestor(id, steps.count) == top }
}

// Whether every node leads up to the root, and no further.
pub spec fn Outline.is_rooted(self) -> Bool {
  opaque
  @has(@root) and @parent(@root) is none and every id: Id {
    if @has(id) { @is_within(id, @root) }
  }
}

// Whether a node's children are just those that have it as their parent, each once.
pub spec fn Outline.lists_its_children(self, id: Id) -> Bool {
  (every child: Id { @children(id).has(child) == (@parent(child) == id) })
    and every at, child in @children(id) { @children(id).find(child) == at }
}

// Whether every node's children are just those that have it as their parent, each once.
pub spec fn Outline.lists_all_children(self) -> Bool {
  opaque
  every id: Id { @lists_its_children(id) }
}

// A node's value, combined from first to last with the fresh folds of the children that count.
pub spec fn Outline.fresh_fold(self, id: Id, combiner: Combiner<Summary>) -> Summary? {
  require @is_rooted()

  @fold_first(@children(id).size, id, combiner)
}

// The same, with only the first `count` of its children.
pub spec fn Outline.fold_first(self, count: Int, id: Id, combiner: Combiner<Summary>) -> Summary? {
  require @is_rooted()
  decreases (@branch_size(id), max(count, 0))

  item = try @get(id)
  child = item.children.get(count - 1) else return item.value
  earlier = @fold_first(count - 1, id, combiner)
  if not @counts_toward(child, id) { return earlier }
  combiner.joined(earlier, @fold_first(@children(child).size, child, combiner))
}

// The exact sum of an amount over a node's value and the branches that count toward it.
pub spec fn Outline.fresh_sum(self, id: Id, amount: fn(Summary) -> Int) -> Int {
  require @is_rooted()

  @sum_first(@children(id).size, id, amount)
}

pub spec fn Outline.sum_first(self, count: Int, id: Id, amount: fn(Summary) -> Int) -> Int {
  require @is_rooted()
  decreases (@branch_size(id), max(count, 0))

  item = @get(id) else return 0
  child = item.children.get(count - 1) else return amount(item.value)
  earlier = @sum_first(count - 1, id, amount)
  if not @counts_toward(child, id) { return earlier }
  earlier + @sum_first(@children(child).size, child, amount)
}

pub spec fn Outline.counts_toward(self, child: Id, parent: Id) -> Bool {
  // This is why a recursion down a branch ends.
  claim if result and @is_rooted() { 0 <= @branch_size(child) < @branch_size(parent) } by {
    @child_is_smaller(parent, child, @items.keys())
    @parents_exist()
  }

  @get(child) is some(item) and item.parent == parent and not item.is_opted_out
}

pub spec fn Outline.branch_size(self, top: Id) -> Int {
  @items.keys().count(id => @is_within(id, top))
}

// Whether each edit can be made, once those before it have been.
pub spec fn Outline.accepts(self, edits: [Edit<Id, Summary>]) -> Bool {
  last = edits.last() else return true
  earlier = edits[..edits.size - 1]
  @accepts(earlier) and @after_all(earlier).objection(last) is none
}

// Whether a refusal names the first edit that can't be made, and says what's wrong with it.
pub spec fn Outline.refuses(self, edits: [Edit<Id, Summary>], refusal: Refusal<Id>) -> Bool {
  step = edits.get(refusal.index) else return false
  earlier = edits[..refusal.index]
  @accepts(earlier)
    and @after_all(earlier).objection(step) == Objection { id: refusal.id, reason: refusal.reason }
}

pub spec fn Outline.objection(self, step: Edit<Id, Summary>) -> Objection<Id>? {
  match step {
    :insert(id, _, place) => {
      if @has(id) { Objection { id, reason: :id_in_use } } else { @objection_to_place(place) }
    }
    :remove(id) => if id == @root {
      Objection { id, reason: :removes_root }
    } else {
      @objection_to_id(id)
    }
    :move(id, place) =>
      @objection_to_id(id) else @objection_to_place(place) else @objection_to_cycle(id, place)
    :swap(id, other) => @objection_to_id(id)
      else @objection_to_id(other)
      else @objection_to_nesting(id, other)
      else @objection_to_nesting(other, id)
    :set(id, _) | :opt_out(id) | :opt_in(id) => @objection_to_id(id)
  }
}

pub spec fn Outline.objection_to_id(self, id: Id) -> Objection<Id>? {
  if @has(id) { none } else { Objection { id, reason: :unknown_id } }
}

pub spec fn Outline.objection_to_place(self, place: Place<Id>) -> Objection<Id>? {
  match place {
    :first_in(id) | :last_in(id) => @objection_to_id(id)
    :before(id) | :after(id) => if id == @root {
      Objection { id, reason: :beside_root }
    } else {
      @objection_to_id(id)
    }
  }
}

spec fn Outline.objection_to_cycle(self, id: Id, place: Place<Id>) -> Objection<Id>? {
  parent = try @parent_at(place)
  if @is_within(parent, id) { Objection { id, reason: :beneath_itself } } else { none }
}

// A node can't take the place of one that's beneath it.
spec fn Outline.objection_to_nesting(self, id: Id, other: Id) -> Objection<Id>? {
  if other != id and @is_within(other, id) {
    Objection { id, reason: :beneath_itself }
  } else {
    none
  }
}

pub spec fn Outline.after_all(self, edits: [Edit<Id, Summary>]) -> Outline<Id, Summary> {
  last = edits.last() else return self
  @after_all(edits[..edits.size - 1]).after(last)
}

// The outline after an edit that it has no objection to.
pub spec fn Outline.after(self, step: Edit<Id, Summary>) -> Outline<Id, Summary> {
  match step {
    :insert(id, value, place) => @with_item(id, Item { value }).attached(id, place)
    :remove(id) => @detached(id).without_branch(id, self)
    :move(id, place) => {
      is_beside_itself = place == :before(id) or place == :after(id)
      if is_beside_itself { self } else { @detached(id).attached(id, place) }
    }
    :swap(id, other) => if id == other { self } else { @swapped(id, other) }
    :set(id, value) => @with_value(id, value)
    :opt_out(id) => @with_opted_out(id, true)
    :opt_in(id) => @with_opted_out(id, false)
  }
}

// Whether an edit is a move that leaves its node with the same parent and position.
pub spec fn Outline.is_idle_move(self, step: Edit<Id, Summary>) -> Bool {
  opaque
  step is :move(id, _)
    and @objection(step) is none
    and @after(step).parent(id) == @parent(id)
    and @after(step).position(id) == @position(id)
}

pub spec fn Outline.are_idle_moves(self, edits: [Edit<Id, Summary>]) -> Bool {
  every at, step in edits { @after_all(edits[..at]).is_idle_move(step) }
}

pub spec fn Outline.attached(self, id: Id, place: Place<Id>) -> Outline<Id, Summary> {
  parent = @parent_at(place) else return self
  siblings = @children(parent)
  at = position_among(siblings, place)
  @with_children(parent, siblings[..at] + [id] + siblings[at..]).with_parent(id, parent)
}

pub spec fn Outline.detached(self, id: Id) -> Outline<Id, Summary> {
  parent = @parent(id) else return self
  siblings = @children(parent)
  others = if siblings.find(id) is some(at) { siblings.without(at) } else { siblings }
  @with_children(parent, others).with_parent(id, none)
}

pub spec fn Outline.swapped(self, a: Id, b: Id) -> Outline<Id, Summary> {
  opaque

  above_a = @parent(a) else return self
  above_b = @parent(b) else return self
  @with_child_at(above_a, @position(a), b)
    .with_child_at(above_b, @position(b), a)
    .with_parent(a, above_b)
    .with_parent(b, above_a)
}

pub spec fn Outline.with_child_at(self, id: Id, position: Int?, child: Id) -> Outline<Id, Summary> {
  at = position else return self
  children = @children(id)
  if 0 <= at < children.size { @with_children(id, children.with_item_at(at, child)) } else { self }
}

// Leaves out the nodes that were within `top` in an earlier outline.
pub spec fn Outline.without_branch(
  self,
  top: Id,
  earlier: Outline<Id, Summary>,
) -> Outline<Id, Summary> {
  opaque

  claim result.root == @root and every id: Id {
    identical(result.get(id), if earlier.is_within(id, top) { none } else { @get(id) })
  }

  Outline { ..self, items: @items.filter((id, _) => not earlier.is_within(id, top)) }
}

pub spec fn Outline.children(self, id: Id) -> [Id] {
  if @get(id) is some(item) { item.children } else { [] }
}

pub spec fn Outline.parent_at(self, place: Place<Id>) -> Id? {
  match place {
    :first_in(parent) | :last_in(parent) => parent
    :before(sibling) | :after(sibling) => @parent(sibling)
  }
}

pub spec fn position_among<Id: Key + Copy + Owned>(siblings: [Id], place: Place<Id>) -> Int {
  claim 0 <= result <= siblings.size

  match place {
    :first_in(_) => 0
    :last_in(_) => siblings.size
    :before(sibling) => siblings.find(sibling) else 0
    :after(sibling) => if siblings.find(sibling) is some(at) { at + 1 } else { 0 }
  }
}

pub spec fn Outline.with_value(self, id: Id, value: Summary) -> Outline<Id, Summary> {
  item = @get(id) else return self
  @with_item(id, Item { ..item, value })
}

pub spec fn Outline.with_opted_out(self, id: Id, is_opted_out: Bool) -> Outline<Id, Summary> {
  item = @get(id) else return self
  @with_item(id, Item { ..item, is_opted_out })
}

pub spec fn Outline.with_parent(self, id: Id, parent: Id?) -> Outline<Id, Summary> {
  item = @get(id) else return self
  @with_item(id, Item { ..item, parent })
}

pub spec fn Outline.with_children(self, id: Id, children: [Id]) -> Outline<Id, Summary> {
  item = @get(id) else return self
  @with_item(id, Item { ..item, children })
}

pub spec fn Outline.with_item(self, id: Id, item: Item<Id, Summary>) -> Outline<Id, Summary> {
  opaque

  claim result.root == @root and every other: Id {
    identical(result.get(other), if other == id { some(item) } else { @get(other) })
  }

  Outline { ..self, items: @items.with_entry(id, item) }
}

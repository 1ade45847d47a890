// Tries a whole batch before any of it is made. A rehearsal only reads the tree, and notes to one
// side how the edits so far would have reshaped it, so a refusal has nothing to undo.

import ./batch { Edit, Place, Reason, Refusal }
import ./hierarchy { Handle, Hierarchy }

// A node of the tree, or the one that the edit at some index would insert.
type Ref<Summary: Copy + Owned> = existing(Handle<Summary>) | inserted(index: Size)

type Rehearsal<Id: Key + Copy + Owned, Summary: Equal + Copy + Owned> {
  tree: read Hierarchy<Id, Summary>,
  // The edit that's being tried.
  index: Size = 0,
  inserted: Map<Id, Ref<Summary>> = Map(),
  new_parents: Map<Ref<Summary>, Ref<Summary>> = Map(),
  // The nodes that have been put under each parent, whether or not they're still there.
  arrivals: Map<Ref<Summary>, List<Ref<Summary>>> = Map(),
  removed: Set<Ref<Summary>> = Set(),
}

pub fn rehearse<Id: Key + Copy + Owned, Summary: Equal + Copy + Owned>(
  tree: Hierarchy<Id, Summary>,
  edits: [Edit<Id, Summary>],
) fails Refusal<Id> {
  var rehearsal = Rehearsal<Id, Summary> { tree }
  for index, step in edits {
    rehearsal.index = index
    rehearsal.perform(step)
  }
}

fn Rehearsal.perform(edit self, step: Edit<Id, Summary>) fails Refusal<Id> {
  match step {
    :insert(id, _, place) => @insert(id, place)
    :remove(id) => @remove(id)
    :move(id, place) => @move(id, place)
    :set(id, _) | :opt_out(id) | :opt_in(id) => _ = @node(id)
  }
}

fn Rehearsal.insert(edit self, id: Id, place: Place<Id>) fails Refusal<Id> {
  if @find(id) is not none { fail @refusal(id, :id_in_use) }
  parent = @parent_at(place)
  node: Ref<Summary> = :inserted(@index)
  @inserted[id] = node
  @put_under(node, parent)
}

// The whole branch is marked now, so that a later edit needn't search a node's ancestors.
fn Rehearsal.remove(edit self, id: Id) fails Refusal<Id> {
  branch = @node(id)
  if @parent(branch) is none { fail @refusal(id, :removes_root) }
  var pending: List<Ref<Summary>> = [branch]
  while pending.pop() is some(node) {
    if @removed.add(node) { pending.append(@children(node)) }
  }
}

fn Rehearsal.move(edit self, id: Id, place: Place<Id>) fails Refusal<Id> {
  node = @node(id)
  parent = @parent_at(place)
  if @parent(node) == parent { return }
  if @is_in_branch(parent, node) { fail @refusal(id, :beneath_itself) }
  @put_under(node, parent)
}

fn Rehearsal.is_in_branch(self, node: Ref<Summary>, branch: Ref<Summary>) -> Bool {
  var ancestor = node
  while ancestor != branch { ancestor = @parent(ancestor) else return false }
  true
}

fn Rehearsal.put_under(edit self, node: Ref<Summary>, parent: Ref<Summary>) {
  @new_parents[node] = parent
  @arrivals.get_or_insert(parent, []).push(node)
}

// These are in no order, and may include repeats and nodes that were already removed.
fn Rehearsal.children(self, node: Ref<Summary>) -> List<Ref<Summary>> {
  var children = copy @arrivals.get(node) else []
  if node is :existing(handle) {
    for child in @tree.nodes.at(handle).row.children() { children.push(:existing(child)) }
  }

  children.retain(child => @parent(child) == node)
  children
}

fn Rehearsal.parent_at(self, place: Place<Id>) -> Ref<Summary> fails Refusal<Id> {
  match place {
    :first_in(id) | :last_in(id) => @node(id)
    :before(id) | :after(id) => @parent(@node(id)) else fail @refusal(id, :beside_root)
  }
}

fn Rehearsal.parent(self, node: Ref<Summary>) -> Ref<Summary>? {
  if @new_parents.get(node) is some(parent) { return parent }
  :existing(handle) = node else panic("an inserted node has a new parent")
  :existing(try @tree.nodes.at(handle).parent())
}

fn Rehearsal.node(self, id: Id) -> Ref<Summary> fails Refusal<Id> {
  @find(id) else fail @refusal(id, :unknown_id)
}

fn Rehearsal.find(self, id: Id) -> Ref<Summary>? {
  node: Ref<Summary> = @inserted.get(id) else :existing(try @tree.nodes.find(id))
  if @removed.has(node) { none } else { node }
}

fn Rehearsal.refusal(self, id: Id, reason: Reason) -> Refusal<Id> {
  Refusal { index: @index, id, reason }
}

// Tries a whole batch before any of it is made. A rehearsal only reads the tree, and notes to one
// side how the edits so far would have reshaped it, so a refusal has nothing to undo.

part proofs/rehearsal

import ./batch { Edit, Place, Reason, Refusal }
import ./hierarchy { Handle, Hierarchy }
import ./outline as plain { Item, Objection, Outline }

// A node of the tree, or the one that the edit at some index would insert.
type Ref<Summary: Copy + Owned> = existing(Handle<Summary>) | inserted(index: Size)

type Rehearsal<Id: Key + Copy + Owned, Summary: Equal + Copy + Owned> {
  tree: read Hierarchy<Id, Summary>,
  // The edit that's being tried.
  index: Size = 0,
  // What the edits before it would have made of the tree.
  outline: ProofOnly<Outline<Id, Summary>>,
  inserted: Map<Id, Ref<Summary>> = Map(),
  new_parents: Map<Ref<Summary>, Ref<Summary>> = Map(),
  // The nodes that have been put under each parent, whether or not they're still there.
  arrivals: Map<Ref<Summary>, List<Ref<Summary>>> = Map(),
  removed: Set<Ref<Summary>> = Set(),
}
  claim every node: Ref<Summary> {
    if @new_parents.get(node) is some(parent) {
      @arrivals.get(parent) is some(arrived) and arrived.has(node)
    }
  }

pub fn rehearse<Id: Key + Copy + Owned, Summary: Equal + Copy + Owned>(
  tree: Hierarchy<Id, Summary>,
  outline: ProofOnly<Outline<Id, Summary>>,
  edits: [Edit<Id, Summary>],
) fails Refusal<Id> {
  spec is_sound = outline.is_rooted() and tree.matches(outline)
  claim if is_sound and succeeds { outline.accepts(edits) }
  claim if is_sound and fails refusal { outline.refuses(edits, refusal) }

  var rehearsal = Rehearsal<Id, Summary> { tree, outline }
  proof if is_sound { tree.has_one_id_each() }

  for index, step in edits {
    spec so_far = outline.after_all(edits[..index])

    invariant if is_sound { outline.accepts(edits[..index]) and so_far.is_rooted() }
    invariant if is_sound {
      rehearsal.mirrors(so_far) and rehearsal.has_only_indexes_below(index)
    }

    rehearsal.index = index
    rehearsal.outline = proof_only(so_far)
    prove if is_sound { rehearsal.is_ready() }
    rehearsal.perform(step)
    proof if is_sound { so_far.stays_rooted(step) }
  }
}

fn Rehearsal.perform(edit self, step: Edit<Id, Summary>) fails Refusal<Id> {
  spec was = old self
  claim if was.is_ready() and succeeds { @follows(was, step) }
  claim if was.is_ready() and fails refusal { was.gives(refusal, was.outline.objection(step)) }

  match step {
    :insert(id, _, place) => @insert(id, place)
    :remove(id) => @remove(id)
    :move(id, place) => @move(id, place)
    :swap(id, other) => @swap(id, other)
    :set(id, _) | :opt_out(id) | :opt_in(id) => _ = @node(id)
  }
}

fn Rehearsal.insert(edit self, id: Id, place: Place<Id>) fails Refusal<Id> {
  spec was = old self
  claim if was.is_ready() and succeeds {
    every value: Summary { @follows(was, :insert(id, value, place)) }
  }

  claim if was.is_ready() and fails refusal {
    every value: Summary {
      was.gives(refusal, was.outline.objection(:insert(id, value, place)))
    }
  }

  if @find(id) is not none { fail @refusal(id, :id_in_use) }
  parent = @parent_at(place)
  node: Ref<Summary> = :inserted(@index)
  @inserted[id] = node
  @put_under(node, parent)
  proof if was.is_ready() {
    prove @has_put(was, id, node, parent)
    prove every value: Summary { @mirrors(was.outline.after(:insert(id, value, place))) } by {
      @insert_mirrors(was, id, value, place, parent)
    }
  }
}

// The whole branch is marked now, so that a later edit needn't search a node's ancestors.
fn Rehearsal.remove(edit self, id: Id) fails Refusal<Id> {
  spec was = old self
  claim if was.is_ready() and succeeds { @follows(was, :remove(id)) }
  claim if was.is_ready() and fails refusal {
    was.gives(refusal, was.outline.objection(:remove(id)))
  }

  branch = @node(id)
  if @parent(branch) is none { fail @refusal(id, :removes_root) }
  @mark_removed(branch)
  proof if was.is_ready() { @removal_mirrors(was, id, branch) }
}

fn Rehearsal.mark_removed(edit self, branch: Ref<Summary>) {
  claim @has_marked(old self, branch)

  var pending: List<Ref<Summary>> = [branch]
  while pending.pop() is some(node) {
    invariant pending.has(branch) or @removed.has(branch)
    invariant every doomed in pending { @is_cut_off(branch, doomed) }
    invariant every other: Ref<Summary> {
      if (old @removed).has(other) { @removed.has(other) }
    }

    invariant every other: Ref<Summary> {
      if @removed.has(other) { (old @removed).has(other) or @is_cut_off(branch, other) }
    }

    invariant every other: Ref<Summary> {
      if @parent_of(other) is some(parent) and @removed.has(parent) {
        (old @removed).has(parent) or @removed.has(other) or pending.has(other)
      }
    }

    if @removed.add(node) { pending.append(@children(node)) }
  }
}

fn Rehearsal.move(edit self, id: Id, place: Place<Id>) fails Refusal<Id> {
  spec was = old self
  claim if was.is_ready() and succeeds { @follows(was, :move(id, place)) }
  claim if was.is_ready() and fails refusal {
    was.gives(refusal, was.outline.objection(:move(id, place)))
  }

  node = @node(id)
  parent = @parent_at(place)
  if @parent(node) != parent {
    if @is_in_branch(parent, node) { fail @refusal(id, :beneath_itself) }
    @put_under(node, parent)
  }

  proof if was.is_ready() {
    prove was.mirrors_at(was.outline, id)
    if was.outline.parent(id) is some(above) { was.outline.has_no_cycle(id, above) }
    @move_mirrors(was, id, place, node, parent)
  }
}

fn Rehearsal.swap(edit self, id: Id, other_id: Id) fails Refusal<Id> {
  spec was = old self
  claim if was.is_ready() and succeeds { @follows(was, :swap(id, other_id)) }
  claim if was.is_ready() and fails refusal {
    was.gives(refusal, was.outline.objection(:swap(id, other_id)))
  }

  node = @node(id)
  other = @node(other_id)
  (parent, other_parent) = (@parent(node), @parent(other))
  proof if was.is_ready() { was.siblings_are_apart(id, other_id, node, other) }
  if parent != other_parent {
    if @is_in_branch(other, node) { fail @refusal(id, :beneath_itself) }
    if @is_in_branch(node, other) { fail @refusal(other_id, :beneath_itself) }
    @put_under(node, other_parent else panic("every other node is beneath the root"))
    @put_under(other, parent else panic("every other node is beneath the root"))
  }

  proof if was.is_ready() { @swap_mirrors(was, id, other_id, node, other) }
}

fn Rehearsal.is_in_branch(self, node: Ref<Summary>, branch: Ref<Summary>) -> Bool {
  claim every id: Id {
    every top: Id {
      if @is_ready() and @ref_of(id) == node and @ref_of(top) == branch {
        result == @outline.is_within(id, top)
      }
    }
  }

  var ancestor = node
  while ancestor != branch {
    invariant every id: Id {
      every top: Id {
        if @is_ready() and @ref_of(id) == node and @ref_of(top) == branch {
          any reached: Id {
            @ref_of(reached) == ancestor
              and @outline.is_within(reached, top) == @outline.is_within(id, top)
          }
        }
      }
    }

    proof @outline.within_by_parents()
    ancestor = @parent(ancestor) else return false
  }

  proof @outline.within_by_parents()
  true
}

fn Rehearsal.put_under(edit self, node: Ref<Summary>, parent: Ref<Summary>) {
  @new_parents[node] = parent
  @arrivals.get_or_insert(parent, []).push(node)
}

// These are in no order, and may include repeats and nodes that were already removed.
fn Rehearsal.children(self, node: Ref<Summary>) -> List<Ref<Summary>> {
  claim every child: Ref<Summary> { result.has(child) == (@parent_of(child) == node) }

  var children = copy @arrivals.get(node) else []
  if node is :existing(handle) {
    seated = @tree.nodes.at(handle).row.children()
    for at, child in seated {
      invariant every arrival: Ref<Summary> {
        if @new_parents.get(arrival) == node { children.has(arrival) }
      }

      invariant every earlier in seated[..at] { children.has(:existing(earlier)) }

      children.push(:existing(child))
    }

    prove every child: Handle<Summary> {
      if @tree.parent_of(child) == handle { seated.has(child) }
    }
  }

  prove every child: Ref<Summary> {
    if @parent_of(child) == node { children.has(child) }
  }

  children.retain(child => @parent(child) == node)
  children
}

fn Rehearsal.parent_at(self, place: Place<Id>) -> Ref<Summary> fails Refusal<Id> {
  claim if @is_ready() and succeeds { @is_parent_at(place, result) }
  claim if @is_ready() and fails refusal { @gives(refusal, @outline.objection_to_place(place)) }

  match place {
    :first_in(id) | :last_in(id) => @node(id)
    :before(id) | :after(id) => @parent(@node(id)) else fail @refusal(id, :beside_root)
  }
}

fn Rehearsal.parent(self, node: Ref<Summary>) -> Ref<Summary>? {
  claim result == @parent_of(node)

  if @new_parents.get(node) is some(parent) { return parent }
  :existing(handle) = node else panic("an inserted node has a new parent")
  :existing(try @tree.nodes.at(handle).parent())
}

fn Rehearsal.node(self, id: Id) -> Ref<Summary> fails Refusal<Id> {
  @find(id) else fail @refusal(id, :unknown_id)
}

fn Rehearsal.find(self, id: Id) -> Ref<Summary>? {
  claim result == @ref_of(id)

  node: Ref<Summary> = @inserted.get(id) else :existing(try @tree.nodes.find(id))
  if @removed.has(node) { none } else { node }
}

fn Rehearsal.refusal(self, id: Id, reason: Reason) -> Refusal<Id> {
  Refusal { index: @index, id, reason }
}

// A whole branch, written as one nested value.

import ./batch { Edit, Place }

pub data Branch<Id: Copy + Owned, Summary: Copy + Owned> {
  id: Id,
  value: Summary,
  children: List<Branch<Id, Summary>> = [],
  is_opted_out: Bool = false,
}

// The edits that insert this whole branch at a place.
pub fn Branch.inserts(self, place: Place<Id>) -> List<Edit<Id, Summary>> {
  var edits: List<Edit<Id, Summary>> = [:insert(@id, @value, place)]
  edits.append(edits_to_fill(self))
  edits
}

// The edits that complete a branch whose top node is already in the tree.
pub fn edits_to_fill<Id: Copy + Owned, Summary: Copy + Owned>(
  top: Branch<Id, Summary>,
) -> List<Edit<Id, Summary>> {
  var edits = List<Edit<Id, Summary>>()

  // A branch may be deeper than the stack, so this doesn't recurse.
  var pending: List<read Branch<Id, Summary>> = [top]
  while pending.pop() is some(branch) {
    if branch.is_opted_out { edits.push(:opt_out(branch.id)) }
    for child in branch.children {
      edits.push(:insert(child.id, child.value, :last_in(branch.id)))
      pending.push(child)
    }
  }

  edits
}

// What a caller sends to a tree, and what it gets back.

// A position among siblings: at one end of a parent's children, or next to a sibling. To a total or
// a search, it's a point in outline order.
pub type Place<Id> =
  | first_in(parent: Id)
  | last_in(parent: Id)
  | before(sibling: Id)
  | after(sibling: Id)

// The node that a place names.
pub fn Place.id(self) -> read Id {
  match self {
    :first_in(id) | :last_in(id) | :before(id) | :after(id) => id
  }
}

pub type Edit<Id, Summary> =
  | insert(id: Id, value: Summary, place: Place<Id>)
  // Removes the node and everything beneath it.
  | remove(id: Id)
  // Moves the node and everything beneath it.
  | move(id: Id, place: Place<Id>)
  // Puts each node, with everything beneath it, where the other was. Neither can be beneath the
  // other.
  | swap(id: Id, other: Id)
  | set(id: Id, value: Summary)
  // Leaves the node's branch out of its parent's summary, wherever it moves, until it opts in
  // again.
  | opt_out(id: Id)
  | opt_in(id: Id)

// A node's summary on each side of a batch, or none on a side where it wasn't in the tree.
pub data Change<Id, Summary> { id: Id, before: Summary?, after: Summary? }

// A summary's own equality may panic. A proof can ask whether this returns, but can't ask that of
// `==`, so claims compare summaries only through the two functions below.
pub fn are_equal<Summary: Equal>(before: Summary?, after: Summary?) -> Bool { before == after }

// Whether `==` returns, and tells the two apart.
pub spec fn is_changed<Summary: Equal>(before: Summary?, after: Summary?) -> Bool {
  are_equal(before, after) returns _ and not are_equal(before, after)
}

// Whether there's nothing to report. A NaN that's left alone is unchanged, though it isn't equal.
pub spec fn is_unchanged<Summary: Equal>(before: Summary?, after: Summary?) -> Bool {
  identical(before, after) or (are_equal(before, after) returns _ and are_equal(before, after))
}

// The first edit that couldn't be made, by its index in the batch, and the node that's at fault.
pub data Refusal<Id> { index: Size, id: Id, reason: Reason }

pub table Reason | description: Str {
  unknown_id     | "isn't in the tree"
  id_in_use      | "is already in the tree"
  beside_root    | "is the root, which can't have siblings"
  removes_root   | "is the root, which can't be removed"
  beneath_itself | "would be beneath itself"
}

Refusal<Id: Shown> is Shown {
  fn text(self) -> Text { "edit {@index} was refused: {@id} {@reason.description}" }
}

pub type Direction = forward | backward

// The node that a search stopped at, and the total of those that it passed over, if there were any.
pub data Found<Id, Summary> { id: Id, passed_over: Summary? }

// Why a total or a search can't be made, and the first id that's at fault.
pub data ReadRefusal<Id> { id: Id, reason: ReadReason }

pub table ReadReason | description: Str {
  unknown_id         | "isn't in the tree"
  outside_branch     | "is outside the branch"
}

ReadRefusal<Id: Shown> is Shown {
  fn text(self) -> Text { "a read was refused: {@id} {@reason.description}" }
}

// Generic code is proved for the types and functions that it's given, so this file gives it some.
// The package's users can't import it.

import ./subtotals { Change, Edit, Tree }

// A summary that depends on the order of its parts, and has no inverse and no identity.
pub data Readings { first: Int, last: Int, highest: Int }

fn in_sequence(left: Readings, right: Readings) -> Readings {
  Readings { first: left.first, last: right.last, highest: max(left.highest, right.highest) }
}

pub fn start(root: Int, value: Readings) -> Tree<Int, Readings> {
  // So `Tree.summary_is_fold` applies to this tree, after any batches.
  claim result.is_lawful()

  Tree<Int, Readings>.new(root, value, in_sequence)
}

pub fn send(
  edit tree: Tree<Int, Readings>,
  edits: [Edit<Int, Readings>],
) -> List<Change<Int, Readings>> {
  tree.apply(edits)
}

fn hotter(left: F64, right: F64) -> F64 {
  if right > left { right } else { left }
}

// The claims also have to hold of floats, where 0.0 equals -0.0 and NaN equals nothing.
pub fn send_floats(edits: [Edit<Int, F64>]) -> List<Change<Int, F64>> {
  var tree = Tree<Int, F64>.new(0, 0.0, hotter)
  tree.apply(edits)
}

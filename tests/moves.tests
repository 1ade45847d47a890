// Moving a node to where it already is.

import subtotals { Change, Refusal, Tree }
import ./helpers { add_floats, joined, tree_of }

test "a move to where the node already is doesn't change a float's last digit" {
  var tree = Tree<Int, F64>.new(0, 0.0, add_floats)
  _ = tree.apply([
    :insert(1, 0.3, :last_in(0)),
    :insert(2, 0.1, :last_in(0)),
    :insert(3, 0.1, :last_in(0)),
    :insert(4, 0.1, :last_in(0)),
  ])

  changes = tree.apply([
    each(:move(2, :after(1)), :move(2, :before(3)), :move(1, :first_in(0)), :move(4, :last_in(0))),
  ])

  expect changes.is_empty() and tree.summary(0) == 0.6000000000000001
}

test "a move is judged by where its node is at that point in the batch" {
  var tree = tree_of<Text>(["RA", "RB", "RC"], joined, id => id.lower_ascii())
  expect tree.apply([:move("C", :first_in("R")), :move("A", :first_in("R"))])
    == [Change { id: "R", before: "rabc", after: "racb" }]
}

test "a move to a new parent is made, even if the outline order stays the same" {
  var tree = tree_of<Text>(["RA", "AB"], joined, id => id.lower_ascii())
  expect tree.apply([:move("B", :after("A"))]) == [Change { id: "A", before: "ab", after: "a" }]
  expect tree.parent("B") == "R"
}

test "the root still can't be moved, or swapped with another node" {
  var tree = tree_of<Text>(["RA", "AB"], joined, id => id.lower_ascii())
  expect tree.apply([
    each(:move("R", :first_in("R")), :swap("R", "B"), :swap("B", "R")),
  ]) fails Refusal { id: "R", reason: :beneath_itself, .. }
}

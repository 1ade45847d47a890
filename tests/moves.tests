// Moving a node to another place, or to where it already is.

import subtotals { Change, Refusal, Tree }
import ./helpers { add_floats, joined, letters, small_tree, tree_of }

test "a move reports both parents, and not an ancestor whose summary is the same" {
  var tree = small_tree()
  expect tree.apply([:move("y", :before("b"))]) == [Change { id: "a", before: "AXY", after: "AX" }]
  expect tree.apply([:move("x", :last_in("b"))]).sorted_by(change => change.id) == [
    Change { id: "a", before: "AX", after: "A" },
    Change { id: "b", before: "B", after: "BX" },
    Change { id: "r", before: "RAXYB", after: "RAYBX" },
  ]
}

test "a node can't go beneath itself" {
  var tree = small_tree()
  id = each("a", "r")
  expect tree.apply([:move(id, each(:first_in("a"), :last_in("x"), :before("y")))]) fails Refusal {
    reason: :beneath_itself,
    ..,
  }
}

test "two moves that only make a cycle together change nothing" {
  var tree = small_tree()
  expect tree.apply([
    :set("b", "?"),
    :move("b", :last_in("x")),
    :move("a", :last_in("b")),
  ]) fails Refusal { index: 2, id: "a", reason: :beneath_itself }
  expect tree.summary("r") == "RAXYB" and tree.parent("b") == "r" and tree.value("b") == "B"
}

test "the root can't be moved" {
  var tree = tree_of<Text>(["RA", "AB"], joined, id => id.lower_ascii())
  expect tree.apply([:move("R", :first_in("R"))]) fails Refusal {
    id: "R",
    reason: :beneath_itself,
    ..,
  }
}

test "a move's own id is judged first, then its place, and then whether it makes a cycle" {
  var tree = letters()
  expect tree.apply([:move("Z", :before("R"))]) fails Refusal { id: "Z", reason: :unknown_id, .. }
  expect tree.apply([:move("R", :before("R"))]) fails Refusal { id: "R", reason: :beside_root, .. }
}

test "a parent can move beneath its child, if the child moves out first" {
  var tree = small_tree()
  expect tree.apply([:move("a", :last_in("x")), :move("x", :first_in("r"))]) fails Refusal {
    index: 0,
    id: "a",
    reason: :beneath_itself,
  }

  _ = tree.apply([:move("x", :first_in("r")), :move("a", :last_in("x"))])
  expect tree.summary("r") == "RXAYB"
}

test "a removal takes what was moved in, and spares what was moved out" {
  var tree = small_tree()
  _ = tree.apply([
    :move("x", :last_in("r")),
    :move("b", :last_in("y")),
    :remove("a"),
    :set("x", "!"),
  ])
  expect tree.summary("r") == "R!" and tree.size() == 2
}

test "a move to where the node already is changes nothing" {
  var tree = small_tree()
  expect tree.apply([:move("x", each(:first_in("a"), :before("y"), :before("x"), :after("x")))])
    .is_empty()
  expect tree.children("a") == ["x", "y"]
}

test "a move to where the node already is doesn't change a float's last digit" {
  var tree = Tree<Int, F64>.new(0, 0.0, add_floats)
  _ = tree.apply([
    :insert(1, 0.3, :last_in(0)),
    :insert(2, 0.1, :last_in(0)),
    :insert(3, 0.1, :last_in(0)),
    :insert(4, 0.1, :last_in(0)),
  ])

  changes = tree.apply([
    each(:move(2, :after(1)), :move(2, :before(3)), :move(1, :first_in(0)), :move(4, :last_in(0))),
  ])

  expect changes.is_empty() and tree.summary(0) == 0.6000000000000001
}

test "a move to where the node already is doesn't reorder its batch's other reports" {
  var tree = letters(), without_move = letters()
  changes = tree.apply([:move("G", :first_in("F")), :set("B", "x"), :set("G", "y")])
  expect changes == without_move.apply([:set("B", "x"), :set("G", "y")])
  expect changes[4..] == [Change { id: "R", before: "rabcfgh", after: "raxcfyh" }]
}

test "a move is judged by where its node is at that point in the batch" {
  var tree = tree_of<Text>(["RA", "RB", "RC"], joined, id => id.lower_ascii())
  expect tree.apply([:move("C", :first_in("R")), :move("A", :first_in("R"))])
    == [Change { id: "R", before: "rabc", after: "racb" }]
}

test "a move to a new parent is made, even if the outline order stays the same" {
  var tree = tree_of<Text>(["RA", "AB"], joined, id => id.lower_ascii())
  expect tree.apply([:move("B", :after("A"))]) == [Change { id: "A", before: "ab", after: "a" }]
  expect tree.parent("B") == "R"
}

// Batches of inserts, removals and new values, and their reports and refusals.

import subtotals { Change, Refusal, Tree }
import ./helpers { larger, letters, small_tree }

test "a summary is the node's value, and then its children's summaries in order" {
  tree = small_tree()
  expect tree.summary("r") == "RAXYB" and tree.summary("a") == "AXY" and tree.summary("x") == "X"
  expect tree.value("a") == "A" and tree.parent("a") == "r" and tree.children("a") == ["x", "y"]
  expect tree.root == "r" and tree.parent("r") is none and tree.size() == 5
  expect not tree.has("z") and tree.summary("z") is none and tree.children("z") is none
}

test "an insert reports the new node, and then its ancestors" {
  var tree = small_tree()
  expect tree.apply([:insert("n", "N", each(:before("y"), :after("x")))]) == [
    Change { id: "n", before: none, after: "N" },
    Change { id: "a", before: "AXY", after: "AXNY" },
    Change { id: "r", before: "RAXYB", after: "RAXNYB" },
  ]
}

test "a maximum falls when its largest value does, and ignores the others" {
  var tree = Tree<Int, Int>.new(0, -50, larger)
  _ = tree.apply([:insert(1, -1, :last_in(0)), :insert(2, -9, :last_in(0))])
  expect tree.apply([:set(2, -7)]) == [Change { id: 2, before: -9, after: -7 }]
  expect tree.apply([:set(1, -8)])
    == [Change { id: 1, before: -1, after: -8 }, Change { id: 0, before: -1, after: -7 }]
}

test "edits that cancel out aren't reported" {
  var tree = small_tree()
  expect tree.apply([]).is_empty()
  expect tree.apply([:set("x", "?"), :set("x", "X")]).is_empty()
  expect tree.apply([:set("x", "XY"), :set("y", "")]).map(change => change.id).sorted()
    == ["x", "y"]
}

test "a refusal names the edit and the node, and the edits before it aren't made" {
  var tree = small_tree()
  expect tree.apply([:set("x", "?"), :insert("n", "N", :last_in("z"))]) fails Refusal {
    index: 1,
    id: "z",
    reason: :unknown_id,
  }

  expect tree.apply([:insert("b", "?", :last_in("a"))]) fails Refusal { reason: :id_in_use, .. }
  expect tree.apply([:insert("n", "N", :after("r"))]) fails Refusal { reason: :beside_root, .. }
  expect tree.value("x") == "X" and tree.summary("r") == "RAXYB"
}

test "an insert's own id is judged before its place" {
  var tree = letters()
  expect tree.apply([:insert("A", "a", :last_in("Z"))]) fails Refusal {
    index: 0,
    id: "A",
    reason: :id_in_use,
  }
}

test "a refusal can be printed" {
  refusal = Refusal<Int> { index: 3, id: 7, reason: :unknown_id }
  expect "{refusal}" == "edit 3 was refused: 7 isn't in the tree"
}

test "a removal reports the whole branch, and then its ancestors" {
  var tree = small_tree()
  changes = tree.apply([:remove("a")])
  expect changes[..3].sorted_by(change => change.id) == [
    Change { id: "a", before: "AXY", after: none },
    Change { id: "x", before: "X", after: none },
    Change { id: "y", before: "Y", after: none },
  ]

  expect changes[3..] == [Change { id: "r", before: "RAXYB", after: "RB" }]
  expect tree.size() == 2 and not tree.has("x")
}

test "an edit can't name a node whose ancestor was just removed, or remove the root" {
  var tree = small_tree()
  expect tree.apply([:remove("a"), :set("x", "?")]) fails Refusal {
    index: 1,
    id: "x",
    reason: :unknown_id,
  }

  expect tree.apply([:remove("r")]) fails Refusal { reason: :removes_root, .. }
}

test "a node that comes and goes, or goes and comes back the same, isn't reported" {
  var tree = small_tree()
  expect tree.apply([:insert("n", "N", :last_in("x")), :remove("n")]).is_empty()
  expect tree.apply([:remove("b"), :insert("b", "B", :after("a"))]).is_empty()
}

test "a node that goes and comes back is reported once, and starts afresh" {
  var tree = letters()
  expect tree.apply([:remove("D"), :insert("D", "d", :after("A"))]) == [
    Change { id: "E", before: "e", after: none },
    Change { id: "D", before: "de", after: "d" },
    Change { id: "R", before: "rabcfgh", after: "rabcdfgh" },
  ]

  expect tree.children("D") == [] and tree.is_opted_out("D") == false and tree.size() == 8
}

test "a node that comes back the same isn't reported with the branch that it was removed in" {
  var tree = letters()
  changes = tree.apply([
    :remove("A"),
    :remove("D"),
    :remove("F"),
    :remove("H"),
    :insert("B", "b", :first_in("R")),
  ])

  expect changes[..7].map(change => change.id).sorted() == ["A", "C", "D", "E", "F", "G", "H"]
  expect changes[..7].all(change => change.after is none)
  expect changes[7..] == [Change { id: "R", before: "rabcfgh", after: "rb" }]
  expect tree.size() == 2 and tree.position("B") == 0
}

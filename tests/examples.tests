import subtotals { Branch, Change, Refusal, Tree }
import ./helpers { add, joined, larger, small_tree }

test "a summary is the node's value, and then its children's summaries in order" {
  tree = small_tree()
  expect tree.summary("r") == "RAXYB" and tree.summary("a") == "AXY" and tree.summary("x") == "X"
  expect tree.value("a") == "A" and tree.parent("a") == "r" and tree.children("a") == ["x", "y"]
  expect tree.root == "r" and tree.parent("r") is none and tree.size() == 5
  expect not tree.has("z") and tree.summary("z") is none and tree.children("z") is none
}

test "an insert reports the new node, and then its ancestors" {
  var tree = small_tree()
  expect tree.apply([:insert("n", "N", each(:before("y"), :after("x")))]) == [
    Change { id: "n", before: none, after: "N" },
    Change { id: "a", before: "AXY", after: "AXNY" },
    Change { id: "r", before: "RAXYB", after: "RAXNYB" },
  ]
}

test "a maximum falls when its largest value does, and ignores the others" {
  var tree = Tree<Int, Int>.new(0, -50, larger)
  _ = tree.apply([:insert(1, -1, :last_in(0)), :insert(2, -9, :last_in(0))])
  expect tree.apply([:set(2, -7)]) == [Change { id: 2, before: -9, after: -7 }]
  expect tree.apply([:set(1, -8)])
    == [Change { id: 1, before: -1, after: -8 }, Change { id: 0, before: -1, after: -7 }]
}

test "edits that cancel out aren't reported" {
  var tree = small_tree()
  expect tree.apply([]).is_empty()
  expect tree.apply([:set("x", "?"), :set("x", "X")]).is_empty()
  expect tree.apply([:set("x", "XY"), :set("y", "")]).map(change => change.id).sorted()
    == ["x", "y"]
}

test "a refusal names the edit and the node, and the edits before it aren't made" {
  var tree = small_tree()
  expect tree.apply([:set("x", "?"), :insert("n", "N", :last_in("z"))]) fails Refusal {
    index: 1,
    id: "z",
    reason: :unknown_id,
  }

  expect tree.apply([:insert("b", "?", :last_in("a"))]) fails Refusal { reason: :id_in_use, .. }
  expect tree.apply([:insert("n", "N", :after("r"))]) fails Refusal { reason: :beside_root, .. }
  expect tree.value("x") == "X" and tree.summary("r") == "RAXYB"
}

test "a refusal can be printed" {
  refusal = Refusal<Int> { index: 3, id: 7, reason: :unknown_id }
  expect "{refusal}" == "edit 3 was refused: 7 isn't in the tree"
}

test "a removal reports the whole branch, and then its ancestors" {
  var tree = small_tree()
  changes = tree.apply([:remove("a")])
  expect changes[..3].sorted_by(change => change.id) == [
    Change { id: "a", before: "AXY", after: none },
    Change { id: "x", before: "X", after: none },
    Change { id: "y", before: "Y", after: none },
  ]

  expect changes[3..] == [Change { id: "r", before: "RAXYB", after: "RB" }]
  expect tree.size() == 2 and not tree.has("x")
}

test "an edit can't name a node whose ancestor was just removed, or remove the root" {
  var tree = small_tree()
  expect tree.apply([:remove("a"), :set("x", "?")]) fails Refusal {
    index: 1,
    id: "x",
    reason: :unknown_id,
  }

  expect tree.apply([:remove("r")]) fails Refusal { reason: :removes_root, .. }
}

test "a node that comes and goes, or goes and comes back the same, isn't reported" {
  var tree = small_tree()
  expect tree.apply([:insert("n", "N", :last_in("x")), :remove("n")]).is_empty()
  expect tree.apply([:remove("b"), :insert("b", "B", :after("a"))]).is_empty()
}

test "a move reports both parents, and not an ancestor whose summary is the same" {
  var tree = small_tree()
  expect tree.apply([:move("y", :before("b"))]) == [Change { id: "a", before: "AXY", after: "AX" }]
  expect tree.apply([:move("x", :last_in("b"))]).sorted_by(change => change.id) == [
    Change { id: "a", before: "AX", after: "A" },
    Change { id: "b", before: "B", after: "BX" },
    Change { id: "r", before: "RAXYB", after: "RAYBX" },
  ]
}

test "a move to where the node already is changes nothing" {
  var tree = small_tree()
  expect tree.apply([:move("x", each(:first_in("a"), :before("y"), :before("x"), :after("x")))])
    .is_empty()
  expect tree.children("a") == ["x", "y"]
}

test "a node can't go beneath itself" {
  var tree = small_tree()
  id = each("a", "r")
  expect tree.apply([:move(id, each(:first_in("a"), :last_in("x"), :before("y")))]) fails Refusal {
    reason: :beneath_itself,
    ..,
  }
}

test "two moves that only make a cycle together change nothing" {
  var tree = small_tree()
  expect tree.apply([
    :set("b", "?"),
    :move("b", :last_in("x")),
    :move("a", :last_in("b")),
  ]) fails Refusal { index: 2, id: "a", reason: :beneath_itself }
  expect tree.summary("r") == "RAXYB" and tree.parent("b") == "r" and tree.value("b") == "B"
}

test "a parent and its child can swap, if the child moves out first" {
  var tree = small_tree()
  expect tree.apply([:move("a", :last_in("x")), :move("x", :first_in("r"))]) fails Refusal {
    index: 0,
    id: "a",
    reason: :beneath_itself,
  }

  _ = tree.apply([:move("x", :first_in("r")), :move("a", :last_in("x"))])
  expect tree.summary("r") == "RXAYB"
}

test "a removal takes what was moved in, and spares what was moved out" {
  var tree = small_tree()
  _ = tree.apply([
    :move("x", :last_in("r")),
    :move("b", :last_in("y")),
    :remove("a"),
    :set("x", "!"),
  ])
  expect tree.summary("r") == "R!" and tree.size() == 2
}

test "a branch that opts out keeps its own summaries, and counts again when it opts in" {
  var tree = small_tree()
  expect tree.apply([:opt_out("a")]) == [Change { id: "r", before: "RAXYB", after: "RB" }]
  expect tree.apply([:set("x", "!")]) == [
    Change { id: "x", before: "X", after: "!" },
    Change { id: "a", before: "AXY", after: "A!Y" },
  ]
  expect tree.apply([:opt_in("a")]) == [Change { id: "r", before: "RB", after: "RA!YB" }]
}

test "a branch stays opted out when it moves" {
  var tree = small_tree()
  _ = tree.apply([:opt_out("a")])
  expect tree.apply([:move("a", :last_in("b"))]).is_empty()
  expect tree.is_opted_out("a") == true and tree.children("b") == ["a"]
}

test "opting out changes no summary for the root, or for a node that was just inserted" {
  var tree = small_tree()
  expect tree.apply([:opt_out("r"), :insert("n", "N", :last_in("a")), :opt_out("n")])
    == [Change { id: "n", before: none, after: "N" }]
}

fn outline() -> Branch<Text, Text> {
  hidden = Branch<Text, Text> {
    id: "o",
    value: "O",
    is_opted_out: true,
    children: [Branch { id: "p", value: "P" }],
  }

  Branch {
    id: "m",
    value: "M",
    children: [Branch { id: "n", value: "N" }, hidden, Branch { id: "q", value: "Q" }],
  }
}

test "a tree can start from nested branches" {
  tree = Tree.of(outline(), joined)
  expect tree.root == "m" and tree.children("m") == ["n", "o", "q"]
  expect tree.summary("m") == "MNQ" and tree.summary("o") == "OP"
}

test "nested branches can't repeat an id" {
  var top = outline()
  top.children.push(Branch { id: "p", value: "?" })
  expect Tree.of(top, joined) fails Refusal { id: "p", reason: :id_in_use, .. }
}

test "a whole branch can be inserted in one batch" {
  var tree = small_tree()
  expect tree.apply(outline().inserts(:before("b"))).size == 6
  expect tree.summary("r") == "RAXYMNQB"
}

test "values that are only neighbors partway through a batch are never combined" {
  var tree = Tree<Int, Int>.new(0, 0, add)
  _ = tree.apply([:insert(1, Int.max_value(), :last_in(0))])
  changes = tree.apply([:insert(2, Int.max_value(), :last_in(0)), :remove(1)])
  expect changes.map(change => change.id) == [1, 2]
}

fn latest(_left: F64, right: F64) -> F64 { right }

test "== decides whether a summary has changed" {
  var tree = Tree<Int, F64>.new(0, 0.0, latest)
  expect tree.apply([:set(0, -0.0)]).is_empty()
  _ = tree.apply([:set(0, 0.0 / 0.0)])
  expect tree.apply([:set(0, 0.0 / 0.0)]).size == 1
}

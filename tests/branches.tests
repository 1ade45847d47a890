// Nested branches. After a few examples, these tests draw branches, and compare the trees that they
// become with the branches themselves.

import subtotals { Branch, Place, Refusal, Tree }
import ./helpers { joined, small_tree }

fn nested_example() -> Branch<Text, Text> {
  hidden = Branch<Text, Text> {
    id: "o",
    value: "O",
    is_opted_out: true,
    children: [Branch { id: "p", value: "P" }],
  }

  Branch {
    id: "m",
    value: "M",
    children: [Branch { id: "n", value: "N" }, hidden, Branch { id: "q", value: "Q" }],
  }
}

test "a tree can start from nested branches" {
  tree = Tree.of(nested_example(), joined)
  expect tree.root == "m" and tree.children("m") == ["n", "o", "q"]
  expect tree.summary("m") == "MNQ" and tree.summary("o") == "OP"
}

test "nested branches can't repeat an id" {
  var top = nested_example()
  top.children.push(Branch { id: "p", value: "?" })
  expect Tree.of(top, joined) fails Refusal { id: "p", reason: :id_in_use, .. }
}

test "a whole branch can be inserted in one batch" {
  var tree = small_tree()
  expect tree.apply(nested_example().inserts(:before("b"))).size == 6
  expect tree.summary("r") == "RAXYMNQB"
}

type Nested = Branch<Int, Text>

// A node to add to a branch. `under` picks its parent from the nodes before it.
data Sprout { under: u8, is_opted_out: Bool }

// Any shape can be drawn this way. The top's id is 0, and the sprouts' ids count up from 1.
fn grow(sprouts: [Sprout], is_top_opted_out: Bool = false) -> Nested {
  var nodes = [Nested { id: 0, value: "0,", is_opted_out: is_top_opted_out }]
    + List<Nested>.filled_by(sprouts.size, at => Nested {
      id: at + 1,
      value: "{at + 1},",
      is_opted_out: sprouts[at].is_opted_out,
    })

  for at, sprout in reverse sprouts {
    child = nodes.remove(at + 1)
    nodes[Int(sprout.under) % (at + 1)].children.insert(0, child)
  }

  nodes.remove(0)
}

fn fold(branch: Nested) -> Text {
  counted = branch.children.filter(child => not child.is_opted_out)
  branch.value + counted.map(child => fold(child)).join("")
}

fn check_branch(tree: Tree<Int, Text>, branch: Nested, parent: Int?) {
  expect tree.parent(branch.id) == parent
  expect tree.value(branch.id) == branch.value
  expect tree.is_opted_out(branch.id) == branch.is_opted_out
  expect tree.children(branch.id) == branch.children.map(child => child.id)
  expect tree.summary(branch.id) == fold(branch)
  for child in branch.children { check_branch(tree, child, branch.id) }
}

fn rename(edit branch: Nested, from: Int, to: Int) {
  if branch.id == from { branch.id = to }
  for edit child in branch.children { rename(edit child, from, to) }
}

// The root -1 has the children -2 and -3.
fn host() -> Tree<Int, Text> {
  var tree = Tree<Int, Text>.new(-1, "R", joined)
  _ = tree.apply([:insert(-2, "A", :last_in(-1)), :insert(-3, "B", :last_in(-1))])
  tree
}

test "a drawn branch becomes the same tree" (sprouts: List<Sprout>, is_top_opted_out: Bool) {
  top = grow(sprouts, is_top_opted_out)
  tree = Tree.of(top, joined)
  expect tree.root == 0 and tree.size() == sprouts.size + 1
  check_branch(tree, top, none)
}

test "a drawn branch is inserted whole at any place" (sprouts: List<Sprout>, is_opted_out: Bool) {
  top = grow(sprouts, is_opted_out)
  share = if is_opted_out { "" } else { fold(top) }
  cases: List<(Place<Int>, List<Int>, Text)> = [
    (:first_in(-1), [0, -2, -3], "R{share}AB"),
    (:after(-2), [-2, 0, -3], "RA{share}B"),
    (:before(-3), [-2, 0, -3], "RA{share}B"),
    (:last_in(-1), [-2, -3, 0], "RAB{share}"),
  ]
  for (place, children, summary) in cases {
    var tree = host()
    changes = tree.apply(top.inserts(place))
    expect changes.count(change => change.before is none) == sprouts.size + 1
    expect tree.children(-1) == children and tree.summary(-1) == summary
    check_branch(tree, top, -1)
  }
}

test "a drawn branch that repeats an id is refused" (
  first: Sprout,
  others: List<Sprout>,
  picks: (u8, u8),
) {
  var top = grow([first] + others)
  later = 1 + Int(picks.0) % (others.size + 1)
  repeated = Int(picks.1) % later
  rename(edit top, later, repeated)
  expect Tree.of(top, joined) fails Refusal { id, reason: :id_in_use, .. } and id == repeated

  var tree = host()
  expect tree.apply(top.inserts(:after(-2))) fails Refusal { reason: :id_in_use, .. }
  expect tree.size() == 3 and tree.summary(-1) == "RAB"
}

// Swapping two nodes' places.

import subtotals { Change, Edit, Refusal, Tree }
import ./helpers { add, letters, sample }

// Each node that a batch reports, with its new summary.
fn send(edit tree: Tree<Text, Text>, edits: [Edit<Text, Text>]) -> List<Text> {
  tree.apply(edits).map(change => "{change.id} {change.after else "removed"}")
}

test "distant siblings swap, and only their parent is reported" {
  var tree = letters()
  expect send(edit tree, [:swap("A", "H")]) == ["R rhfgabc"]
  expect tree.children("R") == ["H", "D", "F", "A"]
}

test "a batch that makes one swap twice changes nothing" {
  var tree = letters()
  expect tree.apply([:swap("A", "H"), :swap("A", "H")]).is_empty()
  expect tree.children("R") == ["A", "D", "F", "H"]
}

test "neighbors swap, whichever is named first" {
  var tree = letters()
  expect send(edit tree, [each(:swap("B", "C"), :swap("C", "B"))]) == ["A acb", "R racbfgh"]
  expect tree.position("C") == 0
}

test "nodes at different depths take their branches along" {
  var tree = letters()
  expect send(edit tree, [:swap("B", "F")]) == ["A afgc", "R rafgcbh"]
  expect tree.children("A") == ["F", "C"] and tree.children("R") == ["A", "D", "B", "H"]
  expect tree.parent("G") == "F"
  expect tree.total("R", :before("G"), :after("B")) == "gcb"
}

test "a node that's swapped out of an opted-out branch counts, and the other stops counting" {
  var tree = letters()
  expect send(edit tree, [:swap("C", "E")]) == ["A abe", "D dc", "R rabefgh"]
}

test "a branch stays opted out when it's swapped" {
  var tree = letters()
  expect send(edit tree, [:swap("D", "G")]) == ["F f", "R rabcgfh"]
  expect tree.is_opted_out("D") == true and tree.parent("D") == "F" and tree.summary("D") == "de"
}

test "a swap reports only the sums that it changes" {
  var tree = sample<Int>(add, _ => 1)
  expect tree.apply([:swap("B", "G")]).is_empty() and tree.parent("B") == "F"

  tree = sample<Int>(add, _ => 1)
  expect tree.apply([:swap("B", "F")]) == [Change { id: "A", before: 3, after: 4 }]
}

test "a node can be swapped with itself, even the root" {
  var tree = sample<Int>(add, _ => 1)
  expect tree.apply([each(:swap("F", "F"), :swap("R", "R"))]).is_empty()
  expect tree.children("R") == ["A", "D", "F", "H"]
}

test "a swap sees the edits before it, and those after it see the swap" {
  var tree = letters()
  reports = send(edit tree, [:insert("X", "x", :last_in("H")), :swap("X", "B"), :remove("H")])
  expect reports[..2].sorted() == ["B removed", "H removed"]
  expect reports[2..] == ["X x", "A axc", "R raxcfg"]
}

test "a swap is refused for its first unknown id" {
  var tree = letters()
  expect tree.apply([:swap("A", "H"), :swap("B", "Z")]) fails Refusal {
    index: 1,
    id: "Z",
    reason: :unknown_id,
  }

  expect tree.children("R") == ["A", "D", "F", "H"]
  expect tree.apply([:swap("Y", "Z")]) fails Refusal { index: 0, id: "Y", reason: :unknown_id }
  expect tree.apply([:swap("Z", "Z")]) fails Refusal { index: 0, id: "Z", reason: :unknown_id }
  expect tree.apply([:remove("A"), :swap("G", "B")]) fails Refusal {
    index: 1,
    id: "B",
    reason: :unknown_id,
  }
}

test "a node can't be swapped with its ancestor, which would be beneath itself" {
  var tree = letters()
  (above, below) = each(("A", "B"), ("R", "H"), ("R", "E"), ("R", "B"))
  expect tree.apply([each(:swap(above, below), :swap(below, above))]) fails refusal
    and refusal == Refusal<Text> { index: 0, id: above, reason: :beneath_itself }
  expect tree.summary("R") == "rabcfgh"
}

test "two swaps that only make a cycle together change nothing" {
  var tree = letters()
  expect tree.apply([:swap("B", "F"), :swap("G", "A")]) fails Refusal {
    index: 1,
    id: "A",
    reason: :beneath_itself,
  }

  expect tree.summary("R") == "rabcfgh" and tree.parent("B") == "A"
}

const ids: List<Text> = ["R", "A", "B", "C", "D", "E", "F", "G", "H"]

fn places(tree: Tree<Text, Text>) -> List<(Text?, Size?)> {
  ids.map(id => (copy tree.parent(id), tree.position(id)))
}

fn is_beneath(tree: Tree<Text, Text>, id: Text, top: Text) -> Bool {
  tree.parent(id) is some(parent) and (parent == top or is_beneath(tree, parent, top))
}

test "any two nodes trade just their places, in either order, and can trade them back" {
  var tree = letters(), mirrored = letters()
  (i, j) = (each(0..9), each(0..9))
  (a, b) = (ids[i], ids[j])
  if is_beneath(tree, a, b) or is_beneath(tree, b, a) {
    expect tree.apply([:swap(a, b)]) fails Refusal { reason: :beneath_itself, .. }
    return
  }

  var traded = places(tree)
  traded.swap(i, j)
  expect tree.apply([:swap(a, b)]) == mirrored.apply([:swap(b, a)])
  expect places(tree) == traded and places(mirrored) == traded

  _ = tree.apply([:swap(a, b)])
  expect places(tree) == places(letters())
  expect ids.all(id => tree.summary(id) == letters().summary(id))
}

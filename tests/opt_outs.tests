// Leaving a branch out of its parent's total, and counting it again.

import subtotals { Change }
import ./helpers { letters, small_tree }

test "a branch that opts out keeps its own summaries, and counts again when it opts in" {
  var tree = small_tree()
  expect tree.apply([:opt_out("a")]) == [Change { id: "r", before: "RAXYB", after: "RB" }]
  expect tree.apply([:set("x", "!")]) == [
    Change { id: "x", before: "X", after: "!" },
    Change { id: "a", before: "AXY", after: "A!Y" },
  ]
  expect tree.apply([:opt_in("a")]) == [Change { id: "r", before: "RB", after: "RA!YB" }]
}

test "a branch stays opted out when it moves" {
  var tree = small_tree()
  _ = tree.apply([:opt_out("a")])
  expect tree.apply([:move("a", :last_in("b"))]).is_empty()
  expect tree.is_opted_out("a") == true and tree.children("b") == ["a"]
}

test "opting out changes no summary for the root, or for a node that was just inserted" {
  var tree = small_tree()
  expect tree.apply([:opt_out("r"), :insert("n", "N", :last_in("a")), :opt_out("n")])
    == [Change { id: "n", before: none, after: "N" }]
}

test "opting a node in or out when it already is changes nothing" {
  var tree = letters()
  expect tree.apply([:opt_out("D"), :opt_out("D"), :opt_in("A")]).is_empty()
  expect tree.is_opted_out("D") == true
  expect tree.apply([:opt_out("D"), :opt_in("D")])
    == [Change { id: "R", before: "rabcfgh", after: "rabcdefgh" }]
}

test "a root that has opted out still counts in its own totals and searches" {
  var tree = letters()
  expect tree.apply([:opt_out("R")]).is_empty()
  expect tree.total("R", :before("R"), :after("R")) == "rabcfgh"
  expect tree.search("R", :before("R"), :forward, _ => true)?.id == "R"
}

// Leaving a branch out of its parent's total, and counting it again.

import subtotals { Change }
import ./helpers { small_tree }

test "a branch that opts out keeps its own summaries, and counts again when it opts in" {
  var tree = small_tree()
  expect tree.apply([:opt_out("a")]) == [Change { id: "r", before: "RAXYB", after: "RB" }]
  expect tree.apply([:set("x", "!")]) == [
    Change { id: "x", before: "X", after: "!" },
    Change { id: "a", before: "AXY", after: "A!Y" },
  ]
  expect tree.apply([:opt_in("a")]) == [Change { id: "r", before: "RB", after: "RA!YB" }]
}

test "a branch stays opted out when it moves" {
  var tree = small_tree()
  _ = tree.apply([:opt_out("a")])
  expect tree.apply([:move("a", :last_in("b"))]).is_empty()
  expect tree.is_opted_out("a") == true and tree.children("b") == ["a"]
}

test "opting out changes no summary for the root, or for a node that was just inserted" {
  var tree = small_tree()
  expect tree.apply([:opt_out("r"), :insert("n", "N", :last_in("a")), :opt_out("n")])
    == [Change { id: "n", before: none, after: "N" }]
}

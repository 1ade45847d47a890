// Summaries that `==` can't tell apart, though `combine` can. It ignores the order of a Set.

import subtotals { Change, Tree }

type Senders = Set<Text>

// The first two people who wrote, as a folder's preview would name them. This is associative.
fn first_two(left: Senders, right: Senders) -> Senders {
  Set.of(left.union(right).keys().first_items(2))
}

test "a new order inside a Set reaches the summaries above it" {
  var tree = Tree<Text, Senders>.new("all", Set.of(["cy"]), first_two)
  _ = tree.apply([
    :insert("inbox", Set(), :last_in("all")),
    :insert("bill", Set.of(["al"]), :last_in("inbox")),
    :insert("memo", Set.of(["bo"]), :last_in("inbox")),
  ])

  expect tree.apply([:move("memo", :before("bill"))])
    == [Change { id: "all", before: Set.of(["cy", "al"]), after: Set.of(["cy", "bo"]) }]
  expect tree.summary("inbox")?.keys() == ["bo", "al"]
}

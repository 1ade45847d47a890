// Reading part of a branch: children by position, totals of stretches, and searches.

import subtotals { Tree }

fn joined(left: Text, right: Text) -> Text { left + right }

// R has the children A, D, F and H. A has B and C, D has E, and F has G. D has opted out.
fn sample<Summary: Equal + Copy + Owned>(
  take combine: fn(Summary, Summary) -> Summary,
  value_of: fn(Str) -> Summary,
) -> Tree<Text, Summary> {
  var tree = Tree<Text, Summary>.new("R", value_of("R"), combine)
  for pair in ["RA", "AB", "AC", "RD", "DE", "RF", "FG", "RH"] {
    (parent, id) = (pair[..1], pair[1..])
    _ = tree.apply([:insert(id, value_of(id), :last_in(parent))])
  }

  _ = tree.apply([:opt_out("D")])
  tree
}

fn letters() -> Tree<Text, Text> { sample<Text>(joined, id => id.lower_ascii()) }

test "counts and positions include children that have opted out" {
  tree = letters()
  expect tree.child_count("R") == 4 and tree.child_count("B") == 0
  expect tree.position("F") == 2 and tree.position("R") is none
}

test "a page past the end is short or empty" {
  tree = letters()
  expect tree.page("R", 1, 2) == ["D", "F"]
  expect tree.page("R", 3, each(10, Int.max_value())) == ["H"]
  expect tree.page("R", each(4, 9, Int.max_value()), Int.max_value()) == []
  expect tree.page("R", 1, 0) == []
}

test "an unknown id has no count, position or page" {
  tree = letters()
  expect tree.child_count("Z") is none and tree.position("Z") is none
  expect tree.page("Z", 0, each(0, 1)) is none
}

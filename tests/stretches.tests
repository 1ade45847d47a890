// Reading part of a branch: children by position, totals of stretches, and searches.

import sim
import subtotals { Direction, Found, ReadRefusal, Refusal, Tree }
import tasks
import ./helpers { add, add_floats, larger, letters, sample }

test "counts and positions include children that have opted out" {
  tree = letters()
  expect tree.child_count("R") == 4 and tree.child_count("B") == 0
  expect tree.position("F") == 2 and tree.position("R") is none
}

test "a page past the end is short or empty" {
  tree = letters()
  expect tree.page("R", 1, 2) == ["D", "F"]
  expect tree.page("R", 3, each(10, Int.max_value())) == ["H"]
  expect tree.page("R", each(4, 9, Int.max_value()), Int.max_value()) == []
  expect tree.page("R", 1, 0) == []
}

test "a page with a negative position or limit panics" {
  (start, limit) = each((-1, 2), (0, -1))
  sim.allow_panics(1)
  expect tasks.isolated(() => letters().page("R", start, limit)) fails tasks.StopReport(
    tasks.StopReport { reason: :panic, .. }
  )
}

test "an unknown id has no count, position or page" {
  tree = letters()
  expect tree.child_count("Z") is none and tree.position("Z") is none
  expect tree.page("Z", 0, each(0, 1)) is none
}

test "a total combines what's between two places, given in either order" {
  tree = letters()
  expect tree.total("R", :before("C"), :after("F")) == "cfg"
  expect tree.total("R", :after("F"), :before("C")) == "cfg"
  expect tree.total("R", :first_in("A"), :last_in("A")) == "bc"
  expect tree.total("R", :before("R"), :before("G")) == "rabcf"
  expect tree.total("R", :before("R"), :after("R")) == "rabcfgh"
  expect tree.total("A", :before("B"), :after("A")) == "bc"
}

test "an opted-out branch only counts if the top is at or beneath it" {
  tree = letters()
  expect tree.total("R", :before("E"), :after("R")) == "fgh"
  expect tree.total("D", :before("D"), :after("D")) == "de"
  expect tree.total("E", :before("E"), :after("E")) == "e"
}

test "a stretch with no counted node has no total" {
  tree = letters()
  expect tree.total("R", :after("A"), :before("F")) is none
  expect tree.total("R", :first_in("B"), :last_in("B")) is none
  expect tree.total("R", :before("E"), :after("E")) is none
}

test "a total fails for the first unknown id, or else the first that's outside the branch" {
  tree = letters()
  expect tree.total("A", :before("B"), :before("D")) fails ReadRefusal {
    id: "D",
    reason: :outside_branch,
  }

  expect tree.total("A", :before("D"), :after("Z")) fails ReadRefusal {
    id: "Z",
    reason: :unknown_id,
  }

  expect tree.total("A", :last_in("R"), :before("D")) fails ReadRefusal {
    id: "R",
    reason: :outside_branch,
  }

  expect tree.total("A", :after("X"), :before("Z")) fails ReadRefusal {
    id: "X",
    reason: :unknown_id,
  }

  expect tree.total("Y", :after("X"), :before("Z")) fails ReadRefusal {
    id: "Y",
    reason: :unknown_id,
  }
}

test "a refused read says why" {
  refusal = ReadRefusal<Text> { id: "D", reason: :outside_branch }
  expect "{refusal}" == "a read was refused: D is outside the branch"
}

test "reads follow a batch that's accepted, and not one that's refused" {
  var tree = letters()
  _ = tree.apply([:move("H", :before("B")), :opt_out("C"), :opt_in("D")])
  if each(false, true) {
    expect tree.apply([:remove("H"), :move("A", :last_in("B"))]) fails Refusal {
      reason: :beneath_itself,
      ..,
    }
  }

  expect tree.child_count("R") == 3 and tree.position("B") == 1
  expect tree.total("R", :first_in("A"), :before("G")) == "hbdef"
}

test "a search finds the row at an offset" {
  var tree = sample<Int>(add, _ => 1)
  expect tree.search("R", :before("R"), :forward, rows => rows > 4)
    == Found<Text, Int> { id: "F", passed_over: 4 }
  expect tree.search("R", :before("R"), :forward, rows => rows > 0)
    == Found<Text, Int> { id: "R", passed_over: none }
  expect tree.search("R", :before("R"), :forward, rows => rows > 7) is none

  _ = tree.apply([:opt_in("D")])
  expect tree.search("R", :before("R"), :forward, rows => rows > 4)
    == Found<Text, Int> { id: "D", passed_over: 4 }
  expect tree.search("R", :before("R"), :forward, rows => rows > 7)
    == Found<Text, Int> { id: "G", passed_over: 7 }
}

fn is_unread(count: Int) -> Bool { count > 0 }

test "a search finds the next unread in either direction" {
  unread = Map<Text, Int>.of_pairs([("B", 2), ("E", 40), ("G", 1)])
  tree = sample<Int>(larger, id => unread.get(id) else 0)
  expect tree.search("R", each(:first_in("B"), :before("E")), :forward, is_unread)
    == Found<Text, Int> { id: "G", passed_over: 0 }
  expect tree.search("R", :before("G"), :backward, is_unread)
    == Found<Text, Int> { id: "B", passed_over: 0 }
  expect tree.search("R", :after("G"), :forward, is_unread) is none
  expect tree.search("R", :before("R"), :backward, is_unread) is none
}

test "a backward search still combines in outline order" {
  tree = letters()
  expect tree.search("R", :after("R"), :backward, text => text.contains("cf"))
    == Found<Text, Text> { id: "C", passed_over: "fgh" }
  expect tree.search("R", :first_in("F"), :backward, _ => true)
    == Found<Text, Text> { id: "F", passed_over: none }
  expect tree.search("R", :last_in("A"), :backward, text => text.size >= 4)
    == Found<Text, Text> { id: "R", passed_over: "abc" }
}

test "a search fails for an unknown id, or else for a place outside the branch" {
  tree = letters()
  direction = each(Direction.all)
  expect tree.search("Y", :before("Z"), direction, _ => true) fails ReadRefusal {
    id: "Y",
    reason: :unknown_id,
  }

  expect tree.search("A", :before("Z"), direction, _ => true) fails ReadRefusal {
    id: "Z",
    reason: :unknown_id,
  }

  expect tree.search("A", :before("D"), direction, _ => true) fails ReadRefusal {
    id: "D",
    reason: :outside_branch,
  }
}

test "rounding never hides the row at an offset" {
  var tree = Tree<Int, F64>.new(0, 0.1, add_floats)
  for id in 1..100 { _ = tree.apply([:insert(id, 0.1, :last_in(id / 10))]) }
  for tenths in 0..99 {
    offset = F64(tenths) * 0.1
    found = try tree.search(0, :before(0), :forward, height => height > offset)
    above = found.passed_over else 0.0
    expect above <= offset < above + 0.1
  }
}

test "heights that are counted in whole tenths reach their branch's total" {
  var tree = Tree<Int, Int>.new(0, 5, add)
  for at, tenths in [2, 1, 6, 1, 7] { _ = tree.apply([:insert(at + 1, tenths, :last_in(0))]) }
  expect tree.search(0, :before(0), :forward, total => total >= 22)
    == Found { id: 5, passed_over: 15 }
}

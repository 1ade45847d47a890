// Generic code is proved for the types and functions that it's given, so this file gives it some.
// The package's users can't import it.

import ./subtotals { Branch, Change, Direction, Edit, Found, Place, Tree }

// Two of these can be `==` and still differ, by the sign of a zero or the order of the Set.
pub data Reading { celsius: F64, alarms: Set<Text> }

// A summary that depends on the order of its parts, and has no inverse and no identity.
pub data Readings { first: Reading, last: Reading, highest: Int }

fn in_sequence(left: Readings, right: Readings) -> Readings {
  Readings { first: left.first, last: right.last, highest: max(left.highest, right.highest) }
}

pub fn start(root: Int, value: Readings) -> Tree<Int, Readings> {
  // So `readings_are_folded` applies to this tree, after any batches.
  claim result.is_associative()

  Tree<Int, Readings>.new(root, value, in_sequence)
}

pub fn send(
  edit tree: Tree<Int, Readings>,
  edits: [Edit<Int, Readings>],
) -> List<Change<Int, Readings>> {
  tree.apply(edits)
}

pub proof fn readings_are_folded(tree: Tree<Int, Readings>, id: Int) {
  require tree.is_associative()
  claim identical(tree.summary(id), tree.fresh_fold(id))

  tree.summary_is_fresh_fold(id)
}

pub fn total_readings(
  tree: Tree<Int, Readings>,
  top: Int,
  from: Place<Int>,
  to: Place<Int>,
) -> Readings? {
  claim if succeeds and tree.is_associative() {
    identical(result, tree.fold_of(tree.stretch(top, from, to)))
  } by {
    tree.total_is_fresh_fold(top, from, to)
  }

  tree.total(top, from, to)
}

pub proof fn whole_readings_are_summary(tree: Tree<Int, Readings>, top: Int) {
  require tree.is_associative()
  claim if tree.total(top, :before(top), :after(top)) returns total {
    identical(total, tree.summary(top))
  }

  tree.whole_total_is_summary(top)
}

fn is_high(readings: Readings) -> Bool { readings.highest > 100 }

pub fn find_high(
  tree: Tree<Int, Readings>,
  top: Int,
  from: Place<Int>,
  direction: Direction,
) -> Found<Int, Readings>? {
  tree.search(top, from, direction, is_high)
}

pub proof fn high_is_found_as_by_a_walk(
  tree: Tree<Int, Readings>,
  top: Int,
  from: Place<Int>,
  direction: Direction,
) {
  spec nodes = tree.beyond(top, from, direction)

  require tree.is_associative(), tree.keeps_promise(nodes, direction, is_high)

  claim if tree.search(top, from, direction, is_high) returns found {
    identical(found, tree.walk(nodes, direction, is_high))
  }

  tree.search_is_walk(top, from, direction, is_high)
}

// This is the function in README.md's example and in the demo. It can overflow.
fn add(left: Int, right: Int) -> Int { left + right }

fn itself(size: Int) -> Int { size }

pub fn start_sizes(top: Branch<Text, Int>) -> Tree<Text, Int> {
  claim if succeeds { result.adds_up(itself) }

  Tree.of(top, add)
}

// After any batch, refused or not, every size is the exact sum of its branch.
pub fn send_sizes(edit tree: Tree<Text, Int>, edits: [Edit<Text, Int>]) -> List<Change<Text, Int>> {
  claim if (old tree).adds_up(itself) { tree.adds_up(itself) }
  claim every id: Text {
    if tree.adds_up(itself) and tree.has(id) {
      tree.summary(id) is some(size) and size == tree.fresh_sum(id, itself)
    }
  } by {
    tree.summary_is_fresh_sum(id, itself)
  }

  tree.apply(edits)
}

pub fn total_size(tree: Tree<Text, Int>, top: Text, from: Place<Text>, to: Place<Text>) -> Int? {
  claim if succeeds and tree.adds_up(itself) {
    (result else 0) == tree.stretch(top, from, to).sum(node => node.value)
  } by {
    tree.total_is_fresh_sum(result, tree.stretch(top, from, to), itself)
  }

  tree.total(top, from, to)
}

// The node at an offset is the one whose own size takes the exact sum past it.
pub fn node_at(tree: Tree<Text, Int>, top: Text, offset: Size) -> Found<Text, Int>? {
  spec nodes = tree.beyond(top, :before(top), :forward)
  claim if succeeds and tree.adds_up(itself) {
    if result is some(found) {
      any at, node in nodes {
        above = nodes[..at].sum(earlier => earlier.value)
        node.id == found.id
          and (found.passed_over else 0) == above
          and above <= offset < above + node.value
      }
    } else {
      nodes.sum(node => node.value) <= offset
    }
  } by {
    prove every count in 0..=nodes.size {
      every total: Int? {
        if tree.is_total(total, nodes[..count]) {
          (total else 0) == nodes[..count].sum(node => node.value)
        }
      }
    } by {
      tree.total_is_fresh_sum(total, nodes[..count], itself)
    }
  }

  tree.search(top, :before(top), :forward, size => size > offset)
}

// The page that starts at a node's position starts with that node.
pub fn page_from(tree: Tree<Text, Int>, id: Text) -> List<Text>? {
  claim if result is some(page) { page.first() == id } by { tree.reads_as_outline(id) }

  parent = copy try tree.parent(id)
  tree.page(parent, try tree.position(id), 50)
}

// One field of a record can be a sum, whatever is done with the others.
pub data Folder { bytes: Int, newest: Int, owners: Set<Text> = Set() }

fn merge(left: Folder, right: Folder) -> Folder {
  Folder {
    bytes: left.bytes + right.bytes,
    newest: max(left.newest, right.newest),
    owners: left.owners,
  }
}

fn bytes_of(folder: Folder) -> Int { folder.bytes }

pub fn make_folders(edits: [Edit<Int, Folder>]) -> Tree<Int, Folder> {
  claim if succeeds {
    every id: Int {
      if result.summary(id) is some(folder) { folder.bytes == result.fresh_sum(id, bytes_of) }
    }
  }

  var tree = Tree<Int, Folder>.new(0, Folder { bytes: 0, newest: 0 }, merge)
  _ = tree.apply(edits)
  prove every id: Int {
    if tree.summary(id) is some(folder) { folder.bytes == tree.fresh_sum(id, bytes_of) }
  } by {
    tree.summary_is_fresh_sum(id, bytes_of)
  }

  tree
}

fn hotter(left: F64, right: F64) -> F64 {
  if right > left { right } else { left }
}

// The claims also have to hold of floats, where 0.0 equals -0.0 and NaN equals nothing.
pub fn send_floats(edits: [Edit<Int, F64>]) -> List<Change<Int, F64>> {
  var tree = Tree<Int, F64>.new(0, 0.0, hotter)
  tree.apply(edits)
}

// An equality of the caller's own can overflow, divide by zero or panic on purpose. It needn't be
// symmetric, or hold of a value and its copy.
pub type Odd { count: Int, step: Int }

Odd is Equal {
  fn equals(self, other: Self) -> Bool {
    if @count < 0 { panic("a negative count can't be compared") }
    @count * other.step == other.count / @step
  }
}

fn later(_left: Odd, right: Odd) -> Odd { right }

// A program that has a claim proves the package's again for such a type, or it can't be released.
pub fn send_odd(start: Odd, edits: [Edit<Int, Odd>]) -> List<Change<Int, Odd>> {
  var tree = Tree<Int, Odd>.new(0, start, later)
  tree.apply(edits)
}

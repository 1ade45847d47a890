// The combining functions, trees and random edits that the tests in this folder share.

import random
import subtotals { Edit, Place, Tree }

// Joining shows any value that's lost, repeated or out of order.
pub fn joined(left: Text, right: Text) -> Text { left + right }

pub fn add(left: Int, right: Int) -> Int { left + right }
pub fn add_floats(left: F64, right: F64) -> F64 { left + right }
pub fn larger(left: Int, right: Int) -> Int { max(left, right) }

// Each pair is two one-letter ids: a parent, and its next child. The first parent is the root.
pub fn tree_of<Summary: Equal + Copy + Owned>(
  pairs: [Str],
  take combine: fn(Summary, Summary) -> Summary,
  value_of: fn(Str) -> Summary,
) -> Tree<Text, Summary> {
  root = pairs[0][..1]
  var tree = Tree<Text, Summary>.new(root, value_of(root), combine)
  for pair in pairs {
    (parent, id) = (pair[..1], pair[1..])
    _ = tree.apply([:insert(id, value_of(id), :last_in(parent))])
  }

  tree
}

// The root r has the children a and b, and a has x and y. Each value is its node's id in capitals.
pub fn small_tree() -> Tree<Text, Text> {
  tree_of<Text>(["ra", "rb", "ax", "ay"], joined, id => id.upper_ascii())
}

// R has the children A, D, F and H. A has B and C, D has E, and F has G. D has opted out.
pub fn sample<Summary: Equal + Copy + Owned>(
  take combine: fn(Summary, Summary) -> Summary,
  value_of: fn(Str) -> Summary,
) -> Tree<Text, Summary> {
  var tree = tree_of<Summary>(["RA", "AB", "AC", "RD", "DE", "RF", "FG", "RH"], combine, value_of)
  _ = tree.apply([:opt_out("D")])
  tree
}

// The sample with each node's id in lower case as its value, so R's summary is "rabcfgh".
pub fn letters() -> Tree<Text, Text> { sample<Text>(joined, id => id.lower_ascii()) }

pub fn random_place(edit rng: random.Rng, id: Int) -> Place<Int> {
  places: List<Place<Int>> = [:first_in(id), :last_in(id), :before(id), :after(id)]
  places[rng.below(4)]
}

// Ids come from a small range, so that edits often meet the same node.
pub fn random_step<Summary: Owned>(
  edit rng: random.Rng,
  id_count: Int,
  random_value: fn(edit random.Rng) -> Summary,
) -> Edit<Int, Summary> {
  (id, other) = (rng.below(id_count), rng.below(id_count))
  value = random_value(edit rng)
  place = random_place(edit rng, other)
  match rng.below(19) {
    0..=5 => :insert(id, value, place)
    6 => :remove(id)
    7..=10 => :move(id, place)
    11 => :opt_out(id)
    12 | 13 => :opt_in(id)
    14..=16 => :swap(id, other)
    else => :set(id, value)
  }
}

#!/bin/sh
# Makes each of the package's calls from a separate program that has added it. The other tests are
# compiled inside this project, so they can't see what only goes wrong outside it.
set -e
package=$PWD
folder=$(mktemp -d)
trap 'rm -rf "$folder"' EXIT
stet new "$folder/program" tool empty
cd "$folder/program"
stet add "$package" lemurs/ancestry

cat > src/main.tests <<'END'
import lemurs/ancestry {
  Ancestry, Builder, Cursor, CutRefusal, Distances, Link, Mutation, Node, OffChromosome, Place,
  Refusal, Region,
}

// Nodes 0 to 2 are animals. In the middle stretch, animal 1 is closest to 2 instead of 0.
fn three_trees() -> Ancestry {
  var builder = Builder(100)
  for _ in 0..3 { _ = builder.add_animal() }
  for age in [10, 30] { _ = builder.add_ancestor(age) }
  builder.add_link(Link { child: 3, parent: 4, left: 0, right: 100 })
  builder.add_tree(0, 40, [(0, 3), (1, 3), (2, 4)])
  builder.add_tree(40, 70, [(1, 3), (2, 3), (0, 4)])
  builder.add_tree(70, 100, [(0, 3), (1, 3), (2, 4)])
  for node in [3, 2] { _ = builder.add_mutation(50, Node(node)) }
  builder.finish()
}

test "what was added is read back" {
  trees = three_trees()
  expect trees.tree_count() == 3 and trees.link_count() == 8 and trees.links().size == 8
  expect trees.length == 100 and trees.node_count() == 5 and trees.mutation_count() == 2
  expect trees.animals == [0, 1, 2] and not trees.is_animal(3) and trees.age(4) == 30
  expect trees.place(1) == Place { position: 50, node: 2 } and trees.byte_size() > 0
}

test "the distances are averaged over the trees" {
  trees = three_trees()
  all: Distances = trees.distances()
  expect all.mean(0, 1) == 16.0 and all.mean(0, 2) == 30.0 and all.mean(1, 2) == 24.0
  few = trees.distances_among([1, 2])
  expect few.mean(1, 2) == 24.0 and few.joined_length(1, 2) == 100 and not few.has(0)
}

test "a lower mutation replaces the one above it" {
  trees = three_trees()
  var cursor = trees.first_tree()
  expect trees.carriers(Mutation(0)) == [1] and trees.carriers(Mutation(1)) == [2]
  expect cursor.carriers(Mutation(0)) == [1] and cursor.carriers(Mutation(1)) == [2]
}

test "the children follow a cursor's steps and jumps" {
  trees = three_trees()
  var cursor = trees.first_tree()
  if each(false, true) { cursor.keep_children() }
  expect cursor.children(3) == [0, 1] and cursor.children(4) == [2, 3]
  expect cursor.next()
  expect cursor.children(3) == [1, 2] and cursor.children(4) == [0, 3]
  expect cursor.children(0).is_empty()
  cursor.seek(99)
  expect cursor.children(3) == [0, 1]
  cursor.seek(40)
  expect cursor.children(3) == [1, 2]
}

test "a cursor describes its tree" {
  trees = three_trees()
  var cursor: Cursor = trees.last_tree()
  expect cursor.previous() and cursor.index == 1 and cursor.left() == 40 and cursor.right() == 70
  expect cursor.pairs() == [(0, 4), (1, 3), (2, 3), (3, 4)] and cursor.roots() == [4]
  expect cursor.parent(0) == 4 and cursor.common_ancestor(1, 2) == 3
  expect cursor.mutations() == [1, 0]
}

test "a cut is matched with its original, and can be cut again" {
  trees = three_trees()
  cut: Ancestry = trees.cut([2, 1])
  expect cut.is_cut() and not trees.is_cut() and cut.distances().mean(0, 1) == 24.0
  expect cut.original_node(0) == 1 and cut.node_from_original(4) == 3
  expect cut.node_from_original(0) is none
  again = cut.cut([1], [Region { left: 45, right: 60 }])
  expect again.original_node(0) == 1 and again.original_mutation(0) == 1
  expect again.mutation_from_original(1) == 0 and again.mutation_from_original(0) is none
}

test "a cut can leave out rare mutations, with regions or without" {
  trees = three_trees()
  expect trees.cut([1, 2], min_carriers: 1).mutation_count() == 2
  expect trees.cut([1, 2], min_carriers: 2).mutation_from_original(0) is none
  expect trees.cut([1, 2], [Region { left: 45, right: 60 }], 2).mutation_count() == 0
}

test "the failures can be named" {
  expect Builder(0) fails Refusal.empty_chromosome
  trees = three_trees()
  expect trees.tree_at(100) fails OffChromosome { position: 100 }
  expect trees.cut([3]) fails CutRefusal.not_an_animal(3)
  expect trees.cut([0], [Region { left: 5, right: 5 }]) fails :bad_region(Region { left: 5, .. })
  expect trees.cut([0], min_carriers: 0) fails CutRefusal.bad_minimum(0)
}
END
stet test

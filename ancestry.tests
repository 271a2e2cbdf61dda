// Shapes that are too large for the plain version, and that would show a recursion or a slow
// search.

import ./cursor { carriers_by_sets }

// Chooses which code a cursor uses. Small trees need few animals.
internal fn set_small_trees(edit ancestry: Ancestry, is_small: Bool) {
  ancestry.has_small_trees = is_small
}

test "a line of descent can be very deep" {
  depth = 50_000
  var builder = Builder(10)
  for _ in 0..2 { _ = builder.add_animal() }
  var top = Node(0)
  for age in 1..=depth {
    parent = builder.add_ancestor(age)
    builder.add_link(Link { child: top, parent, left: 0, right: 10 })
    top = parent
  }

  builder.add_tree(0, 5, [(1, top)])
  builder.add_tree(5, 10, [(1, 3)])
  mutation = builder.add_mutation(7, top)
  ancestry = builder.finish()

  expect ancestry.carriers(mutation) == [0, 1]
  expect ancestry.first_tree().roots() == [top]
  expect ancestry.first_tree().common_ancestor(0, 1) == top
  expect ancestry.distances().mean(0, 1) == F64(depth + 2) / 2.0
}

test "a parent can have very many children, and a site very many mutations" {
  var builder = Builder(1)
  parent = builder.add_ancestor(3)
  shared = builder.add_mutation(0, parent)
  children = List.filled_by(20_000, _ => builder.add_animal())
  builder.add_tree(0, 1, children.map(child => (child, parent)))
  for child in children[2..] { _ = builder.add_mutation(0, child) }
  ancestry = builder.finish()

  expect ancestry.first_tree().children(parent) == children
  expect ancestry.carriers(shared) == children[..2]
  expect ancestry.distances_among(children[..2]).mean(children[0], children[1]) == 3.0
}

test "a link that lasts costs nothing for each further tree" {
  var builder = Builder(2000)
  animals = List.filled_by(100, _ => builder.add_animal())
  parents = [builder.add_ancestor(1), builder.add_ancestor(2)]
  for left in 0..2000 {
    pairs = animals.map(animal => (animal, parents[if animal == 0 { left % 2 } else { 0 }]))
    builder.add_tree(left, left + 1, pairs)
  }

  ancestry = builder.finish()
  expect ancestry.tree_count() == 2000 and ancestry.link_count() == 99 + 2000
  expect ancestry.byte_size() < 12 * ancestry.link_count()
}

// Passing the trees one by one would take minutes.
test "a far jump doesn't visit the trees between its ends" {
  length = 200_000
  var builder = Builder(length)
  animal = builder.add_animal()
  parents = List.filled_by(length, _ => builder.add_ancestor(1))
  for left, parent in parents { builder.add_tree(left, left + 1, [(animal, parent)]) }
  ancestry = builder.finish()

  var cursor = ancestry.first_tree()
  if each(false, true) { cursor.keep_children() }
  for near in 0..length / 4 {
    for position in [length - 1 - near, near] {
      cursor.seek(position)
      expect cursor.parent(animal) == parents[position]
    }
  }
}

// Three ancestors come first, so no animal's number is its place among the animals. Each third
// animal is a child of node 0, and the others of node 1. At position 5 they change places.
fn flock(animal_count: Size) -> Builder {
  var builder = Builder(10)
  for age in [1, 1, 2] { _ = builder.add_ancestor(age) }
  animals = List.filled_by(animal_count, _ => builder.add_animal())
  builder.add_tree(0, 10, [(0, 2), (1, 2)])
  builder.add_tree(0, 5, animals.map(animal => (animal, Node(Int(Int(animal) % 3 != 0)))))
  builder.add_tree(5, 10, animals.map(animal => (animal, Node(Int(Int(animal) % 3 == 0)))))
  builder
}

test "the carriers are right on both sides of each limit on the number of animals" {
  var builder = flock(each(511, 513, 1024, 1025, 2049, 4095, 4096, 4097, 9000))
  (before, after) = (builder.add_mutation(4, 0), builder.add_mutation(5, 0))
  (upper, lower) = (builder.add_mutation(7, 2), builder.add_mutation(7, 1))
  ancestry = builder.finish()
  thirds = ancestry.animals.filter(animal => Int(animal) % 3 == 0)
  others = ancestry.animals.filter(animal => Int(animal) % 3 != 0)

  var cursor = ancestry.first_tree()
  for (mutation, expected) in [
    (before, thirds),
    (after, others),
    (upper, others),
    (lower, thirds),
  ] {
    expect cursor.carriers(mutation) == expected and ancestry.carriers(mutation) == expected
    expect carriers_by_sets(edit cursor, mutation) == expected
  }
}

test "the carriers are right on both sides of the limit on slots" {
  (depth, is_small) = each((most_small_slots - 3000, true), (most_small_slots, false))
  var builder = Builder(2)
  (low, high) = (builder.add_animal(), builder.add_animal())
  line = List.filled_by(depth, at => builder.add_ancestor(at + 1))
  builder.add_tree(0, 2, List.filled_by(depth - 1, at => (line[at], line[at + 1])))
  builder.add_tree(0, 1, [(low, line[0]), (high, line[depth - 1])])
  builder.add_tree(1, 2, [(low, line[0]), (high, line[9])])
  (before, after) = (builder.add_mutation(0, line[9]), builder.add_mutation(1, line[9]))
  ancestry = builder.finish()
  expect ancestry.has_small_trees == is_small

  var cursor = ancestry.first_tree()
  expect cursor.carriers(before) == [low] and cursor.carriers(after) == [low, high]
  expect carriers_by_sets(edit cursor, before) == [low]
  expect carriers_by_sets(edit cursor, after) == [low, high]
}

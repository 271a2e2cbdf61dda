// Shapes that are too large for the plain version, and that would show a recursion or a slow
// search.

test "a line of descent can be very deep" {
  depth = 50_000
  var builder = Builder(10)
  for _ in 0..2 { _ = builder.add_animal() }
  var top = Node(0)
  for age in 1..=depth {
    parent = builder.add_ancestor(age)
    builder.add_link(Link { child: top, parent, left: 0, right: 10 })
    top = parent
  }

  builder.add_tree(0, 5, [(1, top)])
  builder.add_tree(5, 10, [(1, 3)])
  mutation = builder.add_mutation(7, top)
  ancestry = builder.finish()

  expect ancestry.carriers(mutation) == [0, 1]
  expect ancestry.first_tree().roots() == [top]
  expect ancestry.first_tree().common_ancestor(0, 1) == top
  expect ancestry.distances().mean(0, 1) == F64(depth + 2) / 2.0
}

test "a parent can have very many children, and a site very many mutations" {
  var builder = Builder(1)
  parent = builder.add_ancestor(3)
  shared = builder.add_mutation(0, parent)
  children = List.filled_by(20_000, _ => builder.add_animal())
  builder.add_tree(0, 1, children.map(child => (child, parent)))
  for child in children[2..] { _ = builder.add_mutation(0, child) }
  ancestry = builder.finish()

  expect ancestry.first_tree().children(parent) == children
  expect ancestry.carriers(shared) == children[..2]
  expect ancestry.distances_among(children[..2]).mean(children[0], children[1]) == 3.0
}

test "a link that lasts costs nothing for each further tree" {
  var builder = Builder(2000)
  animals = List.filled_by(100, _ => builder.add_animal())
  parents = [builder.add_ancestor(1), builder.add_ancestor(2)]
  for left in 0..2000 {
    pairs = animals.map(animal => (animal, parents[if animal == 0 { left % 2 } else { 0 }]))
    builder.add_tree(left, left + 1, pairs)
  }

  ancestry = builder.finish()
  expect ancestry.tree_count() == 2000 and ancestry.link_count() == 99 + 2000
  expect ancestry.byte_size() < 12 * ancestry.link_count()
}

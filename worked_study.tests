// One small study that's worked out by hand, and followed through every kind of question. Its trees
// come from right to left, with gaps between them.

import ./ancestry { Ancestry, Builder, Link, Mutation, Node, Region }

const a: Node = 0
const b: Node = 1
const c: Node = 2
const e: Node = 3
const p: Node = 4
const q: Node = 5
const r: Node = 6
const x: Node = 7

// The node x is added only after the first tree.
fn first_two_trees() -> Builder {
  var builder = Builder(100)
  for age in [0, 0, 4, 0] { _ = builder.add_animal(age) }
  for age in [10, 30, 60] { _ = builder.add_ancestor(age) }
  builder.add_tree(70, 100, [(a, q), (b, q), (c, r), (q, r)])
  _ = builder.add_ancestor(5)
  builder.add_tree(40, 60, [(a, c), (b, p), (c, p), (x, p)])
  builder
}

fn with_the_rest(take builder: Builder) -> Builder {
  builder.add_tree(10, 40, [(a, p), (b, p), (p, q), (c, q), (x, r)])
  for (position, node) in [(90, r), (50, p), (50, c), (20, x), (65, e), (45, p)] {
    _ = builder.add_mutation(position, node)
  }

  builder
}

fn study() -> Ancestry { with_the_rest(first_two_trees()).finish() }

fn link(child: Node, parent: Node, left: Int, right: Int) -> Link {
  Link { child, parent, left, right }
}

test "links are joined, and those with one left end keep their order" {
  trees = study()
  expect trees.tree_count() == 5 and trees.link_count() == 12
  expect trees.links()[..5] == [
    link(a, p, 10, 40),
    link(b, p, 10, 60),
    link(p, q, 10, 40),
    link(c, q, 10, 40),
    link(x, r, 10, 40),
  ]
}

test "a tree that's refused between two others leaves nothing behind" {
  var builder = first_two_trees()
  expect builder.add_tree(10, 40, [(e, p), (q, p)]) fails :parent_not_older(named)
    and named == link(q, p, 10, 40)
  expect with_the_rest(builder).finish().links() == study().links()
}

test "a second parent is accepted, and then refused on finishing" {
  var builder = with_the_rest(first_two_trees())
  builder.add_link(link(b, q, 35, 55))
  expect builder.finish() fails :two_parents(child, 35) and child == b
}

test "the roots are those with an animal at or below them" {
  trees = study()
  expect trees.tree_at(20).roots() == [e, q] and trees.tree_at(50).roots() == [e, p]
  expect trees.tree_at(65).roots() == [a, b, c, e]
}

test "distances are averaged where a pair is joined" {
  trees = study()
  (all, few) = (trees.distances(), trees.distances_among([x, b]))
  expect all.mean(a, b) == 17.5 and all.joined_length(a, b) == 80
  expect all.mean(a, c) == 32.75 and all.joined_length(a, c) == 80
  expect all.mean(a, e) is none and all.joined_length(a, e) == 0
  expect few.mean(x, b) == 7.5 and few.joined_length(x, b) == 20 and not few.has(a)
}

test "asking a cursor for carriers moves it to their tree" {
  trees = study()
  var cursor = trees.last_tree()
  expect cursor.carriers(1) == [b]
  expect (cursor.left(), cursor.right()) == (40, 60) and cursor.mutations() == [5, 2, 1]
  expect cursor.previous() and (cursor.left(), cursor.right()) == (10, 40)

  expected: List<List<Node>> = [[a, b, c], [b], [a, c], [], [e], [a, b, c]]
  for number, carriers in expected {
    expect cursor.carriers(Mutation(number)) == carriers
    expect trees.carriers(Mutation(number)) == carriers
  }
}

test "a copy of a cursor has children of its own" {
  trees = study()
  var first = trees.tree_at(50)
  first.keep_children()
  var moved = copy first
  moved.seek(90)
  expect first.children(p) == [b, c, x] and first.children(r) == []
  expect moved.children(p) == [] and moved.children(r) == [c, q]
}

test "a cut keeps the same links with a minimum, and one mutation fewer" {
  minimum = each(1, 2)
  cut = study().cut([a, c, e], [Region { left: 30, right: 80 }], minimum)
  nodes = List.filled_by(cut.node_count(), number => cut.original_node(Node(number)))
  expect nodes == [a, c, e, q, r]
  expect cut.links()
      .map(each => link(nodes[Int(each.child)], nodes[Int(each.parent)], each.left, each.right))
    == [
      link(a, q, 30, 40),
      link(c, q, 30, 40),
      link(a, c, 40, 60),
      link(a, r, 70, 80),
      link(c, r, 70, 80),
    ]

  mutations = List.filled_by(cut.mutation_count(), number => {
    (Int(cut.original_mutation(Mutation(number))), nodes[Int(cut.place(Mutation(number)).node)])
  })

  expect mutations == if minimum == 1 { [(2, c), (4, e), (5, c)] } else { [(2, c), (5, c)] }
  expect cut.distances().mean(0, 1) == 22.5 and cut.distances().joined_length(0, 1) == 40
}

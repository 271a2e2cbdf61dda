// Returns how many links have reached the pile.
internal fn piled_count(builder: Builder) -> Size { builder.joiner.open.pile.size }

// Nodes 0 and 1 are animals, and 2 and 3 are ancestors of ages 10 and 20.
internal fn four_nodes(length: Int) -> Builder {
  var builder = Builder(length)
  for _ in 0..2 { _ = builder.add_animal() }
  for age in [10, 20] { _ = builder.add_ancestor(age) }
  builder
}

test "a link that neighboring trees share is stored once" {
  var builder = four_nodes(100)
  builder.add_tree(0, 30, [(0, 2), (1, 2)])
  builder.add_tree(30, 60, [(0, 2), (1, 2)])
  builder.add_tree(60, 100, [(0, 2), (1, 3), (2, 3)])
  expect piled_count(builder) == 4

  ancestry = builder.finish()
  expect ancestry.tree_count() == 2 and ancestry.animals == [0, 1] and ancestry.age(3) == 20
  expect ancestry.links() == [
    Link { child: 0, parent: 2, left: 0, right: 100 },
    Link { child: 1, parent: 2, left: 0, right: 60 },
    Link { child: 1, parent: 3, left: 60, right: 100 },
    Link { child: 2, parent: 3, left: 60, right: 100 },
  ]
}

test "a chromosome with no nodes has one empty tree" {
  ancestry = Builder(1).finish()
  expect ancestry.tree_count() == 1 and ancestry.link_count() == 0 and ancestry.node_count() == 0
}

test "impossible input is refused, and leaves nothing behind" {
  expect Builder(0) fails :empty_chromosome
  var builder = four_nodes(100)
  expect builder.add_animal(-1) fails :negative_age(-1)
  expect builder.add_tree(0, 9, [(0, 2), (4, 2)]) fails :unknown_node(4)
  expect builder.add_tree(0, 9, [(0, 2), (1, 4)]) fails :unknown_node(4)
  for (left, right) in [(-1, 9), (9, 9), (9, 8), (0, 101)] {
    expect builder.add_tree(left, right, []) fails :bad_span(_, _)
    expect builder.add_link(Link { child: 0, parent: 2, left, right }) fails :bad_span(_, _)
  }

  expect builder.add_tree(0, 9, [(2, 2)]) fails :parent_not_older(_)
  expect builder.add_tree(0, 9, [(0, 1)]) fails :parent_not_older(_)
  expect builder.add_tree(0, 9, [(2, 3), (3, 2)]) fails :parent_not_older(_)
  expect builder.add_mutation(0, 4) fails :unknown_node(4)
  for position in [-1, 100] {
    expect builder.add_mutation(position, 0) fails :bad_position(_)
  }

  ancestry = builder.finish()
  expect ancestry.mutation_count() == 0
  expect ancestry.link_count() == 0 and ancestry.node_count() == 4 and ancestry.animals.size == 2
}

test "a second parent is refused, even at one position inside a link that was joined" {
  var builder = four_nodes(100)
  builder.add_tree(49, 50, [(0, 3)])
  builder.add_tree(0, 100, [(0, 2)])
  builder.add_tree(10, 20, [(0, 2)])
  expect builder.finish() fails :two_parents(0, 49)
}

// With so few nodes and positions, generated links often touch, overlap and disagree.
data Piece { child: Bool, parent: Bool, left: u8, size: u8 }

fn Piece.link(self) -> Link {
  left = Int(@left) % 9
  Link {
    child: Node(Int(@child)),
    parent: Node(2 + Int(@parent)),
    left,
    right: left + 1 + @size % 4,
  }
}

fn parents_at(links: [Link], child: Node, position: Int) -> List<Node> {
  links
    .filter(link => link.child == child and link.left <= position < link.right)
    .map(link => link.parent)
}

test "links in any order are joined, or are refused if they disagree" (pieces: List<Piece>) {
  var builder = four_nodes(12), given = List<Link>()
  for piece in pieces.first_items(12) {
    link = piece.link()
    var tried = copy builder
    tried.add_link(link)
    disagrees = given.any(other => {
      other.child == link.child
        and other.parent != link.parent
        and other.left < link.right
        and link.left < other.right
    })

    if disagrees {
      expect tried.finish() fails :two_parents(_, _)
    } else {
      builder = tried
      given.push(link)
    }
  }

  stored = builder.finish().links()
  for child in [Node(0), 1] {
    for position in 0..12 {
      expect parents_at(stored, child, position)
        == parents_at(given, child, position).first_items(1)
    }
  }

  for a in stored {
    expect not stored.any(b => a.child == b.child and a.parent == b.parent and a.right == b.left)
  }
}

// Every child's link is in many pieces, which cross all the bins.
fn many_pieces(child_count: Size, piece_count: Size) -> Builder {
  var builder = Builder(3 * piece_count + 1)
  for age in [10, 20] { _ = builder.add_ancestor(age) }
  for _ in 0..child_count {
    child = builder.add_animal()
    for at in reverse 0..piece_count {
      parent = Node(at / 1000 % 2)
      builder.add_link(Link { child, parent, left: 3 * at, right: 3 * at + 3 })
    }
  }

  builder
}

test "enough links for several threads are joined, or refused, just as a few are" {
  var builder = many_pieces(20, 4000)
  expect (copy builder).finish().links() == List.filled_by(80, at => {
    left = at / 20 * 3000
    Link { child: Node(2 + at % 20), parent: Node(at / 20 % 2), left, right: left + 3000 }
  })

  builder.add_link(Link { child: 9, parent: 1, left: 7001, right: 7002 })
  expect builder.finish() fails :two_parents(9, 7001)
}

fn message(refusal: Refusal) -> Text { "{refusal}" }

test "each refusal says what was wrong, and where" {
  expect message(:empty_chromosome) == "a chromosome needs a length of at least 1"
  expect message(:negative_age(-3)) == "the age -3 is negative"
  expect message(:too_many_nodes) == "there can be at most 4294967295 nodes"
  expect message(:unknown_node(7)) == "node 7 hasn't been added"
  expect message(:bad_position(100)) == "position 100 isn't on the chromosome"
  expect message(:bad_span(9, 8)) == "the span 9..8 is empty or leaves the chromosome"
  expect message(:parent_not_older(Link { child: 3, parent: 2, left: 0, right: 9 }))
    == "node 2 isn't older than its child, node 3"
  expect message(:two_parents(1, 49)) == "node 1 has two parents at position 49"
}

test "a refusal holds the values that were wrong" {
  var builder = four_nodes(100)
  backward = Link { child: 3, parent: 2, left: 1, right: 9 }
  expect builder.add_link(backward) fails :parent_not_older(link) and link == backward
  expect builder.add_link(Link { child: 0, parent: 2, left: 9, right: 8 }) fails :bad_span(9, 8)
  expect builder.add_tree(5, 101, []) fails :bad_span(5, 101)
  expect builder.add_mutation(100, 1) fails :bad_position(100)
}

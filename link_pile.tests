import random

fn LinkPile.list(take self) -> List<Link> {
  var links = List<Link>()
  while @take_bin() is some(bin) { links.append(bin.sorted().links) }
  links
}

// Nodes are admitted along the way, so the pile widens while it has links. Most links crowd into
// one bin, which has to grow.
fn random_pile(edit rng: random.Rng, length: Int, count: Size) -> (LinkPile, List<Link>) {
  var pile = LinkPile(length), crowded = rng.below(length)
  links = List.filled_by(count, node => {
    left = if rng.chance(0.6) { max(0, crowded - rng.below(300)) } else { rng.below(length) }
    right = if rng.chance(0.1) { length } else { left + 1 + rng.below(length - left) }
    link = Link { child: Node(node), parent: Node(rng.below(node + 1)), left, right }
    pile.admit(Node(node))
    pile.push(link)
    link
  })

  (pile, links)
}

test "links come out by their left ends, and then as they went in, on a chromosome of any length" {
  var rng = random.new(1)
  for bits in 0..=62 {
    for length in [1 << bits, (1 << bits) - 1 + (1 << bits)] {
      (pile, links) = random_pile(edit rng, length, 700)
      expect pile.list() == links.sorted_by(link => link.left)
    }
  }
}

test "so do enough links for several pages" {
  var rng = random.new(1)
  (pile, links) = random_pile(edit rng, 1_000_000, 100_000)
  expect pile.list() == links.sorted_by(link => link.left)
}

test "a link is lengthened wherever it is, and no other changes" {
  length = each(9, 70_000, Int.max_value())
  var pile = LinkPile(length), spots = List<Spot>()
  links = List.filled_by(20_000, node => Link { child: Node(node), parent: 0, left: 0, right: 5 })
  for link in links {
    pile.admit(link.child)
    spots.push(pile.next_spot(link.left))
    pile.push(link)
  }

  for spot in spots { pile.set_right(spot, length) }
  expect pile.list() == links.map(link => Link { ..link, right: length })
}

test "a node reaches to its last link's end, or a little further on a very long chromosome" {
  var rng = random.new(1)
  length = each(1, 1000, 1 << 31, (1 << 31) + 1, Int.max_value())
  (pile, links) = random_pile(edit rng, length, 100)
  for node, reach in pile.reaches(100, each(1, 3)) {
    own = links.filter(link => Int(link.child) == node or Int(link.parent) == node)
    expect 0 <= reach - (own.map(link => link.right).max() else 0) <= (length - 1) >> 30
  }
}

import random

fn LinkPile.list(take self) -> List<Link> {
  var links = List<Link>()
  @drain(sorted => links.extend(sorted))
  links
}

// Nodes are admitted along the way, so the pile widens while it has links. Most links crowd into
// one bin, which takes several pages.
fn random_pile(edit rng: random.Rng, length: Int, count: Size) -> (LinkPile, List<Link>) {
  var pile = LinkPile(length), crowded = rng.below(length)
  links = List.filled_by(count, node => {
    left = if rng.chance(0.6) { max(0, crowded - rng.below(300)) } else { rng.below(length) }
    right = if rng.chance(0.1) { length } else { left + 1 + rng.below(length - left) }
    link = Link { child: Node(node), parent: Node(rng.below(node + 1)), left, right }
    pile.admit(Node(node))
    pile.push(link)
    link
  })

  (pile, links)
}

test "links come out by their left ends, and then as they went in, on a chromosome of any length" {
  var rng = random.new(1)
  for bits in 0..=62 {
    for length in [1 << bits, (1 << bits) - 1 + (1 << bits)] {
      (pile, links) = random_pile(edit rng, length, 700)
      expect pile.list() == links.sorted_by(link => link.left)
    }
  }
}

test "so do enough links for several batches" {
  var rng = random.new(1)
  (pile, links) = random_pile(edit rng, 1_000_000, 3 * batch_links)
  expect pile.list() == links.sorted_by(link => link.left)
}

test "a link is lengthened wherever it is, and no other changes" {
  length = each(9, 70_000, Int.max_value())
  var pile = LinkPile(length), spots = List<Spot>()
  links = List.filled_by(1500, node => Link { child: Node(node), parent: 0, left: 0, right: 5 })
  for link in links {
    pile.admit(link.child)
    spots.push(pile.next_spot(link.left))
    pile.push(link)
  }

  for at, link in links {
    expect not pile.lengthen(spots[at], Link { ..link, left: 6, right: length })
    expect not pile.lengthen(spots[at], Link { ..link, parent: 1, left: 5, right: length })
    expect pile.lengthen(spots[at], Link { ..link, left: 5, right: length })
  }

  expect pile.list() == links.map(link => Link { ..link, right: length })
}

// A pile in which each child's latest link stays open, so that it can be lengthened to the right.

part proofs/open_pile

import ./link_pile { LinkPile, Spot }
import ./link_table { Link, Node }
import ./rules { Fact, gives, says }

// A link in the pile that may still be lengthened. The pile only learns its right end once it
// can't.
data OpenLink { parent: Node, right: Int, spot: Spot, is_lengthened: Bool = false }

internal type OpenPile {
  internal readonly pile: LinkPile,
  node_count: Size = 0,

  // For each node, the last link that it was the child of. It's empty until `start_tracking`.
  latest_links: List<OpenLink?> = [],
}
  claim @pile.frontier() == 0, every link in @pile.links() { @pile.has_room_for(link) }
  claim are_open(@pile, @latest_links, 0)
  claim every method { @pile.length == old @pile.length }
  claim every method except [admit] { @pile.node_count == old @pile.node_count }

internal spec fn OpenPile.gives(self, fact: Fact) -> Bool {
  gives(@pile.links(), fact) or is_pending(@pile, latest_of(@latest_links, fact.child), fact)
}

internal fn OpenPile.new(length: Int) -> OpenPile {
  require length >= 1
  claim result.pile.length == length, result.pile.node_count == 0
  claim every fact: Fact { not result.gives(fact) }

  OpenPile { pile: LinkPile(length) }
}

// Makes room for the number of the next node, before any link names it.
internal inline fn OpenPile.admit(edit self, node: Node) {
  proved require Int(node) == @pile.node_count
  claim @pile.node_count == Int(node) + 1
  claim every fact: Fact { @gives(fact) == (old self).gives(fact) }

  @pile.admit(node)
  @node_count = Int(node) + 1
  if @is_tracking() { @latest_links.push(none) }
}

// This has to come before `add`. It takes memory for each node.
internal fn OpenPile.start_tracking(edit self) {
  claim every fact: Fact { @gives(fact) == (old self).gives(fact) }

  @latest_links.grow_to(@node_count, none)
}

internal inline fn OpenPile.is_tracking(self) -> Bool { not @latest_links.is_empty() }

// Adds a link as it is, and doesn't leave it open.
internal inline fn OpenPile.add_closed(edit self, link: Link) {
  proved require @pile.has_room_for(link)
  claim every fact: Fact { @gives(fact) == ((old self).gives(fact) or says(link, fact)) }

  @pile.push(link)
}

// Lengthens the child's open link if this one carries it on. Otherwise this one takes its place.
internal inline fn OpenPile.add(edit self, link: Link) {
  proved require @pile.has_room_for(link)
  claim every fact: Fact { @gives(fact) == ((old self).gives(fact) or says(link, fact)) }

  edit latest = @latest_links[Int(link.child)]
  if edit latest is some(open) and open.parent == link.parent and open.right == link.left {
    (open.right, open.is_lengthened) = (link.right, true)
  } else {
    close(edit @pile, latest)
    latest = OpenLink { parent: link.parent, right: link.right, spot: @pile.next_spot(link.left) }
    @pile.push(link)
  }
}

// Closes every link, and returns the pile.
internal fn OpenPile.finish(take self) -> LinkPile {
  spec before = old self

  claim every fact: Fact { gives(result.links(), fact) == before.gives(fact) }
  claim result.frontier() == 0
  claim every link in result.links() { before.pile.has_room_for(link) }

  OpenPile { pile: open_pile, latest_links, .. } = take self
  var pile = open_pile
  for child, latest in latest_links {
    invariant are_open(pile, latest_links, child), only_lengthens(before.pile, pile)
    invariant every fact: Fact {
      before.gives(fact)
        == (gives(pile.links(), fact)
          or Int(fact.child) >= child
            and is_pending(pile, latest_of(latest_links, fact.child), fact))
    }

    close(edit pile, latest)
  }

  pile
}

fn close(edit links: LinkPile, latest: OpenLink?) {
  proved require if latest is some(open) { open.is_in(links) }
  claim every fact: Fact {
    gives(links.links(), fact)
      == (gives((old links).links(), fact) or is_pending(old links, latest, fact))
  }

  claim every spot: Spot {
    latest?.spot == spot or links.at(spot) == (old links).at(spot)
  }

  claim only_lengthens(old links, links)

  if latest is some(open) and open.is_lengthened { links.set_right(open.spot, open.right) }
}

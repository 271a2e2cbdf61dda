// Holds links back while trees come from right to left, so that each can be lengthened to the left.
// A pile can't do that, since it bins links by their left ends.
//
// Links leave in the order that their leftmost pieces came. So those with one left end reach the
// pile in the order that they were given, which shows in `Ancestry.links`.

import ./link_pile { LinkPile }
import ./link_table { Link }
import ./rules { Fact, gives, says }

// Its turn is how many links had been added before its leftmost piece.
data Held { link: Link, turn: Int }

internal type Backlog {
  held: List<Held> = [],
  next_turn: Int = 0,

  // For each node, where the last link that it was the child of is held. It's only a hint, and may
  // lead to any link or none.
  latest: List<u32> = [],

  // Whether any link has been lengthened since some were last taken.
  has_lengthened: Bool = false,

  // The most links of any tree that has been added.
  tree_size: Int = 0,
}
  claim every each in @held { each.turn < @next_turn }

internal spec fn Backlog.gives(self, fact: Fact) -> Bool {
  any each in @held { says(each.link, fact) }
}

internal spec fn Backlog.fits_in(self, pile: LinkPile) -> Bool {
  every each in @held { pile.has_room_for(each.link) }
}

// Between them, it and these links hold just what it held before.
internal spec fn Backlog.has_let_go(self, before: Backlog, links: [Link]) -> Bool {
  (every fact: Fact { before.gives(fact) == (@gives(fact) or gives(links, fact)) })
    and (every each in @held { before.held.has(each) })
    and every link in links {
      any each in before.held { each.link == link }
    }
}

internal fn Backlog.new() -> Backlog { Backlog {} }

internal inline fn Backlog.is_empty(self) -> Bool { @held.is_empty() }

internal inline fn Backlog.add(edit self, link: Link, pile: ProofOnly<LinkPile>) {
  proved require pile.has_room_for(link), @fits_in(pile)
  claim @fits_in(pile)
  claim every fact: Fact { @gives(fact) == ((old self).gives(fact) or says(link, fact)) }

  (child, turn) = (Int(link.child), @next_turn)
  @next_turn += 1
  if child >= @latest.size { @latest.grow_to(child + 1, 0) }
  if edit @held.get(@latest[child]) is some(last)
      and (last.link.child, last.link.parent, last.link.left)
        == (link.child, link.parent, link.right) {
    (last.link.left, last.turn, @has_lengthened) = (link.left, turn, true)
  } else {
    @latest[child] = u32.wrap(@held.size)
    @held.push(Held { link, turn })
  }
}

// Takes out the oldest links once four trees' worth are held. It's told how many links the latest
// tree has had so far.
internal inline fn Backlog.take_due(edit self, tree_size: Int) -> List<Link>? {
  claim if result is some(due) { @has_let_go(old self, due) } else { @has_let_go(old self, []) }

  @tree_size = max(@tree_size, tree_size)
  if @held.size < 4 * @tree_size { return none }

  // Two trees' worth stay, since a link may be first in one tree and last in the next. If none was
  // lengthened, the trees no longer go left.
  if @has_lengthened { @take_all_but(2 * @tree_size) } else { @take_all() }
}

internal fn Backlog.take_all(edit self) -> List<Link> {
  claim @has_let_go(old self, result), @is_empty()

  @take_all_but(0)
}

// Takes out the links that have no piece among the last `recent` to be added.
fn Backlog.take_all_but(edit self, recent: Size) -> List<Link> {
  claim @has_let_go(old self, result), if recent == 0 { @is_empty() }

  end = @next_turn - recent
  var due = @held.filter(each => each.turn < end)
  due.sort_by_int(each => each.turn)
  @held.retain(each => each.turn >= end)
  for at, each in @held { @latest[Int(each.link.child)] = u32.wrap(at) }
  @has_lengthened = false
  due.map(each => each.link)
}

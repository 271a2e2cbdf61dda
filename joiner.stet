// Takes a Builder's links once they've been checked, and joins those of whole trees as they come.
//
// Packing joins links anyway. But whole trees repeat most of their links, so a long series of them
// would take the memory of all those copies until then. A link goes one of three ways:
// - Until a whole tree has been seen, it's piled as it is, since joining is slow.
// - While trees go left, it waits in the Backlog, which lengthens links to the left.
// - Otherwise it goes to the OpenPile, which lengthens them to the right.

import ./backlog { Backlog }
import ./link_pile { LinkPile }
import ./link_table { Link, Node }
import ./open_pile { OpenPile }
import ./rules { Fact, gives, say_the_same }

// This many links in a row with one span show that they're being given a whole tree at a time.
const tree_like_streak = 8

// Some links in a row that have one span.
data Streak { left: Int, right: Int, size: Int }

internal type Joiner {
  internal readonly open: OpenPile,
  backlog: Backlog = Backlog(),

  // The latest links, and where the last streak that was known to be a whole tree starts.
  streak: Streak = Streak { left: 0, right: 0, size: 0 },
  tree_left: Int = 0,

  // Every link that was added, just as it was given.
  internal readonly given: ProofOnly<List<Link>> = proof_only([]),
}
  // What it stores says all that it was given, and nothing else.
  claim every fact: Fact {
    gives(@given, fact) == (@open.gives(fact) or @backlog.gives(fact))
  }
  claim @backlog.fits_in(@open.pile)
  claim every method { @length() == (old self).length() }
  claim every method except [admit] { @node_count() == (old self).node_count() }

internal spec fn Joiner.length(self) -> Int { @open.pile.length }

internal spec fn Joiner.node_count(self) -> Int { @open.pile.node_count }

spec fn Joiner.has_room_for(self, left: Int, right: Int, pairs: [(Node, Node)]) -> Bool {
  every pair in pairs {
    @open.pile.has_room_for(Link { child: pair.0, parent: pair.1, left, right })
  }
}

spec fn links_of(left: Int, right: Int, pairs: [(Node, Node)]) -> [Link] {
  pairs.map(((child, parent)) => Link { child, parent, left, right })
}

internal fn Joiner.new(length: Int) -> Joiner {
  require length >= 1
  claim result.length() == length, result.node_count() == 0, result.given == []

  Joiner { open: OpenPile(length) }
}

// Makes room for the number of the next node, before any link names it.
internal inline fn Joiner.admit(edit self, node: Node) {
  proved require Int(node) == @node_count()
  claim @node_count() == Int(node) + 1, @given == old @given

  @open.admit(node)
}

internal inline fn Joiner.add_link(edit self, link: Link) {
  proved require @open.pile.has_room_for(link)
  claim @given == old @given + [link]

  @streak.extend(link.left, link.right, 1)
  is_tree = @streak.size >= tree_like_streak
  if not @open.is_tracking() {
    if not is_tree { return @pile_unjoined(link) }
    @open.start_tracking()
  }

  @join(link.left, link.right, [(link.child, link.parent)], is_tree)
}

internal inline fn Joiner.add_tree(edit self, left: Int, right: Int, pairs: [(Node, Node)]) {
  proved require @has_room_for(left, right, pairs)
  claim @given == old @given + links_of(left, right, pairs)

  @streak.extend(left, right, pairs.size)
  @open.start_tracking()
  @join(left, right, pairs, is_tree: true)
}

// Starts afresh if the span is another. Spans can come in any order, so it doesn't branch on that.
inline fn Streak.extend(edit self, left: Int, right: Int, link_count: Size) {
  is_same_span = (left == @left) & (right == @right)
  self = Streak { left, right, size: link_count + @size * Int(is_same_span) }
}

inline fn Joiner.pile_unjoined(edit self, link: Link) {
  proved require @open.pile.has_room_for(link)
  claim @given == old @given + [link]

  @open.add_closed(link)
  @given = proof_only(@given + [link])
}

// Trees go left from when a span ends where the last tree starts, until the backlog is empty. No
// link may pass those that wait there, since their order shows in `Ancestry.links`.
inline fn Joiner.join(edit self, left: Int, right: Int, pairs: [(Node, Node)], is_tree: Bool) {
  proved require @has_room_for(left, right, pairs)
  claim @given == old @given + links_of(left, right, pairs)

  if right == @tree_left or not @backlog.is_empty() {
    @join_leftward(left, right, pairs)
  } else {
    @join_rightward(left, right, pairs)
  }

  // Only a whole tree is remembered, so that a few stray links don't hide which way the trees go.
  if is_tree { @tree_left = left }
}

inline fn Joiner.join_rightward(edit self, left: Int, right: Int, pairs: [(Node, Node)]) {
  proved require @has_room_for(left, right, pairs)
  claim @given == old @given + links_of(left, right, pairs)

  for (child, parent) in pairs {
    link = Link { child, parent, left, right }
    @open.add(link)
    @given = proof_only(@given + [link])
  }
}

fn Joiner.join_leftward(edit self, left: Int, right: Int, pairs: [(Node, Node)]) {
  proved require @has_room_for(left, right, pairs)
  claim @given == old @given + links_of(left, right, pairs)

  for (child, parent) in pairs {
    link = Link { child, parent, left, right }
    @backlog.add(link, proof_only(@open.pile))
    @given = proof_only(@given + [link])
  }

  if @backlog.take_due(@streak.size) is some(due) { add_each(edit @open, due) }
}

// Returns a pile of all that was added.
internal fn Joiner.finish(take self) -> LinkPile {
  claim say_the_same(result.links(), old @given), result.frontier() == 0
  claim every link in result.links() { 0 <= link.left < link.right <= (old self).length() }

  var open = take @open, backlog = take @backlog
  add_each(edit open, backlog.take_all())
  open.finish()
}

fn add_each(edit open: OpenPile, links: [Link]) {
  proved require every link in links { open.pile.has_room_for(link) }
  claim every fact: Fact {
    open.gives(fact) == ((old open).gives(fact) or gives(links, fact))
  }

  claim open.pile.length == old open.pile.length, open.pile.node_count == old open.pile.node_count

  for link in links { open.add(link) }
}

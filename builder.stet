// Collects nodes, links and mutations, and refuses any that can't be part of a family tree.

part proofs/builder

import ./ages { Ages }
import ./ancestry { Ancestry }
import ./backlog { Backlog }
import ./link_pile { LinkPile, Spot }
import ./link_table { Link, Node }
import ./mutation_table { Mutation, MutationTable, Place, are_columns_of }
import ./packed { Packed }
import ./rules {
  Fact, agree_until, are_rising, conflicts_are_the_same, gives, is_first_conflict, is_sound, says,
  tidy_links_agree,
}

// Nodes are numbered in 32 bits, and one number is kept to mean "nobody".
const max_nodes = 0xffff_ffff

// This many links in a row with one span show that they're being given a whole tree at a time.
const tree_like_run = 8

pub type Refusal =
  | empty_chromosome
  | negative_age(Int)
  | too_many_nodes
  | unknown_node(Node)
  | bad_position(Int)
  | bad_span(Int, Int)
  | parent_not_older(Link)
  // Holds the child, and a position at which it has both.
  | two_parents(Node, Int)

Refusal is Shown {
  fn text(self) -> Text {
    match self {
      :empty_chromosome => "a chromosome needs a length of at least 1"
      :negative_age(age) => "the age {age} is negative"
      :too_many_nodes => "there can be at most {max_nodes} nodes"
      :unknown_node(node) => "node {node} hasn't been added"
      :bad_position(position) => "position {position} isn't on the chromosome"
      :bad_span(left, right) => "the span {left}..{right} is empty or leaves the chromosome"
      :parent_not_older(link) => "node {link.parent} isn't older than its child, node {link.child}"
      :two_parents(child, position) => "node {child} has two parents at position {position}"
    }
  }
}

// A link in the pile that may still be lengthened. The pile only learns its right end once it
// can't.
data OpenLink { parent: Node, right: Int, spot: Spot, is_lengthened: Bool = false }

pub type Builder {
  internal readonly length: Int,
  internal readonly ages: Ages = Ages(),
  internal readonly animals: List<Node> = [],
  links: LinkPile,
  mutation_positions: Packed,
  mutation_nodes: Packed = Packed(),

  // For each node, the last link that it was the child of. Lengthening that link keeps a long
  // series of whole trees from taking the memory of all their copies. It's slow to keep up, and
  // `finish` joins links anyway, so it's empty until whole trees are seen.
  latest_links: List<OpenLink?> = [],

  // The links that are on their way to the pile. It's empty unless trees come from right to left.
  backlog: Backlog = Backlog(),

  // The span of the last link that was added, and how many in a row have had it.
  last_span: (Int, Int) = (0, 0),
  span_run: Size = 0,

  // Where the last whole tree starts, and the most links of any that was held back.
  tree_left: Int = 0,
  tree_size: Size = 0,

  // Every link that was accepted, just as it was given.
  pub readonly given: ProofOnly<List<Link>> = proof_only([]),

  // The same for the mutations.
  pub readonly places: ProofOnly<List<Place>> = proof_only([]),
}
  claim are_columns_of(@mutation_positions, @mutation_nodes, @places)
  claim every place in @places {
    0 <= place.position < @length and Int(place.node) < @ages.size()
  }
  claim are_rising(@animals), every animal in @animals { Int(animal) < @ages.size() }

  // Every link that it holds is sound.
  claim every link in @given { is_sound(link, @ages.list(), @length) }
  claim every link in @links.links() { is_sound(link, @ages.list(), @length) }
  claim @backlog.is_sound(@ages.list(), @length)

  // What it stores says all that it was given, and nothing else.
  claim every fact: Fact {
    gives(@given, fact) == (is_stored(@links, @latest_links, fact) or @backlog.gives(fact))
  }
  claim are_open(@links, @latest_links, 0)
  claim @links.length == @length, @links.node_count == @ages.size(), @links.frontier() == 0

  // Only the calls that add links change the trees.
  claim every method except [add_link, add_tree, store, hold] { @given == old @given }
  claim every method except [add_mutation] { @places == old @places }
  claim every method except [add_animal] { @animals == old @animals }
  claim every method { @length == old @length }
  claim every method except [add_animal, add_ancestor] { @ages.list() == (old @ages).list() }

// Starts a chromosome whose positions are `0..length`.
pub fn Builder.new(length: Int) -> Builder fails Refusal {
  claim if length < 1 { fails } else { succeeds and result.length == length and result.given == [] }

  claim if succeeds {
    result.ages.list() == [] and result.animals == [] and result.places == []
  }

  if length < 1 { fail :empty_chromosome }
  Builder { length, links: LinkPile(length), mutation_positions: Packed(length) }
}

// Adds one of the animals under study. Its age is how long ago it was born, in a unit of your
// choice such as generations, so 0 suits a living one. An animal may be another's ancestor.
pub fn Builder.add_animal(edit self, age: Int = 0) -> Node fails Refusal {
  claim succeeds == (age >= 0 and old @ages.size() < max_nodes)
  claim if fails {
    identical(self, old self)
  } else {
    Int(result) == old @ages.size()
      and @ages.list() == (old @ages).list() + [age]
      and @animals == old @animals + [result]
  }

  node = @add_ancestor(age)
  @animals.push(node)
  node
}

// Adds a node that's only there to join others.
pub fn Builder.add_ancestor(edit self, age: Int) -> Node fails Refusal {
  claim succeeds == (age >= 0 and old @ages.size() < max_nodes)
  claim if fails {
    identical(self, old self)
  } else {
    Int(result) == old @ages.size()
      and @ages.list() == (old @ages).list() + [age]
      and @animals == old @animals
  }

  if age < 0 { fail :negative_age(age) }
  if @ages.size() >= max_nodes { fail :too_many_nodes }
  @ages.push(age)
  node = Node(@ages.size() - 1)
  @links.admit(node)
  node
}

// Adds a link. Links may come in any order, and may repeat or overlap if they agree.
pub fn Builder.add_link(edit self, link: Link) fails Refusal {
  claim succeeds == is_sound(link, (old @ages).list(), old @length)
  claim if fails { identical(self, old self) } else { @given == old @given + [link] }

  @check_link(link)
  @count_run(link.left, link.right, 1)
  if @span_run < tree_like_run and @latest_links.is_empty() {
    @links.push(link)
    @given = proof_only(@given + [link])
  } else {
    @latest_links.grow_to(@ages.size(), none)
    if @goes_left(link.right) {
      @hold(link.left, link.right, [(link.child, link.parent)])
    } else {
      @store(link)
    }

    if @span_run == tree_like_run { @tree_left = link.left }
  }
}

// Adds the tree for the positions `left..right`, as a (child, parent) pair for each of its links.
pub simd fn Builder.add_tree(edit self, left: Int, right: Int, pairs: [(Node, Node)])
    fails Refusal {
  claim succeeds
    == (0 <= left < right <= old @length and every pair in pairs {
      is_sound(Link { child: pair.0, parent: pair.1, left, right }, (old @ages).list(), old @length)
    })

  claim if fails {
    identical(self, old self)
  } else {
    @given == old @given + pairs.map(((child, parent)) => Link { child, parent, left, right })
  }

  @check_span(left, right)
  for (child, parent) in pairs { @check_link(Link { child, parent, left, right }) }
  @count_run(left, right, pairs.size)
  @latest_links.grow_to(@ages.size(), none)
  is_held = @goes_left(right)
  @tree_left = left
  if is_held { return @hold(left, right, pairs) }
  for at, (child, parent) in pairs {
    invariant @given
      == old @given + pairs[..at].map(pair => Link { child: pair.0, parent: pair.1, left, right })

    @store(Link { child, parent, left, right })
  }
}

// Adds a mutation on the branch that leads down to a node. If one branch has several at the same
// position, add them oldest first. Otherwise their order doesn't matter.
pub fn Builder.add_mutation(edit self, position: Int, node: Node) -> Mutation fails Refusal {
  claim succeeds == (0 <= position < old @length and Int(node) < old @ages.size())
  claim if fails {
    identical(self, old self)
  } else {
    Int(result) == old @places.size and @places == old @places + [Place { position, node }]
  }

  @check_node(node)
  if not 0 <= position < @length { fail :bad_position(position) }
  @mutation_positions.push(position)
  @mutation_nodes.push(Int(node))
  @places = proof_only(@places + [Place { position, node }])
  Mutation(@mutation_nodes.size - 1)
}

// Packs all that was added. It fails if a child was given two parents at one position.
pub fn Builder.finish(take self) -> Ancestry fails Refusal {
  // It fails exactly when a child has two parents somewhere, and names the leftmost such position.
  claim succeeds == agree_until(@given, @length)
  claim if fails refusal { is_first_conflict(@given, refusal) }
  claim if succeeds {
    result.given == @given
      and result.places() == @places
      and result.length == @length
      and result.animals == @animals
      and result.ages.list() == @ages.list()
  }

  @release_all_but(0)
  close_all(edit @links, @latest_links, @given)
  Builder { length, ages, animals, links, mutation_positions, mutation_nodes, given, places, .. } =
    take self
  proof conflicts_are_the_same(links.links(), given)
  mutations = MutationTable.of(mutation_positions, mutation_nodes, places)
  ancestry = Ancestry.of(length, animals, ages, links, mutations, given)
  proof tidy_links_agree(ancestry.table.plan.links, given, length)
  ancestry
}

inline fn Builder.check_node(self, node: Node) fails Refusal {
  if Int(node) >= @ages.size() { fail :unknown_node(node) }
}

inline fn Builder.check_span(self, left: Int, right: Int) fails Refusal {
  if not 0 <= left < right <= @length { fail :bad_span(left, right) }
}

inline fn Builder.check_link(self, link: Link) fails Refusal {
  @check_node(link.child)
  @check_node(link.parent)
  @check_span(link.left, link.right)
  if not @ages.is_older(link.parent, link.child) { fail :parent_not_older(link) }
}

inline fn Builder.count_run(edit self, left: Int, right: Int, link_count: Size) {
  is_same_span = (left == @last_span.0) & (right == @last_span.1)
  (@last_span, @span_run) = ((left, right), link_count + @span_run * Int(is_same_span))
}

// Links are held back from when one ends where the last tree starts, until the backlog is emptied.
inline fn Builder.goes_left(self, right: Int) -> Bool { right == @tree_left or @backlog.size() > 0 }

inline fn Builder.store(edit self, link: Link) {
  proved require is_sound(link, @ages.list(), @length)
  claim @given == old @given + [link]

  store_or_lengthen(edit @links, edit @latest_links, link, proof_only(@ages.list()))
  @given = proof_only(@given + [link])
}

fn Builder.hold(edit self, left: Int, right: Int, pairs: [(Node, Node)]) {
  proved require every pair in pairs {
    is_sound(Link { child: pair.0, parent: pair.1, left, right }, @ages.list(), @length)
  }

  claim @given == old @given + pairs.map(((child, parent)) => Link { child, parent, left, right })

  for (child, parent) in pairs {
    link = Link { child, parent, left, right }
    @backlog.add(link, proof_only(@ages.list()), proof_only(@length))
    @given = proof_only(@given + [link])
  }

  // Two trees' worth stay, since a link may be first in one tree and last in the next. If none was
  // lengthened, the trees no longer go left.
  @tree_size = max(@tree_size, @span_run)
  if @backlog.size() >= 4 * @tree_size {
    @release_all_but(if @backlog.has_lengthened { 2 * @tree_size } else { 0 })
  }
}

// Passes the backlog on to the pile, apart from what its last `recent` links added or lengthened.
fn Builder.release_all_but(edit self, recent: Size) {
  claim if recent == 0 { @backlog.size() == 0 }

  due = @backlog.take_all_but(recent)
  for at, link in due {
    invariant every fact: Fact {
      is_stored(@links, @latest_links, fact)
        == (is_stored(old @links, old @latest_links, fact) or gives(due[..at], fact))
    }

    store_or_lengthen(edit @links, edit @latest_links, link, proof_only(@ages.list()))
  }
}

inline fn store_or_lengthen(
  edit links: LinkPile,
  edit latest_links: [OpenLink?],
  link: Link,
  ages: ProofOnly<List<Int>>,
) {
  proved require is_sound(link, ages, links.length), is_kept_up(links, latest_links, ages)
  claim is_kept_up(links, latest_links, ages), links.length == old links.length
  claim every fact: Fact {
    is_stored(links, latest_links, fact)
      == (is_stored(old links, old latest_links, fact) or says(link, fact))
  }

  edit latest = latest_links[Int(link.child)]
  if edit latest is some(open) and open.parent == link.parent and open.right == link.left {
    (open.right, open.is_lengthened) = (link.right, true)
  } else {
    close(edit links, latest)
    latest = OpenLink { parent: link.parent, right: link.right, spot: links.next_spot(link.left) }
    links.push(link)
  }
}

fn close(edit links: LinkPile, latest: OpenLink?) {
  proved require if latest is some(open) { open.is_in(links) }
  claim every fact: Fact {
    gives(links.links(), fact)
      == (gives((old links).links(), fact) or is_pending(old links, latest, fact))
  }

  claim every spot: Spot {
    latest?.spot == spot or links.at(spot) == (old links).at(spot)
  }

  claim only_lengthens(old links, links)

  if latest is some(open) and open.is_lengthened { links.set_right(open.spot, open.right) }
}

fn close_all(edit links: LinkPile, latest_links: [OpenLink?], given: ProofOnly<List<Link>>) {
  proved require stores(links, latest_links, given), are_open(links, latest_links, 0)
  claim every fact: Fact { gives(links.links(), fact) == gives(given, fact) }
  claim only_lengthens(old links, links)

  for child, latest in latest_links {
    invariant are_open(links, latest_links, child), only_lengthens(old links, links)
    invariant every fact: Fact {
      gives(given, fact)
        == (gives(links.links(), fact)
          or Int(fact.child) >= child
            and is_pending(links, latest_of(latest_links, fact.child), fact))
    }

    close(edit links, latest)
  }
}

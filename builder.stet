// Collects nodes, links and mutations, and refuses any that can't be part of a family tree.

import ./ages { Ages }
import ./ancestry { Ancestry }
import ./link_pile { LinkPile, Spot }
import ./link_table { Link, Node }
import ./mutation_table { Mutation, MutationTable }
import ./packed { Packed }

// Nodes are numbered in 32 bits, and one number is kept to mean "nobody".
const max_nodes = 0xffff_ffff

// This many links in a row with one span show that they're being given a whole tree at a time.
const tree_like_run = 8

pub type Refusal =
  | empty_chromosome
  | negative_age(Int)
  | too_many_nodes
  | unknown_node(Node)
  | bad_position(Int)
  | bad_span(Int, Int)
  | parent_not_older(Link)
  // Holds the child, and a position at which it has both.
  | two_parents(Node, Int)

Refusal is Shown {
  fn text(self) -> Text {
    match self {
      :empty_chromosome => "a chromosome needs a length of at least 1"
      :negative_age(age) => "the age {age} is negative"
      :too_many_nodes => "there can be at most {max_nodes} nodes"
      :unknown_node(node) => "node {node} hasn't been added"
      :bad_position(position) => "position {position} isn't on the chromosome"
      :bad_span(left, right) => "the span {left}..{right} is empty or leaves the chromosome"
      :parent_not_older(link) => "node {link.parent} isn't older than its child, node {link.child}"
      :two_parents(child, position) => "node {child} has two parents at position {position}"
    }
  }
}

// A link in the pile that may still be lengthened. The pile only learns its right end once it
// can't.
data OpenLink { parent: Node, right: Int, spot: Spot, is_lengthened: Bool = false }

pub type Builder {
  length: Int,
  ages: Ages = Ages(),
  animals: List<Node> = [],
  links: LinkPile,
  mutation_positions: Packed,
  mutation_nodes: Packed = Packed(),

  // For each node, the last link that it was the child of. Lengthening that link keeps a long
  // series of whole trees from taking the memory of all their copies. It's slow to keep up, and
  // `finish` joins links anyway, so it's empty until whole trees are seen.
  latest_links: List<OpenLink?> = [],

  // The span of the last link that was added by itself, and how many in a row have had it.
  last_span: (Int, Int) = (0, 0),
  span_run: Size = 0,
}

// Starts a chromosome whose positions are `0..length`.
pub fn Builder.new(length: Int) -> Builder fails Refusal {
  if length < 1 { fail :empty_chromosome }
  Builder { length, links: LinkPile(length), mutation_positions: Packed(length) }
}

// Adds one of the animals under study. Its age is how long ago it was born, in a unit of your
// choice such as generations, so 0 suits a living one. An animal may be another's ancestor.
pub fn Builder.add_animal(edit self, age: Int = 0) -> Node fails Refusal {
  node = @add_ancestor(age)
  @animals.push(node)
  node
}

// Adds a node that's only there to join others.
pub fn Builder.add_ancestor(edit self, age: Int) -> Node fails Refusal {
  if age < 0 { fail :negative_age(age) }
  if @ages.size() >= max_nodes { fail :too_many_nodes }
  @ages.push(age)
  node = Node(@ages.size() - 1)
  @links.admit(node)
  node
}

// Adds a link. Links may come in any order, and may repeat or overlap if they agree.
pub fn Builder.add_link(edit self, link: Link) fails Refusal {
  claim succeeds == is_sound(link, old @ages, old @length)
  claim if fails { identical(self, old self) }

  @check_link(link)
  is_same_span = (link.left == @last_span.0) & (link.right == @last_span.1)
  (@last_span, @span_run) = ((link.left, link.right), 1 + @span_run * Int(is_same_span))
  if @span_run < tree_like_run and @latest_links.is_empty() {
    @links.push(link)
  } else {
    @latest_links.grow_to(@ages.size(), none)
    @store_or_lengthen(link)
  }
}

// Adds the tree for the positions `left..right`, as a (child, parent) pair for each of its links.
pub simd fn Builder.add_tree(edit self, left: Int, right: Int, pairs: [(Node, Node)])
    fails Refusal {
  claim succeeds
    == (0 <= left < right <= old @length and every pair in pairs {
      is_sound(Link { child: pair.0, parent: pair.1, left, right }, old @ages, old @length)
    })

  claim if fails { identical(self, old self) }

  @check_span(left, right)
  for (child, parent) in pairs { @check_link(Link { child, parent, left, right }) }
  @latest_links.grow_to(@ages.size(), none)
  for (child, parent) in pairs { @store_or_lengthen(Link { child, parent, left, right }) }
}

// Adds a mutation on the branch that leads down to a node. If one branch has several at the same
// position, add them oldest first. Otherwise their order doesn't matter.
pub fn Builder.add_mutation(edit self, position: Int, node: Node) -> Mutation fails Refusal {
  claim succeeds == (0 <= position < old @length and Int(node) < old @ages.size())
  claim if fails { identical(self, old self) }

  @check_node(node)
  if not 0 <= position < @length { fail :bad_position(position) }
  @mutation_positions.push(position)
  @mutation_nodes.push(Int(node))
  Mutation(@mutation_nodes.size - 1)
}

// Packs all that was added. It fails if a child was given two parents at one position.
pub fn Builder.finish(take self) -> Ancestry fails Refusal {
  for latest in @latest_links { close(edit @links, latest) }
  Builder { length, ages, animals, links, mutation_positions, mutation_nodes, .. } = take self
  mutations = MutationTable.of(mutation_positions, mutation_nodes)
  Ancestry.of(length, animals, ages, links, mutations)
}

inline fn Builder.check_node(self, node: Node) fails Refusal {
  if Int(node) >= @ages.size() { fail :unknown_node(node) }
}

inline fn Builder.check_span(self, left: Int, right: Int) fails Refusal {
  if not 0 <= left < right <= @length { fail :bad_span(left, right) }
}

inline fn Builder.check_link(self, link: Link) fails Refusal {
  @check_node(link.child)
  @check_node(link.parent)
  @check_span(link.left, link.right)
  if not @ages.is_older(link.parent, link.child) { fail :parent_not_older(link) }
}

inline fn Builder.store_or_lengthen(edit self, link: Link) {
  edit latest = @latest_links[Int(link.child)]
  if edit latest is some(open) and open.parent == link.parent and open.right == link.left {
    (open.right, open.is_lengthened) = (link.right, true)
  } else {
    close(edit @links, latest)
    latest = OpenLink { parent: link.parent, right: link.right, spot: @links.next_spot(link.left) }
    @links.push(link)
  }
}

fn close(edit links: LinkPile, latest: OpenLink?) {
  if latest is some(open) and open.is_lengthened { links.set_right(open.spot, open.right) }
}

// A link joins two known nodes on a real stretch of the chromosome. Its parent is older than its
// child, which is why no chain of links can lead back to where it began.
spec fn is_sound(link: Link, ages: Ages, length: Int) -> Bool {
  Int(link.child) < ages.size()
    and Int(link.parent) < ages.size()
    and ages.list()[Int(link.parent)] > ages.list()[Int(link.child)]
    and 0 <= link.left < link.right <= length
}

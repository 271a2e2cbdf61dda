// Collects nodes, links and mutations, and refuses any that can't be part of a family tree.

import ./ages { Ages }
import ./ancestry { Ancestry }
import ./joiner { Joiner }
import ./link_table { Link, Node }
import ./mutation_table { Mutation, MutationTable, Place, are_columns_of }
import ./packed { Packed }
import ./rules {
  agree_until, are_rising, conflicts_are_the_same, is_first_conflict, is_sound, tidy_links_agree,
}

// Nodes are numbered in 32 bits, and one number is kept to mean "nobody".
const max_nodes = 0xffff_ffff

pub type Refusal =
  | empty_chromosome
  | negative_age(Int)
  | too_many_nodes
  | unknown_node(Node)
  | bad_position(Int)
  | bad_span(Int, Int)
  | parent_not_older(Link)
  // Holds the child, and a position at which it has both.
  | two_parents(Node, Int)

Refusal is Shown {
  fn text(self) -> Text {
    match self {
      :empty_chromosome => "a chromosome needs a length of at least 1"
      :negative_age(age) => "the age {age} is negative"
      :too_many_nodes => "there can be at most {max_nodes} nodes"
      :unknown_node(node) => "node {node} hasn't been added"
      :bad_position(position) => "position {position} isn't on the chromosome"
      :bad_span(left, right) => "the span {left}..{right} is empty or leaves the chromosome"
      :parent_not_older(link) => "node {link.parent} isn't older than its child, node {link.child}"
      :two_parents(child, position) => "node {child} has two parents at position {position}"
    }
  }
}

pub type Builder {
  internal readonly length: Int,
  internal readonly ages: Ages = Ages(),
  internal readonly animals: List<Node> = [],
  joiner: Joiner,
  mutation_positions: Packed,
  mutation_nodes: Packed = Packed(),

  // Every link that was accepted, just as it was given.
  pub readonly given: ProofOnly<List<Link>> = proof_only([]),

  // The same for the mutations.
  pub readonly places: ProofOnly<List<Place>> = proof_only([]),
}
  claim are_columns_of(@mutation_positions, @mutation_nodes, @places)
  claim every place in @places {
    0 <= place.position < @length and Int(place.node) < @ages.size()
  }
  claim are_rising(@animals), every animal in @animals { Int(animal) < @ages.size() }

  // Every link that it holds is sound.
  claim every link in @given { is_sound(link, @ages.list(), @length) }
  claim @joiner.given == @given, @joiner.length() == @length, @joiner.node_count() == @ages.size()

  // Only the calls that add links change the trees.
  claim every method except [add_link, add_tree] { @given == old @given }
  claim every method except [add_mutation] { @places == old @places }
  claim every method except [add_animal] { @animals == old @animals }
  claim every method { @length == old @length }
  claim every method except [add_animal, add_ancestor] { @ages.list() == (old @ages).list() }

// Starts a chromosome whose positions are `0..length`.
pub fn Builder.new(length: Int) -> Builder fails Refusal {
  claim if length < 1 { fails } else { succeeds and result.length == length and result.given == [] }

  claim if succeeds {
    result.ages.list() == [] and result.animals == [] and result.places == []
  }

  if length < 1 { fail :empty_chromosome }
  Builder { length, joiner: Joiner(length), mutation_positions: Packed(length) }
}

// Adds one of the animals under study. Its age is how long ago it was born, in a unit of your
// choice such as generations, so 0 suits a living one. An animal may be another's ancestor.
pub fn Builder.add_animal(edit self, age: Int = 0) -> Node fails Refusal {
  claim succeeds == (age >= 0 and old @ages.size() < max_nodes)
  claim if fails {
    identical(self, old self)
  } else {
    Int(result) == old @ages.size()
      and @ages.list() == (old @ages).list() + [age]
      and @animals == old @animals + [result]
  }

  node = @add_ancestor(age)
  @animals.push(node)
  node
}

// Adds a node that's only there to join others.
pub fn Builder.add_ancestor(edit self, age: Int) -> Node fails Refusal {
  claim succeeds == (age >= 0 and old @ages.size() < max_nodes)
  claim if fails {
    identical(self, old self)
  } else {
    Int(result) == old @ages.size()
      and @ages.list() == (old @ages).list() + [age]
      and @animals == old @animals
  }

  if age < 0 { fail :negative_age(age) }
  if @ages.size() >= max_nodes { fail :too_many_nodes }
  @ages.push(age)
  node = Node(@ages.size() - 1)
  @joiner.admit(node)
  node
}

// Adds a link. Links may come in any order, and may repeat or overlap if they agree.
pub fn Builder.add_link(edit self, link: Link) fails Refusal {
  claim succeeds == is_sound(link, (old @ages).list(), old @length)
  claim if fails { identical(self, old self) } else { @given == old @given + [link] }

  @check_link(link)
  @joiner.add_link(link)
  @given = @joiner.given
}

// Adds the tree for the positions `left..right`, as a (child, parent) pair for each of its links.
pub simd fn Builder.add_tree(edit self, left: Int, right: Int, pairs: [(Node, Node)])
    fails Refusal {
  claim succeeds
    == (0 <= left < right <= old @length and every pair in pairs {
      is_sound(Link { child: pair.0, parent: pair.1, left, right }, (old @ages).list(), old @length)
    })

  claim if fails {
    identical(self, old self)
  } else {
    @given == old @given + pairs.map(((child, parent)) => Link { child, parent, left, right })
  }

  @check_span(left, right)
  for (child, parent) in pairs { @check_link(Link { child, parent, left, right }) }
  @joiner.add_tree(left, right, pairs)
  @given = @joiner.given
}

// Adds a mutation on the branch that leads down to a node. If one branch has several at the same
// position, add them oldest first. Otherwise their order doesn't matter.
pub fn Builder.add_mutation(edit self, position: Int, node: Node) -> Mutation fails Refusal {
  claim succeeds == (0 <= position < old @length and Int(node) < old @ages.size())
  claim if fails {
    identical(self, old self)
  } else {
    Int(result) == old @places.size and @places == old @places + [Place { position, node }]
  }

  @check_node(node)
  if not 0 <= position < @length { fail :bad_position(position) }
  @mutation_positions.push(position)
  @mutation_nodes.push(Int(node))
  @places = proof_only(@places + [Place { position, node }])
  Mutation(@mutation_nodes.size - 1)
}

// Packs all that was added. It fails if a child was given two parents at one position.
pub fn Builder.finish(take self) -> Ancestry fails Refusal {
  // It fails exactly when a child has two parents somewhere, and names the leftmost such position.
  claim succeeds == agree_until(@given, @length)
  claim if fails refusal { is_first_conflict(@given, refusal) }
  claim if succeeds {
    result.given == @given
      and result.places() == @places
      and result.length == @length
      and result.animals == @animals
      and result.ages.list() == @ages.list()
  }

  Builder { length, ages, animals, joiner, mutation_positions, mutation_nodes, given, places } =
    take self
  links = joiner.finish()
  proof conflicts_are_the_same(links.links(), given)
  mutations = MutationTable.of(mutation_positions, mutation_nodes, places)
  ancestry = Ancestry.of(length, animals, ages, links, mutations, given)
  proof tidy_links_agree(ancestry.table.plan.links, given, length)
  ancestry
}

inline fn Builder.check_node(self, node: Node) fails Refusal {
  if Int(node) >= @ages.size() { fail :unknown_node(node) }
}

inline fn Builder.check_span(self, left: Int, right: Int) fails Refusal {
  if not 0 <= left < right <= @length { fail :bad_span(left, right) }
}

inline fn Builder.check_link(self, link: Link) fails Refusal {
  @check_node(link.child)
  @check_node(link.parent)
  @check_span(link.left, link.right)
  if not @ages.is_older(link.parent, link.child) { fail :parent_not_older(link) }
}

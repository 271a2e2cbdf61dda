// Collects nodes, links and mutations, and refuses any that can't be part of a family tree.

import ./ancestry { Ancestry }
import ./link_table { Link, Node }
import ./mutation_table { Mutation, MutationTable }
import ./packed { Packed }

// Nodes are numbered in 32 bits, and one number is kept to mean "nobody".
const max_nodes = 0xffff_ffff

pub type Refusal =
  | empty_chromosome
  | negative_age(Int)
  | too_many_nodes
  | unknown_node(Node)
  | bad_position(Int)
  | bad_span(Int, Int)
  | parent_not_older(Link)
  // Holds the child, and a position at which it has both.
  | two_parents(Node, Int)

Refusal is Shown {
  fn text(self) -> Text {
    match self {
      :empty_chromosome => "a chromosome needs a length of at least 1"
      :negative_age(age) => "the age {age} is negative"
      :too_many_nodes => "there can be at most {max_nodes} nodes"
      :unknown_node(node) => "node {node} hasn't been added"
      :bad_position(position) => "position {position} isn't on the chromosome"
      :bad_span(left, right) => "the span {left}..{right} is empty or leaves the chromosome"
      :parent_not_older(link) => "node {link.parent} isn't older than its child, node {link.child}"
      :two_parents(child, position) => "node {child} has two parents at position {position}"
    }
  }
}

pub type Builder {
  length: Int,
  ages: List<Int> = [],
  animals: List<Node> = [],
  links: List<Link> = [],
  mutation_positions: Packed,
  mutation_nodes: Packed = Packed(),

  // For each node, where `links` has the last link that it was the child of. Lengthening that link
  // keeps a long series of whole trees from taking the memory of all their copies.
  latest_links: List<Size?> = [],
}
  claim every link in @links { is_sound(link, @ages, @length) }
  claim every node, latest in @latest_links {
    if latest is some(at) { at < @links.size and Int(@links[at].child) == node }
  }

// Starts a chromosome whose positions are `0..length`.
pub fn Builder.new(length: Int) -> Builder fails Refusal {
  if length < 1 { fail :empty_chromosome }
  Builder { length, mutation_positions: Packed(length) }
}

// Adds one of the animals under study. Its age is how long ago it was born, in a unit of your
// choice such as generations, so 0 suits a living one. An animal may be another's ancestor.
pub fn Builder.add_animal(edit self, age: Int = 0) -> Node fails Refusal {
  node = @add_ancestor(age)
  @animals.push(node)
  node
}

// Adds a node that's only there to join others.
pub fn Builder.add_ancestor(edit self, age: Int) -> Node fails Refusal {
  if age < 0 { fail :negative_age(age) }
  if @ages.size >= max_nodes { fail :too_many_nodes }
  @ages.push(age)
  @latest_links.push(none)
  Node(@ages.size - 1)
}

// Adds a link. Links may come in any order, and may repeat or overlap if they agree.
pub fn Builder.add_link(edit self, link: Link) fails Refusal {
  claim succeeds == is_sound(link, old @ages, old @length)
  claim if fails { identical(self, old self) } else { adds_just(link, old @links, @links) }

  @check_link(link)
  @store(link)
}

// Adds the tree for the positions `left..right`, as a (child, parent) pair for each of its links.
pub fn Builder.add_tree(edit self, left: Int, right: Int, pairs: [(Node, Node)]) fails Refusal {
  claim succeeds
    == (0 <= left < right <= old @length and every pair in pairs {
      is_sound(Link { child: pair.0, parent: pair.1, left, right }, old @ages, old @length)
    })

  claim if fails { identical(self, old self) }

  @check_span(left, right)
  for (child, parent) in pairs { @check_link(Link { child, parent, left, right }) }
  for (child, parent) in pairs { @store(Link { child, parent, left, right }) }
}

// Adds a mutation on the branch that leads down to a node. If one branch has several at the same
// position, add them oldest first. Otherwise their order doesn't matter.
pub fn Builder.add_mutation(edit self, position: Int, node: Node) -> Mutation fails Refusal {
  claim succeeds == (0 <= position < old @length and Int(node) < old @ages.size)
  claim if fails { identical(self, old self) }

  @check_node(node)
  if not 0 <= position < @length { fail :bad_position(position) }
  @mutation_positions.push(position)
  @mutation_nodes.push(Int(node))
  Mutation(@mutation_nodes.size - 1)
}

// Packs all that was added. It fails if a child was given two parents at one position.
pub fn Builder.finish(take self) -> Ancestry fails Refusal {
  Builder { length, ages, animals, links, mutation_positions, mutation_nodes, .. } = take self
  mutations = MutationTable.of(mutation_positions, mutation_nodes)
  Ancestry.of(length, animals, ages, joined(links, ages.size), mutations)
}

fn Builder.check_node(self, node: Node) fails Refusal {
  if Int(node) >= @ages.size { fail :unknown_node(node) }
}

fn Builder.check_span(self, left: Int, right: Int) fails Refusal {
  if not 0 <= left < right <= @length { fail :bad_span(left, right) }
}

fn Builder.check_link(self, link: Link) fails Refusal {
  @check_node(link.child)
  @check_node(link.parent)
  @check_span(link.left, link.right)
  if @ages[Int(link.parent)] <= @ages[Int(link.child)] { fail :parent_not_older(link) }
}

fn Builder.store(edit self, link: Link) {
  proved require is_sound(link, @ages, @length)
  claim adds_just(link, old @links, @links)
  claim @ages == old @ages and @length == old @length

  edit latest = @latest_links[Int(link.child)]
  if latest is some(at) and @links[at].parent == link.parent and @links[at].right == link.left {
    @links[at].right = link.right
  } else {
    latest = @links.size
    @links.push(link)
  }
}

// Sorts links by their left ends, and makes one of any that touch and have the same two nodes.
fn joined(take links: List<Link>, node_count: Size) -> List<Link> fails Refusal {
  proved require every link in links { link.left < link.right }
  claim if succeeds { is_tidy(result) and say_the_same(result, old links) }
  claim if fails { gives_two_parents(old links) }

  if not links.is_sorted_by(link => link.left) { links.sort_by_int(link => link.left) }

  // The links that are kept move to the front of the list.
  var latest_links = List<Size?>.filled(node_count, none), kept: Size = 0
  spec sorted = links

  for index in 0..links.size {
    invariant say_the_same(links[..kept], sorted[..index])
    invariant every i in index..links.size { links[i] == sorted[i] }
    invariant every i in 0..kept { links[i].left < links[i].right }
    invariant every i in 0..kept { index == links.size or links[i].left <= sorted[index].left }
    invariant every node, latest in latest_links {
      if latest is some(at) { at < kept and Int(links[at].child) == node }
    }

    invariant every i in 0..kept {
      Int(links[i].child) < latest_links.size
        and latest_links[Int(links[i].child)] is some(at)
        and i <= at
    }

    invariant every j in 0..kept {
      every i in 0..j { may_precede(links[i], links[j]) }
    }

    link = links[index]
    edit latest = latest_links[Int(link.child)]
    if latest is some(at) and link.left <= links[at].right {
      if links[at].parent == link.parent {
        links[at].right = max(links[at].right, link.right)
        continue
      }

      if link.left < links[at].right {
        // The kept link may have been joined from several, and one of those covers this position.
        prove says(links[..kept][at], link.child, links[at].parent, link.left)
        prove any_says(sorted, link.child, links[at].parent, link.left)
        fail :two_parents(link.child, link.left)
      }
    }

    latest = kept
    links[kept] = link
    kept += 1
  }

  links.truncate(kept)
  links
}

// A link joins two known nodes on a real stretch of the chromosome. Its parent is older than its
// child, which is why no chain of links can lead back to where it began.
spec fn is_sound(link: Link, ages: [Int], length: Int) -> Bool {
  Int(link.child) < ages.size
    and Int(link.parent) < ages.size
    and ages[Int(link.child)] < ages[Int(link.parent)]
    and 0 <= link.left < link.right <= length
}

spec fn says(link: Link, child: Node, parent: Node, position: Int) -> Bool {
  link.child == child and link.parent == parent and link.left <= position < link.right
}

spec fn any_says(links: [Link], child: Node, parent: Node, position: Int) -> Bool {
  any link in links { says(link, child, parent, position) }
}

// The links say all that they did before, and what the added one does, and nothing else.
spec fn adds_just(added: Link, before: [Link], after: [Link]) -> Bool {
  every child: Node {
    every parent: Node {
      every position: Int {
        any_says(after, child, parent, position)
          == (says(added, child, parent, position) or any_says(before, child, parent, position))
      }
    }
  }
}

// Both lists give the same tree at every position.
spec fn say_the_same(one: [Link], other: [Link]) -> Bool {
  every child: Node {
    every parent: Node {
      every position: Int {
        any_says(one, child, parent, position) == any_says(other, child, parent, position)
      }
    }
  }
}

// No child has two links at one position, and no link is stored in two pieces.
spec fn is_tidy(links: [Link]) -> Bool {
  every j in 0..links.size {
    every i in 0..j { may_precede(links[i], links[j]) }
  }
}

spec fn may_precede(earlier: Link, later: Link) -> Bool {
  earlier.child != later.child
    or earlier.right < later.left
    or (earlier.right == later.left and earlier.parent != later.parent)
}

spec fn gives_two_parents(links: [Link]) -> Bool {
  any a in links {
    any b in links {
      a.child == b.child and a.parent != b.parent and a.left < b.right and b.left < a.right
    }
  }
}

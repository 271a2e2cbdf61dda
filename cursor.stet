// A view of one tree, which slides along the chromosome by changing only the links that differ.

import ./ancestry { Ancestry }
import ./carrier_finder { CarrierFinder }
import ./forest { Forest }
import ./link_table { Node, boundaries_rise, pairs_are_given, parent_is_given }
import ./mutation_table { Mutation }
import ./proofs/descent { children_are_given, meeting_is_by_slots, nobody_has_no_parent }
import ./rules { Fact, are_rising, gives, meet_at }
import ./tenancy { nobody }
import ./tree { Tree }

pub data OffChromosome { position: Int }

OffChromosome is Shown {
  fn text(self) -> Text { "position {@position} isn't on the chromosome" }
}

// No answer depends on how the cursor got to its tree. Lists of nodes are in rising order.
pub type Cursor {
  ancestry: read Ancestry,
  tree: Tree,

  // The same links with lists of children, which slow each move. They're always kept for large
  // trees, and for small ones after `keep_children`.
  forest: Forest?,
  finder: CarrierFinder,

  // The tree's number, counting from 0 at the left.
  pub readonly index: Size,
}
  claim identical(@tree.table, @ancestry.table), @tree.index == @index
  claim if @forest is some(forest) { forest.parents == @tree.parents }
  claim @keeps_children() or @ancestry.has_small_trees, @finder.is_of(@ancestry)
  claim every method { identical(@ancestry, old @ancestry) }
  claim every method {
    if (old self).keeps_children() { @keeps_children() }
  }

// The Ancestry that it looks at.
pub spec fn Cursor.source(self) -> Ancestry { @ancestry }

// Whether its tree is the one at a position.
pub spec fn Cursor.is_at(self, position: Int) -> Bool { @ancestry.table.covers(@index, position) }

// Whether it has each node's children at hand.
pub spec fn Cursor.keeps_children(self) -> Bool { @forest is not none }

internal fn Cursor.at_tree(ancestry: Ancestry, index: Size) -> Cursor {
  claim identical(result.source(), ancestry), result.index == index

  tree = Tree(ancestry.table, index)
  proof nobody_has_no_parent(ancestry, tree)
  forest = if ancestry.has_small_trees { none } else { Forest.of(tree.parents) }
  Cursor { ancestry, tree, forest, finder: CarrierFinder(ancestry), index }
}

// Moves one tree to the right. At the last tree it stays, and returns false.
pub fn Cursor.next(edit self) -> Bool {
  claim result == ((old self).right() < @ancestry.length)
  claim if result { @left() == (old self).right() } else { identical(self, old self) }

  if @index + 1 == @ancestry.tree_count() { return false }
  @move_to(@index + 1)
  true
}

// Moves one tree to the left. At the first tree it stays, and returns false.
pub fn Cursor.previous(edit self) -> Bool {
  claim result == ((old self).left() > 0)
  claim if result { @right() == (old self).left() } else { identical(self, old self) }

  proof boundaries_rise(@ancestry.table)
  if @index == 0 { return false }
  @move_to(@index - 1)
  true
}

// Jumps to the tree at a position. However far that is, it takes about as long as a new cursor.
pub fn Cursor.seek(edit self, position: Int) fails OffChromosome {
  claim succeeds == (0 <= position < @ancestry.length)
  claim if fails refusal {
    identical(self, old self) and refusal.position == position
  } else {
    @is_at(position)
  }

  if not @covers(position) { @move_to(@ancestry.tree_index(position)) }
}

fn Cursor.covers(self, position: Int) -> Bool { @left() <= position < @right() }

inline fn Cursor.move_to(edit self, target: Size) {
  proved require target < @ancestry.tree_count()
  claim @index == target

  if edit @forest is some(forest) {
    @tree.move_with(edit forest, target)
  } else {
    @tree.move_to(target)
  }

  @index = target
}

// The tree holds from `left()` up to but not including `right()`.
pub fn Cursor.left(self) -> Int {
  claim @is_at(result), not @is_at(result - 1), 0 <= result < @ancestry.length

  @ancestry.table.boundary(@index)
}

pub fn Cursor.right(self) -> Int {
  claim every position: Int { @is_at(position) == (@left() <= position < result) }
  claim @left() < result <= @ancestry.length

  @ancestry.table.boundary(@index + 1)
}

pub fn Cursor.parent(self, node: Node) -> Node? {
  require Int(node) < @ancestry.node_count()

  // It's the parent that was given, at every position of this tree.
  claim every fact: Fact {
    if fact.child == node and @is_at(fact.position) {
      gives(@ancestry.given, fact) == (result == fact.parent)
    }
  } by {
    parent_is_given(@ancestry.table, @index, fact)
  }

  parent = @tree.parents[@tree.tenants.slot_of(node)]
  if parent == nobody { none } else { @tree.tenants.node_in(parent) }
}

// Says that this cursor will be used for walking down. From now on `children` takes time only for
// the children that it returns, and moves take longer. No answer changes.
pub fn Cursor.keep_children(edit self) {
  claim @keeps_children(), @index == old @index

  proof nobody_has_no_parent(@ancestry, @tree)
  if @forest is none { @forest = Forest.of(@tree.parents) }
}

// Unless `keep_children` has been called, it may read the whole tree.
pub fn Cursor.children(self, node: Node) -> List<Node> {
  require Int(node) < @ancestry.node_count()

  claim every fact: Fact {
    if fact.parent == node and @is_at(fact.position) {
      gives(@ancestry.given, fact) == result.has(fact.child)
    }
  }

  claim are_rising(result)

  top = @tree.tenants.slot_of(node)
  slots = if @forest is some(forest) { forest.children(top) } else { @tree.search_children(top) }
  var children = slots.map(slot => @tree.tenants.node_in(slot))
  proof children_are_given(@ancestry, @tree, node, slots, children)

  // Most nodes have two children or none, and those aren't worth a call of the sort.
  if children.size > 2 {
    children.sort()
  } else if children is [first, second] and second < first {
    children.swap(0, 1)
  }

  children
}

// Returns the whole tree as `Builder.add_tree` takes it: a (child, parent) pair for each link.
pub fn Cursor.pairs(self) -> List<(Node, Node)> {
  claim every fact: Fact {
    if @is_at(fact.position) {
      gives(@ancestry.given, fact) == result.has((fact.child, fact.parent))
    }
  } by {
    pairs_are_given(@ancestry.table, @index, fact)
  }

  claim every j in 0..result.size {
    every i in 0..j { result[i].0 < result[j].0 }
  }

  @tree.pairs()
}

// Returns the oldest ancestor of each animal, once. An animal with no parent here is its own.
pub fn Cursor.roots(self) -> List<Node> {
  var roots = List<Node>(), seen = Set<Node>()
  for animal in @ancestry.animals {
    var node = animal
    while seen.add(node) {
      if @parent(node) is some(parent) { node = parent } else { roots.push(node) }
    }
  }

  roots.sorted()
}

// Returns the most recent ancestor of both nodes. A node counts as its own ancestor.
pub fn Cursor.common_ancestor(self, a: Node, b: Node) -> Node? {
  require Int(a) < @ancestry.node_count(), Int(b) < @ancestry.node_count()

  claim every position: Int {
    if @is_at(position) { meet_at(@ancestry.given, position, a, b, result) }
  }

  if a == b { return a }
  slot = @tree.common_ancestor(@tree.tenants.slot_of(a), @tree.tenants.slot_of(b), @ancestry)
  proof meeting_is_by_slots(@ancestry, @tree, a, b, slot)
  if slot == nobody { none } else { @tree.tenants.node_in(slot) }
}

// Returns the mutations on this tree's stretch, sorted by position, then node, then number.
pub simd fn Cursor.mutations(self) -> List<Mutation> {
  (start, end) = (@ancestry.mutation_starts.at(@index), @ancestry.mutation_starts.at(@index + 1))
  List.filled_by(end - start, offset => @ancestry.mutations.ranked(start + offset))
}

// Moves to a mutation's tree, and returns the animals that carry it. Those are the ones at or below
// its node that didn't inherit a later mutation at the same position.
//
// It's quickest in order of position. No order takes over about twice as long as
// `Ancestry.carriers`.
pub simd fn Cursor.carriers(edit self, mutation: Mutation) -> List<Node> {
  require 0 <= Int(mutation) < @ancestry.mutation_count()
  claim @ancestry.are_carriers(result, mutation), @is_at(@ancestry.places()[Int(mutation)].position)

  ancestry = @ancestry
  target = ancestry.table.tree_near(@index, ancestry.mutations.position(mutation))
  if target != @index { @move_to(target) }
  @finder.carriers(ancestry, @tree, @forest, mutation)
}

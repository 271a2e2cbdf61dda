// A view of one tree, which moves along the chromosome by changing only the links that differ.

import ./ancestry { Ancestry }
import ./forest { Forest }
import ./link_table { Node }
import ./mutation_table { Mutation }

pub data OffChromosome { position: Int }

OffChromosome is Shown {
  fn text(self) -> Text { "position {@position} isn't on the chromosome" }
}

// No answer depends on how the cursor got to its tree. Lists of nodes are in rising order.
pub type Cursor {
  ancestry: read Ancestry,
  forest: Forest,

  // The tree's number, counting from 0 at the left.
  pub readonly index: Size,
}

internal fn Cursor.at_tree(ancestry: Ancestry, index: Size) -> Cursor {
  table = ancestry.table
  var forest = Forest(ancestry.node_count())
  table.each_in(index, link => forest.attach(table.child(link), table.parent(link)))
  Cursor { ancestry, forest, index }
}

// Moves one tree to the right. At the last tree it stays, and returns false.
pub fn Cursor.next(edit self) -> Bool {
  if @index + 1 == @ancestry.tree_count() { return false }
  @move_to(@index + 1)
  true
}

// Moves one tree to the left. At the first tree it stays, and returns false.
pub fn Cursor.previous(edit self) -> Bool {
  if @index == 0 { return false }
  @move_to(@index - 1)
  true
}

// Jumps to the tree at a position, without passing through the trees in between.
pub fn Cursor.seek(edit self, position: Int) fails OffChromosome {
  claim if fails {
    identical(self, old self) and not 0 <= position < @ancestry.length
  }

  if not @covers(position) { @move_to(@ancestry.tree_index(position)) }
}

fn Cursor.covers(self, position: Int) -> Bool { @left() <= position < @right() }

fn Cursor.move_to(edit self, target: Size) {
  table = @ancestry.table
  table.each_only_in(@index, target, link => @forest.detach(table.child(link)))
  table.each_only_in(target, @index, link => @forest.attach(table.child(link), table.parent(link)))
  @index = target
}

// The tree holds from `left()` up to but not including `right()`.
pub fn Cursor.left(self) -> Int { @ancestry.table.boundary(@index) }

pub fn Cursor.right(self) -> Int { @ancestry.table.boundary(@index + 1) }

pub fn Cursor.parent(self, node: Node) -> Node? {
  require Int(node) < @ancestry.node_count()

  @forest.parent(node)
}

pub fn Cursor.children(self, node: Node) -> List<Node> {
  require Int(node) < @ancestry.node_count()

  var children = List<Node>()
  @forest.descend(node, below => {
    if below != node { children.push(below) }
    below == node
  })

  children.sorted()
}

// Returns the whole tree as `Builder.add_tree` takes it: a (child, parent) pair for each link.
pub fn Cursor.pairs(self) -> List<(Node, Node)> {
  table = @ancestry.table
  var pairs = List<(Node, Node)>()
  table.each_in(@index, link => pairs.push((table.child(link), table.parent(link))))
  pairs.sorted()
}

// Returns the oldest ancestor of each animal, once. An animal with no parent here is its own.
pub fn Cursor.roots(self) -> List<Node> {
  var roots = List<Node>(), seen = Set<Node>()
  for animal in @ancestry.animals {
    var node = animal
    while seen.add(node) {
      if @forest.parent(node) is some(parent) { node = parent } else { roots.push(node) }
    }
  }

  roots.sorted()
}

// Returns the most recent ancestor of both nodes. A node counts as its own ancestor.
pub fn Cursor.common_ancestor(self, a: Node, b: Node) -> Node? {
  require Int(a) < @ancestry.node_count(), Int(b) < @ancestry.node_count()

  // The younger of the two can't be the other's ancestor, so it's the one that has to climb.
  var one = a, other = b
  while one != other {
    if @ancestry.age(one) <= @ancestry.age(other) {
      one = try @forest.parent(one)
    } else {
      other = try @forest.parent(other)
    }
  }

  one
}

// Returns the mutations on this tree's stretch, sorted by position, then node, then number.
pub fn Cursor.mutations(self) -> List<Mutation> { @ancestry.mutations.between(@left(), @right()) }

// Moves to a mutation's tree, and returns the animals that carry it. Those are the ones at or below
// its node that didn't inherit a later mutation at the same position.
pub fn Cursor.carriers(edit self, mutation: Mutation) -> List<Node> {
  ancestry = @ancestry
  place = ancestry.place(mutation)
  if not @covers(place.position) { @move_to(ancestry.table.tree_at(place.position)) }

  is_alone = ancestry.mutations.is_alone(mutation)
  var carriers = List<Node>()
  @forest.descend(place.node, node => {
    if not is_alone and ancestry.mutations.is_replaced_at(mutation, node) { return false }
    if ancestry.is_animal(node) { carriers.push(node) }
    true
  })

  carriers.sort_by_int(node => Int(node))
  carriers
}

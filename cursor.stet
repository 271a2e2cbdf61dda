// A view of one tree, which moves along the chromosome by changing only the links that differ.

import ./ancestry { Ancestry }
import ./forest { Forest }
import ./link_table { Node }
import ./mutation_table { Mutation }
import ./tenancy { Slot, nobody }

pub data OffChromosome { position: Int }

OffChromosome is Shown {
  fn text(self) -> Text { "position {@position} isn't on the chromosome" }
}

// No answer depends on how the cursor got to its tree. Lists of nodes are in rising order.
pub type Cursor {
  ancestry: read Ancestry,
  forest: Forest,
  tenants: List<u32>,

  // The tree's number, counting from 0 at the left.
  pub readonly index: Size,
}

internal fn Cursor.at_tree(ancestry: Ancestry, index: Size) -> Cursor {
  table = ancestry.table
  var forest = Forest(table.tenancy.slot_count)
  table.each_in(index, link => forest.attach(table.slots(link).0, table.slots(link).1))
  Cursor { ancestry, forest, tenants: table.tenants(index), index }
}

// A node that isn't in this tree may have nobody's slot, which has no parent and no children.
inline fn Cursor.slot_of(self, node: Node) -> Slot {
  @ancestry.table.tenancy.slot_among(@tenants, node)
}

inline fn Cursor.node_in(self, slot: Slot) -> Node { Node(@tenants[slot]) }

// Moves one tree to the right. At the last tree it stays, and returns false.
pub fn Cursor.next(edit self) -> Bool {
  if @index + 1 == @ancestry.tree_count() { return false }
  @move_to(@index + 1)
  true
}

// Moves one tree to the left. At the first tree it stays, and returns false.
pub fn Cursor.previous(edit self) -> Bool {
  if @index == 0 { return false }
  @move_to(@index - 1)
  true
}

// Jumps to the tree at a position, without passing through the trees in between.
pub fn Cursor.seek(edit self, position: Int) fails OffChromosome {
  claim if fails {
    identical(self, old self) and not 0 <= position < @ancestry.length
  }

  if not @covers(position) { @move_to(@ancestry.tree_index(position)) }
}

fn Cursor.covers(self, position: Int) -> Bool { @left() <= position < @right() }

fn Cursor.move_to(edit self, target: Size) {
  table = @ancestry.table
  table.each_only_in(@index, target, link => @forest.detach(table.slots(link).0))
  table.each_only_in(
    target,
    @index,
    link => @forest.attach(table.slots(link).0, table.slots(link).1),
  )
  table.move_tenants(edit @tenants, @index, target)
  @index = target
}

// The tree holds from `left()` up to but not including `right()`.
pub fn Cursor.left(self) -> Int { @ancestry.table.boundary(@index) }

pub fn Cursor.right(self) -> Int { @ancestry.table.boundary(@index + 1) }

pub fn Cursor.parent(self, node: Node) -> Node? {
  require Int(node) < @ancestry.node_count()

  parent = @forest.parent(@slot_of(node))
  if parent == nobody { none } else { @node_in(parent) }
}

pub fn Cursor.children(self, node: Node) -> List<Node> {
  require Int(node) < @ancestry.node_count()

  var children = List<Node>()
  top = @slot_of(node)
  @forest.descend(top, below => {
    if below != top { children.push(@node_in(below)) }
    below == top
  })

  children.sorted()
}

// Returns the whole tree as `Builder.add_tree` takes it: a (child, parent) pair for each link.
pub fn Cursor.pairs(self) -> List<(Node, Node)> {
  table = @ancestry.table
  var pairs = List<(Node, Node)>()
  table.each_in(@index, link => {
    (child, parent) = table.slots(link)
    pairs.push((@node_in(child), @node_in(parent)))
  })

  pairs.sorted()
}

// Returns the oldest ancestor of each animal, once. An animal with no parent here is its own.
pub fn Cursor.roots(self) -> List<Node> {
  var roots = List<Node>(), seen = Set<Node>()
  for animal in @ancestry.animals {
    var node = animal
    while seen.add(node) {
      if @parent(node) is some(parent) { node = parent } else { roots.push(node) }
    }
  }

  roots.sorted()
}

// Returns the most recent ancestor of both nodes. A node counts as its own ancestor.
pub fn Cursor.common_ancestor(self, a: Node, b: Node) -> Node? {
  require Int(a) < @ancestry.node_count(), Int(b) < @ancestry.node_count()

  // The younger of the two can't be the other's ancestor, so it's the one that has to climb.
  var one = a, other = b
  while one != other {
    if @ancestry.age(one) <= @ancestry.age(other) {
      one = try @parent(one)
    } else {
      other = try @parent(other)
    }
  }

  one
}

// Returns the mutations on this tree's stretch, sorted by position, then node, then number.
pub fn Cursor.mutations(self) -> List<Mutation> { @ancestry.mutations.between(@left(), @right()) }

// Moves to a mutation's tree, and returns the animals that carry it. Those are the ones at or below
// its node that didn't inherit a later mutation at the same position.
pub fn Cursor.carriers(edit self, mutation: Mutation) -> List<Node> {
  ancestry = @ancestry
  place = ancestry.place(mutation)
  if not @covers(place.position) { @move_to(ancestry.table.tree_at(place.position)) }

  is_alone = ancestry.mutations.is_alone(mutation)
  var carriers = List<Node>()
  top = @slot_of(place.node)
  @forest.descend(top, slot => {
    node = if slot == top { place.node } else { @node_in(slot) }
    if not is_alone and ancestry.mutations.is_replaced_at(mutation, node) { return false }
    if ancestry.is_animal(node) { carriers.push(node) }
    true
  })

  carriers.sort_by_int(node => Int(node))
  carriers
}

// Reads back what an Ancestry holds as plain lists, for the tests to compare.

import ./ancestry { Ancestry, Mutation, Node, Region }

pub fn span(left: Int, right: Int) -> Region { Region { left, right } }

pub fn nodes_of(ancestry: Ancestry) -> List<Node> {
  List.filled_by(ancestry.node_count(), number => Node(number))
}

pub fn ages_of(ancestry: Ancestry) -> List<Int> {
  nodes_of(ancestry).map(node => ancestry.age(node))
}

// Each is a child, a parent and a span. They're sorted.
pub fn links_of(ancestry: Ancestry) -> List<(Node, Node, Int, Int)> {
  ancestry.links().map(link => (link.child, link.parent, link.left, link.right)).sorted()
}

// Each is a position and a node.
pub fn places_of(ancestry: Ancestry) -> List<(Int, Node)> {
  mutations_of(ancestry).map(mutation => {
    (ancestry.place(mutation).position, ancestry.place(mutation).node)
  })
}

pub fn mutations_of(ancestry: Ancestry) -> List<Mutation> {
  List.filled_by(ancestry.mutation_count(), number => Mutation(number))
}

pub fn carriers_of(ancestry: Ancestry) -> List<List<Node>> {
  mutations_of(ancestry).map(mutation => ancestry.carriers(mutation))
}

pub fn tree_starts(ancestry: Ancestry) -> List<Int> {
  var cursor = ancestry.first_tree(), starts: List<Int> = [0]
  while cursor.next() { starts.push(cursor.left()) }
  starts
}

// Expects that a cut has just these of the original's nodes and mutations, asked either way.
pub fn expect_kept(original: Ancestry, cut: Ancestry, nodes: [Node], mutations: [Mutation]) {
  expect nodes_of(cut).map(node => cut.original_node(node)) == nodes
  expect mutations_of(cut).map(mutation => cut.original_mutation(mutation)) == mutations
  for node in nodes_of(original) {
    expect cut.node_from_original(node) == nodes.find(node).map(at => Node(at))
  }

  for mutation in mutations_of(original) {
    expect cut.mutation_from_original(mutation) == mutations.find(mutation).map(at => Mutation(at))
  }
}

pub fn expect_same(found: Ancestry, expected: Ancestry) {
  expect found.length == expected.length and found.animals == expected.animals
  expect ages_of(found) == ages_of(expected) and links_of(found) == links_of(expected)
  expect tree_starts(found) == tree_starts(expected) and places_of(found) == places_of(expected)
}

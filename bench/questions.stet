// Work that the benchmark times, and that the tests of cost compare too.

import ancestry { Ancestry, Mutation, Node, Region }
import random

// Visits each mutation with its carriers, tree by tree.
pub inline fn each_list<E>(trees: Ancestry, visit: fn(Mutation, [Node]) fails E) fails E {
  var cursor = trees.first_tree()
  loop {
    for mutation in cursor.mutations() { visit(mutation, cursor.carriers(mutation)) }
    if not cursor.next() { return }
  }
}

// Walks down every tree, and returns how many nodes it met. A simulated tree has one root.
pub fn walk_down(trees: Ancestry) -> Int {
  var cursor = trees.first_tree(), met = 0
  cursor.keep_children()
  loop {
    var root = trees.animals[0]
    while cursor.parent(root) is some(parent) { root = parent }
    var waiting: List<Node> = [root]
    while waiting.pop() is some(node) {
      met += 1
      waiting.extend(cursor.children(node))
    }

    if not cursor.next() { return met }
  }
}

// Makes a thousand cuts to 20 animals, of about ten trees each.
pub fn cut_narrowly(trees: Ancestry, min_carriers: Int) {
  troop = trees.animals.first_items(20)
  width = min(trees.length, 10 * (trees.length / trees.tree_count()))
  var rng = random.new(4)
  for _ in 0..1000 {
    left = rng.between(0, trees.length - width)
    _ = trees.cut(troop, [Region { left, right: left + width }], min_carriers)
  }
}

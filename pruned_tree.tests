import random
import ./link_table { Link }
import ./plain { Plain, table_of }

test "the changes add up to the plain pruned tree, after any steps and jumps" (seed: Int) {
  var rng = random.new(seed)
  plain = Plain.any(edit rng, rng.below(16), 1 + rng.below(30))

  // Animals that aren't pinned, as in a study of thousands, share their slots with other nodes.
  links = plain.build(edit rng).links()
  linked = plain.animals.filter(animal => links.any(link => link.child == animal))
  table = table_of(links, plain.trees.size, if each(true, false) { linked[..] } else { [] })
  kept = Set.of(rng.sample(plain.animals, rng.below(plain.animals.size + 1)))

  var position = rng.below(plain.trees.size), pairs = Map<Slot, (Node, Node)>()
  var tree = PrunedTree(table, kept, table.tree_at(position))
  for _ in 0..30 {
    tree.each_change((slot, pair) => {
      if pair is some(found) { pairs[slot] = found } else { pairs.swap_remove(slot) }
    })

    expect pairs.values().sorted() == plain.pruned_pairs(position, kept.keys())
    lineages = kept.keys().map(animal => plain.lineage(position, animal))
    for link in links {
      expect tree.is_live(link.parent) == lineages.any(lineage => lineage.has(link.parent))
    }

    position = if rng.chance(0.8) {
      (position + 1) % plain.trees.size
    } else {
      rng.below(plain.trees.size)
    }

    tree.move_to(table.tree_at(position))
  }
}

test "a step visits only the slots near the links that differ" {
  // The animals 0 to 99 are children of node 100, but at position 1, animal 0 is a child of 101.
  var links = List.filled_by(99, at => Link { child: Node(at + 1), parent: 100, left: 0, right: 2 })
  links.push(Link { child: 100, parent: 101, left: 0, right: 2 })
  links.push(Link { child: 0, parent: 100, left: 0, right: 1 })
  links.push(Link { child: 0, parent: 101, left: 1, right: 2 })
  (table, kept) = (table_of(links, 2, []), Set.of(List.filled_by(100, at => Node(at))))

  var tree = PrunedTree(table, kept, 0), visits = List<(Node, Node)?>()
  tree.each_change((_, _) => {})
  tree.move_to(1)
  tree.each_change((_, pair) => visits.push(pair))
  expect visits.size == 3 and visits.filter_map(pair => pair).sorted() == [(0, 101), (100, 101)]
}

test "a node that takes over a kept animal's slot doesn't count as kept" {
  // Each of the nodes 0 to 9 has one link, to node 10, so they share slots.
  links =
    List.filled_by(10, at => Link { child: Node(at), parent: 10, left: 2 * at, right: 2 * at + 1 })
  (table, kept) = (table_of(links, 20, []), Set.of([Node(each(0..10))]))
  var tree = PrunedTree(table, kept, 0)
  for index in [each(0..19), each(0..20)] {
    tree.move_to(index)
    for link in links { expect tree.is_live(link.child) == kept.has(link.child) }
  }
}

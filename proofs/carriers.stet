part of carriers

internal spec fn is_at_mutation(ancestry: Ancestry, tree: Tree, mutation: Mutation) -> Bool {
  is_view(ancestry, tree)
    and ancestry.places().get(Int(mutation)) is some(place)
    and tree.table.covers(tree.index, place.position)
}

spec fn origin_of(ancestry: Ancestry, mutation: Mutation) -> Node {
  ancestry.places().get(Int(mutation))?.node else Node(0)
}

spec fn top_of(ancestry: Ancestry, tree: Tree, mutation: Mutation) -> Int {
  tree.table.slot_at(tree.index, origin_of(ancestry, mutation))
}

// The node that a slot at or below the mutation's stands for.
spec fn node_of(ancestry: Ancestry, tree: Tree, mutation: Mutation, slot: Int) -> Node {
  if slot == top_of(ancestry, tree, mutation) {
    origin_of(ancestry, mutation)
  } else {
    tree.table.node_at(tree.index, slot)
  }
}

// A node's branch has a mutation that would replace this one.
spec fn is_blocked(ancestry: Ancestry, mutation: Mutation, node: Node) -> Bool {
  own = ancestry.places().get(Int(mutation)) else return false
  any other, place in ancestry.places() {
    place.position == own.position
      and place.node == node
      and (own.node != node or other > Int(mutation))
  }
}

spec fn first_walk(ancestry: Ancestry, tree: Tree, mutation: Mutation) -> Walk {
  opaque

  claim result.ages == ages_in(ancestry, tree.index), result.blocked.size == tree.parents.size
  claim result.visited.size == 1, result.visited[0] == top_of(ancestry, tree, mutation)
  claim every slot, blocked in result.blocked {
    blocked == is_blocked(ancestry, mutation, node_of(ancestry, tree, mutation, slot))
  }

  Walk {
    ages: ages_in(ancestry, tree.index),
    blocked: range_list(0, tree.parents.size)
      .map(slot => is_blocked(ancestry, mutation, node_of(ancestry, tree, mutation, slot))),
    visited: [Slot(top_of(ancestry, tree, mutation))],
  }
}

// It has the animals of these slots that aren't blocked, once each.
spec fn are_found(
  ancestry: Ancestry,
  tree: Tree,
  mutation: Mutation,
  found: [u32],
  slots: [Slot],
) -> Bool {
  opaque
  (every number: u32 {
    found.has(number)
      == (ancestry.animals.has(Node(number))
        and not is_blocked(ancestry, mutation, Node(number))
        and any slot in slots { node_of(ancestry, tree, mutation, slot) == Node(number) })
  })
    and every j in 0..found.size {
      every i in 0..j { found[i] != found[j] }
    }
}

proof fn slot_has_own_node(ancestry: Ancestry, tree: Tree, mutation: Mutation, slot: Int) {
  require is_under(tree.parents, slot, top_of(ancestry, tree, mutation))
  claim tree.table.slot_at(tree.index, node_of(ancestry, tree, mutation, slot)) == slot

  slot_is_its_node(tree, slot)
}

proof fn carrier_is_found(
  ancestry: Ancestry,
  tree: Tree,
  mutation: Mutation,
  found: [u32],
  passed: [Slot],
  slot: Slot,
) {
  spec node = node_of(ancestry, tree, mutation, slot)
  spec more = if ancestry.animals.has(node) and not is_blocked(ancestry, mutation, node) {
    found + [u32(node)]
  } else {
    found
  }

  require are_found(ancestry, tree, mutation, found, passed), not passed.has(slot)
  require every each in passed + [slot] {
    is_under(tree.parents, each, top_of(ancestry, tree, mutation))
  }

  claim are_found(ancestry, tree, mutation, more, passed + [slot])

  prove every each in passed + [slot] {
    tree.table.slot_at(tree.index, node_of(ancestry, tree, mutation, each)) == each
  } by {
    slot_has_own_node(ancestry, tree, mutation, each)
  }
}

proof fn lone_mutation_stays(mutations: MutationTable, site: Site, mutation: Mutation) {
  require mutations.places.get(Int(mutation)) is some(own)
    and mutations.is_site_at(site, own.position)
  claim site.size > 1 or every other, place in mutations.places {
    other == Int(mutation) or place.position != mutations.places[Int(mutation)].position
  }
}

// Descent from the mutation's node, in terms of slots.
proof fn descent_from_origin(ancestry: Ancestry, tree: Tree, mutation: Mutation, node: Node) {
  spec (slot, top) = (tree.table.slot_at(tree.index, node), top_of(ancestry, tree, mutation))
  spec place = ancestry.places()[Int(mutation)]

  require is_at_mutation(ancestry, tree, mutation)

  claim descends(ancestry.given, place.position, node, place.node)
    == (is_under(tree.parents, slot, top) and node_of(ancestry, tree, mutation, slot) == node)

  descent_is_by_slots(ancestry, tree, place.position, node, place.node)
  under_goes_by_parent(tree.parents, slot, top)
  nobody_has_no_parent(ancestry, tree)
}

// The same, between two nodes that both descend from it.
proof fn descent_below_origin(
  ancestry: Ancestry,
  tree: Tree,
  mutation: Mutation,
  node: Node,
  above: Node,
) {
  spec (slot, high) = (tree.table.slot_at(tree.index, node), tree.table.slot_at(tree.index, above))
  spec position = ancestry.places()[Int(mutation)].position

  require is_at_mutation(ancestry, tree, mutation)
  require node_of(ancestry, tree, mutation, slot) == node,
    node_of(ancestry, tree, mutation, high) == above

  claim descends(ancestry.given, position, node, above) == is_under(tree.parents, slot, high)

  descent_is_by_slots(ancestry, tree, position, node, above)
  under_goes_by_parent(tree.parents, slot, high)
  nobody_has_no_parent(ancestry, tree)
}

proof fn clear_way_inherits(
  ancestry: Ancestry,
  tree: Tree,
  mutation: Mutation,
  walk: Walk,
  node: Node,
) {
  spec (slot, top) = (tree.table.slot_at(tree.index, node), top_of(ancestry, tree, mutation))

  require is_at_mutation(ancestry, tree, mutation),
    walk.blocked == first_walk(ancestry, tree, mutation).blocked

  claim inherits(ancestry.given, ancestry.places(), node, Int(mutation))
    == (node_of(ancestry, tree, mutation, slot) == node
      and walk.is_clear(tree.parents, slot, Slot(top)))

  (links, places, number) = (ancestry.given, ancestry.places(), Int(mutation))
  own = places[number]
  descent_from_origin(ancestry, tree, mutation, node)
  if not descends(links, own.position, node, own.node) { return }
  if inherits(links, places, node, number) {
    prove every each in 0..tree.parents.size {
      if is_under(tree.parents, slot, each) and is_under(tree.parents, each, top) {
        walk.is_open(each)
      }
    } by {
      above = node_of(ancestry, tree, mutation, each)
      slot_has_own_node(ancestry, tree, mutation, each)
      descent_from_origin(ancestry, tree, mutation, above)
      descent_below_origin(ancestry, tree, mutation, node, above)
    }
  } else if walk.is_clear(tree.parents, slot, Slot(top)) {
    prove every other, rival in places {
      not (is_later(links, places, other, number)
        and descends(links, own.position, node, rival.node))
    } by {
      descent_from_origin(ancestry, tree, mutation, rival.node)
      descent_below_origin(ancestry, tree, mutation, node, rival.node)
    }
  }
}

proof fn walk_is_in_tree(
  ancestry: Ancestry,
  tree: Tree,
  forest: Forest,
  walk: Walk,
  top: Slot,
  at: Slot,
) {
  require is_view(ancestry, tree), has_live_links(forest.parents, ancestry, tree.index)
  require forest.is_walk(walk, top, at)
  claim every slot in walk.visited {
    slot < tree.parents.size and is_under(tree.parents, slot, top)
  } by {
    // The walk stays under `top` by the forest's links, and those are the tree's.
    walk_stays_open(forest, walk, top, at)
    live_line_is_whole(forest.parents, ancestry, tree, slot, top)
  }
}

// No link is missing on an animal's way up.
proof fn animal_has_same_way(
  ancestry: Ancestry,
  tree: Tree,
  parents: [Slot],
  walk: Walk,
  node: Node,
  top: Slot,
) {
  spec slot = tree.table.slot_at(tree.index, node)

  require is_view(ancestry, tree), has_live_links(parents, ancestry, tree.index)
  require ancestry.animals.has(node)

  claim walk.is_clear(parents, slot, top) == walk.is_clear(tree.parents, slot, top)

  prove every each in 0..parents.size {
    (is_under(parents, slot, each) and is_under(parents, each, top))
      == (is_under(tree.parents, slot, each) and is_under(tree.parents, each, top))
  } by {
    live_line_is_whole(parents, ancestry, tree, slot, each)
    live_line_is_whole(parents, ancestry, tree, each, top)
  }
}

proof fn walk_finds_carriers(
  ancestry: Ancestry,
  tree: Tree,
  forest: Forest,
  mutation: Mutation,
  walk: Walk,
  found: [u32],
) {
  spec top = top_of(ancestry, tree, mutation)

  require is_at_mutation(ancestry, tree, mutation),
    has_live_links(forest.parents, ancestry, tree.index)
  require walk.blocked == first_walk(ancestry, tree, mutation).blocked,
    walk.ages == ages_in(ancestry, tree.index)
  require forest.is_finished(walk, Slot(top)),
    are_found(ancestry, tree, mutation, found, walk.visited)
  require every slot in walk.visited { is_under(tree.parents, slot, top) }

  claim every j in 0..found.size {
    every i in 0..j { found[i] != found[j] }
  }

  claim every node: Node {
    found.has(u32(node))
      == (ancestry.animals.has(node)
        and inherits(ancestry.given, ancestry.places(), node, Int(mutation)))
  } by {
    clear_way_inherits(ancestry, tree, mutation, walk, node)
    if ancestry.animals.has(node) {
      animal_has_same_way(ancestry, tree, forest.parents, walk, node, Slot(top))
    }

    walk_reaches_all(forest, walk, Slot(top), Slot(tree.table.slot_at(tree.index, node)))
  }

  prove every each in walk.visited {
    tree.table.slot_at(tree.index, node_of(ancestry, tree, mutation, each)) == each
  } by {
    slot_has_own_node(ancestry, tree, mutation, each)
  }
}

// Finding them by sets.

// The sets are those of the mutation's tree, in which its node has the slot `top`.
spec fn can_read_sets(
  ancestry: Ancestry,
  tree: Tree,
  clades: Clades,
  mutation: Mutation,
  top: Slot,
) -> Bool {
  is_at_mutation(ancestry, tree, mutation)
    and ancestry.has_small_trees
    and clades.is_of(ancestry)
    and clades.index == tree.index
    and top == top_of(ancestry, tree, mutation)
    and top != nobody
}

spec fn slot_of_mutation(ancestry: Ancestry, tree: Tree, number: Int) -> Int {
  tree.table.slot_at(tree.index, ancestry.places().get(number)?.node else Node(0))
}

spec fn is_later_slot(ancestry: Ancestry, tree: Tree, mutation: Mutation, slot: Slot) -> Bool {
  slot != nobody and slot < tree.parents.size and any other in 0..ancestry.places().size {
    is_later(ancestry.given, ancestry.places(), other, Int(mutation))
      and slot_of_mutation(ancestry, tree, other) == slot
  }
}

// No slot is under both.
spec fn are_apart(parents: [Slot], one: Int, other: Int) -> Bool {
  every slot in 0..parents.size {
    not (is_under(parents, slot, one) and is_under(parents, slot, other))
  }
}

spec fn can_exclude(ancestry: Ancestry, tree: Tree, mutation: Mutation, slot: Slot) -> Bool {
  is_later_slot(ancestry, tree, mutation, slot)
    or slot != nobody
      and slot < tree.parents.size
      and are_apart(tree.parents, slot, top_of(ancestry, tree, mutation))
}

proof fn younger_is_below_or_apart(ancestry: Ancestry, tree: Tree, slot: Slot, top: Slot) {
  spec (parents, ages) = (tree.parents, ages_in(ancestry, tree.index))

  require is_view(ancestry, tree), slot < parents.size, top < parents.size

  claim if slot != top and is_under(parents, slot, top) { ages[slot] < ages[top] }
  claim if ages[slot] < ages[top] {
    is_under(parents, slot, top) or are_apart(parents, slot, top)
  }

  slots_are_aged(ancestry, tree)
  higher_is_older(parents, ages, slot, top)
  prove every each in 0..parents.size {
    if is_under(parents, each, slot) and is_under(parents, each, top) {
      is_under(parents, slot, top) or is_under(parents, top, slot)
    }
  } by {
    line_goes_through(parents, ages, each, slot, top)
  }
}

spec fn is_noted(
  ancestry: Ancestry,
  tree: Tree,
  mutation: Mutation,
  excluded: [Slot],
  other: Int,
) -> Bool {
  not is_later(ancestry.given, ancestry.places(), other, Int(mutation))
    or excluded.any(slot => slot == slot_of_mutation(ancestry, tree, other))
}

proof fn later_is_by_slots(ancestry: Ancestry, tree: Tree, mutation: Mutation, other: Int) {
  spec (slot, top) = (slot_of_mutation(ancestry, tree, other), top_of(ancestry, tree, mutation))

  require is_at_mutation(ancestry, tree, mutation), top != nobody
  require ancestry.places().get(other)?.position == ancestry.places()[Int(mutation)].position

  claim is_later(ancestry.given, ancestry.places(), other, Int(mutation))
    == if slot == top {
      other > Int(mutation)
    } else {
      slot != nobody and is_under(tree.parents, slot, top)
    }

  claim not is_under(tree.parents, nobody, top)

  own = ancestry.places()[Int(mutation)]
  descent_is_by_slots(ancestry, tree, own.position, ancestry.places()[other].node, own.node)
  nobody_has_no_parent(ancestry, tree)
}

// An animal descends from a node just if its slot is under that node's.
proof fn animals_descend_by_slots(
  ancestry: Ancestry,
  tree: Tree,
  position: Int,
  bit: Int,
  node: Node,
) {
  spec slot = tree.table.slot_at(tree.index, node)

  require is_view(ancestry, tree),
    tree.table.covers(tree.index, position),
    ancestry.has_small_trees,
    0 <= bit < ancestry.animals.size

  claim descends(ancestry.given, position, ancestry.animals[bit], node)
    == (slot != nobody and is_under(tree.parents, bit + 1, slot))

  animals_keep_slots(ancestry, tree.index)
  slots_are_aged(ancestry, tree)
  descent_is_by_slots(ancestry, tree, position, ancestry.animals[bit], node)
  under_goes_by_parent(tree.parents, bit + 1, slot)
  higher_is_older(tree.parents, ages_in(ancestry, tree.index), bit + 1, slot)
}

internal proof fn slotless_node_has_no_carriers(
  ancestry: Ancestry,
  tree: Tree,
  mutation: Mutation,
) {
  require is_at_mutation(ancestry, tree, mutation),
    ancestry.has_small_trees,
    top_of(ancestry, tree, mutation) == nobody
  claim ancestry.are_carriers([], mutation)

  own = ancestry.places()[Int(mutation)]
  prove every bit, animal in ancestry.animals {
    not descends(ancestry.given, own.position, animal, own.node)
  } by {
    animals_descend_by_slots(ancestry, tree, own.position, bit, own.node)
  }
}

proof fn sets_give_carriers(
  ancestry: Ancestry,
  tree: Tree,
  mutation: Mutation,
  excluded: [Slot],
  carriers: [Node],
) {
  spec top = top_of(ancestry, tree, mutation)

  require is_at_mutation(ancestry, tree, mutation), ancestry.has_small_trees, top != nobody
  require every slot in excluded { can_exclude(ancestry, tree, mutation, slot) }
  require every other in 0..ancestry.places().size {
    is_noted(ancestry, tree, mutation, excluded, other)
  }

  require are_rising(carriers), every node in carriers { ancestry.animals.has(node) }
  require every bit, animal in ancestry.animals {
    carriers.has(animal)
      == (is_under(tree.parents, bit + 1, top)
        and not any slot in excluded { is_under(tree.parents, bit + 1, slot) })
  }

  claim ancestry.are_carriers(carriers, mutation)

  (places, own) = (ancestry.places(), ancestry.places()[Int(mutation)])
  prove every bit, animal in ancestry.animals {
    carriers.has(animal) == inherits(ancestry.given, places, animal, Int(mutation))
  } by {
    animals_descend_by_slots(ancestry, tree, own.position, bit, own.node)
  }
}

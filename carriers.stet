// Finds the animals at or below a mutation's node that didn't inherit a later mutation at the same
// position. Each way of doing so needs the tree at that position, and carrier_finder.stet chooses
// among them.

part proofs/carriers

import sorted/numbers
import ./ancestry { Ancestry, animals_keep_slots }
import ./clades { Clades, clades_have_parents }
import ./forest { Forest, Walk, walk_reaches_all, walk_starts, walk_stays_open }
import ./link_table { Node }
import ./live_forest { has_live_links, live_line_is_whole, live_links_are_aged }
import ./mutation_table { Mutation, MutationTable, Site, ranks_are_sorted }
import ./proofs/descent {
  ages_in, descent_is_by_slots, is_view, nobody_has_no_parent, slot_is_its_node, slots_are_aged,
}
import ./proofs/lineage { higher_is_older, is_under, line_goes_through, under_goes_by_parent, up }
import ./rules { are_rising, descends, inherits, is_later }
import ./tenancy { Slot, nobody }
import ./tree { Tree }

// A dead end is a slot that has a parent and no children, and isn't an animal.
internal data Findings { carriers: List<Node>, dead_ends: List<Slot> }

// Visits each node below the mutation's. The forest may lack links that have no animal below them.
internal fn by_descent(
  ancestry: Ancestry,
  tree: Tree,
  forest: Forest,
  mutation: Mutation,
) -> Findings {
  proved require is_at_mutation(ancestry, tree, mutation),
    has_live_links(forest.parents, ancestry, tree.index)
  claim ancestry.are_carriers(result.carriers, mutation)

  mutations = ancestry.mutations
  (origin, site) = (mutations.place(mutation).node, mutations.site(mutation))
  top = tree.tenants.slot_of(origin)
  var carriers = List<u32>(), dead_ends = List<Slot>(), slot = top
  var walk: ProofOnly<Walk> = proof_only(first_walk(ancestry, tree, mutation))
  spec start = walk
  spec var passed = List<Slot>()
  proof live_links_are_aged(forest.parents, ancestry, tree)
  proof walk_starts(forest, walk, top)
  loop {
    invariant walk.ages == start.ages,
      walk.blocked == start.blocked,
      walk.visited == passed + [slot]

    // It has come to a new slot.
    invariant forest.is_walk(walk, top, slot), not passed.has(slot)

    // It has found the carriers among those that it passed.
    invariant are_found(ancestry, tree, mutation, carriers, passed)

    proof walk_is_in_tree(ancestry, tree, forest, walk, top, slot)
    proof carrier_is_found(ancestry, tree, mutation, carriers, passed, slot)
    node = if slot == top { origin } else { tree.tenants.node_in(slot) }
    is_replaced = site.size > 1 and mutations.is_replaced_at(site, mutation, node)
    proof lone_mutation_stays(mutations, site, mutation)
    if ancestry.is_animal(node) {
      if not is_replaced { carriers.push(u32(node)) }
    } else if not forest.has_children(slot) and forest.parent(slot) != nobody {
      dead_ends.push(slot)
    }

    spec passed = passed + [slot]
    slot = forest.after(top, slot, not is_replaced, walk) else break
    walk = proof_only(walk.and_then(slot))
  }

  proof walk_finds_carriers(ancestry, tree, forest, mutation, walk, carriers)
  numbers.sort_u32s(edit carriers)
  Findings { carriers: carriers.map(number => Node(number)), dead_ends }
}

// Descends in a tree that has no lists of children yet.
internal fn by_new_forest(ancestry: Ancestry, tree: Tree, mutation: Mutation) -> List<Node> {
  proved require is_at_mutation(ancestry, tree, mutation)
  claim ancestry.are_carriers(result, mutation)

  proof nobody_has_no_parent(ancestry, tree)
  by_descent(ancestry, tree, Forest.of(tree.parents), mutation).carriers
}

// Reads them from a small tree's sets, for a mutation that's alone at its site. `top` is the slot
// of its node.
internal inline fn by_clades(
  ancestry: Ancestry,
  tree: Tree,
  edit clades: Clades,
  mutation: Mutation,
  top: Slot,
) -> List<Node> {
  proved require can_read_sets(ancestry, tree, clades, mutation, top)
  proved require every other, place in ancestry.places() {
    other == Int(mutation) or place.position != ancestry.places()[Int(mutation)].position
  }

  claim ancestry.are_carriers(result, mutation), clades.is_of(ancestry)

  proof clades_have_parents(clades, ancestry, tree)
  carriers = clades.list(top, [], ancestry)
  proof sets_give_carriers(ancestry, tree, mutation, [], carriers)
  carriers
}

// The same for a mutation that shares its site, which takes a look at each of the others.
internal fn by_clades_with_rivals(
  ancestry: Ancestry,
  tree: Tree,
  edit clades: Clades,
  mutation: Mutation,
  top: Slot,
  site: Site,
) -> List<Node> {
  proved require can_read_sets(ancestry, tree, clades, mutation, top)
  proved require ancestry.mutations.is_site_at(site, ancestry.places()[Int(mutation)].position)
  claim ancestry.are_carriers(result, mutation), clades.is_of(ancestry)

  mutations = ancestry.mutations

  // A younger node is either below this one, or has none of its animals. So its set can be taken
  // away without a climb to find out which.
  age = ancestry.age(mutations.node(mutation))
  var excluded = List<Slot>()
  for rank in site.start..site.start + site.size {
    // The list has no slot with a carrier, and lacks none of the later mutations that were passed.
    invariant every slot in excluded { can_exclude(ancestry, tree, mutation, slot) }
    invariant every done in site.start..rank {
      is_noted(ancestry, tree, mutation, excluded, mutations.order[done])
    }

    rival = mutations.ranked(rank)
    node = mutations.node(rival)
    slot = tree.tenants.slot_of(node)
    proof later_is_by_slots(ancestry, tree, mutation, Int(rival))
    proof younger_is_below_or_apart(ancestry, tree, slot, top)
    may_replace = if slot == top {
      rival > mutation
    } else {
      slot != nobody and ancestry.age(node) < age
    }

    if may_replace { excluded.push(slot) }
  }

  proof ranks_are_sorted(mutations)
  prove every other in 0..mutations.places.size {
    is_noted(ancestry, tree, mutation, excluded, other)
  }

  proof clades_have_parents(clades, ancestry, tree)
  carriers = clades.list(top, excluded, ancestry)
  proof sets_give_carriers(ancestry, tree, mutation, excluded, carriers)
  carriers
}

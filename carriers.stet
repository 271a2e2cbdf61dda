// Finds the animals at or below a mutation's node that didn't inherit a later mutation at the same
// position. Each way of doing so needs the tree at that position.

part proofs/carriers

import sorted/numbers
import ./ancestry { Ancestry, animals_keep_slots }
import ./clades { Clades, clades_have_parents }
import ./forest { Forest, Walk, walk_reaches_all, walk_starts, walk_stays_open }
import ./link_table { Node }
import ./live_forest { LiveForest, has_live_links, live_line_is_whole, live_links_are_aged }
import ./mutation_table { Mutation, MutationTable, Site, ranks_are_sorted }
import ./proofs/descent {
  ages_in, descent_is_by_slots, is_view, nobody_has_no_parent, slot_is_its_node, slots_are_aged,
}
import ./proofs/lineage { higher_is_older, is_under, line_goes_through, under_goes_by_parent, up }
import ./rules { are_rising, descends, inherits, is_later }
import ./tenancy { Slot, nobody }
import ./tree { Tree }

// At a site with more mutations than this, it's quicker to descend than to look at each of them.
const most_rivals = 64

// A dead end is a slot that has a parent and no children, and isn't an animal.
internal data Descent { carriers: List<Node>, dead_ends: List<Slot> }

// Visits each node below the mutation's. It suits large trees, and a single question. The forest
// may lack links that have no animal below them.
internal fn by_descent(
  ancestry: Ancestry,
  tree: Tree,
  forest: Forest,
  mutation: Mutation,
) -> Descent {
  proved require is_at_mutation(ancestry, tree, mutation),
    has_live_links(forest.parents, ancestry, tree.index)
  claim ancestry.are_carriers(result.carriers, mutation)

  mutations = ancestry.mutations
  (origin, site) = (mutations.place(mutation).node, mutations.site(mutation))
  top = tree.slot_of(origin)
  var carriers = List<u32>(), dead_ends = List<Slot>(), slot = top
  var walk: ProofOnly<Walk> = proof_only(first_walk(ancestry, tree, mutation))
  spec start = walk
  spec var passed = List<Slot>()
  proof live_links_are_aged(forest.parents, ancestry, tree)
  proof walk_starts(forest, walk, top)
  loop {
    invariant walk.ages == start.ages,
      walk.blocked == start.blocked,
      walk.visited == passed + [slot]

    // It has come to a new slot, and has found the carriers among those that it passed.
    invariant forest.is_walk(walk, top, slot), not passed.has(slot)
    invariant are_found(ancestry, tree, mutation, carriers, passed)

    proof walk_is_in_tree(ancestry, tree, forest, walk, top, slot)
    proof carrier_is_found(ancestry, tree, mutation, carriers, passed, slot)
    node = if slot == top { origin } else { tree.node_in(slot) }
    is_replaced = site.size > 1 and mutations.is_replaced_at(site, mutation, node)
    proof lone_mutation_stays(mutations, site, mutation)
    if ancestry.is_animal(node) {
      if not is_replaced { carriers.push(u32(node)) }
    } else if not forest.has_children(slot) and forest.parent(slot) != nobody {
      dead_ends.push(slot)
    }

    spec passed = passed + [slot]
    slot = forest.after(top, slot, not is_replaced, walk) else break
    walk = proof_only(walk.and_then(slot))
  }

  proof walk_finds_carriers(ancestry, tree, forest, mutation, walk, carriers)
  numbers.sort_u32s(edit carriers)
  Descent { carriers: carriers.map(number => Node(number)), dead_ends }
}

// Descends in a tree that has no lists of children yet.
internal fn by_new_forest(ancestry: Ancestry, tree: Tree, mutation: Mutation) -> List<Node> {
  proved require is_at_mutation(ancestry, tree, mutation)
  claim ancestry.are_carriers(result, mutation)

  proof nobody_has_no_parent(ancestry, tree)
  by_descent(ancestry, tree, Forest.of(tree.parents), mutation).carriers
}

// Descends by the links that earlier walks have left, if those are of a tree that's near. It suits
// many questions about large trees.
internal fn by_live_links(
  ancestry: Ancestry,
  tree: Tree,
  whole: Forest,
  edit live: LiveForest?,
  mutation: Mutation,
) -> List<Node> {
  proved require is_at_mutation(ancestry, tree, mutation), whole.parents == tree.parents
  proved require if live is some(kept) { kept.is_of(ancestry) }
  claim ancestry.are_carriers(result, mutation), if live is some(kept) { kept.is_of(ancestry) }

  if edit live is some(kept) and kept.is_near(tree) {
    kept.catch_up(ancestry, tree)
    descent = by_descent(ancestry, tree, kept.forest, mutation)
    kept.prune(ancestry, tree, descent.dead_ends)
    return take descent.carriers
  }

  descent = by_descent(ancestry, tree, whole, mutation)
  live = if descent.dead_ends.is_empty() { none } else { LiveForest(ancestry, tree, whole) }
  take descent.carriers
}

// Reads them from the sets that are kept for small trees.
internal inline fn by_clades(
  ancestry: Ancestry,
  tree: Tree,
  edit clades: Clades,
  mutation: Mutation,
) -> List<Node> {
  proved require is_at_mutation(ancestry, tree, mutation),
    ancestry.has_small_trees,
    clades.is_of(ancestry),
    clades.index == tree.index
  claim ancestry.are_carriers(result, mutation), clades.is_of(ancestry)

  mutations = ancestry.mutations
  node = mutations.node(mutation)
  proof animals_keep_slots(ancestry, tree.index)
  proof clades_have_parents(clades, ancestry, tree)
  top = tree.slot_of(node)
  if top == nobody {
    proof slotless_node_has_no_carriers(ancestry, tree, mutation)
    return []
  }

  if mutations.is_alone(mutation) {
    carriers = clades.list(top, [], ancestry)
    return carriers
  }

  with_rivals(ancestry, tree, edit clades, mutation, top)
}

fn with_rivals(
  ancestry: Ancestry,
  tree: Tree,
  edit clades: Clades,
  mutation: Mutation,
  top: Slot,
) -> List<Node> {
  proved require is_at_mutation(ancestry, tree, mutation),
    ancestry.has_small_trees,
    clades.is_of(ancestry)
  proved require clades.index == tree.index, top == top_of(ancestry, tree, mutation), top != nobody
  claim ancestry.are_carriers(result, mutation), clades.is_of(ancestry)

  mutations = ancestry.mutations
  site = mutations.site(mutation)
  if site.size > most_rivals { return by_new_forest(ancestry, tree, mutation) }

  // A younger node is either below this one, or has none of its animals. So its set can be taken
  // away without a climb to find out which.
  age = ancestry.age(mutations.node(mutation))
  var excluded = List<Slot>()
  for rank in site.start..site.start + site.size {
    // The list has no slot with a carrier, and lacks none of the later mutations that were passed.
    invariant every slot in excluded { can_exclude(ancestry, tree, mutation, slot) }
    invariant every done in site.start..rank {
      is_noted(ancestry, tree, mutation, excluded, mutations.order[done])
    }

    rival = mutations.ranked(rank)
    node = mutations.node(rival)
    slot = tree.slot_of(node)
    proof later_is_by_slots(ancestry, tree, mutation, Int(rival))
    proof younger_is_below_or_apart(ancestry, tree, slot, top)
    may_replace = if slot == top {
      rival > mutation
    } else {
      slot != nobody and ancestry.age(node) < age
    }

    if may_replace { excluded.push(slot) }
  }

  proof ranks_are_sorted(mutations)
  prove every other in 0..mutations.places.size {
    is_noted(ancestry, tree, mutation, excluded, other)
  }

  proof clades_have_parents(clades, ancestry, tree)
  carriers = clades.list(top, excluded, ancestry)
  proof sets_give_carriers(ancestry, tree, mutation, excluded, carriers)
  carriers
}

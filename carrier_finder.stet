// Chooses how a cursor finds a mutation's carriers. Every way gives the same list.
//
// In large trees it always descends from the mutation's node:
// 1. It goes by the live links, which leave out known dead ends, if it has those of a near tree.
// 2. Otherwise it goes by the cursor's whole forest, and starts live links if it meets a dead end.
//
// In small trees it takes the first of these that applies:
// 1. Well into a long run of questions in order, it hands over a list that other threads worked out
//    ahead. They make the choice below for themselves.
// 2. If the budget has paid for this tree's sets of animals, it reads those, unless the mutation's
//    site is crowded.
// 3. Otherwise it descends, by the cursor's forest if that keeps children, or else by a new one.
//
// The ways themselves are in carriers.stet.

import ./ancestry { Ancestry }
import ./carriers { is_at_mutation, slotless_node_has_no_carriers }
import ./clade_budget { CladeBudget }
import ./forest { Forest }
import ./link_table { Node }
import ./live_forest { LiveForest }
import ./mutation_table { Mutation }
import ./nearness { is_near_for_live_links }
import ./read_ahead { ReadAhead }
import ./tenancy { nobody }
import ./tree { Tree }

// At a site with more mutations than this, it's quicker to descend than to look at each of them.
const most_rivals = 64

internal type CarrierFinder {
  // This is for large trees.
  live: LiveForest? = none,

  // These are for small ones.
  read_ahead: ReadAhead = ReadAhead(),
  budget: CladeBudget,
}

internal spec fn CarrierFinder.is_of(self, ancestry: Ancestry) -> Bool {
  @read_ahead.is_of(ancestry)
    and @budget.is_of(ancestry)
    and if @live is some(live) { live.is_of(ancestry) } else { true }
}

internal fn CarrierFinder.new(ancestry: Ancestry) -> CarrierFinder {
  claim result.is_of(ancestry)

  CarrierFinder { budget: CladeBudget(ancestry, none) }
}

// The tree has to be the mutation's. The forest has the same links, and a large tree has to have
// one.
internal inline fn CarrierFinder.carriers(
  edit self,
  ancestry: Ancestry,
  tree: Tree,
  forest: Forest?,
  mutation: Mutation,
) -> List<Node> {
  proved require @is_of(ancestry), is_at_mutation(ancestry, tree, mutation)
  proved require if forest is some(kept) {
    kept.parents == tree.parents
  } else {
    ancestry.has_small_trees
  }

  claim @is_of(ancestry), ancestry.are_carriers(result, mutation)

  if not ancestry.has_small_trees and forest is some(whole) {
    return in_large_tree(ancestry, tree, whole, edit @live, mutation)
  }

  if @read_ahead.carriers(ancestry, mutation) is some(list) { return list }
  in_small_tree(ancestry, tree, forest, edit @budget, mutation)
}

fn in_large_tree(
  ancestry: Ancestry,
  tree: Tree,
  whole: Forest,
  edit live: LiveForest?,
  mutation: Mutation,
) -> List<Node> {
  proved require is_at_mutation(ancestry, tree, mutation), whole.parents == tree.parents
  proved require if live is some(kept) { kept.is_of(ancestry) }
  claim ancestry.are_carriers(result, mutation), if live is some(kept) { kept.is_of(ancestry) }

  if edit live is some(kept) and is_near_for_live_links(tree.table, kept.index, tree.index) {
    kept.catch_up(ancestry, tree)
    found = carriers.by_descent(ancestry, tree, kept.forest, mutation)
    kept.prune(ancestry, tree, found.dead_ends)
    return take found.carriers
  }

  found = carriers.by_descent(ancestry, tree, whole, mutation)
  live = if found.dead_ends.is_empty() { none } else { LiveForest(ancestry, tree, whole) }
  take found.carriers
}

internal inline fn in_small_tree(
  ancestry: Ancestry,
  tree: Tree,
  forest: Forest?,
  edit budget: CladeBudget,
  mutation: Mutation,
) -> List<Node> {
  proved require budget.is_of(ancestry),
    is_at_mutation(ancestry, tree, mutation),
    ancestry.has_small_trees
  proved require if forest is some(kept) { kept.parents == tree.parents }
  claim budget.is_of(ancestry), ancestry.are_carriers(result, mutation)

  mutations = ancestry.mutations
  node = mutations.node(mutation)
  ancestry.table.tenancy.prefetch_slot(node)
  budget.prepare_for(ancestry, tree)
  if edit budget.clades is some(clades) and clades.index == tree.index {
    top = tree.tenants.slot_of(node)
    if top == nobody {
      proof slotless_node_has_no_carriers(ancestry, tree, mutation)
      return []
    }

    if mutations.is_alone(mutation) {
      return carriers.by_clades(ancestry, tree, edit clades, mutation, top)
    }

    site = mutations.site(mutation)
    if site.size <= most_rivals {
      return carriers.by_clades_with_rivals(ancestry, tree, edit clades, mutation, top, site)
    }
  } else {
    budget.pay_for_descent(tree)
  }

  match forest {
    some(kept) => carriers.by_descent(ancestry, tree, kept, mutation).carriers
    none => carriers.by_new_forest(ancestry, tree, mutation)
  }
}

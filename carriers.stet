// Finds the animals at or below a mutation's node that didn't inherit a later mutation at the same
// position. Each way of doing so needs the tree at that position.

import sorted/numbers
import ./ancestry { Ancestry }
import ./clades { Clades }
import ./forest { Forest }
import ./link_table { Node }
import ./mutation_table { Mutation }
import ./tenancy { Slot, nobody }
import ./tree { Tree }

// At a site with more mutations than this, it's quicker to descend than to look at each of them.
const most_rivals = 64

// Visits each node below the mutation's. It suits large trees, and a single question.
internal fn by_descent(
  ancestry: Ancestry,
  tree: Tree,
  forest: Forest,
  mutation: Mutation,
) -> List<Node> {
  mutations = ancestry.mutations
  (origin, site) = (mutations.place(mutation).node, mutations.site(mutation))
  top = tree.slot_of(origin)
  var carriers = List<u32>()
  forest.descend(top, slot => {
    node = if slot == top { origin } else { tree.node_in(slot) }
    if site.size > 1 and mutations.is_replaced_at(site, mutation, node) { return false }
    if ancestry.is_animal(node) { carriers.push(u32(node)) }
    true
  })

  numbers.sort_u32s(edit carriers)
  carriers.map(number => Node(number))
}

// Reads them from the sets that are kept for small trees.
internal inline fn by_clades(
  ancestry: Ancestry,
  tree: Tree,
  edit clades: Clades,
  mutation: Mutation,
) -> List<Node> {
  mutations = ancestry.mutations
  node = mutations.node(mutation)
  ancestry.table.tenancy.prefetch_slot(node)
  clades.catch_up(tree)
  top = tree.slot_of(node)
  if top == nobody { return [] }
  if mutations.is_alone(mutation) { return clades.list(top, [], ancestry.animals) }
  with_rivals(ancestry, tree, edit clades, mutation, top)
}

fn with_rivals(
  ancestry: Ancestry,
  tree: Tree,
  edit clades: Clades,
  mutation: Mutation,
  top: Slot,
) -> List<Node> {
  mutations = ancestry.mutations
  site = mutations.site(mutation)
  if site.size > most_rivals {
    return by_descent(ancestry, tree, Forest.of(tree.parents), mutation)
  }

  var later = List<Slot>()
  for rank in site.start..site.start + site.size {
    rival = mutations.ranked(rank)
    slot = tree.slot_of(mutations.node(rival))
    if if slot == top { rival > mutation } else { tree.is_below(slot, top) } { later.push(slot) }
  }

  clades.list(top, later, ancestry.animals)
}

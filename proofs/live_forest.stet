part of live_forest

// A slot has its link from the tree, or else it has no children and isn't an animal.
spec fn is_right(parents: [Slot], ancestry: Ancestry, tree: Int, slot: Int) -> Bool {
  up(parents, slot) == ancestry.table.parent_at(tree, slot)
    or up(parents, slot) == nobody
      and not parents.any(parent => parent == slot)
      and not ancestry.animals.has(ancestry.table.node_at(tree, slot))
}

// These are some of a tree's links, and lack none that has an animal below it.
internal spec fn has_live_links(parents: [Slot], ancestry: Ancestry, tree: Int) -> Bool {
  parents.size == ancestry.table.tenancy.slot_count
    and every slot in 0..parents.size { is_right(parents, ancestry, tree, slot) }
}

internal spec fn is_part(parents: [Slot], whole: [Slot]) -> Bool {
  parents.size == whole.size
    and every slot, parent in parents { parent == nobody or parent == whole[slot] }
}

// Only links that the tree `to` lacks have been taken out.
spec fn is_parting(parents: [Slot], ancestry: Ancestry, from: Int, to: Int) -> Bool {
  table = ancestry.table
  parents.size == table.tenancy.slot_count and every slot, parent in parents {
    is_right(parents, ancestry, from, slot)
      or parent == nobody and not table.is_in(table.link_above(from, slot), to)
  }
}

internal proof fn live_links_are_aged(parents: [Slot], ancestry: Ancestry, tree: Tree) {
  require is_view(ancestry, tree), has_live_links(parents, ancestry, tree.index)
  claim is_part(parents, tree.parents), is_aged(parents, ages_in(ancestry, tree.index))

  slots_are_aged(ancestry, tree)
}

// Descent by these links is descent in the tree. From a slot that has its link, none is missing.
internal proof fn live_line_is_whole(
  parents: [Slot],
  ancestry: Ancestry,
  tree: Tree,
  slot: Int,
  top: Int,
) {
  require is_view(ancestry, tree), has_live_links(parents, ancestry, tree.index)
  decreases height_left(ages_in(ancestry, tree.index), slot)
  claim if is_under(parents, slot, top) { is_under(tree.parents, slot, top) }
  claim if up(parents, slot) == up(tree.parents, slot) and is_under(tree.parents, slot, top) {
    is_under(parents, slot, top) and up(parents, top) == up(tree.parents, top)
  }

  live_links_are_aged(parents, ancestry, tree)
  under_goes_by_parent(parents, slot, top)
  if up(parents, slot) != nobody {
    live_line_is_whole(parents, ancestry, tree, up(parents, slot), top)
  }
}

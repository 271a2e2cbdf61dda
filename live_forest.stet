// The links of one large tree, without those that are known to lead down to no animal. In a whole
// pedigree that's nearly all of them, and a walk for carriers would otherwise pass them every time.
//
// A link is only dropped once a walk has met it. So putting it back costs no more than that walk
// did, however long a line is and however often it dies out.

part proofs/live_forest

import ./ancestry { Ancestry }
import ./difference { Difference }
import ./forest { Forest }
import ./link_table { tree_is_right }
import ./proofs/descent { ages_in, is_view, nobody_has_no_parent, slots_are_aged }
import ./proofs/lineage { height_left, is_aged, is_under, under_goes_by_parent, up }
import ./tenancy { Slot, nobody }
import ./tree { Tree }

internal type LiveForest {
  // The tree that it describes, which may lag behind a cursor's.
  internal readonly index: Size,
  internal readonly forest: Forest,
  difference: Difference = Difference(),
}

internal spec fn LiveForest.is_of(self, ancestry: Ancestry) -> Bool {
  @index < ancestry.tree_count() and has_live_links(@forest.parents, ancestry, @index)
}

// It starts with all of a tree's links.
internal fn LiveForest.new(ancestry: Ancestry, tree: Tree, take forest: Forest) -> LiveForest {
  proved require is_view(ancestry, tree), forest.parents == tree.parents
  claim result.is_of(ancestry), result.index == tree.index

  LiveForest { index: tree.index, forest }
}

internal fn LiveForest.catch_up(edit self, ancestry: Ancestry, tree: Tree) {
  spec from = old @index

  proved require @is_of(ancestry), is_view(ancestry, tree)
  claim @is_of(ancestry), @index == tree.index

  if @index == tree.index { return }
  table = ancestry.table
  proof tree_is_right(table, from)
  proof tree_is_right(table, tree.index)
  @difference.find(table, @index, tree.index)
  difference = @difference
  edit forest = @forest
  difference.each_link(table, (done, child, parent) => {
    // At first only links that depart have gone, and all those that were passed have. Then a slot
    // can lack a link that it needs only if that link is still to come.
    invariant if done <= difference.departing.size {
      is_parting(forest.parents, ancestry, from, tree.index)
        and every link in difference.departed(done) {
          up(forest.parents, table.child_slot(link)) == nobody
        }
    } else {
      is_part(forest.parents, tree.parents) and every slot in 0..tree.parents.size {
        is_right(forest.parents, ancestry, tree.index, slot)
          or difference.arriving[difference.arrived(done).size..].any(
            later => table.child_slot(later) == slot
          )
      }
    }

    if parent is not none {
      revive(edit forest, ancestry, tree, child)
    } else if forest.parent(child) != nobody {
      forest.detach(child)
    }
  })

  @index = tree.index
}

// Drops the links of some dead ends, and then of each ancestor that becomes one.
internal fn LiveForest.prune(edit self, ancestry: Ancestry, tree: Tree, dead_ends: [Slot]) {
  proved require @is_of(ancestry), is_view(ancestry, tree), @index == tree.index
  claim @is_of(ancestry), @index == tree.index

  for dead_end in dead_ends {
    invariant has_live_links(@forest.parents, ancestry, tree.index)

    var slot = dead_end
    while @forest.parent(slot) != nobody and not needs_link(@forest, ancestry, tree, slot) {
      parent = @forest.parent(slot)
      @forest.detach(slot)
      slot = parent
    }
  }
}

// Gives a slot its link if it needs it, and then each ancestor that lacks its own.
inline fn revive(edit forest: Forest, ancestry: Ancestry, tree: Tree, start: Slot) {
  proved require is_view(ancestry, tree), is_part(forest.parents, tree.parents)
  claim is_part(forest.parents, tree.parents)
  claim every each in 0..tree.parents.size {
    if each == start or is_right((old forest).parents, ancestry, tree.index, each) {
      is_right(forest.parents, ancestry, tree.index, each)
    }
  }

  proof nobody_has_no_parent(ancestry, tree)
  var slot = start
  while forest.parent(slot) != tree.parents[slot] and needs_link(forest, ancestry, tree, slot) {
    invariant is_part(forest.parents, tree.parents)
    invariant every each in 0..tree.parents.size {
      if each == start or is_right((old forest).parents, ancestry, tree.index, each) {
        each == slot or is_right(forest.parents, ancestry, tree.index, each)
      }
    }

    forest.attach(slot, tree.parents[slot])
    slot = tree.parents[slot]
  }
}

inline fn needs_link(forest: Forest, ancestry: Ancestry, tree: Tree, slot: Slot) -> Bool {
  forest.has_children(slot) or ancestry.is_animal(tree.tenants.node_in(slot))
}

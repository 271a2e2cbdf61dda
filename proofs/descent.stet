// Descent among a Tree's slots is descent among the nodes in the trees that were given.

import ../ancestry { Ancestry }
import ../link_table {
  Node, boundaries_rise, departed_link_is_housed, same_slots_are_one_link, parent_is_given,
  tree_is_right,
}
import ../rules { Fact, descends, descent_goes_by_parent, gives, meet_at, parent_in }
import ../tenancy { Slot }
import ../tree { Tree }
import ./lineage {
  height_left, higher_is_older, is_aged, is_under, share_the_same, under_goes_by_parent, up,
}

pub spec fn is_view(ancestry: Ancestry, tree: Tree) -> Bool {
  identical(tree.table, ancestry.table)
}

// The age of each slot's tenant.
pub spec fn ages_in(ancestry: Ancestry, tree: Int) -> [Int] {
  opaque

  claim result.size == ancestry.table.tenancy.slot_count
  claim every slot, age in result { age == age_of(ancestry, ancestry.table.node_at(tree, slot)) }

  range_list(0, ancestry.table.tenancy.slot_count)
    .map(slot => age_of(ancestry, ancestry.table.node_at(tree, slot)))
}

pub spec fn age_of(ancestry: Ancestry, node: Node) -> Int {
  max(0, min(ancestry.ages.list().get(Int(node)) else 0, Int.max_value()))
}

pub proof fn stored_links_are_aged(ancestry: Ancestry) {
  claim every link in ancestry.table.plan.links {
    age_of(ancestry, link.child) < age_of(ancestry, link.parent)
      and Int(link.parent) < ancestry.node_count()
  } by {
    boundaries_rise(ancestry.table)
    fact = Fact { child: link.child, parent: link.parent, position: link.left }
    prove gives(ancestry.table.plan.links, fact)
    prove gives(ancestry.given, fact)
  }
}

pub proof fn nobody_has_no_parent(ancestry: Ancestry, tree: Tree) {
  require is_view(ancestry, tree)
  claim tree.parents.first() == 0
}

pub proof fn slots_are_aged(ancestry: Ancestry, tree: Tree) {
  require is_view(ancestry, tree)
  claim is_aged(tree.parents, ages_in(ancestry, tree.index))

  tree_is_right(tree.table, tree.index)
  stored_links_are_aged(ancestry)
}

// A slot that has a link is its tenant's own.
pub proof fn slot_is_its_node(tree: Tree, slot: Int) {
  spec (table, parent) = (tree.table, up(tree.parents, slot))

  claim if parent != 0 {
    table.slot_at(tree.index, table.node_at(tree.index, slot)) == slot
      and table.slot_at(tree.index, table.node_at(tree.index, parent)) == parent
  }

  tree_is_right(table, tree.index)
}

proof fn parent_is_by_slots(ancestry: Ancestry, tree: Tree, position: Int, node: Node) {
  spec table = tree.table
  spec parent = up(tree.parents, table.slot_at(tree.index, node))

  require is_view(ancestry, tree), table.covers(tree.index, position)

  claim parent_in(ancestry.given, position, node)
    == if parent == 0 { none } else { table.node_at(tree.index, parent) }
  claim if parent != 0 {
    age_of(ancestry, node) < age_of(ancestry, table.node_at(tree.index, parent))
  }

  slots_are_aged(ancestry, tree)
  prove parent == table.parent_at(tree.index, table.slot_at(tree.index, node))
  parent_is_given(table, tree.index, Fact {
    child: node,
    parent: table.node_at(tree.index, parent),
    position,
  })

  if parent_in(ancestry.given, position, node) is some(found) {
    parent_is_given(table, tree.index, Fact { child: node, parent: found, position })
  }
}

pub proof fn descent_is_by_slots(
  ancestry: Ancestry,
  tree: Tree,
  position: Int,
  node: Node,
  top: Node,
) {
  spec (low, high) = (tree.table.slot_at(tree.index, node), tree.table.slot_at(tree.index, top))

  require is_view(ancestry, tree), tree.table.covers(tree.index, position)
  decreases Int.max_value() - age_of(ancestry, node)

  claim descends(ancestry.given, position, node, top)
    == (node == top or low != 0 and is_under(tree.parents, low, high))

  descent_goes_by_parent(ancestry.given, position, node, top)
  parent_is_by_slots(ancestry, tree, position, node)
  nobody_has_no_parent(ancestry, tree)
  slot_is_its_node(tree, low)
  parent = up(tree.parents, low)
  if parent != 0 {
    descent_is_by_slots(ancestry, tree, position, tree.table.node_at(tree.index, parent), top)
    under_goes_by_parent(tree.parents, parent, high)
  }
}

pub proof fn meeting_is_by_slots(ancestry: Ancestry, tree: Tree, a: Node, b: Node, slot: Slot) {
  spec table = tree.table
  spec (one, other) = (table.slot_at(tree.index, a), table.slot_at(tree.index, b))
  spec meeting = if slot == 0 { none } else { table.node_at(tree.index, slot) }

  require is_view(ancestry, tree), a != b, share_the_same(tree.parents, one, other, slot, slot)

  claim every position: Int {
    if table.covers(tree.index, position) { meet_at(ancestry.given, position, a, b, meeting) }
  } by {
    if table.covers(tree.index, position) {
      prove every top: Node {
        (descends(ancestry.given, position, a, top) and descends(ancestry.given, position, b, top))
          == (meeting is some(node) and descends(ancestry.given, position, node, top))
      } by {
        descent_is_by_slots(ancestry, tree, position, a, top)
        descent_is_by_slots(ancestry, tree, position, b, top)
        high = table.slot_at(tree.index, top)
        under_goes_by_parent(tree.parents, high, high)
        higher_is_older(tree.parents, ages_in(ancestry, tree.index), one, high)
        higher_is_older(tree.parents, ages_in(ancestry, tree.index), other, high)
        higher_is_older(tree.parents, ages_in(ancestry, tree.index), slot, high)
      }
    }
  }

  slots_are_aged(ancestry, tree)
  under_goes_by_parent(tree.parents, slot, slot)
  ancestor_has_own_slot(ancestry, tree, one, slot)
}

proof fn ancestor_has_own_slot(ancestry: Ancestry, tree: Tree, slot: Int, top: Int) {
  require is_view(ancestry, tree)
  decreases height_left(ages_in(ancestry, tree.index), slot)
  claim if slot != top and is_under(tree.parents, slot, top) {
    tree.table.slot_at(tree.index, tree.table.node_at(tree.index, top)) == top
  }

  slots_are_aged(ancestry, tree)
  slot_is_its_node(tree, slot)
  if up(tree.parents, slot) != 0 {
    ancestor_has_own_slot(ancestry, tree, up(tree.parents, slot), top)
  }
}

pub proof fn children_are_given(
  ancestry: Ancestry,
  tree: Tree,
  node: Node,
  slots: [Slot],
  children: [Node],
) {
  spec (table, top) = (tree.table, tree.table.slot_at(tree.index, node))

  require is_view(ancestry, tree), children.size == slots.size
  require every at, child in children { child == table.node_at(tree.index, slots[at]) }
  require every child in slots { top != 0 and tree.parents.get(child) == top }
  require every child, each in tree.parents {
    if each == top and top != 0 { slots.any(slot => slot == child) }
  }

  require every j in 0..slots.size {
    every i in 0..j { slots[i] != slots[j] }
  }

  claim every j in 0..children.size {
    every i in 0..j { children[i] != children[j] }
  }

  claim every fact: Fact {
    if fact.parent == node and table.covers(tree.index, fact.position) {
      gives(ancestry.given, fact) == children.has(fact.child)
    }
  } by {
    parent_is_given(table, tree.index, fact)
    slot_is_its_node(tree, table.slot_at(tree.index, fact.child))
  }

  prove every slot in slots {
    table.slot_at(tree.index, table.node_at(tree.index, slot)) == slot
  } by {
    slot_is_its_node(tree, slot)
  }
}

// The tenants of the later of two neighbors are those of both trees' links.
pub proof fn neighbors_are_aged(ancestry: Ancestry, one: Int, other: Int) {
  spec (table, ages) = (ancestry.table, ages_in(ancestry, max(one, other)))

  require (one - other).abs() == 1, 0 <= min(one, other), max(one, other) < ancestry.tree_count()

  claim every link in 0..table.plan.links.size {
    if table.is_in(link, one) or table.is_in(link, other) {
      0 < table.child_slot(link) < ages.size
        and 0 < table.parent_slot(link) < ages.size
        and ages[table.child_slot(link)] < ages[table.parent_slot(link)]
    }
  } by {
    if table.is_in(link, min(one, other)) { departed_link_is_housed(table, max(one, other), link) }
  }

  claim every link in 0..table.plan.links.size {
    if table.is_in(link, one) and not table.is_in(link, other) {
      table.parent_at(other, table.child_slot(link)) != table.parent_slot(link)
    }
  } by {
    rival = table.link_above(other, table.child_slot(link))
    if table.is_in(link, one) and table.is_in(rival, other) {
      if one < other { same_slots_are_one_link(table, other, link, rival) }
    }
  }

  tree_is_right(table, one)
  tree_is_right(table, other)
  stored_links_are_aged(ancestry)
}

// Descent among nodes.

pub proof fn parent_is_older(ancestry: Ancestry, position: Int, node: Node) {
  claim if parent_in(ancestry.given, position, node) is some(parent) {
    age_of(ancestry, node) < age_of(ancestry, parent)
  }
}

pub proof fn ancestor_is_older(ancestry: Ancestry, position: Int, node: Node, top: Node) {
  decreases Int.max_value() - age_of(ancestry, node)
  claim if descends(ancestry.given, position, node, top) {
    age_of(ancestry, node) <= age_of(ancestry, top)
  }

  if parent_in(ancestry.given, position, node) is some(parent) {
    ancestor_is_older(ancestry, position, parent, top)
  }
}

pub proof fn ancestors_form_a_line(
  ancestry: Ancestry,
  position: Int,
  node: Node,
  one: Node,
  other: Node,
) {
  spec links = ancestry.given

  decreases Int.max_value() - age_of(ancestry, node)

  claim if descends(links, position, node, one) and descends(links, position, node, other) {
    descends(links, position, one, other) or descends(links, position, other, one)
  }

  if parent_in(links, position, node) is some(parent) {
    ancestors_form_a_line(ancestry, position, parent, one, other)
  }
}

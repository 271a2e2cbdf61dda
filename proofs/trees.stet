part of link_table

// What each tree is, in terms of the plan.

internal spec fn LinkTable.covers(self, tree: Int, position: Int) -> Bool {
  0 <= tree < @boundaries().size - 1 and @boundaries()[tree] <= position < @boundaries()[tree + 1]
}

internal spec fn LinkTable.is_in(self, link: Int, tree: Int) -> Bool {
  0 <= link < @plan.links.size
    and 0 <= tree < @boundaries().size
    and @plan.links[link].left <= @boundaries()[tree] < @plan.links[link].right
}

internal spec fn LinkTable.child_slot(self, link: Int) -> Int {
  if 0 <= link < @plan.links.size { @plan.slot(@plan.links[link].child) } else { 0 }
}

internal spec fn LinkTable.parent_slot(self, link: Int) -> Int {
  if 0 <= link < @plan.links.size { @plan.slot(@plan.links[link].parent) } else { 0 }
}

// The link whose child has a slot, or -1 if there's none.
internal spec fn LinkTable.link_above(self, tree: Int, slot: Int) -> Int {
  opaque
  range_list(0, @plan.links.size)
      .find_where(link => @is_in(link, tree) and @child_slot(link) == slot)
    else -1
}

internal spec fn LinkTable.parent_at(self, tree: Int, slot: Int) -> Int {
  @parent_slot(@link_above(tree, slot))
}

spec fn LinkTable.changes_by(self, tree: Int) -> Int {
  @arrivals.change_starts.numbers.get(tree + 1) else 0
}

internal spec fn LinkTable.node_at(self, tree: Int, slot: Int) -> Node {
  Node(@tenancy.tenant(@changes_by(tree), slot))
}

internal spec fn LinkTable.slot_at(self, tree: Int, node: Node) -> Int {
  claim 0 <= result < @tenancy.slot_count, result <= u32.max_value()

  if @node_at(tree, @plan.slot(node)) == node { @plan.slot(node) } else { 0 }
}

internal spec fn LinkTable.has_parents(self, parents: [Slot], tree: Int) -> Bool {
  every slot, parent in parents { parent == @parent_at(tree, slot) }
}

internal spec fn LinkTable.has_tenants(self, tenants: [u32], tree: Int) -> Bool {
  0 <= tree < @arrivals.change_starts.size - 1 and @tenancy.has_tenants(tenants, @changes_by(tree))
}

internal spec fn LinkTable.has_pair(self, tree: Int, child: Node, parent: Node) -> Bool {
  any link, each in @plan.links {
    @is_in(link, tree) and each.child == child and each.parent == parent
  }
}

// A slot's parent, if the same link gives it in both trees.
internal spec fn LinkTable.shared_parent(self, one: Int, other: Int, slot: Int) -> Int {
  if @is_in(@link_above(one, slot), other) { @parent_at(one, slot) } else { 0 }
}

// The three stages of a move: links go, only the shared ones are left, and links come.

internal spec fn LinkTable.is_unlinking(self, parents: [Slot], from: Int, to: Int) -> Bool {
  every slot, parent in parents {
    parent == @parent_at(from, slot) or parent == @shared_parent(from, to, slot)
  }
}

internal spec fn LinkTable.has_shared(self, parents: [Slot], from: Int, to: Int) -> Bool {
  every slot, parent in parents { parent == @shared_parent(from, to, slot) }
}

internal spec fn LinkTable.is_linking(self, parents: [Slot], from: Int, to: Int) -> Bool {
  every slot, parent in parents {
    parent == @parent_at(to, slot) or parent == @shared_parent(from, to, slot)
  }
}

internal spec fn are_distinct(links: [Int]) -> Bool {
  every j in 0..links.size {
    every i in 0..j { links[i] != links[j] }
  }
}

spec fn LinkTable.departs_in(self, link: Int, start: Int, end: Int) -> Bool {
  any at in max(0, start)..min(end, @departures.size) { @departures.numbers[at] == link }
}

internal proof fn boundaries_rise(table: LinkTable) {
  claim is_by_left(table.plan.links), every link in table.plan.links { 0 <= link.left < link.right }
  claim is_rising(table.boundaries()), table.boundaries().size >= 2
  claim table.boundaries().first() == 0, table.boundaries().last() == table.length
  claim table.arrivals.starts.size == table.boundaries().size
  claim table.arrivals.change_starts.size == table.boundaries().size
  claim table.departure_starts.size == table.boundaries().size
  claim table.arrivals.rights.size == table.plan.links.size,
    table.departures.size == table.plan.links.size
}

// A tree's links are those that have arrived by then, and haven't departed.
internal proof fn links_are_in_turn(table: LinkTable, tree: Int) {
  spec (links, order) = (table.plan.links, table.departures.numbers)
  spec position = table.boundaries()[tree]

  require 0 <= tree < table.boundaries().size

  claim table.arrivals.rights.size == links.size, order.size == links.size
  claim table.arrivals.starts.size == table.boundaries().size,
    table.departure_starts.size == table.boundaries().size
  claim 0 <= table.departure_starts.numbers[tree] <= links.size,
    0 <= table.arrivals.starts.numbers[tree] <= links.size
  claim every i, link in links {
    table.arrivals.rights.numbers[i] == link.right and link.left < link.right
  }

  claim every i, link in links {
    (i < table.arrivals.starts.numbers[tree]) == (link.left < position)
  }

  claim if tree + 1 < table.boundaries().size {
    0 <= table.arrivals.starts.numbers[tree + 1] <= links.size and every i, link in links {
      (i < table.arrivals.starts.numbers[tree + 1]) == (link.left <= position)
    }
  }

  claim every at, link in order {
    0 <= link < links.size
      and (at < table.departure_starts.numbers[tree]) == (links[link].right <= position)
  }

  claim are_distinct(order), every link in 0..links.size { order.has(link) }

  unfold table.has_arrivals()
}

proof fn link_is_housed(table: LinkTable, tree: Int, link: Int) {
  require table.is_in(link, tree)
  claim tree + 1 < table.boundaries().size
  claim table.node_at(tree, table.child_slot(link)) == table.plan.links[link].child
  claim table.node_at(tree, table.parent_slot(link)) == table.plan.links[link].parent
  claim 0 < table.child_slot(link) < table.tenancy.slot_count,
    0 < table.parent_slot(link) < table.tenancy.slot_count

  unfold table.plan.keeps_tenants()
  last = table.arrivals.starts.numbers[tree + 1] - 1
  prove link <= last and table.plan.links[last].left <= table.plan.links[link].right
}

// Each link of a tree has a child's slot to itself, and its nodes are its slots' tenants.
internal proof fn tree_is_right(table: LinkTable, tree: Int) {
  claim every link, each in table.plan.links {
    if table.is_in(link, tree) {
      table.link_above(tree, table.child_slot(link)) == link
        and table.node_at(tree, table.child_slot(link)) == each.child
        and table.node_at(tree, table.parent_slot(link)) == each.parent
        and 0 < table.child_slot(link) < table.tenancy.slot_count
        and 0 < table.parent_slot(link) < table.tenancy.slot_count
    }
  }

  claim every slot: Size {
    table.link_above(tree, slot) == -1
      or (table.is_in(table.link_above(tree, slot), tree)
        and table.child_slot(table.link_above(tree, slot)) == slot)
  }

  claim table.size() == table.plan.links.size

  prove every link in 0..table.plan.links.size {
    if table.is_in(link, tree) { table.link_above(tree, table.child_slot(link)) == link }
  } by {
    other = table.link_above(tree, table.child_slot(link))
    link_is_housed(table, tree, link)
    link_is_housed(table, tree, other)
  }

  prove every link, each in table.plan.links {
    if table.is_in(link, tree) {
      table.node_at(tree, table.child_slot(link)) == each.child
        and table.node_at(tree, table.parent_slot(link)) == each.parent
        and 0 < table.child_slot(link) < table.tenancy.slot_count
        and 0 < table.parent_slot(link) < table.tenancy.slot_count
    }
  } by {
    link_is_housed(table, tree, link)
  }
}

// The neighbor on this side of a tree.
internal spec fn Side.of(self, tree: Int) -> Int {
  if self == :left { tree - 1 } else { tree + 1 }
}

internal spec fn LinkTable.listed_end(self, at: Int, side: Side) -> Int {
  if side == :left { at } else { @departures.numbers.get(at) else -1 }
}

// The range has just the links of a tree that its neighbor lacks.
internal spec fn LinkTable.are_ends(self, tree: Int, side: Side, start: Int, end: Int) -> Bool {
  (every at in start..end {
    @is_in(@listed_end(at, side), tree) and not @is_in(@listed_end(at, side), side.of(tree))
  })
    and every link in 0..@plan.links.size {
      if @is_in(link, tree) and not @is_in(link, side.of(tree)) {
        any at in start..end { @listed_end(at, side) == link }
      }
    }
}

proof fn ends_are_listed(table: LinkTable, tree: Int, side: Side) {
  spec column = if side == :left {
    table.arrivals.starts.numbers
  } else {
    table.departure_starts.numbers
  }

  claim column.size == table.boundaries().size
  claim if 0 <= tree < column.size - 1 {
    table.are_ends(tree, side, column[tree], column[tree + 1])
  }

  boundaries_rise(table)
  if not 0 <= tree < column.size - 1 { return }
  links_are_in_turn(table, tree)
  if side == :right { links_are_in_turn(table, tree + 1) }
}

internal proof fn changes_are_in_turn(table: LinkTable, tree: Int) {
  spec marks = table.arrivals.change_starts.numbers

  claim if 0 <= tree < marks.size - 1 { marks[tree] <= marks[tree + 1] }

  if 0 <= tree < marks.size - 1 {
    (start, end) = (table.arrivals.starts.numbers[tree], table.arrivals.starts.numbers[tree + 1])
    prove start <= end
  }
}

proof fn links_reach_or_depart(table: LinkTable, tree: Int, next: Checkpoint?, reaching: [Int]) {
  spec arrived = table.arrivals.starts.numbers[tree + 1]
  spec departed = table.departure_starts.numbers[tree]
  spec end = if next is some(each) {
    each.arrived - (each.end - each.start)
  } else {
    table.plan.links.size
  }

  require 0 <= tree < table.boundaries().size - 1
  require table.arrivals.starts.size == table.boundaries().size,
    table.departure_starts.size == table.boundaries().size
  require if next is some(checkpoint) {
    table.checkpoints.list.has(checkpoint)
      and checkpoint.position > table.boundaries()[tree]
      and (every link in reaching {
        link < arrived and reaches(table.checkpoints.links, link, checkpoint)
      })
      and every link in 0..arrived {
        if reaches(table.checkpoints.links, link, checkpoint) { reaching.has(link) }
      }
  } else {
    reaching == []
  }

  claim 0 <= departed, end <= table.departures.size, are_distinct(table.departures.numbers)
  claim every link in reaching { table.is_in(link, tree) }
  claim every at in departed..end {
    link = table.departures.numbers[at]
    not reaching.has(link) and (link < arrived) == table.is_in(link, tree)
  }

  claim every link in 0..table.plan.links.size {
    if table.is_in(link, tree) { reaching.has(link) or table.departs_in(link, departed, end) }
  }

  links_are_in_turn(table, tree)
  unfold table.has_departures()
  if next is some(checkpoint) {
    checkpoint_is_right(table.checkpoints, table.checkpoints.list.find(checkpoint) else 0)
  }
}

internal proof fn pairs_are_given(table: LinkTable, tree: Int, fact: Fact) {
  claim if table.covers(tree, fact.position) {
    gives(table.plan.links, fact) == table.has_pair(tree, fact.child, fact.parent)
  }

  claim table.size() == table.plan.links.size
}

// Following a node's slot to its parent's gives just what the links say.
internal proof fn parent_is_given(table: LinkTable, tree: Int, fact: Fact) {
  spec parent = table.parent_at(tree, table.slot_at(tree, fact.child))

  claim if table.covers(tree, fact.position) {
    gives(table.plan.links, fact)
      == (parent != nobody and table.node_at(tree, parent) == fact.parent)
  }

  pairs_are_given(table, tree, fact)
  tree_is_right(table, tree)
}

// These nodes are the first tenants of the slots from 1.
internal spec fn LinkTable.pins(self, nodes: [Node]) -> Bool {
  @tenancy.first_tenants == [u32(0)] + nodes.map(node => u32(node)) and every node in nodes {
    0 < @plan.slot(node) <= nodes.size and nodes[@plan.slot(node) - 1] == node
  }
}

internal proof fn pinned_nodes_stay(table: LinkTable, nodes: [Node], tree: Int) {
  require table.pins(nodes), are_rising(nodes)
  claim nodes.size < table.tenancy.slot_count
  claim every at, node in nodes { table.slot_at(tree, node) == at + 1 } by {
    pinned_slots_stay(table.tenancy, table.changes_by(tree), at + 1)
  }
}

// The links that depart before a tree still have their slots in it.
internal proof fn departed_link_is_housed(table: LinkTable, tree: Int, link: Int) {
  require table.is_in(link, tree - 1), tree < table.boundaries().size - 1
  claim table.node_at(tree, table.child_slot(link)) == table.plan.links[link].child
  claim table.node_at(tree, table.parent_slot(link)) == table.plan.links[link].parent

  unfold table.plan.keeps_tenants()
  last = table.arrivals.starts.numbers[tree + 1] - 1
  prove link <= last and table.plan.links[last].left <= table.plan.links[link].right
}

// No link is in two pieces, so neighbors that give a slot the same parent do it by one link.
internal proof fn same_slots_are_one_link(table: LinkTable, tree: Int, one: Int, other: Int) {
  require table.is_in(one, tree - 1), table.is_in(other, tree)
  claim if table.child_slot(one) == table.child_slot(other)
      and table.parent_slot(one) == table.parent_slot(other) {
    one == other
  }

  link_is_housed(table, tree, other)
  departed_link_is_housed(table, tree, one)
}

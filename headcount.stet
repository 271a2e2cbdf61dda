// Counts the animals at or below each node of one tree, as that moves right along the chromosome.

import ./ancestry { Ancestry }
import ./census { Census, Move }
import ./link_table { Node }
import ./nearness { is_near_for_counts }
import ./tenancy { Slot, nobody }
import ./tenants { Tenants }

internal type Headcount {
  ancestry: read Ancestry,
  tenants: Tenants,
  census: Census,

  // The climbs of `nearest_above` are numbered from 1, and each slot has the last to have passed
  // it.
  last_climbs: List<Int>,
  climb_count: Int = 0,
}

internal fn Headcount.new(ancestry: Ancestry, index: Size) -> Headcount {
  table = ancestry.table
  (tenants, slot_count) = (Tenants(table, index), table.tenancy.slot_count)
  var census = Census(slot_count, 0)
  for slot in 1..slot_count {
    census.reset(Slot(slot), ancestry.is_animal(tenants.node_in(Slot(slot))))
  }

  // In this order, each link joins two roots.
  var links = table.links_in(index).map(link => table.slots(link))
  links.sort_by_int(((_, parent)) => ancestry.age(tenants.node_in(parent)))
  for (child, parent) in links { census.adopt(child, parent) }
  Headcount { ancestry, tenants, census, last_climbs: List.filled(slot_count, 0) }
}

// Steps to the tree at a position, or starts afresh there if much of the tree may change on the
// way.
internal fn Headcount.advance_to(edit self, position: Int) {
  table = @ancestry.table
  target = table.tree_near(@tenants.index, position)
  if target < @tenants.index { panic("a headcount only moves right") }
  if is_near_for_counts(table, @tenants.index, target) {
    while @tenants.index < target { @step() }
  } else {
    self = Headcount(@ancestry, target)
  }
}

// The links that come are placed before any go, so a move climbs only to where its two ways meet.
inline fn Headcount.step(edit self) {
  (ancestry, table, next) = (@ancestry, @ancestry.table, @tenants.index + 1)
  edit census = @census
  @tenants.step_right_with((slot, node) => census.reset(slot, ancestry.is_animal(node)))
  table.each_arrival(next, link => {
    (child, parent) = table.slots(link)
    census.arrive(child, parent)
  })

  for at in 0..census.take_waiting() {
    _ = census.move(census.waiting_move(at), (_, _, _) => {})
  }

  table.each_departure(next - 1, link => {
    (child, parent) = table.slots(link)
    if census.depart(child, parent) {
      _ = census.move(Move { child, parent: nobody }, (_, _, _) => {})
    }
  })
}

// Returns how many animals are at or below a node.
internal inline fn Headcount.of(self, node: Node) -> Int {
  slot = @tenants.slot_of(node)
  if slot == nobody { Int(@ancestry.is_animal(node)) } else { Int(@census.count(slot)) }
}

// Takes some different nodes, oldest first. For each, it returns where in that list its nearest
// ancestor among them is. No slot is passed twice, however many nodes are below it.
internal fn Headcount.nearest_above(edit self, nodes: [Node]) -> List<Int?> {
  (first_climb, most) = (@climb_count + 1, nodes.map(node => @of(node)).max() else 0)
  @climb_count += nodes.size

  var nearest = List<Int?>()
  for at, node in nodes {
    // A slot that counts more than any of the nodes has none of them above it. Nobody always does.
    var slot = @tenants.slot_of(node)
    while @census.count(slot) <= most and @last_climbs[slot] < first_climb {
      @last_climbs[slot] = first_climb + at
      slot = @census.parent(slot)
    }

    // It has come to an earlier node, or to the way up from one, or else to the top.
    met = @last_climbs[slot] - first_climb
    nearest.push(
      if met < 0 { none } else if @tenants.slot_of(nodes[met]) == slot { met } else { nearest[met] }
    )
  }

  nearest
}

// Which node holds each slot in one tree, as that moves along the chromosome.

import ./link_table { LinkTable, Node, changes_are_in_turn }
import ./tenancy { Slot }

internal type Tenants {
  internal readonly table: read LinkTable,
  internal readonly index: Size,

  // This has an entry for each slot.
  nodes: List<u32>,
}
  claim @table.has_tenants(@nodes, @index)
  claim every method { identical(@table, old @table) }

internal fn Tenants.new(table: LinkTable, index: Size) -> Tenants {
  claim identical(result.table, table), result.index == index

  Tenants { table, index, nodes: table.tenants(index) }
}

// A node that isn't in this tree may have nobody's slot, which has no parent and no children.
internal inline fn Tenants.slot_of(self, node: Node) -> Slot {
  claim result == @table.slot_at(@index, node)

  @table.tenancy.slot_among(@nodes, node)
}

internal inline fn Tenants.node_in(self, slot: Slot) -> Node {
  claim result == @table.node_at(@index, slot)

  Node(@nodes[slot])
}

internal inline fn Tenants.step_right(edit self) {
  claim @index == old @index + 1

  @table.step_tenants(edit @nodes, @index + 1)
  @index += 1
}

internal inline fn Tenants.step_left(edit self) {
  claim @index == old @index - 1

  @table.step_tenants(edit @nodes, @index)
  @index -= 1
}

// Steps right, and visits each slot that gets a new tenant.
internal inline fn Tenants.step_right_with(edit self, visit: fn(Slot, Node)) {
  (table, next) = (@table, @index + 1)
  edit nodes = @nodes
  proof changes_are_in_turn(table, next)
  table.each_change(next, change => {
    invariant table.tenancy.has_tenants(nodes, change)

    slot = table.tenancy.apply(edit nodes, change)
    visit(slot, Node(nodes[slot]))
  })

  @index = next
}

internal inline fn Tenants.move_to(edit self, target: Size) {
  claim @index == target

  @table.move_tenants(edit @nodes, @index, target)
  @index = target
}

// Gives the nodes small numbers, called slots, that are used again once a node is gone for good.
//
// A tree has only a few of a chromosome's nodes. The links name slots instead of nodes, so they
// take fewer bits, and a whole tree fits in the processor's cache. The node that holds a slot is
// its tenant. A node keeps one slot from its first link to its last, and a slot stands empty for at
// least one tree between two tenants, so the links that change at one position never confuse them.

import ./link_table { Node }
import ./packed { Packed }
import ./packed_pairs { PackedPairs }

internal type Slot = u32

// It stands for no parent, and is the slot of every node that has no links.
internal const nobody: Slot = 0

internal type Tenancy {
  // This has an entry for each node.
  slots: Packed,
  internal readonly slot_count: Size,

  // The slots from 1 up to this number have one tenant all along.
  internal readonly pinned_count: Size,

  // Each change is a slot and the XOR of its two tenants, so that it can be made either way.
  changes: PackedPairs,

  // The tenants of all the slots, after every `snapshot_gap` changes.
  snapshots: List<List<u32>>,
  snapshot_gap: Size where it > 0,
}

// Returns the node's slot if it's the tenant, and otherwise nobody. A node can be a tenant where it
// has no links.
internal inline fn Tenancy.slot_among(self, tenants: [u32], node: Node) -> Slot {
  slot = Slot(@slots.at(Int(node)))
  if tenants[slot] == u32(node) { slot } else { nobody }
}

internal inline fn Tenancy.prefetch_slot(self, node: Node) { @slots.prefetch(Int(node)) }

// Returns each slot's tenant after a number of changes.
internal fn Tenancy.tenants_after(self, count: Size) -> List<u32> {
  nearest = @nearest_snapshot(count)
  var tenants = copy @snapshots[nearest]
  @replay(edit tenants, nearest * @snapshot_gap, count)
  tenants
}

fn Tenancy.nearest_snapshot(self, count: Size) -> Size {
  min((count + @snapshot_gap / 2) / @snapshot_gap, @snapshots.size - 1)
}

// Turns the tenants after `from` changes into those after `to`.
internal fn Tenancy.jump(self, edit tenants: List<u32>, from: Size, to: Size) {
  if (to - from).abs() <= @slot_count / 2 {
    @replay(edit tenants, from, to)
  } else {
    tenants = @tenants_after(to)
  }
}

simd fn Tenancy.replay(self, edit tenants: [u32], from: Size, to: Size) {
  for change in min(from, to)..max(from, to) { _ = @apply(edit tenants, change) }
}

// Makes a change, or undoes it, and returns its slot.
internal inline fn Tenancy.apply(self, edit tenants: [u32], change: Int) -> Slot {
  (slot, difference) = @changes.at(change)
  tenants[slot] ^= difference
  slot
}

// Returns the tenant that a change will bring, unless its slot has another first. It's for
// prefetching.
internal inline fn Tenancy.likely_tenant(self, tenants: [u32], change: Int) -> Node {
  (slot, difference) = @changes.at(min(change, @changes.size - 1))
  Node(tenants[slot] ^ difference)
}

internal fn Tenancy.byte_size(self) -> Size {
  @slots.byte_size() + @changes.byte_size() + 4 * @slot_count * @snapshots.size
}

// Hands out the slots, as it's shown the links from left to right.
internal type SlotPlanner {
  // For a node that has a slot, that slot negated. For any other, its reach.
  states: List<Int>,
  pinned: List<u32>,

  // These have an entry for each slot: its tenant, and the tenant's reach.
  tenants: List<u32>,
  reaches: List<Int>,
  free: List<Slot> = [],

  // The changes of tenant that haven't been taken yet.
  changes: List<(Slot, u32)> = [],
}

// `reaches` has a position for each node, at or after the right end of its last link. The
// pinned nodes get the first slots, in order.
internal fn SlotPlanner.new(take reaches: List<Int>, pinned: [Node]) -> SlotPlanner {
  for at, node in pinned { reaches[Int(node)] = -(at + 1) }
  tenants = List.filled(1, u32(0)) + pinned.map(node => u32(node))
  SlotPlanner {
    states: reaches,
    pinned: tenants,
    reaches: List.filled(tenants.size, Int.max_value()),
    tenants,
  }
}

internal inline fn SlotPlanner.change_count(self) -> Size { @changes.size }

internal fn SlotPlanner.slot_count(self) -> Size { @tenants.size }

internal fn SlotPlanner.take_changes(edit self) -> List<(Slot, u32)> { @changes.take() }

internal inline fn SlotPlanner.prefetch(self, node: Node) { @states.prefetch(Int(node)) }

// Returns the slot of a node that has a link starting at this position.
internal inline fn SlotPlanner.slot_for(edit self, node: Node, position: Int) -> Slot {
  state = @states[Int(node)]
  if state < 0 { return Slot(-state) }

  if @free.is_empty() { @free_slots(position) }
  slot = @free.pop() else panic("there's a slot for every node")
  @changes.push((slot, @tenants[slot] ^ u32(node)))
  (@tenants[slot], @reaches[slot], @states[Int(node)]) = (u32(node), state, -Int(slot))
  slot
}

// Finds the slots whose tenants are gone. It adds new ones if those are too few to repay the
// search.
fn SlotPlanner.free_slots(edit self, position: Int) {
  var count = 0
  @free.grow_to(@reaches.size, nobody)
  for slot in @pinned.size..@reaches.size {
    @free[count] = Slot(slot)
    count += Int(@reaches[slot] < position)
  }

  @free.truncate(count)
  wanted = 1 + (@reaches.size - @pinned.size) / 8
  while @free.size < wanted and @reaches.size <= @states.size {
    @free.push(Slot(@reaches.size))
    @reaches.push(0)
    @tenants.push(0)
  }
}

// `changes` are all those that were taken from it.
internal simd fn SlotPlanner.finish(take self, take changes: PackedPairs) -> Tenancy {
  (slot_count, pinned_count) = (@tenants.size, @pinned.size - 1)
  var tenants = take @pinned
  tenants.grow_to(slot_count, 0)
  var tenancy = Tenancy {
    slots: Packed.filled_by(@states.size, slot_count, node => max(0, -@states[node])),
    slot_count,
    pinned_count,
    changes,
    snapshots: [tenants],
    snapshot_gap: max(256, 2 * slot_count),
  }

  for end in tenancy.snapshot_gap..=tenancy.changes.size by tenancy.snapshot_gap {
    tenancy.replay(edit tenants, end - tenancy.snapshot_gap, end)
    tenancy.snapshots.push(tenants)
  }

  tenancy
}

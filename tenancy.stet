// Gives the nodes small numbers, called slots, that are used again once a node is gone for good.
//
// A tree has only a few of a chromosome's nodes. The links name slots instead of nodes, so they
// take fewer bits, and a whole tree fits in the processor's cache. The node that holds a slot is
// its tenant. A node keeps one slot from its first link to its last, and a slot stands empty for at
// least one tree between two tenants, so the links that change at one position never confuse them.

part proofs/tenancy

import ./link_table { Node }
import ./packed { Packed }
import ./packed_pairs { PackedPairs }

internal type Slot = u32

// It stands for no parent, and is the slot of every node that has no links.
internal const nobody: Slot = 0

internal type Tenancy {
  // This has an entry for each node.
  slots: Packed,
  internal readonly slot_count: Size,

  // The slots from 1 up to this number have one tenant all along.
  internal readonly pinned_count: Size,

  // Each change is a slot and the XOR of its two tenants, so that it can be made either way.
  changes: PackedPairs,

  // The tenants of all the slots, after every `snapshot_gap` changes.
  snapshots: List<List<u32>>,
  snapshot_gap: Size where it > 0,

  // The tenants before any change.
  internal readonly first_tenants: ProofOnly<List<u32>>,
}
  claim @snapshots.size > 0, @first_tenants.size == @pinned_count + 1, @pinned_count < @slot_count
  claim every change in @changes.pairs { change.0 > @pinned_count }
  claim every at, snapshot in @snapshots {
    snapshot.size == @slot_count
      and are_tenants(snapshot, @first_tenants, @changes.pairs, at * @snapshot_gap)
  }

// The slot that each node has while it has links.
internal spec fn Tenancy.node_slots(self) -> [Int] { @slots.numbers }

internal spec fn Tenancy.history(self) -> [(Slot, u32)] { @changes.pairs }

internal spec fn Tenancy.has_tenants(self, tenants: [u32], count: Int) -> Bool {
  tenants.size == @slot_count and are_tenants(tenants, @first_tenants, @history(), count)
}

// Who holds a slot after a number of changes.
internal spec fn tenant_after(first: [u32], changes: [(Slot, u32)], count: Int, slot: Int) -> u32 {
  decreases max(count, 0)

  if count <= 0 { return first.get(slot) else 0 }
  before = tenant_after(first, changes, count - 1, slot)
  if changes.get(count - 1) is some((changed, difference)) and changed == slot {
    before ^ difference
  } else {
    before
  }
}

// Returns the node's slot if it's the tenant, and otherwise nobody. A node can be a tenant where it
// has no links.
internal inline fn Tenancy.slot_among(self, tenants: [u32], node: Node) -> Slot {
  claim Int(node) < @node_slots().size
    and @node_slots()[Int(node)] < tenants.size
    and result
      == if tenants[@node_slots()[Int(node)]] == u32(node) { @node_slots()[Int(node)] } else { 0 }

  slot = Slot(@slots.at(Int(node)))
  if tenants[slot] == u32(node) { slot } else { nobody }
}

internal inline fn Tenancy.prefetch_slot(self, node: Node) { @slots.prefetch(Int(node)) }

// Returns each slot's tenant after a number of changes.
internal fn Tenancy.tenants_after(self, count: Size) -> List<u32> {
  claim @has_tenants(result, count)

  nearest = @nearest_snapshot(count)
  var tenants = copy @snapshots[nearest]
  @replay(edit tenants, nearest * @snapshot_gap, count)
  tenants
}

fn Tenancy.nearest_snapshot(self, count: Size) -> Size {
  min((count + @snapshot_gap / 2) / @snapshot_gap, @snapshots.size - 1)
}

// Turns the tenants after `from` changes into those after `to`.
internal fn Tenancy.jump(self, edit tenants: List<u32>, from: Size, to: Size) {
  claim if @has_tenants(old tenants, from) { @has_tenants(tenants, to) }

  if (to - from).abs() <= @slot_count / 2 {
    @replay(edit tenants, from, to)
  } else {
    tenants = @tenants_after(to)
  }
}

simd fn Tenancy.replay(self, edit tenants: [u32], from: Size, to: Size) {
  claim if @has_tenants(old tenants, from) { @has_tenants(tenants, to) }

  @replay_few(edit tenants, min(from, to), max(from, to))
}

// Makes the changes `start..end`, or undoes them.
internal inline fn Tenancy.replay_few(self, edit tenants: [u32], start: Int, end: Int) {
  claim if start <= end and @has_tenants(old tenants, start) { @has_tenants(tenants, end) }
  claim if start <= end and @has_tenants(old tenants, end) { @has_tenants(tenants, start) }

  for change in start..end {
    invariant every slot, tenant in tenants {
      tenant == flipped((old tenants)[slot], @tenant(start, slot), @tenant(change, slot))
    }

    _ = @apply(edit tenants, change)
  }
}

// Makes a change, or undoes it, and returns its slot.
internal inline fn Tenancy.apply(self, edit tenants: [u32], change: Int) -> Slot {
  claim every slot, tenant in tenants {
    tenant == flipped((old tenants)[slot], @tenant(change, slot), @tenant(change + 1, slot))
  }

  (slot, difference) = @changes.at(change)
  tenants[slot] ^= difference
  proof change_is_a_flip(self, change, slot, difference, (old tenants)[slot])
  slot
}

// Returns the tenant that a change will bring, unless its slot has another first. It's for
// prefetching.
internal inline fn Tenancy.likely_tenant(self, tenants: [u32], change: Int) -> Node {
  (slot, difference) = @changes.at(min(change, @changes.size - 1))
  Node(tenants[slot] ^ difference)
}

internal fn Tenancy.byte_size(self) -> Size {
  @slots.byte_size() + @changes.byte_size() + 4 * @slot_count * @snapshots.size
}

// Hands out the slots, as it's shown the links from left to right.
internal type SlotPlanner {
  // For a node that has a slot, that slot negated. For any other, its reach.
  states: List<Int>,
  pinned: List<u32>,

  // These have an entry for each slot: its tenant, and the tenant's reach.
  tenants: List<u32>,
  reaches: List<Int>,
  free: List<Slot> = [],

  // The changes of tenant that haven't been taken yet.
  internal readonly changes: List<(Slot, u32)> = [],

  // The changes that have been taken, each node's reach, and the position that it has come to.
  internal readonly taken: ProofOnly<List<(Slot, u32)>> = proof_only([]),
  internal readonly ends: ProofOnly<List<Int>>,
  internal readonly now: ProofOnly<Int> = proof_only(0),
}
  claim @states.size == @ends.size,
    @tenants.size == @reaches.size,
    1 <= @pinned.size <= @tenants.size
  claim every node, state in @states {
    -@tenants.size < state and -state <= u32.max_value() and (state < 0 or state == @ends[node])
  }
  claim every change in @taken + @changes { @pinned.size <= change.0 < @tenants.size }
  claim are_tenants(@tenants, @pinned, @taken + @changes, @taken.size + @changes.size)
  claim @taken.size + @changes.size <= @states.count(state => state < 0)
  claim every slot in @free { @pinned.size <= slot < @tenants.size }
  claim every j in 0..@free.size {
    every i in 0..j { @free[i] < @free[j] }
  }

  claim every method { @ends == old @ends and @pinned == old @pinned }

  // A node keeps its slot until it's gone for good.
  claim every node, state in @states {
    if state < 0 and @ends[node] >= @now {
      @tenants[-state] == node and @reaches[-state] >= @ends[node] and not @free.has(-state)
    }
  }

internal spec fn SlotPlanner.node_slots(self) -> [Int] { @states.map(state => max(0, -state)) }

internal spec fn SlotPlanner.first_tenants(self) -> [u32] { @pinned }

internal spec fn SlotPlanner.history(self) -> [(Slot, u32)] { @taken + @changes }

// `reaches` has a position for each node, at or after the right end of its last link. The
// pinned nodes get the first slots, in order.
internal fn SlotPlanner.new(take reaches: List<Int>, pinned: [Node]) -> SlotPlanner {
  proved require pinned.size <= u32.max_value(), every reach in reaches { 0 <= reach }
  claim result.ends == reaches, result.now == 0, result.history() == []
  claim result.first_tenants() == [u32(0)] + pinned.map(node => u32(node))
  claim every node in pinned {
    Int(node) < reaches.size and result.node_slots()[Int(node)] > 0
  }

  claim every node, slot in result.node_slots() {
    slot == 0 or slot <= pinned.size and Int(pinned[slot - 1]) == node
  }

  spec ends = reaches
  for at, node in pinned {
    // A pinned node's entry becomes its slot, negated. The others keep their reach.
    invariant every each, state in reaches {
      if state < 0 { -state <= at and Int(pinned[-state - 1]) == each } else { state == ends[each] }
    }

    reaches[Int(node)] = -(at + 1)
  }

  tenants = List.filled(1, u32(0)) + pinned.map(node => u32(node))
  SlotPlanner {
    states: reaches,
    pinned: tenants,
    reaches: List.filled(tenants.size, Int.max_value()),
    tenants,
    ends: proof_only(ends),
  }
}

internal inline fn SlotPlanner.change_count(self) -> Size { @changes.size }

internal fn SlotPlanner.slot_count(self) -> Size { @tenants.size }

internal fn SlotPlanner.take_changes(edit self) -> List<(Slot, u32)> {
  claim result == old @changes, @changes == [], @taken == (old self).history()
  claim @node_slots() == (old self).node_slots(), @now == old @now

  @taken = proof_only(@taken + @changes)
  @changes.take()
}

internal inline fn SlotPlanner.prefetch(self, node: Node) { @states.prefetch(Int(node)) }

// Returns the slot of a node that has a link starting at this position.
internal inline fn SlotPlanner.slot_for(edit self, node: Node, position: Int) -> Slot {
  proved require Int(node) < @ends.size and @now <= position <= @ends[Int(node)]
  claim result != nobody, @node_slots() == (old self).node_slots().with_item_at(Int(node), result)
  claim @now == position, @taken == old @taken, (old @changes).is_prefix_of(@changes)
  claim if (old self).node_slots()[Int(node)] != nobody {
    result == (old self).node_slots()[Int(node)] and @changes == old @changes
  }

  @now = proof_only(position)
  state = @states[Int(node)]
  if state < 0 { return Slot(-state) }

  if @free.is_empty() { @free_slots(position) }
  slot = @free.pop() else panic("there's a slot for every node")
  spec before = @taken + @changes
  @changes.push((slot, @tenants[slot] ^ u32(node)))
  proof later_changes_are_ignored(@pinned, before, @taken + @changes)
  (@tenants[slot], @reaches[slot], @states[Int(node)]) = (u32(node), state, -Int(slot))
  slot
}

// Finds the slots whose tenants are gone. It adds new ones if those are too few to repay the
// search.
fn SlotPlanner.free_slots(edit self, position: Int) {
  proved require position == @now
  claim @states == old @states, @now == old @now, @taken == old @taken, @changes == old @changes

  var count = 0
  @free.grow_to(@reaches.size, nobody)
  for slot in @pinned.size..@reaches.size {
    invariant 0 <= count <= slot - @pinned.size, @free.size >= @reaches.size
    invariant every j in 0..count {
      @pinned.size <= @free[j] < slot
        and @reaches[@free[j]] < position
        and every i in 0..j { @free[i] < @free[j] }
    }

    @free[count] = Slot(slot)
    count += Int(@reaches[slot] < position)
  }

  @free.truncate(count)
  wanted = 1 + (@reaches.size - @pinned.size) / 8
  while @free.size < wanted and @reaches.size <= @states.size {
    invariant every slot in (old @tenants).size..@tenants.size { @tenants[slot] == 0 }
    invariant every j, slot in @free {
      @pinned.size <= slot < @reaches.size
        and (slot >= (old @reaches).size or @reaches[slot] < position)
        and every i in 0..j { @free[i] < slot }
    }

    @free.push(Slot(@reaches.size))
    @reaches.push(0)
    @tenants.push(0)
  }
}

// `changes` are all those that were taken from it.
internal simd fn SlotPlanner.finish(take self, take changes: PackedPairs) -> Tenancy {
  proved require changes.pairs == @history()
  claim result.node_slots() == @node_slots(), result.history() == @history()
  claim result.first_tenants == @first_tenants(), result.pinned_count == @first_tenants().size - 1
  claim every slot in result.node_slots() { slot < result.slot_count and slot <= u32.max_value() }

  (slot_count, pinned_count) = (@tenants.size, @pinned.size - 1)
  spec first_tenants = @pinned
  var tenants = take @pinned
  tenants.grow_to(slot_count, 0)
  var tenancy = Tenancy {
    slots: Packed.filled_by(@states.size, slot_count, node => max(0, -@states[node])),
    slot_count,
    pinned_count,
    changes,
    snapshots: [tenants],
    snapshot_gap: max(256, 2 * slot_count),
    first_tenants: proof_only(first_tenants),
  }

  for end in tenancy.snapshot_gap..=tenancy.changes.size by tenancy.snapshot_gap {
    invariant end == tenancy.snapshots.size * tenancy.snapshot_gap, tenancy.snapshots.size > 0

    invariant tenancy.has_tenants(tenants, end - tenancy.snapshot_gap)

    tenancy.replay(edit tenants, end - tenancy.snapshot_gap, end)
    tenancy.snapshots.push(tenants)
  }

  tenancy
}

part of tenancy

spec fn are_tenants(tenants: [u32], first: [u32], changes: [(Slot, u32)], count: Int) -> Bool {
  every slot, tenant in tenants { tenant == tenant_after(first, changes, count, slot) }
}

internal spec fn Tenancy.tenant(self, count: Int, slot: Int) -> u32 {
  tenant_after(@first_tenants, @history(), count, slot)
}

// A value with the difference between two others applied to it.
internal spec fn flipped(value: u32, from: u32, to: u32) -> u32 {
  opaque
  value ^ from ^ to
}

proof fn flips_nothing(a: u32, b: u32) {
  about flipped(a, b, b)
  claim flipped(a, b, b) == a
}

proof fn flips_forward(a: u32, b: u32) {
  about flipped(a, a, b)
  claim flipped(a, a, b) == b
}

proof fn flips_back(a: u32, b: u32) {
  about flipped(b, a, b)
  claim flipped(b, a, b) == a
}

proof fn flips_join(value: u32, a: u32, b: u32, c: u32) {
  about flipped(flipped(value, a, b), b, c)
  claim flipped(flipped(value, a, b), b, c) == flipped(value, a, c)
}

internal proof fn later_changes_are_ignored(
  first: [u32],
  before: [(Slot, u32)],
  after: [(Slot, u32)],
) {
  require before.is_prefix_of(after)
  claim every count in 0..=before.size {
    every slot: Size {
      tenant_after(first, after, count, slot) == tenant_after(first, before, count, slot)
    }
  }
}

internal proof fn unchanged_slots_stay(first: [u32], changes: [(Slot, u32)]) {
  claim every count in 0..=changes.size {
    every slot: Size {
      changes.any(change => change.0 == slot)
        or tenant_after(first, changes, count, slot) == (first.get(slot) else 0)
    }
  }
}

// The planner's own list of tenants is the one that its changes lead to.
internal proof fn present_nodes_hold_slots(planner: SlotPlanner) {
  claim planner.node_slots().size == planner.ends.size
  claim every node, slot in planner.node_slots() {
    if slot != nobody and planner.ends[node] >= planner.now {
      tenant_after(planner.first_tenants(), planner.history(), planner.history().size, slot) == node
    }
  }
}

internal proof fn pinned_slots_stay(tenancy: Tenancy, count: Int, slot: Int) {
  require 0 <= slot <= tenancy.pinned_count
  decreases max(count, 0)
  claim tenancy.tenant(count, slot) == tenancy.first_tenants[slot]

  if count > 0 { pinned_slots_stay(tenancy, count - 1, slot) }
}

proof fn change_is_a_flip(tenancy: Tenancy, change: Int, slot: Slot, difference: u32, value: u32) {
  require tenancy.history().get(change) == (slot, difference)
  claim flipped(value, tenancy.tenant(change, slot), tenancy.tenant(change + 1, slot))
    == value ^ difference
}

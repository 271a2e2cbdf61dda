part of census

internal spec fn keeps_counts(before: Census, after: Census) -> Bool {
  after.branches.size == before.branches.size
    and every slot, branch in after.branches { branch.count == before.branches[slot].count }
}

internal spec fn is_step_up(
  before: Census,
  last: Climb,
  after: Census,
  climb: Climb,
  slot: Slot,
  is_old: Bool,
) -> Bool {
  slot < before.branches.size
    and slot == (if is_old { last.on_old } else { last.on_new })
    and climb
      == (if is_old {
        Climb { ..last, on_old: before.branches[slot].parent }
      } else {
        Climb { ..last, on_new: before.branches[slot].parent }
      })
    and after.parents() == before.parents()
    and every each, branch in after.branches {
      branch.count
        == before.branches[each].count
          + if each != slot { 0 } else if is_old { -Int(last.moved) } else { Int(last.moved) }
    }
}

// It has each slot that has a parent, once, and none comes after its parent.
internal spec fn is_bottom_up(order: [Slot], parents: [Slot]) -> Bool {
  (every slot in order { slot != nobody and slot < parents.size })
    and (every slot, parent in parents { parent == nobody or order.any(each => each == slot) })
    and every j in 0..order.size {
      every i in 0..j { order[i] != order[j] and order[i] != parents[order[j]] }
    }
}

// It has the slots below `end` that have no children left, once each.
spec fn are_ready(ready: [Slot], uncounted: [Int], end: Int) -> Bool {
  (every j, slot in ready {
    slot < end and uncounted.get(slot) == 0 and every i in 0..j { ready[i] != slot }
  })
    and every slot, count in uncounted {
      slot >= end or count != 0 or ready.any(each => each == slot)
    }
}

// `unlisted` has the parents of the slots that aren't among the first `at` that were ready.
spec fn is_sorting(
  parents: [Slot],
  unlisted: [Slot],
  uncounted: [Int],
  ready: [Slot],
  at: Int,
) -> Bool {
  opaque
  0 <= at <= ready.size
    and unlisted.size == parents.size
    and uncounted.size == parents.size
    and uncounted.first() != 0
    and are_ready(ready, uncounted, parents.size)
    and (every slot, parent in unlisted {
      parent == if ready[..at].any(each => each == slot) { nobody } else { parents[slot] }
    })
    and (every slot in 1..uncounted.size {
      uncounted[slot] == unlisted.count(other => other == slot)
    })
    and every j in 0..at {
      every i in 0..j { ready[i] != parents[ready[j]] }
    }
}

// If a slot were left, so would one of its children be, and those get younger.
proof fn slot_is_ready(
  parents: [Slot],
  ages: [Int],
  unlisted: [Slot],
  uncounted: [Int],
  ready: [Slot],
  slot: Int,
) {
  require is_aged(parents, ages),
    is_sorting(parents, unlisted, uncounted, ready, ready.size),
    0 < slot < parents.size
  decreases ages[slot]
  claim ready.any(each => each == slot)

  if unlisted.find_where(other => other == slot) is some(child) {
    slot_is_ready(parents, ages, unlisted, uncounted, ready, child)
  } else {
    prove uncounted[slot] == 0
  }
}

proof fn all_are_listed(
  parents: [Slot],
  ages: [Int],
  unlisted: [Slot],
  uncounted: [Int],
  ready: [Slot],
) {
  require is_aged(parents, ages), is_sorting(parents, unlisted, uncounted, ready, ready.size)
  claim is_bottom_up(ready, parents)

  prove every slot in 1..parents.size { ready.any(each => each == slot) } by {
    slot_is_ready(parents, ages, unlisted, uncounted, ready, slot)
  }
}

// Descent among slots, in a list of their parents. Slot 0 is nobody.

import ../rules { Generations }

pub spec fn up(parents: [u32], slot: Int) -> Int { parents.get(slot) else 0 }

spec fn climbs_to(parents: [u32], slot: Int, top: Int, count: Int) -> Bool {
  decreases max(count, 0)

  if count <= 0 { return slot == top }
  up(parents, slot) != 0 and climbs_to(parents, up(parents, slot), top, count - 1)
}

// A slot counts as under itself.
pub spec fn is_under(parents: [u32], slot: Int, top: Int) -> Bool {
  opaque
  any steps: Generations { climbs_to(parents, slot, top, steps.count) }
}

// Each parent is older than its child, so there are no cycles.
pub spec fn is_aged(parents: [u32], ages: [Int]) -> Bool {
  parents.first() == 0
    and ages.size == parents.size
    and (every age in ages { 0 <= age <= Int.max_value() })
    and every slot, parent in parents {
      parent == 0 or parent < ages.size and ages[slot] < ages[parent]
    }
}

// It gets smaller on the way up.
pub spec fn height_left(ages: [Int], slot: Int) -> Int {
  max(0, Int.max_value() - (ages.get(slot) else 0))
}

pub proof fn under_goes_by_parent(parents: [u32], slot: Int, top: Int) {
  spec parent = up(parents, slot)

  claim is_under(parents, slot, top)
    == (slot == top or parent != 0 and is_under(parents, parent, top))

  prove every steps: Generations {
    if parent != 0 and climbs_to(parents, parent, top, steps.count) { is_under(parents, slot, top) }
  } by {
    prove climbs_to(parents, slot, top, Generations { count: max(steps.count, 0) + 1 }.count)
  }
}

pub proof fn higher_is_older(parents: [u32], ages: [Int], slot: Int, top: Int) {
  require is_aged(parents, ages)
  decreases height_left(ages, slot)
  claim if is_under(parents, slot, top) and slot != top {
    0 < slot < ages.size and 0 < top < ages.size and ages[slot] < ages[top]
  }

  if up(parents, slot) != 0 { higher_is_older(parents, ages, up(parents, slot), top) }
}

// Giving a child another parent takes what's under it from the old one's line to the new one's.
pub proof fn moving_changes_descent(
  before: [u32],
  after: [u32],
  ages: [Int],
  child: Int,
  slot: Int,
  top: Int,
) {
  require is_aged(before, ages), is_aged(after, ages), 0 < child < before.size, top != 0
  require every each, parent in after { each == child or parent == before[each] }
  decreases height_left(ages, slot)
  claim Int(is_under(after, slot, top))
    == Int(is_under(before, slot, top))
      + if is_under(before, slot, child) {
        Int(is_under(before, after[child], top)) - Int(is_under(before, before[child], top))
      } else {
        0
      }

  under_goes_by_parent(before, slot, top)
  if up(after, slot) != 0 {
    moving_changes_descent(before, after, ages, child, up(after, slot), top)
  }

  higher_is_older(before, ages, after[child], child)
}

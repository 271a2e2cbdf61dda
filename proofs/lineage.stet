// Descent among slots, in a list of their parents. Slot 0 is nobody.

import ../rules { Generations }

pub spec fn up(parents: [u32], slot: Int) -> Int { parents.get(slot) else 0 }

spec fn climbs_to(parents: [u32], slot: Int, top: Int, count: Int) -> Bool {
  decreases max(count, 0)

  if count <= 0 { return slot == top }
  up(parents, slot) != 0 and climbs_to(parents, up(parents, slot), top, count - 1)
}

// A slot counts as under itself.
pub spec fn is_under(parents: [u32], slot: Int, top: Int) -> Bool {
  opaque
  any steps: Generations { climbs_to(parents, slot, top, steps.count) }
}

// Each parent is older than its child, so there are no cycles.
pub spec fn is_aged(parents: [u32], ages: [Int]) -> Bool {
  parents.first() == 0
    and ages.size == parents.size
    and (every age in ages { 0 <= age <= Int.max_value() })
    and every slot, parent in parents {
      parent == 0 or parent < ages.size and ages[slot] < ages[parent]
    }
}

// It gets smaller on the way up.
pub spec fn height_left(ages: [Int], slot: Int) -> Int {
  max(0, Int.max_value() - (ages.get(slot) else 0))
}

pub proof fn under_goes_by_parent(parents: [u32], slot: Int, top: Int) {
  spec parent = up(parents, slot)

  claim is_under(parents, slot, top)
    == (slot == top or parent != 0 and is_under(parents, parent, top))

  prove every steps: Generations {
    if parent != 0 and climbs_to(parents, parent, top, steps.count) { is_under(parents, slot, top) }
  } by {
    prove climbs_to(parents, slot, top, Generations { count: max(steps.count, 0) + 1 }.count)
  }
}

pub proof fn higher_is_older(parents: [u32], ages: [Int], slot: Int, top: Int) {
  require is_aged(parents, ages)
  decreases height_left(ages, slot)
  claim if is_under(parents, slot, top) and slot != top {
    0 < slot < ages.size and 0 < top < ages.size and ages[slot] < ages[top]
  }

  if up(parents, slot) != 0 { higher_is_older(parents, ages, up(parents, slot), top) }
}

// Giving a child another parent takes what's under it from the old one's line to the new one's.
pub proof fn moving_changes_descent(
  before: [u32],
  after: [u32],
  ages: [Int],
  child: Int,
  slot: Int,
  top: Int,
) {
  require is_aged(before, ages), is_aged(after, ages), 0 < child < before.size, top != 0
  require every each, parent in after { each == child or parent == before[each] }
  decreases height_left(ages, slot)
  claim Int(is_under(after, slot, top))
    == Int(is_under(before, slot, top))
      + if is_under(before, slot, child) {
        Int(is_under(before, after[child], top)) - Int(is_under(before, before[child], top))
      } else {
        0
      }

  under_goes_by_parent(before, slot, top)
  if up(after, slot) != 0 {
    moving_changes_descent(before, after, ages, child, up(after, slot), top)
  }

  higher_is_older(before, ages, after[child], child)
}

// The slots that are over both `a` and `b` are just those over both `one` and `other`.
pub spec fn share_the_same(parents: [u32], a: Int, b: Int, one: Int, other: Int) -> Bool {
  every top: u32 {
    top == 0
      or (is_under(parents, a, top) and is_under(parents, b, top))
        == (is_under(parents, one, top) and is_under(parents, other, top))
  }
}

// Of two different slots, one that's no older can climb without passing an ancestor of both.
pub proof fn younger_can_climb(parents: [u32], ages: [Int], younger: Int, other: Int) {
  require is_aged(parents, ages), 0 < younger < ages.size, 0 < other < ages.size
  require younger != other, ages[younger] <= ages[other]
  claim share_the_same(parents, younger, other, up(parents, younger), other)

  higher_is_older(parents, ages, other, younger)
  prove every top: u32 {
    top == 0
      or top == younger
      or is_under(parents, younger, top) == is_under(parents, up(parents, younger), top)
  } by {
    under_goes_by_parent(parents, younger, top)
  }
}

// A slot's line goes on up from any ancestor, and all its other ancestors are under that one.
pub proof fn line_goes_through(parents: [u32], ages: [Int], slot: Int, middle: Int, top: Int) {
  require is_aged(parents, ages), is_under(parents, slot, middle)
  decreases height_left(ages, slot)
  claim if is_under(parents, middle, top) { is_under(parents, slot, top) }
  claim if is_under(parents, slot, top) {
    is_under(parents, middle, top) or is_under(parents, top, middle)
  }

  under_goes_by_parent(parents, slot, middle)
  if slot != middle {
    line_goes_through(parents, ages, up(parents, slot), middle, top)
  }
}

pub proof fn line_meets_its_ancestor(parents: [u32], ages: [Int], slot: Int, higher: Int) {
  require is_aged(parents, ages), higher == 0 or is_under(parents, slot, higher)
  claim share_the_same(parents, slot, higher, higher, higher)

  prove every top: u32 {
    if top != 0 and is_under(parents, higher, top) { is_under(parents, slot, top) }
  } by {
    if higher != 0 { line_goes_through(parents, ages, slot, higher, top) }
  }
}

// Lines that go through two siblings meet at their parent, and through two roots don't meet.
pub proof fn lines_meet_over_siblings(
  parents: [u32],
  ages: [Int],
  a: Int,
  b: Int,
  one: Int,
  other: Int,
) {
  spec parent = up(parents, one)

  require is_aged(parents, ages), is_under(parents, a, one), is_under(parents, b, other)
  require one != other, one != 0, other != 0, up(parents, other) == parent

  claim share_the_same(parents, a, b, parent, parent)

  higher_is_older(parents, ages, parent, one)
  under_goes_by_parent(parents, one, other)
  line_goes_through(parents, ages, b, other, one)
  prove every top: u32 {
    top == 0
      or (is_under(parents, a, top) and is_under(parents, b, top)) == is_under(parents, parent, top)
  } by {
    line_goes_through(parents, ages, a, one, top)
    line_goes_through(parents, ages, b, other, top)
    if is_under(parents, b, top) { line_goes_through(parents, ages, b, top, one) }
  }
}

// Its first `size` slots are `start` and its ancestors in turn, and `next` is the one after those.
pub spec fn is_line(parents: [u32], line: [u32], size: Int, start: Int, next: Int) -> Bool {
  0 <= size <= line.size
    and (if size == 0 {
      next == start
    } else {
      line[0] == start and next == up(parents, line[size - 1])
    })
    and (next == 0 or is_under(parents, start, next))
    and (every i in 0..size { line[i] != 0 and is_under(parents, start, line[i]) })
    and every i in 1..size { line[i] == up(parents, line[i - 1]) }
}

pub proof fn line_goes_on(parents: [u32], ages: [Int], start: Int, slot: Int) {
  require is_aged(parents, ages), slot == 0 or is_under(parents, start, slot)
  claim up(parents, slot) == 0 or is_under(parents, start, up(parents, slot))

  under_goes_by_parent(parents, slot, up(parents, slot))
  if slot != 0 {
    line_goes_through(parents, ages, start, slot, up(parents, slot))
  }
}

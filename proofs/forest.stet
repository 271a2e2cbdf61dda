part of forest

// The lists of children.

spec data Turns { of_slots: List<Int>, next: Int }

spec fn Turns.is_before(self, one: Int, other: Int) -> Bool {
  (@of_slots.get(one) else 0) > (@of_slots.get(other) else 0)
}

// Each parent's list has just its children, by their turns.
spec fn are_listed(kin: [Kin], turns: Turns) -> Bool {
  opaque
  turns.of_slots.size == kin.size
    and (kin.size == 0 or kin[0].parent == nobody and kin[0].first_child == nobody)
    and (every j, turn in turns.of_slots {
      turn < turns.next and every i in 0..j { turns.of_slots[i] != turn }
    })
    and (every slot, each in kin {
      each.first_child == nobody
        or kin.get(each.first_child) is some(first)
          and first.parent == slot
          and first.previous_sibling == nobody
    })
    and (every slot, each in kin { each.parent == nobody or is_linked(kin, turns, slot) })
    and every slot, each in kin {
      every other, sibling in kin {
        if each.parent != nobody
            and sibling.parent == each.parent
            and turns.is_before(slot, other) {
          each.next_sibling != nobody
            and sibling.previous_sibling != nobody
            and not turns.is_before(other, each.next_sibling)
        }
      }
    }
}

spec fn is_linked(kin: [Kin], turns: Turns, slot: Int) -> Bool {
  each = kin.get(slot) else return false
  slot <= u32.max_value()
    and each.parent < kin.size
    and (if each.previous_sibling == nobody {
      kin[each.parent].first_child == slot
    } else {
      kin.get(each.previous_sibling) is some(previous)
        and previous.parent == each.parent
        and previous.next_sibling == slot
    })
    and kin[each.parent].first_child != nobody
    and (each.next_sibling == nobody
      or kin.get(each.next_sibling) is some(next)
        and next.parent == each.parent
        and next.previous_sibling == slot
        and turns.is_before(slot, each.next_sibling))
}

// A walk down from a slot.

internal spec data Walk {
  // These show that there are no cycles, and say which slots it doesn't enter.
  ages: List<Int>,
  blocked: List<Bool>,
  visited: List<Slot> = [],
}

internal spec fn Walk.is_open(self, slot: Int) -> Bool { not (@blocked.get(slot) else false) }

internal spec fn Walk.and_then(self, slot: Slot) -> Walk {
  Walk { ..self, visited: @visited + [slot] }
}

spec fn Walk.has(self, slot: Int) -> Bool { @visited.any(each => each == slot) }

// It has come down to each slot through open ones, and has finished with that slot's earlier
// siblings.
spec fn Forest.has_come(self, walk: Walk, top: Slot, at: Slot) -> Bool {
  is_aged(@parents, walk.ages)
    and walk.has(top)
    and walk.has(at)
    and (every slot in walk.visited {
      slot < @parents.size
        and is_under(@parents, slot, top)
        and (slot == top
          or @parents[slot] != nobody and walk.has(@parents[slot]) and walk.is_open(@parents[slot]))
    })
    and every slot in walk.visited {
      every other, parent in @parents {
        if slot != top and parent == @parents[slot] and @turns.is_before(other, slot) {
          walk.has(other) and not is_under(@parents, at, other)
        }
      }
    }
}

spec fn Forest.is_missed(self, walk: Walk, slot: Int) -> Bool {
  parent = up(@parents, slot)
  parent != nobody and walk.has(parent) and walk.is_open(parent) and not walk.has(slot)
}

// It has just come to `at`.
internal spec fn Forest.is_walk(self, walk: Walk, top: Slot, at: Slot) -> Bool {
  opaque
  @has_come(walk, top, at)
    and (every slot in walk.visited { at == nobody or @parents[slot] != at })
    and every slot, parent in @parents {
      if @is_missed(walk, slot) { is_under(@parents, at, parent) }
    }
}

// It has seen all that it will below `at`.
spec fn Forest.is_done_with(self, walk: Walk, top: Slot, at: Slot) -> Bool {
  opaque
  @has_come(walk, top, at) and every slot, parent in @parents {
    if @is_missed(walk, slot) { parent != at and is_under(@parents, at, parent) }
  }
}

internal spec fn Forest.is_finished(self, walk: Walk, top: Slot) -> Bool {
  opaque
  @has_come(walk, top, top) and every slot in 0..@parents.size { not @is_missed(walk, slot) }
}

// What's above a slot is itself, and what's above its parent.
proof fn line_of(parents: [Slot], ages: [Int], slot: Int) {
  spec parent = up(parents, slot)

  require is_aged(parents, ages)

  claim every top in 0..parents.size {
    is_under(parents, slot, top)
      == (slot == top or parent != nobody and is_under(parents, parent, top))
  } by {
    under_goes_by_parent(parents, slot, top)
  }

  claim every top in 0..parents.size {
    if is_under(parents, slot, top) and slot != top {
      0 < slot < ages.size and ages[slot] < ages[top] and top != nobody
    }
  } by {
    higher_is_older(parents, ages, slot, top)
  }
}

internal proof fn walk_starts(forest: Forest, walk: Walk, top: Slot) {
  require is_aged(forest.parents, walk.ages), walk.visited == [top], top < forest.parents.size
  claim forest.is_walk(walk, top, top)
}

internal proof fn walk_stays_open(forest: Forest, walk: Walk, top: Slot, at: Slot) {
  require forest.is_walk(walk, top, at)
  claim every slot in walk.visited {
    slot < forest.parents.size and is_under(forest.parents, slot, top)
  }
}

proof fn walk_goes_down(forest: Forest, walk: Walk, top: Slot, at: Slot) {
  require forest.is_walk(walk, top, at)
  claim at < forest.kin.size
    and if walk.is_open(at) and forest.kin[at].first_child != nobody {
      not walk.visited.has(forest.kin[at].first_child)
        and forest.is_walk(
          walk.and_then(forest.kin[at].first_child),
          top,
          forest.kin[at].first_child,
        )
    } else {
      forest.is_done_with(walk, top, at)
    }

  first = forest.kin[at].first_child
  if walk.is_open(at) and first != nobody {
    prove at != nobody, forest.parents[first] == at, not walk.has(first)

    line_of(forest.parents, walk.ages, first)
  }
}

proof fn walk_goes_on(forest: Forest, walk: Walk, top: Slot, at: Slot) {
  require forest.is_done_with(walk, top, at)
  claim at < forest.kin.size
    and if at == top {
      forest.is_finished(walk, top)
    } else if forest.kin[at].next_sibling == nobody {
      forest.is_done_with(walk, top, forest.kin[at].parent)
    } else {
      not walk.visited.has(forest.kin[at].next_sibling)
        and forest.is_walk(
          walk.and_then(forest.kin[at].next_sibling),
          top,
          forest.kin[at].next_sibling,
        )
    }

  unfold forest.is_done_with(walk, top, at)
  (parent, next) = (forest.kin[at].parent, forest.kin[at].next_sibling)
  line_of(forest.parents, walk.ages, at)
  if at == top {
    prove every slot in 0..forest.parents.size { not forest.is_missed(walk, slot) } by {
      higher_is_older(forest.parents, walk.ages, up(forest.parents, slot), top)
    }

    return
  }

  siblings_are_in_turn(forest, at)
  if next != nobody {
    line_of(forest.parents, walk.ages, next)
    line_of(forest.parents, walk.ages, parent)
    prove forest.has_come(walk.and_then(next), top, next)
  }
}

proof fn siblings_are_in_turn(forest: Forest, at: Slot) {
  spec next = forest.kin[at].next_sibling

  require at < forest.kin.size, forest.parents[at] != nobody

  claim next == nobody
    or forest.parents.get(next) == forest.parents[at] and forest.turns.is_before(at, next)
  claim every other, parent in forest.parents {
    if parent == forest.parents[at] and other != at {
      if next == nobody or forest.turns.is_before(other, next) { forest.turns.is_before(other, at) }
    }
  }
}

// No slot from this one up to `top` is blocked.
internal spec fn Walk.is_clear(self, parents: [Slot], slot: Int, top: Slot) -> Bool {
  is_under(parents, slot, top) and every each in 0..parents.size {
    if is_under(parents, slot, each) and is_under(parents, each, top) { @is_open(each) }
  }
}

// A finished walk has entered just the slots that have a clear way up to `top`.
internal proof fn walk_reaches_all(forest: Forest, walk: Walk, top: Slot, slot: Slot) {
  require forest.is_finished(walk, top), is_aged(forest.parents, walk.ages)
  decreases height_left(walk.ages, slot)
  claim (walk.visited.has(slot) and walk.is_open(slot)) == walk.is_clear(forest.parents, slot, top)

  line_of(forest.parents, walk.ages, slot)
  parent = up(forest.parents, slot)
  if slot == top {
    prove every each in 0..forest.parents.size {
      if is_under(forest.parents, top, each) and is_under(forest.parents, each, top) { each == top }
    } by {
      higher_is_older(forest.parents, walk.ages, each, top)
    }
  } else if parent != nobody {
    walk_reaches_all(forest, walk, top, Slot(parent))
  }
}

part of clades

// The sets and the counts are those of the census's forest.

// How many of the first `count` animals are at or below a slot.
spec fn animals_under(parents: [Slot], count: Int, top: Int) -> Int {
  decreases max(count, 0)
  claim result >= 0
  claim if result == 0 {
    every slot in 1..count + 1 { not is_under(parents, slot, top) }
  }

  if count <= 0 {
    0
  } else {
    animals_under(parents, count - 1, top) + Int(is_under(parents, count, top))
  }
}

spec fn Clades.is_right(self, animal_count: Int) -> Bool {
  opaque
  parents = @census.parents()
  0 <= animal_count <= @width * block_bits
    and (every slot in 1..parents.size {
      @census.branches[slot].count == animals_under(parents, animal_count, slot)
    })
    and every slot in 1..parents.size {
      every bit: Size {
        has_animal(@blocks, @width, slot, bit)
          == (bit < animal_count and is_under(parents, bit + 1, slot))
      }
    }
}

internal spec fn Clades.parents(self) -> [Slot] { @census.parents() }

internal proof fn clades_have_parents(clades: Clades, ancestry: Ancestry, tree: Tree) {
  require clades.is_of(ancestry), is_view(ancestry, tree), clades.index == tree.index
  claim clades.parents() == tree.parents
}

proof fn scratch_is_ignored(before: Clades, after: Clades, animal_count: Int) {
  require before.is_right(animal_count),
    after.width == before.width,
    identical(after.census, before.census)
  require keeps_sets(before.blocks, after.blocks, before.width)
  claim after.is_right(animal_count)
}

// Flipping bits.

spec fn is_flipped(before: Block, bits: Block, after: Block) -> Bool {
  every bit in 0..block_bits {
    block_has(after, bit) == (block_has(before, bit) != block_has(bits, bit))
  }
}

spec fn is_set_flipped(
  before: [Block],
  after: [Block],
  width: Int,
  slot: Slot,
  child: Slot,
) -> Bool {
  every each: Size {
    every bit: Size {
      has_animal(after, width, each, bit)
        == (has_animal(before, width, each, bit)
          != (each == slot and has_animal(before, width, child, bit)))
    }
  }
}

proof fn bytes_are_flipped(before: Block, bits: Block, after: Block) {
  require every j in 0..2 {
    every k in 0..64 { after[j][k] == before[j][k] ^ bits[j][k] }
  }

  claim is_flipped(before, bits, after)
}

proof fn one_bit_is_set(block: Block, bit: Int, other: Int) {
  require 0 <= bit < block_bits, 0 <= other < block_bits
  require block[other / 512][other / 8 % 64]
    == if other / 8 == bit / 8 { u8(1) << (bit % 8) } else { 0 }
  claim block_has(block, other) == (other == bit)
}

// A forest with no links.

// Each of the first `count` animals is in its own set, and no set has any other.
spec fn are_own_bits(blocks: [Block], width: Int, slot_count: Int, count: Int) -> Bool {
  opaque
  every slot in 1..slot_count {
    every bit: Size {
      has_animal(blocks, width, slot, bit) == (bit < count and slot == bit + 1)
    }
  }
}

proof fn root_has_itself(parents: [Slot], count: Int, top: Int) {
  require top > 0, every parent in parents { parent == nobody }
  decreases max(count, 0)
  claim animals_under(parents, count, top) == Int(top <= count)

  if count > 0 { root_has_itself(parents, count - 1, top) }
}

proof fn roots_are_right(clades: Clades, animal_count: Int) {
  spec parents = clades.census.parents()

  require 0 <= animal_count <= clades.width * block_bits,
    are_own_bits(clades.blocks, clades.width, parents.size, animal_count)
  require every slot, branch in clades.census.branches {
    branch.parent == nobody and (slot == nobody or branch.count == Int(slot <= animal_count))
  }

  claim clades.is_right(animal_count)

  prove every slot in 1..parents.size {
    animals_under(parents, animal_count, slot) == Int(slot <= animal_count)
  } by {
    root_has_itself(parents, animal_count, slot)
  }
}

// Giving a child another parent.

spec fn is_moved(before: [Slot], after: [Slot], ages: [Int], child: Int) -> Bool {
  is_aged(before, ages)
    and is_aged(after, ages)
    and 0 < child < before.size
    and every each, parent in after { each == child or parent == before[each] }
}

// It's 1 for a slot that's only at or above `gaining`, and -1 for one that's only at or above
// `losing`.
spec fn gain(parents: [Slot], losing: Int, gaining: Int, slot: Int) -> Int {
  Int(is_under(parents, gaining, slot)) - Int(is_under(parents, losing, slot))
}

spec fn scaled(sign: Int, count: Int) -> Int {
  if sign > 0 { count } else if sign < 0 { -count } else { 0 }
}

proof fn moving_changes_counts(
  before: [Slot],
  after: [Slot],
  ages: [Int],
  child: Int,
  count: Int,
  top: Int,
) {
  require is_moved(before, after, ages, child), top != 0
  decreases max(count, 0)
  claim animals_under(after, count, top)
    == animals_under(before, count, top)
      + scaled(gain(before, before[child], after[child], top), animals_under(before, count, child))

  if count > 0 {
    moving_changes_descent(before, after, ages, child, count, top)
    moving_changes_counts(before, after, ages, child, count - 1, top)
  }
}

// The sets are right again once the child's animals have been flipped in each slot that gains or
// loses them.
proof fn move_is_right(before: Clades, after: Clades, animal_count: Int, ages: [Int], child: Slot) {
  spec (was, now) = (before.census.parents(), after.census.parents())

  require before.is_right(animal_count),
    is_moved(was, now, ages, child),
    after.width == before.width
  require every slot in 1..was.size {
    after.census.branches[slot].count
      == before.census.branches[slot].count
        + scaled(gain(was, was[child], now[child], slot), before.census.branches[child].count)
  }

  require every slot in 1..was.size {
    every bit: Size {
      has_animal(after.blocks, after.width, slot, bit)
        == (has_animal(before.blocks, before.width, slot, bit)
          != (gain(was, was[child], now[child], slot) != 0
            and has_animal(before.blocks, before.width, child, bit)))
    }
  }

  claim after.is_right(animal_count)

  prove every slot in 1..now.size {
    after.census.branches[slot].count == animals_under(now, animal_count, slot)
  } by {
    moving_changes_counts(was, now, ages, child, animal_count, slot)
  }

  prove every slot in 1..now.size {
    every bit: Size {
      has_animal(after.blocks, after.width, slot, bit)
        == (bit < animal_count and is_under(now, bit + 1, slot))
    }
  } by {
    moving_changes_descent(was, now, ages, child, bit + 1, slot)
  }
}

proof fn adoption_is_right(
  before: Clades,
  after: Clades,
  animal_count: Int,
  ages: [Int],
  child: Slot,
  parent: Slot,
) {
  spec (was, now) = (before.census.parents(), after.census.parents())

  require before.is_right(animal_count),
    is_moved(was, now, ages, child),
    after.width == before.width
  require was[child] == nobody, now[child] == parent, parent != nobody, was[parent] == nobody
  require is_set_flipped(before.blocks, after.blocks, before.width, parent, child)
  require every slot, branch in after.census.branches {
    branch.count
      == before.census.branches[slot].count
        + if slot == parent { before.census.branches[child].count } else { 0 }
  }

  claim after.is_right(animal_count)

  prove every slot in 1..was.size { gain(was, nobody, parent, slot) == Int(slot == parent) } by {
    under_goes_by_parent(was, parent, slot)
  }

  move_is_right(before, after, animal_count, ages, child)
}

// Each slot has its parent from the tree that the sets were on, or from a neighbor.
spec fn Clades.is_between(self, ancestry: Ancestry, neighbor: Int) -> Bool {
  @is_right(ancestry.animals.size) and is_mixture(ancestry, @index, neighbor, @census.parents())
}

spec fn is_mixture(ancestry: Ancestry, one: Int, other: Int, parents: [Slot]) -> Bool {
  (one - other).abs() == 1
    and 0 <= min(one, other)
    and max(one, other) < ancestry.tree_count()
    and parents.size == ancestry.table.tenancy.slot_count
    and every slot, parent in parents {
      parent == ancestry.table.parent_at(one, slot)
        or parent == ancestry.table.parent_at(other, slot)
    }
}

proof fn mixtures_are_aged(ancestry: Ancestry, one: Int, other: Int, parents: [Slot]) {
  require is_mixture(ancestry, one, other, parents)
  claim is_aged(parents, ages_in(ancestry, max(one, other)))

  neighbors_are_aged(ancestry, one, other)
}

spec fn are_due(moves: [Move], table: LinkTable, neighbor: Int) -> Bool {
  every move in moves {
    move.child != nobody and move.parent == table.parent_at(neighbor, move.child)
  }
}

// If a slot has a parent in the neighbor, it has been given that one or is waiting for it.
spec fn Clades.has_arrived(
  self,
  table: LinkTable,
  neighbor: Int,
  slot: Int,
  moves: [Move],
) -> Bool {
  table.parent_at(neighbor, slot) == nobody
    or up(@census.parents(), slot) == table.parent_at(neighbor, slot)
    or moves.any(move => move.child == slot)
}

// A child that has no animals can be given another parent with no other change.
proof fn empty_move_is_right(
  before: Clades,
  after: Clades,
  ancestry: Ancestry,
  neighbor: Int,
  child: Slot,
) {
  spec (was, now) = (before.census.parents(), after.census.parents())
  spec animal_count = ancestry.animals.size

  require before.is_between(ancestry, neighbor), is_mixture(ancestry, before.index, neighbor, now)
  require after.blocks == before.blocks,
    after.width == before.width,
    keeps_counts(before.census, after.census)
  require now == was
    or 0 < child < was.size
      and before.census.branches[child].count == 0
      and now == was.with_item_at(child, now[child])

  claim after.is_right(animal_count)

  if now != was {
    mixtures_are_aged(ancestry, before.index, neighbor, was)
    move_is_right(
      before,
      after,
      animal_count,
      ages_in(ancestry, max(before.index, neighbor)),
      child,
    )
  }
}

// The climb from both parents.

spec fn keeps_moves(before: Census, after: Census) -> Bool {
  after.moves() == before.moves() and after.pending() == before.pending()
}

spec fn is_above(ages: [Int], slot: Slot, child: Slot) -> Bool {
  slot == nobody or slot < ages.size and child < ages.size and ages[child] < ages[slot]
}

// What a slot has gained so far: all that it will, less what the rest of the climb will bring.
spec fn gained(parents: [Slot], move: Move, climb: Climb, slot: Int) -> Int {
  gain(parents, up(parents, move.child), move.parent, slot)
    - gain(parents, climb.on_old, climb.on_new, slot)
}

spec fn is_climbing(
  before: Clades,
  census: Census,
  blocks: [Block],
  ages: [Int],
  move: Move,
  climb: Climb,
) -> Bool {
  opaque
  (was, width) = (before.census.parents(), before.width)
  is_moved(was, census.parents(), ages, move.child)
    and census.parents()[move.child] == move.parent
    and climb.moved == before.census.branches[move.child].count
    and is_above(ages, climb.on_old, move.child)
    and is_above(ages, climb.on_new, move.child)
    and (every slot in 1..was.size {
      Int(is_under(was, climb.on_old, slot)) <= Int(is_under(was, was[move.child], slot))
        and Int(is_under(was, climb.on_new, slot)) <= Int(is_under(was, move.parent, slot))
        and census.branches[slot].count
          == before.census.branches[slot].count
            + scaled(gained(was, move, climb, slot), climb.moved)
    })
    and (every bit: Size {
      has_animal(blocks, width, move.child, bit)
        == has_animal(before.blocks, width, move.child, bit)
    })
    and every slot in 1..was.size {
      every bit: Size {
        has_animal(blocks, width, slot, bit)
          == (has_animal(before.blocks, width, slot, bit)
            != (gained(was, move, climb, slot) != 0
              and has_animal(before.blocks, width, move.child, bit)))
      }
    }
}

proof fn first_block_is_flipped(
  before: Clades,
  census: Census,
  sets: [Block],
  blocks: [Block],
  ages: [Int],
  move: Move,
  climb: Climb,
  slot: Slot,
  first: Block,
) {
  require is_climbing(before, census, sets, ages, move, climb), before.width == 1
  require every bit in 0..block_bits {
    block_has(first, bit) == block_has(block_of(before.blocks, 1, move.child, 0), bit)
  }

  require blocks.size == sets.size, slot < sets.size, is_flipped(sets[slot], first, blocks[slot])
  require every i, block in blocks { i == slot or block == sets[i] }
  claim is_set_flipped(sets, blocks, 1, slot, move.child)
}

proof fn climb_goes_on(
  before: Clades,
  census: Census,
  sets: [Block],
  last: Climb,
  next_census: Census,
  blocks: [Block],
  climb: Climb,
  ages: [Int],
  move: Move,
  passed: Slot,
  is_old: Bool,
) {
  require is_climbing(before, census, sets, ages, move, last),
    is_step_up(census, last, next_census, climb, passed, is_old)
  require is_set_flipped(sets, blocks, before.width, passed, move.child)
  claim is_climbing(before, next_census, blocks, ages, move, climb)

  was = before.census.parents()
  prove passed != move.child, census.branches[passed].parent == was[passed]
  prove every slot in 1..was.size {
    Int(is_under(was, passed, slot)) == Int(slot == passed) + Int(is_under(was, was[passed], slot))
  } by {
    under_goes_by_parent(was, passed, slot)
    higher_is_older(was, ages, was[passed], slot)
  }

  prove every slot in 1..was.size {
    gained(was, move, climb, slot)
        == gained(was, move, last, slot) + if slot != passed { 0 } else if is_old { -1 } else { 1 }
      and -1 <= gained(was, move, climb, slot) <= 1
      and -1 <= gained(was, move, last, slot) <= 1
  }
}

proof fn climb_ends(
  before: Clades,
  after: Clades,
  animal_count: Int,
  ages: [Int],
  move: Move,
  climb: Climb,
) {
  require before.is_right(animal_count), after.width == before.width, climb.on_old == climb.on_new
  require is_climbing(before, after.census, after.blocks, ages, move, climb)
  claim after.is_right(animal_count)
  claim move.child < before.census.branches.size
    and after.census.parents() == before.census.parents().with_item_at(move.child, move.parent)

  move_is_right(before, after, animal_count, ages, move.child)
}

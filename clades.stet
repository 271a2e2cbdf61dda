// The animals at or below each slot of one tree, as a set of bits. It suits small trees, whose
// animals have the slots from 1 all along the chromosome.

part proofs/clade_lists, proofs/clades

import masks
import ./ancestry { Ancestry }
import ./census { Census, Climb, Move, bottom_up, is_step_up, keeps_counts }
import ./link_table { LinkTable, Node, Side, tree_is_right }
import ./proofs/descent { ages_in, is_view, neighbors_are_aged, slots_are_aged }
import ./proofs/lineage {
  higher_is_older, is_aged, is_under, moving_changes_descent, under_goes_by_parent, up,
}
import ./rules { are_rising }
import ./tenancy { Slot, nobody }
import ./tree { Tree }

// It has a bit for each of 1,024 animals, in two vectors.
type Block = [[u8; 64]; 2]

const block_bits = 1024
const empty_block: Block = [[0; 64]; 2]

internal type Clades {
  // The tree that it describes, which may lag behind a cursor's.
  internal readonly index: Size,
  census: Census,

  // Each slot has `width` blocks. Nobody's are free for working out an answer.
  blocks: List<Block>,
  width: Int where 1 <= it < 1 << 24,

  // How many sets have been changed since `step_toward` began.
  flip_count: Int = 0,
}

// Work is counted in what a descent takes for each slot, with the making of its forest. As
// measured, a new block costs about 5. A link that changes costs 1, and a set 1 more than it has
// blocks.
internal inline fn work_to_make(ancestry: Ancestry) -> Int {
  5 * width_for(ancestry.animals.size) * ancestry.table.tenancy.slot_count
}

inline fn width_for(animal_count: Size) -> Int { max(1, animal_count.ceil_div(block_bits)) }

// Each slot has just the animals that are at or below it in one of these trees.
internal spec fn Clades.is_of(self, ancestry: Ancestry) -> Bool {
  @is_right(ancestry.animals.size)
    and @index < ancestry.tree_count()
    and @census.branches.size == ancestry.table.tenancy.slot_count
    and ancestry.table.has_parents(@census.parents(), @index)
    and @census.pending() == []
}

internal simd fn Clades.new(ancestry: Ancestry, tree: Tree) -> Clades {
  proved require is_view(ancestry, tree), ancestry.animals.size < tree.parents.size
  claim result.is_of(ancestry), result.index == tree.index

  parents = tree.parents
  var clades = Clades.of_roots(parents.size, ancestry.animals.size, tree.index)
  spec ages = ages_in(ancestry, tree.index)
  proof slots_are_aged(ancestry, tree)
  order = bottom_up(parents, proof_only(ages))
  for at, child in order {
    invariant clades.is_right(ancestry.animals.size),
      clades.index == tree.index,
      clades.census.pending() == []
    invariant clades.census.branches.size == parents.size
    invariant every slot, parent in clades.census.parents() {
      parent == if order[..at].any(done => done == slot) { parents[slot] } else { nobody }
    }

    parent = parents[child]
    if parent == nobody { continue }
    spec before = clades
    clades.census.adopt(child, parent)
    flip_set(edit clades.blocks, clades.width, parent, child)
    proof adoption_is_right(before, clades, ancestry.animals.size, ages, child, parent)
  }

  clades
}

// Returns the sets of a forest that has no links.
inline fn Clades.of_roots(slot_count: Size, animal_count: Size, index: Size) -> Clades {
  proved require animal_count < slot_count
  claim result.is_right(animal_count), result.index == index, result.census.pending() == []
  claim result.census.branches.size == slot_count,
    every parent in result.census.parents() { parent == nobody }

  width = width_for(animal_count)
  var blocks = List.filled(slot_count * width, empty_block)
  for bit in 0..animal_count {
    blocks[(bit + 1) * width + bit / block_bits] = block_with(bit % block_bits)
  }

  clades = Clades { index, census: Census(slot_count, animal_count), blocks, width }
  proof roots_are_right(clades, animal_count)
  clades
}

inline fn block_with(bit: Size) -> Block {
  require bit < block_bits
  claim every other in 0..block_bits { block_has(result, other) == (other == bit) } by {
    one_bit_is_set(result, bit, other)
  }

  var block = empty_block
  block[bit / 512][bit / 8 % 64] = u8(1) << (bit % 8)
  block
}

// Adds animals to a set, or takes them away if it has them.
inline fn flip(edit target: Block, bits: Block) {
  claim is_flipped(old target, bits, target) by { bytes_are_flipped(old target, bits, target) }

  for j in 0..2 {
    for k in 0..64 { target[j][k] ^= bits[j][k] }
  }
}

// Returns a copy that stays in registers.
inline fn loaded(block: Block) -> Block {
  claim every bit in 0..block_bits { block_has(result, bit) == block_has(block, bit) }

  var bits = empty_block
  flip(edit bits, block)
  bits
}

// Flips the animals of `child` in the set of another slot.
inline fn flip_set(edit blocks: [Block], width: Size, slot: Slot, child: Slot) {
  proved require width >= 1, slot != child
  claim is_set_flipped(old blocks, blocks, width, slot, child)

  for at in 0..width {
    invariant every i in 0..blocks.size {
      if slot * width <= i < slot * width + at {
        is_flipped((old blocks)[i], block_of(old blocks, width, child, i - slot * width), blocks[i])
      } else {
        blocks[i] == (old blocks)[i]
      }
    }

    invariant at == 0 or slot * width + at <= blocks.size

    flip(edit blocks[slot * width + at], loaded(blocks[child * width + at]))
  }
}

// Stops at the target, or at the first tree by which the sets have taken this much work. It returns
// the work that they took.
internal simd fn Clades.step_toward(edit self, ancestry: Ancestry, target: Size, most: Int) -> Int {
  proved require @is_of(ancestry)
  claim @is_of(ancestry)

  @flip_count = 0
  while @index < target and @flip_work() < most { @step(ancestry, @index + 1, :right, :left) }
  while @index > target and @flip_work() < most { @step(ancestry, @index - 1, :left, :right) }
  @flip_work()
}

inline fn Clades.flip_work(self) -> Int { @flip_count * (@width + 1) }

// Goes to the neighbor that's `ahead`. The links that come are placed before any go.
inline fn Clades.step(edit self, ancestry: Ancestry, neighbor: Size, ahead: Side, behind: Side) {
  proved require @is_of(ancestry), neighbor == ahead.of(@index), @index == behind.of(neighbor)
  claim @is_of(ancestry), @index == neighbor

  @arrive(ancestry, neighbor, behind)
  @move_waiting(ancestry, proof_only(neighbor))
  @depart(ancestry, ahead)
  @index = neighbor
}

inline fn Clades.arrive(edit self, ancestry: Ancestry, neighbor: Size, side: Side) {
  spec from = old @index

  proved require @is_of(ancestry), @index == side.of(neighbor)
  claim @index == from, neighbor < ancestry.tree_count(), @is_between(ancestry, neighbor)
  claim are_due(@census.pending(), ancestry.table, neighbor)
  claim every slot in 0..@census.branches.size {
    @has_arrived(ancestry.table, neighbor, slot, @census.pending())
  }

  table = ancestry.table
  proof tree_is_right(table, from)
  proof tree_is_right(table, neighbor)
  (start, end) = table.end_range(neighbor, side)
  for at in start..end {
    invariant every done in start..at {
      @has_arrived(
        table,
        neighbor,
        table.child_slot(table.listed_end(done, side)),
        @census.pending(),
      )
    }

    (child, parent) = table.slots(table.end_link(at, side))
    spec before = self
    @census.arrive(child, parent)
    proof empty_move_is_right(before, self, ancestry, neighbor, child)
  }
}

inline fn Clades.move_waiting(edit self, ancestry: Ancestry, neighbor: ProofOnly<Int>) {
  spec moves = (old @census).pending()

  proved require @is_between(ancestry, neighbor), are_due(moves, ancestry.table, neighbor)
  proved require every slot in 0..@census.branches.size {
    @has_arrived(ancestry.table, neighbor, slot, moves)
  }

  claim @index == old @index, @is_between(ancestry, neighbor), @census.pending() == []
  claim every slot in 0..@census.branches.size { @has_arrived(ancestry.table, neighbor, slot, []) }

  count = @census.take_waiting()
  for at in 0..count {
    invariant every slot in 0..@census.branches.size {
      @has_arrived(ancestry.table, neighbor, slot, moves[at..])
    }

    move = @census.waiting_move(at)
    @move_toward(move, ancestry, neighbor)
  }
}

inline fn Clades.depart(edit self, ancestry: Ancestry, side: Side) {
  spec from = old @index
  spec neighbor = side.of(old @index)

  proved require @is_between(ancestry, neighbor), @census.pending() == []
  proved require every slot in 0..@census.branches.size {
    @has_arrived(ancestry.table, neighbor, slot, [])
  }

  claim @index == from, @is_between(ancestry, neighbor), @census.pending() == []
  claim ancestry.table.has_parents(@census.parents(), neighbor)

  table = ancestry.table
  toward: ProofOnly<Int> = proof_only(neighbor)
  proof tree_is_right(table, from)
  proof tree_is_right(table, neighbor)
  proof neighbors_are_aged(ancestry, from, neighbor)
  (start, end) = table.end_range(@index, side)
  for at in start..end {
    invariant @index == from, @is_between(ancestry, neighbor), @census.pending() == []
    invariant every slot in 0..@census.branches.size { @has_arrived(table, neighbor, slot, []) }
    invariant every done in start..at {
      slot = table.child_slot(table.listed_end(done, side))
      up(@census.parents(), slot) == table.parent_at(neighbor, slot)
    }

    (child, parent) = table.slots(table.end_link(at, side))
    prove parent == table.parent_at(from, child), parent != table.parent_at(neighbor, child)
    spec before = self
    is_left = @census.depart(child, parent)
    proof empty_move_is_right(before, self, ancestry, neighbor, child)
    if is_left {
      @move_toward(Move { child, parent: nobody }, ancestry, toward)
    }
  }
}

// Gives a child the parent that it has in a neighboring tree.
inline fn Clades.move_toward(edit self, move: Move, ancestry: Ancestry, neighbor: ProofOnly<Int>) {
  proved require @is_between(ancestry, neighbor), are_due([move], ancestry.table, neighbor)
  claim @index == old @index, @is_between(ancestry, neighbor)
  claim @census.moves() == (old @census).moves(), @census.pending() == (old @census).pending()
  claim @census.parents() == (old @census).parents().with_item_at(move.child, move.parent)

  spec (before, animal_count) = (self, ancestry.animals.size)
  spec ages = ages_in(ancestry, max(@index, neighbor))
  var climb = @census.start_move(move)
  proof mixtures_are_aged(ancestry, @index, neighbor, @census.parents())
  edit blocks = @blocks[..]
  width = @width
  first = loaded(blocks[move.child * width])
  var passed = 0
  if width == 1 {
    while climb.on_old != climb.on_new {
      // This is the general loop below, for sets of one block, and it keeps the same rule.
      invariant is_climbing(before, @census, blocks, ages, move, climb),
        keeps_moves(before.census, @census)

      spec (census, sets, last) = (@census, blocks, climb)
      (slot, _, _is_old) = @census.step_up(edit climb)
      flip(edit blocks[slot], first)
      passed += 1
      proof first_block_is_flipped(before, census, sets, blocks, ages, move, last, slot, first)
      proof climb_goes_on(
        before, census, sets, last, @census, blocks, climb, ages, move, slot, _is_old,
      )
    }
  } else {
    while climb.on_old != climb.on_new {
      invariant is_climbing(before, @census, blocks, ages, move, climb),
        keeps_moves(before.census, @census)

      spec (census, sets, last) = (@census, blocks, climb)
      (slot, _, _is_old) = @census.step_up(edit climb)
      flip_set(edit blocks, width, slot, move.child)
      passed += 1
      proof climb_goes_on(
        before, census, sets, last, @census, blocks, climb, ages, move, slot, _is_old,
      )
    }
  }

  @flip_count += passed
  proof climb_ends(before, self, animal_count, ages, move, climb)
}

// Returns the animals at or below `top`, apart from those at or below any of the excluded slots.
internal simd fn Clades.list(
  edit self,
  top: Slot,
  excluded: [Slot],
  ancestry: Ancestry,
) -> List<Node> {
  spec parents = (old @census).parents()

  proved require @is_of(ancestry), top < @census.branches.size, top != nobody
  proved require every slot in excluded { slot != nobody and slot < @census.branches.size }
  claim @is_of(ancestry),
    @index == old @index,
    are_rising(result),
    every node in result { ancestry.animals.has(node) }
  claim every bit, animal in ancestry.animals {
    result.has(animal)
      == (is_under(parents, bit + 1, top)
        and not any slot in excluded { is_under(parents, bit + 1, slot) })
  }

  animals = ancestry.animals
  spec (before, width) = (@blocks, @width)
  if excluded.is_empty() {
    proof chunk_is_set(@blocks, @width, top)
    return listed(@blocks.chunk(top, @width), @census.count(top), animals)
  }

  for at in 0..@width {
    invariant @blocks.size == before.size, every i in at..before.size { @blocks[i] == before[i] }
    invariant at <= before.size,
      every i in 0..at { is_left_over(@blocks[i], before, width, top, excluded, i) }

    @blocks[at] = left_over(@blocks, @width, top, excluded, at)
  }

  proof scratch_is_ignored(old self, self, animals.size)
  proof rest_is_set(before, @blocks, width, top, excluded)
  listed(@blocks[..@width], @census.count(top), animals)
}

// Returns one block of the set of `top`, without the animals of the excluded slots.
inline fn left_over(blocks: [Block], width: Size, top: Slot, excluded: [Slot], at: Size) -> Block {
  claim is_left_over(result, blocks, width, top, excluded, at)

  var bits = copy blocks[Int(top) * width + at]
  for done, slot in excluded {
    invariant is_left_over(bits, blocks, width, top, excluded[..done], at)

    clear(edit bits, blocks[Int(slot) * width + at])
  }

  bits
}

inline fn clear(edit target: Block, bits: Block) {
  claim every bit in 0..block_bits {
    block_has(target, bit) == (block_has(old target, bit) and not block_has(bits, bit))
  }

  for j in 0..2 {
    for k in 0..64 { target[j][k] &= ~bits[j][k] }
  }
}

// For each byte, the places of its bits that are set.
const set_bits: [[u8; 8]; 256] = places_of_set_bits()

fn places_of_set_bits() -> [[u8; 8]; 256] {
  var places = [[u8(0); 8]; 256]
  for byte in 0..256 {
    var count = 0
    for bit in 0..8 {
      if (byte >> bit) & 1 == 0 { continue }
      places[byte][count] = u8(bit)
      count += 1
    }
  }

  places
}

// Each byte that has any bits set writes eight numbers, and the next byte's overwrite the spare
// ones.
inline fn listed(blocks: [Block], most: u32, animals: [Node]) -> List<Node> {
  proved require are_rising(animals),
    every bit in 0..blocks.size * block_bits {
      if set_has(blocks, bit) { bit < animals.size }
    }

  claim are_rising(result), every node in result { animals.has(node) }
  claim every bit, animal in animals { result.has(animal) == set_has(blocks, bit) }

  var found = List.filled(Int(most) + 8, Node(0)), count: Size = 0
  for number in 0..2 * blocks.size {
    // The list has just the set bits of the vectors so far.
    invariant lists_bits(found, count, blocks, 512 * number)

    (vector, first) = (blocks[number / 2][number % 2], u16(512 * number))
    var filled = masks.bitmask_x64(k => vector[k] != 0)
    spec var passed = 0
    while filled != 0 {
      invariant 0 <= passed <= 64, lists_bits(found, count, blocks, first + 8 * passed)
      invariant every k in 0..64 { has_bit(filled, k) == (k >= passed and vector[k] != 0) }

      at = masks.first_set_bit(filled)
      filled = masks.clear_first_set_bit(filled)
      proof empty_bytes_are_listed(found, count, blocks, number, passed, at)
      (byte, base) = (vector[at], u32(first) + u32(8 * at))
      spec before = found
      write_places(edit found, count, byte, base)
      proof byte_is_listed(before, found, count, blocks, number, at)
      count += byte.count_ones()
      spec passed = at + 1
    }
  }

  found.truncate(count)
  spec bits = found

  // The animals are in rising order, so this tells whether they're just the first nodes.
  if animals.last() is some(last) and Int(last) != animals.size - 1 {
    for edit node in found { node = animals[Int(node)] }
  } else {
    proof first_nodes_are_their_places(animals)
  }

  prove found.size == bits.size, every i, node in found { node == animals[Int(bits[i])] }
  found
}

inline fn write_places(edit found: [Node], count: Size, byte: u8, base: u32) {
  claim count + 8 <= found.size, every i in 0..count { found[i] == (old found)[i] }
  claim every i in count..count + 8 { Int(found[i]) == base + place_of(byte, i - count) }

  edit eight = found[count..count + 8]
  for k in 0..8 { eight[k] = Node(base + set_bits[byte][k]) }
}

// The animals at or below each slot of one tree, as a set of bits. It suits small trees, whose
// animals have the slots from 1 all along the chromosome.

part proofs/clade_lists

import masks
import ./census { Census, Move }
import ./link_table { LinkTable, Node }
import ./rules { are_rising }
import ./tenancy { Slot, nobody }
import ./tree { Tree }

// It has a bit for each of 1,024 animals, in two vectors.
type Block = [[u8; 64]; 2]

const block_bits = 1024
const empty_block: Block = [[0; 64]; 2]

internal type Clades {
  // The tree that it describes, which may lag behind a cursor's.
  index: Size,
  census: Census,

  // Each slot has `width` blocks. Nobody's are free for working out an answer.
  blocks: List<Block>,
  width: Int where 1 <= it < 1 << 24,
}

internal simd fn Clades.new(tree: Tree) -> Clades {
  (parents, animal_count) = (tree.parents, tree.table.tenancy.pinned_count)
  width = max(1, animal_count.ceil_div(block_bits))
  var blocks = List.filled(parents.size * width, empty_block)
  for bit in 0..animal_count {
    blocks[(bit + 1) * width + bit / block_bits][bit / 512 % 2][bit / 8 % 64] = u8(1) << (bit % 8)
  }

  census = Census.of(parents, animal_count, (child, parent) => {
    for at in 0..width {
      flip(edit blocks[parent * width + at], loaded(blocks[child * width + at]))
    }
  })

  Clades { index: tree.index, census, blocks, width }
}

// Adds animals to a set, or takes them away if it has them.
inline fn flip(edit target: Block, bits: Block) {
  for j in 0..2 {
    for k in 0..64 { target[j][k] ^= bits[j][k] }
  }
}

// Returns a copy that stays in registers.
inline fn loaded(block: Block) -> Block {
  var bits = [[u8(0); 64]; 2]
  flip(edit bits, block)
  bits
}

// Steps to a tree that's near, and starts afresh for any other.
internal inline fn Clades.catch_up(edit self, tree: Tree) {
  if tree.index == @index { return }
  if tree.table.links_between(@index, tree.index) <= 16 + tree.parents.size / 4 {
    @step_to(tree.table, tree.index)
  } else {
    self = Clades(tree)
  }
}

simd fn Clades.step_to(edit self, table: LinkTable, target: Size) {
  while @index < target {
    table.each_arrival(@index + 1, link => @arrive(table, link))
    @move_waiting()
    table.each_departure(@index, link => @depart(table, link))
    @index += 1
  }

  while @index > target {
    table.each_departure(@index - 1, link => @arrive(table, link))
    @move_waiting()
    table.each_arrival(@index, link => @depart(table, link))
    @index -= 1
  }
}

inline fn Clades.arrive(edit self, table: LinkTable, link: Int) {
  (child, parent) = table.slots(link)
  @census.arrive(child, parent)
}

inline fn Clades.move_waiting(edit self) {
  for at in 0..@census.take_waiting() { @move(@census.waiting_move(at)) }
}

inline fn Clades.depart(edit self, table: LinkTable, link: Int) {
  (child, parent) = table.slots(link)
  if @census.depart(child, parent) { @move(Move { child, parent: nobody }) }
}

inline fn Clades.move(edit self, move: Move) {
  edit blocks = @blocks[..]
  width = @width
  first = loaded(blocks[move.child * width])
  if width == 1 {
    _ = @census.move(move, (slot, _, _) => flip(edit blocks[slot], first))
  } else {
    _ = @census.move(move, (slot, _, _) => {
      for at in 0..width {
        flip(edit blocks[slot * width + at], loaded(blocks[move.child * width + at]))
      }
    })
  }
}

// Returns the animals at or below `top`, apart from those at or below any of the excluded slots.
// `animals` lists all of them, in the order of their slots.
internal simd fn Clades.list(
  edit self,
  top: Slot,
  excluded: [Slot],
  animals: [Node],
) -> List<Node> {
  spec before = old @blocks
  spec width = old @width

  proved require top != nobody, not excluded.has(nobody), are_rising(animals)
  proved require every bit in 0..width * block_bits {
    if has_animal(@blocks, width, top, bit) { bit < animals.size }
  }

  claim @index == old @index, @width == width, identical(@census, old @census)
  claim keeps_sets(before, @blocks, width), are_rising(result)
  claim every node in result { animals.has(node) }
  claim every bit, animal in animals {
    result.has(animal)
      == (has_animal(before, width, top, bit)
        and not any slot in excluded { has_animal(before, width, slot, bit) })
  }

  if excluded.is_empty() {
    proof chunk_is_set(@blocks, @width, top)
    return listed(@blocks.chunk(top, @width), @census.count(top), animals)
  }

  for at in 0..@width {
    invariant @blocks.size == before.size, every i in at..before.size { @blocks[i] == before[i] }
    invariant at <= before.size,
      every i in 0..at { is_left_over(@blocks[i], before, width, top, excluded, i) }

    proof blocks_are_apart(width, top, excluded)
    @blocks[at] = left_over(@blocks, @width, top, excluded, at)
    prove is_left_over(@blocks[at], before, width, top, excluded, at)
  }

  proof rest_is_set(before, @blocks, width, top, excluded)
  listed(@blocks[..@width], @census.count(top), animals)
}

// Returns one block of the set of `top`, without the animals of the excluded slots.
inline fn left_over(blocks: [Block], width: Size, top: Slot, excluded: [Slot], at: Size) -> Block {
  claim is_left_over(result, blocks, width, top, excluded, at)

  var bits = copy blocks[Int(top) * width + at]
  for done, slot in excluded {
    invariant is_left_over(bits, blocks, width, top, excluded[..done], at)

    clear(edit bits, blocks[Int(slot) * width + at])
  }

  bits
}

inline fn clear(edit target: Block, bits: Block) {
  claim every bit in 0..block_bits {
    block_has(target, bit) == (block_has(old target, bit) and not block_has(bits, bit))
  } by {
    byte_is_cleared(old target, bits, target, bit)
  }

  for j in 0..2 {
    for k in 0..64 { target[j][k] &= ~bits[j][k] }
  }
}

// For each byte, the places of its bits that are set.
const set_bits: [[u8; 8]; 256] = places_of_set_bits()

fn places_of_set_bits() -> [[u8; 8]; 256] {
  var places = [[u8(0); 8]; 256]
  for byte in 0..256 {
    var count = 0
    for bit in 0..8 {
      if (byte >> bit) & 1 == 0 { continue }
      places[byte][count] = u8(bit)
      count += 1
    }
  }

  places
}

// Each byte that has any bits set writes eight numbers, and the next byte's overwrite the spare
// ones.
inline fn listed(blocks: [Block], most: u32, animals: [Node]) -> List<Node> {
  proved require are_rising(animals),
    every bit in 0..blocks.size * block_bits {
      if set_has(blocks, bit) { bit < animals.size }
    }

  claim are_rising(result), every node in result { animals.has(node) }
  claim every bit, animal in animals { result.has(animal) == set_has(blocks, bit) }

  var found = List.filled(Int(most) + 8, Node(0)), count: Size = 0
  for number in 0..2 * blocks.size {
    invariant lists_bits(found, count, blocks, 512 * number)

    (vector, first) = (blocks[number / 2][number % 2], u16(512 * number))
    var filled = masks.bitmask_x64(k => vector[k] != 0)
    spec var passed = 0
    while filled != 0 {
      invariant 0 <= passed <= 64, lists_bits(found, count, blocks, first + 8 * passed)
      invariant every k in 0..64 { has_bit(filled, k) == (k >= passed and vector[k] != 0) }

      at = masks.first_set_bit(filled)
      filled = masks.clear_first_set_bit(filled)
      proof empty_bytes_are_listed(found, count, blocks, number, passed, at)
      (byte, base) = (vector[at], u32(first) + u32(8 * at))
      spec before = found
      write_places(edit found, count, byte, base)
      proof byte_is_listed(before, found, count, blocks, number, at)
      count += byte.count_ones()
      spec passed = at + 1
    }

    proof zero_has_no_bits()
    proof empty_bytes_are_listed(found, count, blocks, number, passed, 64)
  }

  proof unfold lists_bits(found, count, blocks, blocks.size * block_bits)
  found.truncate(count)
  spec bits = found

  // The animals are in rising order, so this tells whether they're just the first nodes.
  if animals.last() is some(last) and Int(last) != animals.size - 1 {
    for edit node in found { node = animals[Int(node)] }
  } else {
    proof first_nodes_are_their_places(animals)
  }

  prove found.size == bits.size, every i, node in found { node == animals[Int(bits[i])] }
  found
}

inline fn write_places(edit found: [Node], count: Size, byte: u8, base: u32) {
  claim count + 8 <= found.size, every i in 0..count { found[i] == (old found)[i] }
  claim every i in count..count + 8 { Int(found[i]) == base + place_of(byte, i - count) }

  edit eight = found[count..count + 8]
  for k in 0..8 { eight[k] = Node(base + set_bits[byte][k]) }
}

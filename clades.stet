// The animals at or below each slot of one tree, as a set of bits. It suits small trees, whose
// animals have the slots from 1 all along the chromosome.

import masks
import ./census { Census, Move }
import ./link_table { LinkTable, Node }
import ./tenancy { Slot, nobody }
import ./tree { Tree }

// It has a bit for each of 1,024 animals, in two vectors.
type Block = [[u8; 64]; 2]

const block_bits = 1024
const empty_block: Block = [[0; 64]; 2]

internal type Clades {
  // The tree that it describes, which may lag behind a cursor's.
  index: Size,
  census: Census,

  // Each slot has `width` blocks. Nobody's are free for working out an answer.
  blocks: List<Block>,
  width: Int where 1 <= it < 1 << 24,
}

internal simd fn Clades.new(tree: Tree) -> Clades {
  (parents, animal_count) = (tree.parents, tree.table.tenancy.pinned_count)
  width = max(1, animal_count.ceil_div(block_bits))
  var blocks = List.filled(parents.size * width, empty_block)
  for bit in 0..animal_count {
    blocks[(bit + 1) * width + bit / block_bits][bit / 512 % 2][bit / 8 % 64] = u8(1) << (bit % 8)
  }

  census = Census.of(parents, animal_count, (child, parent) => {
    for at in 0..width {
      flip(edit blocks[parent * width + at], loaded(blocks[child * width + at]))
    }
  })

  Clades { index: tree.index, census, blocks, width }
}

// Adds animals to a set, or takes them away if it has them.
inline fn flip(edit target: Block, bits: Block) {
  for j in 0..2 {
    for k in 0..64 { target[j][k] ^= bits[j][k] }
  }
}

// Returns a copy that stays in registers.
inline fn loaded(block: Block) -> Block {
  var bits = [[u8(0); 64]; 2]
  flip(edit bits, block)
  bits
}

// Steps to a tree that's near, and starts afresh for any other.
internal inline fn Clades.catch_up(edit self, tree: Tree) {
  if tree.index == @index { return }
  if tree.table.links_between(@index, tree.index) <= 16 + tree.parents.size / 4 {
    @step_to(tree.table, tree.index)
  } else {
    self = Clades(tree)
  }
}

simd fn Clades.step_to(edit self, table: LinkTable, target: Size) {
  while @index < target {
    table.each_arrival(@index + 1, link => @arrive(table, link))
    @move_waiting()
    table.each_departure(@index, link => @depart(table, link))
    @index += 1
  }

  while @index > target {
    table.each_departure(@index - 1, link => @arrive(table, link))
    @move_waiting()
    table.each_arrival(@index, link => @depart(table, link))
    @index -= 1
  }
}

inline fn Clades.arrive(edit self, table: LinkTable, link: Int) {
  (child, parent) = table.slots(link)
  @census.arrive(child, parent)
}

inline fn Clades.move_waiting(edit self) {
  for at in 0..@census.take_waiting() { @move(@census.waiting_move(at)) }
}

inline fn Clades.depart(edit self, table: LinkTable, link: Int) {
  (child, parent) = table.slots(link)
  if @census.depart(child, parent) { @move(Move { child, parent: nobody }) }
}

inline fn Clades.move(edit self, move: Move) {
  edit blocks = @blocks[..]
  width = @width
  first = loaded(blocks[move.child * width])
  if width == 1 {
    _ = @census.move(move, (slot, _, _) => flip(edit blocks[slot], first))
  } else {
    _ = @census.move(move, (slot, _, _) => {
      for at in 0..width {
        flip(edit blocks[slot * width + at], loaded(blocks[move.child * width + at]))
      }
    })
  }
}

// Returns the animals at or below `top`, apart from those at or below any of the excluded slots.
// `animals` lists all of them, in the order of their slots.
internal simd fn Clades.list(
  edit self,
  top: Slot,
  excluded: [Slot],
  animals: [Node],
) -> List<Node> {
  width = @width
  if excluded.is_empty() {
    return listed(@blocks.chunk(top, width), @census.count(top), animals)
  }

  for at in 0..width {
    var bits = copy @blocks[Int(top) * width + at]
    for slot in excluded {
      other = @blocks[Int(slot) * width + at]
      for j in 0..2 {
        for k in 0..64 { bits[j][k] &= ~other[j][k] }
      }
    }

    @blocks[at] = bits
  }

  listed(@blocks[..width], @census.count(top), animals)
}

// For each byte, the places of its bits that are set.
const set_bits: [[u8; 8]; 256] = places_of_set_bits()

fn places_of_set_bits() -> [[u8; 8]; 256] {
  var places = [[u8(0); 8]; 256]
  for byte in 0..256 {
    var count = 0
    for bit in 0..8 {
      if (byte >> bit) & 1 == 0 { continue }
      places[byte][count] = u8(bit)
      count += 1
    }
  }

  places
}

// Each byte that has any bits set writes eight numbers, and the next byte's overwrite the spare
// ones.
inline fn listed(blocks: [Block], most: u32, animals: [Node]) -> List<Node> {
  var found = List.filled(Int(most) + 8, Node(0)), count: Size = 0
  for number in 0..2 * blocks.size {
    (vector, first) = (blocks[number / 2][number % 2], u16(512 * number))
    var filled = masks.bitmask_x64(k => vector[k] != 0)
    while filled != 0 {
      at = masks.first_set_bit(filled)
      filled = masks.clear_first_set_bit(filled)
      (byte, base) = (vector[at], u32(first) + u32(8 * at))
      edit eight = found[count..count + 8]
      for k in 0..8 { eight[k] = Node(base + set_bits[byte][k]) }
      count += byte.count_ones()
    }
  }

  found.truncate(count)

  // The animals are in rising order, so this tells whether they're just the first nodes.
  if animals.last() is some(last) and Int(last) != animals.size - 1 {
    for edit node in found { node = animals[Int(node)] }
  }

  found
}

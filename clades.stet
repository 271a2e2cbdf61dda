// The animals at or below each slot of one tree, as a set of bits. It suits small trees, whose
// animals have the slots from 1 all along the chromosome.

import masks
import ./census { Census, Move }
import ./link_table { LinkTable, Node }
import ./tenancy { Slot, nobody }
import ./tree { Tree }

// It has a bit for each of 512 animals.
type Block = [u8; 64]

internal type Clades {
  // The tree that it describes, which may lag behind a cursor's.
  index: Size,
  census: Census,

  // Each slot has `width` blocks. Nobody's are free for working out an answer.
  blocks: List<Block>,
  width: Size,
}

internal simd fn Clades.new(tree: Tree) -> Clades {
  (parents, animal_count) = (tree.parents, tree.table.tenancy.pinned_count)
  width = animal_count.ceil_div(512)
  var blocks = List.filled(parents.size * width, [u8(0); 64])
  for bit in 0..animal_count {
    blocks[(bit + 1) * width + bit / 512][bit / 8 % 64] = u8(1) << (bit % 8)
  }

  census =
    Census.of(parents, animal_count, (child, parent) => flip(edit blocks, width, parent, child))
  Clades { index: tree.index, census, blocks, width }
}

// Adds one slot's animals to another's, or takes them away if it has them.
inline fn flip(edit blocks: [Block], width: Size, target: Slot, source: Slot) {
  for at in 0..width {
    bits = copy blocks[Int(source) * width + at]
    edit block = blocks[Int(target) * width + at]
    for k in 0..64 { block[k] ^= bits[k] }
  }
}

// Steps to a tree that's near, and starts afresh for any other.
internal inline fn Clades.catch_up(edit self, tree: Tree) {
  if tree.index == @index { return }
  if (tree.index - @index).abs() <= 8
      or tree.table.arrivals_between(@index, tree.index) <= tree.parents.size / 8 {
    @step_to(tree.table, tree.index)
  } else {
    self = Clades(tree)
  }
}

simd fn Clades.step_to(edit self, table: LinkTable, target: Size) {
  while @index < target {
    table.each_arrival(@index + 1, link => @arrive(table, link))
    @move_waiting()
    table.each_departure(@index, link => @depart(table, link))
    @index += 1
  }

  while @index > target {
    table.each_departure(@index - 1, link => @arrive(table, link))
    @move_waiting()
    table.each_arrival(@index, link => @depart(table, link))
    @index -= 1
  }
}

inline fn Clades.arrive(edit self, table: LinkTable, link: Int) {
  (child, parent) = table.slots(link)
  @census.arrive(child, parent)
}

inline fn Clades.move_waiting(edit self) {
  for at in 0..@census.take_waiting() { @move(@census.waiting_move(at)) }
}

inline fn Clades.depart(edit self, table: LinkTable, link: Int) {
  (child, parent) = table.slots(link)
  if @census.depart(child, parent) { @move(Move { child, parent: nobody }) }
}

inline fn Clades.move(edit self, move: Move) {
  edit blocks = @blocks[..]
  width = @width
  _ = @census.move(move, (slot, _, _) => flip(edit blocks, width, slot, move.child))
}

// Returns the animals at or below `top`, apart from those at or below any of the excluded slots.
// `animals` lists all of them, in the order of their slots.
internal simd fn Clades.list(
  edit self,
  top: Slot,
  excluded: [Slot],
  animals: [Node],
) -> List<Node> {
  width = @width
  if excluded.is_empty() {
    return listed(@blocks.chunk(top, width), @census.count(top), animals)
  }

  for at in 0..width {
    var bits = copy @blocks[Int(top) * width + at]
    for slot in excluded {
      other = @blocks[Int(slot) * width + at]
      for k in 0..64 { bits[k] &= ~other[k] }
    }

    @blocks[at] = bits
  }

  listed(@blocks[..width], @census.count(top), animals)
}

// For each byte, the places of its bits that are set.
const set_bits: [[u8; 8]; 256] = places_of_set_bits()

fn places_of_set_bits() -> [[u8; 8]; 256] {
  var places = [[u8(0); 8]; 256]
  for byte in 0..256 {
    var count = 0
    for bit in 0..8 {
      if (byte >> bit) & 1 == 0 { continue }
      places[byte][count] = u8(bit)
      count += 1
    }
  }

  places
}

// Each byte that has any bits set writes eight numbers, and the next byte's overwrite the spare
// ones.
inline fn listed(blocks: [Block], most: u32, animals: [Node]) -> List<Node> {
  var found = List.filled(Int(most) + 8, Node(0)), count: Size = 0
  for number, block in blocks {
    first = u16(512 * number)
    var filled = masks.bitmask_x64(k => block[k] != 0)
    while filled != 0 {
      at = masks.first_set_bit(filled)
      filled = masks.clear_first_set_bit(filled)
      (byte, base) = (block[at], u32(first) + u32(8 * at))
      edit eight = found[count..count + 8]
      for k in 0..8 { eight[k] = Node(base + set_bits[byte][k]) }
      count += byte.count_ones()
    }
  }

  found.truncate(count)

  // The animals are in rising order, so this tells whether they're just the first nodes.
  if animals.last() is some(last) and Int(last) != animals.size - 1 {
    for edit node in found { node = animals[Int(node)] }
  }

  found
}

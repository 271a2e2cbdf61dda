part of clades

// What the bits mean.

spec fn block_has(block: Block, bit: Int) -> Bool {
  opaque
  0 <= bit < block_bits and has_bit(block[bit / 512][bit / 8 % 64], bit % 8)
}

spec fn set_has(blocks: [Block], bit: Int) -> Bool {
  0 <= bit < blocks.size * block_bits and block_has(blocks[bit / block_bits], bit % block_bits)
}

spec fn block_of(blocks: [Block], width: Int, slot: Int, at: Int) -> Block {
  blocks.get(slot * width + at) else empty_block
}

spec fn has_animal(blocks: [Block], width: Int, slot: Int, bit: Int) -> Bool {
  0 <= bit < width * block_bits
    and block_has(block_of(blocks, width, slot, bit / block_bits), bit % block_bits)
}

// Only nobody's blocks differ.
spec fn keeps_sets(before: [Block], after: [Block], width: Int) -> Bool {
  after.size == before.size and every i in max(0, width)..before.size { after[i] == before[i] }
}

proof fn chunk_is_set(blocks: [Block], width: Int, slot: Int) {
  require width >= 1, slot >= 0
  claim 0 <= slot * width
  claim if slot * width + width <= blocks.size {
    every bit: Size {
      set_has(blocks[slot * width..slot * width + width], bit)
        == has_animal(blocks, width, slot, bit)
    }
  }
}

// Leaving some slots out.

spec fn is_left_over(
  block: Block,
  blocks: [Block],
  width: Int,
  top: Slot,
  excluded: [Slot],
  at: Int,
) -> Bool {
  every bit in 0..block_bits {
    block_has(block, bit)
      == (block_has(block_of(blocks, width, top, at), bit)
        and not any slot in excluded { block_has(block_of(blocks, width, slot, at), bit) })
  }
}

proof fn rest_is_set(before: [Block], after: [Block], width: Int, top: Slot, excluded: [Slot]) {
  require 1 <= width <= after.size,
    every i in 0..width { is_left_over(after[i], before, width, top, excluded, i) }
  claim every bit: Size {
    set_has(after[..width], bit)
      == (has_animal(before, width, top, bit)
        and not any slot in excluded { has_animal(before, width, slot, bit) })
  }
}

// Listing a set.

// The first `count` numbers are the set's bits below `end`, in order.
spec fn lists_bits(found: [Node], count: Int, blocks: [Block], end: Int) -> Bool {
  opaque
  0 <= count <= found.size
    and (every j in 0..count {
      Int(found[j]) < end
        and set_has(blocks, Int(found[j]))
        and every i in 0..j { found[i] < found[j] }
    })
    and every bit in 0..end {
      if set_has(blocks, bit) {
        any j in 0..count { Int(found[j]) == bit }
      }
    }
}

spec fn place_of(byte: u8, index: Int) -> Int {
  opaque
  if 0 <= index < 8 { set_bits[byte][index] } else { 0 }
}

proof fn places_are_right(byte: u8) {
  spec count = byte.count_ones()

  claim count <= 8
  claim every j in 0..count {
    0 <= place_of(byte, j) < 8
      and has_bit(byte, place_of(byte, j))
      and every i in 0..j { place_of(byte, i) < place_of(byte, j) }
  }

  claim every bit in 0..8 {
    if has_bit(byte, bit) {
      any j in 0..count { place_of(byte, j) == bit }
    }
  }

  if byte < 128 { low_places_are_right(byte) } else { high_places_are_right(byte) }
}

// The table is tried a byte at a time, and in halves so that each search is short.
proof fn low_places_are_right(byte: u8) {
  require byte < 128
  claim are_places_right(byte) by { cases byte }
}

proof fn high_places_are_right(byte: u8) {
  require byte >= 128
  claim are_places_right(byte) by { cases byte }
}

spec fn are_places_right(byte: u8) -> Bool {
  (places, count) = (set_bits[byte], byte.count_ones())
  count <= 8
    and (every j in 0..8 { j >= count or places[j] < 8 and has_bit(byte, places[j]) })
    and (every j in 1..8 { j >= count or places[j - 1] < places[j] })
    and every bit in 0..8 {
      not has_bit(byte, bit) or any j in 0..8 { j < count and places[j] == bit }
    }
}

proof fn empty_bytes_are_listed(
  found: [Node],
  count: Int,
  blocks: [Block],
  number: Int,
  start: Int,
  end: Int,
) {
  require 0 <= number < 2 * blocks.size,
    0 <= start <= end <= 64,
    lists_bits(found, count, blocks, 512 * number + 8 * start)
  require every k in start..end { blocks[number / 2][number % 2][k] == 0 }
  claim lists_bits(found, count, blocks, 512 * number + 8 * end)
}

proof fn byte_is_listed(
  before: [Node],
  after: [Node],
  count: Int,
  blocks: [Block],
  number: Int,
  at: Int,
) {
  spec (byte, base) = (blocks[number / 2][number % 2][at], 512 * number + 8 * at)

  require 0 <= number < 2 * blocks.size, 0 <= at < 64, lists_bits(before, count, blocks, base)
  require after.size == before.size,
    0 <= count <= after.size - 8,
    every i in 0..count { after[i] == before[i] }
  require every i in count..count + 8 { Int(after[i]) == base + place_of(byte, i - count) }

  claim lists_bits(after, count + byte.count_ones(), blocks, base + 8)

  places_are_right(byte)
}

proof fn first_nodes_are_their_places(animals: [Node]) {
  require are_rising(animals),
    animals.size == 0 or Int(animals[animals.size - 1]) == animals.size - 1
  claim every i, animal in animals { Int(animal) == i }

  prove every i in 0..animals.size { Int(animals[i]) >= i }
}

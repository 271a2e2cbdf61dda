// A list of pairs of small numbers, for the hottest loops. Each pair takes whole bytes, as few as
// the largest number allows, so that it's read with one load and no search for its first bit.

import hint

internal type PackedPairs {
  // Eight spare bytes follow the last pair, for its load.
  bytes: List<u8>,
  bytes_each: Int where 1 <= it <= 8,
  mask: u32,
  internal readonly size: Size = 0,
} where size * bytes_each + 8 <= bytes.size

// Returns an empty list with room for `count` pairs of numbers up to `largest`. It can grow past
// both.
internal fn PackedPairs.new(largest: u32, count: Size) -> PackedPairs {
  bytes_each = max(1, largest.bit_width().ceil_div(4))
  mask = u32((1 << (4 * bytes_each)) - 1)
  PackedPairs { bytes: List.filled(count * bytes_each + 8, u8(0)), bytes_each, mask }
}

internal inline fn PackedPairs.at(self, index: Int) -> (u32, u32) {
  require 0 <= index < @size

  word = @bytes.load_le64(index * @bytes_each)
  (u32(word & @mask), u32((word >> (4 * @bytes_each)) & @mask))
}

internal inline fn PackedPairs.prefetch(self, index: Int) {
  require 0 <= index < @size

  @bytes.prefetch(index * @bytes_each)
}

internal inline fn PackedPairs.push(edit self, first: u32, second: u32) {
  if first | second > @mask or (@size + 1) * @bytes_each + 8 > @bytes.size {
    @make_room(first | second)
  }

  @store(@size, first, second)
  @size += 1
}

inline fn PackedPairs.store(edit self, index: Size, first: u32, second: u32) {
  @bytes.store_le64(index * @bytes_each, u64(first) | (u64(second) << (4 * @bytes_each)))
}

fn PackedPairs.make_room(edit self, largest: u32) {
  hint.no_inline()
  if largest > @mask {
    var wider = PackedPairs(largest, @bytes.size / @bytes_each)
    for index in 0..@size {
      (first, second) = @at(index)
      wider.store(index, first, second)
    }

    self = PackedPairs { ..wider, size: @size }
  }

  @bytes.grow_to(@size * @bytes_each + 16 + min(@size, 4096), 0)
}

internal fn PackedPairs.byte_size(self) -> Size { @size * @bytes_each + 8 }

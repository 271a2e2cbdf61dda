// A list of pairs of small numbers, for the hottest loops. Each pair takes whole bytes, as few as
// the largest number allows, so that it's read with one load and no search for its first bit.

import ./packed { grow_gently }

internal type PackedPairs {
  // Eight spare bytes follow the last pair, for its load.
  bytes: List<u8>,
  bytes_each: Int where 1 <= it <= 8,
  mask: u32,
  internal readonly size: Size = 0,
} where size * bytes_each + 8 <= bytes.size

// Returns an empty list for numbers up to `largest`. It widens if it's given larger ones.
internal fn PackedPairs.new(largest: u32) -> PackedPairs {
  bytes_each = max(1, largest.bit_width().ceil_div(4))
  mask = u32((1 << (4 * bytes_each)) - 1)
  PackedPairs { bytes: List.filled(8, u8(0)), bytes_each, mask }
}

internal inline fn PackedPairs.at(self, index: Int) -> (u32, u32) {
  require 0 <= index < @size

  word = @bytes.load_le64(index * @bytes_each)
  (u32(word & @mask), u32((word >> (4 * @bytes_each)) & @mask))
}

internal inline fn PackedPairs.prefetch(self, index: Int) {
  require 0 <= index < @size

  @bytes.prefetch(index * @bytes_each)
}

// Adds `pair(0)` up to `pair(count - 1)`, whose numbers are at most `largest`.
internal inline fn PackedPairs.extend_by(
  edit self,
  count: Size,
  largest: u32,
  pair: fn(Int) -> (u32, u32),
) {
  if largest > @mask { @widen(largest) }
  @extend_fitting(count, pair)
}

inline fn PackedPairs.extend_fitting(edit self, count: Size, pair: fn(Int) -> (u32, u32)) {
  (bytes_each, mask) = (@bytes_each, @mask)
  grow_gently(edit @bytes, (@size + count) * bytes_each + 8)
  edit bytes = @bytes[@size * bytes_each..]
  for index in 0..count {
    (first, second) = pair(index)
    if first | second > mask { panic("a number is outside the range that it's packed for") }
    bytes.store_le64(index * bytes_each, u64(first) | (u64(second) << (4 * bytes_each)))
  }

  @size += count
}

fn PackedPairs.widen(edit self, largest: u32) {
  var wider = PackedPairs(largest)
  wider.extend_fitting(@size, index => @at(index))
  self = wider
}

internal fn PackedPairs.byte_size(self) -> Size { @size * @bytes_each + 8 }

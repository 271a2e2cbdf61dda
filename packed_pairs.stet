// A list of pairs of small numbers, for the hottest loops. Each pair takes whole bytes, as few as
// the largest number allows, so that it's read with one load and no search for its first bit.

part proofs/packed_pairs

import ./packed { grow_gently }
import ./proofs/bits {
  bytes_keep_field, field_of_rest, holds, is_stored, largest_of, reads_back, stored_fields,
}

internal type PackedPairs {
  // Eight spare bytes follow the last pair, for its load.
  bytes: List<u8>,
  bytes_each: Int where 1 <= it <= 8,
  mask: u32,
  internal readonly size: Size = 0,

  // What the bytes stand for.
  internal readonly pairs: ProofOnly<List<(u32, u32)>> = proof_only([]),
} where size * bytes_each + 8 <= bytes.size
  claim @pairs.size == @size, @mask == largest_of(4 * @bytes_each)
  claim every i in 0..@size { has_pair(@bytes, @bytes_each, i, @pairs[i]) }

// Returns an empty list for numbers up to `largest`. It widens if it's given larger ones.
internal fn PackedPairs.new(largest: u32) -> PackedPairs {
  claim result.pairs == []

  bytes_each = max(1, largest.bit_width().ceil_div(4))
  mask = u32((1 << (4 * bytes_each)) - 1)
  PackedPairs { bytes: List.filled(8, u8(0)), bytes_each, mask }
}

internal inline fn PackedPairs.at(self, index: Int) -> (u32, u32) {
  require 0 <= index < @size
  claim result == @pairs[index]

  proof pair_reads_back(@bytes, @bytes_each, index, @pairs[index])
  word = @bytes.load_le64(index * @bytes_each)
  (u32(word & @mask), u32((word >> (4 * @bytes_each)) & @mask))
}

internal inline fn PackedPairs.prefetch(self, index: Int) {
  require 0 <= index < @size

  @bytes.prefetch(index * @bytes_each)
}

// Adds `pair(0)` up to `pair(count - 1)`, whose numbers are at most `largest`.
internal inline fn PackedPairs.extend_by(
  edit self,
  count: Size,
  largest: u32,
  pair: fn(Int) -> (u32, u32),
) {
  claim @size == old @size + count
  claim every i in 0..old @size { @pairs[i] == (old @pairs)[i] }
  claim every i in old @size..@size { @pairs[i] == pair(i - old @size) }

  if largest > @mask { @widen(largest) }
  @extend_fitting(count, pair)
}

inline fn PackedPairs.extend_fitting(edit self, count: Size, pair: fn(Int) -> (u32, u32)) {
  claim @size == old @size + count
  claim every i in 0..old @size { @pairs[i] == (old @pairs)[i] }
  claim every i in old @size..@size { @pairs[i] == pair(i - old @size) }

  (bytes_each, mask) = (@bytes_each, @mask)
  grow_gently(edit @bytes, (@size + count) * bytes_each + 8)
  spec var added = List<(u32, u32)>()
  edit bytes = @bytes[@size * bytes_each..]
  for index in 0..count {
    invariant added.size == index
    invariant every i in 0..index {
      added[i] == pair(i) and has_pair(bytes, bytes_each, i, added[i])
    }

    (first, second) = pair(index)
    if first | second > mask { panic("a number is outside the range that it's packed for") }
    spec before = bytes
    bytes.store_le64(index * bytes_each, u64(first) | (u64(second) << (4 * bytes_each)))
    proof pair_is_added(before, bytes, bytes_each, added, first, second)
    spec added = added + [(first, second)]
  }

  proof pairs_are_joined(old @bytes, @bytes, bytes_each, @pairs, added)
  @pairs = proof_only(@pairs + added)
  @size += count
}

fn PackedPairs.widen(edit self, largest: u32) {
  claim @pairs == old @pairs

  var wider = PackedPairs(largest)
  wider.extend_fitting(@size, index => @at(index))
  self = wider
}

internal fn PackedPairs.byte_size(self) -> Size { @size * @bytes_each + 8 }

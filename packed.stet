// A list of numbers that gives each one only as many bits as the largest needs.

part proofs/packed

import ./proofs/bits {
  bit, bit_of_field, bit_of_joined, holds, is_stored, largest_of, loaded_bit, no_high_bit,
  padding_keeps_bits, reads_back, same_bits, still_holds, stored_bit,
}

// Any number is read with one load of eight bytes, which may start up to seven bits early. Wider
// numbers than this take the whole eight.
const widest_unaligned = 56

internal type Natural = Int where it >= 0

type Width = Int where 0 <= it <= 64

// The numbers lie end to end, lowest bit first. Spare bytes follow, for the last one's load.
internal type Packed {
  bytes: List<u8>,
  width: Width,
  mask: u64 where it <= 0x7fff_ffff_ffff_ffff,
  internal readonly size: Size = 0,

  // The bits of the last, unfinished byte, so that a push needn't read back what was just stored.
  pending: u64 = 0,

  // What the bytes stand for. Other modules' claims are about this.
  internal readonly numbers: ProofOnly<List<Int>> = proof_only([]),
} where ((size * width) >> 3) + 8 <= bytes.size
  claim @numbers.size == @size
  claim @width <= widest_unaligned or @width == 64, @mask == largest_of(@width)
  claim has_fields(@bytes, @width, @numbers), ends_at(@bytes, @size * @width, @pending)

// Returns an empty list with room for `count` numbers up to `largest`. It can grow past both.
internal fn Packed.new(largest: Natural = 0, count: Size = 0) -> Packed {
  claim result.numbers == []

  bits = u64(largest).bit_width()
  width = if bits <= widest_unaligned { bits } else { 64 }
  mask = if width == 64 { u64(Int.max_value()) } else { (u64(1) << width) - 1 }
  bytes = List.filled(count * width / 8 + 8, u8(0))
  proof zeros_are_packed(bytes, width, [])
  Packed { bytes, width, mask }
}

internal fn Packed.zeros(largest: Natural, size: Size) -> Packed {
  claim result.size == size, every i in 0..size { result.numbers[i] == 0 }

  empty = Packed(largest, size)
  spec numbers = range_list(0, size).map(_ => 0)
  Packed { ..empty, size, numbers: proof_only(numbers) }
}

// Packs `number(0)` up to `number(size - 1)`, none of which may be above `largest`.
internal inline fn Packed.filled_by(
  size: Size,
  largest: Natural,
  number: fn(Int) -> Int,
) -> Packed {
  claim result.size == size, every i in 0..size { result.numbers[i] == number(i) }

  var packed = Packed(largest, size)
  packed.extend_by(size, number)
  packed
}

// Adds the numbers of a list that has the same width.
internal simd fn Packed.append(edit self, other: Packed) {
  require other.width == @width
  claim @numbers == old @numbers + other.numbers

  (start, bits) = (@size * @width, other.size * @width)
  grow_gently(edit @bytes, ((start + bits) >> 3) + 8)
  proof padding_keeps_all(old @bytes, @bytes, @width, @numbers, @pending)
  spec padded = @bytes
  var pending = @pending
  for at in 0..bits by widest_unaligned {
    invariant ends_at(@bytes, start + min(at, bits), pending)
    invariant every p in start..start + min(at, bits) {
      bit(@bytes, p) == bit(other.bytes, p - start)
    }

    count = min(widest_unaligned, bits - at)
    piece = other.bytes.load_le64(at >> 3) & ((u64(1) << count) - 1)
    write(edit @bytes, edit pending, start + at, piece, count)
    proof piece_is_copied(other.bytes, at, @bytes, start + at, count)
  }

  proof fields_are_joined(padded, other.bytes, @bytes, @width, @numbers, other.numbers)
  @numbers = proof_only(@numbers + other.numbers)
  (@size, @pending) = (@size + other.size, pending)
}

internal inline fn Packed.at(self, index: Int) -> Natural {
  require 0 <= index < @size
  claim result == @numbers[index]

  proof field_reads_back(@bytes, @width, @numbers, index)
  first_bit = index * @width
  Int((@bytes.load_le64(first_bit >> 3) >> (first_bit & 7)) & @mask)
}

internal inline fn Packed.prefetch(self, index: Size) { @bytes.prefetch((index * @width) >> 3) }

// The number has to fit the list's width.
internal fn Packed.set(edit self, index: Size, number: Natural) {
  require index < @size, u64(number) <= @mask
  claim @numbers == (old @numbers).with_item_at(index, number)

  (byte, shift) = (index * @width / 8, index * @width % 8)
  @bytes.store_le64(byte, (@bytes.load_le64(byte) & ~(@mask << shift)) | (u64(number) << shift))
  proof field_is_replaced(old @bytes, @bytes, @width, @numbers, @pending, index, u64(number))
  @pending = @bytes[@size * @width / 8]
  @numbers = proof_only(@numbers.with_item_at(index, number))
}

// Adds `number(0)` up to `number(count - 1)`, which have to fit the list's width.
internal inline fn Packed.extend_by(edit self, count: Size, number: fn(Int) -> Int) {
  claim @size == old @size + count
  claim every i in 0..old @size { @numbers[i] == (old @numbers)[i] }
  claim every i in old @size..@size { @numbers[i] == number(i - old @size) }

  (width, mask) = (@width, @mask)
  grow_gently(edit @bytes, (((@size + count) * width) >> 3) + 8)
  proof padding_keeps_all(old @bytes, @bytes, width, @numbers, @pending)
  spec var numbers = @numbers
  edit bytes = @bytes[..]
  var pending = @pending
  for index in 0..count {
    invariant numbers.size == @size + index
    invariant every i in @size..numbers.size { numbers[i] == number(i - @size) }
    invariant has_fields(bytes, width, numbers), ends_at(bytes, numbers.size * width, pending)

    value = u64(number(index))
    if value > mask { panic("a number is outside the range that it's packed for") }
    spec before = bytes
    proof mul_monotonic(@size + index + 1, @size + count, width)
    write(edit bytes, edit pending, (@size + index) * width, value, width)
    proof field_is_added(before, bytes, width, numbers, value)
    spec numbers = numbers + [Int(value)]
  }

  @numbers = proof_only(numbers)
  (@size, @pending) = (@size + count, pending)
}

// Lengthens a list a few megabytes at a time. Memory that's been freed is only used again when more
// is asked for, so asking late keeps the peak down.
internal fn grow_gently(edit bytes: List<u8>, size: Size) {
  claim is_padded(old bytes, bytes), bytes.size >= size

  step = 4 << 20
  if size > max(step, bytes.size) { bytes.reserve_exact(size.round_up(step) - bytes.size) }
  bytes.grow_to(size, 0)
}

internal inline fn Packed.push(edit self, number: Natural) {
  claim @numbers == old @numbers + [Int(number)]

  if u64(number) > @mask or (((@size + 1) * @width) >> 3) + 8 > @bytes.size { @make_room(number) }
  spec before = @bytes
  write(edit @bytes, edit @pending, @size * @width, u64(number), @width)
  proof field_is_added(before, @bytes, @width, @numbers, number)
  @numbers = proof_only(@numbers + [Int(number)])
  @size += 1
}

inline fn write(edit bytes: [u8], edit pending: u64, first_bit: Natural, bits: u64, count: Width) {
  proved require first_bit % 8 + count <= 64, bits <= largest_of(count)
  proved require first_bit + count < 8 * bytes.size, ends_at(bytes, first_bit, pending)
  claim agree_before(old bytes, bytes, first_bit), holds(bytes, first_bit, count, bits)
  claim ends_at(bytes, first_bit + count, pending)

  word = pending | (bits << (first_bit & 7))
  bytes.store_le64(first_bit >> 3, word)
  proof write_appends(old bytes, bytes, pending, first_bit, bits, count)
  finished_bits = ((first_bit & 7) + count) & ~7
  pending = if finished_bits == 64 { 0 } else { word >> finished_bits }
}

simd fn Packed.make_room(edit self, number: Natural) {
  claim @numbers == old @numbers
  claim u64(number) <= @mask, (@size + 1) * @width / 8 + 8 <= @bytes.size

  if u64(number) > @mask {
    // Widening to whole bytes means that a rising list is repacked only a few times.
    largest = Int.max_value() >> max(0, 63 - u64(number).bit_width().round_up(8))
    self = Packed.filled_by(@size, largest, index => @at(index))
  }

  // A list's own spare capacity takes no memory until it's written, so only a little is claimed.
  @bytes.grow_to(@size * @width / 8 + 16 + min(@size, 4096), 0)
}

// Whether any number is less than the one before it.
internal inline fn Packed.any_falls(self) -> Bool {
  claim result == any i in 1..@size { @numbers[i] < @numbers[i - 1] }

  for index in 1..@size {
    if @at(index) < @at(index - 1) { return true }
  }

  false
}

// Returns how many numbers pass the test. All that do have to come before all that don't.
internal fn Packed.partition_point(self, passes: fn(Int) -> Bool) -> Size {
  claim result <= @size
  claim result == 0 or passes(@numbers[result - 1])
  claim result == @size or not passes(@numbers[result])

  var low = 0, high = @size
  while low < high {
    middle = low + (high - low) / 2
    if passes(@at(middle)) { low = middle + 1 } else { high = middle }
  }

  low
}

internal fn Packed.byte_size(self) -> Size { @size * @width / 8 + 8 }

// A list of numbers that gives each one only as many bits as the largest needs.

// Any number is read with one load of eight bytes, which may start up to seven bits early. Wider
// numbers than this take the whole eight.
const widest_unaligned = 56

internal type Natural = Int where it >= 0

type Width = Int where 0 <= it <= 64

// The numbers lie end to end, lowest bit first. Spare bytes follow, for the last one's load.
internal type Packed {
  bytes: List<u8>,
  width: Width,
  mask: u64 where it <= 0x7fff_ffff_ffff_ffff,
  internal readonly size: Size = 0,

  // The bits of the last, unfinished byte, so that a push needn't read back what was just stored.
  pending: u64 = 0,
} where ((size * width) >> 3) + 8 <= bytes.size

// Returns an empty list with room for `count` numbers up to `largest`. It can grow past both.
internal fn Packed.new(largest: Natural = 0, count: Size = 0) -> Packed {
  bits = u64(largest).bit_width()
  width = if bits <= widest_unaligned { bits } else { 64 }
  mask = if width == 64 { u64(Int.max_value()) } else { (u64(1) << width) - 1 }
  Packed { bytes: List.filled(count * width / 8 + 8, u8(0)), width, mask }
}

internal fn Packed.zeros(largest: Natural, size: Size) -> Packed {
  Packed { ..Packed(largest, size), size }
}

// Packs `number(0)` up to `number(size - 1)`, none of which may be above `largest`.
internal inline fn Packed.filled_by(
  size: Size,
  largest: Natural,
  number: fn(Int) -> Int,
) -> Packed {
  var packed = Packed(largest, size)
  packed.extend_by(size, number)
  packed
}

// Adds the numbers of a list that has the same width.
internal simd fn Packed.append(edit self, other: Packed) {
  require other.width == @width

  (start, bits) = (@size * @width, other.size * @width)
  grow_gently(edit @bytes, ((start + bits) >> 3) + 8)
  var pending = @pending
  for at in 0..bits by widest_unaligned {
    count = min(widest_unaligned, bits - at)
    piece = other.bytes.load_le64(at >> 3) & ((u64(1) << count) - 1)
    write(edit @bytes, edit pending, start + at, piece, count)
  }

  (@size, @pending) = (@size + other.size, pending)
}

internal inline fn Packed.at(self, index: Int) -> Natural {
  require 0 <= index < @size

  first_bit = index * @width
  Int((@bytes.load_le64(first_bit >> 3) >> (first_bit & 7)) & @mask)
}

internal inline fn Packed.prefetch(self, index: Size) { @bytes.prefetch((index * @width) >> 3) }

// The number has to fit the list's width.
internal fn Packed.set(edit self, index: Size, number: Natural) {
  require index < @size, u64(number) <= @mask

  (byte, shift) = (index * @width / 8, index * @width % 8)
  @bytes.store_le64(byte, (@bytes.load_le64(byte) & ~(@mask << shift)) | (u64(number) << shift))
  @pending = @bytes[@size * @width / 8]
}

// Adds `number(0)` up to `number(count - 1)`, which have to fit the list's width.
internal inline fn Packed.extend_by(edit self, count: Size, number: fn(Int) -> Int) {
  (width, mask) = (@width, @mask)
  grow_gently(edit @bytes, (((@size + count) * width) >> 3) + 8)
  edit bytes = @bytes[..]
  var pending = @pending
  for index in 0..count {
    value = u64(number(index))
    if value > mask { panic("a number is outside the range that it's packed for") }
    write(edit bytes, edit pending, (@size + index) * width, value, width)
  }

  (@size, @pending) = (@size + count, pending)
}

// Lengthens a list a few megabytes at a time. Memory that's been freed is only used again when more
// is asked for, so asking late keeps the peak down.
internal fn grow_gently(edit bytes: List<u8>, size: Size) {
  step = 4 << 20
  if size > max(step, bytes.size) { bytes.reserve_exact(size.round_up(step) - bytes.size) }
  bytes.grow_to(size, 0)
}

internal inline fn Packed.push(edit self, number: Natural) {
  if u64(number) > @mask or (((@size + 1) * @width) >> 3) + 8 > @bytes.size { @make_room(number) }
  write(edit @bytes, edit @pending, @size * @width, u64(number), @width)
  @size += 1
}

inline fn write(edit bytes: [u8], edit pending: u64, first_bit: Natural, bits: u64, count: Width) {
  word = pending | (bits << (first_bit & 7))
  bytes.store_le64(first_bit >> 3, word)
  finished_bits = ((first_bit & 7) + count) & ~7
  pending = if finished_bits == 64 { 0 } else { word >> finished_bits }
}

simd fn Packed.make_room(edit self, number: Natural) {
  if u64(number) > @mask {
    // Widening to whole bytes means that a rising list is repacked only a few times.
    largest = Int.max_value() >> max(0, 63 - u64(number).bit_width().round_up(8))
    self = Packed.filled_by(@size, largest, index => @at(index))
  }

  // A list's own spare capacity takes no memory until it's written, so only a little is claimed.
  @bytes.grow_to(@size * @width / 8 + 16 + min(@size, 4096), 0)
}

// Whether any number is less than the one before it.
internal inline fn Packed.any_falls(self) -> Bool {
  for index in 1..@size {
    if @at(index) < @at(index - 1) { return true }
  }

  false
}

// Returns how many numbers pass the test. All that do have to come before all that don't.
internal fn Packed.partition_point(self, passes: fn(Int) -> Bool) -> Size {
  var low = 0, high = @size
  while low < high {
    middle = low + (high - low) / 2
    if passes(@at(middle)) { low = middle + 1 } else { high = middle }
  }

  low
}

internal fn Packed.byte_size(self) -> Size { @size * @width / 8 + 8 }

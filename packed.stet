// A fixed list of numbers that gives each one only as many bits as the largest needs.

// Any number is read with one load of eight bytes, which may start up to seven bits early.
const widest_unaligned = 57

internal type Natural = Int where it >= 0

// The numbers lie end to end, lowest bit first. Eight spare bytes follow, for the last one's load.
internal type Packed {
  bytes: List<u8>,
  width: Int where 0 <= it <= 64,
  mask: u64,
  internal readonly size: Size,
}

// Packs `number(0)` up to `number(size - 1)`, none of which may be above `largest`.
internal fn Packed.filled_by(size: Size, largest: Natural, number: fn(Int) -> Int) -> Packed {
  bits = u64(largest).bit_width()
  width = if bits <= widest_unaligned { bits } else { 64 }
  var bytes = List.filled(size * width / 8 + 8, u8(0))

  // The bits of the last, unfinished byte stay in `pending`, so that no store is read back.
  var pending = u64(0)
  for index in 0..size {
    value = number(index)
    if not 0 <= value <= largest { panic("a number is outside the range that it's packed for") }
    first_bit = index * width
    pending |= u64(value) << (first_bit % 8)
    bytes.store_le64(first_bit / 8, pending)
    finished_bits = (first_bit % 8 + width) / 8 * 8
    pending = if finished_bits == 64 { 0 } else { pending >> finished_bits }
  }

  Packed { bytes, width, mask: (u64(1) << bits) - 1, size }
}

internal fn Packed.of(numbers: [Int]) -> Packed {
  Packed.filled_by(numbers.size, numbers.max() else 0, index => numbers[index])
}

internal inline fn Packed.at(self, index: Int) -> Natural {
  require 0 <= index < @size

  first_bit = index * @width
  Int((@bytes.load_le64(first_bit / 8) >> (first_bit % 8)) & @mask)
}

// Returns how many numbers pass the test. All that do have to come before all that don't.
internal fn Packed.partition_point(self, passes: fn(Int) -> Bool) -> Size {
  @partition_point_in(0, @size, passes)
}

// Returns the first index in `start..end` whose number doesn't pass, or else `end`.
internal fn Packed.partition_point_in(
  self,
  start: Size,
  end: Size,
  passes: fn(Int) -> Bool,
) -> Size {
  var low = start, high = end
  while low < high {
    middle = low + (high - low) / 2
    if passes(@at(middle)) { low = middle + 1 } else { high = middle }
  }

  low
}

internal fn Packed.byte_size(self) -> Size { @bytes.size }

part of packed

// Each number is in its own field.
spec fn has_fields(bytes: [u8], width: Int, numbers: [Int]) -> Bool {
  opaque
  every i in 0..numbers.size { holds(bytes, i * width, width, numbers[i]) }
}

// Nothing has been written from the bit `end` on, and `pending` is the byte that it's in.
spec fn ends_at(bytes: [u8], end: Int, pending: u64) -> Bool {
  opaque
  0 <= end < 8 * bytes.size
    and pending == bytes[end / 8]
    and every at in end..8 * bytes.size { not bit(bytes, at) }
}

spec fn agree_before(one: [u8], other: [u8], end: Int) -> Bool {
  every at in 0..end { bit(one, at) == bit(other, at) }
}

spec fn is_padded(before: [u8], after: [u8]) -> Bool {
  before.size <= after.size and every i in 0..after.size {
    after[i] == if i < before.size { before[i] } else { 0 }
  }
}

proof fn field_is_added(before: [u8], after: [u8], width: Int, numbers: [Int], number: Int) {
  require width >= 0, has_fields(before, width, numbers)
  require agree_before(before, after, numbers.size * width)
  require holds(after, numbers.size * width, width, number)
  claim has_fields(after, width, numbers + [number])
}

proof fn fields_are_joined(
  before: [u8],
  other: [u8],
  after: [u8],
  width: Int,
  numbers: [Int],
  others: [Int],
) {
  spec start = numbers.size * width

  require width >= 0, has_fields(before, width, numbers), has_fields(other, width, others)
  require agree_before(before, after, start)
  require every at in start..start + others.size * width {
    bit(after, at) == bit(other, at - start)
  }

  claim has_fields(after, width, numbers + others)
}

proof fn padding_keeps_all(before: [u8], after: [u8], width: Int, numbers: [Int], pending: u64) {
  require width >= 0, is_padded(before, after)
  require has_fields(before, width, numbers), ends_at(before, numbers.size * width, pending)
  claim has_fields(after, width, numbers), ends_at(after, numbers.size * width, pending)
}

proof fn zeros_are_packed(bytes: [u8], width: Int, numbers: [Int]) {
  require width >= 0, numbers.size * width < 8 * bytes.size
  require bytes.all(byte => byte == 0), numbers.all(number => number == 0)
  claim has_fields(bytes, width, numbers), ends_at(bytes, numbers.size * width, 0)
}

proof fn field_reads_back(bytes: [u8], width: Int, numbers: [Int], index: Int) {
  spec start = index * width

  require 0 <= width <= 56 or width == 64, 0 <= index < numbers.size
  require has_fields(bytes, width, numbers), numbers.size * width / 8 + 8 <= bytes.size

  claim 0 <= start, start / 8 + 8 <= bytes.size
  claim (bytes.load_le64(start / 8) >> (start % 8)) & largest_of(width) == numbers[index]

  reads_back(bytes, start / 8, start % 8, width, numbers[index])
}

// What `write` does to each bit.
proof fn written_bit(before: [u8], after: [u8], pending: u64, start: Int, bits: u64, at: Int) {
  require ends_at(before, start, pending), 0 <= start, 0 <= at < 8 * after.size
  require is_stored(before, after, start / 8, pending | (bits <<% (start % 8)))
  claim bit(after, at)
    == if at < start {
      bit(before, at)
    } else {
      at < start / 8 * 8 + 64 and has_bit(bits, at - start)
    }

  stored_bit(before, after, start / 8, pending | (bits <<% (start % 8)), at)
  k = at - start / 8 * 8
  if 0 <= k < 64 {
    bit_of_joined(pending, bits, start % 8, k)
    no_high_bit(pending, 8, k)
  }
}

// A byte that has no bits set is zero.
proof fn byte_is_zero(bytes: [u8], index: Int) {
  require 0 <= index < bytes.size, every at in 8 * index..8 * index + 8 { not bit(bytes, at) }
  claim bytes[index] == 0
}

proof fn last_byte_is_rest(word: u64, count: Int) {
  require 0 <= count < 64, every k in count..64 { not has_bit(word, k) }
  claim word >> (count / 8 * 8) == byte_of(word, count / 8)
}

proof fn write_appends(before: [u8], after: [u8], pending: u64, start: Int, bits: u64, count: Int) {
  spec word = pending | (bits <<% (start % 8))
  spec used = start % 8 + count

  require 0 <= start, 0 <= count, used <= 64, bits <= largest_of(count)
  require start + count < 8 * before.size
  require ends_at(before, start, pending), is_stored(before, after, start / 8, word)

  claim agree_before(before, after, start), holds(after, start, count, bits)
  claim ends_at(after, start + count, if used == 64 { 0 } else { word >> (used / 8 * 8) })

  prove every at in 0..8 * after.size {
    bit(after, at)
      == if at < start { bit(before, at) } else { at < start + count and has_bit(bits, at - start) }
  } by {
    written_bit(before, after, pending, start, bits, at)
  }

  if used == 64 {
    byte_is_zero(after, start / 8 + 8)
  } else {
    prove every k in used..64 { not has_bit(word, k) } by {
      stored_bit(before, after, start / 8, word, start / 8 * 8 + k)
    }

    last_byte_is_rest(word, used)
  }
}

proof fn piece_is_copied(source: [u8], from: Int, bytes: [u8], to: Int, count: Int) {
  require 0 <= from, from % 8 == 0, from / 8 + 8 <= source.size, 0 <= count <= 56
  require holds(bytes, to, count, source.load_le64(from / 8) & largest_of(count))
  claim every at in to..to + count { bit(bytes, at) == bit(source, at - to + from) }

  prove every at in to..to + count { bit(bytes, at) == bit(source, at - to + from) } by {
    bit_of_field(source.load_le64(from / 8), 0, count, at - to)
    loaded_bit(source, from / 8, at - to)
  }
}

proof fn set_bit(word: u64, mask_width: Int, shift: Int, number: u64, k: Int) {
  require 0 <= shift < 8, 0 <= mask_width <= 64, 0 <= k < 64, number <= largest_of(mask_width)
  claim has_bit((word & ~(largest_of(mask_width) <<% shift)) | (number <<% shift), k)
    == if shift <= k < shift + min(mask_width, 63) {
      has_bit(number, k - shift)
    } else {
      has_bit(word, k)
    } by bits
}

// What `set` does.
proof fn field_is_replaced(
  before: [u8],
  after: [u8],
  width: Int,
  numbers: [Int],
  pending: u64,
  index: Int,
  number: u64,
) {
  spec start = index * width
  spec end = numbers.size * width

  require 0 <= width <= 56 or width == 64, 0 <= index < numbers.size, number <= largest_of(width)
  require has_fields(before, width, numbers), ends_at(before, end, pending)
  require 0 <= start <= end, end / 8 + 8 <= before.size
  require is_stored(
    before,
    after,
    start / 8,
    (before.load_le64(start / 8) & ~(largest_of(width) <<% (start % 8))) | (number <<% (start % 8)),
  )

  claim has_fields(after, width, numbers.with_item_at(index, Int(number)))
  claim ends_at(after, end, after[end / 8])

  loaded = before.load_le64(start / 8)
  word = (loaded & ~(largest_of(width) <<% (start % 8))) | (number <<% (start % 8))
  prove every at in 0..8 * after.size {
    bit(after, at)
      == if start <= at < start + width { has_bit(number, at - start) } else { bit(before, at) }
  } by {
    stored_bit(before, after, start / 8, word, at)
    k = at - start / 8 * 8
    if 0 <= k < 64 {
      set_bit(loaded, width, start % 8, number, k)
      loaded_bit(before, start / 8, k)
      no_high_bit(u64(numbers[index]), width, at - start)
    }
  }
}

// Words for proofs about numbers that are packed into bytes, lowest bit first.

pub spec fn bit(bytes: [u8], at: Int) -> Bool {
  opaque
  0 <= at < 8 * bytes.size and has_bit(bytes[at / 8], at % 8)
}

// The largest number that a field can have. No number here is larger than an Int.
pub spec fn largest_of(width: Int) -> u64 {
  if width <= 0 { 0 } else if width >= 63 { 0x7fff_ffff_ffff_ffff } else { (u64(1) <<% width) -% 1 }
}

// The `width` bits from `start` on are this number's.
pub spec fn holds(bytes: [u8], start: Int, width: Int, number: Int) -> Bool {
  opaque
  0 <= number <= largest_of(width)
    and every at in start..start + width { bit(bytes, at) == has_bit(u64(number), at - start) }
}

// `after` is `before` with a word stored at a byte.
pub spec fn is_stored(before: [u8], after: [u8], at: Int, word: u64) -> Bool {
  after.size == before.size
    and has_le64(after, at, word)
    and every i in 0..after.size { at <= i < at + 8 or after[i] == before[i] }
}

pub proof fn same_bits(a: u64, b: u64) {
  require every k in 0..64 { has_bit(a, k) == has_bit(b, k) }
  claim a == b by bits
}

proof fn bit_of_byte(word: u64, k: Int) {
  require 0 <= k < 64
  claim has_bit(word, k) == has_bit(byte_of(word, k / 8), k % 8) by bits
}

pub proof fn bit_of_field(word: u64, shift: Int, width: Int, k: Int) {
  require 0 <= shift < 64, 0 <= width <= 64, 0 <= k < 64
  claim has_bit((word >> shift) & largest_of(width), k)
    == (k < width and k < 63 and has_bit(word, shift + k)) by bits
}

pub proof fn no_high_bit(number: u64, width: Int, k: Int) {
  require 0 <= width <= 64, number <= largest_of(width)
  claim if k >= width or k >= 63 { not has_bit(number, k) }
}

// Two words side by side.
pub proof fn bit_of_joined(low: u64, high: u64, shift: Int, k: Int) {
  require 0 <= shift < 64, 0 <= k < 64
  claim has_bit(low | (high <<% shift), k) == (has_bit(low, k) or has_bit(high, k - shift)) by bits
}

pub proof fn loaded_bit(bytes: [u8], at: Int, k: Int) {
  require 0 <= at <= bytes.size - 8, 0 <= k < 64
  claim has_bit(bytes.load_le64(at), k) == bit(bytes, 8 * at + k)

  bit_of_byte(bytes.load_le64(at), k)
}

pub proof fn stored_bit(before: [u8], after: [u8], at: Int, word: u64, p: Int) {
  require is_stored(before, after, at, word)
  claim bit(after, p)
    == if 8 * at <= p < 8 * at + 64 { has_bit(word, p - 8 * at) } else { bit(before, p) }
}

// A load, a shift and a mask read a field.
pub proof fn reads_back(bytes: [u8], at: Int, shift: Int, width: Int, number: Int) {
  require 0 <= at <= bytes.size - 8, 0 <= shift < 64, 0 <= width <= 64 - shift
  require holds(bytes, 8 * at + shift, width, number)
  claim (bytes.load_le64(at) >> shift) & largest_of(width) == number

  field = (bytes.load_le64(at) >> shift) & largest_of(width)
  prove every k in 0..64 { has_bit(field, k) == has_bit(u64(number), k) } by {
    if k < width { loaded_bit(bytes, at, shift + k) }
  }
}

// Two fields that were stored as one word.
pub proof fn stored_fields(
  before: [u8],
  after: [u8],
  at: Int,
  low: u64,
  low_width: Int,
  high: u64,
  high_width: Int,
) {
  require 0 <= low_width < 64, 0 <= high_width <= 64 - low_width
  require low <= largest_of(low_width), high <= largest_of(high_width)
  require is_stored(before, after, at, low | (high <<% low_width))
  claim holds(after, 8 * at, low_width, low), holds(after, 8 * at + low_width, high_width, high)

  prove every p in 8 * at..8 * at + 64 {
    bit(after, p)
      == if p < 8 * at + low_width {
        has_bit(low, p - 8 * at)
      } else {
        has_bit(high, p - 8 * at - low_width)
      }
  } by {
    stored_bit(before, after, at, low | (high <<% low_width), p)
    bit_of_joined(low, high, low_width, p - 8 * at)
  }
}

// A field stays if the bytes that it's in do.
pub proof fn bytes_keep_field(
  before: [u8],
  after: [u8],
  first: Int,
  end: Int,
  start: Int,
  width: Int,
  number: Int,
) {
  require 0 <= first,
    end <= before.size,
    end <= after.size,
    every i in first..end { after[i] == before[i] }
  require 8 * first <= start, start + width <= 8 * end, holds(before, start, width, number)
  claim holds(after, start, width, number)
}

// A field can be copied to another place, or stay where it is.
pub proof fn still_holds(before: [u8], from: Int, after: [u8], to: Int, width: Int, number: Int) {
  require holds(before, from, width, number)
  require every at in to..to + width { bit(after, at) == bit(before, at - to + from) }
  claim holds(after, to, width, number)
}

// Adding bytes that are zero changes no bit.
pub proof fn padding_keeps_bits(before: [u8], after: [u8], at: Int) {
  require before.size <= after.size
  require every i in 0..after.size {
    after[i] == if i < before.size { before[i] } else { 0 }
  }

  claim bit(after, at) == bit(before, at)
}

pub proof fn field_of_rest(bytes: [u8], first: Int, start: Int, width: Int, number: Int) {
  require 0 <= first <= bytes.size, 0 <= start, holds(bytes[first..], start, width, number)
  claim holds(bytes, 8 * first + start, width, number)
}

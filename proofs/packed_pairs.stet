part of packed_pairs

spec fn has_pair(bytes: [u8], each: Int, index: Int, pair: (u32, u32)) -> Bool {
  opaque
  holds(bytes, 8 * (index * each), 4 * each, pair.0)
    and holds(bytes, 8 * (index * each) + 4 * each, 4 * each, pair.1)
}

proof fn pair_reads_back(bytes: [u8], each: Int, index: Int, pair: (u32, u32)) {
  require 1 <= each <= 8, 0 <= index * each <= bytes.size - 8, has_pair(bytes, each, index, pair)
  claim bytes.load_le64(index * each) & largest_of(4 * each) == pair.0
  claim (bytes.load_le64(index * each) >> (4 * each)) & largest_of(4 * each) == pair.1

  reads_back(bytes, index * each, 0, 4 * each, pair.0)
  reads_back(bytes, index * each, 4 * each, 4 * each, pair.1)
}

proof fn pairs_are_kept(before: [u8], after: [u8], each: Int, pairs: [(u32, u32)]) {
  spec end = pairs.size * each

  require each >= 1,
    end <= before.size,
    end <= after.size,
    every i in 0..end { after[i] == before[i] }
  require every i in 0..pairs.size { has_pair(before, each, i, pairs[i]) }

  claim every i in 0..pairs.size { has_pair(after, each, i, pairs[i]) }
}

proof fn pair_is_added(
  before: [u8],
  after: [u8],
  each: Int,
  pairs: [(u32, u32)],
  first: u32,
  second: u32,
) {
  require 1 <= each <= 8, first | second <= largest_of(4 * each)
  require is_stored(before, after, pairs.size * each, u64(first) | (u64(second) <<% (4 * each)))
  require every i in 0..pairs.size { has_pair(before, each, i, pairs[i]) }
  claim every i in 0..pairs.size { has_pair(after, each, i, pairs[i]) }
  claim has_pair(after, each, pairs.size, (first, second))

  stored_fields(before, after, pairs.size * each, first, 4 * each, second, 4 * each)
}

proof fn pairs_are_joined(
  before: [u8],
  after: [u8],
  each: Int,
  pairs: [(u32, u32)],
  added: [(u32, u32)],
) {
  spec end = pairs.size * each

  require each >= 1,
    0 <= end <= before.size,
    end <= after.size,
    every i in 0..end { after[i] == before[i] }
  require every i in 0..pairs.size { has_pair(before, each, i, pairs[i]) }
  require every i in 0..added.size { has_pair(after[end..], each, i, added[i]) }

  claim every i in 0..pairs.size + added.size { has_pair(after, each, i, (pairs + added)[i]) }

  pairs_are_kept(before, after, each, pairs)
  prove every i in pairs.size..pairs.size + added.size {
    has_pair(after, each, i, added[i - pairs.size])
  } by {
    j = i - pairs.size
    mul_nonnegative(j, each)
    unfold has_pair(after[end..], each, j, added[j])
  }
}

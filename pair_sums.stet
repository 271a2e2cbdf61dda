// Adds up, along the chromosome, the age of each pair's most recent common ancestor.

import parallel
import ./ancestry { Ancestry }
import ./link_table { Node }
import ./strips { Matrix }
import ./sweep { Plane, sum_trees }

// A correction goes to the row of either member of a pair. So the pair's two cells mean nothing by
// themselves, and may wrap around, but they add up to its true sum.
internal type PairSums {
  // Each of these sums a few bits of the age, so few that the true sum fits in 64 bits. One is
  // enough unless the oldest age times the length is near 2^64.
  ages: List<Matrix>,
  bits_each: Size,

  // The length over which each pair is joined. It's none if that's the whole length for every pair.
  joined: Matrix?,
  length: Int,
}

// How many parts the chromosome is summed in, and how many cuts a batch may have.
data Division { parts: Size, most_cuts: Size }

// The map numbers the chosen nodes from 0.
internal fn PairSums.of(ancestry: Ancestry, chosen: Map<Node, Size>) -> PairSums {
  // A longer batch has more troops, and a shorter one adds to every pair's sum more often.
  most_cuts = (2 * chosen.size).clamp(256, 16_384)
  PairSums.divided(ancestry, chosen, Division {
    parts: part_count(ancestry.tree_count(), chosen.size),
    most_cuts,
  })
}

// Each part of the chromosome can have a thread, but needs a matrix of its own. So there are fewer
// parts if there are too few trees to repay that, or so many nodes that the matrices would be
// large.
fn part_count(tree_count: Size, chosen_count: Size) -> Size {
  cells = max(1, chosen_count * chosen_count)
  min(tree_count / 1000, (1 << 24) / cells).clamp(1, if cells <= 1 << 19 { 8 } else { 4 })
}

// The sums are exact, so they don't depend on how the work is divided.
fn PairSums.divided(ancestry: Ancestry, chosen: Map<Node, Size>, division: Division) -> PairSums {
  require 1 <= division.parts <= ancestry.tree_count()

  bits_each = 64 - u64(ancestry.length).bit_width()
  var ages = List<Matrix>(), is_always_joined = false
  for shift in 0..u64(ancestry.ages.oldest()).bit_width() by bits_each {
    (sums, is_joined) = sum_plane(ancestry, chosen, :age_bits(shift, bits_each), division)
    ages.push(sums)
    is_always_joined = is_joined
  }

  joined = if is_always_joined { none } else { sum_plane(ancestry, chosen, :joined, division).0 }
  PairSums { ages, bits_each, joined, length: ancestry.length }
}

// Also returns whether all the chosen nodes have a common ancestor in every tree.
fn sum_plane(
  ancestry: Ancestry,
  chosen: Map<Node, Size>,
  plane: Plane,
  division: Division,
) -> (Matrix, Bool) {
  (trees, count) = (ancestry.tree_count(), division.parts)
  var parts = parallel.filled_by(count, part => {
    sum_trees(
      ancestry,
      chosen,
      plane,
      division.most_cuts,
      trees * part / count,
      trees * (part + 1) / count,
    )
  })

  var whole = parts.swap_remove(0)
  for (sums, is_joined) in parts {
    whole.0.add(sums)
    whole.1 = whole.1 and is_joined
  }

  whole
}

// The number of positions at which two different chosen nodes have a common ancestor.
internal fn PairSums.joined_length(self, a: Size, b: Size) -> Int {
  Int(pair_sum(@joined else return @length, a, b))
}

// That ancestor's age, summed over those positions.
internal fn PairSums.age_sum(self, a: Size, b: Size) -> i128 {
  var sum = i128(0)
  for plane, sums in @ages { sum += i128(pair_sum(sums, a, b)) << (plane * @bits_each) }
  sum
}

fn pair_sum(sums: Matrix, a: Size, b: Size) -> u64 { sums.at(a, b) +% sums.at(b, a) }

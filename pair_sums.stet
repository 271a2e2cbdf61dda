// Adds up, along the chromosome, the age of each pair's most recent common ancestor.

import parallel
import ./ancestry { Ancestry }
import ./link_table { Node }
import ./strips { Matrix }
import ./sweep { Plane, sum_trees }

// A correction goes to the row of either member of a pair. So the pair's two cells mean nothing by
// themselves, and may wrap around, but they add up to its true sum.
internal type PairSums {
  // Each of these sums a few bits of the age, so few that the true sum fits in 64 bits. One is
  // enough unless the oldest age times the length is near 2^64.
  ages: List<Matrix>,
  bits_each: Size,

  joined: Joined,
}

// The length over which each pair is joined. Often it's all of the trees that have links.
type Joined = same_for_all(Int) | by_pair(Matrix)

// How many parts the chromosome is summed in, and how many regrafts a batch may have.
data Division { parts: Size, most_regrafts: Size }

// The map numbers the chosen nodes from 0.
internal fn PairSums.of(ancestry: Ancestry, chosen: Map<Node, Size>) -> PairSums {
  // A longer batch has more convoys, and a shorter one adds to every pair's sum more often.
  most_regrafts = (2 * chosen.size).clamp(256, 16_384)
  PairSums.divided(ancestry, chosen, Division {
    parts: part_count(ancestry.tree_count(), chosen.size),
    most_regrafts,
  })
}

// Each part of the chromosome can have a thread, but needs a matrix of its own. So there are fewer
// parts if there are too few trees to repay that, or so many nodes that the matrices would be
// large.
fn part_count(tree_count: Size, chosen_count: Size) -> Size {
  cells = max(1, chosen_count * chosen_count)
  min(tree_count / 1000, (1 << 24) / cells).clamp(1, if cells <= 1 << 19 { 8 } else { 4 })
}

// The sums are exact, so they don't depend on how the work is divided.
fn PairSums.divided(ancestry: Ancestry, chosen: Map<Node, Size>, division: Division) -> PairSums {
  require 1 <= division.parts <= ancestry.tree_count()

  bits_each = 64 - u64(ancestry.length).bit_width()
  var ages = List<Matrix>(), common_length: Int? = none
  for shift in 0..u64(ancestry.ages.oldest()).bit_width() by bits_each {
    (sums, length) = sum_plane(ancestry, chosen, :age_bits(shift, bits_each), division)
    ages.push(sums)
    common_length = length
  }

  joined: Joined = match common_length {
    some(length) => :same_for_all(length)
    none => :by_pair(sum_plane(ancestry, chosen, :joined, division).0)
  }

  PairSums { ages, bits_each, joined }
}

// If all the chosen nodes have a common ancestor in every tree that has links, it also returns the
// length of those trees.
fn sum_plane(
  ancestry: Ancestry,
  chosen: Map<Node, Size>,
  plane: Plane,
  division: Division,
) -> (Matrix, Int?) {
  (trees, count) = (ancestry.tree_count(), division.parts)
  var parts = parallel.filled_by(count, part => {
    sum_trees(
      ancestry,
      chosen,
      plane,
      division.most_regrafts,
      trees * part / count,
      trees * (part + 1) / count,
    )
  })

  var whole = parts.swap_remove(0)
  for (sums, length) in parts {
    whole.0.add(sums)
    whole.1 = if (whole.1, length) is (some(before), some(more)) { before + more } else { none }
  }

  whole
}

// The number of positions at which two different chosen nodes have a common ancestor.
internal fn PairSums.joined_length(self, a: Size, b: Size) -> Int {
  match @joined {
    :same_for_all(length) => length
    :by_pair(sums) => Int(pair_sum(sums, a, b))
  }
}

// That ancestor's age, summed over those positions.
internal fn PairSums.age_sum(self, a: Size, b: Size) -> i128 {
  var sum = i128(0)
  for plane, sums in @ages { sum += i128(pair_sum(sums, a, b)) << (plane * @bits_each) }
  sum
}

fn pair_sum(sums: Matrix, a: Size, b: Size) -> u64 { sums.at(a, b) +% sums.at(b, a) }

import random
import ./plain { Plain }

test "the sums are the same in any number of parts" (seed: Int) {
  var rng = random.new(seed)
  plain = Plain.any(edit rng, rng.below(14), 1 + rng.below(12))
  ancestry = plain.build(edit rng)
  chosen = Map.of_pairs(List.filled_by(plain.animals.size, at => (plain.animals[at], Size(at))))
  whole = PairSums.in_parts(ancestry, chosen, 1)
  for count in 2..=ancestry.tree_count() {
    split = PairSums.in_parts(ancestry, chosen, count)
    for a in 0..plain.animals.size {
      for b in 0..a {
        expect split.age_sum(a, b) == whole.age_sum(a, b)
        expect split.joined_length(a, b) == whole.joined_length(a, b)
      }
    }
  }
}

test part_count {
  1, 0              => 1
  2_000_000, 100    => 8
  2_000_000, 2_000  => 4
  2_000_000, 10_000 => 1
}

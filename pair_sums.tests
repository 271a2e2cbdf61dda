import random
import ./ancestry { Builder }
import ./plain { Plain }

test "the sums are the same in any number of parts" (seed: Int) {
  var rng = random.new(seed)
  var plain = Plain.any(edit rng, rng.below(14), 1 + rng.below(12))
  if each(false, true) { plain.make_gaps(edit rng) }
  ancestry = plain.build(edit rng)
  chosen = Map.of_pairs(List.filled_by(plain.animals.size, at => (plain.animals[at], Size(at))))
  whole = PairSums.divided(ancestry, chosen, Division { parts: 1, most_regrafts: 1000 })
  for count in 2..=ancestry.tree_count() {
    split = PairSums.divided(ancestry, chosen, Division { parts: count, most_regrafts: 1000 })
    for a in 0..plain.animals.size {
      for b in 0..a {
        expect split.age_sum(a, b) == whole.age_sum(a, b)
        expect split.joined_length(a, b) == whole.joined_length(a, b)
      }
    }
  }
}

test "the sums are the same in batches of any size" (seed: Int) {
  var rng = random.new(seed)
  var plain = Plain.any(edit rng, rng.below(24), 1 + rng.below(40))
  if each(false, true) { plain.make_gaps(edit rng) }
  ancestry = plain.build(edit rng)
  nodes = rng.sample(plain.nodes(), min(plain.ages.size, 2 + rng.below(12)))
  chosen = Map.of_pairs(List.filled_by(nodes.size, at => (nodes[at], Size(at))))
  expected = PairSums.divided(ancestry, chosen, Division { parts: 1, most_regrafts: 1 })
  for most_regrafts in [2, 3, 5, 9, 20, 1000] {
    found = PairSums.divided(ancestry, chosen, Division { parts: 1, most_regrafts })
    for a in 0..nodes.size {
      for b in 0..a {
        expect found.age_sum(a, b) == expected.age_sum(a, b)
        expect found.joined_length(a, b) == expected.joined_length(a, b)
      }
    }
  }
}

// An ancestor with one child comes and goes, which fills a batch without a regraft. Then the pair
// parts.
test "a batch that fills up between two regrafts loses nothing" {
  var builder = Builder(500)
  (a, b) = (builder.add_animal(), builder.add_animal())
  (middle, near, far) = (builder.add_ancestor(1), builder.add_ancestor(5), builder.add_ancestor(9))
  builder.add_tree(0, 500, [(near, far)])
  builder.add_tree(0, 400, [(b, near)])
  builder.add_tree(400, 500, [(b, far)])
  for left in 0..500 by 2 {
    builder.add_tree(left, left + 1, [(a, near)])
    builder.add_tree(left + 1, left + 2, [(a, middle), (middle, near)])
  }

  chosen = Map.of_pairs([(a, Size(0)), (b, Size(1))])
  sums = PairSums.divided(builder.finish(), chosen, Division {
    parts: 1,
    most_regrafts: each(2, 3, 1000),
  })

  expect sums.age_sum(0, 1) == 400 * 5 + 100 * 9 and sums.joined_length(0, 1) == 500
}

test part_count {
  1, 0              => 1
  2_000_000, 100    => 8
  2_000_000, 1_000  => 4
  2_000_000, 2_000  => 4
  2_000_000, 10_000 => 1
}

import random

test "a node is older exactly when its age is greater, however the ages are ordered" (seed: Int) {
  var rng = random.new(seed), ages = Ages()
  (slope, spread) = each((0, 5), (1, 1), (1, 300), (-1, 300))
  given = List.filled_by(800, node => (1000 + slope * node + rng.below(spread)) / 3)
  for age in given { ages.push(age) }
  expect ages.oldest() == given.max()
  for one in 0..800 {
    for other in [rng.below(800), min(799, one + rng.below(3)), max(0, one - rng.below(3))] {
      expect ages.is_older(Node(one), Node(other)) == (given[one] > given[other])
    }
  }
}

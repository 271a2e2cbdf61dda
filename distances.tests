import big { Integer }
import random
import ./ancestry { Builder }
import ./plain { Plain }
import ./scale { Scale }

test "each tree counts by its length, and a stretch with no common ancestor is left out" {
  var builder = Builder(100)
  for age in [0, 0, 4, 0] { _ = builder.add_animal(age) }
  for age in [10, 50] { _ = builder.add_ancestor(age) }
  builder.add_tree(0, 75, [(0, 4), (1, 4)])
  builder.add_tree(75, 100, [(0, 5), (1, 5), (2, 5)])
  distances = builder.finish().distances()

  expect distances.mean(0, 1) == 20.0 and distances.joined_length(0, 1) == 100
  expect distances.mean(2, 0) == 48.0 and distances.joined_length(2, 0) == 25
  expect distances.mean(0, 3) is none and distances.joined_length(0, 3) == 0
  expect distances.mean(3, 3) == 0.0 and not distances.has(4)
}

fn expect_plain(distances: Distances, plain: Plain, nodes: [Node]) {
  for a in nodes {
    for b in nodes {
      paths = plain.path_lengths(a, b)
      expect distances.joined_length(a, b) == paths.size
      if paths.is_empty() {
        expect distances.mean(a, b) is none
      } else {
        expect distances.mean(a, b) == F64(paths.sum()) / F64(2 * paths.size)
      }
    }
  }
}

test "every pair of animals has the plain average" (seed: Int) {
  var rng = random.new(seed)
  plain = Plain.any(edit rng, rng.below(14), 1 + rng.below(20))
  expect_plain(plain.build(edit rng).distances(), plain, plain.animals)
}

test "so do a few chosen nodes, in any order and with repeats" (seed: Int) {
  var rng = random.new(seed)
  plain = Plain.any(edit rng, 1 + rng.below(25), 1 + rng.below(20))
  chosen = List.filled_by(rng.below(6), _ => Node(rng.below(plain.ages.size)))
  distances = plain.build(edit rng).distances_among(chosen)
  expect_plain(distances, plain, chosen)
  for node in plain.nodes() { expect distances.has(node) == chosen.has(node) }
}

// On the longer chromosomes, ancestors take over each other's slots across the gaps.
test "so do the nodes of a study with gaps" (seed: Int) {
  var rng = random.new(seed)
  var plain = Plain.any(edit rng, 1 + rng.below(14), 1 + rng.below(60))
  plain.make_gaps(edit rng)
  chosen = if rng.chance(0.5) {
    plain.animals
  } else {
    rng.sample(plain.nodes(), min(plain.ages.size, 6))
  }

  expect_plain(plain.build(edit rng).distances_among(chosen), plain, chosen)
}

// While all the animals have one root, the lengths over which pairs are joined aren't summed. The
// longer chromosome is summed in parts.
test "animals that part in just one tree of many have that tree left out" (seed: Int) {
  var rng = random.new(seed)
  length = each(50, 2500)
  var plain = Plain { ages: [0, 0, 0, 1, 2, 3], animals: [0, 1, 2], trees: [] }
  for position in 0..length {
    plain.trees.push([Node(3), Node(3 + position % 2), Node(4), Node(5), Node(5), none])
  }

  plain.trees[rng.below(length)][rng.below(5)] = none
  expect_plain(plain.build(edit rng).distances(), plain, plain.animals)
}

test "animals that part or meet only across a gap are joined on just the one side" {
  joined: List<Node?> = [Node(3), Node(3), Node(4), Node(4), none]
  parted: List<Node?> = [Node(3), Node(3), none, none, none]
  (first, last) = each((joined, parted), (parted, joined), (joined, joined))
  trees: List<List<Node?>> = [first, [none, none, none, none, none], last]
  plain = Plain { ages: [0, 0, 0, 1, 2], animals: [0, 1, 2], trees }
  var rng = random.new(1)
  expect_plain(plain.build(edit rng).distances(), plain, plain.animals)
}

test "the largest ages and positions don't overflow, or swamp a small distance" {
  most = Int.max_value()
  var builder = Builder(most)
  for age in [0, 0, most - 2, most - 2] { _ = builder.add_animal(age) }
  for age in [1, most] { _ = builder.add_ancestor(age) }

  // Animals 0 and 1 are parted and joined many times, with nearly all of the length still to come.
  for left in 0..40 by 2 {
    builder.add_tree(left, left + 1, [(0, 5), (1, 5), (2, 5), (3, 5)])
    builder.add_tree(left + 1, left + 2, [(1, 4), (2, 5), (3, 5)])
  }

  builder.add_tree(most - 1, most, [(0, 5), (1, 5), (2, 5), (3, 5)])
  distances = builder.finish().distances()
  expect distances.mean(0, 1) == F64(most) and distances.joined_length(0, 1) == 21
  expect distances.mean(2, 3) == 2.0
}

test "the oldest ancestor can last for the longest chromosome" {
  most = Int.max_value()
  var builder = Builder(most)
  for age in [0, 0, most] { _ = builder.add_animal(age) }
  builder.add_tree(0, most, [(0, 2), (1, 2)])
  expect builder.finish().distances().mean(0, 1) == F64(most)
}

test "a pair with one ancestor along three billion positions has just that ancestor's age" {
  var builder = Builder(3_000_000_001)
  for age in [0, 0, 7_000_002] { _ = builder.add_animal(age) }
  builder.add_tree(0, 3_000_000_001, [(0, 2), (1, 2)])
  expect builder.finish().distances().mean(0, 1) == 7_000_002.0
}

// Ages and lengths this large are summed in several planes. Powers of two keep the floats exact.
test "stretching time and the chromosome changes the averages in proportion" (seed: Int) {
  var rng = random.new(seed)
  plain = Plain.random(edit rng, rng.below(14), 1 + rng.below(15))
  small = plain.build(edit rng)
  (age_scale, length_scale) = (1 << rng.below(60), 1 << rng.below(60))
  large = Scale.even(plain, length_scale, age_scale).stretched(small)
  (expected, found) = (small.distances(), large.distances_among(plain.nodes()))
  for a in plain.animals {
    for b in plain.animals {
      expect found.joined_length(a, b) == expected.joined_length(a, b) * length_scale
      expect found.mean(a, b) == expected.mean(a, b).map(mean => mean * F64(age_scale))
    }
  }
}

// Whether no float is closer to `total / count`, which is at least a half. It doesn't divide.
fn is_nearest(float: F64, total: i128, count: i128) -> Bool {
  errors = [float, float.nextafter(0.0), float.nextafter(F64.infinity())].map(each => {
    scaled = Integer.from_float(each.ldexp(64)) else panic("a mean is finite")
    scaled.mul(Integer.from_i128(count)).sub(Integer.from_i128(total).shl(64)).abs()
  })

  errors.all(error => errors[0].compare(error) <= 0)
}

test "a mean is the float nearest to the exact average, at any ages and lengths" (seed: Int) {
  var rng = random.new(seed)
  plain = Plain.random(edit rng, 2 + rng.below(8), 1 + rng.below(8))
  scale = Scale.any(edit rng, plain)
  (ages, starts) = (plain.ages.map(age => scale.times[age]), scale.starts)
  distances = scale.stretched(plain.build(edit rng)).distances_among(plain.nodes())
  for a in 0..ages.size {
    for b in 0..a {
      var paths = i128(0), joined = 0
      for tree in 0..plain.trees.size {
        top = plain.common_ancestor(tree, Node(a), Node(b)) else continue
        (age, length) = (i128(ages[Int(top)]), starts[tree + 1] - starts[tree])
        paths += ((age - ages[a]) + (age - ages[b])) * length
        joined += length
      }

      expect distances.joined_length(Node(a), Node(b)) == joined
      match distances.mean(Node(a), Node(b)) {
        some(mean) => expect joined > 0 and is_nearest(mean, paths, 2 * i128(joined))
        none => expect joined == 0
      }
    }
  }
}

// The first makes several batches, and the second more convoys than one vector of bits can hold.
test "many animals on a long chromosome have the plain averages" {
  var rng = random.new(each(0..3))
  (animal_count, length) = each((70, 1500), (520, 2000))
  plain = Plain.recombining(edit rng, animal_count, length)
  expect_plain(plain.build(edit rng).distances(), plain, rng.sample(plain.animals, 6))
}

// Each tree deals the animals into families afresh, so nearly every animal is a convoy by itself.
fn family_of(animal: Size, tree: Size) -> Size {
  animal / [1, 7, 1, 64][tree] % [7, 11, 97, 5][tree]
}

test "pairs among very many animals have their own averages, when those aren't the first nodes" {
  count = 1100
  var builder = Builder(15)
  root = builder.add_ancestor(1000)
  families = List.filled_by(97, at => builder.add_ancestor(at + 1))
  animals = List.filled_by(count, _ => builder.add_animal())
  builder.add_tree(0, 15, families.map(family => (family, root)))
  for tree in 0..4 {
    pairs = List.filled_by(count, at => (animals[at], families[family_of(at, tree)]))
    builder.add_tree((1 << tree) - 1, (2 << tree) - 1, pairs)
  }

  distances = builder.finish().distances()
  for a in 0..count {
    for b in a % 13..a by 13 {
      var total = 0
      for tree in 0..4 {
        family = family_of(a, tree)
        total += (if family == family_of(b, tree) { family + 1 } else { 1000 }) << tree
      }

      expect distances.mean(animals[a], animals[b]) == F64(total) / 15.0
    }
  }
}

// Shapes whose cuts would take minutes if the work grew with the square of their size.

import ./ancestry { Ancestry, Builder, Mutation }
import ./contents { carriers_of, links_of, places_of, span }
import ./plain { add_ladder }

test "a very deep line with a mutation on every branch is cut to its ends" {
  depth = 100_000
  var builder = Builder(10)
  (low, high) = (builder.add_animal(), builder.add_animal())
  line = List.filled_by(depth, at => builder.add_ancestor(at + 1))
  builder.add_tree(0, 10, List.filled_by(depth - 1, at => (line[at], line[at + 1])))
  builder.add_tree(0, 10, [(low, line[0]), (high, line[depth - 1])])
  for node in line { _ = builder.add_mutation(3, node) }

  cut = builder.finish().cut([low, high])
  expect links_of(cut) == [(0, 2, 0, 10), (1, 2, 0, 10)] and cut.age(2) == depth
  expect places_of(cut) == [(3, 0), (3, 2)] and carriers_of(cut) == [[0], [1]]
}

// One animal changes its parent at every position, and each position has a mutation on that animal.
fn restless_flock(animal_count: Size, length: Size) -> Ancestry {
  var builder = Builder(length)
  animals = List.filled_by(animal_count, _ => builder.add_animal())
  (mother, root) = (builder.add_ancestor(1), builder.add_ancestor(2))
  builder.add_tree(0, length, animals[1..].map(animal => (animal, mother)) + [(mother, root)])
  for left in 0..length {
    parent = builder.add_ancestor(3)
    builder.add_tree(left, left + 1, [(animals[0], parent), (root, parent)])
    _ = builder.add_mutation(left, animals[0])
  }

  builder.finish()
}

test "a cut doesn't read every tree whole, or start each region afresh" {
  original = restless_flock(50_000, 50_000)
  cut = original.cut(original.animals)
  expect cut.link_count() == 49_999 + 2 * 50_000 and cut.mutation_count() == 50_000

  striped = original.cut([0, 1], List.filled_by(25_000, at => span(2 * at, 2 * at + 1)))
  expect striped.link_count() == 50_000 and striped.mutation_count() == 25_000
}

// Each rung has one more animal below it than the last. The two lowest rungs swap their animals at
// every position, and the regions' ends make the whole ladder come and go.
test "a minimum doesn't count a deep tree afresh for each change or mutation" {
  (height, length) = (60_000, 60_000)
  var builder = Builder(length)
  animals = List.filled_by(height, _ => builder.add_animal())
  rungs = [animals[0]] + List.filled_by(height - 1, at => builder.add_ancestor(at + 1))
  builder.add_tree(0, length, List.filled_by(height - 1, at => (rungs[at], rungs[at + 1])))
  builder.add_tree(0, length, List.filled_by(height - 3, at => (animals[at + 3], rungs[at + 3])))
  for left in 0..length {
    builder.add_tree(left, left + 1, [
      (animals[1], rungs[1 + left % 2]),
      (animals[2], rungs[2 - left % 2]),
    ])
    _ = builder.add_mutation(left, rungs[left])
  }

  // At the last position, the top rung's mutation is replaced in each animal of the lower half.
  for animal in animals[..height / 2] { _ = builder.add_mutation(length - 1, animal) }

  original = builder.finish()
  regions = List.filled_by(6, at => span(10_000 * at + 1, 10_000 * at + 10_000))
  cut = original.cut(animals, regions, min_carriers: height / 2)
  expect cut.original_mutation(0) == Mutation(height / 2 - 1) and cut.mutation_count() == height - 2
  expect original.cut(animals, [span(length - 1, length)], height / 2 + 1).mutation_count() == 0
}

test "a narrow cut doesn't read the rest of the study, or keep room for it" {
  original = restless_flock(3, 100_000)
  for left in 0..100_000 by 25 {
    cut = original.cut([0, 1], [span(left, left + 2)])
    expect cut.node_count() == 4 and cut.original_mutation(1) == Mutation(left + 1)
    expect cut.byte_size() < 1000
    thinned = original.cut([0, 1], [span(left, left + 2)], min_carriers: 2)
    expect thinned.mutation_count() == 0 and thinned.byte_size() < 1000
  }
}

test "the distances of a cut don't start afresh in each region" {
  set_time_limit(60s)
  var builder = Builder(1_000_000)
  builder.add_tree(0, 1_000_000, add_ladder(edit builder, 1000))
  original = builder.finish()
  regions = List.filled_by(1000, at => span(1000 * at, 1000 * at + 500))
  distances = original.cut(original.animals, regions).distances()
  expect distances.mean(0, 1) == 1.0 and distances.joined_length(0, 1) == 500_000
  expect distances.mean(3, 700) == 700.0 and distances.joined_length(3, 700) == 500_000
}

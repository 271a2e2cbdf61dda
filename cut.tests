// Cuts that are worked out by hand. Those of drawn studies are in cut_drawn.tests, and the tests of
// cost are in cut_costs.tests.

import ./contents {
  ages_of, carriers_of, expect_kept, links_of, nodes_of, places_of, span, tree_starts,
}

// The nodes of `four_lemurs`.
const a: Node = 0
const b: Node = 1
const c: Node = 2
const d: Node = 3
const p: Node = 4
const q: Node = 5
const r: Node = 6
const s: Node = 7

fn four_lemurs() -> Ancestry {
  four_lemurs_with([(10, q), (50, r), (50, p), (60, d), (80, p), (80, r), (90, s)])
}

// Each mutation is a position and a node.
fn four_lemurs_with(mutations: [(Int, Node)]) -> Ancestry {
  var builder = Builder(100)
  for _ in 0..4 { _ = builder.add_animal() }
  for age in [10, 20, 50, 80] { _ = builder.add_ancestor(age) }
  builder.add_tree(0, 40, [(a, p), (b, p), (p, r), (c, q), (d, q), (q, r)])
  builder.add_tree(40, 70, [(a, p), (b, p), (p, q), (c, q), (q, r), (d, r)])
  builder.add_tree(70, 100, [(a, p), (d, p), (p, r), (b, q), (c, q), (q, s), (r, s)])
  for (position, node) in mutations { _ = builder.add_mutation(position, node) }
  builder.finish()
}

test "an ancestor leaves each tree in which it no longer joins two lines" {
  original = four_lemurs()
  cut = original.cut([a, b, c])
  expect_kept(original, cut, [a, b, c, p, q, r, s], [0, 1, 2, 4, 6])
  expect ages_of(cut) == [0, 0, 0, 10, 20, 50, 80] and cut.animals == [0, 1, 2]
  expect cut.tree_count() == 3
    and links_of(cut) == [
      (0, 3, 0, 70),
      (0, 6, 70, 100),
      (1, 3, 0, 70),
      (1, 4, 70, 100),
      (2, 4, 40, 100),
      (2, 5, 0, 40),
      (3, 4, 40, 70),
      (3, 5, 0, 40),
      (4, 6, 70, 100),
    ]

  expect places_of(cut) == [(10, 2), (50, 4), (50, 3), (80, 0), (90, 6)]
  expect carriers_of(cut) == [[c], [c], [a, b], [a], [a, b, c]]
  distances = cut.distances()
  for (one, other, mean) in [(a, b, 31.0), (a, c, 50.0), (b, c, 32.0)] {
    expect distances.mean(one, other) == mean and distances.joined_length(one, other) == 100
  }

  expect original.node_count() == 8 and original.link_count() == 13
  expect original.mutation_count() == 7 and cut.is_cut() and not original.is_cut()
}

test "animals may repeat, and trees that become equal are one" {
  cut = four_lemurs().cut([d, a, d])
  expect_kept(four_lemurs(), cut, [a, d, p, r], [0, 1, 2, 3, 4, 6])
  expect ages_of(cut) == [0, 0, 10, 50] and cut.tree_count() == 2
  expect links_of(cut) == [(0, 2, 70, 100), (0, 3, 0, 70), (1, 2, 70, 100), (1, 3, 0, 70)]
  expect places_of(cut) == [(10, 1), (50, 3), (50, 0), (60, 1), (80, 2), (90, 2)]
  expect cut.carriers(1) == [1] and cut.distances().mean(0, 1) == 38.0
}

test "regions may come in any order, and touch or overlap" {
  cut = four_lemurs().cut([a, b], [span(75, 90), span(10, 30), span(20, 45), span(45, 50)])
  expect_kept(four_lemurs(), cut, [a, b, p, s], [4])
  expect ages_of(cut) == [0, 0, 10, 80] and tree_starts(cut) == [0, 10, 50, 75, 90]
  expect links_of(cut) == [(0, 2, 10, 50), (0, 3, 75, 90), (1, 2, 10, 50), (1, 3, 75, 90)]
  expect places_of(cut) == [(80, 0)]
  expect cut.distances().mean(0, 1) == 1600.0 / 55.0 and cut.distances().joined_length(0, 1) == 55
}

test "distances are averaged over several regions, with a tree of no links between each two" {
  cut = four_lemurs().cut([a, b, c, d], [span(10, 20), span(30, 50), span(60, 65), span(90, 95)])
  distances = cut.distances()
  for (one, other, mean) in [(a, b, 18.75), (a, c, 42.5), (c, d, 38.75)] {
    expect distances.mean(one, other) == mean and distances.joined_length(one, other) == 40
  }

  expect distances.joined_length(a, a) == 100
  expect cut.tree_count() == 10 and cut.tree_at(25).pairs() == []
}

test "a cut of a cut is the same as one cut" {
  source = if each(false, true) { four_lemurs().cut([a, b, c]) } else { four_lemurs() }
  cut = source.cut([a, c], [span(30, 80)])
  expect_kept(source, cut, if source.is_cut() { [a, c, 4, 5, 6] } else { [a, c, q, r, s] }, [1, 2])
  expect ages_of(cut) == [0, 0, 20, 50, 80]
    and links_of(cut) == [
      (0, 2, 40, 70),
      (0, 3, 30, 40),
      (0, 4, 70, 80),
      (1, 2, 40, 70),
      (1, 3, 30, 40),
      (1, 4, 70, 80),
    ]

  expect places_of(cut) == [(50, 2), (50, 0)]
  expect cut.distances().mean(0, 1) == 38.0 and cut.distances().joined_length(0, 1) == 50
}

test "one animal, no regions or no animals leave one tree with no links" {
  original = four_lemurs()
  (alone, nowhere, empty) = (original.cut([c]), original.cut([a, b], []), original.cut([]))
  expect_kept(original, alone, [c], [0, 1, 6])
  expect_kept(original, nowhere, [a, b], [])
  expect_kept(original, empty, [], [])
  for cut in [alone, nowhere, empty] {
    expect cut.length == 100 and cut.tree_count() == 1 and cut.link_count() == 0
  }

  expect alone.node_count() == 1 and nowhere.node_count() == 2 and empty.node_count() == 0
  expect places_of(alone) == [(10, 0), (50, 0), (90, 0)] and carriers_of(alone) == [[0], [0], [0]]
  expect nowhere.mutation_count() == 0 and empty.mutation_count() == 0
  expect nowhere.distances().mean(0, 1) is none
}

test "a refusal names the ancestor or the region" {
  original = four_lemurs()
  expect original.cut([a, p]) fails :not_an_animal(4)
  expect original.cut([a, q, p], [span(9, 9)]) fails :not_an_animal(5)
  for bad in [span(30, 30), span(40, 30), span(-1, 10), span(90, 101)] {
    for regions in [[bad][..], [span(0, 100), bad][..], [bad, span(7, 7)][..]] {
      expect original.cut([a], regions) fails :bad_region(named) and named == bad
    }
  }

  expect links_of(original.cut([a, b], [span(99, 100)])) == [(0, 2, 99, 100), (1, 2, 99, 100)]
  expect "{CutRefusal.not_an_animal(p)}" == "node 4 isn't an animal"
  expect "{CutRefusal.bad_region(span(40, 30))}"
    == "the region 40..30 is empty, reversed or leaves the chromosome"
}

// Node 0 is the mother of the animals 1 and 2, but of 2 only on 0..6.
fn mother_and_young() -> Ancestry {
  var builder = Builder(10)
  for age in [5, 0, 0] { _ = builder.add_animal(age) }
  _ = builder.add_ancestor(30)
  builder.add_tree(0, 6, [(1, 0), (0, 3), (2, 0)])
  builder.add_tree(6, 10, [(1, 0), (0, 3), (2, 3)])
  _ = builder.add_mutation(8, 0)
  builder.finish()
}

test "an animal that stays without being kept is a plain ancestor" {
  cut = mother_and_young().cut([1, 2])
  expect ages_of(cut) == [5, 0, 0, 30] and cut.animals == [1, 2] and not cut.is_animal(0)
  expect links_of(cut) == [(1, 0, 0, 6), (1, 3, 6, 10), (2, 0, 0, 6), (2, 3, 6, 10)]
  expect places_of(cut) == [(8, 1)] and cut.carriers(0) == [1]
  expect cut.distances().mean(1, 2) == 15.0
}

test "a kept animal stays with just one child" {
  cut = mother_and_young().cut([0, 1])
  expect links_of(cut) == [(1, 0, 0, 10)] and cut.distances().mean(0, 1) == 2.5
  expect cut.carriers(0) == [0, 1]
}

test "keeping everything still drops an ancestor where it has one child" {
  original = four_lemurs()
  cut = original.cut(original.animals)
  expect_kept(original, cut, nodes_of(original), [0, 1, 2, 3, 4, 6])
  expect cut.node_count() == 8 and cut.link_count() == 12
  expect cut.tree_at(70).pairs() == [(a, p), (b, q), (c, q), (d, p), (p, s), (q, s)]
  expect places_of(cut) == [(10, q), (50, r), (50, p), (60, d), (80, p), (90, s)]
  for one in original.animals {
    for other in original.animals {
      expect cut.distances().mean(one, other) == original.distances().mean(one, other)
    }
  }
}

test "a minimum leaves out the mutations with fewer carriers" {
  original = four_lemurs()
  cut = original.cut([a, b, c, d], min_carriers: 2)
  expect_kept(original, cut, nodes_of(original), [0, 1, 2, 4, 6])
  expect places_of(cut) == [(10, q), (50, r), (50, p), (80, p), (90, s)]
  expect carriers_of(cut) == [[c, d], [c, d], [a, b], [a, d], [a, b, c, d]]
  expect cut.mutation_from_original(4) == 3 and cut.tree_at(70).mutations() == [3, 4]
}

test "a minimum may be all of the kept animals, or more" {
  original = four_lemurs()
  minimum = each(4, 5, Int.max_value())
  cut = original.cut([a, b, c, d], min_carriers: minimum)
  expect_kept(original, cut, nodes_of(original), if minimum == 4 { [6] } else { [] })
  expect cut.node_count() == 8 and cut.tree_count() == 3 and cut.link_count() == 12
  expect cut.distances().mean(a, b) == 31.0
  expect_kept(original, original.cut([], min_carriers: minimum), [], [])
  expect_kept(original, original.cut([a], [], minimum), [a], [])
}

test "animals that aren't kept don't count as carriers" {
  original = four_lemurs()
  cut = original.cut([a, b, c], min_carriers: 2)
  expect_kept(original, cut, [a, b, c, p, q, r, s], [2, 6])
  expect places_of(cut) == [(50, 3), (90, 6)]
  expect cut.node_count() == 7 and cut.tree_count() == 3 and cut.link_count() == 9
  for (one, other, mean) in [(a, b, 31.0), (a, c, 50.0), (b, c, 32.0)] {
    expect cut.distances().mean(one, other) == mean
  }

  for full in [original.cut([a, b, c], min_carriers: 1), original.cut([a, b, c])] {
    expect_kept(original, full, [a, b, c, p, q, r, s], [0, 1, 2, 4, 6])
  }
}

test "an animal that's listed twice counts as one carrier" {
  cut = four_lemurs().cut([d, a, d], min_carriers: 2)
  expect_kept(four_lemurs(), cut, [a, d, p, r], [4, 6])
  expect places_of(cut) == [(80, 2), (90, 2)]
}

test "a minimum can be given with regions" {
  original = four_lemurs()
  cut = original.cut([a, b, c, d], [span(0, 50), span(55, 85)], min_carriers: 2)
  expect_kept(original, cut, nodes_of(original), [0, 4])
  expect places_of(cut) == [(10, q), (80, p)]
}

test "a minimum doesn't apply to a later cut" {
  first = four_lemurs().cut([a, b, c], min_carriers: 2)
  cut = first.cut([a, c])
  expect_kept(first, cut, [a, c, 4, 5, 6], [0, 1])
  expect places_of(cut) == [(50, 0), (90, 4)] and cut.age(4) == 80
}

test "a minimum below 1 is refused, unless a node or a region is bad too" {
  original = four_lemurs()
  minimum = each(0, -3, Int.min_value())
  expect original.cut([a, b], min_carriers: minimum) fails :bad_minimum(named) and named == minimum
  expect original.cut([], [], minimum) fails :bad_minimum(_)
  expect original.cut([a, p], min_carriers: minimum) fails :not_an_animal(4)
  expect original.cut([a], [span(40, 30)], minimum) fails :bad_region(region)
    and region == span(40, 30)
  expect "{CutRefusal.bad_minimum(-3)}"
    == "the minimum number of carriers is -3, but has to be at least 1"
}

test "a rare mutation stays if its carrier would otherwise inherit a common one" {
  // At 50, C and D carry mutation 1. A descends from its branch too, but carries mutation 2.
  original = four_lemurs()
  cut = original.cut([a, c, d], [span(50, 51)], min_carriers: 2)
  expect_kept(original, cut, [a, c, d, q, r], [1, 2])
  expect carriers_of(cut) == [[1, 2], [0]]

  // All three descend from the branch of mutation 1, but it's the carriers that count.
  expect original.cut([a, c, d], [span(50, 51)], min_carriers: 3).mutation_count() == 0
}

test "a rare mutation on an animal's own branch stays below a common one on the root" {
  original = four_lemurs_with([(10, r), (10, a)])
  cut = original.cut([a, c, d], min_carriers: 2)
  expect_kept(original, cut, [a, c, d, p, q, r, s], [0, 1])
  expect carriers_of(cut) == [[1, 2], [0]]
}

test "a rare mutation stays if it replaced a rare one that stays" {
  // Each of the animals 0 to 2 is the next one's parent, and 0 is the parent of 4 too.
  var builder = Builder(10)
  for age in [3, 2, 1, 0, 0] { _ = builder.add_animal(age) }
  builder.add_tree(0, 10, [(1, 0), (2, 1), (3, 2), (4, 0)])
  for node in [3, 0, 2, 1] { _ = builder.add_mutation(5, Node(node)) }
  original = builder.finish()
  expect carriers_of(original.cut(original.animals, min_carriers: 2)) == [[3], [0, 4], [2], [1]]
  expect original.cut([0, 1, 2, 3], min_carriers: 2).mutation_count() == 0
}

test "the largest ages and positions can be cut" {
  most = Int.max_value()
  var builder = Builder(most)
  for age in [0, 0, most] { _ = builder.add_animal(age) }
  builder.add_tree(0, most, [(0, 2), (1, 2)])
  _ = builder.add_mutation(most - 1, 2)
  original = builder.finish()

  cut = original.cut([0, 1], [span(most - 1, most), span(0, 1)])
  expect tree_starts(cut) == [0, 1, most - 1] and places_of(cut) == [(most - 1, 2)]
  expect cut.distances().mean(0, 1) == F64(most) and cut.distances().joined_length(0, 1) == 2
  expect original.cut([0], [span(most, Int.min_value())]) fails :bad_region(_)
}

test "a minimum works on the longest chromosomes" {
  length = each((1 << 56) + 1, 1 << 62, Int.max_value())
  var builder = Builder(length)
  for _ in 0..2 { _ = builder.add_animal() }
  parent = builder.add_ancestor(10)
  builder.add_tree(0, length, [(a, parent), (b, parent)])
  _ = builder.add_mutation(5, a)
  _ = builder.add_mutation(length - 1, parent)
  original = builder.finish()

  cut = original.cut([a, b], min_carriers: 2)
  expect_kept(original, cut, [a, b, parent], [1])
  expect places_of(cut) == [(length - 1, parent)] and carriers_of(cut) == [[a, b]]
  expect original.cut([a, b], min_carriers: 3).mutation_count() == 0
}

import random
import ./mutation_table { Mutation }
import ./plain { Plain, add_ladder, is_in }

// The nodes of `four_lemurs`.
const a: Node = 0
const b: Node = 1
const c: Node = 2
const d: Node = 3
const p: Node = 4
const q: Node = 5
const r: Node = 6
const s: Node = 7

fn four_lemurs() -> Ancestry {
  four_lemurs_with([(10, q), (50, r), (50, p), (60, d), (80, p), (80, r), (90, s)])
}

// Each mutation is a position and a node.
fn four_lemurs_with(mutations: [(Int, Node)]) -> Ancestry {
  var builder = Builder(100)
  for _ in 0..4 { _ = builder.add_animal() }
  for age in [10, 20, 50, 80] { _ = builder.add_ancestor(age) }
  builder.add_tree(0, 40, [(a, p), (b, p), (p, r), (c, q), (d, q), (q, r)])
  builder.add_tree(40, 70, [(a, p), (b, p), (p, q), (c, q), (q, r), (d, r)])
  builder.add_tree(70, 100, [(a, p), (d, p), (p, r), (b, q), (c, q), (q, s), (r, s)])
  for (position, node) in mutations { _ = builder.add_mutation(position, node) }
  builder.finish()
}

fn span(left: Int, right: Int) -> Region { Region { left, right } }

fn nodes_of(ancestry: Ancestry) -> List<Node> {
  List.filled_by(ancestry.node_count(), number => Node(number))
}

fn ages_of(ancestry: Ancestry) -> List<Int> { nodes_of(ancestry).map(node => ancestry.age(node)) }

// Each is a child, a parent and a span. They're sorted.
fn links_of(ancestry: Ancestry) -> List<(Node, Node, Int, Int)> {
  ancestry.links().map(link => (link.child, link.parent, link.left, link.right)).sorted()
}

// Each is a position and a node.
fn places_of(ancestry: Ancestry) -> List<(Int, Node)> {
  mutations_of(ancestry).map(mutation => {
    (ancestry.place(mutation).position, ancestry.place(mutation).node)
  })
}

fn mutations_of(ancestry: Ancestry) -> List<Mutation> {
  List.filled_by(ancestry.mutation_count(), number => Mutation(number))
}

fn carriers_of(ancestry: Ancestry) -> List<List<Node>> {
  mutations_of(ancestry).map(mutation => ancestry.carriers(mutation))
}

fn tree_starts(ancestry: Ancestry) -> List<Int> {
  var cursor = ancestry.first_tree(), starts: List<Int> = [0]
  while cursor.next() { starts.push(cursor.left()) }
  starts
}

// Expects that a cut has just these of the original's nodes and mutations, asked either way.
fn expect_kept(original: Ancestry, cut: Ancestry, nodes: [Node], mutations: [Mutation]) {
  expect nodes_of(cut).map(node => cut.original_node(node)) == nodes
  expect mutations_of(cut).map(mutation => cut.original_mutation(mutation)) == mutations
  for node in nodes_of(original) {
    expect cut.node_from_original(node) == nodes.find(node).map(at => Node(at))
  }

  for mutation in mutations_of(original) {
    expect cut.mutation_from_original(mutation) == mutations.find(mutation).map(at => Mutation(at))
  }
}

test "an ancestor leaves each tree in which it no longer joins two lines" {
  original = four_lemurs()
  cut = original.cut([a, b, c])
  expect_kept(original, cut, [a, b, c, p, q, r, s], [0, 1, 2, 4, 6])
  expect ages_of(cut) == [0, 0, 0, 10, 20, 50, 80] and cut.animals == [0, 1, 2]
  expect cut.tree_count() == 3
    and links_of(cut) == [
      (0, 3, 0, 70),
      (0, 6, 70, 100),
      (1, 3, 0, 70),
      (1, 4, 70, 100),
      (2, 4, 40, 100),
      (2, 5, 0, 40),
      (3, 4, 40, 70),
      (3, 5, 0, 40),
      (4, 6, 70, 100),
    ]

  expect places_of(cut) == [(10, 2), (50, 4), (50, 3), (80, 0), (90, 6)]
  expect carriers_of(cut) == [[c], [c], [a, b], [a], [a, b, c]]
  distances = cut.distances()
  for (one, other, mean) in [(a, b, 31.0), (a, c, 50.0), (b, c, 32.0)] {
    expect distances.mean(one, other) == mean and distances.joined_length(one, other) == 100
  }

  expect original.node_count() == 8 and original.link_count() == 13
  expect original.mutation_count() == 7 and cut.is_cut() and not original.is_cut()
}

test "animals may repeat, and trees that become equal are one" {
  cut = four_lemurs().cut([d, a, d])
  expect_kept(four_lemurs(), cut, [a, d, p, r], [0, 1, 2, 3, 4, 6])
  expect ages_of(cut) == [0, 0, 10, 50] and cut.tree_count() == 2
  expect links_of(cut) == [(0, 2, 70, 100), (0, 3, 0, 70), (1, 2, 70, 100), (1, 3, 0, 70)]
  expect places_of(cut) == [(10, 1), (50, 3), (50, 0), (60, 1), (80, 2), (90, 2)]
  expect cut.carriers(1) == [1] and cut.distances().mean(0, 1) == 38.0
}

test "regions may come in any order, and touch or overlap" {
  cut = four_lemurs().cut([a, b], [span(75, 90), span(10, 30), span(20, 45), span(45, 50)])
  expect_kept(four_lemurs(), cut, [a, b, p, s], [4])
  expect ages_of(cut) == [0, 0, 10, 80] and tree_starts(cut) == [0, 10, 50, 75, 90]
  expect links_of(cut) == [(0, 2, 10, 50), (0, 3, 75, 90), (1, 2, 10, 50), (1, 3, 75, 90)]
  expect places_of(cut) == [(80, 0)]
  expect cut.distances().mean(0, 1) == 1600.0 / 55.0 and cut.distances().joined_length(0, 1) == 55
}

test "distances are averaged over several regions, with a tree of no links between each two" {
  cut = four_lemurs().cut([a, b, c, d], [span(10, 20), span(30, 50), span(60, 65), span(90, 95)])
  distances = cut.distances()
  for (one, other, mean) in [(a, b, 18.75), (a, c, 42.5), (c, d, 38.75)] {
    expect distances.mean(one, other) == mean and distances.joined_length(one, other) == 40
  }

  expect distances.joined_length(a, a) == 100
  expect cut.tree_count() == 10 and cut.tree_at(25).pairs() == []
}

test "a cut of a cut is the same as one cut" {
  source = if each(false, true) { four_lemurs().cut([a, b, c]) } else { four_lemurs() }
  cut = source.cut([a, c], [span(30, 80)])
  expect_kept(source, cut, if source.is_cut() { [a, c, 4, 5, 6] } else { [a, c, q, r, s] }, [1, 2])
  expect ages_of(cut) == [0, 0, 20, 50, 80]
    and links_of(cut) == [
      (0, 2, 40, 70),
      (0, 3, 30, 40),
      (0, 4, 70, 80),
      (1, 2, 40, 70),
      (1, 3, 30, 40),
      (1, 4, 70, 80),
    ]

  expect places_of(cut) == [(50, 2), (50, 0)]
  expect cut.distances().mean(0, 1) == 38.0 and cut.distances().joined_length(0, 1) == 50
}

test "one animal, no regions or no animals leave one tree with no links" {
  original = four_lemurs()
  (alone, nowhere, empty) = (original.cut([c]), original.cut([a, b], []), original.cut([]))
  expect_kept(original, alone, [c], [0, 1, 6])
  expect_kept(original, nowhere, [a, b], [])
  expect_kept(original, empty, [], [])
  for cut in [alone, nowhere, empty] {
    expect cut.length == 100 and cut.tree_count() == 1 and cut.link_count() == 0
  }

  expect alone.node_count() == 1 and nowhere.node_count() == 2 and empty.node_count() == 0
  expect places_of(alone) == [(10, 0), (50, 0), (90, 0)] and carriers_of(alone) == [[0], [0], [0]]
  expect nowhere.mutation_count() == 0 and empty.mutation_count() == 0
  expect nowhere.distances().mean(0, 1) is none
}

test "a refusal names the ancestor or the region" {
  original = four_lemurs()
  expect original.cut([a, p]) fails :not_an_animal(4)
  expect original.cut([a, q, p], [span(9, 9)]) fails :not_an_animal(5)
  for bad in [span(30, 30), span(40, 30), span(-1, 10), span(90, 101)] {
    for regions in [[bad][..], [span(0, 100), bad][..], [bad, span(7, 7)][..]] {
      expect original.cut([a], regions) fails :bad_region(named) and named == bad
    }
  }

  expect links_of(original.cut([a, b], [span(99, 100)])) == [(0, 2, 99, 100), (1, 2, 99, 100)]
  expect "{CutRefusal.not_an_animal(p)}" == "node 4 isn't an animal"
  expect "{CutRefusal.bad_region(span(40, 30))}"
    == "the region 40..30 is empty, reversed or leaves the chromosome"
}

// Node 0 is the mother of the animals 1 and 2, but of 2 only on 0..6.
fn mother_and_young() -> Ancestry {
  var builder = Builder(10)
  for age in [5, 0, 0] { _ = builder.add_animal(age) }
  _ = builder.add_ancestor(30)
  builder.add_tree(0, 6, [(1, 0), (0, 3), (2, 0)])
  builder.add_tree(6, 10, [(1, 0), (0, 3), (2, 3)])
  _ = builder.add_mutation(8, 0)
  builder.finish()
}

test "an animal that stays without being kept is a plain ancestor" {
  cut = mother_and_young().cut([1, 2])
  expect ages_of(cut) == [5, 0, 0, 30] and cut.animals == [1, 2] and not cut.is_animal(0)
  expect links_of(cut) == [(1, 0, 0, 6), (1, 3, 6, 10), (2, 0, 0, 6), (2, 3, 6, 10)]
  expect places_of(cut) == [(8, 1)] and cut.carriers(0) == [1]
  expect cut.distances().mean(1, 2) == 15.0
}

test "a kept animal stays with just one child" {
  cut = mother_and_young().cut([0, 1])
  expect links_of(cut) == [(1, 0, 0, 10)] and cut.distances().mean(0, 1) == 2.5
  expect cut.carriers(0) == [0, 1]
}

test "keeping everything still drops an ancestor where it has one child" {
  original = four_lemurs()
  cut = original.cut(original.animals)
  expect_kept(original, cut, nodes_of(original), [0, 1, 2, 3, 4, 6])
  expect cut.node_count() == 8 and cut.link_count() == 12
  expect cut.tree_at(70).pairs() == [(a, p), (b, q), (c, q), (d, p), (p, s), (q, s)]
  expect places_of(cut) == [(10, q), (50, r), (50, p), (60, d), (80, p), (90, s)]
  for one in original.animals {
    for other in original.animals {
      expect cut.distances().mean(one, other) == original.distances().mean(one, other)
    }
  }
}

test "a minimum leaves out the mutations with fewer carriers" {
  original = four_lemurs()
  cut = original.cut([a, b, c, d], min_carriers: 2)
  expect_kept(original, cut, nodes_of(original), [0, 1, 2, 4, 6])
  expect places_of(cut) == [(10, q), (50, r), (50, p), (80, p), (90, s)]
  expect carriers_of(cut) == [[c, d], [c, d], [a, b], [a, d], [a, b, c, d]]
  expect cut.mutation_from_original(4) == 3 and cut.tree_at(70).mutations() == [3, 4]
}

test "a minimum may be all of the kept animals, or more" {
  original = four_lemurs()
  minimum = each(4, 5, Int.max_value())
  cut = original.cut([a, b, c, d], min_carriers: minimum)
  expect_kept(original, cut, nodes_of(original), if minimum == 4 { [6] } else { [] })
  expect cut.node_count() == 8 and cut.tree_count() == 3 and cut.link_count() == 12
  expect cut.distances().mean(a, b) == 31.0
  expect_kept(original, original.cut([], min_carriers: minimum), [], [])
  expect_kept(original, original.cut([a], [], minimum), [a], [])
}

test "animals that aren't kept don't count as carriers" {
  original = four_lemurs()
  cut = original.cut([a, b, c], min_carriers: 2)
  expect_kept(original, cut, [a, b, c, p, q, r, s], [2, 6])
  expect places_of(cut) == [(50, 3), (90, 6)]
  expect cut.node_count() == 7 and cut.tree_count() == 3 and cut.link_count() == 9
  for (one, other, mean) in [(a, b, 31.0), (a, c, 50.0), (b, c, 32.0)] {
    expect cut.distances().mean(one, other) == mean
  }

  for full in [original.cut([a, b, c], min_carriers: 1), original.cut([a, b, c])] {
    expect_kept(original, full, [a, b, c, p, q, r, s], [0, 1, 2, 4, 6])
  }
}

test "an animal that's listed twice counts as one carrier" {
  cut = four_lemurs().cut([d, a, d], min_carriers: 2)
  expect_kept(four_lemurs(), cut, [a, d, p, r], [4, 6])
  expect places_of(cut) == [(80, 2), (90, 2)]
}

test "a minimum can be given with regions" {
  original = four_lemurs()
  cut = original.cut([a, b, c, d], [span(0, 50), span(55, 85)], min_carriers: 2)
  expect_kept(original, cut, nodes_of(original), [0, 4])
  expect places_of(cut) == [(10, q), (80, p)]
}

test "a minimum doesn't apply to a later cut" {
  first = four_lemurs().cut([a, b, c], min_carriers: 2)
  cut = first.cut([a, c])
  expect_kept(first, cut, [a, c, 4, 5, 6], [0, 1])
  expect places_of(cut) == [(50, 0), (90, 4)] and cut.age(4) == 80
}

test "a minimum below 1 is refused, unless a node or a region is bad too" {
  original = four_lemurs()
  minimum = each(0, -3, Int.min_value())
  expect original.cut([a, b], min_carriers: minimum) fails :bad_minimum(named) and named == minimum
  expect original.cut([], [], minimum) fails :bad_minimum(_)
  expect original.cut([a, p], min_carriers: minimum) fails :not_an_animal(4)
  expect original.cut([a], [span(40, 30)], minimum) fails :bad_region(region)
    and region == span(40, 30)
  expect "{CutRefusal.bad_minimum(-3)}"
    == "the minimum number of carriers is -3, but has to be at least 1"
}

test "a rare mutation stays if its carrier would otherwise inherit a common one" {
  // At 50, C and D carry mutation 1. A descends from its branch too, but carries mutation 2.
  original = four_lemurs()
  cut = original.cut([a, c, d], [span(50, 51)], min_carriers: 2)
  expect_kept(original, cut, [a, c, d, q, r], [1, 2])
  expect carriers_of(cut) == [[1, 2], [0]]

  // All three descend from the branch of mutation 1, but it's the carriers that count.
  expect original.cut([a, c, d], [span(50, 51)], min_carriers: 3).mutation_count() == 0
}

test "a rare mutation on an animal's own branch stays below a common one on the root" {
  original = four_lemurs_with([(10, r), (10, a)])
  cut = original.cut([a, c, d], min_carriers: 2)
  expect_kept(original, cut, [a, c, d, p, q, r, s], [0, 1])
  expect carriers_of(cut) == [[1, 2], [0]]
}

test "a rare mutation stays if it replaced a rare one that stays" {
  // Each of the animals 0 to 2 is the next one's parent, and 0 is the parent of 4 too.
  var builder = Builder(10)
  for age in [3, 2, 1, 0, 0] { _ = builder.add_animal(age) }
  builder.add_tree(0, 10, [(1, 0), (2, 1), (3, 2), (4, 0)])
  for node in [3, 0, 2, 1] { _ = builder.add_mutation(5, Node(node)) }
  original = builder.finish()
  expect carriers_of(original.cut(original.animals, min_carriers: 2)) == [[3], [0, 4], [2], [1]]
  expect original.cut([0, 1, 2, 3], min_carriers: 2).mutation_count() == 0
}

// What to keep of a drawn study. The lists are in no order, and may be empty or have repeats.
data Choice { animals: List<Node>, regions: List<Region> }

fn Choice.any(edit rng: random.Rng, plain: Plain) -> Choice {
  length = plain.trees.size
  regions = List.filled_by(rng.below(5), _ => {
    left = rng.below(length)
    span(left, rng.between(left + 1, if rng.chance(0.5) { length } else { min(left + 3, length) }))
  })

  count = rng.below(2 * plain.animals.size + 1)
  Choice {
    animals: List.filled_by(count, _ => plain.animals[rng.below(plain.animals.size)]),
    regions: if rng.chance(0.2) { [span(0, length)] } else { regions },
  }
}

fn expect_same(found: Ancestry, expected: Ancestry) {
  expect found.length == expected.length and found.animals == expected.animals
  expect ages_of(found) == ages_of(expected) and links_of(found) == links_of(expected)
  expect tree_starts(found) == tree_starts(expected) and places_of(found) == places_of(expected)
}

test "a cut is the plain one, and so is a cut of that" (seed: Int) {
  var rng = random.new(seed)
  var plain = Plain.any_study(edit rng)
  var ancestry = plain.build(edit rng)
  for _ in 0..2 {
    Choice { animals, regions } = Choice.any(edit rng, plain)
    minimum = if rng.chance(0.5) { 1 } else { rng.between(2, 4) }
    cut = ancestry.cut(animals, regions, minimum)
    expect_kept(
      ancestry,
      cut,
      plain.cut_nodes(animals, regions),
      plain.cut_mutations(animals, regions, minimum),
    )
    plain = plain.cut(animals, regions, minimum)
    expect_same(cut, plain.build(edit rng))
    ancestry = cut
  }
}

// These ask the package about both ancestries, and don't use the plain version's idea of a cut.
test "cutting changes no answer about the kept animals at the kept positions" (seed: Int) {
  var rng = random.new(seed)
  plain = Plain.any_study(edit rng)
  (original, choice) = (plain.build(edit rng), Choice.any(edit rng, plain))
  cut = original.cut(choice.animals, choice.regions)
  expect cut.animals.map(animal => cut.original_node(animal))
    == Set.of(choice.animals).keys().sorted()

  positions = List.filled_by(cut.length, at => at).filter(at => is_in(choice.regions, at))
  distances = cut.distances()
  for at, one in cut.animals {
    for other in cut.animals[..at] {
      (old_one, old_other) = (cut.original_node(one), cut.original_node(other))
      var paths = List<Int>()
      for position in positions {
        top = original.tree_at(position).common_ancestor(old_one, old_other)
        expect cut.tree_at(position)
            .common_ancestor(one, other)
            .map(node => cut.original_node(node))
          == top
        if top is some(node) {
          paths.push(2 * original.age(node) - original.age(old_one) - original.age(old_other))
        }
      }

      expect distances.joined_length(one, other) == paths.size
      expect distances.mean(one, other)
        == if paths.is_empty() { none } else { F64(paths.sum()) / F64(2 * paths.size) }
    }
  }

  var cursor = cut.first_tree()
  for mutation in mutations_of(original) {
    if not is_in(choice.regions, original.place(mutation).position) { continue }
    carriers = if cut.mutation_from_original(mutation) is some(kept) {
      cursor.carriers(kept)
    } else {
      []
    }

    expect carriers.map(animal => cut.original_node(animal))
      == original.carriers(mutation).filter(animal => choice.animals.has(animal))
  }
}

test "a cut holds nothing needless" (seed: Int) {
  var rng = random.new(seed)
  plain = Plain.any_study(edit rng)
  Choice { animals, regions } = Choice.any(edit rng, plain)
  cut = plain.build(edit rng).cut(animals, regions)

  var used = Set.of(cut.animals)
  for position in 0..cut.length {
    tree = cut.tree_at(position)
    for (child, parent) in tree.pairs() {
      expect is_in(regions, position)
      expect [child, parent].all(node => cut.is_animal(node) or tree.children(node).size >= 2)
      used.add(parent)
    }
  }

  expect used.size == cut.node_count()
  for mutation in mutations_of(cut) {
    expect is_in(regions, cut.place(mutation).position) and not cut.carriers(mutation).is_empty()
  }
}

test "a minimum loses no common mutation, and changes no carrier, node, tree or distance" (
  seed: Int,
) {
  var rng = random.new(seed)
  plain = Plain.any_study(edit rng)
  (original, choice) = (plain.build(edit rng), Choice.any(edit rng, plain))
  minimum = rng.between(2, 5)
  full = original.cut(choice.animals, choice.regions)
  cut = original.cut(choice.animals, choice.regions, minimum)
  expect nodes_of(cut).map(node => cut.original_node(node))
    == nodes_of(full).map(node => full.original_node(node))
  expect cut.animals == full.animals and ages_of(cut) == ages_of(full)
  expect links_of(cut) == links_of(full) and tree_starts(cut) == tree_starts(full)
  (distances, full_distances) = (cut.distances(), full.distances())
  for one in cut.animals {
    for other in cut.animals {
      expect distances.mean(one, other) == full_distances.mean(one, other)
    }
  }

  var cursor = cut.first_tree()
  for mutation in mutations_of(original) {
    carriers = original.carriers(mutation).filter(animal => choice.animals.has(animal))
    if cut.mutation_from_original(mutation) is some(kept) {
      expect cursor.carriers(kept).map(animal => cut.original_node(animal)) == carriers
      expect cursor.mutations().has(kept)
    } else {
      expect carriers.size < minimum or not is_in(choice.regions, original.place(mutation).position)
    }
  }
}

test "regions far apart on a long chromosome have the plain trees" {
  var rng = random.new(each(0..3))
  plain = Plain.recombining(edit rng, 12, 900)
  kept = rng.sample(plain.animals, 7)
  regions = List.filled_by(8, at => span(110 * at + rng.below(100), 110 * at + 103))
  cut = plain.build(edit rng).cut(kept, regions)
  for region in regions {
    for position in [region.left, region.right - 1] {
      pairs = cut.tree_at(position).pairs()
      expect pairs.map(((child, parent)) => (cut.original_node(child), cut.original_node(parent)))
        == plain.pruned_pairs(position, kept)
    }
  }
}

test "the largest ages and positions can be cut" {
  most = Int.max_value()
  var builder = Builder(most)
  for age in [0, 0, most] { _ = builder.add_animal(age) }
  builder.add_tree(0, most, [(0, 2), (1, 2)])
  _ = builder.add_mutation(most - 1, 2)
  original = builder.finish()

  cut = original.cut([0, 1], [span(most - 1, most), span(0, 1)])
  expect tree_starts(cut) == [0, 1, most - 1] and places_of(cut) == [(most - 1, 2)]
  expect cut.distances().mean(0, 1) == F64(most) and cut.distances().joined_length(0, 1) == 2
  expect original.cut([0], [span(most, Int.min_value())]) fails :bad_region(_)
}

test "a minimum works on the longest chromosomes" {
  length = each((1 << 56) + 1, 1 << 62, Int.max_value())
  var builder = Builder(length)
  for _ in 0..2 { _ = builder.add_animal() }
  parent = builder.add_ancestor(10)
  builder.add_tree(0, length, [(a, parent), (b, parent)])
  _ = builder.add_mutation(5, a)
  _ = builder.add_mutation(length - 1, parent)
  original = builder.finish()

  cut = original.cut([a, b], min_carriers: 2)
  expect_kept(original, cut, [a, b, parent], [1])
  expect places_of(cut) == [(length - 1, parent)] and carriers_of(cut) == [[a, b]]
  expect original.cut([a, b], min_carriers: 3).mutation_count() == 0
}

// Returns rising numbers from 0. The last is within 1 of a power of two, and often a large one.
fn any_scale(edit rng: random.Rng, count: Size) -> List<Int> {
  bits = rng.between(if rng.chance(0.5) { 8 } else { 55 }, 63)
  last = if bits == 63 { Int.max_value() } else { (1 << bits) + rng.between(-1, 1) }
  var numbers = Set.of([0, last])
  while numbers.size < count {
    gap = rng.below(last) >> rng.below(bits)
    numbers.add(if rng.chance(0.5) { gap } else { last - gap })
  }

  numbers.keys().sorted()
}

// Position p becomes `starts[p]..starts[p + 1]`, with its mutations at the end, and age t becomes
// `times[t]`.
fn stretched(small: Ancestry, starts: [Int], times: [Int]) -> Ancestry {
  var builder = Builder(starts[small.length])
  for node in nodes_of(small) {
    age = times[small.age(node)]
    _ = if small.is_animal(node) { builder.add_animal(age) } else { builder.add_ancestor(age) }
  }

  for link in small.links() {
    builder.add_link(Link { ..link, left: starts[link.left], right: starts[link.right] })
  }

  for (position, node) in places_of(small) {
    _ = builder.add_mutation(starts[position + 1] - 1, node)
  }

  builder.finish()
}

test "a cut is the same at any scale of length, positions and ages" (seed: Int) {
  var rng = random.new(seed)
  plain = Plain.any_study(edit rng)
  (small, choice) = (plain.build(edit rng), Choice.any(edit rng, plain))
  ages = Set.of(plain.ages).keys().sorted()
  (starts, scale) = (any_scale(edit rng, small.length + 1), any_scale(edit rng, ages.size))
  var times = List.filled(1 + ages[ages.size - 1], 0)
  for at, age in ages { times[age] = scale[at] }

  regions = choice.regions.map(region => span(starts[region.left], starts[region.right]))
  for minimum in 1..=3 {
    cut = stretched(small, starts, times).cut(choice.animals, regions, minimum)
    expected = small.cut(choice.animals, choice.regions, minimum)
    expect_same(cut, stretched(expected, starts, times))
    expect carriers_of(cut) == carriers_of(expected)
  }
}

// The rest are shapes that would take minutes if the work grew with the square of their size.

test "a very deep line with a mutation on every branch is cut to its ends" {
  depth = 100_000
  var builder = Builder(10)
  (low, high) = (builder.add_animal(), builder.add_animal())
  line = List.filled_by(depth, at => builder.add_ancestor(at + 1))
  builder.add_tree(0, 10, List.filled_by(depth - 1, at => (line[at], line[at + 1])))
  builder.add_tree(0, 10, [(low, line[0]), (high, line[depth - 1])])
  for node in line { _ = builder.add_mutation(3, node) }

  cut = builder.finish().cut([low, high])
  expect links_of(cut) == [(0, 2, 0, 10), (1, 2, 0, 10)] and cut.age(2) == depth
  expect places_of(cut) == [(3, 0), (3, 2)] and carriers_of(cut) == [[0], [1]]
}

// One animal changes its parent at every position, and each position has a mutation on that animal.
fn restless_flock(animal_count: Size, length: Size) -> Ancestry {
  var builder = Builder(length)
  animals = List.filled_by(animal_count, _ => builder.add_animal())
  (mother, root) = (builder.add_ancestor(1), builder.add_ancestor(2))
  builder.add_tree(0, length, animals[1..].map(animal => (animal, mother)) + [(mother, root)])
  for left in 0..length {
    parent = builder.add_ancestor(3)
    builder.add_tree(left, left + 1, [(animals[0], parent), (root, parent)])
    _ = builder.add_mutation(left, animals[0])
  }

  builder.finish()
}

test "a cut doesn't read every tree whole, or start each region afresh" {
  original = restless_flock(50_000, 50_000)
  cut = original.cut(original.animals)
  expect cut.link_count() == 49_999 + 2 * 50_000 and cut.mutation_count() == 50_000

  striped = original.cut([0, 1], List.filled_by(25_000, at => span(2 * at, 2 * at + 1)))
  expect striped.link_count() == 50_000 and striped.mutation_count() == 25_000
}

// Each rung has one more animal below it than the last. The two lowest rungs swap their animals at
// every position, and the regions' ends make the whole ladder come and go.
test "a minimum doesn't count a deep tree afresh for each change or mutation" {
  (height, length) = (60_000, 60_000)
  var builder = Builder(length)
  animals = List.filled_by(height, _ => builder.add_animal())
  rungs = [animals[0]] + List.filled_by(height - 1, at => builder.add_ancestor(at + 1))
  builder.add_tree(0, length, List.filled_by(height - 1, at => (rungs[at], rungs[at + 1])))
  builder.add_tree(0, length, List.filled_by(height - 3, at => (animals[at + 3], rungs[at + 3])))
  for left in 0..length {
    builder.add_tree(left, left + 1, [
      (animals[1], rungs[1 + left % 2]),
      (animals[2], rungs[2 - left % 2]),
    ])
    _ = builder.add_mutation(left, rungs[left])
  }

  // At the last position, the top rung's mutation is replaced in each animal of the lower half.
  for animal in animals[..height / 2] { _ = builder.add_mutation(length - 1, animal) }

  original = builder.finish()
  regions = List.filled_by(6, at => span(10_000 * at + 1, 10_000 * at + 10_000))
  cut = original.cut(animals, regions, min_carriers: height / 2)
  expect cut.original_mutation(0) == Mutation(height / 2 - 1) and cut.mutation_count() == height - 2
  expect original.cut(animals, [span(length - 1, length)], height / 2 + 1).mutation_count() == 0
}

test "a narrow cut doesn't read the rest of the study, or keep room for it" {
  original = restless_flock(3, 100_000)
  for left in 0..100_000 by 25 {
    cut = original.cut([0, 1], [span(left, left + 2)])
    expect cut.node_count() == 4 and cut.original_mutation(1) == Mutation(left + 1)
    expect cut.byte_size() < 1000
    thinned = original.cut([0, 1], [span(left, left + 2)], min_carriers: 2)
    expect thinned.mutation_count() == 0 and thinned.byte_size() < 1000
  }
}

test "the distances of a cut don't start afresh in each region" {
  set_time_limit(60s)
  var builder = Builder(1_000_000)
  builder.add_tree(0, 1_000_000, add_ladder(edit builder, 1000))
  original = builder.finish()
  regions = List.filled_by(1000, at => span(1000 * at, 1000 * at + 500))
  distances = original.cut(original.animals, regions).distances()
  expect distances.mean(0, 1) == 1.0 and distances.joined_length(0, 1) == 500_000
  expect distances.mean(3, 700) == 700.0 and distances.joined_length(3, 700) == 500_000
}

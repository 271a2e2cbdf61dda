// Cuts of drawn studies, compared with the plain version and with the original.

import random
import ./ancestry { Node, Region }
import ./contents {
  ages_of, carriers_of, expect_kept, expect_same, links_of, mutations_of, nodes_of, span,
  tree_starts,
}
import ./plain { Plain, is_in }
import ./scale { Scale }

// What to keep of a drawn study. The lists are in no order, and may be empty or have repeats.
data Choice { animals: List<Node>, regions: List<Region> }

fn Choice.any(edit rng: random.Rng, plain: Plain) -> Choice {
  length = plain.trees.size
  regions = List.filled_by(rng.below(5), _ => {
    left = rng.below(length)
    span(left, rng.between(left + 1, if rng.chance(0.5) { length } else { min(left + 3, length) }))
  })

  count = rng.below(2 * plain.animals.size + 1)
  Choice {
    animals: List.filled_by(count, _ => plain.animals[rng.below(plain.animals.size)]),
    regions: if rng.chance(0.2) { [span(0, length)] } else { regions },
  }
}

test "a cut is the plain one, and so is a cut of that" (seed: Int) {
  var rng = random.new(seed)
  var plain = Plain.any_study(edit rng)
  var ancestry = plain.build(edit rng)
  for _ in 0..2 {
    Choice { animals, regions } = Choice.any(edit rng, plain)
    minimum = if rng.chance(0.5) { 1 } else { rng.between(2, 4) }
    cut = ancestry.cut(animals, regions, minimum)
    expect_kept(
      ancestry,
      cut,
      plain.cut_nodes(animals, regions),
      plain.cut_mutations(animals, regions, minimum),
    )
    plain = plain.cut(animals, regions, minimum)
    expect_same(cut, plain.build(edit rng))
    ancestry = cut
  }
}

// These ask the package about both ancestries, and don't use the plain version's idea of a cut.
test "cutting changes no answer about the kept animals at the kept positions" (seed: Int) {
  var rng = random.new(seed)
  plain = Plain.any_study(edit rng)
  (original, choice) = (plain.build(edit rng), Choice.any(edit rng, plain))
  cut = original.cut(choice.animals, choice.regions)
  expect cut.animals.map(animal => cut.original_node(animal))
    == Set.of(choice.animals).keys().sorted()

  positions = List.filled_by(cut.length, at => at).filter(at => is_in(choice.regions, at))
  distances = cut.distances()
  for at, one in cut.animals {
    for other in cut.animals[..at] {
      (old_one, old_other) = (cut.original_node(one), cut.original_node(other))
      var paths = List<Int>()
      for position in positions {
        top = original.tree_at(position).common_ancestor(old_one, old_other)
        expect cut.tree_at(position)
            .common_ancestor(one, other)
            .map(node => cut.original_node(node))
          == top
        if top is some(node) {
          paths.push(2 * original.age(node) - original.age(old_one) - original.age(old_other))
        }
      }

      expect distances.joined_length(one, other) == paths.size
      expect distances.mean(one, other)
        == if paths.is_empty() { none } else { F64(paths.sum()) / F64(2 * paths.size) }
    }
  }

  var cursor = cut.first_tree()
  for mutation in mutations_of(original) {
    if not is_in(choice.regions, original.place(mutation).position) { continue }
    carriers = if cut.mutation_from_original(mutation) is some(kept) {
      cursor.carriers(kept)
    } else {
      []
    }

    expect carriers.map(animal => cut.original_node(animal))
      == original.carriers(mutation).filter(animal => choice.animals.has(animal))
  }
}

test "a cut holds nothing needless" (seed: Int) {
  var rng = random.new(seed)
  plain = Plain.any_study(edit rng)
  Choice { animals, regions } = Choice.any(edit rng, plain)
  cut = plain.build(edit rng).cut(animals, regions)

  var used = Set.of(cut.animals)
  for position in 0..cut.length {
    tree = cut.tree_at(position)
    for (child, parent) in tree.pairs() {
      expect is_in(regions, position)
      expect [child, parent].all(node => cut.is_animal(node) or tree.children(node).size >= 2)
      used.add(parent)
    }
  }

  expect used.size == cut.node_count()
  for mutation in mutations_of(cut) {
    expect is_in(regions, cut.place(mutation).position) and not cut.carriers(mutation).is_empty()
  }
}

test "a minimum loses no common mutation, and changes no carrier, node, tree or distance" (
  seed: Int,
) {
  var rng = random.new(seed)
  plain = Plain.any_study(edit rng)
  (original, choice) = (plain.build(edit rng), Choice.any(edit rng, plain))
  minimum = rng.between(2, 5)
  full = original.cut(choice.animals, choice.regions)
  cut = original.cut(choice.animals, choice.regions, minimum)
  expect nodes_of(cut).map(node => cut.original_node(node))
    == nodes_of(full).map(node => full.original_node(node))
  expect cut.animals == full.animals and ages_of(cut) == ages_of(full)
  expect links_of(cut) == links_of(full) and tree_starts(cut) == tree_starts(full)
  (distances, full_distances) = (cut.distances(), full.distances())
  for one in cut.animals {
    for other in cut.animals {
      expect distances.mean(one, other) == full_distances.mean(one, other)
    }
  }

  var cursor = cut.first_tree()
  for mutation in mutations_of(original) {
    carriers = original.carriers(mutation).filter(animal => choice.animals.has(animal))
    if cut.mutation_from_original(mutation) is some(kept) {
      expect cursor.carriers(kept).map(animal => cut.original_node(animal)) == carriers
      expect cursor.mutations().has(kept)
    } else {
      expect carriers.size < minimum or not is_in(choice.regions, original.place(mutation).position)
    }
  }
}

test "regions far apart on a long chromosome have the plain trees" {
  var rng = random.new(each(0..3))
  plain = Plain.recombining(edit rng, 12, 900)
  kept = rng.sample(plain.animals, 7)
  regions = List.filled_by(8, at => span(110 * at + rng.below(100), 110 * at + 103))
  cut = plain.build(edit rng).cut(kept, regions)
  for region in regions {
    for position in [region.left, region.right - 1] {
      pairs = cut.tree_at(position).pairs()
      expect pairs.map(((child, parent)) => (cut.original_node(child), cut.original_node(parent)))
        == plain.pruned_pairs(position, kept)
    }
  }
}

test "a cut is the same at any scale of length, positions and ages" (seed: Int) {
  var rng = random.new(seed)
  plain = Plain.any_study(edit rng)
  (small, choice) = (plain.build(edit rng), Choice.any(edit rng, plain))
  scale = Scale.any(edit rng, plain)
  regions =
    choice.regions.map(region => span(scale.starts[region.left], scale.starts[region.right]))
  for minimum in 1..=3 {
    cut = scale.stretched(small).cut(choice.animals, regions, minimum)
    expected = small.cut(choice.animals, choice.regions, minimum)
    expect_same(cut, scale.stretched(expected))
    expect carriers_of(cut) == carriers_of(expected)
  }
}

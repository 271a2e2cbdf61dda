import random
import ./ancestry { Builder }
import ./plain { Plain }

test "the counts and the nearest ancestors are the plain ones, after any advances" (seed: Int) {
  var rng = random.new(seed)
  plain = Plain.any(edit rng, 1 + rng.below(30), 1 + rng.below(60))
  ancestry = plain.build(edit rng)
  var headcount = Headcount(ancestry, 0), position = rng.below(3)
  while position < ancestry.length {
    headcount.advance_to(position)
    lineages = plain.animals.map(animal => plain.lineage(position, animal))
    for node in plain.nodes() {
      expect headcount.of(node) == lineages.count(lineage => lineage.has(node))
    }

    nodes = rng.sample(plain.nodes(), rng.below(plain.ages.size + 1))
      .sorted_by(node => -ancestry.age(node))
    expect headcount.nearest_above(nodes) == nodes.map(node => {
      plain.lineage(position, node)[1..].filter_map(above => nodes.find(above)).first()
    })

    position += rng.below(if rng.chance(0.9) { 3 } else { 20 })
  }
}

test "animals and ancestors that take over each other's slots are counted as themselves" {
  // With this many animals, none has a slot of its own. Each node but the last has one link, to
  // that.
  count = 7000
  var builder = Builder(count)
  nodes = List.filled_by(count, at => {
    if at % 5 < 3 { builder.add_animal() } else { builder.add_ancestor(0) }
  })

  top = builder.add_ancestor(1)
  for at, node in nodes { builder.add_tree(at, at + 1, [(node, top)]) }
  ancestry = builder.finish()
  expect ancestry.table.tenancy.slot_count < 1000

  var headcount = Headcount(ancestry, 0)
  for position in 0..count {
    headcount.advance_to(position)
    expect headcount.of(top) == Int(position % 5 < 3)
    for node in nodes[max(0, position - 5)..min(count, position + 5)] {
      expect headcount.of(node) == Int(ancestry.is_animal(node))
    }
  }
}

import random
import ./ancestry { Mutation }
import ./carriers
import ./plain { Plain }

test "it gives the plain carriers after any moves, and meets no dead end twice" (seed: Int) {
  var rng = random.new(seed)
  var plain = Plain.any(edit rng, 1 + rng.below(30), 1 + rng.below(40))
  plain.animals = rng.sample(plain.nodes(), rng.below(plain.ages.size / 3 + 1)).sorted()
  plain.mutate(edit rng, plain.any_positions(edit rng, 60))
  ancestry = plain.build(edit rng)
  var tree = Tree(ancestry.table, 0)
  var live = LiveForest(ancestry, tree, Forest.of(tree.parents))
  for number, place in plain.places {
    mutation = Mutation(number)
    expected = plain.carriers(mutation)
    tree.move_to(ancestry.table.tree_at(place.position))
    live.catch_up(ancestry, tree)
    first = carriers.by_descent(ancestry, tree, live.forest, mutation)
    live.prune(ancestry, tree, first.dead_ends)
    second = carriers.by_descent(ancestry, tree, live.forest, mutation)
    expect first.carriers == expected and second.carriers == expected and second.dead_ends == []
  }
}

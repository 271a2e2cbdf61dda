import random
import ./ancestry { Mutation, set_small_trees }
import ./carrier_finder { in_small_tree }
import ./forest { Forest }
import ./plain { Plain }

// Lets the sets answer a question about this tree.
internal fn favor_sets(edit budget: CladeBudget, index: Size) {
  (budget.savings, budget.last_index) = (1 << 60, index)
}

fn CladeBudget.has_sets_of(self, tree: Tree) -> Bool { @clades?.index == tree.index }

// Each position has one mutation, with the same number.
fn small_study(edit rng: random.Rng, animal_count: Size, length: Size) -> (Plain, Ancestry) {
  var plain = Plain.recombining(edit rng, animal_count, length)
  plain.mutate_above_animals(edit rng, List.filled_by(length, position => position))
  var ancestry = plain.build(edit rng)
  set_small_trees(edit ancestry, true)
  (plain, ancestry)
}

test "the carriers are the plain ones in any order, whatever has been saved or owed" (seed: Int) {
  var rng = random.new(seed)
  (plain, ancestry) = small_study(edit rng, 2 + rng.below(20), 1 + rng.below(100))
  var budget = CladeBudget(ancestry, none), tree = Tree(ancestry.table, 0), position = 0
  for _ in 0..100 {
    reach = [1, 10, 100][rng.below(3)]
    position = (position + rng.between(-reach, reach)).floor_mod(ancestry.length)
    if rng.chance(0.2) { budget.savings = rng.between(-100, 500) }
    tree.move_to(ancestry.table.tree_at(position))
    forest = if rng.chance(0.5) { Forest.of(tree.parents) } else { none }
    expect in_small_tree(ancestry, tree, forest, edit budget, Mutation(position))
      == plain.carriers(Mutation(position))
  }
}

test "the sets answer a run in order, and aren't made again for far questions" {
  var rng = random.new(1)
  (_, ancestry) = small_study(edit rng, 100, 1000)
  var budget = CladeBudget(ancestry, none), tree = Tree(ancestry.table, 0)
  for position in 0..1000 {
    tree.move_to(ancestry.table.tree_at(position))
    _ = in_small_tree(ancestry, tree, none, edit budget, Mutation(position))
    expect position < 10 or budget.has_sets_of(tree)
  }

  for at in 0..100 {
    position = at % 2 * 400 + at
    tree.move_to(ancestry.table.tree_at(position))
    _ = in_small_tree(ancestry, tree, none, edit budget, Mutation(position))
    expect not budget.has_sets_of(tree)
  }
}

import random
import ./ancestry { Builder }
import ./plain { Plain }

test "each tree lists the mutations of its own stretch" (seed: Int) {
  var rng = random.new(seed)
  plain = Plain.any_study(edit rng, 12, 5)
  ancestry = plain.build(edit rng)
  in_order = List
    .filled_by(plain.places.size, number => (plain.places[number], number))
    .sorted_by(((place, number)) => (place.position, place.node, number))
  for position in 0..ancestry.length {
    cursor = ancestry.tree_at(position)
    here = in_order.filter(((place, _)) => cursor.left() <= place.position < cursor.right())
    expect cursor.mutations() == here.map(((_, number)) => Mutation(number))
  }
}

test "the trees' mutations are found on either side of where the work is divided" {
  length = 70_000
  var builder = Builder(2 * length)
  (animal, parent) = (builder.add_animal(), builder.add_ancestor(1))
  for left in 0..2 * length by 4 { builder.add_tree(left, left + 2, [(animal, parent)]) }
  for position in 0..2 * length by 3 { _ = builder.add_mutation(position, animal) }
  ancestry = builder.finish()
  for tree in 0..=length {
    expect ancestry.mutation_starts.at(tree) == (2 * tree).ceil_div(3)
  }
}

import random
import ./ancestry { Place, set_small_trees }
import ./plain { Plain }

// The ranks run on, but now and then one is repeated or skipped, or two are swapped.
fn untidy_run(edit rng: random.Rng, count: Size) -> List<Int> {
  var ranks = List<Int>()
  for rank in 0..count {
    ranks.grow_by(if rng.chance(0.99) { 1 } else { rng.below(3) }, rank)
  }

  for at in 1..ranks.size {
    if rng.chance(0.1) { ranks.swap(at - 1, at) }
  }

  ranks
}

test "a long run of questions gets the same carriers as single ones" {
  var rng = random.new(each(0..2))
  var plain = Plain.recombining(edit rng, 10, 400)
  plain.mutate_above_animals(edit rng, plain.any_positions(edit rng, 3 * shortest_run))
  var ancestry = plain.build(edit rng)
  set_small_trees(edit ancestry, true)
  var cursor = ancestry.first_tree(), read_ahead = ReadAhead(), found = 0
  for rank in untidy_run(edit rng, plain.places.size) + [5, 3 * shortest_run - 1] {
    mutation = ancestry.mutations.ranked(rank)
    expect cursor.carriers(mutation) == ancestry.carriers(mutation)
    expect cursor.left() <= ancestry.place(mutation).position < cursor.right()
    found += Int(read_ahead.carriers(ancestry, mutation) is not none)
  }

  expect found > shortest_run
}

test "nothing is read ahead for questions that skip mutations" {
  var rng = random.new(1)
  var plain = Plain.recombining(edit rng, 4, 10)
  plain.places = List.filled(3 * shortest_run, Place { position: 0, node: 0 })
  ancestry = plain.build(edit rng)
  var read_ahead = ReadAhead()
  for number in 0..plain.places.size by 2 {
    expect read_ahead.carriers(ancestry, Mutation(number)) is none
  }
}

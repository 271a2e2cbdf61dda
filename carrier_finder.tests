import random
import ./ancestry { Builder, Cursor, Place, set_small_trees }
import ./clade_budget
import ./cursor { carriers_by_sets }
import ./plain { Plain }

// Lets the sets answer a question about this tree.
internal fn favor_sets(edit finder: CarrierFinder, index: Size) {
  clade_budget.favor_sets(edit finder.budget, index)
}

// Animals 0 and 1 are under node 4, which is under node 5 with animal 2. Animal 3 has no parent.
// From position 50 on, animal 1 is directly under node 5.
fn small_family() -> Builder {
  var builder = Builder(100)
  for _ in 0..4 { _ = builder.add_animal() }
  for age in [10, 20] { _ = builder.add_ancestor(age) }
  builder.add_tree(0, 50, [(0, 4), (1, 4), (2, 5), (4, 5)])
  builder.add_tree(50, 100, [(0, 4), (1, 5), (2, 5), (4, 5)])
  builder
}

test "the same branch has different carriers on either side of a boundary" {
  var builder = small_family()
  before = builder.add_mutation(49, 4)
  after = builder.add_mutation(50, 4)
  ancestry = builder.finish()
  expect ancestry.carriers(before) == [0, 1] and ancestry.carriers(after) == [0]
}

test "a mutation is replaced by a lower one, but only at its own position" {
  var builder = small_family()
  lower = builder.add_mutation(7, 1)
  upper = builder.add_mutation(7, 5)
  beside = builder.add_mutation(8, 4)
  ancestry = builder.finish()
  expect ancestry.carriers(upper) == [0, 2] and ancestry.carriers(lower) == [1]
  expect ancestry.carriers(beside) == [0, 1]
}

test "on one branch, the mutation that was added last replaces the others" {
  var builder = small_family()
  mutations = List.filled_by(3, _ => builder.add_mutation(7, 4))
  ancestry = builder.finish()
  expect mutations.map(mutation => ancestry.carriers(mutation)) == [[], [], [0, 1]]
}

test "the carriers are the animals that inherit the mutation" (seed: Int) {
  var rng = random.new(seed)
  plain = Plain.any_study(edit rng, 12, 5)
  ancestry = plain.build(edit rng)
  var cursor = ancestry.first_tree(), with_sets = ancestry.first_tree()
  for number, place in plain.places {
    mutation = Mutation(number)
    expected = plain.carriers(mutation)
    expect ancestry.place(mutation) == place
    expect ancestry.carriers(mutation) == expected
    expect cursor.carriers(mutation) == expected
    expect carriers_by_sets(edit with_sets, mutation) == expected
  }
}

test "no animal carries two mutations at one position" (seed: Int) {
  var rng = random.new(seed)
  plain = Plain.any_study(edit rng, 12, 5)
  ancestry = plain.build(edit rng)
  var carried = Set<(Node, Int)>()
  for number, place in plain.places {
    for animal in ancestry.carriers(Mutation(number)) {
      expect carried.add((animal, place.position))
    }
  }
}

fn expect_carriers(edit cursor: Cursor, plain: Plain, mutation: Mutation) {
  position = plain.places[Int(mutation)].position
  expected = plain.carriers(mutation)
  expect (copy cursor).carriers(mutation) == expected
  expect carriers_by_sets(edit cursor, mutation) == expected
  expect cursor.left() <= position < cursor.right()
}

test "a cursor finds the carriers among many animals, whichever way it goes" {
  var rng = random.new(each(0..3))
  var plain = Plain.recombining(edit rng, each(520, 1100), 1500)
  for position in [1499, 1497, 1480, 1481, 1481, 1481, 1490, 300, 1499] {
    lineage = plain.lineage(position, plain.animals[rng.below(plain.animals.size)])
    for node in rng.sample(lineage, 2) { plain.places.push(Place { position, node }) }
  }

  var ancestry = plain.build(edit rng)
  set_small_trees(edit ancestry, true)
  var cursor = ancestry.first_tree()
  for number in 0..plain.places.size { expect_carriers(edit cursor, plain, Mutation(number)) }
}

test "a crowded site has the plain carriers" {
  var rng = random.new(each(0..8))
  var plain = Plain.random(edit rng, 60, 1)
  plain.mutate(edit rng, List.filled(each(64, 65), 0))
  ancestry = plain.build(edit rng)
  var cursor = ancestry.first_tree()
  for number in 0..plain.places.size { expect_carriers(edit cursor, plain, Mutation(number)) }
}

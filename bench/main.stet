// Times each question on a made-up chromosome, and checks a sample of the answers.
// Its arguments are the number of animals and the number of trees.

import ancestry { Ancestry, Builder, Cursor, Node }
import random
import ./genealogy { Genealogy }

const tree_length = 100

// A tree that was noted down as it was made.
data Snapshot { position: Int, pairs: List<(Node, Node)> }

data WrongAnswer { question: Text }

fn check(is_right: Bool, question: Str) {
  if not is_right { fail WrongAnswer { question } }
}

fn timed<T, E>(label: Str, work: fn() -> T fails E) -> T fails E {
  start = Clock.monotonic()
  answer = work()
  Console.print("{label.pad_end(40)}{(Clock.monotonic() - start).ms()} ms")
  answer
}

// Each tree gets one mutation.
fn simulate_trees(edit builder: Builder, animal_count: Size, tree_count: Size) -> List<Snapshot> {
  var genealogy = Genealogy(edit builder, animal_count, 1), snapshots = List<Snapshot>()
  for tree in 0..tree_count {
    position = tree * tree_length
    if tree > 0 { genealogy.recombine(edit builder, position) }
    _ = builder.add_mutation(position, genealogy.random_node())
    if tree % tree_count.ceil_div(50) == 0 or tree == tree_count - 1 {
      snapshots.push(Snapshot { position, pairs: genealogy.pairs() })
    }
  }

  genealogy.end(edit builder, tree_count * tree_length)
  snapshots
}

fn check_tree(cursor: Cursor, snapshot: Snapshot) {
  check(cursor.pairs() == snapshot.pairs and cursor.roots().size == 1, "the tree")
  check(snapshot.pairs.all(((child, parent)) => cursor.parent(child) == parent), "a parent")
}

fn time_cursors(trees: Ancestry, snapshots: [Snapshot]) {
  var cursor = trees.first_tree(), rng = random.new(2)
  timed(
    "slide right through all",
    () => for snapshot in snapshots {
      while cursor.left() < snapshot.position { _ = cursor.next() }
      check_tree(cursor, snapshot)
    },
  )

  cursor = trees.last_tree()
  timed(
    "slide left through all",
    () => for snapshot in reverse snapshots {
      while cursor.left() > snapshot.position { _ = cursor.previous() }
      check_tree(cursor, snapshot)
    },
  )

  timed("jump 10,000 times", () => for _ in 0..10_000 { cursor.seek(rng.below(trees.length)) })
  for snapshot in snapshots { check_tree(trees.tree_at(snapshot.position), snapshot) }
  for snapshot in snapshots {
    cursor.seek(snapshot.position)
    check_tree(cursor, snapshot)
  }
}

fn time_carriers(trees: Ancestry) {
  total = timed("carriers of every mutation", () => {
    var cursor = trees.first_tree(), total = 0
    loop {
      for mutation in cursor.mutations() { total += cursor.carriers(mutation).size }
      if not cursor.next() { return total }
    }
  })

  // A mutation that's alone at its site has a carrier, and one below the root misses somebody.
  count = trees.mutation_count()
  check(count <= total <= count * (trees.animals.size - 1), "the carriers")
}

fn time_distances(trees: Ancestry) {
  chosen = trees.animals.first_items(1000)
  distances = timed("distances among {chosen.size} animals", () => trees.distances_among(chosen))

  (a, b) = (chosen[0], chosen[chosen.size - 1])
  total = timed("one pair's distance, tree by tree", () => {
    var cursor = trees.first_tree(), total = 0
    loop {
      ancestor = cursor.common_ancestor(a, b) else fail WrongAnswer { question: "an ancestor" }
      total += trees.age(ancestor) * (cursor.right() - cursor.left())
      if not cursor.next() { return total }
    }
  })

  check(distances.mean(a, b) == F64(total) / F64(trees.length), "a distance")
}

fn main() -> u8 {
  [some(animal_count), some(tree_count)] = Env.args().map(arg => arg.to_int()) else return usage()
  if animal_count < 2 or tree_count < 1 { return usage() }
  run(animal_count, tree_count)
  0
}

fn usage() -> u8 {
  Log.line("usage: bench ANIMALS TREES, with at least two animals and one tree")
  2
}

fn run(animal_count: Size, tree_count: Size) {
  var builder = Builder(tree_count * tree_length)
  snapshots = timed("simulate", () => simulate_trees(edit builder, animal_count, tree_count))
  trees = timed("finish", () => replace(edit builder, Builder(1)).finish())
  check(trees.tree_count() == tree_count, "the number of trees")
  Console.print("{tree_count} trees and {trees.link_count()} links in {trees.byte_size()} bytes")

  time_cursors(trees, snapshots)
  time_carriers(trees)
  time_distances(trees)
}

// Checks a sample of the answers on simulated studies against the tables that they were built from.

import ancestry { Ancestry, Cursor, Mutation, Node, Region }
import ../bench/genealogy { simulate_study }
import ../bench/study { Study, Tables }
import ./verdict { WrongAnswer, check }

// The links that the tables give for one position, as sorted (child, parent) pairs.
data Snapshot { position: Int, pairs: List<(Node, Node)> = [] }

// There are many trees, then many animals, and last too many for small trees.
fn main() {
  for (animal_count, tree_count) in [(100, 2_000_000), (1000, 100_000), (4200, 5000)] {
    check_study(simulate_study(animal_count, tree_count))
  }
}

fn check_study(study: Study) {
  trees = study.built()
  check(trees.tree_count() == study.tree_count, "the number of trees")
  snapshots = snapshots_of(study)
  check_cursors(trees, snapshots)
  check_carriers(trees)
  check_distances(trees)
  check_cuts(trees)
}

fn snapshots_of(study: Study) -> List<Snapshot> {
  var snapshots = List.filled_by(51, at => Snapshot { position: (study.length - 1) * at / 50 })
  for link in study.links {
    for edit snapshot in snapshots {
      if link.left <= snapshot.position < link.right {
        snapshot.pairs.push((link.child, link.parent))
      }
    }
  }

  for edit snapshot in snapshots { snapshot.pairs.sort() }
  snapshots
}

fn check_tree(cursor: Cursor, snapshot: Snapshot) {
  check(cursor.pairs() == snapshot.pairs and cursor.roots().size == 1, "the tree")
  check(snapshot.pairs.all(((child, parent)) => cursor.parent(child) == parent), "a parent")
}

fn check_cursors(trees: Ancestry, snapshots: [Snapshot]) {
  var cursor = trees.first_tree()
  for snapshot in snapshots {
    while cursor.right() <= snapshot.position { _ = cursor.next() }
    check_tree(cursor, snapshot)
  }

  cursor = trees.last_tree()
  for snapshot in reverse snapshots {
    while cursor.left() > snapshot.position { _ = cursor.previous() }
    check_tree(cursor, snapshot)
  }

  for snapshot in snapshots { check_tree(trees.tree_at(snapshot.position), snapshot) }
  for at in 0..snapshots.size {
    snapshot = snapshots[at * 20 % snapshots.size]
    cursor.seek(snapshot.position)
    check_tree(cursor, snapshot)
  }
}

fn check_carriers(trees: Ancestry) {
  var cursor = trees.first_tree(), listed = 0
  loop {
    for mutation in cursor.mutations() {
      carriers = cursor.carriers(mutation)
      check(carriers.size < trees.animals.size, "the carriers of a mutation below the root")
      if listed % 997 == 0 {
        expected = trees.animals.filter(animal => inherited(trees, cursor, mutation, animal))
        check(carriers == expected and trees.carriers(mutation) == expected, "the carriers")
      }

      listed += 1
    }

    if not cursor.next() { break }
  }

  check(listed == trees.mutation_count(), "the mutations")
}

// Whether this is the first mutation at its position that's met on the way up from an animal.
fn inherited(trees: Ancestry, cursor: Cursor, mutation: Mutation, animal: Node) -> Bool {
  position = trees.place(mutation).position
  site = cursor.mutations().filter(other => trees.place(other).position == position)
  var node = animal
  loop {
    if site.last_where(other => trees.place(other).node == node) is some(met) {
      return met == mutation
    }

    node = cursor.parent(node) else return false
  }
}

fn check_distances(trees: Ancestry) {
  distances = trees.distances()
  for at in [1, trees.animals.size / 2, trees.animals.size - 1] {
    (a, b) = (trees.animals[at / 2], trees.animals[at])
    var cursor = trees.first_tree(), total = 0
    loop {
      ancestor = cursor.common_ancestor(a, b) else fail WrongAnswer { question: "an ancestor" }
      total += trees.age(ancestor) * (cursor.right() - cursor.left())
      if not cursor.next() { break }
    }

    check(distances.mean(a, b) == F64(total) / F64(trees.length), "a distance")
  }
}

// The troop is every other animal. It's cut to the whole chromosome, and then to seven stripes.
fn check_cuts(trees: Ancestry) {
  troop = trees.animals.filter(animal => Int(animal) % 2 == 1)
  check_cut(trees, troop, [Region { left: 0, right: trees.length }])
  check_cut(trees, troop, List.filled_by(7, at => {
    Region { left: trees.length * (2 * at + 1) / 15, right: trees.length * (2 * at + 2) / 15 }
  }))
}

// The troop is in rising order, and so are the regions, which don't overlap.
fn check_cut(trees: Ancestry, troop: [Node], regions: [Region]) {
  cut = trees.cut(troop, regions)
  check(cut.animals.map(animal => cut.original_node(animal)) == troop, "a cut's animals")
  check_cut_pair(trees, cut, regions)
  for minimum in [2, troop.size / 2] {
    check_minimum(cut, trees.cut(troop, regions, minimum), minimum)
  }

  for region in regions {
    check(cut.tree_at(region.left).pairs().size == 2 * troop.size - 2, "the size of a cut's tree")
  }

  kept = Set.of(troop)
  for number in 0..trees.mutation_count() by 97 {
    mutation = Mutation(number)
    position = trees.place(mutation).position
    is_kept = regions.any(region => region.left <= position < region.right)
    expected = trees.carriers(mutation).filter(animal => is_kept and kept.has(animal))
    found = cut.mutation_from_original(mutation)
      .map(own => { cut.carriers(own).map(animal => cut.original_node(animal)) })

    check(if expected.is_empty() { found is none } else { found == expected }, "a cut's carriers")
  }
}

// Compares every mutation with the same cut's that has no minimum.
fn check_minimum(full: Ancestry, cut: Ancestry, minimum: Int) {
  check(cut.node_count() == full.node_count() and cut.links() == full.links(), "a cut's links")
  var before = full.first_tree(), after = cut.first_tree()
  for number in 0..full.mutation_count() {
    mutation = Mutation(number)
    carriers = before.carriers(mutation)
    found = cut.mutation_from_original(full.original_mutation(mutation))
    stays = carriers.size >= minimum or is_below_common(full, edit before, mutation, minimum)
    check(stays == (found is not none), "which mutations stay")
    if found is some(own) {
      check(after.carriers(own) == carriers, "the carriers of one that stays")
    }
  }
}

// Whether a mutation with that many carriers is above this one at its position. The cursor has to
// be on that tree.
fn is_below_common(trees: Ancestry, edit cursor: Cursor, mutation: Mutation, minimum: Int) -> Bool {
  own = trees.place(mutation)
  for other in cursor.mutations() {
    place = trees.place(other)
    if other == mutation or place.position != own.position { continue }
    is_above = cursor.common_ancestor(own.node, place.node) == place.node
    if is_above and cursor.carriers(other).size >= minimum { return true }
  }

  false
}

// Compares the first and last animals' common ancestor in every tree, and then their distance.
fn check_cut_pair(trees: Ancestry, cut: Ancestry, regions: [Region]) {
  (some(a), some(b)) = (cut.animals.first(), cut.animals.last()) else return
  var before = trees.first_tree(), after = cut.first_tree(), total = 0, length = 0
  for region in regions {
    var left = region.left
    while left < region.right {
      before.seek(left)
      after.seek(left)
      top = before.common_ancestor(cut.original_node(a), cut.original_node(b))
        else fail WrongAnswer { question: "an ancestor" }
      check(after.common_ancestor(a, b) == cut.node_from_original(top), "a cut's ancestor")
      right = min(region.right, before.right())
      (total, length) = (total + trees.age(top) * (right - left), length + right - left)
      left = right
    }
  }

  check(cut.distances_among([a, b]).mean(a, b) == F64(total) / F64(length), "a cut's distance")
}

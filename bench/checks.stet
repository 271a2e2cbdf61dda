// Checks a sample of the answers on a simulated study against the tables that it was built from.

import ancestry { Ancestry, Cursor, Mutation, Node }
import ./study { StudyFile }

// The links that the tables give for one position, as sorted (child, parent) pairs.
data Snapshot { position: Int, pairs: List<(Node, Node)> = [] }

data WrongAnswer { question: Text }

fn check(is_right: Bool, question: Str) {
  if not is_right { fail WrongAnswer { question } }
}

pub fn check_study(file: StudyFile, trees: Ancestry) {
  check(trees.tree_count() == file.tree_count, "the number of trees")
  snapshots = snapshots_of(file)
  check_cursors(trees, snapshots)
  check_carriers(trees)
  check_distances(trees)
}

fn snapshots_of(file: StudyFile) -> List<Snapshot> {
  var snapshots = List.filled_by(51, at => Snapshot { position: (file.length - 1) * at / 50 })
  file.each_link(link => {
    for edit snapshot in snapshots {
      if link.left <= snapshot.position < link.right {
        snapshot.pairs.push((link.child, link.parent))
      }
    }
  })

  for edit snapshot in snapshots { snapshot.pairs.sort() }
  snapshots
}

fn check_tree(cursor: Cursor, snapshot: Snapshot) {
  check(cursor.pairs() == snapshot.pairs and cursor.roots().size == 1, "the tree")
  check(snapshot.pairs.all(((child, parent)) => cursor.parent(child) == parent), "a parent")
}

fn check_cursors(trees: Ancestry, snapshots: [Snapshot]) {
  var cursor = trees.first_tree()
  for snapshot in snapshots {
    while cursor.right() <= snapshot.position { _ = cursor.next() }
    check_tree(cursor, snapshot)
  }

  cursor = trees.last_tree()
  for snapshot in reverse snapshots {
    while cursor.left() > snapshot.position { _ = cursor.previous() }
    check_tree(cursor, snapshot)
  }

  for snapshot in snapshots { check_tree(trees.tree_at(snapshot.position), snapshot) }
  for at in 0..snapshots.size {
    snapshot = snapshots[at * 20 % snapshots.size]
    cursor.seek(snapshot.position)
    check_tree(cursor, snapshot)
  }
}

fn check_carriers(trees: Ancestry) {
  var cursor = trees.first_tree(), listed = 0
  loop {
    for mutation in cursor.mutations() {
      carriers = cursor.carriers(mutation)
      check(carriers.size < trees.animals.size, "the carriers of a mutation below the root")
      if listed % 997 == 0 {
        expected = trees.animals.filter(animal => inherited(trees, cursor, mutation, animal))
        check(carriers == expected and trees.carriers(mutation) == expected, "the carriers")
      }

      listed += 1
    }

    if not cursor.next() { break }
  }

  check(listed == trees.mutation_count(), "the mutations")
}

// Whether this is the first mutation at its position that's met on the way up from an animal.
fn inherited(trees: Ancestry, cursor: Cursor, mutation: Mutation, animal: Node) -> Bool {
  position = trees.place(mutation).position
  site = cursor.mutations().filter(other => trees.place(other).position == position)
  var node = animal
  loop {
    if site.last_where(other => trees.place(other).node == node) is some(met) {
      return met == mutation
    }

    node = cursor.parent(node) else return false
  }
}

fn check_distances(trees: Ancestry) {
  distances = trees.distances()
  for at in [1, trees.animals.size / 2, trees.animals.size - 1] {
    (a, b) = (trees.animals[at / 2], trees.animals[at])
    var cursor = trees.first_tree(), total = 0
    loop {
      ancestor = cursor.common_ancestor(a, b) else fail WrongAnswer { question: "an ancestor" }
      total += trees.age(ancestor) * (cursor.right() - cursor.left())
      if not cursor.next() { break }
    }

    check(distances.mean(a, b) == F64(total) / F64(trees.length), "a distance")
  }
}

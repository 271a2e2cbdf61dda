// Four lemurs, whose family tree changes twice along a chromosome of 1,000 base pairs.

import ancestry { Ancestry, Builder, Cursor, Mutation, Node }

// The animals are added first, so their nodes are 0 to 3.
const names: List<Text> = ["Aina", "Bako", "Fara", "Tiana"]

fn build() -> Ancestry {
  var builder = Builder(1000)
  (aina, bako) = (builder.add_animal(), builder.add_animal())
  (fara, tiana) = (builder.add_animal(), builder.add_animal())

  // Ages are in generations.
  (north, south) = (builder.add_ancestor(20), builder.add_ancestor(50))
  (river, founder) = (builder.add_ancestor(30), builder.add_ancestor(200))

  // Each pair is a child and its parent. In the middle stretch, Bako is closest to Fara.
  outer = [
    (aina, north),
    (bako, north),
    (fara, south),
    (tiana, south),
    (north, founder),
    (south, founder),
  ]
  middle = [
    (aina, founder),
    (bako, river),
    (fara, river),
    (river, south),
    (tiana, south),
    (south, founder),
  ]
  builder.add_tree(0, 400, outer)
  builder.add_tree(400, 700, middle)
  builder.add_tree(700, 1000, outer)

  _ = builder.add_mutation(120, north)
  _ = builder.add_mutation(550, south)
  _ = builder.add_mutation(550, fara)  // In Fara, this replaces the one above.
  builder.finish()
}

// Writes an ancestor as its children in parentheses, and then its age.
// allow(may-not-terminate): a child is younger than its parent, and these trees are small.
fn drawing(trees: Ancestry, cursor: Cursor, node: Node) -> Text {
  if trees.is_animal(node) { return names[Int(node)] }
  children = cursor.children(node).map(child => drawing(trees, cursor, child))
  "({children.join(" ")}){trees.age(node)}"
}

fn print_trees(trees: Ancestry) {
  Console.print("{trees.tree_count()} trees, stored as {trees.link_count()} links")
  var cursor = trees.first_tree()
  cursor.keep_children()
  loop {
    roots = cursor.roots().map(root => drawing(trees, cursor, root))
    Console.print("  {cursor.left()}..{cursor.right()}: {roots.join(" ")}")
    if not cursor.next() { break }
  }
}

fn print_carriers(trees: Ancestry) {
  Console.print("Carriers")
  var cursor = trees.first_tree()
  for number in 0..trees.mutation_count() {
    mutation = Mutation(number)
    carriers = cursor.carriers(mutation).map(animal => names[Int(animal)])
    Console.print("  mutation {number}, at {trees.place(mutation).position}: {carriers.join(", ")}")
  }
}

fn print_distances(trees: Ancestry) {
  Console.print("Average generations to a common ancestor")
  distances = trees.distances()
  for at, a in trees.animals {
    for b in trees.animals[at + 1..] {
      mean = distances.mean(a, b)?.to_fixed(1) else "unrelated"
      Console.print("  {names[Int(a)]} and {names[Int(b)]}: {mean}")
    }
  }
}

fn main() {
  trees = build()
  print_trees(trees)
  print_carriers(trees)
  print_distances(trees)
}

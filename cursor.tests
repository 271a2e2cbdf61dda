import random
import ./ancestry { Builder, set_small_trees }
import ./carrier_finder
import ./plain { Plain }
import ./tree

// A few questions don't pay for a small tree's sets, so this asks a cursor that can afford them.
internal fn carriers_by_sets(edit cursor: Cursor, mutation: Mutation) -> List<Node> {
  position = cursor.ancestry.place(mutation).position
  carrier_finder.favor_sets(edit cursor.finder, cursor.ancestry.table.tree_at(position))
  cursor.carriers(mutation)
}

fn expect_tree(cursor: Cursor, plain: Plain, position: Int) {
  tree = plain.trees[position]
  expect cursor.left() <= position < cursor.right()
  expect plain.nodes().map(node => cursor.parent(node)) == tree
  expect cursor.pairs() == plain.pairs(position)
  for node in plain.nodes() {
    expect cursor.children(node) == plain.nodes().filter(child => tree[Int(child)] == node)
  }
}

test "the tree is the one that was given, from the left, the right or anywhere" (seed: Int) {
  var rng = random.new(seed)
  plain = Plain.any(edit rng, 1 + rng.below(9), 1 + rng.below(10))
  ancestry = plain.build(edit rng)

  var rightward = ancestry.first_tree(), leftward = ancestry.last_tree()
  for position in 0..ancestry.length {
    if position == rightward.right() { expect rightward.next() }
    expect_tree(rightward, plain, position)
  }

  for position in reverse 0..ancestry.length {
    if position < leftward.left() { expect leftward.previous() }
    expect_tree(leftward, plain, position)
  }

  expect not rightward.next() and not leftward.previous()
  expect_tree(rightward, plain, ancestry.length - 1)
  expect_tree(leftward, plain, 0)

  for start in 0..ancestry.length {
    for position in 0..ancestry.length {
      var cursor = ancestry.tree_at(start)
      cursor.seek(position)
      expect_tree(cursor, plain, position)
    }
  }
}

test "a long walk of steps and jumps stays on the trees that were given" {
  var rng = random.new(1)
  plain = Plain.random(edit rng, 20, 3000)
  var ancestry = plain.build(edit rng)
  set_small_trees(edit ancestry, each(true, false))
  var cursor = ancestry.first_tree()
  for _ in 0..1000 {
    match rng.below(3) {
      0 => _ = cursor.next()
      1 => _ = cursor.previous()
      else => cursor.seek(rng.below(3000))
    }

    expect_tree(cursor, plain, cursor.left())
  }
}

test "a cursor that starts to keep children midway has the given ones after any move" (seed: Int) {
  var rng = random.new(seed)
  var plain = Plain.any(edit rng, 1 + rng.below(20), 1 + rng.below(60))
  plain.mutate(edit rng, plain.any_positions(edit rng, 5))
  ancestry = plain.build(edit rng)
  var cursor = ancestry.tree_at(rng.below(ancestry.length))
  for _ in 0..30 {
    match rng.below(5) {
      0 => _ = cursor.next()
      1 => _ = cursor.previous()
      2 => cursor.seek(rng.below(ancestry.length))
      3 => {
        mutation = Mutation(rng.below(5))
        expect cursor.carriers(mutation) == plain.carriers(mutation)
      }
      else => {
        index = cursor.index
        cursor.keep_children()
        expect cursor.index == index
      }
    }

    expect_tree(cursor, plain, cursor.left())
  }
}

// Wrong parents are planted in the tree, and a search of it would find them.
test "a cursor that keeps children doesn't search the tree for them" (seed: Int) {
  var rng = random.new(seed)
  plain = Plain.any(edit rng, 1 + rng.below(20), 1 + rng.below(60))
  ancestry = plain.build(edit rng)
  var cursor = ancestry.first_tree()
  cursor.keep_children()
  for _ in 0..rng.below(4) { cursor.seek(rng.below(ancestry.length)) }
  pairs = plain.pairs(cursor.left())
  for (child, _) in pairs { tree.plant(edit cursor.tree, child, child) }
  for node in plain.nodes() {
    expect cursor.children(node) == pairs.filter(pair => pair.1 == node).map(pair => pair.0)
  }
}

test "trees and links are counted once for each unbroken run" (seed: Int) {
  var rng = random.new(seed)
  plain = Plain.random(edit rng, rng.below(10), 1 + rng.below(30))
  var trees = 1, links = plain.pairs(0).size
  for position in 1..plain.trees.size {
    if plain.trees[position] != plain.trees[position - 1] { trees += 1 }
    links += plain.pairs(position).count(pair => not plain.pairs(position - 1).has(pair))
  }

  ancestry = plain.build(edit rng)
  expect ancestry.tree_count() == trees and ancestry.link_count() == links
}

test "roots and common ancestors are those of the plain tree" (seed: Int) {
  var rng = random.new(seed)
  plain = Plain.random(edit rng, rng.below(14), 3)
  ancestry = plain.build(edit rng)
  var cursor = ancestry.last_tree()
  cursor.seek(1)

  oldest = plain.animals.filter_map(animal => plain.lineage(1, animal).last())
  expect cursor.roots() == plain.nodes().filter(node => oldest.has(node))
  for a in plain.nodes() {
    for b in plain.nodes() {
      expect cursor.common_ancestor(a, b) == plain.common_ancestor(1, a, b)
    }
  }
}

test "a position off the chromosome is refused, and the cursor stays" {
  var rng = random.new(1)
  plain = Plain.random(edit rng, 8, 10)
  ancestry = plain.build(edit rng)
  var cursor = ancestry.tree_at(5)
  for position in [Int.min_value(), -1, 10, Int.max_value()] {
    expect ancestry.tree_at(position) fails OffChromosome { position }
    expect cursor.seek(position) fails OffChromosome { position }
    expect_tree(cursor, plain, 5)
  }
}

test "a long line and a short one that don't meet have no common ancestor, either way around" {
  var builder = Builder(1)
  (long, short) = (List.filled_by(50, age => builder.add_ancestor(age)), builder.add_ancestor(0))
  for at in 1..long.size { builder.add_tree(0, 1, [(long[at - 1], long[at])]) }
  builder.add_tree(0, 1, [(short, builder.add_ancestor(1))])
  ancestry = builder.finish()
  expect ancestry.first_tree().common_ancestor(long[0], short) is none
  expect ancestry.first_tree().common_ancestor(short, long[0]) is none
}

test "two lines of descent meet, however long they are" {
  (depth, fork) = (each(3, 30, 31, 32, 33, 70), each(0, 1, 2))
  var builder = Builder(1)
  lines = List.filled_by(2, _ => List.filled_by(depth, age => builder.add_ancestor(age)))
  for line in lines {
    for at in 1..depth - fork { builder.add_tree(0, 1, [(line[at - 1], line[at])]) }
  }

  for at in depth - fork..depth { builder.add_tree(0, 1, [(lines[0][at - 1], lines[0][at])]) }
  meeting = lines[0].get(depth - fork)
  if meeting is some(node) { builder.add_tree(0, 1, [(lines[1][depth - fork - 1], node)]) }
  loner = builder.add_ancestor(5)
  ancestry = builder.finish()
  expect ancestry.first_tree().common_ancestor(lines[0][0], lines[1][0]) == meeting
  expect ancestry.first_tree().common_ancestor(lines[0][0], loner) is none
  expect ancestry.first_tree().common_ancestor(lines[0][2], lines[0][0]) == lines[0][2]
}

test "a position off the chromosome is named in the message" {
  expect "{OffChromosome { position: -4 }}" == "position -4 isn't on the chromosome"
}

// A wrong parent is planted on a link that lasts. Writing the tree afresh would mend it.
test "a step leaves alone each link that both trees have, however many others differ" {
  var builder = Builder(4)
  (one, other) = (builder.add_ancestor(1), builder.add_ancestor(2))
  steady = builder.add_animal()
  movers = List.filled_by(each(1, 50, 500), _ => builder.add_animal())
  builder.add_tree(0, 4, [(steady, one), (one, other)])
  for left in 0..4 {
    builder.add_tree(left, left + 1, movers.map(mover => (mover, [one, other][left % 2])))
  }

  var ancestry = builder.finish()
  set_small_trees(edit ancestry, each(true, false))
  var cursor = ancestry.first_tree()
  tree.plant(edit cursor.tree, steady, other)
  for _ in 0..3 { expect cursor.next() and cursor.parent(steady) == other }
  for _ in 0..3 { expect cursor.previous() and cursor.parent(steady) == other }
  for position in [1, 0] {
    cursor.seek(position)
    expect cursor.parent(steady) == other and cursor.parent(movers[0]) == [one, other][position]
  }
}

// Of 1,000 animals, the first few have a new parent in each of four trees. The other links span the
// whole chromosome.
fn four_trees(mover_count: Size) -> Ancestry {
  var builder = Builder(4)
  animals = List.filled_by(1000, _ => builder.add_animal())
  parents = List.filled_by(4, _ => builder.add_ancestor(1))
  builder.add_tree(0, 4, animals[mover_count..].map(animal => (animal, parents[0])))
  for left, parent in parents {
    builder.add_tree(left, left + 1, animals[..mover_count].map(animal => (animal, parent)))
  }

  builder.finish()
}

// With 100 movers, a jump passes 600 changes, and the whole tree has 1,000 links.
test "a jump over a few trees, and back, leaves alone the links that span them" {
  mover_count = each(1, 100)
  ancestry = four_trees(mover_count)
  (movers, steady) = (ancestry.animals[..mover_count], ancestry.animals[mover_count..])
  var cursor = ancestry.first_tree()
  if each(false, true) { cursor.keep_children() }
  for animal in steady { tree.plant(edit cursor.tree, animal, movers[0]) }
  for position in [3, 0] {
    cursor.seek(position)
    expect movers.all(animal => cursor.parent(animal) == Node(1000 + position))
    expect steady.all(animal => cursor.parent(animal) == movers[0])
  }
}

// Returns how many links arrive or depart between a position and the next, for each position.
fn changes_along(plain: Plain) -> List<Int> {
  List.filled_by(plain.trees.size - 1, position => {
    (here, next) = (plain.trees[position], plain.trees[position + 1])
    plain.nodes()
      .filter(node => here[Int(node)] != next[Int(node)])
      .sum(node => Int(here[Int(node)] is not none) + Int(next[Int(node)] is not none))
  })
}

// Spoils a child's link, in one way among the parents and in another among the lists of children.
// Writing either afresh would show, whether from the table or from the other.
fn Cursor.spoil(edit self, child: Node) {
  tree.plant(edit @tree, child, child)
  if edit @forest is some(forest) { forest.detach(@tree.tenants.slot_of(child)) }
}

// Writing a tree whole writes each of its links, so it can't be less work than as many changes.
test "a slide, or a jump past no more changes than links, leaves lasting links alone" (seed: Int) {
  var rng = random.new(seed)
  plain = Plain.any(edit rng, 1 + rng.below([10, 300][rng.below(2)]), 2 + rng.below(60))
  (ancestry, changes) = (plain.build(edit rng), changes_along(plain))
  for _ in 0..20 {
    from = rng.below(ancestry.length)
    reach = [1, ancestry.length][rng.below(2)]
    to = rng.between(max(0, from - reach), min(from + reach, ancestry.length - 1))
    (low, high) = (min(from, to), max(from, to))
    is_slide = changes[low..high].count(count => count > 0) == 1
    if not is_slide and changes[low..high].sum() > plain.pairs(to).size { continue }

    lasts = List.filled_by(plain.ages.size, child => {
      parent = plain.trees[to][child]
      parent is not none and plain.trees[low..=high].all(parents => parents[child] == parent)
    })

    var cursor = ancestry.tree_at(from)
    if rng.chance(0.3) { cursor.keep_children() }
    for child in plain.nodes().filter(node => lasts[Int(node)]) { cursor.spoil(child) }
    if is_slide and rng.chance(0.5) {
      expect if from < to { cursor.next() } else { cursor.previous() }
    } else {
      cursor.seek(to)
    }

    for node in plain.nodes() {
      given = plain.trees[to][Int(node)]
      expect cursor.parent(node) == if lasts[Int(node)] { node } else { given }
      if cursor.forest is not none and given is some(parent) {
        expect cursor.children(parent).has(node) == not lasts[Int(node)]
        expect not cursor.children(node).has(node)
      }
    }
  }
}

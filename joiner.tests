import random
import ./builder { Builder, four_nodes, piled_count }
import ./plain { Plain, add_ladder }

test "whole trees that are given link by link don't pile up" {
  var builder = Builder(100)
  parent = builder.add_ancestor(1)
  children = List.filled_by(20, _ => builder.add_animal())
  for left in 0..100 {
    for child in children {
      builder.add_link(Link { child, parent, left, right: left + 1 })
    }
  }

  expect piled_count(builder) < 20 + tree_like_streak
  expect builder.finish().link_count() == 20
}

test "whole trees that are given from right to left don't pile up" {
  var builder = Builder(1_000_000)
  pairs = add_ladder(edit builder, 1000)
  for left in reverse 0..500 { builder.add_tree(2000 * left, 2000 * left + 2000, pairs) }
  expect piled_count(builder) <= 2 * pairs.size

  ancestry = builder.finish()
  expect ancestry.tree_count() == 1 and ancestry.link_count() == 1998
}

// How a tree's pairs are given to a Builder.
type Manner = whole | in_halves | link_by_link

// Gives the trees at these positions, each with its pairs in an order of its own. It also returns
// every link that it gave.
fn given_in_order(
  plain: Plain,
  positions: [Int],
  manner: Manner,
  edit rng: random.Rng,
) -> (Builder, List<Link>) {
  var builder = Builder(plain.trees.size), given = List<Link>()
  for age in plain.ages { _ = builder.add_ancestor(age) }
  for left in positions {
    var pairs = plain.pairs(left)
    rng.shuffle(edit pairs)
    links = pairs.map(((child, parent)) => Link { child, parent, left, right: left + 1 })
    match manner {
      :whole => builder.add_tree(left, left + 1, pairs)
      :in_halves => {
        builder.add_tree(left, left + 1, pairs[..pairs.size / 2])
        builder.add_tree(left, left + 1, pairs[pairs.size / 2..])
      }
      :link_by_link => for link in links { builder.add_link(link) }
    }

    given.extend(links)
  }

  (builder, given)
}

test "a Builder holds about as much from right to left as from left to right" (
  seed: Int,
  manner: Manner,
) {
  var rng = random.new(seed)
  plain = Plain.any(edit rng, 30 + rng.below(30), 50 + rng.below(100))
  rightward = List.filled_by(plain.trees.size, at => at)
  largest = rightward.map(at => plain.pairs(at).size).max() else 0
  (one, _) = given_in_order(plain, rightward, manner, edit rng)
  (other, _) = given_in_order(plain, rightward.reversed(), manner, edit rng)
  expect piled_count(other) <= piled_count(one) + 2 * largest
}

// Returns the plain links with their whole spans, by their left ends, and then in the order that
// their leftmost pieces were given.
fn joined_links(plain: Plain, given: [Link]) -> List<Link> {
  firsts = given.filter(
    link => link.left == 0 or plain.trees[link.left - 1][Int(link.child)] != link.parent
  )
  firsts.sorted_by(link => link.left).map(link => {
    var right = link.right
    while right < plain.trees.size and plain.trees[right][Int(link.child)] == link.parent {
      right += 1
    }

    Link { ..link, right }
  })
}

test "the links are the same in any order of the trees" (seed: Int, manner: Manner) {
  var rng = random.new(seed)
  plain = Plain.any(edit rng, 1 + rng.below(30), 1 + rng.below(60))

  // Runs of trees go either way, and are sometimes shuffled.
  var runs = List<List<Int>>(), start = 0
  longest = 1 + rng.below(2 * plain.trees.size)
  while start < plain.trees.size {
    run = List.filled_by(min(1 + rng.below(longest), plain.trees.size - start), at => start + at)
    runs.push(if rng.chance(0.7) { run.reversed() } else { run })
    start += run.size
  }

  if rng.chance(0.5) { rng.shuffle(edit runs) }
  (builder, given) = given_in_order(plain, runs.flat_map(run => run), manner, edit rng)
  expect builder.finish().links() == joined_links(plain, given)
}

test "a whole tree doesn't lengthen a link that has another parent, or that ends too soon" {
  var builder = four_nodes(100)
  for (left, parent) in [(0, 2), (10, 2), (20, 3), (40, 3), (50, 3)] {
    builder.add_tree(left, left + 10, [(0, Node(parent))])
  }

  expect builder.finish().links() == [
    Link { child: 0, parent: 2, left: 0, right: 20 },
    Link { child: 0, parent: 3, left: 20, right: 30 },
    Link { child: 0, parent: 3, left: 40, right: 60 },
  ]
}

test "whole trees keep their links' full spans, however many nodes they have" {
  var builder = Builder(30)
  parent = builder.add_ancestor(1)
  children = List.filled_by(each(4097, 70_000), _ => builder.add_animal())
  for left in 0..30 by 10 {
    builder.add_tree(left, left + 10, children.map(child => (child, parent)))
  }

  expect builder.finish().links()
    == children.map(child => Link { child, parent, left: 0, right: 30 })
}

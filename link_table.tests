import random
import ./plain { table_of }

// The table doesn't care about ages. Most links are short, and a few are long. Each has a child of
// its own, so that none is joined to another.
fn random_links(edit rng: random.Rng, count: Size, length: Int) -> List<Link> {
  links = List.filled_by(count, child => {
    left = rng.below(length)
    longest = if rng.chance(0.05) { length - left } else { min(3, length - left) }
    right = left + 1 + rng.below(longest)
    Link { child: Node(child), parent: Node(rng.below(9)), left, right }
  })

  links.sorted_by(link => link.left)
}

fn covers(link: Link, position: Int) -> Bool { link.left <= position < link.right }

fn numbers_where(links: [Link], passes: fn(Link) -> Bool) -> List<Int> {
  List.filled_by(links.size, number => number).filter(number => passes(links[number]))
}

fn expect_difference(table: LinkTable, links: [Link], here: Int, there: Int) {
  var found = List<Int>()
  table.list_only_in(table.tree_at(here), table.tree_at(there), edit found)
  expect found.sorted()
    == numbers_where(links, link => covers(link, here) and not covers(link, there))
}

test "a tree starts wherever a link arrives or departs" {
  links = [
    Link { child: 0, parent: 2, left: 5, right: 30 },
    Link { child: 1, parent: 2, left: 10, right: 20 },
  ]

  table = table_of(links, 40, [])
  expect List.filled_by(table.tree_count() + 1, tree => table.boundary(tree))
    == [0, 5, 10, 20, 30, 40]
  expect [0, 4, 5, 19, 20, 39].map(position => table.tree_at(position)) == [0, 0, 1, 2, 3, 4]
}

test "the links are read back as they were given" (seed: Int, count: u8) {
  var rng = random.new(seed)
  links = random_links(edit rng, count, 50)
  expect table_of(links, 50, []).list() == links
}

test "it visits just the links of a tree, or those that another lacks" (seed: Int, count: u8) {
  var rng = random.new(seed)
  links = random_links(edit rng, count % 40, 12)
  table = table_of(links, 12, [])
  for here in 0..12 {
    found = table.links_in(table.tree_at(here)).sorted()
    expect found == numbers_where(links, link => covers(link, here))
    for there in 0..12 { expect_difference(table, links, here, there) }
  }
}

test "trees that are thousands of links apart differ by just the right ones" {
  var rng = random.new(1)
  links = random_links(edit rng, 5000, 2000)
  table = table_of(links, 2000, [])
  for _ in 0..60 {
    expect_difference(table, links, rng.below(2000), rng.below(2000))
  }
}

// Of the two lengths, one has many positions where links only depart, and the other has none.
test "every step is right, on either side of each checkpoint" (seed: Int) {
  var rng = random.new(seed)
  length = each(40, 3000)
  links = random_links(edit rng, 1000, length)
  table = table_of(links, length, [])
  expect table.checkpoints.list.size > 1 and table.list() == links

  var departed = List<Int>()
  for tree in 0..table.tree_count() {
    table.each_departure(tree, link => {
      expect links[link].right == table.boundary(tree + 1)
      departed.push(link)
    })
  }

  expect departed.sorted() == numbers_where(links, _ => true)
  for checkpoint in table.checkpoints.list[1..] {
    for here in checkpoint.position - 1..min(checkpoint.position + 2, length) {
      for there in [0, here, length - 1] { expect_difference(table, links, here, there) }
    }
  }
}

test "departures are in order across several rounds of sorting" {
  var rng = random.new(1)
  links = random_links(edit rng, 50_000, 60_000).filter(link => link.right - link.left <= 3)
  table = table_of(links, 60_000, [])
  expect table.checkpoints.list.size > 128

  var departed = List<Int>()
  for tree in 0..table.tree_count() {
    table.each_departure(tree, link => {
      expect links[link].right == table.boundary(tree + 1)
      departed.push(link)
    })
  }

  expect departed.sorted() == numbers_where(links, _ => true)
}

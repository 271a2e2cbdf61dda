import random
import ./link_table { Link }
import ./plain { table_of }

// Each link has a parent of its own, and a child that's one of the first nine nodes.
fn short_lives(edit rng: random.Rng, count: Size) -> List<Link> {
  List.filled_by(count, left => {
    Link { child: Node(left % 9), parent: Node(9 + left), left, right: left + 1 + rng.below(9) }
  })
}

test "slots are used again, and each tree's tenants are its own from anywhere" (seed: Int) {
  var rng = random.new(seed)
  links = short_lives(edit rng, 700)
  table = table_of(links, 710, each(List<Node>(), [2, 0]))
  expect table.tenancy.slot_count < 26 and table.tenancy.snapshots.size > 1

  var tree = 0, tenants = table.tenants(0)
  for _ in 0..100 {
    target = (tree + rng.below(if rng.chance(0.5) { 5 } else { 700 })) % table.tree_count()
    table.move_tenants(edit tenants, replace(edit tree, target), target)
    expect tenants == table.tenants(tree)
    for link in table.links_in(tree) {
      (child, parent) = table.slots(link)
      expect table.tenancy.slot_among(tenants, links[link].child) == child
      expect table.tenancy.slot_among(tenants, links[link].parent) == parent
    }
  }
}

test "a slot isn't given to a new node at the position where its tenant leaves" {
  var planner = SlotPlanner([5, 9, 9], [])
  first = planner.slot_for(0, 0)
  expect planner.slot_for(1, 5) != first and planner.slot_for(2, 6) == first
}

// One tree, as a parent and a tenant for each slot.

import sorted/numbers
import ./forest { Forest }
import ./link_table { LinkTable, Node }
import ./tenancy { Slot, nobody }

// Lines of descent up to this long are compared without looking at ages.
const short_line = 32

internal type Tree {
  internal readonly table: read LinkTable,
  internal readonly index: Size,
  internal readonly parents: List<Slot>,
  tenants: List<u32>,
}

internal fn Tree.new(table: LinkTable, index: Size) -> Tree {
  var parents = List.filled(table.tenancy.slot_count, nobody)
  table.write_parents(edit parents, index)
  Tree { table, index, parents, tenants: table.tenants(index) }
}

// A node that isn't in this tree may have nobody's slot, which has no parent and no children.
internal inline fn Tree.slot_of(self, node: Node) -> Slot {
  @table.tenancy.slot_among(@tenants, node)
}

internal inline fn Tree.node_in(self, slot: Slot) -> Node { Node(@tenants[slot]) }

internal simd fn Tree.step_right(edit self) {
  (table, index) = (@table, @index)
  edit parents = @parents[..]
  table.each_departure(index, link => parents[table.slots(link).0] = nobody)
  table.each_arrival(index + 1, link => {
    (child, parent) = table.slots(link)
    parents[child] = parent
  })

  table.step_tenants(edit @tenants, index + 1)
  @index = index + 1
}

internal simd fn Tree.step_left(edit self) {
  (table, index) = (@table, @index)
  edit parents = @parents[..]
  table.each_arrival(index, link => parents[table.slots(link).0] = nobody)
  table.each_departure(index - 1, link => {
    (child, parent) = table.slots(link)
    parents[child] = parent
  })

  table.step_tenants(edit @tenants, index)
  @index = index - 1
}

// Steps to a tree that's near. A far one is read afresh, which is less work than all the steps.
internal inline fn Tree.move_to(edit self, target: Size) {
  if target == @index { return }
  if target == @index + 1 {
    @step_right()
  } else if target + 1 == @index {
    @step_left()
  } else {
    @jump(target)
  }
}

fn Tree.jump(edit self, target: Size) {
  if @table.links_between(@index, target) <= @parents.size / 2 {
    while @index < target { @step_right() }
    while @index > target { @step_left() }
  } else {
    @parents.fill(nobody)
    @table.write_parents(edit @parents, target)
    @table.move_tenants(edit @tenants, @index, target)
    @index = target
  }
}

// Moves together with a forest that has the same links, and changes only those that differ.
internal fn Tree.move_with(edit self, edit forest: Forest, target: Size) {
  table = @table
  table.each_only_in(@index, target, link => {
    (child, _) = table.slots(link)
    forest.detach(child)
    @parents[child] = nobody
  })

  table.each_only_in(target, @index, link => {
    (child, parent) = table.slots(link)
    forest.attach(child, parent)
    @parents[child] = parent
  })

  table.move_tenants(edit @tenants, @index, target)
  @index = target
}

internal fn Tree.is_below(self, slot: Slot, top: Slot) -> Bool {
  var at = @parents[slot]
  while at != top and at != nobody { at = @parents[at] }
  at != nobody
}

// Returns the most recent ancestor of both slots, or nobody.
internal inline fn Tree.common_ancestor(self, a: Slot, b: Slot, age: fn(Node) -> Int) -> Slot {
  if meeting_of_short_lines(@parents, a, b) is some(meeting) { return meeting }

  // The younger of the two can't be the other's ancestor, so it's the one that has to climb.
  if a == nobody or b == nobody { return nobody }
  var one = a, other = b, one_age = age(@node_in(a)), other_age = age(@node_in(b))
  while one != other {
    if one_age <= other_age {
      one = @parents[one]
      if one == nobody { return nobody }
      one_age = age(@node_in(one))
    } else {
      other = @parents[other]
      if other == nobody { return nobody }
      other_age = age(@node_in(other))
    }
  }

  one
}

// Climbs from both slots to their roots at once, since neither climb has to wait for the other, and
// comes down while the two lines agree. It's none if a line is too long.
fn meeting_of_short_lines(parents: [Slot], a: Slot, b: Slot) -> Slot? {
  var line_a = [nobody; short_line], line_b = [nobody; short_line]
  var one = a, other = b, size_a = 0, size_b = 0
  for start in 0..short_line by 4 {
    for k in 0..4 {
      (line_a[start + k], line_b[start + k]) = (one, other)
      size_a += Int(one != nobody)
      size_b += Int(other != nobody)
      (one, other) = (parents[one], parents[other])
    }

    if one | other == nobody { break }
  }

  if one | other != nobody { return none }
  var meeting = nobody
  for down in 1..=min(size_a, size_b) {
    if line_a[size_a - down] != line_b[size_b - down] { break }
    meeting = line_a[size_a - down]
  }

  meeting
}

// Finds a slot's children by reading every slot's parent, which suits a small tree.
internal simd fn Tree.search_children(self, parent: Slot) -> List<Node> {
  var children = List<Node>()
  if parent == nobody { return children }
  for slot, each in @parents {
    if each == parent { children.push(Node(@tenants[slot])) }
  }

  children
}

// Returns a (child, parent) pair for each link, sorted.
internal simd fn Tree.pairs(self) -> List<(Node, Node)> {
  var keys = @table.links_in(@index).map(link => {
    (child, parent) = @table.slots(link)
    (u64(@tenants[child]) << 32) | @tenants[parent]
  })

  numbers.sort_u64s(edit keys)
  keys.map(key => (Node(u32(key >> 32)), Node(u32(key & 0xffff_ffff))))
}

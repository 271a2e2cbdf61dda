// One tree, as a parent and a tenant for each slot.

import sorted/numbers
import ./ancestry { Ancestry }
import ./difference { Difference }
import ./forest { Forest }
import ./link_table { LinkTable, Node, tree_is_right }
import ./nearness { is_near_for_parents }
import ./proofs/descent { ages_in, is_view, slots_are_aged }
import ./proofs/lineage {
  is_aged, is_line, line_goes_on, line_meets_its_ancestor, lines_meet_over_siblings, share_the_same,
  up, younger_can_climb,
}
import ./tenancy { Slot, nobody }
import ./tenants { Tenants }

// Lines of descent up to this long are compared without looking at ages.
const short_line = 32

internal type Tree {
  internal readonly table: read LinkTable,
  internal readonly index: Size,
  internal readonly parents: List<Slot>,
  internal readonly tenants: Tenants,
  difference: Difference = Difference(),
}
  // However it got there, it has the parents and the tenants of its own tree.
  claim @index < @table.tree_count(), @parents.size == @table.tenancy.slot_count
  claim @table.has_parents(@parents, @index),
    identical(@tenants.table, @table),
    @tenants.index == @index
  claim every method { identical(@table, old @table) }

internal fn Tree.new(table: LinkTable, index: Size) -> Tree {
  claim identical(result.table, table), result.index == index

  var parents = List.filled(table.tenancy.slot_count, nobody)
  table.write_parents(edit parents, index)
  Tree { table, index, parents, tenants: Tenants(table, index) }
}

// A step reads the table and the index from its tenants, so that they're loaded just once.
internal simd fn Tree.step_right(edit self) {
  claim @index == old @index + 1

  (table, index) = (@tenants.table, @tenants.index)
  edit parents = @parents[..]
  table.unlink(edit parents, index, :right)
  table.link(edit parents, index + 1, :left)
  @tenants.step_right()
  @index = index + 1
}

internal simd fn Tree.step_left(edit self) {
  claim @index == old @index - 1

  (table, index) = (@tenants.table, @tenants.index)
  edit parents = @parents[..]
  table.unlink(edit parents, index, :left)
  table.link(edit parents, index - 1, :right)
  @tenants.step_left()
  @index = index - 1
}

// Steps to a tree that's near. A far one is read afresh, which is less work than all the steps.
internal inline fn Tree.move_to(edit self, target: Size) {
  claim @index == target

  if target == @index { return }
  if target == @index + 1 {
    @step_right()
  } else if target + 1 == @index {
    @step_left()
  } else {
    @jump(target)
  }
}

fn Tree.jump(edit self, target: Size) {
  claim @index == target

  if not is_near_for_parents(@table, @index, target) { return @write(target) }
  while @index < target { @step_right() }
  while @index > target { @step_left() }
}

inline fn Tree.write(edit self, target: Size) {
  claim @index == target

  @parents.fill(nobody)
  @table.write_parents(edit @parents, target)
  @tenants.move_to(target)
  @index = target
}

// Moves together with a forest that has the same links. Unless the tree is far, it changes only
// those that differ.
internal fn Tree.move_with(edit self, edit forest: Forest, target: Size) {
  proved require target < @table.tree_count(), forest.parents == @parents
  claim @index == target, forest.parents == @parents

  table = @table
  proof tree_is_right(table, @index)
  proof tree_is_right(table, target)
  if not is_near_for_parents(@table, @index, target) {
    @write(target)
    forest = Forest.of(@parents)
    return
  }

  @difference.find(table, @index, target)
  (difference, from) = (@difference, @index)
  edit parents = @parents[..]
  difference.each_link(table, (done, child, parent) => {
    invariant forest.parents == parents
    invariant if done <= difference.departing.size {
      table.is_unlinking(parents, from, target) and every link in difference.departed(done) {
        parents.get(table.child_slot(link)) == nobody
      }
    } else {
      table.is_linking(parents, from, target) and every link in difference.arrived(done) {
        parents.get(table.child_slot(link)) == table.parent_slot(link)
      }
    }

    if parent is some(slot) { forest.attach(child, slot) } else { forest.detach(child) }
    parents[child] = parent else nobody
  })

  @tenants.move_to(target)
  @index = target
}

// Returns the most recent ancestor of both slots, or nobody.
internal inline fn Tree.common_ancestor(self, a: Slot, b: Slot, ancestry: Ancestry) -> Slot {
  proved require is_view(ancestry, self)
  claim share_the_same(@parents, a, b, result, result)

  ages: ProofOnly<List<Int>> = proof_only(ages_in(ancestry, @index))
  proof slots_are_aged(ancestry, self)
  if meeting_of_short_lines(@parents, a, b, ages) is some(meeting) { return meeting }

  // The younger of the two can't be the other's ancestor, so it's the one that has to climb.
  if a == nobody or b == nobody { return nobody }
  var one = a
  var other = b
  var one_age = ancestry.age(@tenants.node_in(a))
  var other_age = ancestry.age(@tenants.node_in(b))
  while one != other {
    invariant one != nobody, other != nobody, ages.get(one) == one_age, ages.get(other) == other_age
    invariant share_the_same(@parents, a, b, one, other)

    if one_age <= other_age {
      proof younger_can_climb(@parents, ages, one, other)
      one = @parents[one]
      if one == nobody { return nobody }
      one_age = ancestry.age(@tenants.node_in(one))
    } else {
      proof younger_can_climb(@parents, ages, other, one)
      other = @parents[other]
      if other == nobody { return nobody }
      other_age = ancestry.age(@tenants.node_in(other))
    }
  }

  one
}

// Climbs from both slots to their roots at once, since neither climb has to wait for the other, and
// comes down while the two lines agree. It's none if a line is too long.
fn meeting_of_short_lines(parents: [Slot], a: Slot, b: Slot, ages: ProofOnly<List<Int>>) -> Slot? {
  proved require is_aged(parents, ages)
  claim if result is some(meeting) { share_the_same(parents, a, b, meeting, meeting) }

  var line_a = [nobody; short_line], line_b = [nobody; short_line]
  var one = a, other = b, size_a = 0, size_b = 0
  for start in 0..short_line by 4 {
    invariant is_line(parents, line_a, size_a, a, one), is_line(parents, line_b, size_b, b, other)

    // Each line has gained a slot at every step, until it passed its root.
    invariant size_a <= start, one == nobody or size_a == start
    invariant size_b <= start, other == nobody or size_b == start

    for k in 0..4 {
      invariant is_line(parents, line_a, size_a, a, one), is_line(parents, line_b, size_b, b, other)
      invariant size_a <= start + k, one == nobody or size_a == start + k
      invariant size_b <= start + k, other == nobody or size_b == start + k

      // On both lines, the next slot is an ancestor of the first.
      proof line_goes_on(parents, ages, a, one)
      proof line_goes_on(parents, ages, b, other)
      (line_a[start + k], line_b[start + k]) = (one, other)
      size_a += Int(one != nobody)
      size_b += Int(other != nobody)
      (one, other) = (parents[one], parents[other])
    }

    if one | other == nobody { break }
  }

  if one | other != nobody { return none }
  var meeting = nobody
  for down in 1..min(size_a, size_b) + 1 {
    invariant meeting == if down == 1 { nobody } else { line_a[size_a - down + 1] }
    invariant meeting == if down == 1 { nobody } else { line_b[size_b - down + 1] }

    if line_a[size_a - down] != line_b[size_b - down] {
      proof lines_meet_over_siblings(
        parents,
        ages,
        a,
        b,
        line_a[size_a - down],
        line_b[size_b - down],
      )
      return meeting
    }

    meeting = line_a[size_a - down]
  }

  proof line_meets_its_ancestor(parents, ages, a, meeting)
  proof line_meets_its_ancestor(parents, ages, b, meeting)
  meeting
}

// Finds a slot's children by reading every slot's parent, which suits a small tree.
internal simd fn Tree.search_children(self, parent: Slot) -> List<Slot> {
  claim every child in result { parent != nobody and @parents.get(child) == parent }
  claim every child, each in @parents {
    if each == parent and parent != nobody { result.has(Slot(child)) }
  }

  claim every j in 0..result.size {
    every i in 0..j { result[i] != result[j] }
  }

  var children = List<Slot>()
  if parent == nobody { return children }
  for slot, each in @parents {
    invariant every j, child in children {
      child < slot and @parents[child] == parent and every i in 0..j { children[i] < child }
    }

    invariant every done in 0..slot {
      if @parents[done] == parent { done <= u32.max_value() and children.has(Slot(done)) }
    }

    if each == parent { children.push(Slot(slot)) }
  }

  children
}

// Returns a (child, parent) pair for each link, sorted.
internal simd fn Tree.pairs(self) -> List<(Node, Node)> {
  claim every j in 0..result.size {
    every i in 0..j { result[i].0 < result[j].0 }
  }

  claim every pair in result { @table.has_pair(@index, pair.0, pair.1) }
  claim every link in 0..@table.size() {
    if @table.is_in(link, @index) {
      result.has((@table.plan.links[link].child, @table.plan.links[link].parent))
    }
  }

  proof tree_is_right(@table, @index)
  links = @table.links_in(@index)
  var keys = links.map(link => {
    (child, parent) = @table.slots(link)
    joined(@tenants.node_in(child), @tenants.node_in(parent))
  })

  prove every at, key in keys {
    split(key) == (@table.plan.links[links[at]].child, @table.plan.links[links[at]].parent)
  }

  prove every j in 0..keys.size {
    every i in 0..j { keys[i] >> 32 != keys[j] >> 32 }
  }

  numbers.sort_u64s(edit keys)
  keys.map(key => split(key))
}

// A pair of nodes as one number, which sorts as the pair does.
inline fn joined(child: Node, parent: Node) -> u64 {
  claim split(result) == (child, parent)

  (u64(u32(child)) << 32) | u32(parent)
}

inline fn split(key: u64) -> (Node, Node) { (Node(u32(key >> 32)), Node(u32(key & 0xffff_ffff))) }

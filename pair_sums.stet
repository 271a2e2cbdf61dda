// Adds up, along the chromosome, the age of each pair's most recent common ancestor.
//
// A pair's sum is always kept as if the current tree went on to the end. So it needs correcting
// only where the pair's ancestor changes, by the change in age times the length that's left. One
// tree becomes the next by moving subtrees, and a move affects only the pairs that have one member
// in the subtree, and the other on the way between its old place and its new one.
//
// Every member of the subtree needs the same corrections, so they're written once, in a row that
// belongs to the subtree's top. A chosen node's sums are then its own row plus its ancestors' rows.
// A move costs one addition of rows for each node on its way, however large the subtree is.

import parallel
import ./ancestry { Ancestry, Cursor }
import ./forest { Forest }
import ./link_table { Node }
import ./row_pool { RowPool, add_cells }

// A row is made of planes, each with a cell for every chosen node. Plane 0 sums the length over
// which a pair is joined. The others each sum a few bits of the age, so few that the true sum fits
// in 64 bits. One of those is enough unless the oldest age times the length is near 2^64.
data Layout { column_count: Size, plane_count: Size, plane_bits: Size }

fn Layout.new(ancestry: Ancestry, column_count: Size) -> Layout {
  plane_bits = 64 - u64(ancestry.length).bit_width()
  age_planes = u64(ancestry.oldest_age).bit_width().ceil_div(plane_bits)
  Layout { column_count, plane_count: 1 + age_planes, plane_bits }
}

// Returns what one position adds to a plane, for a pair whose ancestor has this age.
fn Layout.weight(self, plane: Size, age: Int?) -> u64 {
  bits = u64(age else return 0)
  if plane == 0 {
    1
  } else {
    (bits >> ((plane - 1) * @plane_bits)) & ((u64(1) << @plane_bits) - 1)
  }
}

// A correction goes to the row of either member of a pair. So the pair's two cells mean nothing by
// themselves, and may wrap around, but they add up to its true sum.
internal type PairSums { layout: Layout, rows: List<List<u64>> }

// The chosen nodes have to differ from one another.
internal fn PairSums.of(ancestry: Ancestry, chosen: [Node]) -> PairSums {
  PairSums.in_parts(ancestry, chosen, part_count(ancestry.tree_count(), chosen.size))
}

// Each part of the chromosome can have a thread, but needs rows of its own. So there are fewer
// parts if there are too few trees to repay that, or so many nodes that the rows would be large.
fn part_count(tree_count: Size, chosen_count: Size) -> Size {
  most_cells = 1 << 24
  min(tree_count / 1000, most_cells / max(1, chosen_count * chosen_count)).clamp(1, 8)
}

// The sums are exact, so they don't depend on the number of parts.
fn PairSums.in_parts(ancestry: Ancestry, chosen: [Node], count: Size) -> PairSums {
  require 1 <= count <= ancestry.tree_count()

  layout = Layout(ancestry, chosen.size)
  trees = ancestry.tree_count()
  var parts = parallel.filled_by(count, part => {
    sum_trees(ancestry, chosen, layout, trees * part / count, trees * (part + 1) / count)
  })

  var rows = parts.swap_remove(0)
  for part in parts {
    for at, row in part { add_cells(edit rows[at], row) }
  }

  PairSums { layout, rows }
}

// The number of positions at which two different chosen nodes have a common ancestor.
internal fn PairSums.joined_length(self, a: Size, b: Size) -> Int { Int(@plane_sum(0, a, b)) }

// That ancestor's age, summed over those positions.
internal fn PairSums.age_sum(self, a: Size, b: Size) -> i128 {
  var sum = i128(0)
  for plane in 1..@layout.plane_count {
    sum += i128(@plane_sum(plane, a, b)) << ((plane - 1) * @layout.plane_bits)
  }

  sum
}

fn PairSums.plane_sum(self, plane: Size, a: Size, b: Size) -> u64 {
  start = plane * @layout.column_count
  @rows[a][start + b] +% @rows[b][start + a]
}

// Returns each chosen node's row, for the trees `first..end`.
fn sum_trees(
  ancestry: Ancestry,
  chosen: [Node],
  layout: Layout,
  first: Size,
  end: Size,
) -> List<List<u64>> {
  table = ancestry.table
  right = table.boundary(end)
  var sweep = Sweep(ancestry, chosen, layout, first)

  // Building upward and taking apart downward keep each move's way short. Taking the last tree
  // apart hands every ancestor's row down to the chosen nodes.
  for (child, parent) in youngest_first(ancestry, first) {
    sweep.move(child, parent, right - table.boundary(first))
  }

  for tree in first + 1..end { sweep.enter(tree, right - table.boundary(tree)) }
  for (child, _) in reverse youngest_first(ancestry, end - 1) { sweep.move(child, none, 0) }
  (take sweep.pool).into_first_rows(chosen.size)
}

// Returns a tree's links, by the ages of their parents.
fn youngest_first(ancestry: Ancestry, tree: Size) -> List<(Node, Node)> {
  Cursor.at_tree(ancestry, tree).pairs().sorted_by(((_, parent)) => ancestry.age(parent))
}

// `count` is how many chosen nodes are at or below a node. `row` is 1 more than the number of its
// row, or 0 if it has none. The chosen nodes have the first rows, in the order of their columns.
data Tally { count: u32, row: u32 }

// The columns `others[start..end]` meet the moving subtree at a node of this age, which is either
// on the way up from its old parent or on the way up from its new one.
data Group { start: Size, end: Size, age: Int, is_on_old_way: Bool }

type Sweep {
  ancestry: read Ancestry,
  layout: Layout,

  // The forest's slots are the nodes' numbers plus 1, and not the table's.
  forest: Forest,
  tenants: List<u32>,
  tallies: List<Tally>,
  pool: RowPool,

  // These describe one move, and are kept only to reuse their memory.
  others: List<u32> = [],
  groups: List<Group> = [],
}

fn Sweep.new(ancestry: Ancestry, chosen: [Node], layout: Layout, tree: Size) -> Sweep {
  var tallies = List.filled(ancestry.node_count(), Tally { count: 0, row: 0 })
  for row, node in chosen { tallies[Int(node)] = Tally { count: 1, row: u32(row + 1) } }
  pool = RowPool(chosen.size, layout.plane_count * layout.column_count)
  Sweep {
    ancestry,
    layout,
    forest: Forest(ancestry.node_count() + 1),
    tenants: ancestry.table.tenants(tree),
    tallies,
    pool,
  }
}

fn Sweep.parent(self, node: Node) -> Node? {
  slot = @forest.parent(u32(node) + 1)
  if slot == 0 { none } else { Node(slot - 1) }
}

fn Sweep.nodes(self, link: Size) -> (Node, Node) {
  (child, parent) = @ancestry.table.slots(link)
  (Node(@tenants[child]), Node(@tenants[parent]))
}

// Changes the previous tree into this one. Parents are older than their children, so the forest has
// no cycle whatever the order. This order puts new ancestors in place before anything moves to
// them, and removes old ones last, so that few pairs are parted only to be joined again.
fn Sweep.enter(edit self, tree: Size, length_left: Int) {
  table = @ancestry.table
  table.step_tenants(edit @tenants, tree, (_, _) => {})
  for has_parent in [false, true] {
    table.each_only_in(tree, tree - 1, link => {
      (child, parent) = @nodes(link)
      current = @parent(child)
      if (current is not none) == has_parent and current != parent {
        @move(child, parent, length_left)
      }
    })
  }

  table.each_only_in(tree - 1, tree, link => {
    (child, parent) = @nodes(link)
    if @parent(child) == parent { @move(child, none, length_left) }
  })
}

fn Sweep.move(edit self, child: Node, new_parent: Node?, length_left: Int) {
  old_parent = @parent(child)
  if old_parent is not none { @forest.detach(u32(child) + 1) }

  if @tallies[Int(child)].count > 0 {
    meeting = @climb(child, old_parent, new_parent)
    if not @groups.is_empty() { @correct(child, meeting, length_left) }
  }

  if new_parent is some(parent) { @forest.attach(u32(child) + 1, u32(parent) + 1) }
}

// Climbs from a detached child's old and new parents until the two ways meet, and returns where
// they do. It gathers the groups as it goes.
fn Sweep.climb(edit self, child: Node, old_parent: Node?, new_parent: Node?) -> Node? {
  @others.clear()
  @groups.clear()
  var on_old = old_parent, below_old: Node? = none
  var on_new = new_parent, below_new: Node? = none
  while on_old != on_new {
    if on_old is some(node) and @is_no_older(node, on_new) {
      @lose_ancestor(child, node)
      @gather_group(node, below_old, true)
      (below_old, on_old) = (node, @parent(node))
    } else if on_new is some(node) {
      @gather_group(node, below_new, false)
      @gain_ancestor(child, node)
      (below_new, on_new) = (node, @parent(node))
    }
  }

  on_old
}

fn Sweep.is_no_older(self, node: Node, other: Node?) -> Bool {
  @ancestry.age(node) <= @ancestry.age(other else return true)
}

// The child takes with it what the ancestor's row held for it.
fn Sweep.lose_ancestor(edit self, child: Node, ancestor: Node) {
  @tallies[Int(ancestor)].count -= @tallies[Int(child)].count
  tally = @tallies[Int(ancestor)]
  if tally.row == 0 { return }
  target = @row_of(child)
  @pool.add(target, tally.row - 1)
  if tally.count == 0 {
    @pool.release(tally.row - 1)
    @tallies[Int(ancestor)].row = 0
  }
}

// What's already in the ancestor's row isn't meant for the child.
fn Sweep.gain_ancestor(edit self, child: Node, ancestor: Node) {
  @tallies[Int(ancestor)].count += @tallies[Int(child)].count
  tally = @tallies[Int(ancestor)]
  if tally.row == 0 { return }
  target = @row_of(child)
  @pool.subtract(target, tally.row - 1)
}

// Returns a node's row, and gives it one if it has none.
fn Sweep.row_of(edit self, node: Node) -> Size {
  if @tallies[Int(node)].row == 0 { @tallies[Int(node)].row = u32(@pool.acquire() + 1) }
  @tallies[Int(node)].row - 1
}

// Makes a group of the chosen nodes at or below `top`, apart from those at or below `skipped`.
fn Sweep.gather_group(edit self, top: Node, skipped: Node?, is_on_old_way: Bool) {
  start = @others.size
  @forest.descend(u32(top) + 1, slot => {
    node = Node(slot - 1)
    tally = @tallies[Int(node)]
    if node == skipped or tally.count == 0 { return false }
    if 0 < tally.row <= @layout.column_count { @others.push(tally.row - 1) }
    true
  })

  if @others.size > start {
    @groups.push(Group { start, end: @others.size, age: @ancestry.age(top), is_on_old_way })
  }
}

// On one side of a move, a group's ancestor with the child is the group's own node. On the other
// it's where the ways meet, and if they don't, the move joins or parts those pairs.
fn Sweep.correct(edit self, child: Node, meeting: Node?, length_left: Int) {
  meeting_age = meeting.map(node => @ancestry.age(node))
  row = @row_of(child)
  for plane in 0..@layout.plane_count {
    edit cells = @pool.cells(row).chunk(plane, @layout.column_count)
    at_meeting = @layout.weight(plane, meeting_age)
    for group in @groups {
      at_group = @layout.weight(plane, group.age)
      if at_group == at_meeting { continue }
      change = if group.is_on_old_way { at_meeting -% at_group } else { at_group -% at_meeting }
      correction = change *% u64(length_left)
      for column in @others[group.start..group.end] { cells[column] +%= correction }
    }
  }
}

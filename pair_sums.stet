// Adds up, along the chromosome, the age of each pair's most recent common ancestor.
//
// A pair's sum is always kept as if the current tree went on to the end. So it needs correcting
// only where the pair's ancestor changes, by the change in age times the length that's left. One
// tree becomes the next by moving subtrees, and a move affects only the pairs that have one member
// in the subtree, and the other on the way between its old place and its new one.

import ./ancestry { Ancestry }
import ./forest { Forest }
import ./link_table { Node }

// Two square tables, with a row and a column for each chosen node. A correction goes to either of a
// pair's two cells. So one cell may wrap around, though the two always add up to a number that
// fits.
internal type PairSums { size: Size, age_sums: List<i128>, joined_lengths: List<Int> }

fn PairSums.new(size: Size) -> PairSums {
  PairSums {
    size,
    age_sums: List.filled(size * size, i128(0)),
    joined_lengths: List.filled(size * size, 0),
  }
}

// The chosen nodes have to differ from one another.
internal fn PairSums.of(ancestry: Ancestry, chosen: [Node]) -> PairSums {
  var sweep = Sweep(ancestry, chosen)
  table = ancestry.table
  table.each_in(0, link => sweep.move(table.child(link), table.parent(link), ancestry.length))
  for tree in 1..table.tree_count() { sweep.enter(tree, ancestry.length - table.boundary(tree)) }
  take sweep.sums
}

// The ancestor's age, summed over the positions at which two different rows have one.
internal fn PairSums.age_sum(self, a: Size, b: Size) -> i128 {
  @age_sums[a * @size + b] +% @age_sums[b * @size + a]
}

// How many such positions there are.
internal fn PairSums.joined_length(self, a: Size, b: Size) -> Int {
  @joined_lengths[a * @size + b] +% @joined_lengths[b * @size + a]
}

// `count` is how many chosen nodes are at or below a node. `row` is 1 more than its own row, or 0
// if it wasn't chosen.
data Tally { count: u32, row: u32 }

// The rows `others[start..end]` meet the moving subtree at a node of this age. That's before the
// move if `sign` is -1, and after it if `sign` is 1.
data Group { start: Size, end: Size, age: Int, sign: Int }

type Sweep {
  ancestry: read Ancestry,
  forest: Forest,
  tallies: List<Tally>,
  sums: PairSums,

  // These describe one move, and are kept only to reuse their memory.
  moving: List<u32> = [],
  others: List<u32> = [],
  groups: List<Group> = [],
}

fn Sweep.new(ancestry: Ancestry, chosen: [Node]) -> Sweep {
  var tallies = List.filled(ancestry.node_count(), Tally { count: 0, row: 0 })
  for row, node in chosen { tallies[Int(node)] = Tally { count: 1, row: u32(row + 1) } }
  Sweep { ancestry, forest: Forest(ancestry.node_count()), tallies, sums: PairSums(chosen.size) }
}

// Changes the previous tree into this one. Parents are older than their children, so the forest has
// no cycle whatever the order. This order puts new ancestors in place before anything moves to
// them, and removes old ones last, so that few pairs are parted only to be joined again.
fn Sweep.enter(edit self, tree: Size, length_left: Int) {
  table = @ancestry.table
  for has_parent in [false, true] {
    table.each_only_in(tree, tree - 1, link => {
      (child, parent) = (table.child(link), table.parent(link))
      current = @forest.parent(child)
      if (current is not none) == has_parent and current != parent {
        @move(child, parent, length_left)
      }
    })
  }

  table.each_only_in(tree - 1, tree, link => {
    child = table.child(link)
    if @forest.parent(child) == table.parent(link) { @move(child, none, length_left) }
  })
}

fn Sweep.move(edit self, child: Node, new_parent: Node?, length_left: Int) {
  old_parent = @forest.parent(child)
  if old_parent is not none { @forest.detach(child) }

  count = @tallies[Int(child)].count
  if count > 0 {
    meeting = @climb(old_parent, new_parent, count)
    if not @groups.is_empty() { @correct(child, meeting, length_left) }
  }

  if new_parent is some(parent) { @forest.attach(child, parent) }
}

// Climbs from a subtree's old and new parents until the two paths meet, and returns where they do.
// On the way it moves the subtree's count from one path to the other, and gathers the groups.
fn Sweep.climb(edit self, old_parent: Node?, new_parent: Node?, count: u32) -> Node? {
  @others.clear()
  @groups.clear()
  var on_old = old_parent, below_old: Node? = none
  var on_new = new_parent, below_new: Node? = none
  while on_old != on_new {
    if on_old is some(node) and @is_no_older(node, on_new) {
      @tallies[Int(node)].count -= count
      @gather_group(node, below_old, -1)
      (below_old, on_old) = (node, @forest.parent(node))
    } else if on_new is some(node) {
      @gather_group(node, below_new, 1)
      @tallies[Int(node)].count += count
      (below_new, on_new) = (node, @forest.parent(node))
    }
  }

  on_old
}

fn Sweep.is_no_older(self, node: Node, other: Node?) -> Bool {
  @ancestry.age(node) <= @ancestry.age(other else return true)
}

fn Sweep.gather_group(edit self, node: Node, skipped: Node?, sign: Int) {
  start = @others.size
  gather_rows(@forest, @tallies, node, skipped, edit @others)
  if @others.size > start {
    @groups.push(Group { start, end: @others.size, age: @ancestry.age(node), sign })
  }
}

// Adds the row of each chosen node at or below `top`, apart from those at or below `skipped`.
fn gather_rows(forest: Forest, tallies: [Tally], top: Node, skipped: Node?, edit rows: List<u32>) {
  forest.descend(top, node => {
    tally = tallies[Int(node)]
    if node == skipped or tally.count == 0 { return false }
    if tally.row > 0 { rows.push(tally.row - 1) }
    true
  })
}

// On one side of a move, a group's ancestor with the subtree is the group's own node. On the other
// it's where the paths meet, and if they don't, the move joins or parts those pairs.
fn Sweep.correct(edit self, child: Node, meeting: Node?, length_left: Int) {
  @moving.clear()
  gather_rows(@forest, @tallies, child, none, edit @moving)
  meeting_age = if meeting is some(node) { @ancestry.age(node) } else { 0 }
  for group in @groups {
    others = @others[group.start..group.end]
    change = i128(group.sign * (group.age - meeting_age)) * length_left
    each_cell(@moving, others, @sums.size, cell => { @sums.age_sums[cell] +%= change })
    if meeting is none {
      joined = group.sign * length_left
      each_cell(@moving, others, @sums.size, cell => { @sums.joined_lengths[cell] +%= joined })
    }
  }
}

// Visits one cell of each pair. The longer list gives the columns, to stay within few rows.
inline fn each_cell(some_rows: [u32], other_rows: [u32], size: Size, visit: fn(Int)) {
  (rows, columns) = if some_rows.size < other_rows.size {
    (some_rows, other_rows)
  } else {
    (other_rows, some_rows)
  }

  for row in rows {
    for column in columns { visit(Int(row) * size + column) }
  }
}

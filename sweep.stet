// Sums, over a stretch of trees, the weight of each pair's most recent common ancestor.
//
// A pair's sum is always kept as if the current tree went on to the end. So it needs correcting
// only where the pair's ancestor changes, by the change in weight times the length that's left. One
// tree becomes the next by moving subtrees, and a Batch turns those moves into corrections.
//
// There are three kinds of move. An insertion puts an ancestor with no chosen nodes on a branch,
// and a bypass takes one off it again. Those change no pair. Any other move is a regraft.
//
// A gap, where there are no links, adds nothing to any sum. So it's given no length, and the tree
// before it becomes the one after it directly. Going through it would correct every pair twice.

import ./ancestry { Ancestry }
import ./batch { Batch }
import ./census { Census, Move }
import ./link_table { LinkTable, Node }
import ./strips { Matrix }
import ./tenancy { Slot, nobody }

// What an ancestor weighs: 1, or some bits of its age, given as a shift and a count.
internal type Plane = joined | age_bits(Size, Size)

fn Plane.weight(self, age: Int) -> u64 {
  match self {
    :joined => 1
    :age_bits(shift, count) => (u64(age) >> shift) & ((u64(1) << count) - 1)
  }
}

// It has slots of its own. The chosen nodes keep the first, and the table's slots follow. If there
// are gaps, those come twice, since one may have different tenants on the two sides of a gap.
type Sweep {
  ancestry: read Ancestry,
  chosen: read Map<Node, Size>,

  // No chosen node is above this one, which saves looking most nodes up.
  last_chosen: Node,
  plane: Plane,
  census: Census,
  weights: List<u64>,

  // These have an entry for each of the table's slots.
  tenants: List<u32>,
  own_slots: List<Slot>,
  batch: Batch,
  sums: Matrix,
  is_always_joined: Bool = true,
  has_new_root: Bool = true,

  // For each of its own slots, the last tree in which it had the same parent as before a gap. It's
  // empty if there are no gaps.
  lasted_to: List<Size>,

  // This is kept only to reuse its memory.
  staged: List<[Move; 3]> = [],
}

// The trees `first..end`.
data Stretch { first: Size, end: Size }

// Returns the sums for the trees `first..end`. If each of those that has links joins all the chosen
// nodes, it also returns their length.
internal simd fn sum_trees(
  ancestry: Ancestry,
  chosen: Map<Node, Size>,
  plane: Plane,
  most_regrafts: Size,
  first: Size,
  end: Size,
) -> (Matrix, Int?) {
  table = ancestry.table
  stretches = between_gaps(table, first, end)
  start = stretches.first()?.first else return (Matrix(chosen.size), 0)
  length = stretches.sum(stretch => table.boundary(stretch.end) - table.boundary(stretch.first))
  var sweep = Sweep(ancestry, chosen, plane, most_regrafts, start, stretches.size > 1)
  var length_left = length
  for at, stretch in stretches {
    if at == 0 {
      sweep.build(start, u64(length_left))
    } else {
      sweep.cross_gap(stretches[at - 1].end - 1, stretch.first, u64(length_left))
    }

    left = table.boundary(stretch.first)
    for tree in stretch.first + 1..stretch.end {
      sweep.enter(tree, u64(length_left - (table.boundary(tree) - left)))
    }

    length_left -= table.boundary(stretch.end) - left
  }

  sweep.settle()
  (take sweep.sums, if sweep.is_always_joined { length } else { none })
}

// Returns the runs of trees that have links, among `first..end`.
simd fn between_gaps(table: LinkTable, first: Size, end: Size) -> List<Stretch> {
  var stretches = List<Stretch>(), tree = first
  while tree < end {
    start = tree
    while tree < end and table.tree_size(tree) > 0 { tree += 1 }
    if start < tree { stretches.push(Stretch { first: start, end: tree }) }
    tree += 1
  }

  stretches
}

fn Sweep.new(
  ancestry: Ancestry,
  chosen: Map<Node, Size>,
  plane: Plane,
  most_regrafts: Size,
  tree: Size,
  has_gaps: Bool,
) -> Sweep {
  tenants = ancestry.table.tenants(tree)
  census = Census(chosen.size + tenants.size * if has_gaps { 2 } else { 1 }, chosen.size)
  var sweep = Sweep {
    ancestry,
    chosen,
    last_chosen: chosen.keys().max() else 0,
    plane,
    weights: List.filled(census.branches.size, u64(0)),
    own_slots: List.filled(tenants.size, nobody),
    lasted_to: List.filled(if has_gaps { census.branches.size } else { 0 }, Size(0)),
    tenants,
    batch: Batch(census, chosen.size, most_regrafts),
    census,
    sums: Matrix(chosen.size),
  }

  for slot in 1..sweep.tenants.size { sweep.welcome(Slot(slot), is_after_gap: false) }
  sweep
}

// Gives a slot's new tenant one of the sweep's own slots, and a weight.
inline fn Sweep.welcome(edit self, slot: Slot, is_after_gap: Bool) {
  node = Node(@tenants[slot])
  own = Slot(
    if node <= @last_chosen and @chosen.get(node) is some(column) {
      column + 1
    } else {
      @vacant_slot(slot, is_after_gap)
    }
  )
  @own_slots[slot] = own
  @weights[own] = @plane.weight(@ancestry.age(node))
}

// A table's slot stands empty for a tree between two tenants. If that tree is a gap, the sweep
// never sees it, so the old tenant still has its links when the new one comes.
inline fn Sweep.vacant_slot(self, slot: Slot, is_after_gap: Bool) -> Int {
  first = @chosen.size + slot
  is_first_taken = is_after_gap and @own_slots[slot] == first
  if is_first_taken { first + @tenants.size } else { first }
}

inline fn Sweep.link(self, link: Int) -> Move {
  (child, parent) = @ancestry.table.slots(link)
  Move { child: @own_slots[child], parent: @own_slots[parent] }
}

// Makes the first tree. Building upward keeps each move's way short.
fn Sweep.build(edit self, tree: Size, length_left: u64) {
  table = @ancestry.table
  var links = table.links_in(tree)
  links.sort_by_int(link => @ancestry.age(Node(@tenants[table.slots(link).1])))
  for link in links {
    move = @link(link)
    @census.arrive(move.child, move.parent)
    if @census.take_waiting() > 0 { @move(move, length_left) }
  }

  @check_joined()
}

// Changes the previous tree into this one.
inline fn Sweep.enter(edit self, tree: Size, length_left: u64) {
  table = @ancestry.table
  @bring_in(tree, length_left, is_after_gap: false)
  table.each_departure(tree - 1, link => @depart(@link(link), length_left))
  @end_tree()
}

// Changes the tree before a gap into the one after it. The links that depart have to be read while
// their slots still have the old tenants.
simd fn Sweep.cross_gap(edit self, before: Size, after: Size, length_left: u64) {
  table = @ancestry.table
  var departing = List<Move>()
  table.each_departure(before, link => departing.push(@link(link)))
  @bring_in(after, length_left, is_after_gap: true)
  for move in departing {
    if @lasted_to[move.child] != after { @depart(move, length_left) }
  }

  @end_tree()
}

// Takes a tree's new tenants and links. After a gap all its links are new, but only those that
// differ are moved. Parents are older than their children, so the forest has no cycle whatever the
// order of the moves.
inline fn Sweep.bring_in(edit self, tree: Size, length_left: u64, is_after_gap: Bool) {
  table = @ancestry.table
  table.each_change(tree, change => {
    @welcome(table.tenancy.apply(edit @tenants, change), is_after_gap)
    @ancestry.ages.prefetch(table.tenancy.likely_tenant(@tenants, change + 4))
  })

  table.each_arrival(tree, link => {
    move = @link(link)
    if is_after_gap and @census.parent(move.child) == move.parent {
      @lasted_to[move.child] = tree
    } else {
      @census.arrive(move.child, move.parent)
    }
  })

  @make_moves(length_left)
}

inline fn Sweep.depart(edit self, link: Move, length_left: u64) {
  if @census.depart(link.child, link.parent) { @move(Move { ..link, parent: nobody }, length_left) }
}

inline fn Sweep.end_tree(edit self) {
  if @has_new_root { @check_joined() }
  if @batch.is_full() { @settle() }
}

// A recombination puts a new ancestor on one branch, moves a subtree to it, and takes the old one
// off another branch. In that order, only the second of the three changes any pair.
inline fn Sweep.make_moves(edit self, length_left: u64) {
  count = @census.take_waiting()
  if count == 2 and @changes_age_only(@census.waiting_move(0), @census.waiting_move(1)) {
    (one, other) = (@census.waiting_move(0), @census.waiting_move(1))
    above = @census.parent(one.parent)
    @insert(one)
    @regraft(other, length_left)
    @move(Move { child: one.parent, parent: above }, length_left)
    return
  }

  @staged.grow_to(count, [Move { child: nobody, parent: nobody }; 3])
  var sizes = [0; 3]
  for at in 0..count {
    move = @census.waiting_move(at)
    old_parent = @census.parent(move.child)
    adds_ancestor = @census.parent(move.parent) == old_parent
    skips_ancestor = (@census.parent(old_parent) == move.parent) & (not adds_ancestor)
    stage = 1 - Int(adds_ancestor) + Int(skips_ancestor)
    @staged[sizes[stage]][stage] = move
    sizes[stage] += 1
  }

  for at in 0..sizes[0] { @move(@staged[at][0], length_left) }
  for at in 0..sizes[1] { @regraft(@staged[at][1], length_left) }
  for at in 0..sizes[2] { @move(@staged[at][2], length_left) }
}

// Whether two siblings go to a new ancestor in their old one's place. The new one can then be put
// below the old one first, whatever their ages, and only one of the two has to be regrafted.
inline fn Sweep.changes_age_only(self, one: Move, other: Move) -> Bool {
  old_parent = @census.parent(one.child)
  one.parent == other.parent
    and old_parent != nobody
    and @census.parent(other.child) == old_parent
    and @census.count(one.parent) == 0
    and @census.parent(one.parent) == @census.parent(old_parent)
}

inline fn Sweep.move(edit self, move: Move, length_left: u64) {
  old_parent = @census.parent(move.child)
  if @census.count(move.parent) == 0 and @census.parent(move.parent) == old_parent {
    @insert(move)
  } else if @census.count(old_parent) == @census.count(move.child)
      and @census.parent(old_parent) == move.parent {
    @census.bypass(old_parent, move.child)
    @batch.bypass(old_parent, move.child)
  } else {
    @regraft(move, length_left)
  }
}

inline fn Sweep.insert(edit self, move: Move) {
  @census.insert(move.parent, move.child)
  @batch.insert(move.parent, move.child)
}

// On the old way, a pair that met at or below a node now meets above it. On the new way it's the
// other way around. So each node's correction is for the step from its weight to its parent's.
simd fn Sweep.regraft(edit self, move: Move, length_left: u64) {
  meeting = @census.move(move, (slot, branch, is_old) => {
    @batch.pass(slot, is_old, (@weights[branch.parent] -% @weights[slot]) *% length_left)
  })

  @has_new_root |= meeting == nobody
  @batch.regraft(move.child)
  if @batch.is_full() { @settle() }
}

fn Sweep.settle(edit self) { @batch.settle(@census, edit @sums) }

fn Sweep.check_joined(edit self) {
  @has_new_root = false
  if @chosen.is_empty() or not @is_always_joined { return }
  var root: Slot = 1
  while @census.parent(root) != nobody { root = @census.parent(root) }
  @is_always_joined = @census.count(root) == @chosen.size
}

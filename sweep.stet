// Sums, over a stretch of trees, the weight of each pair's most recent common ancestor.
//
// A pair's sum is always kept as if the current tree went on to the end. So it needs correcting
// only where the pair's ancestor changes, by the change in weight times the length that's left. One
// tree becomes the next by moving subtrees, and a Batch turns those moves into corrections.

import ./ancestry { Ancestry }
import ./batch { Batch }
import ./census { Census, Move }
import ./link_table { Node }
import ./strips { Hop, Matrix }
import ./tenancy { Slot, nobody }

// What an ancestor weighs: 1, or some bits of its age, given as a shift and a count.
internal type Plane = joined | age_bits(Size, Size)

fn Plane.weight(self, age: Int) -> u64 {
  match self {
    :joined => 1
    :age_bits(shift, count) => (u64(age) >> shift) & ((u64(1) << count) - 1)
  }
}

// It has slots of its own. The chosen nodes keep the first, and the table's slots follow.
type Sweep {
  ancestry: read Ancestry,
  chosen: read Map<Node, Size>,
  plane: Plane,
  census: Census,
  weights: List<u64>,

  // These have an entry for each of the table's slots.
  tenants: List<u32>,
  own_slots: List<Slot>,
  batch: Batch,
  sums: Matrix,
  is_always_joined: Bool = true,
  has_new_root: Bool = true,

  // These are kept only to reuse their memory.
  moves: List<Move> = [],
  old_way: List<Hop> = [],
  new_way: List<Hop> = [],
}

// Returns the sums for the trees `first..end`, and whether each of them joins all the chosen nodes.
internal simd fn sum_trees(
  ancestry: Ancestry,
  chosen: Map<Node, Size>,
  plane: Plane,
  first: Size,
  end: Size,
) -> (Matrix, Bool) {
  table = ancestry.table
  var sweep = Sweep(ancestry, chosen, plane, first)
  sweep.build(first, u64(table.boundary(end) - table.boundary(first)))
  for tree in first + 1..end {
    sweep.enter(tree, u64(table.boundary(end) - table.boundary(tree)))
  }

  sweep.settle()
  (take sweep.sums, sweep.is_always_joined)
}

fn Sweep.new(ancestry: Ancestry, chosen: Map<Node, Size>, plane: Plane, tree: Size) -> Sweep {
  tenants = ancestry.table.tenants(tree)
  census = Census(chosen.size + tenants.size, chosen.size)
  var sweep = Sweep {
    ancestry,
    chosen,
    plane,
    weights: List.filled(census.branches.size, u64(0)),
    own_slots: List.filled(tenants.size, nobody),
    tenants,
    batch: Batch(census, chosen.size),
    census,
    sums: Matrix(chosen.size),
  }

  for slot in 1..sweep.tenants.size { sweep.welcome(Slot(slot)) }
  sweep
}

// Takes note of a slot's tenant.
inline fn Sweep.welcome(edit self, slot: Slot) {
  node = Node(@tenants[slot])
  own = Slot(if @chosen.get(node) is some(column) { column + 1 } else { @chosen.size + slot })
  @own_slots[slot] = own
  @weights[own] = @plane.weight(@ancestry.age(node))
}

inline fn Sweep.link(self, link: Int) -> Move {
  (child, parent) = @ancestry.table.slots(link)
  Move { child: @own_slots[child], parent: @own_slots[parent] }
}

// Makes the first tree. Building upward keeps each move's way short.
fn Sweep.build(edit self, tree: Size, length_left: u64) {
  table = @ancestry.table
  var links = table.links_in(tree)
  links.sort_by_int(link => @ancestry.age(Node(@tenants[table.slots(link).1])))
  for link in links {
    move = @link(link)
    @census.arrive(move.child, move.parent)
    if @census.take_waiting() > 0 { @move(move, length_left) }
  }

  @check_joined()
}

// Changes the previous tree into this one. Parents are older than their children, so the forest has
// no cycle whatever the order of the moves.
inline fn Sweep.enter(edit self, tree: Size, length_left: u64) {
  table = @ancestry.table
  table.each_change(tree, change => {
    @welcome(table.tenancy.apply(edit @tenants, change))
    @ancestry.prefetch_age(table.tenancy.likely_tenant(@tenants, change + 4))
  })

  table.each_arrival(tree, link => {
    move = @link(link)
    @census.arrive(move.child, move.parent)
  })

  for at in 0..@order_moves() { @move(@moves[at], length_left) }
  table.each_departure(tree - 1, link => {
    move = @link(link)
    if @census.depart(move.child, move.parent) {
      @move(Move { ..move, parent: nobody }, length_left)
    }
  })

  if @has_new_root { @check_joined() }
}

// A recombination puts a new ancestor on one branch, moves a subtree to it, and takes the old one
// off another branch. In that order, only the second of the three changes any pair. This lists the
// waiting moves in that order, and returns how many there are.
inline fn Sweep.order_moves(edit self) -> Size {
  count = @census.take_waiting()
  @moves.grow_to(count + 1, Move { child: nobody, parent: nobody })
  var ordered = 0
  for stage in 0..3 {
    for at in 0..count {
      move = @census.waiting_move(at)
      old_parent = @census.parent(move.child)
      adds_ancestor = @census.parent(move.parent) == old_parent
      skips_ancestor = (@census.parent(old_parent) == move.parent) & (not adds_ancestor)
      @moves[ordered] = move
      ordered += Int(1 - Int(adds_ancestor) + Int(skips_ancestor) == stage)
    }
  }

  count
}

// On the old way, a pair that met at or below a node now meets above it. On the new way it's the
// other way around. So each node's correction is for the step from its weight to its parent's.
simd fn Sweep.move(edit self, move: Move, length_left: u64) {
  moved = @census.count(move.child)
  var old_count = 0, new_count = 0, is_cut = false
  meeting = @census.move(move, (slot, branch, is_old) => {
    if old_count + new_count == @old_way.size {
      @old_way.push(Hop { row: 0, correction: 0 })
      @new_way.push(Hop { row: 0, correction: 0 })
    }

    correction = (@weights[branch.parent] -% @weights[slot]) *% length_left
    @old_way[old_count] = Hop { row: slot, correction }
    @new_way[new_count] = Hop { row: slot, correction: 0 -% correction }
    old_count += Int(is_old)
    new_count += Int(not is_old)
    is_cut |= branch.count != moved * u32(is_old)
  })

  @has_new_root |= meeting == nobody
  @batch.add(move.child, @old_way[..old_count], @new_way[..new_count], is_cut)
  if @batch.is_full() { @settle() }
}

fn Sweep.settle(edit self) { @batch.settle(@census, edit @sums) }

fn Sweep.check_joined(edit self) {
  @has_new_root = false
  if @chosen.is_empty() or not @is_always_joined { return }
  var root: Slot = 1
  while @census.parent(root) != nobody { root = @census.parent(root) }
  @is_always_joined = @census.count(root) == @chosen.size
}

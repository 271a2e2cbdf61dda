// The parent links of all the trees, with the orders in which they arrive and depart.
//
// The trees are numbered from the left, and so are the links, by the tree at which they arrive.

part proofs/link_table, proofs/trees

import parallel
import ./arrivals { ArrivalWriter, Arrivals, are_rows, is_rising }
import ./builder { Refusal }
import ./checkpoints { Checkpoint, Checkpoints, checkpoint_is_right, reaches }
import ./departures {
  Departures, LoneDeparture, all_have_departed, are_lone, are_lone_in_turn, ends_of, is_boundary,
  is_count, is_lone, is_order, lone_before, merging_is_in_range, with_lone_entries,
}
import ./link_pile { LinkPile, LooseBin, SortedBin, is_stretch }
import ./packed { Packed }
import ./placer { Placer, Run, all_is_placed, keeps_slots }
import ./proofs/plan { Plan }
import ./rules {
  Fact, are_rising, ends_are_given, gives, is_by_left, is_first_conflict, say_the_same,
}
import ./tenancy { Slot, SlotPlanner, Tenancy, nobody, pinned_slots_stay }

// Fewer links than this aren't worth any threads.
const many_links = 1 << 16

// An animal or an ancestor. Nodes are numbered from 0, in the order that they were added.
pub type Node = distinct u32

// Says who a child's parent is, from the position `left` up to but not including `right`.
pub data Link { child: Node, parent: Node, left: Int, right: Int }

// A side of a tree. Links arrive at its left, and depart at its right.
internal type Side = left | right

internal type LinkTable {
  // It has a row for each tree, and then one for the chromosome's end.
  arrivals: Arrivals,

  // The links whose last tree is t are `departures[departure_starts[t]..departure_starts[t + 1]]`.
  departures: Packed,
  departure_starts: Packed,
  checkpoints: Checkpoints,
  internal readonly tenancy: Tenancy,

  // What all of those stand for.
  internal readonly plan: ProofOnly<Plan>,
  internal readonly length: ProofOnly<Int>,
}
  claim @has_arrivals(), @has_departures(), houses(@tenancy, @plan)

// Each link has to cover part of `0..length`. It fails if a child has two parents at one position.
internal fn LinkTable.of(
  take links: LinkPile,
  length: Int,
  node_count: Size,
  pinned: [Node],
) -> LinkTable fails Refusal {
  proved require pinned.size <= u32.max_value()
  proved require length > 0,
    links.frontier() == 0,
    every link in links.links() { 0 <= link.left < link.right <= length }
  claim if fails refusal { is_first_conflict(links.links(), refusal) }
  claim if succeeds {
    result.length == length
      and result.plan.is_valid()
      and say_the_same(result.plan.links, links.links())
      and result.plan.slots.size == node_count
  }

  claim if succeeds { result.pins(pinned) }

  spec all = links.links()
  is_large = links.size >= many_links
  planner = SlotPlanner(links.reaches(node_count, if is_large { 4 } else { 1 }), pinned)
  spec first = planner
  var placer = Placer(planner, proof_only(all))
  var writer = ArrivalWriter(length, links.size, node_count, proof_only(placer.plan()))
  if is_large { write_side_by_side(edit links, edit placer, edit writer) }
  spec var placed_until = links.frontier()
  while links.take_bin() is some(bin) {
    invariant placer.all == all,
      has_rest(links, all),
      placer.has_placed(placed_until),
      placed_until == links.frontier()
    invariant writer.plan == placer.plan()
    invariant placer.planner.first_tenants() == first.first_tenants(),
      keeps_slots(first.node_slots(), placer.planner.node_slots())

    writer.add(placer.place(bin.sorted()))
    spec placed_until = links.frontier()
  }

  proof all_is_placed(placer, placed_until)
  spec plan = placer.plan()
  prove every link in plan.links { link.right <= length } by {
    ends_are_given(plan.links, all, length)
  }

  (arrivals, changes) = writer.finish(length)
  tenancy = (take placer.planner).finish(changes)
  LinkTable.indexing(arrivals, tenancy, proof_only(plan), proof_only(length))
}

// Each round sorts two bins, places the two before those, and packs the two before that.
fn write_side_by_side(edit links: LinkPile, edit placer: Placer, edit writer: ArrivalWriter)
    fails Refusal {
  spec all = (old placer).all

  proved require has_rest(links, all),
    placer.has_placed(links.frontier()),
    writer.plan == placer.plan()
  claim if succeeds { writer.plan == placer.plan() }
  claim if fails refusal { is_first_conflict(all, refusal) }
  claim if succeeds {
    placer.all == all and has_rest(links, all) and placer.has_placed(links.frontier())
  }

  claim placer.planner.first_tenants() == (old placer).planner.first_tenants()
  claim keeps_slots((old placer).planner.node_slots(), placer.planner.node_slots())

  var sorted = List<SortedBin>(), placed = List<Run>()
  spec var placed_until = links.frontier()
  loop {
    invariant placer.all == all, has_rest(links, all), placer.has_placed(placed_until)
    invariant are_in_turn(sorted, all, placed_until, links.frontier())
    invariant are_steps(placed, writer.plan, placer.plan())
    invariant placer.planner.first_tenants() == (old placer).planner.first_tenants()
    invariant keeps_slots((old placer).planner.node_slots(), placer.planner.node_slots())

    spec sorted_until = links.frontier()
    bins = take_two(edit links, proof_only(all))
    if bins.is_empty() and sorted.is_empty() and placed.is_empty() { return }
    written: ProofOnly<Plan> = proof_only(placer.plan())
    from: ProofOnly<Int> = proof_only(placed_until)
    to: ProofOnly<Int> = proof_only(sorted_until)
    (newly_placed, (_, newly_sorted)) = parallel.both_complete(
      () => place_each(edit placer, sorted, from, to),
      () => parallel.both_complete(
        () => write_each(edit writer, placed, written),
        () => sort_each(bins),
      ),
    )

    (sorted, placed) = (newly_sorted, newly_placed)
    spec placed_until = sorted_until
  }
}

fn take_two(edit links: LinkPile, all: ProofOnly<List<Link>>) -> List<LooseBin> {
  proved require has_rest(links, all)
  claim has_rest(links, all),
    are_loose_in_turn(result, all, (old links).frontier(), links.frontier())

  var bins = List<LooseBin>()
  while bins.size < 2 and links.take_bin() is some(bin) { bins.push(bin) }

  bins
}

fn sort_each(bins: [LooseBin]) -> List<SortedBin> {
  claim result.size == bins.size
  claim every at, bin in bins {
    result[at].start == bin.start
      and result[at].end == bin.end
      and is_permutation(result[at].links, bin.links())
      and is_by_left(result[at].links)
  }

  parallel.map(bins, bin => bin.sorted())
}

fn write_each(edit writer: ArrivalWriter, runs: [Run], after: ProofOnly<Plan>) {
  proved require are_steps(runs, writer.plan, after)
  claim writer.plan == after

  for at, run in runs {
    invariant writer.plan == if at == 0 { (old writer).plan } else { runs[at - 1].after }

    writer.add(run)
  }
}

fn place_each(
  edit placer: Placer,
  bins: [SortedBin],
  start: ProofOnly<Int>,
  end: ProofOnly<Int>,
) -> List<Run> fails Refusal {
  spec all = (old placer).all

  proved require placer.has_placed(start), are_in_turn(bins, all, start, end)
  claim if fails refusal { is_first_conflict(all, refusal) }
  claim if succeeds {
    placer.has_placed(end) and are_steps(result, (old placer).plan(), placer.plan())
  }

  claim placer.all == all, placer.planner.first_tenants() == (old placer).planner.first_tenants()
  claim keeps_slots((old placer).planner.node_slots(), placer.planner.node_slots())

  var runs = List<Run>()
  for at, bin in bins {
    invariant placer.has_placed(if at == 0 { start } else { bins[at - 1].end })

    // The runs so far lead from the old plan to the present one.
    invariant are_steps(runs, (old placer).plan(), placer.plan())

    runs.push(placer.place(bin))
  }

  runs
}

fn LinkTable.indexing(
  take arrivals: Arrivals,
  take tenancy: Tenancy,
  plan: ProofOnly<Plan>,
  length: ProofOnly<Int>,
) -> LinkTable {
  proved require plan.is_valid(), arrivals.is_of(plan, length), houses(tenancy, plan)
  claim result.plan == plan, result.length == length, identical(result.tenancy, tenancy)

  checkpoints = Checkpoints.of(arrivals, plan, length)
  departures = Departures.of(arrivals, checkpoints)
  proof all_have_departed(departures, arrivals, checkpoints)
  Departures { order, counts, lone } = take departures
  spec (rows, ends) = (arrivals, ends_of(order.numbers, arrivals.rights.numbers))
  spec row_counts = counts.numbers

  // A tree also starts wherever links only depart.
  Arrivals { pairs, rights, positions, starts, change_starts } = take arrivals
  trees = Arrivals {
    pairs,
    rights,
    positions: with_lone_entries(positions, lone, (each, _) => each.position),
    starts: with_lone_entries(starts, lone, (each, column) => column.at(each.next_row)),
    change_starts: with_lone_entries(
      change_starts,
      lone,
      (each, column) => column.at(each.next_row),
    ),
  }

  departure_starts = with_lone_entries(counts, lone, (each, _) => each.count)
  prove every i, position in trees.positions.numbers {
    position == merged_position(rows.positions.numbers, lone, i)
  } by {
    merging_is_in_range(lone, rows.positions.size, i)
  }

  prove every i, start in trees.starts.numbers {
    rows.starts.numbers.get(i - lone_before(lone, i)) == start
  } by {
    merging_is_in_range(lone, rows.positions.size, i)
  }

  prove every i, start in trees.change_starts.numbers {
    rows.change_starts.numbers.get(i - lone_before(lone, i)) == start
  } by {
    merging_is_in_range(lone, rows.positions.size, i)
  }

  prove every i, count in departure_starts.numbers {
    if is_lone(lone, i) {
      count == lone[lone_before(lone, i)].count
    } else {
      row_counts.get(i - lone_before(lone, i)) == count
    }
  } by {
    merging_is_in_range(lone, rows.positions.size, i)
  }

  proof rows_are_merged(rows, trees, lone, ends, row_counts, departure_starts.numbers, plan, length)
  LinkTable {
    arrivals: trees,
    departures: order,
    departure_starts,
    checkpoints,
    tenancy,
    plan,
    length,
  }
}

internal fn LinkTable.size(self) -> Size { @arrivals.rights.size }

internal fn LinkTable.tree_count(self) -> Size { @arrivals.positions.size - 1 }

// Where each tree starts, and last the chromosome's end.
internal spec fn LinkTable.boundaries(self) -> [Int] { @arrivals.positions.numbers }

// Returns where a tree starts. For the number after the last tree's, that's the chromosome's end.
internal inline fn LinkTable.boundary(self, tree: Size) -> Int {
  claim @boundaries().get(tree) == result

  @arrivals.positions.at(tree)
}

// The position has to be on the chromosome.
internal fn LinkTable.tree_at(self, position: Int) -> Size {
  claim if 0 <= position < @length { @covers(result, position) }

  @arrivals.positions.partition_point(boundary => boundary <= position) - 1
}

// The same, but quicker if it's one of the few trees after `near`.
internal inline fn LinkTable.tree_near(self, near: Size, position: Int) -> Size {
  claim if 0 <= position < @length { @covers(result, position) }

  if @boundary(near) <= position < @boundary(min(near + 8, @tree_count())) {
    var tree = near
    while @boundary(tree + 1) <= position { tree += 1 }

    return tree
  }

  @tree_at(position)
}

// Returns the slots of a link's child and parent.
internal inline fn LinkTable.slots(self, link: Int) -> (Slot, Slot) {
  claim result.0 == @child_slot(link), result.1 == @parent_slot(link)

  @arrivals.pairs.at(link)
}

// Returns how many changes of tenant come before a tree's own.
inline fn LinkTable.changes_before(self, tree: Size) -> Int { @arrivals.change_starts.at(tree) }

// Returns the node in each slot of a tree.
internal fn LinkTable.tenants(self, tree: Size) -> List<u32> {
  claim @has_tenants(result, tree)

  @tenancy.tenants_after(@changes_before(tree + 1))
}

// Turns the tenants of one tree into those of another.
internal fn LinkTable.move_tenants(self, edit tenants: List<u32>, from: Size, to: Size) {
  claim if @has_tenants(old tenants, from) { @has_tenants(tenants, to) }

  @tenancy.jump(edit tenants, @changes_before(from + 1), @changes_before(to + 1))
}

// Visits each change that turns the previous tree's tenants into this one's, or back.
internal inline fn LinkTable.each_change(self, tree: Size, visit: fn(Int)) {
  for change in @changes_before(tree)..@changes_before(tree + 1) { visit(change) }
}

internal inline fn LinkTable.step_tenants(self, edit tenants: [u32], tree: Size) {
  claim if tree > 0 and @has_tenants(old tenants, tree - 1) { @has_tenants(tenants, tree) }
  claim if tree > 0 and @has_tenants(old tenants, tree) { @has_tenants(tenants, tree - 1) }

  proof changes_are_in_turn(self, tree)
  @tenancy.replay_few(edit tenants, @changes_before(tree), @changes_before(tree + 1))
}

// Returns how many links arrive before a tree.
inline fn LinkTable.arrived_before(self, tree: Size) -> Int { @arrivals.starts.at(tree) }

// Returns how many links a tree has.
internal inline fn LinkTable.tree_size(self, tree: Size) -> Int {
  @arrived_before(tree + 1) - @departure_starts.at(tree)
}

// Returns how many links arrive or depart on the way from one tree to another.
internal inline fn LinkTable.links_between(self, one: Size, other: Size) -> Int {
  (@arrived_before(one + 1) - @arrived_before(other + 1)).abs()
    + (@departure_starts.at(one) - @departure_starts.at(other)).abs()
}

// Unpacks every link, in order of arrival.
internal fn LinkTable.list(self) -> List<Link> {
  claim result == @plan.links

  var links = List<Link>(), tenants = @tenants(0)
  proof boundaries_rise(self)
  for tree in 0..@tree_count() {
    invariant @has_tenants(tenants, max(0, tree - 1))
    invariant 0 <= @arrivals.starts.numbers[tree] <= @size()
      and links == @plan.links[..@arrivals.starts.numbers[tree]]

    if tree > 0 { @step_tenants(edit tenants, tree) }
    proof tree_is_right(self, tree)
    proof links_are_in_turn(self, tree)
    for link in @arrived_before(tree)..@arrived_before(tree + 1) {
      invariant 0 <= link <= @size() and links == @plan.links[..link]

      prove @is_in(link, tree)
      (child, parent) = @slots(link)
      (left, right) = (@boundary(tree), @arrivals.rights.at(link))
      links.push(Link { child: Node(tenants[child]), parent: Node(tenants[parent]), left, right })
    }
  }

  links
}

// Visits each link whose first tree is this one.
internal inline fn LinkTable.each_arrival(self, tree: Size, visit: fn(Int)) {
  for link in @arrived_before(tree)..@arrived_before(tree + 1) { visit(link) }
}

// Visits each link whose last tree is this one.
internal inline fn LinkTable.each_departure(self, tree: Size, visit: fn(Int)) {
  for at in @departure_starts.at(tree)..@departure_starts.at(tree + 1) { visit(@departures.at(at)) }
}

// The links of a tree that its neighbor lacks are `end_link(at, side)`, for `at` in this range.
internal inline fn LinkTable.end_range(self, tree: Size, side: Side) -> (Int, Int) {
  claim tree < @tree_count(), @are_ends(tree, side, result.0, result.1)

  proof ends_are_listed(self, tree, side)
  match side {
    :left => (@arrived_before(tree), @arrived_before(tree + 1))
    :right => (@departure_starts.at(tree), @departure_starts.at(tree + 1))
  }
}

internal inline fn LinkTable.end_link(self, at: Int, side: Side) -> Int {
  claim result == @listed_end(at, side)

  match side {
    :left => at
    :right => @departures.at(at)
  }
}

// Starts a step to one side, by removing the links that the neighbor there lacks.
internal inline fn LinkTable.unlink(self, edit parents: [Slot], tree: Size, side: Side) {
  spec neighbor = side.of(tree)

  proved require @has_parents(parents, tree)
  claim @has_shared(parents, tree, neighbor)

  proof tree_is_right(self, tree)
  (start, end) = @end_range(tree, side)
  for at in start..end {
    invariant @is_unlinking(parents, tree, neighbor)
    invariant every done in start..at {
      parents.get(@child_slot(@listed_end(done, side))) == nobody
    }

    parents[@slots(@end_link(at, side)).0] = nobody
  }
}

// Ends a step from one side, by adding the links that the neighbor there lacks.
internal inline fn LinkTable.link(self, edit parents: [Slot], tree: Size, side: Side) {
  spec neighbor = side.of(tree)

  proved require @has_shared(parents, neighbor, tree)
  claim tree < @tree_count(), @has_parents(parents, tree)

  proof tree_is_right(self, tree)
  proof tree_is_right(self, neighbor)
  (start, end) = @end_range(tree, side)
  for at in start..end {
    invariant @is_linking(parents, neighbor, tree)
    invariant every done in start..at {
      parents.get(@child_slot(@listed_end(done, side))) == @parent_slot(@listed_end(done, side))
    }

    (child, parent) = @slots(@end_link(at, side))
    parents[child] = parent
  }
}

// Returns a tree's links, in no particular order. They are those that have arrived by then, and
// either reach the next checkpoint or depart on the way to it. Their slots are fetched meanwhile.
internal simd fn LinkTable.links_in(self, tree: Size) -> List<Int> {
  claim are_distinct(result), every link in result { @is_in(link, tree) }
  claim every link in 0..@size() {
    if @is_in(link, tree) { result.has(link) }
  }

  (arrived, departed) = (@arrived_before(tree + 1), @departure_starts.at(tree))
  var links = List<Int>()
  links.reserve_exact(arrived - departed + 1)
  next = @checkpoints.after(@boundary(tree))
  if next is some(checkpoint) { @checkpoints.push_reaching(edit links, checkpoint, arrived) }
  for link in links { @arrivals.pairs.prefetch(link) }

  fetched = links.size
  var count = fetched
  links.grow_to(arrived - departed + 1, 0)
  end = next?.departed() else @size()
  spec reaching = links[..fetched]
  proof boundaries_rise(self)
  proof links_reach_or_depart(self, tree, next, reaching)
  for at in departed..end {
    invariant fetched <= count <= links.size, are_distinct(links[..count])
    invariant every link in links[..count] {
      reaching.has(link) or link < arrived and @departs_in(link, departed, at)
    }

    invariant every link in reaching { links[..count].has(link) }
    invariant every done in departed..at {
      @departures.numbers[done] >= arrived or links[..count].has(@departures.numbers[done])
    }

    link = @departures.at(at)
    links[count] = link
    count += Int(link < arrived)
  }

  links.truncate(count)
  for link in links[fetched..] { @arrivals.pairs.prefetch(link) }
  links
}

// Writes a tree's links into a list that has no parents yet.
internal simd fn LinkTable.write_parents(self, edit parents: [Slot], tree: Size) {
  claim if every parent in old parents { parent == nobody } { @has_parents(parents, tree) }

  links = @links_in(tree)
  proof tree_is_right(self, tree)
  for at, link in links {
    invariant every slot, parent in parents {
      parent == (old parents)[slot] or parent == @parent_at(tree, slot)
    }

    invariant every done in links[..at] { parents.get(@child_slot(done)) == @parent_slot(done) }

    (child, parent) = @slots(link)
    parents[child] = parent
  }
}

// Lists the links that are in `tree` and aren't in `other`. It reads the links that come or go
// between the two, unless those are far more than the links of `tree`.
internal inline fn LinkTable.list_only_in(self, tree: Size, other: Size, edit links: List<Int>) {
  proved require tree < @tree_count(), other < @tree_count()
  claim every link in links { @is_in(link, tree) and not @is_in(link, other) }
  claim every link in 0..@size() {
    if @is_in(link, tree) and not @is_in(link, other) { links.has(link) }
  }

  proof links_are_in_turn(self, tree)
  proof links_are_in_turn(self, other)
  proof boundaries_rise(self)
  links.clear()
  arrived = @arrived_before(tree + 1)
  tree_size = @tree_size(tree)
  if other < tree {
    // It arrives after `other`, and lasts until `tree`.
    (start, position) = (@arrived_before(other + 1), @boundary(tree))
    if arrived - start <= 3 * tree_size {
      for link in start..arrived {
        invariant every found in links { start <= found and @is_in(found, tree) }
        invariant every done in start..link {
          if @is_in(done, tree) { links.has(done) }
        }

        if @arrivals.rights.at(link) > position { links.push(link) }
      }
    } else {
      links = @links_in(tree)
      links.retain(link => link >= start)
    }
  } else {
    // It departs before `other`, and had arrived by `tree`.
    (start, end) = (@departure_starts.at(tree), @departure_starts.at(other))
    if end - start <= 3 * tree_size {
      for at in start..end {
        invariant every found in links { @is_in(found, tree) and not @is_in(found, other) }
        invariant every done in start..at {
          @departures.numbers[done] >= arrived or links.has(@departures.numbers[done])
        }

        if @departures.at(at) < arrived { links.push(@departures.at(at)) }
      }
    } else {
      position = @boundary(other)
      links = @links_in(tree)
      links.retain(link => @arrivals.rights.at(link) <= position)
    }
  }
}

internal fn LinkTable.byte_size(self) -> Size {
  @arrivals.byte_size()
    + @departures.byte_size()
    + @departure_starts.byte_size()
    + @checkpoints.byte_size()
    + @tenancy.byte_size()
}

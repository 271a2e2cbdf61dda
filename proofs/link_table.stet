part of link_table

// How the bins pass from the pile to the table.

// The pile still has the links of `all` that haven't been taken.
spec fn has_rest(links: LinkPile, all: [Link]) -> Bool {
  every link: Link {
    if link.left >= links.frontier() { links.links().has(link) == all.has(link) }
  }
}

spec fn are_loose_in_turn(bins: [LooseBin], all: [Link], start: Int, end: Int) -> Bool {
  end == (bins.last()?.end else start) and every at, bin in bins {
    bin.start == (if at == 0 { start } else { bins[at - 1].end })
      and bin.start <= bin.end
      and is_stretch(all, bin.start, bin.end, bin.links())
  }
}

spec fn are_in_turn(bins: [SortedBin], all: [Link], start: Int, end: Int) -> Bool {
  end == (bins.last()?.end else start) and every at, bin in bins {
    bin.start == (if at == 0 { start } else { bins[at - 1].end }) and bin.is_part_of(all)
  }
}

spec fn are_steps(runs: [Run], before: Plan, after: Plan) -> Bool {
  after == (runs.last()?.after else before) and every at, run in runs {
    run.before == (if at == 0 { before } else { runs[at - 1].after }) and run.is_step()
  }
}

// What the columns hold.

spec fn houses(tenancy: Tenancy, plan: Plan) -> Bool {
  tenancy.node_slots() == plan.slots
    and tenancy.history() == plan.changes
    and tenancy.first_tenants == plan.first_tenants
    and every slot in plan.slots { 0 <= slot < tenancy.slot_count and slot <= u32.max_value() }
}

spec fn LinkTable.has_arrivals(self) -> Bool {
  opaque
  @plan.is_valid() and @arrivals.is_of(@plan, @length)
}

spec fn LinkTable.has_departures(self) -> Bool {
  opaque
  (rows, rights) = (@arrivals.positions.numbers, @arrivals.rights.numbers)
  ends = ends_of(@departures.numbers, rights)
  @departures.size == rights.size
    and is_order(@departures.numbers, rights, 0, Int.max_value() + 1)
    and are_departure_rows(rows, @departure_starts.numbers, ends, rights)
    and @checkpoints.links == @plan.links
    and every each in @checkpoints.list {
      is_count(ends, each.arrived - (each.end - each.start), each.position - 1)
    }
}

spec fn are_departure_rows(rows: [Int], counts: [Int], ends: [Int], rights: [Int]) -> Bool {
  counts.size == rows.size
    and (every row, count in counts { is_count(ends, count, rows[row]) })
    and every row in 1..rows.size {
      every right in rights { not rows[row - 1] < right < rows[row] }
    }
}

// The entry `index` of a merged column is a lone departure's, or else a row's.
spec fn merged_position(rows: [Int], lone: [LoneDeparture], index: Int) -> Int {
  passed = lone_before(lone, index)
  if is_lone(lone, index) { lone[passed].position } else { rows.get(index - passed) else 0 }
}

// Just the rows and the lone departures that were merged before an entry are to its left.
proof fn merged_entry_is_in_place(rows: [Int], lone: [LoneDeparture], ends: [Int], index: Int) {
  spec passed = lone_before(lone, index)
  spec position = merged_position(rows, lone, index)

  require is_rising(rows),
    are_lone(lone, ends, rows, 0, Int.max_value() + 1, 0),
    are_lone_in_turn(lone, rows.size)
  require 0 <= index < rows.size + lone.size

  claim 0 <= index - passed < rows.size
  claim every row, each in rows { (row < index - passed) == (each < position) }
  claim every at, each in lone { (at < passed) == (each.position < position) }
  claim lone_before(lone, index + 1) == passed + Int(is_lone(lone, index))
}

proof fn positions_are_merged(rows: [Int], lone: [LoneDeparture], ends: [Int], merged: [Int]) {
  require is_rising(rows),
    are_lone(lone, ends, rows, 0, Int.max_value() + 1, 0),
    are_lone_in_turn(lone, rows.size)
  require rows.size > 0,
    merged.size == rows.size + lone.size,
    every i, position in merged { position == merged_position(rows, lone, i) }
  claim is_rising(merged), merged.first() == rows.first(), merged.last() == rows.last()
  claim every i in 1..merged.size {
    (every row in rows { not merged[i - 1] < row < merged[i] })
      and every each in lone { not merged[i - 1] < each.position < merged[i] }
  } by {
    merged_entry_is_in_place(rows, lone, ends, i - 1)
  }

  prove every i in 1..merged.size { merged[i - 1] < merged[i] } by {
    merged_entry_is_in_place(rows, lone, ends, i - 1)
  }
}

proof fn rows_are_merged(
  rows: Arrivals,
  trees: Arrivals,
  lone: [LoneDeparture],
  ends: [Int],
  row_counts: [Int],
  counts: [Int],
  plan: Plan,
  length: Int,
) {
  spec (positions, merged) = (rows.positions.numbers, trees.positions.numbers)
  spec size = positions.size + lone.size

  require rows.is_of(plan, length), trees.has_links(plan), row_counts.size == positions.size
  require are_lone(lone, ends, positions, 0, Int.max_value() + 1, 0),
    are_lone_in_turn(lone, positions.size)
  require every row, count in row_counts { is_count(ends, count, positions[row]) }
  require every right in rows.rights.numbers { is_boundary(right, positions, lone) }
  require merged.size == size,
    trees.starts.size == size,
    trees.change_starts.size == size,
    counts.size == size
  require every i in 0..size {
    (passed, row) = (lone_before(lone, i), i - lone_before(lone, i))
    merged[i] == merged_position(positions, lone, i)
      and rows.starts.numbers.get(row) == trees.starts.numbers[i]
      and rows.change_starts.numbers.get(row) == trees.change_starts.numbers[i]
      and if is_lone(lone, i) {
        counts[i] == lone[passed].count
      } else {
        row_counts.get(row) == counts[i]
      }
  }

  claim trees.is_of(plan, length), are_departure_rows(merged, counts, ends, rows.rights.numbers)

  positions_are_merged(positions, lone, ends, merged)

  prove every link in plan.links { positions.has(link.left) } by {
    left_is_a_row(positions, link.left, positions.size - 1)
  }
}

proof fn left_is_a_row(rows: [Int], left: Int, last: Int) {
  require 0 <= last < rows.size, rows[0] <= left <= rows[last]
  require every row in 1..rows.size { not rows[row - 1] < left < rows[row] }
  decreases last
  claim rows.has(left)

  if left < rows[last] { left_is_a_row(rows, left, last - 1) }
}

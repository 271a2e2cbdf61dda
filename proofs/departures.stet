part of departures

internal spec fn belong_together(arrivals: Arrivals, checkpoints: Checkpoints) -> Bool {
  arrivals.rights.numbers == checkpoints.links.map(link => link.right)
    and is_rising(arrivals.positions.numbers)
    and arrivals.positions.numbers.first() == 0
    and every right in arrivals.rights.numbers { 0 < right <= Int.max_value() }
}

// Just the first `count` of these positions are at or before `last`.
internal spec fn is_count(positions: [Int], count: Int, last: Int) -> Bool {
  0 <= count <= positions.size
    and every at, position in positions { (at < count) == (position <= last) }
}

spec fn rows_before(positions: [Int], end: Int) -> Int {
  opaque
  positions.count(position => position < end)
}

proof fn rows_before_are_first(positions: [Int], end: Int) {
  require is_rising(positions)
  claim is_count(positions, rows_before(positions, end), end - 1)

  if positions.size > 0 { rows_before_are_first(positions[..positions.size - 1], end) }
}

internal spec fn ends_of(order: [Int], rights: [Int]) -> [Int] {
  order.map(link => rights.get(link) else 0)
}

// It has each link that ends in `start..end`, once, by their right ends.
internal spec fn is_order(order: [Int], rights: [Int], start: Int, end: Int) -> Bool {
  (every link in order { 0 <= link < rights.size and start <= rights[link] < end })
    and (every link, right in rights {
      if start <= right < end { order.has(link) }
    })
    and every j in 0..order.size {
      every i in 0..j {
        order[i] != order[j] and rights[order[i]] <= rights[order[j]]
      }
    }
}

spec fn is_by_position(leaving: [Departure]) -> Bool {
  every j in 0..leaving.size {
    every i in 0..j { leaving[i].position <= leaving[j].position }
  }
}

spec fn are_leaving(leaving: [Departure], links: [Int], rights: [Int], last_position: Int) -> Bool {
  (every each in leaving {
    links.has(each.link)
      and rights.get(each.link) == each.position
      and each.position <= last_position
  })
    and (every link in links {
      if rights.get(link) is some(right) and right <= last_position {
        leaving.any(each => each.link == link)
      }
    })
    and every j in 0..leaving.size {
      every i in 0..j { leaving[i].link != leaving[j].link }
    }
}

internal spec fn is_boundary(position: Int, rows: [Int], lone: [LoneDeparture]) -> Bool {
  rows.has(position) or lone.any(each => each.position == position)
}

internal spec fn are_lone(
  lone: [LoneDeparture],
  ends: [Int],
  rows: [Int],
  start: Int,
  end: Int,
  before: Int,
) -> Bool {
  every j, each in lone {
    start <= each.position < end
      and 0 < each.next_row < rows.size
      and rows[each.next_row - 1] < each.position < rows[each.next_row]
      and is_count(ends, each.count - before, each.position)
      and every i in 0..j { lone[i].position < each.position }
  }
}

// `before` links depart before `start`, and `ends` are the right ends from there up to `end`.
spec fn are_counts(
  counts: [Int],
  lone: [LoneDeparture],
  ends: [Int],
  rows: [Int],
  start: Int,
  end: Int,
  before: Int,
) -> Bool {
  first_row = rows_before(rows, start)
  0 <= first_row
    and first_row + counts.size == rows_before(rows, end)
    and first_row + counts.size <= rows.size
    and (every i, count in counts { is_count(ends, count - before, rows[first_row + i]) })
    and are_lone(lone, ends, rows, start, end, before)
    and every position in ends { is_boundary(position, rows, lone) }
}

spec fn Departures.covers(self, arrivals: Arrivals, start: Int, end: Int, before: Int) -> Bool {
  (order, rights) = (@order.numbers, arrivals.rights.numbers)
  is_order(order, rights, start, end)
    and are_counts(
      @counts.numbers,
      @lone,
      ends_of(order, rights),
      arrivals.positions.numbers,
      start,
      end,
      before,
    )
}

spec fn stretch_start(checkpoints: Checkpoints, number: Int) -> Int {
  checkpoints.list.get(number)?.position else Int.max_value() + 1
}

internal spec fn departed_before(checkpoints: Checkpoints, number: Int) -> Int {
  checkpoint = checkpoints.list.get(number) else return checkpoints.links.size
  checkpoint.arrived - (checkpoint.end - checkpoint.start)
}

spec fn Departures.is_stretch(
  self,
  arrivals: Arrivals,
  checkpoints: Checkpoints,
  number: Int,
) -> Bool {
  opaque
  before = departed_before(checkpoints, number)
  before + @order.size == departed_before(checkpoints, number + 1)
    and @covers(
      arrivals,
      stretch_start(checkpoints, number),
      stretch_start(checkpoints, number + 1),
      before,
    )
}

// It has the first `count` stretches.
internal spec fn Departures.is_through(
  self,
  arrivals: Arrivals,
  checkpoints: Checkpoints,
  count: Int,
) -> Bool {
  opaque
  0 <= count <= checkpoints.list.size
    and @order.size == departed_before(checkpoints, count)
    and @covers(arrivals, 0, stretch_start(checkpoints, count), 0)
    and every number in 0..count {
      is_count(
        ends_of(@order.numbers, arrivals.rights.numbers),
        departed_before(checkpoints, number),
        stretch_start(checkpoints, number) - 1,
      )
    }
}

// The departures of these arrivals, up to the checkpoint `end`.
spec data Goal { arrivals: Arrivals, checkpoints: Checkpoints, end: Int }

spec fn Departures.is_followed_by(
  self,
  stretches: [Departures],
  arrivals: Arrivals,
  checkpoints: Checkpoints,
  end: Int,
) -> Bool {
  0 <= end - stretches.size
    and end <= checkpoints.list.size
    and @is_through(arrivals, checkpoints, end - stretches.size)
    and every at, stretch in stretches {
      stretch.is_stretch(arrivals, checkpoints, end - stretches.size + at)
    }
}

proof fn orders_are_joined(one: [Int], other: [Int], rights: [Int], middle: Int, end: Int) {
  require 0 <= middle <= end, is_order(one, rights, 0, middle), is_order(other, rights, middle, end)
  claim is_order(one + other, rights, 0, end)
  claim ends_of(one + other, rights) == ends_of(one, rights) + ends_of(other, rights)
  claim every position in ends_of(one, rights) { position < middle }
  claim every position in ends_of(other, rights) { position >= middle }
}

proof fn counts_are_joined(
  counts: [Int],
  lone: [LoneDeparture],
  ends: [Int],
  more_counts: [Int],
  more_lone: [LoneDeparture],
  more_ends: [Int],
  rows: [Int],
  middle: Int,
  end: Int,
) {
  require 0 <= middle <= end, is_rising(rows), rows.first() == 0
  require (every position in ends { position < middle }),
    every position in more_ends { position >= middle }
  require are_counts(counts, lone, ends, rows, 0, middle, 0)
  require are_counts(more_counts, more_lone, more_ends, rows, middle, end, ends.size)
  claim are_counts(counts + more_counts, lone + more_lone, ends + more_ends, rows, 0, end, 0)

  rows_before_are_first(rows, 0)
}

proof fn stretch_is_added(
  before: Departures,
  stretch: Departures,
  after: Departures,
  arrivals: Arrivals,
  checkpoints: Checkpoints,
  number: Int,
) {
  require belong_together(arrivals, checkpoints), 0 <= number < checkpoints.list.size
  require before.is_through(arrivals, checkpoints, number),
    stretch.is_stretch(arrivals, checkpoints, number)
  require after.order.numbers == before.order.numbers + stretch.order.numbers
  require after.counts.numbers == before.counts.numbers + stretch.counts.numbers
  require after.lone == before.lone + stretch.lone
  claim after.is_through(arrivals, checkpoints, number + 1)

  rights = arrivals.rights.numbers
  (middle, end) = (stretch_start(checkpoints, number), stretch_start(checkpoints, number + 1))
  (ends, more_ends) =
    (ends_of(before.order.numbers, rights), ends_of(stretch.order.numbers, rights))
  orders_are_joined(before.order.numbers, stretch.order.numbers, rights, middle, end)
  counts_are_joined(
    before.counts.numbers, before.lone, ends, stretch.counts.numbers, stretch.lone, more_ends,
    arrivals.positions.numbers, middle, end,
  )
}

internal proof fn all_have_departed(all: Departures, arrivals: Arrivals, checkpoints: Checkpoints) {
  spec (rows, rights) = (arrivals.positions.numbers, arrivals.rights.numbers)
  spec ends = ends_of(all.order.numbers, rights)

  require belong_together(arrivals, checkpoints),
    all.is_through(arrivals, checkpoints, checkpoints.list.size)
  require every row in rows { row <= Int.max_value() }

  claim all.order.size == rights.size, is_order(all.order.numbers, rights, 0, Int.max_value() + 1)
  claim all.counts.size == rows.size,
    every row, count in all.counts.numbers { is_count(ends, count, rows[row]) }
  claim are_lone(all.lone, ends, rows, 0, Int.max_value() + 1, 0),
    are_lone_in_turn(all.lone, rows.size)
  claim every right in rights { is_boundary(right, rows, all.lone) }
  claim every each in checkpoints.list {
    is_count(ends, each.arrived - (each.end - each.start), each.position - 1)
  }

  unfold all.is_through(arrivals, checkpoints, checkpoints.list.size)
}

// How the lone departures are put in among the rows.

internal spec fn are_lone_in_turn(lone: [LoneDeparture], row_count: Int) -> Bool {
  every j, each in lone {
    each.next_row < row_count and every i in 0..j { lone[i].next_row <= each.next_row }
  }
}

// How many of the first `count` entries are for lone departures.
internal spec fn lone_before(lone: [LoneDeparture], count: Int) -> Int {
  decreases max(count, 0)
  claim 0 <= result <= lone.size, result <= max(count, 0)

  if count <= 0 { return 0 }
  before = lone_before(lone, count - 1)
  if before < lone.size and lone[before].next_row == count - 1 - before {
    before + 1
  } else {
    before
  }
}

internal spec fn is_lone(lone: [LoneDeparture], index: Int) -> Bool {
  before = lone_before(lone, index)
  before < lone.size and lone[before].next_row == index - before
}

internal proof fn merging_is_in_range(lone: [LoneDeparture], row_count: Int, index: Int) {
  spec passed = lone_before(lone, index)

  require are_lone_in_turn(lone, row_count), 0 <= index < row_count + lone.size
  decreases index

  claim index - passed < row_count
  claim passed == lone.size or lone[passed].next_row >= index - passed
  claim passed == 0 or lone[passed - 1].next_row <= index - passed

  if index > 0 { merging_is_in_range(lone, row_count, index - 1) }
}

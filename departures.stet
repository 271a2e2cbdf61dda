// Works out the links' order of departure. The stretch after each checkpoint is sorted by itself.

part proofs/departures

import parallel
import ./arrivals { Arrivals, is_rising }
import ./checkpoints {
  Checkpoints, candidates_are_right, checkpoint_is_right, leaving_count, push_range,
}
import ./packed { Packed }

const stretches_per_round = 128

internal data Departures {
  // Link numbers, by their right ends.
  order: Packed,

  // For each row of the arrivals, how many links have departed by its position.
  counts: Packed,
  lone: List<LoneDeparture>,
}

// A position that has departures and no row. It comes just before the row `next_row`.
internal data LoneDeparture { position: Int, count: Size, next_row: Size }

data Departure { position: Int, link: Int }

internal fn Departures.of(arrivals: Arrivals, checkpoints: Checkpoints) -> Departures {
  proved require belong_together(arrivals, checkpoints)
  claim result.is_through(arrivals, checkpoints, checkpoints.list.size)

  (link_count, stretch_count) = (arrivals.rights.size, checkpoints.list.size)
  proof checkpoint_is_right(checkpoints, 0)
  proof rows_before_are_first(arrivals.positions.numbers, 0)
  if stretch_count == 1 { return in_stretch(arrivals, checkpoints, 0) }
  var all = Departures { order: Packed(link_count), counts: Packed(link_count), lone: [] }

  // Each round adds the last one's stretches to the whole, and meanwhile sorts the next few.
  var sorted = List<Departures>()
  for start in 0..stretch_count by stretches_per_round {
    count = min(stretches_per_round, stretch_count - start)
    goal: ProofOnly<Goal> = proof_only(Goal { arrivals, checkpoints, end: start })
    sorted = parallel.both_complete(
      () => in_stretches(arrivals, checkpoints, start, count),
      () => all.extend(sorted, goal),
    ).0
  }

  all.extend(sorted, proof_only(Goal { arrivals, checkpoints, end: stretch_count }))
  all
}

fn in_stretches(
  arrivals: Arrivals,
  checkpoints: Checkpoints,
  start: Size,
  count: Size,
) -> List<Departures> {
  proved require belong_together(arrivals, checkpoints), start + count <= checkpoints.list.size
  claim result.size == count,
    every at, stretch in result { stretch.is_stretch(arrivals, checkpoints, start + at) }

  parallel.filled_by(count, at => in_stretch(arrivals, checkpoints, start + at))
}

fn Departures.extend(edit self, stretches: [Departures], goal: ProofOnly<Goal>) {
  proved require belong_together(goal.arrivals, goal.checkpoints),
    @is_followed_by(stretches, goal.arrivals, goal.checkpoints, goal.end)
  claim @is_through(goal.arrivals, goal.checkpoints, goal.end)

  for at, stretch in stretches {
    spec before = self
    @order.append(stretch.order)
    @counts.append(stretch.counts)
    @lone.extend(stretch.lone)
    proof stretch_is_added(
      before,
      stretch,
      self,
      goal.arrivals,
      goal.checkpoints,
      goal.end - stretches.size + at,
    )
  }
}

// Covers the positions from one checkpoint up to the next. The last includes the chromosome's end.
simd fn in_stretch(arrivals: Arrivals, checkpoints: Checkpoints, number: Size) -> Departures {
  proved require belong_together(arrivals, checkpoints)
  claim number < checkpoints.list.size and result.is_stretch(arrivals, checkpoints, number)

  (positions, link_count) = (arrivals.positions, arrivals.rights.size)
  (checkpoint, next) = (checkpoints.list[number], checkpoints.list.get(number + 1))
  last_position = if next is some(after) { after.position - 1 } else { Int.max_value() }
  end = next?.arrived else link_count

  proof candidates_are_right(checkpoints, number, arrivals.rights.numbers)
  var links = List<Int>()
  links.reserve(checkpoint.reaching_count() + end - checkpoint.arrived)
  checkpoints.push_reaching(edit links, checkpoint, end)
  push_range(edit links, checkpoint.arrived, end)

  leaving = leaving_by(links, arrivals.rights, checkpoint.position, last_position)
  order = Packed.filled_by(leaving.size, link_count, index => leaving[index].link)
  prove is_order(order.numbers, arrivals.rights.numbers, checkpoint.position, last_position + 1)

  (counts, lone) = count_at_rows(
    leaving,
    positions,
    checkpoint.position,
    last_position,
    checkpoint.departed(),
    link_count,
  )
  prove leaving.map(each => each.position) == ends_of(order.numbers, arrivals.rights.numbers)
  Departures { order, counts, lone }
}

// Returns those of the links that end by `last_position`, in that order.
inline fn leaving_by(
  links: [Int],
  rights: Packed,
  first_position: Int,
  last_position: Int,
) -> List<Departure> {
  proved require is_rising(links), first_position >= 0
  claim result.size == leaving_count(rights.numbers, links, last_position), is_by_position(result)
  claim are_leaving(result, links, rights.numbers, last_position)

  var leaving = List.filled(links.size, Departure { position: 0, link: 0 }), count = 0
  for at, link in links {
    invariant count == leaving_count(rights.numbers, links[..at], last_position)
    invariant are_leaving(leaving[..count], links[..at], rights.numbers, last_position)

    position = rights.at(link)
    leaving[count] = Departure { position, link }
    count += Int(position <= last_position)
  }

  leaving.truncate(count)
  prove every each in leaving { each.position >= 0 }
  leaving.sort_by_int(departure => departure.position - first_position)
  leaving
}

// Counts the departures by each row in a stretch, and by each position that has some and no row.
inline fn count_at_rows(
  leaving: [Departure],
  positions: Packed,
  first_position: Int,
  last_position: Int,
  departed_before: Size,
  link_count: Size,
) -> (Packed, List<LoneDeparture>) {
  spec ends = leaving.map(each => each.position)

  proved require is_rising(positions.numbers),
    positions.numbers.first() == 0,
    is_by_position(leaving)
  proved require 0 <= first_position <= last_position + 1
  proved require every each in leaving {
    0 < each.position and first_position <= each.position <= last_position
  }

  claim are_counts(
    result.0.numbers,
    result.1,
    ends,
    positions.numbers,
    first_position,
    last_position + 1,
    departed_before,
  )

  first_row = positions.partition_point(position => position < first_position)
  end_row = positions.partition_point(position => position <= last_position)
  proof rows_before_are_first(positions.numbers, first_position)

  var counts = Packed(link_count, end_row - first_row), lone = List<LoneDeparture>()
  var row = first_row, at = 0
  spec var passed = first_position - 1
  while at < leaving.size or row < end_row {
    invariant first_row <= row <= end_row,
      counts.size == row - first_row,
      first_position - 1 <= passed <= last_position
    invariant is_count(ends, at, passed), is_count(positions.numbers, row, passed)
    invariant every i, count in counts.numbers {
      is_count(ends, count - departed_before, positions.numbers[first_row + i])
    }

    invariant are_lone(lone, ends, positions.numbers, first_position, passed + 1, departed_before)
    invariant every i in 0..at { is_boundary(ends[i], positions.numbers, lone) }

    row_position = positions.at(row)
    position = min(row_position, leaving.get(at)?.position else row_position)
    spec first = at
    while at < leaving.size and leaving[at].position == position {
      invariant first <= at <= leaving.size, every i in first..at { ends[i] == position }

      at += 1
    }

    if position == row_position {
      counts.push(departed_before + at)
      row += 1
    } else {
      lone.push(LoneDeparture { position, count: departed_before + at, next_row: row })
    }

    spec passed = position
  }

  (counts, lone)
}

// Returns a column that has an entry for each row, with one put in for each lone departure.
internal fn with_lone_entries(
  take column: Packed,
  lone: [LoneDeparture],
  entry: fn(LoneDeparture, Packed) -> Int,
) -> Packed {
  proved require are_lone_in_turn(lone, column.size)
  claim result.size == column.size + lone.size
  claim every i, number in result.numbers {
    number
      == if is_lone(lone, i) {
        entry(lone[lone_before(lone, i)], column)
      } else {
        column.numbers[i - lone_before(lone, i)]
      }
  }

  if lone.is_empty() { return column }
  var longer = Packed(column.at(column.size - 1), column.size + lone.size), at = 0
  for row in 0..column.size {
    invariant 0 <= at <= lone.size, longer.size == row + at, at == lone_before(lone, longer.size)
    invariant at == lone.size or lone[at].next_row >= row

    while at < lone.size and lone[at].next_row == row {
      invariant 0 <= at <= lone.size, longer.size == row + at, at == lone_before(lone, longer.size)
      invariant every i, number in longer.numbers {
        j = lone_before(lone, i)
        if is_lone(lone, i) {
          0 <= j < lone.size and number == entry(lone[j], column)
        } else {
          column.numbers.get(i - j) == number
        }
      }

      longer.push(entry(lone[at], column))
      at += 1
    }

    longer.push(column.at(row))
  }

  longer
}

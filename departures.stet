// Works out the links' order of departure. The stretch after each checkpoint is sorted by itself.

import parallel
import ./arrivals { Arrivals }
import ./checkpoints { Checkpoints }
import ./packed { Packed }

const stretches_per_round = 128

internal data Departures {
  // Link numbers, by their right ends.
  order: Packed,

  // For each row of the arrivals, how many links have departed by its position.
  counts: Packed,
  lone: List<LoneDeparture>,
}

// A position that has departures and no row. It comes just before the row `next_row`.
internal data LoneDeparture { position: Int, count: Size, next_row: Size }

data Departure { position: Int, link: Int }

internal fn Departures.of(arrivals: Arrivals, checkpoints: Checkpoints) -> Departures {
  (link_count, stretch_count) = (arrivals.rights.size, checkpoints.list.size)
  if stretch_count == 1 { return in_stretch(arrivals, checkpoints, 0) }
  var all = Departures { order: Packed(link_count), counts: Packed(link_count), lone: [] }

  // Each round adds the last one's stretches to the whole, and meanwhile sorts the next few.
  var sorted = List<Departures>()
  for start in 0..stretch_count by stretches_per_round {
    count = min(stretches_per_round, stretch_count - start)
    sorted = parallel.both_complete(
      () => parallel.filled_by(count, at => in_stretch(arrivals, checkpoints, start + at)),
      () => all.extend(sorted),
    ).0
  }

  all.extend(sorted)
  all
}

fn Departures.extend(edit self, stretches: [Departures]) {
  for stretch in stretches {
    @order.append(stretch.order)
    @counts.append(stretch.counts)
    @lone.extend(stretch.lone)
  }
}

// Covers the positions from one checkpoint up to the next. The last includes the chromosome's end.
simd fn in_stretch(arrivals: Arrivals, checkpoints: Checkpoints, number: Size) -> Departures {
  (positions, link_count) = (arrivals.positions, arrivals.rights.size)
  (checkpoint, next) = (checkpoints.list[number], checkpoints.list.get(number + 1))
  last_position = if next is some(after) { after.position - 1 } else { Int.max_value() }
  end = next?.arrived else link_count

  var links = List<Int>()
  links.reserve(checkpoint.reaching_count() + end - checkpoint.arrived)
  checkpoints.each_reaching(checkpoint, end, link => links.push(link))
  for link in checkpoint.arrived..end { links.push(link) }

  var leaving = List.filled(links.size, Departure { position: 0, link: 0 }), count = 0
  for link in links {
    position = arrivals.rights.at(link)
    leaving[count] = Departure { position, link }
    count += Int(position <= last_position)
  }

  leaving.truncate(count)
  leaving.sort_by_int(departure => departure.position - checkpoint.position)

  first_row = positions.partition_point(position => position < checkpoint.position)
  end_row = positions.partition_point(position => position <= last_position)
  var counts = Packed(link_count, end_row - first_row), lone = List<LoneDeparture>()
  var row = first_row, at = 0
  departed_before = checkpoint.departed()
  while at < leaving.size or row < end_row {
    row_position = positions.at(row)
    position = min(row_position, leaving.get(at)?.position else row_position)
    while at < leaving.size and leaving[at].position == position { at += 1 }
    if position == row_position {
      counts.push(departed_before + at)
      row += 1
    } else {
      lone.push(LoneDeparture { position, count: departed_before + at, next_row: row })
    }
  }

  Departures {
    order: Packed.filled_by(count, link_count, index => leaving[index].link),
    counts,
    lone,
  }
}

// Returns a column that has an entry for each row, with one put in for each lone departure.
internal fn with_lone_entries(
  take column: Packed,
  lone: [LoneDeparture],
  entry: fn(LoneDeparture, Packed) -> Int,
) -> Packed {
  if lone.is_empty() { return column }
  var longer = Packed(column.at(column.size - 1), column.size + lone.size), at = 0
  for row in 0..column.size {
    while at < lone.size and lone[at].next_row == row {
      longer.push(entry(lone[at], column))
      at += 1
    }

    longer.push(column.at(row))
  }

  longer
}

// An index for jumping. Every so often, it lists the numbers of the links that reach a position
// from its left. Any tree's links are among those of one list and the arrivals since.

import ./arrivals { Arrivals }
import ./packed { Packed }

// Checkpoints are this many arrivals apart for each link that they list, and no closer than the
// least gap. A wider gap takes less memory, and makes a jump read more links.
const gap_per_link = 2
const least_gap = 256

// `arrived` links have a left end before the position. Of those, `reaching[start..end]` have a
// right end at or after it.
internal data Checkpoint { position: Int, arrived: Size, start: Size, end: Size }

// The first is at position 0.
internal type Checkpoints { internal readonly list: List<Checkpoint>, reaching: Packed }

internal simd fn Checkpoints.of(arrivals: Arrivals) -> Checkpoints {
  link_count = arrivals.rights.size
  var last = Checkpoint { position: 0, arrived: 0, start: 0, end: 0 }
  var list: List<Checkpoint> = [last]
  var reaching = Packed(link_count, link_count / gap_per_link), links = List<Int>()
  loop {
    wanted = last.arrived + max(least_gap, gap_per_link * links.size)
    row = arrivals.starts.partition_point(start => start < wanted)
    if row >= arrivals.starts.size - 1 { return Checkpoints { list, reaching } }

    (position, arrived) = (arrivals.positions.at(row), arrivals.starts.at(row))
    for link in last.arrived..arrived { links.push(link) }
    var kept = 0
    for at in 0..links.size {
      link = links[at]
      links[kept] = link
      kept += Int(arrivals.rights.at(link) >= position)
    }

    links.truncate(kept)
    for link in links { reaching.push(link) }
    last = Checkpoint { position, arrived, start: last.end, end: reaching.size }
    list.push(last)
  }
}

// Returns the last checkpoint at or before a position on the chromosome.
internal fn Checkpoints.before(self, position: Int) -> Checkpoint {
  @list[@list.partition_point(checkpoint => checkpoint.position <= position) - 1]
}

// Visits, in order, the links that reach a checkpoint and then those after it, up to link `end`.
internal inline fn Checkpoints.each_since(self, checkpoint: Checkpoint, end: Size, visit: fn(Int)) {
  for at in checkpoint.start..checkpoint.end { visit(@reaching.at(at)) }
  for link in checkpoint.arrived..end { visit(link) }
}

internal fn Checkpoints.byte_size(self) -> Size { 32 * @list.size + @reaching.byte_size() }

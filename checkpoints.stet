// An index for jumping. Every so often, it lists the numbers of the links that reach a position
// from its left. A tree's links either are in the next list, or depart before it.

import ./arrivals { Arrivals }
import ./packed { Packed }

// Checkpoints are this many arrivals apart for each link that they list, and no closer than the
// least gap. A wider gap takes less memory, and makes a jump read more links.
const gap_per_link = 2
const least_gap = 256

// `arrived` links have a left end before the position. Of those, `reaching[start..end]` have a
// right end at or after it.
internal data Checkpoint { position: Int, arrived: Size, start: Size, end: Size }

// The first is at position 0.
internal type Checkpoints { internal readonly list: List<Checkpoint>, reaching: Packed }

internal simd fn Checkpoints.of(arrivals: Arrivals) -> Checkpoints {
  link_count = arrivals.rights.size
  var last = Checkpoint { position: 0, arrived: 0, start: 0, end: 0 }
  var list: List<Checkpoint> = [last]
  var reaching = Packed(link_count), links = List<Int>()
  loop {
    wanted = last.arrived + max(least_gap, gap_per_link * links.size)
    row = arrivals.starts.partition_point(start => start < wanted)
    if row >= arrivals.starts.size - 1 { return Checkpoints { list, reaching } }

    (position, arrived) = (arrivals.positions.at(row), arrivals.starts.at(row))
    for link in last.arrived..arrived { links.push(link) }
    var kept = 0
    for at in 0..links.size {
      link = links[at]
      links[kept] = link
      kept += Int(arrivals.rights.at(link) >= position)
    }

    links.truncate(kept)
    reaching.extend_by(kept, at => links[at])
    last = Checkpoint { position, arrived, start: last.end, end: reaching.size }
    list.push(last)
  }
}

// Returns the first checkpoint after a position, if there is one.
internal fn Checkpoints.after(self, position: Int) -> Checkpoint? {
  @list.get(@list.partition_point(checkpoint => checkpoint.position <= position))
}

internal inline fn Checkpoint.reaching_count(self) -> Size { @end - @start }

// Returns how many links have a right end before it.
internal inline fn Checkpoint.departed(self) -> Size { @arrived - @reaching_count() }

// Visits, in order, the links that reach a checkpoint and have a number below `end`.
internal inline fn Checkpoints.each_reaching(
  self,
  checkpoint: Checkpoint,
  end: Int,
  visit: fn(Int),
) {
  for at in checkpoint.start..checkpoint.end {
    link = @reaching.at(at)
    if link >= end { break }
    visit(link)
  }
}

internal fn Checkpoints.byte_size(self) -> Size { 32 * @list.size + @reaching.byte_size() }

// The links, numbered in their order of arrival from the left.

import ./link_table { Link, Node }
import ./packed { Packed }
import ./packed_pairs { PackedPairs }
import ./tenancy { SlotPlanner, Tenancy }

internal data Arrivals {
  // These have an entry for each link: its child's and parent's slots, and where its span ends.
  pairs: PackedPairs,
  rights: Packed,

  // The links `starts[row]..starts[row + 1]` have the left end `positions[row]`, and bring the
  // changes of tenant `change_starts[row]..change_starts[row + 1]`. The positions rise from 0 to
  // the chromosome's end, and a row may have no links.
  positions: Packed,
  starts: Packed,
  change_starts: Packed,
}

internal fn Arrivals.byte_size(self) -> Size {
  @pairs.byte_size()
    + @rights.byte_size()
    + @positions.byte_size()
    + @starts.byte_size()
    + @change_starts.byte_size()
}

// Takes links in order of their left ends.
internal type ArrivalWriter { arrivals: Arrivals, planner: SlotPlanner, position: Int = 0 }

// `reaches` and `pinned` are as for a SlotPlanner.
internal fn ArrivalWriter.new(
  length: Int,
  link_count: Size,
  take reaches: List<Int>,
  pinned: [Node],
) -> ArrivalWriter {
  arrivals = Arrivals {
    pairs: PackedPairs(u32(pinned.size), link_count),
    rights: Packed(length, link_count),
    positions: Packed(length, link_count + 2),
    starts: Packed(link_count, link_count + 2),
    change_starts: Packed(reaches.size, link_count + 2),
  }

  var writer = ArrivalWriter { arrivals, planner: SlotPlanner(reaches, pinned) }
  writer.start_row(0)
  writer
}

inline fn ArrivalWriter.start_row(edit self, position: Int) {
  @position = position
  @arrivals.positions.push(position)
  @arrivals.starts.push(@arrivals.rights.size)
  @arrivals.change_starts.push(@planner.change_count())
}

internal inline fn ArrivalWriter.add(edit self, link: Link) {
  if link.left != @position { @start_row(link.left) }
  child = @planner.slot_for(link.child, link.left)
  @arrivals.pairs.push(child, @planner.slot_for(link.parent, link.left))
  @arrivals.rights.push(link.right)
}

internal fn ArrivalWriter.finish(take self, length: Int) -> (Arrivals, Tenancy) {
  @start_row(length)
  (take @arrivals, (take @planner).finish())
}

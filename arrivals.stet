// The links, numbered in their order of arrival from the left.

import hint
import ./builder { Refusal }
import ./link_table { Link, Node }
import ./packed { Packed }
import ./packed_pairs { PackedPairs }
import ./tenancy { Slot, SlotPlanner, Tenancy, nobody }

internal data Arrivals {
  // These have an entry for each link: its child's and parent's slots, and where its span ends.
  pairs: PackedPairs,
  rights: Packed,

  // The links `starts[row]..starts[row + 1]` have the left end `positions[row]`, and bring the
  // changes of tenant `change_starts[row]..change_starts[row + 1]`. The positions rise from 0 to
  // the chromosome's end, and a row may have no links.
  positions: Packed,
  starts: Packed,
  change_starts: Packed,
}

internal fn Arrivals.byte_size(self) -> Size {
  @pairs.byte_size()
    + @rights.byte_size()
    + @positions.byte_size()
    + @starts.byte_size()
    + @change_starts.byte_size()
}

// The last link to have had a slot as its child.
data Latest { parent: Slot, right: Int, link: Size }

// Takes links in order of their left ends, and makes one of any that touch and have the same nodes.
internal type ArrivalWriter {
  arrivals: Arrivals,
  planner: SlotPlanner,
  latest: List<Latest> = [],
  position: Int = 0,
}

// `reaches` and `pinned` are as for a SlotPlanner.
internal fn ArrivalWriter.new(
  length: Int,
  link_count: Size,
  take reaches: List<Int>,
  pinned: [Node],
) -> ArrivalWriter {
  arrivals = Arrivals {
    pairs: PackedPairs(u32(pinned.size), link_count),
    rights: Packed(length, link_count),
    positions: Packed(length, link_count + 2),
    starts: Packed(link_count, link_count + 2),
    change_starts: Packed(reaches.size, link_count + 2),
  }

  var writer = ArrivalWriter { arrivals, planner: SlotPlanner(reaches, pinned) }
  writer.start_row(0, 0)
  writer
}

inline fn ArrivalWriter.start_row(edit self, position: Int, changes_before: Size) {
  @position = position
  @arrivals.positions.push(position)
  @arrivals.starts.push(@arrivals.rights.size)
  @arrivals.change_starts.push(changes_before)
}

// It fails if a child has two parents at one position.
internal simd fn ArrivalWriter.add(edit self, links: [Link]) fails Refusal {
  for link in links { @planner.prefetch(link.parent) }

  for link in links {
    changes_before = @planner.change_count()
    child = @planner.slot_for(link.child, link.left)
    parent = @planner.slot_for(link.parent, link.left)
    if child >= @latest.size {
      @latest.grow_to(Int(child) + 1, Latest { parent: nobody, right: 0, link: 0 })
    }

    // A slot's earlier tenant left before this position, so its link can't be taken for the
    // child's.
    edit latest = @latest[child]
    if (link.left < latest.right) | ((link.left == latest.right) & (parent == latest.parent)) {
      hint.cold_path()
      if parent != latest.parent { fail :two_parents(link.child, link.left) }
      latest.right = max(latest.right, link.right)
      @arrivals.rights.set(latest.link, latest.right)
      continue
    }

    latest = Latest { parent, right: link.right, link: @arrivals.rights.size }
    if link.left != @position { @start_row(link.left, changes_before) }
    @arrivals.pairs.push(child, parent)
    @arrivals.rights.push(link.right)
  }
}

internal fn ArrivalWriter.finish(take self, length: Int) -> (Arrivals, Tenancy) {
  @start_row(length, @planner.change_count())
  (take @arrivals, (take @planner).finish())
}

// The links, numbered in their order of arrival from the left.

import ./packed { Packed }
import ./packed_pairs { PackedPairs }
import ./placer { Run }

internal data Arrivals {
  // These have an entry for each link: its child's and parent's slots, and where its span ends.
  pairs: PackedPairs,
  rights: Packed,

  // The links `starts[row]..starts[row + 1]` have the left end `positions[row]`, and bring the
  // changes of tenant `change_starts[row]..change_starts[row + 1]`. The positions rise from 0 to
  // the chromosome's end, and a row may have no links.
  positions: Packed,
  starts: Packed,
  change_starts: Packed,
}

internal fn Arrivals.byte_size(self) -> Size {
  @pairs.byte_size()
    + @rights.byte_size()
    + @positions.byte_size()
    + @starts.byte_size()
    + @change_starts.byte_size()
}

// Packs runs of links, from left to right.
internal type ArrivalWriter {
  arrivals: Arrivals,
  changes: PackedPairs,
  node_count: Size,
  position: Int = 0,
}

// There are at most `link_count` links.
internal fn ArrivalWriter.new(length: Int, link_count: Size, node_count: Size) -> ArrivalWriter {
  arrivals = Arrivals {
    pairs: PackedPairs(0),
    rights: Packed(length),
    positions: Packed.zeros(length, 1),
    starts: Packed.zeros(link_count, 1),
    change_starts: Packed.zeros(node_count, 1),
  }

  ArrivalWriter { arrivals, changes: PackedPairs(u32(node_count)), node_count }
}

internal simd fn ArrivalWriter.add(edit self, run: Run) {
  links = run.links
  (links_before, changes_before) = (@arrivals.rights.size, @changes.size)

  // These are the links that start a row.
  var firsts = List.filled(links.size, 0), count = 0, position = @position
  for at, link in links {
    firsts[count] = at
    count += Int(link.left != position)
    position = link.left
  }

  @position = position
  @arrivals.positions.extend_by(count, row => links[firsts[row]].left)
  @arrivals.starts.extend_by(count, row => links_before + firsts[row])
  @arrivals.change_starts.extend_by(
    count,
    row => changes_before + links[firsts[row]].changes_before,
  )
  @arrivals.pairs.extend_by(
    links.size,
    u32(run.slot_count - 1),
    at => (links[at].child, links[at].parent),
  )
  @arrivals.rights.extend_by(links.size, at => links[at].right)
  for (link, right) in run.lengthened { @arrivals.rights.set(link, right) }
  @changes.extend_by(run.changes.size, u32(@node_count), at => run.changes[at])
}

// Also returns all the changes of tenant.
internal fn ArrivalWriter.finish(take self, length: Int) -> (Arrivals, PackedPairs) {
  @arrivals.positions.push(length)
  @arrivals.starts.push(@arrivals.rights.size)
  @arrivals.change_starts.push(@changes.size)
  (take @arrivals, take @changes)
}

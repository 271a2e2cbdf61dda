// The links, numbered in their order of arrival from the left.

import ./packed { Packed }
import ./packed_pairs { PackedPairs }

internal data Arrivals {
  // These have an entry for each link: its child and parent, and where its span ends.
  pairs: PackedPairs,
  rights: Packed,

  // The links `starts[row]..starts[row + 1]` have the left end `positions[row]`. The positions
  // rise from 0 to the chromosome's end, and a row may have no links.
  positions: Packed,
  starts: Packed,
}

internal fn Arrivals.byte_size(self) -> Size {
  @pairs.byte_size() + @rights.byte_size() + @positions.byte_size() + @starts.byte_size()
}

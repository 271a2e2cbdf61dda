// The mutations, and their order along the chromosome: by position, then node, then number. A
// mutation's rank is its place in that order.

import parallel
import ./link_table { LinkTable, Node }
import ./packed { Packed }

// Mutations are numbered from 0, in the order that they were added.
pub type Mutation = distinct Int

// A mutation happened at one position, on the branch that leads down to a node.
pub data Place { position: Int, node: Node }

// The ranks of the mutations at one position.
internal data Site { start: Size, size: Size }

internal type MutationTable {
  // These have an entry for each mutation. A flag is 1 if another has the same position.
  positions: Packed,
  nodes: Packed,
  shared_flags: Packed,

  // These turn a number into a rank and back. Each holds the difference plus `bias`, which takes
  // only a few bits if the mutations were added in order of position.
  to_rank: Packed,
  to_number: Packed,
  bias: Int,

  // What the first two columns stand for.
  internal readonly places: ProofOnly<List<Place>>,
}
  claim are_columns_of(@positions, @nodes, @places)

internal spec fn are_columns_of(positions: Packed, nodes: Packed, places: [Place]) -> Bool {
  positions.size == places.size and nodes.size == places.size and every i, place in places {
    positions.numbers[i] == place.position and nodes.numbers[i] == Int(place.node)
  }
}

data Entry { key: Int, number: Size }

internal simd fn MutationTable.of(
  take positions: Packed,
  take nodes: Packed,
  places: ProofOnly<List<Place>>,
) -> MutationTable {
  proved require are_columns_of(positions, nodes, places)
  claim result.places == places

  count = positions.size
  var by_position = List<Entry>()
  if positions.any_falls() {
    by_position = parallel.filled_by(count, number => Entry { key: positions.at(number), number })
    parallel.sort_by_int(edit by_position, entry => entry.key)
  }

  // Only a mutation whose rank isn't its number has to be noted, with that rank as its key.
  var shared_flags = Packed.zeros(1, count), displaced = List<Entry>(), site = List<Entry>()
  var start = 0
  while start < count {
    first = by_position.get(start)?.number else start
    position = positions.at(first)
    var end = start + 1
    while end < count and (by_position.get(end)?.key else positions.at(end)) == position {
      end += 1
    }

    if end - start > 1 {
      site.clear()
      for rank in start..end {
        number = by_position.get(rank)?.number else rank
        site.push(Entry { key: nodes.at(number), number })
        shared_flags.set(number, 1)
      }

      site.sort_by_int(entry => entry.key)
      for at, entry in site { displaced.push(Entry { ..entry, key: start + at }) }
    } else if first != start {
      displaced.push(Entry { key: start, number: first })
    }

    start = end
  }

  var bias = 0
  for entry in displaced { bias = max(bias, (entry.key - entry.number).abs()) }
  var to_rank = Packed.filled_by(count, 2 * bias, _ => bias), to_number = to_rank
  for entry in displaced {
    to_rank.set(entry.number, bias + entry.key - entry.number)
    to_number.set(entry.key, bias + entry.number - entry.key)
  }

  MutationTable { positions, nodes, shared_flags, to_rank, to_number, bias, places }
}

internal inline fn MutationTable.size(self) -> Size { @positions.size }

internal inline fn MutationTable.position(self, mutation: Mutation) -> Int {
  claim @places.get(Int(mutation))?.position == result

  @positions.at(Int(mutation))
}

internal inline fn MutationTable.node(self, mutation: Mutation) -> Node {
  claim @places.get(Int(mutation))?.node == result

  Node(@nodes.at(Int(mutation)))
}

internal fn MutationTable.place(self, mutation: Mutation) -> Place {
  Place { position: @position(mutation), node: @node(mutation) }
}

internal inline fn MutationTable.rank(self, mutation: Mutation) -> Size {
  Int(mutation) + @to_rank.at(Int(mutation)) - @bias
}

internal inline fn MutationTable.ranked(self, rank: Size) -> Mutation {
  Mutation(rank + @to_number.at(rank) - @bias)
}

// Whether no other mutation has this one's position.
internal inline fn MutationTable.is_alone(self, mutation: Mutation) -> Bool {
  @shared_flags.at(Int(mutation)) == 0
}

internal fn MutationTable.site(self, mutation: Mutation) -> Site {
  (rank, position) = (@rank(mutation), @position(mutation))
  var reach = 1
  while [rank - reach, rank + reach].any(
    other => 0 <= other < @size() and @position(@ranked(other)) == position
  ) {
    reach *= 2
  }

  start = @first_rank(max(0, rank - reach), rank, other => @position(other) == position)
  end = @first_rank(rank + 1, min(@size(), rank + reach), other => @position(other) != position)
  Site { start, size: end - start }
}

// Returns the first rank in `start..end` whose mutation passes, or else `end`. All later ones have
// to pass too.
fn MutationTable.first_rank(self, start: Size, end: Size, passes: fn(Mutation) -> Bool) -> Size {
  var low = start, high = end
  while low < high {
    middle = low + (high - low) / 2
    if passes(@ranked(middle)) { high = middle } else { low = middle + 1 }
  }

  low
}

// Whether the last mutation on a node's branch, at this one's site, is some other mutation.
internal fn MutationTable.is_replaced_at(self, site: Site, mutation: Mutation, node: Node) -> Bool {
  end = @first_rank(site.start, site.start + site.size, other => @node(other) > node)
  if end == site.start { return false }
  last = @ranked(end - 1)
  @node(last) == node and last != mutation
}

// Returns how many mutations come before each tree, and before the chromosome's end.
internal fn MutationTable.tree_starts(self, table: LinkTable) -> Packed {
  (count, part_size) = (table.tree_count() + 1, 1 << 16)
  parts = parallel.filled_by(count.ceil_div(part_size), part => {
    @starts_of_trees(table, part * part_size, min(count, (part + 1) * part_size))
  })

  var starts = Packed(@size(), count)
  for part in parts { starts.append(part) }
  starts
}

// It merges the two lists of positions, with no branch on which comes next.
simd fn MutationTable.starts_of_trees(self, table: LinkTable, first: Size, end: Size) -> Packed {
  (left, right) = (table.boundary(first), table.boundary(end - 1))
  start = @first_rank(0, @size(), mutation => @position(mutation) >= left)
  count = @first_rank(start, @size(), mutation => @position(mutation) >= right) - start
  positions = List.filled_by(count, at => @position(@ranked(start + at)))
  boundaries = List.filled_by(end - first, at => table.boundary(first + at))

  var starts = List.filled(end - first, count), passed = 0, tree = 0
  while passed < count {
    starts[tree] = passed
    is_before = positions[passed] < boundaries[tree]
    passed += Int(is_before)
    tree += Int(not is_before)
  }

  starts[tree] = count
  Packed.filled_by(end - first, @size(), at => start + starts[at])
}

internal fn MutationTable.byte_size(self) -> Size {
  @positions.byte_size()
    + @nodes.byte_size()
    + @shared_flags.byte_size()
    + @to_rank.byte_size()
    + @to_number.byte_size()
}

// The mutations, and their order along the chromosome: by position, then node, then number. A
// mutation's rank is its place in that order.

part proofs/mutation_table

import parallel
import ./link_table { LinkTable, Node }
import ./packed { Natural, Packed }

// Mutations are numbered from 0, in the order that they were added.
pub type Mutation = distinct Int

// A mutation happened at one position, on the branch that leads down to a node.
pub data Place { position: Int, node: Node }

// The ranks of the mutations at one position.
internal data Site { start: Size, size: Size }

internal type MutationTable {
  // These have an entry for each mutation. A flag is 1 if another has the same position.
  positions: Packed,
  nodes: Packed,
  shared_flags: Packed,

  // These turn a number into a rank and back. Each holds the difference plus `bias`, which takes
  // only a few bits if the mutations were added in order of position.
  to_rank: Packed,
  to_number: Packed,
  bias: Int,

  // What the first two columns stand for.
  internal readonly places: ProofOnly<List<Place>>,

  // The mutations' numbers, by rank.
  internal readonly order: ProofOnly<List<Int>>,
}
  claim is_ranking(@order, @places),
    are_offsets(@to_rank.numbers, @to_number.numbers, @bias, @order)
  claim flags_all_shared(@shared_flags.numbers, @places, Int.max_value() + 1)
  claim are_columns_of(@positions, @nodes, @places)

internal spec fn are_columns_of(positions: Packed, nodes: Packed, places: [Place]) -> Bool {
  positions.size == places.size and nodes.size == places.size and every i, place in places {
    positions.numbers[i] == place.position and nodes.numbers[i] == Int(place.node)
  }
}

data Entry { key: Int, number: Size }

internal simd fn MutationTable.of(
  take positions: Packed,
  take nodes: Packed,
  places: ProofOnly<List<Place>>,
) -> MutationTable {
  proved require are_columns_of(positions, nodes, places)
  claim result.places == places

  count = positions.size
  by_position = sorted_by_position(positions)
  spec rough = rough_order(by_position, count)

  // Only a mutation whose rank isn't its number has to be noted, with that rank as its key.
  var shared_flags = Packed.zeros(1, count), displaced = List<Entry>(), site = List<Entry>()
  var start = 0
  spec var order = List<Int>()
  while start < count {
    invariant 0 <= start <= count, order.size == start, notes_displaced(displaced, order)
    invariant is_ranked_until(order, places, position_at(rough, places, start)),
      starts_site(rough, places, start)

    first = by_position.get(start)?.number else start
    end = end_of_site(by_position, positions, start)
    spec (flags, noted) = (shared_flags.numbers, displaced)
    spec var numbers: List<Int> = [first]
    if end - start > 1 {
      sort_site(by_position, nodes, start, end, edit site)
      spec numbers = site.map(entry => Int(entry.number))
      note_site(site, start, edit displaced, edit shared_flags)
    } else if first != start {
      displaced.push(Entry { key: start, number: first })
    }

    prove is_site(numbers, rough[start..end], places)
    proof site_is_ranked(order, numbers, rough, places, start, end)
    proof site_is_flagged(flags, shared_flags.numbers, numbers, rough, places, start, end)
    spec order = order + numbers
    start = end
  }

  (to_rank, to_number, bias) = offsets(displaced, count, proof_only(order))
  MutationTable {
    positions,
    nodes,
    shared_flags,
    to_rank,
    to_number,
    bias,
    places,
    order: proof_only(order),
  }
}

// Returns a table of just these mutations, numbered afresh in this order. The other two arguments
// say how wide its columns are.
internal fn MutationTable.only(
  self,
  numbers: [Int],
  length: Natural,
  node_count: Size,
) -> MutationTable {
  claim result.places.size == numbers.size,
    every at, number in numbers { @places.get(number) == result.places[at] }

  MutationTable.of(
    Packed.filled_by(numbers.size, length, at => @positions.at(numbers[at])),
    Packed.filled_by(numbers.size, node_count, at => @nodes.at(numbers[at])),
    proof_only(numbers.map(number => @places[number])),
  )
}

// Returns each mutation with its position as the key, or nothing if they're already in order.
inline fn sorted_by_position(positions: Packed) -> List<Entry> {
  claim is_rough_order(result, positions.numbers)

  if not positions.any_falls() { return [] }
  var entries =
    parallel.filled_by(positions.size, number => Entry { key: positions.at(number), number })
  spec unsorted = entries
  parallel.sort_by_int(edit entries, entry => entry.key)
  proof sorting_gives_rough_order(unsorted, entries, positions.numbers)
  entries
}

// Returns the rank after the last that has the same position as `start`.
inline fn end_of_site(by_position: [Entry], positions: Packed, start: Size) -> Size {
  spec rough = rough_order(by_position, positions.size)

  proved require is_rough_order(by_position, positions.numbers), start < positions.size
  claim start < result <= positions.size
  claim every rank in start..result {
    positions.numbers[rough[rank]] == positions.numbers[rough[start]]
  }

  claim result == positions.size
    or positions.numbers[rough[result]] != positions.numbers[rough[start]]

  position = positions.at(by_position.get(start)?.number else start)
  var end = start + 1
  while end < positions.size and (by_position.get(end)?.key else positions.at(end)) == position {
    end += 1
  }

  end
}

// Lists the mutations of the ranks `start..end` by their nodes, and then their numbers.
inline fn sort_site(
  by_position: [Entry],
  nodes: Packed,
  start: Size,
  end: Size,
  edit site: List<Entry>,
) {
  spec rough = rough_order(by_position, nodes.size)

  proved require start <= end <= nodes.size
  claim is_permutation(site.map(entry => Int(entry.number)), rough[start..end])
  claim every entry in site { nodes.numbers.get(entry.number) == entry.key }
  claim every j in 0..site.size {
    every i in 0..j {
      site[i].key < site[j].key or site[i].key == site[j].key and site[i].number <= site[j].number
    }
  }

  site.clear()
  for rank in start..end {
    number = by_position.get(rank)?.number else rank
    site.push(Entry { key: nodes.at(number), number })
  }

  site.sort_by(entry => (entry.key, entry.number))
}

inline fn note_site(
  site: [Entry],
  start: Size,
  edit displaced: List<Entry>,
  edit shared_flags: Packed,
) {
  claim displaced.size == old displaced.size + site.size, (old displaced).is_prefix_of(displaced)
  claim every i in old displaced.size..displaced.size {
    displaced[i].key == start + i - old displaced.size
      and displaced[i].number == site[i - old displaced.size].number
  }

  claim shared_flags.size == old shared_flags.size
  claim every number, flag in shared_flags.numbers {
    flag == 1 or flag == (old shared_flags).numbers[number]
  }

  claim every entry in site { shared_flags.numbers.get(entry.number) == 1 }

  for at, entry in site {
    shared_flags.set(entry.number, 1)
    displaced.push(Entry { ..entry, key: start + at })
  }
}

// Returns `to_rank`, `to_number` and `bias`.
inline fn offsets(
  displaced: [Entry],
  count: Size,
  order: ProofOnly<List<Int>>,
) -> (Packed, Packed, Int) {
  proved require order.size == count, notes_displaced(displaced, order), is_shuffle(order)
  claim are_offsets(result.0.numbers, result.1.numbers, result.2, order)

  var bias = 0
  for entry in displaced { bias = max(bias, (entry.key - entry.number).abs()) }
  var to_rank = Packed.filled_by(count, 2 * bias, _ => bias), to_number = to_rank
  for at, entry in displaced {
    invariant every rank, number in order {
      (to_rank.numbers[number] == bias + rank - number
          and to_number.numbers[rank] == bias + number - rank)
        or (rank != number and not displaced[..at].any(done => done.key == rank))
    }

    to_rank.set(entry.number, bias + entry.key - entry.number)
    to_number.set(entry.key, bias + entry.number - entry.key)
  }

  (to_rank, to_number, bias)
}

internal inline fn MutationTable.size(self) -> Size { @positions.size }

internal inline fn MutationTable.position(self, mutation: Mutation) -> Int {
  claim @places.get(Int(mutation))?.position == result

  @positions.at(Int(mutation))
}

internal inline fn MutationTable.node(self, mutation: Mutation) -> Node {
  claim @places.get(Int(mutation))?.node == result

  Node(@nodes.at(Int(mutation)))
}

internal fn MutationTable.place(self, mutation: Mutation) -> Place {
  Place { position: @position(mutation), node: @node(mutation) }
}

internal inline fn MutationTable.rank(self, mutation: Mutation) -> Size {
  claim @order.get(result) == Int(mutation)

  proof ranks_are_sorted(self)
  Int(mutation) + @to_rank.at(Int(mutation)) - @bias
}

internal inline fn MutationTable.ranked(self, rank: Size) -> Mutation {
  claim @order.get(rank) == Int(result), 0 <= Int(result) < @places.size

  Mutation(rank + @to_number.at(rank) - @bias)
}

// Whether no other mutation has this one's position.
internal inline fn MutationTable.is_alone(self, mutation: Mutation) -> Bool {
  claim if result {
    every other, place in @places {
      other == Int(mutation) or place.position != @places[Int(mutation)].position
    }
  }

  @shared_flags.at(Int(mutation)) == 0
}

internal fn MutationTable.site(self, mutation: Mutation) -> Site {
  claim 0 <= Int(mutation) < @places.size and @is_site_at(result, @places[Int(mutation)].position)

  proof ranks_are_sorted(self)
  (rank, position) = (@rank(mutation), @position(mutation))
  var reach = 1
  while @has_position(rank - reach, position) or @has_position(rank + reach, position) {
    invariant reach > 0

    reach *= 2
  }

  start = @first_rank(max(0, rank - reach), rank, other => @position(other) == position)
  end = @first_rank(rank + 1, min(@size(), rank + reach), other => @position(other) != position)
  Site { start, size: end - start }
}

inline fn MutationTable.has_position(self, rank: Int, position: Int) -> Bool {
  0 <= rank < @size() and @position(@ranked(rank)) == position
}

// Returns the first rank in `start..end` whose mutation passes, or else `end`. All later ones have
// to pass too.
fn MutationTable.first_rank(self, start: Size, end: Size, passes: fn(Mutation) -> Bool) -> Size {
  claim if start <= end { start <= result <= end }
  claim if start < result {
    result <= @order.size and not passes(Mutation(@order[result - 1]))
  }

  claim if result < end { result < @order.size and passes(Mutation(@order[result])) }

  var low = start, high = end
  while low < high {
    invariant start <= low, high <= end, low <= high or low == start and high == end
    invariant if start < low { low <= @order.size and not passes(Mutation(@order[low - 1])) }
    invariant if high < end { 0 <= high < @order.size and passes(Mutation(@order[high])) }

    middle = low + (high - low) / 2
    if passes(@ranked(middle)) { high = middle } else { low = middle + 1 }
  }

  low
}

// Returns how many mutations come before a position.
internal fn MutationTable.count_before(self, position: Int) -> Size {
  claim every rank, number in @order { (rank < result) == (@places[number].position < position) }

  @first_rank(0, @size(), mutation => @position(mutation) >= position)
}

// Whether the last mutation on a node's branch, at this one's site, is some other mutation.
internal fn MutationTable.is_replaced_at(self, site: Site, mutation: Mutation, node: Node) -> Bool {
  claim if @places.get(Int(mutation)) is some(own) and @is_site_at(site, own.position) {
    result == any other, place in @places {
      place.position == own.position
        and place.node == node
        and (own.node != node or other > Int(mutation))
    }
  }

  proof ranks_are_sorted(self)
  end = @first_rank(site.start, site.start + site.size, other => @node(other) > node)
  if end == site.start { return false }
  last = @ranked(end - 1)
  @node(last) == node and last != mutation
}

// Returns how many mutations come before each tree, and before the chromosome's end.
internal fn MutationTable.tree_starts(self, table: LinkTable) -> Packed {
  (count, part_size) = (table.tree_count() + 1, 1 << 16)
  parts = parallel.filled_by(count.ceil_div(part_size), part => {
    @starts_of_trees(table, part * part_size, min(count, (part + 1) * part_size))
  })

  var starts = Packed(@size(), count)
  for part in parts { starts.append(part) }
  starts
}

// It merges the two lists of positions, with no branch on which comes next.
simd fn MutationTable.starts_of_trees(self, table: LinkTable, first: Size, end: Size) -> Packed {
  (left, right) = (table.boundary(first), table.boundary(end - 1))
  start = @first_rank(0, @size(), mutation => @position(mutation) >= left)
  count = @first_rank(start, @size(), mutation => @position(mutation) >= right) - start
  positions = List.filled_by(count, at => @position(@ranked(start + at)))
  boundaries = List.filled_by(end - first, at => table.boundary(first + at))

  var starts = List.filled(end - first, count), passed = 0, tree = 0
  while passed < count {
    starts[tree] = passed
    is_before = positions[passed] < boundaries[tree]
    passed += Int(is_before)
    tree += Int(not is_before)
  }

  starts[tree] = count
  Packed.filled_by(end - first, @size(), at => start + starts[at])
}

internal fn MutationTable.byte_size(self) -> Size {
  @positions.byte_size()
    + @nodes.byte_size()
    + @shared_flags.byte_size()
    + @to_rank.byte_size()
    + @to_number.byte_size()
}

// Each pair's average distance to their most recent common ancestor.

import big { Integer }
import ./ancestry { Ancestry }
import ./link_table { Node }
import ./pair_sums { PairSums }

// A float holds every whole number up to this one.
const largest_exact = 1 << 53

// Its methods require two of the nodes that it was made for.
pub type Distances {
  length: Int,
  rows: Map<Node, Size>,

  // The nodes below this number have that number as their row, and needn't be looked up.
  own_rows: Size,
  ages: List<Int>,
  sums: PairSums,
}

internal fn Distances.of(ancestry: Ancestry, nodes: [Node]) -> Distances {
  var rows = Map<Node, Size>()
  for node in nodes {
    if not rows.has(node) { rows[node] = rows.size }
  }

  Distances {
    length: ancestry.length,
    own_rows: Size(rows.keys().find_where(node => rows[node] != Int(node)) else rows.size),
    ages: rows.map((node, _) => ancestry.age(node)),
    sums: PairSums.of(ancestry, rows),
    rows,
  }
}

// Returns the time back to the pair's most recent common ancestor, averaged over the positions at
// which they have one. If their own ages differ, it's the mean of their two times. It's none if
// they have no common ancestor anywhere.
pub fn Distances.mean(self, a: Node, b: Node) -> F64? {
  require @has(a), @has(b)

  (row, column) = (@row_of(a), @row_of(b))
  if a == b { return 0.0 }
  length = @sums.joined_length(row, column)
  if length == 0 { return none }

  // Everything is exact until the division, so a small distance between old nodes isn't lost.
  both_times = 2 * @sums.age_sum(row, column) - (i128(@ages[row]) + @ages[column]) * length
  nearest_float(both_times, 2 * i128(length))
}

// Divides, and rounds just once. Floats can do that only if they hold both numbers exactly.
inline fn nearest_float(total: i128, count: i128) -> F64 {
  if total <= largest_exact and count <= largest_exact { return F64(total) / F64(count) }
  Integer.from_i128(total).divide_to_float(Integer.from_i128(count))
    else panic("the count isn't zero")
}

// Returns the number of positions at which the pair has a common ancestor.
pub fn Distances.joined_length(self, a: Node, b: Node) -> Int {
  require @has(a), @has(b)

  if a == b { @length } else { @sums.joined_length(@row_of(a), @row_of(b)) }
}

pub fn Distances.has(self, node: Node) -> Bool { Int(node) < @own_rows or @rows.has(node) }

inline fn Distances.row_of(self, node: Node) -> Size {
  if Int(node) < @own_rows { Int(node) } else { @rows[node] }
}

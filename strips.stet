// The vector loops that play a batch of moves, for 64 troops at a time. All sums are modulo 2^64.

type Vector = [u64; 8]

// It has a lane for each troop of a strip.
type Row = [Vector; 8]

const strip_size = 64

// A square of sums, with a row and a column for each chosen node. A row is `width` vectors long.
internal type Matrix { internal readonly width: Size, vectors: List<Vector> }

internal fn Matrix.new(size: Size) -> Matrix {
  width = size.ceil_div(8)
  Matrix { width, vectors: List.filled(size * width, [u64(0); 8]) }
}

internal fn Matrix.at(self, row: Size, column: Size) -> u64 {
  @vectors[row * @width + column / 8][column % 8]
}

internal fn Matrix.add(edit self, other: Matrix) { add_vectors(edit @vectors, other.vectors) }

// A node on a move's way, and the correction for those below it.
internal data Hop { row: u32, correction: u64 }

// A move of the node with this row. Its hops follow those of the move before: first the old way's,
// and then the new way's.
internal data Hike { row: u32, old_end: u32, new_end: u32, is_cut: Bool }

internal data Plan {
  // Row 0 is nobody's, and stays zero.
  row_count: Size,
  hops: [Hop],
  hikes: [Hike],

  // These describe the forest after the moves. They are each (row, row above it) from the top down,
  // and the row that each column takes its corrections from.
  inheritances: [(u32, u32)],
  chosen_rows: [u32],

  // Troop t is the columns `members[troop_starts[t]..troop_starts[t + 1]]`.
  members: [u32],
  troop_starts: [Int],
}

// These are kept only to reuse their memory.
internal data Strips { rows: List<Row> = [], movers: List<Vector> = [], turned: List<Vector> = [] }

internal fn Strips.add_to(edit self, edit sums: Matrix, plan: Plan) {
  troop_count = plan.troop_starts.size - 1
  if troop_count == 0 { return }
  @rows.grow_to(plan.row_count, [[0; 8]; 8])
  @movers.grow_to(plan.hikes.size, [0; 8])
  @turned.grow_to(8 * sums.width, [0; 8])
  for first in 0..troop_count by strip_size {
    strip = first / strip_size % 8
    if strip == 0 { find_movers(plan, first, edit @movers) }
    play(plan, @movers, strip, edit @rows[..plan.row_count])
    for start in first..min(first + strip_size, troop_count) by 8 {
      turn(@rows, plan.chosen_rows, start / 8 % 8, edit @turned)
      for troop in start..min(start + 8, troop_count) {
        for member in plan.members[plan.troop_starts[troop]..plan.troop_starts[troop + 1]] {
          add_vectors(
            edit sums.vectors.chunk(member, sums.width),
            @turned.chunk(troop % 8, sums.width),
          )
        }
      }
    }
  }
}

// Finds which of 512 troops each cut moves, as a bit for each. It follows one member of each troop
// back from the end of the batch.
simd fn find_movers(plan: Plan, first_troop: Size, edit movers: [Vector]) {
  var below = List.filled(plan.row_count, [u64(0); 8])
  for bit in 0..min(8 * strip_size, plan.troop_starts.size - 1 - first_troop) {
    member = plan.members[plan.troop_starts[first_troop + bit]]
    below[plan.chosen_rows[member]][bit / 64] |= u64(1) << (bit % 64)
  }

  for (row, above) in reverse plan.inheritances { flip(edit below[above], copy below[row]) }
  for at, hike in reverse plan.hikes {
    moved = copy below[hike.row]
    start = if at == 0 { 0 } else { plan.hikes[at - 1].new_end }
    for hop in plan.hops[start..hike.new_end] { flip(edit below[hop.row], moved) }
    kept = if hike.is_cut { u64.max_value() } else { 0 }
    for k in 0..8 { movers[at][k] = moved[k] & kept }
  }
}

inline fn flip(edit target: Vector, bits: Vector) {
  for k in 0..8 { target[k] ^= bits[k] }
}

// Works out each row's corrections for one strip of troops. A node's corrections are its own row
// plus those of its ancestors. So a subtree that moves takes along the rows of the ancestors that
// it leaves, and cancels those of the ones that it joins.
simd fn play(plan: Plan, movers: [Vector], strip: Size, edit rows: [Row]) {
  require strip < 8

  rows.fill([[0; 8]; 8])
  var start = 0
  for at, hike in plan.hikes {
    (old_way, new_way) = (plan.hops[start..hike.old_end], plan.hops[hike.old_end..hike.new_end])
    start = hike.new_end
    bits = movers[at][strip]
    var carried = [[u64(0); 8]; 8]
    if bits == 0 {
      for hop in old_way { add_row(edit carried, rows[hop.row]) }
      for hop in new_way { subtract_row(edit carried, rows[hop.row]) }
    } else {
      var lanes = [[u64(0); 8]; 8]
      for j in 0..8 {
        for k in 0..8 {
          lanes[j][k] = if (bits >> (8 * j + k)) & 1 != 0 { u64.max_value() } else { 0 }
        }
      }

      for hop in old_way {
        edit row = rows[hop.row]
        add_row(edit carried, row)
        correct(edit row, lanes, hop.correction)
      }

      for hop in new_way {
        edit row = rows[hop.row]
        correct(edit row, lanes, hop.correction)
        subtract_row(edit carried, row)
      }
    }

    add_row(edit rows[hike.row], carried)
  }

  for (row, above) in plan.inheritances {
    var inherited = [[u64(0); 8]; 8]
    add_row(edit inherited, rows[above])
    add_row(edit rows[row], inherited)
  }
}

inline fn add_row(edit target: Row, source: Row) {
  for j in 0..8 {
    for k in 0..8 { target[j][k] +%= source[j][k] }
  }
}

inline fn subtract_row(edit target: Row, source: Row) {
  for j in 0..8 {
    for k in 0..8 { target[j][k] -%= source[j][k] }
  }
}

inline fn correct(edit target: Row, lanes: Row, correction: u64) {
  for j in 0..8 {
    for k in 0..8 { target[j][k] +%= lanes[j][k] & correction }
  }
}

// Transposes one vector of each column's row, which gives eight troops a row of the matrix each.
simd fn turn(rows: [Row], chosen_rows: [u32], vector: Size, edit turned: [Vector]) {
  require vector < 8

  width = chosen_rows.size / 8
  var square = [[u64(0); 8]; 8]
  for at in 0..width {
    picks = chosen_rows.chunk(at, 8)
    for j in 0..8 { square[j] = rows[picks[j]][vector] }
    for j in 0..8 {
      var line = [u64(0); 8]
      for k in 0..8 { line[k] = square[k][j] }
      turned[j * width + at] = line
    }
  }
}

simd fn add_vectors(edit target: [Vector], source: [Vector]) {
  require target.size == source.size

  for at in 0..target.size {
    for k in 0..8 { target[at][k] +%= source[at][k] }
  }
}

// The vector loops that play a batch of moves, for 64 convoys at a time. All sums are modulo 2^64.

type Vector = [u64; 8]

// It has a lane for each convoy of a strip.
type Row = [Vector; 8]

const strip_size = 64

// A square of sums, with a row and a column for each chosen node. A row is `width` vectors long.
internal type Matrix { internal readonly width: Size, vectors: List<Vector> }

internal fn Matrix.new(size: Size) -> Matrix {
  width = size.ceil_div(8)
  Matrix { width, vectors: List.filled(size * width, [u64(0); 8]) }
}

internal fn Matrix.at(self, row: Size, column: Size) -> u64 {
  @vectors[row * @width + column / 8][column % 8]
}

internal fn Matrix.add(edit self, other: Matrix) { add_vectors(edit @vectors, other.vectors) }

// Adds to the first `count` of these rows. Each fetches the next, since the matrix outgrows the
// cache.
simd fn Matrix.add_to_rows(edit self, rows: [u32], count: Size, source: [Vector]) {
  for at in 0..count {
    (start, next) = (rows[at] * source.size, rows[min(at + 1, rows.size - 1)] * source.size)
    for column, vector in source {
      @vectors.prefetch(next + column)
      edit target = @vectors[start + column]
      for k in 0..8 { target[k] +%= vector[k] }
    }
  }
}

// A node on a regraft's way, and the correction for those below it. The sign is 0 on the old way,
// and -1 on the new one.
internal data Hop { row: u32, sign: i32, correction: u64 }

// A move of the node with this row.
internal data Hike { row: u32, kind: HikeKind }

internal type HikeKind =
  // Holds how many of the hops are its own.
  | regraft(u32)
  // Holds the row of the parent that it passes, which may then go to another node.
  | bypass(u32)

internal data Plan {
  // Row 0 is nobody's, and stays zero.
  row_count: Size,
  hops: [Hop],
  hikes: [Hike],

  // These describe the forest after the moves. They are each (row, row above it) from the top down,
  // and the row that each column takes its corrections from.
  inheritances: [(u32, u32)],
  chosen_rows: [u32],

  // Convoy t is the columns `members[convoy_starts[t]..convoy_starts[t + 1]]`.
  members: [u32],
  convoy_starts: [Int],
}

// These are kept only to reuse their memory.
internal data Strips { rows: List<Row> = [], movers: List<Vector> = [], turned: List<Vector> = [] }

internal fn Strips.add_to(edit self, edit sums: Matrix, plan: Plan) {
  convoy_count = plan.convoy_starts.size - 1
  if convoy_count == 0 { return }
  @rows.grow_to(plan.row_count, [[0; 8]; 8])
  @movers.grow_to(plan.hikes.size, [0; 8])
  @turned.grow_to(8 * sums.width, [0; 8])
  for first in 0..convoy_count by strip_size {
    strip = first / strip_size % 8
    if strip == 0 { find_movers(plan, first, edit @movers) }
    play(plan, @movers, strip, edit @rows[..plan.row_count])
    for start in first..min(first + strip_size, convoy_count) by 8 {
      turn(@rows, plan.chosen_rows, start / 8 % 8, edit @turned)
      for convoy in start..min(start + 8, convoy_count) {
        members = plan.members[plan.convoy_starts[convoy]..]
        size = plan.convoy_starts[convoy + 1] - plan.convoy_starts[convoy]
        sums.add_to_rows(members, size, @turned.chunk(convoy % 8, sums.width))
      }
    }
  }
}

// Finds which of 512 convoys each regraft moves, as a bit for each. It follows one member of each
// convoy back from the end of the batch.
simd fn find_movers(plan: Plan, first_convoy: Size, edit movers: [Vector]) {
  var below = List.filled(plan.row_count, [u64(0); 8])
  for bit in 0..min(8 * strip_size, plan.convoy_starts.size - 1 - first_convoy) {
    member = plan.members[plan.convoy_starts[first_convoy + bit]]
    below[plan.chosen_rows[member]][bit / 64] |= u64(1) << (bit % 64)
  }

  for (row, above) in reverse plan.inheritances { flip(edit below[above], copy below[row]) }
  var end = plan.hops.size
  for at, hike in reverse plan.hikes {
    moved = copy below[hike.row]
    match hike.kind {
      :bypass(parent_row) => below[parent_row] = moved
      :regraft(hop_count) => {
        for hop in plan.hops[end - hop_count..end] { flip(edit below[hop.row], moved) }
        end -= hop_count
        movers[at] = moved
      }
    }
  }
}

inline fn flip(edit target: Vector, bits: Vector) {
  for k in 0..8 { target[k] ^= bits[k] }
}

// Works out each row's corrections for one strip of convoys. A node's corrections are its own row
// plus those of its ancestors. So a subtree that moves takes along the rows of the ancestors that
// it leaves, and cancels those of the ones that it joins.
simd fn play(plan: Plan, movers: [Vector], strip: Size, edit rows: [Row]) {
  require strip < 8

  rows.fill([[0; 8]; 8])
  var start = 0
  for at, hike in plan.hikes {
    match hike.kind {
      :bypass(parent_row) => play_bypass(edit rows, hike, parent_row)
      :regraft(hop_count) => {
        hops = plan.hops[start..start + hop_count]
        start += hop_count
        play_regraft(edit rows, hike, hops, movers[at][strip])
      }
    }
  }

  for (row, above) in plan.inheritances {
    var inherited = [[u64(0); 8]; 8]
    add_row(edit inherited, rows[above])
    add_row(edit rows[row], inherited)
  }
}

inline fn play_bypass(edit rows: [Row], hike: Hike, parent_row: u32) {
  var carried = [[u64(0); 8]; 8]
  add_row(edit carried, rows[parent_row])
  rows[parent_row] = [[0; 8]; 8]
  add_row(edit rows[hike.row], carried)
}

// There's a bit for each of the strip's convoys that it moves.
inline fn play_regraft(edit rows: [Row], hike: Hike, hops: [Hop], bits: u64) {
  var carried = [[u64(0); 8]; 8]

  // A row that's to be taken off has its bits flipped instead, which takes off 1 too many.
  var flips = u64(0), taken = u64(0)
  if bits == 0 {
    for hop in hops {
      sign = u64.wrap(Int(hop.sign))
      add_flipped(edit carried, rows[hop.row], sign)
      flips -%= sign
    }

    for j in 0..8 {
      for k in 0..8 { carried[j][k] +%= flips }
    }

    add_row(edit rows[hike.row], carried)
  } else {
    var lanes = [[u64(0); 8]; 8]
    for j in 0..8 {
      for k in 0..8 {
        lanes[j][k] = if (bits >> (8 * j + k)) & 1 != 0 { u64.max_value() } else { 0 }
      }
    }

    for hop in hops {
      sign = u64.wrap(Int(hop.sign))
      edit row = rows[hop.row]
      add_flipped(edit carried, row, sign)
      correct(edit row, lanes, hop.correction)
      flips -%= sign
      taken -%= hop.correction & sign
    }

    for j in 0..8 {
      for k in 0..8 { carried[j][k] +%= flips +% (lanes[j][k] & taken) }
    }

    add_row(edit rows[hike.row], carried)
  }
}

inline fn add_row(edit target: Row, source: Row) {
  for j in 0..8 {
    for k in 0..8 { target[j][k] +%= source[j][k] }
  }
}

inline fn add_flipped(edit target: Row, source: Row, sign: u64) {
  for j in 0..8 {
    for k in 0..8 { target[j][k] +%= source[j][k] ^ sign }
  }
}

inline fn correct(edit target: Row, lanes: Row, correction: u64) {
  for j in 0..8 {
    for k in 0..8 { target[j][k] +%= lanes[j][k] & correction }
  }
}

// Transposes one vector of each column's row, which gives eight convoys a row of the matrix each.
simd fn turn(rows: [Row], chosen_rows: [u32], vector: Size, edit turned: [Vector]) {
  require vector < 8

  width = chosen_rows.size / 8
  var square = [[u64(0); 8]; 8]
  for at in 0..width {
    picks = chosen_rows.chunk(at, 8)
    for j in 0..8 { square[j] = rows[picks[j]][vector] }
    for j in 0..8 {
      var line = [u64(0); 8]
      for k in 0..8 { line[k] = square[k][j] }
      turned[j * width + at] = line
    }
  }
}

simd fn add_vectors(edit target: [Vector], source: [Vector]) {
  require target.size == source.size

  for at in 0..target.size {
    for k in 0..8 { target[at][k] +%= source[at][k] }
  }
}

// Rows of numbers that all have one width, and are added to each other modulo 2^64.

// A row is known by its number. The numbers of released rows are given out again.
internal type RowPool { width: Size, rows: List<List<u64>>, released: List<Size> = [] }

// The first `count` rows are in use from the start, and hold zeros.
internal fn RowPool.new(count: Size, width: Size) -> RowPool {
  RowPool { width, rows: List.filled_by(count, _ => List.filled(width, u64(0))) }
}

// Returns a row of zeros.
internal fn RowPool.acquire(edit self) -> Size {
  if @released.pop() is some(row) {
    @rows[row].fill(0)
    return row
  }

  @rows.push(List.filled(@width, u64(0)))
  @rows.size - 1
}

internal fn RowPool.release(edit self, row: Size) { @released.push(row) }

internal fn RowPool.cells(self, row: Size) -> edit [u64] { @rows[row] }

internal fn RowPool.add(edit self, target: Size, source: Size) {
  @rows.edit_two(target, source, (to, from) => add_cells(edit to, from))
}

internal fn RowPool.subtract(edit self, target: Size, source: Size) {
  @rows.edit_two(target, source, (to, from) => subtract_cells(edit to, from))
}

internal fn RowPool.into_first_rows(take self, count: Size) -> List<List<u64>> {
  var rows = take @rows
  rows.truncate(count)
  rows
}

internal simd fn add_cells(edit target: [u64], source: [u64]) {
  require target.size == source.size

  for at in 0..target.size { target[at] +%= source[at] }
}

simd fn subtract_cells(edit target: [u64], source: [u64]) {
  require target.size == source.size

  for at in 0..target.size { target[at] -%= source[at] }
}

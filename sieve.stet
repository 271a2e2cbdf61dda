// A packed list that can find its few small numbers without reading all the large ones.

import ./packed { Packed }

const block_bits = 4
const block_size = 1 << block_bits

// `minima[0]` has the least of each block of the numbers, and every later level has the least of
// each block of the level before. Together they add a fifteenth to the list's size.
internal type Sieve { internal readonly numbers: Packed, minima: List<Packed> }

internal fn Sieve.of(take numbers: Packed) -> Sieve {
  var minima = List<Packed>()
  var level = block_minima(numbers)
  while level.size > 1 {
    above = block_minima(level)
    minima.push(replace(edit level, above))
  }

  Sieve { numbers, minima }
}

fn block_minima(numbers: Packed) -> Packed {
  var minima = List.filled(numbers.size.ceil_div(block_size), Int.max_value())
  for index in 0..numbers.size {
    edit least = minima[index / block_size]
    least = min(least, numbers.at(index))
  }

  Packed.of(minima)
}

// Visits, in order, each index in `start..end` whose number is below the limit.
internal inline fn Sieve.each_below(self, start: Size, end: Size, limit: Int, visit: fn(Size)) {
  require end <= @numbers.size

  var at = start
  while at < end {
    block_end = min((at / block_size + 1) * block_size, end)
    for index in at..block_end {
      if @numbers.at(index) < limit { visit(index) }
    }

    at = @skip_blocks(block_end, end, limit)
  }
}

// Moves on from the start of a block, over whole blocks that have nothing below the limit.
fn Sieve.skip_blocks(self, start: Size, end: Size, limit: Int) -> Size {
  var at = start
  while at < end {
    var skipped = 0
    for level, minima in @minima {
      bits = (level + 1) * block_bits
      if at & ((1 << bits) - 1) != 0 or minima.at(at >> bits) < limit { break }
      skipped = 1 << bits
    }

    if skipped == 0 { break }
    at += skipped
  }

  at
}

internal fn Sieve.byte_size(self) -> Size {
  @numbers.byte_size() + @minima.sum(level => level.byte_size())
}

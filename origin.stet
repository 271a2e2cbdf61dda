// Matches a cut's nodes and mutations with those of the ancestry that was cut.

import ./arrivals { is_rising }
import ./packed { Packed }

internal data Origin { nodes: Selection, mutations: Selection }

// Some of the numbers `0..original_count`, numbered afresh in the same order. It has an entry only
// for those that were kept, so a small cut of a large study is small.
internal type Selection { originals: Packed, internal readonly original_count: Size }
  claim is_rising(@originals.numbers)

// The original of each number.
internal spec fn Selection.list(self) -> [Int] { @originals.numbers }

internal fn Selection.of(originals: [Int], original_count: Size) -> Selection {
  require every at in 1..originals.size { originals[at - 1] < originals[at] }
  claim result.list() == originals

  Selection {
    originals: Packed.filled_by(originals.size, original_count, at => originals[at]),
    original_count,
  }
}

// Keeps just these of its numbers, and numbers them afresh again.
internal fn Selection.only(self, numbers: [Int]) -> Selection {
  claim result.list().size == numbers.size,
    every at, number in numbers { @list().get(number) == result.list()[at] }

  Selection.of(numbers.map(number => @original(number)), @original_count)
}

internal fn Selection.original(self, number: Int) -> Int {
  claim @list().get(number) == result

  @originals.at(number)
}

// It's none if that one wasn't kept.
internal fn Selection.number_of(self, original: Int) -> Size? {
  require 0 <= original < @original_count
  claim if result is some(number) {
    @list().get(number) == original
  } else {
    not @list().has(original)
  }

  number = @originals.partition_point(each => each < original)
  if number < @originals.size and @originals.at(number) == original { number } else { none }
}

internal fn Origin.byte_size(self) -> Size {
  @nodes.originals.byte_size() + @mutations.originals.byte_size()
}

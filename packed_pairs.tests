fn PackedPairs.list(self) -> List<(u32, u32)> { List.filled_by(@size, index => @at(index)) }

test "pairs are read back as they were given, however the list widens" (given: List<(u32, u32)>) {
  var pairs = PackedPairs(0)
  for pair in given { pairs.extend_by(1, max(pair.0, pair.1), _ => pair) }
  expect pairs.list() == given
}

test "every width keeps a full number apart from an empty one" {
  for bits in 0..=32 {
    largest = u32((1 << bits) - 1)
    given: List<(u32, u32)> = [(largest, 0), (0, largest), (0, 0), (largest, largest)]
    var pairs = PackedPairs(largest)
    pairs.extend_by(given.size, largest, index => given[index])
    expect pairs.list() == given
  }
}

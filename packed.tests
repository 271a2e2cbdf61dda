fn Packed.of(numbers: [Int]) -> Packed {
  Packed.filled_by(numbers.size, numbers.max() else 0, index => numbers[index])
}

fn Packed.list(self) -> List<Int> { List.filled_by(@size, index => @at(index)) }

test "the layout, worked by hand" {
  packed = Packed.of([6, 1, 4])
  expect packed.width == 3
  expect packed.bytes[..2] == [0b00_001_110, 0b1]
}

test "numbers are read back as they were given" (numbers: List<Natural>) {
  given = numbers.map(number => Int(number))
  expect Packed.of(given).list() == given
}

// Generated lists seldom need one particular width, or put full numbers beside empty ones.
test "every width, at every offset in a byte" {
  for bits in 0..=63 {
    largest = Int((u64(1) << bits) - 1)
    for size in 0..=25 {
      given = List.filled_by(size, index => [largest, 0, largest / 3][index % 3])
      expect Packed.of(given).list() == given
      expect Packed.of(List.filled(size, largest)).list() == List.filled(size, largest)
    }
  }
}

test "a number takes no more bits than the largest needs" {
  expect Packed.filled_by(8000, 1023, index => index % 1024).byte_size() == 10_000 + 8
}

test "a search counts the numbers that pass" (numbers: List<u8>, limit: u8) {
  packed = Packed.of(numbers.sorted().map(number => Int(number)))
  expect packed.partition_point(number => number < limit) == numbers.count(number => number < limit)
}

test "a list widens as larger numbers are pushed" (numbers: List<Natural>) {
  var packed = Packed()
  for number in numbers { packed.push(number) }
  expect packed.list() == numbers.map(number => Int(number))
}

test "lists of any width are joined, and can then be pushed to" (sizes: List<u8>, bits: u8) {
  largest = Int((u64(1) << (bits % 64)) - 1)
  parts =
    sizes.map(size => List.filled_by(size % 20, index => [largest, 0, largest / 3][index % 3]))
  var whole = Packed(largest)
  for part in parts {
    whole.append(Packed.filled_by(part.size, largest, at => part[at]))
  }

  whole.push(largest)
  expect whole.list() == parts.flatten() + [largest]
}

test "setting a number changes no other, and leaves the list ready for a push" (bits: u8, at: u8) {
  largest = Int((u64(1) << (bits % 64)) - 1)
  (before, after) = each((0, largest), (largest, 0))
  var packed = Packed.filled_by(11, largest, _ => before), expected = List.filled(12, before)
  packed.set(at % 11, after)
  expected[at % 11] = after
  packed.push(before)
  expect packed.list() == expected
}

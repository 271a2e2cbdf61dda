import random

fn Sieve.list_below(self, start: Size, end: Size, limit: Int) -> List<Int> {
  var found = List<Int>()
  @each_below(start, end, limit, index => found.push(index))
  found
}

fn plain_below(numbers: [Int], start: Size, end: Size, limit: Int) -> List<Int> {
  List.filled_by(end - start, offset => start + offset).filter(index => numbers[index] < limit)
}

test "it finds what a plain search finds" (bytes: List<u8>, limit: u8) {
  numbers = bytes.map(byte => Int(byte))
  found = Sieve.of(Packed.of(numbers)).list_below(0, numbers.size, limit)
  expect found == plain_below(numbers, 0, numbers.size, limit)
}

test "it finds rare numbers in any range, at the edges of each level" {
  var rng = random.new(1)
  for size in [0, 1, 15, 16, 17, 255, 256, 257, 4095, 4096, 4097, 9000] {
    numbers = List.filled_by(size, _ => rng.below(size))
    sieve = Sieve.of(Packed.of(numbers))
    for limit in [0, 1, 2, 5, 40, size] {
      expect sieve.list_below(0, size, limit) == plain_below(numbers, 0, size, limit)
      for _ in 0..10 {
        end = rng.below(size + 1)
        start = rng.below(end + 1)
        expect sieve.list_below(start, end, limit) == plain_below(numbers, start, end, limit)
      }
    }
  }
}

test "a long run of large numbers is skipped, up to the block of the next small one" {
  sieve = Sieve.of(Packed.filled_by(10_000, 9, index => if index == 9001 { 0 } else { 9 }))
  expect sieve.skip_blocks(16, 10_000, 1) == 8992
}

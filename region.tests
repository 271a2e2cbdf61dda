fn regions_of(spans: [(Int, Int)]) -> List<Region> {
  spans.map(((left, right)) => Region { left, right })
}

test "regions that touch, overlap or lie inside another become one" {
  expect merged(regions_of([(75, 90), (10, 30), (20, 45), (45, 50), (12, 14), (75, 90)]))
    == regions_of([(10, 50), (75, 90)])
  expect merged([]).is_empty()
}

test "merging keeps just the same positions, and leaves gaps" (spans: List<(u8, u8)>) {
  given =
    spans.map(((start, size)) => Region { left: start % 30, right: start % 30 + 1 + size % 4 })
  found = merged(given)
  for at in 1..found.size { expect found[at - 1].right < found[at].left }
  for position in 0..35 {
    expect found.any(region => region.left <= position < region.right)
      == given.any(region => region.left <= position < region.right)
  }
}

part of mutation_table

// What a finished table holds.

spec fn comes_before(places: [Place], one: Int, other: Int) -> Bool {
  (some(a), some(b)) = (places.get(one), places.get(other)) else return false
  a.position < b.position
    or a.position == b.position and (a.node < b.node or a.node == b.node and one < other)
}

// It has each mutation whose position is before `end`, in order.
spec fn is_ranked_until(order: [Int], places: [Place], end: Int) -> Bool {
  (every number in order { 0 <= number < places.size and places[number].position < end })
    and (every number, place in places { place.position >= end or order.has(number) })
    and every j in 0..order.size {
      every i in 0..j { comes_before(places, order[i], order[j]) }
    }
}

spec fn is_ranking(order: [Int], places: [Place]) -> Bool {
  opaque
  order.size == places.size
    and is_shuffle(order)
    and is_ranked_until(order, places, Int.max_value() + 1)
}

// It has each number below its size, once.
spec fn is_shuffle(order: [Int]) -> Bool {
  (every number in order { 0 <= number < order.size })
    and (every number in 0..order.size { order.has(number) })
    and every j in 0..order.size {
      every i in 0..j { order[i] != order[j] }
    }
}

spec fn are_offsets(to_rank: [Int], to_number: [Int], bias: Int, order: [Int]) -> Bool {
  to_rank.size == order.size and to_number.size == order.size and every rank, number in order {
    to_rank.get(number) == bias + rank - number and to_number[rank] == bias + number - rank
  }
}

// Before the position `end`, a mutation that has no flag has its position to itself.
spec fn flags_all_shared(flags: [Int], places: [Place], end: Int) -> Bool {
  flags.size == places.size and every number, place in places {
    if flags[number] == 0 and place.position < end {
      every other, each in places { other == number or each.position != place.position }
    }
  }
}

// A site has just the mutations at a position.
internal spec fn MutationTable.is_site_at(self, site: Site, position: Int) -> Bool {
  site.start + site.size <= @order.size and every rank, number in @order {
    (site.start <= rank < site.start + site.size) == (@places.get(number)?.position == position)
  }
}

internal proof fn ranks_are_sorted(table: MutationTable) {
  claim table.order.size == table.places.size, is_shuffle(table.order)
  claim every j in 0..table.order.size {
    every i in 0..j { comes_before(table.places, table.order[i], table.order[j]) }
  }
}

// How it's made. The rough order is by position alone.

spec fn rough_order(by_position: [Entry], count: Int) -> [Int] {
  opaque

  claim result.size == max(count, 0)
  claim every rank, number in result { number == (by_position.get(rank)?.number else rank) }

  range_list(0, count)
    .map(rank => if 0 <= rank < by_position.size { Int(by_position[rank].number) } else { rank })
}

spec fn is_rough_order(by_position: [Entry], positions: [Int]) -> Bool {
  rough = rough_order(by_position, positions.size)
  is_shuffle(rough)
    and (every entry in by_position { positions.get(entry.number) == entry.key })
    and every j in 0..rough.size {
      every i in 0..j { positions[rough[i]] <= positions[rough[j]] }
    }
}

proof fn sorting_gives_rough_order(unsorted: [Entry], entries: [Entry], positions: [Int]) {
  require unsorted.size == positions.size,
    every i, entry in unsorted { entry.number == i and entry.key == positions[i] }
  require is_permutation(entries, unsorted), entries.sorted((a, b) => a.key < b.key)
  claim is_rough_order(entries, positions)
}

spec fn position_at(rough: [Int], places: [Place], rank: Int) -> Int {
  if 0 <= rank < rough.size and 0 <= rough[rank] < places.size {
    places[rough[rank]].position
  } else {
    Int.max_value() + 1
  }
}

spec fn starts_site(rough: [Int], places: [Place], start: Int) -> Bool {
  every rank in 0..rough.size {
    (rank < start) == (position_at(rough, places, rank) < position_at(rough, places, start))
  }
}

// `numbers` are the mutations of a part of the rough order, sorted.
spec fn is_site(numbers: [Int], part: [Int], places: [Place]) -> Bool {
  is_permutation(numbers, part) and every j in 0..numbers.size {
    every i in 0..j {
      places.get(numbers[i]) is some(earlier)
        and places.get(numbers[j]) is some(later)
        and (earlier.node < later.node or earlier.node == later.node and numbers[i] <= numbers[j])
    }
  }
}

spec fn is_rough_site(rough: [Int], places: [Place], start: Int, end: Int) -> Bool {
  0 <= start < end <= rough.size
    and rough.size == places.size
    and is_shuffle(rough)
    and starts_site(rough, places, start)
    and starts_site(rough, places, end)
    and every rank in start..end {
      position_at(rough, places, rank) == position_at(rough, places, start)
    }
}

proof fn site_is_ranked(
  order: [Int],
  numbers: [Int],
  rough: [Int],
  places: [Place],
  start: Int,
  end: Int,
) {
  require is_rough_site(rough, places, start, end), is_site(numbers, rough[start..end], places)
  require is_ranked_until(order, places, position_at(rough, places, start))
  claim numbers.size == end - start,
    is_ranked_until(order + numbers, places, position_at(rough, places, end))
}

proof fn site_is_flagged(
  before: [Int],
  after: [Int],
  numbers: [Int],
  rough: [Int],
  places: [Place],
  start: Int,
  end: Int,
) {
  require is_rough_site(rough, places, start, end), is_permutation(numbers, rough[start..end])
  require flags_all_shared(before, places, position_at(rough, places, start)),
    after.size == before.size
  require every number, flag in after { flag == 1 or flag == before[number] }
  require end - start == 1 or every number in numbers { after.get(number) == 1 }
  claim flags_all_shared(after, places, position_at(rough, places, end))
}

spec fn notes_displaced(displaced: [Entry], order: [Int]) -> Bool {
  (every entry in displaced { order.get(entry.key) == Int(entry.number) })
    and every rank, number in order { rank == number or displaced.any(entry => entry.key == rank) }
}

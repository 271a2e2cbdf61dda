// Stretches a small study to any length, positions and ages, for the tests of large numbers.

import random
import ./ancestry { Ancestry, Builder, Link }
import ./contents { nodes_of, places_of }
import ./plain { Plain }

// Position p becomes `starts[p]..starts[p + 1]`, with its mutations at the end, and age t becomes
// `times[t]`. The Builder is given either whole trees or links.
pub data Scale { starts: List<Int>, times: Map<Int, Int>, is_by_trees: Bool = false }

pub fn Scale.any(edit rng: random.Rng, plain: Plain) -> Scale {
  ages = Set.of(plain.ages).keys().sorted()
  times = rising(edit rng, ages.size)
  Scale {
    starts: rising(edit rng, plain.trees.size + 1),
    times: Map.of_pairs(List.filled_by(ages.size, at => (ages[at], times[at]))),
    is_by_trees: rng.chance(0.5),
  }
}

// Multiplies each position by one number, and each age by another.
pub fn Scale.even(plain: Plain, length_scale: Int, age_scale: Int) -> Scale {
  Scale {
    starts: List.filled_by(plain.trees.size + 1, position => position * length_scale),
    times: Map.of(Set.of(plain.ages).keys(), age => (age, age * age_scale)),
  }
}

// Returns at least this many rising numbers from 0. Half of the time their gaps are of about one
// size, which may be any that fits. Otherwise the last is within 1 of a power of two, often a large
// one.
fn rising(edit rng: random.Rng, count: Size) -> List<Int> {
  if rng.chance(0.5) {
    widest = max(1, (Int.max_value() / count) >> rng.below(60))
    var numbers: List<Int> = [0]
    for at in 1..count { numbers.push(numbers[at - 1] + 1 + rng.below(widest)) }
    return numbers
  }

  bits = rng.between(if rng.chance(0.5) { 8 } else { 55 }, 63)
  last = if bits == 63 { Int.max_value() } else { (1 << bits) + rng.between(-1, 1) }
  var numbers = Set.of([0, last])
  while numbers.size < count {
    gap = rng.below(last) >> rng.below(bits)
    numbers.add(if rng.chance(0.5) { gap } else { last - gap })
  }

  numbers.keys().sorted()
}

pub fn Scale.stretched(self, small: Ancestry) -> Ancestry {
  var builder = Builder(@starts[small.length])
  for node in nodes_of(small) {
    age = @times[small.age(node)]
    _ = if small.is_animal(node) { builder.add_animal(age) } else { builder.add_ancestor(age) }
  }

  if @is_by_trees {
    for at in 0..small.length {
      builder.add_tree(@starts[at], @starts[at + 1], small.tree_at(at).pairs())
    }
  } else {
    for link in small.links() {
      builder.add_link(Link { ..link, left: @starts[link.left], right: @starts[link.right] })
    }
  }

  for (position, node) in places_of(small) {
    _ = builder.add_mutation(@starts[position + 1] - 1, node)
  }

  builder.finish()
}

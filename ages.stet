// The nodes' ages.

import ./link_table { Node }
import ./packed { Natural, Packed }

const block_size = 256

internal type Ages {
  packed: Packed,

  // The greatest age in each block of nodes. If nodes are added roughly by age, as simulators do,
  // it settles most comparisons without a trip to memory for the younger node.
  ceilings: List<Int>,
} where packed.size <= ceilings.size * block_size
  claim every node, age in @packed.numbers { age <= @ceilings[node / block_size] }

// The age that each node was given.
internal spec fn Ages.list(self) -> [Int] { @packed.numbers }

internal fn Ages.new() -> Ages {
  claim result.list() == []

  Ages { packed: Packed(), ceilings: [] }
}

internal inline fn Ages.size(self) -> Size { @packed.size }

internal inline fn Ages.push(edit self, age: Natural) {
  claim @list() == (old self).list() + [Int(age)]

  block = @size() / block_size
  if block == @ceilings.size { @ceilings.push(age) }
  @ceilings[block] = max(@ceilings[block], age)
  @packed.push(age)
}

internal inline fn Ages.of(self, node: Node) -> Int {
  claim Int(node) < @size() and result == @list()[Int(node)]

  @packed.at(Int(node))
}

internal inline fn Ages.prefetch(self, node: Node) { @packed.prefetch(Int(node)) }

internal inline fn Ages.is_older(self, one: Node, other: Node) -> Bool {
  require Int(one) < @size(), Int(other) < @size()
  claim result == (@list()[Int(one)] > @list()[Int(other)])

  @of(one) > @ceilings[Int(other) / block_size] or @of(one) > @of(other)
}

internal fn Ages.oldest(self) -> Int { @ceilings.max() else 0 }

internal fn Ages.byte_size(self) -> Size { @packed.byte_size() + 8 * @ceilings.size }

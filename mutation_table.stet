// The mutations, grouped into sites. A site is a position that has at least one.

import ./link_table { Node }
import ./packed { Packed }

// Mutations are numbered from 0, in the order that they were added.
pub type Mutation = distinct Int

// A mutation happened at one position, on the branch that leads down to a node.
pub data Place { position: Int, node: Node }

internal type MutationTable {
  // These have an entry for each mutation.
  sites: Packed,
  nodes: Packed,

  // Site s is at `positions[s]`, and has the mutations `order[starts[s]..starts[s + 1]]`. Those are
  // sorted by node, and then by number.
  positions: Packed,
  starts: Packed,
  order: Packed,
}

internal fn MutationTable.of(places: [Place], node_count: Size) -> MutationTable {
  // The sorts are stable, so the last one decides first.
  var order = List.filled_by(places.size, number => (places[number], number))
  order.sort_by_int(((place, _)) => Int(place.node))
  order.sort_by_int(((place, _)) => place.position)

  var sites = List.filled(places.size, 0), positions = List<Int>(), starts = List<Int>()
  for at, (place, number) in order {
    if positions.last() != place.position {
      positions.push(place.position)
      starts.push(at)
    }

    sites[number] = positions.size - 1
  }

  starts.push(places.size)
  MutationTable {
    sites: Packed.of(sites),
    nodes: Packed.filled_by(places.size, node_count, number => Int(places[number].node)),
    positions: Packed.of(positions),
    starts: Packed.of(starts),
    order: Packed.filled_by(places.size, places.size, at => order[at].1),
  }
}

internal fn MutationTable.size(self) -> Size { @order.size }

internal fn MutationTable.place(self, mutation: Mutation) -> Place {
  Place { position: @positions.at(@sites.at(Int(mutation))), node: Node(@nodes.at(Int(mutation))) }
}

// Returns the mutations at the positions `left..right`, by position, then node, then number.
internal fn MutationTable.between(self, left: Int, right: Int) -> List<Mutation> {
  start = @starts.at(@positions.partition_point(position => position < left))
  end = @starts.at(@positions.partition_point(position => position < right))
  List.filled_by(end - start, offset => Mutation(@order.at(start + offset)))
}

// Whether no other mutation has this one's position.
internal fn MutationTable.is_alone(self, mutation: Mutation) -> Bool {
  site = @sites.at(Int(mutation))
  @starts.at(site + 1) - @starts.at(site) == 1
}

// Whether the last mutation on a node's branch, at this one's position, is some other mutation.
internal fn MutationTable.is_replaced_at(self, mutation: Mutation, node: Node) -> Bool {
  site = @sites.at(Int(mutation))
  start = @starts.at(site)
  end = @order.partition_point_in(
    start,
    @starts.at(site + 1),
    other => @nodes.at(other) <= Int(node),
  )
  if end == start { return false }
  last = @order.at(end - 1)
  @nodes.at(last) == Int(node) and last != Int(mutation)
}

internal fn MutationTable.byte_size(self) -> Size {
  @sites.byte_size()
    + @nodes.byte_size()
    + @positions.byte_size()
    + @starts.byte_size()
    + @order.byte_size()
}

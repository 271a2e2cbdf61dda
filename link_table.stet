// The parent links of all the trees, with the orders in which they arrive and depart.
//
// The trees are numbered from the left, and so are the links, by the tree at which they arrive.

import ./arrivals { Arrivals }
import ./checkpoints { Checkpoints }
import ./departures { Departures, with_lone_entries }
import ./packed { Packed }
import ./packed_pairs { PackedPairs }

// An animal or an ancestor. Nodes are numbered from 0, in the order that they were added.
pub type Node = distinct u32

// Says who a child's parent is, from the position `left` up to but not including `right`.
pub data Link { child: Node, parent: Node, left: Int, right: Int }

internal type LinkTable {
  // It has a row for each tree, and then one for the chromosome's end.
  arrivals: Arrivals,

  // The links whose last tree is t are `departures[departure_starts[t]..departure_starts[t + 1]]`.
  departures: Packed,
  departure_starts: Packed,
  checkpoints: Checkpoints,
}

// The links have to be sorted by their left ends, and each has to cover part of `0..length`.
internal fn LinkTable.of(links: [Link], length: Int, node_count: Size) -> LinkTable {
  var pairs = PackedPairs(u32(node_count), links.size), rights = Packed(length, links.size)
  var positions = Packed(length), starts = Packed(links.size), position = 0
  positions.push(0)
  starts.push(0)
  for link in links {
    if link.left != position {
      position = link.left
      positions.push(position)
      starts.push(rights.size)
    }

    pairs.push(u32(link.child), u32(link.parent))
    rights.push(link.right)
  }

  positions.push(length)
  starts.push(rights.size)
  LinkTable.indexing(Arrivals { pairs, rights, positions, starts })
}

fn LinkTable.indexing(take arrivals: Arrivals) -> LinkTable {
  checkpoints = Checkpoints.of(arrivals)
  Departures { order, counts, lone } = Departures.of(arrivals, checkpoints)

  // A tree also starts wherever links only depart.
  Arrivals { pairs, rights, positions, starts } = take arrivals
  LinkTable {
    arrivals: Arrivals {
      pairs,
      rights,
      positions: with_lone_entries(positions, lone, (each, _) => each.position),
      starts: with_lone_entries(starts, lone, (each, column) => column.at(each.next_row)),
    },
    departures: order,
    departure_starts: with_lone_entries(counts, lone, (each, _) => each.count),
    checkpoints,
  }
}

internal fn LinkTable.size(self) -> Size { @arrivals.rights.size }

internal fn LinkTable.tree_count(self) -> Size { @arrivals.positions.size - 1 }

// Returns where a tree starts. For the number after the last tree's, that's the chromosome's end.
internal inline fn LinkTable.boundary(self, tree: Size) -> Int { @arrivals.positions.at(tree) }

// The position has to be on the chromosome.
internal fn LinkTable.tree_at(self, position: Int) -> Size {
  @arrivals.positions.partition_point(boundary => boundary <= position) - 1
}

internal inline fn LinkTable.child(self, link: Size) -> Node { Node(@arrivals.pairs.at(link).0) }

internal inline fn LinkTable.parent(self, link: Size) -> Node { Node(@arrivals.pairs.at(link).1) }

// Returns how many links arrive before a tree.
inline fn LinkTable.arrived_before(self, tree: Size) -> Size { @arrivals.starts.at(tree) }

// Unpacks every link, in order of arrival.
internal fn LinkTable.list(self) -> List<Link> {
  var links = List<Link>()
  for tree in 0..@tree_count() {
    @each_arrival(tree, link => {
      (left, right) = (@boundary(tree), @arrivals.rights.at(link))
      links.push(Link { child: @child(link), parent: @parent(link), left, right })
    })
  }

  links
}

// Visits each link whose first tree is this one.
internal inline fn LinkTable.each_arrival(self, tree: Size, visit: fn(Size)) {
  for link in @arrived_before(tree)..@arrived_before(tree + 1) { visit(link) }
}

// Visits each link whose last tree is this one.
internal inline fn LinkTable.each_departure(self, tree: Size, visit: fn(Size)) {
  for at in @departure_starts.at(tree)..@departure_starts.at(tree + 1) { visit(@departures.at(at)) }
}

// Visits each link of a tree, in order of arrival.
internal inline fn LinkTable.each_in(self, tree: Size, visit: fn(Size)) {
  position = @boundary(tree)
  @checkpoints.each_since(@checkpoints.before(position), @arrived_before(tree + 1), link => {
    if @arrivals.rights.at(link) > position { visit(link) }
  })
}

// Visits each link that's in `tree` and isn't in `other`. It reads either the links that come or go
// between the two, or those of `tree`, whichever are fewer.
internal inline fn LinkTable.each_only_in(self, tree: Size, other: Size, visit: fn(Size)) {
  arrived = @arrived_before(tree + 1)
  tree_size = arrived - @departure_starts.at(tree)
  if other < tree {
    // It arrives after `other`, and lasts until `tree`.
    (start, position) = (@arrived_before(other + 1), @boundary(tree))
    if arrived - start <= 3 * tree_size {
      for link in start..arrived {
        if @arrivals.rights.at(link) > position { visit(link) }
      }
    } else {
      @each_in(tree, link => if link >= start { visit(link) })
    }
  } else {
    // It departs before `other`, and had arrived by `tree`.
    (start, end) = (@departure_starts.at(tree), @departure_starts.at(other))
    if end - start <= 3 * tree_size {
      for at in start..end {
        if @departures.at(at) < arrived { visit(@departures.at(at)) }
      }
    } else {
      position = @boundary(other)
      @each_in(tree, link => if @arrivals.rights.at(link) <= position { visit(link) })
    }
  }
}

internal fn LinkTable.byte_size(self) -> Size {
  @arrivals.byte_size()
    + @departures.byte_size()
    + @departure_starts.byte_size()
    + @checkpoints.byte_size()
}

// The parent links of all the trees, with the orders in which they arrive and depart.
//
// The trees are numbered from the left, and so are the links, by the tree at which they arrive.

import ./packed { Packed }
import ./sieve { Sieve }

// An animal or an ancestor. Nodes are numbered from 0, in the order that they were added.
pub type Node = distinct u32

// Says who a child's parent is, from the position `left` up to but not including `right`.
pub data Link { child: Node, parent: Node, left: Int, right: Int }

internal type LinkTable {
  // Where each tree starts, and then where the chromosome ends.
  boundaries: Packed,

  // These have an entry for each link. Its right end is kept as the number of trees that come after
  // its last one, and its left end follows from `arrival_starts`.
  children: Packed,
  parents: Packed,
  trees_after: Sieve,

  // The links whose first tree is t are `arrival_starts[t]..arrival_starts[t + 1]`.
  arrival_starts: Packed,

  // Those whose last tree is t are `departures[departure_starts[t]..departure_starts[t + 1]]`.
  departures: Sieve,
  departure_starts: Packed,
}

data Departure { position: Int, link: Size }

// The links have to be sorted by their left ends, and each has to cover part of `0..length`.
internal fn LinkTable.of(links: [Link], length: Int, node_count: Size) -> LinkTable {
  var departures =
    List.filled_by(links.size, link => Departure { position: links[link].right, link })
  departures.sort_by_int(departure => departure.position)

  var boundaries: List<Int> = [0]
  var arrival_starts: List<Int> = [0]
  var departure_starts: List<Int> = [0]
  var last_trees = List.filled(links.size, 0)
  var position = 0, arrived = 0, departed = 0
  while position < length {
    while links.get(arrived)?.left == position { arrived += 1 }
    position =
      min(links.get(arrived)?.left else length, departures.get(departed)?.position else length)
    while departures.get(departed)?.position == position {
      last_trees[departures[departed].link] = boundaries.size - 1
      departed += 1
    }

    boundaries.push(position)
    arrival_starts.push(arrived)
    departure_starts.push(departed)
  }

  last_tree = boundaries.size - 2
  LinkTable {
    boundaries: Packed.of(boundaries),
    children: Packed.filled_by(links.size, node_count, link => Int(links[link].child)),
    parents: Packed.filled_by(links.size, node_count, link => Int(links[link].parent)),
    trees_after: Sieve.of(
      Packed.filled_by(links.size, last_tree, link => last_tree - last_trees[link])
    ),
    arrival_starts: Packed.of(arrival_starts),
    departures: Sieve.of(Packed.filled_by(links.size, links.size, at => departures[at].link)),
    departure_starts: Packed.of(departure_starts),
  }
}

internal fn LinkTable.size(self) -> Size { @children.size }

internal fn LinkTable.tree_count(self) -> Size { @boundaries.size - 1 }

// Returns where a tree starts. For the number after the last tree's, that's the chromosome's end.
internal fn LinkTable.boundary(self, tree: Size) -> Int { @boundaries.at(tree) }

// The position has to be on the chromosome.
internal fn LinkTable.tree_at(self, position: Int) -> Size {
  @boundaries.partition_point(boundary => boundary <= position) - 1
}

internal inline fn LinkTable.child(self, link: Size) -> Node { Node(@children.at(link)) }

internal inline fn LinkTable.parent(self, link: Size) -> Node { Node(@parents.at(link)) }

// Unpacks every link, in order of arrival.
internal fn LinkTable.list(self) -> List<Link> {
  var links = List<Link>()
  for tree in 0..@tree_count() {
    for link in @arrival_starts.at(tree)..@arrival_starts.at(tree + 1) {
      right = @boundary(@tree_count() - @trees_after.numbers.at(link))
      links.push(Link { child: @child(link), parent: @parent(link), left: @boundary(tree), right })
    }
  }

  links
}

// Visits each link of a tree.
internal inline fn LinkTable.each_in(self, tree: Size, visit: fn(Size)) {
  @trees_after.each_below(0, @arrival_starts.at(tree + 1), @tree_count() - tree, visit)
}

// Visits each link that's in `tree` and isn't in `other`. Links that come and go between the two
// are passed over in blocks, so the time depends little on how far apart the trees are.
internal inline fn LinkTable.each_only_in(self, tree: Size, other: Size, visit: fn(Size)) {
  first_after_tree = @arrival_starts.at(tree + 1)
  if other < tree {
    // It arrives after `other`, and lasts until `tree`.
    first_after_other = @arrival_starts.at(other + 1)
    @trees_after.each_below(first_after_other, first_after_tree, @tree_count() - tree, visit)
  } else {
    // It departs before `other`, and had arrived by `tree`.
    (start, end) = (@departure_starts.at(tree), @departure_starts.at(other))
    @departures.each_below(start, end, first_after_tree, at => visit(@departures.numbers.at(at)))
  }
}

internal fn LinkTable.byte_size(self) -> Size {
  @boundaries.byte_size()
    + @children.byte_size()
    + @parents.byte_size()
    + @trees_after.byte_size()
    + @arrival_starts.byte_size()
    + @departures.byte_size()
    + @departure_starts.byte_size()
}

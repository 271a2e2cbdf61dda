// Sweeps over a cut's regions, and collects what the cut holds, still with the original's numbers.

import ./ancestry { Ancestry }
import ./link_table { Link, Node }
import ./mutation_table { Mutation, Place }
import ./pruned_tree { PrunedTree }
import ./region { Region }
import ./tenancy { Slot }

// Each mutation is listed with its new place. Neither list is in any particular order.
internal data Clippings { links: List<Link> = [], mutations: List<(Mutation, Place)> = [] }

// Each mutation has the position that it had.
internal spec fn are_in_place(mutations: [(Mutation, Place)], places: [Place]) -> Bool {
  every each in mutations { places.get(Int(each.0))?.position == each.1.position }
}

// The regions have to run from left to right, with gaps between them.
internal fn Clippings.of(ancestry: Ancestry, kept: Set<Node>, regions: [Region]) -> Clippings {
  claim are_in_place(result.mutations, ancestry.places())

  first = regions.first() else return Clippings {}
  table = ancestry.table
  var cutter = Cutter { ancestry, tree: PrunedTree(table, kept, table.tree_at(first.left)) }
  for region in regions { cutter.sweep(region) }
  take cutter.clippings
}

type Cutter {
  ancestry: read Ancestry,
  tree: PrunedTree,

  // The cut's links at the present position, by their children's slots. Each runs to the end of the
  // region, unless a later tree ends it sooner.
  open: Map<Slot, Link> = Map(),
  clippings: Clippings = Clippings {},
}
  claim are_in_place(@clippings.mutations, @ancestry.places())
  claim every method { identical(@ancestry, old @ancestry) }

fn Cutter.sweep(edit self, region: Region) {
  // The last region's links go on, unless the move to this one's first tree changes them.
  for _, edit link in @open { (link.left, link.right) = (region.left, region.right) }

  (table, mutations) = (@ancestry.table, @ancestry.mutations)
  var rank = mutations.count_before(region.left)
  for index in table.tree_at(region.left)..=table.tree_at(region.right - 1) {
    @tree.move_to(index)
    @relink(max(region.left, table.boundary(index)), region.right)
    right = min(region.right, table.boundary(index + 1))
    while rank < mutations.size() and mutations.position(mutations.ranked(rank)) < right {
      rank += @clip_site(mutations.ranked(rank))
    }
  }

  for _, link in @open { @clippings.links.push(link) }
}

// Ends the links that the tree no longer has, and opens its new ones.
inline fn Cutter.relink(edit self, left: Int, right: Int) {
  edit open = @open
  edit links = @clippings.links
  @tree.each_change((slot, pair) => {
    if open.get(slot) is some(link) {
      if pair == (link.child, link.parent) { return }
      if link.left < left { links.push(Link { ..link, right: left }) }
      open.swap_remove(slot)
    }

    if pair is some((child, parent)) { open[slot] = Link { child, parent, left, right } }
  })
}

// Keeps the mutations at this one's position that a kept animal carries. It returns how many
// mutations that position had.
fn Cutter.clip_site(edit self, first: Mutation) -> Size {
  mutations = @ancestry.mutations
  if mutations.is_alone(first) {
    if @tree.is_live(mutations.node(first)) { @keep(first) }
    return 1
  }

  // A site is sorted by node and then number, and only the last mutation on a branch is inherited.
  site = mutations.site(first)
  var latest = List.filled_by(site.size, at => mutations.ranked(site.start + site.size - 1 - at))
  latest.dedup_by(mutation => mutations.node(mutation))
  for at, is_carried in @tree.are_live_apart(latest.map(mutation => mutations.node(mutation))) {
    if is_carried { @keep(latest[at]) }
  }

  site.size
}

inline fn Cutter.keep(edit self, mutation: Mutation) {
  place = @ancestry.mutations.place(mutation)
  @clippings.mutations.push((mutation, Place { ..place, node: @tree.start_of_chain(place.node) }))
}

// Sweeps over a cut's regions, and collects what the cut holds, still with the original's numbers.

import ./ancestry { Ancestry }
import ./link_table { Link, Node, boundaries_rise }
import ./mutation_table { Mutation, Place }
import ./pruned_tree { PrunedTree }
import ./region { Region, merged }
import ./rules { is_region, is_within, lies_within }
import ./tenancy { Slot }

// Each mutation is listed with its new place. Neither list is in any particular order.
internal data Clippings { links: List<Link> = [], mutations: List<(Mutation, Place)> = [] }

// Nothing is outside the regions, and each mutation has the position that it had.
internal spec fn Clippings.are_from(self, ancestry: Ancestry, regions: [Region]) -> Bool {
  (every link in @links { lies_within(regions, link) }) and every each in @mutations {
    ancestry.places().get(Int(each.0))?.position == each.1.position
      and is_within(regions, each.1.position)
  }
}

internal fn Clippings.of(ancestry: Ancestry, kept: Set<Node>, regions: [Region]) -> Clippings {
  proved require every region in regions { is_region(region, ancestry.length) }
  claim result.are_from(ancestry, regions)

  (table, stretches) = (ancestry.table, merged(regions))
  first = stretches.first() else return Clippings {}
  tree = PrunedTree(table, kept, table.tree_at(first.left))
  var cutter = Cutter { ancestry, tree, regions: proof_only(regions) }
  for region in stretches { cutter.sweep(region) }
  take cutter.clippings
}

type Cutter {
  ancestry: read Ancestry,
  tree: PrunedTree,

  // The cut's links at the present position, by their children's slots. Each runs to the end of the
  // region, unless a later tree ends it sooner.
  open: Map<Slot, Link> = Map(),
  clippings: Clippings = Clippings {},

  // The regions that were asked for.
  regions: ProofOnly<List<Region>>,
}
  claim @clippings.are_from(@ancestry, @regions)
  claim every method {
    identical(@ancestry, old @ancestry) and @regions == old @regions
  }

spec fn is_kept(regions: [Region], stretch: Region) -> Bool {
  every position: Int {
    if stretch.left <= position < stretch.right { is_within(regions, position) }
  }
}

spec fn are_open(links: Map<Slot, Link>, region: Region) -> Bool {
  every _, link in links { region.left <= link.left and link.right == region.right }
}

fn Cutter.sweep(edit self, region: Region) {
  proved require is_region(region, @ancestry.length), is_kept(@regions, region)

  // The last region's links go on, unless the move to this one's first tree changes them.
  for _, edit link in @open { (link.left, link.right) = (region.left, region.right) }

  (table, mutations) = (@ancestry.table, @ancestry.mutations)
  var rank = mutations.count_before(region.left)
  proof boundaries_rise(table)
  for index in table.tree_at(region.left)..table.tree_at(region.right - 1) + 1 {
    invariant every later in rank..mutations.order.size {
      mutations.places[mutations.order[later]].position >= region.left
    }

    @tree.move_to(index)
    @relink(region, max(region.left, table.boundary(index)))
    right = min(region.right, table.boundary(index + 1))
    while rank < mutations.size() and mutations.position(mutations.ranked(rank)) < right {
      rank += @clip_site(mutations.ranked(rank))
    }
  }

  for _, link in @open { @clippings.links.push(link) }
}

// Ends the links that the tree no longer has, and opens its new ones.
inline fn Cutter.relink(edit self, region: Region, left: Int) {
  proved require is_kept(@regions, region),
    region.left <= left <= region.right,
    are_open(@open, region)
  claim are_open(@open, region)

  edit open = @open
  edit links = @clippings.links
  @tree.each_change((slot, pair) => {
    if open.get(slot) is some(link) {
      if pair == (link.child, link.parent) { return }
      if link.left < left { links.push(Link { ..link, right: left }) }
      open.swap_remove(slot)
    }

    if pair is some((child, parent)) {
      open[slot] = Link { child, parent, left, right: region.right }
    }
  })
}

spec fn Cutter.can_keep(self, mutation: Mutation) -> Bool {
  @ancestry.places().get(Int(mutation)) is some(place) and is_within(@regions, place.position)
}

// Keeps the mutations at this one's position that a kept animal carries. It returns how many
// mutations that position had.
fn Cutter.clip_site(edit self, first: Mutation) -> Size {
  proved require @can_keep(first)
  claim @open == old @open

  mutations = @ancestry.mutations
  if mutations.is_alone(first) {
    if @tree.is_live(mutations.node(first)) { @keep(first) }
    return 1
  }

  // A site is sorted by node and then number, and only the last mutation on a branch is inherited.
  site = mutations.site(first)
  var latest = List.filled_by(site.size, at => mutations.ranked(site.start + site.size - 1 - at))
  latest.dedup_by(mutation => mutations.node(mutation))
  for at, is_carried in @tree.are_live_apart(latest.map(mutation => mutations.node(mutation))) {
    if is_carried { @keep(latest[at]) }
  }

  site.size
}

inline fn Cutter.keep(edit self, mutation: Mutation) {
  proved require @can_keep(mutation)

  place = @ancestry.mutations.place(mutation)
  @clippings.mutations.push((mutation, Place { ..place, node: @tree.start_of_chain(place.node) }))
}

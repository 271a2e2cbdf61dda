// Sweeps over a cut's regions, and collects what the cut holds, still with the original's numbers.

import ./ancestry { Ancestry }
import ./link_table { Link, Node }
import ./pruned_tree { PrunedTree }
import ./region { Region }
import ./tenancy { Slot }

internal data Clippings { links: List<Link> = [] }

// The regions have to run from left to right, with gaps between them.
internal fn Clippings.of(ancestry: Ancestry, kept: Set<Node>, regions: [Region]) -> Clippings {
  first = regions.first() else return Clippings {}
  table = ancestry.table
  var cutter = Cutter { ancestry, tree: PrunedTree(table, kept, table.tree_at(first.left)) }
  for region in regions { cutter.sweep(region) }
  take cutter.clippings
}

type Cutter {
  ancestry: read Ancestry,
  tree: PrunedTree,

  // The cut's links at the present position, by their children's slots. Each runs to the end of the
  // region, unless a later tree ends it sooner.
  open: Map<Slot, Link> = Map(),
  clippings: Clippings = Clippings {},
}

fn Cutter.sweep(edit self, region: Region) {
  // The last region's links go on, unless the move to this one's first tree changes them.
  for _, edit link in @open { (link.left, link.right) = (region.left, region.right) }

  table = @ancestry.table
  for index in table.tree_at(region.left)..=table.tree_at(region.right - 1) {
    @tree.move_to(index)
    @relink(max(region.left, table.boundary(index)), region.right)
  }

  for _, link in @open { @clippings.links.push(link) }
}

// Ends the links that the tree no longer has, and opens its new ones.
inline fn Cutter.relink(edit self, left: Int, right: Int) {
  edit open = @open
  edit links = @clippings.links
  @tree.each_change((slot, pair) => {
    if open.get(slot) is some(link) {
      if pair == (link.child, link.parent) { return }
      if link.left < left { links.push(Link { ..link, right: left }) }
      open.swap_remove(slot)
    }

    if pair is some((child, parent)) { open[slot] = Link { child, parent, left, right } }
  })
}

// The links that differ between two trees, however far apart those are.

import ./link_table { LinkTable }
import ./tenancy { Slot }

// One is kept from move to move, to reuse its memory.
internal type Difference {
  internal readonly departing: List<Int> = [],
  internal readonly arriving: List<Int> = [],
}

internal fn Difference.new() -> Difference { Difference {} }

// These are just the links that are in `tree` and aren't in `other`.
spec fn are_only_in(links: [Int], table: LinkTable, tree: Int, other: Int) -> Bool {
  (every link in links { table.is_in(link, tree) and not table.is_in(link, other) })
    and every link in 0..table.size() {
      if table.is_in(link, tree) and not table.is_in(link, other) { links.has(link) }
    }
}

internal inline fn Difference.find(edit self, table: LinkTable, from: Size, to: Size) {
  require from < table.tree_count(), to < table.tree_count()
  claim are_only_in(@departing, table, from, to), are_only_in(@arriving, table, to, from)

  table.list_only_in(from, to, edit @departing)
  table.list_only_in(to, from, edit @arriving)
}

// Visits the child of each link that departs, with no parent, and then that of each link that
// arrives, with its new one. In that order no slot ever has two parents, even if it changes
// tenants. Each visit is also told how many came before it.
//
// A Census goes the other way around, and so only from a tree to its neighbor. It has to know where
// a subtree is going before it leaves, so that a move climbs only to where its two ways meet.
internal inline fn Difference.each_link(self, table: LinkTable, visit: fn(Int, Slot, Slot?)) {
  for at, link in @departing { visit(at, table.slots(link).0, none) }
  for at, link in @arriving {
    (child, parent) = table.slots(link)
    visit(@departing.size + at, child, parent)
  }
}

// The links that have gone after this many visits, and those that have come.
internal spec fn Difference.departed(self, done: Int) -> [Int] {
  @departing[..max(0, min(done, @departing.size))]
}

internal spec fn Difference.arrived(self, done: Int) -> [Int] {
  @arriving[..max(0, min(done - @departing.size, @arriving.size))]
}

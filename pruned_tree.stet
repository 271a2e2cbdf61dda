// One tree, as it is when it's cut down to some animals. It moves along the chromosome by changing
// only the links that differ, and says which of the cut's links that may have changed.
//
// A node is live if it has a kept animal at or below it. It stays if it's a kept animal, or has two
// or more live children. So above each node that stays is a chain of nodes with one live child,
// which may be empty, and the node that ends the chain is its parent in the cut.

import ./difference { Difference }
import ./link_table { LinkTable, Node }
import ./tenancy { Slot, nobody }
import ./tenants { Tenants }

data Branch {
  parent: Slot = nobody,
  live_count: u32 = 0,

  // The XOR of its live children's slots. If it has just one, this is that child.
  live_children: Slot = nobody,

  // This is about the slot's tenant only while the slot has a link.
  is_kept: Bool = false,
  is_marked: Bool = false,
}

inline fn Branch.is_live(self) -> Bool { @is_kept or @live_count > 0 }

inline fn Branch.stays(self) -> Bool { @is_kept or @live_count > 1 }

internal type PrunedTree {
  tenants: Tenants,
  kept: read Set<Node>,

  // No kept animal is above this node, which saves looking most nodes up.
  last_kept: Node,

  // This has an entry for each slot.
  branches: List<Branch>,

  // If a node's link in the cut may have changed since `each_change`, then it or a node of its
  // chain is marked. These are the marked slots.
  marked: List<Slot> = [],
  difference: Difference = Difference(),
}

internal fn PrunedTree.new(table: LinkTable, kept: Set<Node>, index: Size) -> PrunedTree {
  var tree = PrunedTree {
    tenants: Tenants(table, index),
    kept,
    last_kept: kept.keys().max() else 0,
    branches: List.filled(table.tenancy.slot_count, Branch {}),
  }

  for link in table.links_in(index) {
    (child, parent) = table.slots(link)
    tree.add_link(child, parent)
  }

  tree
}

internal fn PrunedTree.move_to(edit self, target: Size) {
  var difference = replace(edit @difference, Difference())
  difference.find(@tenants.table, @tenants.index, target)
  @tenants.move_to(target)
  difference.each_link(@tenants.table, (_, child, parent) => {
    if parent is some(slot) { @add_link(child, slot) } else { @detach(child) }
  })

  @difference = difference
}

inline fn PrunedTree.is_kept(self, node: Node) -> Bool { node <= @last_kept and @kept.has(node) }

inline fn PrunedTree.add_link(edit self, child: Slot, parent: Slot) {
  for slot in [child, parent] { @branches[slot].is_kept = @is_kept(@tenants.node_in(slot)) }
  @attach(child, parent)
}

inline fn PrunedTree.attach(edit self, child: Slot, parent: Slot) {
  @branches[child].parent = parent
  if @branches[child].is_live() { @recount(child, 1) }
}

inline fn PrunedTree.detach(edit self, child: Slot) {
  if @branches[child].is_live() { @recount(child, -1) }
  @branches[child].parent = nobody
}

// Counts a live child in or out. It climbs only as far as that makes nodes live, or stops them
// being so.
fn PrunedTree.recount(edit self, child: Slot, change: Int) {
  @mark(child)
  var below = child
  while @branches[below].parent != nobody {
    slot = @branches[below].parent
    before = @branches[slot]
    after = Branch {
      ..before,
      live_count: u32(Int(before.live_count) + change),
      live_children: before.live_children ^ below,
    }

    @branches[slot] = after
    if after.stays() != before.stays() {
      // This joins two chains, or it splits one, and then the lower part needs a mark of its own.
      @mark(slot)
      if after.stays() { @mark(before.live_children) }
    }

    if after.is_live() == before.is_live() { return }
    below = slot
  }
}

inline fn PrunedTree.mark(edit self, slot: Slot) {
  if not replace(edit @branches[slot].is_marked, true) { @marked.push(slot) }
}

// Visits each slot whose link in the cut may have changed since the last call, with that link as a
// (child, parent) pair, or none if it now has none. The first call visits all the links.
internal inline fn PrunedTree.each_change(edit self, visit: fn(Slot, (Node, Node)?)) {
  // Marks are handed down their chains, so a chain is walked once, however many it has.
  var at = 0
  while @marked.get(at) is some(slot) {
    branch = @branches[slot]
    if branch.is_live() and not branch.stays() { @mark(branch.live_children) }
    parent = if branch.stays() { @end_of_chain(slot) } else { nobody }
    visit(
      slot,
      if parent == nobody { none } else { (@tenants.node_in(slot), @tenants.node_in(parent)) },
    )
    at += 1
  }

  for slot in @marked { @branches[slot].is_marked = false }
  @marked.clear()
}

// Returns the nearest ancestor that stays, or nobody.
inline fn PrunedTree.end_of_chain(self, slot: Slot) -> Slot {
  var above = @branches[slot].parent
  while above != nobody and not @branches[above].stays() { above = @branches[above].parent }
  above
}

internal inline fn PrunedTree.is_live(self, node: Node) -> Bool {
  @is_kept(node) or @branches[@tenants.slot_of(node)].live_count > 0
}

// Returns the nearest node at or below a live one that stays.
internal fn PrunedTree.start_of_chain(self, node: Node) -> Node {
  require @is_live(node)

  if @is_kept(node) { return node }
  var below = @tenants.slot_of(node)
  while not @branches[below].stays() { below = @branches[below].live_children }
  @tenants.node_in(below)
}

// Returns, for each of some nodes, whether a kept animal is at or below it with none of the others
// on the way. That's whether it's still live once they've all been parted from their parents.
internal fn PrunedTree.are_live_apart(edit self, nodes: [Node]) -> List<Bool> {
  var parted = List<(Slot, Slot)>()
  for node in nodes {
    slot = @tenants.slot_of(node)
    if @branches[slot].parent == nobody { continue }
    parted.push((slot, @branches[slot].parent))
    @detach(slot)
  }

  answers = nodes.map(node => @is_live(node))
  for (child, parent) in parted { @attach(child, parent) }
  answers
}

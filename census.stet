// A forest that counts the chosen nodes at or below each node, as subtrees move about.

import ./tenancy { Slot, nobody }

internal data Branch { parent: Slot, count: u32 }

internal data Move { child: Slot, parent: Slot }

// The chosen nodes have the slots from 1. Nobody counts more than anyone, so no climb passes it.
internal type Census {
  internal readonly branches: List<Branch>,

  // The first `waiting_count` of these are links that have arrived and need a move.
  waiting: List<Move> = [],
  waiting_count: Size = 0,
}

// Returns a forest with no links.
internal fn Census.new(slot_count: Size, chosen_count: Size) -> Census {
  var branches = List.filled(slot_count, Branch { parent: nobody, count: 0 })
  branches[nobody].count = u32.max_value()
  for slot in 1..=chosen_count { branches[slot].count = 1 }
  Census { branches }
}

// Counts a whole forest. It visits each (child, parent) after all the links below it.
internal inline fn Census.of(parents: [Slot], chosen_count: Size, visit: fn(Slot, Slot)) -> Census {
  var census = Census(parents.size, chosen_count), uncounted = List.filled(parents.size, 0)
  for slot, parent in parents {
    census.branches[slot].parent = parent
    uncounted[parent] += 1
  }

  // A slot is ready once all its children have been counted. Nobody is its own child, so never is.
  var ready = List.filled(parents.size + 1, nobody), ready_count = 0, at = 0
  for slot, children in uncounted {
    ready[ready_count] = Slot(slot)
    ready_count += Int(children == 0)
  }

  while at < ready_count {
    (child, parent) = (ready[at], parents[ready[at]])
    at += 1
    if parent == nobody { continue }
    census.branches[parent].count += census.count(child)
    visit(child, parent)
    uncounted[parent] -= 1
    ready[ready_count] = parent
    ready_count += Int(uncounted[parent] == 0)
  }

  census
}

internal inline fn Census.parent(self, slot: Slot) -> Slot { @branches[slot].parent }

internal inline fn Census.count(self, slot: Slot) -> u32 { @branches[slot].count }

// Takes a link that arrives. A child with no chosen nodes is simply given its parent, which puts
// new ancestors in place before anything moves to them. Any other waits for `take_waiting`.
internal inline fn Census.arrive(edit self, child: Slot, parent: Slot) {
  if @waiting_count == @waiting.size { @waiting.push(Move { child, parent }) }
  edit branch = @branches[child]
  is_empty = branch.count == 0
  branch.parent = if is_empty { parent } else { branch.parent }
  @waiting[@waiting_count] = Move { child, parent }
  @waiting_count += Int(not is_empty)
}

// Returns how many moves are waiting, and forgets them. `waiting_move` reads them until the next
// link arrives.
internal inline fn Census.take_waiting(edit self) -> Size { replace(edit @waiting_count, 0) }

internal inline fn Census.waiting_move(self, index: Size) -> Move { @waiting[index] }

// Takes a link that departs, once the arrivals have moved. Returns whether its child still has to
// be moved to nobody.
internal inline fn Census.depart(edit self, child: Slot, parent: Slot) -> Bool {
  edit branch = @branches[child]
  (is_there, is_empty) = (branch.parent == parent, branch.count == 0)
  branch.parent = if is_there & is_empty { nobody } else { branch.parent }
  is_there & (not is_empty)
}

// Puts a node that has no chosen ones between a child and its parent.
internal inline fn Census.insert(edit self, slot: Slot, child: Slot) {
  @branches[slot] = @branches[child]
  @branches[child].parent = slot
}

// Moves a child up past a parent that has no other chosen nodes.
internal inline fn Census.bypass(edit self, slot: Slot, child: Slot) {
  @branches[child].parent = @branches[slot].parent
  @branches[slot].count = 0
}

// Moves a child that has chosen nodes. It climbs from the old and new parents until the two ways
// meet, and returns where they do. It visits each node below that with its branch as it was, and
// whether it's on the old way.
//
// An ancestor counts at least as many as its descendants, and more if only it has the child. So the
// one that counts fewer can always climb, and in a tie the one on the old way can.
internal inline fn Census.move(edit self, move: Move, visit: fn(Slot, Branch, Bool)) -> Slot {
  edit branches = @branches[..]
  moved = branches[move.child].count
  var on_old = replace(edit branches[move.child].parent, move.parent), on_new = move.parent
  while on_old != on_new {
    is_old = branches[on_old].count <= branches[on_new].count
    slot = if is_old { on_old } else { on_new }
    branch = branches[slot]
    branches[slot].count = u32(Int(branch.count) + (if is_old { -Int(moved) } else { moved }))
    visit(slot, branch, is_old)
    on_old = if is_old { branch.parent } else { on_old }
    on_new = if is_old { on_new } else { branch.parent }
  }

  on_old
}

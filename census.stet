// A forest that counts the chosen nodes at or below each node, as subtrees move about.

part proofs/census

import ./proofs/lineage { is_aged }
import ./tenancy { Slot, nobody }

internal data Branch { parent: Slot, count: u32 }

internal data Move { child: Slot, parent: Slot }

// The chosen nodes have the slots from 1, unless `reset` picks others. Nobody counts more than
// anyone, so no climb passes it.
internal type Census {
  internal readonly branches: List<Branch>,

  // The first `waiting_count` of these are links that have arrived and need a move.
  waiting: List<Move> = [],
  waiting_count: Size = 0,
}

internal spec fn Census.parents(self) -> [Slot] {
  opaque

  claim result.size == @branches.size,
    every slot, parent in result { parent == @branches[slot].parent }

  @branches.map(branch => branch.parent)
}

// The moves that wait, or that did before `take_waiting`.
internal spec fn Census.moves(self) -> [Move] { @waiting }

internal spec fn Census.pending(self) -> [Move] { @waiting[..min(@waiting_count, @waiting.size)] }

// Returns a forest with no links.
internal fn Census.new(slot_count: Size, chosen_count: Size) -> Census {
  claim result.branches.size == slot_count, result.pending() == []
  claim every slot, branch in result.branches {
    branch.parent == nobody and (slot == nobody or branch.count == Int(slot <= chosen_count))
  }

  var branches = List.filled(slot_count, Branch { parent: nobody, count: 0 })
  branches[nobody].count = u32.max_value()
  for slot in 1..=chosen_count { branches[slot].count = 1 }
  Census { branches }
}

// Returns the slots of a forest, each after all those below it.
internal inline fn bottom_up(parents: [Slot], ages: ProofOnly<List<Int>>) -> List<Slot> {
  proved require is_aged(parents, ages)
  claim is_bottom_up(result, parents)

  var uncounted = List.filled(parents.size, 0)
  for slot, parent in parents {
    invariant every each, count in uncounted {
      count == parents[..slot].count(other => other == each)
    }

    uncounted[parent] += 1
  }

  // A slot is ready once all its children have been counted. Nobody is its own child, so never is.
  var ready = List.filled(parents.size + 1, nobody), ready_count = 0, at = 0
  for slot, children in uncounted {
    invariant 0 <= ready_count <= slot,
      ready.size == parents.size + 1,
      are_ready(ready[..ready_count], uncounted, slot)

    ready[ready_count] = Slot(slot)
    ready_count += Int(children == 0)
  }

  spec var unlisted = parents
  while at < ready_count {
    invariant 0 <= at <= ready_count <= ready.size,
      is_sorting(parents, unlisted, uncounted, ready[..ready_count], at)

    parent = parents[ready[at]]
    spec unlisted = unlisted.with_item_at(ready[at], nobody)
    at += 1
    if parent == nobody { continue }
    uncounted[parent] -= 1
    ready[ready_count] = parent
    ready_count += Int(uncounted[parent] == 0)
  }

  proof all_are_listed(parents, ages, unlisted, uncounted, ready[..ready_count])
  ready.truncate(ready_count)
  ready
}

// Says whether a slot that has no links is chosen, for when the chosen nodes have no fixed slots.
internal inline fn Census.reset(edit self, slot: Slot, is_chosen: Bool) {
  @branches[slot].count = u32(is_chosen)
}

// Gives a root a parent that's also a root.
internal inline fn Census.adopt(edit self, child: Slot, parent: Slot) {
  claim child < @branches.size and @parents() == (old self).parents().with_item_at(child, parent),
    @pending() == (old self).pending()
  claim every slot, branch in @branches {
    branch.count
      == (old @branches)[slot].count + if slot == parent { (old @branches)[child].count } else { 0 }
  }

  @branches[child].parent = parent
  @branches[parent].count += @count(child)
}

internal inline fn Census.parent(self, slot: Slot) -> Slot { @branches[slot].parent }

internal inline fn Census.count(self, slot: Slot) -> u32 { @branches[slot].count }

// Takes a link that arrives. A child with no chosen nodes is simply given its parent, which puts
// new ancestors in place before anything moves to them. Any other waits for `take_waiting`.
internal inline fn Census.arrive(edit self, child: Slot, parent: Slot) {
  claim child < @branches.size and keeps_counts(old self, self)
  claim if @branches[child].count == 0 {
    @parents() == (old self).parents().with_item_at(child, parent)
      and @pending() == (old self).pending()
  } else {
    @parents() == (old self).parents()
      and @pending() == (old self).pending() + [Move { child, parent }]
  }

  if @waiting_count == @waiting.size { @waiting.push(Move { child, parent }) }
  edit branch = @branches[child]
  is_empty = branch.count == 0
  branch.parent = if is_empty { parent } else { branch.parent }
  @waiting[@waiting_count] = Move { child, parent }
  @waiting_count += Int(not is_empty)
}

// Returns how many moves are waiting, and forgets them. `waiting_move` reads them until the next
// link arrives.
internal inline fn Census.take_waiting(edit self) -> Size {
  claim @branches == old @branches, @pending() == [], @moves() == (old self).moves()
  claim (old self).pending() == @moves()[..min(result, @moves().size)]

  replace(edit @waiting_count, 0)
}

internal inline fn Census.waiting_move(self, index: Size) -> Move { @waiting[index] }

// Takes a link that departs, once the arrivals have moved. Returns whether its child still has to
// be moved to nobody.
internal inline fn Census.depart(edit self, child: Slot, parent: Slot) -> Bool {
  spec was = (old @branches)[child]

  claim child < @branches.size and keeps_counts(old self, self), @pending() == (old self).pending()
  claim result == (was.parent == parent and was.count != 0)
  claim @parents()
    == if was.parent == parent and was.count == 0 {
      (old self).parents().with_item_at(child, nobody)
    } else {
      (old self).parents()
    }

  edit branch = @branches[child]
  (is_there, is_empty) = (branch.parent == parent, branch.count == 0)
  branch.parent = if is_there & is_empty { nobody } else { branch.parent }
  is_there & (not is_empty)
}

// Puts a node that has no chosen ones between a child and its parent.
internal inline fn Census.insert(edit self, slot: Slot, child: Slot) {
  @branches[slot] = @branches[child]
  @branches[child].parent = slot
}

// Moves a child up past a parent that has no other chosen nodes.
internal inline fn Census.bypass(edit self, slot: Slot, child: Slot) {
  @branches[child].parent = @branches[slot].parent
  @branches[slot].count = 0
}

// Moves a child that has chosen nodes. It climbs from the old and new parents until the two ways
// meet, and returns where they do. It visits each node below that with its branch as it was, and
// whether it's on the old way.
//
// An ancestor counts at least as many as its descendants, and more if only it has the child. So the
// one that counts fewer can always climb, and in a tie the one on the old way can.
internal inline fn Census.move(edit self, move: Move, visit: fn(Slot, Branch, Bool)) -> Slot {
  var climb = @start_move(move)
  while climb.on_old != climb.on_new {
    (slot, branch, is_old) = @step_up(edit climb)
    visit(slot, branch, is_old)
  }

  climb.on_old
}

// How far a move has come on each way, and how many chosen nodes it takes from one to the other.
internal data Climb { on_old: Slot, on_new: Slot, moved: u32 }

internal inline fn Census.start_move(edit self, move: Move) -> Climb {
  claim move.child < @branches.size and keeps_counts(old self, self),
    @moves() == (old self).moves(),
    @pending() == (old self).pending()
  claim @parents() == (old self).parents().with_item_at(move.child, move.parent)
  claim result == Climb {
    on_old: (old @branches)[move.child].parent,
    on_new: move.parent,
    moved: @branches[move.child].count,
  }

  edit branch = @branches[move.child]
  Climb {
    on_old: replace(edit branch.parent, move.parent),
    on_new: move.parent,
    moved: branch.count,
  }
}

// Climbs past one node, and returns what `move` would visit.
internal inline fn Census.step_up(edit self, edit climb: Climb) -> (Slot, Branch, Bool) {
  claim is_step_up(old self, old climb, self, climb, result.0, result.2)
  claim @moves() == (old self).moves(), @pending() == (old self).pending()

  edit branches = @branches[..]
  (on_old, on_new, moved) = (climb.on_old, climb.on_new, climb.moved)
  is_old = branches[on_old].count <= branches[on_new].count
  slot = if is_old { on_old } else { on_new }
  branch = branches[slot]
  branches[slot].count = u32(Int(branch.count) + (if is_old { -Int(moved) } else { moved }))
  climb.on_old = if is_old { branch.parent } else { on_old }
  climb.on_new = if is_old { on_new } else { branch.parent }
  (slot, branch, is_old)
}

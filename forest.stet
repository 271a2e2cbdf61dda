// The links of one position, in a form where any of them can be changed in constant time.

part proofs/forest

import ./proofs/lineage {
  height_left, higher_is_older, is_aged, is_under, under_goes_by_parent, up,
}
import ./tenancy { Slot, nobody }

// A node's children are a doubly linked list.
data Kin { parent: Slot, first_child: Slot, next_sibling: Slot, previous_sibling: Slot }

// The order of siblings depends on the order of past changes, so callers mustn't let it show. They
// also have to keep the links free of cycles. Nobody has an entry too, so that a write to a missing
// sibling needs no test.
internal type Forest {
  kin: List<Kin>,

  // What it stands for, and when each slot was attached. Later ones come first among siblings.
  internal readonly parents: ProofOnly<List<Slot>>,
  turns: ProofOnly<Turns>,
}
  claim @parents.size == @kin.size, every slot, kin in @kin { kin.parent == @parents[slot] }
  claim are_listed(@kin, @turns)

internal fn Forest.new(slot_count: Size) -> Forest {
  claim result.parents.size == slot_count, every parent in result.parents { parent == nobody }

  empty = Kin {
    parent: nobody,
    first_child: nobody,
    next_sibling: nobody,
    previous_sibling: nobody,
  }

  Forest {
    kin: List.filled(slot_count, empty),
    parents: proof_only(range_list(0, slot_count).map(_ => nobody)),
    turns: proof_only(Turns { of_slots: range_list(0, slot_count), next: slot_count }),
  }
}

internal fn Forest.of(parents: [Slot]) -> Forest {
  proved require parents.first() == nobody
  claim result.parents == parents

  var forest = Forest(parents.size)
  for child, parent in parents {
    invariant every slot, each in forest.parents {
      each == if slot < child { parents[slot] } else { nobody }
    }

    if parent != nobody { forest.attach(Slot(child), parent) }
  }

  forest
}

internal inline fn Forest.parent(self, child: Slot) -> Slot { @kin[child].parent }

internal inline fn Forest.has_children(self, parent: Slot) -> Bool {
  claim result == (parent != nobody and @parents.has(parent))

  @kin[parent].first_child != nobody
}

internal inline fn Forest.attach(edit self, child: Slot, parent: Slot) {
  require @parent(child) == nobody
  proved require child != nobody, parent != nobody
  claim child < @parents.size and @parents == (old @parents).with_item_at(child, parent)

  next = replace(edit @kin[parent].first_child, child)
  @kin[next].previous_sibling = child
  edit kin = @kin[child]
  kin.parent = parent
  kin.next_sibling = next
  kin.previous_sibling = nobody
  @parents = proof_only(@parents.with_item_at(child, parent))
  @turns = proof_only(
    Turns { of_slots: @turns.of_slots.with_item_at(child, @turns.next), next: @turns.next + 1 }
  )
}

internal inline fn Forest.detach(edit self, child: Slot) {
  require @parent(child) != nobody
  claim child < @parents.size and @parents == (old @parents).with_item_at(child, nobody)

  kin = @kin[child]
  @kin[kin.next_sibling].previous_sibling = kin.previous_sibling
  if kin.previous_sibling == nobody {
    @kin[kin.parent].first_child = kin.next_sibling
  } else {
    @kin[kin.previous_sibling].next_sibling = kin.next_sibling
  }

  @kin[child].parent = nobody
  @parents = proof_only(@parents.with_item_at(child, nobody))
}

// Returns a slot's children, in no particular order.
internal fn Forest.children(self, parent: Slot) -> List<Slot> {
  claim every child in result { parent != nobody and @parents.get(child) == parent }
  claim every child, each in @parents {
    if each == parent and parent != nobody { result.has(Slot(child)) }
  }

  claim every j in 0..result.size {
    every i in 0..j { result[i] != result[j] }
  }

  var children = List<Slot>(), child = @kin[parent].first_child
  while child != nobody {
    invariant child == nobody or parent != nobody and @parents.get(child) == parent
    invariant every slot, each in @parents {
      if each == parent and parent != nobody {
        children.has(Slot(slot)) == (child == nobody or @turns.is_before(slot, child))
      }
    }

    children.push(child)
    child = @kin[child].next_sibling
  }

  children
}

// Returns the slot that comes after `at` in a walk down from `top`, which goes below a slot only if
// it enters it. It needs no stack, so a tree may be of any depth.
internal inline fn Forest.after(
  self,
  top: Slot,
  at: Slot,
  is_entered: Bool,
  walk: ProofOnly<Walk>,
) -> Slot? {
  proved require @is_walk(walk, top, at), is_entered == walk.is_open(at)
  claim if result is some(next) {
    not walk.visited.has(next) and @is_walk(walk.and_then(next), top, next)
  } else {
    @is_finished(walk, top)
  }

  proof walk_goes_down(self, walk, top, at)
  if is_entered and @kin[at].first_child != nobody { return @kin[at].first_child }
  var done = at
  while done != top and @kin[done].next_sibling == nobody {
    proof walk_goes_on(self, walk, top, done)
    done = @kin[done].parent
  }

  proof walk_goes_on(self, walk, top, done)
  if done == top { none } else { @kin[done].next_sibling }
}

// The links of one position, in a form where any of them can be changed in constant time.

import ./tenancy { Slot, nobody }

// A node's children are a doubly linked list.
data Kin { parent: Slot, first_child: Slot, next_sibling: Slot, previous_sibling: Slot }

// The order of siblings depends on the order of past changes, so callers mustn't let it show. They
// also have to keep the links free of cycles. Nobody has an entry too, so that a write to a missing
// sibling needs no test.
internal type Forest { kin: List<Kin> }

internal fn Forest.new(slot_count: Size) -> Forest {
  empty = Kin {
    parent: nobody,
    first_child: nobody,
    next_sibling: nobody,
    previous_sibling: nobody,
  }

  Forest { kin: List.filled(slot_count, empty) }
}

internal fn Forest.of(parents: [Slot]) -> Forest {
  var forest = Forest(parents.size)
  for child, parent in parents {
    if parent != nobody { forest.attach(Slot(child), parent) }
  }

  forest
}

internal inline fn Forest.parent(self, child: Slot) -> Slot { @kin[child].parent }

internal inline fn Forest.attach(edit self, child: Slot, parent: Slot) {
  require @parent(child) == nobody

  next = replace(edit @kin[parent].first_child, child)
  @kin[next].previous_sibling = child
  edit kin = @kin[child]
  kin.parent = parent
  kin.next_sibling = next
  kin.previous_sibling = nobody
}

internal inline fn Forest.detach(edit self, child: Slot) {
  require @parent(child) != nobody

  kin = @kin[child]
  @kin[kin.next_sibling].previous_sibling = kin.previous_sibling
  if kin.previous_sibling == nobody {
    @kin[kin.parent].first_child = kin.next_sibling
  } else {
    @kin[kin.previous_sibling].next_sibling = kin.next_sibling
  }

  @kin[child].parent = nobody
}

// Visits `top` and its descendants, apart from those below a node for which `enter` returns false.
// It needs no stack, so a tree may be of any depth.
internal inline fn Forest.descend(self, top: Slot, enter: fn(Slot) -> Bool) {
  var at = top
  loop {
    if enter(at) and @kin[at].first_child != nobody {
      at = @kin[at].first_child
      continue
    }

    while at != top and @kin[at].next_sibling == nobody { at = @kin[at].parent }
    if at == top { break }
    at = @kin[at].next_sibling
  }
}

// The links of one position, in a form where any of them can be changed in constant time.

import ./link_table { Node }

// A node's children are a doubly linked list. Each field is the index of a slot.
data Slot { parent: u32, first_child: u32, next_sibling: u32, previous_sibling: u32 }

// Node n has slot n + 1, and slot 0 stands for nobody. So a new forest is all zeros, which the
// system only gives memory to as it's used, and a write to a missing sibling needs no test.
const nobody: u32 = 0

// The order of siblings depends on the order of past changes, so callers mustn't let it show. They
// also have to keep the links free of cycles.
internal type Forest { slots: List<Slot> }

inline fn slot_of(node: Node) -> u32 { u32(node) + 1 }

inline fn node_in(slot: u32) -> Node { Node(slot - 1) }

internal fn Forest.new(node_count: Size) -> Forest {
  empty = Slot {
    parent: nobody,
    first_child: nobody,
    next_sibling: nobody,
    previous_sibling: nobody,
  }

  Forest { slots: List.filled(node_count + 1, empty) }
}

internal inline fn Forest.parent(self, child: Node) -> Node? {
  parent = @slots[slot_of(child)].parent
  if parent == nobody { none } else { node_in(parent) }
}

internal inline fn Forest.attach(edit self, child: Node, parent: Node) {
  require @parent(child) is none

  next = replace(edit @slots[slot_of(parent)].first_child, slot_of(child))
  @slots[next].previous_sibling = slot_of(child)
  edit slot = @slots[slot_of(child)]
  slot.parent = slot_of(parent)
  slot.next_sibling = next
  slot.previous_sibling = nobody
}

internal inline fn Forest.detach(edit self, child: Node) {
  require @parent(child) is not none

  slot = @slots[slot_of(child)]
  @slots[slot.next_sibling].previous_sibling = slot.previous_sibling
  if slot.previous_sibling == nobody {
    @slots[slot.parent].first_child = slot.next_sibling
  } else {
    @slots[slot.previous_sibling].next_sibling = slot.next_sibling
  }

  @slots[slot_of(child)].parent = nobody
}

// Visits `top` and its descendants, apart from those below a node for which `enter` returns false.
// It needs no stack, so a tree may be of any depth.
internal inline fn Forest.descend(self, top: Node, enter: fn(Node) -> Bool) {
  var at = slot_of(top)
  loop {
    if enter(node_in(at)) and @slots[at].first_child != nobody {
      at = @slots[at].first_child
      continue
    }

    while at != slot_of(top) and @slots[at].next_sibling == nobody { at = @slots[at].parent }
    if at == slot_of(top) { break }
    at = @slots[at].next_sibling
  }
}

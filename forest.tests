fn Forest.reached(self, top: Slot, stop: Slot) -> List<Slot> {
  var slots: List<Slot> = [top], at = top
  while @after(top, at, at != stop, proof_only(Walk { ages: [], blocked: [] })) is some(next) {
    slots.push(next)
    at = next
  }

  slots.sorted()
}

// A step detaches a node if it has a parent, and otherwise hangs it from a node of a higher number.
test "it agrees with a plain list of parents" (steps: List<(u8, u8)>) {
  var forest = Forest(7), parents = List.filled(7, nobody)
  slots = List.filled_by(6, index => Slot(index + 1))
  for (a, b) in steps {
    child = 1 + Slot(a) % 5
    if parents[child] == nobody {
      parents[child] = child + 1 + Slot(b) % (6 - child)
      forest.attach(child, parents[child])
    } else {
      forest.detach(child)
      parents[child] = nobody
    }

    expect slots.map(slot => forest.parent(slot)) == parents[1..]
    for top in slots {
      expect forest.reached(top, nobody) == slots.filter(slot => is_below(parents, slot, top))
      expect forest.children(top).sorted() == slots.filter(slot => parents[slot] == top)
    }
  }
}

fn is_below(parents: [Slot], slot: Slot, top: Slot) -> Bool {
  slot == top or (slot != nobody and is_below(parents, parents[slot], top))
}

test "a descent leaves out what's below a node that it doesn't enter" {
  var forest = Forest(6)
  for (child, parent) in [(1, 4), (2, 4), (3, 5), (4, 5)] {
    forest.attach(Slot(child), Slot(parent))
  }

  expect forest.reached(5, 4) == [3, 4, 5] and forest.reached(5, 5) == [5]
}

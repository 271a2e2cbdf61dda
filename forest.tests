fn Forest.reached(self, top: Node, stop: Node?) -> List<Node> {
  var nodes = List<Node>()
  @descend(top, node => {
    nodes.push(node)
    node != stop
  })

  nodes.sorted()
}

// A step detaches a node if it has a parent, and otherwise hangs it from a node of a higher number.
test "it agrees with a plain list of parents" (steps: List<(u8, u8)>) {
  var forest = Forest(6), parents = List<Node?>.filled(6, none)
  nodes = List.filled_by(6, index => Node(index))
  for (a, b) in steps {
    child = Int(a) % 5
    if parents[child] is none {
      parent = Node(child + 1 + Int(b) % (5 - child))
      forest.attach(Node(child), parent)
      parents[child] = parent
    } else {
      forest.detach(Node(child))
      parents[child] = none
    }

    expect nodes.map(node => forest.parent(node)) == parents
    for top in nodes {
      expect forest.reached(top, none) == nodes.filter(node => is_under(parents, node, top))
    }
  }
}

fn is_under(parents: [Node?], node: Node, top: Node) -> Bool {
  node == top or (parents[Int(node)] is some(parent) and is_under(parents, parent, top))
}

test "a descent leaves out what's below a node that it doesn't enter" {
  var forest = Forest(5)
  for (child, parent) in [(0, 3), (1, 3), (2, 4), (3, 4)] {
    forest.attach(Node(child), Node(parent))
  }

  expect forest.reached(4, 3) == [2, 3, 4] and forest.reached(4, 4) == [4]
}

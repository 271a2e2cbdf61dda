// Gives a child a parent that the table doesn't, so that a test can see whether it's overwritten.
internal fn plant(edit tree: Tree, child: Node, parent: Node) {
  tree.parents[tree.tenants.slot_of(child)] = tree.tenants.slot_of(parent)
}

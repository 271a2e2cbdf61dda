// Rules that span several calls, and harms that must never happen. Nothing imports this file.

import ./ancestry { Ancestry, Builder, Cursor, Link, Mutation, Node, Region }
import ./proofs/descent { ancestor_is_older, ancestors_form_a_line, parent_is_older }
import ./rules { Fact, descends, gives, parent_in }

// A link that was accepted is in the tree at each position of its span, whatever else was added.
pub fn added_link_is_found(take builder: Builder, link: Link, position: Int) -> Bool {
  require link.left <= position < link.right
  claim if succeeds { result }

  builder.add_link(link)
  prove gives(builder.given, Fact { child: link.child, parent: link.parent, position })
  ancestry = builder.finish()
  ancestry.tree_at(position).parent(link.child) == link.parent
}

// Two cursors at one position agree, however each of them got there.
pub proof fn route_never_shows(one: Cursor, other: Cursor, position: Int, node: Node) {
  require identical(one.source(), other.source()), one.is_at(position), other.is_at(position)
  require Int(node) < one.source().node_count()
  claim one.parent(node) == other.parent(node)

  if one.parent(node) is some(parent) {
    prove gives(one.source().given, Fact { child: node, parent, position })
  } else if other.parent(node) is some(parent) {
    prove gives(one.source().given, Fact { child: node, parent, position })
  }
}

// Each step up a cursor's tree leads to an older node.
pub proof fn parents_are_older(cursor: Cursor, node: Node) {
  spec ancestry = cursor.source()

  require Int(node) < ancestry.node_count()

  claim if cursor.parent(node) is some(parent) {
    Int(parent) < ancestry.node_count() and ancestry.age(parent) > ancestry.age(node)
  }

  if cursor.parent(node) is some(parent) {
    prove gives(ancestry.given, Fact { child: node, parent, position: cursor.left() })
  }
}

pub proof fn nobody_is_their_own_ancestor(ancestry: Ancestry, position: Int, node: Node) {
  claim if parent_in(ancestry.given, position, node) is some(parent) {
    not descends(ancestry.given, position, parent, node)
  }

  parent_is_older(ancestry, position, node)
  if parent_in(ancestry.given, position, node) is some(parent) {
    ancestor_is_older(ancestry, position, parent, node)
  }
}

// A position holds one variant, so no animal can be listed for two mutations there.
pub proof fn no_animal_carries_two(
  ancestry: Ancestry,
  one: Mutation,
  other: Mutation,
  animal: Node,
) {
  require 0 <= Int(one) < Int(other) < ancestry.mutation_count()
  require ancestry.place(one).position == ancestry.place(other).position
  claim not (ancestry.carriers(one).has(animal) and ancestry.carriers(other).has(animal))

  (a, b) = (ancestry.place(one), ancestry.place(other))
  ancestors_form_a_line(ancestry, a.position, animal, a.node, b.node)
}

// A minimum only takes mutations away. All else is as it is in the same cut without one.
pub fn minimum_changes_only_mutations(
  ancestry: Ancestry,
  animals: [Node],
  regions: [Region]?,
  min_carriers: Int,
) -> ProofOnly<Bool> {
  claim if succeeds { result }

  (thinned, full) = (ancestry.cut(animals, regions, min_carriers), ancestry.cut(animals, regions))
  proof_only(thinned.is_thinned_from(full))
}

// Cuts an ancestry down to some animals and some regions.
//
// A cut is made by a Builder, as any ancestry is, so all that holds of those holds of it. Nothing
// here takes time or memory for each of the original's nodes or mutations, since a narrow cut has
// few of them.

import ./ancestry { Ancestry }
import ./builder { Builder, Refusal }
import ./cutter { Clippings }
import ./link_table { Link, Node }
import ./origin { Origin, Selection }
import ./region { Region, merged }

pub type CutRefusal = not_an_animal(Node) | bad_region(Region)

CutRefusal is Shown {
  fn text(self) -> Text {
    match self {
      :not_an_animal(node) => "node {node} isn't an animal"
      :bad_region(region) =>
        "the region {region.left}..{region.right} is empty, reversed or leaves the chromosome"
    }
  }
}

internal fn cut_down(original: Ancestry, animals: [Node], regions: [Region]) -> Ancestry
    fails CutRefusal {
  for node in animals {
    if not original.is_animal(node) { fail :not_an_animal(node) }
  }

  for region in regions {
    if not 0 <= region.left < region.right <= original.length { fail :bad_region(region) }
  }

  kept = Set.of(animals)
  assemble(original, kept, Clippings.of(original, kept, merged(regions))) catch _ {
    panic("a cut of family trees is family trees")
  }
}

fn assemble(original: Ancestry, kept: Set<Node>, take clippings: Clippings) -> Ancestry
    fails Refusal {
  // A node that stays is a kept animal, or else it has children.
  var staying = kept
  for link in clippings.links { staying.add(link.parent) }

  nodes = staying.keys().sorted()
  var builder = Builder(original.length), new_nodes = Map<Node, Node>()
  for node in nodes {
    age = original.age(node)
    new_nodes[node] = if kept.has(node) {
      builder.add_animal(age)
    } else {
      builder.add_ancestor(age)
    }
  }

  for link in take clippings.links {
    builder.add_link(Link { ..link, child: new_nodes[link.child], parent: new_nodes[link.parent] })
  }

  clippings.mutations.sort_by_int(((mutation, _)) => Int(mutation))
  for (_, place) in clippings.mutations {
    _ = builder.add_mutation(place.position, new_nodes[place.node])
  }

  builder.finish().with_origin(Origin {
    nodes: Selection.of(nodes.map(node => Int(node)), original.node_count()),
    mutations: Selection.of(
      clippings.mutations.map(((mutation, _)) => Int(mutation)),
      original.mutation_count(),
    ),
  })
}

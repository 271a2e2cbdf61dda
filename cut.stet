// Cuts an ancestry down to some animals and some regions.
//
// A cut is made by a Builder, as any ancestry is, so all that holds of those holds of it. Nothing
// here takes time or memory for each of the original's nodes or mutations, since a narrow cut has
// few of them.

import ./ancestry { Ancestry }
import ./builder { Builder, Refusal }
import ./cutter { Clippings }
import ./link_table { Link, Node }
import ./origin { Origin, Selection }
import ./rare { without_rare }
import ./region { Region }
import ./rules { are_copies, is_region, names_bad_choice, lies_within, is_within, stay_within }

pub type CutRefusal = not_an_animal(Node) | bad_region(Region) | bad_minimum(Int)

CutRefusal is Shown {
  fn text(self) -> Text {
    match self {
      :not_an_animal(node) => "node {node} isn't an animal"
      :bad_region(region) =>
        "the region {region.left}..{region.right} is empty, reversed or leaves the chromosome"
      :bad_minimum(number) => "the minimum number of carriers is {number}, but has to be at least 1"
    }
  }
}

internal fn cut_down(
  original: Ancestry,
  animals: [Node],
  regions: [Region],
  min_carriers: Int,
) -> Ancestry fails CutRefusal {
  claim succeeds
    == ((every node in animals { original.animals.has(node) })
      and (every region in regions { is_region(region, original.length) })
      and min_carriers >= 1)
  claim if fails refusal {
    names_bad_choice(refusal, animals, regions, min_carriers, original.animals, original.length)
  }

  claim if succeeds {
    result.is_cut()
      and result.length == original.length
      and result.has_nodes_of(original, animals)
      and result.has_mutations_of(original)
      and stay_within(regions, result.given, result.places())
  }

  claim if succeeds {
    full = full_cut(original, animals, regions)
    if min_carriers == 1 { identical(result, full) } else { result.is_thinned_from(full) }
  }

  for node in animals {
    if not original.is_animal(node) { fail :not_an_animal(node) }
  }

  for region in regions {
    if not 0 <= region.left < region.right <= original.length { fail :bad_region(region) }
  }

  if min_carriers < 1 { fail :bad_minimum(min_carriers) }

  // Each mutation of a full cut already has one carrier.
  full = full_cut(original, animals, regions)
  if min_carriers == 1 { full } else { without_rare(full, min_carriers) }
}

// Returns the cut that has no minimum.
fn full_cut(original: Ancestry, animals: [Node], regions: [Region]) -> Ancestry {
  proved require every region in regions { is_region(region, original.length) }
  claim result.is_cut()
    and result.length == original.length
    and result.has_nodes_of(original, animals)
    and result.has_mutations_of(original)
    and stay_within(regions, result.given, result.places())

  clippings = Clippings.of(original, Set.of(animals), regions)
  assemble(original, animals, clippings, proof_only(regions)) catch _ {
    panic("a cut of family trees is family trees")
  }
}

fn assemble(
  original: Ancestry,
  animals: [Node],
  take clippings: Clippings,
  regions: ProofOnly<List<Region>>,
) -> Ancestry fails Refusal {
  proved require clippings.are_from(original, regions)
  claim if succeeds {
    result.is_cut()
      and result.length == original.length
      and result.has_nodes_of(original, animals)
      and result.has_mutations_of(original)
      and stay_within(regions, result.given, result.places())
  }

  Clippings { links, mutations } = take clippings
  nodes = staying_nodes(animals, links)
  new_nodes = Map.of_pairs(List.filled_by(nodes.size, at => (Node(nodes[at]), Node(at))))
  var builder = with_nodes(original, animals, nodes)
  for link in take links {
    invariant every added in builder.given { lies_within(regions, added) }

    builder.add_link(Link { ..link, child: new_nodes[link.child], parent: new_nodes[link.parent] })
  }

  in_order = mutations.sorted_by(((mutation, _)) => mutation)
  for at, (_, place) in in_order {
    invariant builder.places.size == at,
      every i in 0..at { builder.places[i].position == in_order[i].1.position }

    _ = builder.add_mutation(place.position, new_nodes[place.node])
  }

  builder.finish().with_origin(Origin {
    nodes: Selection.of(nodes, original.node_count()),
    mutations: Selection.of(
      in_order.map(((mutation, _)) => Int(mutation)),
      original.mutation_count(),
    ),
  })
}

// Returns their numbers, in order. A node that stays is a kept animal, or else it has children.
fn staying_nodes(animals: [Node], links: [Link]) -> List<Int> {
  claim every animal in animals { result.has(Int(animal)) }

  var staying = Set.of(animals.map(animal => Int(animal)))
  for link in links {
    invariant every animal in animals { staying.has(Int(animal)) }

    staying.add(Int(link.parent))
  }

  staying.keys().sorted()
}

fn with_nodes(original: Ancestry, animals: [Node], nodes: [Int]) -> Builder fails Refusal {
  spec ages = original.ages.list()

  claim if succeeds {
    result.length == original.length
      and result.given == []
      and result.places == []
      and are_copies(result.ages.list(), result.animals, nodes, ages, animals)
  }

  kept = Set.of(animals)
  var builder = Builder(original.length)
  for at, number in nodes {
    invariant are_copies(builder.ages.list(), builder.animals, nodes[..at], ages, animals)

    (node, age) = (Node(number), original.age(Node(number)))
    _ = if kept.has(node) { builder.add_animal(age) } else { builder.add_ancestor(age) }
  }

  builder
}

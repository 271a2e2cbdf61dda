// Leaves out of a finished cut the mutations that too few of its animals carry.
//
// It relies on the cut's holding nothing needless. Each mutation has a carrier, so no two at one
// position are on the same branch.

import ./ancestry { Ancestry }
import ./headcount { Headcount }
import ./link_table { Node }

internal fn without_rare(take cut: Ancestry, min_carriers: Int) -> Ancestry {
  claim result.is_thinned_from(old cut)

  var staying = List<Int>()
  for number, stays in which_stay(cut, min_carriers) {
    if stays { staying.push(number) }
  }

  cut.with_only_mutations(staying)
}

// Returns an answer for each mutation, by its number.
fn which_stay(cut: Ancestry, min_carriers: Int) -> List<Bool> {
  mutations = cut.mutations
  var stays = List.filled(mutations.size(), false), headcount = Headcount(cut, 0), rank = 0
  while rank < mutations.size() {
    first = mutations.ranked(rank)
    headcount.advance_to(mutations.position(first))
    if mutations.is_alone(first) {
      stays[Int(first)] = headcount.of(mutations.node(first)) >= min_carriers
      rank += 1
    } else {
      var site = List.filled_by(mutations.site(first).size, at => mutations.ranked(rank + at))
      site.sort_by(mutation => -cut.age(mutations.node(mutation)))
      nodes = site.map(mutation => mutations.node(mutation))
      for at, answer in which_stay_together(edit headcount, nodes, min_carriers) {
        stays[Int(site[at])] = answer
      }

      rank += site.size
    }
  }

  stays
}

// Takes the nodes of the mutations at one position, oldest first.
fn which_stay_together(edit headcount: Headcount, nodes: [Node], min_carriers: Int) -> List<Bool> {
  replaced = headcount.nearest_above(nodes)
  var carrier_counts = nodes.map(node => headcount.of(node))
  for at, node in nodes {
    if replaced[at] is some(above) { carrier_counts[above] -= headcount.of(node) }
  }

  // A rare mutation stays if the one that it replaced does. Without it, its carriers would inherit
  // that one, which they never had.
  var stays = List<Bool>()
  for at, count in carrier_counts {
    stays.push(count >= min_carriers or (replaced[at] is some(above) and stays[above]))
  }

  stays
}

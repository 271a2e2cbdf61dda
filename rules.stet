// The spec's rules, in the words that the claims use. Nothing here is compiled, and none of it
// calls the code that it describes.

part proofs/rules

import ./builder { Refusal }
import ./cut { CutRefusal }
import ./link_table { Link, Node }
import ./mutation_table { Place }
import ./region { Region }

// A child has this parent at this position. The trees are just a set of these.
pub spec data Fact { child: Node, parent: Node, position: Int }

pub spec fn says(link: Link, fact: Fact) -> Bool {
  link.child == fact.child
    and link.parent == fact.parent
    and link.left <= fact.position < link.right
}

pub spec fn gives(links: [Link], fact: Fact) -> Bool {
  any link in links { says(link, fact) }
}

// A link joins two known nodes on a real stretch of the chromosome, and its parent is older than
// its child.
pub spec fn is_sound(link: Link, ages: [Int], length: Int) -> Bool {
  Int(link.child) < ages.size
    and Int(link.parent) < ages.size
    and ages[Int(link.child)] < ages[Int(link.parent)]
    and 0 <= link.left < link.right <= length
}

pub spec fn say_the_same(one: [Link], other: [Link]) -> Bool {
  every fact: Fact { gives(one, fact) == gives(other, fact) }
}

pub spec fn has_two_parents(links: [Link], child: Node, position: Int) -> Bool {
  any one in links {
    any other in links {
      one.child == child
        and other.child == child
        and one.parent != other.parent
        and one.left <= position < one.right
        and other.left <= position < other.right
    }
  }
}

// No child has two parents at any position before `end`.
pub spec fn agree_until(links: [Link], end: Int) -> Bool {
  every child: Node {
    every position: Int {
      position >= end or not has_two_parents(links, child, position)
    }
  }
}

// The refusal names the leftmost position at which a child has two parents, and such a child.
pub spec fn is_first_conflict(links: [Link], refusal: Refusal) -> Bool {
  refusal is :two_parents(child, position)
    and has_two_parents(links, child, position)
    and agree_until(links, position)
}

// No child has two links at one position, and no link is in two pieces.
pub spec fn is_tidy(links: [Link]) -> Bool {
  every j in 0..links.size {
    every i in 0..j { may_precede(links[i], links[j]) }
  }
}

pub spec fn may_precede(earlier: Link, later: Link) -> Bool {
  earlier.child != later.child
    or earlier.right < later.left
    or (earlier.right == later.left and earlier.parent != later.parent)
}

pub spec fn is_by_left(links: [Link]) -> Bool {
  every j in 0..links.size {
    every i in 0..j { links[i].left <= links[j].left }
  }
}

pub spec fn are_rising(nodes: [Node]) -> Bool {
  every j in 0..nodes.size {
    every i in 0..j { nodes[i] < nodes[j] }
  }
}

// Descent.

pub spec data Generations { count: Int }

pub spec fn parent_in(links: [Link], position: Int, child: Node) -> Node? {
  opaque
  links.first_where(link => link.child == child and link.left <= position < link.right)?.parent
}

// Whether going up just this many generations from a node leads to `top`.
pub spec fn leads_up(links: [Link], position: Int, node: Node, top: Node, count: Int) -> Bool {
  decreases max(count, 0)

  if count <= 0 { return node == top }
  parent_in(links, position, node) is some(parent)
    and leads_up(links, position, parent, top, count - 1)
}

// A node counts as descending from itself.
pub spec fn descends(links: [Link], position: Int, node: Node, top: Node) -> Bool {
  opaque
  any steps: Generations { leads_up(links, position, node, top, steps.count) }
}

// The ancestors that two nodes share are just `meeting` and its own. If it's none, they share none.
pub spec fn meet_at(links: [Link], position: Int, a: Node, b: Node, meeting: Node?) -> Bool {
  every top: Node {
    (descends(links, position, a, top) and descends(links, position, b, top))
      == (meeting is some(node) and descends(links, position, node, top))
  }
}

// The mutation `other` is later than `number` at its position: it's on a lower branch, or it's on
// the same one and was added after it.
pub spec fn is_later(links: [Link], places: [Place], other: Int, number: Int) -> Bool {
  (some(rival), some(own)) = (places.get(other), places.get(number)) else return false
  rival.position == own.position
    and if rival.node == own.node {
      other > number
    } else {
      descends(links, own.position, rival.node, own.node)
    }
}

// The spec's rule: it descends from that branch, and no later mutation there replaced it.
pub spec fn inherits(links: [Link], places: [Place], node: Node, number: Int) -> Bool {
  own = places.get(number) else return false
  descends(links, own.position, node, own.node) and every other, rival in places {
    not (is_later(links, places, other, number) and descends(links, own.position, node, rival.node))
  }
}

// Cuts.

pub spec fn is_region(region: Region, length: Int) -> Bool {
  0 <= region.left < region.right <= length
}

pub spec fn is_within(regions: [Region], position: Int) -> Bool {
  any region in regions { region.left <= position < region.right }
}

pub spec fn lies_within(regions: [Region], link: Link) -> Bool {
  opaque
  every position: Int {
    if link.left <= position < link.right { is_within(regions, position) }
  }
}

// There's no link or mutation outside the regions.
pub spec fn stay_within(regions: [Region], links: [Link], places: [Place]) -> Bool {
  (every link in links { lies_within(regions, link) })
    and every place in places { is_within(regions, place.position) }
}

// The refusal names one of the chosen nodes that isn't an animal, or one of the bad regions. It
// gives a bad minimum only if there's neither.
pub spec fn names_bad_choice(
  refusal: CutRefusal,
  chosen: [Node],
  regions: [Region],
  minimum: Int,
  animals: [Node],
  length: Int,
) -> Bool {
  match refusal {
    :not_an_animal(node) => chosen.has(node) and not animals.has(node)
    :bad_region(region) => regions.has(region) and not is_region(region, length)
    :bad_minimum(number) => number == minimum
      and minimum < 1
      and (every node in chosen { animals.has(node) })
      and every region in regions { is_region(region, length) }
  }
}

// Each node has the age of the one that it was, and is an animal exactly if that one was kept.
pub spec fn are_copies(
  ages: [Int],
  animals: [Node],
  origins: [Int],
  old_ages: [Int],
  kept: [Node],
) -> Bool {
  opaque
  ages.size == origins.size and every node, was in origins {
    old_ages.get(was) == ages[node]
      and animals.any(animal => Int(animal) == node) == kept.any(animal => Int(animal) == was)
  }
}

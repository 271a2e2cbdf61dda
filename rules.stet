// The spec's rules, in the words that the claims use. Nothing here is compiled, and none of it
// calls the code that it describes.

import ./link_table { Link, Node }

// A child has this parent at this position. The trees are just a set of these.
pub spec data Fact { child: Node, parent: Node, position: Int }

pub spec fn says(link: Link, fact: Fact) -> Bool {
  link.child == fact.child
    and link.parent == fact.parent
    and link.left <= fact.position < link.right
}

pub spec fn gives(links: [Link], fact: Fact) -> Bool {
  any link in links { says(link, fact) }
}

// A link joins two known nodes on a real stretch of the chromosome, and its parent is older than
// its child.
pub spec fn is_sound(link: Link, ages: [Int], length: Int) -> Bool {
  Int(link.child) < ages.size
    and Int(link.parent) < ages.size
    and ages[Int(link.child)] < ages[Int(link.parent)]
    and 0 <= link.left < link.right <= length
}

pub spec fn say_the_same(one: [Link], other: [Link]) -> Bool {
  every fact: Fact { gives(one, fact) == gives(other, fact) }
}

pub spec fn has_two_parents(links: [Link], child: Node, position: Int) -> Bool {
  any one in links {
    any other in links {
      one.child == child
        and other.child == child
        and one.parent != other.parent
        and one.left <= position < one.right
        and other.left <= position < other.right
    }
  }
}

// No child has two parents at any position before `end`.
pub spec fn agree_until(links: [Link], end: Int) -> Bool {
  every child: Node {
    every position: Int {
      position >= end or not has_two_parents(links, child, position)
    }
  }
}

// No child has two links at one position, and no link is in two pieces.
pub spec fn is_tidy(links: [Link]) -> Bool {
  every j in 0..links.size {
    every i in 0..j { may_precede(links[i], links[j]) }
  }
}

pub spec fn may_precede(earlier: Link, later: Link) -> Bool {
  earlier.child != later.child
    or earlier.right < later.left
    or (earlier.right == later.left and earlier.parent != later.parent)
}

pub proof fn conflicts_are_the_same(one: [Link], other: [Link]) {
  require say_the_same(one, other)
  claim every child: Node {
    every position: Int {
      has_two_parents(one, child, position) == has_two_parents(other, child, position)
    }
  } by {
    conflict_is_kept(one, other, child, position)
    conflict_is_kept(other, one, child, position)
  }
}

proof fn conflict_is_kept(one: [Link], other: [Link], child: Node, position: Int) {
  require say_the_same(one, other)
  claim if has_two_parents(one, child, position) { has_two_parents(other, child, position) }

  prove every link in one {
    if link.left <= position < link.right {
      gives(other, Fact { child: link.child, parent: link.parent, position })
    }
  } by {
    prove if link.left <= position < link.right {
      gives(one, Fact { child: link.child, parent: link.parent, position })
    }
  }
}

pub proof fn tidy_links_agree(joined: [Link], given: [Link], end: Int) {
  require is_tidy(joined), say_the_same(joined, given)
  claim agree_until(given, end)

  conflicts_are_the_same(joined, given)
}

pub proof fn ends_are_given(joined: [Link], given: [Link], length: Int) {
  require say_the_same(joined, given), every link in given { link.right <= length }
  claim every link in joined { link.left >= link.right or link.right <= length } by {
    fact = Fact { child: link.child, parent: link.parent, position: link.right - 1 }
    prove if link.left < link.right { gives(joined, fact) }
  }
}

pub spec fn are_rising(nodes: [Node]) -> Bool {
  every j in 0..nodes.size {
    every i in 0..j { nodes[i] < nodes[j] }
  }
}

// The spec's rules, in the words that the claims use. Nothing here is compiled, and none of it
// calls the code that it describes.

import ./link_table { Link, Node }

// A child has this parent at this position. The trees are just a set of these.
pub spec data Fact { child: Node, parent: Node, position: Int }

pub spec fn says(link: Link, fact: Fact) -> Bool {
  link.child == fact.child
    and link.parent == fact.parent
    and link.left <= fact.position < link.right
}

pub spec fn gives(links: [Link], fact: Fact) -> Bool {
  any link in links { says(link, fact) }
}

// A link joins two known nodes on a real stretch of the chromosome, and its parent is older than
// its child.
pub spec fn is_sound(link: Link, ages: [Int], length: Int) -> Bool {
  Int(link.child) < ages.size
    and Int(link.parent) < ages.size
    and ages[Int(link.child)] < ages[Int(link.parent)]
    and 0 <= link.left < link.right <= length
}

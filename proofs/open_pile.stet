part of open_pile

spec fn OpenLink.is_in(self, links: LinkPile) -> Bool {
  links.at(@spot) is some(link)
    and links.links().has(link)
    and link.parent == @parent
    and 0 <= link.left < link.right <= @right <= links.length
    and (@is_lengthened or link.right == @right)
}

// From the child `first` on, each open link is in the pile, and is its child's.
spec fn are_open(links: LinkPile, latest_links: [OpenLink?], first: Int) -> Bool {
  every child, latest in latest_links {
    if child >= first and latest is some(open) {
      open.is_in(links) and links.at(open.spot) is some(link) and Int(link.child) == child
    }
  }
}

spec fn latest_of(latest_links: [OpenLink?], child: Node) -> OpenLink? {
  if Int(child) < latest_links.size { latest_links[Int(child)] } else { none }
}

// An open link says this, though the pile may not have been told yet.
spec fn is_pending(links: LinkPile, latest: OpenLink?, fact: Fact) -> Bool {
  latest is some(open)
    and links.at(open.spot) is some(link)
    and says(Link { ..link, right: open.right }, fact)
}

spec fn only_lengthens(before: LinkPile, after: LinkPile) -> Bool {
  after.length == before.length
    and after.node_count == before.node_count
    and after.frontier() == before.frontier()
    and every link in after.links() {
      any earlier in before.links() {
        link == Link { ..earlier, right: link.right }
          and (link == earlier or earlier.right <= link.right <= after.length)
      }
    }
}

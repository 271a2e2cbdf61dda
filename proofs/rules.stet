part of rules

pub proof fn conflicts_are_the_same(one: [Link], other: [Link]) {
  require say_the_same(one, other)
  claim every child: Node {
    every position: Int {
      has_two_parents(one, child, position) == has_two_parents(other, child, position)
    }
  } by {
    conflict_is_kept(one, other, child, position)
  }
}

proof fn conflict_is_kept(one: [Link], other: [Link], child: Node, position: Int) {
  require say_the_same(one, other)
  claim if has_two_parents(one, child, position) { has_two_parents(other, child, position) }

  prove every link in one {
    if link.left <= position < link.right {
      gives(other, Fact { child: link.child, parent: link.parent, position })
    }
  }
}

pub proof fn tidy_links_agree(joined: [Link], given: [Link], end: Int) {
  require is_tidy(joined), say_the_same(joined, given)
  claim agree_until(given, end)

  conflicts_are_the_same(joined, given)
}

pub proof fn ends_are_given(joined: [Link], given: [Link], length: Int) {
  require say_the_same(joined, given), every link in given { link.right <= length }
  claim every link in joined { link.left >= link.right or link.right <= length } by {
    fact = Fact { child: link.child, parent: link.parent, position: link.right - 1 }
    prove if link.left < link.right { gives(joined, fact) }
  }
}

pub proof fn descent_goes_by_parent(links: [Link], position: Int, node: Node, top: Node) {
  claim descends(links, position, node, top)
    == (node == top
      or parent_in(links, position, node) is some(parent)
        and descends(links, position, parent, top))

  if parent_in(links, position, node) is some(parent) {
    prove every steps: Generations {
      if leads_up(links, position, parent, top, steps.count) {
        descends(links, position, node, top)
      }
    } by {
      prove leads_up(
        links,
        position,
        node,
        top,
        Generations { count: max(steps.count, 0) + 1 }.count,
      )
    }
  }
}

// Gives links their slots, and makes one of any that touch and have the same two nodes.

import ./builder { Refusal }
import ./link_table { Link }
import ./tenancy { Slot, SlotPlanner, nobody }

// `changes_before` is how many of its run's changes of tenant come before its own.
internal data PlacedLink { child: Slot, parent: Slot, left: Int, right: Int, changes_before: u32 }

// The links of a stretch of left ends.
internal data Run {
  links: List<PlacedLink>,
  changes: List<(Slot, u32)>,
  slot_count: Size,

  // The number and the new right end of each link that was joined to a later one.
  lengthened: List<(Size, Int)>,
}

// The last link to have had a slot as its child.
data Latest { parent: Slot, right: Int, link: Size }

internal type Placer {
  internal planner: SlotPlanner,
  latest: List<Latest> = [],
  link_count: Size = 0,
}

internal fn Placer.new(take planner: SlotPlanner) -> Placer { Placer { planner } }

// Takes links in order of their left ends. It fails if a child has two parents at one position.
internal simd fn Placer.place(edit self, links: [Link]) -> Run fails Refusal {
  var placed = List<PlacedLink>(), lengthened = List<(Size, Int)>()
  placed.reserve_exact(links.size)
  for at, link in links {
    @planner.prefetch(links[min(at + 24, links.size - 1)].parent)
    changes_before = u32(@planner.change_count())
    child = @planner.slot_for(link.child, link.left)
    parent = @planner.slot_for(link.parent, link.left)
    if child >= @latest.size {
      @latest.grow_to(@planner.slot_count(), Latest { parent: nobody, right: 0, link: 0 })
    }

    // A slot's earlier tenant left before this position, so its link can't be taken for the
    // child's.
    edit latest = @latest[child]
    if link.left - latest.right < Int(parent == latest.parent) {
      if parent != latest.parent { fail :two_parents(link.child, link.left) }
      latest.right = max(latest.right, link.right)
      lengthened.push((latest.link, latest.right))
      continue
    }

    latest = Latest { parent, right: link.right, link: @link_count + placed.size }
    placed.push(PlacedLink { child, parent, left: link.left, right: link.right, changes_before })
  }

  @link_count += placed.size
  Run {
    links: placed,
    changes: @planner.take_changes(),
    slot_count: @planner.slot_count(),
    lengthened,
  }
}

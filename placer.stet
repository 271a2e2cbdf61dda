// Gives links their slots, and makes one of any that touch and have the same two nodes.

part proofs/placer

import ./builder { Refusal }
import ./link_pile { SortedBin, is_reached, is_stretch }
import ./link_table { Link }
import ./proofs/plan { Plan }
import ./rules {
  Fact, agree_until, gives, has_two_parents, is_by_left, is_first_conflict, is_tidy, may_precede,
  say_the_same, says,
}
import ./tenancy { Slot, SlotPlanner, later_changes_are_ignored, nobody, present_nodes_hold_slots }

// `changes_before` is how many of its run's changes of tenant come before its own.
internal data PlacedLink { child: Slot, parent: Slot, left: Int, right: Int, changes_before: u32 }

// The links of a stretch of left ends.
internal data Run {
  links: List<PlacedLink>,
  changes: List<(Slot, u32)>,
  slot_count: Size,

  // The number and the new right end of each link that was joined to a later one.
  lengthened: List<(Size, Int)>,

  // It's the difference between these two.
  before: ProofOnly<Plan>,
  after: ProofOnly<Plan>,
}

// The last link to have had a slot as its child.
data Latest { parent: Slot, right: Int, link: Size }

internal type Placer {
  internal planner: SlotPlanner,
  latest: List<Latest> = [],

  link_count: Size = 0,

  // All that it will be given, and what it has made of those so far, as `Plan` describes it.
  internal readonly all: ProofOnly<List<Link>>,
  joined: ProofOnly<List<Link>> = proof_only([]),
  marks: ProofOnly<List<Int>> = proof_only([0]),
}

internal fn Placer.new(take planner: SlotPlanner, all: ProofOnly<List<Link>>) -> Placer {
  proved require planner.now == 0, planner.history() == [], can_place(all, planner.ends)
  claim identical(result.planner, planner)
  claim result.all == all,
    result.plan().links == [],
    result.plan().changes == [],
    result.plan().marks == [0]
  claim result.has_placed(0)

  Placer { planner, all }
}

// Takes the bins from left to right. It fails if a child has two parents at one position.
internal simd fn Placer.place(edit self, bin: SortedBin) -> Run fails Refusal {
  spec all = old @all

  proved require @has_placed(bin.start), bin.is_part_of(all)
  claim @all == all, @planner.first_tenants() == (old @planner).first_tenants()
  claim keeps_slots((old @planner).node_slots(), @planner.node_slots())
  claim if fails refusal { is_first_conflict(all, refusal) }
  claim if succeeds {
    @has_placed(bin.end)
      and result.before == (old self).plan()
      and result.after == @plan()
      and result.is_step()
  }

  links = bin.links
  spec (start, end) = (bin.start, bin.end)
  var placed = List<PlacedLink>(), lengthened = List<(Size, Int)>()
  placed.reserve_exact(links.size)
  spec before = @plan()
  for at, link in links {
    invariant @is_valid(@link_count + placed.size), @link_count == before.links.size
    invariant @planner.first_tenants() == before.first_tenants,
      keeps_slots(before.slots, @planner.node_slots())
    invariant @planner.now <= if at < links.size { links[at].left } else { end }
    invariant is_within(@joined, all),
      covers_before(@joined, all, start),
      covers_all(@joined, links[..at])
    invariant leads_to(before, placed, @planner.changes, lengthened, @plan())

    @planner.prefetch(links[min(at + 24, links.size - 1)].parent)
    changes_before = u32(@planner.change_count())
    spec was = self
    (child, parent) = @house(link)

    // A slot's earlier tenant left before this position, so its link can't be taken for the
    // child's.
    proof latest_is_own(was, self, link)
    spec housed = self
    edit latest = @latest[child]
    if link.left - latest.right < Int(parent == latest.parent) {
      if parent != latest.parent {
        proof conflict_is_first(was.joined, all, start, end, links, at, latest.link)
        fail :two_parents(link.child, link.left)
      }

      latest.right = max(latest.right, link.right)
      spec (number, right) = (latest.link, latest.right)
      proof run_is_lengthened(
        before,
        placed,
        was.planner.changes,
        lengthened,
        was.plan(),
        number,
        right,
      )
      lengthened.push((latest.link, latest.right))
      @joined = proof_only(@joined.with_item_at(number, Link { ..@joined[number], right }))
      proof lengthening_is_valid(was, housed, self, link)
      proof lengthening_says_the_same(was.joined, all, start, links[..at], link, number)
      continue
    }

    latest = Latest { parent, right: link.right, link: @link_count + placed.size }
    @joined = proof_only(@joined + [link])
    @marks = proof_only(@marks + [@planner.history().size])
    proof adding_is_valid(was, housed, self, link)
    proof adding_says_the_same(was.joined, all, start, links[..at], link)
    proof run_is_extended(
      before,
      placed,
      was.planner.changes,
      @planner.changes,
      lengthened,
      was.plan(),
      @plan(),
      PlacedLink { child, parent, left: link.left, right: link.right, changes_before },
    )
    placed.push(PlacedLink { child, parent, left: link.left, right: link.right, changes_before })
  }

  @link_count += placed.size
  Run {
    links: placed,
    changes: @planner.take_changes(),
    slot_count: @planner.slot_count(),
    lengthened,
    before: proof_only(before),
    after: proof_only(@plan()),
  }
}

// Returns the slots of a link's child and parent.
inline fn Placer.house(edit self, link: Link) -> (Slot, Slot) {
  proved require @planner.now <= link.left < link.right, is_reached(link, @planner.ends)
  claim is_housing(old self, self, link)
  claim result.0 == @plan().slot(link.child), result.1 == @plan().slot(link.parent)

  child = @planner.slot_for(link.child, link.left)
  parent = @planner.slot_for(link.parent, link.left)
  if child >= @latest.size {
    @latest.grow_to(@planner.slot_count(), Latest { parent: nobody, right: 0, link: 0 })
  }

  (child, parent)
}

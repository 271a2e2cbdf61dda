part of placer

internal spec fn Placer.plan(self) -> Plan {
  Plan {
    links: @joined,
    slots: @planner.node_slots(),
    first_tenants: @planner.first_tenants(),
    changes: @planner.history(),
    marks: @marks,
  }
}

internal spec fn can_place(all: [Link], ends: [Int]) -> Bool {
  every link in all { 0 <= link.left < link.right and is_reached(link, ends) }
}

// It has placed the links of `all` whose left ends are before a position, and nothing else.
internal spec fn Placer.has_placed(self, end: Int) -> Bool {
  opaque
  @is_valid(@link_count)
    and @planner.changes == []
    and @planner.now <= end
    and can_place(@all, @planner.ends)
    and is_within(@joined, @all)
    and covers_before(@joined, @all, end)
}

// No node loses its slot.
internal spec fn keeps_slots(before: [Int], after: [Int]) -> Bool {
  after.size == before.size and every node, slot in before { slot == 0 or after[node] == slot }
}

// Joining keeps every tree.

spec fn is_within(joined: [Link], all: [Link]) -> Bool {
  opaque
  every fact: Fact {
    if gives(joined, fact) { gives(all, fact) }
  }
}

spec fn covers(joined: [Link], link: Link) -> Bool {
  any each in joined {
    each.child == link.child
      and each.parent == link.parent
      and each.left <= link.left
      and link.right <= each.right
  }
}

spec fn covers_before(joined: [Link], all: [Link], end: Int) -> Bool {
  every link in all { link.left >= end or covers(joined, link) }
}

spec fn covers_all(joined: [Link], links: [Link]) -> Bool {
  every link in links { covers(joined, link) }
}

proof fn adding_says_the_same(joined: [Link], all: [Link], start: Int, done: [Link], link: Link) {
  require is_within(joined, all),
    covers_before(joined, all, start),
    covers_all(joined, done),
    all.has(link)
  claim is_within(joined + [link], all), covers_before(joined + [link], all, start)
  claim covers_all(joined + [link], done + [link])
}

proof fn lengthening_says_the_same(
  joined: [Link],
  all: [Link],
  start: Int,
  done: [Link],
  link: Link,
  number: Int,
) {
  spec longer = joined.with_item_at(number, Link {
    ..joined[number],
    right: max(joined[number].right, link.right),
  })

  require is_within(joined, all),
    covers_before(joined, all, start),
    covers_all(joined, done),
    all.has(link)
  require 0 <= number < joined.size,
    joined[number].child == link.child,
    joined[number].parent == link.parent
  require joined[number].left <= link.left <= joined[number].right

  claim is_within(longer, all), covers_before(longer, all, start), covers_all(longer, done + [link])
}

// Tidy links that cover two others show that those don't disagree.
proof fn covered_links_agree(joined: [Link], all: [Link], end: Int) {
  require is_tidy(joined),
    covers_before(joined, all, end),
    every link in joined { link.left < link.right }
  claim agree_until(all, end)
}

proof fn conflict_is_first(
  joined: [Link],
  all: [Link],
  start: Int,
  end: Int,
  links: [Link],
  at: Int,
  number: Int,
) {
  require is_tidy(joined), is_within(joined, all), covers_before(joined, all, start)
  require every link in joined { link.left < link.right }
  require is_stretch(all, start, end, links),
    is_by_left(links),
    0 <= at < links.size,
    covers_all(joined, links[..at])
  require 0 <= number < joined.size,
    joined[number].child == links[at].child,
    joined[number].parent != links[at].parent
  require joined[number].left <= links[at].left < joined[number].right,
    links[at].left < links[at].right
  claim has_two_parents(all, links[at].child, links[at].left), agree_until(all, links[at].left)

  link = links[at]
  fact = Fact { child: link.child, parent: joined[number].parent, position: link.left }
  unfold is_within(joined, all)
  prove gives(joined, fact)
  prove gives(all, fact), all.has(link)
  prove covers_before(joined, all, link.left)
  covered_links_agree(joined, all, link.left)
}

internal proof fn all_is_placed(placer: Placer, end: Int) {
  spec all = placer.all

  require placer.has_placed(end), every link in all { link.left < end }

  claim placer.plan().is_valid(), say_the_same(placer.plan().links, all)
  claim placer.plan().changes == placer.planner.history(),
    placer.plan().slots == placer.planner.node_slots()
  claim placer.plan().first_tenants == placer.planner.first_tenants()
}

// The slots never confuse two nodes.

spec fn Placer.is_valid(self, count: Int) -> Bool {
  @joined.size == count
    and @plan().is_valid()
    and (every link in @joined {
      link.left <= @planner.now and is_reached(link, @planner.ends)
    })
    and knows_latest(@latest, @plan())
}

// Each slot's entry is for the last link that had it as a child, which ends no sooner than the
// others.
spec fn knows_latest(latest: [Latest], plan: Plan) -> Bool {
  opaque
  (every slot, each in latest {
    (each.parent == nobody and each.right == 0)
      or (plan.links.get(each.link) is some(link)
        and plan.slot(link.child) == slot
        and plan.slot(link.parent) == each.parent
        and link.right == each.right)
  })
    and every i, link in plan.links {
      latest.get(plan.slot(link.child)) is some(each)
        and each.parent != nobody
        and i <= each.link < plan.links.size
        and (i == each.link or link.right <= plan.links[each.link].left)
    }
}

// `after` is `before` once both of a link's nodes have slots.
spec fn is_housing(before: Placer, after: Placer, link: Link) -> Bool {
  (was, now) = (before.plan(), after.plan())
  after.joined == before.joined
    and after.marks == before.marks
    and after.link_count == before.link_count
    and after.planner.ends == before.planner.ends
    and after.planner.taken == before.planner.taken
    and after.planner.now == link.left
    and before.planner.changes.is_prefix_of(after.planner.changes)
    and now.first_tenants == was.first_tenants
    and after.all == before.all
    and now.slot(link.child) > 0
    and now.slot(link.parent) > 0
    and keeps_slots(was.slots, now.slots)
    and (was.slot(link.child) == 0
      or was.slot(link.parent) == 0
      or (now == was and after.planner.changes == before.planner.changes))
    and before.latest.is_prefix_of(after.latest)
    and every slot in before.latest.size..after.latest.size {
      after.latest[slot].parent == nobody and after.latest[slot].right == 0
    }
}

// If the latest link of the child's slot touches a new one, it's that child's own.
proof fn latest_is_own(before: Placer, after: Placer, link: Link) {
  spec plan = after.plan()

  require before.is_valid(before.joined.size), is_housing(before, after, link)
  require 0 <= link.left < link.right, is_reached(link, after.planner.ends)

  claim knows_latest(after.latest, plan)
  claim if after.latest.get(plan.slot(link.child)) is some(latest)
      and link.left - latest.right < Int(plan.slot(link.parent) == latest.parent) {
    plan.links.get(latest.link) is some(earlier)
      and earlier.child == link.child
      and earlier.right == latest.right
      and (earlier.parent == link.parent) == (plan.slot(link.parent) == latest.parent)
  }
}

proof fn lengthening_is_valid(before: Placer, housed: Placer, after: Placer, link: Link) {
  spec slot = housed.plan().slot(link.child)
  spec latest = housed.latest[slot]
  spec right = max(latest.right, link.right)

  require before.is_valid(before.joined.size),
    is_housing(before, housed, link),
    knows_latest(housed.latest, housed.plan())
  require before.planner.now <= link.left < link.right, is_reached(link, before.planner.ends)
  require 0 <= slot < housed.latest.size,
    latest.link < before.joined.size,
    link.left <= latest.right
  require before.joined[latest.link].child == link.child,
    before.joined[latest.link].parent == link.parent
  require identical(after.planner, housed.planner), after.marks == housed.marks
  require after.joined
    == before.joined.with_item_at(latest.link, Link { ..before.joined[latest.link], right })
  require after.latest == housed.latest.with_item_at(slot, Latest { ..latest, right })

  claim after.is_valid(after.joined.size)

  prove housed.plan() == before.plan()
  prove is_tidy(after.joined)
  prove knows_latest(after.latest, after.plan())
  prove after.plan().keeps_tenants()
}

proof fn adding_is_valid(before: Placer, housed: Placer, after: Placer, link: Link) {
  spec slot = housed.plan().slot(link.child)
  spec parent = housed.plan().slot(link.parent)

  require before.is_valid(before.joined.size),
    is_housing(before, housed, link),
    knows_latest(housed.latest, housed.plan())
  require 0 <= link.left,
    before.planner.now <= link.left < link.right,
    is_reached(link, before.planner.ends)
  require 0 <= slot < housed.latest.size
  require link.left - housed.latest[slot].right >= Int(parent == housed.latest[slot].parent)
  require identical(after.planner, housed.planner),
    after.marks == before.marks + [housed.planner.history().size]
  require after.joined == before.joined + [link], after.latest.size == housed.latest.size
  require every i, each in after.latest {
    if i == slot {
      each.parent == parent and each.right == link.right and each.link == before.joined.size
    } else {
      each == housed.latest[i]
    }
  }

  claim after.is_valid(after.joined.size)

  (was, now) = (before.plan(), after.plan())
  prove every each in was.links {
    now.slot(each.child) == was.slot(each.child) and now.slot(each.parent) == was.slot(each.parent)
  }

  unfold knows_latest(housed.latest, housed.plan())
  prove every each in was.links { may_precede(each, link) }
  prove knows_latest(after.latest, now)
  present_nodes_hold_slots(after.planner)
  prove every each in now.links {
    link.left > each.right or now.is_housed(each, now.changes.size)
  }

  later_changes_are_ignored(now.first_tenants, was.changes, now.changes)
  unfold was.keeps_tenants()
  prove every last in 0..was.links.size {
    every i in 0..last + 1 {
      was.links[last].left > was.links[i].right or now.is_housed(was.links[i], was.marks[last + 1])
    }
  }

  prove now.keeps_tenants()
}

// A run says all that changed.

// A link's right end, once the first `count` lengthenings have been made.
internal spec fn right_after(lengthened: [(Size, Int)], count: Int, link: Int, right: Int) -> Int {
  decreases max(count, 0)

  if count <= 0 { return right }
  if lengthened.get(count - 1) is some((number, longer)) and number == link { return longer }
  right_after(lengthened, count - 1, link, right)
}

internal spec fn Run.is_step(self) -> Bool {
  @after.is_valid() and leads_to(@before, @links, @changes, @lengthened, @after)
}

internal spec fn leads_to(
  before: Plan,
  placed: [PlacedLink],
  changes: [(Slot, u32)],
  lengthened: [(Size, Int)],
  after: Plan,
) -> Bool {
  opaque
  count = before.links.size
  after.links.size == count + placed.size
    and after.marks.size == after.links.size + 1
    and before.marks.is_prefix_of(after.marks)
    and after.changes == before.changes + changes
    and (every each in lengthened { each.0 < after.links.size })
    and (every i, link in before.links {
      after.links[i].left == link.left
        and after.slot(after.links[i].child) == before.slot(link.child)
        and after.slot(after.links[i].parent) == before.slot(link.parent)
        and after.links[i].right == right_after(lengthened, lengthened.size, i, link.right)
    })
    and every i in count..after.links.size {
      (link, each) = (after.links[i], placed[i - count])
      link.left == each.left
        and after.slot(link.child) == each.child
        and after.slot(link.parent) == each.parent
        and link.right == right_after(lengthened, lengthened.size, i, each.right)
        and after.marks[i] == before.changes.size + each.changes_before
    }
}

proof fn run_is_lengthened(
  before: Plan,
  placed: [PlacedLink],
  changes: [(Slot, u32)],
  lengthened: [(Size, Int)],
  plan: Plan,
  number: Size,
  right: Int,
) {
  spec more = lengthened + [(number, right)]
  spec after = Plan {
    ..plan,
    links: plan.links.with_item_at(number, Link { ..plan.links[number], right }),
  }

  require leads_to(before, placed, changes, lengthened, plan), number < plan.links.size

  claim leads_to(before, placed, changes, more, after)
}

proof fn run_is_extended(
  before: Plan,
  placed: [PlacedLink],
  changes: [(Slot, u32)],
  more_changes: [(Slot, u32)],
  lengthened: [(Size, Int)],
  plan: Plan,
  after: Plan,
  added: PlacedLink,
) {
  spec link = after.links[plan.links.size]

  require leads_to(before, placed, changes, lengthened, plan), plan.is_valid()
  require after.links.size == plan.links.size + 1, plan.links.is_prefix_of(after.links)
  require after.marks.size == plan.marks.size + 1, plan.marks.is_prefix_of(after.marks)
  require after.changes == before.changes + more_changes, keeps_slots(plan.slots, after.slots)
  require added.child == after.slot(link.child), added.parent == after.slot(link.parent)
  require added.left == link.left, added.right == link.right, added.changes_before == changes.size

  claim leads_to(before, placed + [added], more_changes, lengthened, after)

  unfold leads_to(before, placed, changes, lengthened, plan)
}

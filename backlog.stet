// Holds links back while trees come from right to left, so that each can be lengthened to the left.
// A pile can't do that, since it bins links by their left ends.
//
// Links leave in the order that their leftmost pieces came. So those with one left end reach the
// pile in the order that they were given, which shows in `Ancestry.links`.

import ./link_table { Link }
import ./rules { Fact, gives, is_sound, says }

// Its turn is how many links had been added before its leftmost piece.
data Held { link: Link, turn: Int }

internal type Backlog {
  held: List<Held> = [],
  next_turn: Int = 0,

  // For each node, where the last link that it was the child of is held. It's only a hint, and may
  // lead to any link or none.
  latest: List<u32> = [],

  // Whether any link has been lengthened since some were last taken.
  internal readonly has_lengthened: Bool = false,
}
  claim every each in @held { each.turn < @next_turn }

internal spec fn Backlog.gives(self, fact: Fact) -> Bool {
  any each in @held { says(each.link, fact) }
}

internal spec fn Backlog.is_sound(self, ages: [Int], length: Int) -> Bool {
  every each in @held { is_sound(each.link, ages, length) }
}

internal fn Backlog.new() -> Backlog { Backlog {} }

internal inline fn Backlog.size(self) -> Size { @held.size }

internal inline fn Backlog.add(
  edit self,
  link: Link,
  ages: ProofOnly<List<Int>>,
  length: ProofOnly<Int>,
) {
  proved require is_sound(link, ages, length), @is_sound(ages, length)
  claim @is_sound(ages, length)
  claim every fact: Fact { @gives(fact) == ((old self).gives(fact) or says(link, fact)) }

  (child, turn) = (Int(link.child), @next_turn)
  @next_turn += 1
  if child >= @latest.size { @latest.grow_to(child + 1, 0) }
  if edit @held.get(@latest[child]) is some(last)
      and (last.link.child, last.link.parent, last.link.left)
        == (link.child, link.parent, link.right) {
    (last.link.left, last.turn, @has_lengthened) = (link.left, turn, true)
  } else {
    @latest[child] = u32.wrap(@held.size)
    @held.push(Held { link, turn })
  }
}

// Takes out the links that have no piece among the last `recent` to be added.
internal fn Backlog.take_all_but(edit self, recent: Size) -> List<Link> {
  claim every fact: Fact {
    (old self).gives(fact) == (@gives(fact) or gives(result, fact))
  }

  claim every each in @held { (old @held).has(each) }
  claim every link in result {
    any each in old @held { each.link == link }
  }

  claim if recent == 0 { @size() == 0 }

  end = @next_turn - recent
  var due = @held.filter(each => each.turn < end)
  due.sort_by_int(each => each.turn)
  @held.retain(each => each.turn >= end)
  for at, each in @held { @latest[Int(each.link.child)] = u32.wrap(at) }
  @has_lengthened = false
  due.map(each => each.link)
}

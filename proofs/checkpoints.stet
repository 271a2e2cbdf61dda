part of checkpoints

// A link arrives before a checkpoint, and ends at it or after it.
internal spec fn reaches(links: [Link], link: Int, checkpoint: Checkpoint) -> Bool {
  0 <= link < checkpoint.arrived and link < links.size and links[link].right >= checkpoint.position
}

// How many of these links end by a position.
internal spec fn leaving_count(rights: [Int], links: [Int], last_position: Int) -> Int {
  links.count(link => (rights.get(link) else 0) <= last_position)
}

internal spec fn is_checkpoint(checkpoint: Checkpoint, part: [Int], links: [Link]) -> Bool {
  checkpoint.arrived <= links.size
    and checkpoint.position >= 0
    and checkpoint.end - checkpoint.start == part.size
    and (every i, link in links {
      (i < checkpoint.arrived) == (link.left < checkpoint.position)
    })
    and is_rising(part)
    and (every link in part { reaches(links, link, checkpoint) })
    and every link in 0..links.size {
      if reaches(links, link, checkpoint) { part.has(link) }
    }
}

// The links that are missing from the next checkpoint are those that end before it.
spec fn precedes(one: Checkpoint, part: [Int], next: Checkpoint, links: [Link]) -> Bool {
  one.position < next.position
    and one.arrived <= next.arrived
    and next.arrived - (next.end - next.start) - (one.arrived - part.size) == leaving_count(
      links.map(link => link.right),
      part + range_list(one.arrived, next.arrived),
      next.position - 1,
    )
}

spec fn are_checkpoints(list: [Checkpoint], parts: [List<Int>], links: [Link]) -> Bool {
  opaque
  list.first() == Checkpoint { position: 0, arrived: 0, start: 0, end: 0 }
    and parts.size == list.size
    and (every link in links { link.left < link.right })
    and (every at, checkpoint in list { is_checkpoint(checkpoint, parts[at], links) })
    and (every at in 1..list.size { precedes(list[at - 1], parts[at - 1], list[at], links) })
    and every j in 0..list.size {
      every i in 0..j { list[i].position < list[j].position }
    }
}

spec fn has_parts(reaching: [Int], list: [Checkpoint], parts: [List<Int>]) -> Bool {
  parts.size == list.size and every at, checkpoint in list {
    checkpoint.start + parts[at].size <= reaching.size
      and every i in checkpoint.start..checkpoint.start + parts[at].size {
        reaching[i] == parts[at][i - checkpoint.start]
      }
  }
}

proof fn range_has_all(part: [Int], start: Int, end: Int) {
  claim every link in start..end { (part + range_list(start, end)).has(link) }

  claim every link in part { (part + range_list(start, end)).has(link) }
}

proof fn filter_keeps_rising(numbers: [Int], rights: [Int], position: Int) {
  require is_rising(numbers)
  claim is_rising(numbers.filter(link => (rights.get(link) else 0) >= position))
  claim numbers.filter(link => (rights.get(link) else 0) >= position).size
      + leaving_count(rights, numbers, position - 1)
    == numbers.size
}

proof fn checkpoint_is_added(
  list: [Checkpoint],
  parts: [List<Int>],
  links: [Link],
  rights: [Int],
  next: Checkpoint,
  part: [Int],
) {
  spec last = list[list.size - 1]
  spec all = parts[list.size - 1] + range_list(last.arrived, next.arrived)

  require are_checkpoints(list, parts, links), list.size > 0, parts.size == list.size
  require rights == links.map(link => link.right)
  require last.arrived < next.arrived <= links.size, next.end - next.start == part.size
  require every i, link in links { (i < next.arrived) == (link.left < next.position) }
  require part == all.filter(link => (rights.get(link) else 0) >= next.position)

  claim are_checkpoints(list + [next], parts + [part], links)

  unfold are_checkpoints(list, parts, links)
  prove is_checkpoint(last, parts[list.size - 1], links)
  prove last.position <= links[last.arrived].left < next.position
  prove is_rising(all)
  range_has_all(parts[list.size - 1], last.arrived, next.arrived)
  filter_keeps_rising(all, rights, next.position)
  prove every link in 0..links.size {
    if reaches(links, link, next) { all.has(link) }
  }

  prove is_checkpoint(next, part, links), precedes(last, parts[list.size - 1], next, links)
  unfold are_checkpoints(list + [next], parts + [part], links)
}

internal proof fn checkpoint_is_right(checkpoints: Checkpoints, number: Int) {
  spec list = checkpoints.list

  require number == 0 or 0 <= number < list.size

  claim list.first() == Checkpoint { position: 0, arrived: 0, start: 0, end: 0 }
  claim checkpoints.parts.size == list.size
  claim is_checkpoint(list[number], checkpoints.parts[number], checkpoints.links)
  claim every at, other in list { (at < number) == (other.position < list[number].position) }
  claim every at, other in list { (at > number) == (other.position > list[number].position) }
}

// A link that ends in a stretch either reaches its checkpoint, or arrives in it.
internal proof fn candidates_are_right(checkpoints: Checkpoints, number: Int, rights: [Int]) {
  spec (checkpoint, next) = (checkpoints.list[number], checkpoints.list.get(number + 1))
  spec end = next?.arrived else rights.size
  spec all = checkpoints.parts[number] + range_list(checkpoint.arrived, end)

  require 0 <= number < checkpoints.list.size, rights == checkpoints.links.map(link => link.right)

  claim checkpoint.arrived <= end <= rights.size, checkpoint.position >= 0, is_rising(all)
  claim checkpoint.end - checkpoint.start == checkpoints.parts[number].size
  claim every link in all {
    0 <= link < rights.size and rights[link] >= checkpoint.position
  }

  claim every link, right in rights {
    if checkpoint.position <= right < (next?.position else right + 1) { all.has(link) }
  }

  claim if next is some(after) {
    checkpoint.position < after.position
      and after.arrived
          - (after.end - after.start)
          - (checkpoint.arrived - (checkpoint.end - checkpoint.start))
        == leaving_count(rights, all, after.position - 1)
  }

  unfold are_checkpoints(checkpoints.list, checkpoints.parts, checkpoints.links)
  range_has_all(checkpoints.parts[number], checkpoint.arrived, end)
}

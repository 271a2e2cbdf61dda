// An index for jumping. Every so often, it lists the numbers of the links that reach a position
// from its left. A tree's links either are in the next list, or depart before it.

part proofs/checkpoints

import ./arrivals { Arrivals, is_rising }
import ./link_table { Link }
import ./packed { Packed }
import ./proofs/plan { Plan }

// Checkpoints are this many arrivals apart for each link that they list, and no closer than the
// least gap. A wider gap takes less memory, and makes a jump read more links.
const gap_per_link = 2
const least_gap = 256

// `arrived` links have a left end before the position. Of those, `reaching[start..end]` have a
// right end at or after it.
internal data Checkpoint { position: Int, arrived: Size, start: Size, end: Size }

// The first is at position 0.
internal type Checkpoints {
  internal readonly list: List<Checkpoint>,
  reaching: Packed,

  // The links that it indexes, and each checkpoint's part of `reaching`.
  internal readonly links: ProofOnly<List<Link>>,
  internal readonly parts: ProofOnly<List<List<Int>>>,
}
  claim are_checkpoints(@list, @parts, @links), has_parts(@reaching.numbers, @list, @parts)

internal simd fn Checkpoints.of(
  arrivals: Arrivals,
  plan: ProofOnly<Plan>,
  length: ProofOnly<Int>,
) -> Checkpoints {
  proved require arrivals.is_of(plan, length)
  claim result.links == plan.links,
    every checkpoint in result.list { checkpoint.position <= length }

  link_count = arrivals.rights.size
  var last = Checkpoint { position: 0, arrived: 0, start: 0, end: 0 }
  var list: List<Checkpoint> = [last]
  var reaching = Packed(link_count), links = List<Int>()
  var parts: ProofOnly<List<List<Int>>> = proof_only([[]])
  loop {
    invariant are_checkpoints(list, parts, plan.links), has_parts(reaching.numbers, list, parts)
    invariant list.last() == last, parts.last() == links, last.end == reaching.size
    invariant every checkpoint in list { checkpoint.position <= length }

    wanted = last.arrived + max(least_gap, gap_per_link * links.size)
    row = arrivals.starts.partition_point(start => start < wanted)
    if row >= arrivals.starts.size - 1 {
      return Checkpoints { list, reaching, links: proof_only(plan.links), parts }
    }

    (position, arrived) = (arrivals.positions.at(row), arrivals.starts.at(row))
    spec earlier = links
    push_range(edit links, last.arrived, arrived)
    keep_reaching(edit links, arrivals.rights, position)
    reaching.extend_by(links.size, at => links[at])
    next = Checkpoint { position, arrived, start: last.end, end: reaching.size }
    proof checkpoint_is_added(list, parts, plan.links, arrivals.rights.numbers, next, links)
    parts = proof_only(parts + [links])
    last = next
    list.push(last)
  }
}

internal inline fn push_range(edit links: List<Int>, start: Int, end: Int) {
  claim links == old links + range_list(start, end)

  for link in start..end { links.push(link) }
}

// Drops the links that end before a position.
inline fn keep_reaching(edit links: List<Int>, rights: Packed, position: Int) {
  claim links == (old links).filter(link => (rights.numbers.get(link) else 0) >= position)

  var kept = 0
  for at in 0..links.size {
    invariant every i in at..links.size { links[i] == (old links)[i] }
    invariant links[..kept]
      == (old links)[..at].filter(link => (rights.numbers.get(link) else 0) >= position)

    link = links[at]
    links[kept] = link
    kept += Int(rights.at(link) >= position)
  }

  links.truncate(kept)
}

// Returns the first checkpoint after a position, if there is one.
internal fn Checkpoints.after(self, position: Int) -> Checkpoint? {
  claim if result is some(checkpoint) { checkpoint.position > position and @list.has(checkpoint) }

  @list.get(@list.partition_point(checkpoint => checkpoint.position <= position))
}

internal inline fn Checkpoint.reaching_count(self) -> Size { @end - @start }

// Returns how many links have a right end before it.
internal inline fn Checkpoint.departed(self) -> Size { @arrived - @reaching_count() }

// Adds, in order, the links that reach a checkpoint and have a number below `end`.
internal inline fn Checkpoints.push_reaching(
  self,
  edit links: List<Int>,
  checkpoint: Checkpoint,
  end: Int,
) {
  proved require @list.has(checkpoint), links == []
  claim is_rising(links),
    every link in links { 0 <= link < end and reaches(@links, link, checkpoint) }
  claim every link in 0..end {
    if reaches(@links, link, checkpoint) { links.has(link) }
  }

  claim every at, each in @list {
    if each == checkpoint and end >= each.arrived { links == @parts[at] }
  }

  spec number = @list.find(checkpoint) else 0
  proof checkpoint_is_right(self, number)
  for at in checkpoint.start..checkpoint.end {
    invariant links == @parts[number][..at - checkpoint.start], every link in links { link < end }

    link = @reaching.at(at)
    if link >= end { break }
    links.push(link)
  }
}

internal fn Checkpoints.byte_size(self) -> Size { 32 * @list.size + @reaching.byte_size() }

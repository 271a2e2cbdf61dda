// The links, numbered in their order of arrival from the left.

part proofs/arrivals

import ./link_table { Link }
import ./packed { Packed }
import ./packed_pairs { PackedPairs }
import ./placer { Run, leads_to, right_after }
import ./proofs/plan { Plan }
import ./rules { is_by_left }

internal data Arrivals {
  // These have an entry for each link: its child's and parent's slots, and where its span ends.
  pairs: PackedPairs,
  rights: Packed,

  // The links `starts[row]..starts[row + 1]` have the left end `positions[row]`, and bring the
  // changes of tenant `change_starts[row]..change_starts[row + 1]`. The positions rise from 0 to
  // the chromosome's end, and a row may have no links.
  positions: Packed,
  starts: Packed,
  change_starts: Packed,
}

internal fn Arrivals.byte_size(self) -> Size {
  @pairs.byte_size()
    + @rights.byte_size()
    + @positions.byte_size()
    + @starts.byte_size()
    + @change_starts.byte_size()
}

// Packs runs of links, from left to right.
internal type ArrivalWriter {
  arrivals: Arrivals,
  changes: PackedPairs,
  node_count: Size,
  position: Int = 0,

  // What it has been given so far.
  internal readonly plan: ProofOnly<Plan>,
}
  claim @arrivals.has_links(@plan), @changes.pairs == @plan.changes, @arrivals.has_rows(@plan)
  claim @arrivals.positions.numbers.last() == @position,
    @position == (@plan.links.last()?.left else 0)

// There are at most `link_count` links.
internal fn ArrivalWriter.new(
  length: Int,
  link_count: Size,
  node_count: Size,
  plan: ProofOnly<Plan>,
) -> ArrivalWriter {
  proved require plan.links == [], plan.changes == [], plan.marks == [0]
  claim result.plan == plan

  arrivals = Arrivals {
    pairs: PackedPairs(0),
    rights: Packed(length),
    positions: Packed.zeros(length, 1),
    starts: Packed.zeros(link_count, 1),
    change_starts: Packed.zeros(node_count, 1),
  }

  ArrivalWriter { arrivals, changes: PackedPairs(u32(node_count)), node_count, plan }
}

internal simd fn ArrivalWriter.add(edit self, run: Run) {
  proved require run.before == @plan, run.is_step()
  claim @plan == run.after

  @arrivals.add_rows(run, edit @position, @changes.size)
  @arrivals.add_links(run)
  @changes.extend_by(run.changes.size, u32(@node_count), at => run.changes[at])
  @plan = run.after
}

// Adds a row for each left end after `last_position`, which it updates.
inline fn Arrivals.add_rows(edit self, run: Run, edit last_position: Int, changes_before: Size) {
  proved require run.is_step(), @has_rows(run.before), @rights.size == run.before.links.size
  proved require @positions.numbers.last() == last_position,
    last_position == (run.before.links.last()?.left else 0)
  proved require changes_before == run.before.changes.size
  claim @has_rows(run.after), identical(@pairs, old @pairs), identical(@rights, old @rights)
  claim @positions.numbers.last() == last_position,
    last_position == (run.after.links.last()?.left else 0)

  (links, links_before) = (run.links, @rights.size)
  spec (plan, rows_before) = (run.after, @positions.size)
  spec var positions = @positions.numbers
  spec var starts = @starts.numbers
  proof rows_are_kept(self, run)

  // These are the links that start a row.
  var firsts = List.filled(links.size, 0), count = 0, position = last_position
  for at, link in links {
    invariant 0 <= count <= at, firsts.size == links.size, positions.size == rows_before + count
    invariant are_rows(positions, starts, plan.links, links_before + at),
      starts.size == positions.size
    invariant positions.last() == position
    invariant position
      == if links_before + at == 0 { 0 } else { plan.links[links_before + at - 1].left }
    invariant @positions.numbers.is_prefix_of(positions), @starts.numbers.is_prefix_of(starts)
    invariant every row in rows_before..positions.size {
      first = firsts[row - rows_before]
      0 <= first < at
        and starts[row] == links_before + first
        and positions[row] == links[first].left
    }

    firsts[count] = at
    count += Int(link.left != position)
    spec starts = if link.left != position { starts + [links_before + at] } else { starts }
    spec positions = if link.left != position { positions + [link.left] } else { positions }
    position = link.left
  }

  last_position = position
  @positions.extend_by(count, row => links[firsts[row]].left)
  @starts.extend_by(count, row => links_before + firsts[row])
  @change_starts.extend_by(count, row => changes_before + links[firsts[row]].changes_before)
  prove @positions.numbers == positions, @starts.numbers == starts
}

inline fn Arrivals.add_links(edit self, run: Run) {
  proved require run.is_step(), @has_links(run.before)
  claim @has_links(run.after),
    identical(self, Arrivals { ..old self, pairs: @pairs, rights: @rights })

  links = run.links
  @pairs.extend_by(links.size, u32(run.slot_count - 1), at => (links[at].child, links[at].parent))
  @rights.extend_by(links.size, at => links[at].right)
  spec placed = @rights.numbers
  for at, (link, right) in run.lengthened {
    invariant every i, each in @rights.numbers {
      each == right_after(run.lengthened, at, i, placed[i])
    }

    @rights.set(link, right)
  }

  proof unfold leads_to(run.before, run.links, run.changes, run.lengthened, run.after)
}

// Also returns all the changes of tenant.
internal fn ArrivalWriter.finish(take self, length: Int) -> (Arrivals, PackedPairs) {
  proved require @plan.is_valid(), length > 0, every link in @plan.links { link.right <= length }
  claim result.0.is_of(@plan, length), result.1.pairs == @plan.changes

  @arrivals.positions.push(length)
  @arrivals.starts.push(@arrivals.rights.size)
  @arrivals.change_starts.push(@changes.size)
  (take @arrivals, take @changes)
}

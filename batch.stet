// Turns a batch of moves into corrections to the sums of all pairs.
//
// A move corrects the pairs that have one member in the moved subtree, and the other below a node
// on its way. Two things keep that from costing a cell for each pair:
// - Chosen nodes that stay together all through the batch form a troop, and need the same
//   corrections. So a troop is worked out once, in one lane of a vector.
// - A correction for everyone below a node is written once, in a row that belongs to that node.
//   The rows are only handed down to the chosen nodes when the batch ends.

import ./census { Census }
import ./strips { Hop, Hike, Matrix, Plan, Strips }
import ./tenancy { Slot, nobody }

// A forest's nodes that have chosen ones at or below them.
data Survey {
  // Each (slot, parent), with parents before their children.
  top_down: List<(Slot, Slot)> = [],

  // The chosen slots, with those of each subtree together.
  chosen: List<Slot> = [],
}

// What a batch notes about a slot. All but `origin` are zero between batches.
data Note { row: u32, origin: Slot, is_cut: Bool, is_seen: Bool, scratch: u32 }

internal type Batch {
  chosen_count: Size,

  // The forest that the batch began with. A slot's `origin` is the node of that forest whose
  // subtree it has, give or take whole troops. Cutting the forest there makes its own a troop.
  survey: Survey,
  notes: List<Note>,
  hops: List<Hop> = [],
  hikes: List<Hike> = [],
  cut_count: Size = 0,
  strips: Strips,
}

internal fn Batch.new(census: Census, chosen_count: Size) -> Batch {
  notes = List.filled_by(census.branches.size, slot => {
    Note { row: 0, origin: Slot(slot), is_cut: false, is_seen: false, scratch: 0 }
  })

  var batch = Batch { chosen_count, survey: Survey {}, notes, strips: Strips {} }
  batch.survey = batch.surveyed(census)
  batch
}

// A longer batch has more troops, and a shorter one adds to every pair's sum more often.
internal fn Batch.is_full(self) -> Bool {
  most_cuts = (3 * @chosen_count).clamp(256, 16_384)
  @cut_count >= most_cuts or @hops.size >= 32 * most_cuts
}

// Notes that a child left the nodes of one way and joined those of another. If no other chosen node
// is below any of them, no pair is changed, and it isn't a cut.
internal inline fn Batch.add(edit self, child: Slot, old_way: [Hop], new_way: [Hop], is_cut: Bool) {
  origin = @notes[child].origin
  if is_cut {
    @notes[origin].is_cut = true
    @cut_count += 1
  } else {
    for hop in old_way { @notes[hop.row].origin = nobody }
    for hop in new_way { @notes[hop.row].origin = origin }
  }

  @hops.extend(old_way)
  old_end = u32(@hops.size)
  @hops.extend(new_way)
  @hikes.push(Hike { row: child, old_end, new_end: u32(@hops.size), is_cut })
}

// Adds the batch's corrections to the sums, and starts another from the census as it is now.
internal fn Batch.settle(edit self, census: Census, edit sums: Matrix) {
  (members, troop_starts) = @troops()
  touched = @number_rows()
  @survey = @surveyed(census)

  // A node that wasn't touched shares the row of its nearest ancestor that was.
  var inheritances = List<(u32, u32)>()
  @notes[nobody].scratch = 0
  for (slot, parent) in @survey.top_down {
    (own, above) = (@notes[slot].row, @notes[parent].scratch)
    @notes[slot].scratch = if own == 0 { above } else { own }
    if own != 0 and above != 0 { inheritances.push((own, above)) }
  }

  chosen_rows = List.filled_by(8 * sums.width, column => {
    if column < @chosen_count { @notes[column + 1].scratch } else { 0 }
  })

  row_count = touched.size
  plan = Plan {
    row_count,
    hops: @hops,
    hikes: @hikes,
    inheritances,
    chosen_rows,
    members,
    troop_starts,
  }

  @strips.add_to(edit sums, plan)

  for slot in touched { (@notes[slot].row, @notes[slot].origin) = (0, slot) }
  @hops.clear()
  @hikes.clear()
  @cut_count = 0
}

// Returns the columns of the chosen nodes troop by troop, and where each troop starts. Those that
// never moved are in none.
fn Batch.troops(edit self) -> (List<u32>, List<Int>) {
  @notes[nobody].scratch = nobody
  for (slot, parent) in @survey.top_down {
    above = @notes[parent].scratch
    edit note = @notes[slot]
    note.scratch = if note.is_cut { slot } else { above }
    note.is_cut = false
  }

  // Relatives get neighboring troops, so that most moves leave most strips of lanes alone.
  var numbered = List<(u32, u32)>(), troop_count: u32 = 0
  for slot in @survey.chosen {
    top = @notes[slot].scratch
    if top == nobody { continue }
    troop_count += u32(@notes[top].row == 0)
    @notes[top].row = if @notes[top].row == 0 { troop_count } else { @notes[top].row }
    numbered.push((@notes[top].row, slot - 1))
  }

  for slot in @survey.chosen { @notes[@notes[slot].scratch].row = 0 }
  var starts = List.filled(Int(troop_count) + 2, 0), members = List.filled(numbered.size, u32(0))
  for (troop, _) in numbered { starts[troop + 1] += 1 }
  for troop in 1..starts.size { starts[troop] += starts[troop - 1] }
  for (troop, column) in numbered {
    members[starts[troop]] = column
    starts[troop] += 1
  }

  starts.truncate(Int(troop_count) + 1)
  (members, starts)
}

// Gives a row to each slot that a move names, and has the moves name those. Returns each row's
// slot.
fn Batch.number_rows(edit self) -> List<Slot> {
  var touched = List.filled(2 + min(@notes.size, @hops.size + @hikes.size), nobody), count: u32 = 1
  edit notes = @notes[..]
  for edit hop in @hops {
    hop.row = row_for(edit notes, edit touched, edit count, hop.row)
  }

  for edit hike in @hikes {
    hike.row = row_for(edit notes, edit touched, edit count, hike.row)
  }

  touched.truncate(Int(count))
  touched
}

inline fn row_for(edit notes: [Note], edit touched: [Slot], edit count: u32, slot: Slot) -> u32 {
  is_new = notes[slot].row == 0
  row = if is_new { count } else { notes[slot].row }
  (notes[slot].row, touched[count]) = (row, slot)
  count += u32(is_new)
  row
}

fn Batch.surveyed(edit self, census: Census) -> Survey {
  var top_down = List<(Slot, Slot)>()
  @notes[nobody].is_seen = true
  for chosen in 1..=@chosen_count {
    var slot = Slot(chosen), start = top_down.size
    while not replace(edit @notes[slot].is_seen, true) {
      top_down.push((slot, census.parent(slot)))
      slot = census.parent(slot)
    }

    top_down[start..].reverse()
  }

  // A node's scratch is the next free place in its subtree's part of the list.
  var chosen = List.filled(@chosen_count + 1, nobody)
  @notes[nobody].scratch = 0
  for (slot, parent) in top_down {
    place = @notes[parent].scratch
    @notes[parent].scratch += census.count(slot)
    is_chosen = Int(slot) <= @chosen_count
    chosen[if is_chosen { Int(place) } else { @chosen_count }] = slot
    (@notes[slot].scratch, @notes[slot].is_seen) = (place + u32(is_chosen), false)
  }

  chosen.truncate(@chosen_count)
  Survey { top_down, chosen }
}

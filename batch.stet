// Turns a batch of moves into corrections to the sums of all pairs.
//
// A move corrects the pairs that have one member in the moved subtree, and the other below a node
// on its way. Two things keep that from costing a cell for each pair:
// - Chosen nodes that stay together all through the batch form a convoy, and need the same
//   corrections. So a convoy is worked out once, in one lane of a vector.
// - A correction for everyone below a node is written once, in a row that belongs to that node.
//   The rows are only handed down to the chosen nodes when the batch ends.

import ./census { Census }
import ./strips { Hike, Hop, Matrix, Plan, Strips }
import ./tenancy { Slot, nobody }

// What a batch notes about a slot. Row 0 means that it has none yet.
data Note { row: u32, origin: Slot }

internal type Batch {
  chosen_count: Size,
  most_regrafts: Size,

  // The forest that the batch began with, as `surveyed` lists it. A slot's `origin` is the node of
  // that forest whose subtree it has, give or take whole convoys. Parting that node from the rest
  // makes its subtree whole convoys too.
  survey: List<(Slot, Slot)> = [],
  notes: List<Note>,
  regrafts: List<Slot> = [],

  // The slots that have been given rows, and the rows that have been handed back as zeros.
  touched: List<Slot> = [],
  row_count: u32 = 1,
  spare_rows: List<u32> = [],
  hops: List<Hop> = [],
  hikes: List<Hike> = [],
  hops_before: Size = 0,

  // This has an entry for each slot, which is zero between uses.
  marks: List<u32>,
  strips: Strips,
}

internal fn Batch.new(census: Census, chosen_count: Size, most_regrafts: Size) -> Batch {
  slot_count = census.branches.size
  var batch = Batch {
    chosen_count,
    most_regrafts,
    notes: List.filled_by(slot_count, slot => Note { row: 0, origin: Slot(slot) }),
    marks: List.filled(slot_count, u32(0)),
    strips: Strips {},
  }

  batch.survey = batch.surveyed(census)
  batch
}

// Moves that aren't regrafts take memory too, so they're also bounded.
internal inline fn Batch.is_full(self) -> Bool {
  @regrafts.size >= @most_regrafts or @hops.size + @touched.size >= 32 * @most_regrafts
}

inline fn Batch.row_of(edit self, slot: Slot) -> u32 {
  if @notes[slot].row == 0 { @give_row(slot) }
  @notes[slot].row
}

inline fn Batch.give_row(edit self, slot: Slot) {
  @notes[slot].row = @spare_rows.pop() else {
    @row_count += 1
    @row_count - 1
  }

  @touched.push(slot)
}

// Notes that a node with no chosen ones was put above a child. With a row of zeros, it changes
// nothing.
internal inline fn Batch.insert(edit self, slot: Slot, child: Slot) {
  @give_row(slot)
  @notes[slot].origin = @notes[child].origin
}

// Notes that a child was moved up past a parent that had no other chosen nodes.
internal inline fn Batch.bypass(edit self, slot: Slot, child: Slot) {
  row = @row_of(slot)
  @hikes.push(Hike { row: @row_of(child), kind: :bypass(row) })
  @notes[slot] = Note { row: 0, origin: nobody }
  @spare_rows.push(row)
}

// Notes a node on the way of a subtree that's being moved. On the old way, the correction is added
// to the pairs that the subtree makes with those below the node, and on the new way it's taken off.
internal inline fn Batch.pass(edit self, slot: Slot, is_old: Bool, correction: u64) {
  sign = i32(Int(is_old) - 1)
  @hops.push(Hop {
    row: @row_of(slot),
    sign,
    correction: if is_old { correction } else { 0 -% correction },
  })
}

// Notes the subtree that has passed those nodes.
internal inline fn Batch.regraft(edit self, child: Slot) {
  @regrafts.push(@notes[child].origin)
  @hikes.push(Hike { row: @row_of(child), kind: :regraft(u32(@hops.size - @hops_before)) })
  @hops_before = @hops.size
}

// Adds the batch's corrections to the sums, and starts another from the census as it is now.
internal fn Batch.settle(edit self, census: Census, edit sums: Matrix) {
  (members, convoy_starts) = @convoys()
  @survey = @surveyed(census)

  // A node that has no row shares that of its nearest ancestor that has.
  var inheritances = List<(u32, u32)>()
  for (slot, parent) in @survey {
    (own, above) = (@notes[slot].row, @marks[parent])
    @marks[slot] = if own == 0 { above } else { own }
    if own != 0 and above != 0 { inheritances.push((own, above)) }
  }

  chosen_rows = List.filled_by(8 * sums.width, column => {
    if column < @chosen_count { @marks[column + 1] } else { 0 }
  })

  @clear_marks()
  plan = Plan {
    row_count: @row_count,
    hops: @hops,
    hikes: @hikes,
    inheritances,
    chosen_rows,
    members,
    convoy_starts,
  }

  @strips.add_to(edit sums, plan)
  for slot in @touched { @notes[slot] = Note { row: 0, origin: slot } }
  @touched.clear()
  @spare_rows.clear()
  @regrafts.clear()
  @hops.clear()
  @hikes.clear()
  (@row_count, @hops_before) = (1, 0)
}

// Returns the columns of the chosen nodes convoy by convoy, and where each convoy starts. A node's
// convoy is that of the nearest regraft at or above it, and those that never moved are in none.
fn Batch.convoys(edit self) -> (List<u32>, List<Int>) {
  for at, slot in @regrafts { @marks[slot] = u32(at + 1) }
  @marks[nobody] = 0
  for (slot, parent) in @survey {
    @marks[slot] = if @marks[slot] == 0 { @marks[parent] } else { @marks[slot] }
  }

  var ends = List.filled(@regrafts.size + 1, 0), starts: List<Int> = [0]
  for mark in @marks[1..=@chosen_count] { ends[mark] += 1 }
  for edit end in ends[1..] {
    start = starts[starts.size - 1]
    if end > 0 { starts.push(start + end) }
    end = start
  }

  var members = List.filled(starts[starts.size - 1], u32(0))
  for column, mark in @marks[1..=@chosen_count] {
    if mark == 0 { continue }
    members[ends[mark]] = u32(column)
    ends[mark] += 1
  }

  for slot in @regrafts { @marks[slot] = 0 }
  @clear_marks()
  (members, starts)
}

// Returns (slot, parent) for each node with chosen ones at or below it, parents before children.
fn Batch.surveyed(edit self, census: Census) -> List<(Slot, Slot)> {
  var top_down = List<(Slot, Slot)>()
  for chosen in 1..=@chosen_count {
    var slot = Slot(chosen), start = top_down.size
    while slot != nobody and replace(edit @marks[slot], 1) == 0 {
      top_down.push((slot, census.parent(slot)))
      slot = census.parent(slot)
    }

    top_down[start..].reverse()
  }

  for (slot, _) in top_down { @marks[slot] = 0 }
  top_down
}

fn Batch.clear_marks(edit self) {
  for (slot, _) in @survey { @marks[slot] = 0 }
}

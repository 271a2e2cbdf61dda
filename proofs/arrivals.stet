part of arrivals

internal spec fn Arrivals.has_links(self, plan: Plan) -> Bool {
  @pairs.size == plan.links.size
    and @rights.size == plan.links.size
    and every i, link in plan.links {
      @pairs.pairs[i].0 == plan.slot(link.child)
        and @pairs.pairs[i].1 == plan.slot(link.parent)
        and @rights.numbers[i] == link.right
    }
}

internal spec fn is_rising(numbers: [Int]) -> Bool {
  every j in 0..numbers.size {
    every i in 0..j { numbers[i] < numbers[j] }
  }
}

// The rows divide the first `count` links by their left ends.
internal spec fn are_rows(positions: [Int], starts: [Int], links: [Link], count: Int) -> Bool {
  positions.first() == 0
    and starts.size == positions.size
    and count <= links.size
    and is_rising(positions)
    and (every row, start in starts {
      0 <= start <= count
        and every i in 0..count { (i < start) == (links[i].left < positions[row]) }
    })
    and every row in 1..positions.size {
      every i in 0..count { not positions[row - 1] < links[i].left < positions[row] }
    }
}

internal spec fn Arrivals.has_rows(self, plan: Plan) -> Bool {
  are_rows(@positions.numbers, @starts.numbers, plan.links, plan.links.size)
    and @change_starts.size == @starts.size
    and every row, start in @starts.numbers { plan.marks.get(start) == @change_starts.numbers[row] }
}

// It has all of a plan's links, and its last row is the chromosome's end.
internal spec fn Arrivals.is_of(self, plan: Plan, length: Int) -> Bool {
  @has_links(plan)
    and @has_rows(plan)
    and @positions.numbers.last() == length
    and length > 0
    and every link in plan.links { 0 <= link.left < link.right <= length }
}

proof fn rows_are_kept(arrivals: Arrivals, run: Run) {
  spec count = run.before.links.size

  require run.is_step(), arrivals.has_rows(run.before)

  claim run.after.links.size == count + run.links.size,
    run.before.marks.is_prefix_of(run.after.marks)
  claim every i in 0..count { run.after.links[i].left == run.before.links[i].left }
  claim every at, link in run.links {
    run.after.links[count + at].left == link.left
      and run.after.marks[count + at] == run.before.changes.size + link.changes_before
  }

  claim are_rows(arrivals.positions.numbers, arrivals.starts.numbers, run.after.links, count)
}

part of link_table

// How the bins pass from the pile to the table.

// The pile still has the links of `all` that haven't been taken.
spec fn has_rest(links: LinkPile, all: [Link]) -> Bool {
  every link: Link {
    if link.left >= links.frontier() { links.links().has(link) == all.has(link) }
  }
}

spec fn are_loose_in_turn(bins: [LooseBin], all: [Link], start: Int, end: Int) -> Bool {
  end == (bins.last()?.end else start) and every at, bin in bins {
    bin.start == (if at == 0 { start } else { bins[at - 1].end })
      and bin.start <= bin.end
      and is_stretch(all, bin.start, bin.end, bin.links())
  }
}

spec fn are_in_turn(bins: [SortedBin], all: [Link], start: Int, end: Int) -> Bool {
  end == (bins.last()?.end else start) and every at, bin in bins {
    bin.start == (if at == 0 { start } else { bins[at - 1].end }) and bin.is_part_of(all)
  }
}

spec fn are_steps(runs: [Run], before: Plan, after: Plan) -> Bool {
  after == (runs.last()?.after else before) and every at, run in runs {
    run.before == (if at == 0 { before } else { runs[at - 1].after }) and run.is_step()
  }
}

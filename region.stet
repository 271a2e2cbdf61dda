// The stretches of chromosome that a cut keeps.

import ./rules { is_within }

// The positions from `left` up to but not including `right`.
pub data Region { left: Int, right: Int }

// Returns the same positions as regions that run from left to right, with a gap between each two.
internal fn merged(regions: [Region]) -> List<Region> {
  proved require every region in regions { region.left < region.right }
  claim every region in result {
    is_within(regions, region.left) and is_within(regions, region.right - 1)
  }

  claim every position: Int { is_within(result, position) == is_within(regions, position) }
  claim every region in result { region.left < region.right }
  claim every at in 1..result.size { result[at - 1].right < result[at].left }

  sorted = regions.sorted_by(region => region.left)
  var merged = List<Region>()
  for at, region in sorted {
    invariant every position: Int {
      is_within(merged, position) == is_within(sorted[..at], position)
    }

    invariant every each in merged {
      each.left < each.right and at > 0 and each.left <= sorted[at - 1].left
    }

    if edit merged.last() is some(last) and region.left <= last.right {
      last.right = max(last.right, region.right)
    } else {
      merged.push(region)
    }
  }

  merged
}

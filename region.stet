// The stretches of chromosome that a cut keeps.

// The positions from `left` up to but not including `right`.
pub data Region { left: Int, right: Int }

// Returns the same positions as regions that run from left to right, with a gap between each two.
internal fn merged(regions: [Region]) -> List<Region> {
  var merged = List<Region>()
  for region in regions.sorted_by(region => region.left) {
    if edit merged.last() is some(last) and region.left <= last.right {
      last.right = max(last.right, region.right)
    } else {
      merged.push(region)
    }
  }

  merged
}

// Finds how deep another fabric can be faded with every cell matched, and none over its limit.
import ./design { Design }
import ./fabric { Depth, Fabric, OtherFabric }
import ./matching

// Returns the greatest depth, up to the full one, that fits in every size. `index` is a position in
// `other_fabrics`.
pub fn deepest(wash: Design, index: Size) -> Depth? {
  is_painted = painted_totals(wash)
  for depth in reverse fabric.min_depth..fabric.full_depth + 1 {
    tried = OtherFabric { ..wash.other_fabrics[index], depth }
    if takes_totals(wash.fabric, tried, is_painted) { return depth }
  }

  none
}

// Says of each total whether any size has a cell with it, so that the grids are made only once. The
// last stands for all that are larger too, as they have the same match.
fn painted_totals(wash: Design) -> List<Bool> {
  var is_painted = List.filled(256, false)
  for jeans in wash.sizes {
    for row in wash.expose(jeans, :master).rows {
      for cell in row {
        if cell is :cloth(total, _) { is_painted[min(total, 255)] = true }
      }
    }
  }

  is_painted
}

fn takes_totals(master: Fabric, other: OtherFabric, is_painted: [Bool]) -> Bool {
  matches = matching.between(master, other)
  for total, is_used in is_painted {
    found = matches.of(total)
    if is_used and (found.is_unmatched or found.exposure > other.fabric.value.exposure_limit) {
      return false
    }
  }

  true
}

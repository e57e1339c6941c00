// Finds how deep another fabric can be faded with every cell matched, and none over its limit.
import ./design { Design }
import ./fabric { Depth, Level, OtherFabric }
import ./grid { Cell }
import ./matching { Match, Matches }

// Returns the greatest depth, up to the full one, that fits in every size. `index` is a position in
// `other_fabrics`.
pub fn deepest(wash: Design, index: Size) -> Depth? {
  require index < wash.other_fabrics.size

  spec own_limit = wash.other_fabrics[index].fabric.value.exposure_limit
  claim if result is some(depth) {
    depth <= 100 and fits(wash, matches_at(wash, index, depth), own_limit)
  }

  claim every depth in 10..101 {
    if fits(wash, matches_at(wash, index, depth), own_limit) {
      result is some(found) and found >= depth
    }
  }

  limit = wash.other_fabrics[index].fabric.value.exposure_limit
  totals = painted_totals(wash)
  for depth in reverse fabric.min_depth..fabric.full_depth + 1 {
    invariant every deeper in depth..101 { not fits(wash, matches_at(wash, index, deeper), limit) }

    matches = matches_at(wash, index, depth)
    if totals.all(total => is_within(matches.of(total), limit)) { return depth }
  }

  none
}

fn matches_at(wash: Design, index: Size, depth: Depth) -> Matches {
  require index < wash.other_fabrics.size

  spec tried = OtherFabric { fabric: wash.other_fabrics[index].fabric, depth }
  claim every total: Size {
    matching.is_match(result.of(total), wash.fabric, tried, total)
  }

  matching.between(wash.fabric, OtherFabric { ..wash.other_fabrics[index], depth })
}

// Returns every total that any size has, so that the grids are made only once.
fn painted_totals(wash: Design) -> Set<Size> {
  claim every total: Size { result.has(total) == is_painted(wash, total) }

  var totals = Set<Size>()
  for size, jeans in wash.sizes {
    invariant every total: Size {
      totals.has(total) == any done in 0..size {
        has_total(grid.expose(wash.sizes[done], wash.shapes, wash.laser.cell_mm).rows, total)
      }
    }

    add_totals(edit totals, grid.expose(jeans, wash.shapes, wash.laser.cell_mm).rows)
  }

  totals
}

fn add_totals(edit totals: Set<Size>, rows: [List<Cell>]) {
  claim every total: Size {
    totals.has(total) == ((old totals).has(total) or has_total(rows, total))
  }

  for row in rows {
    spec before = totals
    for across, cell in row {
      invariant every total: Size {
        totals.has(total)
          == (before.has(total)
            or any done in 0..across { row[done] is :cloth(found, _) and found == total })
      }

      if cell is :cloth(total, _) { totals.add(total) }
    }
  }
}

fn is_within(found: Match, limit: Level) -> Bool {
  not found.is_unmatched and found.exposure <= limit
}

// Says whether no size has a cell that's unmatched or over the limit.
spec fn fits(wash: Design, matches: Matches, limit: Int) -> Bool {
  every total: Size {
    if is_painted(wash, total) {
      not matches.of(total).is_unmatched and matches.of(total).exposure <= limit
    }
  }
}

spec fn is_painted(wash: Design, total: Int) -> Bool {
  any jeans in wash.sizes {
    has_total(grid.expose(jeans, wash.shapes, wash.laser.cell_mm).rows, total)
  }
}

spec fn has_total(rows: [List<Cell>], total: Int) -> Bool {
  any row in rows { is_in_row(row, total) }
}

spec fn is_in_row(row: [Cell], total: Int) -> Bool {
  any cell in row { cell is :cloth(found, _) and found == total }
}

// Finds how deep another fabric can be faded with every cell matched, and none over its limit.
import ./design { Design }
import ./fabric { Depth, Level, OtherFabric }
import ./grid { Cell }
import ./matching { Match, Matches }

// Returns the greatest depth, up to the full one, that fits in every size. `index` is a position in
// `other_fabrics`.
pub fn deepest(design: Design, index: Size) -> Depth? {
  require index < design.other_fabrics.size

  spec own_limit = design.other_fabrics[index].fabric.value.exposure_limit
  claim if result is some(depth) {
    depth <= 100 and fits(design, matches_at(design, index, depth), own_limit)
  }

  claim every depth in 10..101 {
    if fits(design, matches_at(design, index, depth), own_limit) {
      result is some(found) and found >= depth
    }
  }

  limit = design.other_fabrics[index].fabric.value.exposure_limit
  totals = painted_totals(design)
  for depth in reverse fabric.min_depth..fabric.full_depth + 1 {
    invariant every deeper in depth..101 {
      not fits(design, matches_at(design, index, deeper), limit)
    }

    matches = matches_at(design, index, depth)
    if totals.all(total => is_within(matches.of(total), limit)) { return depth }
  }

  none
}

fn matches_at(design: Design, index: Size, depth: Depth) -> Matches {
  require index < design.other_fabrics.size

  spec tried = OtherFabric { fabric: design.other_fabrics[index].fabric, depth }
  claim every total: Size {
    matching.is_match(result.of(total), design.fabric, tried, total)
  }

  matching.between(design.fabric, OtherFabric { ..design.other_fabrics[index], depth })
}

// Returns every total that any size has, so that the grids are made only once.
fn painted_totals(design: Design) -> Set<Size> {
  claim every total: Size { result.has(total) == is_painted(design, total) }

  var totals = Set<Size>()
  for size, jeans in design.sizes {
    invariant every total: Size {
      totals.has(total) == any done in 0..size {
        has_total(grid.expose(design.sizes[done], design.shapes, design.laser.cell_mm).rows, total)
      }
    }

    add_totals(edit totals, grid.expose(jeans, design.shapes, design.laser.cell_mm).rows)
  }

  totals
}

fn add_totals(edit totals: Set<Size>, rows: [List<Cell>]) {
  claim every total: Size {
    totals.has(total) == ((old totals).has(total) or has_total(rows, total))
  }

  for row in rows {
    spec before = totals
    for across, cell in row {
      invariant every total: Size {
        totals.has(total)
          == (before.has(total)
            or any done in 0..across { row[done] is :cloth(found, _) and found == total })
      }

      if cell is :cloth(total, _) { totals.add(total) }
    }
  }
}

fn is_within(found: Match, limit: Level) -> Bool {
  not found.is_unmatched and found.exposure <= limit
}

// Says whether no size has a cell that's unmatched or over the limit.
spec fn fits(design: Design, matches: Matches, limit: Int) -> Bool {
  every total: Size {
    if is_painted(design, total) {
      not matches.of(total).is_unmatched and matches.of(total).exposure <= limit
    }
  }
}

spec fn is_painted(design: Design, total: Int) -> Bool {
  any jeans in design.sizes {
    has_total(grid.expose(jeans, design.shapes, design.laser.cell_mm).rows, total)
  }
}

spec fn has_total(rows: [List<Cell>], total: Int) -> Bool {
  any row in rows { is_in_row(row, total) }
}

spec fn is_in_row(row: [Cell], total: Int) -> Bool {
  any cell in row { cell is :cloth(found, _) and found == total }
}

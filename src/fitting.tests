import format
import ./fabric { Fabric, Swatch }
import ./color { Color }
import ./fixtures { doll_design, flood, other_fabric, with_others }
import ./shape { Shape }

// Surveys every size at every depth.
fn deepest_by_surveys(design: Design) -> Int? {
  var tried = copy design, found: Int? = none
  for depth in 10..=100 {
    tried.other_fabrics[0].depth = depth
    surveys = List.filled_by(tried.sizes.size, size => tried.survey_size(size, :other(0)))
    if surveys.all(survey => survey.over_limit_cells + survey.doubtful_cells == 0) { found = depth }
  }

  found
}

type Tested = Int where 1 <= it <= 255

test "the depth is the greatest at which no size's survey has a warning" (
  strengths: [Level; 3],
  limits: [Level; 2],
  highest: Tested,
  colors: [Color; 2],
) {
  // Only in the short size do the last two overlap.
  dot = Shape { ..flood(:back_left, strengths[1]), down: 5, length: 2, width: 2 }
  low_dot = Shape { ..dot, landmark: :hem, down: -5, strength: strengths[2] }
  var design = with_others(doll_design([flood(:front_left, strengths[0]), dot, low_dot]))
  design.laser.cell_mm = 10
  design.fabric.exposure_limit = limits[0]
  design.fabric.swatches[3].color = colors[0]

  var fabric = Fabric { ..design.other_fabrics[0].fabric.value, exposure_limit: limits[1] }
  fabric.swatches.retain(swatch => swatch.exposure < highest)
  fabric.swatches.push(Swatch { exposure: Level(highest), color: colors[1] })
  design.other_fabrics[0].fabric = format.Flat(fabric)
  expect deepest(design, 0).map(depth => Int(depth)) == deepest_by_surveys(design)
}

test "a depth fits up to the limit itself, and may be at either end" {
  (limit, expected) = each((9, none), (10, some(10)), (99, some(99)), (200, some(100)))
  blue = other_fabric("blue", Level(limit), [(0, "#000000"), (255, "#0000ff")])
  var design = doll_design([flood(:front_left, 100)])
  design.fabric = Fabric { ..blue.fabric.value, exposure_limit: 255 }
  design.other_fabrics = [blue]
  expect deepest(design, 0).map(depth => Int(depth)) == expected
}

test "the cell that sets the depth needn't have the highest total" {
  var design = with_others(doll_design([flood(:front_left, 120)]))
  design.fabric.swatches[4].color = design.fabric.swatches[1].color
  alone = deepest(design, 1)
  design.shapes.push(flood(:back_left, 170))
  expect alone is some(depth) and depth < 100 and deepest(design, 1) == alone
}

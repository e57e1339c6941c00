// Finds the shapes that were painted, but that some size has none of. This isn't part of a survey,
// since one of those is made after every edit.
import ./design { Design }
import ./garment { Garment }
import ./grid
import ./shape { Shape }

spec fn is_missing(design: Design, jeans: Garment, shape: Shape) -> Bool {
  shape.strength > 0 and not grid.expose(jeans, [shape], design.laser.cell_mm).has_exposure()
}

// Returns a line for each size that any shape is missing from.
pub fn lines(design: Design) -> List<Text> {
  claim every jeans in design.sizes {
    if line(jeans.name, numbers(design, jeans)) is some(text) { result.has(text) }
  }

  claim every text in result {
    any jeans in design.sizes { line(jeans.name, numbers(design, jeans)) == some(text) }
  }

  design.sizes.filter_map(jeans => line(jeans.name, numbers(design, jeans)))
}

// Shapes are numbered from 1, as in the sidebar.
fn numbers(design: Design, jeans: Garment) -> List<Int> {
  // **Missing shapes.** It has every one and no other, in rising order.
  claim every index, shape in design.shapes {
    result.has(index + 1) == is_missing(design, jeans, shape)
  }

  claim every number in result { 1 <= number <= design.shapes.size }
  claim every at in 1..result.size { result[at - 1] < result[at] }

  var found = List<Int>()
  for index, shape in design.shapes {
    if shape.strength > 0 and not grid.leaves_mark(jeans, shape, design.laser.cell_mm) {
      found.push(index + 1)
    }
  }

  found
}

fn line(size_name: Str, missing: [Int]) -> Text? {
  claim (result is none) == missing.is_empty()

  if missing.is_empty() { return none }
  noun = if missing.size == 1 { "shape" } else { "shapes" }
  "{size_name}: no mark from {noun} {missing.map(number => "{number}").join(", ")}"
}

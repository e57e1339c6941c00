// Finds the shapes that were painted, but that some size has none of. This isn't part of a survey,
// since one of those is made after every edit.
import ./design { Design }
import ./garment { Garment }
import ./grid

// Returns a line for each size that any shape is missing from.
pub fn lines(wash: Design) -> List<Text> {
  wash.sizes.filter_map(jeans => line(jeans.name, numbers(wash, jeans)))
}

// Shapes are numbered from 1, as in the sidebar.
fn numbers(wash: Design, jeans: Garment) -> List<Int> {
  var found = List<Int>()
  for index, shape in wash.shapes {
    if shape.strength > 0 and not grid.leaves_mark(jeans, shape, wash.laser.cell_mm) {
      found.push(index + 1)
    }
  }

  found
}

fn line(size_name: Str, missing: [Int]) -> Text? {
  if missing.is_empty() { return none }
  noun = if missing.size == 1 { "shape" } else { "shapes" }
  "{size_name}: no mark from {noun} {missing.map(number => "{number}").join(", ")}"
}

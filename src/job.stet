// Exports a design as a job for the laser: a folder with a grid for each size, and a report.
import file_trees
import io
import system
import ./bitmap
import ./design { Design }
import ./laser
import ./storage
import ./survey { Survey }

// How long to wait for another designer's export to the same folder.
const time_for_others = 30s

// Each job gets a new folder, which appears whole or not at all. So an operator never finds grids
// from two versions of a design side by side. Returns that folder.
pub fn export(out: Path, wash: Design) -> Path {
  io.make_folders(out)
  _lock = io.lock("{out}/", wait: time_for_others)
  folder: Path = "{out}/job-{storage.next_number(out, "job-")}"
  options = system.TreeOptions { max_total_bytes: Size.largest(), mode: 0o666 }
  file_trees.save_tree_with(folder, options, (edit tree) => {
    for jeans in wash.sizes {
      grid = bitmap.encode(jeans, wash.shapes, wash.laser.cell_mm, wash.fabric.exposure_limit)
      tree.add_file("{jeans.name}.pgm", add => add(grid))
    }

    tree.add_file("report.txt", add => add(report(wash)))
    tree.add_file("design.json", add => add(wash.to_json()))
  })

  folder
}

fn report(wash: Design) -> Text {
  surveys = wash.sizes.map(jeans => wash.survey(wash.expose(jeans)))
  heading = """
    Fabric: {wash.fabric.name}
    Exposure limit: {wash.fabric.exposure_limit}
    Each cell is {wash.laser.cell_mm} mm square. 0 (black) is laser off.
    """

  "{heading}\n\n{size_table(wash, surveys).join("\n")}\n"
}

// Returns a heading, and a line for each size with its time and its counts of cells.
pub fn size_table(wash: Design, surveys: [Survey]) -> List<Text> {
  require surveys.size == wash.sizes.size

  width = wash.sizes.map(jeans => jeans.name.size).max() else panic("a design has a size")
  var lines: List<Text> = [
    table_line(width, "Size", "Marking time", "Held at limit", "Unknown shade"),
  ]
  for size, found in surveys {
    lines.push(
      table_line(
        width,
        wash.sizes[size].name,
        laser.time_text(found.marking_time),
        found.weak_cells.with_commas(),
        found.unknown_cells.with_commas(),
      )
    )
  }

  lines
}

fn table_line(width: Size, name: Str, time: Str, weak: Str, unknown: Str) -> Text {
  "{name.pad_end(max(width, 4))}  {time.pad_start(12)}  {weak.pad_start(13)}  {unknown.pad_start(13)}"
}

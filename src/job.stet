// Exports a design as a job for the laser: a folder with a grid for each size, and a report.
import file_details
import file_trees
import io
import ./bitmap
import ./design { Design, FabricChoice }
import ./export_folder { Exported, add_file }
import ./garment { Garment }
import ./laser
import ./matching
import ./missing
import ./survey { Survey }

// Each job gets a new folder, which appears whole or not at all. So an operator never finds grids
// from two versions of a design side by side.
pub fn export(out: Path, design: Design, choice: FabricChoice) -> Exported {
  // **The right grid.** A size's file has that size's grid, made with the design's own shapes and
  // cell size, and that fabric's limit and matches. The job's only other files are its report and
  // its design.
  claim before add_file(_, name, bytes) {
    design.sizes.any(
      jeans => name == grid_name(design, choice, jeans) and is_grid_of(bytes, design, choice, jeans)
    )
      or (name == "report.txt" and bytes == report(design, choice).bytes)
      or (name == "design.json" and bytes == design.to_json().bytes)
  }

  claim never uses file_trees.TreeWriter.add_file except [add_file]

  // No size is left out.
  claim if succeeds {
    every jeans in design.sizes { add_file(name: grid_name(design, choice, jeans)) returned _ }
  }

  (limit, matches) = (design.fabric_of(choice).exposure_limit, design.matches(choice))
  export_folder.add_folder(out, "job-", :fail_export, (edit tree) => {
    for jeans in design.sizes {
      grid = bitmap.encode(jeans, design.shapes, design.laser.cell_mm, limit, matches)
      add_file(edit tree, grid_name(design, choice, jeans), grid)
    }

    add_file(edit tree, "report.txt", report(design, choice))
    add_file(edit tree, "design.json", design.to_json())
  })
}

// Says whether a path is a job's design.json, or is a link to one, which a save would follow. The
// file needn't be there.
pub fn is_record(path: Path) -> Bool {
  has_record_names(path) or has_record_names(file_details.resolve_link(path))
}

fn has_record_names(path: Path) -> Bool {
  name = path.name() else return false
  if not name.bytes.equals_no_case_ascii("design.json") { return false }
  folder: Path = path.parent() else "."
  if name.bytes == "design.json".bytes { return io.exists("{folder}/report.txt") }

  // Design.json is that same file only on a disk that ignores case.
  io.is_same_file("{folder}/report.txt", "{folder}/REPORT.TXT")
}

fn grid_name(design: Design, choice: FabricChoice, jeans: Garment) -> Text {
  if choice is :master {
    "{jeans.name}.pgm"
  } else {
    "{design.fabric_of(choice).name}.{jeans.name}.pgm"
  }
}

spec fn is_grid_of(bytes: [u8], design: Design, choice: FabricChoice, jeans: Garment) -> Bool {
  (shapes, cell_mm) = (design.shapes, design.laser.cell_mm)
  :other(index) =
    choice else return bytes == bitmap.encode(jeans, shapes, cell_mm, design.fabric.exposure_limit)
  other = design.other_fabrics[index]
  matches = matching.between(design.fabric, other)
  bytes == bitmap.encode(jeans, shapes, cell_mm, other.fabric.value.exposure_limit, matches)
}

fn report(design: Design, choice: FabricChoice) -> Text {
  surveys = design.sizes.map(jeans => design.survey(design.expose(jeans, choice), choice))
  matching_line = if choice is :other(index) {
    "Matched to {design.fabric.name} at depth {design.other_fabrics[index].depth}%.\n"
  } else {
    ""
  }

  heading =
    export_folder.report_heading(design.fabric_of(choice), design.laser.cell_mm, matching_line)
  missing_lines = missing.lines(design)
  ending = if missing_lines.is_empty() { "" } else { "\n{missing_lines.join("\n")}\n" }
  "{heading}\n{size_table(design, choice, surveys).join("\n")}\n{ending}"
}

// Returns a heading, and a line for each size with its time and its counts of cells.
pub fn size_table(design: Design, choice: FabricChoice, surveys: [Survey]) -> List<Text> {
  require surveys.size == design.sizes.size

  width = design.sizes.map(jeans => jeans.name.size).max() else panic("a design has a size")
  doubtful = if choice is :master { "Unknown shade" } else { "Unmatched" }
  var lines: List<Text> = [table_line(width, "Size", "Marking time", "Held at limit", doubtful)]
  for size, found in surveys {
    lines.push(
      table_line(
        width,
        design.sizes[size].name,
        laser.time_text(found.marking_time),
        found.over_limit_cells.with_commas(),
        found.doubtful_cells.with_commas(),
      )
    )
  }

  lines
}

fn table_line(width: Size, name: Str, time: Str, over_limit: Str, doubtful: Str) -> Text {
  "{name.pad_end(max(width, 4))}  {time.pad_start(12)}  {over_limit.pad_start(13)}  {doubtful.pad_start(13)}"
}

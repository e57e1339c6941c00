// What jobs and strips share: the folder that they go to, which other designers may be using too.
import error
import file_trees { TreeWriter }
import io
import system
import ./bed { CellSize }
import ./fabric { Fabric }

// How long to wait for another designer's export to the same folder.
const time_for_others = 30s

// An export that isn't durable is whole, but may not outlast a power cut.
pub data Exported { folder: Path, is_durable: Bool }

// What to answer if the disk fails once the new folder is in place. The folder stays either way.
pub type LateFailure = fail_export | not_durable

// Makes the next numbered folder in `out`, with the files that `fill` adds. It appears whole or not
// at all.
pub fn add_folder(
  out: Path,
  prefix: Str,
  on_late_failure: LateFailure,
  fill: fn(edit TreeWriter) fails error.Error,
) -> Exported {
  _turn = take_turn(out)
  folder: Path = "{out}/{prefix}{next_number(out, prefix)}"
  options = system.TreeOptions { max_total_bytes: Size.largest(), mode: 0o666 }
  file_trees.save_tree_with(folder, options, (edit tree) => fill(edit tree)) catch e {
    if on_late_failure is :fail_export or e.had_no_effect() or not io.exists(folder) { fail e }
    return Exported { folder, is_durable: false }
  }

  Exported { folder, is_durable: true }
}

pub fn add_file(edit tree: TreeWriter, name: Str, bytes: [u8]) {
  tree.add_file(name, add => add(bytes))
}

// Makes the folder if need be. Nobody else exports there until the result is dropped.
pub fn take_turn(out: Path) -> io.Lock {
  io.make_folders(out)
  io.lock("{out}/", wait: time_for_others)
}

// Returns the first free number after the highest that follows `prefix` in a name in the folder.
// One that's too large for a u32 doesn't count as the highest, so there's always one after it.
pub fn next_number(out: Path, prefix: Str) -> Int {
  numbers = io.list_names(out).filter_map(name => number_in(name, prefix))
  var next = Int(numbers.filter_map(number => u32.of(number)).max() else 0) + 1
  while numbers.has(next) { next += 1 }
  next
}

// The folder has names such as job-3, strip-7 and unsaved-2.json. Whatever its prefix, a name holds
// its number with or without that ending.
fn number_in(name: Str, prefix: Str) -> Int? {
  (try name.strip_prefix(prefix)).trim_suffix(".json").to_int()
}

// Returns the lines that a report.txt begins with. `fabric_lines` say more about the fabric.
pub fn report_heading(fabric: Fabric, cell_mm: CellSize, fabric_lines: Str = "") -> Text {
  "Fabric: {fabric.name}\nExposure limit: {fabric.exposure_limit}\n{fabric_lines}"
    + "Each cell is {cell_mm} mm square. 0 (black) is laser off.\n"
}

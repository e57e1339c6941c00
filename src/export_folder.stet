// Adds to the folder that exports go to, which other designers may be using too.
import error
import file_trees { TreeWriter }
import io
import system

// How long to wait for another designer's export to the same folder.
const time_for_others = 30s

// Makes the folder if need be. Nobody else exports there until the result is dropped.
pub fn take_turn(out: Path) -> io.Lock {
  io.make_folders(out)
  io.lock("{out}/", wait: time_for_others)
}

// Makes a new folder with the files that `fill` adds. It appears whole or not at all.
pub fn save_new(folder: Path, fill: fn(edit TreeWriter) fails error.Error) {
  options = system.TreeOptions { max_total_bytes: Size.largest(), mode: 0o666 }
  file_trees.save_tree_with(folder, options, (edit tree) => fill(edit tree))
}

pub fn add_file(edit tree: TreeWriter, name: Str, bytes: [u8]) {
  tree.add_file(name, add => add(bytes))
}

// Keeps a design in its file, without overwriting what anyone else has written there.
import file_changes { Snapshot }
import io
import ./design { Design }
import ./export_folder
import ./fabric { OtherFabric }

// The design's file, and the export folder, which also takes a design that has to be rescued.
pub data Paths { design: Path, out: Path }

// What this run last read from the file or wrote to it.
pub type Saved {
  bytes: Frozen<List<u8>>,
  // This is none after a save that failed part way.
  design: Design?,
}

// If there's no such file, it's made from `starter`.
pub fn open(path: Path, starter: fn() -> Design) -> (Design, Saved) {
  claim if succeeds {
    every jeans in result.0.sizes {
      every trim in jeans.trims { jeans.has_cloth_under(trim) }
    }
  }

  bytes = file_changes.snapshot(path).bytes else create(path, starter())
  opened = Design.from_json(bytes)
  saved = Saved { bytes: Frozen.of(bytes), design: opened }
  (opened, saved)
}

fn create(path: Path, starter: Design) -> List<u8> {
  bytes = starter.to_json().into_bytes()
  io.save_new(path, bytes)
  bytes
}

pub fn Saved.is_behind(self, current: Design) -> Bool { @design != some(current) }

pub fn Saved.is_changed_by_others(self, path: Path) -> Bool {
  file_changes.snapshot(path).bytes != some(@bytes.value)
}

// Saves any changes. It fails with `changed` if someone else has changed the file.
pub fn Saved.catch_up(edit self, path: Path, current: Design) {
  // The file is only replaced if it has what this run last read or wrote, and then with the design.
  claim before Snapshot.replace_if_unchanged(expected, _, bytes) {
    expected.bytes == some(old @bytes.value) and bytes == current.to_json().bytes
  }

  claim @bytes.value == old @bytes.value or @bytes.value == current.to_json().bytes

  // Work counts as saved only once a save has succeeded.
  claim (@design == some(current)) == succeeds
  claim if succeeds {
    old @design == some(current) or Snapshot.replace_if_unchanged returned _
  }

  if not @is_behind(current) { return }
  bytes = current.to_json().into_bytes()
  Snapshot { bytes: @bytes.value }.replace_if_unchanged(path, bytes) catch e {
    // A save can fail after it has replaced the file. The next mustn't take that for a stranger's.
    // If this look fails too, the file may have either design, so which stays unknown.
    earlier = @design.take()
    if file_changes.snapshot(path).bytes == some(bytes) {
      @bytes = Frozen.of(bytes)
    } else {
      @design = earlier
    }

    fail e
  }

  self = Saved { bytes: Frozen.of(bytes), design: current }
}

// The last save. It also fails with `changed` if work that was saved earlier is no longer there, as
// when an editor has written its older copy over it.
pub fn Saved.finish(edit self, path: Path, opened: Design, current: Design) {
  claim if succeeds {
    Saved.catch_up(_, _, current) returned _
      and (current == opened or any read_design returned found {
        found is some(file) and has_work(file, opened, current)
      })
  }

  claim read_design.calls.size <= 1

  @catch_up(path, current)
  if current == opened { return }
  if not (read_design(path) is some(file) and has_work(file, opened, current)) {
    fail io.error(path, :changed)
  }
}

// Says whether a file has what was changed in this session: the shapes, and each fabric's depth.
// Another program may have changed the rest.
fn has_work(file: Design, opened: Design, current: Design) -> Bool {
  claim if result and current.shapes != opened.shapes { file.shapes == current.shapes }
  claim every ours in current.other_fabrics {
    name = ours.fabric.value.name
    is_changed = every first in opened.other_fabrics {
      first.fabric.value.name != name or first.depth != ours.depth
    }

    if result and is_changed {
      any found in file.other_fabrics {
        found.fabric.value.name == name and found.depth == ours.depth
      }
    }
  }

  (current.shapes == opened.shapes or file.shapes == current.shapes)
    and current.other_fabrics.all(other => has_depth(opened, other) or has_depth(file, other))
}

fn has_depth(design: Design, wanted: OtherFabric) -> Bool {
  design.other_fabrics.any(
    other => other.fabric.value.name == wanted.fabric.value.name and other.depth == wanted.depth
  )
}

// Returns none if the file is gone, or is no longer a design.
fn read_design(path: Path) -> Design? {
  bytes = try file_changes.snapshot(path).bytes
  Design.from_json(bytes) catch _ { return none }
}

// Saves a design that couldn't go in its own file, and returns where it is. It doesn't wait for the
// folder's lock, which someone else's export may hold for a long time.
pub fn rescue(folder: Path, current: Design) -> Path {
  claim if succeeds { io.save_new(result, current.to_json().bytes) returned _ }

  io.make_folders(folder)
  var number = export_folder.next_number(folder, "unsaved-")
  loop {
    path: Path = "{folder}/unsaved-{number}.json"
    io.save_new(path, current.to_json()) catch io.Error { reason: :exists, .. } {
      number += 1
      continue
    }

    return path
  }
}

// Says why a save failed, in the designer's words.
pub fn describe(problem: io.Error) -> Text {
  if problem.reason is :changed {
    "another program has changed the design's file"
  } else {
    "{problem}"
  }
}

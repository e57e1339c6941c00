import system { FakeDisk }
import tasks
import ./fabric { Level }
import ./fixtures { doll_design, flood }

with Fs, Disk, FileInfo, FileControl = FakeDisk.new()

fn on_disk() -> Design { Design.from_json(io.read("doll.json")) }

test "an undo after a save that failed is saved too, or else fails" {
  (before, after) = (doll_design([]), doll_design([flood(:front_left, 9)]))
  var saved = open("doll.json", () => before).1

  // Two calls fail: perhaps one of the save, and then one that looks at what it left.
  Fs.failing_calls = [each(0..40), each(0..4)]
  saved.catch_up("doll.json", after) catch _ {}
  Fs.failing_calls = []

  saved.catch_up("doll.json", before) catch e {
    expect e.reason is :changed and on_disk() == after
    return
  }

  expect on_disk() == before
}

test "another program's change is never overwritten, however often the save is tried" {
  var saved = open("doll.json", () => doll_design([])).1
  theirs = doll_design([flood(:back_left, 1)]).to_json()
  io.save("doll.json", theirs)
  for strength in 1..=3 {
    ours = doll_design([flood(:front_left, Level(strength))])
    expect saved.catch_up("doll.json", ours) fails io.Error { reason: :changed, .. }
    expect saved.is_behind(ours) and io.read_text("doll.json") == theirs
  }
}

test "rescued work never replaces what was rescued before" {
  designs = List.filled_by(11, n => doll_design([flood(:front_left, Level(n))]))
  for wash in designs { _ = rescue("kept", wash) }
  for index, wash in designs {
    expect io.read_text("kept/unsaved-{index + 1}.json") == wash.to_json()
  }
}

test "two rescues at once both succeed" {
  designs = [doll_design([]), doll_design([flood(:front_left, 9)])]
  io.make_folders("kept")
  paths = tasks.map(designs, wash => rescue("kept", wash))
  for index, path in paths { expect io.read_text(path) == designs[index].to_json() }
}

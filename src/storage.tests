import system { FakeDisk }
import tasks
import ./fabric { Level }
import ./fixtures { doll_design, flood, with_others }

with Fs, Disk, FileInfo, FileControl = FakeDisk.new()

fn on_disk() -> Design { Design.from_json(io.read("doll.json")) }

test "an undo after a save that failed is saved too, or else fails" {
  (before, after) = (doll_design([]), doll_design([flood(:front_left, 9)]))
  var saved = open("doll.json", () => before).1

  // Two calls fail: perhaps one of the save, and then one that looks at what it left.
  Fs.failing_calls = [each(0..40), each(0..4)]
  saved.catch_up("doll.json", after) catch _ {}
  Fs.failing_calls = []

  saved.catch_up("doll.json", before) catch e {
    expect e.reason is :changed and on_disk() == after
    return
  }

  expect on_disk() == before
}

test "another program's change is never overwritten, however often the save is tried" {
  var saved = open("doll.json", () => doll_design([])).1
  theirs = doll_design([flood(:back_left, 1)]).to_json()
  io.save("doll.json", theirs)
  for strength in 1..=3 {
    ours = doll_design([flood(:front_left, Level(strength))])
    expect saved.catch_up("doll.json", ours) fails io.Error { reason: :changed, .. }
    expect saved.is_behind(ours) and io.read_text("doll.json") == theirs
  }
}

test "rescued work never replaces what was rescued before" {
  designs = List.filled_by(11, n => doll_design([flood(:front_left, Level(n))]))
  for design in designs { _ = rescue("kept", design) }
  for index, design in designs {
    expect io.read_text("kept/unsaved-{index + 1}.json") == design.to_json()
  }
}

test "two rescues at once both succeed" {
  designs = [doll_design([]), doll_design([flood(:front_left, 9)])]
  io.make_folders("kept")
  paths = tasks.map(designs, design => rescue("kept", design))
  for index, path in paths { expect io.read_text(path) == designs[index].to_json() }
}

test "a depth is saved, and is missed at the end just if another program has taken it out" {
  (opened, first) = open("doll.json", () => with_others(doll_design([])))
  var saved = first, ours = copy opened
  ours.other_fabrics[1].depth = 85
  expect saved.is_behind(ours)
  saved.catch_up("doll.json", ours)
  expect on_disk() == ours and not saved.is_behind(ours)

  var theirs = copy ours
  edit_number = each(0..6)
  match edit_number {
    0 => theirs.other_fabrics[1].depth = 100
    1 => _ = theirs.other_fabrics.remove(1)
    2 => (theirs.other_fabrics[0].depth, theirs.other_fabrics[1].depth) = (85, 100)
    3 => theirs.other_fabrics.swap(0, 1)
    4 => theirs.other_fabrics[0].depth = 50
    else => theirs.shapes.push(flood(:back_left, 1))
  }

  io.save("doll.json", theirs.to_json())
  if edit_number < 3 {
    expect saved.finish("doll.json", opened, ours) fails io.Error { reason: :changed, .. }
  } else {
    saved.finish("doll.json", opened, ours)
  }

  expect on_disk() == theirs
}

test "saved shapes aren't missed because another program has changed the other fabrics" {
  (opened, first) = open("doll.json", () => with_others(doll_design([])))
  var saved = first
  ours = Design { ..opened, shapes: [flood(:back_left, 1)] }
  saved.catch_up("doll.json", ours)
  io.save("doll.json", Design { ..ours, other_fabrics: [] }.to_json())
  saved.finish("doll.json", opened, ours)
}

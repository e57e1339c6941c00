import system { FakeDisk }
import tasks
import unix { FakeProcess }
import ./fabric { Level }
import ./fixtures { doll_design, flood }

with Fs, Disk, FileInfo, FileControl = FakeDisk.new(), Process = FakeProcess.new()

// Three programs each export a design and rescue it, side by side in one folder. All of them have
// to succeed, and to find their own design where they were told that it is.
fn share_folder() {
  designs = List.filled_by(3, n => doll_design([flood(:front_left, Level(n))]))
  rescues = tasks.map(designs, wash => storage.rescue("out", wash))
  jobs = tasks.map(designs, wash => export("out", wash))
  for index, wash in designs {
    expect io.read_text(rescues[index]) == wash.to_json()
    expect io.read_text("{jobs[index]}/design.json") == wash.to_json()
  }
}

test "each job and each rescue gets a name of its own, in whatever order they run" {
  simulate(only: [], () => share_folder())
}

test "each job and each rescue gets a name of its own, whatever number came before" {
  number = each(-1, 0, 9, 20270108, 4294967294, 4294967295, 4294967296, Int.max_value())
  io.make_folders("out/job-{number}")
  io.save("out/unsaved-{number}.json", "earlier")
  share_folder()
  expect io.read_text("out/unsaved-{number}.json") == "earlier"
  expect io.list_names("out/job-{number}").is_empty()
}

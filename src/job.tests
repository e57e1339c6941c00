import system { FakeDisk }
import tasks
import unix { FakeProcess }
import ./fabric { Level }
import ./fixtures { doll_design, flood, waistband_crease, with_others }
import ./storage

with Fs, Disk, FileInfo, FileControl = FakeDisk.new(), Process = FakeProcess.new()

// Three programs each export a design and rescue it, side by side in one folder. All of them have
// to succeed, and to find their own design where they were told that it is.
fn share_folder() {
  designs = List.filled_by(3, n => doll_design([flood(:front_left, Level(n))]))
  rescues = tasks.map(designs, design => storage.rescue("out", design))
  jobs = tasks.map(designs, design => export("out", design, :master).folder)
  for index, design in designs {
    expect io.read_text(rescues[index]) == design.to_json()
    expect io.read_text("{jobs[index]}/design.json") == design.to_json()
  }
}

test "each job and each rescue gets a name of its own, in whatever order they run" {
  simulate(only: [], () => share_folder())
}

test "each job and each rescue gets a name of its own, whatever number came before" {
  number = each(-1, 0, 9, 20270108, 4294967294, 4294967295, 4294967296, Int.max_value())
  io.make_folders("out/job-{number}")
  io.save("out/unsaved-{number}.json", "earlier")
  share_folder()
  expect io.read_text("out/unsaved-{number}.json") == "earlier"
  expect io.list_names("out/job-{number}").is_empty()
}

test "another fabric's job has its own limit, matches and counts, and the whole design" {
  shapes = [flood(:front_left, 100), flood(:back_left, 110), flood(:back_right, 171)]
  var design = with_others(doll_design(shapes))
  design.laser.cell_mm = 20
  folder = export("out", design, :other(1)).folder
  expect io.list_names(folder)
    == ["design.json", "report.txt", "stretch.doll.pgm", "stretch.short.pgm"]
  expect io.read_text("{folder}/design.json") == design.to_json()

  cells: List<u8> = [
    0, 0, 63, 63, 70, 70, 0, 0, 0,
    0, 0, 63, 63, 70, 70, 0, 70, 70,
    0, 0, 63, 63, 70, 70, 0, 70, 70,
  ]
  expect io.read("{folder}/stretch.doll.pgm")
    == concat(["P5\n# Cells of 20 mm. 0 is laser off.\n9 3\n255\n", cells])
  expect io.read_text("{folder}/report.txt") == """
    Fabric: stretch
    Exposure limit: 70
    Matched to Sample indigo (untested) at depth 100%.
    Each cell is 20 mm square. 0 (black) is laser off.

    Size   Marking time  Held at limit      Unmatched
    short    0 min 02 s             10              4
    doll     0 min 02 s             10              4

    """
}

test "missing shapes are judged on the master" {
  // The master is darker at 9 than unmarked, so the first shape marks nothing on raw.
  var design = with_others(doll_design([flood(:front_left, 9), waistband_crease]))
  design.fabric.swatches[0].color.green = 255
  report_text = report(design, :other(0))
  expect report_text.contains("doll     0 min 00 s")
  expect report_text.ends_with("\n\nshort: no mark from shape 2\ndoll: no mark from shape 2\n")
}

test "the master's grids and report are the same, whatever other fabrics there are" {
  plain = doll_design([flood(:front_left, 100), flood(:back_left, 201)])
  alone = export("out", plain, :master).folder
  among = export("out", with_others(plain), :master).folder
  expect io.list_names(among) == io.list_names(alone)
  for name in ["short.pgm", "doll.pgm", "report.txt"] {
    expect io.read("{among}/{name}") == io.read("{alone}/{name}")
  }
}

// Starting the program, and whole sessions. The files main_*.tests have saving, jobs, strips and
// notices.
import file_details
import io
import json
import server/scenarios {
  main_host, read_file, remove_file, run_command, start_command, wait, write_file,
}
import ./bed { Point }
import ./design { Design }
import ./fixtures { doll_design, flood, with_others }
import ./keys { delete, shift_down, shift_right, shift_tab }
import ./machine {
  every_file, job_file, last_line, launch, press, quit, report_of_job, saved_kinds, screen,
  with_doll, with_file, with_jeans, with_no_files,
}
import ./sample

// **Whole sessions**

test "a new sample is strengthened and exported, as in README.md" with scenarios {
  with_no_files(() => {
    program = launch("jeans.json")
    press(program, "\ts", "strength  105")
    expect screen(program).contains("1/24 patch, front left")
    expect screen(program).contains("Peak 125")
    press(program, "ey", "Exported to")
    expect last_line(program) == "Exported to exports/job-1"
    expect report_of_job(1) == """
      Fabric: Sample indigo (untested)
      Exposure limit: 200
      Each cell is 2 mm square. 0 (black) is laser off.

      Size  Marking time  Held at limit  Unknown shade
      W28     0 min 50 s              0              0
      W30     0 min 54 s              0              0
      W32     0 min 58 s              0              0
      W34     1 min 01 s              0              0
      W36     1 min 05 s              0              0

      """
  })
}

test "a shape that's tied anew and then deleted is gone from the file" with scenarios {
  with_no_files(() => {
    program = launch("jeans.json")
    press(program, shift_tab, "24/24 crease, back right")
    expect screen(program).contains("tied to   knee") and screen(program).contains("At 1018,683")
    press(program, "T", "tied to   thigh")
    expect screen(program).contains("At 1018,683")
    press(program, "{delete}\t", "1/23 patch, front left")
    press(program, "\x1b", "grab")
    expect not screen(program).contains("1/23")
    expect quit(program) == 0 and saved_kinds("jeans.json").size == 23
  })
}

test "q closes the list of keys, does nothing in the question, and otherwise quits" with scenarios {
  with_no_files(() => {
    program = launch("jeans.json")
    press(program, "?", "Keys. Esc: close")
    press(program, "q", "Marking time")
    expect not screen(program).contains("Keys. Esc: close")
    press(program, "eq", "Export every size?")
    wait(1s)
    expect screen(program).contains("Export every size?")
    program.type_text("n")
    expect quit(program) == 0
  })
}

// Swaps x and y in every point of a design's file.
fn laid_sideways(file: Str) -> Text {
  parts = file.split('"').map(part => {
    if Point.read(part) is some(point) { "{point.y},{point.x}" } else { Text(part) }
  })

  parts.join("\"")
}

test "on jeans that lie sideways, m gives the other leg a mirror image" with scenarios {
  with_file(
    "jeans.json",
    laid_sideways(Design { ..sample.new_design(), shapes: [] }.to_json()),
    () => {
      program = launch("jeans.json")
      press(program, "{shift_right}{shift_down}crrrbbb", "1/1 crease, front left")
      expect screen(program).contains("At 678,492 mm")
      press(program, "m", "2/2 crease, front right")
      expect screen(program).contains("At 678,84 mm")

      press(program, "ey", "Exported to exports/job-1")
      file = job_file(1, "W32.pgm")
      cells = file.cut_bytes("\n545 564\n255\n").1 else panic("it's 545 cells wide")
      rows = cells.chunks(545).list()
      expect rows[..288] == rows[..288].reversed() and rows[42].max() != 0
    },
  )
}

// **Starting**

test "--blank leaves a design that's already there as it is" with scenarios {
  with_no_files(() => {
    expect quit(launch("jeans.json")) == 0
    made = read_file("jeans.json")
    program = launch("jeans.json --blank")
    press(program, "\t", "1/24 patch")
    expect quit(program) == 0 and read_file("jeans.json") == made
  })
}

test "it says so if the design's file can't be made" with scenarios {
  with_no_files(() => {
    result = run_command("nowhere/new.json")
    expect result.exit_code == 1 and result.stderr.contains("no such file or folder")
  })
}

test "it says so if there's no terminal" with scenarios {
  with_doll([], () => {
    result = run_command("doll.json")
    expect result.exit_code == 1 and result.stderr.contains("can't use the terminal")
  })
}

// **Files that are refused**

test "a file that isn't a design is left alone" with scenarios {
  with_file("list.txt", "eggs", () => {
    result = run_command("list.txt", has_terminal: true)
    expect result.exit_code == 1 and read_file("list.txt") == "eggs"
  })
}

test "a file with a mistake in its fabrics is refused, and left alone" with scenarios {
  (good, bad, message) = each(
    (`0,"color":"#141c33"`, `1,"color":"#141c33"`, "must have a swatch at exposure 0"),
    (`0,"color":"#1c2b4d"`, `1,"color":"#1c2b4d"`, "must have a swatch at exposure 0 in fabric"),
    (`"black"`, `"RAW"`, "two fabrics with the same name"),
    (`"black"`, `"black 12oz"`, "must have a name made of"),
    (`"black"`, `""`, "must have a name made of"),
    (`"depth":100`, `"depth":9`, "other_fabrics[0].depth"),
    (`"depth":100`, `"depth":201`, "other_fabrics[0].depth"),
    (`"depth":100`, `"depth":99.5`, "other_fabrics[0].depth"),
    (`(untested)"`, `(untested)","depth":100`, `"fabric": line 1: the name at column 46 isn't`),
    (`"depth"`, `"dept"`, "dept isn't allowed here"),
    (`"name":"raw"`, `"name":"raw","name":"raw"`, "name"),
    (`"exposure_limit":70`, `"exposure_limit":256`, "other_fabrics[1].exposure_limit"),
    (`"exposure":240`, `"exposure":180`, "two swatches with the same exposure"),
  )

  with_no_files(() => {
    text = json.encode(with_others(sample.new_design())).replace(good, bad)
    write_file("jeans.json", text)
    result = run_command("jeans.json")
    expect result.exit_code == 1 and read_file("jeans.json") == text
    expect result.stderr.contains("isn't a valid design") and result.stderr.contains(message)
  })
}

test "with no other fabrics, the master needs no swatch at 0" with scenarios {
  var design = sample.new_design()
  design.fabric.swatches.remove(0)
  with_jeans(design, () => { expect quit(launch("jeans.json")) == 0 })
}

// Returns the sample's file, with W28's rivet at 344,68 moved to this center.
fn with_rivet(center: Str) -> Text {
  sample.new_design().to_json().replace(`"344,68"`, "\"{center}\"")
}

// Returns the sample's file, with these corners for W32's label.
fn with_label(corner: Str, opposite: Str) -> Text {
  sample.new_design()
    .to_json()
    .replace(`"957,22"`, "\"{corner}\"")
    .replace(`"1037,72"`, "\"{opposite}\"")
}

test "a file with a trim that's off the cloth is refused, and left alone" with scenarios {
  (text, size, place) = each(
    (with_rivet("344,1680"), "W28", "344,1680"),
    (with_rivet("344,13"), "W28", "344,13"),
    (with_label("957,0", "1037,19"), "W32", "957,0"),
  )

  with_file("jeans.json", text, () => {
    before = every_file()
    result = run_command("jeans.json")
    expect result.exit_code == 1 and every_file() == before
    for part in ["isn't a valid design", size, place] { expect result.stderr.contains(part) }
  })
}

test "a file opens if a trim only touches an outline, or has no corner on the cloth"
    with scenarios {
  text = each(with_rivet("344,14"), with_label("957,0", "1037,20"), with_label("0,700", "1200,710"))
  with_file("jeans.json", text, () => {
    expect text != sample.new_design().to_json() and quit(launch("jeans.json")) == 0
  })
}

// **A job's record**

// Exports doll.json to exports/job-1, and quits.
fn export_job() {
  program = launch()
  press(program, "ey", "Exported to exports/job-1")
  expect quit(program) == 0
}

// Tries to open the file, strengthen a patch and quit.
fn expect_refused_as_record(path: Str) {
  before = every_file()
  program = start_command(path, has_terminal: true)
  program.type_text("\tsq")
  expect program.wait_for_exit(1m) == 1 and every_file() == before
  expect program.terminal_output().contains("is a job's record. Copy it elsewhere to work on it.")
  expect not program.terminal_output().contains("Marking time")
}

test "a job's design is refused, and the job stays as it was" with scenarios {
  with_doll([flood(:front_left, 80)], () => {
    export_job()
    expect_refused_as_record("exports/job-1/design.json")
  })
}

test "a copy of a job's design opens, saves and exports" with scenarios {
  with_doll([flood(:front_left, 80)], () => {
    export_job()
    record = read_file("exports/job-1/design.json") else panic("a job has its design")
    path = each("repeat.json", "empty/design.json", "exports/job-1/repeat.json")
    write_file(path, record)
    program = launch(path)
    press(program, "cey", "Exported to exports/job-2")
    expect quit(program) == 0 and saved_kinds(path) == [:patch, :crease]
    expect read_file("exports/job-1/design.json") == record
  })
}

test "no path that leads to a job's design opens it, or makes it again" with scenarios {
  with_doll([flood(:front_left, 80)], () => {
    export_job()
    main_host().edit_disk(disk => disk.ignores_case = true)
    main_host().run_function(() => {
      io.rename("exports/job-1", "order-17")
      file_details.make_symlink("order-17", "latest")
      file_details.make_symlink("order-17/design.json", "linked.json")
      file_details.make_symlink("linked.json", "design.json")
    })

    if each(false, true) { remove_file("order-17/design.json") }
    expect_refused_as_record(
      each(
        "order-17/design.json",
        "/here/order-17/design.json",
        "./exports/../order-17/.//design.json --blank",
        "ORDER-17/Design.JSON",
        "latest/design.json",
        "linked.json",
        "design.json",
      )
    )
  })
}

// The limits in package.stet don't let a link lead out of the export folder.
test "a link from the export folder to a job that has been moved is denied" with scenarios {
  with_doll([], () => {
    export_job()
    main_host().run_function(() => {
      io.rename("exports/job-1", "order-17")
      file_details.make_symlink("../order-17/design.json", "exports/design.json")
    })

    before = every_file()
    result = run_command("exports/design.json")
    expect result.exit_code == 1 and result.stderr.contains("denied") and every_file() == before
  })
}

test "a record is known only by its two names" with scenarios {
  with_no_files(() => {
    (path, other) = each(
      ("work/design.json", "report.txt"),
      ("work/design.json", "work/old/report.txt"),
      ("work/design.json", "work/doll.pgm"),
      ("work/my-design.json", "work/report.txt"),
      ("work/Design.json", "work/report.txt"),
    )
    write_file(other, "")
    write_file(path, doll_design([]).to_json())
    program = launch(path)
    press(program, "c", "1/1 crease")
    expect quit(program) == 0 and saved_kinds(path) == [:crease]
  })
}

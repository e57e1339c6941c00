// What the key `a` exports, and what it tells the designer.
import io
import server/scenarios { main_host, read_file, read_file_bytes, set_disk_fault, wait, write_file }
import ./design { Design }
import ./fabric { OtherFabric }
import ./fixtures { plain_w32, shuffled_black, with_others }
import ./machine {
  every_file, files_in, job_file, last_line, last_words, launch, names_in, press, quit, screen,
  with_doll, with_jeans, with_no_files,
}
import ./sample

// **A strip's files**

// Returns the two files of the strip in a folder.
fn strip_in(folder: Str) -> (List<u8>?, Text?) {
  (read_file_bytes("{folder}/strip.pgm"), read_file("{folder}/report.txt"))
}

// Returns the grid of a strip with one row of squares, in cells of 2 mm.
fn row_of_squares(exposures: [u8]) -> List<u8> {
  row = exposures.map(exposure => List.filled(20, exposure)).join([0, 0, 0, 0, 0])
  cells = List.filled(20, row).flat_map(levels => levels)
  concat(["P5\n# Cells of 2 mm. 0 is laser off.\n{row.size} 20\n255\n", cells])
}

test "a exports the sample's strip, with its report and nothing else" with scenarios {
  with_no_files(() => {
    program = launch("jeans.json")
    press(program, "a", "Exported to")
    expect last_line(program) == "Exported to exports/strip-1"
    expect names_in("exports/strip-1") == ["report.txt", "strip.pgm"]
    expect read_file_bytes("exports/strip-1/strip.pgm") == row_of_squares([0, 40, 80, 120, 170])
    expect read_file("exports/strip-1/report.txt") == """
      Fabric: Sample indigo (untested)
      Exposure limit: 200
      Each cell is 2 mm square. 0 (black) is laser off.

      Square 1: exposure 0, shade #1c2b4d
      Square 2: exposure 40, shade #364f7a
      Square 3: exposure 80, shade #5f7fa8
      Square 4: exposure 120, shade #96b0cb
      Square 5: exposure 170, shade #d3dde3

      """
  })
}

test "a strip is of the fabric shown, and its depth plays no part" with scenarios {
  black = OtherFabric { ..shuffled_black, depth: 60 }
  with_jeans(Design { ..sample.new_design(), other_fabrics: [black] }, () => {
    press(launch("jeans.json"), "ga", "Exported to exports/strip-1")
    (grid, some(report)) = strip_in("exports/strip-1") else panic("it has a report")
    expect grid == row_of_squares([0, 80, 160, 190])
    expect report.starts_with("Fabric: black\n")
    expect report.ends_with("\nSquare 4: exposure 190, shade #5a5650\n")
  })
}

test "a strip is held at its own fabric's limit, and the notice says so" with scenarios {
  with_jeans(with_others(sample.new_design()), () => {
    program = launch("jeans.json")
    press(program, "ga", "Exported to")
    expect last_line(program)
      == "Exported to exports/strip-1. Some squares are held at the limit: see report.txt."
    expect read_file_bytes("exports/strip-1/strip.pgm") == row_of_squares([0, 60, 120, 180, 220])
  })
}

// **Numbering**

test "strips are numbered apart from jobs, and change nothing else" with scenarios {
  with_no_files(() => {
    program = launch("jeans.json")
    opened = read_file("jeans.json")
    press(program, "a", "Exported to exports/strip-1")
    press(program, "ey", "Exported to exports/job-1")
    before = every_file()
    press(program, "n\ta", "Exported to exports/strip-2")
    expect names_in("exports") == ["job-1", "strip-1", "strip-2"]
    expect strip_in("exports/strip-2") == strip_in("exports/strip-1")
    expect job_file(1, "W32.pgm") == plain_w32() and screen(program).contains("1/24 patch")

    press(program, "u", "There's nothing to undo.")
    expect quit(program) == 0 and read_file("jeans.json") == opened
    after = every_file()
    expect after.size == before.size + 2 and before.all((name, bytes) => after.get(name) == bytes)

    press(launch("blank.json --blank --out tests"), "a", "Exported to tests/strip-1")
    expect strip_in("tests/strip-1") == strip_in("exports/strip-1")
  })
}

test "a strip and a job are each numbered after the highest of their kind" with scenarios {
  with_no_files(() => {
    ending = each("", ".json")
    main_host().run_function(() => {
      for name in ["strip-7{ending}", "job-3{ending}"] { io.make_folders("exports/{name}") }
    })

    program = launch("jeans.json")
    press(program, "a", "Exported to exports/strip-8")
    press(program, "ey", "Exported to exports/job-4")
    expect files_in("strip-8") == 2 and names_in("exports/job-4").size == 7
  })
}

test "two strips and a job at once take turns, and each gets a folder of its own" with scenarios {
  with_doll([], () => {
    programs = [launch(), launch(), launch()]
    for index, keys in ["a", "ey", "a"] { programs[index].type_text(keys) }
    wait(1m)
    expect programs.all(program => screen(program).contains("Exported to"))
    expect files_in("strip-1") == 2 and files_in("strip-2") == 2 and files_in("job-1") == 4
  })
}

// **What stops a strip**

test "a fabric with no swatches has no strip" with scenarios {
  var design = sample.new_design()
  design.fabric.swatches = []
  with_jeans(design, () => {
    program = launch("jeans.json")
    press(program, "a", "Not exported")
    expect last_line(program) == "Not exported: this fabric has no swatches."
    expect not names_in(".").has("exports")
  })
}

test "no strip is exported once someone has changed a swatch in the file" with scenarios {
  with_no_files(() => {
    program = launch("jeans.json")
    write_file("jeans.json", sample.new_design().to_json().replace("#364f7a", "#364f7b"))
    press(program, "a", "Not exported")
    expect last_line(program)
      == "Not exported: the design's file has changed. Quit, and open it again."
    expect not names_in(".").has("exports")
  })
}

test "a changed file is the only reason that's given, even with no swatches" with scenarios {
  var design = sample.new_design()
  design.fabric.swatches = []
  with_jeans(design, () => {
    program = launch("jeans.json")
    write_file("jeans.json", design.to_json() + "\n")
    press(program, "a", "Not exported")
    expect last_line(program)
      == "Not exported: the design's file has changed. Quit, and open it again."
    expect screen(program).count("Not exported") == 1 and not names_in(".").has("exports")
  })
}

// **A disk that fails**

test "whatever fails, a strip is whole or isn't there" with scenarios {
  with_doll([], () => {
    program = launch()
    simulate(() => {
      program.type_text("a")
      wait(1s)
    })

    expect files_in("strip-1") is 0 | 2
    expect files_in("strip-1") == 2 or not screen(program).contains("Exported to")
    expect files_in("strip-1") == 0 or not screen(program).contains("Not exported")
  })
}

test "the notice tells whether a failing disk stopped a strip, or only left it unsynced"
    with scenarios {
  with_doll([], () => {
    program = launch()
    press(program, "a", "Exported to exports/strip-1")
    for good_syncs in 0..20 {
      set_disk_fault(:error_after(good_syncs))
      program.type_text("a")
      wait(1s)
      if files_in("strip-2") > 0 { break }
      expect last_line(program).starts_with("Not exported: ")
    }

    expect files_in("strip-2") == 2
    expect last_line(program)
      == "The disk failed after writing exports/strip-2, so a power cut may lose it"
  })
}

test "a strip that a power cut may lose is a failure, which is printed at a quit" with scenarios {
  with_no_files(() => {
    for good_syncs in 0..20 {
      program = launch("jeans.json")
      set_disk_fault(:error_after(good_syncs))
      program.type_text("aq")
      expect program.wait_for_exit(1m) == 1
      set_disk_fault(:ok)
      if files_in("strip-1") > 0 {
        expect last_words(program)
          .contains("The disk failed after writing exports/strip-1, so a power cut may lose it")
        break
      }
    }

    expect files_in("strip-1") == 2
  })
}

// What the key `e` exports, and what it tells the designer.
import format
import io
import server/scenarios { main_host, read_file, read_file_bytes, set_disk_fault, wait, write_file }
import ./bitmap
import ./fabric { Fabric, OtherFabric }
import ./fixtures {
  depths_of, doll_design, flood, plain_w32, sample_with, waistband_crease, with_others,
}
import ./machine {
  design_in, files_in, job_file, last_line, launch, press, quit, report_of_job, screen, with_doll,
  with_jeans, with_no_files,
}
import ./sample
import ./shape { Shape }

// **A job's files**

test "an export has a grid for each size, a report and the design" with scenarios {
  shapes = [flood(:front_left, 150), flood(:front_left, 150), flood(:back_right, 50)]
  with_doll(shapes, () => {
    program = launch()
    press(program, "eh", "Exported to exports/job-1")
    for jeans in doll_design(shapes).sizes {
      expect read_file_bytes("exports/job-1/{jeans.name}.pgm")
        == bitmap.encode(jeans, shapes, 5, 200)
    }

    expect read_file("exports/job-1/design.json") == read_file("doll.json")
    expect read_file("exports/job-1/report.txt") == """
      Fabric: Sample indigo (untested)
      Exposure limit: 200
      Each cell is 5 mm square. 0 (black) is laser off.

      Size   Marking time  Held at limit  Unknown shade
      short    0 min 02 s             96             96
      doll     0 min 02 s             96             96

      """

    first = read_file_bytes("exports/job-1/doll.pgm")
    press(program, "\txey", "Exported to exports/job-2")
    expect read_file_bytes("exports/job-1/doll.pgm") == first
    expect read_file_bytes("exports/job-2/doll.pgm") != first
  })
}

test "a y that's typed ahead doesn't skip the warning" with scenarios {
  with_doll([flood(:front_left, 201)], () => {
    program = launch()
    press(program, "ey", "more than the cloth can take")
    expect read_file("exports/job-1/report.txt") is none
  })
}

test "a long path hides neither the job's number nor why something failed" with scenarios {
  with_no_files(() => {
    name = "spring-collection-".repeat(5)
    write_file("{name}.json", doll_design([]).to_json())
    program = launch("{name}.json --out {name}")
    press(program, "ey", "/job-1")
    set_disk_fault(:full)
    press(program, "c", "Not saved")
    expect screen(program).contains("full")
  })
}

// **Missing shapes**

test "a crease that's missing from W28 is named in the report, and the notice says so"
    with scenarios {
  with_jeans(sample_with([waistband_crease]), () => {
    program = launch("jeans.json")
    if each(true, false) {
      press(program, "e", "W28: no mark from shape 25")
      expect screen(program).count("no mark") == 1
      press(program, "y", "Exported to")
    } else {
      press(program, "ey", "Exported to")
    }

    expect last_line(program)
      == "Exported to exports/job-1. Some shapes mark nothing: see report.txt."
    expect report_of_job(1).ends_with(" 0\n\nW28: no mark from shape 25\n")
  })
}

test "a shape with no strength isn't missing" with scenarios {
  with_no_files(() => {
    for index, added in [List<Shape>(), [Shape { ..waistband_crease, strength: 0 }]] {
      write_file("jeans.json", sample_with(added).to_json())
      program = launch("jeans.json")
      press(program, "e", "Export every size?")
      expect not screen(program).contains("no mark")
      press(program, "y", "Exported to")
      expect last_line(program) == "Exported to exports/job-{index + 1}" and quit(program) == 0
    }

    expect report_of_job(2) == report_of_job(1)
  })
}

// **Other fabrics**

// Returns what a file has in the cells where the plain sample's W32 has each of these levels.
fn levels_at(file: [u8], master_levels: [u8]) -> List<u8> {
  master = plain_w32()
  start = master.find_bytes("\n255\n") else panic("it has a header")
  expect file.size == master.size and file[..start + 5] == master[..start + 5]
  master_levels.flat_map(level => {
    var found = List<u8>()
    for at in start + 5..file.size {
      if master[at] == level { found.push_unique(file[at]) }
    }

    found
  })
}

test "an export on raw has its grids, its report and the record, and nothing else" with scenarios {
  with_jeans(with_others(sample.new_design()), () => {
    program = launch("jeans.json")
    press(program, "\tge", "Export every size on raw?")
    press(program, "y", "Exported to exports/job-1")
    grids = sample.sizes().map(jeans => "raw.{jeans.name}.pgm")
    expect main_host().run_function(() => io.list_names("exports/job-1"))
      == ["design.json"] + grids + ["report.txt"]
    expect read_file("exports/job-1/design.json") == read_file("jeans.json")
    expect levels_at(job_file(1, "raw.W32.pgm"), [0, 1, 40, 55, 100, 123])
      == [0, 3, 79, 101, 158, 187]

    lines = report_of_job(1).lines().map(line => line.words().list().join(" "))
    expect lines[..3] == [
      "Fabric: raw",
      "Exposure limit: 220",
      "Matched to Sample indigo (untested) at depth 100%.",
    ]
    expect lines.count(line => line.ends_with(" s 0 0")) == 5 and lines.has("W32 1 min 29 s 0 0")
  })
}

test "an export on stretch takes h, even if y is typed ahead, and is held at 70" with scenarios {
  with_jeans(with_others(sample.new_design()), () => {
    program = launch("jeans.json")
    press(program, "ggey", "more than the cloth can take")
    expect read_file("exports/job-1/report.txt") is none

    press(program, "h", "Exported to exports/job-1")
    expect levels_at(job_file(1, "stretch.W32.pgm"), [100, 110]) == [63, 70]
    for jeans in sample.sizes() {
      cells = job_file(1, "stretch.{jeans.name}.pgm").cut_bytes("\n255\n").1
      expect cells?.max() == 70
    }
  })
}

test "the master and a fabric that's the same both get the plain sample's grid" with scenarios {
  var design = with_others(sample.new_design())
  same = Fabric { ..design.fabric, name: "same" }
  design.other_fabrics.push(OtherFabric { fabric: format.Flat(same) })
  with_jeans(design, () => {
    program = launch("jeans.json")
    press(program, "Gey", "Exported to exports/job-1")
    press(program, "gey", "Exported to exports/job-2")
    expect job_file(1, "same.W32.pgm") == plain_w32() and job_file(2, "W32.pgm") == plain_w32()
  })
}

test "the depth that fits stretch is exported, undone, redone and saved" with scenarios {
  with_jeans(with_others(sample.new_design()), () => {
    program = launch("jeans.json")
    press(program, "gg=", "Depth 85%")
    expect screen(program).contains("Peak 69, limit 70")
    press(program, "ey", "Exported to exports/job-1")
    expect levels_at(job_file(1, "stretch.W32.pgm"), [100]) == [53]
    expect report_of_job(1).contains("at depth 85%.")
    expect depths_of(design_in("exports/job-1/design.json")) == [100, 85, 100]

    press(program, "g", "black")
    press(program, "u", "stretch")
    expect screen(program).contains("Depth 100%")
    press(program, "U", "Depth 85%")
    var expected = with_others(sample.new_design())
    expected.other_fabrics[1].depth = 85
    expect quit(program) == 0 and read_file("jeans.json") == expected.to_json()
  })
}

// **Other people, and a disk that fails**

test "nothing is exported once someone has lowered the limit in the file" with scenarios {
  with_doll([flood(:front_left, 150)], () => {
    program = launch()
    var careful = doll_design([flood(:front_left, 150)])
    careful.fabric.exposure_limit = 100
    write_file("doll.json", careful.to_json())
    press(program, "ey", "Not exported: the design's file has changed")
    wait(1s)
    expect read_file("exports/job-1/doll.pgm") is none and quit(program) == 0
  })
}

test "two exports at once take turns, and each gets a job of its own" with scenarios {
  with_doll([], () => {
    programs = [launch(), launch()]
    simulate(only: [], () => {
      for program in programs { program.type_text("ey") }
      wait(1m)
    })

    expect programs.all(program => screen(program).contains("Exported to"))
    expect files_in("job-1") == 4 and files_in("job-2") == 4
  })
}

test "whatever fails, a job is whole or isn't there" with scenarios {
  with_doll([flood(:front_left, 150)], () => {
    program = launch()
    simulate(() => {
      program.type_text("ey")
      wait(1s)
    })

    expect files_in("job-1") is 0 | 4
    expect files_in("job-1") == 4 or not screen(program).contains("Exported to")
  })
}

test "a job is called not exported if the disk fails once its folder is in place" with scenarios {
  with_doll([], () => {
    program = launch()
    for good_syncs in 0..20 {
      set_disk_fault(:error_after(good_syncs))
      program.type_text("ey")
      wait(1s)
      if files_in("job-1") > 0 { break }
    }

    expect files_in("job-1") == 4
    expect last_line(program) == "Not exported: it may or may not have been done"
  })
}

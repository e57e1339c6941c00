// The designer's work is never lost, and nobody else's change to the file is overwritten.
import json
import server/scenarios {
  becomes_true, power_loss, read_file, remove_file, set_disk_fault, wait, write_file,
}
import ./design { Design }
import ./fixtures { depths_of, doll_design, flood, with_others }
import ./keys { ctrl_c }
import ./machine { design_in, launch, press, quit, saved_kinds, screen, with_doll, with_jeans }
import ./sample

// **Saving as it goes, and at the end**

test "work is saved at a quit, and is there the next time" with scenarios {
  with_doll([], () => {
    first = launch()
    press(first, "cp", "2/2 patch")
    expect quit(first) == 0 and saved_kinds() == [:crease, :patch]

    second = launch()
    press(second, "\t", "1/2 crease")
    expect quit(second) == 0
  })
}

test "work is saved at Ctrl-C or a signal" with scenarios {
  with_doll([], () => {
    program = launch()
    press(program, "c", "1/1 crease")
    match each(0..3) {
      0 => program.type_text(ctrl_c)
      1 => program.signal(:term)
      else => program.signal(:hup)
    }

    expect program.wait_for_exit(1m) is some(code) and code != 0
    expect saved_kinds() == [:crease]
  })
}

test "any signal leaves time to save or rescue, even if the program is held up" with scenarios {
  with_doll([], () => {
    program = launch()
    kept_in = each("doll.json", "exports/unsaved-1.json")
    if kept_in != "doll.json" { write_file("doll.json", "theirs") }
    set_disk_fault(:stalled("doll.json"))
    program.type_text("c")
    wait(1s)
    program.signal(each(:hup, :term, :int))
    wait(each(1m, 9m))
    set_disk_fault(:ok)
    expect program.wait_for_exit(1m) is not none and saved_kinds(kept_in) == [:crease]
  })
}

test "work survives a power cut a second later" with scenarios {
  with_doll([], () => {
    press(launch(), "c", "1/1 crease")
    wait(1s)
    power_loss()
    expect saved_kinds() == [:crease]
  })
}

test "a depth survives a power cut a second later" with scenarios {
  with_jeans(with_others(sample.new_design()), () => {
    press(launch("jeans.json"), "gK", "Depth 95%")
    wait(1s)
    power_loss()
    expect depths_of(design_in("jeans.json")) == [95, 100, 100]
  })
}

// **A disk that fails**

test "whatever fails, the file has the old design or the new, and the new after a clean exit"
    with scenarios {
  with_doll([flood(:back_left, 9)], () => {
    program = launch()
    var code: Int? = none
    simulate(() => {
      program.type_text("c")
      wait(1s)
      code = quit(program)
    })

    expect saved_kinds() == [:patch, :crease] or (saved_kinds() == [:patch] and code != 0)
  })
}

test "a full disk is reported, and the work is saved once there's room" with scenarios {
  with_doll([], () => {
    program = launch()
    set_disk_fault(:full)
    press(program, "c", "Not saved")
    set_disk_fault(:ok)
    expect becomes_true(2s, () => not screen(program).contains("Not saved"))
    expect saved_kinds() == [:crease] and quit(program) == 0
  })
}

test "work that can't be saved anywhere is printed" with scenarios {
  with_doll([], () => {
    program = launch()
    set_disk_fault(:full)
    press(program, "c", "Not saved")
    expect quit(program) == 1 and program.terminal_output().contains(`"kind": "crease"`)
  })
}

// **Other people who change the file**

test "two designers on one file both keep their work" with scenarios {
  with_doll([], () => {
    (first, second) = (launch(), launch("doll.json --out kept"))
    press(first, "c", "1/1 crease")
    wait(1s)
    press(second, "p", "Not saved: another program has changed")
    expect quit(first) == 0 and quit(second) == 1
    expect saved_kinds() == [:crease] and saved_kinds("kept/unsaved-1.json") == [:patch]
    expect second.terminal_output().contains("kept/unsaved-1.json")
      or second.stderr().contains("kept/unsaved-1.json")
  })
}

test "two designers who set depths in one file both keep their work" with scenarios {
  with_jeans(with_others(sample.new_design()), () => {
    (first, second) = (launch("jeans.json"), launch("jeans.json"))
    press(first, "gk", "Depth 105%")
    wait(1s)
    press(second, "\tGK", "Not saved: another program has changed")
    expect screen(second).contains("Depth 95%") and screen(second).contains("x remove")
    expect quit(first) == 0 and quit(second) == 1
    expect depths_of(design_in("jeans.json")) == [105, 100, 100]
    expect depths_of(design_in("exports/unsaved-1.json")) == [100, 100, 95]
  })
}

test "saved work is rescued if an editor then writes its older copy over it" with scenarios {
  with_doll([], () => {
    program = launch()
    press(program, "c", "1/1 crease")
    wait(1s)
    expect saved_kinds() == [:crease]

    write_file("doll.json", doll_design([]).to_json())
    expect quit(program) == 1
    expect saved_kinds().is_empty() and saved_kinds("exports/unsaved-1.json") == [:crease]
  })
}

test "a saved depth is rescued if an editor then writes its older copy over it" with scenarios {
  with_jeans(with_others(sample.new_design()), () => {
    program = launch("jeans.json")
    press(program, "gk", "Depth 105%")
    wait(1s)
    write_file("jeans.json", with_others(sample.new_design()).to_json())
    expect quit(program) == 1 and depths_of(design_in("jeans.json")) == [100, 100, 100]
    expect depths_of(design_in("exports/unsaved-1.json")) == [105, 100, 100]
  })
}

test "an undo that can't be saved is rescued, even if the file has those shapes" with scenarios {
  with_doll([], () => {
    program = launch()
    press(program, "c", "1/1 crease")
    wait(1s)
    write_file("doll.json", json.encode(doll_design([])))
    press(program, "u", "Not saved")
    expect quit(program) == 1 and saved_kinds("exports/unsaved-1.json").is_empty()
  })
}

// The designer does the first three, and another program does the rest to the file.
type Step = paint | undo | pause | restore | lower_limit | damage | remove
type Steps = List<Step> where it.size <= 6

// Returns none if the file isn't a design.
fn shape_count(file: Text?) -> Int? {
  design = Design.from_json(try file) catch _ { return none }
  design.shapes.size
}

test "whatever others do to the file, no work is lost, and it's rescued only if it has to be" (
  steps: Steps,
) with scenarios {
  with_doll([], () => {
    program = launch()
    var painted = 0, theirs: Text? = none, is_changed = false
    for step in [Step.paint] + steps {
      before = read_file("doll.json")
      match step {
        :paint => {
          program.type_text("c")
          painted += 1
        }
        :undo => {
          program.type_text("u")
          painted = max(painted - 1, 0)
        }
        :pause => wait(1s)
        :restore => write_file("doll.json", json.encode(doll_design([])))
        :lower_limit => if before is some(text) {
          write_file("doll.json", text.replace(`limit": 200`, `limit": 100`))
        }
        :damage => write_file("doll.json", "eggs")
        :remove => remove_file("doll.json")
      }

      if step is not :paint | :undo | :pause {
        (theirs, is_changed) = (read_file("doll.json"), true)
      }
    }

    code = quit(program)
    (file, rescued) = (read_file("doll.json"), read_file("exports/unsaved-1.json"))
    expect if is_changed { file == theirs } else { shape_count(file) == painted }
    if shape_count(file) == painted and not steps.has(:restore) {
      expect code == 0 and rescued is none
    } else if painted > 0 {
      expect code == 1 and shape_count(rescued) == painted
    }
  })
}

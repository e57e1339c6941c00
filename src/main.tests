// These tests run the real main on a simulated machine, where waiting takes no time.
import extra/tui
import server/scenarios {
  HostProcess, becomes_true, power_loss, read_file, run_command, set_disk_fault, start_command,
  wait, write_file,
}
import ./fixtures { doll_design, flood }
import ./shape { Shape }

fn with_design(shapes: [Shape], scene: fn()) {
  text = doll_design(shapes).to_json()
  scenarios.run(main, autostart: false, files: [("doll.json", text.bytes)], scene)
}

fn screen(program: HostProcess) -> Text {
  var pane = tui.Pane.new(80, 24, 0)
  _ = pane.push(program.terminal_output().bytes)
  pane.frame(0).text()
}

// Types the keys, and waits for the screen to show the text.
fn press(program: HostProcess, keys: Str, expected: Str) {
  program.type_text(keys)
  expect becomes_true(2s, () => screen(program).contains(expected))
}

fn launch(arguments: Str = "doll.json") -> HostProcess {
  program = start_command(arguments, has_terminal: true)
  press(program, "", "Marking time")
  program
}

fn quit(program: HostProcess) -> Int? {
  program.type_text("q")
  program.wait_for_exit(1m)
}

fn saved_kinds(path: Str = "doll.json") -> List<shape.Kind> {
  Design.from_json(read_file(path) else panic("there's no {path}")).shapes.map(shape => shape.kind)
}

test "work is saved at a quit, and is there the next time" with scenarios {
  with_design([], () => {
    first = launch()
    press(first, "cp", "2/2 patch")
    expect quit(first) == 0 and saved_kinds() == [:crease, :patch]

    second = launch()
    press(second, "\t", "1/2 crease")
    expect quit(second) == 0
  })
}

test "work is saved at Ctrl-C or a signal" with scenarios {
  with_design([], () => {
    program = launch()
    press(program, "c", "1/1 crease")
    match each(0..3) {
      0 => program.type_text("\x03")
      1 => program.signal(:term)
      else => program.signal(:hup)
    }

    expect program.wait_for_exit(1m) is some(code) and code != 0
    expect saved_kinds() == [:crease]
  })
}

test "work survives a power cut a second later" with scenarios {
  with_design([], () => {
    press(launch(), "c", "1/1 crease")
    wait(1s)
    power_loss()
    expect saved_kinds() == [:crease]
  })
}

test "whatever fails, the file has the old design or the new, and the new after a clean exit"
    with scenarios {
  with_design([flood(:back_left, 9)], () => {
    program = launch()
    var code: Int? = none
    simulate(() => {
      program.type_text("c")
      wait(1s)
      code = quit(program)
    })

    expect saved_kinds() == [:patch, :crease] or (saved_kinds() == [:patch] and code != 0)
  })
}

test "two designers on one file both keep their work" with scenarios {
  with_design([], () => {
    (first, second) = (launch(), launch("doll.json --out kept"))
    press(first, "c", "1/1 crease")
    wait(1s)
    press(second, "p", "Not saved: another program has changed")
    expect quit(first) == 0 and quit(second) == 1
    expect saved_kinds() == [:crease] and saved_kinds("kept/unsaved-1.json") == [:patch]
    expect second.terminal_output().contains("kept/unsaved-1.json")
      or second.stderr().contains("kept/unsaved-1.json")
  })
}

test "a full disk is reported, and the work is saved once there's room" with scenarios {
  with_design([], () => {
    program = launch()
    set_disk_fault(:full)
    press(program, "c", "Not saved")
    set_disk_fault(:ok)
    expect becomes_true(2s, () => not screen(program).contains("Not saved"))
    expect saved_kinds() == [:crease] and quit(program) == 0
  })
}

test "work that can't be saved anywhere is printed" with scenarios {
  with_design([], () => {
    program = launch()
    set_disk_fault(:full)
    press(program, "c", "Not saved")
    expect quit(program) == 1 and program.terminal_output().contains(`"kind": "crease"`)
  })
}

test "a file that isn't a design is left alone" with scenarios {
  with_design([], () => {
    write_file("list.txt", "eggs")
    result = run_command("list.txt", has_terminal: true)
    expect result.exit_code == 1 and read_file("list.txt") == "eggs"
  })
}

test "it says so if there's no terminal" with scenarios {
  with_design([], () => {
    result = run_command("doll.json")
    expect result.exit_code == 1 and result.stderr.contains("can't use the terminal")
  })
}

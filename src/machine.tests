// Helpers for the tests that run the real main on a simulated machine, where waiting takes no time.
import io
import extra/tui
import server/scenarios {
  HostProcess, becomes_true, main_host, read_file, read_file_bytes, start_command,
}
import ./design { Design }
import ./export_folder
import ./fixtures { doll_design }
import ./main
import ./shape { Kind, Shape }

// The scene starts with no files, so launching jeans.json makes the sample.
pub fn with_no_files(scene: fn()) { scenarios.run(main.main, autostart: false, scene) }

// The scene starts with doll.json, which has the doll's jeans and these shapes.
pub fn with_doll(shapes: [Shape], scene: fn()) {
  with_file("doll.json", doll_design(shapes).to_json(), scene)
}

// The scene starts with this design in jeans.json.
pub fn with_jeans(design: Design, scene: fn()) { with_file("jeans.json", design.to_json(), scene) }

pub fn with_file(path: Str, text: Str, scene: fn()) {
  scenarios.run(main.main, autostart: false, files: [(path, text.bytes)], scene)
}

// Runs part of a scene during another designer's export.
pub fn while_busy(part: fn()) {
  main_host().run_function(() => {
    _turn = export_folder.take_turn("exports")
    part()
  })
}

pub fn launch(arguments: Str = "doll.json") -> HostProcess {
  program = start_command(arguments, has_terminal: true)
  press(program, "", "Marking time")
  program
}

// Types the keys, and waits for the screen to show the text.
pub fn press(program: HostProcess, keys: Str, expected: Str) {
  program.type_text(keys)
  expect becomes_true(2s, () => screen(program).contains(expected))
}

pub fn quit(program: HostProcess) -> Int? {
  program.type_text("q")
  program.wait_for_exit(1m)
}

pub fn screen(program: HostProcess) -> Text {
  var pane = tui.Pane.new(80, 24, 0)
  _ = pane.push(program.terminal_output().bytes)
  pane.frame(0).text()
}

pub fn last_line(program: HostProcess) -> Text { screen(program).lines()[23].trim_end() }

// Returns what the program printed after it had put the terminal back.
pub fn last_words(program: HostProcess) -> Text {
  program.terminal_output().cut_text("\x1b[?1049l").1 else panic("it's still on the screen")
}

pub fn every_file() -> Map<Text, List<u8>> { main_host().edit_disk(disk => copy disk.files) }

pub fn names_in(folder: Path) -> List<Text> {
  main_host().run_function(() => io.list_names(folder))
}

pub fn design_in(path: Str) -> Design {
  Design.from_json(read_file(path) else panic("there's no {path}"))
}

pub fn saved_kinds(path: Str = "doll.json") -> List<Kind> {
  design_in(path).shapes.map(shape => shape.kind)
}

pub fn job_file(number: Int, name: Str) -> List<u8> {
  read_file_bytes("exports/job-{number}/{name}") else panic("job {number} has no {name}")
}

pub fn report_of_job(number: Int) -> Text {
  read_file("exports/job-{number}/report.txt") else panic("job {number} has no report")
}

// Counts the files that a strip, or a job for the doll, ought to have, and that aren't empty.
pub fn files_in(folder: Str) -> Int {
  names: List<Text> = if folder.starts_with("strip-") {
    ["strip.pgm", "report.txt"]
  } else {
    ["short.pgm", "doll.pgm", "report.txt", "design.json"]
  }

  names.count(
    name => read_file_bytes("exports/{folder}/{name}") is some(bytes) and not bytes.is_empty()
  )
}

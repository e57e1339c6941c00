// denimfade DESIGN [--out FOLDER] [--blank]
//
// Designs laser fades for jeans. The design is saved in its file as it changes.
import cli
import file_changes { Snapshot }
import file_trees
import io
import json
import screen_io { ScreenIo }
import terminal
import extra/term_ui as ui
import extra/tui { Style }
import ./app { App }
import ./design { Design }
import ./dialogs
import ./export_folder
import ./exporting { DiskExporter, Exporter }
import ./job
import ./notices { Notices }
import ./sample
import ./stopping { StopFlag, StopRequest }
import ./storage { Paths, Saved }
import ./typing { TimedScreen, Timeline, Typing }
import ./view

// Designs laser fades for jeans. If there's no file DESIGN, it's made from a sample.
data Options {
  design: cli.File,
  out: cli.File?,  // the folder for what the program writes (default: exports)
  blank: Bool,     // start a new design with no shapes
}

Options is cli.Cli { design as "DESIGN", out as "--out FOLDER" }

// How long the program has to finish after a signal such as SIGTERM. The last save comes after the
// keys that are waiting and any export, which can take minutes on a large grid.
const time_to_stop = 10m
const save_interval = 500ms

// `save_problem` is empty unless the latest save failed.
type State { app: App, saved: Saved, save_problem: Text = "" }

// **Told first.** A design is only exported from the question, after a `y`. If a warning is due for
// that same design and fabric, it's only exported after that warning and an `h`.
claim before job.export(_, wash, denim) inside dialogs.confirm_export {
  any dialogs.weak_warning(asked, asked_denim, _) returned warning {
    asked == wash
      and asked_denim == denim
      and if warning is some(text) {
        ui.text(text) called and ui.is_pressed(:char('h')) returned true
      } else {
        ui.is_pressed(:char('y')) returned true
      }
  }
}

// Keys that are typed ahead are handled before the question is drawn. So the key that answers it
// every day never exports a design that's over the limit.
claim before job.export(_, wash, denim) inside dialogs.confirm_export {
  ui.is_pressed(:char('y')) never returned true or dialogs.weak_warning(wash, denim) returned none
}

// **Nothing is overwritten.** A file is written only under a new name, in a new job or strip, or by
// the save that first checks for other people's changes.
claim never uses files except [
  files.read,
  io.make_folders,
  io.lock,
  io.save_new,
  file_trees.save_tree_with,
  export_folder.add_file,
  Snapshot.replace_if_unchanged,
]

claim before file_trees.save_tree_with(_, options, _) { not options.replace_target }
claim never uses Snapshot.replace_if_unchanged except [Saved.catch_up]

// **A job's record.** A design's file is only opened or made once it's known not to be one.
claim before storage.open(path, _) { job.is_record(path) returned false }

fn describe(problem: io.Error) -> Text {
  if problem.reason is :changed {
    "another program has changed the design's file"
  } else {
    "{problem}"
  }
}

// The designer can go on working after a failure, and the save is tried again.
fn autosave(paths: Paths, edit state: State) {
  if not state.saved.is_behind(state.app.design) { return }
  if ui.every("save", save_interval) {
    state.save_problem.clear()
    state.saved.catch_up(paths.design, state.app.design) catch e {
      state.save_problem = describe(e)
    }
  }

  if not state.save_problem.is_empty() {
    ui.text("Not saved: {state.save_problem}", style: Style { color: :red, bold: true })
  }
}

fn show(paths: Paths, edit state: State) {
  with Exporter = DiskExporter { paths, saved: state.saved } { view.show(edit state.app) }
  autosave(paths, edit state)
}

// Returns whether there were any.
fn print_failures(uncleared: Notices) -> Bool {
  claim every notice in uncleared.shown {
    if notice.is_failure() { io.print_error(notice.text) called and result }
  }

  for notice in uncleared.shown {
    if notice.is_failure() { io.print_error(notice.text) }
  }

  uncleared.shown.any(notice => notice.is_failure())
}

// Runs the view on the caller's terminal, until a key or a request to stop ends it.
fn run_view(paths: Paths, edit state: State) -> ui.Ending {
  with StopRequest = StopFlag.new(), Typing = Timeline.new(), ScreenIo = TimedScreen {} {
    stopping.shield_from_signals(
      () => ui.run(
        edit state,
        ui.Options { uses_mouse: false, uses_alt: false },
        (edit draft, edit provider) => with ui.View = edit provider { show(paths, edit draft) },
      )
    )
  }
}

// Takes over the terminal, runs the view until it ends, and then puts the terminal back.
fn run_on_screen(paths: Paths, edit state: State) -> u8 {
  claim after terminal.full_screen(_) returned _ {
    print_failures(state.app.notices) returned false
      or (print_failures(state.app.notices) returned true and result != 0)
  }

  (ending, received) = terminal.full_screen(time_to_stop, screen => {
    with ScreenIo = screen.io() { run_view(paths, edit state) }
  }) catch e {
    return io.report(1, "denimfade: can't use the terminal: {e}")
  }

  // No key has cleared these, so the designer may not have seen them.
  has_failed = print_failures(state.app.notices)

  // If a signal stopped the program, it exits by that signal once main has returned.
  if received is some(signal) { Signals.exit_with_signal(signal) }
  match ending {
    :quit => if has_failed { 1 } else { 0 }
    :interrupted => 130  // as a shell reports Ctrl-C
  }
}

fn rescue(paths: Paths, unsaved: Design, problem: io.Error) -> u8 {
  claim result == 1
  claim storage.rescue(current: unsaved) returned _ or Console.print(unsaved.to_json()) called

  io.print_error("denimfade: can't save: {describe(problem)}")
  path = storage.rescue(paths.out, unsaved) catch e {
    Console.print(unsaved.to_json())
    return io.report(1, "denimfade: can't save a copy either, so the design is printed: {e}")
  }

  io.report(1, "denimfade: your design is in {path} instead")
}

fn main() -> u8 {
  // However the screen ends, the design as it was left there is then saved or rescued.
  claim after run_on_screen(_, ended) returned _ {
    Saved.finish(current: ended.app.design) returned _
      or (rescue(unsaved: ended.app.design) called and result == 1)
  }

  claim after run_on_screen(_, _) returned code { code == 0 or result != 0 }
  claim before Saved.finish(_, _, first, _) {
    any storage.open returned found { found.0 == first }
  }

  options = cli.read<Options>("denimfade") catch e { return cli.report(e) }
  paths = Paths {
    design: options.design.path(),
    out: if options.out is some(folder) { folder.path() } else { "exports" },
  }

  is_record = job.is_record(paths.design) catch e { return io.report(1, "denimfade: {e}") }
  if is_record {
    return io.report(
      1,
      "denimfade: {paths.design} is a job's record. Copy it elsewhere to work on it.",
    )
  }

  (opened, saved) = storage.open(paths.design, () => {
    if options.blank { Design { ..sample.wash(), shapes: [] } } else { sample.wash() }
  }) catch e {
    return match e {
      io.Error(problem) => io.report(1, "denimfade: {problem}")
      json.Error(problem) =>
        io.report(1, "denimfade: {paths.design} isn't a valid design: {problem}")
      design.StrayTrim(problem) =>
        io.report(1, "denimfade: {paths.design} isn't a valid design: {problem}")
    }
  }

  var state = State { app: App.new(opened), saved }
  exit_code = run_on_screen(paths, edit state)

  // The work is saved however the screen ended.
  state.saved.finish(paths.design, opened, state.app.design) catch e {
    return rescue(paths, state.app.design, e)
  }

  exit_code
}

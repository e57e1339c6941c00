// The time that a design is on the screen: it runs the view in the terminal, and saves as it goes.
import io
import screen_io { ScreenIo }
import terminal
import extra/term_ui as ui
import extra/tui { Style }
import ./app { App }
import ./exporting { DiskExporter, Exporter }
import ./notices { Notices }
import ./stopping
import ./storage { Paths, Saved }
import ./typing { TimedScreen }
import ./view

// How long the program has to finish after a signal such as SIGTERM. The last save comes after the
// keys that are waiting and any export, which can take minutes on a large grid.
const time_to_stop = 10m
const save_interval = 500ms

// `save_problem` is empty unless the latest save failed.
pub data State { app: App, saved: Saved, save_problem: Text = "" }

// Takes over the terminal, runs the view until it ends, and then puts the terminal back. Returns
// the exit code.
pub fn run(paths: Paths, edit state: State) -> u8 {
  claim after terminal.full_screen(_) returned _ {
    print_failures(state.app.notices) returned false
      or (print_failures(state.app.notices) returned true and result != 0)
  }

  (ending, received) = terminal.full_screen(time_to_stop, screen => {
    with ScreenIo = screen.io() { run_view(paths, edit state) }
  }) catch e {
    return io.report(1, "denimfade: can't use the terminal: {e}")
  }

  // No key has cleared these, so the designer may not have seen them.
  has_failed = print_failures(state.app.notices)

  // If a signal stopped the program, it exits by that signal once main has returned.
  if received is some(signal) { Signals.exit_with_signal(signal) }
  match ending {
    :quit => if has_failed { 1 } else { 0 }
    :interrupted => 130  // as a shell reports Ctrl-C
  }
}

// Runs the view on the caller's terminal, until a key or a request to stop ends it.
fn run_view(paths: Paths, edit state: State) -> ui.Ending {
  with ScreenIo = TimedScreen {} {
    stopping.shield_from_signals(
      () => ui.run(
        edit state,
        ui.Options { uses_mouse: false, uses_alt: false },
        (edit draft, edit provider) => with ui.View = edit provider { show(paths, edit draft) },
      )
    )
  }
}

fn show(paths: Paths, edit state: State) {
  with Exporter = DiskExporter { paths, saved: state.saved } { view.show(edit state.app) }
  autosave(paths, edit state)
}

// The designer can go on working after a failure, and the save is tried again.
fn autosave(paths: Paths, edit state: State) {
  if not state.saved.is_behind(state.app.design) { return }
  if ui.every("save", save_interval) {
    state.save_problem.clear()
    state.saved.catch_up(paths.design, state.app.design) catch e {
      state.save_problem = storage.describe(e)
    }
  }

  if not state.save_problem.is_empty() {
    ui.text("Not saved: {state.save_problem}", style: Style { color: :red, bold: true })
  }
}

// Returns whether there were any.
fn print_failures(uncleared: Notices) -> Bool {
  claim every notice in uncleared.shown {
    if notice.kind is :failure(_) { io.print_error(notice.text) called and result }
  }

  for notice in uncleared.shown {
    if notice.is_failure() { io.print_error(notice.text) }
  }

  uncleared.shown.any(notice => notice.is_failure())
}

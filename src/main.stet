// denimfade DESIGN [--out FOLDER] [--blank]
//
// Designs laser fades for jeans. The design is saved in its file as it changes.
import cli
import file_changes { Snapshot }
import file_trees
import io
import extra/term_ui as ui
import ./app { App }
import ./design { Design }
import ./dialogs
import ./export_folder
import ./job
import ./sample
import ./session
import ./storage { Paths, Saved }

// Designs laser fades for jeans. If there's no file DESIGN, it's made from a sample.
data Options {
  design: cli.File,
  out: cli.File?,  // the folder for what the program writes (default: exports)
  blank: Bool,     // start a new design with no shapes
}

Options is cli.Cli { design as "DESIGN", out as "--out FOLDER" }

// **Told first.** A design is only exported from the question, after a `y`. If a warning is due for
// that same design and fabric, it's only exported after that warning and an `h`.
claim before job.export(_, design, choice) inside dialogs.confirm_export {
  any dialogs.limit_warning(asked, asked_choice, _) returned warning {
    asked == design
      and asked_choice == choice
      and if warning is some(text) {
        ui.text(text) called and ui.is_pressed(:char('h')) returned true
      } else {
        ui.is_pressed(:char('y')) returned true
      }
  }
}

// Keys that are typed ahead are handled before the question is drawn. So the key that answers it
// every day never exports a design that's over the limit.
claim before job.export(_, design, choice) inside dialogs.confirm_export {
  ui.is_pressed(:char('y')) never returned true
    or dialogs.limit_warning(design, choice) returned none
}

// **Nothing is overwritten.** A file is written only under a new name, in a new job or strip, or by
// the save that first checks for other people's changes.
claim never uses files except [
  files.read,
  io.make_folders,
  io.lock,
  io.save_new,
  file_trees.save_tree_with,
  export_folder.add_file,
  Snapshot.replace_if_unchanged,
]

claim before file_trees.save_tree_with(_, options, _) { not options.replace_target }
claim never uses Snapshot.replace_if_unchanged except [Saved.catch_up]

// **A job's record.** A design's file is only opened or made once it's known not to be one.
claim before storage.open(path, _) { job.is_record(path) returned false }

pub fn main() -> u8 {
  // However the screen ends, the design as it was left there is then saved or rescued.
  claim after session.run(_, ended) returned _ {
    Saved.finish(current: ended.app.design) returned _
      or (rescue(unsaved: ended.app.design) called and result == 1)
  }

  claim after session.run(_, _) returned code { code == 0 or result != 0 }
  claim before Saved.finish(_, _, first, _) {
    any storage.open returned found { found.0 == first }
  }

  options = cli.read<Options>("denimfade") catch e { return cli.report(e) }
  paths = Paths {
    design: options.design.path(),
    out: if options.out is some(folder) { folder.path() } else { "exports" },
  }

  is_record = job.is_record(paths.design) catch e { return io.report(1, "denimfade: {e}") }
  if is_record {
    return io.report(
      1,
      "denimfade: {paths.design} is a job's record. Copy it elsewhere to work on it.",
    )
  }

  (opened, saved) = storage.open(paths.design, () => {
    if options.blank { Design { ..sample.new_design(), shapes: [] } } else { sample.new_design() }
  }) catch e {
    if e is io.Error(problem) { return io.report(1, "denimfade: {problem}") }
    return io.report(1, "denimfade: {paths.design} isn't a valid design: {e}")
  }

  var state = session.State { app: App.new(opened), saved }
  exit_code = session.run(paths, edit state)

  // The work is saved however the screen ended.
  state.saved.finish(paths.design, opened, state.app.design) catch e {
    return rescue(paths, state.app.design, e)
  }

  exit_code
}

fn rescue(paths: Paths, unsaved: Design, problem: io.Error) -> u8 {
  claim result == 1
  claim storage.rescue(current: unsaved) returned _ or Console.print(unsaved.to_json()) called

  io.print_error("denimfade: can't save: {storage.describe(problem)}")
  path = storage.rescue(paths.out, unsaved) catch e {
    Console.print(unsaved.to_json())
    return io.report(1, "denimfade: can't save a copy either, so the design is printed: {e}")
  }

  io.report(1, "denimfade: your design is in {path} instead")
}

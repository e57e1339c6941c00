// Carries out the designer's request for a job or a test strip, and says how it went.
import file_trees
import io
import ./app { App }
import ./design { Design, FabricChoice }
import ./export_folder { Exported }
import ./job
import ./missing
import ./notices { Notice }
import ./storage { Paths, Saved }
import ./strip

// The view exports through this, so that its tests need no disk.
pub port Exporter {
  export_job(design: Design, choice: FabricChoice) within forever -> Notice
  export_strip(design: Design, choice: FabricChoice) within forever -> Notice
}

// The screen is shielded from signals, and a provider gives every failure as a notice.
const always_answers = "an export is never canceled or timed out"

pub fn request_job(shown: App) -> Notice {
  claim before Exporter.export_job(design, choice) { is_shown(shown, design, choice) }

  :ok(notice) = Exporter.export_job(shown.design, shown.fabric_choice) else panic(always_answers)
  notice
}

pub fn request_strip(shown: App) -> Notice {
  claim before Exporter.export_strip(design, choice) { is_shown(shown, design, choice) }

  :ok(notice) = Exporter.export_strip(shown.design, shown.fabric_choice) else panic(always_answers)
  notice
}

spec fn is_shown(shown: App, design: Design, choice: FabricChoice) -> Bool {
  design == shown.design and choice == shown.fabric_choice
}

pub data DiskExporter { paths: read Paths, saved: read Saved }

pub DiskExporter is Exporter {
  fn export_job(self, design: Design, choice: FabricChoice) -> Exporter.export_job {
    claim before job.export(_, exported, exported_choice) {
      exported == design
        and exported_choice == choice
        and last Saved.is_changed_by_others returned false
    }

    :ok(@attempt(() => {
      exported = job.export(@paths.out, design, choice)
      notice_of(
        exported,
        if missing.lines(design).is_empty() { none } else { "Some shapes mark nothing" },
      )
    }))
  }

  fn export_strip(self, design: Design, choice: FabricChoice) -> Exporter.export_strip {
    claim before strip.export(_, exported, cell_mm) {
      exported == design.fabric_of(choice)
        and cell_mm == design.laser.cell_mm
        and last Saved.is_changed_by_others returned false
    }

    // **A strip changes nothing else.** All that it writes is a new folder.
    claim never uses files except [
      files.read,
      io.make_folders,
      io.lock,
      file_trees.save_tree_with,
      export_folder.add_file,
    ]

    fabric = design.fabric_of(choice)
    :ok(@attempt(() => {
      if fabric.swatches.is_empty() { return not_exported("this fabric has no swatches.") }
      exported = strip.export(@paths.out, fabric, design.laser.cell_mm)
      is_over_limit = strip.squares(fabric).any(square => square.is_over_limit())
      notice_of(exported, if is_over_limit { "Some squares are held at the limit" } else { none })
    }))
  }
}

// Runs `export`, unless someone else has changed the design's file. They may have lowered the
// limit, moved a rivet or changed a swatch.
fn DiskExporter.attempt<E: Shown>(self, export: fn() -> Notice fails E) -> Notice {
  {
    if @saved.is_changed_by_others(@paths.design) {
      return not_exported("the design's file has changed. Quit, and open it again.")
    }

    export()
  } catch e {
    not_exported("{e}")
  }
}

fn not_exported(reason: Str) -> Notice { notices.failure("Not exported: {reason}") }

// `warning` is something that the report says more about.
fn notice_of(exported: Exported, warning: Str?) -> Notice {
  folder = exported.folder.display()
  ending = if warning is some(text) { ". {text}: see report.txt." } else { "" }
  if exported.is_durable {
    notices.success("Exported to {folder}{ending}")
  } else {
    notices.failure("The disk failed after writing {folder}, so a power cut may lose it{ending}")
  }
}

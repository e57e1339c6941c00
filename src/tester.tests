// Runs the view with no terminal and no disk, for the tests of screens and keys.
import tasks
import extra/term_ui as ui
import ./app { App }
import ./design { Design, FabricChoice }
import ./exporting { Exporter }
import ./fixtures { doll_design }
import ./notices
import ./shape { Shape }
import ./typing { Typing }
import ./view

pub data Tester { state: App, session: ui.Session }

pub fn Tester.of(design: Design, size: (Int, Int) = (80, 24)) -> Tester {
  Tester { state: App.new(design), session: ui.Session.new(size) }
}

// It has the doll's jeans, and these shapes.
pub fn Tester.new(shapes: [Shape]) -> Tester { Tester.of(doll_design(shapes)) }

// Returns the text on the screen after these keys. They're all pressed at once, and long enough
// after the last screen for that to have been seen.
pub fn Tester.press(edit self, keys: Str) -> Text {
  _ = tasks.sleep(1s)
  Typing.add_keys(copy keys.bytes, Clock.monotonic())
  expect Typing.next_keys() == keys.bytes
  @session.send_keys(keys)
  frame = @session.render((edit provider) => {
    with ui.View = edit provider, Exporter = FakeExporter {} { view.show(edit @state) }
  })

  Typing.add_frame(Clock.monotonic())
  frame.text()
}

// Lets the other sizes be surveyed.
pub fn Tester.rest(edit self) -> Text {
  for _ in @state.design.sizes {
    _ = @press("")
    @session.advance(view.survey_interval)
  }

  @press("")
}

pub fn Tester.shapes(self) -> List<Shape> { @state.design.shapes }

pub fn Tester.held(self) -> Shape { @state.held_shape() else panic("no shape is held") }

pub fn Tester.depths(self) -> List<Int> { fixtures.depths_of(@state.design) }

type FakeExporter {}

FakeExporter is Exporter {
  fn export_job(self, _wash: Design, _choice: FabricChoice) -> Exporter.export_job {
    :ok(notices.success("Sent."))
  }

  fn export_strip(self, design: Design, choice: FabricChoice) -> Exporter.export_strip {
    :ok(notices.success("A strip of {design.fabric_of(choice).name}."))
  }
}

// Returns the lines of the sidebar.
pub fn sidebar_of(screen: Text) -> List<Text> {
  screen.lines()[1..23]
    .map(line => line.pad_end(80).char_list()[54..].map(c => "{c}").join(""))
    .map(line => Text(line.trim_end()))
}

// Returns the words inside the dialog's border.
pub fn dialog_words(screen: Text) -> Text {
  plain = screen.replace("┃", "│")
  inside = plain.lines().filter_map(line => line.split_text("│").get(1))
  inside.flat_map(line => line.words().list()).join(" ")
}

// Returns a column of the question's table, counted from its right, for the sample's sizes.
pub fn table_column(screen: Text, from_right: Size) -> List<Text> {
  screen.lines().filter(line => line.contains(" min ") and line.contains(" W")).map(line => {
    Text(dialog_words(line).words().list().reversed()[from_right])
  })
}

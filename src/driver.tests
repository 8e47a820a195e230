// Runs the interface with no terminal, for the tests of what it shows.
import extra/term_ui as ui
import extra/tui
import ./app { App }
import ./fixtures { sample }
import ./records { Records }
import ./view

pub const up = "\x1b[A"
pub const down = "\x1b[B"
pub const right = "\x1b[C"
pub const left = "\x1b[D"
pub const escape = "\x1b"

// Marks the sample's three faded cartons bad.
pub const mark_three = "/401\rb/403\rb/404\rb"

pub data Driver { app: App, session: ui.Session }

pub fn Driver.new(take loaded: Records, width: Int = 80, height: Int = 24) -> Driver {
  Driver.of(App.new(loaded), width, height)
}

pub fn Driver.of(take app: App, width: Int = 80, height: Int = 24) -> Driver {
  Driver { app, session: ui.Session.new((width, height)) }
}

pub fn Driver.draw(edit self) -> tui.Frame {
  @session.render((edit provider) => with ui.View = edit provider { view.show(edit @app) })
}

// Esc is always a key of its own here, as if a pause followed it, and never stands for Alt.
pub fn Driver.press(edit self, keys: Str) -> tui.Frame {
  @session.send_keys(keys, uses_alt: false)
  @draw()
}

// Leaves out the borders, and has one space between words. Given a whole screen, it joins the
// lines, so that text which was wrapped can be found.
pub fn squeeze(text: Str) -> Text { text.replace("│", " ").words().list().join(" ") }

// No note of the sample's is cut short at this width.
const wide = 100

// Each line is squeezed.
pub fn screen_after(keys: Str, take loaded: Records = sample(), width: Int = wide) -> Text {
  var driver = Driver.new(loaded, width)
  driver.press(keys).text().lines().map(line => squeeze(line)).join("\n")
}

pub fn selection_after(keys: Str, take loaded: Records = sample()) -> Text {
  var driver = Driver.new(loaded, wide)
  squeeze(ui.highlighted_text(driver.press(keys)))
}

// What's said of gaps above the table on a page or in a file.
pub fn warnings_in(list: Str) -> List<Text> {
  (heading, _) = list.cut_text("Weight")
  heading.lines().map(line => squeeze(line)).filter(line => line.contains("incomplete"))
}

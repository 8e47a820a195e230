// A Session runs the view with no terminal.
import ./fixtures { sample }
import ./records

const down = "\x1b[B"
const escape = "\x1b"

fn render(edit session: ui.Session, edit app: App) -> tui.Frame {
  session.render((edit provider) => with ui.View = edit provider { show(edit app) })
}

fn frame_after(keys: Str) -> tui.Frame {
  var app = App.new(sample()), session = ui.Session.new((80, 24))
  session.send_keys(keys, uses_alt: false)
  render(edit session, edit app)
}

// Leaves out the borders, and has one space between words.
fn tidy(line: Str) -> Text { line.replace("│", " ").words().list().join(" ") }

fn screen_after(keys: Str) -> Text {
  frame_after(keys).text().lines().map(line => tidy(line)).join("\n")
}

fn selection_after(keys: Str) -> Text { tidy(ui.highlighted_text(frame_after(keys))) }

test "the first page lists every lot" {
  expect screen_after("").contains("22 of 22 lots")
  expect selection_after(down).starts_with("Y-102 yarn lot 150 kg")
}

test "a lot is found by its name, customer or note" {
  expect selection_after("/c-402\r").starts_with("C-402 carton 46.5 kg")
  expect screen_after("/harbor").contains("3 of 22 lots")
  expect selection_after("/loom 2{down}").starts_with("R-203")
}

test "a letter that's typed into the search isn't a command" {
  expect screen_after("/q").contains("No lot matches.")
  expect screen_after("/q{escape}/").contains("22 of 22 lots")
}

test "the lot with exactly the typed name is selected" {
  lots = "lot,stage,kg,customer\nC-10,carton,1,\nC-1,carton,1,"
  var app = App.new(records.read(lots, "from,to,kg"))
  app.search("c-1")
  expect app.rows == [0, 1] and app.selected == 1
}

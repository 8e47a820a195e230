// Types into the built program, PROGRAM, on a terminal of its own, and checks what it draws.
//
// It follows the example in README.md. Whole screens are tested in src/view.tests.
import exec
import io
import net
import settings
import tasks
import extra/tui

const sample_lots: Str = embed "../sample/lots.csv"
const sample_transfers: Str = embed "../sample/transfers.csv"

// Plays the program's output on `screen`, which is a terminal emulator, until that shows `text`.
fn wait_for(terminal: net.Conn, edit screen: tui.Pane, text: Str) {
  while not screen.frame(0).text().contains(text) {
    output = tasks.limit_waits(10s, () => terminal.next()) catch _ { none }
    _ = screen.push(output else panic("it didn't show {text}, but {screen.frame(0).text()}"))
  }
}

fn main() {
  program = settings.program("PROGRAM") else panic("PROGRAM isn't set")
  options = exec.Start {
    input: :terminal,
    output: :terminal,
    rows: 24,
    columns: 80,
    input_permit: exec.any_input(),
  }

  io.save("lots.csv", sample_lots)
  io.save("transfers.csv", sample_transfers)
  :started(child) =
    exec.start("{program} lots.csv transfers.csv", options) else panic("it didn't start")
  terminal = Exec.stream(child, :input) else panic("it has no terminal")
  var screen = tui.Pane.new(80, 24, 0)
  wait_for(terminal, edit screen, "22 of 22 lots")
  terminal.add("/401\r".bytes)
  wait_for(terminal, edit screen, "1 of 22 lots")
  terminal.add("b/403\rb/404\rbs".bytes)
  wait_for(terminal, edit screen, "Sources that every bad carton shares")
  terminal.add("ap".bytes)
  wait_for(terminal, edit screen, "Saved for printing as affected-R-202.txt")
  if not io.read_text("affected-R-202.txt").contains("C-405") { panic("the list lacks a carton") }
  terminal.add("q".bytes)

  // Read to the end, since it can't end while the terminal's buffer is full.
  while tasks.limit_waits(10s, () => terminal.next()) is not none {}
  if not exec.wait_for_end(child) is :exited(0) { panic("it didn't end cleanly") }
}

// Runs the built program, PROGRAM, on a terminal of its own, for the scripts here.
import exec
import settings
import tasks
import extra/tui

// The pane is a terminal emulator, on which the program's output is played.
pub type Screen { child: exec.Child, pane: tui.Pane }

// Loads lots.csv and transfers.csv.
pub fn start() -> Screen {
  program = settings.program("PROGRAM") else panic("PROGRAM isn't set")
  options = exec.Start {
    input: :terminal,
    output: :terminal,
    rows: 24,
    columns: 80,
    input_permit: exec.any_input(),
  }

  :started(child) =
    exec.start("{program} lots.csv transfers.csv", options) else panic("it didn't start")
  Screen { child, pane: tui.Pane.new(80, 24, 0) }
}

pub fn Screen.text(self) -> Text { @pane.frame(0).text() }

// Types the keys, and returns how long it took for the screen to show `expected`.
pub fn Screen.press(edit self, keys: Str, expected: Str) -> Duration {
  began = Clock.monotonic()
  terminal = Exec.stream(@child, :input) else panic("it has no terminal")
  terminal.add(keys.bytes)
  while @pane.is_updating() or not @text().contains(expected) {
    output = tasks.limit_waits(10s, () => terminal.next()) catch _ { none }
    _ = @pane.push(output else panic("it didn't show {expected}, but {@text()}"))
  }

  Clock.monotonic() - began
}

pub fn Screen.quit(edit self) {
  terminal = Exec.stream(@child, :input) else panic("it has no terminal")
  terminal.add("q".bytes)

  // Read to the end, since it can't end while the terminal's buffer is full.
  while tasks.limit_waits(10s, () => terminal.next()) is not none {}
  if not exec.wait_for_end(@child) is :exited(0) { panic("it didn't end cleanly") }
}

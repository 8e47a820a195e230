// Types into the built program, and checks what it draws.
//
// It follows the example in README.md. Whole screens are tested in src/view.tests.
import io
import ./screen

const sample_lots: Str = embed "../sample/lots.csv"
const sample_transfers: Str = embed "../sample/transfers.csv"

fn main() {
  io.save("lots.csv", sample_lots)
  io.save("transfers.csv", sample_transfers)
  var program = screen.start()
  _ = program.press("", "22 of 22 lots")
  _ = program.press("/401\r", "1 of 22 lots")
  _ = program.press("b/403\rb/404\rbs", "Sources that every bad carton shares")
  _ = program.press("ap", "Saved for printing as affected-R-202.txt")
  if not io.read_text("affected-R-202.txt").contains("C-405") { panic("the list lacks a carton") }
  program.quit()
}

// Types into the built program, and checks what it draws.
//
// It follows the example in README.md. Whole screens are tested in src/.
import io
import ./screen

const sample_lots: Str = embed "../sample/lots.csv"
const sample_transfers: Str = embed "../sample/transfers.csv"

const expected_list = """
  Cartons made from roll R-202
  5 cartons, 222 kg: 4 shipped to 2 customers, 1 not shipped.

  Carton   Weight  Mark  Customer
  C-401     46 kg  bad   Harbor Hotels
  C-403     46 kg  bad   Harbor Hotels
  C-404   45.5 kg  bad   Harbor Hotels
  C-402   46.5 kg        Linen & Co
  C-405     38 kg        (not shipped)

  """

fn main() {
  io.save("lots.csv", sample_lots)
  io.save("transfers.csv", sample_transfers)
  var program = screen.start()
  _ = program.press("", "22 of 22 lots")
  _ = program.press("/401\r", "1 of 22 lots")
  _ = program.press("b/403\rb/404\rbs", "Sources that every bad carton shares")
  _ = program.press("ap", "Saved for printing as affected-R-202.txt")
  printed = io.read_text("affected-R-202.txt")
  if printed != expected_list { panic("the list is {printed}") }
  program.quit()
}

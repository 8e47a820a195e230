// Times the shared sources of the built program, on 200,000 cartons from several packing lines.
import io
import ./screen { Screen }

// The lots are numbered in this order.
table Kind | prefix: Str | stage: Str | count: Int | kg: Int {
  yarn     | "Y-"        | "yarn"     | 1000       | 10_000
  roll     | "R-"        | "roll"     | 100_000    | 100
  batch    | "D-"        | "batch"    | 10_000     | 1000
  carton   | "C-"        | "carton"   | 200_000    | 48
}

data Transfer { from: Text, to: Text, kg: Int }

fn transfers_of(lines: Int) -> List<Transfer> {
  var transfers = List<Transfer>()
  for roll in 0..Kind.roll.count {
    transfers.push(Transfer { from: "Y-{roll / 100}", to: "R-{roll}", kg: 100 })
    for batch in [roll / 20 * 2, roll / 20 * 2 + 1] {
      transfers.push(Transfer { from: "R-{roll}", to: "D-{batch}", kg: 50 })
    }
  }

  // Every tenth carton passes some on to the next such carton on its line.
  var last_on = Map<Int, Int>()
  for carton in 0..Kind.carton.count {
    transfers.push(Transfer { from: "D-{carton / 20}", to: "C-{carton}", kg: 48 })
    if carton % 10 != 0 { continue }
    line = carton / 20 % lines
    if last_on.get(line) is some(last) {
      transfers.push(Transfer { from: "C-{last}", to: "C-{carton}", kg: 5 })
    }

    last_on[line] = carton
  }

  transfers
}

fn save_records(transfers: [Transfer]) {
  var lots = List<Text>()
  for kind in Kind.all {
    for number in 0..kind.count { lots.push("{kind.prefix}{number},{kind.stage},{kind.kg},\n") }
  }

  rows = transfers.map(transfer => "{transfer.from},{transfer.to},{transfer.kg}\n")
  io.save("lots.csv", "lot,stage,kg,customer\n" + lots.join(""), durable: false)
  io.save("transfers.csv", "from,to,kg\n" + rows.join(""), durable: false)
}

// Each row's lot, its good cartons and all its cartons.
fn rows_on(program: Screen) -> List<(Text, Text, Text)> {
  program.text()
    .lines()
    .map(line => line.replace("│", " ").words().map(word => Text(word)))
    .filter(words => words.size > 2 and Kind.all.any(kind => words[0].starts_with(kind.prefix)))
    .map(words => (words[0], words[words.size - 2], words[words.size - 1]))
}

// Opens the page, comes back to it and marks a carton on it. Returns the rows that it opened with.
fn time_page(name: Str) -> List<(Text, Text, Text)> {
  var program = screen.start()
  loading = program.press("", "311,000 lots")
  _ = program.press("/C-199990\rb\r", "Tracing carton C-199990")
  opening = program.press("s", "All cartons")
  if program.text().contains("missing") { panic("{name}: there's a warning, but no gap") }
  rows = rows_on(program)
  _ = program.press("\r", "Tracing")
  going_back = program.press("\x1b", "All cartons")
  marking = program.press("b", "2 bad")
  program.quit()

  // Loading shows how slow or busy this machine is.
  times = "loading {loading}, opening {opening}, going back {going_back}, marking {marking}"
  if max(opening, max(going_back, marking)) > max(2s, loading * 4) { panic("{name}: {times}") }
  Console.print("{name}: {times}")
  rows
}

fn main() {
  save_records(transfers_of(2))
  rows = time_page("2 lines")
  if rows[..3] != [("C-199980", "0", "2"), ("C-199950", "0", "3"), ("C-199940", "0", "4")] {
    panic("the first rows are {rows}")
  }
}

// Times the shared sources of the built program, on 200,000 cartons from several packing lines,
// and compares the counts at each end of the page with a plain search.
import io
import random
import ./screen { Screen }

table Kind | prefix: Str | stage: Str | count: Int | kg: Int {
  yarn     | "Y-"        | "yarn"     | 1000       | 10_000
  roll     | "R-"        | "roll"     | 100_000    | 100
  batch    | "D-"        | "batch"    | 10_000     | 1000
  carton   | "C-"        | "carton"   | 200_000    | 48
}

data Transfer { from: Text, to: Text, kg: Int }

// Which batches a roll is split between, other than its own.
type Split = pair | one_on_each_line | any_nearby | any_at_all

data Pattern {
  lines: Int,
  split: Split = :pair,
  // Batches go to the lines at random, and the rows of both files are in no order.
  is_shuffled: Bool = false,
  // A carton that passes some on along its line also tops up its neighbor.
  has_branches: Bool = false,
  // Each batch is partly re-dyed in the next one on its line.
  is_redyed: Bool = false,
}

fn batches_for(roll: Int, pattern: Pattern, edit rng: random.Rng) -> List<Int> {
  own = roll / 10
  batches: List<Int> = match pattern.split {
    :pair => [own / 2 * 2, own / 2 * 2 + 1]
    :one_on_each_line => List.filled_by(pattern.lines, line => own - own % pattern.lines + line)
    :any_nearby => [own, own + rng.between(1, 8)]
    :any_at_all => [own, rng.below(Kind.batch.count)]
  }

  batches.filter(batch => batch < Kind.batch.count)
}

fn transfers_of(pattern: Pattern, edit rng: random.Rng) -> List<Transfer> {
  var transfers = List<Transfer>()
  for roll in 0..Kind.roll.count {
    transfers.push(Transfer { from: "Y-{roll / 100}", to: "R-{roll}", kg: 100 })
    batches = batches_for(roll, pattern, edit rng)
    for batch in batches {
      transfers.push(Transfer { from: "R-{roll}", to: "D-{batch}", kg: 100 / batches.size })
    }
  }

  // Every tenth carton passes some on to the next such carton on its line.
  var last_on = Map<Int, Int>()
  for batch in 0..Kind.batch.count {
    line = if pattern.is_shuffled { rng.below(pattern.lines) } else { batch % pattern.lines }
    if pattern.is_redyed and last_on.get(line) is some(last) {
      transfers.push(Transfer { from: "D-{last / 20}", to: "D-{batch}", kg: 5 })
    }

    for carton in batch * 20..batch * 20 + 20 {
      transfers.push(Transfer { from: "D-{batch}", to: "C-{carton}", kg: 48 })
      if carton % 10 != 0 { continue }
      if last_on.get(line) is some(last) {
        from = "C-{last}"
        transfers.push(Transfer { from, to: "C-{carton}", kg: 5 })
        if pattern.has_branches { transfers.push(Transfer { from, to: "C-{last + 1}", kg: 1 }) }
      }

      last_on[line] = carton
    }
  }

  transfers
}

fn save_records(transfers: [Transfer], is_shuffled: Bool, edit rng: random.Rng) {
  var lots = List<Text>()
  for kind in Kind.all {
    for number in 0..kind.count { lots.push("{kind.prefix}{number},{kind.stage},{kind.kg},\n") }
  }

  var rows = transfers.map(transfer => "{transfer.from},{transfer.to},{transfer.kg}\n")
  if is_shuffled {
    rng.shuffle(edit lots)
    rng.shuffle(edit rows)
  }

  io.save("lots.csv", "lot,stage,kg,customer\n" + lots.join(""), durable: false)
  io.save("transfers.csv", "from,to,kg\n" + rows.join(""), durable: false)
}

fn cartons_from(outputs: Map<Text, List<Transfer>>, source: Str) -> Int {
  var found = Set<Text>(), pending: List<Text> = [source]
  while pending.pop() is some(lot) {
    if not found.add(lot) { continue }
    if outputs.get(lot) is some(transfers) { pending.append(transfers.map(step => step.to)) }
  }

  found.count(lot => lot.starts_with(Kind.carton.prefix))
}

// Each row's lot, its good cartons and all its cartons. The borders and scroll bar aren't ASCII.
fn rows_on(program: Screen) -> List<(Text, Text, Text)> {
  program.text()
    .lines()
    .map(line => line.words().filter(word => word.is_ascii()).map(word => Text(word)))
    .filter(words => words.size > 2 and Kind.all.any(kind => words[0].starts_with(kind.prefix)))
    .map(words => (words[0], words[words.size - 2], words[words.size - 1]))
}

// Opens the page, comes back to it and marks a carton on it. Returns its first and last rows.
fn time_page(name: Str) -> List<(Text, Text, Text)> {
  var program = screen.start()
  loading = program.press("", "311,000 lots")
  _ = program.press("/C-199990\rb\r", "Tracing carton C-199990")
  opening = program.press("s", "All cartons")
  if program.text().contains("missing") { panic("{name}: there's a warning, but no gap") }
  var rows = rows_on(program)
  _ = program.press("\r", "Tracing")
  going_back = program.press("\x1b", "All cartons")
  _ = program.press("\x1b[F", "yarn lot")
  rows.append(rows_on(program))
  marking = program.press("\x1b[Hb", "2 bad")
  program.quit()

  // Loading shows how slow or busy this machine is.
  times = "loading {loading}, opening {opening}, going back {going_back}, marking {marking}"
  if max(opening, max(going_back, marking)) > max(2s, loading * 4) { panic("{name}: {times}") }
  Console.print("{name}: {times}")
  rows
}

fn check(pattern: Pattern) -> List<(Text, Text, Text)> {
  var rng = random.new(pattern.lines)
  transfers = transfers_of(pattern, edit rng)
  save_records(transfers, pattern.is_shuffled, edit rng)
  rows = time_page("{pattern}")
  if rows.size < 20 { panic("{pattern}: the rows are {rows}") }

  outputs = transfers.group_by(transfer => transfer.from)
  for (lot, good, cartons) in rows {
    expected = cartons_from(outputs, lot).with_commas()
    if good != "0" or cartons != expected {
      panic("{pattern}: {lot} has {good} good cartons of {cartons}, and not 0 of {expected}")
    }
  }

  rows
}

const other_patterns: List<Pattern> = [
  Pattern { lines: 3 },
  Pattern { lines: 4 },
  Pattern { lines: 4, split: :one_on_each_line, has_branches: true },
  Pattern { lines: 3, split: :any_nearby, is_shuffled: true, is_redyed: true },
  Pattern { lines: 2, split: :any_at_all },
  Pattern { lines: 4, split: :any_at_all, is_shuffled: true },
  Pattern { lines: 1 },
]

fn main() {
  rows = check(Pattern { lines: 2 })
  if rows[..3] != [("C-199980", "0", "2"), ("C-199950", "0", "3"), ("C-199940", "0", "4")] {
    panic("the first rows are {rows}")
  }

  for pattern in other_patterns { _ = check(pattern) }
}

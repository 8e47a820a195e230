import system { FakeDisk }
import ./driver { screen_after }
import ./fixtures { Spelling, reworked_lots, reworked_transfers, sample_lots, sample_transfers }
import ./mill { Kg }
import ./report
import ./small_mill { Slot, Step, lot_at, lot_count, stage_for }
import ./weights

with Fs, Disk, FileInfo, FileControl = FakeDisk.new()

const lots_header = "lot,stage,kg,customer,mark\n"
const three_lots = "{lots_header}Y,yarn,9,,\nR,roll,8,,\nC,carton,7,,\n"

fn mistake_in(lots: Str, transfers: Str) -> Text {
  _ = read(lots, transfers) catch e { return "{e.file.name} {e.line}: {e.message}" }
  "none"
}

fn mistake_in_lots(rows: Str) -> Text { mistake_in("{lots_header}{rows}", "from,to,kg\n") }
fn mistake_in_transfers(rows: Str) -> Text { mistake_in(three_lots, "from,to,kg\n{rows}") }

test "every row of the sample is read" {
  Records { mill, marks, ignored } = read(sample_lots, sample_transfers)
  expect ignored.is_empty()
  expect mill.lots.size == 22 and mill.transfers.size == 28 and marks.size == 22
  expect mill.lots[18]
    == Lot { name: "C-406", stage: :carton, kg: 46, customer: "Alpine Spa", note: "Bath towels" }
  expect marks[17] == :unknown and marks[18] == :good
  expect mill.transfers[13] == Transfer { from: 5, to: 10, kg: 47.5 }
}

test "a spreadsheet's export is read, with its columns in any order" {
  lots = "\u{feff}KG; Lot ;Stage;Customer;Shift\r\n9.25; Y ;yarn;;day\r\n\r\n8;R;roll;;night\r\n"
  mill = read(lots, "To\tFrom\tKg\nr\ty\t8.5\n").mill
  expect mill.lots[0] == Lot { name: "Y", stage: :yarn, kg: 9.25 }
  expect mill.transfers == [Transfer { from: 0, to: 1, kg: 8.5 }]
}

test "a space of any kind beside a heading doesn't hide its column" {
  space = each(" ", "\u{a0}", "\u{202f}", "\u{3000}")
  expect read("lot,stage,kg,customer,Mark{space}\nC,carton,1,,bad", "from,to,kg").marks == [:bad]
}

fn lots_with_batch_of(kg: Str) -> Text {
  "lot;stage;kg;customer\nY-1;yarn;960,5;\nR-1;roll;950.25;\nD-1;batch;{kg};"
}

const transfers_to_batch = "from;to;kg\nY-1;R-1;960,5\nR-1;D-1;950,25"

test "between semicolons, a weight has a decimal comma or a decimal point" {
  heavy = read(lots_with_batch_of("1200"), transfers_to_batch).mill
  expect weights.flagged_lots(heavy) == [2]
  expect report.weight_problems(heavy, 2) == "Weighs 249.75 kg more than it was made from."

  light = read(lots_with_batch_of("1,255"), transfers_to_batch).mill
  expect light.lots[2].kg.units == 1255 and weights.flagged_lots(light).is_empty()
}

test "between semicolons, a point that could mark thousands is refused" {
  expect mistake_in("lot;stage;kg;customer\nD-1;batch;1.200;", "from;to;kg").starts_with("lots 2: ")
  expect mistake_in(lots_with_batch_of("1.200"), transfers_to_batch)
    == "lots 4: column kg: a point before three digits is unclear: for 1.200, write 1200 or 1,2"
  expect mistake_in(lots_with_batch_of(each("1.200,5", "1,200.5", "1.255,5")), transfers_to_batch)
    == "lots 4: column kg: has both a point and a comma"
}

fn sample_with_line_20(kg: Str) -> Text {
  sample_transfers.replace(",", ";").replace("D-301;C-401;48", "D-301;C-401;{kg}")
}

test "between semicolons, a fourth place may be 0 after a point, but not after a comma" {
  loaded = read(sample_lots, sample_with_line_20("48.5000"))
  expect screen_after("/C-401\r\r", loaded).contains("Weighs 46 kg. Made from 48.5 kg.")
  expect mistake_in(sample_lots, sample_with_line_20("48,5000"))
    == "transfers 20: column kg: must be a number with at most 3 decimal places"
}

test "between commas, 1.200 is 1.2 kg" {
  expect read("{lots_header}Y,yarn,1.200,,", "from;to;kg").mill.lots[0].kg.units == 1200
}

test "a mistake in a lot is refused, with its line" {
  expect mistake_in_lots("Y,yarn,1,,\ny,roll,1,,") == "lots 3: y is listed twice"
  expect mistake_in_lots("\u{a0},yarn,1,,") == "lots 2: the lot has no name"
  expect mistake_in_lots("\"Y\n1\",yarn,1,,") == "lots 2: the lot's name has a control character"
  expect mistake_in_lots(each("R,roll,1,Spa,", "R,roll,1,,bad"))
    == "lots 2: R isn't a carton, so it can't have a customer or a mark"
  expect mistake_in_lots("Y,yarn,9000000000000000,,\nZ,yarn,9000000000000000,,")
    == "lots 3: the weights are too large to add up"
}

test "a zero-width space doesn't make another lot" {
  expect mistake_in_lots("C-1,carton,1,,\nC-1\u{200b},carton,1,,") == "lots 3: C-1 is listed twice"
  mill = read("{lots_header}D,batch,1,,\nC-1,carton,1,,", "from,to,kg\nD,C-1\u{200b},1").mill
  expect mill.transfers == [Transfer { from: 0, to: 1, kg: 1 }]
}

test "a cell that doesn't fit its column is refused" {
  expect mistake_in_lots("Y,wool,1,,").starts_with("lots 2: column stage: ")
  expect mistake_in_lots("C,carton,1,,faded").starts_with("lots 2: column mark: ")
  kg = each("", "-1", "heavy", "1.0005", "\"1,200\"")
  expect mistake_in_lots("Y,yarn,{kg},,").starts_with("lots 2: column kg: ")
}

const advice_on_customer = "write the name out, or leave it empty if the carton isn't shipped"

test "a ditto mark or a dash isn't a customer" {
  expect mistake_in_lots("A,carton,1,Spa,\nB,carton,1,{each(`""""`, "-")},")
    == "lots 3: the customer has no letter or digit: {advice_on_customer}"
}

test "a customer's name may be in any script" {
  name = each("3M", "東京")
  expect read("{lots_header}C,carton,1,{name},", "from,to,kg").mill.lots[0].customer == name
}

test "a missing customer column isn't taken to mean that nothing was shipped" {
  expect mistake_in("lot,stage,kg,buyer\nC,carton,1,Spa", "from,to,kg")
    == "lots 1: the first row has to name the columns, and there's no \"customer\""
}

test "two columns can't have the same name, even in another case" {
  (blank_lines, heading) = (each(0, 2), each("KG", "kg"))
  lots = "\n".repeat(blank_lines) + sample_lots.replace(",note\n", ",{heading}\n")
  expect mistake_in(lots, sample_transfers)
    == "lots {1 + blank_lines}: two columns have the same name"
}

test "a mistake in a transfer is refused, with its line" {
  expect mistake_in_transfers("Y,R,1\nY,Q,1") == `transfers 3: there's no lot called "Q"`
  expect mistake_in_transfers("R,Y,1") == "transfers 2: roll R can't go into yarn lot Y"
  expect mistake_in_transfers("R,C,1") == "transfers 2: roll R can't go into carton C"
  expect mistake_in_transfers("Y,R,9000000000000000\nY,R,9000000000000000")
    == "transfers 3: the weights are too large to add up"
  expect mistake_in_transfers("Y,R,1\nY,R").starts_with("transfers 3: ")
}

fn mistake_after_rework(rows: Str) -> Text { mistake_in(reworked_lots, reworked_transfers + rows) }

test "a batch may go into a batch, and a carton into a carton" {
  expect read(reworked_lots, reworked_transfers).mill.transfers.size == 34
}

test "any other transfer that repeats, skips or goes back a stage is refused" {
  (row, message) = each(
    ("R-201,R-202,1", "roll R-201 can't go into roll R-202"),
    ("Y-101,Y-102,1", "yarn lot Y-101 can't go into yarn lot Y-102"),
    ("C-405,D-305,1", "carton C-405 can't go into dye batch D-305"),
    ("R-201,C-410,1", "roll R-201 can't go into carton C-410"),
  )
  expect mistake_after_rework(row) == "transfers 36: {message}"
}

fn loop_at(line: Int, route: Str) -> Text {
  "transfers {line}: this transfer is on a loop ({route}): give the reworked lot a new name"
}

test "a loop is refused, with its lots and the line of a transfer that's on it" {
  expect mistake_after_rework("D-305,D-304,1\nD-305,D-303,1")
    == loop_at(36, "D-305 → D-304 → D-305")
  expect mistake_after_rework("C-412,C-412,{each(1, 0)}") == loop_at(36, "C-412 → C-412")
}

test "a loop's line allows for blank lines and cells of several lines" {
  transfers = "from,to,kg,note\nD1,C1,1,\"a\nb\"\n\nC1,C2,1,\nC2,C1,1,\nC2,C3,1,"
  expect mistake_in(batch_and_cartons, transfers) == loop_at(6, "C2 → C1 → C2")
}

type SmallId = Int where 0 <= it < 6

// The model for loops, which joins routes end to end until there are no more.
fn is_any_in_itself(steps: [(SmallId, SmallId)]) -> Bool {
  var routes = Set.of(steps)
  for via in 0..6 {
    for from in 0..6 {
      for to in 0..6 {
        if routes.has((from, via)) and routes.has((via, to)) { routes.add((from, to)) }
      }
    }
  }

  routes.any(((from, to)) => from == to)
}

test "records are refused exactly when they have a loop, and the message gives a real one" (
  drawn: List<(SmallId, SmallId)>,
  allows_self: Bool,
) {
  stage = each("batch", "carton")
  lots = lots_header + List.filled_by(6, id => "{id},{stage},1,,\n").join("")
  all_steps = drawn.filter(((from, to)) => allows_self or from != to)

  // A long list nearly always has a loop, so this adds its steps until there's one.
  for count in 0..=all_steps.size {
    steps = all_steps[..count]
    rows = steps.map(((from, to)) => "{from},{to},1")
    mistake = mistake_in(lots, "from,to,kg\n{rows.join("\n")}")
    if not is_any_in_itself(steps) {
      expect mistake == "none"
      continue
    }

    // The last step closed every loop. It's also tried first, so that other rows follow it.
    expect_loop(mistake, rows)
    expect_loop(mistake_in(lots, "from,to,kg\n{rows.reversed().join("\n")}"), rows.reversed())
    return
  }
}

fn expect_loop(mistake: Str, rows: [Text]) {
  (_, some(rest)) = mistake.cut('(') else panic("{mistake} names no loop")
  route = rest.cut(')').0
  lots = route.split_text(" → ").list()
  steps = List.filled_by(lots.size - 1, at => "{lots[at]},{lots[at + 1]},1")
  expect lots.first() == lots.last() and steps.all(step => rows.has(step))
  expect mistake == loop_at(2 + (rows.find_last_where(row => row == steps[0]) else -1), route)
}

test "a header with none of the columns is refused for that, whatever its separator" {
  expect mistake_in(three_lots, `"von","nach"`.replace(",", each(",", ";", "\t", "|")))
    == "transfers 1: the first row has to name the columns, and there's no \"from\""
}

test "a file with no header is refused, even if it has one row or none" {
  expect mistake_in(three_lots, each("", "\n\n", "Y,R,1\n"))
    == "transfers 1: the first row has to name the columns, and there's no \"from\""
}

const batch_and_cartons =
  "lot,stage,kg,customer\nD1,batch,30,\nC1,carton,9,\nC2,carton,9,\nC3,carton,9,\n"

const hidden_rows =
  "a cell in quotes runs past this line, and may hide rows: remove the quote or the line break"

test "a transfer can't be lost between two ditto marks" {
  lines = ["from,to,kg,note", "D1,C1,10,navy", `D1,C2,10,"`, `D1,C3,10,"`]
  transfers = lines.join(each("\n", "\r\n")).replace(",", each(",", ";", "\t", "|"))
  expect mistake_in(batch_and_cartons, transfers) == "transfers 3: {hidden_rows}"
}

test "nor can a lot, or a row that follows a quote in the header" {
  expect mistake_in_lots("A,carton,1,Spa,\nB,carton,1,\",\nC,carton,1,\",bad")
    == "lots 3: {hidden_rows}"
  expect mistake_in(batch_and_cartons, "from,to,kg,\"{each("\n", "\r")}D1,C1,10,\"")
    == "transfers 1: {hidden_rows}"
}

// The sample's lots, with these notes for R-203 on line 8 and for C-409 on line 23.
fn mistake_with_notes(eighth: Str, last: Str) -> Text {
  lots = sample_lots
    .replace("R-203,roll,98,,,Loom 2", "R-203,roll,98,,,{eighth}")
    .replace("Linen & Co,,Hand towels", "Linen & Co,,{last}")
  mistake_in(lots, sample_transfers)
}

test "a ditto mark is blamed on its own line, and not on the next quoted cell's" {
  last = each(`"Hand towels, sand"`, `", sand"`, "Hand towels")
  expect mistake_with_notes(`"`, last).starts_with("lots 8: ")
  expect mistake_with_notes("Loom 2", last) == "none"

  transfers = ["from,to,kg,note", `D1,C1,9,"`, "D1,C2,9,", "D1,C3,9,{last}"].join("\n")
  expect mistake_in(batch_and_cartons, transfers).starts_with("transfers 2: ")
}

test "text after a closing quote is blamed on the line where that cell begins" {
  expect mistake_with_notes("Loom 2", `"Hand towels" sand`)
    == "lots 23: there's text after a cell's closing quote"

  // A cell of two lines comes first in this row.
  transfers = "from,to,kg,note,shift\nD1,C1,9,\"a\nb\",{each(`"`, `"c" d`)}\nD1,C2,9,\"e\","
  expect mistake_in(batch_and_cartons, transfers).starts_with("transfers 3: ")
}

test "a mistake in the header is blamed on its line, after any blank ones" {
  header = each("from,to", "from,to,kg,\"a,\nb\"", "note,from,to,kg,\"\n\", sand\",Y,R,1,")
  expect mistake_in(three_lots, "\n\n{header}\n").starts_with("transfers 3: ")
}

// Each of these could also be a ditto mark before a cell that begins with a line break.
test "a row that's valid isn't blamed for a quote on the next line" {
  expect mistake_in(three_lots, "from,to,kg,\",\"\nlate\"")
    == "transfers 2: an unquoted cell contains a quote"
  expect mistake_in(three_lots, "note,from,to,kg,shift\n,Y,R,1,\"\n\"\nlate\",Y,R,1,")
    == "transfers 4: an unquoted cell contains a quote"
}

test "a cell may have a line break or a separator, if it doesn't have both" {
  note = each("Navy\nthen teal", "Navy, then teal")
  expect read("lot,stage,kg,customer,note\nD,batch,1,,\"{note}\"", "from,to,kg").mill.lots[0].note
    == note
}

test "the commas in an address of several lines aren't taken for the separator" {
  address = "Spa, Ltd\n1, Quay St\nDover, Kent\nCT1, UK"
  lots = "lot;stage;kg;customer\nC;carton;1;\"{address}\""
  expect read(lots, "from,to,kg").mill.lots[0].customer == address.replace("\n", " ")
}

test "any text is read or refused" (lots: Text, transfers: Text) {
  _ = mistake_in_lots(lots)
  _ = mistake_in_transfers(transfers)
  _ = mistake_in(lots, transfers)
}

// The rest of these tests write files from plain values, and expect to read those values back.
data LotFacts { grams: u32, customer: Customer, mark: Mark, note: Phrase }
data TransferFacts { step: Step, from: Slot, to: Slot, grams: u32, note: Phrase }
data Layout { separator: Choice, first_column: u8, is_windows: Bool, has_blank_lines: Bool }

type Choice = Int where 0 <= it <= 3
type Phrase = Int where 0 <= it < phrases.size
type Customer = Int where 0 <= it < customers.size

const allowed_separators: List<csv.Separator> = [',', ';', '\t', '|']
const phrases: List<Text> = ["", "Spa", "Müller, Sons; Co", "a|b\tc", `30" wide`, `"`, "two\nlines"]
const customers: List<Text> = phrases.filter(phrase => phrase != `"`)

fn lot_of(id: LotId, facts: LotFacts) -> Lot {
  stage = stage_for(id)
  customer = if stage == :carton { customers[facts.customer] } else { "" }
  Lot { name: "Lot {id}", stage, kg: Kg.units(facts.grams), customer, note: phrases[facts.note] }
}

fn mark_of(id: LotId, facts: LotFacts) -> Mark {
  if stage_for(id) == :carton { facts.mark } else { :unknown }
}

fn transfer_of(facts: TransferFacts) -> Transfer {
  (from, to) = (lot_at(facts.step.from, facts.from), lot_at(facts.step.to, facts.to))
  Transfer { from, to, kg: Kg.units(facts.grams) }
}

fn kg_cell(grams: u32, layout: Layout) -> Text {
  mark = if allowed_separators[layout.separator] == ';' { "," } else { "." }
  "{grams / 1000}{mark}{Int(grams % 1000).zero_pad(3)}"
}

fn quoted(cell: Str) -> Text { "\"{cell.replace("\"", "\"\"")}\"" }

fn on_one_line(cell: Str) -> Text { cell.replace("\n", " ").replace("\t", " ") }

fn file_of(rows: [List<Text>], layout: Layout) -> Text {
  line_end = if layout.is_windows { "\r\n" } else { "\n" }
  lines = rows.map(row => {
    first = layout.first_column % row.size
    (row[first..] + row[..first]).join("{Char(allowed_separators[layout.separator])}")
  })

  start = if layout.is_windows { "\u{feff}" } else { "" }
  start + lines.join(line_end.repeat(if layout.has_blank_lines { 2 } else { 1 }))
}

fn lots_file(lots: [LotFacts], layout: Layout) -> Text {
  var rows: List<List<Text>> = [["lot", "stage", "kg", "customer", "mark", "note"]]
  for id, facts in lots {
    lot = lot_of(id, facts)
    mark = if mark_of(id, facts) == :unknown { "" } else { facts.mark.name }
    kg = kg_cell(facts.grams, layout)
    rows.push([lot.name, lot.stage.name, kg, quoted(lot.customer), mark, quoted(lot.note)])
  }

  file_of(rows, layout)
}

fn transfers_file(transfers: [TransferFacts], layout: Layout) -> Text {
  var rows: List<List<Text>> = [["from", "to", "kg", "note"]]
  for facts in transfers {
    Transfer { from, to, .. } = transfer_of(facts)
    kg = kg_cell(facts.grams, layout)
    rows.push(["LOT {from}", " lot {to} ", kg, quoted(phrases[facts.note])])
  }

  file_of(rows, layout)
}

test "each row becomes its own lot or transfer" (
  lots: [LotFacts; lot_count],
  transfers: List<TransferFacts>,
  layouts: [Layout; 2],
) {
  records = read(lots_file(lots, layouts[0]), transfers_file(transfers, layouts[1]))
  written = List.filled_by(lot_count, id => lot_of(id, lots[id]))
  expect records.mill.lots == written.map(lot => Lot { ..lot, customer: on_one_line(lot.customer) })
  expect records.marks == List.filled_by(lot_count, id => mark_of(id, lots[id]))
  expect records.mill.transfers == transfers.map(facts => transfer_of(facts))
}

// Returns the grams that a cell is read as in this file, or none if its line is refused. The other
// file has commas.
fn grams_in(file: File, cell: Str, layout: Layout) -> Int? {
  (lots, transfers) = match file {
    :lots => {
      (file_of([["lot", "stage", "kg", "customer"], ["Y", "yarn", cell, ""]], layout), "from,to,kg")
    }
    :transfers => (Text(three_lots), file_of([["from", "to", "kg"], ["Y", "R", cell]], layout))
  }

  mill = read(lots, transfers).mill catch e {
    line = if layout.has_blank_lines { 3 } else { 2 }
    expect e.file == file and e.line == line and e.message.starts_with("column kg: ")
    return none
  }

  if file == :lots { mill.lots[0].kg.units } else { mill.transfers[0].kg.units }
}

type Digit = Int where 0 <= it <= 9

test "a weight is read as it was meant, or refused" (
  kg: u16,
  digits: [Digit; 3],
  is_padded: Bool,
  layout: Layout,
) {
  has_semicolons = allowed_separators[layout.separator] == ';'
  padding = if is_padded { " " } else { "" }
  for file in File.all {
    malformed = ["1.200,5", "1,200.5", "{kg}.200.000", "{kg},200,000", "{kg},2000", "{kg},2001"]
    for number in malformed { expect grams_in(file, quoted(number), layout) is none }
    var fraction = "", grams = 1000 * Int(kg)
    for at, digit in digits {
      fraction.add_int(digit)
      grams += digit * 10.pow(2 - at)
      with_point = grams_in(file, quoted("{padding}{kg}.{fraction}{padding}"), layout)
      with_comma = grams_in(file, quoted("{padding}{kg},{fraction}{padding}"), layout)
      expect with_point == if has_semicolons and fraction.size == 3 { none } else { grams }
      expect with_comma == if has_semicolons { grams } else { none }
    }
  }
}

// Signs of several kinds, and an accent with no letter under it.
const signs: List<Text> = [
  `"`,
  "'",
  "”",
  "\u{3003}",
  "-",
  "—",
  "?",
  "&",
  "_",
  "。",
  "↑",
  "€",
  "\u{301}",
]

const letters_and_digits: List<Text> = ["a", "Z", "7", "ß", "Ж", "ش", "東", "タ", "क", "٣", "５"]

type Sign = Int where 0 <= it < signs.size

test "a customer loads exactly when it's blank, or has a letter or a digit" (
  before: List<Sign>,
  after: List<Sign>,
  is_spaced: Bool,
) {
  letter = each([""] + letters_and_digits)
  parts = before.map(at => signs[at]) + [letter] + after.map(at => signs[at])
  customer = parts.join(if is_spaced { " " } else { "" })
  expect mistake_in_lots("C,carton,1,{quoted(customer)},")
    == if letter.is_empty() and parts.size > 1 {
      "lots 2: the customer has no letter or digit: {advice_on_customer}"
    } else {
      "none"
    }
}

test "a lot can't be listed twice by spelling it another way" (first: Spelling, second: Spelling) {
  expect mistake_in_lots("{first.of("C 1 é")},carton,1,,\n{second.of("C 1 é")},carton,1,,")
    == "lots 3: C 1 é is listed twice"
}

test "a name with nothing to see is blank" (spelling: Spelling) {
  blank = spelling.of(" ")
  expect mistake_in_lots("{blank},carton,1,,") == "lots 2: the lot has no name"
  expect read("{lots_header}C,carton,1,{blank},", "from,to,kg").mill.lots[0].customer == ""
}

test "a line break or a tab is a space in a customer, and is refused in a lot's name" {
  name = quoted("R{each("\n", "\r\n", "\r", "\t", " \t ", "\u{85}", "\u{2028}")}1")
  expect read("{lots_header}C,carton,1,{name},", "from,to,kg").mill.lots[0].customer == "R 1"
  expect mistake_in_lots("{name},roll,1,,") == "lots 2: the lot's name has a control character"

  lots = "{lots_header}Y,yarn,1,,\nR 1,roll,1,,\nD,batch,1,,"
  expect mistake_in(lots, "from,to,kg\n{each("Y,{name}", "{name},D")},1")
    .starts_with("transfers 2: ")
}

test "other names that look alike stay different" {
  (first, second) = each(("IŞIK", "Işık"), ("C 1", "C1"), ("C1", "C\u{200d}1"))
  mill =
    read("{lots_header}{first},carton,1,{first},\n{second},carton,1,{second},", "from,to,kg").mill
  expect report.summary(mill, [0, 1]).contains("2 customers")
}

// Lines that look like the rows of a file with this separator.
fn lookalike(separator: csv.Separator, lines: Int, cells: Int) -> Text {
  List.filled(lines, "a" + "{Char(separator)}a".repeat(cells - 1)).join("\n")
}

test "no heading or cell can pass another separator off as the file's" (
  layout: Layout,
  sizes: [Choice; 4],
) {
  // A cell of several lines can't have the file's own separator.
  other = each(allowed_separators)
  if other == allowed_separators[layout.separator] { return }

  heading = quoted("x{lookalike(other, sizes[0], 2 * sizes[1] + 1)}")
  cell = lookalike(other, sizes[2] + 1, 2 * sizes[3] + 1)
  lots: List<List<Text>> = [
    ["lot", "stage", "kg", "customer", heading],
    ["D", "batch", "1", "", ""],
    ["C", "carton", "1", quoted(cell), ""],
  ]

  transfers: List<List<Text>> = [["from", "to", "kg", heading], ["D", "C", "1", quoted(cell)]]
  mill = read(file_of(lots, layout), file_of(transfers, layout)).mill
  expect mill.lots.map(lot => lot.customer) == ["", on_one_line(cell)]
  expect mill.transfers == [Transfer { from: 0, to: 1, kg: 1 }]
}

// Every way to fill two columns of three rows with these, typed with no thought for CSV's rules.
test "stray quotes never cost a row" {
  cells: List<Text> = ["", `"`, `"navy`, `30"`]
  layout = Layout {
    separator: 0,
    first_column: each(0, 3, 4),
    is_windows: false,
    has_blank_lines: false,
  }

  for choices in 0..4.pow(6) {
    var rows: List<List<Text>> = [["from", "to", "kg", "note", "shift"]]
    for at in 0..3 {
      pair = choices >> (4 * at)
      rows.push(["D1", "C{at + 1}", "10", cells[pair % 4], cells[pair / 4 % 4]])
    }

    records = read(batch_and_cartons, file_of(rows, layout)) catch _ { continue }
    expect records.mill.transfers.map(transfer => transfer.to) == [1, 2, 3]
  }
}

// Cells that are sound once they're quoted, and cells that aren't. A comma stands for the
// separator.
const sound_cells: List<Text> = ["", "Spa", "a, b", ", sand", `30" wide`, "two\nlines", "\nlate"]

const faulty_cells: List<Text> = [
  `"`,
  `"open`,
  `30"`,
  `"a" b`,
  "\"a\nb\" c",
  "a\rb",
  "\"a\nb\"\rc",
  "\"a,\nb\"",
  "one,too many",
]

type SoundCell = Int where 0 <= it < sound_cells.size

fn line_with(marker: Str, text: Str) -> Int { 1 + text.cut_text(marker).0.count("\n") }

test "wherever a mistake is, the refusal gives the line on which its row or its cell begins" (
  cells: [[SoundCell; 3]; 4],
  blank_lines: Choice,
  faulty_row: Choice,
  column: Slot,
  file: File,
  layout: Layout,
) {
  separator = "{Char(allowed_separators[layout.separator])}"
  var rows = List<List<Text>>.filled(blank_lines, [""])
  for at, choices in cells {
    known: List<Text> = match (file, at) {
      (:lots, 0) => ["kg", "lot", "stage", "customer"]
      (:lots, _) => ["1", "Y{at}", "yarn", ""]
      (:transfers, 0) => ["kg", "from", "to"]
      (:transfers, _) => ["1", "Y", "R"]
    }

    // The numbers keep the headings different. In the header or just after the mistake, a cell that
    // began with a line break could close a stray quote and leave a valid row.
    others = List.filled_by(3, place => {
      cell = sound_cells[choices[place]]
      if at == 0 { return "{place}{cell}" }
      if at == faulty_row + 1 { cell.trim_prefix("\n") } else { cell }
    })

    rows.push(others.map(cell => quoted(cell.replace(",", separator))) + known)
  }

  at = blank_lines + faulty_row
  row_line = line_with("@", file_of(rows[..at] + [["@"]], layout))
  for fault in faulty_cells + ["heavy"] {
    // Another heading isn't a mistake, but a word for the weight or its heading is.
    if faulty_row == 0 and fault == "one,too many" { continue }
    var marked = copy rows
    marked[at][if fault == "heavy" { 3 } else { column }] = "@"
    text = file_of(marked, layout)
    written = text.replace("@", fault.replace(",", separator))
    mistake = if file == :lots {
      mistake_in(written, "from,to,kg")
    } else {
      mistake_in(three_lots, written)
    }

    expect ["{file.name} {row_line}", "{file.name} {line_with("@", text)}"].has(mistake.cut(':').0)
  }
}

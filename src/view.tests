import io
import system { FakeDisk }
import ./driver { Driver, down, escape, left, right, screen_after, selection_after, squeeze, up }
import ./fixtures {
  Spelling, customer_spaced_three_ways, records_spelled, reworked, reworked_lots,
  reworked_transfers, reworked_without, sample, sample_lots, sample_transfers, sample_without,
}
import ./models {
  expected_emptied, expected_in_doubt, expected_left, expected_suspects, has_incomplete_records,
  has_route,
}
import ./records { Records }
import ./small_mill {
  Move, Slot, cartons, cartons_by_customer, generated_records, lot_count, no_marks, sources_in,
}

with Fs, Disk, FileInfo, FileControl = FakeDisk.new()

test "the first page lists every lot" {
  expect screen_after("").contains("22 of 22 lots")
  expect selection_after(down).starts_with("Y-102 yarn lot 150 kg")
}

test "the first page names the columns that were ignored, from both files" {
  lots = "lot,stage,kg,customer,marks\nD,batch,1,,\nC,carton,1,Spa,bad"
  loaded = records.read(lots, "from,to,kg,date\nD,C,1,2027-01-04")
  expect loaded.marks == [:unknown, :unknown]
  expect screen_after("", loaded, 80).contains("Ignored columns: marks (lots), date (transfers)\n")
}

test "it says nothing of columns if none was ignored, or only blank ones" {
  blank = records.read("lot,,stage,kg,customer, ,\u{200b},", "from,to,kg,\u{a0}")
  expect not screen_after("", each(sample(), blank), 80).contains("Ignored")
}

type ScreenWidth = Int where 60 <= it <= 160
type HeadingSize = Int where 0 <= it <= 12

// Numbered headings in capitals, some with wide letters.
fn headings_of(prefix: Str, sizes: [HeadingSize]) -> List<Text> {
  List.filled_by(sizes.size, at => "{prefix}{at} {["X", "東", "É"][at % 3].repeat(sizes[at])}.")
}

test "each unknown column is named on the first page, or counted if there's no room" (
  in_lots: List<HeadingSize>,
  in_transfers: List<HeadingSize>,
  width: ScreenWidth,
) {
  (of_lots, of_transfers) = (headings_of("L", in_lots), headings_of("T", in_transfers))
  lots = (of_lots + ["Lot", "stage", "kg", "", "customer", " MARK", "note"]).join(",")
  transfers = (["from", "to", "KG"] + of_transfers).join(",")
  loaded = records.read("{lots}\n{",".repeat(in_lots.size)}Y,yarn,1,,,,", transfers)
  screen = screen_after("", loaded, width)

  unknown = of_lots.map(name => "{name} (lots)") + of_transfers.map(name => "{name} (transfers)")
  left_out = unknown.count(column => not screen.contains(column))
  expect if left_out == 0 {
    not screen.contains("more")
  } else {
    screen.contains("and {left_out} more")
  }

  expect screen.count("(lots)") + screen.count("(transfers)") == unknown.size - left_out
  expect unknown.size - left_out >= min(unknown.size, 3)
  expect screen.contains("Ignored") == not unknown.is_empty() and screen.contains("Y yarn lot 1 kg")
}

test "a column that's only known in the lots is named if the transfers have it" {
  loaded = records.read("lot,stage,kg,customer,note", "from,to,kg,note,mark")
  expect screen_after("", loaded, 80)
    .contains("Ignored columns: note (transfers), mark (transfers)\n")
}

test "a heading that's very long or has a line break doesn't hide the next" {
  heading = each("x".repeat(500), "\"Packed\non\"", "\x07".repeat(50))
  loaded = records.read("lot,stage,kg,customer,{heading},marks", "from,to,kg")
  expect screen_after("", loaded, 80).contains("marks (lots)")
}

test "a lot is found by its name, customer or note" {
  expect selection_after("/c-402\r").starts_with("C-402 carton 46.5 kg")
  expect screen_after("/harbor").contains("3 of 22 lots")
  expect selection_after("/loom 2{down}").starts_with("R-203")
}

test "a name is found with a space of any kind beside it" {
  space = each(" ", "\u{a0}", "\u{202f}", "\u{3000}")
  expect selection_after("/{space}C-402{space}\r").starts_with("C-402 carton")
}

test "a letter that's typed into the search isn't a command" {
  expect screen_after("/q").contains("No lot matches.")
  expect screen_after("/q{escape}/").contains("22 of 22 lots")
}

test "a lot is shown between its sources and what it went into" {
  screen = screen_after("/R-202\r\r")
  expect screen.contains("Weighs 97.5 kg. Made from 100 kg. Passed on 97.5 kg.")
  expect screen.contains("""
    ← came from 30 kg Y-101 yarn lot 400 kg Ground warp, Aydin Spinning
    ← came from 70 kg Y-103 yarn lot 120 kg Pile yarn, Delta Cotton
    ● this lot R-202 roll 97.5 kg Loom 2
    → went into 50 kg D-301 dye batch 143 kg Navy
    → went into 47.5 kg D-302 dye batch 114 kg Teal
    """)
}

test "Left steps back from a carton to a yarn lot, and stops there" {
  expect selection_after("/C-403\r\r{left}").starts_with("● this lot D-301")
  expect selection_after("/C-403\r\r{up}{left}").starts_with("● this lot D-302")
  expect selection_after("/C-403\r\r{left.repeat(5)}").starts_with("● this lot Y-101")
}

test "Right steps forward from a yarn lot to a customer, and stops there" {
  expect selection_after("/Y-104\r\r{down}{down}{right.repeat(5)}")
    .starts_with("● this lot C-406 carton 46 kg good Alpine Spa")
}

test "a re-dyed batch is traced both ways, and its rows say so" {
  expect screen_after("/C-410\r\r{left}", reworked()).contains("""
    ← re-dyed from 30 kg D-304 dye batch 127 kg Sand
    ● this lot D-305 dye batch 29 kg
    → went into 14 kg C-410 carton 14 kg Dune Resort
    """)

  screen = screen_after("/C-410\r\r{left}{left}", reworked())
  expect screen.contains("Tracing dye batch D-304") and screen.contains("← came from 28 kg R-203")
  expect screen.contains("→ re-dyed into 30 kg D-305 dye batch 29 kg")
}

test "a repacked carton is traced both ways, and says how much it passed on" {
  screen = screen_after("/C-405\r\r", reworked())
  expect screen.contains("Weighs 38 kg. Made from 40 kg. Passed on 38 kg.")
  expect screen.contains("""
    → repacked into 20 kg C-412 carton 20 kg Alpine Spa
    → repacked into 18 kg C-413 carton 38 kg Linen & Co
    """)

  product = screen_after("/C-405\r\r{down}{down}{right}", reworked())
  expect product.contains("Weighs 38 kg. Made from 38 kg.\n")
  expect product.contains("← repacked from 18 kg C-405 carton 38 kg")
  expect product.contains("← came from 20 kg D-301")
}

test "a long name doesn't cut a row's label short" (name_size: NameSize) {
  name = "7".repeat(name_size)
  lots = "lot,stage,kg,customer\nD,batch,1143.25,\n{name},carton,46.25,Spa\nC,carton,46.25,Inn"
  loaded = records.read(lots, "from,to,kg\nD,{name},48.25\n{name},C,46.25")
  screen = screen_after(to_first_carton, loaded, 80)
  expect screen.contains("← came from") and screen.contains("→ repacked into")
}

// Traces the first lot, which is a batch, and steps forward.
const to_first_carton = "\r{right}"

fn batch_with_carton(name: Str, customer: Str, note: Str) -> Records {
  lots = "lot,stage,kg,customer,note\nD,batch,1143.25,,\n{name},carton,46.25,{customer},{note}"
  records.read(lots, "from,to,kg\nD,{name},48.25")
}

test "a carton with an 18-digit shipping code is traced to its customer" {
  loaded = batch_with_carton("003761042500212340", "Harbor Hotels", "")
  expect screen_after(to_first_carton, loaded, 80).contains("Harbor Hotels")
}

type NameSize = Int where 1 <= it <= 40
type WordCount = Int where 1 <= it <= 12

test "a traced carton's name, customer and note can all be read in full" (
  name_size: NameSize,
  words: [WordCount; 2],
) {
  name = "7".repeat(name_size)
  customer = List.filled_by(words[0], at => "Hotel{at}").join(" ")
  note = List.filled_by(words[1], at => "Towel{at}").join(" ")
  screen = squeeze(screen_after(to_first_carton, batch_with_carton(name, customer, note), 80))
  expect screen.contains(name) and screen.contains(customer) and screen.contains(note)
}

test "a very long note doesn't crowd out the customer or the sources" {
  loaded = batch_with_carton("C", "Harbor Hotels International East", "Faded. ".repeat(500))
  screen = screen_after(to_first_carton, loaded, 80)
  expect screen.contains("Harbor Hotels International East")
  expect screen.contains("← came from 48.25 kg D")
}

test "Enter steps to the selected lot, and Esc retraces each step" {
  steps = "/C-403\r\r{up}\r"
  expect screen_after(steps).contains("Tracing dye batch D-302")
  expect selection_after("{steps}{escape}").starts_with("← came from 24 kg D-302")
  expect screen_after("{steps}{escape}{escape}").contains("Find: C-403")
}

test "a lists the cartons that a lot leads to, with their customers" {
  screen = screen_after("/R-202\ra")
  expect screen.contains("5 cartons, 222 kg: 4 shipped to 2 customers, 1 not shipped.")
  expect screen.contains("""
    C-401 46 kg Harbor Hotels Bath towels
    C-403 46 kg Harbor Hotels Mixed hand towels
    C-404 45.5 kg Harbor Hotels Bath sheets
    C-402 46.5 kg Linen & Co Bath towels
    C-405 38 kg (not shipped) Bath sheets
    """)
}

// Returns the screen of 80 columns with a lot's affected cartons, and the file that it prints.
fn page_and_file(take loaded: Records, source: Str) -> List<Text> {
  var driver = Driver.new(loaded)
  screen = driver.press("/{source}\rap").text()
  some(:saved(file)) = driver.app.printing else panic("the list wasn't saved")
  [screen, io.read_text("./{file}")]
}

// The words of each row of the sample's cartons, on a page or in a file.
fn carton_rows(list: Str) -> List<Text> {
  list.lines().map(line => squeeze(line.replace("!", ""))).filter(line => line.starts_with("C-4"))
}

fn with_repacked(kg: Int) -> Records {
  records.read(reworked_lots, reworked_transfers.replace("C-405,C-413,18", "C-405,C-413,{kg}"))
}

test "a carton that was partly repacked counts for what's left in it" {
  for list in page_and_file(with_repacked(10), "R-202") {
    expect list.contains("7 cartons, 250 kg: 6 shipped to 3 customers, 1 not shipped.")
    expect carton_rows(list)[6].starts_with("C-405 8 kg (not shipped)")
  }
}

fn with_customer(customer: Str) -> Text {
  reworked_lots.replace("C-405,carton,38,", "C-405,carton,38,{customer}")
}

fn reversed_rows(file: Str) -> Text {
  lines = file.lines()
  (lines[..1] + lines[1..].reversed()).join("\n")
}

test "an emptied carton comes last, and adds no weight and no customer" {
  transfers = each(reworked_transfers, reversed_rows(reworked_transfers))
  loaded = records.read(with_customer(each("", "Dune Resort")), transfers)
  for list in page_and_file(loaded, "R-202") {
    expect list.contains("7 cartons, 242 kg: 6 shipped to 3 customers, 0 not shipped, 1 emptied.")
    rows = carton_rows(list)
    expect rows.map(row => row[..5]).join(" ") == "C-412 C-401 C-403 C-404 C-402 C-413 C-405"
    expect rows[6].starts_with("C-405 0 kg (emptied)") and not list.contains("Dune")
  }
}

// The sample with a new carton of 20 kg, and a transfer from C-409 into it for each weight.
fn with_draws(weights_taken: [Str]) -> Records {
  transfers = weights_taken.map(kg => "C-409,C-412,{kg}\n").join("")
  records.read(sample_lots + "C-412,carton,20,,,\n", sample_transfers + transfers)
}

// D-304's page, and both of its files.
fn lists_of_sand(take loaded: Records) -> List<Text> {
  _ = screen_after("/D-304\rad", loaded)
  page_and_file(loaded, "D-304") + [io.read_text("affected-D-304-by-batch.txt")]
}

test "a repack that's entered twice, or is a gram too heavy, leaves the customer on the list" {
  loaded = each(with_draws(["25", "25"]), with_draws(["46.501"]))
  for list in lists_of_sand(loaded) {
    expect list.contains("3 cartons, 66 kg: 2 shipped to 2 customers, 1 not shipped.")
    expect carton_rows(list).map(row => Text(row.trim_suffix(" Hand towels")))
      == ["C-408 46 kg good Alpine Spa", "C-409 0 kg Linen & Co", "C-412 20 kg (not shipped)"]
  }

  expect screen_after("w", loaded).contains("C-409 ! carton 46.5 kg Passed on ")
  keys = each("/C-409\r", "/C-409\r\r", "/C-412\r\r")
  expect screen_after(keys, loaded).contains("C-409 ! carton 46.5 kg Linen & Co")
}

test "a carton is emptied when exactly its weight was taken from it" {
  for list in lists_of_sand(with_draws(["46.5"])) {
    expect list.contains("3 cartons, 66 kg: 1 shipped to 1 customer, 1 not shipped, 1 emptied.")
    expect carton_rows(list)[2].starts_with("C-409 0 kg (emptied)") and not list.contains("Linen")
  }
}

test "an overdrawn carton with no customer adds no weight, and counts as not shipped" {
  for list in page_and_file(with_repacked(25), "R-202") {
    expect list.contains("7 cartons, 242 kg: 6 shipped to 3 customers, 1 not shipped.")
    expect carton_rows(list)[6].starts_with("C-405 0 kg (not shipped)")
  }
}

test "a carton's list has itself and the cartons that were made from it" {
  for list in page_and_file(reworked(), "C-405") {
    expect list.contains("3 cartons, 58 kg: 2 shipped to 2 customers, 0 not shipped, 1 emptied.")
    expect carton_rows(list).map(row => row[..5]).join(" ") == "C-412 C-413 C-405"
  }
}

test "every table calls it emptied, but the search and its trace page have its customer" {
  loaded = records.read(with_customer("Cove Inn"), reworked_transfers)
  expect selection_after("/cove\r", loaded).starts_with("C-405 carton 38 kg (emptied)")
  expect screen_after("/cove\r\r", loaded).contains("Shipped to Cove Inn")
  keys = each("/C-405\r\r", "/C-412\r\r", "/D-302\r\r")
  expect screen_after(keys, loaded).contains("C-405 carton 38 kg (emptied)")
}

test "only a carton that went into another can be emptied, even if it weighed nothing" {
  lots = "lot,stage,kg,customer\nD,batch,0,\nA,carton,0,Spa\nB,carton,0,Inn\nC,carton,0,"
  loaded = records.read(lots, "from,to,kg\nD,A,0\nA,B,0\nB,C,0")
  expect page_and_file(loaded, "D")[1].lines()[1..].map(line => squeeze(line)) == [
    "3 cartons, 0 kg: 0 shipped to 0 customers, 1 not shipped, 2 emptied.",
    "",
    "Carton Weight Mark Customer",
    "C 0 kg (not shipped)",
    "A 0 kg (emptied)",
    "B 0 kg (emptied)",
  ]

  expect selection_after("", loaded) == "D dye batch 0 kg"
}

test "other pages keep its recorded weight" {
  keys = each("/C-405\r", "/C-405\r\r", "/C-412\r\r")
  expect screen_after(keys, with_repacked(10)).contains("C-405 carton 38 kg")
  expect screen_after("w", with_repacked(25)).contains("C-405 ! carton 38 kg")
}

fn expect_list(take loaded: Records, source: Str, listed: Int, others: Str?) {
  for list in page_and_file(loaded, source) {
    (heading, some(rows)) = list.cut_text("Weight") else panic("there's no table")
    expect heading.contains("{listed} cartons, ") and rows.count("C-4") == listed
    expect if others is some(count) {
      heading.contains("Records are incomplete: {count} can't be ruled out.")
    } else {
      not list.contains("incomplete")
    }
  }
}

test "a list warns of the cartons from a roll with no recorded yarn, and doesn't name them" {
  loaded = sample_without(["R-204"])
  expect_list(loaded, "Y-103", 7, "2 other cartons")
  for list in page_and_file(loaded, "Y-103") {
    expect not list.contains("C-406") and not list.contains("C-407")
  }

  // One roll can't have gone into another.
  expect_list(loaded, "R-202", 5, none)
}

test "a list warns of a carton with no recorded batch" {
  loaded = sample_without(["R-204", "C-409"])
  expect_list(loaded, "R-202", 5, "1 other carton")
  expect_list(loaded, "Y-103", 6, "3 other cartons")
}

test "a list doesn't warn of a gap whose cartons are all on it" {
  expect_list(sample_without(["R-201"]), "Y-103", 7, none)
}

test "a batch's list warns of a batch with no source, which may be a re-dye of it" {
  expect_list(reworked_without(["D-305"]), "D-304", 2, "2 other cartons")
}

test "it doesn't warn of a batch that it was made from" {
  loaded = reworked_without(["D-304"])
  expect_list(loaded, "D-305", 2, none)
  expect_list(loaded, "D-303", 2, "4 other cartons")
}

test "a carton's list warns of a carton with no source, unless it was made from that one" {
  expect_list(reworked_without(["C-405"]), "C-405", 3, none)
  expect_list(reworked_without(["C-412"]), "C-405", 2, "1 other carton")
  expect_list(reworked_without(["D-305"]), "C-405", 3, none)

  transfers = reworked_transfers.replace("D-302,C-405,40", "C-412,C-410,1")
  expect_list(records.read(reworked_lots, transfers), "C-412", 2, none)
}

test "a lot with only some of its transfers is no gap" {
  transfers = reworked_transfers.replace("C-405,C-413,18\n", "")
  expect_list(records.read(reworked_lots, transfers), "C-405", 2, none)
}

test "no list of the sample has a warning" {
  source = each(sample().mill.lots.filter(lot => lot.stage != :carton))
  expect page_and_file(sample(), source.name).all(list => not list.contains("incomplete"))
}

// What's said of gaps above the table of a generated mill's list.
fn warnings_in(list: Str) -> List<Text> {
  (heading, _) = list.cut_text("Weight")
  heading.lines().map(line => squeeze(line)).filter(line => line.contains("incomplete"))
}

test "the page and the file count each carton that a gap could hide, once" (
  moves: List<Move>,
  choice: u8,
) {
  loaded = generated_records(moves)
  sources = sources_in(loaded.mill)
  source = sources[choice % sources.size]
  expected: List<Text> = match expected_in_doubt(loaded.mill, source) {
    0 => []
    1 => ["Records are incomplete: 1 other carton can't be ruled out."]
    count => ["Records are incomplete: {count} other cartons can't be ruled out."]
  }

  for list in page_and_file(loaded, "<{source}>") { expect warnings_in(list) == expected }
}

test "a customer is the same with two spaces or a line break" {
  for list in page_and_file(customer_spaced_three_ways(), "D-1") {
    expect list.contains("3 cartons, 30 kg: 3 shipped to 1 customer, 0 not shipped.")
    expect list.count("Alp Hotel") == 3
  }
}

test "however names are spelled, they're joined, shown and printed as if they were plain" (
  ways: [Spelling; 9],
) {
  lists = page_and_file(records_spelled(ways), "Dye 1")
  for list in lists {
    expect list.contains("dye batch Dye 1") and list.contains("2 shipped to 1 customer,")
    expect list.count("Box 1 A ") == 1 and list.count("Box 2 ") == 1
    expect list.count("Alp Hôtel Spa") == 2
  }
}

test "a carton is marked bad or good, or unmarked" {
  expect screen_after("").contains("0 bad 2 good")
  expect screen_after("/C-401\rb").contains("1 bad 2 good")
  expect selection_after("/C-401\rb").starts_with("C-401 carton 46 kg bad Harbor")
  expect screen_after("/C-401\rbg").contains("0 bad 3 good")
  expect screen_after("/C-406\ru").contains("0 bad 1 good")
}

test "only a carton can be marked" {
  expect screen_after("/D-301\r{each("b", "g")}").contains("0 bad 2 good")
}

const mark_three = "/401\rb/403\rb/404\rb"

test "s ranks the sources that the bad cartons share" {
  expect screen_after("s").contains("No carton is marked bad yet.")
  expect screen_after("{mark_three}s").contains("""
    Lot Stage Good cartons All cartons Note
    R-202 roll 0 5 Loom 2
    Y-103 yarn lot 1 7 Pile yarn, Delta Cotton
    Y-101 yarn lot 2 9 Ground warp, Aydin Spinning

    """)
}

test "a repacked carton is a shared source with a list, until it's marked bad" {
  keys = "/412\rb/413\rbs"
  expect selection_after(keys, reworked()).starts_with("C-405 carton 0 3")
  expect screen_after("{keys}a", reworked()).contains("Cartons made from carton C-405")
  expect selection_after("{keys}b", reworked()).starts_with("D-302 dye batch 0 5")
  expect not screen_after("{keys}b", reworked()).contains("C-405")
}

test "a carton that went into no other has no list" {
  expect screen_after("/C-412\ra", reworked()) == screen_after("/C-412\r", reworked())
}

test "going back to the shared sources takes in a mark that was made since" {
  keys = "{mark_three}s{down}{down}/409\rb{escape}"
  expect not screen_after(keys).contains("R-202")
  expect selection_after(keys).starts_with("Y-101")
}

test "going back keeps the selected source, though a new mark has moved it" {
  select_roll = "/401\rbs{down}{down}"
  mark_another = "a{down}{down}b{escape}"
  expect selection_after(select_roll).starts_with("R-202")
  expect selection_after("{select_roll}{mark_another}").starts_with("R-202")
}

test "cartons with nothing in common have no shared source" {
  lots = "lot,stage,kg,customer,mark\nD,batch,2,,\nA,carton,1,,bad\nB,carton,1,,bad"
  loaded = records.read(lots, "from,to,kg\nD,A,1")
  expect screen_after("s", loaded, 80).contains("No source leads to all of them.")
}

test "the shared sources warn of a bad carton with no source, until it's unmarked" {
  (loaded, keys) = (sample_without(["C-404"]), "/401\rb/404\rbs")
  screen = screen_after(keys, loaded)
  expect screen.contains("No source leads to all of them.")
  expect screen.contains("A source may be missing: C-404 has incomplete records.")

  unmarked = "{keys}/404\ru{each("s", escape)}"
  expect not screen_after(unmarked, loaded).contains("missing")
  expect selection_after(unmarked, loaded).starts_with("D-301")
}

const mark_teal = "/404\rb/403\rbs"

test "they name the first bad carton that was made from a gap, and count the others" {
  expect screen_after(mark_teal, sample_without(["D-302"])).contains("""
    A source may be missing: C-403 and 1 more have incomplete records.

    Lot Stage Good cartons All cartons Note
    D-302 ! dye batch 0 3 Teal

    """)
}

test "they don't warn of a lot that has any of its transfers" {
  transfers = each(Text(sample_transfers), sample_transfers.replace("R-202,D-302,47.5\n", ""))
  expect not screen_after(mark_teal, records.read(sample_lots, transfers)).contains("missing")
}

test "marking a carton on that page adds it to the warning" {
  (loaded, keys) = (reworked_without(["C-405"]), "/412\rbs")
  expect screen_after(keys, loaded).contains("missing: C-412 has incomplete records.")
  expect screen_after("{keys}b", loaded).contains("missing: C-405 and 1 more have incomplete")
}

test "w lists the steps that yield too much weight" {
  expect screen_after("").contains("! 2 flagged for weight")
  expect screen_after("w").contains("""
    R-205 ! roll 103.5 kg Weighs 3.5 kg more than it was made from.
    D-303 ! dye batch 95 kg Passed on 1 kg more than it weighs.

    """)
}

test "a flag shows while tracing, on the lot and from its neighbors" {
  expect screen_after("w\r").contains("! Weighs 3.5 kg more than it was made from.")
  expect screen_after("/C-406\r\r").contains("← came from 48 kg D-303 ! dye batch")
}

test "p saves the list, with the marks as they are now" {
  expect screen_after("{mark_three}sap").contains("Saved for printing as affected-R-202.txt")
  expect Fs.files.size == 1 and Fs.files["affected-R-202.txt"].contains("C-403     46 kg  bad")
}

test "a list isn't still called saved once a carton on it has a new mark" {
  expect screen_after("/R-202\rap{down}").contains("Saved for printing")
  expect not screen_after("/R-202\rapb").contains("Saved for printing")
}

test "it says so if the list can't be saved" {
  Fs.free_bytes = 0
  expect screen_after("/R-202\rap").contains("The list wasn't saved: ")
  expect not Fs.files.has("affected-R-202.txt")
}

test "d saves the list by dye batch, and is numbered and announced as p is" {
  var driver = Driver.new(sample())
  screen = driver.press("/R-204\rad").text()
  expect screen.contains("Saved for printing as affected-R-204-by-batch.txt")
  first = io.read_text("affected-R-204-by-batch.txt")
  expect first == """
    Cartons made from roll R-204
    2 cartons, 92 kg: 2 shipped to 2 customers, 0 not shipped.

    Dye batch D-303: 2 cartons, 92 kg
    Carton  Weight  Mark  Customer
    C-406    46 kg  good  Alpine Spa
    C-407    46 kg        Linen & Co

    """

  expect not driver.press("{down}b").text().contains("Saved")
  expect driver.press("d").text().contains("as affected-R-204-by-batch.2.txt")
  second = io.read_text("affected-R-204-by-batch.2.txt")
  expect second == first.replace("kg        Linen", "kg  bad   Linen")
  expect io.read_text("affected-R-204-by-batch.txt") == first

  expect driver.press("p").text().contains("as affected-R-204.txt")
  plain = second.replace("Dye batch D-303: 2 cartons, 92 kg\n", "")
  expect io.read_text("affected-R-204.txt") == plain
}

test "it says so if the list by dye batch can't be saved" {
  Fs.free_bytes = 0
  expect screen_after("/R-202\rad").contains("The list wasn't saved: ")
  expect not Fs.files.has("affected-R-202-by-batch.txt")
}

test "d does nothing on any other page" {
  keys = each("", "/R-204\r\r", "/C-407\rbs", "w")
  expect screen_after("{keys}d") == screen_after(keys) and Fs.files.is_empty()
  expect not screen_after(keys).contains("by batch")
}

test "d is a letter while a search is being typed" {
  expect selection_after("/R-204\ra/d-303").starts_with("D-303") and Fs.files.is_empty()
}

test "no keys or clicks lose the selection or mark anything but a carton" (choices: [u8; 24]) {
  var driver = Driver.new(sample(), 60, 14)
  _ = driver.press("/403\rb")
  for choice in choices {
    events = driver.session.active_events()
    driver.session.send_event(events[choice % events.size])
    _ = driver.draw()
    expect driver.app.rows.is_empty() or driver.app.selected < driver.app.rows.size
    for id, mark in driver.app.marks {
      expect mark == :unknown or driver.app.mill.lots[id].stage == :carton
    }
  }
}

type Action = mark(carton: Slot, Mark) | shared_sources | affected(choice: u8) | flagged | back

// The words of each row on the screen that begins with a generated lot's name, less any flag.
fn rows_on(screen: Str) -> List<List<Text>> {
  screen.lines()
    .map(line => squeeze(line.replace("!", "")))
    .filter(line => line.starts_with("<"))
    .map(line => line.words().map(word => Text(word)))
}

// What a generated mill's shared sources have to say of gaps.
fn expect_source_warning(screen: Str, mill: Mill, marks: [Mark]) {
  incomplete = cartons.filter(id => marks[id] == :bad and has_incomplete_records(mill, id))
  expected: List<Text> = match incomplete {
    [] => []
    [id] => ["A source may be missing: <{id}> has incomplete records."]
    [id, ..] => [
      "A source may be missing: <{id}> and {incomplete.size - 1} more have incomplete records.",
    ]
  }

  expect warnings_in(screen) == expected
}

test "the shared sources warn of just the bad cartons that don't lead back to yarn by every route" (
  moves: [Move; 36],
  move_count: u8,
  marks: [Mark; lot_count],
) {
  var driver = Driver.new(generated_records(moves[..move_count % 37]))
  driver.app.list_shared_sources()
  for carton in cartons {
    driver.app.mark(carton, marks[carton])
    expect_source_warning(driver.draw().text(), driver.app.mill, driver.app.marks)
  }
}

fn expect_page(screen: Str, app: App, marks: [Mark]) {
  mill = app.mill
  (bad, good) = (marks.count(mark => mark == :bad), marks.count(mark => mark == :good))
  expect squeeze(screen.lines()[0]).ends_with(" {bad} bad {good} good")
  rows = rows_on(screen)
  match app.page {
    :shared_sources => {
      expect rows.map(row => "{row[0]} {row.last_items(2).join("/")}")
        == expected_suspects(mill, marks).map(row => "<{row.lot}> {row.good_cartons}/{row.cartons}")
      expect_source_warning(screen, mill, marks)
    }
    :affected(source) => {
      emptied = cartons.filter(id => expected_emptied(mill, id))
      in_order = cartons_by_customer.filter(id => not emptied.has(id)) + emptied
      reached = in_order.filter(carton => has_route(mill, source, carton))
      expect rows.map(row => row.join(" ")) == reached.map(id => {
        customer = if emptied.has(id) {
          "(emptied)"
        } else if mill.lots[id].customer == "" {
          "(not shipped)"
        } else {
          mill.lots[id].customer
        }

        squeeze("<{id}> {expected_left(mill, id)} kg {mark_text(marks[id])} {customer}")
      })

      total = reached.sum(id => expected_left(mill, id))
      gone = reached.count(id => emptied.has(id))
      shipped = reached.count(id => mill.lots[id].customer != "" and not emptied.has(id))
      expect screen.contains(
        "{reached.size.with_noun("carton", "cartons")}, {total} kg: "
          + "{shipped} shipped to {shipped.with_noun("customer", "customers")}, "
          + "{reached.size - gone - shipped} not shipped"
          + if gone == 0 { "." } else { ", {gone} emptied." }
      )
    }
    :flagged => {
      flagged = weights.flagged_lots(mill)
      expect rows.map(row => row[0]) == flagged.map(id => "<{id}>")
      expect flagged.is_empty() or screen.contains("! {flagged.size} flagged")
    }
    :lots(_) | :trace(_) => {}
  }
}

test "after any inquiry, the screen is right for the marks as they are now" (
  moves: [Move; 18],
  actions: [Action; 8],
) {
  var driver = Driver.new(generated_records(moves), 100)
  var marks = copy no_marks
  sources = sources_in(driver.app.mill)

  // The end goes back through the pages that were opened under earlier marks.
  for action in [Action.shared_sources] + actions[..] + List.filled(6, Action.back) {
    keys: Text = match action {
      :mark(carton, mark) => "/<{cartons[carton]}>\r{mark.name[..1]}"
      :shared_sources => "s"
      :affected(choice) => "/<{sources[choice % sources.size]}>\ra"
      :flagged => "w"
      :back => escape
    }

    screen = driver.press(keys).text()
    match action {
      :mark(carton, mark) => marks[cartons[carton]] = mark
      :shared_sources => expect driver.app.page == :shared_sources
      :affected(choice) => expect driver.app.page == :affected(sources[choice % sources.size])
      :flagged => expect driver.app.page == :flagged
      :back => {}
    }

    expect driver.app.marks == marks
    expect_page(screen, driver.app, marks)
  }
}

test "each page can be drawn on a screen of any size" (columns: u8, rows: u8) {
  var driver = Driver.new(sample(), Int(columns), Int(rows))
  for keys in ["/403", "\rb\r", "s", "a", "w"] { expect driver.press(keys) succeeds }
}

test "each page adds up weights that only just fit" {
  lots = "lot,stage,kg,customer\nD,batch,0,\nA,carton,4611686018427387,\nB,carton,0.807,"
  var driver = Driver.new(records.read(lots, "from,to,kg\nD,A,4611686018427388\nD,B,0"), 160)
  for (keys, expected) in [
    ("w", "Passed on 4,611,686,018,427,388 kg more"),
    ("\r", "Made from 0 kg. Passed on 4,611,686,018,427,388 kg."),
    ("ap", "2 cartons, 4,611,686,018,427,387.807 kg"),
  ] {
    expect driver.press(keys).text().contains(expected)
  }
}

test "two draws from one lot are traced as two, and affect its carton once" {
  lots = "lot,stage,kg,customer\nD,batch,5,\nC,carton,5,Spa"
  var driver = Driver.new(records.read(lots, "from,to,kg\nD,C,2\nD,C,3"))
  screen = squeeze(driver.press("\r").text())
  expect screen.contains("→ went into 2 kg C carton 5 kg Spa → went into 3 kg C carton 5 kg Spa")
  expect driver.press("a").text().contains("1 carton, 5 kg")
  expect driver.app.rows == [1] and driver.app.flagged == [0]
}

test "a mill with no lots has nothing to select" {
  loaded = records.read("lot,stage,kg,customer", "from,to,kg")
  expect screen_after("{down}\rbasp\rw\r", loaded, 80).contains("There are none.")
}

import system { FakeDisk }
import ./driver {
  Driver, down, escape, left, mark_three, right, screen_after, selection_after, squeeze, up,
}
import ./fixtures {
  reworked, reworked_without, sample, sample_lots, sample_transfers, sample_without,
}
import ./records { Records }

with Fs, Disk, FileInfo, FileControl = FakeDisk.new()

test "the first page lists every lot" {
  expect screen_after("").contains("22 of 22 lots")
  expect selection_after(down).starts_with("Y-102 yarn lot 150 kg")
}

test "the first page names the columns that were ignored, from both files" {
  lots = "lot,stage,kg,customer,marks\nD,batch,1,,\nC,carton,1,Spa,bad"
  loaded = records.read(lots, "from,to,kg,date\nD,C,1,2027-01-04")
  expect loaded.marks == [:unknown, :unknown]
  expect screen_after("", loaded, 80).contains("Ignored columns: marks (lots), date (transfers)\n")
}

test "it says nothing of columns if none was ignored, or only blank ones" {
  blank = records.read("lot,,stage,kg,customer, ,\u{200b},", "from,to,kg,\u{a0}")
  expect not screen_after("", each(sample(), blank), 80).contains("Ignored")
}

type ScreenWidth = Int where 60 <= it <= 160
type HeadingSize = Int where 0 <= it <= 12

// Numbered headings in capitals, some with wide letters.
fn headings_of(prefix: Str, sizes: [HeadingSize]) -> List<Text> {
  List.filled_by(sizes.size, at => "{prefix}{at} {["X", "東", "É"][at % 3].repeat(sizes[at])}.")
}

test "each unknown column is named on the first page, or counted if there's no room" (
  in_lots: List<HeadingSize>,
  in_transfers: List<HeadingSize>,
  width: ScreenWidth,
) {
  (of_lots, of_transfers) = (headings_of("L", in_lots), headings_of("T", in_transfers))
  lots = (of_lots + ["Lot", "stage", "kg", "", "customer", " MARK", "note"]).join(",")
  transfers = (["from", "to", "KG"] + of_transfers).join(",")
  loaded = records.read("{lots}\n{",".repeat(in_lots.size)}Y,yarn,1,,,,", transfers)
  screen = screen_after("", loaded, width)

  unknown = of_lots.map(name => "{name} (lots)") + of_transfers.map(name => "{name} (transfers)")
  left_out = unknown.count(column => not screen.contains(column))
  expect if left_out == 0 {
    not screen.contains("more")
  } else {
    screen.contains("and {left_out} more")
  }

  expect screen.count("(lots)") + screen.count("(transfers)") == unknown.size - left_out
  expect unknown.size - left_out >= min(unknown.size, 3)
  expect screen.contains("Ignored") == not unknown.is_empty() and screen.contains("Y yarn lot 1 kg")
}

test "a column that's only known in the lots is named if the transfers have it" {
  loaded = records.read("lot,stage,kg,customer,note", "from,to,kg,note,mark")
  expect screen_after("", loaded, 80)
    .contains("Ignored columns: note (transfers), mark (transfers)\n")
}

test "a heading that's very long or has a line break doesn't hide the next" {
  heading = each("x".repeat(500), "\"Packed\non\"", "\x07".repeat(50))
  loaded = records.read("lot,stage,kg,customer,{heading},marks", "from,to,kg")
  expect screen_after("", loaded, 80).contains("marks (lots)")
}

test "a lot is found by its name, customer or note" {
  expect selection_after("/c-402\r").starts_with("C-402 carton 46.5 kg")
  expect screen_after("/harbor").contains("3 of 22 lots")
  expect selection_after("/loom 2{down}").starts_with("R-203")
}

test "a name is found with a space of any kind beside it" {
  space = each(" ", "\u{a0}", "\u{202f}", "\u{3000}")
  expect selection_after("/{space}C-402{space}\r").starts_with("C-402 carton")
}

test "a letter that's typed into the search isn't a command" {
  expect screen_after("/q").contains("No lot matches.")
  expect screen_after("/q{escape}/").contains("22 of 22 lots")
}

test "a lot is shown between its sources and what it went into" {
  screen = screen_after("/R-202\r\r")
  expect screen.contains("Weighs 97.5 kg. Made from 100 kg. Passed on 97.5 kg.")
  expect screen.contains("""
    ← came from 30 kg Y-101 yarn lot 400 kg Ground warp, Aydin Spinning
    ← came from 70 kg Y-103 yarn lot 120 kg Pile yarn, Delta Cotton
    ● this lot R-202 roll 97.5 kg Loom 2
    → went into 50 kg D-301 dye batch 143 kg Navy
    → went into 47.5 kg D-302 dye batch 114 kg Teal
    """)
}

test "Left steps back from a carton to a yarn lot, and stops there" {
  expect selection_after("/C-403\r\r{left}").starts_with("● this lot D-301")
  expect selection_after("/C-403\r\r{up}{left}").starts_with("● this lot D-302")
  expect selection_after("/C-403\r\r{left.repeat(5)}").starts_with("● this lot Y-101")
}

test "Right steps forward from a yarn lot to a customer, and stops there" {
  expect selection_after("/Y-104\r\r{down}{down}{right.repeat(5)}")
    .starts_with("● this lot C-406 carton 46 kg good Alpine Spa")
}

test "a re-dyed batch is traced both ways, and its rows say so" {
  expect screen_after("/C-410\r\r{left}", reworked()).contains("""
    ← re-dyed from 30 kg D-304 dye batch 127 kg Sand
    ● this lot D-305 dye batch 29 kg
    → went into 14 kg C-410 carton 14 kg Dune Resort
    """)

  screen = screen_after("/C-410\r\r{left}{left}", reworked())
  expect screen.contains("Tracing dye batch D-304") and screen.contains("← came from 28 kg R-203")
  expect screen.contains("→ re-dyed into 30 kg D-305 dye batch 29 kg")
}

test "a repacked carton is traced both ways, and says how much it passed on" {
  screen = screen_after("/C-405\r\r", reworked())
  expect screen.contains("Weighs 38 kg. Made from 40 kg. Passed on 38 kg.")
  expect screen.contains("""
    → repacked into 20 kg C-412 carton 20 kg Alpine Spa
    → repacked into 18 kg C-413 carton 38 kg Linen & Co
    """)

  product = screen_after("/C-405\r\r{down}{down}{right}", reworked())
  expect product.contains("Weighs 38 kg. Made from 38 kg.\n")
  expect product.contains("← repacked from 18 kg C-405 carton 38 kg")
  expect product.contains("← came from 20 kg D-301")
}

test "a long name doesn't cut a row's label short" (name_size: NameSize) {
  name = "7".repeat(name_size)
  lots = "lot,stage,kg,customer\nD,batch,1143.25,\n{name},carton,46.25,Spa\nC,carton,46.25,Inn"
  loaded = records.read(lots, "from,to,kg\nD,{name},48.25\n{name},C,46.25")
  screen = screen_after(to_first_carton, loaded, 80)
  expect screen.contains("← came from") and screen.contains("→ repacked into")
}

// Traces the first lot, which is a batch, and steps forward.
const to_first_carton = "\r{right}"

fn batch_with_carton(name: Str, customer: Str, note: Str) -> Records {
  lots = "lot,stage,kg,customer,note\nD,batch,1143.25,,\n{name},carton,46.25,{customer},{note}"
  records.read(lots, "from,to,kg\nD,{name},48.25")
}

test "a carton with an 18-digit shipping code is traced to its customer" {
  loaded = batch_with_carton("003761042500212340", "Harbor Hotels", "")
  expect screen_after(to_first_carton, loaded, 80).contains("Harbor Hotels")
}

type NameSize = Int where 1 <= it <= 40
type WordCount = Int where 1 <= it <= 12

test "a traced carton's name, customer and note can all be read in full" (
  name_size: NameSize,
  words: [WordCount; 2],
) {
  name = "7".repeat(name_size)
  customer = List.filled_by(words[0], at => "Hotel{at}").join(" ")
  note = List.filled_by(words[1], at => "Towel{at}").join(" ")
  screen = squeeze(screen_after(to_first_carton, batch_with_carton(name, customer, note), 80))
  expect screen.contains(name) and screen.contains(customer) and screen.contains(note)
}

test "a very long note doesn't crowd out the customer or the sources" {
  loaded = batch_with_carton("C", "Harbor Hotels International East", "Faded. ".repeat(500))
  screen = screen_after(to_first_carton, loaded, 80)
  expect screen.contains("Harbor Hotels International East")
  expect screen.contains("← came from 48.25 kg D")
}

test "Enter steps to the selected lot, and Esc retraces each step" {
  steps = "/C-403\r\r{up}\r"
  expect screen_after(steps).contains("Tracing dye batch D-302")
  expect selection_after("{steps}{escape}").starts_with("← came from 24 kg D-302")
  expect screen_after("{steps}{escape}{escape}").contains("Find: C-403")
}

test "a carton is marked bad or good, or unmarked" {
  expect screen_after("").contains("0 bad 2 good")
  expect screen_after("/C-401\rb").contains("1 bad 2 good")
  expect selection_after("/C-401\rb").starts_with("C-401 carton 46 kg bad Harbor")
  expect screen_after("/C-401\rbg").contains("0 bad 3 good")
  expect screen_after("/C-406\ru").contains("0 bad 1 good")
}

test "only a carton can be marked" {
  expect screen_after("/D-301\r{each("b", "g")}").contains("0 bad 2 good")
}

test "s ranks the sources that the bad cartons share" {
  expect screen_after("s").contains("No carton is marked bad yet.")
  expect screen_after("{mark_three}s").contains("""
    Lot Stage Good cartons All cartons Note
    R-202 roll 0 5 Loom 2
    Y-103 yarn lot 1 7 Pile yarn, Delta Cotton
    Y-101 yarn lot 2 9 Ground warp, Aydin Spinning

    """)
}

test "a repacked carton is a shared source with a list, until it's marked bad" {
  keys = "/412\rb/413\rbs"
  expect selection_after(keys, reworked()).starts_with("C-405 carton 0 3")
  expect screen_after("{keys}a", reworked()).contains("Cartons made from carton C-405")
  expect selection_after("{keys}b", reworked()).starts_with("D-302 dye batch 0 5")
  expect not screen_after("{keys}b", reworked()).contains("C-405")
}

test "a carton that went into no other has no list" {
  expect screen_after("/C-412\ra", reworked()) == screen_after("/C-412\r", reworked())
}

test "going back to the shared sources takes in a mark that was made since" {
  keys = "{mark_three}s{down}{down}/409\rb{escape}"
  expect not screen_after(keys).contains("R-202")
  expect selection_after(keys).starts_with("Y-101")
}

test "going back keeps the selected source, though a new mark has moved it" {
  select_roll = "/401\rbs{down}{down}"
  mark_another = "a{down}{down}b{escape}"
  expect selection_after(select_roll).starts_with("R-202")
  expect selection_after("{select_roll}{mark_another}").starts_with("R-202")
}

test "cartons with nothing in common have no shared source" {
  lots = "lot,stage,kg,customer,mark\nD,batch,2,,\nA,carton,1,,bad\nB,carton,1,,bad"
  loaded = records.read(lots, "from,to,kg\nD,A,1")
  expect screen_after("s", loaded, 80).contains("No source leads to all of them.")
}

test "the shared sources warn of a bad carton with no source, until it's unmarked" {
  (loaded, keys) = (sample_without(["C-404"]), "/401\rb/404\rbs")
  screen = screen_after(keys, loaded)
  expect screen.contains("No source leads to all of them.")
  expect screen.contains("A source may be missing: C-404 has incomplete records.")

  unmarked = "{keys}/404\ru{each("s", escape)}"
  expect not screen_after(unmarked, loaded).contains("missing")
  expect selection_after(unmarked, loaded).starts_with("D-301")
}

const mark_teal = "/404\rb/403\rbs"

test "they name the first bad carton that was made from a gap, and count the others" {
  expect screen_after(mark_teal, sample_without(["D-302"])).contains("""
    A source may be missing: C-403 and 1 more have incomplete records.

    Lot Stage Good cartons All cartons Note
    D-302 ! dye batch 0 3 Teal

    """)
}

test "they warn of a gap behind a bad carton, though a list that has all its cartons doesn't" {
  loaded = sample_without(["R-201"])
  expect screen_after("/C-402\rbs", loaded).contains("""
    A source may be missing: C-402 has incomplete records.

    Lot Stage Good cartons All cartons Note
    D-301 dye batch 0 3 Navy
    R-201 ! roll 0 3 Loom 1
    R-202 roll 0 5 Loom 2
    Y-103 yarn lot 1 7 Pile yarn, Delta Cotton
    Y-101 yarn lot 2 9 Ground warp, Aydin Spinning

    """)

  list = screen_after("/C-402\rb/Y-103\ra", loaded)
  expect list.contains("7 cartons, ") and not list.contains("incomplete")
}

test "they don't warn of a lot that has any of its transfers" {
  transfers = each(Text(sample_transfers), sample_transfers.replace("R-202,D-302,47.5\n", ""))
  expect not screen_after(mark_teal, records.read(sample_lots, transfers)).contains("missing")
}

test "marking a carton on that page adds it to the warning" {
  (loaded, keys) = (reworked_without(["C-405"]), "/412\rbs")
  expect screen_after(keys, loaded).contains("missing: C-412 has incomplete records.")
  expect screen_after("{keys}b", loaded).contains("missing: C-405 and 1 more have incomplete")
}

test "w lists the steps that yield too much weight" {
  expect screen_after("").contains("! 2 flagged for weight")
  expect screen_after("w").contains("""
    R-205 ! roll 103.5 kg Weighs 3.5 kg more than it was made from.
    D-303 ! dye batch 95 kg Passed on 1 kg more than it weighs.

    """)
}

test "a flag shows while tracing, on the lot and from its neighbors" {
  expect screen_after("w\r").contains("! Weighs 3.5 kg more than it was made from.")
  expect screen_after("/C-406\r\r").contains("← came from 48 kg D-303 ! dye batch")
}

test "no keys or clicks lose the selection or mark anything but a carton" (choices: [u8; 24]) {
  var driver = Driver.new(sample(), 60, 14)
  _ = driver.press("/403\rb")
  for choice in choices {
    events = driver.session.active_events()
    driver.session.send_event(events[choice % events.size])
    _ = driver.draw()
    expect driver.app.rows().is_empty() or driver.app.selected < driver.app.rows().size
    for id, mark in driver.app.marks {
      expect mark == :unknown or driver.app.mill.lots[id].stage == :carton
    }
  }
}

test "each page can be drawn on a screen of any size" (columns: u8, rows: u8) {
  var driver = Driver.new(sample(), Int(columns), Int(rows))
  for keys in ["/403", "\rb\r", "s", "a", "w"] { expect driver.press(keys) succeeds }
}

test "each page adds up weights that only just fit" {
  lots = "lot,stage,kg,customer\nD,batch,0,\nA,carton,4611686018427387,\nB,carton,0.807,"
  var driver = Driver.new(records.read(lots, "from,to,kg\nD,A,4611686018427388\nD,B,0"), 160)
  for (keys, expected) in [
    ("w", "Passed on 4,611,686,018,427,388 kg more"),
    ("\r", "Made from 0 kg. Passed on 4,611,686,018,427,388 kg."),
    ("ap", "2 cartons, 4,611,686,018,427,387.807 kg"),
  ] {
    expect driver.press(keys).text().contains(expected)
  }
}

test "two draws from one lot are traced as two, and affect its carton once" {
  lots = "lot,stage,kg,customer\nD,batch,5,\nC,carton,5,Spa"
  var driver = Driver.new(records.read(lots, "from,to,kg\nD,C,2\nD,C,3"))
  screen = squeeze(driver.press("\r").text())
  expect screen.contains("→ went into 2 kg C carton 5 kg Spa → went into 3 kg C carton 5 kg Spa")
  expect driver.press("a").text().contains("1 carton, 5 kg")
  expect driver.app.rows() == [1] and driver.app.flagged == [0]
}

test "a mill with no lots has nothing to select" {
  loaded = records.read("lot,stage,kg,customer", "from,to,kg")
  expect screen_after("{down}\rbasp\rw\r", loaded, 80).contains("There are none.")
}

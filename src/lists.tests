// The page that lists a lot's cartons, and the files that it saves.
import io
import system { FakeDisk }
import ./driver { Driver, down, mark_three, screen_after, selection_after, squeeze, warnings_in }
import ./fixtures {
  Spelling, customer_spaced_three_ways, names, records_spelled, reworked, reworked_lots,
  reworked_transfers, reworked_without, sample, sample_lots, sample_transfers, sample_without,
}
import ./models { expected_unlisted_in_doubt }
import ./records { Records }
import ./small_mill { Move, generated_records, sources_in }
import ./weights

with Fs, Disk, FileInfo, FileControl = FakeDisk.new()

test "a lists the cartons that a lot leads to, with their customers" {
  screen = screen_after("/R-202\ra")
  expect screen.contains("5 cartons, 222 kg: 4 shipped to 2 customers, 1 not shipped.")
  expect screen.contains("""
    C-401 46 kg Harbor Hotels Bath towels
    C-403 46 kg Harbor Hotels Mixed hand towels
    C-404 45.5 kg Harbor Hotels Bath sheets
    C-402 46.5 kg Linen & Co Bath towels
    C-405 38 kg (not shipped) Bath sheets
    """)
}

// Returns the screen of 80 columns with a lot's affected cartons, and the file that it prints.
fn page_and_file(take loaded: Records, source: Str) -> List<Text> {
  var driver = Driver.new(loaded)
  screen = driver.press("/{source}\rap").text()
  some(:saved(file)) = driver.app.printing else panic("the list wasn't saved")
  [screen, io.read_text("./{file}")]
}

// The words of each row of the sample's cartons, on a page or in a file.
fn carton_rows(list: Str) -> List<Text> {
  list.lines().map(line => squeeze(line.replace("!", ""))).filter(line => line.starts_with("C-4"))
}

test "any customer with a letter counts as shipped, even N/A" {
  lots = sample_lots.replace("C-405,carton,38,", "C-405,carton,38,N/A")
  for list in page_and_file(records.read(lots, sample_transfers), "R-202") {
    expect list.contains("5 cartons, 222 kg: 5 shipped to 3 customers, 0 not shipped.")
    rows = carton_rows(list)
    expect rows.size == 5 and rows[4].starts_with("C-405 38 kg N/A")
  }
}

test "a lot that went into nothing has an empty list, which can be saved" {
  loaded = records.read(sample_lots + "Y-105,yarn,50,,,\n", sample_transfers)
  screen = screen_after("/Y-105\rap", loaded)
  expect screen.contains("0 cartons, 0 kg: 0 shipped to 0 customers, 0 not shipped.")
  expect screen.contains("None of it is packed yet.")
  expect io.read_text("affected-Y-105.txt") == """
    Cartons made from yarn lot Y-105
    0 cartons, 0 kg: 0 shipped to 0 customers, 0 not shipped.

    Carton  Weight  Mark  Customer

    """
}

fn with_repacked(kg: Int) -> Records {
  records.read(reworked_lots, reworked_transfers.replace("C-405,C-413,18", "C-405,C-413,{kg}"))
}

test "a carton that was partly repacked counts for what's left in it" {
  for list in page_and_file(with_repacked(10), "R-202") {
    expect list.contains("7 cartons, 250 kg: 6 shipped to 3 customers, 1 not shipped.")
    expect carton_rows(list)[6].starts_with("C-405 8 kg (not shipped)")
  }
}

fn with_customer(customer: Str) -> Text {
  reworked_lots.replace("C-405,carton,38,", "C-405,carton,38,{customer}")
}

fn reversed_rows(file: Str) -> Text {
  lines = file.lines()
  (lines[..1] + lines[1..].reversed()).join("\n")
}

test "an emptied carton comes last, and adds no weight and no customer" {
  transfers = each(reworked_transfers, reversed_rows(reworked_transfers))
  loaded = records.read(with_customer(each("", "Dune Resort")), transfers)
  for list in page_and_file(loaded, "R-202") {
    expect list.contains("7 cartons, 242 kg: 6 shipped to 3 customers, 0 not shipped, 1 emptied.")
    rows = carton_rows(list)
    expect rows.map(row => row[..5]).join(" ") == "C-412 C-401 C-403 C-404 C-402 C-413 C-405"
    expect rows[6].starts_with("C-405 0 kg (emptied)") and not list.contains("Dune")
  }
}

// The sample with a new carton of 20 kg, and a transfer from C-409 into it for each weight.
fn with_draws(weights_taken: [Str]) -> Records {
  transfers = weights_taken.map(kg => "C-409,C-412,{kg}\n").join("")
  records.read(sample_lots + "C-412,carton,20,,,\n", sample_transfers + transfers)
}

// D-304's page, and both of its files.
fn lists_of_sand(take loaded: Records) -> List<Text> {
  _ = screen_after("/D-304\rad", loaded)
  page_and_file(loaded, "D-304") + [io.read_text("affected-D-304-by-batch.txt")]
}

test "a repack that's entered twice, or is a gram too heavy, leaves the customer on the list" {
  loaded = each(with_draws(["25", "25"]), with_draws(["46.501"]))
  for list in lists_of_sand(loaded) {
    expect list.contains("3 cartons, 66 kg: 2 shipped to 2 customers, 1 not shipped.")
    expect carton_rows(list).map(row => Text(row.trim_suffix(" Hand towels")))
      == ["C-408 46 kg good Alpine Spa", "C-409 0 kg Linen & Co", "C-412 20 kg (not shipped)"]
  }

  expect screen_after("w", loaded).contains("C-409 ! carton 46.5 kg Passed on ")
  keys = each("/C-409\r", "/C-409\r\r", "/C-412\r\r")
  expect screen_after(keys, loaded).contains("C-409 ! carton 46.5 kg Linen & Co")
}

test "a carton is emptied when exactly its weight was taken from it" {
  for list in lists_of_sand(with_draws(["46.5"])) {
    expect list.contains("3 cartons, 66 kg: 1 shipped to 1 customer, 1 not shipped, 1 emptied.")
    expect carton_rows(list)[2].starts_with("C-409 0 kg (emptied)") and not list.contains("Linen")
  }
}

test "so it is if a transfer that's entered twice adds up to its weight, and it isn't flagged" {
  loaded = with_draws(["23.25", "23.25"])
  for list in page_and_file(loaded, "D-304") {
    expect list.contains("3 cartons, 66 kg: 1 shipped to 1 customer, 1 not shipped, 1 emptied.")
    expect carton_rows(list)[2].starts_with("C-409 0 kg (emptied)")
  }

  expect names(loaded.mill, weights.flagged_lots(loaded.mill)) == "R-205 D-303"
}

test "an overdrawn carton with no customer adds no weight, and counts as not shipped" {
  for list in page_and_file(with_repacked(25), "R-202") {
    expect list.contains("7 cartons, 242 kg: 6 shipped to 3 customers, 1 not shipped.")
    expect carton_rows(list)[6].starts_with("C-405 0 kg (not shipped)")
  }
}

test "a carton's list has itself and the cartons that were made from it" {
  for list in page_and_file(reworked(), "C-405") {
    expect list.contains("3 cartons, 58 kg: 2 shipped to 2 customers, 0 not shipped, 1 emptied.")
    expect carton_rows(list).map(row => row[..5]).join(" ") == "C-412 C-413 C-405"
  }
}

test "every table calls it emptied, but the search and its trace page have its customer" {
  loaded = records.read(with_customer("Cove Inn"), reworked_transfers)
  expect selection_after("/cove\r", loaded).starts_with("C-405 carton 38 kg (emptied)")
  expect screen_after("/cove\r\r", loaded).contains("Shipped to Cove Inn")
  keys = each("/C-405\r\r", "/C-412\r\r", "/D-302\r\r")
  expect screen_after(keys, loaded).contains("C-405 carton 38 kg (emptied)")
}

test "only a carton that went into another can be emptied, even if it weighed nothing" {
  lots = "lot,stage,kg,customer\nD,batch,0,\nA,carton,0,Spa\nB,carton,0,Inn\nC,carton,0,"
  loaded = records.read(lots, "from,to,kg\nD,A,0\nA,B,0\nB,C,0")
  expect page_and_file(loaded, "D")[1].lines()[1..].map(line => squeeze(line)) == [
    "3 cartons, 0 kg: 0 shipped to 0 customers, 1 not shipped, 2 emptied.",
    "",
    "Carton Weight Mark Customer",
    "C 0 kg (not shipped)",
    "A 0 kg (emptied)",
    "B 0 kg (emptied)",
  ]

  expect selection_after("", loaded) == "D dye batch 0 kg"
}

test "other pages keep its recorded weight" {
  keys = each("/C-405\r", "/C-405\r\r", "/C-412\r\r")
  expect screen_after(keys, with_repacked(10)).contains("C-405 carton 38 kg")
  expect screen_after("w", with_repacked(25)).contains("C-405 ! carton 38 kg")
}

fn expect_list(take loaded: Records, source: Str, listed: Int, others: Str?) {
  for list in page_and_file(loaded, source) {
    (heading, some(rows)) = list.cut_text("Weight") else panic("there's no table")
    expect heading.contains("{listed} cartons, ") and rows.count("C-4") == listed
    expect if others is some(count) {
      heading.contains("Records are incomplete: {count} can't be ruled out.")
    } else {
      not list.contains("incomplete")
    }
  }
}

test "a list warns of the cartons from a roll with no recorded yarn, and doesn't name them" {
  loaded = sample_without(["R-204"])
  expect_list(loaded, "Y-103", 7, "2 other cartons")
  for list in page_and_file(loaded, "Y-103") {
    expect not list.contains("C-406") and not list.contains("C-407")
  }

  // One roll can't have gone into another.
  expect_list(loaded, "R-202", 5, none)
}

test "a list warns of a carton with no recorded batch" {
  loaded = sample_without(["R-204", "C-409"])
  expect_list(loaded, "R-202", 5, "1 other carton")
  expect_list(loaded, "Y-103", 6, "3 other cartons")
}

test "a list doesn't warn of a gap whose cartons are all on it" {
  expect_list(sample_without(["R-201"]), "Y-103", 7, none)
}

test "a batch's list warns of a batch with no source, which may be a re-dye of it" {
  expect_list(reworked_without(["D-305"]), "D-304", 2, "2 other cartons")
}

test "it doesn't warn of a batch that it was made from" {
  loaded = reworked_without(["D-304"])
  expect_list(loaded, "D-305", 2, none)
  expect_list(loaded, "D-303", 2, "4 other cartons")
}

test "a carton's list warns of a carton with no source, unless it was made from that one" {
  expect_list(reworked_without(["C-405"]), "C-405", 3, none)
  expect_list(reworked_without(["C-412"]), "C-405", 2, "1 other carton")
  expect_list(reworked_without(["D-305"]), "C-405", 3, none)

  transfers = reworked_transfers.replace("D-302,C-405,40", "C-412,C-410,1")
  expect_list(records.read(reworked_lots, transfers), "C-412", 2, none)
}

test "a lot with only some of its transfers is no gap" {
  transfers = reworked_transfers.replace("C-405,C-413,18\n", "")
  expect_list(records.read(reworked_lots, transfers), "C-405", 2, none)
}

test "no list of the sample has a warning" {
  source = each(sample().mill.lots.filter(lot => lot.stage != :carton))
  expect page_and_file(sample(), source.name).all(list => not list.contains("incomplete"))
}

test "the page and the file count each carton that a gap could hide, once" (
  moves: List<Move>,
  choice: u8,
) {
  loaded = generated_records(moves)
  sources = sources_in(loaded.mill)
  source = sources[choice % sources.size]
  expected: List<Text> = match expected_unlisted_in_doubt(loaded.mill, source) {
    0 => []
    1 => ["Records are incomplete: 1 other carton can't be ruled out."]
    count => ["Records are incomplete: {count} other cartons can't be ruled out."]
  }

  for list in page_and_file(loaded, "<{source}>") { expect warnings_in(list) == expected }
}

test "a customer is the same with two spaces or a line break" {
  for list in page_and_file(customer_spaced_three_ways(), "D-1") {
    expect list.contains("3 cartons, 30 kg: 3 shipped to 1 customer, 0 not shipped.")
    expect list.count("Alp Hotel") == 3
  }
}

test "however names are spelled, they're joined, shown and printed as if they were plain" (
  ways: [Spelling; 9],
) {
  lists = page_and_file(records_spelled(ways), "Dye 1")
  for list in lists {
    expect list.contains("dye batch Dye 1") and list.contains("2 shipped to 1 customer,")
    expect list.count("Box 1 A ") == 1 and list.count("Box 2 ") == 1
    expect list.count("Alp Hôtel Spa") == 2
  }
}

test "p saves the list, with the marks as they are now" {
  expect screen_after("{mark_three}sap").contains("Saved for printing as affected-R-202.txt")
  expect Fs.files.size == 1 and Fs.files["affected-R-202.txt"].contains("C-403     46 kg  bad")
}

test "a list isn't still called saved once a carton on it has a new mark" {
  expect screen_after("/R-202\rap{down}").contains("Saved for printing")
  expect not screen_after("/R-202\rapb").contains("Saved for printing")
}

test "it says so if the list can't be saved" {
  Fs.free_bytes = 0
  expect screen_after("/R-202\rap").contains("The list wasn't saved: ")
  expect not Fs.files.has("affected-R-202.txt")
}

test "d saves the list by dye batch, and is numbered and announced as p is" {
  var driver = Driver.new(sample())
  screen = driver.press("/R-204\rad").text()
  expect screen.contains("Saved for printing as affected-R-204-by-batch.txt")
  first = io.read_text("affected-R-204-by-batch.txt")
  expect first == """
    Cartons made from roll R-204
    2 cartons, 92 kg: 2 shipped to 2 customers, 0 not shipped.

    Dye batch D-303: 2 cartons, 92 kg
    Carton  Weight  Mark  Customer
    C-406    46 kg  good  Alpine Spa
    C-407    46 kg        Linen & Co

    """

  expect not driver.press("{down}b").text().contains("Saved")
  expect driver.press("d").text().contains("as affected-R-204-by-batch.2.txt")
  second = io.read_text("affected-R-204-by-batch.2.txt")
  expect second == first.replace("kg        Linen", "kg  bad   Linen")
  expect io.read_text("affected-R-204-by-batch.txt") == first

  expect driver.press("p").text().contains("as affected-R-204.txt")
  plain = second.replace("Dye batch D-303: 2 cartons, 92 kg\n", "")
  expect io.read_text("affected-R-204.txt") == plain
}

test "it says so if the list by dye batch can't be saved" {
  Fs.free_bytes = 0
  expect screen_after("/R-202\rad").contains("The list wasn't saved: ")
  expect not Fs.files.has("affected-R-202-by-batch.txt")
}

test "d does nothing on any other page" {
  keys = each("", "/R-204\r\r", "/C-407\rbs", "w")
  expect screen_after("{keys}d") == screen_after(keys) and Fs.files.is_empty()
  expect not screen_after(keys).contains("by batch")
}

test "d is a letter while a search is being typed" {
  expect selection_after("/R-204\ra/d-303").starts_with("D-303") and Fs.files.is_empty()
}

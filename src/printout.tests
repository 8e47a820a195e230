import sim
import system { FakeDisk }
import tasks
import ./fixtures {
  id_of, reworked_lots, reworked_transfers, sample, sample_lots, sample_transfers,
}
import ./models { has_route, has_towels_from }
import ./records { Records }
import ./small_mill {
  Move, all_lots, cartons, generated, lot_count, lot_kg, no_marks, sources_in, whole_kg,
}

with Fs, Disk, FileInfo, FileControl = FakeDisk.new()

fn print(loaded: Records, source: Str, layout: Layout = :plain) -> Text {
  save(loaded.mill, loaded.marks, id_of(loaded.mill, source), layout)
}

test "the list has a line for each carton" {
  expect print(sample(), "R-203") == "affected-R-203.txt"
  expect io.read_text("affected-R-203.txt") == """
    Cartons made from roll R-203
    5 cartons, 222 kg: 4 shipped to 3 customers, 1 not shipped.

    Carton   Weight  Mark  Customer
    C-408     46 kg  good  Alpine Spa
    C-403     46 kg        Harbor Hotels
    C-404   45.5 kg        Harbor Hotels
    C-409   46.5 kg        Linen & Co
    C-405     38 kg        (not shipped)

    """
}

test "the text names each affected carton once, and no other" (moves: List<Move>) {
  mill = generated(moves)
  for source in sources_in(mill) {
    (_, some(printed)) = plain_text(mill, no_marks, source).cut('\n') else panic("there's no title")
    for carton in cartons {
      expect printed.count("<{carton}>") == Int(has_route(mill, source, carton))
    }
  }
}

// The whole kilograms in a printed line.
fn kg_in(line: Str) -> Int {
  line.cut_text(" kg").0.cut_last(' ').1?.to_int() else panic("{line} has no weight")
}

test "the total is the sum of the rows, and no row counts what was taken from it" (
  moves: [Move; 18],
) {
  mill = generated(moves)
  for source in sources_in(mill) {
    lines = plain_text(mill, no_marks, source).lines()
    rows = lines.filter(line => line.starts_with("<"))
    expect kg_in(lines[1]) == rows.sum(row => kg_in(row))
    for carton in cartons {
      row = rows.first_where(row => row.starts_with("<{carton}>")) else continue
      taken = mill.transfers.filter(step => step.from == carton).sum(step => whole_kg(step))
      expect kg_in(row) + min(taken, lot_kg) == lot_kg
    }
  }
}

test "both files name and count each customer, unless exactly her carton's weight was repacked" (
  moves: [Move; 18],
) {
  mill = generated(moves)
  for source in sources_in(mill) {
    to_recall = cartons.filter(id => {
      has_route(mill, source, id)
        and mill.lots[id].customer != ""
        and mill.outputs[id].sum(step => step.kg) != mill.lots[id].kg
    })

    for printed in [plain_text(mill, no_marks, source), by_batch_text(mill, no_marks, source)] {
      expect to_recall.all(id => printed.contains(mill.lots[id].customer))
      expect printed.contains(": {to_recall.size} shipped to {to_recall.size} customer")
    }
  }
}

test "a list that's short because a lot's transfers weren't entered says so" (moves: [Move; 18]) {
  whole = generated(moves)
  for forgotten in all_lots.filter(id => whole.lots[id].stage != :yarn) {
    entered = generated(moves.filter(move => move.product() != forgotten))
    for source in sources_in(entered) {
      printed = plain_text(entered, no_marks, source)
      affected = cartons.filter(carton => has_route(whole, source, carton))
      missing = affected.count(carton => not printed.contains("<{carton}>"))
      warned_of = [1, 2, 3].sum(count => count * printed.count("incomplete: {count} other"))
      expect missing <= warned_of
    }
  }
}

test "an earlier list is never replaced" {
  Fs.files["affected-R-202.txt"] = copy "sent".bytes
  expect print(sample(), "R-202") == "affected-R-202.2.txt"
  expect print(sample(), "R-202") == "affected-R-202.3.txt"
  expect io.read_text("affected-R-202.txt") == "sent"
}

test "three people who print the same list at once each get a file" {
  (loaded, (layout, stem)) = (sample(), each(stems))
  files = simulate(only: [], () => tasks.map([0, 1, 2], _ => print(loaded, "R-202", layout)))
  expect files.sorted() == ["{stem}.2.txt", "{stem}.3.txt", "{stem}.txt"]
  expect files.all(file => Fs.files[file] == whole_list(loaded, layout))
}

const stems: List<(Layout, Text)> = [
  (:plain, "affected-R-202"),
  (:by_batch, "affected-R-202-by-batch"),
]

fn whole_list(loaded: Records, layout: Layout) -> List<u8> {
  source = id_of(loaded.mill, "R-202")
  match layout {
    :plain => plain_text(loaded.mill, loaded.marks, source).into_bytes()
    :by_batch => by_batch_text(loaded.mill, loaded.marks, source).into_bytes()
  }
}

test "whatever fails, a list is whole or absent, and an earlier one is kept" {
  (loaded, (layout, stem)) = (sample(), each(stems))
  earlier = "{stem}.txt"
  io.save("./{earlier}", "sent")
  reported = simulate(() => sim.with_crashes(() => print(loaded, "R-202", layout) catch _ { "" }))
  Disk.restart(Sim.below(9))
  expect Fs.files[earlier] == "sent"
  if reported != "" { expect reported != earlier and Fs.files.has(reported) }

  for name, contents in Fs.files {
    if name.ends_with(".txt") and name != earlier { expect contents == whole_list(loaded, layout) }
  }
}

test "a lot's name can't choose a folder, and a customer's can't add a line" {
  lots = "lot,stage,kg,customer\n../Ü 7,batch,1,\nC,carton,1,\"Spa\nC\""
  expect print(records.read(lots, "from,to,kg\n../Ü 7,C,1"), "../Ü 7") == "affected----Ü-7.txt"
  expect io.read_text("affected----Ü-7.txt").lines().size == 5
}

test "a customer counts once, however the name is typed" {
  lots = "lot,stage,kg,customer\nD,batch,2,\nA,carton,1,Café\nB,carton,1,\u{a0}CAFÉ"
  file = print(records.read(lots, "from,to,kg\nD,A,1\nD,B,1"), "D")
  expect Fs.files[file].contains("2 shipped to 1 customer, 0 not shipped.")
}

test "lots with long names that begin alike each get a file" {
  (first, second) = ("x{"é".repeat(200)}1", "x{"é".repeat(200)}2")
  loaded = records.read("lot,stage,kg,customer\n{first},roll,0,\n{second},roll,0,", "from,to,kg")
  expect print(loaded, first) == "affected-x{"é".repeat(49)}.txt"
  expect print(loaded, second) == "affected-x{"é".repeat(49)}.2.txt"
}

// The reworked sample, with part of one more carton repacked.
const repacked_lots: Text = reworked_lots + "C-414,carton,20,Alpine Spa,,\n"
const repacked_transfers: Text = reworked_transfers + "C-409,C-414,20\n"

fn by_batch(source: Str, lots: Str = repacked_lots, transfers: Str = repacked_transfers) -> Text {
  io.read_text("./{print(records.read(lots, transfers), source, :by_batch)}")
}

fn group_lines(printed: Str) -> List<Text> {
  printed.split_text("\n\n").map(part => Text(part.cut('\n').0))[1..]
}

test "the list by dye batch has a group for each batch" {
  lots = repacked_lots.replace("C-411,carton,14,Dune Resort", "C-411,carton,14,")
  expect by_batch("R-205", lots) == """
    Cartons made from roll R-205
    5 cartons, 120.5 kg: 4 shipped to 3 customers, 1 not shipped.

    Dye batch D-304: 3 cartons, 92.5 kg
    Carton   Weight  Mark  Customer
    C-408     46 kg  good  Alpine Spa
    C-414     20 kg        Alpine Spa
    C-409   26.5 kg        Linen & Co

    Dye batch D-305: 2 cartons, 28 kg
    Carton  Weight  Mark  Customer
    C-410    14 kg        Dune Resort
    C-411    14 kg        (not shipped)

    """
}

test "the groups are in the order of their batches in the lots" {
  row = "D-305,batch,29,,,\n"
  lots = repacked_lots.replace(row, "").replace("D-304,", "{row}D-304,")
  expect group_lines(by_batch("R-205", lots))
    == ["Dye batch D-305: 2 cartons, 28 kg", "Dye batch D-304: 3 cartons, 92.5 kg"]
}

test "an emptied carton is last in its group, and adds no weight" {
  lots = repacked_lots.replace("C-414,carton,20", "C-414,carton,46.5")
  transfers = repacked_transfers.replace("C-409,C-414,20", "C-409,C-414,46.5")
  printed = by_batch("R-205", lots, transfers)
  expect group_lines(printed)
    == ["Dye batch D-304: 3 cartons, 92.5 kg", "Dye batch D-305: 2 cartons, 28 kg"]
  expect printed.contains("C-409      0 kg        (emptied)\n\nDye batch D-305")
  expect by_batch("C-409", lots, transfers).lines()[3..] == [
    "Dye batch D-304: 2 cartons, 46.5 kg",
    "Carton   Weight  Mark  Customer",
    "C-414   46.5 kg        Alpine Spa",
    "C-409      0 kg        (emptied)",
  ]
}

test "cartons that lead back to no batch have a group, and other lists warn of them" {
  transfers = repacked_transfers.replace("D-304,C-409,48\n", "")
  expect by_batch("C-409", transfers: transfers).lines()[3..] == [
    "No recorded batch: 2 cartons, 46.5 kg",
    "Carton   Weight  Mark  Customer",
    "C-414     20 kg        Alpine Spa",
    "C-409   26.5 kg        Linen & Co",
  ]

  printed = by_batch("R-205", transfers: transfers)
  expect printed.lines()[2] == "Records are incomplete: 2 other cartons can't be ruled out."
  expect group_lines(printed)
    == ["Dye batch D-304: 1 carton, 46 kg", "Dye batch D-305: 2 cartons, 28 kg"]
}

test "a batch with no carton to show has no group, even on its own list" {
  transfers = repacked_transfers.replace("D-304,C-408,48\nD-304,C-409,48\n", "")
  printed = by_batch("D-304", transfers: transfers)
  expect printed.lines()[2] == "Records are incomplete: 3 other cartons can't be ruled out."
  expect group_lines(printed) == ["Dye batch D-305: 2 cartons, 28 kg"]
}

test "a list with no cartons has no group" {
  expect by_batch("Y-105", repacked_lots + "Y-105,yarn,50,,,\n") == """
    Cartons made from yarn lot Y-105
    0 cartons, 0 kg: 0 shipped to 0 customers, 0 not shipped.

    """
}

test "a carton from two batches is shown once, and the other batch is named at the end" {
  expect by_batch("R-202", sample_lots, sample_transfers) == """
    Cartons made from roll R-202
    5 cartons, 222 kg: 4 shipped to 2 customers, 1 not shipped.

    Dye batch D-301: 3 cartons, 138.5 kg
    Carton   Weight  Mark  Customer
    C-401     46 kg        Harbor Hotels
    C-403     46 kg        Harbor Hotels
    C-402   46.5 kg        Linen & Co

    Dye batch D-302: 2 cartons, 83.5 kg
    Carton   Weight  Mark  Customer
    C-404   45.5 kg        Harbor Hotels
    C-405     38 kg        (not shipped)

    Some towels from dye batch D-302 are in cartons shown under another batch.

    """

  // None of R-203 went into D-301, so there's no need to test that.
  expect not by_batch("R-203").contains("D-301")
}

test "a suspect batch is named even if all of its cartons are under another" {
  printed = by_batch("R-205", transfers: repacked_transfers + "C-408,C-410,1\nC-408,C-411,1")
  expect printed.contains("Dye batch D-304: 5 cartons") and not printed.contains("Dye batch D-305")
  expect printed.ends_with("dye batch D-305 are in cartons shown under another batch.\n")
}

const mixed_teal = "Some towels from dye batch D-302 are in cartons shown under another batch."

test "a transfer of 0 kg doesn't move a carton to another batch, or give a closing line" {
  transfers = sample_transfers + each("D-301,C-406,0", "C-401,C-406,0")
  printed = by_batch("Y-101", sample_lots, transfers)
  expect printed.ends_with("\n\n{mixed_teal}\n")
    and group_lines(printed) == [
      "Dye batch D-301: 3 cartons, 138.5 kg",
      "Dye batch D-302: 2 cartons, 83.5 kg",
      "Dye batch D-303: 2 cartons, 92 kg",
      "Dye batch D-304: 2 cartons, 92.5 kg",
      mixed_teal,
    ]
}

test "a transfer of 0 kg still puts a carton on a list, under the batch of its towels" {
  printed = by_batch("R-201", sample_lots, sample_transfers + "D-301,C-406,0")
  expect printed.lines()[1].starts_with("4 cartons, 184.5 kg: ")
  expect group_lines(printed)
    == ["Dye batch D-301: 3 cartons, 138.5 kg", "Dye batch D-303: 1 carton, 46 kg"]
  expect printed.ends_with("C-406    46 kg  good  Alpine Spa\n")
}

test "a carton that only received 0 kg has no recorded batch, and isn't a gap" {
  transfers = sample_transfers.replace("D-304,C-409,48", "D-304,C-409,0")
  printed = by_batch("D-304", sample_lots, transfers)
  expect group_lines(printed)
    == ["Dye batch D-304: 1 carton, 46 kg", "No recorded batch: 1 carton, 46.5 kg"]
  expect not printed.contains("incomplete")
}

// The words of each line that begins with a generated lot's name.
fn rows_in(printed: Str) -> List<Text> {
  printed.lines().filter(line => line.starts_with("<")).map(line => line.words().list().join(" "))
}

test "the groups share out the plain list's rows, and each line is true of those under it" (
  moves: [Move; 18],
  move_count: u8,
  marks: [Mark; lot_count],
) {
  mill = generated(moves[..move_count % 19])
  for source in sources_in(mill) {
    (plain, printed) = (plain_text(mill, marks, source), by_batch_text(mill, marks, source))
    expect printed.starts_with(plain.cut_text("\n\n").0)
    expect rows_in(printed).sorted() == rows_in(plain).sorted()
    for part in printed.split_text("\n\n").list()[1..] {
      if part.starts_with("Some towels") { continue }
      rows = rows_in(part)
      expect not rows.is_empty() and rows == rows_in(plain).filter(row => rows.has(row))
      (title, totals) = part.lines()[0].cut_text(": ")
      expect totals
        == "{rows.size.with_noun("carton", "cartons")}, {rows.sum(row => kg_in(row))} kg"
      for carton in cartons.filter(id => part.contains("<{id}>")) {
        own = small_mill.batches.filter(batch => has_towels_from(mill, batch, carton))
        expect own.any(batch => title == "Dye batch <{batch}>")
          or (own.is_empty() and title == "No recorded batch")
      }
    }
  }
}

test "no batch that packed a suspect lot's towels is missing from its file" (moves: [Move; 18]) {
  mill = generated(moves)
  for source in sources_in(mill) {
    (_, some(printed)) =
      by_batch_text(mill, no_marks, source).cut('\n') else panic("there's no title")
    for batch in small_mill.batches {
      was_packed = cartons.any(carton => has_towels_from(mill, batch, carton))
      if (was_packed and has_route(mill, source, batch)) or has_towels_from(mill, batch, source) {
        expect printed.contains("<{batch}>")
      }
    }
  }
}

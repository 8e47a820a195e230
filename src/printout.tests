import sim
import system { FakeDisk }
import tasks
import ./fixtures { Move, cartons, generated, has_route, id_of, sample, sources_in }
import ./records { Records }

with Fs, Disk, FileInfo, FileControl = FakeDisk.new()

fn print(loaded: Records, source: Str) -> Text {
  save(loaded.mill, loaded.marks, id_of(loaded.mill, source))
}

test "the list has a line for each carton" {
  expect print(sample(), "R-203") == "affected-R-203.txt"
  expect io.read_text("affected-R-203.txt") == """
    Cartons made from roll R-203
    5 cartons, 222 kg: 4 shipped to 3 customers, 1 not shipped.

    Carton   Weight  Mark  Customer
    C-408     46 kg  good  Alpine Spa
    C-403     46 kg        Harbor Hotels
    C-404   45.5 kg        Harbor Hotels
    C-409   46.5 kg        Linen & Co
    C-405     38 kg        (not shipped)

    """
}

test "the text names each affected carton once, and no other" (moves: List<Move>) {
  mill = generated(moves)
  for source in sources_in(mill) {
    (_, some(printed)) =
      text(mill, List.filled(12, Mark.unknown), source).cut('\n') else panic("there's no title")
    for carton in cartons {
      expect printed.count("<{carton}>") == Int(has_route(mill, source, carton))
    }
  }
}

// The whole kilograms in a printed line.
fn kg_in(line: Str) -> Int {
  line.cut_text(" kg").0.cut_last(' ').1?.to_int() else panic("{line} has no weight")
}

test "the total is the sum of the rows, and no row counts what was taken from it" (
  moves: [Move; 18],
) {
  mill = generated(moves)
  for source in sources_in(mill) {
    lines = text(mill, List.filled(12, Mark.unknown), source).lines()
    rows = lines.filter(line => line.starts_with("<"))
    expect kg_in(lines[1]) == rows.sum(row => kg_in(row))
    for carton in cartons {
      row = rows.first_where(row => row.starts_with("<{carton}>")) else continue
      taken = mill.transfers.filter(step => step.from == carton).sum(step => step.kg.units / 1000)
      expect kg_in(row) + min(taken, 2) == 2
    }
  }
}

test "a list that's short because a lot's transfers weren't entered says so" (moves: [Move; 18]) {
  (whole, marks) = (generated(moves), List.filled(12, Mark.unknown))
  for forgotten in 0..9 {
    entered = generated(moves.filter(move => move.stage * 3 + move.to != forgotten))
    for source in sources_in(entered) {
      printed = text(entered, marks, source)
      affected = cartons.filter(carton => has_route(whole, source, carton))
      missing = affected.count(carton => not printed.contains("<{carton}>"))
      warned_of = [1, 2, 3].sum(count => count * printed.count("incomplete: {count} other"))
      expect missing <= warned_of
    }
  }
}

test "an earlier list is never replaced" {
  Fs.files["affected-R-202.txt"] = copy "sent".bytes
  expect print(sample(), "R-202") == "affected-R-202.2.txt"
  expect print(sample(), "R-202") == "affected-R-202.3.txt"
  expect io.read_text("affected-R-202.txt") == "sent"
}

test "three people who print the same list at once each get a file" {
  loaded = sample()
  files = simulate(only: [], () => tasks.map([0, 1, 2], _ => print(loaded, "R-202")))
  expect files.sorted() == ["affected-R-202.2.txt", "affected-R-202.3.txt", "affected-R-202.txt"]
  expect files.all(file => Fs.files[file] == whole_list(loaded))
}

fn whole_list(loaded: Records) -> List<u8> {
  text(loaded.mill, loaded.marks, id_of(loaded.mill, "R-202")).into_bytes()
}

test "whatever fails, a list is whole or absent, and an earlier one is kept" {
  loaded = sample()
  io.save("affected-R-202.txt", "sent")
  reported = simulate(() => sim.with_crashes(() => print(loaded, "R-202") catch _ { "" }))
  Disk.restart(Sim.below(9))
  expect Fs.files["affected-R-202.txt"] == "sent"
  if reported != "" {
    expect reported != "affected-R-202.txt" and Fs.files.has(reported)
  }

  for name, contents in Fs.files {
    if name.ends_with(".txt") and name != "affected-R-202.txt" {
      expect contents == whole_list(loaded)
    }
  }
}

test "a lot's name can't choose a folder, and a customer's can't add a line" {
  lots = "lot,stage,kg,customer\n../Ü 7,batch,1,\nC,carton,1,\"Spa\nC\""
  expect print(records.read(lots, "from,to,kg\n../Ü 7,C,1"), "../Ü 7") == "affected----Ü-7.txt"
  expect io.read_text("affected----Ü-7.txt").lines().size == 5
}

test "a customer counts once, however the name is typed" {
  lots = "lot,stage,kg,customer\nD,batch,2,\nA,carton,1,Café\nB,carton,1,\u{a0}CAFÉ"
  file = print(records.read(lots, "from,to,kg\nD,A,1\nD,B,1"), "D")
  expect Fs.files[file].contains("2 shipped to 1 customer, 0 not shipped.")
}

test "lots with long names that begin alike each get a file" {
  (first, second) = ("x{"é".repeat(200)}1", "x{"é".repeat(200)}2")
  loaded = records.read("lot,stage,kg,customer\n{first},roll,0,\n{second},roll,0,", "from,to,kg")
  expect print(loaded, first) == "affected-x{"é".repeat(49)}.txt"
  expect print(loaded, second) == "affected-x{"é".repeat(49)}.2.txt"
}

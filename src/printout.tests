import system { FakeDisk }
import ./fixtures { Move, cartons, generated, has_route, id_of, sample }
import ./records { Records }

with Fs, Disk, FileInfo, FileControl = FakeDisk.new()

fn print(loaded: Records, source: Str) -> Text {
  save(loaded.mill, loaded.marks, id_of(loaded.mill, source))
}

test "the list has a line for each carton" {
  expect print(sample(), "R-203") == "affected-R-203.txt"
  expect io.read_text("affected-R-203.txt") == """
    Cartons made from roll R-203
    5 cartons, 222 kg: 4 shipped to 3 customers, 1 not shipped.

    Carton   Weight  Mark  Customer
    C-408     46 kg  good  Alpine Spa
    C-403     46 kg        Harbor Hotels
    C-404   45.5 kg        Harbor Hotels
    C-409   46.5 kg        Linen & Co
    C-405     38 kg        (not shipped)

    """
}

test "the text names each affected carton once, and no other" (moves: List<Move>) {
  mill = generated(moves)
  for source in 0..12 {
    if cartons.has(source) { continue }
    printed = text(mill, List.filled(12, Mark.unknown), source)
    for carton in cartons {
      expect printed.count("<{carton}>") == Int(has_route(mill, source, carton))
    }
  }
}

test "an earlier list is never replaced" {
  Fs.files["affected-R-202.txt"] = copy "sent".bytes
  expect print(sample(), "R-202") == "affected-R-202.2.txt"
  expect print(sample(), "R-202") == "affected-R-202.3.txt"
  expect io.read_text("affected-R-202.txt") == "sent"
}

test "a lot's name can't choose a folder, and a customer's can't add a line" {
  lots = "lot,stage,kg,customer\n../Ü 7,batch,1,\nC,carton,1,\"Spa\nC\""
  expect print(records.read(lots, "from,to,kg\n../Ü 7,C,1"), "../Ü 7") == "affected----Ü-7.txt"
  expect io.read_text("affected----Ü-7.txt").lines().size == 5
}

import ./fixtures { sample_lots, sample_transfers }

const lots_header = "lot,stage,kg,customer,mark\n"
const three_lots = "{lots_header}Y,yarn,9,,\nR,roll,8,,\nC,carton,7,,\n"

fn mistake_in(lots: Str, transfers: Str) -> Text {
  _ = read(lots, transfers) catch e { return "{e.file.name} {e.line}: {e.message}" }
  "none"
}

fn mistake_in_lots(rows: Str) -> Text { mistake_in("{lots_header}{rows}", "from,to,kg\n") }
fn mistake_in_transfers(rows: Str) -> Text { mistake_in(three_lots, "from,to,kg\n{rows}") }

test "every row of the sample is read" {
  Records { mill, marks } = read(sample_lots, sample_transfers)
  expect mill.lots.size == 22 and mill.transfers.size == 28 and marks.size == 22
  expect mill.lots[18]
    == Lot { name: "C-406", stage: :carton, kg: 46, customer: "Alpine Spa", note: "Bath towels" }
  expect marks[17] == :unknown and marks[18] == :good
  expect mill.transfers[13] == Transfer { from: 5, to: 10, kg: 47.5 }
}

test "a spreadsheet's export is read, with its columns in any order" {
  lots = "\u{feff}KG; Lot ;Stage;Customer;Shift\r\n9.25; Y ;yarn;;day\r\n\r\n8;R;roll;;night\r\n"
  mill = read(lots, "To\tFrom\tKg\nr\ty\t8.5\n").mill
  expect mill.lots[0] == Lot { name: "Y", stage: :yarn, kg: 9.25 }
  expect mill.transfers == [Transfer { from: 0, to: 1, kg: 8.5 }]
}

test "a mistake in a lot is refused, with its line" {
  expect mistake_in_lots("Y,yarn,1,,\ny,roll,1,,") == "lots 3: y is listed twice"
  expect mistake_in_lots("\u{a0},yarn,1,,") == "lots 2: the lot has no name"
  expect mistake_in_lots("\"Y\n1\",yarn,1,,") == "lots 2: the lot's name has a control character"
  expect mistake_in_lots(each("R,roll,1,Spa,", "R,roll,1,,bad"))
    == "lots 2: R isn't a carton, so it can't have a customer or a mark"
  expect mistake_in_lots("Y,yarn,9000000000000000,,\nZ,yarn,9000000000000000,,")
    == "lots 3: the weights are too large to add up"
}

test "a cell that doesn't fit its column is refused" {
  expect mistake_in_lots("Y,wool,1,,").starts_with("lots 2: column stage: ")
  expect mistake_in_lots("C,carton,1,,faded").starts_with("lots 2: column mark: ")
  kg = each("", "-1", "heavy", "1.0005", "\"1,200\"")
  expect mistake_in_lots("Y,yarn,{kg},,").starts_with("lots 2: column kg: ")
}

test "a missing customer column isn't taken to mean that nothing was shipped" {
  expect mistake_in("lot,stage,kg,buyer\nC,carton,1,Spa", "from,to,kg")
    == "lots 1: the first row has to name the columns, and there's no \"customer\""
}

test "a mistake in a transfer is refused, with its line" {
  expect mistake_in_transfers("Y,R,1\nY,Q,1") == `transfers 3: there's no lot called "Q"`
  expect mistake_in_transfers("R,Y,1") == "transfers 2: roll R can't go into yarn lot Y"
  expect mistake_in_transfers("R,C,1") == "transfers 2: roll R can't go into carton C"
  expect mistake_in_transfers("Y,R,1\nY,R").starts_with("transfers 3: ")
}

test "a file with no header is refused, even if it has one row or none" {
  expect mistake_in(three_lots, each("", "Y,R,1\n"))
    == "transfers 1: the first row has to name the columns, and there's no \"from\""
}

const batch_and_cartons =
  "lot,stage,kg,customer\nD1,batch,30,\nC1,carton,9,\nC2,carton,9,\nC3,carton,9,\n"

test "a transfer can't be lost between two ditto marks" {
  lines = ["from,to,kg,note", "D1,C1,10,navy", `D1,C2,10,"`, `D1,C3,10,"`]
  transfers = lines.join(each("\n", "\r\n")).replace(",", each(",", ";", "\t", "|"))
  expect mistake_in(batch_and_cartons, transfers) == "transfers 3: {hidden_rows}"
}

test "nor can a lot, or a row that follows a quote in the header" {
  expect mistake_in_lots("A,carton,1,Spa,\nB,carton,1,\",\nC,carton,1,\",bad")
    == "lots 3: {hidden_rows}"
  expect mistake_in(batch_and_cartons, "from,to,kg,\"{each("\n", "\r")}D1,C1,10,\"")
    == "transfers 1: {hidden_rows}"
}

test "a cell may have a line break or a separator, if it doesn't have both" {
  note = each("Navy\nthen teal", "Navy, then teal")
  expect read("lot,stage,kg,customer,note\nD,batch,1,,\"{note}\"", "from,to,kg").mill.lots[0].note
    == note
}

test "any text is read or refused" (lots: Text, transfers: Text) {
  _ = mistake_in_lots(lots)
  _ = mistake_in_transfers(transfers)
  _ = mistake_in(lots, transfers)
}

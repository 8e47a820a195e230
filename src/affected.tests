import ./fixtures { id_of, long_rework, names, reworked, sample }
import ./models { has_route }
import ./records
import ./small_mill { Move, all_lots, cartons, generated }

fn affected_names(mill: Mill, source: Str) -> Text {
  names(mill, cartons_from(mill, id_of(mill, source)))
}

test "a carton that two routes reach is listed once" {
  // C-403 was packed from two batches that both have some of this roll.
  expect affected_names(sample().mill, "R-202") == "C-401 C-403 C-404 C-402 C-405"
}

test "re-dyed towels are on the first batch's list" {
  expect affected_names(reworked().mill, "D-304") == "C-408 C-410 C-411 C-409"
}

test "a carton is listed once after a thousand batches, which double the routes each time" {
  expect affected_names(long_rework().mill, "Y") == "C"
}

test "a customer's cartons are together, however the name is capitalized" {
  lots = "lot,stage,kg,customer\nD,batch,9,\nA,carton,1,spa\nB,carton,1,Tavern\nC,carton,1,SPA"
  mill = records.read(lots, "from,to,kg\nD,C,1\nD,B,1\nD,A,1").mill
  expect affected_names(mill, "D") == "A C B"
}

test "the affected cartons are those that some route reaches" (moves: List<Move>) {
  mill = generated(moves)
  for source in all_lots {
    expected = cartons.filter(carton => has_route(mill, source, carton))
    expect cartons_from(mill, source).sorted() == expected
  }
}

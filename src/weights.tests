import ./fixtures { long_rework, names, reworked, reworked_lots, reworked_transfers, sample }
import ./records
import ./report
import ./small_mill { Move, all_lots, generated, lot_count, lot_kg, stage_for, whole_kg }

// The yarn weighs 10 kg.
fn flagged_names(roll_kg: Str, transfers: Str) -> Text {
  lots = "lot,stage,kg,customer\nY,yarn,10,\nR,roll,{roll_kg},"
  mill = records.read(lots, "from,to,kg\n{transfers}").mill
  names(mill, flagged_lots(mill))
}

test "the sample has a roll that gained weight and a batch that was overdrawn" {
  mill = sample().mill
  expect names(mill, flagged_lots(mill)) == "R-205 D-303"
}

test "rework counts toward the flags like any other transfer" {
  mill = reworked().mill
  expect names(mill, flagged_lots(mill)) == "R-205 D-303"
  expect flagged_lots(long_rework().mill).is_empty()

  (kg, carton, problem) = each(
    (10, "C-413", "Weighs 8 kg more than it was made from."),
    (25, "C-405", "Passed on 7 kg more than it weighs."),
  )
  changed = records.read(reworked_lots, reworked_transfers.replace("C-413,18", "C-413,{kg}")).mill
  expect names(changed, flagged_lots(changed)) == "R-205 D-303 {carton}"
  expect report.weight_problems(changed, flagged_lots(changed)[2]) == problem
}

test "equal weights aren't flagged, and one gram more is" {
  expect flagged_names("0.3", "Y,R,0.1\nY,R,0.2") == ""
  expect flagged_names("0.301", "Y,R,0.1\nY,R,0.2") == "R"
  expect flagged_names("10", "Y,R,10") == ""
  expect flagged_names("10", "Y,R,10.001") == "Y"
}

test "a lot that both gained weight and was overdrawn is listed once, with both problems" {
  lots = "lot,stage,kg,customer\nR,roll,2,\nD,batch,5,"
  mill = records.read(lots, "from,to,kg\nR,D,5").mill
  expect names(mill, flagged_lots(mill)) == "R"
  expect report.weight_problems(mill, 0)
    == "Weighs 2 kg more than it was made from. Passed on 3 kg more than it weighs."
}

test "a roll with no recorded source is flagged" { expect flagged_names("1", "") == "R" }

test "the flags agree with a tally of the transfers" (moves: List<Move>) {
  var received = List.filled(lot_count, 0), passed_on = List.filled(lot_count, 0)
  mill = generated(moves)
  for transfer in mill.transfers {
    received[transfer.to] += whole_kg(transfer)
    passed_on[transfer.from] += whole_kg(transfer)
  }

  expected = all_lots.filter(id => {
    passed_on[id] > lot_kg or (stage_for(id) != :yarn and received[id] < lot_kg)
  })

  expect flagged_lots(mill) == expected
}

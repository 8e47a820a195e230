fn mill_of(stages: [Stage]) -> Mill {
  var mill = Mill.new()
  for id, stage in stages { mill.add_lot(Lot { name: "Lot {id}", stage, kg: 10 }) }
  mill
}

test "a name is the same whatever its case" {
  var mill = mill_of([:yarn, :roll])
  expect mill.find(" lot 1") == 1 and mill.find("Lot 2") is none
  expect mill.add_lot(Lot { name: "LOT 0", stage: :carton, kg: 1 }) fails :name_taken
}

test "a transfer is found from both of its ends" {
  var mill = mill_of([:yarn, :yarn, :roll])
  first = Transfer { from: 0, to: 2, kg: 4 }
  second = Transfer { from: 1, to: 2, kg: 6 }
  mill.add_transfer(first)
  mill.add_transfer(second)
  expect mill.inputs[2] == [first, second] and mill.outputs[1] == [second]
  expect mill.inputs[0].is_empty() and mill.outputs[2].is_empty()
}

test "material only moves to the next stage, or is re-dyed or repacked" {
  (from, to) = (each(Stage.all), each(Stage.all))
  var mill = mill_of([from, to])
  transfer = Transfer { from: 0, to: 1, kg: 1 }
  if (from, to) is (:yarn, :roll)
      | (:roll, :batch)
      | (:batch, :carton)
      | (:batch, :batch)
      | (:carton, :carton) {
    mill.add_transfer(transfer)
  } else {
    expect mill.add_transfer(transfer) fails :wrong_stage
  }
}

test "weights that can't be added up are refused" {
  var mill = mill_of([:yarn, :roll])
  kg = Kg.units(Int.max_value())
  expect mill.add_lot(Lot { name: "Heavy", stage: :yarn, kg }) fails :too_heavy
  expect mill.add_transfer(Transfer { from: 0, to: 1, kg }) fails :too_heavy
}

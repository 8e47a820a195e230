// Finds the steps that yield more weight than they received. There are two kinds of step: making a
// lot from its sources, and dividing it among the lots that it goes into. Also works out what's
// left in a carton that was repacked.
import ./mill { Kg, LotId, Mill }

// In grams, as the records give them.
pub spec fn grams_into(mill: Mill, id: Int) -> Int {
  mill.transfers.filter(transfer => transfer.to == id).sum(transfer => transfer.kg.units)
}

pub spec fn grams_out_of(mill: Mill, id: Int) -> Int {
  mill.transfers.filter(transfer => transfer.from == id).sum(transfer => transfer.kg.units)
}

pub spec fn yields_too_much(mill: Mill, id: Int) -> Bool {
  0 <= id < mill.lots.size
    and (grams_out_of(mill, id) > mill.lots[id].kg.units
      or (mill.lots[id].stage != :yarn and mill.lots[id].kg.units > grams_into(mill, id)))
}

// Whether the lot weighs more than what it was made from. Yarn is bought, so it can't.
pub fn has_gained(mill: Mill, id: LotId) -> Bool {
  require id < mill.lots.size
  claim result == (mill.lots[id].stage != :yarn and mill.lots[id].kg.units > grams_into(mill, id))

  mill.lots[id].stage != :yarn and mill.lots[id].kg > mill.received(id)
}

// Whether more was taken from the lot than it weighs.
pub fn is_overdrawn(mill: Mill, id: LotId) -> Bool {
  require id < mill.lots.size
  claim result == (grams_out_of(mill, id) > mill.lots[id].kg.units)

  mill.passed_on(id) > mill.lots[id].kg
}

pub fn is_flagged(mill: Mill, id: LotId) -> Bool {
  require id < mill.lots.size

  claim result == yields_too_much(mill, id)

  // A lot that isn't flagged never passes on more than it received, unless it's yarn.
  claim result or mill.lots[id].stage == :yarn or grams_out_of(mill, id) <= grams_into(mill, id)

  has_gained(mill, id) or is_overdrawn(mill, id)
}

pub fn flagged_lots(mill: Mill) -> List<LotId> {
  // Each flagged lot is listed once, in the records' order, and nothing else is listed.
  claim result == range_list(0, mill.lots.size).filter(id => yields_too_much(mill, id))

  var flagged = List<LotId>()
  for id in 0..mill.lots.size {
    if is_flagged(mill, id) { flagged.push(id) }
  }

  flagged
}

pub spec fn grams_left_in(mill: Mill, id: Int) -> Int {
  if 0 <= id < mill.lots.size { max(mill.lots[id].kg.units - grams_out_of(mill, id), 0) } else { 0 }
}

// A lot that was overdrawn counts for nothing, since the records can't say what's left.
pub fn left_in(mill: Mill, id: LotId) -> Kg {
  require id < mill.lots.size
  claim result.units == grams_left_in(mill, id)

  // What's left and what was repacked never add up to more than the carton held, unless it's
  // flagged.
  claim result.units + grams_out_of(mill, id) == mill.lots[id].kg.units or yields_too_much(mill, id)

  if is_overdrawn(mill, id) { 0 } else { mill.lots[id].kg - mill.passed_on(id) }
}

pub fn total_left_in(mill: Mill, cartons: [LotId]) -> Kg {
  claim result.units == cartons.sum(id => grams_left_in(mill, id))

  cartons.sum(id => left_in(mill, id))
}

// Whether it's a carton that went into another, and exactly its weight was taken. If more was, the
// records are wrong, and its customer may still have towels.
pub spec fn was_emptied(mill: Mill, id: Int) -> Bool {
  0 <= id < mill.lots.size
    and mill.lots[id].stage == :carton
    and (any transfer in mill.transfers { transfer.from == id })
    and grams_out_of(mill, id) == mill.lots[id].kg.units
}

pub fn is_emptied(mill: Mill, id: LotId) -> Bool {
  require id < mill.lots.size
  claim result == was_emptied(mill, id)

  mill.lots[id].stage == :carton and mill.is_source(id) and mill.passed_on(id) == mill.lots[id].kg
}

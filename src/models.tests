// Slow, plain models of the rules, for small mills. They share no code with what they check.
import ./mill { LotId, Mark, Mill, Stage }
import ./ranking { SharedSource }
import ./small_mill { batches, cartons, lot_kg, whole_kg }

// The model for tracing, which tries every route.
pub fn has_route(mill: Mill, from: LotId, to: LotId) -> Bool {
  from == to or mill.transfers.any(step => step.from == from and has_route(mill, step.to, to))
}

// The model for the whole kilograms that are left in a generated carton.
pub fn expected_left(mill: Mill, carton: LotId) -> Int {
  var left = lot_kg
  for step in mill.transfers {
    if step.from == carton { left = max(left - whole_kg(step), 0) }
  }

  left
}

// The model for whether a generated carton was emptied.
pub fn expected_emptied(mill: Mill, carton: LotId) -> Bool {
  mill.transfers.filter(step => step.from == carton).sum(step => whole_kg(step)) == lot_kg
}

// The model for the cartons that gaps in a generated mill's records could hide from a list.
pub fn expected_unlisted_in_doubt(mill: Mill, source: LotId) -> Int {
  var gaps = List<LotId>()
  for id, lot in mill.lots {
    is_later = Int(lot.stage) > Int(mill.lots[source].stage)
    is_same = (lot.stage, mill.lots[source].stage) is (:batch, :batch) | (:carton, :carton)
    if mill.transfers.any(step => step.to == id) { continue }
    if is_later or (is_same and not has_route(mill, id, source)) { gaps.push(id) }
  }

  cartons.count(carton => {
    not has_route(mill, source, carton) and gaps.any(gap => has_route(mill, gap, carton))
  })
}

// The model for whether some route back from a lot ends before it reaches yarn.
pub fn is_in_doubt(mill: Mill, lot: LotId) -> Bool {
  steps = mill.transfers.filter(step => step.to == lot)
  if steps.is_empty() { return mill.lots[lot].stage != :yarn }
  steps.any(step => is_in_doubt(mill, step.from))
}

// The model for where a carton's towels were dyed last, which steps back through each repacking
// that moved any.
pub fn has_towels_from(mill: Mill, batch: LotId, carton: LotId) -> Bool {
  mill.lots[batch].stage == :batch
    and mill.lots[carton].stage == :carton
    and mill.transfers.any(step => {
      step.to == carton
        and step.kg > 0
        and (step.from == batch or has_towels_from(mill, batch, step.from))
    })
}

pub fn is_suspect(mill: Mill, source: LotId, batch: LotId) -> Bool {
  has_route(mill, source, batch) or has_towels_from(mill, batch, source)
}

// The model for the batch that a generated carton is shown under.
pub fn expected_batch(mill: Mill, source: LotId, carton: LotId) -> LotId? {
  own = batches.filter(batch => has_towels_from(mill, batch, carton))
  (own.filter(batch => is_suspect(mill, source, batch)) + own).get(0)
}

// The model for ranking the sources of a small mill.
pub fn expected_ranking(mill: Mill, marks: [Mark]) -> List<SharedSource> {
  ids = List.filled_by(mill.lots.size, id => LotId(id))
  bad = ids.filter(id => marks[id] == :bad)

  // Cartons come first, then batches and then rolls, which is the order for a tie.
  var expected = List<SharedSource>()
  for lot in Stage.all.reversed()
      .flat_map(stage => ids.filter(id => mill.lots[id].stage == stage)) {
    reached = ids.filter(id => mill.lots[id].stage == :carton and has_route(mill, lot, id))
    if bad.is_empty() or bad.any(carton => carton == lot or not reached.has(carton)) { continue }
    good_cartons = reached.count(carton => marks[carton] == :good)
    expected.push(SharedSource { lot, good_cartons, cartons: reached.size })
  }

  expected.sorted_by(row => (row.good_cartons, row.cartons))
}

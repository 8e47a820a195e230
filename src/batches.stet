// Arranges a list of affected cartons by the dye batch that they were packed from.
import ./lot_set { LotSet }
import ./mill { LotId, Mill }
import ./routes

// The batch is none for cartons whose records lead back to no batch.
pub data Group { batch: LotId?, cartons: List<LotId> }

pub data Grouping {
  groups: List<Group>,
  // The suspect batches that have towels in another batch's group. One of these may have no group
  // of its own, though it has to be tested too.
  mixed_in: List<LotId>,
}

pub fn arrange(mill: Mill, source: LotId) -> Grouping {
  suspects = suspect_batches(mill, source)
  batch_of = choose_batches(mill, suspects)
  elsewhere = batches_shown_elsewhere(mill, batch_of)
  Grouping {
    groups: gather(mill, routes.affected_cartons(mill, source), batch_of),
    mixed_in: suspects.filter(batch => elsewhere.has(batch)),
  }
}

// The groups are in the order of their batches in the records, and each keeps the list's order.
fn gather(mill: Mill, listed: [LotId], batch_of: [LotId?]) -> List<Group> {
  var groups = listed.group_by(id => batch_of[id]).map((batch, cartons) => Group { batch, cartons })
  groups.sort_by(group => group.batch else mill.lots.size)
  groups
}

fn all_batches(mill: Mill) -> List<LotId> {
  var batches = List<LotId>()
  for id, lot in mill.lots {
    if lot.stage == :batch { batches.push(id) }
  }

  batches
}

// The cartons that the batch went straight into. What was re-dyed belongs to the new batch.
fn packed_into(mill: Mill, batch: LotId) -> List<LotId> {
  mill.outputs[batch].map(transfer => transfer.to).filter(id => mill.lots[id].stage == :carton)
}

// The batches that were made from the source or, if it's a carton, that its own towels came from.
fn suspect_batches(mill: Mill, source: LotId) -> List<LotId> {
  (products, made_from) = (routes.lots_from(mill, [source]), routes.lots_leading_to(mill, source))
  all_batches(mill).filter(batch => {
    products.has(batch) or packed_into(mill, batch).any(carton => made_from.has(carton))
  })
}

// Returns a batch for each carton that has any. A list names a carton only once, so one with
// several gets the first that's suspect, or else the first of them all.
fn choose_batches(mill: Mill, suspects: [LotId]) -> List<LotId?> {
  var batch_of = List<LotId?>.filled(mill.lots.size, none), placed = LotSet.new(mill.lots.size)
  for batch in suspects + all_batches(mill) {
    known = placed.ids.size
    routes.add_lots_from(mill, edit placed, packed_into(mill, batch))
    for id in placed.ids[known..] { batch_of[id] = batch }
  }

  batch_of
}

// If a batch's towels reach a carton that was given another batch, some transfer takes them there
// from the batch itself or from one of its own cartons.
fn batches_shown_elsewhere(mill: Mill, batch_of: [LotId?]) -> LotSet {
  var found = LotSet.new(mill.lots.size)
  for transfer in mill.transfers {
    if mill.lots[transfer.to].stage != :carton { continue }
    is_packing = mill.lots[transfer.from].stage == :batch
    batch = if is_packing { transfer.from } else { batch_of[transfer.from] else continue }
    if batch_of[transfer.to] != batch { _ = found.add(batch) }
  }

  found
}

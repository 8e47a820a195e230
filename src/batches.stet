// Arranges a list of affected cartons by the dye batch that they were packed from.
import ./affected
import ./lot_set { LotSet }
import ./mill { LotId, Mill, Transfer, is_carton }
import ./routes { TransferFilter, leads_by, leads_to }

spec fn is_batch(mill: Mill, id: Int) -> Bool {
  0 <= id < mill.lots.size and mill.lots[id].stage == :batch
}

// Whether the transfer put towels into a carton, which one of 0 kg doesn't.
spec fn is_packing(mill: Mill, transfer: Transfer) -> Bool {
  is_carton(mill, transfer.to) and transfer.kg.units > 0
}

// Whether the batch's towels went straight into this carton, or were repacked into it. Those that
// were re-dyed on the way don't count.
pub spec fn is_packed_from(mill: Mill, batch: Int, carton: Int) -> Bool {
  is_batch(mill, batch) and any transfer in mill.transfers {
    transfer.from == batch
      and is_packing(mill, transfer)
      and leads_by(mill, transfer.to, carton, :with_towels)
  }
}

// Whether the batch was made from the source or, if that's a carton, was packed into it.
pub spec fn is_suspect(mill: Mill, source: Int, batch: Int) -> Bool {
  is_batch(mill, batch) and (leads_to(mill, source, batch) or is_packed_from(mill, batch, source))
}

// A carton may be shown under any of its batches, and under none only if it has none.
pub spec fn can_go_under(mill: Mill, batch: LotId?, carton: Int) -> Bool {
  if batch is some(id) { return is_packed_from(mill, id, carton) }
  every id in 0..mill.lots.size { not is_packed_from(mill, id, carton) }
}

// The batch is none for cartons whose records lead back to no batch.
pub data Group { batch: LotId?, cartons: List<LotId> }

pub data Grouping {
  groups: List<Group>,
  // The suspect batches that have towels in another batch's group. One of these may have no group
  // of its own, though it has to be tested too.
  mixed_in: List<LotId>,
}

pub fn arrange(mill: Mill, source: LotId) -> Grouping {
  require source < mill.lots.size
  claim are_groups_of(result.groups, affected.cartons_from(mill, source))
  claim every group in result.groups {
    every carton in group.cartons { can_go_under(mill, group.batch, carton) }
  }

  // The lab can't miss a suspect batch: its group has all of its cartons, or else it's named.
  claim every batch in 0..mill.lots.size {
    every group in result.groups {
      every carton in group.cartons {
        if is_suspect(mill, source, batch) and is_packed_from(mill, batch, carton) {
          group.batch == batch or result.mixed_in.has(batch)
        }
      }
    }
  }

  // A carton that has a suspect batch is under the first of those.
  claim every batch in 0..mill.lots.size {
    every group in result.groups {
      every carton in group.cartons {
        if is_suspect(mill, source, batch) and is_packed_from(mill, batch, carton) {
          group.batch is some(first) and first <= batch and is_suspect(mill, source, first)
        }
      }
    }
  }

  suspects = suspect_batches(mill, source)
  batch_of = choose_batches(mill, suspects)
  elsewhere = batches_shown_elsewhere(mill, batch_of)
  Grouping {
    groups: gather(mill, affected.cartons_from(mill, source), batch_of),
    mixed_in: suspects.filter(batch => elsewhere.has(batch)),
  }
}

// Each carton is in just one group, and each group is a part of the list, in the list's order.
pub spec fn are_groups_of(groups: [Group], listed: [LotId]) -> Bool {
  (every group in groups {
    group.cartons.size > 0 and group.cartons == listed.filter(id => group.cartons.has(id))
  })
    and (every id in listed {
      any group in groups { group.cartons.has(id) }
    })
    and every later in 0..groups.size {
      every at in 0..later {
        comes_before(groups[at].batch, groups[later].batch)
          and every id in groups[at].cartons { not groups[later].cartons.has(id) }
      }
    }
}

spec fn comes_before(first: LotId?, second: LotId?) -> Bool {
  first is some(earlier) and if second is some(later) { earlier < later } else { true }
}

// The groups are in the order of their batches in the records, and the one with no batch is last.
fn gather(mill: Mill, listed: [LotId], batch_of: [LotId?]) -> List<Group> {
  proved require every batch in batch_of {
    if batch is some(id) { id < mill.lots.size }
  }

  proved require every id in listed { id < batch_of.size }
  claim are_groups_of(result, listed)
  claim every group in result {
    every id in group.cartons { id < batch_of.size and batch_of[id] == group.batch }
  }

  var groups = listed.group_by(id => batch_of[id]).map((batch, cartons) => Group { batch, cartons })
  groups.sort_by(group => group.batch else mill.lots.size)
  prove groups.all_distinct(group => group.batch)
  prove every group in groups {
    if group.batch is some(id) { id < mill.lots.size }
  }

  prove every group in groups {
    group.cartons.size > 0 and group.cartons == listed.filter(id => batch_of[id] == group.batch)
  }

  prove every group in groups {
    every id in listed { group.cartons.has(id) == (batch_of[id] == group.batch) }
  }

  prove every group in groups { group.cartons == listed.filter(id => group.cartons.has(id)) }
  prove every later in 0..groups.size {
    every at in 0..later { comes_before(groups[at].batch, groups[later].batch) }
  }

  groups
}

fn all_batches(mill: Mill) -> List<LotId> {
  claim every id: LotId { result.has(id) == is_batch(mill, id) }
  claim result.is_sorted()

  var batches = List<LotId>()
  for id, lot in mill.lots {
    if lot.stage == :batch { batches.push(id) }
  }

  batches
}

// The cartons that the batch went straight into. What was re-dyed belongs to the new batch.
fn packed_into(mill: Mill, batch: LotId) -> List<LotId> {
  claim every id: LotId {
    result.has(id) == any transfer in mill.transfers {
      transfer.from == batch and transfer.to == id and is_packing(mill, transfer)
    }
  }

  mill.outputs[batch].filter(transfer => packs_towels(mill, transfer)).map(transfer => transfer.to)
}

fn packs_towels(mill: Mill, transfer: Transfer) -> Bool {
  claim result == is_packing(mill, transfer)

  mill.lots[transfer.to].stage == :carton and TransferFilter.with_towels.include(transfer)
}

fn was_packed_into_any(mill: Mill, batch: LotId, lots: LotSet) -> Bool {
  claim result == any transfer in mill.transfers {
    transfer.from == batch and is_packing(mill, transfer) and lots.ids.has(transfer.to)
  }

  packed_into(mill, batch).any(carton => lots.has(carton))
}

// These are the batches that the lab has to test.
fn suspect_batches(mill: Mill, source: LotId) -> List<LotId> {
  require source < mill.lots.size
  claim every id: LotId { result.has(id) == is_suspect(mill, source, id) }
  claim result.is_sorted()

  products = routes.lots_from(mill, [source])
  made_from = routes.lots_leading_to(mill, source, :with_towels)
  all_batches(mill)
    .filter(batch => products.has(batch) or was_packed_into_any(mill, batch, made_from))
}

// Returns a batch for each carton that has any. A list names a carton only once, so one with
// several gets the first that's suspect, or else the first of them all.
fn choose_batches(mill: Mill, suspects: [LotId]) -> List<LotId?> {
  proved require every batch in suspects { is_batch(mill, batch) }
  proved require suspects.is_sorted()
  claim result.size == mill.lots.size
  claim every batch in suspects {
    every id, given in result {
      if is_packed_from(mill, batch, id) {
        given is some(first) and first <= batch and suspects.has(first)
      }
    }
  }

  claim every id, batch in result { can_go_under(mill, batch, id) }

  var batch_of = List<LotId?>.filled(mill.lots.size, none), placed = LotSet.new(mill.lots.size)
  in_turn = suspects + all_batches(mill)
  for done, batch in in_turn {
    invariant every id, given in batch_of {
      if given is some(own) { is_packed_from(mill, own, id) } else { not placed.ids.has(id) }
    }

    invariant every at in 0..done {
      every id: LotId {
        if is_packed_from(mill, in_turn[at], id) { placed.ids.has(id) }
      }
    }

    invariant every given in batch_of {
      if given is some(own) { in_turn[..done].has(own) }
    }

    invariant every at in 0..min(done, suspects.size) {
      every id, given in batch_of {
        if is_packed_from(mill, suspects[at], id) {
          given is some(first) and first <= suspects[at] and suspects.has(first)
        }
      }
    }

    added = add_cartons_from(mill, edit placed, batch)
    spec before = batch_of
    for at, carton in added {
      invariant batch_of.size == before.size and every id, given in batch_of {
        if added[..at].has(id) { given == batch } else { given == before[id] }
      }

      batch_of[carton] = batch
    }
  }

  batch_of
}

// Adds each carton that has towels from the batch, and returns those that are new.
fn add_cartons_from(mill: Mill, edit placed: LotSet, batch: LotId) -> List<LotId> {
  proved require is_batch(mill, batch), routes.has_all_products(mill, placed.ids, :with_towels)
  claim routes.has_all_products(mill, placed.ids, :with_towels)
  claim every id: LotId {
    placed.ids.has(id) == ((old placed.ids).has(id) or is_packed_from(mill, batch, id))
  }

  claim every id: LotId {
    result.has(id) == (placed.ids.has(id) and not (old placed.ids).has(id))
  }

  known = placed.ids.size
  packed = packed_into(mill, batch)
  prove every id: LotId {
    routes.comes_from(mill, packed, id, :with_towels) == is_packed_from(mill, batch, id)
  }

  routes.add_lots_from(mill, edit placed, packed, :with_towels)
  prove every transfer in mill.transfers {
    every carton in packed {
      if transfer.kg.units > 0 and leads_by(mill, carton, transfer.from, :with_towels) {
        leads_by(mill, carton, transfer.to, :with_towels)
      }
    }
  } by {
    routes.has_last_step(mill, carton, transfer.to, :with_towels)
  }

  placed.ids[known..]
}

// If a batch's towels reach a carton that was given another batch, some transfer takes them there
// from the batch itself or from one of its own cartons.
fn batches_shown_elsewhere(mill: Mill, batch_of: [LotId?]) -> LotSet {
  require batch_of.size == mill.lots.size
  claim every batch in 0..mill.lots.size {
    every carton in 0..mill.lots.size {
      if is_packed_from(mill, batch, carton) { batch_of[carton] == batch or result.ids.has(batch) }
    }
  }

  var found = LotSet.new(mill.lots.size)
  for transfer in mill.transfers {
    if not packs_towels(mill, transfer) { continue }
    is_from_batch = mill.lots[transfer.from].stage == :batch
    batch = if is_from_batch { transfer.from } else { batch_of[transfer.from] else continue }
    if batch_of[transfer.to] != batch { _ = found.add(batch) }
  }

  prove every batch in 0..mill.lots.size {
    every carton in 0..mill.lots.size {
      if is_packed_from(mill, batch, carton) and not found.ids.has(batch) {
        batch_of[carton] == batch
      }
    }
  } by {
    stays_in_group(mill, batch_of, found.ids, batch, carton)
  }

  found
}

// The transfer keeps towels in their batch's group, unless that batch has been found.
spec fn is_accounted_for(
  mill: Mill,
  batch_of: [LotId?],
  found: [LotId],
  transfer: Transfer,
) -> Bool {
  if not is_packing(mill, transfer) { return true }
  if is_batch(mill, transfer.from) {
    return is_given(batch_of, transfer.to, transfer.from) or found.has(transfer.from)
  }

  if is_carton(mill, transfer.from)
      and transfer.from < batch_of.size
      and batch_of[transfer.from] is some(batch) {
    return is_given(batch_of, transfer.to, batch) or found.has(batch)
  }

  true
}

spec fn is_given(batch_of: [LotId?], carton: Int, batch: Int) -> Bool {
  0 <= carton < batch_of.size and batch_of[carton] is some(own) and own == batch
}

proof fn stays_in_group(
  mill: Mill,
  batch_of: [LotId?],
  found: [LotId],
  batch: LotId,
  carton: LotId,
) {
  require every transfer in mill.transfers { is_accounted_for(mill, batch_of, found, transfer) }
  require is_packed_from(mill, batch, carton), not found.has(batch)
  claim is_given(batch_of, carton, batch)

  prove every transfer in mill.transfers {
    if transfer.from == batch
        and is_packing(mill, transfer)
        and leads_by(mill, transfer.to, carton, :with_towels) {
      is_given(batch_of, carton, batch)
    }
  } by {
    routes.routes_stay_in(
      mill,
      id => is_carton(mill, id) and is_given(batch_of, id, batch),
      transfer.to,
      carton,
      :with_towels,
    )
  }
}

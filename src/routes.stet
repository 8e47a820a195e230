// Follows material through every split and blend. A search visits each lot once, so the work
// doesn't grow with the number of routes, and it doesn't recurse, so a route may be of any length.
part route_lemmas

import ./lot_set { LotSet }
import ./mill { LotId, Mill, Transfer }

// The transfers that a route may follow. One of 0 kg joins its lots, but moves no towels.
pub type TransferFilter = all | with_towels

pub fn TransferFilter.include(self, transfer: Transfer) -> Bool {
  claim result == (self == :all or transfer.kg.units != 0)

  self == :all or transfer.kg > 0
}

pub spec data Steps { count: Int }

// Whether `lot` is `source`, or was made from it by any chain of transfers.
pub spec fn leads_to(mill: Mill, source: Int, lot: Int) -> Bool {
  leads_by(mill, source, lot, :all)
}

pub spec fn leads_by(mill: Mill, source: Int, lot: Int, allowed: TransferFilter) -> Bool {
  any steps: Steps { leads_within(mill, source, lot, steps.count, allowed) }
}

spec fn leads_within(
  mill: Mill,
  source: Int,
  lot: Int,
  steps: Int,
  allowed: TransferFilter,
) -> Bool {
  decreases steps

  source == lot
    or (steps > 0 and any transfer in mill.transfers {
      transfer.to == lot
        and allowed.include(transfer)
        and leads_within(mill, source, transfer.from, steps - 1, allowed)
    })
}

// This lot, and every lot that it was made from, however far back.
pub fn lots_leading_to(mill: Mill, lot: LotId, allowed: TransferFilter = :all) -> LotSet {
  require lot < mill.lots.size
  claim every id: LotId { result.ids.has(id) == leads_by(mill, id, lot, allowed) }

  var found = LotSet.new(mill.lots.size), pending: List<LotId> = [lot]
  while pending.pop() is some(id) {
    invariant every other: LotId {
      if found.ids.has(other) or pending.has(other) { leads_by(mill, other, lot, allowed) }
    }

    invariant found.ids.has(lot) or pending.has(lot)
    invariant every transfer in mill.transfers {
      if allowed.include(transfer) and found.ids.has(transfer.to) {
        found.ids.has(transfer.from) or pending.has(transfer.from)
      }
    }

    if not found.add(id) { continue }
    prove every transfer in mill.transfers {
      if allowed.include(transfer) and transfer.to == id {
        leads_by(mill, transfer.from, lot, allowed)
      }
    } by {
      transfers_are_routes(mill, allowed)
      routes_join(mill, transfer.from, id, lot, allowed)
    }

    push_sources(mill, id, edit pending, allowed)
  }

  prove every id: LotId {
    if leads_by(mill, id, lot, allowed) { found.ids.has(id) }
  } by {
    routes_stay_in(mill, other => not found.ids.has(other), id, lot, allowed)
  }

  found
}

fn push_sources(mill: Mill, lot: LotId, edit pending: List<LotId>, allowed: TransferFilter) {
  claim every id: LotId {
    pending.has(id)
      == ((old pending).has(id) or any transfer in mill.transfers {
        allowed.include(transfer) and transfer.from == id and transfer.to == lot
      })
  }

  for at, transfer in mill.inputs[lot] {
    invariant every id: LotId {
      pending.has(id)
        == ((old pending).has(id)
          or any done in mill.inputs[lot][..at] { allowed.include(done) and done.from == id })
    }

    if allowed.include(transfer) { pending.push(transfer.from) }
  }
}

// Whatever was made from one of these lots is one of them too.
pub spec fn has_all_products(mill: Mill, lots: [LotId], allowed: TransferFilter) -> Bool {
  every transfer in mill.transfers {
    if allowed.include(transfer) and lots.has(transfer.from) { lots.has(transfer.to) }
  }
}

// Adds the sources, and every lot that was made from one. It only takes time for those that are
// new.
pub fn add_lots_from(
  mill: Mill,
  edit found: LotSet,
  sources: [LotId],
  allowed: TransferFilter = :all,
) {
  proved require has_all_products(mill, found.ids, allowed)
  claim (old found.ids).is_prefix_of(found.ids)
  claim every id: LotId {
    found.ids.has(id) == ((old found.ids).has(id) or comes_from(mill, sources, id, allowed))
  }

  var pending = copy sources
  spec known = found.ids

  while pending.pop() is some(id) {
    invariant every other: LotId {
      if known.has(other) { found.ids.has(other) }
    }

    invariant every other: LotId {
      if pending.has(other) or (found.ids.has(other) and not known.has(other)) {
        comes_from(mill, sources, other, allowed)
      }
    }

    invariant every source in sources { found.ids.has(source) or pending.has(source) }
    invariant every transfer in mill.transfers {
      if allowed.include(transfer) and found.ids.has(transfer.from) {
        found.ids.has(transfer.to) or pending.has(transfer.to)
      }
    }

    if not found.add(id) { continue }
    prove every transfer in mill.transfers {
      if allowed.include(transfer) and transfer.from == id {
        comes_from(mill, sources, transfer.to, allowed)
      }
    } by {
      prove every source in sources {
        if leads_by(mill, source, id, allowed) { leads_by(mill, source, transfer.to, allowed) }
      } by {
        has_last_step(mill, source, transfer.to, allowed)
      }
    }

    push_products(mill, id, edit pending, allowed)
  }

  prove every id: LotId {
    if comes_from(mill, sources, id, allowed) { found.ids.has(id) }
  } by {
    prove every source in sources {
      if leads_by(mill, source, id, allowed) { found.ids.has(id) }
    } by {
      routes_stay_in(mill, other => found.ids.has(other), source, id, allowed)
    }
  }
}

fn push_products(mill: Mill, lot: LotId, edit pending: List<LotId>, allowed: TransferFilter) {
  claim every id: LotId {
    pending.has(id)
      == ((old pending).has(id) or any transfer in mill.transfers {
        allowed.include(transfer) and transfer.from == lot and transfer.to == id
      })
  }

  for at, transfer in mill.outputs[lot] {
    invariant every id: LotId {
      pending.has(id)
        == ((old pending).has(id)
          or any done in mill.outputs[lot][..at] { allowed.include(done) and done.to == id })
    }

    if allowed.include(transfer) { pending.push(transfer.to) }
  }
}

pub spec fn comes_from(mill: Mill, sources: [LotId], id: Int, allowed: TransferFilter) -> Bool {
  any source in sources { leads_by(mill, source, id, allowed) }
}

pub fn lots_from(mill: Mill, sources: [LotId]) -> LotSet {
  claim every id: LotId { result.ids.has(id) == comes_from(mill, sources, id, :all) }

  var found = LotSet.new(mill.lots.size)
  add_lots_from(mill, edit found, sources)
  found
}

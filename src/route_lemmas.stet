// Facts about routes, for the proofs here and in other modules. None of this runs.
part of routes

// A route has no transfers, or ends in one. The steps add or drop that transfer in the count.
pub proof fn has_last_step(mill: Mill, source: Int, lot: Int, allowed: TransferFilter) {
  claim leads_by(mill, source, lot, allowed)
    == (source == lot or any transfer in mill.transfers {
      transfer.to == lot
        and allowed.include(transfer)
        and leads_by(mill, source, transfer.from, allowed)
    })

  prove every transfer in mill.transfers {
    every steps: Steps {
      if allowed.include(transfer)
          and leads_within(mill, source, transfer.from, steps.count, allowed) {
        leads_by(mill, source, transfer.to, allowed)
      }
    }
  } by {
    steps_make_route(mill, source, transfer.to, Steps { count: max(steps.count, 0) + 1 }, allowed)
  }

  prove every steps: Steps {
    every transfer in mill.transfers {
      if leads_within(mill, source, transfer.from, steps.count - 1, allowed) {
        leads_by(mill, source, transfer.from, allowed)
      }
    }
  } by {
    steps_make_route(mill, source, transfer.from, Steps { count: steps.count - 1 }, allowed)
  }
}

proof fn steps_make_route(
  mill: Mill,
  source: Int,
  lot: Int,
  steps: Steps,
  allowed: TransferFilter,
) {
  claim if leads_within(mill, source, lot, steps.count, allowed) {
    leads_by(mill, source, lot, allowed)
  }
}

pub proof fn routes_join(mill: Mill, first: Int, middle: Int, last: Int, allowed: TransferFilter) {
  claim if leads_by(mill, first, middle, allowed) and leads_by(mill, middle, last, allowed) {
    leads_by(mill, first, last, allowed)
  }

  prove every steps: Steps {
    if leads_by(mill, first, middle, allowed)
        and leads_within(mill, middle, last, steps.count, allowed) {
      leads_by(mill, first, last, allowed)
    }
  } by {
    joins_within(mill, first, middle, last, steps.count, allowed)
  }
}

proof fn joins_within(
  mill: Mill,
  first: Int,
  middle: Int,
  last: Int,
  steps: Int,
  allowed: TransferFilter,
) {
  require leads_by(mill, first, middle, allowed), leads_within(mill, middle, last, steps, allowed)
  claim leads_by(mill, first, last, allowed)
  decreases steps

  if middle == last { return }
  has_last_step(mill, first, last, allowed)
  prove every transfer in mill.transfers {
    if leads_within(mill, middle, transfer.from, steps - 1, allowed) {
      leads_by(mill, first, transfer.from, allowed)
    }
  } by {
    joins_within(mill, first, middle, transfer.from, steps - 1, allowed)
  }
}

pub proof fn transfers_are_routes(mill: Mill, allowed: TransferFilter) {
  claim every transfer in mill.transfers {
    if allowed.include(transfer) { leads_by(mill, transfer.from, transfer.to, allowed) }
  } by {
    has_last_step(mill, transfer.from, transfer.to, allowed)
  }
}

// No route leaves a set of lots that has all their products, and none enters one that has all their
// sources.
pub proof fn routes_stay_in(
  mill: Mill,
  is_in: fn(LotId) -> Bool,
  source: LotId,
  lot: LotId,
  allowed: TransferFilter,
) {
  require every transfer in mill.transfers {
    if allowed.include(transfer) and is_in(transfer.from) { is_in(transfer.to) }
  }

  claim if is_in(source) and leads_by(mill, source, lot, allowed) { is_in(lot) }
  prove every steps: Steps {
    if is_in(source) and leads_within(mill, source, lot, steps.count, allowed) { is_in(lot) }
  } by {
    stays_within(mill, is_in, source, lot, steps.count, allowed)
  }
}

proof fn stays_within(
  mill: Mill,
  is_in: fn(LotId) -> Bool,
  source: LotId,
  lot: LotId,
  steps: Int,
  allowed: TransferFilter,
) {
  require every transfer in mill.transfers {
    if allowed.include(transfer) and is_in(transfer.from) { is_in(transfer.to) }
  }

  require is_in(source), leads_within(mill, source, lot, steps, allowed)
  claim is_in(lot)
  decreases steps

  if source == lot { return }
  prove every transfer in mill.transfers {
    if leads_within(mill, source, transfer.from, steps - 1, allowed) { is_in(transfer.from) }
  } by {
    stays_within(mill, is_in, source, transfer.from, steps - 1, allowed)
  }
}

// Facts about routes, for the proofs here and in other modules. None of this runs.
part of routes

// A route has no transfers, or ends in one. The steps add or drop that transfer in the count.
pub proof fn has_last_step(mill: Mill, source: Int, lot: Int, links: Links) {
  claim leads_by(mill, source, lot, links)
    == (source == lot or any transfer in mill.transfers {
      transfer.to == lot
        and links.include(transfer)
        and leads_by(mill, source, transfer.from, links)
    })

  prove every transfer in mill.transfers {
    every steps: Steps {
      if links.include(transfer) and leads_within(mill, source, transfer.from, steps.count, links) {
        leads_by(mill, source, transfer.to, links)
      }
    }
  } by {
    is_route(mill, source, transfer.to, Steps { count: max(steps.count, 0) + 1 }, links)
  }

  prove every steps: Steps {
    every transfer in mill.transfers {
      if leads_within(mill, source, transfer.from, steps.count - 1, links) {
        leads_by(mill, source, transfer.from, links)
      }
    }
  } by {
    is_route(mill, source, transfer.from, Steps { count: steps.count - 1 }, links)
  }
}

proof fn is_route(mill: Mill, source: Int, lot: Int, steps: Steps, links: Links) {
  claim if leads_within(mill, source, lot, steps.count, links) {
    leads_by(mill, source, lot, links)
  }
}

pub proof fn routes_join(mill: Mill, first: Int, middle: Int, last: Int, links: Links) {
  claim if leads_by(mill, first, middle, links) and leads_by(mill, middle, last, links) {
    leads_by(mill, first, last, links)
  }

  prove every steps: Steps {
    if leads_by(mill, first, middle, links)
        and leads_within(mill, middle, last, steps.count, links) {
      leads_by(mill, first, last, links)
    }
  } by {
    joins_within(mill, first, middle, last, steps.count, links)
  }
}

proof fn joins_within(mill: Mill, first: Int, middle: Int, last: Int, steps: Int, links: Links) {
  require leads_by(mill, first, middle, links), leads_within(mill, middle, last, steps, links)
  claim leads_by(mill, first, last, links)
  decreases steps

  if middle == last { return }
  has_last_step(mill, first, last, links)
  prove every transfer in mill.transfers {
    if leads_within(mill, middle, transfer.from, steps - 1, links) {
      leads_by(mill, first, transfer.from, links)
    }
  } by {
    joins_within(mill, first, middle, transfer.from, steps - 1, links)
  }
}

pub proof fn transfers_are_routes(mill: Mill, links: Links) {
  claim every transfer in mill.transfers {
    if links.include(transfer) { leads_by(mill, transfer.from, transfer.to, links) }
  } by {
    has_last_step(mill, transfer.from, transfer.to, links)
  }
}

// No route leaves a set of lots that has all their products, and none enters one that has all their
// sources.
pub proof fn routes_stay_in(
  mill: Mill,
  is_in: fn(LotId) -> Bool,
  source: LotId,
  lot: LotId,
  links: Links,
) {
  require every transfer in mill.transfers {
    if links.include(transfer) and is_in(transfer.from) { is_in(transfer.to) }
  }

  claim if is_in(source) and leads_by(mill, source, lot, links) { is_in(lot) }
  prove every steps: Steps {
    if is_in(source) and leads_within(mill, source, lot, steps.count, links) { is_in(lot) }
  } by {
    stays_within(mill, is_in, source, lot, steps.count, links)
  }
}

proof fn stays_within(
  mill: Mill,
  is_in: fn(LotId) -> Bool,
  source: LotId,
  lot: LotId,
  steps: Int,
  links: Links,
) {
  require every transfer in mill.transfers {
    if links.include(transfer) and is_in(transfer.from) { is_in(transfer.to) }
  }

  require is_in(source), leads_within(mill, source, lot, steps, links)
  claim is_in(lot)
  decreases steps

  if source == lot { return }
  prove every transfer in mill.transfers {
    if leads_within(mill, source, transfer.from, steps - 1, links) { is_in(transfer.from) }
  } by {
    stays_within(mill, is_in, source, transfer.from, steps - 1, links)
  }
}

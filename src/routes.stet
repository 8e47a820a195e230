// Follows material through every split and blend. Each stage's lots are gathered in a set, so the
// work doesn't grow with the number of routes.
import unicode
import ./mill { LotId, Mill, Stage }

// Whether `lot` is `source`, or was made from it by any chain of transfers.
pub spec fn leads_to(mill: Mill, source: Int, lot: Int) -> Bool {
  decreases stage_of(mill, lot)

  source == lot or any transfer in mill.transfers {
    transfer.to == lot and leads_to(mill, source, transfer.from)
  }
}

// The position of a lot's stage, or -1 if there's no such lot.
pub spec fn stage_of(mill: Mill, id: Int) -> Int {
  if 0 <= id < mill.lots.size { Int(mill.lots[id].stage) } else { -1 }
}

pub spec fn is_carton(mill: Mill, id: Int) -> Bool {
  0 <= id < mill.lots.size and mill.lots[id].stage == :carton
}

// The lots that these went straight into.
fn products_of(mill: Mill, lots: Set<LotId>) -> Set<LotId> {
  claim every id: LotId {
    result.has(id)
      == any transfer in mill.transfers { transfer.to == id and lots.has(transfer.from) }
  }

  var products = Set<LotId>()
  ids = lots.keys()
  for done, id in ids {
    invariant every product: LotId {
      products.has(product) == any transfer in mill.transfers {
        transfer.to == product and ids[..done].has(transfer.from)
      }
    }

    products.extend(mill.outputs[id].map(transfer => transfer.to))
  }

  products
}

// The lots that went straight into these.
fn direct_sources_of(mill: Mill, lots: Set<LotId>) -> Set<LotId> {
  claim every id: LotId {
    result.has(id)
      == any transfer in mill.transfers { transfer.from == id and lots.has(transfer.to) }
  }

  var sources = Set<LotId>()
  ids = lots.keys()
  for done, id in ids {
    invariant every source: LotId {
      sources.has(source) == any transfer in mill.transfers {
        transfer.from == source and ids[..done].has(transfer.to)
      }
    }

    sources.extend(mill.inputs[id].map(transfer => transfer.from))
  }

  sources
}

// Every lot that this one was made from, however far back.
pub fn sources_of(mill: Mill, lot: LotId) -> Set<LotId> {
  require lot < mill.lots.size
  claim every id: LotId { result.has(id) == (id != lot and leads_to(mill, id, lot)) }

  prove every id: LotId {
    id == lot or not leads_to(mill, id, lot) or 0 <= stage_of(mill, id) < stage_of(mill, lot)
  }

  var sources = Set<LotId>(), nearest = Set.of([lot])
  for stage in reverse 0..Int(mill.lots[lot].stage) {
    invariant every id: LotId {
      nearest.has(id) == (stage_of(mill, id) == stage and leads_to(mill, id, lot))
    }

    invariant every id: LotId {
      sources.has(id) == (id != lot and stage_of(mill, id) >= stage and leads_to(mill, id, lot))
    }

    prove every id: LotId { leads_to(mill, id, lot) == starts_route(mill, id, lot) } by {
      has_first_step(mill, id, lot)
    }

    nearest = direct_sources_of(mill, nearest)
    sources.add_all(nearest)
  }

  sources
}

pub fn cartons_from(mill: Mill, source: LotId) -> Set<LotId> {
  require source < mill.lots.size
  claim every id: LotId {
    result.has(id) == (is_carton(mill, id) and leads_to(mill, source, id))
  }

  var lots = Set.of([source])
  for stage in Int(mill.lots[source].stage)..Int(Stage.carton) {
    invariant every id: LotId {
      lots.has(id) == (stage_of(mill, id) == stage and leads_to(mill, source, id))
    }

    lots = products_of(mill, lots)
  }

  lots
}

// Each customer's cartons are together, and those that haven't been shipped come last.
pub fn affected_cartons(mill: Mill, source: LotId) -> List<LotId> {
  require source < mill.lots.size

  // Each carton that the source leads to is listed exactly once, and nothing else is listed.
  claim every id: LotId {
    result.count_of(id) == if is_carton(mill, id) and leads_to(mill, source, id) { 1 } else { 0 }
  }

  var cartons = cartons_from(mill, source).keys()
  cartons.sort_by(id => {
    customer = mill.lots[id].customer
    (customer.is_empty(), unicode.name_key(customer), id)
  })

  cartons
}

// Nothing is recorded as going into a gap, so it may have been made from any lot of an earlier
// stage.
pub spec fn is_gap_for(mill: Mill, source: Int, id: Int) -> Bool {
  stage_of(mill, id) > stage_of(mill, source) and has_no_source(mill, id)
}

spec fn has_no_source(mill: Mill, id: Int) -> Bool {
  every transfer in mill.transfers { transfer.to != id }
}

// Whether the lot is a gap, or was made from one.
pub spec fn comes_from_gap(mill: Mill, source: Int, id: Int) -> Bool {
  any gap in 0..mill.lots.size { is_gap_for(mill, source, gap) and leads_to(mill, gap, id) }
}

fn gaps_at(mill: Mill, stage: Int) -> List<LotId> {
  claim every id: LotId {
    result.has(id)
      == (id < mill.lots.size and stage_of(mill, id) == stage and has_no_source(mill, id))
  }

  var gaps = List<LotId>()
  for id, lot in mill.lots {
    if Int(lot.stage) == stage and mill.inputs[id].is_empty() { gaps.push(id) }
  }

  gaps
}

fn cartons_from_gaps(mill: Mill, source: LotId) -> Set<LotId> {
  require source < mill.lots.size
  claim every id: LotId {
    result.has(id) == (is_carton(mill, id) and comes_from_gap(mill, source, id))
  }

  var lots = Set<LotId>()
  for stage in Int(mill.lots[source].stage)..Int(Stage.carton) {
    invariant every id: LotId {
      lots.has(id) == (stage_of(mill, id) == stage and comes_from_gap(mill, source, id))
    }

    prove every id: LotId {
      comes_from_gap(mill, source, id) == is_or_follows_gap(mill, source, id)
    }

    lots = products_of(mill, lots)
    lots.extend(gaps_at(mill, stage + 1))
  }

  lots
}

// How many cartons aren't on the source's list, but might be if the records had no gaps.
pub fn cartons_in_doubt(mill: Mill, source: LotId) -> Size {
  require source < mill.lots.size
  claim result == range_list(0, mill.lots.size).count(id => {
    is_carton(mill, id) and not leads_to(mill, source, id) and comes_from_gap(mill, source, id)
  })

  from_gaps = cartons_from_gaps(mill, source)
  if from_gaps.is_empty() { return 0 }
  listed = cartons_from(mill, source)
  var count: Size = 0
  for id in 0..mill.lots.size {
    if from_gaps.has(id) and not listed.has(id) { count += 1 }
  }

  count
}

// A route never returns to a stage that it has left.
pub proof fn routes_go_forward(mill: Mill, source: Int, lot: Int) {
  claim if leads_to(mill, source, lot) {
    source == lot or 0 <= stage_of(mill, source) < stage_of(mill, lot)
  }

  decreases stage_of(mill, lot)
  prove every transfer in mill.transfers {
    if transfer.to == lot and leads_to(mill, source, transfer.from) {
      0 <= stage_of(mill, source) < stage_of(mill, lot)
    }
  } by {
    routes_go_forward(mill, source, transfer.from)
  }
}

// `leads_to` takes a route apart at its last transfer, and this does so at its first.
spec fn starts_route(mill: Mill, source: Int, lot: Int) -> Bool {
  source == lot or any transfer in mill.transfers {
    transfer.from == source and leads_to(mill, transfer.to, lot)
  }
}

proof fn has_first_step(mill: Mill, source: Int, lot: Int) {
  claim leads_to(mill, source, lot) == starts_route(mill, source, lot)
  decreases stage_of(mill, lot)
  prove every last in mill.transfers {
    if last.to == lot {
      leads_to(mill, source, last.from) == starts_route(mill, source, last.from)
    }
  } by {
    has_first_step(mill, source, last.from)
  }
}

// `comes_from_gap` names the gap, and this looks back only one transfer.
spec fn is_or_follows_gap(mill: Mill, source: Int, id: Int) -> Bool {
  is_gap_for(mill, source, id) or any transfer in mill.transfers {
    transfer.to == id and comes_from_gap(mill, source, transfer.from)
  }
}

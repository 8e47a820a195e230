// Follows material through every split and blend. A search visits each lot once, so the work
// doesn't grow with the number of routes, and it doesn't recurse, so a route may be of any length.
import unicode
import ./lot_set { LotSet }
import ./mill { LotId, Mill, Stage }
import ./weights

pub spec data Steps { count: Int }

// Whether `lot` is `source`, or was made from it by any chain of transfers.
pub spec fn leads_to(mill: Mill, source: Int, lot: Int) -> Bool {
  any steps: Steps { leads_within(mill, source, lot, steps.count) }
}

spec fn leads_within(mill: Mill, source: Int, lot: Int, steps: Int) -> Bool {
  decreases steps

  source == lot
    or (steps > 0 and any transfer in mill.transfers {
      transfer.to == lot and leads_within(mill, source, transfer.from, steps - 1)
    })
}

// The position of a lot's stage, or -1 if there's no such lot.
pub spec fn stage_of(mill: Mill, id: Int) -> Int {
  if 0 <= id < mill.lots.size { Int(mill.lots[id].stage) } else { -1 }
}

pub spec fn is_carton(mill: Mill, id: Int) -> Bool {
  0 <= id < mill.lots.size and mill.lots[id].stage == :carton
}

// This lot, and every lot that it was made from, however far back. The order is depth first, and
// follows rework before other transfers, which keeps the ranking of shared sources quick.
pub fn lots_leading_to(mill: Mill, lot: LotId) -> LotSet {
  require lot < mill.lots.size
  claim every id: LotId { result.ids.has(id) == leads_to(mill, id, lot) }

  var found = LotSet.new(mill.lots.size), pending: List<LotId> = [lot]
  while pending.pop() is some(id) {
    if not found.add(id) { continue }
    sources = mill.inputs[id].map(transfer => transfer.from)
    pending.extend(sources.sorted_by(source => Int(mill.lots[source].stage)))
  }

  found
}

// Whatever was made from one of these lots is one of them too.
pub spec fn has_all_products(mill: Mill, lots: [LotId]) -> Bool {
  every transfer in mill.transfers {
    if lots.has(transfer.from) { lots.has(transfer.to) }
  }
}

// Adds the sources, and every lot that was made from one. It only takes time for those that are
// new.
pub fn add_lots_from(mill: Mill, edit found: LotSet, sources: [LotId]) {
  proved require has_all_products(mill, found.ids)
  claim (old found.ids).is_prefix_of(found.ids)
  claim every id: LotId {
    found.ids.has(id)
      == ((old found.ids).has(id) or any source in sources { leads_to(mill, source, id) })
  }

  var pending = copy sources
  while pending.pop() is some(id) {
    if not found.add(id) { continue }
    for transfer in mill.outputs[id] { pending.push(transfer.to) }
  }
}

fn lots_from(mill: Mill, sources: [LotId]) -> LotSet {
  claim every id: LotId {
    result.ids.has(id) == any source in sources { leads_to(mill, source, id) }
  }

  var found = LotSet.new(mill.lots.size)
  add_lots_from(mill, edit found, sources)
  found
}

// Each customer's cartons are together, then come those that haven't been shipped, and then those
// that were emptied.
pub fn affected_cartons(mill: Mill, source: LotId) -> List<LotId> {
  require source < mill.lots.size

  // Each carton that the source leads to is listed exactly once, and nothing else is listed.
  claim every id: LotId {
    result.count_of(id) == if is_carton(mill, id) and leads_to(mill, source, id) { 1 } else { 0 }
  }

  var cartons = lots_from(mill, [source]).ids.filter(id => mill.lots[id].stage == :carton)
  cartons.sort_by(id => {
    is_emptied = weights.is_emptied(mill, id)
    customer: Str = if is_emptied { "" } else { mill.lots[id].customer }
    (is_emptied, customer.is_empty(), unicode.name_key(customer), id)
  })

  cartons
}

// Nothing is recorded as going into a gap, so it may have been made from any lot of an earlier
// stage, or be a rework of one at its own.
pub spec fn is_gap_for(mill: Mill, source: Int, id: Int) -> Bool {
  has_no_source(mill, id)
    and (stage_of(mill, id) > stage_of(mill, source) or could_be_rework_of(mill, source, id))
}

spec fn could_be_rework_of(mill: Mill, source: Int, id: Int) -> Bool {
  stage_of(mill, id) == stage_of(mill, source)
    and stage_of(mill, source) >= Int(Stage.batch)
    and not leads_to(mill, id, source)
}

spec fn has_no_source(mill: Mill, id: Int) -> Bool {
  every transfer in mill.transfers { transfer.to != id }
}

// Whether the lot is a gap, or was made from one.
pub spec fn comes_from_gap(mill: Mill, source: Int, id: Int) -> Bool {
  any gap in 0..mill.lots.size { is_gap_for(mill, source, gap) and leads_to(mill, gap, id) }
}

fn gaps_for(mill: Mill, source: LotId) -> List<LotId> {
  require source < mill.lots.size
  claim every id: LotId { result.has(id) == is_gap_for(mill, source, id) }

  stage = mill.lots[source].stage
  made_from = lots_leading_to(mill, source)
  var gaps = List<LotId>()
  for id, lot in mill.lots {
    if not mill.inputs[id].is_empty() { continue }
    could_be_rework = lot.stage == stage and stage.can_go_into(stage) and not made_from.has(id)
    if Int(lot.stage) > Int(stage) or could_be_rework { gaps.push(id) }
  }

  gaps
}

// How many cartons aren't on the source's list, but might be if the records had no gaps.
pub fn cartons_in_doubt(mill: Mill, source: LotId) -> Size {
  require source < mill.lots.size
  claim result == range_list(0, mill.lots.size).count(id => {
    is_carton(mill, id) and not leads_to(mill, source, id) and comes_from_gap(mill, source, id)
  })

  from_gaps = lots_from(mill, gaps_for(mill, source))
  if from_gaps.ids.is_empty() { return 0 }
  listed = lots_from(mill, [source])
  var count: Size = 0
  for id, lot in mill.lots {
    if lot.stage == :carton and from_gaps.has(id) and not listed.has(id) { count += 1 }
  }

  count
}

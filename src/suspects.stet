// Finds what the bad cartons have in common.
import ./lot_set { LotSet }
import ./mill { LotId, Mark, Mill }
import ./routes { is_carton, leads_to, stage_of }

// A source that all the bad cartons share, with how many cartons came from it.
pub data Suspect { lot: LotId, good_cartons: Size, cartons: Size }

pub spec fn is_marked(mill: Mill, marks: [Mark], id: Int, mark: Mark) -> Bool {
  is_carton(mill, id) and id < marks.size and marks[id] == mark
}

// No carton was made from itself, and nothing is shared until a carton has been marked bad.
pub spec fn is_shared(mill: Mill, marks: [Mark], source: Int) -> Bool {
  not is_marked(mill, marks, source, :bad)
    and (any id in 0..mill.lots.size { is_marked(mill, marks, id, :bad) })
    and (every id in 0..mill.lots.size {
      if is_marked(mill, marks, id, :bad) { leads_to(mill, source, id) }
    })
}

pub spec fn good_cartons_from(mill: Mill, marks: [Mark], source: Int) -> Int {
  range_list(0, mill.lots.size)
    .count(id => is_marked(mill, marks, id, :good) and leads_to(mill, source, id))
}

spec fn bad_cartons_from(mill: Mill, marks: [Mark], source: Int) -> Int {
  range_list(0, mill.lots.size)
    .count(id => is_marked(mill, marks, id, :bad) and leads_to(mill, source, id))
}

pub spec fn all_cartons_from(mill: Mill, source: Int) -> Int {
  range_list(0, mill.lots.size).count(id => is_carton(mill, id) and leads_to(mill, source, id))
}

spec fn wins_tie(mill: Mill, first: Suspect, second: Suspect) -> Bool {
  if first.cartons != second.cartons { return first.cartons < second.cartons }
  if stage_of(mill, first.lot) == stage_of(mill, second.lot) { return first.lot <= second.lot }
  stage_of(mill, first.lot) > stage_of(mill, second.lot)
}

// The likeliest cause comes first. Of sources with equally few good cartons, that's the one that
// reached the fewest cartons, and then the one that's nearest to them.
pub fn shared_sources(mill: Mill, marks: [Mark]) -> List<Suspect> {
  require marks.size == mill.lots.size
  claim every suspect in result { is_shared(mill, marks, suspect.lot) }
  claim every id in 0..mill.lots.size {
    if is_shared(mill, marks, id) {
      any suspect in result { suspect.lot == id }
    }
  }

  claim result.all_distinct(suspect => suspect.lot)
  claim every suspect in result {
    suspect.good_cartons == good_cartons_from(mill, marks, suspect.lot)
  }

  claim every suspect in result { suspect.cartons == all_cartons_from(mill, suspect.lot) }
  claim every at in 1..result.size { result[at - 1].good_cartons <= result[at].good_cartons }
  claim every at in 1..result.size {
    if result[at - 1].good_cartons == result[at].good_cartons {
      wins_tie(mill, result[at - 1], result[at])
    }
  }

  var suspects = unranked_sources(mill, marks)
  suspects.sort_by(suspect => {
    (suspect.good_cartons, suspect.cartons, -Int(mill.lots[suspect.lot].stage), suspect.lot)
  })

  suspects
}

// The bad cartons that may have a source that isn't recorded, in the records' order.
pub fn incomplete_cartons(mill: Mill, marks: [Mark]) -> List<LotId> {
  require marks.size == mill.lots.size
  claim result == range_list(0, mill.lots.size).filter(id => {
    is_marked(mill, marks, id, :bad) and routes.has_incomplete_records(mill, id)
  })

  from_gaps = routes.lots_with_incomplete_records(mill)
  var cartons = List<LotId>()
  for id, lot in mill.lots {
    if marks[id] == :bad and lot.stage == :carton and from_gaps.has(id) { cartons.push(id) }
  }

  cartons
}

fn unranked_sources(mill: Mill, marks: [Mark]) -> List<Suspect> {
  require marks.size == mill.lots.size
  claim every suspect in result { is_right(mill, marks, suspect) }
  claim every id in 0..mill.lots.size {
    if is_shared(mill, marks, id) {
      any suspect in result { suspect.lot == id }
    }
  }

  claim result.all_distinct(suspect => suspect.lot)

  bad = bad_cartons(mill, marks)

  // Any source of them all is a source of the first.
  first = bad.first() else return []
  candidates = routes.lots_leading_to(mill, first)
  prove is_marked(mill, marks, first, :bad)

  var trail = Trail { reached: LotSet.new(mill.lots.size) }, suspects = List<Suspect>()
  for done, lot in candidates.ids {
    // The trail is right whatever the order of the lots, which only decides its speed.
    invariant is_trail(mill, marks, trail.stops, trail.reached.ids)
    invariant every suspect in suspects {
      is_right(mill, marks, suspect) and candidates.ids[..done].has(suspect.lot)
    }

    invariant suspects.all_distinct(suspect => suspect.lot)

    tally = trail.step_to(mill, marks, lot)
    if assess(mill, marks, bad, lot, tally) is some(suspect) { suspects.push(suspect) }
  }

  // The loop has been through them all.
  prove every id in candidates.ids {
    if is_shared(mill, marks, id) {
      any suspect in suspects { suspect.lot == id }
    }
  }

  suspects
}

spec fn is_right(mill: Mill, marks: [Mark], suspect: Suspect) -> Bool {
  is_shared(mill, marks, suspect.lot)
    and suspect.good_cartons == good_cartons_from(mill, marks, suspect.lot)
    and suspect.cartons == all_cartons_from(mill, suspect.lot)
}

// Returns none unless every bad carton was made from the lot.
fn assess(mill: Mill, marks: [Mark], bad: [LotId], lot: LotId, tally: Tally) -> Suspect? {
  proved require marks.size == mill.lots.size,
    lot < mill.lots.size,
    is_tally_for(mill, marks, lot, tally)
  proved require bad.size > 0,
    bad.size == range_list(0, mill.lots.size).count(id => is_marked(mill, marks, id, :bad))
  claim (result is not none) == is_shared(mill, marks, lot)
  claim if result is some(suspect) { suspect.lot == lot and is_right(mill, marks, suspect) }

  proof counts_all(
    mill.lots.size,
    id => is_marked(mill, marks, id, :bad),
    id => leads_to(mill, lot, id),
  )
  is_bad = mill.lots[lot].stage == :carton and marks[lot] == :bad
  if is_bad or tally.bad < bad.size { return none }
  Suspect { lot, good_cartons: tally.good, cartons: tally.cartons }
}

// How many cartons a lot leads to.
data Tally { cartons: Size = 0, good: Size = 0, bad: Size = 0 }

spec fn is_tally_for(mill: Mill, marks: [Mark], lot: Int, tally: Tally) -> Bool {
  tally.cartons == all_cartons_from(mill, lot)
    and tally.good == good_cartons_from(mill, marks, lot)
    and tally.bad == bad_cartons_from(mill, marks, lot)
}

spec fn is_tally_of(mill: Mill, marks: [Mark], ids: [LotId], tally: Tally) -> Bool {
  tally.cartons == ids.count(id => is_carton(mill, id))
    and tally.good == ids.count(id => is_marked(mill, marks, id, :good))
    and tally.bad == ids.count(id => is_marked(mill, marks, id, :bad))
}

// Adds the lots from `start` on to a tally of those before it.
fn finish_tally(mill: Mill, marks: [Mark], ids: [LotId], start: Size, so_far: Tally) -> Tally {
  proved require marks.size == mill.lots.size,
    start <= ids.size,
    is_tally_of(mill, marks, ids[..start], so_far)
  claim is_tally_of(mill, marks, ids, result)

  var tally = so_far
  for at in start..ids.size {
    invariant is_tally_of(mill, marks, ids[..at], tally)

    id = ids[at]
    if mill.lots[id].stage != :carton { continue }
    tally.cartons += 1
    if marks[id] == :good { tally.good += 1 }
    if marks[id] == :bad { tally.bad += 1 }
  }

  tally
}

// A route back from a carton. Each stop's lot went into the one before, so it leads to all that
// that one does, and only the rest has to be found and counted. Starting afresh from each lot
// would take minutes after a long run of rework.
type Trail { stops: List<Stop> = [], reached: LotSet }

// The lot leads to the first `reached` of the trail's lots.
data Stop { lot: LotId, reached: Size, tally: Tally }

spec fn leads_just_to(mill: Mill, lot: Int, ids: [LotId]) -> Bool {
  every id: LotId { ids.has(id) == leads_to(mill, lot, id) }
}

spec fn describes(mill: Mill, marks: [Mark], stop: Stop, ids: [LotId]) -> Bool {
  opaque
  leads_just_to(mill, stop.lot, ids) and is_tally_of(mill, marks, ids, stop.tally)
}

spec fn is_trail(mill: Mill, marks: [Mark], stops: [Stop], ids: [LotId]) -> Bool {
  (every stop in stops {
    stop.reached <= ids.size and describes(mill, marks, stop, ids[..stop.reached])
  })
    and every later in 0..stops.size {
      every at in 0..later { stops[at].reached <= stops[later].reached }
    }
}

// Adds a stop for the lot, after the last one that it went into.
fn Trail.step_to(edit self, mill: Mill, marks: [Mark], lot: LotId) -> Tally {
  proved require marks.size == mill.lots.size, is_trail(mill, marks, @stops, @reached.ids)
  claim is_trail(mill, marks, @stops, @reached.ids) and is_tally_for(mill, marks, lot, result)

  so_far = @back_up_for(mill, marks, lot)
  known = @reached.ids.size
  routes.add_lots_from(mill, edit @reached, [lot])
  tally = finish_tally(mill, marks, @reached.ids, known, so_far)
  proof tallies_lot(mill, marks, lot, @reached.ids, tally)
  stop = Stop { lot, reached: @reached.ids.size, tally }
  @stops.push(stop)
  tally
}

// Goes back to the last stop that the lot went into, or else to the start, and returns its tally.
fn Trail.back_up_for(edit self, mill: Mill, marks: [Mark], lot: LotId) -> Tally {
  proved require is_trail(mill, marks, @stops, @reached.ids)
  claim is_trail(mill, marks, @stops, @reached.ids)
    and is_tally_of(mill, marks, @reached.ids, result)
  claim routes.has_all_products(mill, @reached.ids, :all)
  claim every id in @reached.ids { leads_to(mill, lot, id) }

  products = Set.of(mill.outputs[lot].map(transfer => transfer.to))
  at = @stops.find_last_where(stop => products.has(stop.lot)) else {
    @stops.clear()
    @reached.truncate(0)
    return Tally {}
  }

  last = @stops[at]
  proof routes.transfers_are_routes(mill, :all)
  proof stop_is_settled(mill, marks, last, @reached.ids[..last.reached], lot)
  @stops.truncate(at + 1)
  @reached.truncate(last.reached)
  last.tally
}

fn bad_cartons(mill: Mill, marks: [Mark]) -> List<LotId> {
  require marks.size == mill.lots.size
  claim every id: LotId { result.has(id) == is_marked(mill, marks, id, :bad) }
  claim result.size == range_list(0, mill.lots.size).count(id => is_marked(mill, marks, id, :bad))

  var bad = List<LotId>()
  for id, lot in mill.lots {
    if marks[id] == :bad and lot.stage == :carton { bad.push(id) }
  }

  bad
}

proof fn stop_is_settled(mill: Mill, marks: [Mark], stop: Stop, ids: [LotId], source: Int) {
  require describes(mill, marks, stop, ids), leads_to(mill, source, stop.lot)
  claim routes.has_all_products(mill, ids, :all) and is_tally_of(mill, marks, ids, stop.tally)
  claim every id in ids { leads_to(mill, source, id) }

  prove every transfer in mill.transfers {
    if ids.has(transfer.from) { ids.has(transfer.to) }
  } by {
    routes.has_last_step(mill, stop.lot, transfer.to, :all)
  }

  prove every id in ids { leads_to(mill, source, id) } by {
    routes.routes_join(mill, source, stop.lot, id, :all)
  }
}

proof fn tallies_lot(mill: Mill, marks: [Mark], lot: Int, ids: [LotId], tally: Tally) {
  require ids.all_distinct(id => id),
    leads_just_to(mill, lot, ids),
    is_tally_of(mill, marks, ids, tally)
  claim is_tally_for(mill, marks, lot, tally)

  counts_members(ids, mill.lots.size, id => is_carton(mill, id))
  counts_members(ids, mill.lots.size, id => is_marked(mill, marks, id, :good))
  counts_members(ids, mill.lots.size, id => is_marked(mill, marks, id, :bad))
}

// Counting in a list of different ids is the same as asking each id whether it's in the list.
proof fn counts_members(ids: [Int], limit: Int, counts: fn(Int) -> Bool) {
  require ids.all_distinct(id => id),
    every id in ids {
      if counts(id) { 0 <= id < limit }
    }

  claim ids.count(counts) == range_list(0, limit).count(id => counts(id) and ids.has(id))

  if ids.last() is some(last) {
    rest = ids[..ids.size - 1]
    counts_members(rest, limit, counts)
    if counts(last) {
      count_differs_at(
        range_list(0, limit),
        last,
        id => counts(id) and rest.has(id),
        id => counts(id) and ids.has(id),
      )
    }
  }
}

// A second test lowers a count unless everything that was counted passes it.
proof fn counts_all(limit: Int, counts: fn(Int) -> Bool, passes: fn(Int) -> Bool) {
  claim (range_list(0, limit).count(id => counts(id) and passes(id))
      < range_list(0, limit).count(counts))
    == any id in 0..limit { counts(id) and not passes(id) }
}

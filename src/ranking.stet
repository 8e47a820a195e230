// Finds what the bad cartons have in common.
part reach

import ./landmarks
import ./loops { has_loop }
import ./mill { LotId, Mark, Mill, Stage, Transfer, is_carton, is_marked, stage_of }
import ./routes { leads_to }

// A source that all the bad cartons share, with how many cartons came from it.
pub data SharedSource { lot: LotId, good_cartons: Size, cartons: Size }

// No carton was made from itself, and nothing is shared until a carton has been marked bad.
pub spec fn is_shared(mill: Mill, marks: [Mark], source: Int) -> Bool {
  not is_marked(mill, marks, source, :bad)
    and (any id in 0..mill.lots.size { is_marked(mill, marks, id, :bad) })
    and (every id in 0..mill.lots.size {
      if is_marked(mill, marks, id, :bad) { leads_to(mill, source, id) }
    })
}

pub spec fn good_cartons_from(mill: Mill, marks: [Mark], source: Int) -> Int {
  range_list(0, mill.lots.size)
    .count(id => is_marked(mill, marks, id, :good) and leads_to(mill, source, id))
}

spec fn bad_cartons_from(mill: Mill, marks: [Mark], source: Int) -> Int {
  range_list(0, mill.lots.size)
    .count(id => is_marked(mill, marks, id, :bad) and leads_to(mill, source, id))
}

pub spec fn all_cartons_from(mill: Mill, source: Int) -> Int {
  range_list(0, mill.lots.size).count(id => is_carton(mill, id) and leads_to(mill, source, id))
}

spec fn wins_tie(mill: Mill, first: SharedSource, second: SharedSource) -> Bool {
  if first.cartons != second.cartons { return first.cartons < second.cartons }
  if stage_of(mill, first.lot) == stage_of(mill, second.lot) { return first.lot <= second.lot }
  stage_of(mill, first.lot) > stage_of(mill, second.lot)
}

// The likeliest cause comes first. Of sources with equally few good cartons, that's the one that
// reached the fewest cartons, and then the one that's nearest to them.
pub fn shared_sources(mill: Mill, marks: [Mark]) -> List<SharedSource> {
  require marks.size == mill.lots.size
  proved require not has_loop(mill)
  claim every source in result { is_shared(mill, marks, source.lot) }
  claim every id in 0..mill.lots.size {
    if is_shared(mill, marks, id) {
      any source in result { source.lot == id }
    }
  }

  claim result.all_distinct(source => source.lot)
  claim every source in result {
    source.good_cartons == good_cartons_from(mill, marks, source.lot)
  }

  claim every source in result { source.cartons == all_cartons_from(mill, source.lot) }
  claim every at in 1..result.size { result[at - 1].good_cartons <= result[at].good_cartons }
  claim every at in 1..result.size {
    if result[at - 1].good_cartons == result[at].good_cartons {
      wins_tie(mill, result[at - 1], result[at])
    }
  }

  var sources = unranked_sources(mill, marks)
  sources.sort_by(source => {
    (source.good_cartons, source.cartons, -Int(mill.lots[source.lot].stage), source.lot)
  })

  sources
}

fn unranked_sources(mill: Mill, marks: [Mark]) -> List<SharedSource> {
  require marks.size == mill.lots.size
  proved require not has_loop(mill)
  claim every source in result { is_right(mill, marks, source) }
  claim every id in 0..mill.lots.size {
    if is_shared(mill, marks, id) {
      any source in result { source.lot == id }
    }
  }

  claim result.all_distinct(source => source.lot)

  bad = bad_cartons(mill, marks)

  // Any source of them all is a source of the first.
  first = bad.first() else return []
  var candidates = routes.lots_leading_to(mill, first).ids
  landmarks.sort(mill, first, edit candidates)
  prove is_marked(mill, marks, first, :bad)
  prove candidates.all_distinct(id => id)
  prove every id: LotId { candidates.has(id) == leads_to(mill, id, first) }
  prove every id in candidates { id < mill.lots.size } by {
    routes.routes_stay_in(mill, other => other >= mill.lots.size, id, first, :all)
  }

  var reach = Reach { holds: List.filled(mill.lots.size, 0) }, sources = List<SharedSource>()
  for done, lot in candidates {
    // The counts are right whatever the order of the lots, which only decides the speed.
    invariant is_settled(mill, marks, reach)
    invariant every source in sources {
      is_right(mill, marks, source) and candidates[..done].has(source.lot)
    }

    invariant sources.all_distinct(source => source.lot)

    reach.move_to(mill, marks, lot)
    if assess(mill, marks, bad, lot, reach.tally) is some(source) { sources.push(source) }
  }

  // The loop has been through them all.
  prove every id in 0..mill.lots.size {
    if is_shared(mill, marks, id) { candidates.has(id) }
  }

  prove every id in candidates {
    if is_shared(mill, marks, id) {
      any source in sources { source.lot == id }
    }
  }

  sources
}

spec fn is_right(mill: Mill, marks: [Mark], source: SharedSource) -> Bool {
  is_shared(mill, marks, source.lot)
    and source.good_cartons == good_cartons_from(mill, marks, source.lot)
    and source.cartons == all_cartons_from(mill, source.lot)
}

// Returns none unless every bad carton was made from the lot.
fn assess(mill: Mill, marks: [Mark], bad: [LotId], lot: LotId, tally: Tally) -> SharedSource? {
  proved require marks.size == mill.lots.size,
    lot < mill.lots.size,
    is_tally_for(mill, marks, lot, tally)
  proved require bad.size > 0,
    bad.size == range_list(0, mill.lots.size).count(id => is_marked(mill, marks, id, :bad))
  claim (result is not none) == is_shared(mill, marks, lot)
  claim if result is some(source) { source.lot == lot and is_right(mill, marks, source) }

  proof counts_all(
    mill.lots.size,
    id => is_marked(mill, marks, id, :bad),
    id => leads_to(mill, lot, id),
  )
  is_bad = mill.lots[lot].stage == :carton and marks[lot] == :bad
  if is_bad or tally.bad < bad.size { return none }
  SharedSource { lot, good_cartons: tally.good, cartons: tally.cartons }
}

// How many cartons a lot leads to.
data Tally { cartons: Size = 0, good: Size = 0, bad: Size = 0 }

spec fn is_tally_for(mill: Mill, marks: [Mark], lot: Int, tally: Tally) -> Bool {
  tally.cartons == all_cartons_from(mill, lot)
    and tally.good == good_cartons_from(mill, marks, lot)
    and tally.bad == bad_cartons_from(mill, marks, lot)
}

fn bad_cartons(mill: Mill, marks: [Mark]) -> List<LotId> {
  require marks.size == mill.lots.size
  claim every id: LotId { result.has(id) == is_marked(mill, marks, id, :bad) }
  claim result.size == range_list(0, mill.lots.size).count(id => is_marked(mill, marks, id, :bad))

  var bad = List<LotId>()
  for id, lot in mill.lots {
    if marks[id] == :bad and lot.stage == :carton { bad.push(id) }
  }

  bad
}

// A second test lowers a count unless everything that was counted passes it.
proof fn counts_all(limit: Int, counts: fn(Int) -> Bool, passes: fn(Int) -> Bool) {
  claim (range_list(0, limit).count(id => counts(id) and passes(id))
      < range_list(0, limit).count(counts))
    == any id in 0..limit { counts(id) and not passes(id) }
}

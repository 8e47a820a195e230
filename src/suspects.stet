// Finds what the bad cartons have in common.
import ./mill { LotId, Mark, Mill }
import ./routes { is_carton, leads_to, stage_of }

// A source that all the bad cartons share, with how many cartons came from it.
pub data Suspect { lot: LotId, good_cartons: Size, cartons: Size }

pub spec fn is_marked(mill: Mill, marks: [Mark], id: Int, mark: Mark) -> Bool {
  is_carton(mill, id) and id < marks.size and marks[id] == mark
}

// No carton was made from itself, and nothing is shared until a carton has been marked bad.
pub spec fn is_shared(mill: Mill, marks: [Mark], source: Int) -> Bool {
  not is_marked(mill, marks, source, :bad)
    and (any id in 0..mill.lots.size { is_marked(mill, marks, id, :bad) })
    and (every id in 0..mill.lots.size {
      if is_marked(mill, marks, id, :bad) { leads_to(mill, source, id) }
    })
}

pub spec fn good_cartons_from(mill: Mill, marks: [Mark], source: Int) -> Int {
  range_list(0, mill.lots.size)
    .count(id => is_marked(mill, marks, id, :good) and leads_to(mill, source, id))
}

pub spec fn all_cartons_from(mill: Mill, source: Int) -> Int {
  range_list(0, mill.lots.size).count(id => is_carton(mill, id) and leads_to(mill, source, id))
}

spec fn wins_tie(mill: Mill, first: Suspect, second: Suspect) -> Bool {
  if first.cartons != second.cartons { return first.cartons < second.cartons }
  if stage_of(mill, first.lot) == stage_of(mill, second.lot) { return first.lot <= second.lot }
  stage_of(mill, first.lot) > stage_of(mill, second.lot)
}

// The likeliest cause comes first. Of sources with equally few good cartons, that's the one that
// reached the fewest cartons, and then the one that's nearest to them.
pub fn shared_sources(mill: Mill, marks: [Mark]) -> List<Suspect> {
  require marks.size == mill.lots.size
  claim every suspect in result { is_shared(mill, marks, suspect.lot) }
  claim every id in 0..mill.lots.size {
    if is_shared(mill, marks, id) {
      any suspect in result { suspect.lot == id }
    }
  }

  claim result.all_distinct(suspect => suspect.lot)
  claim every suspect in result {
    suspect.good_cartons == good_cartons_from(mill, marks, suspect.lot)
  }

  claim every suspect in result { suspect.cartons == all_cartons_from(mill, suspect.lot) }
  claim every at in 1..result.size { result[at - 1].good_cartons <= result[at].good_cartons }
  claim every at in 1..result.size {
    if result[at - 1].good_cartons == result[at].good_cartons {
      wins_tie(mill, result[at - 1], result[at])
    }
  }

  var suspects = unranked_sources(mill, marks)
  suspects.sort_by(suspect => {
    (suspect.good_cartons, suspect.cartons, -Int(mill.lots[suspect.lot].stage), suspect.lot)
  })

  suspects
}

fn unranked_sources(mill: Mill, marks: [Mark]) -> List<Suspect> {
  require marks.size == mill.lots.size
  claim every suspect in result { is_right(mill, marks, suspect) }
  claim every id in 0..mill.lots.size {
    if is_shared(mill, marks, id) {
      any suspect in result { suspect.lot == id }
    }
  }

  claim result.all_distinct(suspect => suspect.lot)

  bad = bad_cartons(mill, marks)
  first = bad.first() else return []
  candidates = routes.lots_leading_to(mill, first).keys()

  // Any source of them all is a source of the first.
  prove is_marked(mill, marks, first, :bad)
  prove every id in 0..mill.lots.size {
    if is_shared(mill, marks, id) { candidates.has(id) }
  }

  var suspects = List<Suspect>()
  for done, lot in candidates {
    invariant every suspect in suspects {
      is_right(mill, marks, suspect) and candidates[..done].has(suspect.lot)
    }

    invariant every id in candidates[..done] {
      if is_shared(mill, marks, id) {
        any suspect in suspects { suspect.lot == id }
      }
    }

    invariant suspects.all_distinct(suspect => suspect.lot)

    if assess(mill, marks, bad, lot) is some(suspect) { suspects.push(suspect) }
  }

  // The loop has been through them all.
  prove every id in candidates {
    if is_shared(mill, marks, id) {
      any suspect in suspects { suspect.lot == id }
    }
  }

  suspects
}

spec fn is_right(mill: Mill, marks: [Mark], suspect: Suspect) -> Bool {
  is_shared(mill, marks, suspect.lot)
    and suspect.good_cartons == good_cartons_from(mill, marks, suspect.lot)
    and suspect.cartons == all_cartons_from(mill, suspect.lot)
}

// Returns none unless every bad carton was made from the lot.
fn assess(mill: Mill, marks: [Mark], bad: [LotId], lot: LotId) -> Suspect? {
  proved require marks.size == mill.lots.size, lot < mill.lots.size
  proved require bad.size > 0, every id: LotId { bad.has(id) == is_marked(mill, marks, id, :bad) }
  claim (result is not none) == is_shared(mill, marks, lot)
  claim if result is some(suspect) { suspect.lot == lot and is_right(mill, marks, suspect) }

  // These name a bad carton for `is_shared`, which keeps the proof quick.
  prove bad.has(bad[0]) and is_marked(mill, marks, bad[0], :bad)
  prove any id in 0..mill.lots.size { is_marked(mill, marks, id, :bad) }

  if bad.has(lot) { return none }
  cartons = routes.cartons_from(mill, lot)
  if not bad.all(id => cartons.has(id)) { return none }
  proof counts_cartons(mill, lot, cartons.keys())
  Suspect { lot, good_cartons: count_good(cartons, marks), cartons: cartons.size }
}

fn bad_cartons(mill: Mill, marks: [Mark]) -> List<LotId> {
  require marks.size == mill.lots.size
  claim every id: LotId { result.has(id) == is_marked(mill, marks, id, :bad) }

  var bad = List<LotId>()
  for id, lot in mill.lots {
    if marks[id] == :bad and lot.stage == :carton { bad.push(id) }
  }

  bad
}

fn count_good(cartons: Set<LotId>, marks: [Mark]) -> Size {
  proved require every id in cartons { id < marks.size }
  claim result == range_list(0, marks.size).count(id => cartons.has(id) and marks[id] == :good)

  var count: Size = 0
  ids = cartons.keys()
  for done, id in ids {
    invariant count
      == range_list(0, marks.size).count(other => ids[..done].has(other) and marks[other] == :good)

    proof count_differs_at(
      range_list(0, marks.size),
      id,
      other => ids[..done].has(other) and marks[other] == :good,
      other => ids[..done + 1].has(other) and marks[other] == :good,
    )
    if marks[id] == :good { count += 1 }
  }

  count
}

proof fn counts_cartons(mill: Mill, source: Int, ids: [LotId]) {
  require ids.all_distinct(id => id)
  require every id: LotId {
    ids.has(id) == (is_carton(mill, id) and leads_to(mill, source, id))
  }

  claim ids.size == all_cartons_from(mill, source)

  counts_members(ids, mill.lots.size)
}

// Counting a list of different ids is the same as asking each id whether it's in the list.
proof fn counts_members(ids: [Int], limit: Int) {
  require ids.all_distinct(id => id), every id in ids { 0 <= id < limit }
  claim ids.size == range_list(0, limit).count(id => ids.has(id))

  if ids.last() is some(last) {
    rest = ids[..ids.size - 1]
    counts_members(rest, limit)
    count_differs_at(range_list(0, limit), last, id => rest.has(id), id => ids.has(id))
  }
}

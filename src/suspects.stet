// Finds what the bad cartons have in common.
import ./lot_set { LotSet }
import ./mill { LotId, Mark, Mill }
import ./routes { is_carton, leads_to, stage_of }

// A source that all the bad cartons share, with how many cartons came from it.
pub data Suspect { lot: LotId, good_cartons: Size, cartons: Size }

pub spec fn is_marked(mill: Mill, marks: [Mark], id: Int, mark: Mark) -> Bool {
  is_carton(mill, id) and id < marks.size and marks[id] == mark
}

// No carton was made from itself, and nothing is shared until a carton has been marked bad.
pub spec fn is_shared(mill: Mill, marks: [Mark], source: Int) -> Bool {
  not is_marked(mill, marks, source, :bad)
    and (any id in 0..mill.lots.size { is_marked(mill, marks, id, :bad) })
    and (every id in 0..mill.lots.size {
      if is_marked(mill, marks, id, :bad) { leads_to(mill, source, id) }
    })
}

pub spec fn good_cartons_from(mill: Mill, marks: [Mark], source: Int) -> Int {
  range_list(0, mill.lots.size)
    .count(id => is_marked(mill, marks, id, :good) and leads_to(mill, source, id))
}

pub spec fn all_cartons_from(mill: Mill, source: Int) -> Int {
  range_list(0, mill.lots.size).count(id => is_carton(mill, id) and leads_to(mill, source, id))
}

spec fn wins_tie(mill: Mill, first: Suspect, second: Suspect) -> Bool {
  if first.cartons != second.cartons { return first.cartons < second.cartons }
  if stage_of(mill, first.lot) == stage_of(mill, second.lot) { return first.lot <= second.lot }
  stage_of(mill, first.lot) > stage_of(mill, second.lot)
}

// The likeliest cause comes first. Of sources with equally few good cartons, that's the one that
// reached the fewest cartons, and then the one that's nearest to them.
pub fn shared_sources(mill: Mill, marks: [Mark]) -> List<Suspect> {
  require marks.size == mill.lots.size
  claim every suspect in result { is_shared(mill, marks, suspect.lot) }
  claim every id in 0..mill.lots.size {
    if is_shared(mill, marks, id) {
      any suspect in result { suspect.lot == id }
    }
  }

  claim result.all_distinct(suspect => suspect.lot)
  claim every suspect in result {
    suspect.good_cartons == good_cartons_from(mill, marks, suspect.lot)
  }

  claim every suspect in result { suspect.cartons == all_cartons_from(mill, suspect.lot) }
  claim every at in 1..result.size { result[at - 1].good_cartons <= result[at].good_cartons }
  claim every at in 1..result.size {
    if result[at - 1].good_cartons == result[at].good_cartons {
      wins_tie(mill, result[at - 1], result[at])
    }
  }

  var suspects = unranked_sources(mill, marks)
  suspects.sort_by(suspect => {
    (suspect.good_cartons, suspect.cartons, -Int(mill.lots[suspect.lot].stage), suspect.lot)
  })

  suspects
}

fn unranked_sources(mill: Mill, marks: [Mark]) -> List<Suspect> {
  require marks.size == mill.lots.size
  claim every suspect in result { is_right(mill, marks, suspect) }
  claim every id in 0..mill.lots.size {
    if is_shared(mill, marks, id) {
      any suspect in result { suspect.lot == id }
    }
  }

  claim result.all_distinct(suspect => suspect.lot)

  bad = bad_cartons(mill, marks)

  // Any source of them all is a source of the first.
  first = bad.first() else return []
  var trail = Trail { reached: LotSet.new(mill.lots.size) }, suspects = List<Suspect>()
  for lot in routes.lots_leading_to(mill, first).ids {
    tally = trail.step_to(mill, marks, lot)
    if tally.bad == bad.size and (marks[lot] != :bad or mill.lots[lot].stage != :carton) {
      suspects.push(Suspect { lot, good_cartons: tally.good, cartons: tally.cartons })
    }
  }

  suspects
}

spec fn is_right(mill: Mill, marks: [Mark], suspect: Suspect) -> Bool {
  is_shared(mill, marks, suspect.lot)
    and suspect.good_cartons == good_cartons_from(mill, marks, suspect.lot)
    and suspect.cartons == all_cartons_from(mill, suspect.lot)
}

// How many cartons a lot leads to.
data Tally { cartons: Size = 0, good: Size = 0, bad: Size = 0 }

// A route back from a carton. Each stop's lot went into the one before, so it leads to all that
// that one does, and only the rest has to be found and counted. Starting afresh from each lot
// would take minutes after a long run of rework.
type Trail { stops: List<Stop> = [], reached: LotSet }

// The lot leads to the first `reached` of the trail's lots.
data Stop { lot: LotId, reached: Size, tally: Tally }

// Goes back to the last stop that the lot went into, if there is one, and adds a stop for the lot.
fn Trail.step_to(edit self, mill: Mill, marks: [Mark], lot: LotId) -> Tally {
  products = Set.of(mill.outputs[lot].map(transfer => transfer.to))
  while @stops.last() is some(stop) and not products.has(stop.lot) { _ = @stops.pop() }

  known = @stops.last()?.reached else 0
  var tally = @stops.last()?.tally else Tally {}
  @reached.truncate(known)
  routes.add_lots_from(mill, edit @reached, [lot])
  for id in @reached.ids[known..] {
    if mill.lots[id].stage != :carton { continue }
    tally.cartons += 1
    if marks[id] == :good { tally.good += 1 }
    if marks[id] == :bad { tally.bad += 1 }
  }

  @stops.push(Stop { lot, reached: @reached.ids.size, tally })
  tally
}

fn bad_cartons(mill: Mill, marks: [Mark]) -> List<LotId> {
  require marks.size == mill.lots.size
  claim every id: LotId { result.has(id) == is_marked(mill, marks, id, :bad) }

  var bad = List<LotId>()
  for id, lot in mill.lots {
    if marks[id] == :bad and lot.stage == :carton { bad.push(id) }
  }

  bad
}

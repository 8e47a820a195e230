// Finds the cartons that gaps in the records put in doubt. A gap is a roll, batch or carton with no
// transfer into it, so there's no telling what it was made from. A carton is in doubt if it's a gap
// or was made from one.
import ./lot_set { LotSet }
import ./mill { LotId, Mark, Mill, Stage, is_carton, is_marked, stage_of }
import ./routes { leads_to }

// Yarn is bought, so it needs no source.
pub spec fn is_gap(mill: Mill, id: Int) -> Bool {
  stage_of(mill, id) > Int(Stage.yarn) and every transfer in mill.transfers { transfer.to != id }
}

pub spec fn is_in_doubt(mill: Mill, id: Int) -> Bool {
  any gap in 0..mill.lots.size { is_gap(mill, gap) and leads_to(mill, gap, id) }
}

// A gap may have been made from any lot of an earlier stage, or be a rework of one at its own.
pub spec fn could_come_from(mill: Mill, source: Int, gap: Int) -> Bool {
  stage_of(mill, gap) > stage_of(mill, source)
    or (stage_of(mill, gap) == stage_of(mill, source)
      and stage_of(mill, source) >= Int(Stage.batch)
      and not leads_to(mill, gap, source))
}

// A source's list is only concerned with the gaps that could have come from it.
pub spec fn is_in_doubt_for(mill: Mill, source: Int, id: Int) -> Bool {
  any gap in 0..mill.lots.size {
    is_gap(mill, gap) and could_come_from(mill, source, gap) and leads_to(mill, gap, id)
  }
}

// The cartons that aren't on the source's list, but might be if the records had no gaps. They're in
// the records' order.
pub fn unlisted_in_doubt(mill: Mill, source: LotId) -> List<LotId> {
  require source < mill.lots.size
  claim result == range_list(0, mill.lots.size).filter(id => {
    is_carton(mill, id) and not leads_to(mill, source, id) and is_in_doubt_for(mill, source, id)
  })

  in_doubt = lots_in_doubt_for(mill, source)
  if in_doubt.ids.is_empty() { return [] }
  listed = routes.lots_from(mill, [source])
  var cartons = List<LotId>()
  for id, lot in mill.lots {
    if lot.stage == :carton and in_doubt.has(id) and not listed.has(id) { cartons.push(id) }
  }

  cartons
}

// The bad cartons that may have a source that isn't recorded. They're in the records' order.
pub fn bad_in_doubt(mill: Mill, marks: [Mark]) -> List<LotId> {
  require marks.size == mill.lots.size
  claim result == range_list(0, mill.lots.size)
    .filter(id => { is_marked(mill, marks, id, :bad) and is_in_doubt(mill, id) })

  in_doubt = lots_in_doubt(mill)
  var cartons = List<LotId>()
  for id, lot in mill.lots {
    if marks[id] == :bad and lot.stage == :carton and in_doubt.has(id) { cartons.push(id) }
  }

  cartons
}

fn lots_in_doubt(mill: Mill) -> LotSet {
  claim every id: LotId { result.ids.has(id) == is_in_doubt(mill, id) }

  routes.lots_from(mill, all_gaps(mill))
}

fn lots_in_doubt_for(mill: Mill, source: LotId) -> LotSet {
  require source < mill.lots.size
  claim every id: LotId { result.ids.has(id) == is_in_doubt_for(mill, source, id) }

  routes.lots_from(mill, gaps_for(mill, source))
}

fn all_gaps(mill: Mill) -> List<LotId> {
  claim every id: LotId { result.has(id) == is_gap(mill, id) }

  var gaps = List<LotId>()
  for id, lot in mill.lots {
    invariant every other: LotId { gaps.has(other) == (other < id and is_gap(mill, other)) }

    if lot.stage != :yarn and mill.inputs[id].is_empty() { gaps.push(id) }
  }

  gaps
}

fn gaps_for(mill: Mill, source: LotId) -> List<LotId> {
  require source < mill.lots.size
  claim every id: LotId {
    result.has(id) == (is_gap(mill, id) and could_come_from(mill, source, id))
  }

  own_stage = mill.lots[source].stage
  made_from = routes.lots_leading_to(mill, source)
  all_gaps(mill).filter(gap => {
    stage = mill.lots[gap].stage
    could_be_rework = stage == own_stage and stage.can_go_into(stage) and not made_from.has(gap)
    Int(stage) > Int(own_stage) or could_be_rework
  })
}

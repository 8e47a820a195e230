// Counts the cartons that one source after another leads to. Moving to another source only takes
// time for the lots that one of the two leads to and the other doesn't. Starting afresh from each
// would take minutes after a long run of rework.
part of ranking

// A lot is reached while it has a hold. It has one if it's the source, and one for each transfer
// into it from a lot that's reached.
type Reach { source: LotId? = none, holds: List<Int>, tally: Tally = Tally {} }

spec fn is_held(holds: [Int], id: Int) -> Bool { 0 <= id < holds.size and holds[id] > 0 }

// The holds that don't come from a transfer.
spec fn own_holds(transfers: [Transfer], holds: [Int], id: Int) -> Int {
  (holds.get(id) else 0)
    - transfers.count(transfer => transfer.to == id and is_held(holds, transfer.from))
}

spec fn is_tally_of(mill: Mill, marks: [Mark], holds: [Int], tally: Tally) -> Bool {
  ids = range_list(0, mill.lots.size)
  holds.size == mill.lots.size
    and tally.cartons == ids.count(id => is_carton(mill, id) and is_held(holds, id))
    and tally.good == ids.count(id => is_marked(mill, marks, id, :good) and is_held(holds, id))
    and tally.bad == ids.count(id => is_marked(mill, marks, id, :bad) and is_held(holds, id))
}

spec fn is_held_from(mill: Mill, source: LotId?, holds: [Int]) -> Bool {
  holds.size == mill.lots.size and every id in 0..holds.size {
    own_holds(mill.transfers, holds, id) == if source is some(lot) and lot == id { 1 } else { 0 }
  }
}

spec fn is_settled(mill: Mill, marks: [Mark], reach: Reach) -> Bool {
  is_held_from(mill, reach.source, reach.holds)
    and is_tally_of(mill, marks, reach.holds, reach.tally)
}

fn Reach.move_to(edit self, mill: Mill, marks: [Mark], lot: LotId) {
  proved require marks.size == mill.lots.size, lot < mill.lots.size, not has_loop(mill)
  proved require is_settled(mill, marks, self)
  claim is_settled(mill, marks, self) and is_tally_for(mill, marks, lot, @tally)

  // The new source comes first, so that what the two share is never let go.
  @change_holds(mill, marks, lot, 1)
  if @source is some(previous) { @change_holds(mill, marks, previous, -1) }
  @source = lot
  proof holds_are_routes(mill, @holds, lot)
}

// Adds or removes a hold on the lot, and passes that on wherever it was the first or the last.
fn Reach.change_holds(edit self, mill: Mill, marks: [Mark], lot: LotId, change: Int) {
  proved require change == 1 or change == -1
  proved require marks.size == mill.lots.size, is_tally_of(mill, marks, @holds, @tally)
  claim is_tally_of(mill, marks, @holds, @tally) and @source == old @source
  claim every id in 0..mill.lots.size {
    own_holds(mill.transfers, @holds, id)
      == own_holds(mill.transfers, old @holds, id) + if id == lot { change } else { 0 }
  }

  var pending: List<LotId> = [lot]
  while pending.pop() is some(id) {
    invariant is_tally_of(mill, marks, @holds, @tally)
    invariant every other in 0..mill.lots.size {
      own_holds(mill.transfers, @holds, other) + change * pending.count(next => next == other)
        == own_holds(mill.transfers, old @holds, other) + if other == lot { change } else { 0 }
    }

    spec before = @holds
    spec tally = @tally
    was_reached = @holds[id] > 0
    @holds[id] += change
    if was_reached != (@holds[id] > 0) {
      @tally.add(mill.lots[id].stage, marks[id], change)
      push_per_transfer(mill, id, edit pending)
    }

    proof one_lot_changes(mill, marks, before, @holds, id, tally, @tally)
    prove every other in 0..mill.lots.size {
      own_holds(mill.transfers, @holds, other) - own_holds(mill.transfers, before, other)
        == (if other == id { change } else { 0 })
          - (Int(is_held(@holds, id)) - Int(is_held(before, id))) * mill.transfers.count(
            transfer => transfer.from == id and transfer.to == other
          )
    } by {
      holds_pass_on(mill.transfers, before, @holds, id, other)
    }
  }
}

// Pushes what the lot went into, once for each transfer, since each of those is a hold.
fn push_per_transfer(mill: Mill, lot: LotId, edit pending: List<LotId>) {
  claim every id in 0..mill.lots.size {
    pending.count(next => next == id)
      == (old pending).count(next => next == id)
        + mill.transfers.count(transfer => transfer.from == lot and transfer.to == id)
  }

  for at, transfer in mill.outputs[lot] {
    invariant every id in 0..mill.lots.size {
      pending.count(next => next == id)
        == (old pending).count(next => next == id)
          + mill.outputs[lot][..at].count(done => done.to == id)
    }

    pending.push(transfer.to)
  }
}

fn Tally.add(edit self, stage: Stage, mark: Mark, change: Int) {
  if stage != :carton { return }
  @cartons += change
  if mark == :good { @good += change }
  if mark == :bad { @bad += change }
}

proof fn holds_pass_on(transfers: [Transfer], before: [Int], after: [Int], lot: Int, id: Int) {
  require every other: Int {
    other == lot or is_held(before, other) == is_held(after, other)
  }

  claim transfers.count(transfer => transfer.to == id and is_held(after, transfer.from))
    == transfers.count(transfer => transfer.to == id and is_held(before, transfer.from))
      + (Int(is_held(after, lot)) - Int(is_held(before, lot))) * transfers.count(
        transfer => transfer.from == lot and transfer.to == id
      )

  if transfers.size > 0 {
    holds_pass_on(transfers[..transfers.size - 1], before, after, lot, id)
  }
}

proof fn one_lot_changes(
  mill: Mill,
  marks: [Mark],
  before: [Int],
  after: [Int],
  lot: Int,
  was: Tally,
  now: Tally,
) {
  spec change = Int(is_held(after, lot)) - Int(is_held(before, lot))

  require is_tally_of(mill, marks, before, was), after.size == before.size, 0 <= lot < after.size
  require every other: Int {
    other == lot or is_held(before, other) == is_held(after, other)
  }

  require now.cartons == was.cartons + if is_carton(mill, lot) { change } else { 0 }
  require now.good == was.good + if is_marked(mill, marks, lot, :good) { change } else { 0 }
  require now.bad == was.bad + if is_marked(mill, marks, lot, :bad) { change } else { 0 }

  claim is_tally_of(mill, marks, after, now)

  ids = range_list(0, mill.lots.size)
  count_differs_at(
    ids,
    lot,
    id => is_carton(mill, id) and is_held(before, id),
    id => is_carton(mill, id) and is_held(after, id),
  )
  count_differs_at(
    ids,
    lot,
    id => is_marked(mill, marks, id, :good) and is_held(before, id),
    id => is_marked(mill, marks, id, :good) and is_held(after, id),
  )
  count_differs_at(
    ids,
    lot,
    id => is_marked(mill, marks, id, :bad) and is_held(before, id),
    id => is_marked(mill, marks, id, :bad) and is_held(after, id),
  )
}

proof fn holds_are_routes(mill: Mill, holds: [Int], source: LotId) {
  require not has_loop(mill), source < mill.lots.size, is_held_from(mill, source, holds)
  claim every id in 0..mill.lots.size { is_held(holds, id) == leads_to(mill, source, id) }

  prove every id in 0..mill.lots.size { is_held(holds, id) == leads_to(mill, source, id) } by {
    routes.routes_stay_in(mill, other => is_held(holds, other), source, id, :all)
    if is_held(holds, id) { held_from_source(mill, holds, source, id) }
  }
}

// Lots on a loop could hold each other. With no loop, stepping back has to end at the source.
proof fn held_from_source(mill: Mill, holds: [Int], source: LotId, lot: Int) {
  require not has_loop(mill), is_held_from(mill, source, holds), is_held(holds, lot)
  claim leads_to(mill, source, lot)
  decreases loops.lots_behind(mill, lot)

  routes.has_last_step(mill, source, lot, :all)
  prove every transfer in mill.transfers {
    if transfer.to == lot and is_held(holds, transfer.from) {
      leads_to(mill, source, transfer.from)
    }
  } by {
    loops.stepping_back_ends(mill, transfer)
    held_from_source(mill, holds, source, transfer.from)
  }
}

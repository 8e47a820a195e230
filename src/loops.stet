// Finds a lot that goes into itself, directly or through others.
import ./mill { LotId, Mill, Transfer }
import ./routes { leads_to }

pub spec fn is_on_loop(mill: Mill, transfer: Transfer) -> Bool {
  leads_to(mill, transfer.to, transfer.from)
}

pub spec fn has_loop(mill: Mill) -> Bool {
  any transfer in mill.transfers { is_on_loop(mill, transfer) }
}

spec fn goes_into(mill: Mill, from: Int, to: Int) -> Bool {
  any transfer in mill.transfers { transfer.from == from and transfer.to == to }
}

// Each of these lots goes into the next.
spec fn is_route(mill: Mill, lots: [LotId]) -> Bool {
  every at in 1..lots.size { goes_into(mill, lots[at - 1], lots[at]) }
}

// Returns the lots of one loop. Each goes into the next, and the last goes into the first.
pub fn find(mill: Mill) -> List<LotId>? {
  claim (result is not none) == has_loop(mill)
  claim if result is some(lots) {
    lots.size > 0 and is_route(mill, lots) and goes_into(mill, lots[lots.size - 1], lots[0])
  }

  // How many of each lot's outputs are known to lead to no loop. The search is depth first, so a
  // lot that has been entered is on the route until all of its outputs are cleared.
  var cleared = List.filled(mill.lots.size, Size(0))
  var is_entered = List.filled(mill.lots.size, false), route = List<LotId>()
  for start in 0..mill.lots.size {
    invariant every id in 0..start { is_clear(mill, cleared, id) }

    route.push(start)
    while route.last() is some(id) {
      invariant cleared.size == mill.lots.size
        and are_cleared(mill, cleared)
        and is_route(mill, route)
      invariant every other in 0..start { is_clear(mill, cleared, other) }
      invariant route.first() == start or (route.is_empty() and is_clear(mill, cleared, start))

      is_entered[id] = true
      if cleared[id] == mill.outputs[id].size {
        _ = route.pop()
        continue
      }

      next = mill.outputs[id][cleared[id]].to
      prove goes_into(mill, id, next)
      if cleared[next] == mill.outputs[next].size {
        proof can_clear(mill, cleared, id)
        cleared[id] += 1
      } else if is_entered[next] {
        lots = route.split_off(route.find(next) else panic("it's on the route"))
        proof first_leads_to_last(mill, lots)
        return lots
      } else {
        route.push(next)
      }
    }
  }

  prove every transfer in mill.transfers { not is_on_loop(mill, transfer) } by {
    prove is_clear(mill, cleared, transfer.from) and mill.outputs[transfer.from].has(transfer)
  }

  none
}

spec fn is_clear(mill: Mill, cleared: [Size], id: Int) -> Bool {
  0 <= id < mill.lots.size and id < cleared.size and cleared[id] == mill.outputs[id].size
}

// No cleared transfer is on a loop, and each goes into a lot that's clear.
spec fn are_cleared(mill: Mill, cleared: [Size]) -> Bool {
  cleared.size == mill.lots.size and every id, outputs in mill.outputs {
    every at, transfer in outputs {
      if at < cleared[id] {
        is_clear(mill, cleared, transfer.to) and not is_on_loop(mill, transfer)
      }
    }
  }
}

// A clear lot only leads to clear lots, so not back to one that's still being searched.
proof fn can_clear(mill: Mill, cleared: [Size], id: LotId) {
  require are_cleared(mill, cleared), id < mill.lots.size, cleared[id] < mill.outputs[id].size
  require is_clear(mill, cleared, mill.outputs[id][cleared[id]].to)
  claim are_cleared(mill, cleared.with_item_at(id, cleared[id] + 1))

  spec next = mill.outputs[id][cleared[id]]
  routes.routes_stay_in(mill, other => is_clear(mill, cleared, other), next.to, id, :all)
}

proof fn first_leads_to_last(mill: Mill, lots: [LotId]) {
  require lots.size > 0, is_route(mill, lots)
  claim leads_to(mill, lots[0], lots[lots.size - 1])

  routes.has_last_step(mill, lots[0], lots[lots.size - 1], :all)
  if lots.size > 1 { first_leads_to_last(mill, lots[..lots.size - 1]) }
}

// With no loop, this falls at each step back, so a proof can go back one transfer at a time.
pub spec fn lots_behind(mill: Mill, lot: Int) -> Int {
  range_list(0, mill.lots.size).count(id => leads_to(mill, id, lot))
}

pub proof fn stepping_back_ends(mill: Mill, transfer: Transfer) {
  require not has_loop(mill), mill.transfers.has(transfer)
  claim 0 <= lots_behind(mill, transfer.from) < lots_behind(mill, transfer.to)

  prove every id in 0..mill.lots.size {
    if leads_to(mill, id, transfer.from) { leads_to(mill, id, transfer.to) }
  } by {
    routes.has_last_step(mill, id, transfer.to, :all)
  }

  // The later lot counts itself, and isn't behind the earlier one.
  prove not is_on_loop(mill, transfer)

  count_grows(
    mill.lots.size,
    transfer.to,
    id => leads_to(mill, id, transfer.from),
    id => leads_to(mill, id, transfer.to),
  )
}

proof fn count_grows(limit: Int, extra: Int, fewer: fn(Int) -> Bool, more: fn(Int) -> Bool) {
  require more(extra),
    not fewer(extra),
    every id in 0..limit {
      if fewer(id) { more(id) }
    }

  claim range_list(0, limit).count(fewer) + Int(0 <= extra < limit)
    <= range_list(0, limit).count(more)
  decreases limit

  if limit > 0 { count_grows(limit - 1, extra, fewer, more) }
}

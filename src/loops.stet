// Finds a lot that goes into itself, directly or through others.
import ./mill { LotId, Mill, Transfer }
import ./routes { leads_to }

pub spec fn is_on_loop(mill: Mill, transfer: Transfer) -> Bool {
  leads_to(mill, transfer.to, transfer.from)
}

pub spec fn has_loop(mill: Mill) -> Bool {
  any transfer in mill.transfers { is_on_loop(mill, transfer) }
}

spec fn goes_into(mill: Mill, from: Int, to: Int) -> Bool {
  any transfer in mill.transfers { transfer.from == from and transfer.to == to }
}

// Each of these lots goes into the next.
spec fn is_route(mill: Mill, lots: [LotId]) -> Bool {
  every at in 1..lots.size { goes_into(mill, lots[at - 1], lots[at]) }
}

// Returns the lots of one loop. Each goes into the next, and the last goes into the first.
pub fn find(mill: Mill) -> List<LotId>? {
  claim (result is not none) == has_loop(mill)
  claim if result is some(lots) {
    lots.size > 0 and is_route(mill, lots) and goes_into(mill, lots[lots.size - 1], lots[0])
  }

  // How many of each lot's outputs are known to lead to no loop. The search is depth first, so a
  // lot that has been entered is on the route until all of its outputs are cleared.
  var cleared = List.filled(mill.lots.size, Size(0))
  var is_entered = List.filled(mill.lots.size, false), route = List<LotId>()
  for start in 0..mill.lots.size {
    route.push(start)
    while route.last() is some(id) {
      is_entered[id] = true
      if cleared[id] == mill.outputs[id].size {
        _ = route.pop()
        continue
      }

      next = mill.outputs[id][cleared[id]].to
      if cleared[next] == mill.outputs[next].size {
        cleared[id] += 1
      } else if is_entered[next] {
        return route.split_off(route.find(next) else panic("it's on the route"))
      } else {
        route.push(next)
      }
    }
  }

  none
}

// Puts lots in an order in which each leads to much the same as the one before. That keeps the
// ranking of shared sources quick, and has no bearing on its answer.
//
// The landmarks are a sample of the lots that many routes pass through, such as the cartons along a
// packing line. Two lots that lead to the same landmarks can seldom differ by much.
import random
import ./mill { LotId, Mill }

// Each is a bit of a u64.
const landmark_count = 64

// Sorts the lots that lead to `carton`. Those that lead to the same landmarks come together, in the
// order in which a walk back from the carton meets them.
pub fn sort(mill: Mill, carton: LotId, edit lots: List<LotId>) {
  claim is_permutation(lots, old lots)

  in_order = sources_first(mill)
  var ahead = List.filled(mill.lots.size, u64(0))
  for bit, landmark in choose(mill, in_order, lots) { ahead[landmark] |= u64(1) << bit }
  for id in reverse in_order {
    for transfer in mill.outputs[id] { ahead[id] |= ahead[transfer.to] }
  }

  met_at = walk_back(mill, carton)
  lots.sort_by_int(id => met_at[id])
  lots.sort_by(id => ahead[id])
}

// Numbers the lots that lead to the carton from 1, depth first. It follows a chain of rework to its
// end before it turns to an earlier stage, so that the lots along that chain are neighbors.
fn walk_back(mill: Mill, carton: LotId) -> List<Size> {
  var met_at = List.filled(mill.lots.size, Size(0)), count: Size = 0
  var pending: List<LotId> = [carton], rework = List<LotId>()
  while pending.pop() is some(id) {
    if met_at[id] > 0 { continue }
    count += 1
    met_at[id] = count
    for transfer in mill.inputs[id] {
      is_rework = mill.lots[transfer.from].stage == mill.lots[id].stage
      if is_rework { rework.push(transfer.from) } else { pending.push(transfer.from) }
    }

    pending.extend(rework)
    rework.clear()
  }

  met_at
}

// Each lot comes after all that it was made from.
fn sources_first(mill: Mill) -> List<LotId> {
  var waiting_for = mill.inputs.map(inputs => inputs.size), in_order = List<LotId>()
  for id, count in waiting_for {
    if count == 0 { in_order.push(id) }
  }

  var done = 0
  while in_order.get(done) is some(id) {
    done += 1
    for transfer in mill.outputs[id] {
      waiting_for[transfer.to] -= 1
      if waiting_for[transfer.to] == 0 { in_order.push(transfer.to) }
    }
  }

  in_order
}

// A lot's chance is in proportion to its transfers out, times the starts that lead to it. The draws
// are random, since evenly spaced ones could all fall on one of several lines that take turns.
fn choose(mill: Mill, in_order: [LotId], starts: [LotId]) -> List<LotId> {
  // This is only an estimate, since a start is counted once for each of its routes.
  var starts_behind = List.filled(mill.lots.size, 0)
  for id in starts { starts_behind[id] = 1 }
  var work = 0, work_so_far = List<Int>()
  for id in in_order {
    work += starts_behind[id] * mill.outputs[id].size
    work_so_far.push(work)
    for transfer in mill.outputs[id] {
      starts_behind[transfer.to] = min(starts_behind[transfer.to] + starts_behind[id], starts.size)
    }
  }

  var landmarks = List<LotId>(), rng = random.new(0)
  if work == 0 { return landmarks }
  for _ in 0..landmark_count {
    draw = rng.below(work)
    landmarks.push(in_order[work_so_far.partition_point(total => total <= draw)])
  }

  landmarks
}

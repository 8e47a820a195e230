// A set of lots that keeps the order in which they were added, so that the latest can be taken out
// again. It has a flag for every lot, which is several times as quick as hashing.
import ./mill { LotId }

pub type LotSet { pub readonly ids: List<LotId> = [], is_member: List<Bool> }
  claim every id in @ids { id < @is_member.size }
  claim every id, is_member in @is_member { is_member == @ids.has(id) }
  claim @ids.all_distinct(id => id)

pub fn LotSet.new(lot_count: Size) -> LotSet {
  claim result.ids.is_empty()

  LotSet { is_member: List.filled(lot_count, false) }
}

pub fn LotSet.has(self, id: LotId) -> Bool {
  claim result == @ids.has(id)

  @is_member[id]
}

// Returns false if it was there already.
pub fn LotSet.add(edit self, id: LotId) -> Bool {
  claim result == not (old @ids).has(id)
  claim @ids == if result { old @ids + [id] } else { old @ids }

  if @is_member[id] { return false }
  @is_member[id] = true
  @ids.push(id)
  true
}

// Keeps the lots that were added first.
pub fn LotSet.truncate(edit self, size: Size) {
  require size <= @ids.size
  claim @ids == (old @ids)[..size]

  while @ids.size > size { @remove_last() }
}

fn LotSet.remove_last(edit self) {
  require @ids.size > 0
  claim @ids == (old @ids)[..old @ids.size - 1]

  id = @ids.pop() else panic("it isn't empty")
  @is_member[id] = false
}

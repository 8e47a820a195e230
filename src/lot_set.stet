// A set of lots that keeps the order in which they were added. It has a flag for every lot, which
// is several times as quick as hashing.
import ./mill { LotId }

pub type LotSet { pub readonly ids: List<LotId> = [], is_member: List<Bool> }
  claim every id in @ids { id < @is_member.size }
  claim every id, is_member in @is_member { is_member == @ids.has(id) }
  claim @ids.all_distinct(id => id)

pub fn LotSet.new(lot_count: Size) -> LotSet {
  claim result.ids.is_empty()

  LotSet { is_member: List.filled(lot_count, false) }
}

pub fn LotSet.has(self, id: LotId) -> Bool {
  claim result == @ids.has(id)

  @is_member[id]
}

// Returns false if it was there already.
pub fn LotSet.add(edit self, id: LotId) -> Bool {
  claim result == not (old @ids).has(id)
  claim @ids == if result { old @ids + [id] } else { old @ids }

  if @is_member[id] { return false }
  @is_member[id] = true
  @ids.push(id)
  true
}

// The mill's records: its lots, and the transfers of material between them.
import ./naming

// In the order that material passes through the mill.
pub table Stage | title: Str {
  yarn          | "yarn lot"
  roll          | "roll"
  batch         | "dye batch"
  carton        | "carton"
}

// Material goes on to the next stage, unless a batch is re-dyed or a carton is repacked.
pub table Stage.can_go_into(self, next: Stage) -> Bool {
  :yarn             | :roll   => true
  :roll or :batch   | :batch  => true
  :batch or :carton | :carton => true
  _                 | _       => false
}

pub type Kg = Decimal(3)
pub type Weight = Kg where it >= 0

// A lot's position in `Mill.lots`.
pub type LotId = Size

// Only a carton has a customer, and only once it has been shipped.
pub data Lot { name: Text, stage: Stage, kg: Weight, customer: Text = "", note: Text = "" }

pub fn Lot.title(self) -> Text { "{@stage.title} {@name}" }

// Some of one lot that went into another. Several from one lot are a split, and several into one
// lot are a blend.
pub data Transfer { from: LotId, to: LotId, kg: Weight }

// What's known about the towels in a carton.
pub type Mark = unknown | good | bad

pub type Refusal = name_taken | wrong_stage | too_heavy

pub type Mill {
  pub readonly lots: List<Lot> = [],
  pub readonly transfers: List<Transfer> = [],
  // The transfers into and out of each lot.
  pub readonly inputs: List<List<Transfer>> = [],
  pub readonly outputs: List<List<Transfer>> = [],
  ids_by_name: Map<Text, LotId> = Map(),
  // The sum of every weight in the records. Since it fits in a Kg, so does any subtotal.
  recorded_kg: Kg = 0,
}
  claim @inputs.size == @lots.size and @outputs.size == @lots.size
  // Each lot is found by its name, so no two lots have the same one.
  claim every id, lot in @lots { @ids_by_name.get(naming.key(lot.name)) == id }
  // No other name finds it.
  claim every key, id in @ids_by_name { id < @lots.size and naming.key(@lots[id].name) == key }
  // This doesn't rule out a loop, which is looked for once all the transfers have been added.
  claim every transfer in @transfers {
    transfer.from < @lots.size
      and transfer.to < @lots.size
      and @lots[transfer.from].stage.can_go_into(@lots[transfer.to].stage)
  }
  claim every id, inputs in @inputs { inputs == @transfers.filter(transfer => transfer.to == id) }
  claim every id, outputs in @outputs {
    outputs == @transfers.filter(transfer => transfer.from == id)
  }

// The position of a lot's stage, or -1 if there's no such lot.
pub spec fn stage_of(mill: Mill, id: Int) -> Int {
  if 0 <= id < mill.lots.size { Int(mill.lots[id].stage) } else { -1 }
}

pub spec fn is_carton(mill: Mill, id: Int) -> Bool {
  0 <= id < mill.lots.size and mill.lots[id].stage == :carton
}

pub spec fn is_marked(mill: Mill, marks: [Mark], id: Int, mark: Mark) -> Bool {
  is_carton(mill, id) and id < marks.size and marks[id] == mark
}

// There's a mark for each lot, and only a carton's is known.
pub spec fn are_marks_for(mill: Mill, marks: [Mark]) -> Bool {
  marks.size == mill.lots.size
    and every id, mark in marks { mark == :unknown or mill.lots[id].stage == :carton }
}

pub fn Mill.new() -> Mill { Mill {} }

// Ignores case, and whatever `naming.tidy` drops.
pub fn Mill.find(self, name: Str) -> LotId? {
  claim every id, lot in @lots { (result == id) == (naming.key(lot.name) == naming.key(name)) }

  claim if result is some(id) { id < @lots.size }

  @ids_by_name.get(naming.key(name))
}

pub fn Mill.received(self, id: LotId) -> Kg { @inputs[id].sum(transfer => transfer.kg) }
pub fn Mill.passed_on(self, id: LotId) -> Kg { @outputs[id].sum(transfer => transfer.kg) }

// A carton is only a source once it has gone into another.
pub fn Mill.is_source(self, id: LotId) -> Bool {
  @lots[id].stage != :carton or not @outputs[id].is_empty()
}

pub fn Mill.add_lot(edit self, take lot: Lot) {
  claim @lots == if succeeds { old @lots + [old lot] } else { old @lots }
  claim @transfers == old @transfers

  key = naming.key(lot.name)
  if @ids_by_name.has(key) { fail Refusal.name_taken }
  @recorded_kg = @recorded_kg.checked_add(lot.kg) else fail Refusal.too_heavy
  @ids_by_name[key] = @lots.size
  @lots.push(lot)
  @inputs.push([])
  @outputs.push([])
}

pub fn Mill.add_transfer(edit self, transfer: Transfer) {
  require transfer.from < @lots.size, transfer.to < @lots.size
  claim @transfers == if succeeds { old @transfers + [transfer] } else { old @transfers }
  claim @lots == old @lots

  if not @lots[transfer.from].stage.can_go_into(@lots[transfer.to].stage) {
    fail Refusal.wrong_stage
  }

  @recorded_kg = @recorded_kg.checked_add(transfer.kg) else fail Refusal.too_heavy
  @transfers.push(transfer)
  @inputs[transfer.to].push(transfer)
  @outputs[transfer.from].push(transfer)
}

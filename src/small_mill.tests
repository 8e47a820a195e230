// A mill that's made from generated moves. It has only three lots at each stage, so that its routes
// often meet. Each lot's name is its id, as in "<4>".
import ./mill { Lot, LotId, Mark, Mill, Stage, Transfer, Weight }
import ./records { Records }

// Which of a stage's lots it is.
pub type Slot = Int where 0 <= it < slot_count

const slot_count = 3
const stage_count = 4

// Each lot's stage and slot. The stages are interleaved, so that the order of the lots says nothing
// about the routes.
const layout: List<(Stage, Slot)> = List
  .filled_by(slot_count, slot => Slot(slot))
  .flat_map(slot => Stage.all.reversed().map(stage => (stage, slot)))

pub const lot_count = slot_count * stage_count

// What every lot weighs. A move is of 0 kg, half of this or all of it.
pub const lot_kg = 2

pub fn lot_at(stage: Stage, slot: Slot) -> LotId {
  layout.find((stage, slot)) else panic("every stage has every slot")
}

pub fn stage_for(id: LotId) -> Stage { layout[id].0 }

pub const all_lots: List<LotId> = List.filled_by(lot_count, id => LotId(id))
pub const batches: List<LotId> = all_lots.filter(id => stage_for(id) == :batch)
pub const cartons: List<LotId> = all_lots.filter(id => stage_for(id) == :carton)
pub const no_marks: List<Mark> = List.filled(lot_count, Mark.unknown)

// The customers aren't in the order of a list, which has the Inn, the Spa and then nobody.
const customers: List<Text> = ["Spa", "", "Inn"]
pub const cartons_by_customer: List<LotId> = [cartons[2], cartons[0], cartons[1]]

pub table Step | from: Stage | to: Stage {
  weaving      | :yarn       | :roll
  dyeing       | :roll       | :batch
  packing      | :batch      | :carton
}

type MoveKg = Int where 0 <= it <= lot_kg

pub data Move { step: Step, from: Slot, to: Slot, kg: MoveKg, is_rework: Bool }

// Which slots may be reworked into each. That makes no loop, and goes both ways in the records.
const reworked_into: List<List<Slot>> = [[1, 2], [], [1]]

pub fn Move.product(self) -> LotId { lot_at(@step.to, @to) }

// Rework comes from the product's own stage, and `from` then chooses among the slots that are
// allowed. If the product can't be a rework, the move is an ordinary one.
fn Move.source(self) -> LotId {
  allowed = reworked_into[@to]
  if @is_rework and @step != :weaving and not allowed.is_empty() {
    lot_at(@step.to, allowed[@from % allowed.size])
  } else {
    lot_at(@step.from, @from)
  }
}

pub fn generated(moves: [Move]) -> Mill {
  var mill = Mill.new()
  for id, (stage, slot) in layout {
    customer = if stage == :carton { customers[slot] } else { "" }
    mill.add_lot(Lot { name: "<{id}>", stage, kg: Weight(lot_kg), customer })
  }

  for move in moves {
    mill.add_transfer(Transfer { from: move.source(), to: move.product(), kg: Weight(move.kg) })
  }

  mill
}

// The same mill as it's loaded from files, with no carton marked.
pub fn generated_records(moves: [Move]) -> Records {
  mill = generated(moves)
  var lots = "lot,stage,kg,customer\n", transfers = "from,to,kg\n"
  for lot in mill.lots {
    lots.add("{lot.name},{lot.stage.name},{lot.kg},{lot.customer}\n")
  }

  for step in mill.transfers { transfers.add("<{step.from}>,<{step.to}>,{step.kg}\n") }
  records.read(lots, transfers)
}

// The lots that have a list.
pub fn sources_in(mill: Mill) -> List<LotId> {
  all_lots.filter(id => not cartons.has(id) or mill.transfers.any(step => step.from == id))
}

pub fn whole_kg(transfer: Transfer) -> Int { transfer.kg.units / 1000 }

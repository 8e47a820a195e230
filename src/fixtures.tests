// Records for the tests of several modules.
import ./mill { Lot, LotId, Mark, Mill, Stage, Transfer, Weight }
import ./records { Records }
import ./suspects { Suspect }

pub const sample_lots: Str = embed "../sample/lots.csv"
pub const sample_transfers: Str = embed "../sample/transfers.csv"

pub fn sample() -> Records {
  records.read(sample_lots, sample_transfers) catch _ { panic("the sample is valid") }
}

// The sample, as if no transfer into these lots had been entered.
pub fn sample_without(gaps: [Str]) -> Records {
  records.read(sample_lots, without(sample_transfers, gaps)) catch _ {
    panic("the sample is valid")
  }
}

pub fn reworked_without(gaps: [Str]) -> Records {
  reworked(transfers: without(reworked_transfers, gaps))
}

fn without(transfers: Str, gaps: [Str]) -> Text {
  transfers.lines().filter(row => not gaps.any(gap => row.contains(",{gap},"))).join("\n")
}

// The sample with a re-dyed batch and a repacked carton. The new transfers are on lines 30 to 35.
pub const reworked_lots: Text = sample_lots + """
  D-305,batch,29,,,
  C-410,carton,14,Dune Resort,,
  C-411,carton,14,Dune Resort,,
  C-412,carton,20,Alpine Spa,,
  C-413,carton,38,Linen & Co,,

  """

pub const reworked_transfers: Text = sample_transfers + """
  D-304,D-305,30
  D-305,C-410,14
  D-305,C-411,14
  C-405,C-412,20
  C-405,C-413,18
  D-301,C-413,20

  """

pub fn reworked(lots: Str = reworked_lots, transfers: Str = reworked_transfers) -> Records {
  records.read(lots, transfers) catch _ { panic("the reworked sample is valid") }
}

// Yarn Y and roll R go into D-1, which is re-dyed 999 times by two transfers each, and packed as
// carton C, which is bad. The transfers are recorded last step first.
pub fn long_rework() -> Records {
  var lots = "lot,stage,kg,customer,mark\nY,yarn,10,,\nR,roll,10,,\nC,carton,10,,bad\n"
  var transfers = "from,to,kg\nD-1000,C,10\n"
  for number in 1..=1000 { lots.add("D-{number},batch,10,,\n") }
  for number in reverse 1..1000 { transfers.add("D-{number},D-{number + 1},5\n".repeat(2)) }
  reworked(lots, transfers + "R,D-1,10\nY,R,10\n")
}

pub fn id_of(mill: Mill, name: Str) -> LotId { mill.find(name) else panic("there's no {name}") }
pub fn names(mill: Mill, ids: [LotId]) -> Text { ids.map(id => mill.lots[id].name).join(" ") }

// A generated mill has only three lots at each stage, so that its routes often meet.
pub type Slot = Int where 0 <= it <= 2
pub data Move { stage: Slot, from: Slot, to: Slot, kg: Slot, is_rework: Bool }

// Which slots may be reworked into each. That makes no loop, and goes both ways in the records.
const reworked_into: List<List<Slot>> = [[1, 2], [], [1]]

fn Move.source(self) -> LotId {
  slots = reworked_into[@to]
  if not @is_rework or @stage == 0 or slots.is_empty() { return @from * 4 + 3 - @stage }
  slots[@from % slots.size] * 4 + 2 - @stage
}

pub const cartons: List<LotId> = [0, 4, 8]
pub const batches: List<LotId> = [1, 5, 9]

// The stages are interleaved, so that the order of the lots says nothing about the routes.
pub fn generated(moves: [Move]) -> Mill {
  var mill = Mill.new()
  {
    for id in 0..12 {
      customer = if id % 4 == 0 { ["Spa", "", "Inn"][id / 4] } else { "" }
      mill.add_lot(Lot { name: "<{id}>", stage: Stage.all[3 - id % 4], kg: 2, customer })
    }

    for move in moves {
      (from, to) = (move.source(), move.to * 4 + 2 - move.stage)
      mill.add_transfer(Transfer { from, to, kg: Weight(move.kg) })
    }
  } catch _ {
    panic("a generated mill is valid")
  }

  mill
}

// The lots of a generated mill that have a list.
pub fn sources_in(mill: Mill) -> List<LotId> {
  List
    .filled_by(12, id => LotId(id))
    .filter(id => not cartons.has(id) or mill.transfers.any(step => step.from == id))
}

// The model for tracing, which tries every route.
pub fn has_route(mill: Mill, from: LotId, to: LotId) -> Bool {
  from == to or mill.transfers.any(step => step.from == from and has_route(mill, step.to, to))
}

// The model for the whole kilograms that are left in a generated carton.
pub fn expected_left(mill: Mill, carton: LotId) -> Int {
  var left = 2
  for step in mill.transfers {
    if step.from == carton { left = max(left - step.kg.units / 1000, 0) }
  }

  left
}

// The model for whether a generated carton, which weighs 2 kg, was emptied.
pub fn expected_emptied(mill: Mill, carton: LotId) -> Bool {
  mill.transfers.filter(step => step.from == carton).sum(step => step.kg.units) == 2000
}

// The model for the cartons that gaps in a generated mill's records could hide from a list.
pub fn expected_in_doubt(mill: Mill, source: LotId) -> Int {
  var gaps = List<LotId>()
  for id, lot in mill.lots {
    is_later = Int(lot.stage) > Int(mill.lots[source].stage)
    is_same = (lot.stage, mill.lots[source].stage) is (:batch, :batch) | (:carton, :carton)
    if mill.transfers.any(step => step.to == id) { continue }
    if is_later or (is_same and not has_route(mill, id, source)) { gaps.push(id) }
  }

  cartons.count(carton => {
    not has_route(mill, source, carton) and gaps.any(gap => has_route(mill, gap, carton))
  })
}

// The model for whether some route back from a lot ends before it reaches yarn.
pub fn has_incomplete_records(mill: Mill, lot: LotId) -> Bool {
  steps = mill.transfers.filter(step => step.to == lot)
  if steps.is_empty() { return mill.lots[lot].stage != :yarn }
  steps.any(step => has_incomplete_records(mill, step.from))
}

// The model for where a carton's towels were dyed last, which steps back through each repacking
// that moved any.
pub fn has_towels_from(mill: Mill, batch: LotId, carton: LotId) -> Bool {
  mill.lots[batch].stage == :batch
    and mill.lots[carton].stage == :carton
    and mill.transfers.any(step => {
      step.to == carton
        and step.kg > 0
        and (step.from == batch or has_towels_from(mill, batch, step.from))
    })
}

pub fn is_suspect(mill: Mill, source: LotId, batch: LotId) -> Bool {
  has_route(mill, source, batch) or has_towels_from(mill, batch, source)
}

// The model for the batch that a generated carton is shown under.
pub fn expected_batch(mill: Mill, source: LotId, carton: LotId) -> LotId? {
  own = batches.filter(batch => has_towels_from(mill, batch, carton))
  (own.filter(batch => is_suspect(mill, source, batch)) + own).get(0)
}

// The model for ranking the sources of a small mill.
pub fn expected_suspects(mill: Mill, marks: [Mark]) -> List<Suspect> {
  ids = List.filled_by(mill.lots.size, id => LotId(id))
  bad = ids.filter(id => marks[id] == :bad)

  // Cartons come first, then batches and then rolls, which is the order for a tie.
  var expected = List<Suspect>()
  for lot in Stage.all.reversed()
      .flat_map(stage => ids.filter(id => mill.lots[id].stage == stage)) {
    reached = ids.filter(id => mill.lots[id].stage == :carton and has_route(mill, lot, id))
    if bad.is_empty() or bad.any(carton => carton == lot or not reached.has(carton)) { continue }
    good_cartons = reached.count(carton => marks[carton] == :good)
    expected.push(Suspect { lot, good_cartons, cartons: reached.size })
  }

  expected.sorted_by(row => (row.good_cartons, row.cartons))
}

// A generated mill as it's loaded from files, with no carton marked.
pub fn generated_records(moves: [Move]) -> Records {
  mill = generated(moves)
  var lots = "lot,stage,kg,customer\n", transfers = "from,to,kg\n"
  for lot in mill.lots {
    lots.add("{lot.name},{lot.stage.name},{lot.kg},{lot.customer}\n")
  }

  for step in mill.transfers { transfers.add("<{step.from}>,<{step.to}>,{step.kg}\n") }
  records.read(lots, transfers) catch _ { panic("a generated mill is valid") }
}

// One of the ways to write a name so that it looks the same. The lists below have the choices.
pub data Spelling { hidden: [Piece; 4], spaces: [Piece; 2], ends: [Piece; 2] }
pub type Piece = Int where 0 <= it <= 4

const hidden: List<Text> = ["", "\u{200b}", "\u{2060}", "\u{feff}", "\u{feff}\u{200b}"]
const spaces: List<Text> = [" ", "  ", "\u{a0}", " \u{200b} ", "\u{3000}\u{202f}"]
const ends: List<Text> = ["", " ", "\u{a0}", "\u{200b} ", " \u{2060}"]

pub fn Spelling.of(self, name: Str) -> Text {
  var written = ends[@ends[0]], space_count = 0
  for at, char in name.char_list() {
    if char == ' ' {
      written.add(spaces[@spaces[space_count % 2]])
      space_count += 1
    } else {
      written.push_char(char)
    }

    written.add(hidden[@hidden[at % 4]])
  }

  written + ends[@ends[1]]
}

// Reads the mill's records from two CSV files. One row that can't be understood refuses them all,
// because skipping it could hide an affected carton.
import csv
import unicode
import ./csv_file { Columns, CsvFile, row_count, separator_of }
import ./loops { has_loop }
import ./mill { Lot, LotId, Mark, Mill, Refusal, Stage, Transfer, Weight, are_marks_for }
import ./naming

pub type Records {
  pub readonly mill: Mill,
  pub readonly marks: List<Mark>,
  pub readonly ignored: List<UnknownColumn> = [],
}
  claim are_marks_for(@mill, @marks)

pub type File = lots | transfers
pub data Mistake { file: File, line: Int, message: Text }
pub data UnknownColumn { file: File, heading: Text }

type BadRow { message: Text }

data LotRow { lot: Text, stage: Stage, kg: Weight, customer: Text?, mark: Mark?, note: Text? }

data TransferRow { from: Text, to: Text, kg: Weight }

LotRow is csv.Csv
TransferRow is csv.Csv

const optional_columns: [Str] = ["mark", "note"]

const too_heavy = "the weights are too large to add up"

const nameless_customer = "the customer has no letter or digit: "
  + "write the name out, or leave it empty if the carton isn't shipped"

fn columns_of(file: File) -> Columns {
  match file {
    :lots => Columns { names: csv.column_names<LotRow>(), optional: optional_columns, weight: "kg" }
    :transfers => Columns { names: csv.column_names<TransferRow>(), weight: "kg" }
  }
}

pub fn read(lots: Str, transfers: Str) -> Records {
  // No row is skipped. `add_lot` and `add_transfer` say what each one becomes.
  claim if succeeds {
    result.mill.lots.size == row_count(lots, separator_of(lots, columns_of(:lots).names))
  }

  claim if succeeds {
    result.mill.transfers.size
      == row_count(transfers, separator_of(transfers, columns_of(:transfers).names))
  }

  claim if succeeds { not has_loop(result.mill) }

  var records = Records { mill: Mill.new(), marks: [] }
  _ = add_rows(edit records, :lots, lots)
  lines = add_rows(edit records, :transfers, transfers)
  check_no_loop(records.mill, lines)
  records
}

// `lines` has the line of each transfer.
fn check_no_loop(mill: Mill, lines: [Int]) {
  claim fails == has_loop(mill)

  lots = loops.find(mill) else return
  fail describe_loop(mill, lots, lines)
}

// Blames the transfer that was recorded last, since that's the likeliest to have reused a name.
fn describe_loop(mill: Mill, lots: [LotId], lines: [Int]) -> Mistake {
  steps = Set.of(List.filled_by(lots.size, at => (lots[at], lots[(at + 1) % lots.size])))
  last = mill.transfers.find_last_where(transfer => steps.has((transfer.from, transfer.to)))
    else panic("a loop has a transfer")
  first = lots.find(mill.transfers[last].from) else panic("that transfer is on the loop")
  route = (lots[first..] + lots[..first + 1]).map(id => mill.lots[id].name).join(" → ")
  message = "this transfer is on a loop ({route}): give the reworked lot a new name"
  Mistake { file: :transfers, line: lines[last], message }
}

spec fn added_from(records: Records, file: File) -> Int {
  if file == :lots { records.mill.lots.size } else { records.mill.transfers.size }
}

// Returns the line of each row.
fn add_rows(edit records: Records, file: File, text: Str) -> List<Int> {
  spec count = row_count(text, separator_of(text, columns_of(file).names))
  spec other = if file == :lots { File.transfers } else { File.lots }
  claim if succeeds {
    added_from(records, file) == added_from(old records, file) + count
  }

  claim if succeeds { added_from(records, other) == added_from(old records, other) }

  // Nothing comes between decoding a row and adding it.
  claim before add_lot(_, row) { last csv.Reader.decode<LotRow>(_, _) returned row }
  claim before add_transfer(_, row) { last csv.Reader.decode<TransferRow>(_, _) returned row }

  var lines = List<Int>()
  {
    var rows = csv_file.open(text, columns_of(file))
    records.ignored.append(unknown_columns(file, rows.unknown_headings))
    while rows.next() {
      invariant added_from(records, file) + rows.rows_left()
        == added_from(old records, file) + count

      lines.push(rows.line())
      add_row(edit records, file, rows) catch BadRow(row) { fail rows.fault(row.message) }
    }
  } catch fault {
    fail Mistake { file, line: fault.line, message: fault.message }
  }

  lines
}

fn add_row(edit records: Records, file: File, rows: CsvFile) {
  match file {
    :lots => add_lot(edit records, rows.decode<LotRow>())
    :transfers => add_transfer(edit records, rows.decode<TransferRow>())
  }
}

fn unknown_columns(file: File, headings: [Text]) -> List<UnknownColumn> {
  headings
    .map(heading => UnknownColumn { file, heading: naming.tidy(heading) })
    .filter(column => not column.heading.is_empty())
}

spec fn is_lot_for(row: LotRow, lot: Lot, mark: Mark) -> Bool {
  lot.name == naming.tidy(row.lot)
    and lot.stage == row.stage
    and lot.kg == row.kg
    and lot.customer == naming.tidy(row.customer else "")
    and lot.note == (row.note else "")
    and mark == (row.mark else :unknown)
}

fn add_lot(edit records: Records, row: LotRow) {
  claim if succeeds {
    records.mill.lots.last() is some(lot)
      and records.marks.last() is some(mark)
      and is_lot_for(row, lot, mark)
      and records.mill.lots == old records.mill.lots + [lot]
      and records.marks == old records.marks + [mark]
  }

  claim records.mill.transfers == old records.mill.transfers

  check_lot_name(row.lot)
  name = naming.tidy(row.lot)
  if name.is_empty() { fail BadRow { message: "the lot has no name" } }

  customer = naming.tidy(row.customer else "")
  mark = row.mark else :unknown
  if row.stage != :carton and (not customer.is_empty() or mark != :unknown) {
    fail BadRow { message: "{name} isn't a carton, so it can't have a customer or a mark" }
  }

  if not customer.is_empty() and not has_letter_or_digit(customer) {
    fail BadRow { message: nameless_customer }
  }

  lot = Lot { name, stage: row.stage, kg: row.kg, customer, note: row.note else "" }
  records.mill.add_lot(lot) catch e {
    fail BadRow { message: if e is :name_taken { "{name} is listed twice" } else { too_heavy } }
  }

  records.marks.push(mark)
}

// Two names that differed only in such a character would look the same in a list.
fn check_lot_name(name: Str) {
  if naming.has_control_character(name) {
    fail BadRow { message: "the lot's name has a control character" }
  }
}

fn has_letter_or_digit(text: Str) -> Bool {
  text.chars.any(char => unicode.is_letter(char) or unicode.is_digit(char))
}

spec fn is_called(lots: [Lot], id: Int, name: Str) -> Bool {
  0 <= id < lots.size and naming.key(lots[id].name) == naming.key(name)
}

spec fn is_transfer_for(row: TransferRow, transfer: Transfer, lots: [Lot]) -> Bool {
  is_called(lots, transfer.from, row.from)
    and is_called(lots, transfer.to, row.to)
    and transfer.kg == row.kg
}

fn add_transfer(edit records: Records, row: TransferRow) {
  claim if succeeds {
    records.mill.transfers.last() is some(transfer)
      and is_transfer_for(row, transfer, records.mill.lots)
      and records.mill.transfers == old records.mill.transfers + [transfer]
  }

  claim records.mill.lots == old records.mill.lots and records.marks == old records.marks

  edit mill = records.mill
  (from, to) = (find_lot(mill, row.from), find_lot(mill, row.to))
  mill.add_transfer(Transfer { from, to, kg: row.kg }) catch e {
    if e is :too_heavy { fail BadRow { message: too_heavy } }
    fail BadRow { message: "{mill.lots[from].title()} can't go into {mill.lots[to].title()}" }
  }
}

fn find_lot(mill: Mill, name: Str) -> LotId {
  check_lot_name(name)
  mill.find(name) else fail BadRow { message: "there's no lot called \"{naming.tidy(name)}\"" }
}

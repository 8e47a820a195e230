// Reads the mill's records from two CSV files. One row that can't be understood refuses them all,
// because skipping it could hide an affected carton.
import csv
import unicode
import ./mill { Lot, LotId, Mark, Mill, Refusal, Stage, Transfer, Weight }

// `marks` has an item for each lot.
pub data Records { mill: Mill, marks: List<Mark> }

pub type File = lots | transfers
pub data Mistake { file: File, line: Int, message: Text }

type BadRow { message: Text }

data LotRow { lot: Text, stage: Stage, kg: Weight, customer: Text?, mark: Mark?, note: Text? }

data TransferRow { from: Text, to: Text, kg: Weight }

LotRow is csv.Csv
TransferRow is csv.Csv

const cell_options = csv.RecordOptions {
  allow_missing: ["mark", "note"],
  trim_cells: true,
  decimal_mark: :point,
}

const too_heavy = "the weights are too large to add up"

const hidden_rows =
  "a cell in quotes runs past this line, and may hide rows: remove the quote or the line break"

pub fn read(lots: Str, transfers: Str) -> Records {
  var records = Records { mill: Mill.new(), marks: [] }
  each_row<LotRow>(:lots, lots, row => add_lot(edit records, row))
  each_row<TransferRow>(:transfers, transfers, row => add_transfer(edit records.mill, row))
  records
}

fn each_row<Row: csv.Csv + Owned>(file: File, text: Str, add: fn(Row) fails BadRow) {
  var line = 1
  {
    separator = csv.guess_separator(text)
    var reader = csv.named_reader(text, separator)
    check_no_hidden_rows(reader.names, separator)
    reader.rename_columns(name => name.trim().lower_ascii())
    check_header(reader.names, csv.column_names<Row>())
    while reader.next() {
      line = reader.line
      check_no_hidden_rows(reader.row, separator)
      add(reader.decode<Row>(cell_options))
    }
  } catch e {
    fail match e {
      csv.ParseError(error) => Mistake { file, line: error.line, message: "{error.kind.message()}" }
      csv.RecordError(error) => Mistake { file, line, message: describe(error) }
      BadRow(row) => Mistake { file, line, message: row.message }
    }
  }
}

// Two stray quotes, such as ditto marks, are valid CSV: all that's between them is one cell. If a
// row is in there, the cell has the line break before that row, and a separator too.
fn check_no_hidden_rows(cells: [Text], separator: csv.Separator) {
  if cells.any(cell => cell.has(separator) and (cell.has('\n') or cell.has('\r'))) {
    fail BadRow { message: hidden_rows }
  }
}

fn check_header(names: [Text], columns: [Text]) {
  for column in columns {
    if not names.has(column) and not cell_options.allow_missing.has(column) {
      fail BadRow { message: "the first row has to name the columns, and there's no \"{column}\"" }
    }
  }
}

fn describe(error: csv.RecordError) -> Text {
  hint = if error.hint.is_empty() { "" } else { " ({error.hint})" }
  "column {error.column}: {error.message}{hint}"
}

fn add_lot(edit records: Records, row: LotRow) {
  name = unicode.trim(row.lot)
  if name.is_empty() { fail BadRow { message: "the lot has no name" } }

  // Two names that differed only in such a character would look the same in a list.
  if name.chars.any(char => char.is_unsafe_to_print()) {
    fail BadRow { message: "the lot's name has a control character" }
  }

  customer = unicode.trim(row.customer else "")
  mark = row.mark else :unknown
  if row.stage != :carton and (not customer.is_empty() or mark != :unknown) {
    fail BadRow { message: "{name} isn't a carton, so it can't have a customer or a mark" }
  }

  lot = Lot { name, stage: row.stage, kg: row.kg, customer, note: row.note else "" }
  records.mill.add_lot(lot) catch e {
    fail BadRow { message: if e is :name_taken { "{name} is listed twice" } else { too_heavy } }
  }

  records.marks.push(mark)
}

fn add_transfer(edit mill: Mill, row: TransferRow) {
  (from, to) = (find_lot(mill, row.from), find_lot(mill, row.to))
  mill.add_transfer(Transfer { from, to, kg: row.kg }) catch e {
    if e is :too_heavy { fail BadRow { message: too_heavy } }
    fail BadRow { message: "{mill.lots[from].title()} can't go into {mill.lots[to].title()}" }
  }
}

fn find_lot(mill: Mill, name: Str) -> LotId {
  mill.find(name) else fail BadRow { message: "there's no lot called \"{name}\"" }
}

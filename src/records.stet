// Reads the mill's records from two CSV files. One row that can't be understood refuses them all,
// because skipping it could hide an affected carton.
import csv
import unicode
import ./loops { has_loop }
import ./mill { Lot, LotId, Mark, Mill, Refusal, Stage, Transfer, Weight, are_marks_for }
import ./naming
import ./quotes

pub type Records {
  pub readonly mill: Mill,
  pub readonly marks: List<Mark>,
  pub readonly ignored: List<UnknownColumn> = [],
}
  claim are_marks_for(@mill, @marks)

pub type File = lots | transfers
pub data Mistake { file: File, line: Int, message: Text }
pub data UnknownColumn { file: File, heading: Text }

type BadRow { message: Text }

data LotRow { lot: Text, stage: Stage, kg: Weight, customer: Text?, mark: Mark?, note: Text? }

data TransferRow { from: Text, to: Text, kg: Weight }

LotRow is csv.Csv
TransferRow is csv.Csv

const cell_options = csv.RecordOptions { allow_missing: ["mark", "note"], trim_cells: true }

const separators: List<csv.Separator> = [',', ';', '\t', '|']

const too_heavy = "the weights are too large to add up"

const unclear_point =
  "column kg: a point before three digits is unclear: for 1.200, write 1200 or 1,2"

const nameless_customer = "the customer has no letter or digit: "
  + "write the name out, or leave it empty if the carton isn't shipped"

const hidden_rows =
  "a cell in quotes runs past this line, and may hide rows: remove the quote or the line break"

// How many rows follow the header, by the grammar of CSV.
spec fn row_count(text: Str, separator: u8) -> Int {
  max(csv.table_of(csv.without_bom(text, true), separator).size - 1, 0)
}

pub fn read(lots: Str, transfers: Str) -> Records {
  // No row is skipped. `add_lot` and `add_transfer` say what each one becomes.
  claim if succeeds {
    result.mill.lots.size == row_count(lots, separator_of(:lots, lots))
  }

  claim if succeeds {
    result.mill.transfers.size == row_count(transfers, separator_of(:transfers, transfers))
  }

  claim if succeeds { not has_loop(result.mill) }

  var records = Records { mill: Mill.new(), marks: [] }
  _ = add_rows(edit records, :lots, lots)
  lines = add_rows(edit records, :transfers, transfers)
  check_no_loop(records.mill, lines)
  records
}

// `lines` has the line of each transfer.
fn check_no_loop(mill: Mill, lines: [Int]) {
  claim fails == has_loop(mill)

  lots = loops.find(mill) else return
  fail describe_loop(mill, lots, lines)
}

// Blames the transfer that was recorded last, since that's the likeliest to have reused a name.
fn describe_loop(mill: Mill, lots: [LotId], lines: [Int]) -> Mistake {
  steps = Set.of(List.filled_by(lots.size, at => (lots[at], lots[(at + 1) % lots.size])))
  last = mill.transfers.find_last_where(transfer => steps.has((transfer.from, transfer.to)))
    else panic("a loop has a transfer")
  first = lots.find(mill.transfers[last].from) else panic("that transfer is on the loop")
  route = (lots[first..] + lots[..first + 1]).map(id => mill.lots[id].name).join(" → ")
  message = "this transfer is on a loop ({route}): give the reworked lot a new name"
  Mistake { file: :transfers, line: lines[last], message }
}

spec fn added_from(records: Records, file: File) -> Int {
  if file == :lots { records.mill.lots.size } else { records.mill.transfers.size }
}

// Returns the line of each row.
fn add_rows(edit records: Records, file: File, text: Str) -> List<Int> {
  spec rows = row_count(text, separator_of(file, text))
  spec other = if file == :lots { File.transfers } else { File.lots }
  claim if succeeds {
    added_from(records, file) == added_from(old records, file) + rows
  }

  claim if succeeds { added_from(records, other) == added_from(old records, other) }

  // Nothing comes between decoding a row and adding it.
  claim before add_lot(_, row) { last csv.Reader.decode<LotRow>(_, _) returned row }
  claim before add_transfer(_, row) { last csv.Reader.decode<TransferRow>(_, _) returned row }

  var line = header_line(text), lines = List<Int>()
  separator = separator_of(file, text)
  {
    var reader = read_header(file, text, separator, edit records.ignored)
    while reader.next() {
      invariant added_from(records, file) + csv.table_of(reader.remaining(), separator).size
        == added_from(old records, file) + rows

      line = reader.line
      lines.push(line)
      check_no_hidden_rows(reader.row, separator)
      kg = reader.get("kg") else panic("the header was checked")
      options = csv.RecordOptions { ..cell_options, decimal_mark: decimal_mark(kg, separator) }
      match file {
        :lots => add_lot(edit records, reader.decode<LotRow>(options))
        :transfers => add_transfer(edit records, reader.decode<TransferRow>(options))
      }
    }
  } catch e {
    fail match e {
      csv.ParseError(error) => Mistake {
        file,
        line: line_to_blame(error, text, separator),
        message: "{error.kind.message()}",
      }
      csv.RecordError(error) => Mistake { file, line, message: describe(error) }
      BadRow(row) => Mistake { file, line, message: row.message }
    }
  }

  lines
}

// The reader gives the first line of a faulty row, but not always that of a faulty cell.
fn line_to_blame(error: csv.ParseError, text: Str, separator: csv.Separator) -> Int {
  is_in_cell = error.kind is :bare_quote | :text_after_quote | :unclosed_quote | :bare_cr
  if is_in_cell { quotes.line_of_faulty_cell(text, separator) } else { error.line }
}

// The header may follow blank lines. A file with nothing else lacks it on line 1.
fn header_line(text: Str) -> Int {
  var rest = text.trim_prefix("\u{feff}"), line = 1
  while (rest.strip_prefix("\n") else rest.strip_prefix("\r\n")) is some(after) {
    rest = after
    line += 1
  }

  if rest.is_empty() { 1 } else { line }
}

fn read_header(
  file: File,
  text: Str,
  separator: csv.Separator,
  edit ignored: List<UnknownColumn>,
) -> csv.Reader {
  claim if succeeds {
    not result.is_exact()
      and result.separator_byte() == separator
      and csv.table_of(result.remaining(), separator).size == row_count(text, separator)
  }

  // No count of cells stops a ditto mark from running on here, so the row is blamed and not a cell.
  var reader = csv.named_reader(text, separator) catch error {
    fail BadRow { message: "{error.kind.message()}" }
  }

  check_no_hidden_rows(reader.names, separator)
  ignored.append(unknown_columns(file, reader.names))
  reader.rename_columns(heading => unicode.name_key(heading))
  check_header(reader.names, columns_of(file))
  reader
}

fn columns_of(file: File) -> List<Text> {
  match file {
    :lots => csv.column_names<LotRow>()
    :transfers => csv.column_names<TransferRow>()
  }
}

fn is_column_of(file: File, heading: Str) -> Bool {
  columns_of(file).has(unicode.name_key(heading))
}

fn unknown_columns(file: File, headings: [Text]) -> List<UnknownColumn> {
  headings
    .filter(heading => not is_column_of(file, heading))
    .map(heading => UnknownColumn { file, heading: naming.tidy(heading) })
    .filter(column => not column.heading.is_empty())
}

// The one with which the first row names the most columns. Later rows could mislead, since an
// address of several lines looks like rows with commas.
fn separator_of(file: File, text: Str) -> csv.Separator {
  best = separators.max_by(separator => {
    var reader = csv.reader(text, separator)
    _ = reader.next() catch _ { return -1 }
    reader.row.count(heading => is_column_of(file, heading))
  })

  best else panic("there are separators")
}

fn check_no_hidden_rows(cells: [Text], separator: csv.Separator) {
  if cells.any(cell => quotes.may_hide_rows(cell, separator)) {
    fail BadRow { message: hidden_rows }
  }
}

// A spreadsheet that writes semicolons may use either mark, and may mark thousands with a point.
fn decimal_mark(kg: Str, separator: csv.Separator) -> csv.DecimalMark {
  if separator != ';' { return :point }
  if kg.has('.') and kg.has(',') {
    fail BadRow { message: "column kg: has both a point and a comma" }
  }

  if digits_after('.', kg) == 3 { fail BadRow { message: unclear_point } }
  if digits_after(',', kg) > 3 {
    fail BadRow { message: "column kg: must be a number with at most 3 decimal places" }
  }

  if kg.has(',') { :comma } else { :point }
}

fn digits_after(mark: Ascii, number: Str) -> Size {
  (_, some(rest)) = number.cut(mark) else return 0
  rest.bytes.find_where(byte => not byte.is_digit()) else rest.size
}

fn check_header(names: [Text], columns: [Text]) {
  for column in columns {
    if not names.has(column) and not cell_options.allow_missing.has(column) {
      fail BadRow { message: "the first row has to name the columns, and there's no \"{column}\"" }
    }
  }
}

fn describe(error: csv.RecordError) -> Text {
  hint = if error.hint.is_empty() { "" } else { " ({error.hint})" }
  "column {error.column}: {error.message}{hint}"
}

spec fn is_lot_for(row: LotRow, lot: Lot, mark: Mark) -> Bool {
  lot.name == naming.tidy(row.lot)
    and lot.stage == row.stage
    and lot.kg == row.kg
    and lot.customer == naming.tidy(row.customer else "")
    and lot.note == (row.note else "")
    and mark == (row.mark else :unknown)
}

fn add_lot(edit records: Records, row: LotRow) {
  claim if succeeds {
    records.mill.lots.last() is some(lot)
      and records.marks.last() is some(mark)
      and is_lot_for(row, lot, mark)
      and records.mill.lots == old records.mill.lots + [lot]
      and records.marks == old records.marks + [mark]
  }

  claim records.mill.transfers == old records.mill.transfers

  check_lot_name(row.lot)
  name = naming.tidy(row.lot)
  if name.is_empty() { fail BadRow { message: "the lot has no name" } }

  customer = naming.tidy(row.customer else "")
  mark = row.mark else :unknown
  if row.stage != :carton and (not customer.is_empty() or mark != :unknown) {
    fail BadRow { message: "{name} isn't a carton, so it can't have a customer or a mark" }
  }

  if not customer.is_empty() and not has_letter_or_digit(customer) {
    fail BadRow { message: nameless_customer }
  }

  lot = Lot { name, stage: row.stage, kg: row.kg, customer, note: row.note else "" }
  records.mill.add_lot(lot) catch e {
    fail BadRow { message: if e is :name_taken { "{name} is listed twice" } else { too_heavy } }
  }

  records.marks.push(mark)
}

// Two names that differed only in such a character would look the same in a list.
fn check_lot_name(name: Str) {
  if naming.has_control_character(name) {
    fail BadRow { message: "the lot's name has a control character" }
  }
}

fn has_letter_or_digit(text: Str) -> Bool {
  text.chars.any(char => unicode.is_letter(char) or unicode.is_digit(char))
}

spec fn is_called(lots: [Lot], id: Int, name: Str) -> Bool {
  0 <= id < lots.size and naming.key(lots[id].name) == naming.key(name)
}

spec fn is_transfer_for(row: TransferRow, transfer: Transfer, lots: [Lot]) -> Bool {
  is_called(lots, transfer.from, row.from)
    and is_called(lots, transfer.to, row.to)
    and transfer.kg == row.kg
}

fn add_transfer(edit records: Records, row: TransferRow) {
  claim if succeeds {
    records.mill.transfers.last() is some(transfer)
      and is_transfer_for(row, transfer, records.mill.lots)
      and records.mill.transfers == old records.mill.transfers + [transfer]
  }

  claim records.mill.lots == old records.mill.lots and records.marks == old records.marks

  edit mill = records.mill
  (from, to) = (find_lot(mill, row.from), find_lot(mill, row.to))
  mill.add_transfer(Transfer { from, to, kg: row.kg }) catch e {
    if e is :too_heavy { fail BadRow { message: too_heavy } }
    fail BadRow { message: "{mill.lots[from].title()} can't go into {mill.lots[to].title()}" }
  }
}

fn find_lot(mill: Mill, name: Str) -> LotId {
  check_lot_name(name)
  mill.find(name) else fail BadRow { message: "there's no lot called \"{naming.tidy(name)}\"" }
}

// Reads the rows of a CSV file as a spreadsheet may have written it: with any separator, with its
// columns in any order, and perhaps with decimal commas. It knows nothing of the mill's rules.
import csv
import unicode
import ./blame { Fault }

// Headings are matched without regard to case. One column holds a weight, whose decimal mark is
// chosen row by row.
pub data Columns { names: List<Text>, optional: [Str] = [], weight: Str }

pub type CsvFile {
  // The headings that aren't among the columns, as they were written.
  pub readonly unknown_headings: List<Text>,
  columns: Columns,
  text: Str,
  separator: csv.Separator,
  reader: csv.Reader,
}
  claim not @reader.is_exact() and @reader.separator_byte() == @separator

const separators: List<csv.Separator> = [',', ';', '\t', '|']

const hidden_rows =
  "a cell in quotes runs past this line, and may hide rows: remove the quote or the line break"

const unclear_point = "a point before three digits is unclear: for 1.200, write 1200 or 1,2"

// How many rows follow the header, by the grammar of CSV.
pub spec fn row_count(text: Str, separator: u8) -> Int {
  max(csv.table_of(csv.without_bom(text, true), separator).size - 1, 0)
}

pub spec fn CsvFile.rows_left(self) -> Int { csv.table_of(@reader.remaining(), @separator).size }

// Reads the header. This and the methods below fail with a Fault.
pub fn open(text: Str, take columns: Columns) -> CsvFile {
  claim if succeeds {
    result.rows_left() == row_count(text, separator_of(text, old columns.names))
  }

  separator = separator_of(text, columns.names)
  var reader = csv.named_reader(text, separator) catch e {
    fail blame.header(text, "{e.kind.message()}")
  }

  if may_hide_rows(reader.names, separator) { fail blame.header(text, hidden_rows) }
  unknown_headings = reader.names.filter(heading => not is_among(columns.names, heading))
  reader.rename_columns(heading => unicode.name_key(heading)) catch e {
    fail blame.header(text, "{e.kind.message()}")
  }

  for name in columns.names {
    if not reader.names.has(name) and not columns.optional.has(name) {
      fail blame.header(text, "the first row has to name the columns, and there's no \"{name}\"")
    }
  }

  CsvFile { unknown_headings, columns, text, separator, reader }
}

// The one with which the first row names the most columns. Later rows could mislead, since an
// address of several lines looks like rows with commas.
pub fn separator_of(text: Str, names: [Text]) -> csv.Separator {
  best = separators.max_by(separator => {
    var reader = csv.reader(text, separator)
    _ = reader.next() catch _ { return -1 }
    reader.row.count(heading => is_among(names, heading))
  })

  best else panic("there are separators")
}

fn is_among(names: [Text], heading: Str) -> Bool { names.has(unicode.name_key(heading)) }

fn may_hide_rows(cells: [Text], separator: csv.Separator) -> Bool {
  cells.any(cell => blame.could_hold_a_row(cell, separator))
}

// Moves to the next row, or returns false if there's none.
pub fn CsvFile.next(edit self) -> Bool {
  claim if succeeds {
    if result { @rows_left() == (old self).rows_left() - 1 } else { (old self).rows_left() == 0 }
  }

  has_row = @reader.next() catch e { fail blame.invalid_csv(@text, @separator, e) }
  if has_row and may_hide_rows(@reader.row, @separator) { fail @fault(hidden_rows) }
  has_row
}

// The line on which the current row begins.
pub fn CsvFile.line(self) -> Int { @reader.line }

// Blames the current row.
pub fn CsvFile.fault(self, take message: Text) -> Fault { blame.row(@reader, message) }

pub fn CsvFile.decode<Row: csv.Csv + Owned>(self) -> Row {
  options = csv.RecordOptions {
    allow_missing: @columns.optional,
    trim_cells: true,
    decimal_mark: @decimal_mark(),
  }

  @reader.decode<Row>(options) catch e {
    hint = if e.hint.is_empty() { "" } else { " ({e.hint})" }
    fail @fault("column {e.column}: {e.message}{hint}")
  }
}

// A spreadsheet that writes semicolons may use either mark, and may mark thousands with a point.
fn CsvFile.decimal_mark(self) -> csv.DecimalMark {
  if @separator != ';' { return :point }
  number = @reader.get(@columns.weight) else panic("the header was checked")
  if doubt_about(number) is some(doubt) { fail @fault("column {@columns.weight}: {doubt}") }
  if number.has(',') { :comma } else { :point }
}

// Why a number between semicolons can't be trusted to mean one thing, if it can't.
fn doubt_about(number: Str) -> Str? {
  if number.has('.') and number.has(',') { return "has both a point and a comma" }
  if digits_after('.', number) == 3 { return unclear_point }
  if digits_after(',', number) > 3 { return "must be a number with at most 3 decimal places" }
  none
}

fn digits_after(mark: Ascii, number: Str) -> Size {
  (_, some(rest)) = number.cut(mark) else return 0
  rest.bytes.find_where(byte => not byte.is_digit()) else rest.size
}

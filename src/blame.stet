// Decides which line of a CSV file a refusal gives. It's the one on which the faulty row or cell
// begins, which isn't always the one on which the CSV reader gave up.
import csv

pub type Fault { pub readonly line: Int, pub readonly message: Text }

// Any mistake in the header is put on its first line, and not on a cell's. A ditto mark there can
// pull the rows below into the header as more headings, so the first cell that looks faulty may be
// in a row that's sound. In any other row, the reader stops once there are too many cells.
pub fn header(text: Str, take message: Text) -> Fault { Fault { line: header_line(text), message } }

// For a row that's valid CSV, and that the reader has just read.
pub fn row(reader: csv.Reader, take message: Text) -> Fault { Fault { line: reader.line, message } }

// For a row below the header that isn't valid CSV. The reader's line is right for a row with the
// wrong number of cells. After a stray quote, it's the line of the next quote, however far off, so
// the faulty cell has to be found again.
pub fn invalid_csv(text: Str, separator: csv.Separator, error: csv.ParseError) -> Fault {
  is_in_cell = error.kind is :bare_quote | :text_after_quote | :unclosed_quote | :bare_cr
  line = if is_in_cell { line_of_faulty_cell(text, separator) } else { error.line }
  Fault { line, message: "{error.kind.message()}" }
}

// The header may follow blank lines. A file with nothing else lacks it on line 1.
fn header_line(text: Str) -> Int {
  var rest = text.trim_prefix("\u{feff}"), line = 1
  while (rest.strip_prefix("\n") else rest.strip_prefix("\r\n")) is some(after) {
    rest = after
    line += 1
  }

  if rest.is_empty() { 1 } else { line }
}

// The line on which the first cell begins that isn't valid CSV, or that may hide rows.
fn line_of_faulty_cell(text: Str, separator: csv.Separator) -> Int {
  var rest = text.trim_prefix("\u{feff}").bytes
  while after_sound_cell(rest, separator) is some(after) { rest = after }
  1 + text.bytes[..text.size - rest.size].count(byte => byte == '\n')
}

// What follows the first cell and its separator or line ending. It's none if that cell is faulty or
// is the last.
fn after_sound_cell(text: [u8], separator: csv.Separator) -> [u8]? {
  var size = 0
  if text.starts_with("\"") {
    // A doubled quote closes the cell and opens it again.
    while text[size..].strip_prefix("\"") is some(quoted) { size += 2 + (try quoted.find('"')) }
  } else {
    size = try text.find_where(byte => byte == separator or byte is '"' | '\r' | '\n')
  }

  if could_hold_a_row(text[..size], separator) { return none }
  rest = text[size..]
  rest.strip_prefix([separator]) else rest.strip_prefix("\n") else rest.strip_prefix("\r\n")
}

// Two stray quotes, such as ditto marks, are valid CSV: all that's between them is one cell. If a
// row is in there, the cell has the line break before that row, and a separator too.
pub fn could_hold_a_row(cell: [u8], separator: csv.Separator) -> Bool {
  cell.has(separator) and (cell.has('\n') or cell.has('\r'))
}

// Finds the cell to blame for stray quotes. The CSV reader gives the line on which it gave up, and
// after a ditto mark that's wherever the next quote happens to be.
import csv

// Two stray quotes, such as ditto marks, are valid CSV: all that's between them is one cell. If a
// row is in there, the cell has the line break before that row, and a separator too.
pub fn may_hide_rows(cell: [u8], separator: csv.Separator) -> Bool {
  cell.has(separator) and (cell.has('\n') or cell.has('\r'))
}

// The line on which the first cell begins that isn't valid CSV, or that may hide rows.
pub fn line_of_faulty_cell(text: Str, separator: csv.Separator) -> Int {
  var rest = text.trim_prefix("\u{feff}").bytes
  while after_sound_cell(rest, separator) is some(after) { rest = after }
  1 + text.bytes[..text.size - rest.size].count(byte => byte == '\n')
}

// What follows the first cell and its separator or line ending. It's none if that cell is faulty or
// is the last.
fn after_sound_cell(text: [u8], separator: csv.Separator) -> [u8]? {
  var size = 0
  if text.starts_with("\"") {
    // A doubled quote closes the cell and opens it again.
    while text[size..].strip_prefix("\"") is some(quoted) { size += 2 + (try quoted.find('"')) }
  } else {
    size = try text.find_where(byte => byte == separator or byte is '"' | '\r' | '\n')
  }

  if may_hide_rows(text[..size], separator) { return none }
  rest = text[size..]
  rest.strip_prefix([separator]) else rest.strip_prefix("\n") else rest.strip_prefix("\r\n")
}

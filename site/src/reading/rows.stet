// Splits pasted text into rows of cells.
import csv
import unicode

pub data Row { separator: csv.Separator, cells: List<Text> }

// Why a row can't be used, in words for the secretary.
pub data Unreadable { reason: Text }

// A cell that was left off the end of its row is empty.
pub fn Row.cell(self, column: Int) -> Text { @cells.get(column) else "" }

pub fn Row.is_blank(self) -> Bool { @cells.all(cell => cell.is_empty()) }

// Old Macs end a line with a carriage return alone, and word processors have breaks of their own.
const line_breaks = ["\r\n", "\r", "\u{b}", "\u{c}", "\u{85}", "\u{2028}", "\u{2029}"]

pub fn with_plain_breaks(text: Str) -> Text {
  var plain = Text(text)
  for line_break in line_breaks { plain = plain.replace(line_break, "\n") }

  plain
}

pub fn lines_of(text: Str) -> List<Text> { with_plain_breaks(text).lines().map(line => Text(line)) }

pub fn read_row(text: Str) -> Row {
  separator = separator_of(text)
  leniency = csv.Leniency { quotes: :allow_stray, trim_around_quotes: true }
  rows = csv.rows(csv.repair(text, separator, leniency), separator) catch _ {
    fail Unreadable { reason: "Its quotation marks don't pair up." }
  }

  Row { separator, cells: rows.flat_map(cells => cells.map(cell => Text(unicode.trim(cell)))) }
}

// Each line is judged alone, so that a line with commas can be typed under a pasted spreadsheet.
fn separator_of(text: Str) -> csv.Separator {
  if text.has('\t') { return '\t' }
  (before_first_comma, _) = text.cut(',')
  if before_first_comma.has(';') { ';' } else { ',' }
}

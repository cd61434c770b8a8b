// Tells a row of headings from a row of data. A row that's taken for headings is skipped, so one
// that could be either is taken for data, and gets an error if it isn't.
import unicode
import ./cells { read_grade }
import ./lists { ListKind }
import ./rows { Row }

// Headings have no figure or condition among them, and most of them name their own column.
pub fn is_heading(row: Row, list: ListKind) -> Bool {
  if not may_be_heading(row, list) or wrong_column(row, list) is not none { return false }
  familiar = familiar_headings(row, list)
  familiar >= 2 and familiar * 2 > row.cells.count(cell => not cell.is_empty())
}

pub fn may_be_heading(row: Row, list: ListKind) -> Bool {
  not row.cells.any(cell => has_figure(cell) or is_condition(cell))
    and familiar_headings(row, list) > 0
}

fn familiar_headings(row: Row, list: ListKind) -> Int {
  var familiar = 0
  for column, heading in list.headings() {
    if is_name_for(row.cell(column), heading) { familiar += 1 }
  }

  familiar
}

// The first column whose heading belongs over another. Almost anything reads as a label, so a
// heading over Joined has to say that it's that.
pub fn wrong_column(row: Row, list: ListKind) -> Int? {
  for column, heading in list.headings() {
    cell = row.cell(column)
    if cell.is_empty() or is_name_for(cell, heading) { continue }
    if heading == "Joined" { return column }
    for place, other in list.headings() {
      if is_name_for(cell, other) and not is_name_for(row.cell(place), other) { return column }
    }
  }

  none
}

fn is_name_for(cell: Str, heading: Str) -> Bool {
  lower = cell.lower_ascii()
  words = unicode.split_where(lower, it => not unicode.is_letter(it))
  words_for(heading).words().list().any(word => words.has(word))
}

fn has_figure(cell: Str) -> Bool { cell.bytes.any(byte => byte.is_digit()) }

fn is_condition(cell: Str) -> Bool {
  _ = read_grade(cell) catch _ { return false }
  true
}

table words_for(heading: Str) -> Str {
  "Set"                             => "set sets issue series"
  "Stamp" or "Stamps"               => "stamp stamps denomination denominations face item items"
  "Condition" or "Lowest condition" => "condition grade quality lowest minimum"
  "Value"                           => "value valuation price worth"
  "Joined"                          => "joined join label labels pair pairs block blocks group"
  "Name" or "Member"                => "name names member members collector who"
  "Stake"                           => "stake paid share amount contribution"
  "Missing"                         => "missing gaps lacks needs wants stamp stamps"
  else                              => ""
}

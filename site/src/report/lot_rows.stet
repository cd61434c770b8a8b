// The division as one row for each lot, for the table and for the download.
import csv
import fields
import ./names { condition_of, owner_name, set_name, short_name }
import ./report { Report }

pub type Pounds = Decimal(2)

pub data LotRow {
  position: Int,
  set: Text,
  name: Text,
  condition: Text,
  value: Pounds,
  owner: Text,
  reason: Text,
  handed_out: Text,
}

pub LotRow is fields.Fields

pub fn lot_rows(report: Report) -> List<LotRow> {
  club = report.club()
  club.lot_positions().map(position => {
    lot = club.lots[position]
    LotRow {
      position,
      set: set_name(club, lot),
      name: short_name(club, lot),
      condition: condition_of(lot),
      value: Pounds.units(lot.value()),
      owner: owner_name(club, report.division().owners[position]),
      reason: report.reasons[position].in_full(),
      handed_out: if report.division().is_handed_out(position) { "Yes" } else { "No" },
    }
  })
}

pub fn as_spreadsheet(rows: [LotRow]) -> Text {
  var sheet = csv.Writer.for_people(',', columns: [:words, :words])
  sheet.write_row(["Set", "Lot", "Condition", "Value", "Goes to", "Why", "Handed out"])
  for row in rows {
    sheet.write_row([
      row.set,
      row.name,
      row.condition,
      "{row.value}",
      row.owner,
      row.reason,
      row.handed_out,
    ])
  }

  // Excel needs this mark to read the file as UTF-8.
  "\u{feff}{sheet.take_text()}"
}

expect as_spreadsheet([]).starts_with("\u{feff}Set,")

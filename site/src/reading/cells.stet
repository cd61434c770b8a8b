// Reads one cell, or says what it should have been.
import unicode
import ../rules/grade { Grade }
import ../rules/money { Pence, read_pence }
import ./rows { Unreadable }

pub fn read_name(cell: Str, what: Str) -> Text {
  if cell.is_empty() { fail Unreadable { reason: "The {what} is missing." } }
  cell
}

pub fn read_amount(cell: Str, what: Str) -> Pence {
  read_pence(read_name(cell, what))
    else fail Unreadable { reason: "The {what} “{cell}” isn't an amount such as 12.50 or 40p." }
}

// Whether a stamp is mint or used has no bearing on its grade, and either word alone means fine.
pub fn read_grade(cell: Str) -> Grade {
  written = read_name(cell, "condition").lower_ascii()
  words = written.words().list().filter(word => word != "mint" and word != "used")
  match words.join(" ") {
    "superb" | "xf" => :superb
    "very fine" | "vf" | "vfu" => :very_fine
    "fine" | "f" | "fu" | "mnh" | "mm" | "" => :fine
    "good" | "g" | "gu" | "very good" | "vg" | "average" | "fair" => :good
    "poor" | "damaged" => :poor
    else => fail Unreadable {
      reason: "The condition “{cell}” isn't superb, very fine, fine, good or poor.",
    }
  }
}

pub fn is_same_name(a: Str, b: Str) -> Bool { unicode.name_key(a) == unicode.name_key(b) }

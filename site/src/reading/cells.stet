// Reads one cell, or says what it should have been.
import unicode
import ../rules/grade { Grade, Kind }
import ../rules/money { Pence, read_pence }
import ./rows { Unreadable }

pub fn read_name(cell: Str, what: Str) -> Text {
  if cell.is_empty() { fail Unreadable { reason: "The {what} is missing." } }
  cell
}

pub fn read_amount(cell: Str, what: Str) -> Pence {
  read_pence(read_name(cell, what))
    else fail Unreadable { reason: "The {what} “{cell}” isn't an amount such as 12.50 or 40p." }
}

// Whether a stamp is mint or used has no bearing on its grade, and either word alone means fine.
pub fn read_grade(cell: Str) -> Grade {
  written = name_key(read_name(cell, "condition"))
  words = written.words().list().filter(word => word != "mint" and word != "used")
  match words.join(" ") {
    "superb" | "xf" => :superb
    "very fine" | "vf" | "vfu" => :very_fine
    "fine" | "f" | "fu" | "mnh" | "mm" | "" => :fine
    "good" | "g" | "gu" | "very good" | "vg" | "average" | "fair" => :good
    "poor" | "damaged" => :poor
    else => fail Unreadable {
      reason: "The condition “{cell}” isn't superb, very fine, fine, good or poor.",
    }
  }
}

// This is none if the condition says neither mint nor used.
pub fn read_kind(cell: Str) -> Kind? {
  if says_both_kinds(cell) {
    fail Unreadable {
      reason: "The condition “{cell}” says both mint and used. Give one, or neither.",
    }
  }

  kinds_in(cell).first()
}

pub fn says_both_kinds(cell: Str) -> Bool {
  kinds = kinds_in(cell)
  kinds.has(:mint) and kinds.has(:used)
}

fn kinds_in(cell: Str) -> List<Kind> {
  name_key(cell).words().list().filter_map(word => kind_for(word))
}

table kind_for(word: Str) -> Kind? {
  "mint" or "mnh" or "mm"         => :mint
  "used" or "vfu" or "fu" or "gu" => :used
  else                            => none
}

// Names and labels that differ only in their case or their spacing are the same.
pub fn name_key(name: Str) -> Text { unicode.name_key(unicode.words(name).join(" ")) }

pub fn is_same_name(a: Str, b: Str) -> Bool { name_key(a) == name_key(b) }

// People put a dash in a cell that has nothing to say.
pub fn without_dashes(cell: Str) -> Str {
  unicode.trim_where(cell, it => it is '-' | '–' | '—' | '−' | '_' | '.' | ' ')
}

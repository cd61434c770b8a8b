// Writes new values into the list of stamps, and leaves the rest of it as it was typed.
import ../rules/club { Club }
import ../rules/lots { LotId, Stamp }
import ../rules/money { Pence }
import ../rules/revaluation { Revaluation, exact_worth, is_chosen }
import ./entries { stamp_entries }
import ./lists { Lists }
import ./reader { read_lists }
import ./rows { read_row }

const value_column = 3

// A single's id may have its value in it, so `new_ids` says what each lot is now called.
pub data Revalued { lists: Lists, club: Club, new_ids: Map<LotId, LotId> }

// `lists` has to be free of errors.
pub fn revalue_lists(lists: Lists, revaluation: Revaluation) -> Revalued {
  claim fails == revaluation.overshoots(read_lists(lists).stamps)
  claim if succeeds { is_revalued(lists, result.lists, revaluation) }

  planned = revaluation.applied_to(read_lists(lists).stamps)
  edited = Lists { ..lists, stamps: with_values(lists.stamps, planned, revaluation.set) }

  // He has been shown what the planned stamps are worth, so the list has to read back as just
  // those.
  reading = read_lists(edited)
  club = reading.club else panic("new values make no error")
  if not differ_only_in_ids(planned, reading.stamps) { panic("the values read back as written") }

  // No line has moved, so even copies that differ only in value can be followed for certain.
  var new_ids = Map<LotId, LotId>()
  for i, stamp in planned { new_ids[stamp.lot] = reading.stamps[i].lot }

  Revalued { lists: edited, club, new_ids }
}

// Whether only the chosen stamps' values have changed, and they're worth what he'd have been shown.
pub spec fn is_revalued(before: Lists, after: Lists, revaluation: Revaluation) -> Bool {
  (was, now) = (read_lists(before).stamps, read_lists(after).stamps)
  after == Lists { ..before, stamps: after.stamps }
    and read_lists(after).club is not none
    and revaluation.turns(was, now)
    and revaluation.applied_to(was) returns shown
    and exact_worth(now, revaluation.set) == exact_worth(shown, revaluation.set)
}

fn differ_only_in_ids(planned: [Stamp], found: [Stamp]) -> Bool {
  claim if result {
    planned.size == found.size
      and every i, stamp in planned { found[i] == Stamp { ..stamp, lot: found[i].lot } }
  }

  if planned.size != found.size { return false }
  for i, stamp in planned {
    if found[i] != (Stamp { ..stamp, lot: found[i].lot }) { return false }
  }

  true
}

// `stamps` has a stamp for each entry of the list.
fn with_values(list: Str, stamps: [Stamp], set: Int?) -> Text {
  var written = "", rest = list
  for i, entry in stamp_entries(list) {
    // An entry has a figure in it, so it can't be found among the blank lines or the headings.
    (skipped, some(after)) = rest.cut_text(entry.text) else panic("an entry is a line of its list")
    written.add(skipped)
    written.add(
      if is_chosen(stamps[i], set) { with_value(entry.text, stamps[i].value) } else { entry.text }
    )
    rest = after
  }

  "{written}{rest}"
}

// The old value's figures may be in other cells too, as in "A, 12, fine, 12, pair 12". Reading the
// line back shows which is the value, however the cells are quoted and separated.
fn with_value(line: Str, value: Pence) -> Text {
  figures = "{value / 100}.{(value % 100).zero_pad(2)}"
  var cells = cells_of(line) else panic("the line has been read before")
  typed = replace(edit cells[value_column], figures)
  for at in reverse 0..line.size {
    if line.slice(at, at + typed.size) != typed { continue }
    edited = "{line[..at]}{figures}{line[at + typed.size..]}"
    if cells_of(edited) == cells { return edited }
  }

  panic("an amount is read just as it's typed")
}

fn cells_of(line: Str) -> List<Text>? {
  row = read_row(line) catch _ { return none }
  row.cells
}

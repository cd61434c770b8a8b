// Reads the stamps as they were before an edit.
//
// An earlier build accepted a condition that says both mint and used, which is now an error. The
// pins in such a save have to outlast its mending, and all that allows for that is in this file.
import ../reading/cells { read_grade, says_both_kinds }
import ../reading/draft { ClubDraft }
import ../reading/entries { stamp_entries }
import ../reading/rows { Row, read_row }
import ../reading/singles { single_id, tell_apart }
import ../rules/club { Club }
import ../rules/lots { Stamp, bundle }
import ./looks { Look }
import ./pairing { Pairing }

const condition_column = 2

// The club's members, with these stamps and no gaps. The other old lists aren't read, since they
// may have what's now an error.
pub fn with_old_stamps(club: Club, old_stamps: Str) -> Club {
  var draft = ClubDraft(), stamps = List<Stamp>()
  for entry in stamp_entries(old_stamps) {
    stamps.push(read_old_stamp(edit draft, read_row(entry.text)))
  }

  Club { members: club.members, sets: draft.sets, lots: bundle(tell_apart(stamps)), pages: [] }
}

// A stamp that says both is read by its grade alone, and then given back the condition and the id
// that it was saved with.
fn read_old_stamp(edit draft: ClubDraft, take row: Row) -> Stamp {
  condition = row.cell(condition_column)
  says_both = says_both_kinds(condition)
  if says_both { row.cells[condition_column] = read_grade(condition).label }
  draft.add_stamp(row)
  stamp = draft.stamps[draft.stamps.size - 1]
  if not says_both { return stamp }

  is_single = stamp.lot is :single(_, _)
  lot = if is_single { single_id(row.cell(0), row.cell(1), condition) } else { stamp.lot }
  Stamp { ..stamp, condition, lot }
}

// A lot that said both has had to be reworded, so it's known by its grades and values.
pub fn pair_mended_conditions(edit pairing: Pairing) {
  to_mend = pairing.before.filter(was => was.stamps.any(it => says_both_kinds(it.condition)))
  if to_mend.is_empty() { return }

  old_keys = Map.of(to_mend, was => (was.id, grades_key(was)))
  new_keys = Map.of(pairing.after, now => (now.id, grades_key(now)))
  pairing.pair(
    (was, now) => was.stamps_key == now.stamps_key and old_keys.get(was.id) == new_keys.get(now.id)
  )
}

fn grades_key(look: Look) -> Text {
  look.stamps.map(it => "{it.name}\n{it.grade.label}\n{it.value}").sorted().join("\n")
}

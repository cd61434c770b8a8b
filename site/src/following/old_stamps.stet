// Reads the stamps as they were before an edit.
import ../reading/draft { ClubDraft }
import ../reading/entries { entries_of }
import ../reading/rows { read_row }
import ../reading/singles { tell_apart }
import ../rules/club { Club }
import ../rules/lots { bundle }

// The club's members, with these stamps and no gaps. An earlier build accepted a condition that
// says both mint and used, so this doesn't read kinds.
pub fn with_stamps(club: Club, stamps: Str) -> Club {
  var draft = ClubDraft()
  for entry in entries_of(stamps, :stamps) { draft.add_stamp_of_kind(read_row(entry.text), none) }

  Club {
    members: club.members,
    sets: draft.sets,
    lots: bundle(tell_apart(draft.stamps)),
    pages: [],
  }
}

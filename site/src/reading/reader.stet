// Turns the pasted lists into a club.
import ../rules/club { Club }
import ../rules/lots { Stamp, bundle }
import ./draft { ClubDraft }
import ./entries { Entry, entries_of }
import ./headings { may_be_heading }
import ./lists { ListKind, Lists, Problem }
import ./rows { Row, Unreadable, read_row }
import ./singles { tell_apart }

// If any row has an error there's no club, since dividing without that row would lose a stamp or
// cheat a member.
pub data Reading { club: Club?, problems: List<Problem> }

pub fn Reading.errors(self) -> List<Problem> { @problems.filter(it => it.severity == :error) }

pub fn read_lists(lists: Lists) -> Reading {
  var draft = ClubDraft(), problems = List<Problem>()

  // Each list may refer to those before it.
  for list in [ListKind.sets, ListKind.members, ListKind.stamps, ListKind.gaps] {
    problems += read_list(edit draft, list, lists.text(list))
  }

  if draft.stamps.is_empty() { report_empty(edit problems, :stamps) }
  if draft.members.is_empty() { report_empty(edit problems, :members) }
  if problems.any(problem => problem.severity == :error) { return Reading { club: none, problems } }

  lots = bundle(tell_apart(draft.stamps))
  Reading {
    club: Club { members: draft.members, sets: draft.sets, lots, pages: draft.pages },
    problems,
  }
}

fn read_list(edit draft: ClubDraft, list: ListKind, text: Str) -> List<Problem> {
  entries = entries_of(text, list)
  var problems = List<Problem>()
  for entry in entries {
    line = entry.line
    {
      row = read_row(entry.text)
      add_row(edit draft, list, row)
      if list == :gaps and not draft.has_stamps_from(row.cell(1)) {
        message =
          "The collection has nothing from “{row.cell(1)}”. Is it spelled the same in both lists?"
        problems.push(Problem { list, line, message, severity: :doubt })
      }
    } catch e {
      problems.push(Problem { list, line, message: e.reason })
    }
  }

  // A label's other half may be on a line that was refused, so those are mended first.
  if list == :stamps and problems.is_empty() {
    lone_labels(entries, draft.stamps)
  } else {
    problems
  }
}

// A label that's on just one stamp is most likely half of a pair whose other label was mistyped.
fn lone_labels(entries: [Entry], stamps: [Stamp]) -> List<Problem> {
  var problems = List<Problem>()
  for i, stamp in stamps {
    :joined(label) = stamp.lot else continue
    if stamps.count(other => other.lot == stamp.lot) > 1 { continue }
    message = "No other stamp is labelled “{label}”. Check its spelling, or take it off if this is a single."
    problems.push(Problem { list: :stamps, line: entries[i].line, message })
  }

  problems
}

fn add_row(edit draft: ClubDraft, list: ListKind, row: Row) {
  {
    match list {
      :stamps => draft.add_stamp(row)
      :members => draft.add_member(row)
      :gaps => draft.add_gaps(row)
      :sets => draft.add_set(row)
    }
  } catch e {
    hint = if may_be_heading(row, list) { " If this line has the headings, delete it." } else { "" }
    fail Unreadable { reason: "{e.reason}{hint}" }
  }
}

// A list whose rows were all refused already has its explanation.
fn report_empty(edit problems: List<Problem>, list: ListKind) {
  if problems.any(problem => problem.list == list) { return }
  problems.push(Problem { list, line: none, message: "There are no {list.name} yet." })
}

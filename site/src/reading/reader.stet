// Turns the pasted lists into a club.
import ../rules/club { Club }
import ../rules/lots { Stamp, bundle }
import ./draft { ClubDraft, is_read_from }
import ./entries { Entry, entries_of, listed_in, member_entries, stamp_entries }
import ./headings { may_be_heading, wrong_column }
import ./lists { ListKind, Lists, Problem }
import ./rows { Row, Unreadable, read_row }
import ./singles { is_same_stamp, tell_apart }

// If any row has an error there's no club, since dividing without that row would lose a stamp or
// cheat a member. `stamps` has the club's stamps in the order of their lines.
pub data Reading { club: Club?, stamps: List<Stamp> = [], problems: List<Problem> }

pub fn Reading.errors(self) -> List<Problem> { @problems.filter(it => it.severity == :error) }

pub fn read_lists(lists: Lists) -> Reading {
  claim (result.club is none) == any problem in result.problems { problem.severity == :error }

  // Unless there's an error, each line has become a stamp, and the lots are made of just those.
  claim if result.club is some(club) {
    are_read_from(result.stamps, stamp_entries(lists.stamps)) and club.lots == bundle(result.stamps)
  }

  // A stamp shares its lot if it has a label, and otherwise doesn't.
  claim every i, stamp in result.stamps {
    has_partner(result.stamps, i) == (stamp.lot is :joined(_))
  }

  listed = listed_in(lists)
  var draft = ClubDraft(), problems = List<Problem>()

  // Each list may refer to those before it.
  problems += read_list(edit draft, :sets, entries_of(lists.sets, :sets, listed))
  problems += read_list(edit draft, :members, member_entries(lists.members))
  problems += read_stamps(edit draft, stamp_entries(lists.stamps))
  problems += read_gaps(edit draft, entries_of(lists.gaps, :gaps, listed))

  if draft.stamps.is_empty() { report_empty(edit problems, :stamps) }
  if draft.members.is_empty() { report_empty(edit problems, :members) }
  if problems.any(problem => problem.severity == :error) { return Reading { club: none, problems } }

  spec as_read = draft.stamps
  stamps = tell_apart(draft.stamps)
  proof partners_stay(as_read, stamps)
  club = Club { members: draft.members, sets: draft.sets, lots: bundle(stamps), pages: draft.pages }
  Reading { club, stamps, problems }
}

pub spec fn are_read_from(stamps: [Stamp], entries: [Entry]) -> Bool {
  stamps.size == entries.size and every i in 0..stamps.size {
    read_row(entries[i].text) returns row and is_read_from(stamps[i], row)
  }
}

pub spec fn has_partner(stamps: [Stamp], position: Int) -> Bool {
  any other in 0..stamps.size {
    other != position and stamps[other].lot == stamps[position].lot
  }
}

proof fn partners_stay(before: [Stamp], after: [Stamp]) {
  require before.size == after.size
    and every i in 0..after.size { is_same_stamp(before[i], after[i]) }
  require every i, stamp in before { has_partner(before, i) or stamp.lot is :single(_, _) }
  claim every i, stamp in after { has_partner(after, i) or stamp.lot is :single(_, _) }
}

// Reads Sets or Members, which need no check beyond that of each line.
fn read_list(edit draft: ClubDraft, list: ListKind, entries: [Entry]) -> List<Problem> {
  claim if list != :stamps { draft.stamps == old draft.stamps }

  var problems = List<Problem>()
  for entry in entries {
    _ = add_entry(edit draft, list, entry) catch problem { problems.push(problem) }
  }

  problems
}

fn read_stamps(edit draft: ClubDraft, entries: [Entry]) -> List<Problem> {
  claim every problem in result { problem.severity == :error }
  claim if (old draft.stamps).is_empty() and result.is_empty() {
    are_read_from(draft.stamps, entries) and every i, stamp in draft.stamps {
      has_partner(draft.stamps, i) or stamp.lot is :single(_, _)
    }
  }

  var problems = List<Problem>()
  for at, entry in entries {
    invariant if (old draft.stamps).is_empty() and problems.is_empty() {
      are_read_from(draft.stamps, entries[..at])
    }

    _ = add_entry(edit draft, :stamps, entry) catch problem { problems.push(problem) }
  }

  // A label's other half may be on a line that was refused, so those are mended first.
  if problems.is_empty() { lone_labels(entries, draft.stamps) } else { problems }
}

// A gap in a set that the collection lacks is allowed, but its name may well be mistyped.
fn read_gaps(edit draft: ClubDraft, entries: [Entry]) -> List<Problem> {
  claim draft.stamps == old draft.stamps

  var problems = List<Problem>()
  for entry in entries {
    row = add_entry(edit draft, :gaps, entry) catch problem {
      problems.push(problem)
      continue
    }

    if draft.has_stamps_from(row.cell(1)) { continue }
    message =
      "The collection has nothing from “{row.cell(1)}”. Is it spelled the same in both lists?"
    problems.push(Problem { list: :gaps, line: entry.line, message, severity: :doubt })
  }

  problems
}

// A label that's on just one stamp is most likely half of a pair whose other label was mistyped.
fn lone_labels(entries: [Entry], stamps: [Stamp]) -> List<Problem> {
  claim every problem in result { problem.severity == :error }
  claim if result.is_empty() {
    every i, stamp in stamps { has_partner(stamps, i) or stamp.lot is not :joined(_) }
  }

  var problems = List<Problem>()
  for i, stamp in stamps {
    :joined(label) = stamp.lot else continue
    if stamps.find_where(it => it.lot == stamp.lot) != i { continue }
    if stamps.find_last_where(it => it.lot == stamp.lot) != i { continue }
    message = "No other stamp is labelled “{label}”. Check its spelling, or take it off if this is a single."
    problems.push(Problem { list: :stamps, line: entries[i].line, message })
  }

  problems
}

// Gives the row that was added, or fails with the error on its line.
fn add_entry(edit draft: ClubDraft, list: ListKind, entry: Entry) -> Row {
  {
    row = read_row(entry.text)
    add_row(edit draft, list, row)
    row
  } catch e {
    fail Problem { list, line: entry.line, message: e.reason }
  }
}

fn add_row(edit draft: ClubDraft, list: ListKind, row: Row) {
  {
    match list {
      :stamps => draft.add_stamp(row)
      :members => draft.add_member(row)
      :gaps => draft.add_gaps(row)
      :sets => draft.add_set(row)
    }
  } catch e {
    fail Unreadable { reason: allowing_for_headings(e.reason, row, list) }
  }
}

fn allowing_for_headings(reason: Str, row: Row, list: ListKind) -> Text {
  if not may_be_heading(row, list) { return reason }
  column = wrong_column(row, list) else return "{reason} If this line has the headings, delete it."
  headings = list.headings()
  "The column headed “{row.cell(column)}” would be read as {headings[column]}. The columns are {headings.join(", ")}."
}

// A list whose rows were all refused already has its explanation.
fn report_empty(edit problems: List<Problem>, list: ListKind) {
  if problems.any(problem => problem.list == list) { return }
  problems.push(Problem { list, line: none, message: "There are no {list.name} yet." })
}

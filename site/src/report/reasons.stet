// Says in words why each lot went where it did.
import ../matcher/board { Board }
import ../matcher/runs { Outcome }
import ../matcher/terms { Terms }
import ../rules/album { is_finished, space_on }
import ../rules/club { AlbumPage }
import ../rules/division { Division }
import ./contests { Defeat, defeat_of }
import ./names { listed, owner_name }

// A rival needs the lot, and got neither it nor another copy.
pub data Rival { member: Int, why_not: Text }

pub data Reason { why: Text, rivals: List<Rival> }

pub fn Reason.is_contested(self) -> Bool { not @rivals.is_empty() }

pub fn Reason.in_full(self) -> Text { ([@why] + @rivals.map(rival => rival.why_not)).join(" ") }

// Gives a reason for each lot, in the lots' order.
pub fn reasons_for(outcome: Outcome) -> List<Reason> {
  division = outcome.division
  var board = Board(outcome.puzzle())
  board.arrange(division.owners)
  List.filled_by(division.owners.size, lot => Reason {
    why: why_placed(division, lot, board.puzzle.terms),
    rivals: rivals_for(division, edit board, lot),
  })
}

fn why_placed(division: Division, lot: Int, terms: Terms) -> Text {
  // Taking a lot back can make room, as a pin can.
  is_any_taken_back = division.hand_outs.marks.any(mark => mark.holder is none)
  no_room =
    "No share had room for it {if is_any_taken_back { "earlier" } else { "before the pin" }}."
  match terms.standings[lot] {
    :handed_out(holder) => "It's been handed out to {owner_name(division.club, holder)}."
    :pinned(:leftover) => "Pinned to the leftover pile."
    :pinned(owner) => "Pinned to {owner_name(division.club, owner)}."
    :held_back | :too_valuable if terms.have_room_for(division.club, lot) =>
      "{no_room} There's room now, and pinning it to a member will bring it into their share."
    :too_valuable => "It's worth more than any share has room for."
    :held_back => "{no_room} There's room now only if other leftovers come in too, and pinning each to a member will bring it into their share."
    :too_poor => "It's a poor copy that nobody would mount."
    :free => why_given(division, lot)
  }
}

fn why_given(division: Division, lot: Int) -> Text {
  (club, owner) = (division.club, division.owners[lot])
  name = owner_name(club, owner)
  if club.pages.first_where(page => is_mounted_on(division, lot, page)) is some(page) {
    if is_finished(club, division.owners, page) { return "It finishes {name}'s set." }
    return "It fills a gap for {name}."
  }

  "It makes up {name}'s share."
}

fn is_mounted_on(division: Division, lot: Int, page: AlbumPage) -> Bool {
  division.club.is_of_use(division.club.lots[lot], page)
    and page.gaps.any(
      space => space_on(division.club, division.owners, page, space) == :gained(lot)
    )
}

fn rivals_for(division: Division, edit board: Board, lot: Int) -> List<Rival> {
  club = division.club
  var rivals = List<Rival>()
  for member, gaps in copy board.puzzle.fills[lot] {
    gap = gaps.first_where(it => board.fillers[it] == 0) else continue
    name = club.members[member].name
    why_not = if board.puzzle.terms.standings[lot] == :free {
      defeat = defeat_of(edit board, lot, board.puzzle.gaps[gap].page)
      describe(defeat, name, owner_name(club, division.owners[lot]), last_step(division))
    } else {
      "{name} goes without."
    }

    rivals.push(Rival { member, why_not })
  }

  rivals
}

// What he last did, if it wasn't followed by a search.
fn last_step(division: Division) -> Text {
  if division.hand_outs.has_unheeded_marks(division.pins) {
    "handing out or taking back"
  } else {
    "a pin that moves no lot"
  }
}

fn describe(defeat: Defeat, rival: Str, holder: Str, step: Str) -> Text {
  match defeat {
    :still_short(gaps) => "{rival} would still be {gaps.with_noun("stamp", "stamps")} short."
    :already_finished =>
      "{rival} could finish it instead, but {holder}'s set was already finished before the pin."
    :has_more_sets(theirs, holders) => "{rival} could finish it instead, but would then have {theirs.with_noun("set", "sets")} to {holder}'s {holders}."
    :fills_fewer_gaps => "{rival} would fill fewer gaps."
    :no_room(true) => "{rival} could finish the set, but that would break the cash limit."
    :no_room(false) => "{rival} has more use for it, but that would break the cash limit."
    :pin_changes_no_set => "{rival} could finish the set, but pinning a lot that nobody needs leaves the finished sets as they were."
    :not_rerun(true) => "{rival} could finish the set, but {step} leaves the rest as it was."
    :not_rerun(false) => "{rival} has more use for it, but {step} leaves the rest as it was."
    :tie => "{rival} has an equal claim, and lost the tie-break."
  }
}

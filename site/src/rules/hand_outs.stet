// The record of which lots have gone home, and with whom.
//
// The division isn't saved. It's worked out again, with one run for no pins and one more for each
// pin. So that marking a lot moves nothing, each mark says which run is the first to heed it, and
// that's one that hasn't been made yet.
import json { Json }
import ./club { Club, Owner }
import ./lots { LotId }
import ./pins { Pin, Pins, pinned_owner }

// `holder` is a member's name, or none if this takes the lot back.
pub data Mark { lot: LotId, holder: Text?, first_run: Size }
pub Mark is Json

// If a lot has several marks, the latest is the one that counts.
pub data HandOuts { marks: List<Mark> = [] }
pub HandOuts is Json

pub fn HandOuts.holder_of(self, lot: LotId) -> Text? {
  (try @marks.last_where(mark => mark.lot == lot)).holder
}

// Each lot that's out now, with its holder.
pub fn HandOuts.holdings(self) -> List<(LotId, Text)> {
  @from_the_start().marks.filter_map(mark => (mark.lot, try mark.holder))
}

// Only a member can hold a lot, so this is never the leftover pile.
pub fn HandOuts.owner_of(self, club: Club, lot: LotId) -> Owner? {
  name = try @holder_of(lot)
  :member(try club.members.find_where(member => member.name == name))
}

// Hands a lot out or takes it back, on the division that the latest run gave.
pub fn HandOuts.mark(edit self, lot: LotId, holder: Text?, latest_run: Size) {
  claim @holder_of(lot) == holder
  claim every other: LotId {
    other == lot or @holder_of(other) == (old self).holder_of(other)
  }

  claim every run in 0..=latest_run { @heeded_by(run) == (old self).heeded_by(run) }

  proof {
    prove every run in 0..=latest_run {
      @marks
          .filter(mark => mark.lot != lot or mark.first_run <= latest_run)
          .filter(mark => mark.first_run <= run)
        == @marks.filter(mark => mark.first_run <= run)
    } by {
      rubbing_out_changes_no_run(@marks, lot, latest_run, run)
    }
  }

  // A mark that no run has heeded can just be rubbed out.
  @marks.retain(mark => mark.lot != lot or mark.first_run <= latest_run)
  if @holder_of(lot) != holder { @marks.push(Mark { lot, holder, first_run: latest_run + 1 }) }
}

proof fn rubbing_out_changes_no_run(marks: [Mark], lot: LotId, latest_run: Int, run: Int) {
  require run <= latest_run
  claim marks
      .filter(mark => mark.lot != lot or mark.first_run <= latest_run)
      .filter(mark => mark.first_run <= run)
    == marks.filter(mark => mark.first_run <= run)

  if marks.size > 0 {
    rubbing_out_changes_no_run(marks[..marks.size - 1], lot, latest_run, run)
  }
}

pub fn HandOuts.heeded_by(self, run: Int) -> HandOuts {
  HandOuts { marks: @marks.filter(mark => mark.first_run <= run) }
}

// Whether a lot has been handed out or taken back since the latest run.
pub fn HandOuts.has_unheeded_marks(self, pins: Pins) -> Bool { @has_marks_after(pins.latest_run()) }

// Whether one has since the pin at this position in the list was made.
pub fn HandOuts.has_marks_since_pin(self, position: Int) -> Bool { @has_marks_after(position + 1) }

// The page only makes marks for the next run, so one for any later run is from elsewhere.
pub fn HandOuts.has_marks_beyond_next_run(self, pins: Pins) -> Bool {
  @has_marks_after(pins.latest_run() + 1)
}

fn HandOuts.has_marks_after(self, run: Int) -> Bool { @marks.any(mark => mark.first_run > run) }

// Just the lots that are out now, for a division that's made around them from its first run.
pub fn HandOuts.from_the_start(self) -> HandOuts {
  claim have_same_holders(result, self)
  claim every mark in result.marks { mark.first_run == 0 }

  var marks = List<Mark>()
  for mark in @marks {
    marks.retain(earlier => earlier.lot != mark.lot)
    if mark.holder is not none { marks.push(Mark { ..mark, first_run: 0 }) }
  }

  HandOuts { marks }
}

pub spec fn have_same_holders(a: HandOuts, b: HandOuts) -> Bool {
  every lot: LotId { a.holder_of(lot) == b.holder_of(lot) }
}

// Whether the lot's latest pin waits, since its run found the lot handed out to someone else. It
// goes on waiting if the lot is taken back, or that would move the lot.
pub fn HandOuts.makes_pin_wait(self, pins: [Pin], lot: LotId) -> Bool {
  position = pins.find_last_where(pin => pin.lot == lot) else return false
  holder = @heeded_by(position + 1).holder_of(lot)
  holder is not none and holder != pins[position].member
}

// Who has to get the lot, or none if that's up to the matcher.
pub fn bound_owner(pins: [Pin], hand_outs: HandOuts, club: Club, lot: LotId) -> Owner? {
  if hand_outs.owner_of(club, lot) is some(holder) { return holder }
  if hand_outs.makes_pin_wait(pins, lot) { none } else { pinned_owner(pins, club, lot) }
}

// A new pin on a lot that isn't out binds that lot, and makes no difference to any other.
pub proof fn a_new_pin_binds_its_lot(
  pins: [Pin],
  pin: Pin,
  longer: [Pin],
  hand_outs: HandOuts,
  club: Club,
  lot: LotId,
) {
  require longer == pins + [pin]
  require hand_outs.heeded_by(longer.size) == hand_outs and hand_outs.holder_of(pin.lot) is none
  claim bound_owner(longer, hand_outs, club, lot)
    == if lot == pin.lot { pin.owner(club) } else { bound_owner(pins, hand_outs, club, lot) }
}

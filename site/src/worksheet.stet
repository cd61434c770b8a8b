// All that the secretary has decided, which is what's saved, and the rules for changing it.
import json { Json }
import ./following/handed_out_lots { follow_hand_outs }
import ./following/looks { looks_of }
import ./following/members { spelling_in }
import ./following/old_stamps { with_old_stamps }
import ./following/pinned_lots { carry_over }
import ./matcher/runs { Request }
import ./reading/lists { Lists }
import ./reading/reader { read_lists }
import ./reading/values { is_revalued, revalue_lists }
import ./report/refusals {
  Refusal, Refused, refusals_for_holders, refusals_for_lots, refusals_for_payments,
}
import ./report/report { Report }
import ./rules/cash { Payment }
import ./rules/club { Club }
import ./rules/division { Division }
import ./rules/hand_outs { HandOuts, Mark, have_same_holders }
import ./rules/ledger { Paid, ledger_for }
import ./rules/lots { LotId }
import ./rules/pins { Pin, Pins }
import ./rules/revaluation { Revaluation }

// Stamps can seldom be shared to the penny, so a limit of nothing could hardly ever be met.
pub type WholePounds = Int
  where 1 <= it <= 1_000_000_000, "Give a whole number of pounds, from 1 up."

pub data Worksheet {
  lists: Lists,
  pins: Pins = Pins(),
  cash_limit: WholePounds = 10,
  draw: Int = 1,
  hand_outs: HandOuts = HandOuts {},
  paid: List<Paid> = [],
}

pub Worksheet is Json

// Another tab has changed the lists since he was shown what the stamps would be worth.
pub data ListsChanged {}

// `division` has to be the one that this worksheet comes to. Leftovers have nobody to go to.
pub fn Worksheet.hand_out(edit self, division: Division, lots: [Int]) {
  for lot in lots {
    :member(member) = division.owners[lot] else continue
    holder = division.club.members[member].name
    @hand_outs.mark(division.club.lots[lot].id, holder, @pins.latest_run())
  }
}

pub fn Worksheet.take_back(edit self, lots: [LotId]) {
  for lot in lots { @hand_outs.mark(lot, none, @pins.latest_run()) }
}

// `shown` may be behind with the payments, so one that has just been marked isn't marked again.
pub fn Worksheet.mark_paid(edit self, shown: Report, payment: Payment) {
  due = ledger_for(shown.club(), shown.settlement.balances, @paid).due
  if due.has(payment) { @paid.push(Paid(shown.club(), payment)) }
}

pub fn Worksheet.unmark_paid(edit self, payment: Paid) {
  if @paid.find_last_where(it => it == payment) is some(position) { _ = @paid.remove(position) }
}

pub fn Worksheet.add_pin(edit self, shown: Pins, pin: Pin) {
  claim keeps_record(old self, self)

  if @hand_outs.holder_of(pin.lot) is not none { return }

  // A pin that this tab hasn't shown can't be forgotten if another has marked lots under it.
  if @hand_outs.has_unheeded_marks(@pins) { @pins.add(pin) } else { @pins.add_after(shown, pin) }
}

pub fn Worksheet.remove_pin(edit self, lot: LotId) {
  claim keeps_record(old self, self)

  position = @pins.all.find_where(pin => pin.lot == lot) else return

  // Any marks since the pin were made on a division that will no longer come about.
  if @hand_outs.has_marks_since_pin(position) { @hand_outs = @hand_outs.from_the_start() }
  @pins.remove(lot)
}

pub fn Worksheet.rerun(edit self) {
  claim keeps_record(old self, self)

  (@draw, @hand_outs) = (@draw + 1, @hand_outs.from_the_start())
}

spec fn keeps_record(before: Worksheet, after: Worksheet) -> Bool {
  have_same_holders(after.hand_outs, before.hand_outs) and after.paid == before.paid
}

pub fn Worksheet.set_cash_limit(edit self, limit: WholePounds) {
  claim keeps_record(old self, self)

  if limit != @cash_limit {
    (@cash_limit, @hand_outs) = (limit, @hand_outs.from_the_start())
  }
}

// `edited` has to be free of errors.
pub fn Worksheet.set_lists(edit self, edited: Lists) {
  claim if fails { identical(self, old self) }

  after = read_lists(edited).club else panic("the editor only accepts lists that can be read")
  @move_to(edited, after, @follow_record(after))
  @paid =
    @paid.map(it => Paid { ..it, from: spelling_in(after, it.from), to: spelling_in(after, it.to) })
}

// `seen` has the lists that he was shown the figures for, which have to be free of errors.
pub fn Worksheet.revalue(edit self, seen: Lists, revaluation: Revaluation) {
  claim fails == (old @lists != seen or revaluation.overshoots(read_lists(seen).stamps))
  claim if fails or revaluation.percent == 100 {
    identical(self, old self)
  } else {
    old @lists == seen and is_revalued(seen, @lists, revaluation)
  }

  claim (@cash_limit, @draw, @paid) == old (@cash_limit, @draw, @paid)
  claim @pins.all.size == old @pins.all.size

  if @lists != seen { fail ListsChanged {} }
  if revaluation.percent == 100 { return }

  revalued = revalue_lists(@lists, revaluation)
  @move_to(revalued.lists, revalued.club, revalued.new_ids)
}

// Takes the pins and hand-outs over to the edited lists, which read as the club `after`. `new_ids`
// has to have every handed-out lot.
fn Worksheet.move_to(edit self, edited: Lists, after: Club, new_ids: Map<LotId, LotId>) {
  @pins = carry_over(@pins, @lists.stamps, after, known: new_ids)

  // An edit that leaves the club as it was moves no lot.
  if @club() != after {
    @hand_outs = HandOuts {
      marks: @hand_outs.holdings().map(((lot, holder)) => Mark {
        lot: new_ids.get(lot) else panic("every handed-out lot was followed"),
        holder: spelling_in(after, holder),
        first_run: 0,
      }),
    }
  }

  @lists = edited
}

// Gives the id in `after` of each handed-out lot, or fails with all that stands in the edit's way.
pub fn Worksheet.follow_record(self, after: Club) -> Map<LotId, LotId> {
  if @hand_outs.marks.is_empty() and @paid.is_empty() { return Map() }

  before = with_old_stamps(after, @lists.stamps) catch _ { after }
  found = follow_hand_outs(@hand_outs, looks_of(before), looks_of(after))
  refusals = refusals_for_lots(@hand_outs, before, found)
    + refusals_for_holders(@hand_outs, before, after)
    + refusals_for_payments(@paid, after)
  if not refusals.is_empty() { fail Refused { refusals } }

  found.new_ids
}

// This is none if the worksheet breaks the page's rules.
pub fn Worksheet.club(self) -> Club? { @club_given(read_lists(@lists).club) }

// The same, for a caller that has already read the lists as `listed`.
pub fn Worksheet.club_given(self, take listed: Club?) -> Club? {
  if listed is some(it) and @has_record_of(it) { listed } else { none }
}

// Whether the hand-outs and payments are of this club's lots and members, and of its runs.
fn Worksheet.has_record_of(self, club: Club) -> Bool {
  (lots, names) = (Set.of(club.lots.map(lot => lot.id)), club.members.map(member => member.name))
  @paid.all(payment => payment.among(club) is not none)
    and not @hand_outs.has_marks_beyond_next_run(@pins)
    and @hand_outs.marks.all(
      mark => lots.has(mark.lot) and (mark.holder.map(name => names.has(name)) else true)
    )
}

// Whether the two differ only in payments, and in marks that no run has heeded.
pub fn Worksheet.divides_like(self, other: Worksheet) -> Bool {
  (@lists, @pins, @cash_limit, @draw) == (other.lists, other.pins, other.cash_limit, other.draw)
    and @hand_outs.heeded_by(@pins.latest_run()) == other.hand_outs.heeded_by(@pins.latest_run())
}

pub fn Worksheet.request_for(self, club: Club) -> Request {
  Request { club, pins: @pins, hand_outs: @hand_outs, cash_limit: @cash_limit * 100, draw: @draw }
}

// Works through drawn evenings, and checks the page against what's really in the members' hands.
import json
import random { Rng }
import ../fixtures/clubs { read_club }
import ../fixtures/requests { pin_on }
import ../reading/lists { Lists }
import ../report/by_hand { values_held }
import ../report/report { Report, report_on }
import ../rules/cash { Payment }
import ../rules/club { Owner }
import ../rules/lots { LotId }
import ../worksheet { Worksheet }

const lot_count = 8

// Each lot is a different stamp, so its line says which it is.
fn draw_lists(edit rng: Rng) -> Lists {
  var lists = Lists { members: "Ann, {1 + rng.below(3)}\nBen, 2, fine\nCy, 2" }
  for lot in 0..lot_count {
    condition = if lot == 0 { "poor" } else { "fine" }
    pence = 1 + rng.below(if lot == 1 { 4000 } else { 900 })
    lists.stamps.add("Set {lot / 2}, {lot % 2}d, {condition}, {pence}p\n")
    lists.gaps.add("{["Ann", "Ben", "Cy"][rng.below(3)]}, Set {rng.below(4)}, {rng.below(2)}d\n")
  }

  lists
}

// This saves the work and divides it from nothing, as a reload does.
fn reloaded(sheet: Worksheet) -> Report {
  saved = json.decode<Worksheet>(json.encode(sheet))
  report_on(saved.request_for(read_club(saved.lists)), none, paid: saved.paid)
}

fn id_of(report: Report, lot: Int) -> LotId { report.club().lots[lot].id }

fn expect_same_division(before: Report, after: Report) {
  expect after.outcome.runs == before.outcome.runs and after.settlement == before.settlement
  expect after.pin_costs.map(cost => cost.effect) == before.pin_costs.map(cost => cost.effect)
}

fn expect_evened_up(report: Report) {
  var wealth = values_held(report.club(), report.division().owners)
  for payment in report.ledger.made + report.ledger.due {
    wealth[payment.from] -= payment.pence
    wealth[payment.to] += payment.pence
  }

  expect wealth == report.settlement.fair
}

fn change_at_random(edit sheet: Worksheet, shown: Report, edit rng: Rng) {
  (club, lot) = (shown.club(), rng.below(lot_count))
  match rng.below(8) {
    0..=2 => sheet.add_pin(sheet.pins, pin_on(club, lot, club.members.get(rng.below(4))?.name))
    3..=4 => if rng.choice(sheet.pins.all) is some(chosen) { sheet.remove_pin(chosen.lot) }
    5 => sheet.rerun()
    6 => sheet.set_lists(draw_lists(edit rng))
    else => sheet.set_cash_limit(rng.between(1, 6))
  }
}

test "a handed-out lot never changes hands, no mark moves one, and the cash evens up" (seed: u32) {
  set_time_limit(5m)
  var rng = random.new(seed), holders = List<Owner?>.filled(lot_count, none)
  var sheet = Worksheet { lists: draw_lists(edit rng), cash_limit: 3 }
  var shown = reloaded(sheet), made = List<Payment>()
  for _ in 0..12 {
    (lot, step) = (rng.below(lot_count), rng.below(7))
    owner = shown.division().owners[lot]
    lots = if rng.below(3) == 0 { shown.division().pile(owner) } else { List.filled(1, lot) }
    match step {
      0 => {
        sheet.hand_out(shown.division(), lots)
        for it in lots {
          holders[it] = if owner == :leftover { none } else { owner }
        }
      }
      1 => {
        sheet.take_back(lots.map(it => id_of(shown, it)))
        for it in lots { holders[it] = none }
      }
      2 => if rng.choice(shown.ledger.due) is some(payment) {
        // The second stands for a double click.
        for _ in 0..2 { sheet.mark_paid(shown, payment) }
        made.push(payment)
      }
      3 => if not made.is_empty() and rng.below(2) == 0 {
        sheet.unmark_paid(sheet.paid[made.size - 1])
        _ = made.pop()
      }
      else => change_at_random(edit sheet, shown, edit rng)
    }

    next = report_on(sheet.request_for(read_club(sheet.lists)), shown.outcome, paid: sheet.paid)
    expect next == reloaded(sheet) and next.division().hand_outs == sheet.hand_outs
    if step <= 3 { expect_same_division(shown, next) }
    expect next.ledger.made == made
    expect_evened_up(next)
    for it, holder in holders {
      expect next.division().is_handed_out(it) == (holder is not none)
      expect holder is none or holder == next.division().owners[it]
    }

    shown = next
  }
}

test "unpinning goes back to the division before the pin, whatever is out" (seed: u32) {
  set_time_limit(3m)
  var rng = random.new(seed)
  var sheet = Worksheet { lists: draw_lists(edit rng), cash_limit: 3 }
  before = reloaded(sheet)
  sheet.hand_out(before.division(), [1, 2, 3])
  sheet.add_pin(sheet.pins, pin_on(before.club(), 4, before.club().members[rng.below(3)].name))
  sheet.remove_pin(id_of(before, 4))
  expect_same_division(before, reloaded(sheet))
}

test "a pin that another tab has handed out lots under isn't forgotten" {
  var rng = random.new(1)
  var sheet = Worksheet { lists: draw_lists(edit rng) }
  (club, shown) = (read_club(sheet.lists), sheet.pins)
  sheet.add_pin(shown, pin_on(club, 2, "Ann"))
  sheet.hand_out(reloaded(sheet).division(), [3, 4, 5])
  sheet.add_pin(shown, pin_on(club, 2, "Ben"))
  expect sheet.pins.all.size == 2
}

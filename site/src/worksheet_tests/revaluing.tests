// Checks that pins, hand-outs and payments are still about the same stamps after a revaluation.
import json
import random
import ../fixtures/clubs { lists_of, read_club }
import ../fixtures/commitments { Commitments, commitments_in }
import ../fixtures/requests { pin_on }
import ../reading/lists { Lists }
import ../report/report { report_on }
import ../rules/ledger { Paid }
import ../rules/revaluation { Percent, Revaluation, TooLarge }
import ../worksheet { ListsChanged, Worksheet }

const members = ["Ann, 1", "Ben, 1"]

fn revalue_all(edit sheet: Worksheet, percent: Percent) {
  sheet.revalue(copy sheet.lists, Revaluation { set: none, percent })
}

test "a copy that's revalued to what its fellow was worth doesn't take its pin or its holder" {
  var sheet = Worksheet { lists: lists_of(members, ["A, 1d, fine, 5", "A, 1d, fine, 10"], []) }
  club = read_club(sheet.lists)
  sheet.add_pin(sheet.pins, pin_on(club, 0, "Ann"))
  sheet.hand_outs.mark(club.lots[1].id, "Ben", 1)
  revalue_all(edit sheet, each(200, 50))
  expect commitments_in(sheet)
    == Commitments { holders: [none, "Ben"], pinned_to: [:member(0), none], lots_of_pins: [0] }
}

test "copies that are rounded to the same value keep their own holders" {
  var sheet = Worksheet { lists: lists_of(members, ["A, 1d, fine, 2p", "A, 1d, fine, 1p"], []) }
  club = read_club(sheet.lists)
  for lot, member in club.members { sheet.hand_outs.mark(club.lots[lot].id, member.name, 0) }
  revalue_all(edit sheet, 10)
  expect sheet.lists.stamps == "A, 1d, fine, 0.01\nA, 1d, fine, 0.01"
  expect commitments_in(sheet)
    == Commitments { holders: ["Ann", "Ben"], pinned_to: [none, none], lots_of_pins: [] }
}

test "a waiting pin doesn't take a copy that's revalued to look like its own" {
  var sheet = Worksheet { lists: lists_of(members, ["A, 1d, fine, 5", "A, 1d, fine, 10"], []) }
  sheet.add_pin(sheet.pins, pin_on(read_club(sheet.lists), 0, "Ann"))
  sheet.set_lists(lists_of(members, ["A, 1d, fine, 10"], []))
  waiting = copy sheet.pins
  revalue_all(edit sheet, 50)
  expect commitments_in(sheet)
    == Commitments { holders: [none], pinned_to: [none], lots_of_pins: [none] }
  expect sheet.pins == waiting
}

test "100%, a value that's too large, and lists that he hasn't seen all change nothing" {
  var sheet = Worksheet {
    lists: lists_of(members, ["A, 1d, fine, 5", "A, 2d, fine, 999999999"], []),
  }

  sheet.hand_outs.mark(read_club(sheet.lists).lots[0].id, "Ann", 0)
  before = copy sheet
  revalue_all(edit sheet, 100)
  expect revalue_all(edit sheet, 101) fails TooLarge { .. }
  seen = lists_of(members, ["A, 1d, fine, 6"], [])
  expect sheet.revalue(seen, Revaluation { set: none, percent: 50 }) fails ListsChanged {}
  expect sheet == before
}

// The lots are much alike, and their few values often swap or run together.
test "through any revaluations, each lot keeps its pin and its holder" (seed: u32) {
  set_time_limit(3m)
  var rng = random.new(seed), stamps = "A, 1d, fine, 1\nB, 1d, fine, 1\n"
  for lot in 0..7 {
    (size, label) = if rng.below(3) == 0 { (2, "pair {lot}") } else { (1, "") }
    set = ["A", "B"][rng.below(2)]
    for _ in 0..size { stamps.add("{set}, 1d, fine, {rng.below(5)}p, {label}\n") }
  }

  paid = Paid { from: "Ann", to: "Ben", pence: 200 }
  var sheet = Worksheet { lists: Lists { stamps, members: members.join("\n") }, paid: [paid] }
  for _ in 0..4 {
    club = read_club(sheet.lists)
    sheet.add_pin(sheet.pins, pin_on(club, rng.below(9), club.members.get(rng.below(3))?.name))
    sheet.hand_outs.mark(
      club.lots[rng.below(9)].id,
      club.members.get(rng.below(3))?.name,
      sheet.pins.all.size,
    )

    before = copy sheet
    set = if rng.below(2) == 0 { none } else { some(rng.below(2)) }
    sheet.revalue(before.lists, Revaluation { set, percent: [25, 50, 101, 200, 300][rng.below(5)] })
    sheet = json.decode<Worksheet>(json.encode(sheet))
    expect commitments_in(sheet) == commitments_in(before) and sheet.paid == [paid]
  }

  report = report_on(sheet.request_for(read_club(sheet.lists)), none, paid: sheet.paid)
  for lot, holder in commitments_in(sheet).holders {
    expect holder is none
      or report.division().owners[lot] == :member(if holder == "Ann" { 0 } else { 1 })
  }
}

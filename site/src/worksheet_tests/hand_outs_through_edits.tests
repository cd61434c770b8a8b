// Edits drawn collections, and checks the hand-outs against where the stamps really are. No two
// items have the same value, so a value says which one was read.
import random { Rng }
import ../fixtures/clubs { lists_of, read_club }
import ../fixtures/items { Item, draw_item, retype_in_place, write_shuffled }
import ../fixtures/requests { pin_on }
import ../reading/lists { Lists }
import ../report/refusals { Refused }
import ../rules/pins { pinned_owner }
import ../worksheet { Worksheet }

// Each time, the pairs have labels that they've never had, and the members may be respelled.
fn draw_lists(items: [Item], round: Int, edit rng: Rng) -> Lists {
  names = ["Ann Lee, 1\nBen, 1", "ANN  LEE, 3\nben, 1, mint"][rng.below(2)]
  Lists { stamps: write_shuffled(items, "pair {round}-", edit rng), members: names }
}

test "an edit is refused just if it harms a handed-out lot, and no other moves one" (seed: u32) {
  set_time_limit(3m)
  var rng = random.new(seed)
  var items = List.filled_by(6, i => draw_item(i, edit rng))
  var sheet = Worksheet { lists: draw_lists(items, 0, edit rng) }
  for fresh in 100..120 {
    // The last item is never deleted, since an empty list is an error.
    (chosen, step) = (rng.below(items.size), if items.size == 1 { 0 } else { rng.below(7) })
    if step >= 5 { toggle(edit sheet, edit items[chosen], rng.below(2)) }

    var edited = copy items
    match step {
      0..=1 => edited.push(draw_item(fresh, edit rng))
      2 => edited[chosen].pence = fresh
      3 => _ = edited.remove(chosen)
      4 => edited[chosen].condition = if items[chosen].condition == "fine" {
        "good"
      } else {
        "fine"
      }
      else => {}
    }

    lists = draw_lists(edited, fresh, edit rng)
    before = copy sheet
    if step is 3..=4 and items[chosen].member is not none {
      expect sheet.set_lists(lists) fails Refused { .. }
      expect sheet == before
    } else {
      sheet.set_lists(lists) catch _ {
        // Sorting and retyping together may take two edits.
        expect step is 2 | 4 and sheet == before
        retype_in_place(edit sheet, items[chosen], edited[chosen])
        sheet.set_lists(lists)
      }

      items = edited
    }

    club = sheet.club() else panic("the record fits the lists")
    for lot in club.lots {
      item = items.first_where(it => it.pence == lot.stamps[0].value) else panic("it was listed")
      expect sheet.hand_outs.holder_of(lot.id) == item.member.map(it => club.members[it].name)
    }
  }
}

fn toggle(edit sheet: Worksheet, edit item: Item, member: Int) {
  club = read_club(sheet.lists)
  lot = club.lots.first_where(it => it.stamps[0].value == item.pence) else panic("it's listed")
  item.member = if item.member is none { member } else { none }
  sheet.hand_outs.mark(lot.id, item.member.map(it => club.members[it].name), 0)
}

const members = ["Ann, 1", "Ben, 1"]

test "a waiting pin doesn't take a handed-out lot that's revalued to look like its own" {
  var sheet = Worksheet { lists: lists_of(members, ["A, 1d, fine, 5", "A, 1d, fine, 8"], []) }
  club = read_club(sheet.lists)
  sheet.add_pin(sheet.pins, pin_on(club, 1, "Ben"))
  sheet.hand_outs.mark(club.lots[0].id, "Ann", 1)
  for value in [5, 8] {
    sheet.set_lists(lists_of(members, ["A, 1d, fine, {value}"], []))
  }

  expect sheet.hand_outs.holder_of(read_club(sheet.lists).lots[0].id) == "Ann"
  expect sheet.pins.all[0].lot is :gone(_, _)
}

test "a pin stays with the handed-out copy when its twin is deleted" {
  var sheet = Worksheet { lists: lists_of(members, ["A, 1d, fine, 5", "A, 1d, fine, 5"], []) }
  twins = read_club(sheet.lists)
  for lot, member in twins.members { sheet.add_pin(sheet.pins, pin_on(twins, lot, member.name)) }
  sheet.hand_outs.mark(twins.lots[1].id, "Ben", 2)
  sheet.set_lists(lists_of(members, ["A, 1d, fine, 5"], []))

  club = read_club(sheet.lists)
  expect sheet.hand_outs.holder_of(club.lots[0].id) == "Ben"
  expect pinned_owner(sheet.pins.all, club, club.lots[0].id) == :member(1)
}

test "an edit that changes only the layout leaves the marks as they were" {
  var sheet = Worksheet { lists: lists_of(members, ["A, 1d, fine, 5"], []) }
  sheet.hand_outs.mark(read_club(sheet.lists).lots[0].id, "Ann", 0)
  before = copy sheet.hand_outs
  sheet.set_lists(lists_of(members, ["A,1d,fine,5.00", ""], []))
  expect sheet.hand_outs == before
}

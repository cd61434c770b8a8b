// Edits drawn collections, and checks the hand-outs against where the stamps really are.
import random { Rng }
import ../fixtures/clubs { lists_of, read_club }
import ../fixtures/requests { pin_on }
import ../reading/lists { Lists }
import ../report/refusals { Refused }
import ../rules/pins { pinned_owner }
import ../worksheet { Worksheet }

// A lot as it lies on the table. No two have the same value, so a value says which one was read.
data Item { stamps: List<Int>, condition: Text = "fine", pence: Int, holder: Int? = none }

fn draw_item(pence: Int, edit rng: Rng) -> Item {
  Item { stamps: List.filled_by(1 + rng.below(2), _ => rng.below(2)), pence }
}

fn cells_of(item: Item) -> Text { "{item.condition}, {item.pence}p" }

// Each time, the lines come in a new order, the pairs have new labels, and the case may change.
fn write_out(take items: List<Item>, round: Int, edit rng: Rng) -> Lists {
  var lines = List<Text>()
  rng.shuffle(edit items)
  for i, item in items {
    label = if item.stamps.size > 1 { "pair {round}-{i}" } else { "" }
    for stamp in item.stamps { lines.push("A, {stamp}d, {cells_of(item)}, {label}") }
  }

  rng.shuffle(edit lines)
  names = ["Ann Lee, 1\nBen, 1", "ANN  LEE, 3\nben, 1, mint"][rng.below(2)]
  Lists { stamps: lines.join("\n"), members: names }
}

test "an edit is refused just if it harms a handed-out lot, and no other moves one" (seed: u32) {
  set_time_limit(3m)
  var rng = random.new(seed)
  var items = List.filled_by(6, i => draw_item(i, edit rng))
  var sheet = Worksheet { lists: write_out(items, 0, edit rng) }
  for fresh in 100..120 {
    // The last item is never deleted, since an empty list is an error.
    (chosen, step) = (rng.below(items.size), if items.size == 1 { 0 } else { rng.below(7) })
    if step >= 5 { toggle(edit sheet, edit items[chosen], rng.below(2)) }

    var edited = copy items
    match step {
      0..=1 => edited.push(draw_item(fresh, edit rng))
      2 => edited[chosen].pence = fresh
      3 => _ = edited.remove(chosen)
      4 => edited[chosen].condition = if items[chosen].condition == "fine" {
        "good"
      } else {
        "fine"
      }
      else => {}
    }

    lists = write_out(edited, fresh, edit rng)
    before = copy sheet
    if step is 3..=4 and items[chosen].holder is not none {
      expect sheet.set_lists(lists) fails Refused { .. }
      expect sheet == before
    } else {
      sheet.set_lists(lists) catch _ {
        // Sorting and retyping together may take two edits.
        expect step is 2 | 4 and sheet == before
        stamps = before.lists.stamps.replace(cells_of(items[chosen]), cells_of(edited[chosen]))
        sheet.set_lists(Lists { ..before.lists, stamps })
        sheet.set_lists(lists)
      }

      items = edited
    }

    club = sheet.club() else panic("the record fits the lists")
    for lot in club.lots {
      item = items.first_where(it => it.pence == lot.stamps[0].value) else panic("it was listed")
      expect sheet.hand_outs.holder_of(lot.id) == item.holder.map(it => club.members[it].name)
    }
  }
}

fn toggle(edit sheet: Worksheet, edit item: Item, member: Int) {
  club = read_club(sheet.lists)
  lot = club.lots.first_where(it => it.stamps[0].value == item.pence) else panic("it's listed")
  item.holder = if item.holder is none { member } else { none }
  sheet.hand_outs.mark(lot.id, item.holder.map(it => club.members[it].name), 0)
}

const members = ["Ann, 1", "Ben, 1"]

test "a waiting pin doesn't take a handed-out lot that's revalued to look like its own" {
  var sheet = Worksheet { lists: lists_of(members, ["A, 1d, fine, 5", "A, 1d, fine, 8"], []) }
  club = read_club(sheet.lists)
  sheet.add_pin(sheet.pins, pin_on(club, 1, "Ben"))
  sheet.hand_outs.mark(club.lots[0].id, "Ann", 1)
  for value in [5, 8] {
    sheet.set_lists(lists_of(members, ["A, 1d, fine, {value}"], []))
  }

  expect sheet.hand_outs.holder_of(read_club(sheet.lists).lots[0].id) == "Ann"
  expect sheet.pins.all[0].lot is :gone(_, _)
}

test "a pin stays with the handed-out copy when its twin is deleted" {
  var sheet = Worksheet { lists: lists_of(members, ["A, 1d, fine, 5", "A, 1d, fine, 5"], []) }
  twins = read_club(sheet.lists)
  for lot, member in twins.members { sheet.add_pin(sheet.pins, pin_on(twins, lot, member.name)) }
  sheet.hand_outs.mark(twins.lots[1].id, "Ben", 2)
  sheet.set_lists(lists_of(members, ["A, 1d, fine, 5"], []))

  club = read_club(sheet.lists)
  expect sheet.hand_outs.holder_of(club.lots[0].id) == "Ben"
  expect pinned_owner(sheet.pins.all, club, club.lots[0].id) == :member(1)
}

test "an edit that changes only the layout leaves the marks as they were" {
  var sheet = Worksheet { lists: lists_of(members, ["A, 1d, fine, 5"], []) }
  sheet.hand_outs.mark(read_club(sheet.lists).lots[0].id, "Ann", 0)
  before = copy sheet.hand_outs
  sheet.set_lists(lists_of(members, ["A,1d,fine,5.00", ""], []))
  expect sheet.hand_outs == before
}

// Edits drawn collections, and checks the pins against the promises that the secretary made. No two
// items have the same value, so a value says which one was read.
import json
import random { Rng }
import ../fixtures/clubs { read_club }
import ../fixtures/items { Item, draw_item, retype_in_place, write_shuffled }
import ../reading/lists { Lists }
import ../rules/club { Owner }
import ../rules/pins { Pin, pinned_owner }
import ../worksheet { Worksheet }

// Each time, the members' case and conditions may change too.
fn draw_lists(items: [Item], edit rng: Rng) -> Lists {
  members = ["Ann, 1\nBen, 1", "ANN, 1\nben, 1", "Ann, 1, mint\nBen, 1, superb used"][rng.below(3)]
  Lists { stamps: write_shuffled(items, "pair ", edit rng), members }
}

test "through any edits, a lot is pinned just if it was promised, and to that member" (seed: u32) {
  var rng = random.new(seed)
  var items = List.filled_by(5, i => draw_item(i, edit rng, sets: 2))
  var sheet = Worksheet { lists: draw_lists(items, edit rng) }
  for fresh_value in 100..125 {
    // The first item is left alone, so that the list is never empty.
    chosen = 1 + rng.below(items.size - 1)
    match rng.below(5) {
      0 => items.push(draw_item(fresh_value, edit rng, sets: 2))
      1..=2 => items[chosen].is_listed = not items[chosen].is_listed
      3 => if items[chosen].is_listed { revalue(edit sheet, edit items[chosen], fresh_value) }
      else => promise(edit sheet, edit items[chosen], rng.below(2))
    }

    // An earlier build may have saved a line that's now an error.
    sheet.lists.members.add(["", "", "\nTotal, 2", "\nCy, 1, mint used"][rng.below(4)])
    sheet.set_lists(draw_lists(items, edit rng))
    sheet = json.decode<Worksheet>(json.encode(sheet))
    club = read_club(sheet.lists)
    for lot in club.lots {
      item = items.first_where(it => it.pence == lot.stamps[0].value) else panic("it was listed")
      expect pinned_owner(sheet.pins.all, club, lot.id) == item.member.map(it => Owner.member(it))
    }
  }
}

fn revalue(edit sheet: Worksheet, edit item: Item, pence: Int) {
  retype_in_place(edit sheet, item, Item { ..item, pence })
  item.pence = pence
}

fn promise(edit sheet: Worksheet, edit item: Item, member: Int) {
  club = read_club(sheet.lists)
  lot = club.lots.first_where(it => it.stamps[0].value == item.pence) else return
  sheet.pins.add(Pin { lot: lot.id, title: "", member: club.members[member].name })
  item.member = member
}

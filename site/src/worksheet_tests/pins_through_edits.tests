// Edits drawn collections, and checks the pins against the promises that the secretary made.
import json
import random { Rng }
import ../fixtures/clubs { read_club }
import ../reading/lists { Lists }
import ../rules/club { Owner }
import ../rules/pins { Pin, pinned_owner }
import ../worksheet { Worksheet }

// A lot as it lies on the table. No two have the same value, so a value says which one was read.
data Item { set: Int, stamps: List<Int>, pence: Int, is_listed: Bool = true, promised: Int? = none }

fn draw_item(pence: Int, edit rng: Rng) -> Item {
  Item { set: rng.below(2), stamps: List.filled_by(1 + rng.below(2), _ => rng.below(2)), pence }
}

// Each time, the lines come in a new order, the pairs are numbered afresh, and the case and the
// members' conditions may change.
fn write_out(items: [Item], edit rng: Rng) -> Lists {
  var listed = items.filter(item => item.is_listed), lines = List<Text>()
  rng.shuffle(edit listed)
  for i, item in listed {
    label = if item.stamps.size > 1 { "pair {i}" } else { "" }
    set = "{["Set", "SET"][rng.below(2)]} {item.set}"
    for stamp in item.stamps { lines.push("{set}, {stamp}d, fine, {item.pence}p, {label}") }
  }

  rng.shuffle(edit lines)
  members = ["Ann, 1\nBen, 1", "ANN, 1\nben, 1", "Ann, 1, mint\nBen, 1, superb used"][rng.below(3)]
  Lists { stamps: lines.join("\n"), members }
}

test "through any edits, a lot is pinned just if it was promised, and to that member" (seed: u32) {
  var rng = random.new(seed)
  var items = List.filled_by(5, i => draw_item(i, edit rng))
  var sheet = Worksheet { lists: write_out(items, edit rng) }
  for fresh_value in 100..125 {
    // The first item is left alone, so that the list is never empty.
    chosen = 1 + rng.below(items.size - 1)
    match rng.below(5) {
      0 => items.push(draw_item(fresh_value, edit rng))
      1..=2 => items[chosen].is_listed = not items[chosen].is_listed
      3 => if items[chosen].is_listed { revalue(edit sheet, edit items[chosen], fresh_value) }
      else => promise(edit sheet, edit items[chosen], rng.below(2))
    }

    // An earlier build may have saved a line that's now an error.
    sheet.lists.members.add(["", "", "\nTotal, 2", "\nCy, 1, mint used"][rng.below(4)])
    sheet.set_lists(write_out(items, edit rng))
    sheet = json.decode<Worksheet>(json.encode(sheet))
    club = read_club(sheet.lists)
    for lot in club.lots {
      item = items.first_where(it => it.pence == lot.stamps[0].value) else panic("it was listed")
      expect pinned_owner(sheet.pins.all, club, lot.id) == item.promised.map(it => Owner.member(it))
    }
  }
}

// This is an edit of its own, since a pin waits if its copies are sorted and retyped at once.
fn revalue(edit sheet: Worksheet, edit item: Item, pence: Int) {
  stamps = sheet.lists.stamps.replace(" {item.pence}p,", " {pence}p,")
  sheet.set_lists(Lists { ..sheet.lists, stamps })
  item.pence = pence
}

fn promise(edit sheet: Worksheet, edit item: Item, member: Int) {
  club = read_club(sheet.lists)
  lot = club.lots.first_where(it => it.stamps[0].value == item.pence) else return
  sheet.pins.add(Pin { lot: lot.id, title: "", member: club.members[member].name })
  item.promised = member
}

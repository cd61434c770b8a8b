// Retypes drawn copies where they stand, and checks that each pin and hand-out stays on its line.
// There are so few conditions and values that copies often match, or take over each other's.
import json
import random { Rng }
import ../fixtures/clubs { read_club }
import ../fixtures/commitments { commitments_in }
import ../fixtures/items { Item, write_in_order }
import ../fixtures/requests { pin_on }
import ../reading/lists { Lists }
import ../worksheet { Worksheet }

// Items of the same size are copies.
fn draw_copy(size: Int, edit rng: Rng) -> Item {
  Item {
    stamps: List.filled_by(size, stamp => Int(stamp)),
    condition: ["fine", "fine", "good"][rng.below(3)],
    pence: 100 * (1 + rng.below(3)),
  }
}

fn draw_items(edit rng: Rng) -> List<Item> {
  var items = [1, 1, 1, 2, 2, 2].map(size => draw_copy(size, edit rng))
  rng.shuffle(edit items)
  items
}

fn lists_for(items: [Item]) -> Lists {
  Lists { stamps: write_in_order(items), members: "Ann, 1\nBen, 1" }
}

// Swapped values can't be told from sorting, so an edit that comes to no more than that is redrawn.
fn retyped(items: [Item], count: Int, edit rng: Rng) -> List<Item> {
  loop {
    var edited = List.filled_by(items.size, i => items[i])
    for _ in 0..count {
      edit item = edited[rng.below(items.size)]
      item = draw_copy(item.stamps.size, edit rng)
    }

    if not [1, 2].any(size => is_reordering(items, edited, size)) { return edited }
  }
}

fn is_reordering(before: [Item], after: [Item], size: Int) -> Bool {
  (was, now) =
    (before.filter(it => it.stamps.size == size), after.filter(it => it.stamps.size == size))
  was != now and was.all(item => was.count(it => it == item) == now.count(it => it == item))
}

test "through any retyping, a pin is on its own line or waits" (seed: u32) {
  set_time_limit(3m)
  var rng = random.new(seed)
  var items = draw_items(edit rng), promised = List<Int>()
  var sheet = Worksheet { lists: lists_for(items) }
  for _ in 0..10 {
    lot = rng.below(items.size)
    sheet.pins.add(pin_on(read_club(sheet.lists), lot, "Ann"))
    promised.push(lot)

    (held, edited) =
      (commitments_in(sheet).lots_of_pins, retyped(items, 1 + rng.below(4), edit rng))
    sheet.set_lists(lists_for(edited))
    sheet = json.decode<Worksheet>(json.encode(sheet))
    for i, found in commitments_in(sheet).lots_of_pins {
      own = promised[i]
      expect found is none or found == own

      // If just one copy was retyped, only a new condition can make a pin wait.
      changes = List.filled_by(
        items.size,
        it => items[it].stamps == items[own].stamps and items[it] != edited[it],
      )
      if changes.count(it => it) <= 1 and items[own].condition == edited[own].condition {
        expect held[i] is none or found == own
      }
    }

    items = edited
  }
}

test "retyping is refused, or leaves each hand-out and its pin on its own line" (seed: u32) {
  set_time_limit(3m)
  var rng = random.new(seed)
  for _ in 0..10 {
    items = draw_items(edit rng)
    var sheet = Worksheet { lists: lists_for(items) }
    club = read_club(sheet.lists)
    for _ in 0..=rng.below(4) {
      (lot, holder) = (rng.below(items.size), club.members[rng.below(2)].name)
      sheet.pins.add(pin_on(club, lot, holder))
      sheet.hand_outs.mark(club.lots[lot].id, holder, 0)
    }

    (promised, edited) = (commitments_in(sheet), retyped(items, 1 + rng.below(4), edit rng))
    changed = club.lot_positions().filter(it => items[it] != edited[it])
    is_regraded = changed.any(
      it => promised.holders[it] is not none and items[it].condition != edited[it].condition
    )

    sheet.set_lists(lists_for(edited)) catch _ {
      // One copy that's like no other can always be revalued, and regraded if it's in the box.
      expect is_regraded or changed.size > 1 or items.count(it => it == items[changed[0]]) > 1
      continue
    }

    expect not is_regraded
    expect commitments_in(sheet) == promised
  }
}

// What things are called on the page.
import ../rules/club { AlbumPage, Club, Owner }
import ../rules/lots { Lot, Stamp }

pub fn owner_name(club: Club, owner: Owner) -> Text {
  if owner is :member(member) { club.members[member].name } else { "Leftover pile" }
}

pub fn page_name(club: Club, page: AlbumPage) -> Text {
  "{club.members[page.member].name}'s {club.sets[page.set].name}"
}

pub fn stamp_name(club: Club, stamp: Stamp) -> Text { club.sets[stamp.set].spaces[stamp.space] }

pub fn set_name(club: Club, lot: Lot) -> Text { club.sets[lot.set()].name }

// This gives a name such as "6d", "1d + 2d pair" or "2d block of 4".
pub fn short_name(club: Club, lot: Lot) -> Text {
  stamps = distinct(lot.stamps.map(stamp => stamp_name(club, stamp))).join(" + ")
  match lot.stamps.size {
    1 => stamps
    2 => "{stamps} pair"
    else => "{stamps} block of {lot.stamps.size}"
  }
}

pub fn full_name(club: Club, lot: Lot) -> Text { "{set_name(club, lot)} {short_name(club, lot)}" }

pub fn condition_of(lot: Lot) -> Text {
  distinct(lot.stamps.map(stamp => stamp.condition)).join(", ")
}

// This gives "Ann", "Ann and Ben" or "Ann, Ben and Cy".
pub fn listed(names: [Text]) -> Text {
  last = names.last() else return ""
  if names.size == 1 { last } else { "{names[..names.size - 1].join(", ")} and {last}" }
}

fn distinct(words: [Text]) -> List<Text> {
  var found = List<Text>()
  for word in words {
    if not found.has(word) { found.push(word) }
  }

  found
}

import random
import ../reading/lists { Lists }
import ../reading/reader { read_lists }
import ../rules/club { Club }
import ../rules/pins { Pin, Pins }
import ../sample/sample { sample_lists }
import ./runs { Request }

pub fn lists_of(members: [Str], stamps: [Str], gaps: [Str]) -> Lists {
  Lists { members: members.join("\n"), stamps: stamps.join("\n"), gaps: gaps.join("\n") }
}

// The stamps are A 1d, A 2d and so on, all fine, and nobody has a gap.
pub fn lists_worth(members: [Str], pounds: [Int]) -> Lists {
  stamps = List.filled_by(pounds.size, i => "A, {i + 1}d, fine, {pounds[i]}")
  Lists { members: members.join("\n"), stamps: stamps.join("\n") }
}

pub fn read_club(lists: Lists) -> Club { read_lists(lists).club else panic("the lists are valid") }

pub fn club_of(members: [Str], stamps: [Str], gaps: [Str]) -> Club {
  read_club(lists_of(members, stamps, gaps))
}

pub fn pin(club: Club, lot: Int, member: Text?) -> Pin {
  Pin { lot: club.lots[lot].id, title: "", member }
}

pub fn request_for(club: Club, chosen: [Pin], cash_limit: Int = 1000) -> Request {
  var pins = Pins()
  for each_pin in chosen { pins.add(each_pin) }
  Request { club, pins, cash_limit, draw: 1 }
}

// Three members who want the same few stamps, with seven lots between them. That's few enough to
// try every division.
pub fn small_club(seed: Int) -> Club {
  var rng = random.new(seed), stamps = "", gaps = ""
  for lot in 0..7 {
    set = rng.below(2)
    (size, label) = if rng.below(4) == 0 { (2, "lot {lot}") } else { (1, "") }
    for _ in 0..size {
      condition = ["poor", "good", "fine", "superb"][rng.below(4)]
      stamps.add("Set {set}, {rng.below(3)}d, {condition}, {1 + rng.below(12)}, {label}\n")
    }
  }

  for name in ["Ann", "Ben", "Cy"] {
    for set in 0..2 {
      gaps.add("{name}, Set {set}, {rng.below(3)}d, {rng.below(3)}d\n")
    }
  }

  members = "Ann, {1 + rng.below(4)}\nBen, {1 + rng.below(4)}, fine\nCy, 2"
  read_club(Lists { stamps, members, gaps })
}

// The sample's members, with its stamps and gaps three times over. That's 309 stamps, which is too
// many for two searches to end on the same division.
pub fn triple_lists() -> Lists {
  sample = sample_lists()
  var lists = Lists { members: sample.members }
  for suffix in ["", " II", " III"] {
    lists.stamps.add(rows_with_suffix(sample.stamps, [0, 4], suffix))
    lists.gaps.add(rows_with_suffix(sample.gaps, [1], suffix))
  }

  lists
}

fn rows_with_suffix(list: Str, columns: [Int], suffix: Str) -> Text {
  var rows = ""
  for line in list.lines()[1..] {
    cells = line.split(',').list()
    renamed =
      List.filled_by(cells.size, i => "{cells[i]}{if columns.has(i) { suffix } else { "" }}")
    rows.add("{renamed.join(",")}\n")
  }

  rows
}

// Three members who compete for many short sets. Some lots are of no use to anybody, and one is
// about as dear as a share has room for.
pub fn crowded_club(seed: Int, sets: Int) -> Club {
  var rng = random.new(seed), stamps = "", gaps = ""
  for set in 0..sets {
    for _ in 0..2 {
      condition = ["poor", "good", "fine", "fine"][rng.below(4)]
      stamps.add("Set {set}, {rng.below(3)}d, {condition}, {1 + rng.below(400)}p\n")
    }

    for name in ["Ann", "Ben", "Cy"] {
      for _ in 0..=rng.below(3) / 2 { gaps.add("{name}, Set {set}, {rng.below(2)}d\n") }
    }
  }

  stamps.add("Set 0, 0d, fine, {2 * sets + rng.below(10)}\n")
  read_club(Lists { stamps, gaps, members: "Ann, 4\nBen, 3, fine\nCy, 3" })
}

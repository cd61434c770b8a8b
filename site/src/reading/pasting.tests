// Draws a collection, writes it out as untidily as a paste might, and reads it back.
import random { Rng }
import ../rules/grade { Grade }
import ./cells { name_key }
import ./lists { Lists }
import ./reader { Reading, read_lists }

// No two stamps have the same value, so a value says which stamp was read.
data Drawn { lot: Int, is_joined: Bool, pence: Int }

fn draw_stamps(edit rng: Rng) -> List<Drawn> {
  var stamps = List<Drawn>()
  for lot in 0..=rng.below(6) {
    size = [1, 1, 2, 4][rng.below(4)]
    for _ in 0..size {
      stamps.push(Drawn { lot, is_joined: size > 1, pence: 37 * stamps.size })
    }
  }

  rng.shuffle(edit stamps)
  stamps
}

fn one_of(choices: [Text], edit rng: Rng) -> Text { choices[rng.below(choices.size)] }

fn cells_of(stamp: Drawn, edit rng: Rng) -> List<Text> {
  labels: List<Text> = if stamp.is_joined {
    ["lot {stamp.lot}", "Lot  {stamp.lot}", "LOT\u{a0}{stamp.lot}"]
  } else {
    ["", "no", "-"]
  }

  [
    if stamp.lot % 2 == 0 { "Set" } else { "Owls" },
    one_of(["Stamp", "1d"], edit rng),
    one_of(["fine", "Good used"], edit rng),
    one_of(["{stamp.pence}p", "£{stamp.pence / 100}.{(stamp.pence % 100).zero_pad(2)}"], edit rng),
    one_of(labels, edit rng),
  ]
}

fn paste(rows: [List<Text>], edit rng: Rng) -> Reading {
  var stamps = one_of(["", "\u{feff}", "Set, Stamp, Condition, Value\r"], edit rng)
  for cells in rows {
    stamps.add(cells.join(one_of([",", ", ", "\t", ";"], edit rng)))
    stamps.add(one_of(["\n", "\r", "\r\n", "\n\t\t\r"], edit rng))
  }

  read_lists(Lists { stamps, members: "Ann, 1" })
}

test "a pasted collection reads back as the lots that were written" (seed: u32) {
  var rng = random.new(seed)
  stamps = draw_stamps(edit rng)
  club = paste(stamps.map(stamp => cells_of(stamp, edit rng)), edit rng).club
    else panic("the list is valid")

  var written = Map<Int, List<Int>>()
  for stamp in stamps { written.get_or_insert(stamp.lot, []).push(stamp.pence) }
  expect club.lots.map(lot => lot.stamps.map(stamp => Int(stamp.value))) == written.values()
}

test "one slip on any line stops the division" (seed: u32) {
  var rng = random.new(seed)
  var rows = draw_stamps(edit rng).map(stamp => cells_of(stamp, edit rng))
  edit cells = rows[rng.below(rows.size)]
  match rng.below(5) {
    0 => cells[3] = "tba"
    1 => cells[3] = "3,5"
    2 => cells[4] = "lto 0"
    3 => cells.push("lot 0")
    else => cells.truncate(3)
  }

  expect paste(rows, edit rng).club is none
}

fn untidy_line(cells: [Text], edit rng: Rng) -> Text {
  written = cells.map(cell => {
    spaced = cell.replace(" ", one_of([" ", "  ", "\u{a0}"], edit rng))
    one_of([spaced, spaced.upper_ascii(), "\u{a0}{spaced} "], edit rng)
  })

  "{written.join(one_of([",", "\t", ";"], edit rng))}\n"
}

test "however they're spelled, the members and their gaps read back as written" (seed: u32) {
  var rng = random.new(seed), lists = Lists {}
  members = List.filled_by(3, _ => (1 + rng.below(9999), Grade.all[rng.below(5)]))
  for i, (stake, grade) in members {
    lists.members.add(untidy_line(["Mr {i}", "£{stake}", grade.label], edit rng))
  }

  // Lot n is stamp n % 3 of set n / 3.
  lists.sets = untidy_line(["Owls 1", "2d red", "1d red", "0d red", "-"], edit rng)
  for lot in 0..6 {
    lists.stamps.add(
      untidy_line(["Owls {lot / 3}", "{lot % 3}d red", "superb used", "1"], edit rng)
    )
  }

  wanted = List.filled_by(rng.below(12), _ => (Int(rng.below(3)), Int(rng.below(6))))
  for (member, lot) in wanted {
    spare = one_of(["", "-", "—"], edit rng)
    lists.gaps.add(
      untidy_line(["Mr {member}", "Owls {lot / 3}", spare, "{lot % 3}d red"], edit rng)
    )
  }

  club = read_lists(lists).club else panic("the lists are valid")
  expect club.members.map(it => (it.stake / 100, it.lowest_grade)) == members
  expect club.sets.map(set => set.spaces.size) == [3, 3]
  for member in 0..3 {
    for position, lot in club.lots {
      is_wanted = club.page_of(member, lot.set()) is some(page) and club.is_of_use(lot, page)
      expect is_wanted == wanted.has((member, position))
    }
  }
}

test "a member's line is refused just if a whole word of its name is one for a total" (seed: u32) {
  var rng = random.new(seed)
  totals: List<Text> = ["Total", "totals", "subtotal"]
  others: List<Text> = ["Grand", "sub", "Totally", "Teetotal", "Totalé", "subtotals", "Sum", "2026"]
  words = List.filled_by(1 + rng.below(3), _ => one_of(totals + others, edit rng))
  var name = one_of(["", "(", "**", "“"], edit rng)
  for word in words {
    name.add(one_of([word, word.upper_ascii()], edit rng))
    name.add(one_of([" ", "\u{a0}", "-", "—", "_", ":", ".", "/", ")", "’", "£"], edit rng))
  }

  var lines: List<Text> = ["Ann, 50\n", "Ben, 50\n"]
  position = rng.below(3)
  lines.insert(position, untidy_line([name, "100"], edit rng))
  errors = read_lists(Lists { members: lines.join(""), stamps: "A, 1d, fine, 1" }).errors()
  if words.any(word => totals.has(word)) {
    expect errors.map(it => (it.list, it.line)) == [(:members, position + 1)]
    expect errors[0].message.ends_with("Delete this line.")
  } else {
    expect errors.is_empty()
  }
}

// These have no figures, and most have a word that may be a heading.
const wordy_members: List<Text> = ["Ben", "Dr Who", "New member"]
const wordy_sets: List<Text> = ["Owls", "Christmas issue", "Bird series", "Red set"]
const wordy_stamps: List<Text> = ["Wren", "Robin stamp", "Missing perf", "Queen's face"]

// All the wordy members and sets are listed, though not on their lists' first lines.
fn wordy_lists(edit rng: Rng) -> Lists {
  var lists = Lists { members: "Ann, 1\n", stamps: "A, 1d, fine, 1\n" }
  for name in wordy_members { lists.members.add(untidy_line([name, "1"], edit rng)) }
  for set in wordy_sets {
    lists.stamps.add(untidy_line([set, "Wren", "fine", "1"], edit rng))
  }

  lists
}

test "however it's worded, a line of gaps about a listed member or set is read" (seed: u32) {
  var rng = random.new(seed)
  var lists = wordy_lists(edit rng)
  (member, set) = (one_of(wordy_members, edit rng), one_of(wordy_sets, edit rng))
  (misspelling, missing) = (rng.below(3), one_of(wordy_stamps, edit rng))
  cells: List<Text> = [
    if misspelling == 1 { "X {member}" } else { member },
    if misspelling == 2 { "X {set}" } else { set },
    missing,
  ]

  above = one_of(["", "", "\n", "Member, Set, Missing\n"], edit rng)
  lists.gaps = above + untidy_line(cells, edit rng)
  reading = read_lists(lists)
  line = if above.is_empty() { 1 } else { 2 }
  expect reading.problems.map(it => (it.list, it.line))
    == if misspelling == 0 { [] } else { [(:gaps, line)] }
  expect reading.club?.pages.size == if misspelling == 1 { none } else { 1 }
}

test "however it's worded, a line of sets about a listed set is read" (seed: u32) {
  var rng = random.new(seed)
  var lists = wordy_lists(edit rng), spaces = copy wordy_stamps
  rng.shuffle(edit spaces)
  spaces = spaces[..1 + rng.below(2)].filter(it => it != "Wren") + ["Wren"]
  above = one_of(["", "", "\n", "Set, Stamps\n"], edit rng)
  lists.sets = above + untidy_line([one_of(wordy_sets, edit rng)] + spaces, edit rng)

  club = read_lists(lists).club else panic("the lists are valid")
  expect club.sets.size == 5 and club.sets[0].spaces.map(name_key) == spaces.map(name_key)
}

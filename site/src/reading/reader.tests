import ../rules/club { AlbumPage, Member, StampSet }

const birds = Lists {
  stamps: "Set\tStamp\tCondition\tValue\nBirds\t1d\tFine used\t£1,200\r\n\nbirds, 2D, good, 40p, P\nBirds, 2d, good, .5, p",
  members: "Ann, 30\nBen, 10.50, very fine",
  gaps: "ann\tBirds\t2d, 6d\nAnn, Birds, 1d, 2d",
}

fn errors(lists: Lists) -> List<Text> {
  reading = read_lists(lists)
  expect reading.club is none
  reading.problems.map(problem => "{problem.list.name} {problem.line else 0}: {problem.message}")
}

test "the lists are read whatever their case, headings and separators" {
  club = read_lists(birds).club else panic("the lists are valid")
  expect club.members == [
    Member { name: "Ann", stake: 3000 },
    Member { name: "Ben", stake: 1050, lowest_grade: :very_fine },
  ]
  expect club.sets == [StampSet { name: "Birds", spaces: ["1d", "2D", "6d"] }]
  expect club.lots.map(lot => (lot.stamps.size, lot.value())) == [(1, 120_000), (2, 90)]
  expect club.pages == [AlbumPage { member: 0, set: 0, gaps: [1, 2, 0] }]
}

test "a set that's spelled out keeps its order, and catches a stamp that isn't in it" {
  club = read_lists(Lists { ..birds, sets: "Birds, ½d, 6d, 2d, 1d" }).club else panic("it's valid")
  expect club.sets[0].spaces == ["½d", "6d", "2d", "1d"]
  expect errors(Lists { ..birds, sets: "Birds, 1d, 2d" })
    == ["gaps 1: Birds has no “6d”. The list of sets gives 1d, 2d."]
}

test "two singles that are alike are separate lots" {
  lists = Lists { ..birds, stamps: "Birds, 1d, fine, 1\nbirds, 1D, fine, 1\nBirds, 1d, Fine, 1" }
  expect read_lists(lists).club?.lots.size == 3
}

test "copies that differ only in value keep their ids when the list is sorted" {
  before = read_lists(Lists { ..birds, stamps: "Birds, 1d, fine, 1\nBirds, 1d, fine, 9" }).club
    else panic("it's valid")
  after = read_lists(Lists { ..birds, stamps: "BIRDS, 1d, Fine, 9\nBirds, 1d, fine, 1" }).club
    else panic("it's valid")
  expect after.lots.map(lot => lot.id) == before.lots.map(lot => lot.id).reversed()
}

test "each bad row is reported with its line" {
  lists = Lists {
    stamps: "Birds, 1d, fine, 2, pair\n\nShips, 1d, fine, 2, pair\nBirds, 2d, fine, 1,250.00\nBirds",
    members: "Ann, 30\nANN, 5\nBen, 0",
    gaps: "Zoe, Birds, 1d\nAnn, Birds",
    sets: "Trains",
  }

  expect errors(lists) == [
    "sets 1: List the stamps of Trains after its name.",
    "members 2: ANN is listed twice.",
    "members 3: A stake has to be at least a penny.",
    "stamps 3: “pair” already joins stamps of Birds. Use a new label.",
    "stamps 4: “1,250.00” looks like one amount. Write it with no comma, as in 1250.50.",
    "stamps 5: The stamp is missing.",
    "gaps 1: Zoe isn't in the list of members.",
    "gaps 2: List the stamps that Ann lacks.",
  ]
}

test "a stamp can't have a name that no gap could refer to" {
  expect errors(Lists { ..birds, stamps: "Birds\t1d, red\tfine\t1", gaps: "" })
    == ["stamps 1: In a list of gaps, “1d, red” would read as two stamps. Reword it."]
}

test "there have to be stamps and members, but needn't be gaps" {
  expect errors(Lists {})
    == ["stamps 0: There are no stamps yet.", "members 0: There are no members yet."]
  expect read_lists(Lists { ..birds, gaps: "" }).club is not none
}

test "a gap in a set that the collection lacks is doubted, but allowed" {
  reading = read_lists(Lists { ..birds, gaps: "Ann, Brids, 1d" })
  expect reading.club is not none
  expect reading.problems.map(problem => problem.severity) == [:doubt]
}

test "every line is read, however the lines end" {
  end = each("\n", "\r\n", "\r", "\u{b}", "\u{c}", "\u{85}", "\u{2028}", "\u{2029}")
  lists = Lists {
    stamps: "A, 1d, fine, 1{end}A, 2d, fine, 2{each(end, "\n")}B, 1d, fine, 3{end}",
    members: "Ann, 1, fine{end}Ben, 1",
    gaps: "Ann, A, 1d{end}Ben, A, 2d",
  }

  club = read_lists(lists).club else panic("the lists are valid")
  expect club.lots.map(lot => lot.value()) == [100, 200, 300]
  expect club.members.size == 2 and club.pages.map(page => page.gaps.size) == [1, 1]
  expect errors(Lists { ..lists, stamps: "{lists.stamps}{end}C" })
    == ["stamps 5: The stamp is missing."]
}

test "a first line that only looks like headings isn't dropped" {
  expect errors(Lists { ..birds, stamps: "B, Stamp, fine, tba\nBirds, 1d, fine, 1" })
    == ["stamps 1: The value “tba” isn't an amount such as 12.50 or 40p."]
  expect errors(Lists { ..birds, members: "Name, Outlay\nAnn, 1" }) == [
    "members 1: The stake “Outlay” isn't an amount such as 12.50 or 40p. If this line has the headings, delete it.",
  ]
}

test "headings that give other columns aren't skipped" {
  swapped = "Stamp, Set, Condition, Value, Joined\n1d, Birds, fine, 1"
  expect errors(Lists { ..birds, stamps: swapped, gaps: "" }) == [
    "stamps 1: The column headed “Stamp” would be read as Set. The columns are Set, Stamp, Condition, Value, Joined.",
  ]

  counted = "Set, Stamp, Condition, Value, Quantity\nB, 1d, fine, 1.00, 2\nB, 2d, fine, 1.00, 2"
  expect errors(Lists { ..birds, stamps: counted, gaps: "" }) == [
    "stamps 1: The column headed “Quantity” would be read as Joined. The columns are Set, Stamp, Condition, Value, Joined.",
  ]
}

fn two_birds(first: Str, second: Str) -> Lists {
  Lists { ..birds, stamps: "Birds, 1d, fine, {first}\nBirds, 2d, fine, {second}", gaps: "" }
}

fn lot_sizes(lists: Lists) -> List<Int> {
  club = read_lists(lists).club else panic("the lists are valid")
  club.lots.map(lot => Int(lot.stamps.size))
}

test "labels that differ only in case or spacing join a pair" {
  label = each("Pair  A", "PAIR\u{a0}a", `" pair A"`)
  expect lot_sizes(two_birds("1, pair A", "2, {label}")) == [2]
}

test "a label that's used only once is refused" {
  expect errors(two_birds("1, pair A", "2, piar A")) == [
    "stamps 1: No other stamp is labelled “pair a”. Check its spelling, or take it off if this is a single.",
    "stamps 2: No other stamp is labelled “piar a”. Check its spelling, or take it off if this is a single.",
  ]
}

test "a cell past the last column is refused, unless it's empty" {
  expect errors(two_birds("1, , pair A", "2, pair A")) == [
    "stamps 1: There's no column for “pair A”. The columns are Set, Stamp, Condition, Value, Joined.",
  ]
  expect errors(two_birds("1, , pair A", "2, , pair A")).size == 2
  expect errors(Lists { ..birds, members: "Ann, 1\nBen, 1, fine, Cy, 1" })
    == ["members 2: There's no column for “Cy”. The columns are Name, Stake, Lowest condition."]
  expect lot_sizes(two_birds("1, pair A, ,", "2, pair A")) == [2]
}

test "“no” or a dash under Joined leaves the stamps single" {
  word = each("no", "No.", "NONE", "n/a", "false", "single", "not  joined", "-", "--", "–", "—")
  expect read_lists(two_birds("1, {word}", "2, {word}")) == read_lists(two_birds("1", "2"))
  expect lot_sizes(two_birds("1, {word}", "2, {word}")) == [1, 1]
}

test "a word that may not be a label is refused" {
  word = each("yes", "Y", "N", "x", "0", "?", "✓")
  message = "“{word}” doesn't say which stamps are joined. Use a label such as “pair A”, or none for a single."
  expect errors(two_birds("1.00, {word}", "2.00, {word}"))
    == ["stamps 1: {message}", "stamps 2: {message}"]
}

test "a decimal comma isn't taken for the start of a label" {
  expect errors(two_birds("3,5", "£4,5")) == [
    "stamps 1: “3,5” looks like one amount. Write it with no comma, as in 1250.50.",
    "stamps 2: “£4,5” looks like one amount. Write it with no comma, as in 1250.50.",
  ]
}

test "a figure is still a label where it can't be part of the value" {
  expect lot_sizes(two_birds("3.00, 5", "4.50, 5")) == [2]
  expect lot_sizes(Lists { ..birds, stamps: "Birds\t1d\tfine\t3\t5\nBirds\t2d\tfine\t4\t5" }) == [2]
}

test "the tenth pair can be numbered like the first nine" {
  expect lot_sizes(two_birds("3.00, 10", "4.50, 10")) == [2]
}

test "between commas, a number is a label just if the value already has its pence" (number: u16) {
  label = Int(number) + 1
  expect lot_sizes(two_birds("3.00,{label}", "4.5,{label}")) == [2]
  expect errors(two_birds("3,{label}", "4,{label}")).size == 2
  expect errors(two_birds("3.00,{label}.50", "4.50,{label}.50")).size == 2
}

test "a set is the same set whatever its spacing" {
  stamps = "Sea Birds, 1d, fine, 1\nSea{each("  ", "\u{a0}")}Birds, 2d, fine, 1"
  club = read_lists(Lists { ..birds, stamps, gaps: "Ann, Sea Birds, 2d" }).club
  expect club?.sets == [StampSet { name: "Sea Birds", spaces: ["1d", "2d"] }]
}

test "a dash in a spare cell isn't a gap" {
  club = read_lists(Lists { ..birds, gaps: "Ann\tBirds\t1d\t-\t–" }).club
  expect club?.pages == [AlbumPage { member: 0, set: 0, gaps: [0] }]
}

test "a condition that says both mint and used is an error, in either list" {
  both = each("mint used", "Used fine mint", "MNH used", "mint VFU", "MM GU")
  message = "The condition “{both}” says both mint and used. Give one, or neither."
  expect errors(Lists { members: "Ann, 1, {both}", stamps: "A, 1d, {both}, 1" })
    == ["members 1: {message}", "stamps 1: {message}"]
}

test "a spreadsheet's total isn't a member" {
  total = each("Total", "GRAND TOTAL:", "Sub-total")
  members = "Name, Stake\nAnn, 50\nBen, 50"
  expect errors(Lists { ..birds, members: "{members}\n{total}, 100" })
    == ["members 4: “{total}” looks like a total, and not a member. Delete this line."]
  expect read_lists(Lists { ..birds, members: "{members}\nTotally Stamps, 100" }).club?.members.size
    == 3
}

test "no text makes the reader panic" (lists: Lists) { _ = read_lists(lists) }

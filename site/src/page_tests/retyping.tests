// Retypes some of several copies on the page, and reads back who has which.
import test_tabs { BrowserTab, css, role, wait }
import ../fixtures/clubs { read_club }
import ../fixtures/page { click_and_wait, divide, edit_list, fill, open_saved }
import ../fixtures/requests { pin_on }
import ../reading/lists { Lists }
import ../sample/sample { sample_lists }
import ../worksheet { Worksheet }

with test_tabs

fn lines(list: Str) -> Text { list.replace("; ", "\n") }

fn lists_for(stamps: Str, members: Str = "Ann, 50; Ben, 50") -> Lists {
  Lists { stamps: lines(stamps), members: lines(members) }
}

// `holders` has a name for each lot, or a dash.
fn open_handed_out(lists: Lists, holders: [Str]) -> BrowserTab {
  var sheet = Worksheet { lists }
  for i, lot in read_club(lists).lots {
    if holders[i] != "-" { sheet.hand_outs.mark(lot.id, holders[i], 0) }
  }

  open_lots(sheet)
}

fn open_pinned(lists: Lists, lot: Int, member: Str) -> BrowserTab {
  var sheet = Worksheet { lists }
  sheet.pins.add(pin_on(read_club(lists), lot, member))
  open_lots(sheet)
}

fn open_lots(sheet: Worksheet) -> BrowserTab {
  tab = open_saved(sheet)
  tab.click(role(:tab, "Every lot"))
  tab
}

// Each lot's value, and who it's pinned or handed out to.
fn promises(tab: BrowserTab) -> List<Text> {
  (values, reasons) =
    (tab.texts(css(".lots td:nth-child(4)")), tab.texts(css(".lots td:nth-child(6)")))
  List.filled_by(values.size, i => {
    (first, _) = reasons[i].cut('.')
    is_promised = first.starts_with("Pinned to") or first.starts_with("It's been handed out to")
    if is_promised {
      "{values[i]} {first.replace("It's been handed out", "Out")}"
    } else {
      values[i]
    }
  })
}

fn expect_refused(tab: BrowserTab, stamps: Str, messages: [Text]) {
  saved = tab.stored(:local, "worksheet")
  edit_list(tab, "Stamps", lines(stamps))
  expect tab.texts(css(".refusals span")) == messages and tab.stored(:local, "worksheet") == saved
}

fn expect_no_telling(tab: BrowserTab, stamps: Str, copies: [Str]) {
  harm = "this edit would leave no telling which copy it is. Take it back first."
  expect_refused(tab, stamps, copies.map(it => "{it}, and {harm}"))
}

const three = "A, 1d, fine, 4; A, 1d, fine, 8; B, 1d, fine, 4"
const doubled = "A, 1d, fine, 8; A, 1d, fine, 16; B, 1d, fine, 8"
const held_doubled: List<Text> = ["£8.00 Out to Ben", "£16.00 Out to Ann", "£8.00 Out to Ben"]

const waits =
  "This lot has changed or left the list. The pin will hold again if it comes back as it was."

test "doubling two handed-out copies is refused as one edit, and accepted as two" {
  set_time_limit(2m)
  tab = open_handed_out(lists_for(three), ["Ben", "Ann", "Ben"])
  expect_no_telling(tab, doubled, [
    "A 1d (fine, £4.00) has been handed out to Ben",
    "A 1d (fine, £8.00) has been handed out to Ann",
  ])

  fill(tab, "Stamps", lines(three.replace("8", "16")))
  divide(tab)
  edit_list(tab, "Stamps", lines(doubled))
  expect promises(tab) == held_doubled and tab.count(css(".payments li")) == 0
}

test "doubling is refused when the dearer copy comes first too" {
  set_time_limit(2m)
  tab = open_handed_out(lists_for("A, 1d, fine, 10; A, 1d, fine, 5", members: "Ann, 2; Ben, 1"), [
    "Ann", "Ben",
  ])
  expect_no_telling(tab, "A, 1d, fine, 20; A, 1d, fine, 10", [
    "A 1d (fine, £10.00) has been handed out to Ann",
    "A 1d (fine, £5.00) has been handed out to Ben",
  ])
}

test "a pin waits when its value goes to another copy, and holds when that's put back" {
  set_time_limit(2m)
  pairs = "A, 1d, fine, 2, pair X1; A, 2d, fine, 2, pair X1; A, 1d, fine, 4, pair X2; A, 2d, fine, 4, pair X2; B, 1d, fine, 8"
  (before, after) = if each(true, false) {
    (Text(three), Text(doubled))
  } else {
    (Text(pairs), pairs.replace(" 4,", " 8,").replace(" 2,", " 4,"))
  }

  tab = open_pinned(lists_for(before), 1, "Ann")
  edit_list(tab, "Stamps", lines(after))
  expect promises(tab) == ["£8.00", "£16.00", "£8.00"]
    and tab.texts(css(".pins .effect")) == [waits]
  edit_list(tab, "Stamps", lines(before))
  expect promises(tab)[..2] == ["£4.00", "£8.00 Pinned to Ann"]
}

const graded = "A, 1d, very fine, 8; A, 1d, fine, 4; B, 1d, fine, 4"
const marked_down = "A, 1d, fine, 8; A, 1d, good, 4; B, 1d, fine, 4"

test "marking two copies down a grade is refused if one is handed out" {
  set_time_limit(2m)
  tab = open_handed_out(lists_for(graded), ["-", "Ben", "Ben"])
  expect_no_telling(tab, marked_down, ["A 1d (fine, £4.00) has been handed out to Ben"])
}

test "marking two copies down a grade makes a pin wait" {
  set_time_limit(2m)
  tab = open_pinned(lists_for(graded), 1, "Ben")
  edit_list(tab, "Stamps", lines(marked_down))
  expect promises(tab) == ["£8.00", "£4.00", "£4.00"] and tab.texts(css(".pins .effect")) == [waits]
}

test "regrading the handed-out one of two identical copies is refused" {
  set_time_limit(2m)
  tab = open_handed_out(lists_for("A, 1d, fine, 4; A, 1d, fine, 4"), ["Ann", "-"])
  expect_refused(tab, "A, 1d, superb, 9; A, 1d, fine, 4", [
    "A 1d (fine, £4.00) has been handed out to Ann, and this edit would remove it, or change its stamps or their conditions. Take it back first.",
  ])
}

test "revaluing one of the sample's identical copies leaves the pin on its own line" {
  set_time_limit(3m)
  (lists, line) = (sample_lists(), each(99, 101))
  var typed = lists.stamps.lines().map(it => Text(it))
  expect typed[98] == "St Orrin 1953 Stars, 3c, fine used, 1.30" and typed[100] == typed[98]

  // The sample's last lines are all singles.
  tab = open_pinned(lists, read_club(lists).lots.size - 1 - (typed.size - line), "Dev")
  typed[98] = typed[98].replace("1.30", "13.00")
  tab.click("Edit lists")
  tab.press_in("List of stamps", "control+a")
  tab.paste("List of stamps", typed.join("\n"))
  divide(tab)
  tab.type(css("input[type=search]"), "Stars 3c")
  wait(1s)
  expect promises(tab)
    == if line == 99 {
      ["£13.00 Pinned to Dev", "£2.10", "£1.30"]
    } else {
      ["£13.00", "£2.10", "£1.30 Pinned to Dev"]
    }
}

test "handed-out copies are followed when they're sorted, added to or put through Revalue" {
  set_time_limit(2m)
  tab = open_handed_out(lists_for(three), ["Ben", "Ann", "Ben"])
  edit_list(tab, "Stamps", lines("A, 1d, fine, 8; A, 1d, fine, 4; B, 1d, fine, 4"))
  expect promises(tab) == ["£8.00 Out to Ann", "£4.00 Out to Ben", "£4.00 Out to Ben"]

  click_and_wait(tab, "Undo")
  edit_list(tab, "Stamps", lines("A, 1d, fine, 6; {three}"))
  expect promises(tab) == ["£6.00", "£4.00 Out to Ben", "£8.00 Out to Ann", "£4.00 Out to Ben"]

  click_and_wait(tab, "Undo")
  tab.click("Revalue")
  tab.type(css("dialog input"), "200")
  click_and_wait(tab, "Confirm")
  expect promises(tab) == held_doubled and tab.count(css(".payments li")) == 0
}

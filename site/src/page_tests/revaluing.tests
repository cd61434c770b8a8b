// The Revalue dialog, and what the page shows afterwards.
import json
import test_tabs { BrowserTab, css, open_tab, role }
import ../fixtures/clubs { two_sets }
import ../fixtures/page {
  click_and_wait, edit_list, hand_out_slips, on_slip, open_with, wait_for_matcher,
}
import ../reading/lists { Lists }
import ../sample/sample { sample_lists }
import ../worksheet { Worksheet }

with test_tabs

fn open_dialog(tab: BrowserTab) {
  tab.click(role(:tab, "Every lot"))
  tab.click("Revalue")
}

fn choose(tab: BrowserTab, stamps: Str, percent: Str) {
  tab.type(css("dialog select"), stamps)
  tab.type(css("dialog input"), percent)
}

fn figures(tab: BrowserTab) -> List<Text> { tab.texts(css("dialog dd")) }

fn messages(tab: BrowserTab) -> List<Text> { tab.texts(css("dialog [role=alert]")) }

// Gives the worth that he was shown, before and after.
fn revalue(tab: BrowserTab, stamps: Str, percent: Str) -> List<Text> {
  open_dialog(tab)
  choose(tab, stamps, percent)
  shown = figures(tab)
  click_and_wait(tab, "Confirm")
  expect tab.count(css("dialog")) == 0
  shown
}

fn saved_lists(tab: BrowserTab) -> Lists {
  json.decode<Worksheet>(tab.stored(:local, "worksheet") else panic("there's a save")).lists
}

fn cash_on_cards(tab: BrowserTab) -> List<Text> { tab.texts(css(".share:not(.owner-none) .cash")) }

fn values_in_table(tab: BrowserTab) -> List<Text> { tab.texts(css(".lots td:nth-child(4)")) }

test "halving all the stamps halves the shares and not the stakes, and outlasts a reload" {
  set_time_limit(2m)
  tab = open_with(two_sets)
  expect revalue(tab, "All the stamps", "50") == ["£36.00", "£18.00"]
  halved = "A, 1d, fine, 6.00\nA, 2d, fine, 4.00\nB, 1d, fine, 5.00\nB, 2d, fine, 3.00"
  for _ in 0..2 {
    expect saved_lists(tab) == Lists { ..two_sets, stamps: halved }
    expect tab.texts(css(".share dd")) == ["£50.00", "£9.00", "£10.00", "£50.00", "£9.00", "£8.00"]
    expect cash_on_cards(tab) == ["pays £1.00", "collects £1.00"]
    expect tab.value("Cash limit") == "10"
    tab.reload()
    wait_for_matcher()
  }

  tab.click("Edit lists")
  expect tab.value("List of stamps") == halved
}

test "one set can be marked up, and one Undo brings back the list as it was typed" {
  set_time_limit(2m)
  tab = open_with(two_sets)
  expect revalue(tab, "B", "150%") == ["£16.00", "£24.00"]
  expect saved_lists(tab).stamps
    == "A, 1d, fine, 12\nA, 2d, fine, 8\nB, 1d, fine, 15.00\nB, 2d, fine, 9.00"
  expect tab.texts(css(".due li")) == ["Ben pays Ann £2.00"]
  click_and_wait(tab, "Undo")
  expect saved_lists(tab) == two_sets and tab.is_disabled("Undo")
  expect tab.texts(css(".due li")) == ["Ann pays Ben £2.00"]
}

test "the page divides again with the new values, which can cost a set" {
  set_time_limit(2m)
  tab = open_with(two_sets)
  expect revalue(tab, "A", "300") == ["£20.00", "£60.00"]
  expect values_in_table(tab) == ["£36.00", "£24.00", "£10.00", "£6.00"]
  expect tab.texts(css(".lots .owner-tag")) == ["Ann", "Ben", "Ben", "Ben"]
  expect tab.texts(css(".share dd")) == ["£50.00", "£38.00", "£36.00", "£50.00", "£38.00", "£40.00"]
  expect tab.texts(css(".share.owner-0 .headline")) == ["0 of 1 set finished"]
  expect tab.texts(css(".due li")) == ["Ben pays Ann £2.00"]
}

test "a payment that's been made isn't scaled, so some of it comes back" {
  set_time_limit(2m)
  tab = open_with(two_sets)
  click_and_wait(tab, "Paid: £2.00 from Ann to Ben")
  _ = revalue(tab, "All the stamps", "50")
  expect tab.texts(css(".made li")) == ["Ann paid Ben £2.00"]
  expect tab.texts(css(".due li")) == ["Ben pays Ann £1.00"]
}

test "a bad percentage is refused, and neither that, 100 nor cancelling changes anything" {
  set_time_limit(2m)
  tab = open_with(two_sets)
  for percent in ["0", "1001", "12.5", "-20", "half", ""] {
    open_dialog(tab)
    expect messages(tab).is_empty()
    choose(tab, "All the stamps", percent)
    tab.click("Confirm")
    expect messages(tab) == ["Give a whole percentage from 1 to 1000."]
    expect figures(tab) == ["£36.00", "—"]
    choose(tab, "All the stamps", "50")
    expect messages(tab).is_empty()
    tab.click("Cancel")
  }

  expect revalue(tab, "All the stamps", "100") == ["£36.00", "£36.00"]
  expect saved_lists(tab) == two_sets and tab.is_disabled("Undo")
}

test "each stamp is rounded on its own, and a pair stays a pair" {
  set_time_limit(2m)
  tab = open_with(Lists {
    members: two_sets.members,
    stamps: """
      C, 1d, fine, £1.80
      C, 2d, fine, 55p
      C, 3d, good, 0.10
      C, 4d, good, 1p
      C, 5d, poor, 0
      C, 6d, fine, 1.10, pair
      C, 9d, fine, 1.10, pair
      """,
  })

  expect revalue(tab, "All the stamps", "25") == ["£4.66", "£1.19"]
  expect saved_lists(tab).stamps.lines() == [
    "C, 1d, fine, 0.45",
    "C, 2d, fine, 0.14",
    "C, 3d, good, 0.03",
    "C, 4d, good, 0.01",
    "C, 5d, poor, 0.00",
    "C, 6d, fine, 0.28, pair",
    "C, 9d, fine, 0.28, pair",
  ]
  expect values_in_table(tab) == ["£0.45", "£0.14", "£0.03", "£0.01", "£0.00", "£0.56"]
}

test "the sample's leftovers are revalued too, and its headings stay" {
  set_time_limit(3m)
  tab = open_with(sample_lists())
  expect revalue(tab, "All the stamps", "40") == ["£1,420.10", "£568.04"]
  expect saved_lists(tab).stamps.starts_with("Set, Stamp, Condition, Value, Joined\n")
  tab.click(role(:tab, "Hand-out slips"))
  expect tab.texts(css(".slip.owner-none li"))
    .has("Aldermark 1887 Crowns £1 very fine mint £248.00")
}

test "revaluing one of the sample's sets changes just its nine lines" {
  set_time_limit(3m)
  tab = open_with(sample_lists())
  expect revalue(tab, "Aldermark 1887 Crowns", "50") == ["£702.65", "£351.35"]
  (before, after) = (sample_lists().stamps, saved_lists(tab).stamps)
  (was, now) = (before.lines(), after.lines())
  expect now[0] == was[0] and now[10..] == was[10..]
  expect now[1..10].map(line => Text(line.cut_last(' ').1 else ""))
    == ["0.90", "1.50", "0.28", "1.68", "2.78", "8.23", "15.43", "10.55", "310.00"]
  tab.click("Revalue")
  expect figures(tab) == ["£1,068.80", "—"]
}

test "only sets with stamps are offered, and a value that's too large is refused" {
  set_time_limit(2m)
  lists = Lists { ..two_sets, stamps: "{two_sets.stamps}\nB, 3d, fine, 200000000", sets: "C, 1d" }
  tab = open_with(lists)
  open_dialog(tab)
  expect tab.texts(css("dialog option")) == ["All the stamps", "A", "B"]
  choose(tab, "B", "501")
  tab.click("Confirm")
  expect messages(tab)
    == ["B 3d would be worth more than £1,000,000,000.00, which is too much for the list."]
  expect saved_lists(tab) == lists
  choose(tab, "A", "501")
  expect messages(tab).is_empty() and figures(tab) == ["£20.00", "£100.20"]
}

test "handed-out lots are revalued, and stay with their holder" {
  set_time_limit(2m)
  tab = open_with(two_sets)
  hand_out_slips(tab, ["Ann"])
  _ = revalue(tab, "A", "300")
  tab.click(role(:tab, "Hand-out slips"))
  expect on_slip(tab, 0, "Handed out") == ["A 1d fine £36.00", "A 2d fine £24.00"]
  expect cash_on_cards(tab) == ["pays £22.00", "collects £22.00"]
}

test "the figures follow another tab's edits, and keep to the set that he chose" {
  set_time_limit(2m)
  (first, second) = (open_with(two_sets), open_tab("/"))
  open_dialog(first)
  choose(first, "B", "50")
  edit_list(second, "Stamps", "A, 1d, fine, 12")
  first.click("Confirm")
  expect messages(first) == ["That set no longer has stamps in the list. Choose another."]
  expect figures(first) == ["—", "—"]

  edit_list(second, "Stamps", "B, 1d, fine, 30\nA, 1d, fine, 12")
  expect figures(first) == ["£30.00", "£15.00"]
  click_and_wait(first, "Confirm")
  expect saved_lists(second).stamps == "B, 1d, fine, 15.00\nA, 1d, fine, 12"
}

test "confirming twice in a hurry revalues once" {
  set_time_limit(2m)
  tab = open_with(two_sets)
  open_dialog(tab)
  choose(tab, "A", "50")
  tab.double_click("Confirm")
  wait_for_matcher()
  expect values_in_table(tab) == ["£6.00", "£4.00", "£10.00", "£6.00"]
}

test "the figures are of the new lists, even while those are still being divided" {
  set_time_limit(2m)
  tab = open_with(two_sets)
  open_dialog(tab)
  choose(tab, "All the stamps", "50")
  tab.press("enter")
  tab.click("Revalue")
  expect tab.is_disabled("Download all") and figures(tab) == ["£18.00", "—"]
}

test "a save that this tab hasn't yet heard of isn't revalued unseen" {
  set_time_limit(2m)
  tab = open_with(two_sets)
  open_dialog(tab)
  choose(tab, "All the stamps", "50")
  theirs = Lists { ..two_sets, stamps: "A, 1d, fine, 30" }
  tab.store(:local, "worksheet", json.encode(Worksheet { lists: theirs }), is_heard: false)
  click_and_wait(tab, "Confirm")
  expect saved_lists(tab) == theirs and figures(tab) == ["£30.00", "£15.00"]
  expect messages(tab)
    == ["Another tab has just changed the lists. Check the figures, and confirm again."]
  click_and_wait(tab, "Confirm")
  expect saved_lists(tab).stamps == "A, 1d, fine, 15.00"
}

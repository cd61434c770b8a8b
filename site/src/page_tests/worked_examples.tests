// Examples that the owner worked through on the page, each from start to end.
import test_tabs { BrowserTab, css, open_tab, role, wait }
import ../fixtures/page {
  click_and_wait, divide, edit_list, fill, hand_out_slips, open_with, pin_from_album, tip,
  wait_for_matcher,
}
import ../reading/lists { Lists }

with test_tabs

const members = "Ann, 50\nBen, 50"

// One column of Every lot.
fn column(tab: BrowserTab, selector: Str) -> List<Text> {
  tab.click(role(:tab, "Every lot"))
  tab.texts(css(".lots {selector}"))
}

fn owners(tab: BrowserTab) -> List<Text> { column(tab, ".owner-tag") }

fn reasons(tab: BrowserTab) -> List<Text> { column(tab, "td:nth-child(6)") }

fn handed_out(tab: BrowserTab) -> List<Text> { column(tab, "td:last-child") }

fn pin_row(tab: BrowserTab, row: Int, owner: Str) {
  tab.click(role(:tab, "Every lot"))
  tab.click(css(".lots tbody tr:nth-child({row}) button"))
  click_and_wait(tab, "Pin to {owner}")
  tab.click("Done")
}

test "the README's example runs as it's shown" {
  set_time_limit(2m)
  stamps = """
    Birds, 1d, fine, 6
    Birds, 2d, fine, 4
    Ships, 1c, fine, 3, pair A
    Ships, 2c, fine, 5, pair A
    Trains, 5c, good, 3
    """
  tab = open_tab("/")
  tab.click("Paste a new collection")
  fill(tab, "Stamps", stamps)
  fill(tab, "Members", "Ann, 60\nBen, 40")
  fill(tab, "Gaps", "Ann, Birds, 1d, 2d\nBen, Birds, 2d, 6d\nBen, Ships, 1c, 2c")
  divide(tab)
  expect tab.texts(css(".share dd")) == ["£60.00", "£12.60", "£13.00", "£40.00", "£8.40", "£8.00"]
  expect tab.is_visible("2 of 3 sets finished")
  expect tab.texts(css(".due li")) == ["Ann pays Ben £0.40"]
  expect tab.texts(css(".contests .reason"))
    == ["It finishes Ann's set. Ben would still be 1 stamp short."]
  expect owners(tab) == ["Ann", "Ann", "Ben", "Ann"]

  tab.click(role(:tab, "Albums"))
  pin_from_album(tab, "Ben's Birds", "2d", "Ben")
  expect tab.texts(css(".pins .effect p")) == [
    "It cost 1 finished set.",
    "Lost: Ann's Birds",
    "0 other lots moved. Cash went from £0.40 to £3.60.",
  ]
  expect tab.texts(css(".due li")) == ["Ben pays Ann £3.60"]
  expect owners(tab) == ["Ann", "Ben", "Ben", "Ann"]
}

// The copy is spelled out, so that no change to how one is written can hide that old ones don't
// open.
test "a copy that an earlier version saved opens with its hand-out, payment and waiting pin" {
  set_time_limit(2m)
  saved = `{"kind":"Share Alike copy","checksum":408428834,"work":{"lists":{"stamps":"A, 1d, fine, 4\nA, 1d, good, 8\nB, 1d, fine, 6","members":"Ann, 50\nBen, 50","gaps":"Ann, A, 1d\nAnn, B, 1d","sets":""},"pins":{"all":[{"lot":{"gone":["a\n1d\nfine\n800",1]},"title":"A 1d","member":"Ben","place":1}]},"cash_limit":10,"draw":1,"hand_outs":{"marks":[{"lot":{"single":["b\n1d\nfine",1]},"holder":"Ann","first_run":0}]},"paid":[{"from":"Ann","to":"Ben","pence":100}]}}`
  tab = open_tab("/")
  tab.add_file("copy.json", "application/json", saved.bytes)
  tab.type(css(".controls input[type=file]"), "copy.json")
  wait(1s)
  expect reasons(tab)[2] == "It's been handed out to Ann."
  expect tab.texts(css(".made li")) == ["Ann paid Ben £1.00"]
  expect tab.is_visible("Nothing is still to pay.")
  expect tab.texts(css(".pins h3")) == ["A 1d → Ben"]
  expect tab.has_text(css(".pins"), "This lot has changed or left the list.")

  edit_list(tab, "Stamps", "A, 1d, fine, 4\nA, 1d, fine, 8\nB, 1d, fine, 6")
  expect reasons(tab)[1] == "Pinned to Ben."
}

test "Undo takes back the last 100 changes, and no more" {
  set_time_limit(5m)
  tab = open_with(Lists { members, stamps: "A, 1d, fine, 4" })
  for limit in 11..=111 {
    tab.type("Cash limit", "{limit}")
    tab.press("enter")
  }

  for _ in 0..100 { tab.click("Undo") }
  expect tab.is_disabled("Undo") and tab.value("Cash limit") == "11"
}

test "Take back in the editor outlasts discarding the edit, and one Undo reverses it" {
  set_time_limit(2m)
  tab = open_with(Lists { members, stamps: "A, 1d, fine, 4\nB, 1d, fine, 4" })
  hand_out_slips(tab, ["Ann", "Ben"])
  edit_list(tab, "Stamps", "B, 1d, fine, 4")
  for button in ["Take back", "Cancel", "Discard"] { click_and_wait(tab, button) }
  expect owners(tab) == ["Ann", "Ben"] and handed_out(tab) == ["No", "Yes"]

  click_and_wait(tab, "Undo")
  expect owners(tab) == ["Ann", "Ben"] and handed_out(tab) == ["Yes", "Yes"]
}

test "when one of two identical singles is deleted, a pin holds only if it was on the first" {
  set_time_limit(2m)
  (one, line) = ("A, 1d, fine, 4\nB, 1d, fine, 8", each(1, 2))
  both = "A, 1d, fine, 4\n{one}"
  tab = open_with(Lists { members, stamps: both })
  pin_row(tab, line, "Ben")
  edit_list(tab, "Stamps", one)
  expect reasons(tab).find("Pinned to Ben.") == if line == 1 { 0 } else { none }
  expect tab.has_text(css(".pins"), "This lot has changed or left the list.") == (line == 2)

  edit_list(tab, "Stamps", both)
  expect reasons(tab).find("Pinned to Ben.") == line - 1
}

test "when a handed-out single's name is retyped, the hand-out passes to its identical twin" {
  set_time_limit(2m)
  tab = open_with(Lists { members, stamps: "A, 1d, fine, 4\nA, 1d, fine, 4" })
  hand_out_slips(tab, ["Ann"])
  expect owners(tab) == ["Ann", "Ben"] and handed_out(tab) == ["Yes", "No"]

  edit_list(tab, "Stamps", "A, 2d, fine, 4\nA, 1d, fine, 4")
  expect tab.count(css("dialog")) == 0
  expect owners(tab) == ["Ben", "Ann"] and handed_out(tab) == ["No", "Yes"]
}

test "if a set is called “Set”, the headings of Gaps have to be deleted" {
  set_time_limit(2m)
  tab = open_with(Lists { members, stamps: "Set, 1d, fine, 4\nB, 1d, fine, 4" })
  edit_list(tab, "Gaps", "Member, Set, Missing\nAnn, Set, 1d")
  expect tab.texts(css(".problems li"))
    == ["Line 1: Member isn't in the list of members. If this line has the headings, delete it."]

  tab.type("List of gaps", "Ann, Set, 1d")
  divide(tab)
  expect reasons(tab)[0] == "It finishes Ann's set."
}

fn labelled(labels: [Str]) -> Text { labels.map(label => "A, 1d, fine, 4, {label}").join("\n") }

test "a label that's mistyped twice makes a pair of its own, and one mistyped once is an error" {
  set_time_limit(2m)
  tab = open_with(Lists { members, stamps: labelled(["block A", "block A", "blok A", "blok A"]) })
  expect column(tab, "td:nth-child(2)") == ["1d pair", "1d pair"]
  expect owners(tab).sorted() == ["Ann", "Ben"]

  edit_list(tab, "Stamps", labelled(["block A", "block A", "block A", "blok A"]))
  expect tab.texts(css(".problems li")) == [
    "Line 4: No other stamp is labelled “blok a”. Check its spelling, or take it off if this is a single.",
  ]
}

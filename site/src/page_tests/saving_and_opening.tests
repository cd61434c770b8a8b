// Saving the work as a file, opening one, and the question before the work is replaced.
import test_tabs { BrowserTab, css, open_tab, role, wait }
import ../copies { write_copy }
import ../fixtures/clubs { small_lists, two_sets }
import ../fixtures/page {
  click_and_wait, divide, fill, hand_out_slips, open_finished_sample, open_saved, open_with,
  pin_from_table, wait_for_matcher,
}
import ../reading/lists { Lists }
import ../rules/ledger { Paid }
import ../sample/sample { sample_lists }
import ../worksheet { Worksheet }

with test_tabs

fn open_copy(tab: BrowserTab, text: Str) {
  tab.add_file("copy.json", "application/json", text.bytes)
  tab.type(css(".controls input[type=file]"), "copy.json")
  wait(1s)
}

// The albums, cards, pins, both lists of payments and the slips.
fn record_on(tab: BrowserTab) -> List<Text> {
  tab.click(role(:tab, "Albums"))
  albums = tab.texts(css(".album td, .album .gained, .contests li, .share, .pins li, .payments li"))
  tab.click(role(:tab, "Hand-out slips"))
  albums + tab.texts(css(".slip"))
}

test "a copy of the sample brings back the whole record in another browser" {
  set_time_limit(5m)
  here = open_finished_sample()
  pin_from_table(here, "Aldermark 1887 Crowns £1", "Agnes")
  here.click("Save a copy")

  there = open_tab("/", browser: "another")
  open_copy(there, here.downloads()[0].text())
  expect there.count(css(".made li")) == 4 and there.count(css(".due li")) == 4
  expect record_on(there) == record_on(here)
}

fn open_half_done() -> BrowserTab {
  tab = open_with(two_sets)
  hand_out_slips(tab, ["Ann"])
  click_and_wait(tab, "Paid: £2.00 from Ann to Ben")
  tab
}

test "half a copy and the download of Every lot are refused, and change nothing" {
  set_time_limit(2m)
  tab = open_half_done()
  saved = tab.stored(:local, "worksheet")
  tab.click("Save a copy")
  tab.click(role(:tab, "Every lot"))
  tab.click("Download all")
  whole = tab.downloads()[0].text()
  open_copy(tab, whole.first_bytes(whole.size / 2))
  expect tab.has_text(css(".toasts"), "That copy is damaged. Nothing has changed.")
  open_copy(tab, tab.downloads()[1].text())
  expect tab.has_text(css(".toasts"), "That file isn't a copy that this page saved.")
  expect tab.stored(:local, "worksheet") == saved and tab.count(css("dialog")) == 0
}

test "replacing the work asks first, and Undo brings the whole record back" {
  set_time_limit(2m)
  (tab, is_copy) = (open_half_done(), each(true, false))
  (record, saved) = (record_on(tab), tab.stored(:local, "worksheet"))
  if not is_copy {
    tab.click("Paste a new collection")
    tab.click("Fill in the sample")
  }

  for answer in ["Keep my work", "Replace"] {
    if is_copy { open_copy(tab, write_copy(Worksheet { lists: small_lists })) } else { divide(tab) }
    expect tab.has_text(css("dialog.confirm"), "2 lots handed out and 1 payment made")
    expect tab.stored(:local, "worksheet") == saved
    click_and_wait(tab, answer)
  }

  expect tab.count(css(".share")) == (if is_copy { 4 } else { 6 })
    and tab.count(css(".made li")) == 0
  click_and_wait(tab, "Undo")
  expect record_on(tab) == record
}

test "a payment alone is reason to ask, and a lot that's been taken back isn't" {
  set_time_limit(2m)
  (tab, is_paid) = (open_half_done(), each(true, false))
  click_and_wait(tab, "Rerun")
  click_and_wait(tab, "Take back all of Ann's slip")
  if not is_paid { click_and_wait(tab, "Paid: £2.00 from Ann to Ben") }
  open_copy(tab, write_copy(Worksheet { lists: small_lists }))
  expect tab.is_visible("Open this copy?") == is_paid
    and tab.count(css(".share")) == (if is_paid { 3 } else { 4 })
}

test "a copy that's saved first brings the work back, after another tab has ended Undo" {
  set_time_limit(5m)
  (first, second) = (open_with(sample_lists()), open_tab("/"))
  hand_out_slips(first, ["Agnes"])
  first.click(css(".due li:first-child input"))
  wait_for_matcher()
  (record, saved) = (record_on(first), first.stored(:local, "worksheet"))
  first.click("Paste a new collection")
  fill(first, "Stamps", "A, 1d, fine, 4\nA, 1d, fine, 8\nB, 1d, fine, 4")
  fill(first, "Members", "Ann, 50\nBen, 50")
  divide(first)
  expect first.texts(css("dialog.confirm p")) == [
    "It will replace all the work here, with the record of 33 lots handed out and 1 payment made. Undo can't always bring that back, but a copy can.",
  ]

  click_and_wait(first, "Save a copy first")
  expect first.downloads().size == 1 and first.is_visible("Start a new collection?")
  expect first.stored(:local, "worksheet") == saved
  click_and_wait(first, "Replace")
  expect first.texts(css(".share h2"))[..2] == ["Ann", "Ben"] and first.count(css("dialog")) == 0

  click_and_wait(second, "Rerun")
  expect first.is_disabled("Undo")
  open_copy(first, first.downloads()[0].text())
  expect record_on(first) == record and first.count(css(".made li")) == 1
  expect first.texts(css(".share .handed-out"))[0] == "33 of 33 lots handed out"
}

// Returns once the page has asked whether to replace the work with another club's.
fn start_to_replace(tab: BrowserTab, is_copy: Bool) {
  if is_copy {
    return open_copy(tab, write_copy(Worksheet { lists: small_lists }))
  }

  tab.click("Paste a new collection")
  tab.click("Fill in the sample")
  divide(tab)
}

test "however the work is replaced, it can first be saved as it stands just then" {
  set_time_limit(3m)
  (tab, other) = (open_half_done(), open_tab("/"))
  start_to_replace(tab, each(true, false))
  if each(false, true) { hand_out_slips(other, ["Ben"]) }
  other.click("Save a copy")
  saved = tab.stored(:local, "worksheet")
  click_and_wait(tab, "Save a copy first")
  files = tab.downloads().map(it => it.text())
  expect files.size == 2 and files[1] == files[0]
  expect tab.stored(:local, "worksheet") == saved

  click_and_wait(tab, "Replace")
  expect tab.stored(:local, "worksheet") != saved
  tab.reload()
  open_copy(tab, files[1])
  expect tab.stored(:local, "worksheet") == saved
}

test "work that has a mistake in its lists can't be saved first, and Escape keeps it" {
  set_time_limit(2m)
  (is_copy, paid) = (each(true, false), Paid { from: "Ann", to: "Ben", pence: 200 })
  tab = open_saved(Worksheet { lists: Lists { ..two_sets, gaps: "Bem, A, 1d" }, paid: [paid] })
  saved = tab.stored(:local, "worksheet")
  expect tab.is_disabled("Save a copy")
  start_to_replace(tab, is_copy)
  expect tab.is_disabled("Save a copy first") and tab.is_focused("Keep my work")

  tab.press("escape")
  wait_for_matcher()
  expect tab.count(css("dialog")) == (if is_copy { 0 } else { 1 })
  expect tab.stored(:local, "worksheet") == saved
}

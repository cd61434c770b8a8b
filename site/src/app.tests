import test_tabs { BrowserTab, css, open_blank_tab, open_tab, role }
import ./fixtures/clubs { small_lists }
import ./fixtures/page { open_with, tip, wait_for_matcher }
import ./reading/lists { Lists }

with test_tabs

test "the page opens on the sample, already divided" {
  tab = open_tab("/")
  wait_for_matcher()
  expect tab.texts(css(".share h2"))
    == ["Agnes", "Bertram", "Cressida", "Dev", "Winifred", "Left over"]
  expect tab.is_visible("31 of 58 sets finished")
  expect tab.texts(css(".share .cash"))[4] == "pays £8.20"
}

test "each share and payment is as worked out by hand" {
  tab = open_with(small_lists)
  expect tab.texts(css(".share dt:first-child")) == ["Stake, 50.0%", "Stake, 30.0%", "Stake, 20.0%"]
  expect tab.texts(css(".share dd")).join(" ")
    == "£50.00 £30.01 £31.00 £30.00 £18.00 £16.00 £20.00 £12.00 £13.01"
  expect tab.texts(css(".share .cash")) == ["pays £0.99", "collects £2.00", "pays £1.01", "£200.10"]
  expect tab.texts(css(".share .headline"))
    == ["1 of 2 sets finished", "1 of 1 set finished", "1 of 2 sets finished", "2 of 6 lots"]
  expect tab.texts(css(".payments li")) == ["Cy pays Ben £1.01", "Ann pays Ben £0.99"]
  expect tab.texts(css(".balance")) == ["£2.00 paid in = £2.00 paid out"]
}

test "saved lists that can't be read are reported" {
  tab = open_with(Lists { ..small_lists, members: "Ann" })
  expect tab.has_text(css("main"), "The saved lists have a mistake in them.")
}

// Reads a strip back as the spaces that are owned, gained and missing.
fn strip(tab: BrowserTab, label: Str) -> List<Text> {
  ["owned", "gained", "missing"].map(
    state => tab.texts(css("[aria-label=\"{label}\"] .{state}")).join(" ")
  )
}

test "the album marks each space as owned, gained or missing" {
  tab = open_with(small_lists)
  expect tab.is_visible("3 of 5 sets finished")
  expect strip(tab, "Ann's Birds") == ["1d 1s", "", "6d 9d"]
  expect strip(tab, "Ann's Ships, finished") == ["1c £5", "2c 5c", ""]
  expect strip(tab, "Ben's Birds, finished") == ["1d 9d 1s", "6d", ""]
  expect strip(tab, "Cy's Birds, finished") == ["6d 9d 1s", "1d", ""]
  expect strip(tab, "Cy's Ships") == ["2c 5c £5", "", "1c"]
  expect tab.count(css(".album .strip")) == 5 and tab.count(css(".album .finished")) == 3
  expect tab.texts(css(".album th")) == ["Set", "Ann", "Ben", "Cy"]
  expect tab.texts(css(".album td:nth-child(3) .gained")) == ["6d"]
  expect tab.texts(css(".album .contested")) == ["6d"]
}

test "an empty space says why it's empty" {
  tab = open_with(small_lists)
  expect tip(tab, "Ann's Birds", "6d")
    == "6d: It finishes Ben's set. Ann would still be 1 stamp short."
  expect tip(tab, "Ann's Birds", "9d") == "9d: The collection has no copy."
  expect tip(tab, "Cy's Ships", "1c")
    == "1c: Cy takes nothing below fine, and no copy is that good."
}

test "a contested lot has its reason beside it" {
  tab = open_with(small_lists)
  expect tab.is_visible("1 contested lot")
  expect tab.texts(css(".contests h3")) == ["Birds 6d"]
  expect tab.texts(css(".contests .facts")) == ["good · £16.00 → Ben"]
  expect tab.texts(css(".contests .reason"))
    == ["It finishes Ben's set. Ann would still be 1 stamp short."]
}

test "a save that's damaged is reported" {
  tab = open_blank_tab()
  tab.store(:local, "worksheet", "[")
  tab.visit("/")
  expect tab.has_text(css(".alert"), "couldn't be read") and tab.is_visible("Showing a sample club")
}

test "every section fits a phone" {
  tab = open_with(small_lists)
  tab.resize(360, 800)
  for section in ["Every lot", "Hand-out slips", "Albums"] {
    tab.click(role(:tab, section))
    expect not tab.overflows_horizontally(css("html"))
  }
}

test "the sample's first set shows whole on a phone's first screen" {
  set_time_limit(2m)
  tab = open_blank_tab()
  if each(false, true) { tab.add_touch_screen() }
  tab.resize(390, 800)
  tab.visit("/")
  wait_for_matcher()
  first_set = tab.bounding_box(css(".album tr", showing: "Aldermark 1887 Crowns"))
  expect first_set.height > 0.0 and first_set.y + first_set.height <= 800.0
  expect not tab.overflows_horizontally(css("html"))
}

test "clicking about at random breaks nothing" {
  set_time_limit(2m)
  open_with(small_lists).run_random_steps(80)
}

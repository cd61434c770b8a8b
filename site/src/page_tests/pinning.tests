// Making and removing pins, and what the page shows of them.
import test_tabs { css }
import ../fixtures/clubs { small_lists }
import ../fixtures/page { click_space, open_with, pin_from_album, wait_for_matcher }
import ../reading/lists { Lists }

with test_tabs

// With the 6d, Ann would be £16.99 over. Passing the spare 1s to Ben leaves her with £26.00 and him
// with £21.00, so Ben pays £3.00 and Cy £1.01.
const cost_of_6d: List<Text> = [
  "It cost 1 finished set.",
  "Lost: Ben's Birds",
  "1 other lot moved. Cash went from £2.00 to £4.01.",
]

test "a pin reruns the rest, and shows the sets and the cash that it cost" {
  tab = open_with(small_lists)
  tab.click("Pin Birds 6d")
  expect tab.texts(css(".choice small")) == ["needs it", "needs it", "already has it", "set aside"]
  tab.click("Pin to Ann")
  wait_for_matcher()
  expect tab.texts(css("dialog .effect p")) == cost_of_6d
  tab.click("Done")

  expect tab.texts(css(".pins .effect p")) == cost_of_6d
  expect tab.is_visible("Sets finished: 2 with pins, 3 without.")
  expect tab.texts(css(".payments li")) == ["Ben pays Ann £3.00", "Cy pays Ann £1.01"]
  expect tab.attribute(css(".album .lost"), "aria-label") == "Ben's Birds, lost to a pin"
  expect tab.texts(css(".album .space:has(.pin-mark)")) == ["6d"]
  expect tab.texts(css(".contests .reason")) == ["Pinned to Ann. Ben goes without."]

  tab.click("Unpin Birds 6d")
  wait_for_matcher()
  expect tab.is_visible("3 of 5 sets finished") and tab.count(css(".pins li")) == 0
}

test "pinning half of a pair takes the other half along" {
  tab = open_with(small_lists)
  pin_from_album(tab, "Ann's Ships", "2c", "Leftover pile")
  expect tab.texts(css(".pins h3")) == ["Ships 2c + 5c pair → Leftover pile"]
  expect tab.texts(css("[aria-label^=\"Ann's Ships\"] .missing")) == ["2c", "5c"]
  expect tab.texts(css(".share.owner-none .cash")) == ["£210.10"]
}

test "changing his mind before the rerun ends leaves just the last pin" {
  tab = open_with(small_lists)
  tab.click("Pin Birds 6d")
  tab.click("Pin to Cy")
  tab.double_click("Pin to Ann")
  wait_for_matcher()
  tab.press("escape")
  expect tab.texts(css(".pins h3")) == ["Birds 6d → Ann"]
  expect tab.texts(css(".pins .effect p")) == cost_of_6d
}

test "a pin and its cost survive later pins and a reload" {
  tab = open_with(small_lists)
  pin_from_album(tab, "Ann's Birds", "6d", "Ann")
  pin_from_album(tab, "Cy's Birds", "1d", "Cy")
  tab.reload()
  wait_for_matcher()
  expect tab.texts(css(".pins li:first-child .effect p")) == cost_of_6d
  expect tab.texts(css(".pins li:last-child .effect p"))
    == ["It cost no finished set.", "0 other lots moved. Cash stayed at £4.01."]
}

test "a stamp that isn't in the collection can't be pinned" {
  tab = open_with(small_lists)
  click_space(tab, "Ann's Birds", "9d")
  expect tab.has_text(css("dialog"), "there's nothing to pin") and tab.count(css(".choice")) == 0
}

test "pins still work when the browser can't save them" {
  tab = open_with(small_lists)
  tab.set_storage_full(true)
  pin_from_album(tab, "Ann's Birds", "6d", "Ann")
  pin_from_album(tab, "Cy's Birds", "1d", "Cy")
  expect tab.count(css(".pins li")) == 2
}

test "a pin that finishes someone else's set shows both sides" {
  tab = open_with(Lists { ..small_lists, gaps: small_lists.gaps.replace("6d, 9d", "6d") })
  pin_from_album(tab, "Ann's Birds", "6d", "Ann")
  expect tab.texts(css(".pins .effect p"))[..3]
    == ["It cost 1 finished set, and won 1.", "Lost: Ben's Birds", "Won: Ann's Birds"]
}

test "pinning a lot again is charged from the albums on show, and Unpin removes both pins" {
  tab = open_with(small_lists)
  tab.click("Pin Birds 6d")
  for owner in ["Ann", "Ben"] {
    tab.click("Pin to {owner}")
    wait_for_matcher()
  }

  expect tab.texts(css("dialog .effect p"))[..2]
    == ["It cost no finished set, and won 1.", "Won: Ben's Birds"]
  expect tab.has_text(css("dialog"), "on top of what pinning it earlier cost")
  expect tab.texts(css(".choice[aria-pressed=true] b")) == ["Ben"]
  tab.click("Done")
  expect tab.texts(css(".pins h3")) == ["Birds 6d → Ann", "Birds 6d → Ben"]
  expect tab.texts(css(".pins .replaced .effect p"))[1..] == cost_of_6d

  tab.click("Unpin Birds 6d")
  wait_for_matcher()
  expect tab.count(css(".pins li")) == 0
}

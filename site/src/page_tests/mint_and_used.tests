// A member who asks for mint, or for used, fills their gaps with nothing else.
import test_tabs { css, role }
import ../fixtures/clubs { lists_of }
import ../fixtures/page { click_space, open_with, tip, wait_for_matcher }

with test_tabs

test "the mint copy goes to the mint collector, and the used one to the used collector" {
  set_time_limit(2m)
  stamps = ["A, 1d, fine used, 5", "A, 1d, fine mint, 5"]
  tab = open_with(lists_of(["Ann, 50, mint", "Ben, 50, used"], stamps, [
    "Ann, A, 1d", "Ben, A, 1d",
  ]))
  expect tab.is_visible("2 of 2 sets finished") and tab.is_visible("Nobody owes anything.")
  tab.click(role(:tab, "Every lot"))
  expect tab.texts(css(".lots .owner-tag")) == ["Ben", "Ann"]
}

test "a copy of the wrong kind can make up a share or be pinned, but its space stays missing" {
  set_time_limit(2m)
  stamps = ["A, 1d, VFU, 5", "A, 2d, very fine, 5", "A, 3d, MNH, 5", "A, 4d, superb mint, 5"]
  tab = open_with(lists_of(["Ann, 50, very fine mint", "Ben, 50"], stamps, [
    "Ann, A, 1d, 2d, 3d, 4d",
  ]))
  expect tab.texts(css(".album .gained")) == ["4d"] and tab.is_visible("Nobody owes anything.")
  expect tab.texts(css(".share dd:last-child")) == ["£10.00", "£10.00"]
  for space in ["1d", "2d"] {
    expect tip(tab, "Ann's A", space)
      == "{space}: Ann takes only mint, and no copy is listed as mint."
  }

  expect tip(tab, "Ann's A", "3d")
    == "3d: Ann takes nothing below very fine, and no copy is that good."

  click_space(tab, "Ann's A", "3d")
  expect tab.texts(css(".choice small")).first() == "wants better"
  tab.click("Done")
  click_space(tab, "Ann's A", "1d")
  expect tab.texts(css(".choice small")).first() == "wants mint"
  tab.click("Pin to Ann")
  wait_for_matcher()
  expect tab.texts(css("dialog .facts")) == ["VFU · £5.00 → Ann"]
  tab.click("Done")
  expect tab.texts(css(".album .missing")) == ["1d", "2d", "3d"]
  expect tab.texts(css(".share dd:last-child")) == ["£10.00", "£10.00"]
}

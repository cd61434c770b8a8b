// Rerun, the cash limit and Undo, and that the pins outlast them.
import test_tabs { css, open_blank_tab, open_tab }
import ../fixtures/clubs { small_lists }
import ../fixtures/page { open_with, pin_from_album, wait_for_matcher }

with test_tabs

test "a pin survives every rerun" {
  tab = open_with(small_lists)
  pin_from_album(tab, "Ann's Birds", "6d", "Ann")
  for _ in 0..3 {
    tab.click("Rerun")
    wait_for_matcher()
    expect tab.texts(css(".contests .facts")) == ["good · £16.00 → Ann"]
  }

  expect tab.has_text(css(".toasts"), "The rerun came to the same division.")
}

test "a higher cash limit brings the rarity into a share" {
  tab = open_with(small_lists)

  // Ann's half of £260.01 is £130.01, which is £69.99 short of the rarity.
  for (limit, left_over) in [("69", "£200.10"), ("70", "£0.10")] {
    tab.type("Cash limit", limit)
    tab.press("enter")
    wait_for_matcher()
    expect tab.texts(css(".share.owner-none .cash")) == [left_over]
  }

  expect tab.texts(css(".share.owner-0 .cash")) == ["pays £69.99"]
}

test "a cash limit that makes no sense is turned down" {
  tab = open_with(small_lists)
  tab.type("Cash limit", each("0", "lots", ""))
  tab.press("tab")
  tab.reload()
  wait_for_matcher()
  expect tab.value("Cash limit") == "10"
}

test "the page says when the cash limit can't be met" {
  tab = open_with(small_lists)
  tab.type("Cash limit", "2")
  tab.press("enter")
  wait_for_matcher()
  expect tab.count(css(".alert")) == 0
  tab.type("Cash limit", "1")
  tab.press("enter")
  wait_for_matcher()
  expect tab.has_text(css(".alert"), "The cash is over the limit for Ben and Cy.")
}

test "a pin can be undone and redone" {
  tab = open_with(small_lists)
  expect tab.is_disabled("Undo")
  pin_from_album(tab, "Ann's Birds", "6d", "Ann")
  tab.press("ctrl+z")
  wait_for_matcher()
  expect tab.is_visible("3 of 5 sets finished") and tab.is_disabled("Undo")
  tab.click("Redo")
  wait_for_matcher()
  expect tab.is_visible("2 of 5 sets finished") and tab.is_disabled("Redo")
}

test "two tabs that pin at the same time keep both pins" {
  first = open_with(small_lists)
  second = open_tab("/")
  wait_for_matcher()
  first.click("Pin Birds 6d")
  second.click(css("[aria-label^=\"Cy's Birds\"] .gained"))
  first.click("Pin to Ann")
  second.click("Pin to Cy")
  wait_for_matcher()
  expect first.count(css(".pins li")) == 2 and second.count(css(".pins li")) == 2
  first.click("Done")
  expect first.is_disabled("Undo")
}

test "a lot's latest pin survives a rerun, a new cash limit and the unpinning of another lot" {
  tab = open_with(small_lists)
  pin_from_album(tab, "Cy's Birds", "1d", "Cy")
  pin_from_album(tab, "Ann's Birds", "6d", "Cy")
  pin_from_album(tab, "Ann's Birds", "6d", "Ann")
  tab.click("Rerun")
  tab.type("Cash limit", "20")
  tab.press("enter")
  tab.click("Unpin Birds 1d")
  wait_for_matcher()
  expect tab.texts(css(".pins li:not(.replaced) h3")) == ["Birds 6d → Ann"]
  expect tab.texts(css(".contests .facts")) == ["good · £16.00 → Ann"]
}

// The save is spelled out, since a change to how lots get their ids would strand everyone's pins.
test "pins that an earlier version saved still find their lots" {
  lists = `{"members":"Ann,1\nBen,1","stamps":"A,1d,Fine,1\nA,2d,fine,1,Pair A\nA,3d,fine,1,Pair A\nA,4d,fine,1\nA,4d,fine,2"}`
  pins = [
    `{"lot":{"single":["a\n1d\nfine",1]},"title":"","member":"Ann"}`,
    `{"lot":{"joined":"pair a"},"title":"","member":"Ben"}`,
    `{"lot":{"single":["a\n4d\nfine\n200",1]},"title":""}`,
  ]
  tab = open_blank_tab()
  tab.store(:local, "worksheet", `{"lists":` + lists + `,"pins":{"all":[` + pins.join(",") + `]}}`)
  tab.visit("/")
  wait_for_matcher()
  expect tab.texts(css(".pins h3"))
    == ["A 1d → Ann", "A 2d + 3d pair → Ben", "A 4d → Leftover pile"]
}

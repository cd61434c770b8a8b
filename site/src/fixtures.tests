import json
import test_tabs { BrowserTab, css, open_blank_tab, role, wait }
import ./reading/lists { Lists }
import ./sample/sample { sample_lists }
import ./worksheet { Worksheet }

// This club is small enough to divide by hand. The Ships £5 and the poor 1c are left over, which
// leaves £60.01 to share as £30.01, £18.00 and £12.00.
// - Ann gets the Ships pair, which finishes her set, and the Birds 1s that nobody needs: £31.00.
// - Ben gets the Birds 6d, which finishes his set: £16.00. Ann needs it too, but also lacks the 9d.
// - Cy gets the Birds 1d, which finishes his set: £13.01.
pub const small_lists = Lists {
  members: "Ann, 50\nBen, 30\nCy, 20, fine",
  stamps: """
    Birds, 1d, fine used, 13.01
    Birds, 6d, good, 16
    Birds, 1s, superb mint, 21
    Ships, 2c, fine, 4, pair
    Ships, 5c, fine, 6, pair
    Ships, £5, fine, 200
    Ships, 1c, poor, 0.10
    """,
  gaps: "Ann, Birds, 6d, 9d\nAnn, Ships, 2c, 5c\nBen, Birds, 6d\nCy, Birds, 1d\nCy, Ships, 1c",
  sets: "Birds, 1d, 6d, 9d, 1s\nShips, 1c, 2c, 5c, £5",
}

// Ann gets both As and Ben both Bs, and Ann pays Ben £2.
pub const two_sets = Lists {
  members: "Ann, 50\nBen, 50",
  stamps: "A, 1d, fine, 12\nA, 2d, fine, 8\nB, 1d, fine, 10\nB, 2d, fine, 6",
  gaps: "Ann, A, 1d, 2d\nBen, B, 1d, 2d",
}

pub fn open_with(lists: Lists) -> BrowserTab { open_saved(Worksheet { lists }) }

pub fn open_saved(sheet: Worksheet) -> BrowserTab {
  tab = open_blank_tab()
  tab.store(:local, "worksheet", json.encode(sheet))
  tab.visit("/")
  wait_for_matcher()
  tab
}

pub fn wait_for_matcher() { wait(100ms) }

pub fn click_space(tab: BrowserTab, page: Str, space: Str) {
  tab.click(css("[aria-label^=\"{page}\"] .space", text: space))
}

pub fn pin(tab: BrowserTab, page: Str, space: Str, owner: Str) {
  click_space(tab, page, space)
  tab.click("Pin to {owner}")
  wait_for_matcher()
  tab.click("Done")
}

pub fn tip(tab: BrowserTab, page: Str, space: Str) -> Text? {
  tab.attribute(css("[aria-label^=\"{page}\"] .space", text: space), "data-tip")
}

// A lot that nobody needs has no space to choose in the albums.
pub fn pin_from_table(tab: BrowserTab, lot: Str, owner: Str) {
  tab.click(role(:tab, "Every lot"))
  tab.type(css("input[type=search]"), lot)
  wait_for_matcher()
  tab.click("Pin {lot}")
  tab.click("Pin to {owner}")
  wait_for_matcher()
  tab.click("Done")
  tab.click(role(:tab, "Albums"))
}

pub fn fill(tab: BrowserTab, list: Str, text: Str) {
  tab.click(role(:tab, list))
  tab.type("List of {list.lower_ascii()}", text)
}

pub fn divide(tab: BrowserTab) { click_and_wait(tab, "Divide") }

pub fn edit_list(tab: BrowserTab, list: Str, text: Str) {
  tab.click("Edit lists")
  fill(tab, list, text)
  divide(tab)
}

pub fn click_and_wait(tab: BrowserTab, label: Str) {
  tab.click(label)
  wait_for_matcher()
}

// This leaves the slips on show.
pub fn hand_out_slips(tab: BrowserTab, names: [Str]) {
  tab.click(role(:tab, "Hand-out slips"))
  for name in names { tab.click("Hand out all of {name}'s slip") }

  wait_for_matcher()
}

// The lots under one heading of a member's slip.
pub fn on_slip(tab: BrowserTab, member: Int, heading: Str) -> List<Text> {
  tab.texts(css(".slip.owner-{member} [aria-label=\"{heading}\"] li"))
}

// Hands out every slip of the sample, and marks its four payments as paid.
pub fn open_finished_sample() -> BrowserTab {
  tab = open_with(sample_lists())
  hand_out_slips(tab, ["Agnes", "Bertram", "Cressida", "Dev", "Winifred"])
  for _ in 0..4 {
    tab.click(css(".due li:first-child input"))
    wait_for_matcher()
  }

  tab
}

import json
import test_tabs { BrowserTab, css, open_blank_tab, role, wait }
import ./desk { Worksheet }
import ./reading/lists { Lists }

// This club is small enough to divide by hand. The Ships £5 and the poor 1c are left over, which
// leaves £60.01 to share as £30.01, £18.00 and £12.00.
// - Ann gets the Ships pair, which finishes her set, and the Birds 1s that nobody needs: £31.00.
// - Ben gets the Birds 6d, which finishes his set: £16.00. Ann needs it too, but also lacks the 9d.
// - Cy gets the Birds 1d, which finishes his set: £13.01.
pub const small_lists = Lists {
  members: "Ann, 50\nBen, 30\nCy, 20, fine",
  stamps: """
    Birds, 1d, fine used, 13.01
    Birds, 6d, good, 16
    Birds, 1s, superb mint, 21
    Ships, 2c, fine, 4, pair
    Ships, 5c, fine, 6, pair
    Ships, £5, fine, 200
    Ships, 1c, poor, 0.10
    """,
  gaps: "Ann, Birds, 6d, 9d\nAnn, Ships, 2c, 5c\nBen, Birds, 6d\nCy, Birds, 1d\nCy, Ships, 1c",
  sets: "Birds, 1d, 6d, 9d, 1s\nShips, 1c, 2c, 5c, £5",
}

pub fn open_with(lists: Lists) -> BrowserTab { open_saved(Worksheet { lists }) }

pub fn open_saved(sheet: Worksheet) -> BrowserTab {
  tab = open_blank_tab()
  tab.store(:local, "worksheet", json.encode(sheet))
  tab.visit("/")
  wait_for_matcher()
  tab
}

pub fn wait_for_matcher() { wait(100ms) }

pub fn click_space(tab: BrowserTab, page: Str, space: Str) {
  tab.click(css("[aria-label^=\"{page}\"] .space", text: space))
}

pub fn pin(tab: BrowserTab, page: Str, space: Str, owner: Str) {
  click_space(tab, page, space)
  tab.click("Pin to {owner}")
  wait_for_matcher()
  tab.click("Done")
}

pub fn tip(tab: BrowserTab, page: Str, space: Str) -> Text? {
  tab.attribute(css("[aria-label^=\"{page}\"] .space", text: space), "data-tip")
}

// A lot that nobody needs has no space to choose in the albums.
pub fn pin_from_table(tab: BrowserTab, lot: Str, owner: Str) {
  tab.click(role(:tab, "Every lot"))
  tab.type(css("input[type=search]"), lot)
  wait_for_matcher()
  tab.click("Pin {lot}")
  tab.click("Pin to {owner}")
  wait_for_matcher()
  tab.click("Done")
  tab.click(role(:tab, "Albums"))
}

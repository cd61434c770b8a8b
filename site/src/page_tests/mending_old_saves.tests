// An earlier build saved lists that are now in error. Their pins have to outlast the mending.
import test_tabs { css, role }
import ../fixtures/clubs { lists_of }
import ../fixtures/commitments { commitments_in }
import ../fixtures/page { open_saved, wait_for_matcher }
import ../reading/lists { Lists }
import ../rules/lots { LotId }
import ../rules/pins { Pin }
import ../worksheet { Worksheet }

const members = ["Ann, 50", "Ben, 50"]
const with_total = ["Name, Stake", "Ann, 50", "Ben, 50", "Total, 100"]

fn pinned_to_ben(lists: Lists, lot: LotId) -> Worksheet {
  var sheet = Worksheet { lists }
  sheet.pins.add(Pin { lot, title: "", member: "Ben" })
  sheet
}

test "a saved total asks to be deleted, and then the real members have it all" with test_tabs {
  set_time_limit(2m)
  stamps = ["A, 1d, fine, 10", "A, 2d, fine, 10", "A, 3d, fine, 10", "A, 4d, fine, 10"]
  var sheet = pinned_to_ben(lists_of(with_total, stamps, []), :single("a\n1d\nfine", 1))
  sheet.pins.add(Pin { lot: :single("a\n2d\nfine", 1), title: "A 2d", member: "Total" })
  tab = open_saved(sheet)
  expect tab.has_text(css("main"), "The saved lists have a mistake in them.")
  tab.click("Edit lists")
  tab.click("Divide")
  expect tab.texts(css(".problems li"))
    == ["Line 4: “Total” looks like a total, and not a member. Delete this line."]

  tab.type("List of members", with_total[..3].join("\n"))
  tab.click("Divide")
  wait_for_matcher()
  expect tab.texts(css(".share dd:last-child")) == ["£20.00", "£20.00"]
  expect tab.has_text(css(".pins li:last-child"), "This member is no longer in the list.")
  tab.click(role(:tab, "Every lot"))
  expect tab.has_text(css(".lots tr", showing: "1d"), "Pinned to Ben.")
}

test "a pin follows its lot if the stamps are edited as a total is deleted" {
  var sheet = pinned_to_ben(lists_of(with_total, ["A, 1d, fine, 5"], []), :single("a\n1d\nfine", 1))
  sheet.set_lists(lists_of(members, ["A, 1d, fine, 4", "A, 1d, fine, 5"], []))
  expect commitments_in(sheet).pinned_to == [none, :member(1)]
}

test "a pin follows a stamp that had to stop saying both mint and used" {
  saved = lists_of(members, ["A, 1d, mint used, 5", "A, 1d, mint, 7"], [])
  mended = lists_of(members, ["A, 1d, {each("mint", "used", "fine")}, 5", "A, 1d, mint, 7"], [])
  var sheets = ["mint used", "mint"].map(it => pinned_to_ben(saved, :single("a\n1d\n{it}", 1)))
  for edit sheet in sheets { sheet.set_lists(mended) }
  expect commitments_in(sheets[0]).pinned_to == [:member(1), none]
  expect commitments_in(sheets[1]).pinned_to == [none, :member(1)]
}

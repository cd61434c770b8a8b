// The table of every lot, its download, and the printed slips.
import test_tabs { css, role }
import ../fixtures/clubs { small_lists }
import ../fixtures/page { open_with, wait_for_matcher }

with test_tabs

test "every lot is in the table once, and a leftover can be pinned from there" {
  tab = open_with(small_lists)
  tab.click(role(:tab, "Every lot"))
  expect tab.texts(css(".lots td:nth-child(2)")) == ["1d", "6d", "1s", "2c + 5c pair", "£5", "1c"]
  expect tab.texts(css(".lots td:nth-child(4)")).join(" ")
    == "£13.01 £16.00 £21.00 £10.00 £200.00 £0.10"
  expect tab.texts(css(".lots .owner-tag"))
    == ["Cy", "Ben", "Ann", "Ann", "Leftover pile", "Leftover pile"]

  tab.click("Pin Ships £5")
  tab.click("Pin to Cy")
  wait_for_matcher()
  tab.click("Done")

  // Cy gets nothing else, and his fifth of £260.01 is £52.00.
  expect tab.texts(css(".share.owner-2 .cash")) == ["pays £148.00"]
  expect tab.is_visible("£148.00 paid in = £148.00 paid out")
}

test "the download has every lot with its owner and reason" {
  tab = open_with(small_lists)
  tab.click(role(:tab, "Every lot"))
  tab.click("Download all")

  // A test's tab drops the byte-order mark, so lot_rows.stet checks for that.
  expect tab.downloads()[0].text().lines() == [
    "Set,Lot,Condition,Value,Goes to,Why,Handed out",
    "Birds,1d,fine used,13.01,Cy,It finishes Cy's set.,No",
    "Birds,6d,good,16.00,Ben,It finishes Ben's set. Ann would still be 1 stamp short.,No",
    "Birds,1s,superb mint,21.00,Ann,It makes up Ann's share.,No",
    // The writer quotes this row, so that a spreadsheet can't take its + for a formula.
    `"Ships","2c + 5c pair","fine","10.00","Ann","It finishes Ann's set.","No"`,
    "Ships,£5,fine,200.00,Leftover pile,It's worth more than any share has room for.,No",
    "Ships,1c,poor,0.10,Leftover pile,It's a poor copy that nobody would mount.,No",
  ]
}

test "each slip has its member's stamps, payments and finished sets" {
  tab = open_with(small_lists)
  tab.click(role(:tab, "Hand-out slips"))
  expect tab.texts(css(".slip.owner-0 :is(li, p)")) == [
    "Birds 1s superb mint £21.00",
    "Ships 2c + 5c pair fine £10.00",
    "2 lots worth £31.00",
    "Pay £0.99 to Ben.",
    "This finishes Ships.",
  ]
  expect tab.texts(css(".slip.owner-1 p")) == [
    "1 lot worth £16.00",
    "Collect £1.01 from Cy.",
    "Collect £0.99 from Ann.",
    "This finishes Birds.",
  ]
  expect tab.texts(css(".slip.owner-none li")) == ["Ships £5 fine £200.00", "Ships 1c poor £0.10"]
}

test "the download waits for a pin that has just been made" {
  tab = open_with(small_lists)
  tab.click(role(:tab, "Every lot"))
  for button in ["Pin Birds 6d", "Pin to Cy", "Done"] { tab.click(button) }
  expect tab.is_disabled("Download all")
  wait_for_matcher()
  tab.click("Download all")
  expect tab.downloads()[0].text().contains("Birds,6d,good,16.00,Cy,")
}

test "after any change, nothing is printed or downloaded until the page has caught up" {
  set_time_limit(2m)
  tab = open_with(small_lists)
  (section, button) = each(("Every lot", "Download all"), ("Hand-out slips", "Print"))
  tab.click(role(:tab, section))
  for change in ["Rerun", "Undo", "Redo", "Edit lists"] {
    tab.click(change)
    if change == "Edit lists" {
      tab.type("List of stamps", "Birds, 1d, fine, 1")
      tab.click("Divide")
    }

    expect tab.is_disabled(button)
    wait_for_matcher()
    expect tab.is_enabled(button)
  }
}

test "the browser's own Print leaves out slips that are out of date" {
  tab = open_with(small_lists)
  tab.click(role(:tab, "Hand-out slips"))
  tab.click("Rerun")
  tab.set_printing(true)
  expect not tab.is_visible("Pay £0.99 to Ben.")
  wait_for_matcher()
  expect tab.is_visible("Pay £0.99 to Ben.")
}

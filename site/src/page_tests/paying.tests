// Ticking payments, and what is still to pay after a change.
import test_tabs { BrowserTab, css, open_tab, role }
import ../fixtures/clubs { small_lists, two_sets }
import ../fixtures/page {
  click_and_wait, divide, edit_list, fill, hand_out_slips, on_slip, open_finished_sample, open_with,
  pin_from_table, wait_for_matcher,
}
import ../sample/sample { sample_lists }

with test_tabs

const first_payment = "Paid: £2.00 from Ann to Ben"

fn due(tab: BrowserTab) -> List<Text> { tab.texts(css(".due li")) }

fn made(tab: BrowserTab) -> List<Text> { tab.texts(css(".made li")) }

fn open_all_square() -> BrowserTab {
  tab = open_with(two_sets)
  hand_out_slips(tab, ["Ann", "Ben"])
  click_and_wait(tab, first_payment)
  tab
}

test "a payment stays as it was made when a lot is revalued, and money is sent back" {
  set_time_limit(2m)
  tab = open_all_square()
  expect tab.is_visible("Nothing is still to pay.")
  expect tab.texts(css(".share .cash")) == ["all square", "all square", "£0.00"]

  edit_list(tab, "Stamps", two_sets.stamps.replace("10", "20"))
  expect on_slip(tab, 1, "Handed out") == ["B 1d fine £20.00", "B 2d fine £6.00"]
  expect made(tab) == ["Ann paid Ben £2.00"] and due(tab) == ["Ben pays Ann £5.00"]
  expect tab.texts(css(".share .cash"))[..2] == ["£5.00 still to collect", "£5.00 still to pay"]
  expect tab.texts(css(".share.owner-0 :is(dt, dd)"))[2..].join(" ")
    == "Fair share £23.00 Gets in stamps £20.00 Has paid £2.00"
  expect tab.texts(css(".share.owner-1 :is(dt, dd)"))[2..].join(" ")
    == "Fair share £23.00 Gets in stamps £26.00 Has been paid £2.00"
  expect tab.texts(css(".slip.owner-0 p"))[1..3]
    == ["Already paid £2.00 to Ben.", "Collect £5.00 from Ben."]
  expect tab.texts(css(".slip.owner-1 p"))[1..3]
    == ["Already collected £2.00 from Ann.", "Pay £5.00 to Ann."]

  click_and_wait(tab, first_payment)
  expect made(tab).is_empty() and due(tab) == ["Ben pays Ann £3.00"]
}

test "a stamp that turns up late is all that's still to go, and has a payment of its own" {
  set_time_limit(2m)
  tab = open_all_square()
  edit_list(tab, "Stamps", two_sets.stamps + "\nC, 1d, fine, 4")
  expect on_slip(tab, 0, "Still to go").is_empty()
    and on_slip(tab, 1, "Still to go") == ["C 1d fine £4.00"]
  expect due(tab) == ["Ben pays Ann £2.00"]

  click_and_wait(tab, "Paid: £2.00 from Ben to Ann")
  tab.reload()
  wait_for_matcher()
  expect made(tab) == ["Ann paid Ben £2.00", "Ben paid Ann £2.00"] and due(tab).is_empty()

  // The row that moves up mustn't look as if it had been unticked too.
  click_and_wait(tab, first_payment)
  expect made(tab) == ["Ben paid Ann £2.00"] and tab.is_checked(css(".made input"))
  expect due(tab) == ["Ann pays Ben £2.00"] and not tab.is_checked(css(".due input"))
}

test "a member who has paid or been paid can be respelled, but not renamed" {
  set_time_limit(2m)
  tab = open_with(two_sets)
  click_and_wait(tab, first_payment)
  edit_list(tab, "Members", "ben, 50\nANN, 50")
  expect made(tab) == ["ANN paid ben £2.00"] and due(tab).is_empty()

  name = each("ANN", "ben")
  tab.click("Edit lists")
  fill(tab, "Gaps", "")
  fill(tab, "Members", "ben, 50\nANN, 50".replace(name, "Cy"))
  divide(tab)
  expect tab.texts(css(".refusals span"))
    == ["{name} can't be removed or renamed until you unmark the £2.00 that ANN paid ben."]
  tab.click("Unmark")
  divide(tab)
  expect tab.texts(css(".share h2")).has("Cy") and made(tab).is_empty()
}

test "two tabs that mark payments at the same time mark each once" {
  (first, second) = (open_with(small_lists), open_tab("/"))
  wait_for_matcher()
  first.click("Paid: £0.99 from Ann to Ben")
  second.click("Paid: £0.99 from Ann to Ben")
  second.click("Paid: £1.01 from Cy to Ben")
  wait_for_matcher()
  expect made(first) == ["Ann paid Ben £0.99", "Cy paid Ben £1.01"] and due(first).is_empty()
}

test "once the sample is handed out and paid for, a correction of 5p moves no lot" {
  set_time_limit(3m)
  tab = open_finished_sample()
  (slips, paid) = (tab.texts(css(".slip li")), made(tab))
  tab.click("Edit lists")
  tab.type("List of stamps", "")
  tab.paste(
    "List of stamps",
    sample_lists().stamps.replace("½d, good used, 1.80", "½d, good used, 1.85"),
  )
  divide(tab)
  expect tab.texts(css(".slip li"))
    == slips.map(line => line.replace("Crowns ½d good used £1.80", "Crowns ½d good used £1.85"))
  expect made(tab) == paid and paid.size == 4
  expect due(tab).sorted() == ["Bertram", "Cressida", "Dev"].map(name => "Agnes pays {name} £0.01")
  tab.click(role(:tab, "Albums"))
  expect tab.is_visible("31 of 58 sets finished")
}

test "once the sample is handed out and paid for, pinning the rarity only costs cash" {
  set_time_limit(3m)
  tab = open_finished_sample()
  pin_from_table(tab, "Aldermark 1887 Crowns £1", "Agnes")
  expect tab.texts(css(".pins .effect p"))[..2]
    == ["It cost no finished set, and won 1.", "Won: Agnes's Aldermark 1887 Crowns"]
  expect tab.texts(css(".pins .effect p"))[2].starts_with("0 other lots moved.")
  expect tab.texts(css(".share.owner-0 .cash")) == ["£411.68 still to pay"]
  expect due(tab) == [
    "Agnes pays Bertram £148.80",
    "Agnes pays Cressida £119.04",
    "Agnes pays Dev £79.36",
    "Agnes pays Winifred £64.48",
  ]
  expect tab.has_text(css(".alert"), "The cash is over the limit")
  expect tab.has_text(css(".alert"), "So can the lots that have been handed out.")
}

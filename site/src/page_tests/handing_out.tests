// Marking lots as handed out, taking them back, and the edits that are refused meanwhile.
import test_tabs { BrowserTab, css, open_tab, role }
import ../fixtures/clubs { small_lists, two_sets }
import ../fixtures/page {
  click_and_wait, click_space, divide, edit_list, fill, hand_out_slips, on_slip, open_with,
  pin_from_album, tip, wait_for_matcher,
}

with test_tabs

const both_as: List<Text> = ["A 1d fine £12.00", "A 2d fine £8.00"]
const both_bs: List<Text> = ["B 1d fine £10.00", "B 2d fine £6.00"]

fn counts(tab: BrowserTab) -> List<Text> { tab.texts(css(".share .handed-out")) }

test "a slip that's handed out stays with its member when the gaps change" {
  set_time_limit(2m)
  tab = open_with(two_sets)
  hand_out_slips(tab, ["Ann"])
  expect on_slip(tab, 0, "Handed out") == both_as and on_slip(tab, 1, "Still to go") == both_bs
  expect counts(tab) == ["2 of 2 lots handed out", "0 of 2 lots handed out"]

  tab.click(role(:tab, "Albums"))
  edit_list(tab, "Gaps", "Ben, A, 1d, 2d\nBen, B, 1d, 2d")
  for step in ["edit", "rerun", "reload"] {
    if step == "rerun" { tab.click("Rerun") }
    if step == "reload" { tab.reload() }
    wait_for_matcher()
    expect counts(tab) == ["2 of 2 lots handed out", "0 of 2 lots handed out"]
    expect tab.texts(css(".payments li")) == ["Ann pays Ben £2.00"]
    for space in ["1d", "2d"] {
      expect tip(tab, "Ben's A", space) == "{space}: It's been handed out to Ann. Ben goes without."
    }
  }

  // Taking the lots back moves nothing, so it's the next rerun that gives Ben the A 2d.
  tab.click(role(:tab, "Hand-out slips"))
  tab.click("Take back all of Ann's slip")
  tab.reload()
  wait_for_matcher()
  expect tab.texts(css(".contests .owner-tag")) == ["Ann", "Ann"]
  click_and_wait(tab, "Rerun")
  expect tab.texts(css("[aria-label=\"Ben's A\"] .gained")) == ["2d"]
}

test "an edit that would lose a handed-out lot or its holder is refused, and the typing is kept" {
  set_time_limit(2m)
  tab = open_with(two_sets)
  hand_out_slips(tab, ["Ann"])
  saved = tab.stored(:local, "worksheet")
  harm = "has been handed out to Ann, and this edit would remove it, or change its stamps or their conditions. Take it back first."
  (first, second) = ("A 1d (fine, £12.00)", "A 2d (fine, £8.00)")
  edits: List<(Text, List<Text>)> = [
    (two_sets.stamps.replace("A, 1d, fine, 12\n", ""), ["{first} {harm}"]),
    (two_sets.stamps.replace("fine, 12", "good, 12"), ["{first} {harm}"]),
    (
      two_sets.stamps.replace("12", "12, pair").replace("8", "8, pair"),
      ["{first} {harm}", "{second} {harm}"],
    ),
  ]
  tab.click("Edit lists")
  for (stamps, messages) in edits {
    fill(tab, "Stamps", stamps)
    divide(tab)
    expect tab.texts(css(".refusals span")) == messages and tab.value("List of stamps") == stamps
  }

  fill(tab, "Stamps", two_sets.stamps)
  fill(tab, "Members", two_sets.members.replace("Ann", "Anne"))
  fill(tab, "Gaps", two_sets.gaps.replace("Ann", "Anne"))
  divide(tab)
  expect tab.texts(css(".refusals span")) == [
    "Ann can't be removed or renamed until you take back what's been handed out to them: {first}; {second}.",
  ]
  expect tab.value("List of members") == "Anne, 50\nBen, 50"
  expect tab.stored(:local, "worksheet") == saved
}

test "handed-out lots can be moved and their holder respelled, and deleted once taken back" {
  set_time_limit(2m)
  tab = open_with(two_sets)
  hand_out_slips(tab, ["Ann"])
  edit_list(tab, "Stamps", two_sets.stamps.lines().reversed().join("\n"))
  edit_list(tab, "Members", "ANN, 50\nBen, 50")
  expect tab.texts(css(".slip.owner-0 h2")) == ["ANN"]
  expect on_slip(tab, 0, "Handed out") == both_as.reversed()

  without_it = two_sets.stamps.replace("A, 1d, fine, 12\n", "")
  if each(true, false) {
    click_and_wait(tab, "Handed out: A 1d")
    edit_list(tab, "Stamps", without_it)
  } else {
    edit_list(tab, "Stamps", without_it)
    tab.click("Take back")
    divide(tab)
  }

  expect tab.count(css("dialog")) == 0 and tab.count(css(".slip li")) == 3
  expect on_slip(tab, 0, "Handed out") == ["A 2d fine £8.00"]
}

test "a handed-out lot outlasts its pin, and can only be pinned once it's taken back" {
  set_time_limit(2m)
  tab = open_with(two_sets)
  pin_from_album(tab, "Ann's A", "1d", "Ann")
  hand_out_slips(tab, ["Ann"])
  click_and_wait(tab, "Unpin A 1d")
  expect on_slip(tab, 0, "Handed out") == both_as

  tab.click(role(:tab, "Albums"))
  click_space(tab, "Ann's A", "1d")
  expect tab.is_disabled("Pin to Ben")
    and tab.is_visible("It can't be pinned until it's taken back.")
  click_and_wait(tab, "Handed out: A 1d")
  expect counts(tab) == ["1 of 2 lots handed out", "0 of 2 lots handed out"]
  expect tab.texts(css(".payments li")) == ["Ann pays Ben £2.00"]

  click_and_wait(tab, "Pin to Ben")
  tab.click("Done")
  expect counts(tab) == ["1 of 1 lot handed out", "0 of 3 lots handed out"]
  expect tab.texts(css(".payments li")) == ["Ben pays Ann £10.00"]
  expect tab.texts(css(".pins .danger")) == ["Lost: Ann's A"]
}

test "a pin whose member comes back too late waits, and can be made again" {
  set_time_limit(2m)
  with_cy = two_sets.members + "\nCy, 1"
  tab = open_with(two_sets)
  edit_list(tab, "Members", with_cy)
  pin_from_album(tab, "Ann's A", "1d", "Cy")
  edit_list(tab, "Members", two_sets.members)
  hand_out_slips(tab, ["Ann"])
  edit_list(tab, "Members", with_cy)
  expect tab.texts(css(".pins .effect"))
    == ["This pin waits, because the lot has been handed out to Ann."]

  click_and_wait(tab, "Handed out: A 1d")
  expect on_slip(tab, 0, "Still to go") == ["A 1d fine £12.00"]
  expect tab.has_text(css(".pins"), "It will hold again after a rerun.")
  tab.click(role(:tab, "Albums"))
  pin_from_album(tab, "Ann's A", "1d", "Cy")
  expect tab.texts(css(".contests .facts")).first() == "fine · £12.00 → Cy"
}

test "the printed slips, the table and its download say what's out, and no leftover can be" {
  set_time_limit(2m)
  tab = open_with(small_lists)
  tab.click(role(:tab, "Hand-out slips"))
  click_and_wait(tab, "Handed out: Birds 1s")
  expect tab.count(css(".slip.owner-none :is(input, button)")) == 0
  tab.set_printing(true)
  expect tab.texts(css(".slip.owner-0 :is(h3, li)")) == [
    "Still to go",
    "Ships 2c + 5c pair fine £10.00",
    "Handed out",
    "Birds 1s superb mint £21.00",
  ]

  tab.set_printing(false)
  tab.click(role(:tab, "Every lot"))
  expect tab.texts(css(".lots th:last-child")) == ["Handed out"]
  expect tab.texts(css(".lots td:last-child")) == ["No", "No", "Yes", "No", "No", "No"]
  tab.click("Download all")
  expect tab.downloads()[0].text().lines()[3]
    == "Birds,1s,superb mint,21.00,Ann,It's been handed out to Ann.,Yes"

  click_and_wait(tab, "Undo")
  expect not tab.texts(css(".lots td:last-child")).has("Yes")
}

test "nothing is handed out from a division that's about to change" {
  tab = open_with(two_sets)
  tab.click(role(:tab, "Hand-out slips"))
  tab.click("Rerun")
  expect tab.is_disabled("Hand out all of Ann's slip") and tab.is_disabled("Handed out: B 1d")
  wait_for_matcher()
  expect tab.is_enabled("Hand out all of Ann's slip") and tab.is_enabled("Handed out: B 1d")
}

test "what one tab hands out, another can't pin or edit away" {
  set_time_limit(2m)
  (first, second, third) = (open_with(two_sets), open_tab("/"), open_tab("/"))
  wait_for_matcher()
  second.click("Edit lists")
  fill(second, "Stamps", two_sets.stamps.replace("A, 1d, fine, 12\n", ""))
  click_space(third, "Ann's A", "2d")
  hand_out_slips(first, ["Ann"])
  divide(second)
  expect second.count(css(".refusals li")) == 1 and third.is_disabled("Pin to Ben")
  expect on_slip(first, 0, "Handed out") == both_as
}

// Pasting and editing the lists, in one tab or two, and what an edit does to a pin.
import test_tabs { BrowserTab, css, open_tab, role, wait }
import ../fixtures/clubs { small_lists }
import ../fixtures/page { divide, edit_list, fill, open_with, pin_from_album, wait_for_matcher }
import ../reading/lists { ListKind }

with test_tabs

test "a new collection is pasted in and divided, and Undo brings the old one back" {
  tab = open_with(small_lists)
  pin_from_album(tab, "Ann's Birds", "6d", "Ann")
  tab.click("Paste a new collection")
  tab.paste(
    "List of stamps",
    "Set\tStamp\tCondition\tValue\nOwls\t1d\tFine\t£3\nOwls\t2d\tGood\t£5.50",
  )
  fill(tab, "Members", "Di, 10\nEd, 10")
  fill(tab, "Gaps", "Di, Owls, 2d")
  wait(1s)
  expect tab.is_visible("2 stamps worth £8.50, for 2 members.")
  divide(tab)
  expect tab.texts(css(".payments li")) == ["Di pays Ed £1.25"] and tab.count(css(".pins li")) == 0

  tab.click("Undo")
  wait_for_matcher()
  expect tab.is_visible("Sets finished: 2 with pins, 3 without.")
}

test "a mistake is shown by its line, and nothing is divided until it's mended" {
  tab = open_with(small_lists)
  tab.click("Edit lists")
  fill(tab, "Gaps", "Ann, Birds, 6d\nBem, Birds, 6d")
  tab.click(role(:tab, "Sets"))
  divide(tab)
  expect tab.texts(css(".problems li")) == ["Line 2: Bem isn't in the list of members."]
  tab.type("List of gaps", "")
  divide(tab)
  expect tab.is_visible("Nobody has listed a gap, so the stamps are shared by value alone.")
}

test "half-finished edits aren't thrown away without asking" {
  tab = open_with(small_lists)
  tab.click("Edit lists")
  fill(tab, "Members", "Ann")
  tab.press_in("Divide", "escape")
  tab.click("Keep editing")
  expect tab.value("List of members") == "Ann"
  tab.click("Cancel")
  tab.click("Discard")
  expect tab.count(css("dialog")) == 0 and tab.is_disabled("Undo")
}

test "a pin follows its stamp when the list is reordered and revalued" {
  set_time_limit(2m)
  tab = open_with(small_lists)
  pin_from_album(tab, "Ann's Birds", "6d", "Ann")
  edit_list(tab, "Stamps", small_lists.stamps.replace("16", "15").lines().reversed().join("\n"))
  edit_list(tab, "Members", small_lists.members.lines().reversed().join("\n"))
  expect tab.texts(css(".contests .facts")) == ["good · £15.00 → Ann"]
}

test "a pin waits while its stamp is out of the list" {
  set_time_limit(2m)
  tab = open_with(small_lists)
  pin_from_album(tab, "Ann's Birds", "6d", "Ann")
  edit_list(tab, "Stamps", small_lists.stamps.replace("Birds, 6d, good, 16", ""))
  expect tab.has_text(css(".pins"), "This lot has changed or left the list.")
  edit_list(tab, "Stamps", small_lists.stamps)
  expect tab.has_text(css(".pins"), "Lost: Ben's Birds")
}

test "a pin on a pair holds when the pair turns out to be a block" {
  set_time_limit(2m)
  tab = open_with(small_lists)
  pin_from_album(tab, "Ann's Ships", "2c", "Ben")
  edit_list(tab, "Stamps", small_lists.stamps + ", pair")
  expect tab.texts(css(".pins h3")) == ["Ships 2c + 5c + 1c block of 3 → Ben"]
}

test "a list can be opened from a file" {
  tab = open_with(small_lists)
  tab.click("Edit lists")
  tab.add_file("stamps.csv", "text/csv", "\u{feff}Birds,1d,fine,2\r\n".bytes)
  tab.type(css("input[type=file]"), "stamps.csv")
  wait(1s)
  expect tab.is_visible("1 stamp worth £2.00, for 3 members.")
}

test "a file whose lines end in a carriage return alone keeps all its stamps" {
  tab = open_with(small_lists)
  tab.click("Edit lists")
  tab.add_file("stamps.csv", "text/csv", "Birds,1d,fine,2\rBirds,6d,fine,3\r".bytes)
  tab.type(css("input[type=file]"), "stamps.csv")
  wait(1s)
  expect tab.is_visible("2 stamps worth £5.00, for 3 members.")
}

test "a mistake after a line break that the field doesn't show is still reported" {
  tab = open_with(small_lists)
  edit_list(tab, "Stamps", "Birds, 1d, fine, 2\u{2028}Birds, 6d, fine")
  expect tab.texts(css(".problems li")) == ["Line 2: The value is missing."]
}

test "a pin holds when another copy of its stamp is added" {
  tab = open_with(small_lists)
  pin_from_album(tab, "Ann's Birds", "6d", "Cy")
  edit_list(tab, "Stamps", small_lists.stamps + "\nBirds, 6d, good, 2")
  expect tab.texts(css(".contests .reason")).first() == "Pinned to Cy. Ann goes without."
  expect tab.texts(css(".contests .facts")).first() == "good · £16.00 → Cy"
}

test "a pin stays with its pair when the label is given to another" {
  set_time_limit(2m)
  tab = open_with(small_lists)
  pin_from_album(tab, "Ann's Ships", "2c", "Ben")
  new_pair = "\nBirds, 9d, good, 2, pair".repeat(2)
  edit_list(tab, "Stamps", small_lists.stamps.replace("pair", "pair 2") + new_pair)
  expect tab.texts(css(".pins h3")) == ["Ships 2c + 5c pair → Ben"]
  expect tab.has_text(css(".pins"), "Lost: Ann's Ships")
}

test "a pin holds when its member's name is put in capitals" {
  tab = open_with(small_lists)
  pin_from_album(tab, "Ann's Birds", "6d", "Ann")
  edit_list(tab, "Members", small_lists.members.replace("Ann", "ANN"))
  expect tab.texts(css(".contests .facts")) == ["good · £16.00 → ANN"]
}

test "a reload asks before it throws away lists that haven't been divided" {
  tab = open_with(small_lists)
  tab.click("Paste a new collection")
  fill(tab, "Members", "Di, 10")
  tab.reload()
  expect tab.browser_messages() == ["Leave site?"]
}

test "two tabs that edit different lists keep both edits" {
  set_time_limit(2m)
  first = open_with(small_lists)
  second = open_tab("/")
  first.click("Edit lists")
  fill(first, "Gaps", "Ann, Birds, 6d")
  edit_list(second, "Members", small_lists.members + "\nDi, 1")
  divide(first)
  expect second.texts(css(".share h2")) == ["Ann", "Ben", "Cy", "Di", "Left over"]
  expect second.count(css(".album .strip")) == 1
}

test "opening a file asks before it replaces what was just typed" {
  tab = open_with(small_lists)
  tab.click("Edit lists")
  fill(tab, "Stamps", "Owls, 1d, fine, 1")
  tab.add_file("stamps.csv", "text/csv", "Birds,1d,fine,2".bytes)
  for (answer, kept) in [("Keep editing", "Owls, 1d, fine, 1"), ("Replace", "Birds,1d,fine,2")] {
    tab.type(css("input[type=file]"), "stamps.csv")
    wait(1s)
    tab.click(answer)
    expect tab.value("List of stamps") == kept
  }
}

fn add_line(tab: BrowserTab, list: ListKind, name: Str) {
  line = match list {
    :stamps => "{name}, 1d, fine, 1"
    :members | :sets => "{name}, 1"
    :gaps => "Ann, {name}, 1d"
  }

  tab.click("Edit lists")
  tab.click(role(:tab, list.title))
  fill(tab, list.title, "{tab.value("List of {list.name}")}\n{line}")
}

fn is_saved(tab: BrowserTab, name: Str) -> Bool {
  tab.stored(:local, "worksheet") is some(saved) and saved.contains(name)
}

test "whichever lists two tabs edit, a saved line is only lost by choice" {
  set_time_limit(2m)
  (mine, theirs) = (ListKind.all[each(0..4)], ListKind.all[each(0..4)])
  (first, second) = (open_with(small_lists), open_tab("/"))
  add_line(first, mine, "Mine")
  add_line(second, theirs, "Theirs")
  divide(second)
  divide(first)
  if mine == theirs {
    first.click("Keep editing")
    expect is_saved(first, "Theirs") and not is_saved(first, "Mine")
    divide(first)
    first.click("Replace")
  }

  expect is_saved(first, "Mine") and is_saved(first, "Theirs") == (mine != theirs)
}

test "leaving asks just while a list has changes that aren't saved" {
  set_time_limit(2m)
  tab = open_with(small_lists)
  add_line(tab, ListKind.all[each(0..4)], "Mine")
  if each(false, true) { divide(tab) }
  tab.reload()
  expect tab.browser_messages().has("Leave site?") == not is_saved(tab, "Mine")
}

test "Escape and then Tab leave a list's field, and don't cancel the editor" {
  tab = open_with(small_lists)
  tab.click("Edit lists")
  tab.press_in("List of stamps", "escape")
  tab.press("tab")
  expect tab.texts(css("dialog :focus")) == ["Cancel"]
}

test "every list can be changed and divided from the keyboard" {
  set_time_limit(2m)
  (tab, list) = (open_with(small_lists), ListKind.all[each(0..4)])
  add_line(tab, list, "Mine")
  for key in ["escape", "shift+tab"] { tab.press(key) }
  expect tab.count(css(".list-field header:focus-within")) == 1
  for key in ["tab", "escape", "tab", "tab", "enter"] { tab.press(key) }
  expect is_saved(tab, "Mine")
}

test "the mistake that stops the division is shown, however many doubts come before it" {
  set_time_limit(2m)
  tab = open_with(small_lists)
  edit_list(tab, "Gaps", "Ann, Owls, 1d\n".repeat(20) + "Bem, Birds, 6d")
  expect tab.texts(css(".problems li")).first() == "Line 21: Bem isn't in the list of members."
}

test "lots of the old lists can't be pinned or unpinned while the new ones are divided" {
  set_time_limit(2m)
  tab = open_with(small_lists)
  pin_from_album(tab, "Ann's Birds", "6d", "Ann")
  tab.click("Edit lists")
  fill(tab, "Stamps", small_lists.stamps + "\nBirds, 1s, good, 2")
  tab.click("Divide")
  expect tab.is_disabled("Unpin Birds 6d")
  tab.click("Pin Birds 6d")
  expect tab.is_disabled("Pin to Cy")
  wait_for_matcher()
  expect tab.is_enabled("Pin to Cy")
}

import test_tabs { css, open_tab }
import ./fixtures { open_with, small_lists, wait_for_matcher }
import ./reading/lists { Lists }

with test_tabs

test "the page opens on the sample, already divided" {
  tab = open_tab("/")
  wait_for_matcher()
  expect tab.texts(css(".share h2"))
    == ["Agnes", "Bertram", "Cressida", "Dev", "Winifred", "Left over"]
}

test "each share and payment is as worked out by hand" {
  tab = open_with(small_lists)
  expect tab.texts(css(".share dt:first-child")) == ["Stake, 50.0%", "Stake, 30.0%", "Stake, 20.0%"]
  expect tab.texts(css(".share dd")).join(" ")
    == "£50.00 £30.01 £31.00 £30.00 £18.00 £16.00 £20.00 £12.00 £13.01"
  expect tab.texts(css(".share .cash")) == ["pays £0.99", "is paid £2.00", "pays £1.01", "£200.10"]
  expect tab.texts(css(".share .headline"))
    == ["1 of 2 sets finished", "1 of 1 set finished", "1 of 2 sets finished", "2 of 6 lots"]
  expect tab.texts(css(".payments li")) == ["Cy pays Ben £1.01", "Ann pays Ben £0.99"]
  expect tab.texts(css(".balance")) == ["£2.00 paid in = £2.00 paid out"]
}

test "saved lists that can't be read are reported" {
  tab = open_with(Lists { ..small_lists, members: "Ann" })
  expect tab.has_text(css("main"), "The saved lists have a mistake in them.")
}

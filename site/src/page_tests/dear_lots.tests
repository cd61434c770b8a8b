// What the page shows when dear lots make the cash limit hard to meet.
import test_tabs { css }
import ../fixtures/clubs { lists_worth }
import ../fixtures/page { open_with, pin_from_table, wait_for_matcher }

with test_tabs

test "there's no warning when the limit can be met, before or after a rerun" {
  set_time_limit(2m)
  values = [1686, 1413, 1017, 961, 888, 769, 717, 497, 395, 361, 266, 226, 165, 151, 88]
  tab = open_with(
    lists_worth(["Ann, 1200", "Ben, 2000", "Cy, 2000", "Di, 3200", "Ed, 1200"], values)
  )
  expect tab.is_visible("Nobody owes anything.") and tab.count(css(".alert")) == 0
  tab.click("Rerun")
  wait_for_matcher()
  expect tab.is_visible("Nobody owes anything.") and tab.count(css(".alert")) == 0
}

test "when two dear lots overfill a share, the warning says what to try, and that works" {
  set_time_limit(2m)
  members = ["Ann, 600", "Ben, 100", "Cy, 100", "Di, 100", "Ed, 100"]
  tab = open_with(lists_worth(members, [100, 100, 17, 17, 17, 17]))
  expect tab.texts(css(".share .cash")).first() == "pays £39.20"
  expect tab.has_text(css(".alert"), "raise the limit, or pin a dear lot to the leftover pile.")

  pin_from_table(tab, "A 2d", "Leftover pile")
  expect tab.count(css(".alert")) == 0
  expect tab.texts(css(".payments li"))
    == ["Ben", "Cy", "Di", "Ed"].map(name => "{name} pays Ann £0.20")
}

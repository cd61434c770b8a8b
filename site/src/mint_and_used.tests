// A member who asks for mint, or for used, fills their gaps with nothing else.
import test_tabs { css, role }
import ./fixtures { open_with }
import ./matcher/fixtures as clubs { lists_of }

with test_tabs

test "the mint copy goes to the mint collector, and the used one to the used collector" {
  set_time_limit(2m)
  stamps = ["A, 1d, fine used, 5", "A, 1d, fine mint, 5"]
  tab = open_with(lists_of(["Ann, 50, mint", "Ben, 50, used"], stamps, [
    "Ann, A, 1d", "Ben, A, 1d",
  ]))
  expect tab.is_visible("2 of 2 sets finished") and tab.is_visible("Nobody owes anything.")
  tab.click(role(:tab, "Every lot"))
  expect tab.texts(css(".lots .owner-tag")) == ["Ben", "Ann"]
}

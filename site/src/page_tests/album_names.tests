// Whoever can see a row of the Albums can also see whose column is whose.
import test_tabs { BrowserTab, css, wait }
import ../fixtures/clubs { small_lists, triple_lists }
import ../fixtures/page { open_with }
import ../reading/lists { Lists }

with test_tabs

fn scroll_to_row(tab: BrowserTab, set: Str, top: F64) {
  tab.scroll_by(css("html"), 0.0, tab.bounding_box(css(".album .set-name", text: set)).y - top)
  wait(1s)
}

// The name may be at the head of the column, or beside the strip.
fn expect_named(tab: BrowserTab, member: Str, set: Str) {
  strip = "[aria-label^=\"{member}'s {set}\"]"
  if tab.is_visible(css(".collector:has(+ {strip})")) { return }

  (name, spaces) = (tab.bounding_box(css(".album th", text: member)), tab.bounding_box(css(strip)))
  expect -1.0 < name.y and name.y + name.height <= spaces.y
  expect name.x <= spaces.x < name.x + name.width
}

test "the members are still named at the last row of a large collection" {
  set_time_limit(2m)
  tab = open_with(triple_lists())
  tab.resize(1280, 800)
  scroll_to_row(tab, "St Orrin 1953 Stars III", 400.0)
  expect tab.texts(css(".album th")) == ["Set", "Agnes", "Bertram", "Cressida", "Dev", "Winifred"]
  expect tab.bounding_boxes(css(".album th")).all(name => name.y.abs() < 1.0)
}

test "they're named at any width, even if the table has to scroll sideways" {
  set_time_limit(3m)
  members = each(3, 12)
  var lists = Lists {}
  for member in 1..=members { lists.members.add("Member {member}, 1\n") }
  for set in 10..60 {
    lists.stamps.add("Set {set}, 1d, fine, 1\n")
    lists.gaps.add("Member 1, Set {set}, 1d\nMember {members}, Set {set}, 1d\n")
  }

  tab = open_with(lists)
  for width in [1280, 800, 768, 767, 700, 640, 390] {
    tab.resize(width, 600)
    wait(1s)
    tab.scroll_by(css(".album"), 2000.0, 0.0)
    for set in ["Set 59", "Set 30", "Set 10"] {
      scroll_to_row(tab, set, 100.0)
      expect_named(tab, "Member {members}", set)
    }

    last = tab.bounding_box(css("[aria-label^=\"Member {members}'s Set 10\"]"))
    expect last.x + last.width <= F64(width) and not tab.overflows_horizontally(css("html"))
  }
}

test "on paper the table keeps its columns" {
  tab = open_with(small_lists)
  tab.resize(720, 1000)
  tab.set_printing(true)
  expect not tab.is_visible(css(".collector"))
  expect_named(tab, "Cy", "Ships")
}

// A pin is blamed only for the sets that it had to cost.
import test_tabs { BrowserTab, css, role }
import ../fixtures/clubs { lists_of, small_lists, triple_lists }
import ../fixtures/page { open_with, pin_from_album, pin_from_table, wait_for_matcher }
import ../sample/sample { sample_lists }

with test_tabs

fn sets_changed(tab: BrowserTab) -> List<Text> { tab.texts(css(".pins .effect p:not(.muted)")) }

test "in a large collection, pinning a cheap stamp that nobody needs changes no set" {
  set_time_limit(3m)
  (lot, owner) = each(
    ("Drovia 1924 Railways 1k", "Dev"),
    ("Maruna 1947 Reef Fish ½a", "Winifred"),
    ("Drovia 1924 Railways 1k", "Leftover pile"),
  )
  tab = open_with(triple_lists())
  expect tab.texts(css(".share .cash"))[..5]
    == ["pays £9.05", "collects £9.48", "collects £6.79", "pays £3.60", "pays £3.62"]

  pin_from_table(tab, lot, owner)
  expect sets_changed(tab) == ["It cost no finished set."]
  tab.reload()
  wait_for_matcher()
  expect sets_changed(tab) == ["It cost no finished set."]
  expect tab.is_visible("Sets finished: 95 with pins, 95 without.")
  expect tab.count(css(".album .finished")) == 95 and tab.count(css(".album .lost")) == 0
}

test "a pin that costs one set doesn't cost another, just to spread them evenly" {
  tab = open_with(
    lists_of(
      ["Ann, 10", "Ben, 10", "Cy, 10"],
      ["Owls, 1d, fine, 3", "Ships, 1d, fine, 1", "Kings, 1d, fine, 2", "Maps, 1d, fine, 3"],
      ["Ben, Owls, 1d", "Ben, Ships, 1d", "Ann, Ships, 1d", "Ann, Kings, 1d"],
    )
  )
  pin_from_album(tab, "Ben's Owls", "1d", "Cy")
  expect sets_changed(tab) == ["It cost 1 finished set.", "Lost: Ben's Owls"]
  expect tab.is_visible("Nobody owes anything.")
  expect tab.texts(css(".contests .reason")) == [
    "Pinned to Cy. Ben goes without.",
    "It finishes Ann's set. Ben could finish it instead, but Ann's set was already finished before the pin.",
  ]
  tab.click(role(:tab, "Every lot"))
  expect tab.texts(css(".lots .owner-tag")) == ["Cy", "Ann", "Ann", "Ben"]
}

test "finishing the most sets comes before keeping one that was finished" {
  stamps = [
    "Owls, 1d, fine, 1", "Owls, 2d, fine, 1", "Owls, 3d, fine, 1", "Owls, 4d, fine, 1",
    "Owls, 5d, fine, 1", "Maps, 1d, fine, 1", "Maps, 2d, fine, 1",
  ]
  gaps = ["Ann, Owls, 1d, 2d, 3d", "Ben, Owls, 4d, 5d", "Cy, Owls, 2d, 4d", "Di, Owls, 3d, 5d"]
  tab = open_with(lists_of(["Ann, 30", "Ben, 20", "Cy, 10", "Di, 10"], stamps, gaps))
  pin_from_album(tab, "Ann's Owls", "1d", "Leftover pile")
  expect sets_changed(tab) == [
    "It cost 2 finished sets, and won 2.",
    "Lost: Ann's Owls",
    "Lost: Ben's Owls",
    "Won: Cy's Owls",
    "Won: Di's Owls",
  ]
}

test "the cash limit comes before keeping a set, even if nobody needs the pinned lot" {
  stamps = ["Owls, 1d, fine, 20", "Maps, 1d, fine, 20"]
  tab = open_with(lists_of(["Ann, 10", "Ben, 10"], stamps, ["Ann, Owls, 1d"]))
  pin_from_table(tab, "Maps 1d", "Ann")
  expect sets_changed(tab) == ["It cost 1 finished set.", "Lost: Ann's Owls"]
  expect tab.texts(css(".contests .facts")) == ["fine · £20.00 → Ben"]
}

// The finished sets in each of the sample's five albums.
fn finished_sets(tab: BrowserTab) -> List<List<Text>> {
  List.filled_by(5, member => {
    tab.texts(css(".album tr:has(td:nth-child({member + 2}) .finished) .set-name"))
  })
}

test "pinning a lot again is as harmless in the albums as the page says" {
  set_time_limit(3m)
  tab = open_with(sample_lists())
  pin_from_table(tab, "Maruna 1947 Reef Fish ½a", "Winifred")
  pin_from_table(tab, "Cape Tern 1912 Anchors 6d", "Winifred")
  (sets, costs) = (finished_sets(tab), sets_changed(tab))
  expect sets[4].has("Cape Tern 1938 Seabirds")

  pin_from_table(tab, "Maruna 1947 Reef Fish ½a", "Dev")
  expect finished_sets(tab) == sets
  expect sets_changed(tab) == costs + ["It cost no finished set."]
  tab.reload()
  wait_for_matcher()
  expect finished_sets(tab) == sets
}

test "the page gives the rules for pins" {
  tab = open_with(small_lists)
  expect tab.has_text(css(".method"), "A pin loses no set if just handing the lot over")
  expect tab.has_text(css(".method"), "lose the fewest of the sets that were finished just before")
}
